// Proves that it makes no difference whether steps run before or after a schema is filled.
import ../core/edits { Action, Edit }
import ../core/nodes { Node, Presence }
import ../core/paths { Segment }
import ../core/rows { Row }
import ../definitions/edit_meaning {
  after_action, after_all, after_edit, after_leaving, attached, detached, found, have_same_start,
  is_in_section, is_new, moved, position, reads_nothing, sorted_position, taken,
}
import ../definitions/filled_trees { filled, presence_in }

pub proof fn steps_commute_with_filling(node: Node, changes: [Edit], row: Row) {
  claim after_all(filled(node, row), changes) == filled(after_all(node, changes), row)

  if changes.last() is some(last) {
    earlier = changes[..changes.size - 1]
    steps_commute_with_filling(node, earlier, row)
    edit_commutes(after_all(node, earlier), last.at, last.action, row)
  }
}

proof fn edit_commutes(node: Node, at: [Segment], action: Action, row: Row) {
  require reads_nothing(action)
  claim after_edit(filled(node, row), at, action) == filled(after_edit(node, at, action), row)

  if at.size == 0 {
    action_commutes(node, action, row)
  } else if node is :section(_, inner) {
    edit_commutes(inner, at, action, row)
  } else if at[0] is :field(name) {
    names_are_kept(node, name, row)
    if node is :object(_, fields) and position(fields, name) is some(index) {
      edit_commutes(fields[index].node, at[1..], action, row)
    }
  } else if node is :list(some(origin), item) and row.get(origin) is some(:rows(rows)) {
    prove every i in 0..rows.size {
      after_edit(filled(item, rows[i]), at[1..], action)
        == filled(after_edit(item, at[1..], action), rows[i])
    } by {
      edit_commutes(item, at[1..], action, rows[i])
    }
  } else if node is :map(some(origin), entry) and row.get(origin) is some(:keyed_rows(rows)) {
    prove every i in 0..rows.size {
      after_edit(filled(entry, rows[i].row), at[1..], action)
        == filled(after_edit(entry, at[1..], action), rows[i].row)
    } by {
      edit_commutes(entry, at[1..], action, rows[i].row)
    }
  }
}

proof fn action_commutes(node: Node, action: Action, row: Row) {
  require reads_nothing(action)
  claim after_action(filled(node, row), action) == filled(after_action(node, action), row)

  match action {
    :add(to, added) => {
      new_nodes_are_kept(added, row)
      attaching_commutes(node, to, added, row)
    }
    :drop(from) => detaching_commutes(node, from, row)
    :move(from, to) => moving_commutes(node, from, to, row)
    :unwrap(name) => finding_commutes(node, [name], row)
    :wrap(_) | :change_default(_) => {}
  }
}

proof fn moving_commutes(node: Node, from: [Text], to: [Text], row: Row) {
  claim moved(filled(node, row), from, to) == filled(moved(node, from, to), row)

  if node is :section(_, inner) {
    moving_commutes(inner, from, to, row)
  } else if have_same_start(from, to) {
    names_are_kept(node, from[0], row)
    if node is :object(_, fields) and position(fields, from[0]) is some(index) {
      moving_commutes(fields[index].node, from[1..], to[1..], row)
    }
  } else {
    taking_commutes(node, from, row)
    detaching_commutes(node, from, row)
    if taken(node, from) is some(field) { attaching_commutes(detached(node, from), to, field, row) }
  }
}

proof fn taking_commutes(node: Node, names: [Text], row: Row) {
  claim if taken(node, names) is some(field) {
    taken(filled(node, row), names) == filled(field, row)
  } else {
    taken(filled(node, row), names) is none
  }

  if names.size == 0 { return }
  names_are_kept(node, names[0], row)
  if node is :section(presence, inner) {
    taking_commutes(inner, names, row)
    if taken(inner, names) is some(field) { leaving_commutes(field, presence, row) }
  } else if node is :object(_, fields) and position(fields, names[0]) is some(index) {
    taking_commutes(fields[index].node, names[1..], row)
  }
}

proof fn leaving_commutes(node: Node, presence: Presence, row: Row) {
  spec known = presence_in(row, presence)
  claim after_leaving(filled(node, row), known) == filled(after_leaving(node, presence), row)

  if node is :object(_, fields) {
    prove every field in fields {
      after_leaving(filled(field.node, row), known)
        == filled(after_leaving(field.node, presence), row)
    } by {
      leaving_commutes(field.node, presence, row)
    }
  }
}

pub proof fn finding_commutes(node: Node, names: [Text], row: Row) {
  claim if found(node, names) is some(inner) {
    found(filled(node, row), names) == filled(inner, row)
  } else {
    found(filled(node, row), names) is none
  }

  claim is_in_section(filled(node, row), names) == is_in_section(node, names)

  if node is :section(_, inner) { finding_commutes(inner, names, row) }
  if names.size > 0 and node is :object(_, fields) {
    names_are_kept(node, names[0], row)
    if position(fields, names[0]) is some(index) {
      finding_commutes(fields[index].node, names[1..], row)
    }
  }
}

pub proof fn detaching_commutes(node: Node, names: [Text], row: Row) {
  claim detached(filled(node, row), names) == filled(detached(node, names), row)

  if node is :section(_, inner) { detaching_commutes(inner, names, row) }
  if names.size > 0 and node is :object(_, fields) {
    names_are_kept(node, names[0], row)
    if position(fields, names[0]) is some(index) {
      detaching_commutes(fields[index].node, names[1..], row)
    }
  }
}

proof fn attaching_commutes(node: Node, names: [Text], added: Node, row: Row) {
  claim attached(filled(node, row), names, filled(added, row))
    == filled(attached(node, names, added), row)

  if node is :section(_, inner) { attaching_commutes(inner, names, added, row) }
  if names.size > 0 and node is :object(_, fields) {
    names_are_kept(node, names[0], row)
    if position(fields, names[0]) is some(index) {
      attaching_commutes(fields[index].node, names[1..], added, row)
    }
  }
}

// A step finds its way by names alone, and filling changes none of them.
proof fn names_are_kept(node: Node, name: Text, row: Row) {
  claim if node is :object(_, fields) {
    filled(node, row) is :object(_, full)
      and position(full, name) == position(fields, name)
      and sorted_position(full, name) == sorted_position(fields, name)
  }
}

proof fn new_nodes_are_kept(node: Node, row: Row) {
  require is_new(node)
  claim filled(node, row) == node

  if node is :section(_, inner) { new_nodes_are_kept(inner, row) }
  if node is :object(_, fields) {
    prove every field in fields { filled(field.node, row) == field.node } by {
      new_nodes_are_kept(field.node, row)
    }
  }
}
