// Proves that steps that fit keep the counts in counts.stet, of values and of outlines alike.
import ./step_lists
import ../core/edits { Action, Edit }
import ../core/nodes { Node, Presence }
import ../core/paths { Segment }
import ../definitions/counts {
  Counted, count, count_at, dropped_by, is_one, keeps_outlines, looks_inside, only_drops_lose,
  undropped,
}
import ../definitions/edit_meaning {
  action_fits, after_all, after_edit, after_leaving, all_fit, attached, detached, fits, found,
  have_same_start, is_free, is_in_section, is_new, move_fits, moved, position, reads_nothing, taken,
}

// A step can add a value, but never an outline.
spec fn is_kept(after: Int, before: Int, counted: Counted) -> Bool {
  if counted is :value(_) { after >= before } else { after == before }
}

pub proof fn steps_that_fit_keep_counts(tree: Node, changes: [Edit]) {
  require all_fit(tree, changes)

  spec steps = changes.map(change => change.step)
  claim only_drops_lose(tree, steps) and keeps_outlines(tree, steps)

  step_lists.edits_follow_steps(tree, changes)
  prove every counted: Counted {
    is_kept(count(after_all(tree, changes), counted), undropped(tree, steps, counted), counted)
  } by {
    edits_keep(tree, changes, counted)
  }
}

proof fn edits_keep(tree: Node, changes: [Edit], counted: Counted) {
  require all_fit(tree, changes)

  spec steps = changes.map(change => change.step)
  claim is_kept(count(after_all(tree, changes), counted), undropped(tree, steps, counted), counted)

  if changes.last() is some(last) {
    earlier = changes[..changes.size - 1]
    edits_keep(tree, earlier, counted)
    step_lists.edits_follow_steps(tree, earlier)
    edit_keeps(after_all(tree, earlier), last.at, last.action, counted)
  }
}

spec fn is_kept_by(tree: Node, at: [Segment], action: Action, counted: Counted) -> Bool {
  before = count(tree, counted) - dropped_by(tree, at, action, counted)
  is_kept(count(after_edit(tree, at, action), counted), before, counted)
}

proof fn edit_keeps(tree: Node, at: [Segment], action: Action, counted: Counted) {
  require fits(tree, at, action), reads_nothing(action)
  claim is_kept_by(tree, at, action, counted)

  if at.size == 0 {
    action_keeps(tree, action, counted)
  } else if tree is :section(_, inner) {
    edit_keeps(inner, at, action, counted)
  } else if at[0] is :field(name) {
    if tree is :object(_, fields) and position(fields, name) is some(index) {
      edit_keeps(fields[index].node, at[1..], action, counted)
    }
  } else if tree is :items(items) {
    prove every item in items { is_kept_by(item, at[1..], action, counted) } by {
      edit_keeps(item, at[1..], action, counted)
    }

    items_add_up(tree, at, action, counted)
  } else if tree is :entries(entries) {
    prove every entry in entries { is_kept_by(entry.node, at[1..], action, counted) } by {
      edit_keeps(entry.node, at[1..], action, counted)
    }

    entries_add_up(tree, at, action, counted)
  }
}

// This and the next are apart from `edit_keeps`, since their sums would make its proof slow.
proof fn items_add_up(tree: Node, at: [Segment], action: Action, counted: Counted) {
  require at.size > 0, at[0] is :items
  require tree is :items(items)
    and every item in items { is_kept_by(item, at[1..], action, counted) }
  claim is_kept_by(tree, at, action, counted) by { cases counted is :value(_) }
}

proof fn entries_add_up(tree: Node, at: [Segment], action: Action, counted: Counted) {
  require at.size > 0, at[0] is :entries
  require tree is :entries(entries)
    and every entry in entries { is_kept_by(entry.node, at[1..], action, counted) }
  claim is_kept_by(tree, at, action, counted)

  :entries(entries) = tree else return
  before = entries.sum(entry => count(entry.node, counted))
  dropped = entries.sum(entry => dropped_by(entry.node, at[1..], action, counted))
  after = entries.sum(entry => count(after_edit(entry.node, at[1..], action), counted))
  prove dropped_by(tree, at, action, counted) == dropped
  prove if counted is :value(_) { after >= before - dropped }
  prove if counted is :outline(_) { after == before - dropped }
}

proof fn action_keeps(tree: Node, action: Action, counted: Counted) {
  require action_fits(tree, action), reads_nothing(action)
  claim is_kept_by(tree, [], action, counted)

  match action {
    :add(to, added) => {
      if counted is :outline(_) { new_nodes_have_no_outline(added, counted) }
      attaching_adds(tree, to, added, counted)
    }
    :drop(from) => detaching_subtracts(tree, from, counted)
    :move(from, to) => moving_keeps(tree, from, to, counted)
    :wrap(_) | :unwrap(_) | :change_default(_) => {}
  }
}

proof fn new_nodes_have_no_outline(node: Node, counted: Counted) {
  require is_new(node), counted is :outline(_)
  claim count(node, counted) == 0

  if node is :section(_, inner) { new_nodes_have_no_outline(inner, counted) }
  if node is :object(_, fields) {
    prove every field in fields { count(field.node, counted) == 0 } by {
      new_nodes_have_no_outline(field.node, counted)
    }
  }
}

proof fn moving_keeps(tree: Node, from: [Text], to: [Text], counted: Counted) {
  require move_fits(tree, from, to)
  claim is_kept(count(moved(tree, from, to), counted), count(tree, counted), counted)

  if tree is :section(_, inner) {
    moving_keeps(inner, from, to, counted)
  } else if have_same_start(from, to) {
    if tree is :object(_, fields) and position(fields, from[0]) is some(index) {
      moving_keeps(fields[index].node, from[1..], to[1..], counted)
    }
  } else {
    detaching_subtracts(tree, from, counted)
    taking_keeps(tree, from, counted)
    if taken(tree, from) is some(field) { attaching_adds(detached(tree, from), to, field, counted) }
  }
}

proof fn attaching_adds(tree: Node, names: [Text], added: Node, counted: Counted) {
  require is_free(tree, names)

  spec gain = count(attached(tree, names, added), counted) - count(tree, counted)
  claim gain == count(added, counted)
    or (gain == 0 and counted is :value(_) and is_in_section(tree, names))

  if tree is :section(_, inner) { attaching_adds(inner, names, added, counted) }
  if names.size > 1 and tree is :object(_, fields) and position(fields, names[0]) is some(index) {
    attaching_adds(fields[index].node, names[1..], added, counted)
  }
}

proof fn detaching_subtracts(tree: Node, names: [Text], counted: Counted) {
  require names.size > 0
  claim count(detached(tree, names), counted)
    == count(tree, counted) - count_at(tree, names, counted)

  if tree is :section(_, inner) { detaching_subtracts(inner, names, counted) }
  if names.size > 1 and tree is :object(_, fields) and position(fields, names[0]) is some(index) {
    detaching_subtracts(fields[index].node, names[1..], counted)
  }
}

proof fn taking_keeps(tree: Node, names: [Text], counted: Counted) {
  require found(tree, names) is not none
  claim taken(tree, names) is some(field)
    and is_kept(count(field, counted), count_at(tree, names, counted), counted)

  if names.size == 0 { return }
  if tree is :section(presence, inner) {
    taking_keeps(inner, names, counted)
    if looks_inside(presence, counted) and taken(inner, names) is some(field) {
      leaving_keeps(field, presence, counted)
    }
  } else if tree is :object(_, fields) and position(fields, names[0]) is some(index) {
    taking_keeps(fields[index].node, names[1..], counted)
  }
}

proof fn leaving_keeps(tree: Node, presence: Presence, counted: Counted) {
  require looks_inside(presence, counted)
  claim count(after_leaving(tree, presence), counted) == count(tree, counted)

  if tree is :object(_, fields) {
    prove every field in fields {
      count(after_leaving(field.node, presence), counted) == count(field.node, counted)
    } by {
      leaving_keeps(field.node, presence, counted)
    }
  }
}
