// Proves that only a drop loses a value, by counting values before and after each step. This
// doesn't ask where a step should put them, so it would catch a mistake in edit_meaning.stet too.
import ./step_lists
import ../core/declarations { Step }
import ../core/edits { Action, Edit }
import ../core/nodes { Node }
import ../core/paths { Segment }
import ../definitions/edit_meaning {
  action_fits, after_action, after_all, after_edit, after_leaving, all_fit, attached, detached,
  fits, found, have_same_start, is_free, is_in_section, move_fits, moved, position, taken,
}
import ../definitions/filled_trees { default_of }
import ../definitions/step_meaning { action_of, after_steps, target_of }

// Whether each of a document's values is still there after the steps, as many times as it was
// before, apart from those that were in a field when it was dropped.
pub spec fn only_drops_lose(tree: Node, steps: [Step]) -> Bool {
  every value: Text {
    copies(after_steps(tree, steps), value) >= copies(tree, value) - dropped(tree, steps, value)
  }
}

// How many times a document holds this JSON. A field that was left out holds the default that it
// was given, so a step that changed that default would lose a value.
spec fn copies(tree: Node, value: Text) -> Int {
  claim result >= 0

  match tree {
    :json(text) => if text == value { 1 } else { 0 }
    :value(_, :default(given, _, exits)) => if default_of(given, exits) == value { 1 } else { 0 }
    :object(_, fields) => fields.sum(field => copies(field.node, value))
    :items(items) => items.sum(item => copies(item, value))
    :entries(entries) => entries.sum(entry => copies(entry.node, value))
    :section(:present, inner) => copies(inner, value)
    :value(_, _) | :list(_, _) | :map(_, _) | :section(_, _) => 0
  }
}

spec fn dropped(tree: Node, steps: [Step], value: Text) -> Int {
  last = steps.last() else return 0
  earlier = steps[..steps.size - 1]
  dropped(tree, earlier, value)
    + dropped_by(after_steps(tree, earlier), target_of(last), action_of(last), value)
}

// The copies in the fields that a drop names. Any other action has none.
spec fn dropped_by(tree: Node, at: [Segment], action: Action, value: Text) -> Int {
  :drop(names) = action else return 0
  if at.size == 0 { return copies_at(tree, names, value) }
  match (at[0], tree) {
    (_, :section(:present, inner)) => dropped_by(inner, at, action, value)
    (:field(name), :object(_, fields)) => {
      index = position(fields, name) else return 0
      dropped_by(fields[index].node, at[1..], action, value)
    }
    (:items, :items(items)) => items.sum(item => dropped_by(item, at[1..], action, value))
    (:entries, :entries(entries)) =>
      entries.sum(entry => dropped_by(entry.node, at[1..], action, value))
    else => 0
  }
}

// The copies in the field that the names lead to.
spec fn copies_at(tree: Node, names: [Text], value: Text) -> Int {
  if names.size == 0 { return copies(tree, value) }
  if tree is :section(:present, inner) { return copies_at(inner, names, value) }
  :object(_, fields) = tree else return 0
  index = position(fields, names[0]) else return 0
  copies_at(fields[index].node, names[1..], value)
}

pub proof fn steps_that_fit_lose_nothing(tree: Node, changes: [Edit]) {
  require all_fit(tree, changes)

  spec steps = changes.map(change => change.step)
  claim only_drops_lose(tree, steps)

  step_lists.edits_follow_steps(tree, changes)
  prove every value: Text {
    copies(after_all(tree, changes), value) >= copies(tree, value) - dropped(tree, steps, value)
  } by {
    edits_keep(tree, changes, value)
  }
}

proof fn edits_keep(tree: Node, changes: [Edit], value: Text) {
  require all_fit(tree, changes)
  claim copies(after_all(tree, changes), value)
    >= copies(tree, value) - dropped(tree, changes.map(change => change.step), value)

  if changes.last() is some(last) {
    earlier = changes[..changes.size - 1]
    edits_keep(tree, earlier, value)
    step_lists.edits_follow_steps(tree, earlier)
    edit_keeps(after_all(tree, earlier), last.at, last.action, value)
  }
}

proof fn edit_keeps(tree: Node, at: [Segment], action: Action, value: Text) {
  require fits(tree, at, action)
  claim copies(after_edit(tree, at, action), value)
    >= copies(tree, value) - dropped_by(tree, at, action, value)

  if at.size == 0 {
    action_keeps(tree, action, value)
  } else if tree is :section(_, inner) {
    edit_keeps(inner, at, action, value)
  } else if at[0] is :field(name) {
    if tree is :object(_, fields) and position(fields, name) is some(index) {
      edit_keeps(fields[index].node, at[1..], action, value)
    }
  } else if tree is :items(items) {
    prove every item in items {
      copies(after_edit(item, at[1..], action), value)
        >= copies(item, value) - dropped_by(item, at[1..], action, value)
    } by {
      edit_keeps(item, at[1..], action, value)
    }
  } else if tree is :entries(entries) {
    prove every entry in entries {
      copies(after_edit(entry.node, at[1..], action), value)
        >= copies(entry.node, value) - dropped_by(entry.node, at[1..], action, value)
    } by {
      edit_keeps(entry.node, at[1..], action, value)
    }
  }
}

proof fn action_keeps(tree: Node, action: Action, value: Text) {
  require action_fits(tree, action)
  claim copies(after_action(tree, action), value)
    >= copies(tree, value) - dropped_by(tree, [], action, value)

  match action {
    :add(to, added) => attaching_adds(tree, to, added, value)
    :drop(from) => detaching_subtracts(tree, from, value)
    :move(from, to) => moving_keeps(tree, from, to, value)
    :wrap(_) | :unwrap(_) | :change_default(_) => {}
  }
}

proof fn moving_keeps(tree: Node, from: [Text], to: [Text], value: Text) {
  require move_fits(tree, from, to)
  claim copies(moved(tree, from, to), value) >= copies(tree, value)

  if tree is :section(_, inner) {
    moving_keeps(inner, from, to, value)
  } else if have_same_start(from, to) {
    if tree is :object(_, fields) and position(fields, from[0]) is some(index) {
      moving_keeps(fields[index].node, from[1..], to[1..], value)
    }
  } else {
    detaching_subtracts(tree, from, value)
    taking_keeps(tree, from, value)
    if taken(tree, from) is some(field) { attaching_adds(detached(tree, from), to, field, value) }
  }
}

proof fn attaching_adds(tree: Node, names: [Text], added: Node, value: Text) {
  require is_free(tree, names)

  spec gain = copies(attached(tree, names, added), value) - copies(tree, value)
  claim gain == copies(added, value) or (gain == 0 and is_in_section(tree, names))

  if tree is :section(_, inner) { attaching_adds(inner, names, added, value) }
  if names.size > 1 and tree is :object(_, fields) and position(fields, names[0]) is some(index) {
    attaching_adds(fields[index].node, names[1..], added, value)
  }
}

proof fn detaching_subtracts(tree: Node, names: [Text], value: Text) {
  require names.size > 0
  claim copies(detached(tree, names), value) == copies(tree, value) - copies_at(tree, names, value)

  if tree is :section(_, inner) { detaching_subtracts(inner, names, value) }
  if names.size > 1 and tree is :object(_, fields) and position(fields, names[0]) is some(index) {
    detaching_subtracts(fields[index].node, names[1..], value)
  }
}

proof fn taking_keeps(tree: Node, names: [Text], value: Text) {
  require found(tree, names) is not none
  claim taken(tree, names) is some(field) and copies(field, value) >= copies_at(tree, names, value)

  if names.size == 0 { return }
  if tree is :section(_, inner) {
    taking_keeps(inner, names, value)
    if taken(inner, names) is some(field) { leaving_keeps(field, value) }
  } else if tree is :object(_, fields) and position(fields, names[0]) is some(index) {
    taking_keeps(fields[index].node, names[1..], value)
  }
}

proof fn leaving_keeps(tree: Node, value: Text) {
  claim copies(after_leaving(tree, :present), value) == copies(tree, value)

  if tree is :object(_, fields) {
    prove every field in fields {
      copies(after_leaving(field.node, :present), value) == copies(field.node, value)
    } by {
      leaving_keeps(field.node, value)
    }
  }
}
