// Proves that steps never make up or alter a section's presence or a map's keys, by counting those
// before and after each step. It doesn't ask where a step should put them.
import ./step_lists
import ../core/declarations { Step }
import ../core/edits { Action, Edit }
import ../core/nodes { Node, Presence }
import ../core/paths { Segment }
import ../definitions/edit_meaning {
  action_fits, after_action, after_all, after_edit, after_leaving, all_fit, attached, detached,
  fits, found, have_same_start, is_free, is_new, move_fits, moved, position, reads_nothing, taken,
}
import ../definitions/step_meaning { action_of, after_steps, target_of }

// What can be seen of a section or a map without opening it. A map's keys are in order.
pub type Outline = absent | null | present | keys(List<Text>)

// Whether the steps leave exactly as many sections and maps with each outline as there were, apart
// from those that were in a field when it was dropped.
pub spec fn keeps_outlines(tree: Node, steps: [Step]) -> Bool {
  every outline: Outline {
    count(after_steps(tree, steps), outline) == count(tree, outline) - dropped(tree, steps, outline)
  }
}

// A section or a map that a step added isn't counted. It's written as absent, or as empty.
spec fn count(tree: Node, outline: Outline) -> Int {
  inside = match tree {
    :object(_, fields) => fields.sum(field => count(field.node, outline))
    :items(items) => items.sum(item => count(item, outline))
    :entries(entries) => entries.sum(entry => count(entry.node, outline))
    :section(_, inner) => count(inner, outline)
    :value(_, _) | :json(_) | :list(_, _) | :map(_, _) => 0
  }

  if has_outline(tree, outline) { inside + 1 } else { inside }
}

spec fn has_outline(tree: Node, outline: Outline) -> Bool {
  match outline {
    :absent => tree is :section(:absent, _)
    :null => tree is :section(:null, _)
    :present => tree is :section(:present, _)
    :keys(keys) => tree is :entries(entries) and entries.map(entry => entry.key) == keys
  }
}

spec fn dropped(tree: Node, steps: [Step], outline: Outline) -> Int {
  last = steps.last() else return 0
  earlier = steps[..steps.size - 1]
  dropped(tree, earlier, outline)
    + dropped_by(after_steps(tree, earlier), target_of(last), action_of(last), outline)
}

// The count for the fields that a drop names. Any other action has none.
spec fn dropped_by(tree: Node, at: [Segment], action: Action, outline: Outline) -> Int {
  :drop(names) = action else return 0
  if at.size == 0 { return count_at(tree, names, outline) }
  match (at[0], tree) {
    (_, :section(_, inner)) => dropped_by(inner, at, action, outline)
    (:field(name), :object(_, fields)) => {
      index = position(fields, name) else return 0
      dropped_by(fields[index].node, at[1..], action, outline)
    }
    (:items, :items(items)) => items.sum(item => dropped_by(item, at[1..], action, outline))
    (:entries, :entries(entries)) =>
      entries.sum(entry => dropped_by(entry.node, at[1..], action, outline))
    else => 0
  }
}

spec fn count_at(tree: Node, names: [Text], outline: Outline) -> Int {
  if found(tree, names) is some(field) { count(field, outline) } else { 0 }
}

pub proof fn steps_that_fit_keep_outlines(tree: Node, changes: [Edit]) {
  require all_fit(tree, changes)

  spec steps = changes.map(change => change.step)
  claim keeps_outlines(tree, steps)

  step_lists.edits_follow_steps(tree, changes)
  prove every outline: Outline {
    count(after_all(tree, changes), outline) == count(tree, outline) - dropped(tree, steps, outline)
  } by {
    edits_keep(tree, changes, outline)
  }
}

proof fn edits_keep(tree: Node, changes: [Edit], outline: Outline) {
  require all_fit(tree, changes)
  claim count(after_all(tree, changes), outline)
    == count(tree, outline) - dropped(tree, changes.map(change => change.step), outline)

  if changes.last() is some(last) {
    earlier = changes[..changes.size - 1]
    edits_keep(tree, earlier, outline)
    step_lists.edits_follow_steps(tree, earlier)
    edit_keeps(after_all(tree, earlier), last.at, last.action, outline)
  }
}

proof fn edit_keeps(tree: Node, at: [Segment], action: Action, outline: Outline) {
  require fits(tree, at, action), reads_nothing(action)
  claim count(after_edit(tree, at, action), outline)
    == count(tree, outline) - dropped_by(tree, at, action, outline)

  if at.size == 0 {
    action_keeps(tree, action, outline)
  } else if tree is :section(_, inner) {
    edit_keeps(inner, at, action, outline)
  } else if at[0] is :field(name) {
    if tree is :object(_, fields) and position(fields, name) is some(index) {
      edit_keeps(fields[index].node, at[1..], action, outline)
    }
  } else if tree is :items(items) {
    prove every item in items {
      count(after_edit(item, at[1..], action), outline)
        == count(item, outline) - dropped_by(item, at[1..], action, outline)
    } by {
      edit_keeps(item, at[1..], action, outline)
    }
  } else if tree is :entries(entries) {
    prove has_outline(after_edit(tree, at, action), outline) == has_outline(tree, outline)
    prove every entry in entries {
      count(after_edit(entry.node, at[1..], action), outline)
        == count(entry.node, outline) - dropped_by(entry.node, at[1..], action, outline)
    } by {
      edit_keeps(entry.node, at[1..], action, outline)
    }
  }
}

proof fn action_keeps(tree: Node, action: Action, outline: Outline) {
  require action_fits(tree, action), reads_nothing(action)
  claim count(after_action(tree, action), outline)
    == count(tree, outline) - dropped_by(tree, [], action, outline)

  match action {
    :add(to, added) => {
      new_nodes_have_none(added, outline)
      attaching_adds(tree, to, added, outline)
    }
    :drop(from) => detaching_subtracts(tree, from, outline)
    :move(from, to) => moving_keeps(tree, from, to, outline)
    :wrap(_) | :unwrap(_) | :change_default(_) => {}
  }
}

proof fn new_nodes_have_none(node: Node, outline: Outline) {
  require is_new(node)
  claim count(node, outline) == 0

  if node is :section(_, inner) { new_nodes_have_none(inner, outline) }
  if node is :object(_, fields) {
    prove every field in fields { count(field.node, outline) == 0 } by {
      new_nodes_have_none(field.node, outline)
    }
  }
}

proof fn moving_keeps(tree: Node, from: [Text], to: [Text], outline: Outline) {
  require move_fits(tree, from, to)
  claim count(moved(tree, from, to), outline) == count(tree, outline)

  if tree is :section(_, inner) {
    moving_keeps(inner, from, to, outline)
  } else if have_same_start(from, to) {
    if tree is :object(_, fields) and position(fields, from[0]) is some(index) {
      moving_keeps(fields[index].node, from[1..], to[1..], outline)
    }
  } else {
    detaching_subtracts(tree, from, outline)
    taking_keeps(tree, from, outline)
    if taken(tree, from) is some(field) { attaching_adds(detached(tree, from), to, field, outline) }
  }
}

proof fn attaching_adds(tree: Node, names: [Text], added: Node, outline: Outline) {
  require is_free(tree, names)
  claim count(attached(tree, names, added), outline) == count(tree, outline) + count(added, outline)

  if tree is :section(_, inner) { attaching_adds(inner, names, added, outline) }
  if names.size > 1 and tree is :object(_, fields) and position(fields, names[0]) is some(index) {
    attaching_adds(fields[index].node, names[1..], added, outline)
  }
}

proof fn detaching_subtracts(tree: Node, names: [Text], outline: Outline) {
  require names.size > 0
  claim count(detached(tree, names), outline)
    == count(tree, outline) - count_at(tree, names, outline)

  if tree is :section(_, inner) { detaching_subtracts(inner, names, outline) }
  if names.size > 1 and tree is :object(_, fields) and position(fields, names[0]) is some(index) {
    detaching_subtracts(fields[index].node, names[1..], outline)
  }
}

proof fn taking_keeps(tree: Node, names: [Text], outline: Outline) {
  require found(tree, names) is not none
  claim taken(tree, names) is some(field)
    and count(field, outline) == count_at(tree, names, outline)

  if names.size == 0 { return }
  if tree is :section(presence, inner) {
    taking_keeps(inner, names, outline)
    if taken(inner, names) is some(field) { leaving_keeps(field, presence, outline) }
  } else if tree is :object(_, fields) and position(fields, names[0]) is some(index) {
    taking_keeps(fields[index].node, names[1..], outline)
  }
}

proof fn leaving_keeps(tree: Node, presence: Presence, outline: Outline) {
  claim count(after_leaving(tree, presence), outline) == count(tree, outline)

  if tree is :object(_, fields) {
    prove every field in fields {
      count(after_leaving(field.node, presence), outline) == count(field.node, outline)
    } by {
      leaving_keeps(field.node, presence, outline)
    }
  }
}
