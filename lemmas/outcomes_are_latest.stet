// Proves that a stage's outcome has the latest version's fields and defaults, which is what lets
// the short form be written from the outcome alone.
import ../core/declarations { History, Step }
import ../core/edits { Action }
import ../core/nodes { Node, Presence }
import ../core/paths { Segment }
import ../definitions/edit_meaning {
  after_action, after_edit, after_leaving, attached, detached, found, have_same_start, moved,
  position, sorted_position, taken,
}
import ../definitions/history_meaning { as_declared, latest_schema, schema_of, steps_since }
import ../definitions/schema_numbers { has_current_defaults }
import ../definitions/step_meaning { action_of, after_steps, target_of }

spec fn are_alike(a: Node, b: Node) -> Bool { as_declared(a) == as_declared(b) }

pub proof fn steps_lead_to_the_latest(history: History, index: Int) {
  require 0 <= index <= history.releases.size
  decreases history.releases.size - index
  claim as_declared(after_steps(schema_of(history, index), steps_since(history, index)))
    == latest_schema(history)

  if index == history.releases.size { return }
  steps = history.releases[index].steps
  later = steps_since(history, index + 1)
  next = after_steps(schema_of(history, index), steps)
  prove identical(steps_since(history, index), steps + later)
  steps_run_in_turn(schema_of(history, index), steps, later)
  numbering_keeps_alike(schema_of(history, index + 1), next)
  steps_keep_alike(schema_of(history, index + 1), next, later)
  steps_lead_to_the_latest(history, index + 1)
}

proof fn steps_run_in_turn(node: Node, first: [Step], later: [Step]) {
  claim after_steps(node, first + later) == after_steps(after_steps(node, first), later)

  if later.size > 0 { steps_run_in_turn(node, first, later[..later.size - 1]) }
}

proof fn numbering_keeps_alike(schema: Node, node: Node) {
  claim if has_current_defaults(schema, node) { are_alike(schema, node) }

  if not has_current_defaults(schema, node) { return }
  match (schema, node) {
    (:object(_, fields), :object(_, others)) => {
      prove every i in 0..fields.size { are_alike(fields[i].node, others[i].node) } by {
        numbering_keeps_alike(fields[i].node, others[i].node)
      }
    }
    (:list(_, a), :list(_, b)) | (:map(_, a), :map(_, b)) | (:section(_, a), :section(_, b)) =>
      numbering_keeps_alike(a, b)
    else => {}
  }
}

proof fn steps_keep_alike(a: Node, b: Node, steps: [Step]) {
  require are_alike(a, b)
  claim are_alike(after_steps(a, steps), after_steps(b, steps))

  if steps.last() is some(last) {
    earlier = steps[..steps.size - 1]
    steps_keep_alike(a, b, earlier)
    edit_keeps_alike(
      after_steps(a, earlier),
      after_steps(b, earlier),
      target_of(last),
      action_of(last),
    )
  }
}

proof fn edit_keeps_alike(a: Node, b: Node, at: [Segment], action: Action) {
  require are_alike(a, b)
  claim are_alike(after_edit(a, at, action), after_edit(b, at, action))

  if at.size == 0 {
    action_keeps_alike(a, b, action)
    return
  }

  match (at[0], a, b) {
    (_, :section(_, x), :section(_, y)) => edit_keeps_alike(x, y, at, action)
    (:field(name), :object(_, xs), :object(_, ys)) => {
      fields_are_alike(a, b, name)
      if position(xs, name) is some(i) { edit_keeps_alike(xs[i].node, ys[i].node, at[1..], action) }
    }
    (_, :list(_, x), :list(_, y)) | (_, :map(_, x), :map(_, y)) =>
      edit_keeps_alike(x, y, at[1..], action)
    else => {}
  }
}

proof fn action_keeps_alike(a: Node, b: Node, action: Action) {
  require are_alike(a, b)
  claim are_alike(after_action(a, action), after_action(b, action))

  match action {
    :add(to, added) => attaching_keeps_alike(a, b, to, added, added)
    :drop(from) => detaching_keeps_alike(a, b, from)
    :move(from, to) => moving_keeps_alike(a, b, from, to)
    :unwrap(name) => fields_found_are_alike(a, b, [name])
    :wrap(_) | :change_default(_) => {}
  }
}

proof fn moving_keeps_alike(a: Node, b: Node, from: [Text], to: [Text]) {
  require are_alike(a, b)
  claim are_alike(moved(a, from, to), moved(b, from, to))

  if (a, b) is (:section(_, x), :section(_, y)) {
    moving_keeps_alike(x, y, from, to)
  } else if have_same_start(from, to) {
    fields_are_alike(a, b, from[0])
    if (a, b) is (:object(_, xs), :object(_, ys)) and position(xs, from[0]) is some(i) {
      moving_keeps_alike(xs[i].node, ys[i].node, from[1..], to[1..])
    }
  } else {
    fields_found_are_alike(a, b, from)
    detaching_keeps_alike(a, b, from)
    if taken(a, from) is some(x) and taken(b, from) is some(y) {
      attaching_keeps_alike(detached(a, from), detached(b, from), to, x, y)
    }
  }
}

spec fn are_alike_or_none(a: Node?, b: Node?) -> Bool {
  if a is some(x) and b is some(y) { are_alike(x, y) } else { a is none and b is none }
}

proof fn fields_found_are_alike(a: Node, b: Node, names: [Text]) {
  require are_alike(a, b)
  claim are_alike_or_none(found(a, names), found(b, names))
  claim are_alike_or_none(taken(a, names), taken(b, names))

  if names.size == 0 { return }
  fields_are_alike(a, b, names[0])
  if (a, b) is (:section(p, x), :section(q, y)) {
    fields_found_are_alike(x, y, names)
    if taken(x, names) is some(field) { leaving_keeps_alike(field, p) }
    if taken(y, names) is some(field) { leaving_keeps_alike(field, q) }  // On both sides.
  } else if (a, b) is (:object(_, xs), :object(_, ys)) and position(xs, names[0]) is some(i) {
    fields_found_are_alike(xs[i].node, ys[i].node, names[1..])
  }
}

proof fn leaving_keeps_alike(node: Node, presence: Presence) {
  claim are_alike(after_leaving(node, presence), node)

  if node is :object(_, fields) {
    prove every field in fields { are_alike(after_leaving(field.node, presence), field.node) } by {
      leaving_keeps_alike(field.node, presence)
    }
  }
}

proof fn detaching_keeps_alike(a: Node, b: Node, names: [Text]) {
  require are_alike(a, b)
  claim are_alike(detached(a, names), detached(b, names))

  if names.size == 0 { return }
  fields_are_alike(a, b, names[0])
  if (a, b) is (:section(_, x), :section(_, y)) {
    detaching_keeps_alike(x, y, names)
  } else if (a, b) is (:object(_, xs), :object(_, ys)) and position(xs, names[0]) is some(i) {
    detaching_keeps_alike(xs[i].node, ys[i].node, names[1..])
  }
}

proof fn attaching_keeps_alike(a: Node, b: Node, names: [Text], to_a: Node, to_b: Node) {
  require are_alike(a, b), are_alike(to_a, to_b)
  claim are_alike(attached(a, names, to_a), attached(b, names, to_b))

  if names.size == 0 { return }
  fields_are_alike(a, b, names[0])
  if (a, b) is (:section(_, x), :section(_, y)) {
    attaching_keeps_alike(x, y, names, to_a, to_b)
  } else if (a, b) is (:object(_, xs), :object(_, ys)) and position(xs, names[0]) is some(i) {
    attaching_keeps_alike(xs[i].node, ys[i].node, names[1..], to_a, to_b)
  }
}

// A step finds its way by names alone, and these are the same in both.
proof fn fields_are_alike(a: Node, b: Node, name: Text) {
  require are_alike(a, b)
  claim if a is :object(_, xs) {
    b is :object(_, ys)
      and xs.size == ys.size
      and position(xs, name) == position(ys, name)
      and sorted_position(xs, name) == sorted_position(ys, name)
      and every i in 0..xs.size {
        xs[i].name == ys[i].name and are_alike(xs[i].node, ys[i].node)
      }
  }
}
