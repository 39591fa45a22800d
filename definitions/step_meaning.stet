// What a declared step means: which edit it is, and whether it fits a schema. This starts from
// `paths.parse`, which is only tested.
import ./edit_meaning { after_edit, fits, has_field, has_named_fields }
import ./shape_meaning { is_required, is_valid_shape, node_of }
import ../core/declarations { Step }
import ../core/edits { Action }
import ../core/nodes { Node }
import ../core/paths { Segment }

// Whether the steps can be a release for this schema.
pub spec fn steps_fit(schema: Node, steps: [Step], version_field: Text) -> Bool {
  opaque

  every i, step in steps {
    step_fits(after_steps(schema, steps[..i]), step, version_field)
  }
}

pub spec fn step_fits(schema: Node, step: Step, version_field: Text) -> Bool {
  is_well_formed(step)
    and fits(schema, target_of(step), action_of(step))
    and not has_field(after_edit(schema, target_of(step), action_of(step)), version_field)
}

// Whether each step finds its fields in the schema that the earlier ones left.
pub spec fn all_find_their_fields(schema: Node, steps: [Step]) -> Bool {
  opaque

  every i, step in steps {
    has_named_fields(after_steps(schema, steps[..i]), target_of(step), action_of(step))
  }
}

// Whether a step could fit some schema.
pub spec fn is_well_formed(step: Step) -> Bool {
  match step {
    :add(path, shape) =>
      names_a_field(path) and is_valid_shape(shape) and not is_required(node_of(shape))
    :drop(path) => names_a_field(path)
    :rename(path, name) => names_a_field(path) and name.size > 0 and names_in(path).last() != name
    :move(path, to) => {
      names_a_field(path)
        and names_a_field(to)
        and up_to_last_brackets(path) == up_to_last_brackets(to)
        and not names_in(path).is_prefix_of(names_in(to))
    }
    :wrap(path, name) | :unwrap(path, name) => parsed(path) is not none and name.size > 0
    :change_default(path, _) => parsed(path) is not none
  }
}

spec fn names_a_field(path: Text) -> Bool { names_in(path).size > 0 }

// The tree after each of the steps in turn.
pub spec fn after_steps(node: Node, steps: [Step]) -> Node {
  last = steps.last() else return node
  after_edit(after_steps(node, steps[..steps.size - 1]), target_of(last), action_of(last))
}

// The path of the nodes that a step acts on.
pub spec fn target_of(step: Step) -> [Segment] {
  match step {
    :add(path, _) | :drop(path) | :rename(path, _) | :move(path, _) => up_to_last_brackets(path)
    :wrap(path, _) | :unwrap(path, _) | :change_default(path, _) => segments_of(path)
  }
}

// What a step does to each of those nodes.
pub spec fn action_of(step: Step) -> Action {
  match step {
    :add(path, shape) => :add(names_in(path), node_of(shape))
    :drop(path) => :drop(names_in(path))
    :rename(path, name) => :move(names_in(path), with_last(names_in(path), name))
    :move(path, to) => :move(names_in(path), names_in(to))
    :wrap(_, name) => :wrap(name)
    :unwrap(_, name) => :unwrap(name)
    :change_default(_, value) => :change_default(Frozen.of(value.json()))
  }
}

pub spec fn segments_of(path: Text) -> [Segment] { parsed(path) else [] }

// To a proof, this is none if the parser doesn't return.
fn parsed(path: Str) -> List<Segment>? { paths.parse(path) }

// The part of a path up to its last [] or [*].
pub spec fn up_to_last_brackets(path: Text) -> [Segment] {
  segments = segments_of(path)
  segments[..after_last_brackets(segments)]
}

// The names that follow a path's last [] or [*].
pub spec fn names_in(path: Text) -> [Text] {
  segments = segments_of(path)
  segments[after_last_brackets(segments)..].map(segment => if segment is :field(name) {
    name
  } else {
    ""
  })
}

// The index of the segment that follows the last [] or [*], or 0 if there is none.
pub spec fn after_last_brackets(segments: [Segment]) -> Int {
  if segments.find_last_where(segment => segment is not :field(_)) is some(index) {
    index + 1
  } else {
    0
  }
}

spec fn with_last(names: [Text], name: Text) -> [Text] {
  if names.is_empty() { [] } else { names.with_item_at(names.size - 1, name) }
}
