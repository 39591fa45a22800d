// What a whole history means. An `index` is a version's position in the history, so the first
// version's is 0.
import ./edit_meaning { has_field }
import ./shape_meaning { is_valid_shape, node_of }
import ./step_meaning { after_steps, steps_fit }
import ../core/declarations { History, Release, Step }
import ../core/nodes { Field, Node }

// Whether a chain can be built from the history.
pub spec fn is_valid(history: History) -> Bool {
  is_valid_shape(:object(history.fields))
    and not has_field(node_of(:object(history.fields)), history.version_field)
    and every index, release in history.releases {
      release.version > version_at(history, index)
        and steps_fit(schema_of(history, index), release.steps, history.version_field)
    }
}

pub spec fn version_at(history: History, index: Int) -> Int {
  if history.releases.get(index - 1) is some(release) {
    release.version
  } else {
    history.first_version
  }
}

pub spec fn last_version(history: History) -> Int { version_at(history, history.releases.size) }

// None if the version wasn't declared.
pub spec fn index_of(history: History, version: Int) -> Int? {
  claim if result is some(index) {
    0 <= index <= history.releases.size and version_at(history, index) == version
  } else {
    every index in 0..=history.releases.size { version_at(history, index) != version }
  }

  range_list(0, history.releases.size + 1)
    .find_where(index => version_at(history, index) == version)
}

// A version's schema is what its steps make of the one before, with the defaults that they leave.
pub spec fn schema_of(history: History, index: Int) -> Node {
  decreases max(index, 0)

  node = if history.releases.get(index - 1) is some(release) {
    after_steps(schema_of(history, index - 1), release.steps)
  } else {
    node_of(:object(history.fields))
  }

  numbered(node) else node
}

// To a proof, this is none if the call doesn't return.
fn numbered(node: Node) -> Node? { node.numbered() }

pub spec fn steps_of(releases: [Release]) -> [Step] { releases.flat_map(release => release.steps) }

// The steps that a document of this version has yet to go through.
pub spec fn steps_since(history: History, index: Int) -> [Step] {
  require 0 <= index <= history.releases.size

  steps_of(history.releases[index..])
}

pub spec fn latest_schema(history: History) -> Node {
  as_declared(schema_of(history, history.releases.size))
}

// A schema as it would be declared, with its current defaults and no trace of an older version.
pub spec fn as_declared(schema: Node) -> Node {
  match schema {
    :value(_, :default(_, current, _)) => :value(none, :default(current, current, []))
    :value(_, rule) => :value(none, rule)
    :object(_, fields) => {
      :object(none, fields.map(field => Field { name: field.name, node: as_declared(field.node) }))
    }
    :list(_, item) => :list(none, as_declared(item))
    :map(_, entry) => :map(none, as_declared(entry))
    :section(_, inner) => :section(:added, as_declared(inner))
    :json(_) | :items(_) | :entries(_) => :json("")
  }
}
