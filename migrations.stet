// Upgrades JSON documents through declared steps, and squashes a long chain of steps into one
// shorter plan.

pub module

import ./core/declarations
import ./core/edits { Edit }
import ./core/nodes { Node }

pub type History = declarations.History
pub type Release = declarations.Release
pub type Shape = declarations.Shape
pub type Step = declarations.Step
pub type Refusal = declarations.Refusal
pub type Reason = declarations.Reason

// A history whose steps have all been checked. Build it once, and use it for every document.
pub type Chain { version_field: Text, stages: List<Stage> } where stages.size > 0

type Stage { version: Int, schema: Node }

// Derives each version's schema from the first, and refuses the first step that doesn't fit.
pub fn Chain.new(history: History) -> Chain fails Refusal {
  var version = history.first_version
  var schema = first_schema(history) catch reason {
    fail Refusal { version, step_index: none, reason }
  }

  var stages: List<Stage> = [Stage { version, schema }]
  for release in history.releases {
    if release.version <= version {
      fail Refusal { version: release.version, step_index: none, reason: :out_of_order }
    }

    version = release.version
    for index, step in release.steps {
      _ = advance(edit schema, step, history.version_field) catch reason {
        fail Refusal { version, step_index: index, reason }
      }
    }

    stages.push(Stage { version, schema })
  }

  Chain { version_field: history.version_field, stages }
}

fn first_schema(history: History) -> Node fails Reason {
  schema = nodes.from_shape(:object(history.fields))
  check_version_field(schema, history.version_field)
  schema
}

fn advance(edit schema: Node, step: Step, version_field: Str) -> Edit fails Reason {
  change = edits.compile(step)
  edits.apply(edit schema, change.at, change.action)
  check_version_field(schema, version_field)
  change
}

// A field with this name would collide with the document's version.
fn check_version_field(schema: Node, version_field: Str) fails Reason {
  if schema is :object(fields) and fields.any(field => field.name == version_field) {
    fail :already_exists(version_field)
  }
}

pub fn Chain.latest_version(self) -> Int { @stages[@stages.size - 1].version }

// Returns a version's schema, with its fields sorted by name, or none if it wasn't declared.
pub fn Chain.schema_at(self, version: Int) -> Shape? { (try @stage(version)).schema.shape() }

fn Chain.stage(self, version: Int) -> read Stage? {
  @stages.first_where(stage => stage.version == version)
}
