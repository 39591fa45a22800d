// Upgrades JSON documents through declared steps, and squashes a long chain of steps into one
// shorter plan.

pub module

import json
import ./core/declarations
import ./core/documents { Row }
import ./core/edits { Edit }
import ./core/nodes { Node }

pub type History = declarations.History
pub type Release = declarations.Release
pub type Shape = declarations.Shape
pub type Step = declarations.Step
pub type Refusal = declarations.Refusal
pub type Reason = declarations.Reason

// Why a document wasn't upgraded.
pub type Problem =
  | from_the_future(Int)  // A later release of the application wrote it.
  | unknown_version(Int)  // Its version is before the first, or was skipped.
  | invalid(json.Error)   // It isn't JSON, has no version, or doesn't fit its version's schema.

Problem is Shown {
  fn text(self) -> Text {
    match self {
      :from_the_future(version) => "the document is from a future version, {version}"
      :unknown_version(version) => "the document's version, {version}, was never declared"
      :invalid(error) => "the document is invalid: {error}"
    }
  }
}

// A history whose steps have all been checked. Build it once, and use it for every document.
pub type Chain { version_field: Text, edits: List<Edit>, stages: List<Stage> } where stages.size > 0

// A version. Its documents need the chain's edits from `first_edit` on.
type Stage {
  version: Int,
  schema: Node,
  first_edit: Size,

  // What those edits make of the schema. It shows where each of a document's values ends up, so
  // filling it upgrades the document in one pass.
  outcome: Node,
}

// Derives each version's schema from the first, and refuses the first step that doesn't fit.
pub fn Chain.new(history: History) -> Chain fails Refusal {
  var version = history.first_version
  var schema = first_schema(history) catch reason {
    fail Refusal { version, step_index: none, reason }
  }

  var changes = List<Edit>()
  var starts: List<(Int, Node, Size)> = [(version, schema.numbered(), 0)]
  for release in history.releases {
    if release.version <= version {
      fail Refusal { version: release.version, step_index: none, reason: :out_of_order }
    }

    version = release.version
    for index, step in release.steps {
      change = advance(edit schema, step, history.version_field) catch reason {
        fail Refusal { version, step_index: index, reason }
      }

      changes.push(change)
    }

    starts.push((version, schema.numbered(), changes.size))
  }

  stages = starts.map(((number, start, first_edit)) => Stage(number, start, first_edit, changes))
  Chain { version_field: history.version_field, edits: changes, stages }
}

fn Stage.new(version: Int, schema: Node, first_edit: Size, changes: [Edit]) -> Stage {
  var outcome = schema
  edits.apply_all(edit outcome, changes[first_edit..]) catch _ {
    panic("the steps have been checked against this schema")
  }

  Stage { version, schema, first_edit, outcome }
}

fn first_schema(history: History) -> Node fails Reason {
  schema = nodes.from_shape(:object(history.fields))
  check_version_field(schema, history.version_field)
  schema
}

fn advance(edit schema: Node, step: Step, version_field: Str) -> Edit fails Reason {
  change = edits.compile(step)
  edits.apply(edit schema, change.at, change.action)
  check_version_field(schema, version_field)
  change
}

// A field with this name would collide with the document's version.
fn check_version_field(schema: Node, version_field: Str) fails Reason {
  if schema is :object(_, fields) and fields.any(field => field.name == version_field) {
    fail :already_exists(version_field)
  }
}

pub fn Chain.latest_version(self) -> Int { @stages[@stages.size - 1].version }

// Returns a version's schema, with its fields sorted by name, or none if it wasn't declared.
pub fn Chain.schema_at(self, version: Int) -> Shape? {
  @stages[try @stage_index(version)].schema.shape()
}

// Returns a JSON document as it would be in the latest version. This takes one pass, however many
// versions behind it is.
pub fn Chain.upgrade(self, document: Str) -> Text fails Problem {
  (index, row) = @read(document)
  documents.write(documents.fill(@stages[index].outcome, row), @version_field, @latest_version())
}

// Gives the same answer as `upgrade`, by running every step since the document's version in turn.
pub fn Chain.upgrade_step_by_step(self, document: Str) -> Text fails Problem {
  (index, row) = @read(document)
  stage = @stages[index]
  var tree = documents.fill(stage.schema, row)
  edits.apply_all(edit tree, @edits[stage.first_edit..]) catch _ {
    panic("a step that fits a schema fits its documents")
  }

  documents.write(tree, @version_field, @latest_version())
}

// Returns the index of the document's stage, and its values.
fn Chain.read(self, document: Str) -> (Int, Row) fails Problem {
  parsed = json.parse_with(document, nodes.any_depth) catch error { fail :invalid(error) }
  version = parsed.at(@version_field).int() catch error { fail :invalid(error) }
  if version > @latest_version() { fail :from_the_future(version) }
  index = @stage_index(version) else fail :unknown_version(version)
  row = documents.read(@stages[index].schema, parsed.root(), @version_field) catch error {
    fail :invalid(error)
  }

  (index, row)
}

fn Chain.stage_index(self, version: Int) -> Int? {
  @stages.find_where(stage => stage.version == version)
}
