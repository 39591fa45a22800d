// Helpers for the tests of the planner and the folding pass, which work on schemas and not chains.
import ../core/declarations { Shape, Step }
import ../core/edits
import ../core/nodes { Node }

pub fn numbered_schema(fields: [(Text, Shape)]) -> Node {
  nodes.from_shape(:object(fields)).numbered()
}

// Returns what the steps make of the schema with these fields.
pub fn outcome_after(fields: [(Text, Shape)], steps: [Step]) -> Node {
  var node = numbered_schema(fields)
  edits.apply_all(edit node, steps.map(step => edits.compile(step)))
  node
}
