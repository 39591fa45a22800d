// One version of a chain, with the two shortcuts from there to the latest version.
import ./declarations { Step }
import ./edits { Edit }
import ./nodes { Node }
import ./planner

pub type Stage {
  pub readonly version: Int,
  pub readonly schema: Node,

  // This version's documents need the chain's edits from here on.
  pub readonly first_edit: Size,

  // What those edits make of the schema. It shows where each of a document's values ends up, so
  // filling it upgrades the document in one pass.
  pub readonly outcome: Node,

  // Edits that have the same outcome, and usually far fewer.
  pub readonly plan: List<Edit>,
}

pub fn Stage.new(
  version: Int,
  schema: Node,
  first_edit: Size,
  changes: [Edit],
  version_field: Str,
) -> Stage {
  declared = changes[first_edit..]
  outcome =
    outcome_of(schema, declared) else panic("the steps have been checked against this schema")
  proposal = planner.propose(schema, outcome, version_field)
  plan = accepted(proposal, schema, outcome, declared.size) else declared
  Stage { version, schema, first_edit, outcome, plan }
}

// The planner isn't trusted, and once in a while it finds a longer way than the author did.
fn accepted(proposal: [Step], schema: Node, outcome: Node, max_steps: Int) -> List<Edit>? {
  if proposal.size > max_steps { return none }
  plan = proposal.map(step => edits.compile(step)) catch _ { return none }
  planned = try outcome_of(schema, plan)
  if planned.without_object_origins() == outcome.without_object_origins() { plan } else { none }
}

fn outcome_of(schema: Node, changes: [Edit]) -> Node? {
  var node = schema
  edits.apply_all(edit node, changes) catch _ { return none }
  node
}
