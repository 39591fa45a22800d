// One version of a chain, with the two shortcuts from there to the latest version.
import ./declarations { Step }
import ./edits { Edit }
import ./folding
import ./nodes { Node }
import ./planner
import ./rows { Row }
import ../definitions/edit_meaning { after_all, all_fit }
import ../definitions/filled_trees { filled }
import ../definitions/same_outcomes { gives_outcome }
import ../definitions/step_meaning { after_steps, steps_fit }
import ../lemmas/documents_fit
import ../lemmas/filling_commutes
import ../lemmas/object_origins
import ../lemmas/step_lists { one_more_step }

pub type Stage {
  pub readonly version: Int,
  pub readonly schema: Node,

  // This version's documents need the chain's edits from here on.
  pub readonly first_edit: Size,

  // What those edits make of the schema. It shows where each of a document's values ends up, so
  // filling it upgrades the document in one pass.
  pub readonly outcome: Node,

  // Edits that have the same outcome, and usually far fewer.
  pub readonly plan: List<Edit>,
}
  claim gives_outcome(@plan, @schema, @outcome)

pub fn Stage.new(
  version: Int,
  schema: Node,
  first_edit: Size,
  changes: [Edit],
  version_field: Str,
) -> Stage {
  claim result.version == version and result.schema == schema and result.first_edit == first_edit
  claim first_edit <= changes.size and gives_outcome(changes[first_edit..], schema, result.outcome)
  claim result.outcome == after_all(schema, changes[first_edit..])
  claim result.plan.size <= changes.size - first_edit
  claim steps_fit(schema, result.plan.map(change => change.step), version_field)

  declared = changes[first_edit..]
  outcome = outcome_of(schema, declared, version_field)
    else panic("the steps have been checked against this schema")
  proposal = planner.propose(schema, outcome, version_field, declared.size)
  squashed = if proposal is some(steps) {
    accepted(steps, schema, outcome, declared.size - 1, version_field)
  } else {
    none
  }

  plan = squashed
    else accepted(folding.propose(declared), schema, outcome, declared.size - 1, version_field)
    else copy declared
  Stage { version, schema, first_edit, outcome, plan }
}

// No proposal is trusted, and once in a while the planner finds a longer way than the author did.
fn accepted(
  proposal: [Step],
  schema: Node,
  outcome: Node,
  max_steps: Int,
  version_field: Str,
) -> List<Edit>? {
  // No proposal can stop a chain from being built.
  claim never panics except ["deep recursion", "deep values"]

  claim if result is some(plan) {
    gives_outcome(plan, schema, outcome)
      and plan.size <= max_steps
      and steps_fit(schema, plan.map(change => change.step), version_field)
  }

  if proposal.size > max_steps { return none }
  plan = proposal.map(step => edits.compile(step)) catch _ { return none }
  planned = try outcome_of(schema, plan, version_field)
  if planned.without_object_origins() != outcome.without_object_origins() { return none }
  prove every row: Row { filled(planned, row) == filled(outcome, row) } by {
    object_origins.object_origins_are_ignored(planned, row)
    object_origins.object_origins_are_ignored(outcome, row)  // The same goes for both sides.
  }

  plan
}

// Returns none unless the edits could be a release of their own.
fn outcome_of(schema: Node, changes: [Edit], version_field: Str) -> Node? {
  spec steps = changes.map(change => change.step)

  claim if result is some(outcome) {
    outcome == after_all(schema, changes)
      and gives_outcome(changes, schema, outcome)
      and steps_fit(schema, steps, version_field)
  }

  var node = schema
  for done, change in changes {
    // The lemmas below carry this from the schema to each of its documents.
    invariant node == after_all(schema, changes[..done]) and all_fit(schema, changes[..done])
    invariant node == after_steps(schema, steps[..done])
    invariant steps_fit(schema, steps[..done], version_field)

    proof one_more_step(schema, steps, done, version_field)  // This only makes the proof quicker.
    edits.advance(edit node, change, version_field) catch _ { return none }
  }

  prove every row: Row { after_all(filled(schema, row), changes) == filled(node, row) } by {
    filling_commutes.steps_commute_with_filling(schema, changes, row)
  }

  prove every row: Row { all_fit(filled(schema, row), changes) } by {
    documents_fit.steps_fit_documents(schema, changes, row)
  }

  node
}
