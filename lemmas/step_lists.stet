// Proves what's needed of a list of steps, or of their edits, as a whole.
import ../core/declarations { Step }
import ../core/edits { Edit }
import ../core/nodes { Node }
import ../core/rows { Row }
import ../definitions/edit_meaning { after_all }
import ../definitions/filled_trees { filled }
import ../definitions/same_outcomes { do_the_same, gives_outcome }
import ../definitions/step_meaning { after_steps, step_fits, steps_fit }

// Edits do what their steps say.
pub proof fn edits_follow_steps(node: Node, changes: [Edit]) {
  claim after_all(node, changes) == after_steps(node, changes.map(change => change.step))

  if changes.size > 0 { edits_follow_steps(node, changes[..changes.size - 1]) }
}

// What a loop over the steps needs at each one. Without it, those proofs take many seconds.
pub proof fn one_more_step(schema: Node, steps: [Step], at: Int, version_field: Text) {
  require 0 <= at < steps.size, steps_fit(schema, steps[..at], version_field)
  claim if step_fits(after_steps(schema, steps[..at]), steps[at], version_field) {
    steps_fit(schema, steps[..at + 1], version_field)
  } else {
    not steps_fit(schema, steps, version_field)
  }
}

pub proof fn same_outcome(schema: Node, changes: [Edit], others: [Edit], outcome: Node) {
  require gives_outcome(changes, schema, outcome), gives_outcome(others, schema, outcome)

  spec steps = changes.map(change => change.step)
  spec other_steps = others.map(change => change.step)
  claim do_the_same(schema, steps, other_steps)

  prove every row: Row {
    after_steps(filled(schema, row), steps) == after_steps(filled(schema, row), other_steps)
  } by {
    edits_follow_steps(filled(schema, row), changes)

    // The same goes for both sides.
    edits_follow_steps(filled(schema, row), others)
  }
}
