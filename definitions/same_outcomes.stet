// What it means for a shortcut to do what the declared steps do.
import ./edit_meaning { after_all, all_fit }
import ./filled_trees { filled }
import ./step_meaning { after_steps }
import ../core/declarations { Step }
import ../core/edits { Edit }
import ../core/nodes { Node }
import ../core/rows { Row }

// For every document, the edits all fit, and running them in turn gives the same tree as filling
// the outcome.
pub spec fn gives_outcome(changes: [Edit], schema: Node, outcome: Node) -> Bool {
  every row: Row {
    all_fit(filled(schema, row), changes)
      and after_all(filled(schema, row), changes) == filled(outcome, row)
  }
}

// Whether two lists of steps make the same tree of every document of the schema.
pub spec fn do_the_same(schema: Node, steps: [Step], others: [Step]) -> Bool {
  every row: Row {
    after_steps(filled(schema, row), steps) == after_steps(filled(schema, row), others)
  }
}
