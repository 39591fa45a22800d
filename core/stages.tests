import ../tests/outcomes { numbered_schema }

test "a proposal is refused if it's wrong, invalid or too long" {
  schema = numbered_schema([("a", :required), ("b", :required)])
  right: List<Step> = [:drop("a"), :rename("b", "c")]
  outcome = outcome_of(schema, right.map(step => edits.compile(step)), "version")
    else panic("the steps fit")
  expect accepted(right, schema, outcome, 2, "version") is not none
  expect accepted(right, schema, outcome, 1, "version") is none

  // This leaves the same schema, with the other field's value.
  expect accepted([:drop("b"), :rename("a", "c")], schema, outcome, 2, "version") is none
  expect accepted([:drop("z")], schema, outcome, 2, "version") is none
  expect accepted([:drop("")], schema, outcome, 2, "version") is none
}

test "a proposal is refused if it borrows the version's name, even for one step" {
  schema = numbered_schema([("a", :required)])
  proposal: List<Step> = [:rename("a", "tmp"), :rename("tmp", "a")]
  expect accepted(proposal, schema, schema, 2, "version") is not none
  expect accepted(proposal, schema, schema, 2, "tmp") is none
}
