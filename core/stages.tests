import ./declarations { Shape }

test "a proposal is refused if it's wrong, invalid or too long" {
  schema = nodes.from_shape(:object([("a", :required), ("b", :required)])).numbered()
  right: List<Step> = [:drop("a"), :rename("b", "c")]
  outcome = outcome_of(schema, right.map(step => edits.compile(step))) else panic("the steps fit")
  expect accepted(right, schema, outcome, 2) is not none
  expect accepted(right, schema, outcome, 1) is none

  // This leaves the same schema, with the other field's value.
  expect accepted([:drop("b"), :rename("a", "c")], schema, outcome, 2) is none
  expect accepted([:drop("z")], schema, outcome, 2) is none
  expect accepted([:drop("")], schema, outcome, 2) is none
}
