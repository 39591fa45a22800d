// Steps never open a value, so it mustn't matter that the JSON library only reads 10,000 levels.
import json { Tree }
import migrations { Chain, History, Release, Shape }

fn wrapping() -> Chain {
  Chain.new(History {
    fields: [("a", :required)],
    releases: [Release { version: 2, steps: [:wrap("a", "b")] }],
  })
}

test "a document that a wrap makes deeper can be opened again" {
  saved = wrapping().upgrade(`{"version":1,"a":` + "[".repeat(9_999) + "]".repeat(9_999) + "}")
  expect wrapping().upgrade(saved) == saved
}

test "a version with a very deep default has a schema" {
  var value = Tree.null
  for _ in 0..10_001 { value = :list([value]) }
  fields: List<(Text, Shape)> = [("a", :default(value))]
  expect Chain.new(History { fields, releases: [] }).schema_at(1) == :object(fields)
}
