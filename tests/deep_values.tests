// Steps never open a value, so it mustn't matter that the JSON library only reads 10,000 levels.
import json { Tree }
import migrations { Chain, History, Release, Shape }
import random
import ./helpers { chain_of, expect_invalid, expect_upgrade, history_of }
import ./random_texts { random_value }

fn wrapping() -> Chain { chain_of([("a", :required)], [[:wrap("a", "b")]]) }

test "a document that a wrap makes deeper can be opened again" {
  saved = wrapping().upgrade(`{"version":1,"a":` + "[".repeat(9_999) + "]".repeat(9_999) + "}")
  expect wrapping().upgrade(saved) == saved
}

test "a version with a very deep default has a schema" {
  var value = Tree.null
  for _ in 0..10_001 { value = :list([value]) }
  fields: List<(Text, Shape)> = [("a", :default(value))]
  expect chain_of(fields).schema_at(1) == :object(fields)
}

// Lists and objects in turn, around each depth at which the library might stop reading.
fn deep_value() -> Tree {
  var value = Tree.read_json(`{"z":1.10,"a":"é \"\n","t":true,"n":null}`) else panic("it's JSON")
  for level in 1..each(101, 9_998, 9_999, 10_000, 10_001, 10_002, 20_001) {
    value = if level % 2 == 0 { :list([value]) } else { json.from_members([("k", value)]) }
  }

  value
}

test "a document's value is carried along, however deep it is" {
  value = deep_value().json()
  spaced = value.replace(":", " :\n")
  expected = `{"version":2,"a":{"b":` + value + "}}"
  expect wrapping().upgrade(`{"version":1,"a":` + spaced + "}") == expected
  expect wrapping().upgrade_step_by_step(`{"version":1,"a":` + spaced + "}") == expected
  expect wrapping().upgrade(expected) == expected
  expect wrapping().upgrade(`{"a":` + value + `,"version":3}`) fails :from_the_future(3)
  expect wrapping().upgrade(expected.replace("true", "tru")) fails :invalid(_)
}

test "a default is given, shown and squashed, however deep it is" {
  value = deep_value()
  chain = chain_of([], [[:add("a", :default(value)), :rename("a", "b")]])
  expected = `{"version":2,"b":` + value.json() + "}"
  expect chain.upgrade(`{"version":1}`) == expected
  expect chain.upgrade(expected) == expected
  expect chain.schema_at(2) == :object([("b", :default(value))])
  expect chain.plan_from(1)?.steps == [:add("b", :default(value))]
}

test "the short form leaves out a default, however deep it is" {
  value = deep_value()
  chain = chain_of([("a", :default(value))])
  document = `{"version":1,"a":` + value.json() + "}"
  expect chain.upgrade_to_short_form(document.replace(":", " :\n")) == `{"version":1}`

  changed = document.replace("true", "false")
  expect chain.upgrade_to_short_form(changed) == changed
}

test "the short form keeps or leaves out objects as deep as can be read" {
  var shape = Shape.default(:null)
  for _ in 0..9_999 { shape = :object([("a", take shape)]) }
  chain = chain_of([("a", shape)])
  document = `{"version":1,"a":` + `{"a":`.repeat(9_999) + "true" + "}".repeat(10_000)
  expect chain.upgrade_to_short_form(document) == document
  expect chain.upgrade_to_short_form(document.replace("true", "null")) == `{"version":1}`
}

test "a document is refused if its fields are too deep to read, and none is skipped" {
  (is_list, opening, closing) = each((true, "[", "]"), (false, `{"a":`, "}"))
  var shape = Shape.default(:null)
  for _ in 0..10_001 {
    shape = if is_list { :list(take shape) } else { :object([("a", take shape)]) }
  }

  chain = chain_of([("a", shape)])
  document = `{"version":1,"a":` + opening.repeat(10_001) + "1" + closing.repeat(10_001) + "}"
  expect chain.upgrade(document) fails :invalid(_)
}

test "maps and sections that are too deep to read are refused, and not taken for absent" {
  var shape = Shape.required
  for _ in 0..10_001 { shape = :maybe(:map(take shape)) }
  chain = chain_of([("a", shape)])
  document = `{"version":1,"a":` + `{"a":`.repeat(10_001) + "1" + "}".repeat(10_002)
  expect chain.upgrade(document) fails :invalid(_)
}

fn in_lists(count: Size, value: Str) -> Text { "[".repeat(count) + value + "]".repeat(count) }

fn unwrapping() -> History {
  history_of([("a", :object([("b", :required)]))], [[:unwrap("a", "b")], []])
}

test "a deep string is spelled the same, upgraded once or at each release" {
  count = each(9_998, 9_999, 10_000, 30_000)
  expect_upgrade(
    unwrapping(),
    `{"version":1,"a":{"b":` + in_lists(count, `"\u0041"`) + "}}",
    `{"version":3,"a":` + in_lists(count, `"A"`) + "}",
  )
}

test "a deep repeat is refused by the first upgrade" {
  count = each(9_998, 9_999, 10_000, 30_000)
  document = `{"version":1,"a":{"b":` + in_lists(count, `{"k":1,"k":2}`) + "}}"
  expect_invalid(Chain.new(unwrapping()), document, "a.b{"[0]".repeat(count)}.k", "is repeated")
}

test "the short form isn't misled by an escape in a deep default" {
  var value = json.from_text("A")
  for _ in 0..10_001 { value = :list([take value]) }
  chain = chain_of([("a", :default(value))])
  expect chain.upgrade_to_short_form(`{"version":1,"a":` + in_lists(10_001, `"\u0041"`) + "}")
    == `{"version":1}`
}

test "depth makes no difference to any value, whether steps take it up or down" (seed: u32) {
  var rng = random.new(seed)
  value = random_value(edit rng, 3)

  // The JSON library's limit is often somewhere inside the value, before or after a step.
  var opening = "", closing = "", path = "a.b"
  for _ in 0..[0, 9_994, 9_994, 9_994, 19_996][rng.below(5)] + rng.below(6) {
    is_list = rng.below(2) == 0
    opening.add(if is_list { "[0," } else { `{"k":` })
    closing.add(if is_list { "]" } else { "}" })
    path.add(if is_list { "[1]" } else { ".k" })
  }

  history = history_of(
    [("a", :object([("b", :required)]))],
    [[:unwrap("a", "b")], [], [:wrap("a", "c"), :wrap("a", "d")], [:unwrap("a", "d")]],
  )

  closed = closing.char_list().reversed().map(c => "{c}").join("")
  document = `{"version":1,"a":{"b":` + opening + value.sent + closed + "}}"
  if value.repeat is some(inner) {
    expect_invalid(Chain.new(history), document, path + inner, "is repeated")
  } else {
    expected = `{"version":5,"a":{"c":` + opening + value.upgraded + closed + "}}"
    expect_upgrade(history, document, expected)
    expect Chain.new(history).upgrade_to_short_form(document) == expected
  }
}
