import json
import migrations { Chain, History, Reason, Refusal, Shape, Step }
import ./helpers {
  chain_of, default, expect_invalid, expect_refusal, expect_short, expect_upgrade, history_of,
  plan_of,
}

fn layers() -> List<(Text, Shape)> {
  [("layers", :map(:object([("file", :required), ("alpha", default(1))])))]
}

fn renaming() -> History {
  history_of(layers(), [
    [:rename("layers[*].file", "src"), :add("layers[*].beta", :optional)],
    [:rename("layers[*].src", "source"), :drop("layers[*].beta")],
  ])
}

test "renames fold and fields cancel inside a map" {
  expect plan_of(renaming()) == [:rename("layers[*].file", "source")]
}

test "a step reaches every entry, and the keys keep their order" {
  expect_upgrade(
    renaming(),
    `{"version":1,"layers":{"z":{"file":"a"},"":{"file":"b","alpha":0},"version":{"file":"c"}}}`,
    `{"version":3,"layers":{"z":{"alpha":1,"source":"a"},"":{"alpha":0,"source":"b"},"version":{"alpha":1,"source":"c"}}}`,
  )
}

test "a map that's left out is empty" {
  expect_upgrade(renaming(), `{"version":1}`, `{"version":3,"layers":{}}`)
}

test "any string is a key, even one with half a surrogate pair" {
  history = history_of([("m", :map(:required))], [[:rename("m", "n")]])
  key = each(`\ud83d`, `a\udc00\"`, "\u{FFFD}", `\\ud83d`, `\n\u0000`, "[*]", "é😀")
  entries = `{"\\":{"\"":"\ud800"},"` + key + `":[1,"\\"],"\":,":null}`
  expect_upgrade(
    history,
    json.pretty(`{"version":1,"m":` + entries + "}"),
    `{"version":2,"n":` + entries + "}",
  )
}

fn renaming_x() -> History {
  history_of([("m", :map(:object([("x", default(1))])))], [[:rename("m[*].x", "y")]])
}

test "keys with halves are kept among other keys, however those and their values are spelled" {
  document = `{"version":1,"m":{"\uD800":{ "x" : "\u0041" },"\ufffd":{},"\ud801":{"x":1}}}`
  start = `{"version":2,"m":{"\ud800":{"y":"A"},"` + "\u{FFFD}"
  expect_upgrade(renaming_x(), document, start + `":{"y":1},"\ud801":{"y":1}}}`)
  expect_short(renaming_x(), document, start + `":{},"\ud801":{}}}`)
}

test "a byte-order mark is left out, even where keys differ only in a half" {
  (document, expected) = each(
    (`{"version":1}`, `{"version":2,"m":{}}`),
    (
      `{"version":1,"m":{"\ud800":{},"\ud801":{}}}`,
      `{"version":2,"m":{"\ud800":{"y":1},"\ud801":{"y":1}}}`,
    ),
  )

  expect_upgrade(renaming_x(), "\u{FEFF}{document}", expected)
}

test "the problem for a bad entry gives its key" {
  (entries, path, reason) = each(
    (`{"sky":{}}`, "layers.sky.file", "is needed"),
    (`{"sea":{"file":0},"sky":null}`, "layers.sky", "can't be null"),
    (`{"":7}`, "layers.", "must be an object"),
    (`{"sky":{"version":1}}`, "layers.sky.version", "isn't a field in the document's version"),
    ("null", "layers", "can't be null"),
    ("[]", "layers", "must be an object"),
  )

  expect_invalid(chain_of(layers()), `{"version":1,"layers":` + entries + "}", path, reason)
}

test "a key is given in full, even if it's long or has a control character" {
  key = json.quote(each("folder/".repeat(100) + "sky.png", "sea\tsky"))
  document = `{"version":1,"layers":{` + key + `:{}}}`
  message = Chain.new(renaming()).upgrade(document) catch problem { "{problem}" }
  expect message.contains(key.trim_chars(`"`)) and message.contains("file")
}

test "a step that doesn't fit a map is refused" {
  (step, reason): (Step, Reason) = each(
    (:move("layers[*].alpha", "alpha"), :across_a_map),
    (:move("tags", "layers[*].tags"), :across_a_map),
    (:move("bags[*].rows[].n", "bags[*].n"), :across_a_list),
    (:drop("layers[].alpha"), :not_a_list),
    (:wrap("tags[*]", "a"), :not_a_map),
    (:drop("layers.sky"), :names_a_key("sky")),
    (:add("layers.sky", :optional), :names_a_key("sky")),
    (:wrap("layers.sky.file", "a"), :names_a_key("sky")),
    (:unwrap("layers", "sky"), :names_a_key("sky")),
    (:drop("layers[*]"), :bad_path("layers[*]")),
    (:drop("layers[*].gone"), :missing("gone")),
    (:add("layers[*].id", :required), :no_default),
    (:unwrap("notes[*]", "text"), :optional_entry),
  )

  others: List<(Text, Shape)> = [
    ("tags", :list(:required)),
    ("notes", :map(:object([("text", :optional)]))),
    ("bags", :map(:object([("rows", :list(:object([("n", :optional)])))]))),
  ]

  expect_refusal(layers() + others, [step], reason)
}

expect chain_of([("a", :map(:optional))]) fails Refusal {
  version: 1,
  step_index: none,
  reason: :optional_entry,
}

test "a map is shown in a schema, and can be declared in JSON" {
  schema = Chain.new(renaming()).schema_at(3) else panic("the version was declared")
  expect "{schema}" == `{layers: map {alpha: default 1, source: required}}`
  expect json.decode_strict<Shape>(`{"map":"required"}`) == :map(:required)
}
