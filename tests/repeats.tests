// Two names are the same just when they're the same string, half surrogate pairs and all.
import json
import migrations { Chain, History }
import random
import ./helpers { chain_of, error_in, expect_invalid }
import ./random_texts { any_spelling, random_object, random_units, shown, spelling }

fn notebook() -> Chain {
  chain_of([
    ("m", :map(:required)),
    ("note", :optional),
    ("rows", :list(:object([("id", :optional)]))),
  ])
}

fn expect_repeat(document: Str, path: Str) {
  expect_invalid(notebook(), document, path, "is repeated")
  expect notebook().version_of(document) fails :invalid(error_in(notebook(), document))
}

test "names that differ in half a surrogate pair aren't a repeat" {
  document = each(
    `{"version":1,"m":{"hi \ud83d":1,"hi \ud83e":2}}`,
    `{"version":1,"note":{"\ud800":1,"` + "\u{FFFD}" + `":2,"\udc00":3}}`,
  )

  expect notebook().upgrade_to_short_form(document) == document
}

test "a repeat is refused, with the path of the first second use" {
  (document, path) = each(
    (`{"version":1,"rows":[{},{"id":1,"id":2}]}`, "rows[1].id"),
    (`{"version":1,"note":0,"note":1}`, "note"),
    (`{"version":1,"note":[{"a":0,"a":0}]}`, "note[0].a"),
    (`{"version":1,"note":{"a":1,"b":{"k":1,"k":2},"a":2}}`, "note.b.k"),
    (`{"version":1,"note":{"a":1,"a":{"k":1,"k":2}}}`, "note.a"),
    (`{"version":2,"x":{"k":1,"k":2}}`, "x.k"),
    (`{"version":2,"a":0,"a":0}`, "a"),
    (`{"version":1,"version":1}`, "version"),
    (`[{"k":1,"k":2}]`, "[0].k"),
  )

  expect_repeat(document, path)
}

test "no value is lost to a second spelling of its name" {
  (document, path) = each(
    (`{"version":1,"note":1,"n\u006fte":2}`, "note"),
    (`{"version":1,"versio\u006e":2}`, "version"),
    (`{"version":1,"m":{"a":1,"\u0061":2}}`, "m.a"),
    (`{"version":1,"m":{"\ud83d":1,"\uD83D":2}}`, "m.\u{FFFD}"),
    (`{"version":1,"m":{"\ud83d\ude00":1,"😀":2}}`, "m.😀"),
  )

  expect_repeat(document, path)
}

test "a repeat's message names it, even if it's empty, long or has a control character" {
  long = "a".repeat(99) + "é"
  (name, path) = each(
    ("", ""),
    (long, "{long[..99]}... (in the entry {long})"),
    (`\u009b2J`, "\u{FFFD}2J (in the entry \\u009b2J)"),
  )

  document = "\{\"{name}\":1,\"{name}\":2}"
  expect_invalid(chain_of([]), document, path, "is repeated", quoted: "\"{path}\"")
}

test "a text that isn't JSON is refused for that, even after a repeat" {
  expect_invalid(chain_of([]), `{"\u0061":1,"a":2,"b`, "", "must be JSON, but ends too soon")
}

test "half a surrogate pair isn't a field" {
  chain = chain_of([("\u{FFFD}", :optional)])
  expect chain.upgrade(`{"version":1,"\ufffd":1}`) == "\{\"version\":1,\"\u{FFFD}\":1}"

  document = each(
    `{"version":1,"\ud800":1}`,
    `{"version":1,"\ud800":1,"\ud801":2}`,
    `{"version":1,"\ud800":1,"\ufffd":2}`,
  )

  expect_invalid(chain, document, "\u{FFFD}", "isn't a field in the document's version")
}

test "half a surrogate pair isn't the version" {
  chain = Chain.new(History { fields: [], releases: [], version_field: "\u{FFFD}" })
  expect_invalid(chain, `{"\ud800":1}`, "\u{FFFD}", "is needed")
  expect chain.upgrade(`{"\ud800":1,"\ufffd":2,"\udc00":1}`) fails :from_the_future(2)

  document = each(`{"\ud800":2,"\ufffd":1}`, `{"\ufffd":1,"\ud800":2}`)
  expect_invalid(chain, document, "\u{FFFD}", "isn't a field in the document's version")
}

test "a document is refused just when a name is repeated, and otherwise keeps every name" (
  seed: u32,
) {
  var rng = random.new(seed)
  chain = notebook()
  for field in ["m", "note"] {
    value = random_object(edit rng, 3)
    document = "\{\"version\":1,\"{field}\":{value.sent}}"
    future = "\{\"{field}\":{value.sent},\"version\":2}"
    if value.repeat is some(path) {
      expect_invalid(chain, document, "{field}{path}", "is repeated")
      expect_invalid(chain, future, "{field}{path}", "is repeated")
    } else {
      expect chain.upgrade(document).contains("\"{field}\":{value.upgraded},")
      expect chain.upgrade_step_by_step(document) == chain.upgrade(document)
      expect chain.upgrade(future) fails :from_the_future(2)
    }
  }
}

test "a member is a field or the version just when it has that very name" (seed: u32) {
  var rng = random.new(seed)
  name = random_units(edit rng) + ['a']
  member = any_spelling(edit rng, name)

  // This is the nearest that an author can declare.
  declared = shown(name)
  with_field = chain_of([("inner", :object([(declared, :optional)]))])
  with_version = Chain.new(History { fields: [], releases: [], version_field: declared })
  document = `{"version":1,"inner":{` + member + ":1}}"
  if spelling(name) == json.quote(declared) {
    expect with_field.upgrade(document) == `{"version":1,"inner":{` + spelling(name) + ":1}}"
    expect with_version.version_of("\{{member}:1}") == 1
  } else {
    expect_invalid(
      with_field,
      document,
      "inner.{declared}",
      "isn't a field in the document's version",
    )
    expect_invalid(with_version, "\{{member}:1}", declared, "is needed")
  }
}
