import json { Tree }
import migrations { Chain, History, Shape, Step }
import ./helpers { default, expect_short, history_of }

fn settings(releases: [List<Step>]) -> History {
  history_of(
    [("theme", :default(:text("light"))), ("size", default(12)), ("tags", :list(:required))],
    releases,
  )
}

fn value(text: Str) -> Tree { Tree.read_json(text) else panic("it's JSON") }

test "defaults go" {
  (document, expected) = each(
    (`{"version":1}`, `{"version":2}`),
    (`{"version":1,"theme":"dark","size":12,"tags":[]}`, `{"version":2,"theme":"dark"}`),
    (`{"version":2,"zoom":1,"tags":["a"],"points":14}`, `{"version":2,"points":14,"tags":["a"]}`),
  )

  expect_short(
    settings([[:rename("size", "points"), :add("zoom", default(1))]]),
    document,
    expected,
  )
}

test "only the latest version's default goes" {
  history = settings([[:change_default("theme", :text("system"))]])
  expect_short(history, `{"version":1}`, `{"version":2,"theme":"light"}`)
  expect_short(history, `{"version":1,"theme":"light"}`, `{"version":2,"theme":"light"}`)
  expect_short(history, `{"version":1,"theme":"system"}`, `{"version":2}`)
}

test "a default that changed and changed back goes" {
  history =
    settings([[:change_default("size", value("14"))], [:change_default("size", value("12"))]])
  expect_short(history, `{"version":1}`, `{"version":3}`)
  expect_short(history, `{"version":2}`, `{"version":3,"size":14}`)
}

test "an added field is written if its default changed later" {
  history = history_of([], [[:add("zoom", default(1))], [:change_default("zoom", value("2"))]])
  expect_short(history, `{"version":1}`, `{"version":3,"zoom":1}`)
}

test "a value equals a default only as the same text" {
  (document, expected) = each(
    (`{"version":1,"size":12.0,"theme":"l\u0069ght"}`, `{"version":1,"size":12.0}`),
    (`{"version":1,"size":null}`, `{"version":1,"size":null}`),
  )

  expect_short(settings([]), document, expected)
}

test "the order of a value's members counts, and whitespace doesn't" {
  history = history_of([("at", :default(value(`{"y":0,"x":0}`)))], [])
  expect_short(history, `{"version":1,"at":{ "y": 0, "x": 0 }}`, `{"version":1}`)
  expect_short(history, `{"version":1,"at":{"x":0,"y":0}}`, `{"version":1,"at":{"x":0,"y":0}}`)
}

test "a default goes, whatever characters it has" {
  text = "\u{0}\u{8}\t\n\u{1F}\"\\/<>&\u{7F}\u{85}é\u{2028}\u{FEFF}\u{FFFD}😀"
  history = history_of([("a", :default(json.from_members([(text, :text(text))])))], [])
  expect_short(history, `{"version":1}`, `{"version":1}`)
}

test "an object goes when all its fields do" {
  size = Shape.object([("width", default(800)), ("height", default(600))])
  history = history_of([("window", :object([("size", size), ("title", :optional)]))], [])
  expect_short(history, `{"version":1,"window":{"size":{"width":800}}}`, `{"version":1}`)

  document = `{"version":1,"window":{"size":{"width":640},"title":""}}`
  expect_short(history, document, document)
}

test "a plain value is never opened, or taken for empty" {
  history =
    history_of([("id", :required), ("note", :optional), ("rulers", :default(value("[80]")))], [])
  document = `{"version":1,"id":{},"note":[],"rulers":[]}`
  expect_short(history, document, document)
  expect_short(history, `{"version":1,"id":0,"rulers":[ 80 ]}`, `{"version":1,"id":0}`)
}

test "fields go at every level" {
  fields: List<(Text, Shape)> = [
    ("layers", :map(:object([("alpha", default(1))]))),
    ("rows", :list(:object([("span", default(1))]))),
    ("proxy", :maybe(:object([("host", :required), ("port", default(8080))]))),
  ]

  expect_short(
    history_of(fields, []),
    `{"version":1,"layers":{"z":{"alpha":1},"a":{"alpha":0}},"rows":[{"span":1},{"span":2}]}`,
    `{"version":1,"layers":{"z":{},"a":{"alpha":0}},"rows":[{},{"span":2}]}`,
  )

  expect_short(
    history_of(fields, []),
    `{"version":1,"layers":{},"proxy":{"host":"h","port":8080}}`,
    `{"version":1,"proxy":{"host":"h"}}`,
  )
}

test "an item or an entry stays, even if it's empty or holds its default" {
  (shape, held): (Shape, Str) = each(
    (default(1), "1"),
    (:list(:required), "[]"),
    (:map(:required), `{}`),
    (:maybe(:list(:required)), "null"),
  )

  document = `{"version":1,"a":[` + held + `],"b":{"key":` + held + "}}"
  expect_short(history_of([("a", :list(shape)), ("b", :map(shape))], []), document, document)
}

test "a section stays absent, null or present, even with nothing in it" {
  (inner, full, empty): (Shape, Str, Str) = each(
    (:object([("port", default(8080))]), `{"port":8080}`, `{}`),
    (:list(:required), "[]", "[]"),
    (:map(:required), `{}`, `{}`),
  )

  history = history_of([("net", :object([("proxy", :maybe(inner))]))], [])
  start = `{"version":1,"net":{"proxy":`
  expect_short(history, start + full + "}}", start + empty + "}}")
  expect_short(history, start + "null}}", start + "null}}")
  expect_short(history, `{"version":1,"net":{}}`, `{"version":1}`)
}

test "a field that left its section is compared with the latest default" {
  history = history_of(
    [("proxy", :maybe(:object([("port", default(80))])))],
    [[:change_default("proxy.port", value("8080")), :move("proxy.port", "port")]],
  )

  expect_short(history, `{"version":1}`, `{"version":2}`)
  expect_short(history, `{"version":1,"proxy":null}`, `{"version":2,"proxy":null}`)
  expect_short(history, `{"version":1,"proxy":{}}`, `{"version":2,"port":80,"proxy":{}}`)
}

test "the short form refuses what the ordinary upgrade does" {
  chain = Chain.new(settings([]))
  expect chain.upgrade_to_short_form(`{"version":2}`) fails :from_the_future(2)
  expect chain.upgrade_to_short_form(`{"version":0}`) fails :unknown_version(0)
  expect chain.upgrade_to_short_form(`{"version":1,"colour":1}`) fails :invalid(_)
}
