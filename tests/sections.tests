import json
import migrations { Chain, History, Reason, Refusal, Shape, Step }
import ./helpers {
  chain_of, default, expect_invalid, expect_refusal, expect_short, expect_upgrade, history_of,
  plan_of,
}

fn section(fields: [(Text, Shape)]) -> Shape { :maybe(:object(fields)) }

fn proxy() -> List<(Text, Shape)> {
  [("proxy", section([("host", :required), ("port", default(8080))]))]
}

test "a step inside a section changes only one that's present" {
  steps: List<Step> = [:rename("proxy.host", "server"), :add("proxy.tls", :default(:bool(false)))]
  (document, expected) = each(
    (`{"version":1}`, `{"version":2}`),
    (`{"version":1,"proxy":null}`, `{"version":2,"proxy":null}`),
    (
      `{"version":1,"proxy":{"host":"h"}}`,
      `{"version":2,"proxy":{"port":8080,"server":"h","tls":false}}`,
    ),
  )

  expect_upgrade(history_of(proxy(), [steps]), document, expected)
}

test "a section that's present has to fit its inner shape" {
  expect_invalid(chain_of(proxy()), `{"version":1,"proxy":{}}`, "proxy.host", "is needed")
  expect_invalid(chain_of(proxy()), `{"version":1,"proxy":false}`, "proxy", "must be an object")
}

test "an empty section is neither absent nor null" {
  (inner, empty): (Shape, Str) =
    each((:object([]), `{}`), (:list(:required), "[]"), (:map(:required), `{}`))
  history = history_of([("a", :maybe(inner))], [[:rename("a", "b")]])
  expect_upgrade(history, `{"version":1,"a":` + empty + "}", `{"version":2,"b":` + empty + "}")
}

test "shapes nest, and a null item keeps its place" {
  expect_upgrade(
    history_of(
      [("bags", :map(:list(section([("id", :required)]))))],
      [[:add("bags[*][].count", default(1)), :wrap("bags[*]", "slots")]],
    ),
    `{"version":1,"bags":{"b":[null,{"id":7}],"a":[]}}`,
    `{"version":2,"bags":{"b":{"slots":[null,{"count":1,"id":7}]},"a":{"slots":[]}}}`,
  )
}

test "wrapping a null item gives an object that holds the null" {
  history = history_of([("rows", :list(section([("id", default(0))])))], [[:wrap("rows[]", "row")]])
  document = `{"version":1,"rows":[null,{},{"id":1}]}`
  start = `{"version":2,"rows":[{"row":null},`
  expect_upgrade(history, document, start + `{"row":{"id":0}},{"row":{"id":1}}]}`)
  expect_short(history, document, start + `{"row":{}},{"row":{"id":1}}]}`)
}

test "a whole section is wrapped or added as an optional value is" {
  steps: List<Step> = [:wrap("proxy", "http"), :add("sync", section([("url", :required)]))]
  history = history_of(proxy(), [steps])
  expect_upgrade(history, `{"version":1}`, `{"version":2,"proxy":{}}`)
  expect_upgrade(history, `{"version":1,"proxy":null}`, `{"version":2,"proxy":{"http":null}}`)
}

test "renames fold and steps cancel inside a section" {
  history = history_of(proxy(), [
    [:rename("proxy.host", "name"), :add("proxy.beta", :optional), :wrap("proxy.port", "n")],
    [:rename("proxy.name", "server"), :drop("proxy.beta"), :unwrap("proxy.port", "n")],
  ])

  expect plan_of(history) == [:rename("proxy.host", "server")]
}

test "a field that leaves an absent or null section gets the default that it has at that step" {
  history = history_of(proxy(), [
    [:change_default("proxy.port", json.from_int(3128))],
    [:move("proxy.port", "port")],
    [:change_default("port", json.from_int(80))],
  ])

  (document, expected) = each(
    (`{"version":1,"proxy":{"host":"h"}}`, `{"version":4,"port":8080,"proxy":{"host":"h"}}`),
    (`{"version":1,"proxy":{"host":"h","port":1}}`, `{"version":4,"port":1,"proxy":{"host":"h"}}`),
    (`{"version":1}`, `{"version":4,"port":3128}`),
    (`{"version":1,"proxy":null}`, `{"version":4,"port":3128,"proxy":null}`),
    (`{"version":4}`, `{"version":4,"port":80}`),
  )

  expect_upgrade(history, document, expected)
}

test "a field that leaves two sections in turn has a default for each" {
  history = history_of(
    [("a", section([("b", section([("x", default(1))]))]))],
    [
      [:change_default("a.b.x", json.from_int(2)), :move("a.b.x", "a.x")],
      [:change_default("a.x", json.from_int(3)), :move("a.x", "x")],
    ],
  )

  (member, x) =
    each((`,"a":{"b":{}}`, 1), (`,"a":{"b":null}`, 2), (`,"a":{}`, 2), (`,"a":null`, 3), ("", 3))
  expect_upgrade(history, "\{\"version\":1{member}}", "\{\"version\":3{member},\"x\":{x}}")
}

test "a section that leaves a section stays absent, null or present" {
  history =
    history_of([("a", section([("b", section([("x", default(1))]))]))], [[:move("a.b", "b")]])
  expect_upgrade(history, `{"version":1,"a":null}`, `{"version":2,"a":null}`)
  expect_upgrade(history, `{"version":1,"a":{"b":null}}`, `{"version":2,"a":{},"b":null}`)
  expect_upgrade(history, `{"version":1,"a":{"b":{}}}`, `{"version":2,"a":{},"b":{"x":1}}`)
  expect_short(history, `{"version":1,"a":{"b":{}}}`, `{"version":2,"a":{},"b":{}}`)
}

test "an object that leaves a null section arrives as if it were added" {
  inner = Shape.object([
    ("list", :list(:required)),
    ("map", :map(:required)),
    ("optional", :optional),
    ("section", section([("y", :required)])),
    ("x", default(1)),
  ])

  expect_upgrade(
    history_of(
      [("a", section([("b", inner)]))],
      [[:change_default("a.b.x", json.from_int(2)), :move("a.b", "b")]],
    ),
    `{"version":1,"a":null}`,
    `{"version":2,"a":null,"b":{"list":[],"map":{},"x":2}}`,
  )
}

test "a plan keeps just the default with which a field left its section, and the last" {
  history = history_of(proxy(), [
    [:change_default("proxy.port", json.from_int(1)), :rename("proxy.port", "p")],
    [:change_default("proxy.p", json.from_int(2)), :rename("proxy", "via"), :move("via.p", "p")],
    [:change_default("p", json.from_int(3)), :rename("p", "port"), :drop("via")],
    [:change_default("port", json.from_int(4))],
  ])

  expect plan_of(history) == [
    :change_default("proxy.port", json.from_int(2)),
    :move("proxy.port", "port"),
    :drop("proxy"),
    :change_default("port", json.from_int(4)),
  ]
}

test "a plan doesn't take a field out of the section that it belongs in" {
  fields: List<(Text, Shape)> = [("z", section([("a", :object([("x", :optional)]))]))]
  history = history_of(fields, [
    [:move("z.a.x", "z.x"), :move("z.a", "a"), :rename("z.x", "a")],
    [:wrap("a", "b"), :unwrap("a", "b")],
  ])

  expect plan_of(history) == [:move("z.a.x", "z.tmp"), :move("z.a", "a"), :rename("z.tmp", "a")]
}

test "a plan is found whether a field leaves its section before or after that moves out" {
  fields: List<(Text, Shape)> = [("z", section([("b", section([("x", default(1))]))]))]
  name = each("a", "c")
  moves: List<Step> =
    each([:move("z.b.x", name), :move("z.b", "b")], [:move("z.b", "b"), :move("b.x", name)])

  // Only the planner can cancel a wrap.
  history = history_of(fields, [
    [:change_default("z.b.x", :null)],
    moves,
    [:wrap("b", "w"), :unwrap("b", "w")],
  ])
  expect plan_of(history).size == 3
}

test "a required field can move within its section" {
  history = history_of(proxy(), [[:wrap("proxy.port", "n"), :move("proxy.host", "proxy.port.at")]])
  expect_upgrade(history, `{"version":1}`, `{"version":2}`)
  expect_upgrade(
    history,
    `{"version":1,"proxy":{"host":"h"}}`,
    `{"version":2,"proxy":{"port":{"at":"h","n":8080}}}`,
  )
}

test "a step that doesn't fit a section is refused" {
  (steps, reason): (List<Step>, Reason) = each(
    ([:move("proxy.host", "host")], :required_leaves_a_section),
    ([:wrap("proxy.host", "name"), :move("proxy.host", "host")], :required_leaves_a_section),
    ([:add("user", :optional), :move("user", "proxy.user")], :into_a_section),
    ([:add("sync", section([])), :move("proxy.port", "sync.port")], :into_a_section),
    ([:add("proxy.tcp", section([])), :move("proxy.port", "proxy.tcp.port")], :into_a_section),
    ([:drop("proxy.port"), :unwrap("proxy", "host")], :unwraps_a_section),
    ([:add("all", :list(:object(proxy()))), :unwrap("all[]", "proxy")], :unwraps_to_a_section),
    ([:add("all", :map(:object(proxy()))), :unwrap("all[*]", "proxy")], :unwraps_to_a_section),
    ([:add("proxy.user", :required)], :no_default),
    ([:change_default("proxy", :null)], :no_default),
    ([:drop("proxy.gone")], :missing("gone")),
    ([:rename("proxy.host", "port")], :already_exists("port")),
  )

  expect_refusal(proxy(), steps, reason)
}

test "a section is an object, a list or a map" {
  shape = Shape.maybe(each(:required, :optional, default(1), :maybe(:list(:required))))
  expect chain_of([("a", shape)]) fails Refusal {
    version: 1,
    step_index: none,
    reason: :bad_section,
  }

  expect_refusal([], [:add("a", shape)], :bad_section)
}

test "a section is shown in a schema, and can be declared in JSON" {
  schema = chain_of(proxy()).schema_at(1) else panic("the version was declared")
  expect "{schema}" == `{proxy: maybe {host: required, port: default 8080}}`
  expect json.decode_strict<Shape>(`{"maybe":{"list":"required"}}`) == :maybe(:list(:required))
}
