import json
import ./tests/helpers { chain_of, default, history_of, plan_of }

// This is spelled out, since it skips version 4.
fn drawing_history() -> History {
  History {
    fields: [("title", :required), ("w", :required), ("tags", :list(:required))],
    releases: [
      Release { version: 2, steps: [:rename("title", "name"), :add("zoom", default(1))] },
      Release { version: 3, steps: [:wrap("tags[]", "label"), :add("tmp", :default(:null))] },
      Release { version: 5, steps: [:wrap("w", "width"), :rename("w", "view"), :drop("tmp")] },
      Release { version: 6, steps: [:move("zoom", "view.zoom"), :rename("name", "caption")] },
      Release { version: 7, steps: [:change_default("view.zoom", json.from_int(2))] },
    ],
  }
}

fn drawing_then(take release: Release) -> Chain {
  var history = drawing_history()
  history.releases.push(release)
  Chain.new(history)
}

test "each version's schema is derived from the first" {
  chain = Chain.new(drawing_history())
  schemas = [0, 1, 2, 4, 7, 8].map(version => chain.schema_at(version).map(shape => "{shape}"))
  expect chain.latest_version() == 7
  expect schemas == [
    none,
    `{tags: [required], title: required, w: required}`,
    `{name: required, tags: [required], w: required, zoom: default 1}`,
    none,
    `{caption: required, tags: [{label: required}], view: {width: required, zoom: default 2}}`,
    none,
  ]
}

test "a step can't name a field that's gone, or that hasn't come yet" {
  name = each("title", "tmp", "later")
  release = Release { version: 8, steps: [:drop("tags"), :drop(name), :add("later", :optional)] }
  expect drawing_then(release) fails Refusal { version: 8, step_index: 1, reason: :missing(name) }
}

test "versions have to rise" {
  version = each(7, 4)
  refusal = Refusal { version, step_index: none, reason: :out_of_order }
  expect drawing_then(Release { version, steps: [] }) fails refusal
}

test "no field can take the version's name" {
  reason = Reason.already_exists("version")
  release = Release { version: 8, steps: [:rename("caption", "version")] }
  expect drawing_then(release) fails Refusal { version: 8, step_index: 0, reason }

  history = history_of([("version", :required)], [])
  expect Chain.new(history) fails Refusal { version: 1, step_index: none, reason }
  expect Chain.new(History { ..history, version_field: "format" }).latest_version() == 1
}

test "a refusal says where the fault is" {
  refusal = Refusal { version: 8, step_index: 1, reason: :missing("title") }
  expect "{refusal}" == `version 8, step 2: there is no field named "title" there`
}

test "a refusal names a step only if one is at fault" {
  map = Shape.map(:object([("x", default(1))]))
  (history, expected) = each(
    (
      history_of([("m", map)], [[:rename("m[*].x", "y"), :move("m[*].y", "y")]]),
      "version 2, step 2: a field can't move into or out of a map's entries",
    ),
    (history_of([("m", :map(:optional))], []), "version 1: a map's entries can't be optional"),
    (
      History { fields: [], releases: [Release { version: 1, steps: [] }] },
      "version 1: each version has to be higher than the one before it",
    ),
  )

  message = ("version {Chain.new(history).latest_version()}") catch refusal { "{refusal}" }
  expect message == expected
}

fn upgraded(document: Str) -> Text { Chain.new(drawing_history()).upgrade(document) }

test "a document goes through every step since its version" {
  expect upgraded(`{"title":"Gull","w":640,"tags":["sea","sky"],"version":1}`)
    == `{"version":7,"caption":"Gull","tags":[{"label":"sea"},{"label":"sky"}],"view":{"width":640,"zoom":1}}`
  expect upgraded(`{"version":3,"name":"Tern","w":8,"zoom":4,"tmp":0,"tags":[{"label":"ice"}]}`)
    == `{"version":7,"caption":"Tern","tags":[{"label":"ice"}],"view":{"width":8,"zoom":4}}`
}

test "a value that's left out gets the default of the document's own version" {
  expect upgraded(`{"version":2,"name":"","w":0}`)
    .ends_with(`"tags":[],"view":{"width":0,"zoom":1}}`)
  expect upgraded(`{"version":6,"caption":"","view":{"width":0}}`).ends_with(`"zoom":1}}`)
  expect upgraded(`{"version":7,"caption":"","view":{"width":0}}`).ends_with(`"zoom":2}}`)
}

test "an optional value stays out, and a null stays in" {
  chain = chain_of([("a", :optional), ("b", default(1))], [[:wrap("a", "inner")]])
  expect chain.upgrade(`{"version":1}`) == `{"version":2,"a":{},"b":1}`
  expect chain.upgrade(`{"version":1,"a":null,"b":null}`)
    == `{"version":2,"a":{"inner":null},"b":null}`
}

test "a value is carried along exactly" {
  deep = "[".repeat(500) + "]".repeat(500)
  value = each("1.10", "123456789012345678901234567890", `{"z":1,"a":"\"é\ud800"}`, deep)
  expect upgraded(`{"version":1,"w":0,"title":` + value + "}").contains(`"caption":` + value + ",")
}

test "a document that doesn't fit is refused, with the place" {
  (document, path) = each(
    (`{"version":1,`, ""),
    (`{"version":1,"title":""}`, "w"),
    (`{"version":1,"title":"","w":0,"zoom":3}`, "zoom"),
    (`{"version":1,"title":"","w":0,"tags":null}`, "tags"),
    (`{"version":7,"caption":""}`, "view"),
    (`{"version":7,"caption":"","view":{}}`, "view.width"),
    (`{"version":7,"caption":"","view":null}`, "view"),
    (`{"version":7,"caption":"","view":{"width":0,"version":7}}`, "view.version"),
    (`{"version":3,"name":"","w":0,"tags":[{"label":0,"version":3}]}`, "tags[0].version"),
    (`{"version":3,"name":"","w":0,"tags":[{"label":0},"sea"]}`, "tags[1]"),
  )

  expect upgraded(document) fails :invalid(json.Error { path, .. })
}

test "a problem names the member that's at fault" {
  message = upgraded(`{"version":1,"title":"","w":0,"colour":0}`) catch problem { "{problem}" }
  expect message == `the document is invalid: "colour" isn't a field in the document's version`
}

test "a problem says what's wrong with a null, or with a member that has no name" {
  (member, fault) =
    each((`"tags":null`, `"tags" can't be null`), (`"":0`, "has a member with no name"))
  message = upgraded(`{"version":1,"title":"","w":0,` + member + "}") catch problem { "{problem}" }
  expect message == "the document is invalid: {fault}"
}

test "each way that a value can miss its shape has a true message, wherever it is" {
  (object, list) = (Shape.object([("x", :required)]), Shape.list(:required))
  (shape, value, inner, fault): (Shape, Str, Str, Str) = each(
    (object, "null", "", "can't be null"),
    (object, "[]", "", "must be an object"),
    (object, `{}`, ".x", "is needed"),
    (object, `{"x":0,"y":null}`, ".y", "isn't a field in the document's version"),
    (object, `{"x":0,"":0}`, "", "has a member with no name"),
    (list, "null", "", "can't be null"),
    (list, `{}`, "", "must be a list"),
  )

  (field, member, path): (Shape, Text, Str) = each(
    (shape, value, "a"),
    (:object([("b", shape)]), `{"b":` + value + "}", "a.b"),
    (:list(shape), "[{value}]", "a[0]"),
  )

  chain = chain_of([("a", field)])
  message = chain.upgrade(`{"version":1,"a":` + member + "}") catch problem { "{problem}" }
  expect message == "the document is invalid: \"{path}{inner}\" {fault}"
}

expect upgraded(`[]`) fails :invalid(_)
expect upgraded(`{"version":1,"title":"","w":0 /* This would be lost. */}`) fails :invalid(_)

test "each version has its own plan" {
  chain = Chain.new(drawing_history())
  expect chain.plan_from(1).map(plan => "{plan}") == """
    version 1 to 7, in 5 steps for the 10 declared
      wrap tags[] as its field label
      rename title to caption
      add view: \{zoom: default 1}
      move w to view.width
      change the default of view.zoom to 2
    """
  expect chain.plan_from(7) == Plan { from_version: 7, to_version: 7, steps: [], declared_steps: 0 }
  expect chain.plan_from(4) is none and chain.plan_from(8) is none
}

test "the declared steps are kept where the planner finds only a longer way" {
  steps: List<Step> = [:wrap("b", "c"), :move("c", "b.b"), :move("a", "b.d"), :move("b.c", "a")]
  chain = chain_of([("a", :required), ("b", :required), ("c", :required)], [steps])
  expect chain.plan_from(1)?.steps == steps
}

test "renames fold and steps cancel, even beside steps that the planner is bad at" {
  photo = Shape.object([("url", :required), ("width", :optional), ("height", :optional)])
  cover = Shape.object([("photo", photo), ("credit", :optional), ("crop", :optional)])
  plan = plan_of(
    history_of(
      [("title", :required), ("cover", cover)],
      [
        [:rename("title", "name"), :add("beta", :optional)],
        [:move("cover.photo.url", "url"), :drop("cover"), :rename("url", "cover")],
        [each(Step.drop("beta"), Step.rename("name", "caption"))],
      ],
    )
  )

  expect not plan.has(:drop("beta")) and not plan.has(:rename("name", "caption"))
}

test "steps are only folded where a schema is too deep for the planner" {
  // The planner also counts the innermost value and the document. Objects take it one level more.
  (is_list, most) = each((false, 997), (true, 998))
  (levels, plan_size) = each((most, 1), (most + 1, 3))
  var shape = Shape.optional
  for at in 0..levels {
    shape = if is_list and at > 0 { :list(shape) } else { :object([("x", shape)]) }
  }

  // Only the planner can cancel a wrap.
  steps: List<Step> = [:rename("a", "b"), :rename("b", "c"), :wrap("z", "y"), :unwrap("z", "y")]
  chain = chain_of([("a", shape), ("z", :optional)], [steps])
  expect chain.plan_from(1)?.steps.size == plan_size
}

test "a plan's spare name is never the version's" {
  steps: List<Step> = [:rename("a", "c"), :rename("b", "a"), :rename("c", "d"), :rename("d", "b")]
  fields: List<(Text, Shape)> = [("a", :required), ("b", :required)]
  plan = plan_of(History { ..history_of(fields, [steps]), version_field: "tmp" })
  expect plan == [:rename("a", "tmp_"), :rename("b", "a"), :rename("tmp_", "b")]

  squashed = Chain.new(History { ..history_of(fields, [plan]), version_field: "tmp" })
  expect squashed.upgrade(`{"tmp":1,"a":3,"b":4}`) == `{"tmp":2,"a":4,"b":3}`
}

test "a plan's paths escape special characters" {
  chain = chain_of(
    [("a.b", :object([("c[]", :required)]))],
    [[:rename(`a\.b.c\[\]`, `d\`), :move(`a\.b.d\\`, "e")]],
  )
  expect chain.plan_from(1)?.steps == [:move(`a\.b.c\[\]`, "e")]
  expect chain.upgrade(`{"version":1,"a.b":{"c[]":5}}`) == `{"version":2,"a.b":{},"e":5}`
}

test "a history can be declared in JSON, and a plan saved as JSON" {
  history = json.decode_strict<History>(`
    {
      "fields": [["title", "required"], ["rows", {"list": {"object": [["n", "optional"]]}}]],
      "releases": [
        {"version": 2, "steps": [{"add": ["note", {"default": null}]}, {"drop": "rows[].n"}]},
        {"version": 3, "steps": [{"rename": ["note", "memo"]}]}
      ]
    }
    `)

  plan = Chain.new(history).plan_from(1) else panic("the version was declared")
  expect json.encode_deep(plan.steps) == `[{"drop":"rows[].n"},{"add":["memo",{"default":null}]}]`
}
