import json

fn drawing_history() -> History {
  History {
    fields: [("title", :required), ("w", :required), ("tags", :list(:required))],
    releases: [
      Release { version: 2, steps: [:rename("title", "name"), :add("zoom", :default(number(1)))] },
      Release { version: 3, steps: [:wrap("tags[]", "label"), :add("tmp", :default(:null))] },
      Release { version: 5, steps: [:wrap("w", "width"), :rename("w", "view"), :drop("tmp")] },
      Release { version: 6, steps: [:move("zoom", "view.zoom"), :rename("name", "caption")] },
      Release { version: 7, steps: [:change_default("view.zoom", number(2))] },
    ],
  }
}

fn number(n: Int) -> json.Tree { json.from_int(n) }

fn drawing_then(take release: Release) -> Chain {
  var history = drawing_history()
  history.releases.push(release)
  Chain.new(history)
}

test "each version's schema is derived from the first" {
  chain = Chain.new(drawing_history())
  schemas = [0, 1, 2, 4, 7, 8].map(version => chain.schema_at(version).map(shape => "{shape}"))
  expect chain.latest_version() == 7
  expect schemas == [
    none,
    `{tags: [required], title: required, w: required}`,
    `{name: required, tags: [required], w: required, zoom: default 1}`,
    none,
    `{caption: required, tags: [{label: required}], view: {width: required, zoom: default 2}}`,
    none,
  ]
}

test "a step can't name a field that's gone, or that hasn't come yet" {
  name = each("title", "tmp", "later")
  release = Release { version: 8, steps: [:drop("tags"), :drop(name), :add("later", :optional)] }
  expect drawing_then(release) fails Refusal { version: 8, step_index: 1, reason: :missing(name) }
}

test "versions have to rise" {
  version = each(7, 4)
  refusal = Refusal { version, step_index: none, reason: :out_of_order }
  expect drawing_then(Release { version, steps: [] }) fails refusal
}

test "no field can take the version's name" {
  reason = Reason.already_exists("version")
  release = Release { version: 8, steps: [:rename("caption", "version")] }
  expect drawing_then(release) fails Refusal { version: 8, step_index: 0, reason }

  history = History { fields: [("version", :required)], releases: [] }
  expect Chain.new(history) fails Refusal { version: 1, step_index: none, reason }
  expect Chain.new(History { ..history, version_field: "format" }).latest_version() == 1
}

test "a refusal says where the fault is" {
  refusal = Refusal { version: 8, step_index: 1, reason: :missing("title") }
  expect "{refusal}" == `version 8, step 2: there is no field named "title" there`
}
