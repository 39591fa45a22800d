import json
import random
import ../tests/outcomes { numbered_schema, outcome_after }
import ../tests/random_histories { example }

// The planner may keep an object that the steps replaced, so objects' origins aren't compared.
fn checked_plan(fields: [(Text, Shape)], steps: [Step], version_field: Str) -> List<Step> {
  (schema, outcome) = (numbered_schema(fields), outcome_after(fields, steps))
  plan = propose(schema, outcome, version_field, 1000) else panic("the planner gave up")
  expect outcome_after(fields, plan).without_object_origins() == outcome.without_object_origins()

  // A chain would hide it if the planner gave up too soon.
  expect propose(schema, outcome, version_field, plan.size) == plan
  plan
}

fn squashed(steps: [Step]) -> Text {
  fields: List<(Text, Shape)> = [
    ("a", :required),
    ("b", :required),
    ("box", :object([("x", :required), ("y", :required)])),
    ("rows", :list(:object([("n", :required)]))),
  ]

  checked_plan(fields, steps, "version").map(step => "{step}").join("; ")
}

const one = Shape.default(json.from_int(1))

test "renames and moves are folded" {
  expect squashed([:rename("a", "c"), :rename("c", "d"), :rename("d", "e")]) == "rename a to e"
  expect squashed([:rename("a", "c"), :drop("b"), :rename("c", "a")]) == "drop b"
  expect squashed([:move("a", "box.a"), :rename("box", "c"), :rename("c.a", "z")])
    == "rename box to c; move a to c.z"
  expect squashed([:rename("rows[].n", "m"), :rename("rows", "c"), :rename("c[].m", "k.k")])
    == "rename rows[].n to k.k; rename rows to c"
}

test "what is later dropped takes no other step" {
  expect squashed([:add("c", one), :rename("c", "d"), :wrap("d", "e"), :drop("d")]) == ""
  expect squashed([:drop("box.x"), :rename("box.y", "z"), :drop("box")]) == "drop box"
  expect squashed([:wrap("rows[].n", "m"), :drop("rows")]) == "drop rows"
}

test "a field that's dropped and added again doesn't keep its value" {
  expect squashed([:drop("a"), :add("a", one)]) == "drop a; add a: default 1"
}

test "a default is carried through later changes" {
  expect squashed([:add("c", one), :wrap("c", "d"), :move("c", "box.e"), :rename("box.e.d", "f")])
    == "add box.e: \{f: default 1}"
  expect squashed([:add("c", one), :change_default("c", :null), :rename("c", "d")])
    == "add d: default 1; change the default of d to null"
}

test "wraps and unwraps stay single steps, or cancel" {
  expect squashed([:wrap("a", "c"), :rename("a.c", "d")]) == "wrap a as its field d"
  expect squashed([:rename("rows[].n", "m"), :unwrap("rows[]", "m")])
    == "unwrap rows[] to its field n"
  expect squashed([:wrap("a", "c"), :unwrap("a", "c")]) == ""
}

test "an object that's taken apart and built again is kept" {
  expect squashed([:unwrap("rows[]", "n"), :wrap("rows[]", "n")]) == ""
  expect squashed([:unwrap("rows[]", "n"), :wrap("rows[]", "m")]) == "rename rows[].n to m"
  expect squashed([
    :add("c", :object([])),
    :move("box.x", "c.x"),
    :move("box.y", "c.y"),
    :drop("box"),
  ]) == "rename box to c"
}

test "a list's items can be replaced altogether" {
  expect squashed([:wrap("rows[]", "c"), :drop("rows[].c")])
    == "wrap rows[] as its field tmp; drop rows[].tmp"
  expect squashed([:add("rows[].c", one), :drop("rows[].n"), :unwrap("rows[]", "c")])
    == "add rows[].tmp: default 1; drop rows[].n; unwrap rows[] to its field tmp"
}

test "a swap uses a spare name" {
  expect squashed([:rename("a", "c"), :rename("b", "a"), :rename("c", "d"), :rename("d", "b")])
    == "rename a to tmp; rename b to a; rename tmp to b"
}

test "every proposal has the outcome of the steps that it replaces" (seed: u32) {
  var rng = random.new(seed)
  sample = example(edit rng, rng.below(30))
  _ = checked_plan(sample.history.fields, sample.steps_since(0), sample.history.version_field)
}

test "the planner gives up on trees that it makes no sense of" (schema: Node, outcome: Node) {
  _ = propose(schema, outcome, "version", 20)
}

test "the planner gives up on an outcome that uses a piece twice, or one that isn't there" {
  schema = numbered_schema([("a", :object([]))])
  node: Node = each(
    :object(0, []),
    :object(1, [nodes.Field { name: "b", node: :object(1, []) }]),
    :value(7, :required),
    :value(Int.max_value(), :required),
    :list(1, :value(0, :required)),
  )

  expect propose(schema, :object(0, [nodes.Field { name: "a", node }]), "version", 20) is none
}
