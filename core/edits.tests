import json
import ./declarations { Shape }

// Returns the schema that the steps leave, as text.
fn after(steps: [Step]) -> Text {
  var node = nodes.from_shape(:object([
    ("a", :required),
    ("box", :object([("x", :default(json.from_int(1)))])),
    ("rows", :list(:object([("n", :optional)]))),
  ]))

  for step in steps {
    change = compile(step)
    apply(edit node, change.at, change.action)
  }

  shape = node.numbered().shape() else panic("steps leave a schema")
  "{shape}"
}

expect after([]) == `{a: required, box: {x: default 1}, rows: [{n: optional}]}`
expect after([:add("box.w", :list(:required))]).contains(`box: {w: [required], x: default 1}`)
expect after([:drop("box"), :drop("rows[].n")]) == `{a: required, rows: [{}]}`
expect after([:rename("a", "z")]) == `{box: {x: default 1}, rows: [{n: optional}], z: required}`
expect after([:move("a", "box.y")]) == `{box: {x: default 1, y: required}, rows: [{n: optional}]}`
expect after([:wrap("rows[]", "row")]).contains(`rows: [{row: {n: optional}}]`)
expect after([:unwrap("box", "x")]) == `{a: required, box: default 1, rows: [{n: optional}]}`
expect after([:change_default("box.x", :null)]).contains(`box: {x: default null}`)

test "each kind of step is refused if its field is missing" {
  step: Step = each(
    :add("gone.x", :optional),
    :drop("gone"),
    :drop("a.gone"),
    :drop("gone[].n"),
    :rename("rows[].gone", "b"),
    :move("box.gone", "b"),
    :move("a", "gone.a"),
    :wrap("gone", "b"),
    :unwrap("box", "gone"),
    :change_default("gone", :null),
  )

  expect after([step]) fails :missing("gone")
}

test "no step overwrites a field" {
  step: Step = each(:add("box", :optional), :rename("a", "box"), :move("box.x", "box"))
  expect after([step]) fails :already_exists("box")
}

expect after([:add("b", :object([("c", :required)]))]) fails :no_default
expect after([:change_default("a", :null)]) fails :no_default
expect after([:add("a.b", :optional)]) fails :not_an_object
expect after([:drop("box[].x")]) fails :not_a_list
expect after([:drop("rows[]")]) fails :bad_path("rows[]")
expect after([:wrap("", "b")]) fails :bad_path("")
expect after([:rename("a", "")]) fails :empty_name
expect after([:rename("a", "a")]) fails :into_itself
expect after([:move("box", "box.inner")]) fails :into_itself
expect after([:move("a", "rows[].a")]) fails :across_a_list
expect after([:move("rows[].n", "n")]) fails :across_a_list
expect after([:move("a", "box.a"), :unwrap("box", "x")]) fails :not_the_only_field("x")
expect after([:unwrap("rows[]", "n")]) fails :optional_item
