// The claims would allow a plan that's just the declared steps, so this tests that it's squashed.
import json { Tree }
import migrations { Chain, History, Release, Shape, Step }
import random { Rng }
import ./model
import ./random_histories { example, joined, paths_in }

// Three steps that replace this shape with its innermost value take the planner sixty.
fn knot() -> Shape {
  var shape = Shape.required
  for _ in 0..20 {
    shape = :object([("k", shape), ("l", :optional), ("m", :optional)])
  }

  shape
}

fn untie() -> List<Step> {
  [:move("knot{".k".repeat(20)}", "end"), :drop("knot"), :rename("end", "knot")]
}

// The path of the field that's only there for a while. No random name is like its names.
fn visitor_in(schema: Tree) -> Text? {
  (try paths_in(schema, "").first_where(target => target.2.starts_with("visitor"))).0
}

// Adds the visitor, or does something to it. The step may not fit.
fn visitor_step(edit rng: Rng, schema: Tree) -> Step {
  targets = paths_in(schema, "")
  name = "visitor{rng.below(3)}"
  place = joined(targets.get(rng.below(targets.size + 1))?.0 else "", name)
  path = visitor_in(schema) else return :add(place, :object([("x", :default(:null))]))
  match rng.below(8) {
    0 => :rename(path, name)
    1 => :move(path, place)
    2 => :wrap(path, "x")
    3 => :unwrap(path, "x")
    4 => :add("{path}.y", :optional)
    5 => :rename("{path}.x", "y")
    6 => :change_default("{path}.x", :bool(true))
    else => :drop(path)
  }
}

test "a plan has no step for a field that came and went, or a name that didn't last" (seed: u32) {
  var rng = random.new(seed)
  sample = example(edit rng, rng.below(6))
  var schema = copy sample.schemas[0], steps = List<Step>()
  for at, step in sample.steps_since(0) {
    extra = visitor_step(edit rng, schema)
    if model.next_schema(schema, extra, "") is some(next) {
      schema = next
      steps.push(extra)
    }

    // The visitor can be in the way of an unwrap.
    if model.next_schema(schema, step, "") is none { drop_visitor(edit schema, edit steps) }
    schema = model.next_schema(schema, step, "") else panic("the step fits without the visitor")
    steps.extend([step, :rename("name{at}", "name{at + 1}")])
  }

  drop_visitor(edit schema, edit steps)
  count = sample.steps_since(0).size
  steps.push(:rename("name{count}", "last"))

  for awkward in [List<Step>(), untie()] {
    chain = Chain.new(History {
      ..sample.history,
      fields: sample.history.fields + [("knot", knot()), ("name0", :required)],
      releases: [Release { version: sample.versions[0] + 1, steps: awkward + steps }],
    })

    plan = chain.plan_from(sample.versions[0]) else panic("the version was declared")
    expect plan.steps.has(:rename("name0", "last"))
    expect not "{plan}".contains("visitor")
    expect plan.steps.size <= awkward.size + count + 1
  }
}

fn drop_visitor(edit schema: Tree, edit steps: List<Step>) {
  step = Step.drop(visitor_in(schema) else return)
  schema = model.next_schema(schema, step, "") else panic("the visitor is there")
  steps.push(step)
}
