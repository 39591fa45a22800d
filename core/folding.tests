import random
import ./declarations { Shape }
import ../tests/outcomes { outcome_after }
import ../tests/random_histories { example }

// The folding pass only takes steps out, so even the objects' origins have to come out the same.
fn checked_folding(fields: [(Text, Shape)], steps: [Step]) -> List<Step> {
  proposal = propose(steps.map(step => edits.compile(step)))
  expect outcome_after(fields, proposal) == outcome_after(fields, steps)
  proposal
}

fn folded(steps: [Step]) -> List<Step> {
  checked_folding([("a", :required), ("box", :object([("x", :required)]))], steps)
}

expect folded([:move("a", "box.a"), :move("box.a", "b")]) == [:rename("a", "b")]
expect folded([:rename("a", "b"), :drop("box"), :rename("b", "a")]) == [:drop("box")]

expect folded([:rename("a", "b"), :add("a", :optional), :move("b", "box.b")])
  == [:move("a", "box.b"), :add("a", :optional)]

expect folded([:add("box.y", :optional), :wrap("box", "z"), :drop("box.z")])
  == [:wrap("box", "z"), :drop("box.z")]

expect folded([:add("b", :object([])), :add("c", :optional), :move("c", "b.c"), :drop("b")]) == []

test "steps stay if another field needs them" {
  steps: List<Step> = each(
    [:rename("a", "b"), :rename("box", "a"), :rename("b", "box")],
    [:add("b", :object([])), :move("a", "b.a"), :drop("b")],
    [:add("box.y", :optional), :drop("box.x"), :unwrap("box", "y"), :drop("box")],
  )

  expect folded(steps) == steps
}

test "every proposal has the outcome of the steps that it replaces" (seed: u32) {
  var rng = random.new(seed)
  sample = example(edit rng, rng.below(30))
  _ = checked_folding(sample.history.fields, sample.steps_since(0))
}
