// Upgrades values of a million levels, and prints how long each took.
import migrations { Chain, History, Release }

const levels = 1_000_000

fn main() {
  chain = Chain.new(History {
    fields: [("a", :object([("b", :required)]))],
    releases: [Release { version: 2, steps: [:unwrap("a", "b")] }],
  })

  kinds: List<(Str, Str, Str, Str)> = [
    ("[", "[", "]", "[0]"),
    (`{"\u006b":`, `{"k":`, "}", ".k"),
    (`{"\ud800":`, `{"\ud800":`, "}", ".\u{FFFD}"),
  ]
  for (sent, written, closing, turn) in kinds {
    start = Clock.monotonic()
    before = `{"version":1,"a":{"b":` + sent.repeat(levels)
    after = closing.repeat(levels) + "}"
    expected = `{"version":2,"a":` + written.repeat(levels) + `"A"` + after
    if chain.upgrade(before + `"\u0041"` + after + "}") != expected { panic("the value is wrong") }
    Console.print("inside {sent}: {Clock.monotonic() - start}")

    path = chain.upgrade(before + `{"k":1,"k":2}` + after + "}") catch problem {
      if problem is :invalid(error) { error.path } else { panic("{problem}") }
    }

    if path != "a.b{turn.repeat(levels)}.k" { panic("the repeat wasn't found") }
    if Clock.monotonic() - start > 30s { panic("that took too long") }
  }
}
