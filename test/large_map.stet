// Upgrades a large map of sections each way, and prints how long each took.
import json
import migrations { Chain, History, Release, Shape }

const entry_count = 200_000

fn history() -> History {
  style = Shape.maybe(:object([("alpha", :default(json.from_int(1)))]))
  History {
    fields: [("layers", :map(:maybe(:object([("style", style)]))))],
    releases: [
      Release { version: 2, steps: [:change_default("layers[*].style.alpha", json.from_int(2))] },
      Release { version: 3, steps: [:move("layers[*].style.alpha", "layers[*].alpha")] },
    ],
  }
}

// The keys count down, and each has half a surrogate pair, which is the slower kind to read.
fn document_of(version: Int, values: [Text]) -> Text {
  entries =
    List.filled_by(entry_count, n => "\"{entry_count - n}\\ud800\":{values[n % values.size]}")
  "\{\"version\":{version},\"layers\":\{{entries.join(",")}}}"
}

fn main() {
  chain = Chain.new(history())
  document = document_of(1, ["null", `{}`, `{"style":null}`, `{"style":{}}`])
  expected =
    document_of(3, ["null", `{"alpha":2}`, `{"alpha":2,"style":null}`, `{"alpha":1,"style":{}}`])
  Console.print("{document.size.with_commas()} bytes")

  start = Clock.monotonic()
  if chain.upgrade(document) != expected { panic("one pass gave the wrong document") }
  middle = Clock.monotonic()
  if chain.upgrade_step_by_step(document) != expected { panic("the steps gave the wrong document") }
  Console.print("in one pass: {middle - start}\nstep by step: {Clock.monotonic() - middle}")

  short = document_of(3, ["null", `{}`, `{"style":null}`, `{"alpha":1,"style":{}}`])
  last = Clock.monotonic()
  if chain.upgrade_to_short_form(document) != short { panic("the short form is wrong") }
  Console.print("to the short form: {Clock.monotonic() - last}")
}
