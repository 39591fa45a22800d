// Upgrades a large document that's forty versions behind, each way, and prints how long each took.
import json
import migrations { Chain, History, Release, Shape, Step }

const setting_count = 200
const row_count = 50_000

// Each release renames a field in every row and a tenth of the settings, and replaces a flag.
fn history() -> History {
  settings = List.filled_by(setting_count, n => ("s{n}_1", Shape.default(json.from_int(n))))
  row = Shape.object([("id", :required), ("text1", :required), ("flag1", :optional)])
  releases = List.filled_by(40, index => {
    (from, to) = (index + 1, index + 2)
    var steps: List<Step> = [
      :rename("rows[].text{from}", "text{to}"),
      :drop("rows[].flag{from}"),
      :add("rows[].flag{to}", :default(:bool(true))),
    ]

    for n in 0..setting_count by 10 { steps.push(:rename("settings.s{n}_{from}", "s{n}_{to}")) }
    Release { version: to, steps }
  })

  History { fields: [("settings", :object(settings)), ("rows", :list(row))], releases }
}

fn timed<T>(label: Str, work: fn() -> T) -> T {
  start = Clock.monotonic()
  result = work()
  Console.print("{label}: {Clock.monotonic() - start}")
  result
}

fn main() {
  chain = timed("building the chain", () => Chain.new(history()) catch e { panic("{e}") })
  plan = chain.plan_from(1) else panic("version 1 was declared")
  if plan.declared_steps != 920 or plan.steps.size != 23 { panic("unexpected plan: {plan}") }

  rows = List.filled_by(row_count, n => "\{\"id\":{n},\"text1\":\"row {n}\",\"flag1\":false}")
  document = `{"version":1,"rows":[` + rows.join(",") + "]}"
  Console.print("{document.size.with_commas()} bytes")

  fast = timed("in one pass", () => chain.upgrade(document) catch e { panic("{e}") })
  slow = timed("step by step", () => chain.upgrade_step_by_step(document) catch e { panic("{e}") })
  if fast != slow { panic("the two ways gave different documents") }
  if not fast.starts_with(`{"version":41,"rows":[{"flag41":true,"id":0,"text41":"row 0"},`) {
    panic("the document wasn't upgraded as declared")
  }

  short =
    timed("to the short form", () => chain.upgrade_to_short_form(document) catch e { panic("{e}") })
  short_rows = List.filled_by(row_count, n => "\{\"id\":{n},\"text41\":\"row {n}\"}")
  if short != `{"version":41,"rows":[` + short_rows.join(",") + "]}" {
    panic("the short form is wrong")
  }
}
