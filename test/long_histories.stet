// A history whose steps can't be shortened mustn't be slower to build than one whose steps can.
import json
import migrations { Chain, History, Release, Shape, Step }

const object_count = 20

// Each object starts with `old_fields` fields, and each version has one step for each object.
fn history(versions: Size, old_fields: Size, step: fn(Int, Int) -> Step) -> History {
  object = Shape.object(List.filled_by(old_fields, at => ("old{at}", Shape.optional)))
  History {
    fields: List.filled_by(object_count, n => ("o{n}", object)),
    releases: List.filled_by(versions, at => Release {
      version: at + 2,
      steps: List.filled_by(object_count, n => step(n, at)),
    }),
  }
}

fn seconds_to_build(history: History) -> F64 {
  start = Clock.monotonic()
  plan = Chain.new(history).plan_from(1) else panic("version 1 was declared")
  if plan.steps.size > object_count * history.releases.size { panic("the plan has grown") }
  (Clock.monotonic() - start).float_seconds()
}

// Compares the history with itself plus a version that adds a field and drops it.
fn is_as_quick(label: Str, history: History) -> Bool {
  last = Release {
    version: history.releases.size + 2,
    steps: [:add("beta", :optional), :drop("beta")],
  }

  longer = History { ..history, releases: history.releases + [last] }

  // Other scripts run at the same time, so one slow try shows nothing.
  for _ in 0..3 {
    (seconds, longer_seconds) = (seconds_to_build(history), seconds_to_build(longer))
    Console.print("{label}: {seconds.to_fixed(2)} s, against {longer_seconds.to_fixed(2)} s")
    if seconds <= 1.5 * longer_seconds { return true }
  }

  false
}

fn main() {
  zero = Shape.default(json.from_int(0))
  answers = [
    is_as_quick("adding", history(200, 0, (n, at) => :add("o{n}.f{at}", zero))),
    is_as_quick("renaming", history(100, 100, (n, at) => :rename("o{n}.old{at}", "f{at}"))),
    is_as_quick("every kind of step", history(100, 100, (n, at) => match (n + at) % 6 {
      0 | 1 => :add("o{n}.f{at}", zero)
      2 => :drop("o{n}.old{at}")
      3 => :rename("o{n}.old{at}", "f{at}")
      4 => :move("o{n}.old{at}", "o{(n + 1) % object_count}.from{n}_{at}")
      else => :wrap("o{n}.old{at}", "inner")
    })),
  ]

  if answers.has(false) { panic("the shorter history is slower to build") }
}
