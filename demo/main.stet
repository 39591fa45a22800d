// A drawing program has changed its file format five times. This prints the squashed plan for its
// oldest files, and then opens and saves a few.
import json
import migrations { Chain, History, Release }

fn history() -> History {
  History {
    fields: [
      ("title", :required),
      ("width", :required),
      ("author", :optional),
      ("layers", :list(:required)),
    ],
    releases: [
      Release {
        version: 2,
        steps: [:rename("title", "name"), :add("zoom", :default(json.from_int(1)))],
      },
      Release {
        version: 3,
        steps: [:wrap("layers[]", "file"), :add("beta", :default(:bool(true)))],
      },
      Release {
        version: 4,
        steps: [:rename("name", "label"), :wrap("zoom", "scale"), :rename("zoom", "view")],
      },
      Release { version: 5, steps: [:drop("beta"), :drop("author"), :move("width", "view.width")] },
      Release {
        version: 6,
        steps: [
          :rename("label", "caption"),
          :rename("layers[].file", "source"),
          :change_default("view.scale", json.from_int(2)),
        ],
      },
    ],
  }
}

fn main() {
  chain = Chain.new(history())
  if chain.plan_from(1) is some(plan) { Console.print("{plan}") }

  files = [
    `{"version":1,"title":"Gull","width":640,"author":"Ann","layers":["sea.png","sky.png"]}`,
    `{"version":4,"label":"Tern","width":800,"view":{"scale":3},"beta":false}`,
    `{"version":6,"caption":"Auk","view":{"width":480}}`,
    `{"version":2,"name":"Skua","width":320,"colour":"red"}`,
    `{"version":7,"caption":"Petrel","hologram":true}`,
  ]

  for file in files {
    Console.print("\n{file}")
    upgraded = chain.upgrade(file) catch problem {
      Console.print("  is left alone: {problem}")
      continue
    }

    Console.print("  becomes {upgraded}")
    Console.print("  is saved as {chain.upgrade_to_short_form(upgraded)}")
  }
}
