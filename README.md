# migrations

A Stet package that upgrades JSON documents through declared steps, and squashes a long chain of them into one shorter plan.

You declare your file format's first schema and each later version's changes. The package derives the schema at every version, refuses a step that doesn't fit, and upgrades a document of any version in one pass.

## Using it
Add this folder to your project with `stet add DIR local/migrations`, and then:

```stet
import json
import local/migrations { Chain, History, Release }

fn main() {
  chain = Chain.new(History {
    fields: [("title", :required), ("tags", :list(:required))],
    releases: [
      Release { version: 2, steps: [:rename("title", "name"), :add("beta", :optional)] },
      Release { version: 3, steps: [:add("zoom", :default(json.from_int(1))), :drop("beta")] },
      Release { version: 4, steps: [:rename("name", "caption"), :wrap("zoom", "scale")] },
    ],
  })

  Console.print(chain.upgrade(`{"version":1,"title":"Gull","tags":["sea"]}`))
  if chain.plan_from(1) is some(plan) { Console.print("{plan}") }
}
```
```
{"version":4,"caption":"Gull","tags":["sea"],"zoom":{"scale":1}}
version 1 to 4, in 2 steps for the 6 declared
  rename title to caption
  add zoom: {scale: default 1}
```
demo/main.stet is a longer example, which also handles documents that are refused.

| Call | What it does |
|-|-|
| `Chain.new(history)` | Checks the history, or fails with a `Refusal` that gives the version, the step and the reason. Build it once. |
| `chain.upgrade(text)` | Returns the document in the latest version, or fails with `:from_the_future`, `:unknown_version` or `:invalid`. |
| `chain.upgrade_step_by_step(text)` | Gives the same answer by running every declared step in turn. |
| `chain.plan_from(version)` | Returns the squashed plan. Its steps are ordinary ones, so they can replace the releases that they came from, once no document of a version in between is left. |
| `chain.schema_at(version)` | Returns that version's schema. |
| `chain.version_of(text)`, `chain.latest_version()` | Tell you whether a document is behind. |

A document is a JSON object with its version in the member `"version"`, and the first version is 1. `History` has `version_field` and `first_version` to change those. A history can also be kept as JSON, and read with `json.decode_strict<History>`. A step is then written as `{"rename": ["title", "name"]}`.

### Shapes
| Shape | Holds | If a document leaves it out |
|-|-|-|
| `:required` | any JSON value | The document is refused. |
| `:optional` | any JSON value | It stays out. |
| `:default(value)` | any JSON value | It gets the default of the document's own version. |
| `:object(fields)` | just these fields | It's read as `{}`. |
| `:list(shape)` | items of that shape | It's read as `[]`. |

Steps can only reach inside an `:object` or a `:list`, and neither can be null. Declare anything else, such as a map with free-form keys, as one of the first three. A member that isn't in the schema makes the document invalid.

### Steps
| Step | What it does |
|-|-|
| `:add(path, shape)` | Adds a field, which older documents get as if they had left it out. |
| `:drop(path)` | Removes a field and all that it holds. |
| `:rename(path, name)` | Gives a field a new name. |
| `:move(path, to)` | Moves a field to a new path, whose parent has to exist. It can't enter or leave a list's items. |
| `:wrap(path, name)` | Replaces `x` with `{name: x}`. |
| `:unwrap(path, name)` | Replaces `{name: x}` with `x`, if that's its only field. |
| `:change_default(path, value)` | Changes a field's default from this version on. |

A path is written as `window.width`, and `layers[].name` reaches into every item of a list. A backslash escapes `.`, `[`, `]` or itself.

## What's proved
These hold for every history and document, whenever the calls return.
- If `upgrade_step_by_step` gives a document, `upgrade` gives exactly the same text.
- Running a plan's steps in turn gives the same document as running the declared ones, and a plan never has more steps. The planner itself isn't proved. Each plan is checked as the chain is built, and the declared steps are kept if the check fails. What's proved is that passing this check is enough for every document.
- A chain that's built holds every declared step, and each field that a step names exists at that step. Adding, renaming or moving a field never overwrites another.
- `upgrade` fails with `:from_the_future` for every document whose version is above the latest. It only borrows the text, so it can't alter it.

The proofs start from parsed paths, and from the version and the values that were read from a document.

## What's only tested
Random histories and documents are compared with a plain model (tests/model.tests). That covers:
- parsing paths, reading documents and writing them
- the schema at each version, and which default a document gets
- that a step which fits is accepted, and that no call panics

Examples test that renames fold, that steps cancel and that defaults are carried. A plan is short, but not always the shortest possible.

test/forty_versions.stet runs 40 versions with 920 steps, which squash to 23. The chain builds in about 20 ms, and a 2.3 MB document is upgraded in 40 ms, against 300 ms step by step. A document is held in memory, at up to about 20 times its size.
