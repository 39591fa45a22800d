# migrations

A Stet package that upgrades JSON documents through declared steps, and squashes a long chain of them into one shorter plan.

You declare your file format's first schema and each later version's changes. The package derives the schema at every version, refuses a step that doesn't fit, and upgrades a document of any version in one pass.

## Using it
Add this folder to your project with `stet add DIR local/migrations`, and then:

```stet
import json
import local/migrations { Chain, History, Release }

fn main() {
  chain = Chain.new(History {
    fields: [("title", :required), ("tags", :list(:required))],
    releases: [
      Release { version: 2, steps: [:rename("title", "name"), :add("beta", :optional)] },
      Release { version: 3, steps: [:add("zoom", :default(json.from_int(1))), :drop("beta")] },
      Release { version: 4, steps: [:rename("name", "caption"), :wrap("zoom", "scale")] },
    ],
  })

  // Load with `upgrade`, which spells out every default.
  loaded = chain.upgrade(`{"version":1,"title":"Gull","tags":["sea"]}`)
  Console.print(loaded)

  // Save with `upgrade_to_short_form`, which leaves them out again.
  Console.print(chain.upgrade_to_short_form(loaded))

  if chain.plan_from(1) is some(plan) { Console.print("{plan}") }
}
```
```
{"version":4,"caption":"Gull","tags":["sea"],"zoom":{"scale":1}}
{"version":4,"caption":"Gull","tags":["sea"]}
version 1 to 4, in 2 steps for the 6 declared
  rename title to caption
  add zoom: {scale: default 1}
```
demo/main.stet is a longer example, which also handles documents that are refused.

| Call | What it does |
|-|-|
| `Chain.new(history)` | Checks the history, or fails with a `Refusal` that gives the version, the step and the reason. Build it once. |
| `chain.upgrade(text)` | Returns the document in the latest version, or fails with `:from_the_future`, `:unknown_version` or `:invalid`. |
| `chain.upgrade_to_short_form(text)` | Returns that document in its short form, for saving, or fails in the same way. |
| `chain.upgrade_step_by_step(text)` | Gives the same answer as `upgrade` by running every declared step in turn. |
| `chain.plan_from(version)` | Returns the squashed plan. Its steps are ordinary ones, so they can replace the releases that they came from, once no document of a version in between is left. |
| `chain.schema_at(version)` | Returns that version's schema. |
| `chain.version_of(text)`, `chain.latest_version()` | Tell you whether a document is behind. |

A document is a JSON object with its version in the member `"version"`, and the first version is 1. `History` has `version_field` and `first_version` to change those. A history can also be kept as JSON, and read with `json.decode_strict<History>`. A step is then written as `{"rename": ["title", "name"]}`.

An `:invalid` problem has the `path` of the member at fault and a `reason`, such as `rows[1].id` and "is repeated". Neither its path nor its message has a control character, so they can be printed.

**Never overwrite a file that was refused, whatever the problem.** Even an `:invalid` one may be a later release's work, as when its version is `3.0`, or be one typo away from opening.

### Shapes
| Shape | Holds | If a document leaves it out |
|-|-|-|
| `:required` | any JSON value | The document is refused. |
| `:optional` | any JSON value | It stays out. |
| `:default(value)` | any JSON value | It gets the default of the document's own version. |
| `:object(fields)` | just these fields | It's read as `{}`. |
| `:list(shape)` | items of that shape | It's read as `[]`. |
| `:map(shape)` | entries of that shape, under any keys | It's read as `{}`. |
| `:maybe(shape)` | that object, list or map, or null | It stays out. |

Steps can't reach inside the first three, and the others nest freely. An object, a list or a map can only be null if it's in a `:maybe`. A member that isn't in the schema makes the document invalid. A map's keys are data: any string will do, and entries keep the document's order.

### Steps
| Step | What it does |
|-|-|
| `:add(path, shape)` | Adds a field, which older documents get as if they had left it out. |
| `:drop(path)` | Removes a field and all that it holds. |
| `:rename(path, name)` | Gives a field a new name. |
| `:move(path, to)` | Moves a field to a new path, whose parent has to exist. It can't enter or leave items or entries. |
| `:wrap(path, name)` | Replaces `x` with `{name: x}`. |
| `:unwrap(path, name)` | Replaces `{name: x}` with `x`, if that's its only field. |
| `:change_default(path, value)` | Changes a field's default from this version on. |

A path is written as `window.width`, `rows[].name` reaches into every item of a list, and `layers[*].name` into every entry of a map. No path names a single key. A backslash escapes `.`, `[`, `]` or itself.

### Sections
A `:maybe` is a *section*, such as a proxy that most files don't have. One that's absent stays absent, and a null one stays null, with no default filled in and nothing required.
- A path goes through a section with no mark, as in `proxy.host`. The step changes only the sections that are present.
- A whole section can be added, dropped, renamed, moved or wrapped, as an optional value can. It can't be unwrapped, and an item or an entry can't be unwrapped to one.
- A field can't move into a section that it isn't already in.
- A field can move out, if `:add` would accept its shape. Where the section is absent or null, the field arrives as if that step had added it, with the defaults that it has at that step.

### The short form
`upgrade_to_short_form` takes a document of any declared version, and gives what `upgrade` does, in the same order and spelling, less these fields at every level:
- A `:default` field that holds the latest version's default. The two have to be written as the same text, so `12.0` isn't `12` and the order of members counts, but whitespace doesn't.
- An `:object`, `:list` or `:map` field that's empty, or whose own fields are all left out.

The rest stays: a required or optional value even if it's `{}` or `[]`, everything inside a value, every item and entry, and a section that's null or present, even with nothing in it. So `upgrade` loads a short form as it would the full one.

A saved file relies on its version's defaults. Once a version is released, change a default only with `:change_default`, and never where it was declared.

### Limits
Upgrading at every release gives exactly what upgrading once does, however deep a value is. There are only two exceptions. These documents are invalid, even if an earlier upgrade wrote them:
- one of 1 GiB or more
- one that has a declared object, list or map inside 10,000 others, counting the document itself

## What's proved
These hold for every history and document, unless a call panics or never ends. What each step means is defined in definitions/step_meaning.stet and definitions/edit_meaning.stet.

The rules about documents start once `version_of` has accepted the text. It refuses one that isn't JSON, repeats a name or has no whole-number version, even if it's from the future, and `upgrade` then fails with the same problem. The version that it returns is proved to be written as a JSON number. Otherwise, which texts it accepts is only tested.
- **Building a chain.** `Chain.new` accepts a history just when its first schema is valid, its versions rise and each step fits the schema that the earlier ones left. So it refuses a step that would:
  - name a missing field, or overwrite one
  - unwrap a section, or an object that has other fields
  - move a field into a section, or a required value out of one
- **Upgrading.** `upgrade` reads a document with its own version's schema and defaults, and writes what the steps since that version make of it.
- **Other versions.** `upgrade` fails with `:from_the_future` for a version above the latest, and with `:unknown_version` for any other that wasn't declared. It only borrows the text, so it can't alter it.
- **No member is ignored.** A document of a declared version is accepted just when it fits that version's schema. It needs each required value, each declared object, list and map has to be readable as one, and those objects can have no undeclared member, apart from the version at the top. Nothing is asked of a section that's absent or null.
- **Both ways agree.** `upgrade` and `upgrade_step_by_step` give exactly the same text, or refuse the document with the same problem.
- **Nothing is lost.** Each of a document's values is still there after the steps, unless a step dropped a field that held it. That includes the defaults that it got from its own version, whatever later steps change them to.
- **No section or entry is made up.** Apart from what they drop, the steps leave as many absent, null and present sections as the document had, and as many maps with the same keys in the same order. A section that a step adds is absent, and a map is empty.
- **Plans.** `plan_from` has a plan for each declared version, and for no other. It does to each document of that version what the declared steps do, and never has more steps. `Chain.new` accepts it as a release in place of the ones that it came from. That it's any shorter is only tested, and so is that the new chain gives the same latest schema and the same result for older documents.
- **The short form.** `upgrade_to_short_form` refuses just the documents that `upgrade` does, with the same problem. Otherwise it writes the same document, less just the fields listed above. No field that it writes holds the latest version's default, and each one that it leaves out is just what that version gives a document that lacks it. That its text loads again is only tested.

The planner itself isn't proved right, so each plan is checked as the chain is built. If the planner gives up, or its plan fails the check or isn't shorter, a simpler pass folds renames and cancels fields among the declared steps. If that fails the check too, the declared steps are kept. It's proved that a plan which passes the check is right for every document, that both passes end, and that neither they nor the check panic unless the stack runs out.

The proofs stop at text, so these are only tested:
- parsing a path, and parsing JSON, which includes finding a repeated name and spelling strings alike at any depth
- taking values, members, keys and items from that JSON, and seeing whether a section is absent or null, or a name has half a surrogate pair
- spelling a value and a default alike, so that the short form isn't misled by whitespace or escapes
- writing the version

## What's only tested
Random histories and documents are compared with a plain model (tests/model.tests). They have maps and nested sections, names that need escaping, values of every kind, versions that skip numbers, and documents that are damaged or meant for another version. That covers:
- parsing paths and JSON, and writing documents
- that a document is refused if it isn't JSON, or has another kind of value where an object, a list or a map is declared
- the `Shape` that `schema_at` makes of a version's schema
- that a plan leaves the same latest schema as the steps that it replaces
- that a plan has no step for a field that came and went, or a name that didn't last (tests/squashing.tests). Where the planner is no use some can stay, as NOTES.md says
- that a field which leaves an absent or null section is just what an `:add` would have made (the proofs follow a definition of it, in definitions/edit_meaning.stet)
- that upgrading at every release ends the same as upgrading once
- that a short form loads as the full document does, and that saving it at every release ends the same as upgrading once
- that the other calls don't panic

Random texts, with half surrogate pairs and every way of spelling a character, test that a document is refused for a repeat just when it has one, and with its path. They also test that a value of 10,000 or 20,000 levels is upgraded like any other, once or at every release. Every control character is tried in each kind of place that a problem can name.

Examples test the reason that a `Refusal` gives, that renames fold, that steps cancel and that defaults are carried. A plan is short, but not always the shortest possible. Others test a `Problem`'s message, odd keys, values and defaults of over 10,000 levels, and the memory that `upgrade` and the short form take.

test/importer.sh proves a program that imports the package, and slow/relying_importer.sh one whose own claim relies on `upgrade`'s.

test/forty_versions.stet runs 40 versions with 920 steps, which squash to 23. The chain builds in about 20 ms, and a 2.3 MB document is upgraded in 40 ms, against 400 ms step by step. The short form also takes one pass, and about as long. A document and its result are held in memory. That one takes about 20 times its size, and one that's all one-digit items takes about 110 times. `upgrade` takes no memory for a field that stays out, but `upgrade_step_by_step` holds every field of every item, so keep it for checks. test/large_map.stet upgrades a 4.7 MB map of 200,000 sections in about 170 ms.

A document takes several more passes if it has over 10,000 levels, a repeat, or two names that differ only in half a surrogate pair. test/deep_value.stet upgrades values of a million levels, in under a second each. A document of nearly 1 GiB that's all nested lists takes 30 s and 10 GB.

Two costs grow faster than the history. `Chain.new` runs the later steps once for each version, so with 1,000 fields and 20 steps a version, 40 versions take 0.2 s and 400 take 9 s. If each version only adds a field to each of 20 objects, 100 take 0.3 s, 200 take 1.1 s and 400 take 5.5 s. test/long_histories.stet checks that such a history, which can't be shortened, builds about as fast as one that can. And fields are found by a linear search, so those 400 versions take 42 s if all 8,000 fields go in one object. Reading one full object takes 3 ms if it declares 1,000 fields, and 0.3 s if it declares 10,000.
