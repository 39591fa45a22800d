# migrations

This Stet package opens the files that older releases of your application saved. After years of releases, such a file may be forty versions behind.

You declare the first schema of your JSON file format, and then each later version's changes, as steps such as rename, move, wrap and drop. The package derives the schema at every version, and refuses a step that doesn't fit. It upgrades a document of any version in one pass, and can squash a long chain of steps into one shorter plan.

## Loading and saving an old document
Add this folder to your project with `stet add DIR local/migrations`. This program then declares four versions, loads a document of the first, and saves it as the last.

```stet
import json
import local/migrations { Chain, History, Release }

fn main() {
  // Build the chain once, and use it for every document.
  chain = Chain.new(History {
    fields: [("title", :required), ("tags", :list(:required))],
    releases: [
      Release { version: 2, steps: [:rename("title", "name"), :add("beta", :optional)] },
      Release { version: 3, steps: [:add("zoom", :default(json.from_int(1))), :drop("beta")] },
      Release { version: 4, steps: [:rename("name", "caption"), :wrap("zoom", "scale")] },
    ],
  })

  // Load with `upgrade`, which spells out every default.
  loaded = chain.upgrade(`{"version":1,"title":"Gull","tags":["sea"]}`) catch problem {
    Console.print("The file is left as it is, since {problem}.")
    return
  }

  Console.print(loaded)

  // Save with `upgrade_to_short_form`, which leaves the defaults out again.
  Console.print(chain.upgrade_to_short_form(loaded))

  if chain.plan_from(1) is some(plan) { Console.print("{plan}") }
}
```
It prints the loaded document, the text to save, and the squashed plan:
```text
{"version":4,"caption":"Gull","tags":["sea"],"zoom":{"scale":1}}
{"version":4,"caption":"Gull","tags":["sea"]}
version 1 to 4, in 2 steps for the 6 declared
  rename title to caption
  add zoom: {scale: default 1}
```
The package takes and returns text, so reading and writing the file is up to you. demo/main.stet is a longer example, with documents that are refused.

| Call | What it does |
|-|-|
| `Chain.new(history)` | Checks the history, or fails with a `Refusal` that gives the version, the step and the reason. Build it once. |
| `chain.upgrade(text)` | Returns the document in the latest version, or fails with `:from_the_future`, `:unknown_version` or `:invalid`. |
| `chain.upgrade_to_short_form(text)` | Returns that document in its short form, for saving, or fails in the same way. |
| `chain.upgrade_step_by_step(text)` | Gives the same answer as `upgrade` by running every declared step in turn. |
| `chain.plan_from(version)` | Returns the squashed plan. Its steps are ordinary ones, so they can replace the releases that they came from, once no document of a version in between is left. |
| `chain.schema_at(version)` | Returns that version's schema. |
| `chain.version_of(text)`, `chain.latest_version()` | Tell you whether a document is behind. |

### When a document is refused
A document that's refused gives you a `Problem`. It's `:from_the_future` if a later release wrote it, and `:unknown_version` if its version was never declared. It's `:invalid` if it isn't JSON, repeats a name, has no whole-number version or doesn't fit its version's schema.

An `:invalid` problem has the `path` of the member at fault and a `reason`, such as `rows[1].id` and "is repeated". Neither its path nor its message has a control character, so they can be printed.

**Never overwrite a file that was refused, whatever the problem.** Even an `:invalid` one may be a later release's work, as when its version is `3.0`, or be one typo away from opening.

## Declaring a history
A document is a JSON object with its version in the member `"version"`, and the first version is 1. `History` has `version_field` and `first_version` to change those. A history can also be kept as JSON, and read with `json.decode_strict<History>`. A step is then written as `{"rename": ["title", "name"]}`.

### Shapes
A shape says what a field holds.

| Shape | Holds | If a document leaves it out |
|-|-|-|
| `:required` | any JSON value | The document is refused. |
| `:optional` | any JSON value | It stays out. |
| `:default(value)` | any JSON value | It gets the default of the document's own version. |
| `:object(fields)` | just these fields | It's read as `{}`. |
| `:list(shape)` | items of that shape | It's read as `[]`. |
| `:map(shape)` | entries of that shape, under any keys | It's read as `{}`. |
| `:maybe(shape)` | that object, list or map, or null | It stays out. |

Steps can't reach inside the first three, and the others nest freely. An object, a list or a map can only be null if it's in a `:maybe`. A member that isn't in the schema makes the document invalid. A map's keys are data: any string will do, and entries keep the document's order.

### Steps
A step is one change, and a release lists its steps in the order that they happen.

| Step | What it does |
|-|-|
| `:add(path, shape)` | Adds a field, which older documents get as if they had left it out. |
| `:drop(path)` | Removes a field and all that it holds. |
| `:rename(path, name)` | Gives a field a new name. |
| `:move(path, to)` | Moves a field to a new path, whose parent has to exist. It can't enter or leave items or entries. |
| `:wrap(path, name)` | Replaces `x` with `{name: x}`. |
| `:unwrap(path, name)` | Replaces `{name: x}` with `x`, if that's its only field. |
| `:change_default(path, value)` | Changes a field's default from this version on. |

A path is written as `window.width`, `rows[].name` reaches into every item of a list, and `layers[*].name` into every entry of a map. No path names a single key. A backslash escapes `.`, `[`, `]` or itself.

### Sections
A `:maybe` is a *section*, such as a proxy that most files don't have. One that's absent stays absent, and a null one stays null, with no default filled in and nothing required.
- A path goes through a section with no mark, as in `proxy.host`. The step changes only the sections that are present.
- A whole section can be added, dropped, renamed, moved or wrapped, as an optional value can. It can't be unwrapped, and an item or an entry can't be unwrapped to one.
- A field can't move into a section that it isn't already in.
- A field can move out, if `:add` would accept its shape. Where the section is absent or null, the field arrives as if that step had added it, with the defaults that it has at that step.

## The short form
`upgrade_to_short_form` takes a document of any declared version, and gives what `upgrade` does, in the same order and spelling, less these fields at every level:
- A `:default` field that holds the latest version's default. The two have to be written as the same text, so `12.0` isn't `12` and the order of members counts, but whitespace doesn't.
- An `:object`, `:list` or `:map` field that's empty, or whose own fields are all left out.

The rest stays: a required or optional value even if it's `{}` or `[]`, everything inside a value, every item and entry, and a section that's null or present, even with nothing in it. So `upgrade` loads a short form as it would the full one.

A saved file relies on its version's defaults. Once a version is released, change a default only with `:change_default`, and never where it was declared.

## Limits and costs
Upgrading at every release gives exactly what upgrading once does, however deep a value is. There are only two exceptions, and a document that meets either is invalid, even if an earlier upgrade wrote it:
- A document can't be 1 GiB or more. Defaults can take a small document past 1 GiB, so that it loads and then can't be saved.
- A declared object, list or map can't be inside 10,000 others, counting the document itself.

The figures below were measured on one machine, so take them as a guide.

**The time to upgrade a document.**
- With 40 versions and 920 steps, which squash to 23, a 2.3 MB document takes 40 ms, against 400 ms step by step. The short form also takes one pass, and about as long. A 4.7 MB map of 200,000 sections takes about 170 ms.
- Each item costs time for every declared field. A million `{}` take about 2 s with 100 optional fields, and about 20 s with 1,000.
- Fields are found by a linear search. Reading one full object takes 3 ms if it declares 1,000 fields, and 0.3 s if it declares 10,000.
- A document takes several more passes if it has over 10,000 levels, a repeat, or two names that differ only in half a surrogate pair. A value of a million levels takes under a second, and a document of nearly 1 GiB that's all nested lists takes 30 s.

**The memory to upgrade a document.**
- A document and its result are both held in memory. The 2.3 MB document takes about 20 times its size, and one that's all one-digit items takes about 110 times. The one of nearly 1 GiB takes 10 GB.
- `upgrade` takes no memory for a field that stays out. `upgrade_step_by_step` holds every field of every item, so keep it for checks.

**Building a chain.**
- The chain of 40 versions and 920 steps builds in about 20 ms.
- The time grows faster than the history, since `Chain.new` runs the later steps once for each version. With 1,000 fields and 20 steps a version, 40 versions take 0.2 s and 400 take 9 s.
- If each version only adds a field to each of 20 objects, 100 versions take 0.3 s, 200 take 1.1 s and 400 take 5.5 s. Those 400 take 42 s if all 8,000 fields go in one object, because of the linear search.
- A long history takes memory. The 400 versions that only add took 1.2 GB to build.

## What's proved
These rules hold for every history and document, unless a call panics or never ends.

**About a history:**
- `Chain.new` accepts a history just when its first schema is valid, its versions rise and each step fits the schema that the earlier ones left. So it refuses a step that would name a missing field or overwrite one, unwrap a section or an object that has other fields, move a field into a section, or move a required value out of one.
- `plan_from` has a plan for each declared version, and for no other. The plan does to each document of that version what the declared steps do, and never has more steps. `Chain.new` accepts it as a release in place of the ones that it came from.
- The planner itself isn't proved right, so each plan is checked as the chain is built. If the planner gives up, or its plan fails the check or isn't shorter, a simpler pass folds renames and cancels fields among the declared steps. If that fails the check too, the declared steps are kept. It's proved that a plan which passes the check is right for every document, that both passes end, and that neither they nor the check panic unless the stack runs out.

**About any text:**
- `upgrade` and `upgrade_step_by_step` give exactly the same text, or refuse the document with the same problem.
- `upgrade_to_short_form` refuses just the documents that `upgrade` does, with the same problem.
- If `version_of` refuses a text, `upgrade` fails with the same problem. If it returns a version, that was written as a JSON number.
- An `:invalid` problem's message has no control character.

**About a document, once `version_of` has accepted it:**
- `upgrade` fails with `:from_the_future` for a version above the latest, and with `:unknown_version` for any other that wasn't declared. It only borrows the text, so it can't alter it.
- No member is ignored. A document of a declared version is accepted just when it fits that version's schema. It needs each required value, each declared object, list and map has to be readable as one, and those objects can have no undeclared member, apart from the version at the top. Nothing is asked of a section that's absent or null.
- `upgrade` reads the document with its own version's schema and defaults, and writes what the steps since that version make of it.
- Nothing is lost. Each of the document's values is still there after the steps, unless a step dropped a field that held it. That includes the defaults that it got from its own version, whatever later steps change them to.
- No section or entry is made up. Apart from what they drop, the steps leave as many absent, null and present sections as the document had, and as many maps with the same keys in the same order. A section that a step adds is absent, and a map is empty.
- The short form is the document that `upgrade` writes, less just the fields that "The short form" lists. No field that it writes holds the latest version's default, and each one that it leaves out is just what that version gives a document that lacks it.

## What's only tested
**The proofs stop at text.** These jobs are only tested:
- Parsing a step's path, and parsing JSON. That includes finding a repeated name, and spelling strings alike at any depth.
- Deciding which texts `version_of` accepts. It refuses one that isn't JSON, repeats a name or has no whole-number version, even if it's from the future.
- Taking values, members, keys and items from the JSON. That includes refusing another kind of value where an object, a list or a map is declared, and seeing whether a section is absent or null, or a name has half a surrogate pair.
- Spelling a value and a default alike, so that the short form isn't misled by whitespace or escapes, and writing the version.
- Wording a `Refusal` or a `Problem`, and giving the right path. The function that makes a problem is proved to hide its path's control characters, but that every problem comes from it is only tested.

**These rules are only tested too:**
- Upgrading at every release ends the same as upgrading once, and so does saving the short form at every release.
- A short form loads as the full document does.
- A plan is shorter than its steps. It has no step for a field that came and went, or for a name that didn't last, though some can stay where the planner is no use, as NOTES.md says. It isn't always the shortest possible.
- A chain with a plan in place of its releases has the same latest schema, and gives the same result for older documents.
- `schema_at` makes the right `Shape` of a version's schema.
- A field that leaves an absent or null section is just what an `:add` would have made. The proofs follow a definition of that.
- The calls don't panic.
- `upgrade` takes no memory for a field that stays out, nor the short form for a default that it leaves out.

**The tests are of four kinds.**
- Random histories and documents are compared with a plain model, tests/model.tests. They have maps and nested sections, names that need escaping, values of every kind, versions that skip numbers, and documents that are damaged or meant for another version.
- Random texts have half surrogate pairs and every way of spelling a character. They test that a document is refused for a repeat just when it has one, and that a value of 10,000 or 20,000 levels is upgraded like any other.
- Examples cover each kind of step, shape and refusal. Every control character is tried in each part of a document that a problem can name.
- The scripts in test/ run large documents and long histories, and check that a history which can't be shortened builds about as fast as one that can. They also run the example above, and prove a program that imports the package. slow/relying_importer.sh proves one whose own claim relies on `upgrade`'s.

## Working on the package
Start with migrations.stet, which has all that a caller sees, and the main claims. NOTES.md has the rules that a change must keep. A change has to pass `stet prove --thorough` and `stet test --thorough --scripts`.

All the other code that runs is in core/:

| Job | Files, in the order to read them |
|-|-|
| Describing a format | declarations.stet has what an author writes, nodes.stet the tree that steps work on, and paths.stet a step's path. |
| Building a chain | edits.stet runs one step on a tree. stages.stet runs the later steps on each version's schema, and the result, its *outcome*, shows where each value ends up. |
| Squashing | planner.stet proposes a plan, and folding.stet a simpler one, with the help of path_index.stet. stages.stet checks both. |
| Reading a document | json_input.stet has every workaround for the JSON library. reading.stet puts the values in a *row*, which rows.stet defines. problems.stet words a refusal. |
| Writing a document | writing.stet and short_writing.stet write the outcome with the row's values, and share json_output.stet. filling.stet only serves `upgrade_step_by_step`. |

Nothing in the next two folders runs. definitions/ has the terms that the claims use, and what a step means is in its step_meaning.stet and edit_meaning.stet. lemmas/ has the proofs about those terms. A definition often looks like the code that it checks, but never merge the two, since one slip would then change both. proofs/ holds the searches that `stet prove` saves.

A module's own tests are beside it, and tests/ has a file for each subject, such as maps or repeats.
