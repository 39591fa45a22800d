# Notes

## Open questions about the spec
None.

## Rules that must always hold
1. The squashed plan gives me exactly the document that running every step in turn would, and so does upgrading at every release. That means byte for byte, however deep my values are. README.md gives the two limits that are the only exceptions.
2. A step that names a field that's missing at its stage is refused when I build the chain. If my steps fit, I get a chain, whether or not the planner can shorten them.
3. A document from a future version is never altered.
4. I never lose a value unless a step drops it: no step overwrites a field, and no member is ignored.
5. A plan is never longer than the steps that it replaces, and I can declare it as a release in their place.
6. An old document gets the default that applied in its day, wherever later steps put that field.
7. An upgrade never makes up a section or an entry. Unless a step drops it, an absent section stays absent, a null one stays null, and a map keeps exactly its keys, in order.
8. The short form never has a field that holds the latest version's default. It refuses just the documents that the ordinary upgrade refuses, with the same problem.
9. No document can put a control character (U+0000 to U+001F, or U+007F to U+009F) into a problem's path or message.
10. A document is refused for a repeat just when one of its objects has the same name twice, and I'm told where. That holds at any depth, and even in an unopened value, a map or a future document.

## Other rules
### Histories
- Versions may skip numbers.
- A field's name can't be empty, and no top-level field can share the version member's name.
- A field that's added, or that leaves a section, can't be required or hold a required one, except inside a list's items, a map's entries or a section.
- Only a field that has a default can have it changed.
- Items and entries can't be optional, whether they're declared so or unwrapped.
- Renaming or moving a field onto itself is refused.

### Documents
- A version that has a point or an exponent, is in quotes, is null or doesn't fit in 64 bits "must be a whole number". Only a missing one "is needed".
- A document may begin with a byte-order mark, which an upgrade leaves out.
- An upgraded document has no whitespace. Its version comes first, and declared fields are sorted by the bytes of their names. Inside a value, members keep their order and numbers their spelling.
- A document of the latest version is checked and written like any other, so the ordinary upgrade gives it back with its defaults filled in.
- A null is a value. It never takes a default, and wrapping a null item or entry gives an object that holds the null.
- A value or a default can have any depth, which makes no difference to how its strings are spelled.
- Half a surrogate pair counts as itself when names are compared, so a name with one is never a declared field or the version member. A map's key keeps it, and is otherwise escaped like any string.

### Problems
- A repeat's path is that of the second use that comes first in the text. It has every level, however many. A text that isn't JSON is refused for that instead.
- A path cuts a long name short, and shows U+FFFD for a control character or half a surrogate pair.
- If a map's key was cut or has a control character, the whole key follows the path, as in `(in the entry …)`, with an escape such as `\u009b` for each control character. It's left off if it can already be read somewhere in the path, as when it's met twice. On the way to a repeat, every such name follows.
- A message quotes the path as JSON does, but doesn't escape a whole key's escapes again.

### Plans
- A plan may park a field under a spare name, such as `tmp`, as when two fields swap names.
- If the planner finds nothing shorter, or the schema has about 1,000 levels or more (a section counts as one of its own), a plan is the declared steps with two kinds taken out. Renames and moves of a field fold, unless a step in between touches it or its parents, or needs both its places. A field that has an `add` of its own cancels if it's dropped, unless another field passed through it or it replaced its parent.
- `schema_at` panics on a default of 1 GiB or more.
