# Notes

## Open questions about the spec
None.

## Rules that must always hold
1. The squashed plan gives me exactly the document that running every step in turn would, and so does upgrading at every release. That means byte for byte, however deep my values are. README.md gives the two limits that are the only exceptions.
2. A step that names a field that's missing at its stage is refused when I build the chain.
3. A document from a future version is never altered.
4. I never lose a value unless a step drops it: no step overwrites a field, and no member is ignored.
5. A plan is never longer than the steps that it replaces.
6. An old document gets the default that applied in its day, wherever later steps put that field.
7. I can declare a plan as a release of its own, in place of the ones that it came from.
8. If my steps fit, I get a chain, whether or not the planner can shorten them.
9. An upgrade never makes up a section or an entry. Unless a step drops it, an absent section stays absent, a null one stays null, and a map keeps exactly its keys, in order.
10. The short form never has a field that holds the latest version's default.
11. The short form refuses just the documents that the ordinary upgrade refuses, with the same problem.
12. No document can put a control character (U+0000 to U+001F, or U+007F to U+009F) into a problem's path or message.
13. A document is refused for a repeat just when one of its objects has the same name twice, at any depth, and I'm told where.

## Other rules
- A document is a JSON object with a whole-number version. One such as `3.0` is invalid, even if it looks like a future one, and so is one that's in quotes, is null or doesn't fit in 64 bits. Only a missing version "is needed".
- An undeclared member makes a document invalid.
- So does a repeated name, even in an unopened value, a map or a future document. The reason is "is repeated", and the path is that of the second use that comes first in the text. It has every level, however many, and any name in it that's cut or has a control character follows it as a map's key would. A text that isn't JSON is refused for that instead.
- A plan needn't be the shortest possible.
- An upgraded document has no whitespace. Its version comes first, and declared fields are sorted by the bytes of their names. Inside a value, members keep their order and numbers their spelling.
- A document of the latest version is checked and written like any other, so the ordinary upgrade gives it back with its defaults filled in.
- The short form keeps a section that's null or present, even as `{}` or `[]`, and so the objects around it. Left out, it would load as absent and lose its defaults, against rule 4.
- Items and entries aren't fields, so the short form keeps each one, even if it's empty or holds its default.
- A null is a value, and never takes a default.
- Half a surrogate pair counts as itself when names are compared, so a name with one is never a declared field or the version member. A map's key keeps it, and is otherwise escaped like any string. A path shows it as U+FFFD.
- Versions have to rise, and may skip numbers. A document with a skipped number has an unknown version.
- A field's name can't be empty, and no top-level field can share the version member's name.
- An added field can't be required or hold a required one, except inside a list's items, a map's entries or a section. Nor can a field that leaves a section.
- Only a field that has a default can have it changed.
- Items and entries can't be optional, whether they're declared so or unwrapped.
- A section that moves out of an absent or null one arrives absent.
- Wrapping a null item or entry gives an object that holds the null.
- A problem's path cuts a long name short, and shows U+FFFD for a control character. A map's whole key then follows it, as in `(in the entry …)`, with an escape such as `\u009b` for each one. The message quotes the path as JSON does, but doesn't escape those escapes.
- Renaming or moving a field onto itself is refused.
- A plan may park a field under a spare name, such as `tmp`, as when two fields swap names.
- If the planner finds nothing shorter, or the schema has about 1,000 levels or more (a section counts as one of its own), a plan is the declared steps with two kinds taken out. Renames and moves of a field fold, unless a step in between touches it or its parents, or needs both its places. A field that has an `add` of its own cancels if it's dropped, unless another field passed through it or it replaced its parent.
- A value or a default can have any depth, which makes no difference to how its strings are spelled.
- `schema_at` panics on a default of 1 GiB or more.
