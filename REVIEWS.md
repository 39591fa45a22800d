# Reviews

## 2027-01-07, after the short form
I found no wrong document, schema or plan, no lost value and no panic, on any input that an application is likely to have. There are two small bugs.

### What I tried
- A separate model, written from README.md, on 20,000 random histories with odd names, keys, escapes and number spellings. It agreed on refused steps, schemas, both upgrades, the short form, loading a short form again (also in later versions), and a plan in place of its releases (also for older documents).
- 32,000 more histories, to see whether the planner gives up or takes more steps than the author. It never did.
- Odd versions and version members, a byte-order mark, trailing text, wrong kinds of value, and half surrogate pairs.
- Maps of 400,000 near-identical keys, values a million levels deep, 12,000 wraps, documents on each side of 1 GiB, and histories of up to 1,000 versions.

### Bugs
1. **A version in quotes is taken for a number, if it's 2^53 or more.**
   - Input: `{"version":"9007199254740992"}`, with any history whose versions are small.
   - Right answer: `:invalid`, as for `"1"` and `"9007199254740991"`. NOTES.md says that a document has a whole-number version, and that one such as `3.0` is invalid even if it looks like a future one.
   - What it did: `upgrade` and the short form fail with `:from_the_future`, and `version_of` returns the number. With `first_version` 20270107073358000, `{"version":"20270107073358000"}` is accepted, and comes back without the quotes.
2. **A problem's path doesn't hide every control character.**
   - Input: the field `m: map(object(x: required))`, and `{"version":1,"m":{"\u009b2J":{}}}`. U+009B starts a command in some terminals, and this one clears the screen.
   - Right answer: a path with that character hidden, as NOTES.md says, and as happens for U+001B and U+007F.
   - What it did: the path has the raw character, and so does the message, `"m.<U+009B>2J.x" is needed`. The same goes for an undeclared member, as in `{"version":1,"\u009b2J":1}`.

### Known gaps, for the owner to decide
README.md or NOTES.md names each of these. I tried them, and they could hurt a user.
- **Editing a released default silently changes saved short forms.** With `theme: default "light"`, `{"version":1,"theme":"light"}` is saved as `{"version":1}`. If the declaration is then edited to `"dark"`, that file loads as dark, and nothing can notice.
- **`Chain.new` can take over a minute, on a history that only adds fields.** With 20 empty objects, and a field added to each in every version, 40 versions take 0.1 s, 200 take 9 s and 400 take 64 s. The same 400 take 7 s if one more version adds a field and drops it. With all the fields at the top level, they take 100 s. README.md's figure for 400 versions is 15 s, for fewer fields.
- **Memory can run out far below the 1 GiB limit.** The short form of a 40 MB list of one-digit items took 4.4 GB. Declared as a plain value, it took under 0.5 GB.
- **A document can load and then not save.** A million `{}` items (3 MB) with a default of 1,100 bytes load as 1.1 GB, which `upgrade_to_short_form` refuses as too large. It accepts the original.
- **A future document can be called invalid.** With version 1 the latest, `{"version":2,"x":{"k":1,"k":2}}` is `:invalid`, and the message doesn't say which name is repeated or where. The owner has settled the refusal, but not the message.
- **Rule 1 fails at 10,000 levels.** Take `a: object(b: required)`, where version 2 unwraps `a` and version 3 has no steps. If `b` is `"\u0041"` inside 9,999 lists, one upgrade keeps the escape, and upgrading at each release gives `"A"`. If it's `{"k":1,"k":2}` inside 9,998, the upgrade succeeds, and its result is then refused.
- **One awkward change can leave other renames unfolded.** Take `a: default 1`, and `k`, three nested objects that each hold `k` and an optional `l`. Move `k.k.k.k` to `end`, drop `k`, rename `end` to `k`, rename `a` to `b`, change its default, and rename `b` to `c`. The plan keeps all six steps. Its documents are right.
