# Reviews

## 2027-01-07, after the short form
I found no wrong document, schema or plan, no lost value and no panic, on any input that an application is likely to have. There are two small bugs.

### What I tried
- A separate model, written from README.md, on 20,000 random histories with odd names, keys, escapes and number spellings. It agreed on refused steps, schemas, both upgrades, the short form, loading a short form again (also in later versions), and a plan in place of its releases (also for older documents).
- 32,000 more histories, to see whether the planner gives up or takes more steps than the author. It never did.
- Odd versions and version members, a byte-order mark, trailing text, wrong kinds of value, and half surrogate pairs.
- Maps of 400,000 near-identical keys, values a million levels deep, 12,000 wraps, documents on each side of 1 GiB, and histories of up to 1,000 versions.

### Bugs
1. **A version in quotes is taken for a number, if it's 2^53 or more.**
   - Input: `{"version":"9007199254740992"}`, with any history whose versions are small.
   - Right answer: `:invalid`, as for `"1"` and `"9007199254740991"`. NOTES.md says that a document has a whole-number version, and that one such as `3.0` is invalid even if it looks like a future one.
   - What it did: `upgrade` and the short form fail with `:from_the_future`, and `version_of` returns the number. With `first_version` 20270107073358000, `{"version":"20270107073358000"}` is accepted, and comes back without the quotes.
2. **A problem's path doesn't hide every control character.**
   - Input: the field `m: map(object(x: required))`, and `{"version":1,"m":{"\u009b2J":{}}}`. U+009B starts a command in some terminals, and this one clears the screen.
   - Right answer: a path with that character hidden, as NOTES.md says, and as happens for U+001B and U+007F.
   - What it did: the path has the raw character, and so does the message, `"m.<U+009B>2J.x" is needed`. The same goes for an undeclared member, as in `{"version":1,"\u009b2J":1}`.

### Known gaps, for the owner to decide
README.md or NOTES.md names each of these. I tried them, and they could hurt a user.
- **Editing a released default silently changes saved short forms.** With `theme: default "light"`, `{"version":1,"theme":"light"}` is saved as `{"version":1}`. If the declaration is then edited to `"dark"`, that file loads as dark, and nothing can notice.
- **`Chain.new` can take over a minute, on a history that only adds fields.** With 20 empty objects, and a field added to each in every version, 40 versions take 0.1 s, 200 take 9 s and 400 take 64 s. The same 400 take 7 s if one more version adds a field and drops it. With all the fields at the top level, they take 100 s. README.md's figure for 400 versions is 15 s, for fewer fields.
- **Memory can run out far below the 1 GiB limit.** The short form of a 40 MB list of one-digit items took 4.4 GB. Declared as a plain value, it took under 0.5 GB.
- **A document can load and then not save.** A million `{}` items (3 MB) with a default of 1,100 bytes load as 1.1 GB, which `upgrade_to_short_form` refuses as too large. It accepts the original.
- **A future document can be called invalid.** With version 1 the latest, `{"version":2,"x":{"k":1,"k":2}}` is `:invalid`, and the message doesn't say which name is repeated or where. The owner has settled the refusal, but not the message.
- **Rule 1 fails at 10,000 levels.** Take `a: object(b: required)`, where version 2 unwraps `a` and version 3 has no steps. If `b` is `"\u0041"` inside 9,999 lists, one upgrade keeps the escape, and upgrading at each release gives `"A"`. If it's `{"k":1,"k":2}` inside 9,998, the upgrade succeeds, and its result is then refused.
- **One awkward change can leave other renames unfolded.** Take `a: default 1`, and `k`, three nested objects that each hold `k` and an optional `l`. Move `k.k.k.k` to `end`, drop `k`, rename `end` to `k`, rename `a` to `b`, change its default, and rename `b` to `c`. The plan keeps all six steps. Its documents are right.

## 2027-01-07, a second look
I found no new bug. The code hasn't changed since the review above, so its bugs and gaps still stand.

### What I tried
- Histories kept as JSON, in a program that imports the package. Steps with two keys, or too few or too many parts, are refused, and so are missing members. Defaults such as `12.0`, `1e400` and `-0` keep their spelling through a history, a plan and its JSON. Shapes 200 levels deep read back too.
- Every Unicode character, escaped and not, in a default, a key, a field's name and the version's name. The short form was never misled.
- 50,000 documents of nested maps whose keys mix escapes, U+FFFD and half surrogate pairs, and such maps around values of about 10,000 levels. No key or value changed.
- A file cut short at every byte, padded with zeros or written twice, and one document inside another.
- 292,502 plans from 60,000 random histories. The simpler pass found nothing left to fold or cancel in any of them. Four were one step longer than it would have made the declared steps, which NOTES.md allows.
- One chain shared by 64 tasks, also on a value of 20,000 levels.
- Five of the test files as JavaScript, and values of 40,000 levels as JavaScript and Wasm. README.md's example prints what it says.
- Times for 40 versions with 1,000 names that shift or swap, or with a default of 100,000 members (about 2 s each), and for problems under keys of 2 MB or at a list's millionth item (under 0.5 s).

### More known gaps, for the owner to decide
- **Two different keys can be refused as a repeat.** With `m: map(required)`, `{"version":1,"m":{"hi \ud83d":1,"hi \ud83e":2}}` is `:invalid`, with "has a duplicate key in an object". JavaScript writes such keys when it cuts names short inside an emoji. It happens inside a plain value too. NOTES.md gives the rule, but README.md says of keys that "any string will do", and the message doesn't help anyone find the two.
- **Each item costs time for every declared field, even those that it leaves out.** With 1,000 optional fields declared for a list's items, a million `{}` items (3 MB) take 14 s to upgrade. As plain values they take under 0.2 s. README.md only gives times for a full object.
- **`upgrade_step_by_step` can use up memory on a small file.** With 100 optional fields declared, 200,000 items that set one each (2.6 MB) take 2.1 GB, against 63 MB for `upgrade`. README.md says to keep it for checks, but a check on real files could still be killed.
