# Notes

## Open questions about the spec
- **What is a document?** The spec doesn't say. Here it's a JSON object that holds its version as a whole number.
- **What about a member that its version's schema doesn't have?** The document is refused. Dropping the member would lose data, and keeping it could collide with a field of a later version. Free-form data goes inside a declared value.
- **Does "exactly the same document" cover the order of members?** Here it does. Members are written in one order, so the two texts are equal byte for byte.

## Rules that must always hold
1. The squashed plan gives me exactly the document that running every step in turn would.
2. A step that names a field that's missing at its stage is refused when I build the chain.
3. A document from a future version is never altered.
4. I never lose a value unless a step drops it: no step overwrites a field, and no member is ignored.
5. A plan is never longer than the steps that it replaces.
6. An old document gets the default that applied in its day, wherever later steps put that field.
