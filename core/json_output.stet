// Writes the punctuation that a document's full form and its short form share.
import json

pub table Brackets | left: Str | right: Str {
  list             | "["       | "]"
  map              | "\{"      | "}"
}

// The start of a document, up to the end of its version.
pub fn opening(version_field: Str, version: Int) -> Text {
  "\{{json.quote(version_field)}:{version}"
}

// Writes a list or a map, and calls `write_part` with the index of each item or entry.
//
// A proof can only follow this loop by an invariant in the closure, so each caller has one, made
// from `text_before`. That has to hold at the top of the loop too, so a comma follows its part.
pub inline fn write_all(
  edit out: Text,
  brackets: Brackets,
  count: Size,
  write_part: fn(edit Text, Int),
) {
  out.add(brackets.left)
  for index in 0..count {
    write_part(edit out, index)
    if index + 1 < count { out.add(",") }
  }

  out.add(brackets.right)
}

// A map's key is JSON text already.
pub inline fn write_key(edit out: Text, key: Str) {
  out.add(key)
  out.add(":")
}
