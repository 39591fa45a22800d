// Parses a document so that depth makes no difference to a value, and refuses a repeated name.
//
// The JSON library reads every half of a surrogate pair as U+FFFD, so it sees repeats that aren't
// there, and it doesn't say where one is. Below 10,000 levels it sees none, and leaves strings as
// they were sent. So a text that it won't read in full is respelled and checked here, with loops.
import json
import ./nodes { any_depth }
import ./places

const in_full = json.Options { ..any_depth, keep_deeper_raw: false }
const syntax_only = json.Options { ..any_depth, allow_duplicates: true }

pub fn parse(document: Str) -> json.Doc fails json.Error {
  json.parse_with(document, in_full) catch _ {
    _ = json.parse_with(document, syntax_only)  // What follows needs valid JSON.
    text = respelled(document)
    refuse_repeats(text)
    json.parse_with(text, syntax_only)
  }
}

// Returns valid JSON with each string as the library writes it, so that equal ones have equal
// bytes.
fn respelled(text: Str) -> Text {
  claim terminates

  var out = "", done = 0
  while text[done..].find('"') is some(gap) {
    start = done + gap
    out.add(text[done..start])
    done = string_end(text, start)
    string = text[start..done]
    if string.has('\\') { json.parse(string).root().write_json(edit out) } else { out.add(string) }
  }

  out + text[done..]
}

// Returns the offset just after the string that opens at `start`.
pub fn string_end(text: Str, start: Size) -> Size {
  claim start < result <= text.size

  var at = start + 1
  while text[at] != '"' {
    at += if text[at] == '\\' { 2 } else { 1 }
  }

  at + 1
}

// A list or an object that opens at `start`. `current` is the index of the item that's being read,
// or the offset of the member's name.
data Level { start: Size, current: Size = 0 }

const whitespace = ascii_set(" \t\r\n")

// Fails at the first name that its object has had already. The text has to be respelled.
fn refuse_repeats(text: Str) fails json.Error {
  claim terminates

  var levels = List<Level>(), names = Set<(Size, Str)>(), next = 0
  while next < text.size {
    at = next
    next = if text[at] == '"' { string_end(text, at) } else { at + 1 }
    if text[at] is '[' | '{' { levels.push(Level { start: at }) }
    edit level = levels.get(levels.size - 1) else continue
    match text[at] {
      ']' | '}' => _ = levels.pop()
      ',' if text[level.start] == '[' => level.current += 1
      '"' if text[text.bytes.skip(next, whitespace)] == ':' => {
        level.current = at
        if not names.add((level.start, text[at..next])) { fail repeat_error(text, levels) }
      }
      else => {}
    }
  }
}

fn repeat_error(text: Str, levels: [Level]) -> json.Error {
  route = levels.map(level => {
    if text[level.start] == '[' { return places.Turn.item(level.current) }
    name = json.unquote(text[level.current..string_end(text, level.current)])
    :member(name else panic("a name is a string"))
  })

  json.Error { path: places.path_of(route), reason: "is repeated", cause: :duplicate_name }
}
