// Says where in a document a problem is. The names there come from the document, and a problem may
// be printed to a terminal, so none of their control characters can be shown raw.
import json

const before_key = " (in the entry "

// The JSON library cuts a name in a path to this many bytes.
const longest_name = 100

// One step on the way from the top of a document to a value.
pub type Turn = item(Size) | member(Text)

// Writes a path as the JSON library and `with_key` would, but with every turn, however many.
pub fn path_of(route: [Turn]) -> Text {
  var path = "", keys = List<Text>()
  for turn in route {
    match turn {
      :item(index) => path.add("[{index}]")
      :member(name) => {
        shown = if name.size > longest_name { "{name.first_bytes(longest_name)}..." } else { name }
        path.add(if path.is_empty() { shown } else { ".{shown}" })
        if hidden(shown) != name { keys.push(whole_key(name)) }
      }
    }
  }

  path + keys.reversed().join("")
}

// The JSON library cuts a long name or path short, and control characters are hidden.
pub fn with_key(take error: json.Error, key: Str) -> json.Error {
  if not error.path.contains(escaped(key)) { error.path.add(whole_key(key)) }
  error
}

fn whole_key(key: Str) -> Text { "{before_key}{escaped(key)})" }

// Returns the path with U+FFFD for each control character. The JSON library only hides ASCII ones.
pub fn hidden(path: Str) -> Text { with_controls_as(path, _ => "\u{FFFD}") }

// Returns a path as a JSON string, for a message. A whole key's escapes aren't escaped again.
pub fn quoted(path: Str) -> Text {
  start = path.bytes.find_bytes(before_key) else path.size
  var keys: Text = path[start..]
  for code in 0..=u8.max_value() {
    if is_control(Char(code)) { keys = keys.replace(escape(Char(code)), "{Char(code)}") }
  }

  escaped(json.quote(path[..start] + keys))
}

fn escaped(text: Str) -> Text { with_controls_as(text, escape) }

fn escape(control: Char) -> Text { "\\u{Int(control).hex(4)}" }

fn with_controls_as(text: Str, replacement: fn(Char) -> Text) -> Text {
  var out = ""
  for c in text.chars {
    if is_control(c) { out.add(replacement(c)) } else { out.push_char(c) }
  }

  out
}

fn is_control(c: Char) -> Bool { Int(c) is 0..=0x1F | 0x7F..=0x9F }
