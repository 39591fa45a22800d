// Why a document is refused, and how that's put into words.
//
// A problem's names come from the document, and it may be printed to a terminal, so no control
// character may get through. That rests on two last steps, whatever comes before them: `invalid`
// hides those in every path, and `Problem.text` escapes any in its message.
import json

// Why a document wasn't upgraded.
pub type Problem =
  | from_the_future(Int)  // A later release of the application wrote it.
  | unknown_version(Int)  // Its version is before the first, or was skipped.
  | invalid(json.Error)   // It isn't JSON, has no version, or doesn't fit its version's schema.

// Every invalid document's problem is made here.
pub fn invalid(error: json.Error) -> Problem {
  claim result is :invalid(made) and is_printable(made.path)

  :invalid(json.Error { ..error, path: hidden(error.path) })
}

Problem is Shown {
  fn text(self) -> Text {
    claim if self is :invalid(_) { is_printable(result) }

    match self {
      :from_the_future(version) => "the document is from a future version, {version}"
      :unknown_version(version) => "the document's version, {version}, was never declared"
      :invalid(error) => escaped("the document is invalid: {fault(error)}")
    }
  }
}

// This is for the claims, so it doesn't share `is_control` with the code.
fn is_printable(text: Str) -> Bool {
  text.char_list().all(c => Int(c) is not (0..=0x1F | 0x7F..=0x9F))
}

// The error's own message would hide the name of an unknown member.
fn fault(error: json.Error) -> Text {
  if has_path(error) { "{quoted(error.path)} {error.reason}" } else { "{error}" }
}

// An empty path stands for the whole text. But a repeat is always of a name, which may be "".
fn has_path(error: json.Error) -> Bool {
  not error.path.is_empty() or error.cause is :duplicate_name
}

// Returns the text with U+FFFD for each control character. The JSON library only hides ASCII ones.
fn hidden(text: Str) -> Text { with_controls_as(text, _ => "\u{FFFD}") }

// Returns the text with an escape such as \u009b for each control character.
fn escaped(text: Str) -> Text { with_controls_as(text, escape) }

fn escape(control: Char) -> Text { "\\u{Int(control).hex(4)}" }

fn with_controls_as(text: Str, replacement: fn(Char) -> Text) -> Text {
  var out = ""
  for c in text.chars {
    if is_control(c) { out.add(replacement(c)) } else { out.push_char(c) }
  }

  out
}

fn is_control(c: Char) -> Bool { Int(c) is 0..=0x1F | 0x7F..=0x9F }

// A path may cut a name short or hide some of it. Then the whole key follows the path, with
// escapes, as in `m.a�.x (in the entry a\u009b)`. If there are several, the innermost is first.
const before_key = " (in the entry "

fn whole_key(key: Str) -> Text { "{before_key}{escaped(key)})" }

// Completes a path that the JSON library wrote, as its error passes out of a map's entry. The
// library may have cut the name or the path, and doesn't say so. So all that can be asked is
// whether the key can be read anywhere in what's there.
pub fn with_key(take error: json.Error, key: Str) -> json.Error {
  if not error.path.contains(escaped(key)) { error.path.add(whole_key(key)) }
  error
}

// One step on the way from the top of a document to a value.
pub type Turn = item(Size) | member(Text)

// The JSON library cuts a name in a path to this many bytes.
const longest_name = 100

// Writes a repeat's path, in the library's style but with every turn. Here it's known how each name
// was shown, so only that is compared with the key. `with_key`'s test would search the whole path
// for each of perhaps a million turns, and would give a key only once if it's met twice.
pub fn path_of(route: [Turn]) -> Text {
  var path = "", keys = List<Text>()
  for turn in route {
    match turn {
      :item(index) => path.add("[{index}]")
      :member(name) => {
        shown = if name.size > longest_name { "{name.first_bytes(longest_name)}..." } else { name }
        path.add(if path.is_empty() { shown } else { ".{shown}" })
        if shown != escaped(name) { keys.push(whole_key(name)) }
      }
    }
  }

  path + keys.reversed().join("")
}

// How a message spells each escape that a whole key can have. Most stay as they are, but JSON has
// shorter ones for a few, such as \n.
const message_escapes: Map<Text, Text> = Map.of(
  List.filled_by(256, code => Char(u8(code))).filter(is_control),
  control => (escape(control), escaped(json_spelling("{control}"))),
)

// Returns a path as a JSON string, except that a whole key's escapes don't get a second backslash.
// A caller's `Problem` holds only the finished path, so the keys are found by their opening words.
fn quoted(path: Str) -> Text {
  first_key = path.bytes.find_bytes(before_key) else path.size
  var out = "\"", done = 0
  for at in first_key..path.size {
    if not path.bytes[at..].starts_with(`\u`) { continue }
    sequence = path[at..].first_bytes(`\u009b`.size)
    spelling = message_escapes.get(sequence) else continue
    out.add(json_spelling(path[done..at]))
    out.add(spelling)
    done = at + sequence.size
  }

  out + json_spelling(path[done..]) + "\""
}

// Returns what JSON would put between the quotes.
fn json_spelling(text: Str) -> Text {
  string = json.quote(text)
  string[1..string.size - 1]
}
