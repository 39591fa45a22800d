// Takes values from JSON text. The JSON library does most of that, and this module makes up for the
// four ways in which it would lose or misread part of a document:
//
// - Depth. It reads at most 10,000 levels. It carries what's deeper along as it was sent, so it
//   neither respells those strings nor sees a repeat among those names. `parse` does both itself,
//   and `default_tree` parses the rest in turn.
// - Halves. It reads every half of a surrogate pair in a name as U+FFFD. So it sees repeats that
//   aren't there, which `parse` looks at again, and `json.Node.at` can find a member with another
//   name. `members_in` recovers the real keys.
// - Repeats. It doesn't say where one is, so `parse` finds that out.
// - Kinds of value. It says that a null is missing, and takes a large number in quotes for a
//   number. `refuse_null` and `whole_number` look at the kind first.
import json
import ./nodes { Presence }
import ./problems

// The library reads no deeper than this, whatever it's asked for. Its usual limit is 100.
const most_levels = 10_000

// The first refuses a text that has more levels, and the others leave what's deeper unparsed.
const in_full = json.Options { max_depth: most_levels }
const in_part = json.Options { ..in_full, keep_deeper_raw: true }
const syntax_only = json.Options { ..in_part, allow_duplicates: true }

// Refuses a repeated name, and spells a string in the same way, at any depth. Nearly every document
// takes one call of the library. One that it refuses is checked here, with loops and no recursion.
pub fn parse(document: Str) -> json.Doc fails json.Error {
  json.parse_with(document, in_full) catch _ {
    _ = json.parse_with(document, syntax_only)  // What follows needs valid JSON.
    text = respelled(document)
    refuse_repeats(text)
    json.parse_with(text, syntax_only)
  }
}

// Returns valid JSON with each string as the library writes it, so that equal ones have equal
// bytes.
fn respelled(text: Str) -> Text {
  claim terminates

  var out = "", done = 0
  while text[done..].find('"') is some(gap) {
    start = done + gap
    out.add(text[done..start])
    done = string_end(text, start)
    string = text[start..done]
    if string.has('\\') { json.parse(string).root().write_json(edit out) } else { out.add(string) }
  }

  out + text[done..]
}

// Returns the offset just after the string that opens at `start`.
fn string_end(text: Str, start: Size) -> Size {
  claim start < result <= text.size

  var at = start + 1
  while text[at] != '"' {
    at += if text[at] == '\\' { 2 } else { 1 }
  }

  at + 1
}

// A list or an object that opens at `start`. `current` is the index of the item that's being read,
// or the offset of the member's name.
data Level { start: Size, current: Size = 0 }

const whitespace = ascii_set(" \t\r\n")

// Fails at the first name that its object has had already. The text has to be respelled.
fn refuse_repeats(text: Str) fails json.Error {
  claim terminates

  var levels = List<Level>(), names = Set<(Size, Str)>(), next = 0
  while next < text.size {
    at = next
    next = if text[at] == '"' { string_end(text, at) } else { at + 1 }
    if text[at] is '[' | '{' { levels.push(Level { start: at }) }
    edit level = levels.get(levels.size - 1) else continue
    match text[at] {
      ']' | '}' => _ = levels.pop()
      ',' if text[level.start] == '[' => level.current += 1
      '"' if text[text.bytes.skip(next, whitespace)] == ':' => {
        level.current = at
        if not names.add((level.start, text[at..next])) { fail repeat_error(text, levels) }
      }
      else => {}
    }
  }
}

fn repeat_error(text: Str, levels: [Level]) -> json.Error {
  route = levels.map(level => {
    if text[level.start] == '[' { return problems.Turn.item(level.current) }
    name = json.unquote(text[level.current..string_end(text, level.current)])
    :member(name else panic("a name is a string"))
  })

  json.Error { path: problems.path_of(route), reason: "is repeated", cause: :duplicate_name }
}

// A member of an object or an entry of a map. `name` has U+FFFD for each half of a surrogate pair,
// and if there was one, `key_with_half` is the real name as JSON text.
pub data Member { name: Str, key_with_half: Text? = none, value: json.Node }

// Returns the real name as JSON text, with its quotes.
pub fn Member.key(self) -> Text { @key_with_half else json.quote(@name) }

// No name that an author declares can have a half.
pub fn Member.is_named(self, name: Str) -> Bool { @name == name and @key_with_half is none }

pub fn may_have_a_half(name: Str) -> Bool { name.contains("\u{FFFD}") }

// An object or a map that the document leaves out has no members.
pub fn members_in(source: json.Node) -> List<Member> fails json.Error {
  refuse_null(source)
  if source.value() is :missing { return [] }
  var members = source.entries().map(member => Member { name: member.name, value: member.value })
  if not members.any(member => may_have_a_half(member.name)) { return members }

  // Only the text of the whole object keeps a half. Its keys can be found by counting bytes, since
  // the library writes that text anew: it has no whitespace, it has every member in order, and each
  // value is just what `json()` gives for that value alone. A key there is spelled as `json.quote`
  // would spell it, except that a half stays an escape, so the two differ just when it has one.
  text = source.json()
  var start = "\{".size
  for edit member in members {
    end = string_end(text, start)
    if text[start..end] != json.quote(member.name) { member.key_with_half = text[start..end] }
    start = end + ":".size + member.value.json().size + ",".size
  }

  members
}

// Fails unless `source` has a member with this very name.
pub fn member_of(source: json.Node, name: Str) -> json.Node fails json.Error {
  nearest = source.at(name)
  if nearest.value() is :missing { fail no_member(source, name) }
  if not may_have_a_half(name) { return nearest }
  members = members_in(source)
  index = members.find_where(member => member.is_named(name)) else fail no_member(source, name)
  members[index].value
}

// As in the library's own errors, a null counts as an object with no members.
fn no_member(source: json.Node, name: Str) -> json.Error {
  if source.value() is not (:object(_) | :null) { return source.error("must be an object") }
  json.Error { ..source.at(name).error("is needed"), cause: :missing }
}

// A list that the document leaves out has no items.
pub fn items_in(source: json.Node) -> List<json.Node> fails json.Error {
  refuse_null(source)
  if source.value() is :missing { [] } else { source.items().list() }
}

// The library would say that the object or list is needed, though it may be left out.
fn refuse_null(source: json.Node) fails json.Error {
  if source.value() is :null { fail source.error("can't be null") }
}

// Returns a value's JSON, or none if the document leaves it out.
pub fn text_of(source: json.Node) -> Text? {
  if source.value() is :missing { none } else { source.json() }
}

pub fn presence_of(section: json.Node) -> Presence {
  match section.value() {
    :missing => :absent
    :null => :null
    else => :present
  }
}

pub fn whole_number(source: json.Node) -> Int fails json.Error {
  if source.value() is not :number(_) { fail source.error("must be a whole number") }
  source.int()
}

// Parses a declared default, however deep it is. Returns none if it's too large to read.
pub fn default_tree(text: Str) -> json.Tree? {
  parsed = json.parse_with(text, in_part) catch _ { return none }
  tree_of(parsed.root(), text.size)
}

// Like `json.Node.tree`, but it goes on into what was left unparsed. `levels` shows that it ends,
// since a text has more bytes than levels.
fn tree_of(source: json.Node, levels: Size) -> json.Tree? {
  decreases levels

  left = try Size.of(levels - 1)
  match source.value() {
    :raw => {
      parsed = json.parse_with(source.json(), in_part) catch _ { return none }

      // allow(deep-input): the depth is that of a declared default, and never a document's.
      tree_of(parsed.root(), left)
    }
    :list(items) => {
      var trees = List<json.Tree>()
      for item in items.list() { trees.push(try tree_of(item, left)) }
      :list(trees)
    }
    :object(members) => {
      var object = json.from_members([])
      for member in members.list() { _ = object.put(member.name, try tree_of(member.value, left)) }
      object
    }
    else => source.tree() catch _ { none }
  }
}
