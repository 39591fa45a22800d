// A plain version of the steps, on JSON trees, which calls nothing of the package's.
//
// A schema is a sample document. Each of its lists has one item, and each value is "required",
// "optional" or "default " and the default. A document that has been read holds each value as its
// JSON text, so that steps can't reach inside one.
//
// A map is the word "map" in a list, followed by an object of its entries. A schema's has one.
// A schema's section is the word "maybe" in a list, followed by its inner schema. A document's is
// just what it holds, or else a value that's absent or null.
import json { Tree }
import migrations { Shape, Step }

// Stands in a document for an optional value that was left out.
const absent = "absent"

// One part of a path.
type Part = name(Text) | items | entries

pub fn schema_of(shape: Shape) -> Tree {
  match shape {
    :required => :text("required")
    :optional => :text("optional")
    :default(value) => :text("default {value.json()}")
    :object(fields) =>
      json.from_members(fields.map(((name, inner)) => (name[..], schema_of(inner))))
    :list(item) => :list([schema_of(item)])
    :map(entry) => map_of(json.from_members([("*", schema_of(entry))]))
    :maybe(inner) => :list([:text("maybe"), schema_of(inner)])
  }
}

fn map_of(entries: Tree) -> Tree { :list([:text("map"), entries]) }

// Returns none unless the schema is a map's.
pub fn entry_of(schema: Tree) -> read Tree? {
  if schema is :list([:text("map"), entries]) { entries.get("*") } else { none }
}

// What a document that leaves this field out is taken to hold, or none if it can't leave it out.
pub fn default_of(schema: Tree) -> Tree? {
  match schema {
    :text("optional") => :text(absent)
    :text(rule) => :text(try rule.strip_prefix("default "))
    :object(fields) => {
      var object = json.from_members([])
      for at, name in fields.names { _ = object.put(name, try default_of(fields.values[at])) }
      object
    }
    :list([:text("map"), _]) => map_of(json.from_members([]))
    else => :list([])
  }
}

// Returns what a saved document holds, with defaults for what it leaves out, or none if it's
// invalid.
pub fn read(schema: Tree, saved: Tree) -> Tree? {
  match (schema, saved) {
    (:text(_), _) => :text(saved.json())
    (:list([item]), :list(items)) => {
      var list = List<Tree>()
      for each_item in items { list.push(try read(item, each_item)) }
      :list(list)
    }
    (_, :object(members)) if entry_of(schema) is some(entry) => {
      var entries = json.from_members([])
      for at, key in members.names { _ = entries.put(key, try read(entry, members.values[at])) }
      map_of(entries)
    }
    (:object(fields), :object(members)) => {
      if members.names.any(name => not fields.names.has(name)) { return none }
      var object = json.from_members([])
      for at, name in fields.names {
        field = fields.values[at]
        value = if saved.get(name) is some(member) {
          read(field, member)
        } else {
          default_of(field)
        }

        _ = object.put(name, try value)
      }

      object
    }
    else => none
  }
}

// Returns the schema after the step, or none if the step should be refused.
pub fn next_schema(schema: Tree, step: Step, version_field: Str) -> Tree? {
  var next = schema
  is_done = match step {
    :add(path, shape) =>
      default_of(schema_of(shape)) is not none and put(edit next, path, schema_of(shape))
    :change_default(path, value) => visit(edit next, split(path), (edit rule) => {
      before = replace(edit rule, :text("default {value.json()}"))
      before is :text(text) and text.starts_with("default ")
    })
    else => run(edit next, step)
  }

  if not is_done or next.get(version_field) is not none { return none }
  if [`["optional"]`, `["map",{"*":"optional"}]`].any(hole => next.json().contains(hole)) {
    none
  } else {
    next
  }
}

// Runs a step on a document, and returns false if it can't.
pub fn run(edit tree: Tree, step: Step) -> Bool {
  match step {
    :add(path, shape) => put(edit tree, path, default_of(schema_of(shape)) else return false)
    :drop(path) =>
      visit(edit tree, parent(path), (edit object) => remove(edit object, last(path)) is not none)
    :rename(path, name) => move(edit tree, split(path), parent(path) + [:name(name)])
    :move(path, to) => move(edit tree, split(path), split(to))
    :wrap(path, name) => visit(edit tree, split(path), (edit value) => {
      value = json.from_members([(name, value)])
      true
    })
    :unwrap(path, name) => visit(edit tree, split(path), (edit value) => {
      if not (value is :object(fields) and fields.names == [name]) { return false }
      value = value.remove(name) else return false
      true
    })
    :change_default(_, _) => true
  }
}

fn put(edit tree: Tree, path: Str, value: Tree) -> Bool {
  visit(edit tree, parent(path), (edit object) => put_new(edit object, last(path), value))
}

fn put_new(edit object: Tree, part: Part, value: Tree) -> Bool {
  part is :name(name) and object.get(name) is none and object.put(name, value)
}

fn remove(edit object: Tree, part: Part) -> Tree? {
  if part is :name(name) { object.remove(name) } else { none }
}

fn move(edit tree: Tree, from: [Part], to: [Part]) -> Bool {
  var shared = 0
  while shared < min(from.size, to.size) - 1 and from[shared] == to[shared] { shared += 1 }
  if from == to or (from[shared..] + to[shared..]).any(part => part is not :name(_)) {
    return false
  }

  visit(edit tree, from[..shared], (edit top) => {
    var moved: Tree? = none
    _ = visit(edit top, from[shared..from.size - 1], (edit object) => {
      moved = remove(edit object, from[from.size - 1])
      true
    })

    value = moved else return false
    visit(
      edit top,
      to[shared..to.size - 1],
      (edit object) => put_new(edit object, to[to.size - 1], value),
    )
  })
}

// Calls `change` on each value that the path reaches.
fn visit(edit tree: Tree, path: [Part], change: fn(edit Tree) -> Bool) -> Bool {
  [first, ..] = path else return change(edit tree)
  if (first is :entries) != (tree is :list([:text("map"), _])) { return false }
  if tree is :list([:text("map"), :object(before)]) {
    var entries = json.from_members([])
    for at, key in before.names {
      var entry = before.values[at]
      if not (visit(edit entry, path[1..], change) and entries.put(key, entry)) { return false }
    }

    tree = map_of(entries)
    return true
  }

  :name(name) = first else {
    :list(items) = edit tree else return false
    for edit item in items {
      if not visit(edit item, path[1..], change) { return false }
    }

    return true
  }

  var child = tree.remove(name) else return false
  visit(edit child, path[1..], change) and tree.put(name, child)
}

// The path has to be well formed.
fn split(path: Str) -> List<Part> {
  var parts: List<Part> = [:name("")], is_escaped = false
  for c in path.chars {
    if c == '*' and parts.last() == :items {
      parts[parts.size - 1] = :entries
    } else if is_escaped or c is not ('\\' | '.' | '[' | ']') {
      if edit parts[parts.size - 1] is :name(name) { name.push_char(c) }
    } else if c == '.' {
      parts.push(:name(""))
    } else if c == '[' {
      parts.push(:items)
    }

    is_escaped = c == '\\' and not is_escaped
  }

  parts
}

// Writes a name as a path has it.
pub fn escaped(name: Str) -> Text {
  name.chars.map(c => if c is '\\' | '.' | '[' | ']' { "\\{c}" } else { "{c}" }).join("")
}

fn parent(path: Str) -> List<Part> {
  parts = split(path)
  parts[..parts.size - 1]
}

fn last(path: Str) -> Part { split(path).last() else panic("a split has a part") }

// Writes a document as the package should: version first, names sorted, and absent values left out.
pub fn written(document: Tree, version_field: Str, version: Int) -> Text {
  braced(["{json.quote(version_field)}:{version}"] + written_members(document))
}

fn written_members(object: Tree) -> List<Text> {
  :object(fields) = object else panic("only an object has members")
  fields.names.sorted().filter_map(name => {
    value = try object.get(name)
    if value.as_text() == absent { none } else { "{json.quote(name)}:{written_value(value)}" }
  })
}

fn written_value(tree: Tree) -> Text {
  match tree {
    :text(value) => value
    :list([:text("map"), :object(entries)]) => braced(List.filled_by(entries.names.size, at => {
      "{json.quote(entries.names[at])}:{written_value(entries.values[at])}"
    }))
    :list(items) => "[{items.map(written_value).join(",")}]"
    else => braced(written_members(tree))
  }
}

fn braced(members: [Text]) -> Text { "\{{members.join(",")}}" }
