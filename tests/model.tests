// A plain version of the steps, on JSON trees, which calls nothing of the package's.
//
// A schema is a sample document. Each of its lists has one item, and each value is "required",
// "optional" or "default " and the default. A document that has been read holds each value as its
// JSON text, so that steps can't reach inside one.
//
// A map is the word "map" in a list, followed by an object of its entries. A schema's has one.
// A schema's section is the word "maybe" in a list, followed by its inner schema. A document's is
// just what it holds, or else a value that's absent or null.
import json { Tree }
import migrations { Shape, Step }

// Stands in a document for an optional value or a section that was left out.
const absent = "absent"

// One part of a path. `inside` only enters a section, if there is one.
type Part = name(Text) | items | entries | inside

pub fn schema_of(shape: Shape) -> Tree {
  match shape {
    :required => :text("required")
    :optional => :text("optional")
    :default(value) => :text("default {value.json()}")
    :object(fields) =>
      json.from_members(fields.map(((name, inner)) => (name[..], schema_of(inner))))
    :list(item) => :list([schema_of(item)])
    :map(entry) => map_of(json.from_members([("*", schema_of(entry))]))
    :maybe(inner) => :list([:text("maybe"), schema_of(inner)])
  }
}

fn map_of(entries: Tree) -> Tree { :list([:text("map"), entries]) }

// Returns none unless the schema is a map's.
pub fn entry_of(schema: Tree) -> read Tree? {
  if schema is :list([:text("map"), entries]) { entries.get("*") } else { none }
}

// What's in a section. Any other schema is returned as it is.
pub fn inner_of(schema: Tree) -> read Tree {
  if schema is :list([:text("maybe"), inner]) { inner } else { schema }
}

pub fn is_section(schema: Tree) -> Bool { schema is :list([:text("maybe"), _]) }

// What a document that leaves this field out is taken to hold, or none if it can't leave it out.
pub fn default_of(schema: Tree) -> Tree? {
  match schema {
    :text("optional") | :list([:text("maybe"), _]) => :text(absent)
    :text(rule) => :text(try rule.strip_prefix("default "))
    :object(fields) => {
      var object = json.from_members([])
      for at, name in fields.names { _ = object.put(name, try default_of(fields.values[at])) }
      object
    }
    :list([:text("map"), _]) => map_of(json.from_members([]))
    else => :list([])
  }
}

// Returns what a saved document holds, with defaults for what it leaves out, or none if it's
// invalid.
pub fn read(schema: Tree, saved: Tree) -> Tree? {
  match (schema, saved) {
    (:text(_), _) => :text(saved.json())
    (:list([:text("maybe"), _]), :null) => :text("null")
    (:list([:text("maybe"), inner]), _) => read(inner, saved)
    (:list([item]), :list(items)) => {
      var list = List<Tree>()
      for each_item in items { list.push(try read(item, each_item)) }
      :list(list)
    }
    (_, :object(members)) if entry_of(schema) is some(entry) => {
      var entries = json.from_members([])
      for at, key in members.names { _ = entries.put(key, try read(entry, members.values[at])) }
      map_of(entries)
    }
    (:object(fields), :object(members)) => {
      if members.names.any(name => not fields.names.has(name)) { return none }
      var object = json.from_members([])
      for at, name in fields.names {
        field = fields.values[at]
        value = if saved.get(name) is some(member) {
          read(field, member)
        } else {
          default_of(field)
        }

        _ = object.put(name, try value)
      }

      object
    }
    else => none
  }
}

// Returns the schema after the step, or none if the step should be refused.
pub fn next_schema(schema: Tree, step: Step, version_field: Str) -> Tree? {
  var next = schema
  is_done = match step {
    :add(path, shape) =>
      default_of(schema_of(shape)) is not none and put(edit next, path, schema_of(shape))
    :change_default(path, value) => visit(edit next, split(path), (edit rule) => {
      before = replace(edit rule, :text("default {value.json()}"))
      before is :text(text) and text.starts_with("default ")
    })
    :move(path, to) => may_move(schema, split(path), split(to)) and run(edit next, step, schema)
    :unwrap(path, name) => {
      leaves_a_hole =
        last(path) is not :name(_) and has_section_at(schema, split(path) + [:name(name)])
      not leaves_a_hole and run(edit next, step, schema)
    }
    else => run(edit next, step, schema)
  }

  if not is_done or next.get(version_field) is not none { return none }
  if [`["optional"]`, `["map",{"*":"optional"}]`].any(hole => next.json().contains(hole)) {
    none
  } else {
    next
  }
}

// A field enters no section, and only leaves one if it could be added.
fn may_move(schema: Tree, from: [Part], to: [Part]) -> Bool {
  (before, after) = (sections_around(schema, from), sections_around(schema, to))
  after.all(section => before.has(section))
    and (before == after or as_added(schema, from) is not none)
}

fn sections_around(schema: Tree, path: [Part]) -> List<List<Part>> {
  List
    .filled_by(path.size, size => copy path[..size])
    .filter(outer => has_section_at(schema, outer))
}

fn has_section_at(schema: Tree, path: [Part]) -> Bool {
  schema_at(schema, path) is some(field) and is_section(field)
}

fn as_added(schema: Tree, path: [Part]) -> Tree? { default_of(try schema_at(schema, path)) }

fn schema_at(take schema: Tree, path: [Part]) -> Tree? {
  var found: Tree? = none
  _ = visit(edit schema, path, (edit field) => {
    found = replace(edit field, :null)
    true
  })

  found
}

// Runs a step on a document that has this schema, and returns false if it can't.
pub fn run(edit tree: Tree, step: Step, schema: Tree) -> Bool {
  match step {
    :add(path, shape) => put(edit tree, path, default_of(schema_of(shape)) else return false)
    :drop(path) => visit_object(
      edit tree,
      parent(path),
      (edit object) => remove(edit object, last(path)) is not none,
    )
    :rename(path, name) => move(edit tree, split(path), parent(path) + [:name(name)], none)
    :move(path, to) => move(edit tree, split(path), split(to), as_added(schema, split(path)))
    :wrap(path, name) => visit(edit tree, split(path), (edit value) => {
      value = json.from_members([(name, value)])
      true
    })
    :unwrap(path, name) => visit(edit tree, split(path), (edit value) => {
      if not (value is :object(fields) and fields.names == [name]) { return false }
      value = value.remove(name) else return false
      true
    })
    :change_default(_, _) => true
  }
}

fn put(edit tree: Tree, path: Str, value: Tree) -> Bool {
  visit_object(edit tree, parent(path), (edit object) => put_new(edit object, last(path), value))
}

fn put_new(edit object: Tree, part: Part, value: Tree) -> Bool {
  part is :name(name) and object.get(name) is none and object.put(name, value)
}

fn remove(edit object: Tree, part: Part) -> Tree? {
  if part is :name(name) { object.remove(name) } else { none }
}

// `added` is what arrives if the field's section isn't there.
fn move(edit tree: Tree, from: [Part], to: [Part], added: Tree?) -> Bool {
  var shared = 0
  while shared < min(from.size, to.size) - 1 and from[shared] == to[shared] { shared += 1 }
  if from == to or (from[shared..] + to[shared..]).any(part => part is not :name(_)) {
    return false
  }

  visit_object(edit tree, from[..shared], (edit top) => {
    var moved = added
    is_found = visit_object(edit top, from[shared..from.size - 1], (edit object) => {
      moved = remove(edit object, from[from.size - 1])
      true
    })

    if not is_found { return false }
    value = moved else return false
    visit_object(
      edit top,
      to[shared..to.size - 1],
      (edit object) => put_new(edit object, to[to.size - 1], value),
    )
  })
}

fn visit_object(edit tree: Tree, path: [Part], change: fn(edit Tree) -> Bool) -> Bool {
  visit(edit tree, path + [:inside], change)
}

// Calls `change` on each value that the path reaches.
fn visit(edit tree: Tree, path: [Part], change: fn(edit Tree) -> Bool) -> Bool {
  [first, ..] = path else return change(edit tree)
  if tree.as_text() == absent or tree.as_text() == "null" { return true }
  if is_section(tree) and edit tree is :list(parts) { return visit(edit parts[1], path, change) }
  if first is :inside { return change(edit tree) }
  if (first is :entries) != (tree is :list([:text("map"), _])) { return false }
  if tree is :list([:text("map"), :object(before)]) {
    var entries = json.from_members([])
    for at, key in before.names {
      var entry = before.values[at]
      if not (visit(edit entry, path[1..], change) and entries.put(key, entry)) { return false }
    }

    tree = map_of(entries)
    return true
  }

  :name(name) = first else {
    :list(items) = edit tree else return false
    for edit item in items {
      if not visit(edit item, path[1..], change) { return false }
    }

    return true
  }

  var child = tree.remove(name) else return false
  visit(edit child, path[1..], change) and tree.put(name, child)
}

// The path has to be well formed.
fn split(path: Str) -> List<Part> {
  var parts: List<Part> = [:name("")], is_escaped = false
  for c in path.chars {
    if c == '*' and parts.last() == :items {
      parts[parts.size - 1] = :entries
    } else if is_escaped or c is not ('\\' | '.' | '[' | ']') {
      if edit parts[parts.size - 1] is :name(name) { name.push_char(c) }
    } else if c == '.' {
      parts.push(:name(""))
    } else if c == '[' {
      parts.push(:items)
    }

    is_escaped = c == '\\' and not is_escaped
  }

  parts
}

// Writes a name as a path has it.
pub fn escaped(name: Str) -> Text {
  name.chars.map(c => if c is '\\' | '.' | '[' | ']' { "\\{c}" } else { "{c}" }).join("")
}

fn parent(path: Str) -> List<Part> {
  parts = split(path)
  parts[..parts.size - 1]
}

fn last(path: Str) -> Part { split(path).last() else panic("a split has a part") }

// Returns the document with the fields that its short form leaves out marked as absent.
pub fn shortened(schema: Tree, document: Tree) -> Tree {
  shape = inner_of(schema)
  match (shape, document) {
    (_, :text(_)) => document
    (:list([item]), :list(items)) => :list(items.map(each_item => shortened(item, each_item)))
    (_, :list([_, :object(entries)])) if entry_of(shape) is some(entry) => {
      map_of(json.from_members(List.filled_by(entries.names.size, at => {
        (entries.names[at][..], shortened(entry, entries.values[at]))
      })))
    }
    (:object(fields), _) => json.from_members(List.filled_by(fields.names.size, at => {
      (name, field) = (fields.names[at][..], fields.values[at])
      value = shortened(field, document.get(name) else panic("a document has every field"))
      (name, if is_left_out(field, written_value(value)) { Tree.text(absent) } else { value })
    }))
    else => panic("a document fits its schema")
  }
}

fn is_left_out(field: Tree, text: Str) -> Bool {
  if field is :text(rule) { return rule == "default {text}" }
  not is_section(field) and (text == "[]" or text == "\{}")
}

// Writes a document as the package should: version first, names sorted, and absent values left out.
pub fn written(document: Tree, version_field: Str, version: Int) -> Text {
  braced(["{json.quote(version_field)}:{version}"] + written_members(document))
}

fn written_members(object: Tree) -> List<Text> {
  :object(fields) = object else panic("only an object has members")
  fields.names.sorted().filter_map(name => {
    value = try object.get(name)
    if value.as_text() == absent { none } else { "{json.quote(name)}:{written_value(value)}" }
  })
}

fn written_value(tree: Tree) -> Text {
  match tree {
    :text(value) => value
    :list([:text("map"), :object(entries)]) => braced(List.filled_by(entries.names.size, at => {
      "{json.quote(entries.names[at])}:{written_value(entries.values[at])}"
    }))
    :list(items) => "[{items.map(written_value).join(",")}]"
    else => braced(written_members(tree))
  }
}

fn braced(members: [Text]) -> Text { "\{{members.join(",")}}" }
