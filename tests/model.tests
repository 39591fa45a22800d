// A plain version of the steps, on JSON trees, which calls nothing of the package's.
//
// A schema is a sample document. Each of its lists has one item, and each value is "required",
// "optional" or "default " and the default. Names hold no special characters.
import json { Tree }
import migrations { Shape, Step }

// Stands in a document for an optional value that was left out.
pub const absent = "absent"

pub fn schema_of(shape: Shape) -> Tree {
  match shape {
    :required => :text("required")
    :optional => :text("optional")
    :default(value) => :text("default {value.json()}")
    :object(fields) =>
      json.from_members(fields.map(((name, inner)) => (name[..], schema_of(inner))))
    :list(item) => :list([schema_of(item)])
  }
}

// What a document that leaves this field out is taken to hold, or none if it can't leave it out.
pub fn default_of(schema: Tree) -> Tree? {
  match schema {
    :text("optional") => :text(absent)
    :text(rule) => Tree.read_json(try rule.strip_prefix("default "))
    :object(fields) => {
      var object = json.from_members([])
      for at, name in fields.names { _ = object.put(name, try default_of(fields.values[at])) }
      object
    }
    else => :list([])
  }
}

// Returns the schema after the step, or none if the step should be refused.
pub fn next_schema(schema: Tree, step: Step) -> Tree? {
  var next = schema
  is_done = match step {
    :add(path, shape) =>
      default_of(schema_of(shape)) is not none and put(edit next, path, schema_of(shape))
    :change_default(path, value) => visit(edit next, split(path), (edit rule) => {
      before = replace(edit rule, :text("default {value.json()}"))
      before is :text(text) and text.starts_with("default ")
    })
    else => run(edit next, step)
  }

  if is_done and not next.json().contains(`["optional"]`) { next } else { none }
}

// Runs a step on a document, and returns false if it can't.
pub fn run(edit tree: Tree, step: Step) -> Bool {
  match step {
    :add(path, shape) => put(edit tree, path, default_of(schema_of(shape)) else return false)
    :drop(path) =>
      visit(edit tree, parent(path), (edit object) => object.remove(last_name(path)) is not none)
    :rename(path, name) => move(edit tree, split(path), parent(path) + [name])
    :move(path, to) => move(edit tree, split(path), split(to))
    :wrap(path, name) => visit(edit tree, split(path), (edit value) => {
      value = json.from_members([(name, value)])
      true
    })
    :unwrap(path, name) => visit(edit tree, split(path), (edit value) => {
      if not (value is :object(fields) and fields.names == [name]) { return false }
      value = value.remove(name) else return false
      true
    })
    :change_default(_, _) => true
  }
}

fn put(edit tree: Tree, path: Str, value: Tree) -> Bool {
  visit(edit tree, parent(path), (edit object) => put_new(edit object, last_name(path), value))
}

fn put_new(edit object: Tree, name: Str, value: Tree) -> Bool {
  name != "[]" and object.get(name) is none and object.put(name, value)
}

fn move(edit tree: Tree, from: [Text], to: [Text]) -> Bool {
  var shared = 0
  while shared < min(from.size, to.size) - 1 and from[shared] == to[shared] { shared += 1 }
  if from == to or from[shared..].has("[]") or to[shared..].has("[]") { return false }

  visit(edit tree, from[..shared], (edit top) => {
    var moved: Tree? = none
    _ = visit(edit top, from[shared..from.size - 1], (edit object) => {
      moved = object.remove(from[from.size - 1])
      true
    })

    value = moved else return false
    visit(
      edit top,
      to[shared..to.size - 1],
      (edit object) => put_new(edit object, to[to.size - 1], value),
    )
  })
}

// Calls `change` on each value that the path reaches.
fn visit(edit tree: Tree, path: [Text], change: fn(edit Tree) -> Bool) -> Bool {
  [first, ..] = path else return change(edit tree)
  if first == "[]" {
    :list(items) = edit tree else return false
    for edit item in items {
      if not visit(edit item, path[1..], change) { return false }
    }

    return true
  }

  var child = tree.remove(first) else return false
  visit(edit child, path[1..], change) and tree.put(first, child)
}

fn split(path: Str) -> List<Text> { path.replace("[]", ".[]").split('.').map(part => Text(part)) }

fn parent(path: Str) -> List<Text> {
  parts = split(path)
  parts[..parts.size - 1]
}

fn last_name(path: Str) -> Text { split(path).last() else panic("a split has a part") }

// Writes a document as the package should: version first, names sorted, and absent values left out.
pub fn written(document: Tree, version: Int) -> Text {
  var tree = without_absent(document)
  tree.sort()
  members = tree.json()[1..]
  `{"version":` + "{version}" + (if members == "}" { "" } else { "," }) + members
}

fn without_absent(tree: Tree) -> Tree {
  match tree {
    :list(items) => :list(items.map(without_absent))
    :object(fields) => {
      var object = json.from_members([])
      for at, name in fields.names {
        if fields.values[at].as_text() != absent {
          _ = object.put(name, without_absent(fields.values[at]))
        }
      }

      object
    }
    else => tree
  }
}
