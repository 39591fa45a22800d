// Makes random histories and documents. There are few names, so that steps often collide.
import json { Tree }
import migrations { History, Release, Shape, Step }
import random { Rng }
import ./model

// A history, with the number and the model's schema of each of its versions, and the names that its
// fields can have.
pub data Example { history: History, versions: List<Int>, schemas: List<Tree>, names: List<Text> }

// Names that a path or JSON has to escape, that sort oddly, or that the planner uses itself.
const odd_names: List<Text> = [
  "a.b",
  ".",
  "[]",
  "a[]",
  "a[*]",
  "*",
  "]",
  `\`,
  `a\.`,
  `"`,
  "\n",
  " ",
  "é",
  "😀",
  "A",
  "ab",
  "tmp_",
  "old",
]

// Values that a careless reader would round, reorder, or take for a part of the schema.
const odd_values: List<Text> = [
  "null",
  "true",
  "-0",
  "1.10",
  "1E+400",
  "123456789012345678901234567890",
  `""`,
  `"absent"`,
  `"\"é\\\n\u0000"`,
  "[]",
  "\{}",
  `[null,["optional"]]`,
  `{"c":1,"a":{"b":[],"a":2},"":3}`,
]

pub fn example(edit rng: Rng, releases: Size) -> Example {
  names = random_names(edit rng)

  // Often it's a name that a step or the planner would like to use.
  version_field = one_of(edit rng, ["version", "", "tmp", "tmp", "tmp_", names[0]])
  var fields = random_fields(edit rng, names, 3).filter(((name, _)) => name != version_field)
  if rng.below(3) == 0 { fields.push(("nest", nested_sections(edit rng, names, 3))) }
  first_version = [1, 0, -7, Int.min_value() + 1, Int.max_value() - 1000][rng.below(5)]
  var history = History { fields, releases: [], first_version, version_field }
  var schema = model.schema_of(:object(fields)), version = first_version
  var schemas: List<Tree> = [schema], versions: List<Int> = [version]
  for _ in 0..releases {
    var steps = List<Step>()
    for _ in 0..rng.below(8) {
      step = random_step(edit rng, names, schema)
      schema = model.next_schema(schema, step, version_field) else continue
      steps.push(step)
    }

    version += 1 + rng.below(3)
    history.releases.push(Release { version, steps })
    schemas.push(schema)
    versions.push(version)
  }

  Example { history, versions, schemas, names }
}

// Here and below, `index` is a version's position in `versions`.
pub fn Example.steps_since(self, index: Int) -> List<Step> {
  @history.releases[index..].flat_map(release => release.steps)
}

pub fn Example.latest_version(self) -> Int { @versions[@versions.size - 1] }

// Returns the text of a document, with the version put anywhere among its members.
pub fn Example.saved(self, edit rng: Rng, document: Tree, version: Int) -> Text {
  :object(fields) = document else panic("a document is an object")
  var members = List.filled_by(fields.names.size, at => (fields.names[at][..], fields.values[at]))
  members.insert(rng.below(members.size + 1), (@history.version_field, json.from_int(version)))
  text = json.from_members(members).json()
  if rng.below(4) == 0 { json.pretty(text) } else { text }
}

// Returns what the model makes of a document with these steps, or none if it's invalid.
pub fn Example.upgraded(self, index: Int, document: Tree, steps: [Step]) -> Text? {
  model.written(try @after(index, document, steps), @history.version_field, @latest_version())
}

pub fn Example.short_form(self, index: Int, document: Tree) -> Text? {
  tree = try @after(index, document, @steps_since(index))
  short = model.shortened(@schemas[@schemas.size - 1], tree)
  model.written(short, @history.version_field, @latest_version())
}

fn Example.after(self, index: Int, document: Tree, steps: [Step]) -> Tree? {
  var tree = try model.read(@schemas[index], document), schema = @schemas[index]
  for step in steps {
    if not model.run(edit tree, step, schema) { panic("the model can't {step}") }
    schema = model.next_schema(schema, step, @history.version_field)
      else panic("the model refuses to {step}")
  }

  tree
}

// The step may not fit the schema.
pub fn random_step(edit rng: Rng, names: [Text], schema: Tree) -> Step {
  (path, parent, own_name) = random_path(edit rng, names, schema)
  name = one_of(edit rng, names)
  holder = if rng.below(3) == 0 { "" } else { random_path(edit rng, names, schema).0 }
  place = joined(holder, name)
  match rng.below(12) {
    0 | 1 => :add(place, random_shape(edit rng, names, 2))
    2 => :drop(path)
    3 | 4 => :rename(path, name)
    5 | 6 | 7 => :move(path, place)
    8 => :wrap(path, name)
    9 | 10 => if parent.is_empty() { :unwrap(path, name) } else { :unwrap(parent, own_name) }
    else => :change_default(path, random_tree(edit rng))
  }
}

fn one_of(edit rng: Rng, texts: [Text]) -> Text { texts[rng.below(texts.size)] }

// Returns four different names. The last is the planner's first choice of a spare one.
fn random_names(edit rng: Rng) -> List<Text> {
  var odd = copy odd_names
  rng.shuffle(edit odd)
  plain: List<Text> = ["c", "a", "b"]
  List.filled_by(3, at => if rng.below(2) == 0 { plain[at] } else { odd[at] }) + ["tmp"]
}

// Most values are different from all others, so that one in the wrong place shows.
fn random_tree(edit rng: Rng) -> Tree {
  number = json.from_int(rng.below(1_000_000))
  odd = Tree.read_json(one_of(edit rng, odd_values)) else panic("each value is JSON")
  match rng.below(4) {
    0 => odd
    1 => json.from_members([("b", number), ("a", odd)])
    else => number
  }
}

// A path. If it ends with the name of an inner field, its parent's path and that name follow.
pub type Target = (Text, Text, Text)

fn random_path(edit rng: Rng, names: [Text], schema: Tree) -> Target {
  paths = paths_in(schema, "")
  if paths.is_empty() or rng.below(10) == 0 { return (joined("", one_of(edit rng, names)), "", "") }
  paths[rng.below(paths.size)]
}

pub fn paths_in(schema: Tree, path: Str) -> List<Target> {
  if model.is_section(schema) { return paths_in(model.inner_of(schema), path) }
  var paths = List<Target>()
  if schema is :list([item]) {
    paths.push(("{path}[]", "", ""))
    paths.append(paths_in(item, "{path}[]"))
  }

  if model.entry_of(schema) is some(entry) {
    paths.push(("{path}[*]", "", ""))
    paths.append(paths_in(entry, "{path}[*]"))
  }

  if schema is :object(fields) {
    for at, name in fields.names {
      paths.push((joined(path, name), path, name))
      paths.append(paths_in(fields.values[at], joined(path, name)))
    }
  }

  paths
}

pub fn joined(path: Str, name: Str) -> Text {
  if path.is_empty() { model.escaped(name) } else { "{path}.{model.escaped(name)}" }
}

fn random_shape(edit rng: Rng, names: [Text], depth: Int) -> Shape {
  shape: Shape = match rng.below(if depth == 0 { 4 } else { 9 }) {
    0 => :required
    1 => :optional
    2 | 3 => :default(random_tree(edit rng))
    4 | 5 => :object(random_fields(edit rng, names, depth - 1))
    6 | 7 => :list(random_item(edit rng, names, depth - 1))
    else => :map(random_item(edit rng, names, depth - 1))
  }

  if shape is :object(_) | :list(_) | :map(_) and rng.below(3) == 0 { :maybe(shape) } else { shape }
}

// Sections in sections, with defaults to change and move out. Random shapes seldom have those.
fn nested_sections(edit rng: Rng, names: [Text], depth: Int) -> Shape {
  if depth == 0 { return :default(random_tree(edit rng)) }
  :maybe(:object([
    (names[0], nested_sections(edit rng, names, depth - 1)),
    (names[1], :default(random_tree(edit rng))),
    (names[2], random_shape(edit rng, names, 1)),
  ]))
}

fn random_item(edit rng: Rng, names: [Text], depth: Int) -> Shape {
  item = random_shape(edit rng, names, depth)
  if item is :optional { :required } else { item }
}

fn random_fields(edit rng: Rng, names: [Text], depth: Int) -> List<(Text, Shape)> {
  var fields = List<(Text, Shape)>()
  for name in names[..3] {
    if rng.below(3) > 0 { fields.push((name, random_shape(edit rng, names, depth))) }
  }

  fields
}

// Returns a valid document with no version. It may leave fields out, and has the rest in any order.
// Half of its values are among the `favorites`, if there are any.
pub fn random_document(edit rng: Rng, schema: Tree, favorites: [Tree] = []) -> Tree {
  if model.is_section(schema) {
    return if rng.below(4) == 0 {
      :null
    } else {
      random_document(edit rng, model.inner_of(schema), favorites)
    }
  }

  if schema is :list([item]) {
    return :list(List.filled_by(rng.below(3), _ => random_document(edit rng, item, favorites)))
  }

  if model.entry_of(schema) is some(entry) {
    var keys = ["", "version"] + random_names(edit rng)
    rng.shuffle(edit keys)
    count = rng.below(4)
    return json.from_members(
      keys[..count].map(key => (key[..], random_document(edit rng, entry, favorites)))
    )
  }

  :object(fields) = schema else {
    is_favorite = favorites.size > 0 and rng.below(2) == 0
    return if is_favorite { favorites[rng.below(favorites.size)] } else { random_tree(edit rng) }
  }

  var members = List<(Str, Tree)>()
  for at, name in fields.names {
    if rng.below(4) == 0 and model.default_of(fields.values[at]) is not none { continue }
    members.push((name, random_document(edit rng, fields.values[at], favorites)))
  }

  rng.shuffle(edit members)
  json.from_members(members)
}

// Returns each default in a schema.
pub fn defaults_in(schema: Tree) -> List<Tree> {
  match schema {
    :text(rule) if rule.strip_prefix("default ") is some(text) => [
      Tree.read_json(text) else panic("a default is JSON"),
    ]
    :list(parts) => parts.flat_map(defaults_in)
    :object(fields) => fields.values.flat_map(defaults_in)
    else => []
  }
}

// Makes one change somewhere in an object or a list, which may or may not leave the document valid.
pub fn damage(edit rng: Rng, names: [Text], edit tree: Tree) {
  if edit tree is :list(items) {
    if items.is_empty() or rng.below(4) == 0 { return items.push(random_tree(edit rng)) }
    at = rng.below(items.size)
    return damage(edit rng, names, edit items[at])
  }

  if tree is not :object(_) { return }

  // This removes a member, replaces it, adds one, or goes further in.
  name = one_of(edit rng, names)
  var member = tree.remove(name) else random_tree(edit rng)
  match rng.below(6) {
    0 => return
    1 => member = random_tree(edit rng)
    2 => member = :null
    else => damage(edit rng, names, edit member)
  }

  _ = tree.put(name, member)
}
