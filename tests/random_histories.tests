// Makes random histories and documents. There are few names, so that steps often collide.
import json { Tree }
import migrations { History, Release, Shape, Step }
import random { Rng }
import ./model

// A history whose versions are 1, 2, 3 and so on, with the model's schema for each.
pub data Example { history: History, schemas: List<Tree> }

pub fn example(edit rng: Rng, releases: Size) -> Example {
  var history = History { fields: random_fields(edit rng, 3), releases: [] }
  var schema = model.schema_of(:object(history.fields))
  var schemas: List<Tree> = [schema]
  for index in 0..releases {
    var steps = List<Step>()
    for _ in 0..rng.below(8) {
      step = random_step(edit rng, schema)
      schema = model.next_schema(schema, step) else continue
      steps.push(step)
    }

    history.releases.push(Release { version: index + 2, steps })
    schemas.push(schema)
  }

  Example { history, schemas }
}

pub fn Example.steps_since(self, version: Int) -> List<Step> {
  @history.releases[version - 1..].flat_map(release => release.steps)
}

// The step may not fit the schema.
pub fn random_step(edit rng: Rng, schema: Tree) -> Step {
  path = random_path(edit rng, schema)
  name = random_name(edit rng)
  place = if rng.below(3) == 0 { name } else { "{random_path(edit rng, schema)}.{name}" }
  match rng.below(12) {
    0 | 1 => :add(place, random_shape(edit rng, 2))
    2 => :drop(path)
    3 | 4 => :rename(path, name)
    5 | 6 | 7 => :move(path, place)
    8 => :wrap(path, name)
    9 | 10 => {
      (outer, inner) = path.cut_last('.')
      :unwrap(outer, inner else name)
    }
    else => :change_default(path, random_value(edit rng))
  }
}

fn random_name(edit rng: Rng) -> Text { ["a", "b", "c", "tmp"][rng.below(4)] }

fn random_value(edit rng: Rng) -> Tree { json.from_int(rng.below(1_000_000)) }

fn random_path(edit rng: Rng, schema: Tree) -> Text {
  paths = paths_in(schema, "")
  if paths.is_empty() or rng.below(10) == 0 { return random_name(edit rng) }
  paths[rng.below(paths.size)]
}

fn paths_in(schema: Tree, path: Str) -> List<Text> {
  var paths: List<Text> = if path.is_empty() { [] } else { [path] }
  if schema is :list([item]) { paths.append(paths_in(item, "{path}[]")) }
  if schema is :object(fields) {
    for at, name in fields.names {
      paths.append(
        paths_in(fields.values[at], if path.is_empty() { name } else { "{path}.{name}" })
      )
    }
  }

  paths
}

fn random_shape(edit rng: Rng, depth: Int) -> Shape {
  match rng.below(if depth == 0 { 4 } else { 8 }) {
    0 => :required
    1 => :optional
    2 | 3 => :default(random_value(edit rng))
    4 | 5 => :object(random_fields(edit rng, depth - 1))
    else => {
      item = random_shape(edit rng, depth - 1)
      :list(if item is :optional { :required } else { item })
    }
  }
}

fn random_fields(edit rng: Rng, depth: Int) -> List<(Text, Shape)> {
  var fields = List<(Text, Shape)>()
  for name in ["c", "a", "b"] {
    if rng.below(3) > 0 { fields.push((name, random_shape(edit rng, depth))) }
  }

  fields
}

// Returns a document that may leave fields out, and the same with what those are taken to hold.
pub fn random_document(edit rng: Rng, schema: Tree) -> (Tree, Tree) {
  if schema is :list([item]) {
    items = List.filled_by(rng.below(3), _ => random_document(edit rng, item))
    return (:list(items.map(pair => pair.0)), :list(items.map(pair => pair.1)))
  }

  :object(fields) = schema else {
    value = random_value(edit rng)
    return (value, value)
  }

  var saved = json.from_members([]), meant = json.from_members([])
  for at, name in fields.names {
    if rng.below(4) == 0 and model.default_of(fields.values[at]) is some(default) {
      _ = meant.put(name, default)
      continue
    }

    (saved_value, meant_value) = random_document(edit rng, fields.values[at])
    _ = saved.put(name, saved_value)
    _ = meant.put(name, meant_value)
  }

  (saved, meant)
}
