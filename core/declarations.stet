// What an author declares, and why a declaration can be refused.
import json { Json }

// A format's first schema, and the steps that led to each later version.
pub data History is Json {
  fields: List<(Text, Shape)>,
  releases: List<Release>,
  first_version: Int = 1,

  // The top-level member that holds a document's version. It isn't one of the fields.
  version_field: Text = "version",
}

// Versions have to rise, and may skip numbers.
pub data Release is Json { version: Int, steps: List<Step> }

// What a field holds. The first three hold any JSON value, which steps carry along unopened.
pub type Shape =
  | required
  | optional            // A document may leave it out, and then it stays out.
  | default(json.Tree)  // A document may leave it out, and then it gets this value.
  | object(List<(Text, Shape)>)
  | list(Shape)
  | map(Shape)    // An object with any keys, whose entries all have this shape.
  | maybe(Shape)  // A section: an object, a list or a map that may be absent or null.

pub Shape is Json

Shape is Shown {
  fn text(self) -> Text {
    match self {
      :required => "required"
      :optional => "optional"
      :default(value) => "default {value.json()}"
      :object(fields) => "\{{fields.map(((name, shape)) => "{name}: {shape}").join(", ")}}"
      :list(item) => "[{item}]"
      :map(entry) => "map {entry}"
      :maybe(inner) => "maybe {inner}"
    }
  }
}

// One change to a document. A path names a field, as in "window.width", and goes through every item
// of a list with [], as in "layers[].name", or every entry of a map with [*]. A name is a single
// field's name, with no escapes.
pub type Step =
  | add(path: Text, shape: Shape)  // Older documents get it as if they had left it out.
  | drop(path: Text)
  | rename(path: Text, name: Text)
  | move(path: Text, to: Text)
  | wrap(path: Text, name: Text)                  // Replaces x with { name: x }.
  | unwrap(path: Text, name: Text)                // Replaces { name: x } with x.
  | change_default(path: Text, value: json.Tree)  // Older documents keep the old default.

pub Step is Json

Step is Shown {
  fn text(self) -> Text {
    match self {
      :add(path, shape) => "add {path}: {shape}"
      :drop(path) => "drop {path}"
      :rename(path, name) => "rename {path} to {name}"
      :move(path, to) => "move {path} to {to}"
      :wrap(path, name) => "wrap {path} as its field {name}"
      :unwrap(path, name) => "unwrap {path} to its field {name}"
      :change_default(path, value) => "change the default of {path} to {value.json()}"
    }
  }
}

// Why a history was refused. `step_index` counts from 0 within the version's steps, and is none if
// the fault is in the first schema or in a version's number.
pub data Refusal { version: Int, step_index: Int?, reason: Reason }

Refusal is Shown {
  fn text(self) -> Text {
    step = if @step_index is some(index) { ", step {index + 1}" } else { "" }
    "version {@version}{step}: {@reason}"
  }
}

pub type Reason =
  | bad_path(Text)
  | empty_name
  | missing(Text)
  | already_exists(Text)
  | not_an_object
  | not_a_list
  | no_default
  | not_the_only_field(Text)
  | optional_item
  | into_itself
  | across_a_list
  | out_of_order
  | not_a_map
  | names_a_key(Text)
  | optional_entry
  | across_a_map
  | bad_section
  | unwraps_a_section
  | unwraps_to_a_section
  | into_a_section
  | required_leaves_a_section

Reason is Shown {
  fn text(self) -> Text {
    match self {
      :bad_path(path) => "{json.quote(path)} isn't the path of a field"
      :empty_name => "a field's name can't be empty"
      :missing(name) => "there is no field named {json.quote(name)} there"
      :already_exists(name) => "there is already a field named {json.quote(name)}"
      :not_an_object => "a field can only be put in an object"
      :not_a_list => "[] follows something that isn't a list"
      :no_default => "the field needs a default"
      :not_the_only_field(name) => "the fields beside {json.quote(name)} would be lost"
      :optional_item => "a list's items can't be optional"
      :into_itself => "a field can't move onto or into itself"
      :across_a_list => "a field can't move into or out of a list's items"
      :out_of_order => "each version has to be higher than the one before it"
      :not_a_map => "[*] follows something that isn't a map"
      :names_a_key(key) => "a step can't name one key of a map, such as {json.quote(key)}"
      :optional_entry => "a map's entries can't be optional"
      :across_a_map => "a field can't move into or out of a map's entries"
      :bad_section => "a section has to be an object, a list or a map"
      :unwraps_a_section => "a section can't be unwrapped, since it may be absent or null"
      :unwraps_to_a_section =>
        "an item or an entry can't be unwrapped to a section, since that could leave a hole"
      :into_a_section => "a field can't move into a section, since that may be absent or null"
      :required_leaves_a_section =>
        "a required value can't move out of a section, since that may be absent or null"
    }
  }
}
