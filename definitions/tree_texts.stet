// The JSON text of a filled tree.
import json
import ./filled_trees { default_of }
import ../core/json_output { Brackets, opening }
import ../core/nodes { Entry, Node }

pub spec fn document_json(tree: Node, version_field: Str, version: Int) -> [u8] {
  opening(version_field, version) + listed(members_of(tree), ",") + "}"
}

pub spec fn json_of(node: Node) -> [u8] {
  match node {
    :json(text) => text
    :value(_, :default(given, _, exits)) => default_of(given, exits)
    :section(:present, inner) => json_of(inner)
    :section(:null, _) => "null"
    :value(_, _) | :section(_, _) => []
    :object(_, _) => "\{" + listed(members_of(node), "") + "}"
    :list(_, _) => "[]"
    :items(items) => "[" + listed(items.map(item => some(json_of(item))), "") + "]"
    :map(_, _) => "\{}"
    :entries(entries) => "\{" + listed(entries.map(entry => entry_json(entry)), "") + "}"
  }
}

pub spec fn entry_json(entry: Entry) -> [u8]? { entry.key + ":" + json_of(entry.node) }

pub spec fn members_of(node: Node) -> [[u8]?] {
  :object(_, fields) = node else return []
  fields.map(field => member_json(field.name, field.node))
}

// None for a field that stays out.
pub spec fn member_json(name: Text, node: Node) -> [u8]? {
  if node is :value(_, :optional) | :section(:absent | :added | :as_read(_), _) {
    none
  } else {
    json.quoted(name) + ":" + json_of(node)
  }
}

// The parts that are there, each after a separator.
pub spec fn listed(parts: [[u8]?], first_separator: [u8]) -> [u8] {
  if parts.is_empty() { return [] }
  earlier = parts[..parts.size - 1]
  last = parts[parts.size - 1] else return listed(earlier, first_separator)
  listed(earlier, first_separator) + separator_after(earlier, first_separator) + last
}

pub spec fn separator_after(parts: [[u8]?], first_separator: [u8]) -> [u8] {
  if any part in parts { part is not none } { "," } else { first_separator }
}

// The text of a list or a map, up to where the part at `index` begins.
pub spec fn text_before(brackets: Brackets, parts: [[u8]?], index: Int) -> [u8] {
  require 0 <= index <= parts.size

  brackets.left + listed(parts[..index], "") + if 0 < index < parts.size { "," } else { "" }
}
