// What it means to number a schema.
import ../core/nodes { Field, Node }

// Whether the two differ only in their numbers, except that `schema` gives a document the defaults
// that are current in `node`.
pub spec fn has_current_defaults(schema: Node, node: Node) -> Bool {
  match (schema, node) {
    (:value(_, rule), :value(_, :default(_, current, _))) => rule == :default(current, current, [])
    (:value(_, rule), :value(_, same_rule)) => rule == same_rule
    (:object(_, fields), :object(_, same_fields)) => {
      fields.size == same_fields.size and every i, field in fields {
        field.name == same_fields[i].name and has_current_defaults(field.node, same_fields[i].node)
      }
    }
    (:list(_, item), :list(_, same_item)) => has_current_defaults(item, same_item)
    (:map(_, entry), :map(_, same_entry)) => has_current_defaults(entry, same_entry)
    (:section(_, inner), :section(_, same_inner)) => has_current_defaults(inner, same_inner)
    else => false
  }
}

// Whether the nodes count up from `first`, each object or section before what it holds. No
// default has an exit, which would be by an older number.
pub spec fn is_numbered(schema: Node, first: Int) -> Bool {
  match schema {
    :value(some(origin), rule) => origin == first and rule is not :default(_, _, [_, ..])
    :object(some(origin), fields) => {
      origin == first
        and every i, field in fields { is_numbered(field.node, field_number(fields, i, first)) }
    }
    :list(some(origin), item) | :map(some(origin), item) => origin == first and is_numbered(item, 0)
    :section(:as_read(origin), inner) => origin == first and is_numbered(inner, first + 1)
    else => false
  }
}

// The number of a field, in an object whose own is `first`.
pub spec fn field_number(fields: [Field], index: Int, first: Int) -> Int {
  require 0 <= index <= fields.size

  first + 1 + fields[..index].sum(earlier => node_count(earlier.node))
}

// A list or a map counts as one, since its item or entry is numbered by itself.
pub spec fn node_count(node: Node) -> Int {
  claim result >= 1

  match node {
    :object(_, fields) => 1 + fields.sum(field => node_count(field.node))
    :section(_, inner) => 1 + node_count(inner)
    else => 1
  }
}

pub spec fn without_origins(node: Node) -> Node {
  match node {
    :object(_, fields) => :object(none, fields.map(field => Field {
      name: field.name,
      node: without_origins(field.node),
    }))
    :list(some(origin), item) => :list(origin, without_origins(item))
    :map(some(origin), entry) => :map(origin, without_origins(entry))
    :section(presence, inner) => :section(presence, without_origins(inner))
    else => node
  }
}
