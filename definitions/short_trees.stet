// Which fields the short form leaves out. `schema` is always the latest version's, and `tree` is a
// document that has been upgraded to it.
import ./filled_trees { filled }
import ./history_meaning { as_declared }
import ./schema_weight { weight }
import ./tree_texts { json_of, member_json }
import ../core/nodes { Entry, Field, Node }
import ../core/rows { Row }

// The tree with each field that's left out turned into one that stays out.
pub spec fn shortened(schema: Node, tree: Node) -> Node {
  decreases (weight(schema), 0)

  match (schema, tree) {
    (:object(_, declared), :object(_, fields)) if declared.size == fields.size =>
      :object(none, shortened_fields(declared, fields))
    (:list(_, item), :items(items)) => :items(shortened_items(item, items))
    (:map(_, entry), :entries(entries)) => :entries(shortened_entries(entry, entries))
    (:section(_, shape), :section(presence, inner)) => :section(presence, shortened(shape, inner))
    else => tree
  }
}

spec fn shortened_fields(declared: [Field], fields: [Field]) -> [Field] {
  require declared.size == fields.size
  decreases (declared.sum(field => weight(field.node)), fields.size + 1)
  claim result.size == fields.size
  claim every i, field in fields { result[i] == shortened_field(declared[i].node, field) }

  last = fields.last() else return []
  at = fields.size - 1
  shortened_fields(declared[..at], fields[..at]) + [shortened_field(declared[at].node, last)]
}

spec fn shortened_field(schema: Node, field: Field) -> Field {
  decreases (weight(schema), 1)

  if is_left_out(schema, field.node) {
    Field { name: field.name, node: :value(none, :optional) }
  } else {
    Field { name: field.name, node: shortened(schema, field.node) }
  }
}

spec fn shortened_items(schema: Node, items: [Node]) -> [Node] {
  decreases (weight(schema), items.size)
  claim result.size == items.size
  claim every i, item in items { result[i] == shortened(schema, item) }

  last = items.last() else return []
  shortened_items(schema, items[..items.size - 1]) + [shortened(schema, last)]
}

spec fn shortened_entries(schema: Node, entries: [Entry]) -> [Entry] {
  decreases (weight(schema), entries.size)
  claim result.size == entries.size
  claim every i, entry in entries {
    result[i] == Entry { key: entry.key, node: shortened(schema, entry.node) }
  }

  last = entries.last() else return []
  node = shortened(schema, last.node)
  shortened_entries(schema, entries[..entries.size - 1]) + [Entry { key: last.key, node }]
}

// Whether the short form leaves out a field that's declared as `schema` and holds `tree`.
pub spec fn is_left_out(schema: Node, tree: Node) -> Bool {
  match (schema, tree) {
    (:value(_, :default(_, latest, _)), _) => json_of(tree) == latest
    (:object(_, declared), :object(_, fields)) => {
      declared.size == fields.size
        and every i, field in fields { is_left_out(declared[i].node, field.node) }
    }
    (:list(_, _), _) => tree is :list(_, _) | :items([])
    (:map(_, _), _) => tree is :map(_, _) | :entries([])
    else => is_absent(tree)
  }
}

// Whether it's a field that the ordinary upgrade leaves out too.
pub spec fn is_absent(tree: Node) -> Bool {
  tree is :value(_, :optional) | :section(:absent | :added | :as_read(_), _)
}

// The rest say the same of a part of an outcome and its row, which is what the code writes from.
pub spec fn short_tree(node: Node, row: Row) -> Node {
  shortened(as_declared(node), filled(node, row))
}

pub spec fn goes(node: Node, row: Row) -> Bool { is_left_out(as_declared(node), filled(node, row)) }

pub spec fn short_member(field: Field, row: Row) -> [u8]? {
  if goes(field.node, row) { none } else { member_json(field.name, short_tree(field.node, row)) }
}
