// What a declared shape means: the schema that it stands for, and whether it's valid.
import ./edit_meaning { inserted }
import ../core/declarations { Shape }
import ../core/nodes { Field, Node }

// The schema that a shape declares, before it's numbered.
pub spec fn node_of(shape: Shape) -> Node {
  match shape {
    :required => :value(none, :required)
    :optional => :value(none, :optional)
    :default(value) => :value(none, :default(Frozen.of(value.json()), Frozen.of(value.json()), []))
    :list(item) => :list(none, node_of(item))
    :map(entry) => :map(none, node_of(entry))
    :maybe(inner) => :section(:added, node_of(inner))
    :object(members) => {
      :object(none, by_name(members.map(member => Field {
        name: member.0,
        node: node_of(member.1),
      })))
    }
  }
}

pub spec fn by_name(fields: [Field]) -> [Field] {
  claim result.size <= fields.size

  last = fields.last() else return []
  inserted(by_name(fields[..fields.size - 1]), last.name, last.node)
}

// Whether an object's names are all different and none is empty, no item or entry is optional, and
// each section is an object, a list or a map.
pub spec fn is_valid_shape(shape: Shape) -> Bool {
  match shape {
    :required | :optional | :default(_) => true
    :list(item) | :map(item) => item is not :optional and is_valid_shape(item)
    :maybe(inner) => inner is :object(_) | :list(_) | :map(_) and is_valid_shape(inner)
    :object(members) => every i, member in members {
      member.0.size > 0
        and is_valid_shape(member.1)
        and every j in 0..i { members[j].0 != member.0 }
    }
  }
}

// Whether a document has to supply a value for this node, or for one inside it.
pub spec fn is_required(node: Node) -> Bool {
  if node is :object(_, fields) {
    any field in fields { is_required(field.node) }
  } else {
    node is :value(_, :required)
  }
}
