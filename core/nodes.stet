// The tree that steps work on.
import json
import ./declarations { Reason, Shape }

// Reads as deep as the JSON library can, and not just its usual 100 levels.
pub const any_depth = json.Options { max_depth: 10_000 }

// An object's fields are sorted by name, so their order doesn't depend on the steps that put them
// there.
pub type Node = value(Rule) | object(List<Field>) | list(Node)

pub data Field { name: Text, node: Node }

// What it means for a document to leave a value out. A default is JSON text.
pub type Rule = required | optional | default(Text)

pub fn from_shape(shape: Shape) -> Node fails Reason {
  match shape {
    :required => :value(:required)
    :optional => :value(:optional)
    :default(value) => :value(:default(value.json()))
    // An item that's left out would shift the ones after it.
    :list(:optional) => fail :optional_item
    :list(item) => :list(from_shape(item))
    :object(members) => {
      var fields = List<Field>()
      for (name, member) in members {
        if name.is_empty() { fail :empty_name }
        insert_field(edit fields, name, from_shape(member))
      }

      :object(fields)
    }
  }
}

pub fn Node.shape(self) -> Shape {
  match self {
    :value(:required) => :required
    :value(:optional) => :optional
    :value(:default(value)) => :default(default_tree(value))
    :object(fields) => :object(fields.map(field => (field.name, field.node.shape())))
    :list(item) => :list(item.shape())
  }
}

fn default_tree(text: Str) -> json.Tree {
  json.parse_with(text, any_depth).tree() catch _ {
    panic("a default is JSON that was written from a tree, at a depth that can be read")
  }
}

pub fn insert_field(edit fields: List<Field>, name: Str, take node: Node) fails Reason {
  if fields.any(field => field.name == name) { fail :already_exists(name) }
  at = fields.find_where(field => field.name > name) else fields.size
  fields.insert(at, Field { name, node })
}
