// The tree that steps work on.
import ./declarations { Reason, Shape }
import ./json_input
import ../definitions/edit_meaning { is_new }
import ../definitions/schema_numbers {
  has_current_defaults, is_numbered, node_count, without_origins,
}
import ../definitions/shape_meaning { by_name, is_valid_shape, node_of }

// A schema, or a document. A schema has a `value`, a `list` or a `map` wherever a document supplies
// something, and filling it turns those into `json`, `items` and `entries`. Steps run on both in
// the same way.
//
// An object's fields are sorted by name, so their order doesn't depend on the steps that put them
// there.
pub type Node =
  | value(Origin, Rule)
  | object(Origin, List<Field>)
  | list(Origin, Node)
  | map(Origin, Node)
  | section(Presence, Node)
  | json(Text)
  | items(List<Node>)
  | entries(List<Entry>)

pub data Field { name: Text, node: Node }

// A key is JSON text, with its quotes, since no step opens it.
pub data Entry { key: Text, node: Node }

// A node's number in the schema that documents are read by, or none if a later step made it.
// A list's item or a map's entry starts again from 0.
pub type Origin = Int?

// Whether a section is there. A schema leaves that to the document, by the section's number, unless
// a later step added it. One that isn't present still has its fields, with no values, so that steps
// can be checked on them and move them out.
pub type Presence = as_read(Int) | added | absent | null | present

// What it means for a document to leave a value out. The document gets `given`, and `current` is
// for documents of the version that the steps have reached.
pub type Rule = required | optional | default(given: Default, current: Default, exits: List<Exit>)

// JSON text. It's behind a pointer to keep nodes small, since steps spend their time moving them.
pub type Default = Frozen<Text>

// A value moved out of this section after its default had changed. If the section isn't present,
// the document gets that default in place of `given`, or of an earlier exit's.
pub data Exit { section: Presence, default: Default }

pub fn from_shape(shape: Shape) -> Node fails Reason {
  claim succeeds == is_valid_shape(shape)
  claim if succeeds { result == node_of(shape) and is_new(result) }

  match shape {
    :required => :value(none, :required)
    :optional => :value(none, :optional)
    :default(value) => :value(none, :default(Frozen.of(value.json()), Frozen.of(value.json()), []))
    // An item that's left out would shift the ones after it.
    :list(:optional) => fail :optional_item
    :list(item) => :list(none, from_shape(item))
    :map(:optional) => fail :optional_entry
    :map(entry) => :map(none, from_shape(entry))
    :maybe(inner) => {
      if inner is not (:object(_) | :list(_) | :map(_)) { fail :bad_section }
      :section(:added, from_shape(inner))
    }
    :object(members) => {
      var fields = List<Field>()
      spec declared = members.map(member => Field { name: member.0, node: node_of(member.1) })
      for done, (name, member) in members {
        invariant fields == by_name(declared[..done])
        invariant is_valid_shape(:object(members[..done]))
        invariant every field in fields {
          any i in 0..done { members[i].0 == field.name }
        }

        invariant every i in 0..done {
          any field in fields { members[i].0 == field.name }
        }

        if name.is_empty() { fail :empty_name }
        insert_field(edit fields, name, from_shape(member))
      }

      :object(none, fields)
    }
  }
}

// Undoes `from_shape`, so it shows the `given` defaults. After `numbered`, those are the current
// ones. Returns none for a document, or if a default is too large to read.
pub fn Node.shape(self) -> Shape? {
  match self {
    :value(_, :required) => :required
    :value(_, :optional) => :optional
    :value(_, :default(given, _, _)) => :default(try json_input.default_tree(given))
    :object(_, fields) => {
      var members = List<(Text, Shape)>()
      for field in fields { members.push((field.name, try field.node.shape())) }
      :object(members)
    }
    :list(_, item) => :list(try item.shape())
    :map(_, entry) => :map(try entry.shape())
    :section(_, inner) => :maybe(try inner.shape())
    :json(_) | :items(_) | :entries(_) => none
  }
}

pub fn Node.origin(self) -> Origin {
  match self {
    :value(origin, _) | :object(origin, _) | :list(origin, _) | :map(origin, _) => origin
    :section(:as_read(origin), _) => origin
    :section(_, _) | :json(_) | :items(_) | :entries(_) => none
  }
}

// An object's origin only guides the planner. Documents come out the same without it.
pub fn Node.without_object_origins(self) -> Node {
  claim result == without_origins(self)

  match self {
    :object(_, fields) => {
      :object(none, fields.map(field => Field {
        name: field.name,
        node: field.node.without_object_origins(),
      }))
    }
    :list(some(origin), item) => :list(origin, item.without_object_origins())
    :map(some(origin), entry) => :map(origin, entry.without_object_origins())
    :section(presence, inner) => :section(presence, inner.without_object_origins())
    else => self
  }
}

// Returns the schema that reads documents of the version that this one has reached. Its nodes are
// numbered in order, each object or section before what it holds.
pub fn Node.numbered(self) -> Node {
  claim has_current_defaults(result, self) and is_numbered(result, 0)

  var next = 0
  number_from(self, edit next)
}

fn number_from(node: Node, edit next: Int) -> Node {
  claim has_current_defaults(result, node)
  claim is_numbered(result, old next) and next == old next + node_count(result)

  origin = next
  next += 1
  match node {
    :value(_, :default(_, current, _)) => :value(origin, :default(current, current, []))
    :value(_, rule) => :value(origin, copy rule)
    :object(_, fields) => {
      :object(origin, fields.map(field => Field {
        name: field.name,
        node: number_from(field.node, edit next),
      }))
    }
    :list(_, item) => :list(origin, item.numbered())
    :map(_, entry) => :map(origin, entry.numbered())
    :section(_, inner) => :section(:as_read(origin), number_from(inner, edit next))
    :json(_) | :items(_) | :entries(_) => panic("only a schema is numbered")
  }
}

// Whether a default has changed since the value's last exit, or else since it was given.
pub fn has_changed(given: Default, current: Default, exits: [Exit]) -> Bool {
  if exits.last() is some(last) { current != last.default } else { current != given }
}

pub fn insert_field(edit fields: List<Field>, name: Str, take node: Node) fails Reason {
  if fields.any(field => field.name == name) { fail :already_exists(name) }
  at = fields.find_where(field => field.name > name) else fields.size
  fields.insert(at, Field { name, node })
}
