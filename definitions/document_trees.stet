// What a document holds and whether it fits a schema, with no rows or numbers in between.
import json
import ./schema_weight { weight }
import ../core/json_input { Member, items_in, members_in, presence_of, text_of }
import ../core/nodes { Entry, Field, Node }

// The schema with the document's value for each field, looked up by name. A field that the document
// leaves out stays as it is, with its default. This only means something if the document fits the
// schema, since `source.at` could otherwise find a name with half a surrogate pair.
pub spec fn document_tree(schema: Node, source: json.Node) -> Node {
  decreases (weight(schema), 0)

  match schema {
    :value(_, _) => if text_of(source) is some(text) { :json(text) } else { schema }
    :object(_, fields) => :object(none, document_fields(fields, source))
    :list(_, item) => :items(document_items(item, list_in(source) else []))
    :map(_, entry) => :entries(document_entries(entry, object_in(source) else []))
    :section(_, inner) => match presence_of(source) {
      :present => :section(:present, document_tree(inner, source))
      else => :section(presence_of(source), left_out(inner))
    }
    :json(_) | :items(_) | :entries(_) => schema
  }
}

// The inside of a section that's absent or null, which has nothing from the document.
pub spec fn left_out(schema: Node) -> Node {
  match schema {
    :object(_, fields) => {
      :object(none, fields.map(field => Field { name: field.name, node: left_out(field.node) }))
    }
    :list(_, _) => :items([])
    :map(_, _) => :entries([])
    :section(_, inner) => :section(:absent, left_out(inner))
    else => schema
  }
}

spec fn document_fields(fields: [Field], source: json.Node) -> [Field] {
  decreases (fields.sum(field => weight(field.node)), fields.size)
  claim result.size == fields.size
  claim every i, field in fields {
    result[i] == Field { name: field.name, node: document_tree(field.node, source.at(field.name)) }
  }

  last = fields.last() else return []
  node = document_tree(last.node, source.at(last.name))
  document_fields(fields[..fields.size - 1], source) + [Field { name: last.name, node }]
}

spec fn document_items(item: Node, items: [json.Node]) -> [Node] {
  decreases (weight(item), items.size)
  claim result.size == items.size
  claim every i in 0..items.size { result[i] == document_tree(item, items[i]) }

  last = items.last() else return []
  document_items(item, items[..items.size - 1]) + [document_tree(item, last)]
}

spec fn document_entries(entry: Node, members: [Member]) -> [Entry] {
  decreases (weight(entry), members.size)
  claim result.size == members.size
  claim every i in 0..members.size {
    result[i] == Entry { key: members[i].key(), node: document_tree(entry, members[i].value) }
  }

  last = members.last() else return []
  node = document_tree(entry, last.value)
  document_entries(entry, members[..members.size - 1]) + [Entry { key: last.key(), node }]
}

// To a proof, this is also none if the call doesn't return.
pub fn list_in(source: json.Node) -> List<json.Node>? {
  items_in(source) catch _ { none }
}

pub fn object_in(source: json.Node) -> List<Member>? {
  members_in(source) catch _ { none }
}

// Whether the document has each required value, and no member but the schema's fields. Only its top
// level can have the one that's named by `version_field`. A name with half a surrogate pair is
// neither.
pub spec fn fits_schema(schema: Node, source: json.Node, version_field: Str?) -> Bool {
  decreases weight(schema)

  match schema {
    :value(_, rule) => rule is not :required or text_of(source) is not none
    :object(_, fields) => {
      members = object_in(source) else return false
      are_all_known = every member in members {
        member.key_with_half is none
          and (member.name == version_field or any field in fields { field.name == member.name })
      }

      are_all_known
        and every field in fields { fits_schema(field.node, source.at(field.name), none) }
    }
    :list(_, item) => {
      items = list_in(source) else return false
      every each_item in items { fits_schema(item, each_item, none) }
    }
    :map(_, entry) => {
      members = object_in(source) else return false
      every member in members { fits_schema(entry, member.value, none) }
    }
    :section(_, inner) => presence_of(source) is not :present or fits_schema(inner, source, none)
    :json(_) | :items(_) | :entries(_) => false
  }
}
