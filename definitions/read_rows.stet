// What it means for a row to hold a document.
import json
import ./document_trees { list_in, object_in }
import ./filled_trees { presence_in }
import ./schema_numbers { is_numbered, node_count }
import ./schema_weight { weight }
import ../core/json_input { presence_of, text_of }
import ../core/nodes { Node }
import ../core/rows { Row }

// Whether the row has each of the document's values at the number of its field.
pub spec fn is_read(row: Row, schema: Node, source: json.Node) -> Bool {
  decreases weight(schema)

  match schema {
    :value(some(origin), rule) => match text_of(source) {
      some(text) => row.get(origin) is some(:json(held)) and held == text
      none => row.get(origin) is none and rule is not :default(_, _, [_, ..])
    }
    :object(_, fields) => every field in fields { is_read(row, field.node, source.at(field.name)) }
    :list(some(origin), item) => {
      items = list_in(source) else return false
      some(:rows(rows)) = row.get(origin) else return items.is_empty()
      rows.size == items.size and every i in 0..rows.size { is_read(rows[i], item, items[i]) }
    }
    :map(some(origin), entry) => {
      members = object_in(source) else return false
      some(:keyed_rows(rows)) = row.get(origin) else return members.is_empty()
      rows.size == members.size and every i in 0..rows.size {
        rows[i].key == members[i].key() and is_read(rows[i].row, entry, members[i].value)
      }
    }
    :section(:as_read(origin), inner) => {
      if presence_in(row, :as_read(origin)) != presence_of(source) { return false }
      if presence_of(source) is :present {
        is_read(row, inner, source)
      } else {
        is_unread(row, inner, origin + 1)
      }
    }
    else => false
  }
}

// Whether the row has no cell for any part of the schema, whose numbers start at `first`.
pub spec fn is_unread(row: Row, schema: Node, first: Int) -> Bool {
  is_numbered(schema, first) and every number: Int {
    if first <= number < first + node_count(schema) { row.get(number) is none }
  }
}
