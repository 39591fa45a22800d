// Proves that filling a schema with the row that was read gives the document's own tree.
import json
import ../core/json_input { presence_of }
import ../core/nodes { Node }
import ../core/rows { Row }
import ../definitions/document_trees { document_tree, left_out, list_in, object_in }
import ../definitions/filled_trees { filled }
import ../definitions/read_rows { is_read, is_unread }
import ../definitions/schema_numbers { field_number, is_numbered, node_count }
import ../definitions/schema_weight { weight }

pub proof fn later_cells_are_ignored(
  row: Row,
  longer: Row,
  schema: Node,
  source: json.Node,
  first: Int,
) {
  require is_read(row, schema, source), is_numbered(schema, first)
  require every number: Int {
    number >= first + node_count(schema) or identical(longer.get(number), row.get(number))
  }

  decreases weight(schema)
  claim is_read(longer, schema, source)

  if schema is :section(_, inner) and presence_of(source) is :present {
    later_cells_are_ignored(row, longer, inner, source, first + 1)
  }

  if schema is :object(_, fields) {
    prove every i, field in fields { is_read(longer, field.node, source.at(field.name)) } by {
      later_cells_are_ignored(
        row,
        longer,
        field.node,
        source.at(field.name),
        field_number(fields, i, first),
      )
    }
  }
}

pub proof fn filling_gives_the_document(row: Row, schema: Node, source: json.Node) {
  decreases weight(schema)
  claim if is_read(row, schema, source) { filled(schema, row) == document_tree(schema, source) }

  if not is_read(row, schema, source) { return }
  if schema is :object(_, fields) {
    prove every field in fields {
      filled(field.node, row) == document_tree(field.node, source.at(field.name))
    } by {
      filling_gives_the_document(row, field.node, source.at(field.name))
    }
  } else if schema is :list(some(origin), item)
      and row.get(origin) is some(:rows(rows))
      and list_in(source) is some(items) {
    prove every i in 0..rows.size { filled(item, rows[i]) == document_tree(item, items[i]) } by {
      filling_gives_the_document(rows[i], item, items[i])
    }
  } else if schema is :map(some(origin), entry)
      and row.get(origin) is some(:keyed_rows(rows))
      and object_in(source) is some(members) {
    prove every i in 0..rows.size {
      filled(entry, rows[i].row) == document_tree(entry, members[i].value)
    } by {
      filling_gives_the_document(rows[i].row, entry, members[i].value)
    }
  } else if schema is :section(:as_read(origin), inner) {
    if presence_of(source) is :present {
      filling_gives_the_document(row, inner, source)
    } else {
      unread_is_left_out(row, inner, origin + 1)
    }
  }
}

proof fn unread_is_left_out(row: Row, schema: Node, first: Int) {
  require is_unread(row, schema, first)
  claim filled(schema, row) == left_out(schema)

  if schema is :section(_, inner) { unread_is_left_out(row, inner, first + 1) }
  if schema is :object(_, fields) {
    prove every i, field in fields { filled(field.node, row) == left_out(field.node) } by {
      unread_is_left_out(row, field.node, field_number(fields, i, first))
    }
  }
}
