// Reads a document's values into a row, by the schema of its own version.
import json
import ./json_input { items_in, members_in, presence_of, text_of }
import ./nodes { Field, Node }
import ./problems
import ./rows { KeyedRow, Row }
import ../definitions/document_trees { document_tree, fits_schema }
import ../definitions/filled_trees { filled }
import ../definitions/read_rows { is_read }
import ../definitions/schema_numbers { field_number, is_numbered, node_count }
import ../lemmas/rows_hold_documents

// Fails if the document lacks a required value, or has a member that the schema doesn't.
pub fn read(schema: Node, document: json.Node, version_field: Str) -> Row fails json.Error {
  claim succeeds == fits_schema(schema, document, version_field)
  claim if succeeds and is_numbered(schema, 0) {
    filled(schema, result) == document_tree(schema, document)
  }

  var row = Row()
  read_into(edit row, schema, document, version_field)
  proof rows_hold_documents.filling_gives_the_document(row, schema, document)
  row
}

// `ignored` names a member that's allowed here without being a field.
fn read_into(edit row: Row, schema: Node, source: json.Node, ignored: Str?) fails json.Error {
  spec first = schema.origin() else 0
  spec numbers_match = is_numbered(schema, first) and every number, _ in old row { number < first }

  claim succeeds == fits_schema(schema, source, ignored)
  claim if succeeds and numbers_match {
    every number: Int {
      first <= number < first + node_count(schema)
        or identical(row.get(number), (old row).get(number))
    }
  }

  claim if succeeds and numbers_match { is_read(row, schema, source) }

  match schema {
    :value(some(origin), rule) => match text_of(source) {
      some(text) => row[origin] = :json(text)
      none => if rule is :required { fail source.error("is needed") }
    }
    :object(_, fields) => {
      // This has to come first. `source.at` takes a name with half a surrogate pair for one with
      // U+FFFD, and is only right below because any such member has been refused by then.
      refuse_unknown_members(fields, source, ignored)
      for done, field in fields {
        invariant if numbers_match {
          every number: Int {
            first <= number < field_number(fields, done, first)
              or identical(row.get(number), (old row).get(number))
          }
        }

        invariant every i in 0..done {
          if numbers_match { is_read(row, fields[i].node, source.at(fields[i].name)) }
        }

        // The earlier fields stay read, since this one only adds cells.
        spec before = row
        read_into(edit row, field.node, source.at(field.name), none)
        prove every i in 0..done {
          if numbers_match { is_read(row, fields[i].node, source.at(fields[i].name)) }
        } by {
          rows_hold_documents.later_cells_are_ignored(
            before,
            row,
            fields[i].node,
            source.at(fields[i].name),
            field_number(fields, i, first),
          )
        }
      }
    }
    :list(some(origin), item) => {
      items = items_in(source)
      var rows = List<Row>()
      for done, each_item in items {
        invariant if numbers_match {
          every i in 0..done { is_read(rows[i], item, items[i]) }
        }

        var item_row = Row()
        read_into(edit item_row, item, each_item, none)
        rows.push(item_row)
      }

      if rows.size > 0 { row[origin] = :rows(rows) }
    }
    :map(some(origin), entry) => {
      members = members_in(source)
      var rows = List<KeyedRow>()
      for done, member in members {
        invariant rows.size == done
        invariant if numbers_match {
          every i in 0..done {
            rows[i].key == members[i].key() and is_read(rows[i].row, entry, members[i].value)
          }
        }

        var entry_row = Row()
        read_into(edit entry_row, entry, member.value, none) catch error {
          fail problems.with_key(error, member.name)
        }

        rows.push(KeyedRow { key: member.key(), row: entry_row })
      }

      if rows.size > 0 { row[origin] = :keyed_rows(rows) }
    }
    :section(:as_read(origin), inner) => match presence_of(source) {
      :present => {
        row[origin] = :present
        read_into(edit row, inner, source, none)
      }
      :null => row[origin] = :null
      else => {}
    }
    else => panic("a document is read by a numbered schema")
  }
}

// An unknown member would be lost, or would collide with a field of a later version.
fn refuse_unknown_members(fields: [Field], source: json.Node, ignored: Str?) fails json.Error {
  for member in members_in(source) {
    is_ignored = ignored is some(name) and member.is_named(name)
    if not is_ignored and not fields.any(field => member.is_named(field.name)) {
      if member.name.is_empty() { fail source.error("has a member with no name") }
      fail member.value.error("isn't a field in the document's version")
    }
  }
}
