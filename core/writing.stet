// Writes a document in its full form, with every default spelled out.
import json
import ./json_output { opening, write_all, write_key }
import ./nodes { Field, Node }
import ./rows { Row, cell_at, default_for, entries_at, fill_presence, items_at, stays_out }
import ../definitions/filled_trees { filled, filled_entries, filled_items }
import ../definitions/tree_texts {
  document_json, entry_json, json_of, listed, member_json, separator_after, text_before,
}
import ../lemmas/empty_rows

// Writes the filled tree as JSON, with the version as its first member. It fills as it goes, since
// the whole tree has a node for each field of each item, even those that are left out.
pub fn write(tree: Node, row: Row, version_field: Str, version: Int) -> Text {
  claim result == document_json(filled(tree, row), version_field, version)
  claim if row.is_empty() { result == document_json(tree, version_field, version) } by {
    empty_rows.empty_row_changes_nothing(tree, row)
  }

  :object(_, fields) = tree else panic("no step replaces the document itself")
  var out = opening(version_field, version)
  write_fields(edit out, fields, row, ",")
  out + "}"
}

fn write_fields(edit out: Text, fields: [Field], row: Row, first_separator: Str) {
  spec members = fields.map(field => member_json(field.name, filled(field.node, row)))

  claim out == old out + listed(members, first_separator)

  var separator = first_separator
  for done, field in fields {
    invariant out == old out + listed(members[..done], first_separator)
    invariant separator == separator_after(members[..done], first_separator)

    if stays_out(field.node, row) { continue }

    out.add(separator)
    json.quote_into(edit out, field.name)
    out.add(":")
    write_node(edit out, field.node, row)
    separator = ","
  }
}

fn write_node(edit out: Text, node: Node, row: Row) {
  claim out == old out + json_of(filled(node, row))

  match node {
    :value(origin, _) if cell_at(row, origin) is some(:json(text)) => out.add(text)
    :value(_, :default(given, _, exits)) => out.add(default_for(row, given, exits))
    :value(_, _) => panic("only an optional field is left without a value")
    :object(_, fields) => {
      out.add("\{")
      write_fields(edit out, fields, row, "")
      out.add("}")
    }
    :section(presence, inner) => match fill_presence(presence, row) {
      :present => write_node(edit out, inner, row)
      :null => out.add("null")
      else => panic("only a field can be an absent section")
    }
    :list(origin, item) => {
      rows = items_at(row, origin)
      spec parts = filled_items(item, rows).map(each => some(json_of(each)))
      write_all(edit out, :list, rows.size, (edit text, index) => {
        invariant out == old out + text_before(:list, parts, index)

        write_node(edit text, item, rows[index])
      })
    }
    :map(origin, entry) => {
      rows = entries_at(row, origin)
      spec parts = filled_entries(entry, rows).map(each => entry_json(each))
      write_all(edit out, :map, rows.size, (edit text, index) => {
        invariant out == old out + text_before(:map, parts, index)

        write_key(edit text, rows[index].key)
        write_node(edit text, entry, rows[index].row)
      })
    }

    // The rest only serve `upgrade_step_by_step`, whose tree is filled already and needs no row.
    :json(text) => out.add(text)
    :items(items) => {
      spec parts = items.map(item => some(json_of(item)))
      write_all(edit out, :list, items.size, (edit text, index) => {
        invariant out == old out + text_before(:list, parts, index)

        proof empty_rows.empty_row_changes_nothing(items[index], Row())
        write_node(edit text, items[index], Row())
      })
    }
    :entries(entries) => {
      spec parts = entries.map(entry => entry_json(entry))
      write_all(edit out, :map, entries.size, (edit text, index) => {
        invariant out == old out + text_before(:map, parts, index)

        proof empty_rows.empty_row_changes_nothing(entries[index].node, Row())
        write_key(edit text, entries[index].key)
        write_node(edit text, entries[index].node, Row())
      })
    }
  }
}
