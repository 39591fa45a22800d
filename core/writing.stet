// Writes a document in its full form, with every default spelled out.
import json
import ./nodes { Field, Node }
import ./rows { Row, cell_at, default_for, fill_presence, stays_out }
import ../definitions/filled_trees { filled, filled_entries, filled_items }
import ../definitions/tree_texts {
  document_json, entry_json, json_of, listed, member_json, separator_after,
}
import ../lemmas/empty_rows

// Writes the filled tree as JSON, with the version as its first member. It fills as it goes, since
// the whole tree has a node for each field of each item, even those that are left out.
pub fn write(tree: Node, row: Row, version_field: Str, version: Int) -> Text {
  claim result == document_json(filled(tree, row), version_field, version)
  claim if row.is_empty() { result == document_json(tree, version_field, version) } by {
    empty_rows.empty_row_changes_nothing(tree, row)
  }

  :object(_, fields) = tree else panic("no step replaces the document itself")
  var out = opening(version_field, version)
  write_fields(edit out, fields, row, ",")
  out + "}"
}

pub fn opening(version_field: Str, version: Int) -> Text {
  "\{{json.quote(version_field)}:{version}"
}

fn write_fields(edit out: Text, fields: [Field], row: Row, first_separator: Str) {
  spec members = fields.map(field => member_json(field.name, filled(field.node, row)))

  claim out == old out + listed(members, first_separator)

  var separator = first_separator
  for done, field in fields {
    invariant out == old out + listed(members[..done], first_separator)
    invariant separator == separator_after(members[..done], first_separator)

    if stays_out(field.node, row) { continue }

    out.add(separator)
    json.quote_into(edit out, field.name)
    out.add(":")
    write_node(edit out, field.node, row)
    separator = ","
  }
}

fn write_node(edit out: Text, node: Node, row: Row) {
  claim out == old out + json_of(filled(node, row))

  match node {
    :value(origin, _) if cell_at(row, origin) is some(:json(text)) => out.add(text)
    :json(text) => out.add(text)
    :value(_, :default(given, _, exits)) => out.add(default_for(row, given, exits))
    :value(_, _) => panic("only an optional field is left without a value")
    :object(_, fields) => {
      out.add("\{")
      write_fields(edit out, fields, row, "")
      out.add("}")
    }
    :section(presence, inner) => match fill_presence(presence, row) {
      :present => write_node(edit out, inner, row)
      :null => out.add("null")
      else => panic("only a field can be an absent section")
    }
    :list(origin, item) => {
      // A list has no cell if it's empty, or if a step added it.
      some(:rows(rows)) = cell_at(row, origin) else return out.add("[]")
      out.add("[")
      spec parts = filled_items(item, rows).map(each_item => some(json_of(each_item)))
      for index, item_row in rows {
        invariant out == old out + "[" + listed(parts[..index], "")

        if index > 0 { out.add(",") }
        write_node(edit out, item, item_row)
      }

      out.add("]")
    }
    :items(items) => {
      out.add("[")
      spec parts = items.map(item => some(json_of(item)))
      for index, item in items {
        invariant out == old out + "[" + listed(parts[..index], "")

        proof empty_rows.empty_row_changes_nothing(item, Row())
        if index > 0 { out.add(",") }
        write_node(edit out, item, Row())
      }

      out.add("]")
    }
    :map(origin, entry) => {
      some(:keyed_rows(rows)) = cell_at(row, origin) else return out.add("\{}")
      out.add("\{")
      spec parts = filled_entries(entry, rows).map(each_entry => entry_json(each_entry))
      for index, each in rows {
        invariant out == old out + "\{" + listed(parts[..index], "")

        if index > 0 { out.add(",") }
        out.add(each.key)
        out.add(":")
        write_node(edit out, entry, each.row)
      }

      out.add("}")
    }
    :entries(entries) => {
      out.add("\{")
      spec parts = entries.map(entry => entry_json(entry))
      for index, entry in entries {
        invariant out == old out + "\{" + listed(parts[..index], "")

        proof empty_rows.empty_row_changes_nothing(entry.node, Row())
        if index > 0 { out.add(",") }
        out.add(entry.key)
        out.add(":")
        write_node(edit out, entry.node, Row())
      }

      out.add("}")
    }
  }
}
