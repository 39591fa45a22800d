// Writes a document in its short form, which leaves out the fields that reading would put back.
import json
import ./json_output { opening, write_all, write_key }
import ./nodes { Field, Node }
import ./rows { Row, cell_at, default_for, entries_at, fill_presence, items_at, stays_out }
import ../definitions/short_trees { goes, short_member, short_tree }
import ../definitions/tree_texts { document_json, json_of, listed, text_before }

// `outcome` is what the steps make of the row's schema, so its current defaults are the latest.
pub fn write(outcome: Node, row: Row, version_field: Str, version: Int) -> Text {
  claim result == document_json(short_tree(outcome, row), version_field, version)

  :object(_, fields) = outcome else panic("no step replaces the document itself")
  var out = opening(version_field, version)
  _ = write_fields(edit out, fields, row, ",")
  out + "}"
}

// Returns whether every field was left out. Each is written and then taken back if it isn't needed,
// since looking ahead would visit a field again for each object around it. The full form never
// takes one back, so it has a simpler loop of its own.
fn write_fields(edit out: Text, fields: [Field], row: Row, first_separator: Str) -> Bool {
  spec members = fields.map(field => short_member(field, row))

  claim out == old out + listed(members, first_separator)
  claim result == every field in fields { goes(field.node, row) }

  var is_empty = true
  for done, field in fields {
    invariant out == old out + listed(members[..done], first_separator)
    invariant is_empty == every i in 0..done { members[i] is none }
    invariant is_empty == every i in 0..done { goes(fields[i].node, row) }

    if stays_out(field.node, row) { continue }

    start = out.size
    out.add(if is_empty { first_separator } else { "," })
    json.quote_into(edit out, field.name)
    out.add(":")
    if write_node(edit out, field.node, row) { out.truncate(start) } else { is_empty = false }
  }

  is_empty
}

// Returns whether a field that holds this node can be left out. An item or an entry never is.
fn write_node(edit out: Text, node: Node, row: Row) -> Bool {
  claim out == old out + json_of(short_tree(node, row))
  claim result == goes(node, row)

  match node {
    :value(origin, rule) if cell_at(row, origin) is some(:json(text)) => {
      out.add(text)
      rule is :default(_, latest, _) and text == latest[..]
    }
    :value(_, :default(given, latest, exits)) => {
      text = default_for(row, given, exits)
      out.add(text)
      text == latest[..]
    }
    :value(_, _) => panic("only an optional field is left without a value")
    :object(_, fields) => {
      out.add("\{")
      is_empty = write_fields(edit out, fields, row, "")
      out.add("}")
      is_empty
    }
    :section(presence, inner) => {
      match fill_presence(presence, row) {
        :present => _ = write_node(edit out, inner, row)
        :null => out.add("null")
        else => panic("only a field can be an absent section")
      }

      false  // Even an empty one has to stay, or it would be read as absent.
    }
    :list(origin, item) => {
      rows = items_at(row, origin)
      spec parts = rows.map(each => some(json_of(short_tree(item, each))))
      write_all(edit out, :list, rows.size, (edit text, index) => {
        invariant out == old out + text_before(:list, parts, index)

        _ = write_node(edit text, item, rows[index])
      })

      rows.is_empty()
    }
    :map(origin, entry) => {
      rows = entries_at(row, origin)
      spec parts = rows.map(each => some(each.key + ":" + json_of(short_tree(entry, each.row))))
      write_all(edit out, :map, rows.size, (edit text, index) => {
        invariant out == old out + text_before(:map, parts, index)

        write_key(edit text, rows[index].key)
        _ = write_node(edit text, entry, rows[index].row)
      })

      rows.is_empty()
    }
    :json(_) | :items(_) | :entries(_) => panic("an outcome is a schema")
  }
}
