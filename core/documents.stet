// Reads a document's values by its schema, fills a schema with them, and writes the result.
import json
import ./json_input { items_in, members_in, presence_of, text_of }
import ./nodes { Entry, Exit, Field, Node, Origin, Presence }
import ./places
import ../definitions/document_trees { document_tree, fits_schema }
import ../definitions/filled_trees {
  default_of, filled, filled_entries, filled_exits, filled_items, presence_in,
}
import ../definitions/read_rows { is_read }
import ../definitions/schema_numbers { field_number, is_numbered, node_count }
import ../definitions/tree_texts {
  document_json, entry_json, json_of, listed, member_json, separator_after,
}
import ../lemmas/empty_rows
import ../lemmas/rows_hold_documents

// What a document, an item or an entry holds for each node of its schema, by the node's number.
// What it leaves out has no cell, and so takes no memory.
pub type Row = Map<Int, Cell>

pub type Cell =
  | json(Text)
  | rows(List<Map<Int, Cell>>)
  | keyed_rows(List<KeyedRow>)
  | present  // This and `null` are for a section.
  | null

// A map's entry, once it's read. Its key is JSON text, with its quotes.
pub data KeyedRow { key: Text, row: Map<Int, Cell> }

// Fails if the document lacks a required value, or has a member that the schema doesn't.
pub fn read(schema: Node, document: json.Node, version_field: Str) -> Row fails json.Error {
  claim succeeds == fits_schema(schema, document, version_field)
  claim if succeeds and is_numbered(schema, 0) {
    filled(schema, result) == document_tree(schema, document)
  }

  var row = Row()
  read_into(edit row, schema, document, version_field)
  proof rows_hold_documents.filling_gives_the_document(row, schema, document)
  row
}

// `ignored` names a member that's allowed here without being a field.
fn read_into(edit row: Row, schema: Node, source: json.Node, ignored: Str?) fails json.Error {
  spec first = schema.origin() else 0
  spec numbers_match = is_numbered(schema, first) and every number, _ in old row { number < first }

  claim succeeds == fits_schema(schema, source, ignored)
  claim if succeeds and numbers_match {
    every number: Int {
      first <= number < first + node_count(schema)
        or identical(row.get(number), (old row).get(number))
    }
  }

  claim if succeeds and numbers_match { is_read(row, schema, source) }

  match schema {
    :value(some(origin), rule) => match text_of(source) {
      some(text) => row[origin] = :json(text)
      none => if rule is :required { fail source.error("is needed") }
    }
    :object(_, fields) => {
      // This has to come first. `source.at` takes a name with half a surrogate pair for one with
      // U+FFFD, and is only right below because any such member has been refused by then.
      refuse_unknown_members(fields, source, ignored)
      for done, field in fields {
        invariant if numbers_match {
          every number: Int {
            first <= number < field_number(fields, done, first)
              or identical(row.get(number), (old row).get(number))
          }
        }

        invariant every i in 0..done {
          if numbers_match { is_read(row, fields[i].node, source.at(fields[i].name)) }
        }

        // The earlier fields stay read, since this one only adds cells.
        spec before = row
        read_into(edit row, field.node, source.at(field.name), none)
        prove every i in 0..done {
          if numbers_match { is_read(row, fields[i].node, source.at(fields[i].name)) }
        } by {
          rows_hold_documents.later_cells_are_ignored(
            before,
            row,
            fields[i].node,
            source.at(fields[i].name),
            field_number(fields, i, first),
          )
        }
      }
    }
    :list(some(origin), item) => {
      items = items_in(source)
      var rows = List<Row>()
      for done, each_item in items {
        invariant if numbers_match {
          every i in 0..done { is_read(rows[i], item, items[i]) }
        }

        var item_row = Row()
        read_into(edit item_row, item, each_item, none)
        rows.push(item_row)
      }

      if rows.size > 0 { row[origin] = :rows(rows) }
    }
    :map(some(origin), entry) => {
      members = members_in(source)
      var rows = List<KeyedRow>()
      for done, member in members {
        invariant rows.size == done
        invariant if numbers_match {
          every i in 0..done {
            rows[i].key == members[i].key() and is_read(rows[i].row, entry, members[i].value)
          }
        }

        var entry_row = Row()
        read_into(edit entry_row, entry, member.value, none) catch error {
          fail places.with_key(error, member.name)
        }

        rows.push(KeyedRow { key: member.key(), row: entry_row })
      }

      if rows.size > 0 { row[origin] = :keyed_rows(rows) }
    }
    :section(:as_read(origin), inner) => match presence_of(source) {
      :present => {
        row[origin] = :present
        read_into(edit row, inner, source, none)
      }
      :null => row[origin] = :null
      else => {}
    }
    else => panic("a document is read by a numbered schema")
  }
}

// An unknown member would be lost, or would collide with a field of a later version.
fn refuse_unknown_members(fields: [Field], source: json.Node, ignored: Str?) fails json.Error {
  for member in members_in(source) {
    is_ignored = ignored is some(name) and member.is_named(name)
    if not is_ignored and not fields.any(field => member.is_named(field.name)) {
      if member.name.is_empty() { fail source.error("has a member with no name") }
      fail member.value.error("isn't a field in the document's version")
    }
  }
}

// Puts the row's values wherever the nodes that they were read for now stand.
pub fn fill(node: Node, row: Row) -> Node {
  claim result == filled(node, row)

  match node {
    :value(some(origin), _) if row.get(origin) is some(:json(text)) => :json(text)
    :value(origin, :default(given, current, exits)) =>
      :value(origin, :default(given, current, fill_exits(exits, row)))
    :object(_, fields) => {
      :object(none, fields.map(field => Field { name: field.name, node: fill(field.node, row) }))
    }
    :list(some(origin), item) => {
      some(:rows(rows)) = row.get(origin) else return :items([])
      :items(rows.map(item_row => fill(item, item_row)))
    }
    :map(some(origin), entry) => {
      some(:keyed_rows(rows)) = row.get(origin) else return :entries([])
      :entries(fill_entries(entry, rows))
    }
    :section(presence, inner) => :section(fill_presence(presence, row), fill(inner, row))
    else => node
  }
}

fn fill_entries(entry: Node, rows: [KeyedRow]) -> List<Entry> {
  claim result == filled_entries(entry, rows)

  var entries = List<Entry>()
  for each in rows {
    entries.push(Entry { key: each.key, node: fill(entry, each.row) })
  }

  entries
}

fn fill_exits(exits: [Exit], row: Row) -> List<Exit> {
  claim result == filled_exits(exits, row)

  exits.map(exit => Exit { section: fill_presence(exit.section, row), default: exit.default })
}

pub fn fill_presence(presence: Presence, row: Row) -> Presence {
  claim result == presence_in(row, presence)

  :as_read(origin) = presence else return presence
  match row.get(origin) {
    some(:present) => :present
    some(:null) => :null
    else => :absent
  }
}

// Writes the filled tree as JSON, with the version as its first member. It fills as it goes, since
// the whole tree has a node for each field of each item, even those that are left out.
pub fn write(tree: Node, row: Row, version_field: Str, version: Int) -> Text {
  claim result == document_json(filled(tree, row), version_field, version)
  claim if row.is_empty() { result == document_json(tree, version_field, version) } by {
    empty_rows.empty_row_changes_nothing(tree, row)
  }

  :object(_, fields) = tree else panic("no step replaces the document itself")
  var out = opening(version_field, version)
  write_fields(edit out, fields, row, ",")
  out + "}"
}

pub fn opening(version_field: Str, version: Int) -> Text {
  "\{{json.quote(version_field)}:{version}"
}

fn write_fields(edit out: Text, fields: [Field], row: Row, first_separator: Str) {
  spec members = fields.map(field => member_json(field.name, filled(field.node, row)))

  claim out == old out + listed(members, first_separator)

  var separator = first_separator
  for done, field in fields {
    invariant out == old out + listed(members[..done], first_separator)
    invariant separator == separator_after(members[..done], first_separator)

    if stays_out(field.node, row) { continue }

    out.add(separator)
    json.quote_into(edit out, field.name)
    out.add(":")
    write_node(edit out, field.node, row)
    separator = ","
  }
}

pub fn stays_out(node: Node, row: Row) -> Bool {
  match node {
    :value(origin, :optional) => cell_at(row, origin) is not some(:json(_))
    :section(presence, _) => fill_presence(presence, row) is :absent | :added
    else => false
  }
}

fn write_node(edit out: Text, node: Node, row: Row) {
  claim out == old out + json_of(filled(node, row))

  match node {
    :value(origin, _) if cell_at(row, origin) is some(:json(text)) => out.add(text)
    :json(text) => out.add(text)
    :value(_, :default(given, _, exits)) => out.add(default_for(row, given, exits))
    :value(_, _) => panic("only an optional field is left without a value")
    :object(_, fields) => {
      out.add("\{")
      write_fields(edit out, fields, row, "")
      out.add("}")
    }
    :section(presence, inner) => match fill_presence(presence, row) {
      :present => write_node(edit out, inner, row)
      :null => out.add("null")
      else => panic("only a field can be an absent section")
    }
    :list(origin, item) => {
      // A list has no cell if it's empty, or if a step added it.
      some(:rows(rows)) = cell_at(row, origin) else return out.add("[]")
      out.add("[")
      spec parts = filled_items(item, rows).map(each_item => some(json_of(each_item)))
      for index, item_row in rows {
        invariant out == old out + "[" + listed(parts[..index], "")

        if index > 0 { out.add(",") }
        write_node(edit out, item, item_row)
      }

      out.add("]")
    }
    :items(items) => {
      out.add("[")
      spec parts = items.map(item => some(json_of(item)))
      for index, item in items {
        invariant out == old out + "[" + listed(parts[..index], "")

        proof empty_rows.empty_row_changes_nothing(item, Row())
        if index > 0 { out.add(",") }
        write_node(edit out, item, Row())
      }

      out.add("]")
    }
    :map(origin, entry) => {
      some(:keyed_rows(rows)) = cell_at(row, origin) else return out.add("\{}")
      out.add("\{")
      spec parts = filled_entries(entry, rows).map(each_entry => entry_json(each_entry))
      for index, each in rows {
        invariant out == old out + "\{" + listed(parts[..index], "")

        if index > 0 { out.add(",") }
        out.add(each.key)
        out.add(":")
        write_node(edit out, entry, each.row)
      }

      out.add("}")
    }
    :entries(entries) => {
      out.add("\{")
      spec parts = entries.map(entry => entry_json(entry))
      for index, entry in entries {
        invariant out == old out + "\{" + listed(parts[..index], "")

        proof empty_rows.empty_row_changes_nothing(entry.node, Row())
        if index > 0 { out.add(",") }
        out.add(entry.key)
        out.add(":")
        write_node(edit out, entry.node, Row())
      }

      out.add("}")
    }
  }
}

pub fn default_for(row: Row, given: Str, exits: [Exit]) -> Str {
  claim result == default_of(given, filled_exits(exits, row))

  index = exits.find_last_where(exit => fill_presence(exit.section, row) is not :present)
    else return given
  exits[index].default
}

pub fn cell_at(row: Row, origin: Origin) -> read Cell? { row.get(try origin) }
