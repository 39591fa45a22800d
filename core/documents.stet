// Reads a document's values by its schema, fills a schema with them, and writes the result.
import json
import ./meaning { filled }
import ./nodes { Field, Node }

// What a document, or an item of a list, holds for each node of its schema, by the node's number.
pub type Row = List<Cell>
pub type Cell = empty | json(Text) | rows(List<List<Cell>>)

// Fails if the document lacks a required value, or has a member that the schema doesn't.
pub fn read(schema: Node, document: json.Node, version_field: Str) -> Row fails json.Error {
  var row = Row()
  read_into(edit row, schema, document, version_field)
  row
}

// Pushes cells in the order in which `Node.numbered` counts. `ignored` names a member that's
// allowed here without being a field.
fn read_into(edit row: Row, schema: Node, source: json.Node, ignored: Str?) fails json.Error {
  is_missing = source.value() is :missing
  match schema {
    :value(_, rule) => {
      if is_missing and rule is :required { fail source.error("is needed") }
      row.push(if is_missing { :empty } else { :json(source.json()) })
    }
    :object(_, fields) => {
      if not is_missing { refuse_unknown_members(fields, source, ignored) }
      row.push(:empty)
      for field in fields { read_into(edit row, field.node, source.at(field.name), none) }
    }
    :list(_, item) => {
      var rows = List<Row>()
      if not is_missing {
        for each_item in source.items() {
          var item_row = Row()
          read_into(edit item_row, item, each_item, none)
          rows.push(item_row)
        }
      }

      row.push(:rows(rows))
    }
    :json(_) | :items(_) => panic("a document is read by a schema")
  }
}

// An unknown member would be lost, or would collide with a field of a later version.
fn refuse_unknown_members(fields: [Field], source: json.Node, ignored: Str?) fails json.Error {
  for member in source.entries() {
    if member.name != ignored and not fields.any(field => field.name == member.name) {
      fail member.value.error("isn't a field in the document's version")
    }
  }
}

// Puts the row's values wherever the nodes that they were read for now stand.
pub fn fill(node: Node, row: [Cell]) -> Node {
  claim result == filled(node, row)

  match node {
    :value(some(origin), _) => if row[origin] is :json(text) { :json(text) } else { node }
    :object(_, fields) => {
      :object(none, fields.map(field => Field { name: field.name, node: fill(field.node, row) }))
    }
    :list(some(origin), item) => {
      :rows(rows) = row[origin] else panic("a list's cell holds rows")
      :items(rows.map(item_row => fill(item, item_row)))
    }
    else => node
  }
}

// Writes a filled tree as JSON, with the version as its first member.
pub fn write(tree: Node, version_field: Str, version: Int) -> Text {
  :object(_, fields) = tree else panic("no step replaces the document itself")
  var out = "\{{json.quote(version_field)}:{version}"
  write_fields(edit out, fields, ",")
  out + "}"
}

fn write_fields(edit out: Text, fields: [Field], first_separator: Str) {
  var separator = first_separator
  for field in fields {
    if field.node is :value(_, :optional) { continue }
    out.add(separator)
    json.quote_into(edit out, field.name)
    out.add(":")
    write_node(edit out, field.node)
    separator = ","
  }
}

fn write_node(edit out: Text, node: Node) {
  match node {
    :json(text) | :value(_, :default(text, _)) => out.add(text)
    :value(_, _) => panic("only an optional field is left without a value")
    :object(_, fields) => {
      out.add("\{")
      write_fields(edit out, fields, "")
      out.add("}")
    }
    :list(_, _) => out.add("[]")  // A step added it, so the document has no items for it.
    :items(items) => {
      out.add("[")
      for index, item in items {
        if index > 0 { out.add(",") }
        write_node(edit out, item)
      }

      out.add("]")
    }
  }
}
