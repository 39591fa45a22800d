// Reads a document's values by its schema, fills a schema with them, and writes the result.
import json
import ./meaning { filled }
import ./nodes { Field, Node }
import ./numbering { is_numbered, node_count }
import ./reading { document_tree, is_read }

// What a document, or an item of a list, holds for each node of its schema, by the node's number.
pub type Row = List<Cell>
pub type Cell = empty | json(Text) | rows(List<List<Cell>>)

// Fails if the document lacks a required value, or has a member that the schema doesn't.
pub fn read(schema: Node, document: json.Node, version_field: Str) -> Row fails json.Error {
  claim if succeeds and is_numbered(schema, 0) {
    filled(schema, result) == document_tree(schema, document)
  }

  var row = Row()
  read_into(edit row, schema, document, version_field)
  proof reading.filling_gives_the_document(row, schema, document)
  row
}

// Pushes cells in the order in which `Node.numbered` counts. `ignored` names a member that's
// allowed here without being a field.
fn read_into(edit row: Row, schema: Node, source: json.Node, ignored: Str?) fails json.Error {
  spec numbers_match = is_numbered(schema, (old row).size)

  claim if succeeds {
    (old row).is_prefix_of(row) and row.size == old row.size + node_count(schema)
  }

  claim if succeeds and numbers_match { is_read(row, schema, source) }

  match schema {
    :value(_, rule) => match text_of(source) {
      some(text) => row.push(:json(text))
      none if rule is :required => fail source.error("is needed")
      none => row.push(:empty)
    }
    :object(_, fields) => {
      if source.value() is not :missing { refuse_unknown_members(fields, source, ignored) }
      row.push(:empty)
      for done, field in fields {
        invariant row.size
          == old row.size + 1 + fields[..done].sum(earlier => node_count(earlier.node))

        // The earlier fields stay read, since this one only adds cells.
        spec before = row
        read_into(edit row, field.node, source.at(field.name), none)
        prove every i in 0..done {
          if numbers_match { is_read(row, fields[i].node, source.at(fields[i].name)) }
        } by {
          reading.later_cells_are_ignored(before, row, fields[i].node, source.at(fields[i].name))
        }
      }
    }
    :list(_, item) => {
      items = items_in(source)
      var rows = List<Row>()
      for done, each_item in items {
        invariant if numbers_match {
          every i in 0..done { is_read(rows[i], item, items[i]) }
        }

        var item_row = Row()
        read_into(edit item_row, item, each_item, none)
        rows.push(item_row)
      }

      row.push(:rows(rows))
    }
    :json(_) | :items(_) => panic("a document is read by a schema")
  }
}

// Returns a value's JSON, or none if the document leaves it out.
pub fn text_of(source: json.Node) -> Text? {
  if source.value() is :missing { none } else { source.json() }
}

// A list that the document leaves out has no items.
pub fn items_in(source: json.Node) -> List<json.Node> fails json.Error {
  if source.value() is :missing { [] } else { source.items().list() }
}

// An unknown member would be lost, or would collide with a field of a later version.
fn refuse_unknown_members(fields: [Field], source: json.Node, ignored: Str?) fails json.Error {
  for member in source.entries() {
    if member.name != ignored and not fields.any(field => field.name == member.name) {
      fail member.value.error("isn't a field in the document's version")
    }
  }
}

// Puts the row's values wherever the nodes that they were read for now stand.
pub fn fill(node: Node, row: [Cell]) -> Node {
  claim result == filled(node, row)

  match node {
    :value(some(origin), _) => if row[origin] is :json(text) { :json(text) } else { node }
    :object(_, fields) => {
      :object(none, fields.map(field => Field { name: field.name, node: fill(field.node, row) }))
    }
    :list(some(origin), item) => {
      :rows(rows) = row[origin] else panic("a list's cell holds rows")
      :items(rows.map(item_row => fill(item, item_row)))
    }
    else => node
  }
}

// Writes a filled tree as JSON, with the version as its first member.
pub fn write(tree: Node, version_field: Str, version: Int) -> Text {
  :object(_, fields) = tree else panic("no step replaces the document itself")
  var out = "\{{json.quote(version_field)}:{version}"
  write_fields(edit out, fields, ",")
  out + "}"
}

fn write_fields(edit out: Text, fields: [Field], first_separator: Str) {
  var separator = first_separator
  for field in fields {
    if field.node is :value(_, :optional) { continue }
    out.add(separator)
    json.quote_into(edit out, field.name)
    out.add(":")
    write_node(edit out, field.node)
    separator = ","
  }
}

fn write_node(edit out: Text, node: Node) {
  match node {
    :json(text) | :value(_, :default(text, _)) => out.add(text)
    :value(_, _) => panic("only an optional field is left without a value")
    :object(_, fields) => {
      out.add("\{")
      write_fields(edit out, fields, "")
      out.add("}")
    }
    :list(_, _) => out.add("[]")  // A step added it, so the document has no items for it.
    :items(items) => {
      out.add("[")
      for index, item in items {
        if index > 0 { out.add(",") }
        write_node(edit out, item)
      }

      out.add("]")
    }
  }
}
