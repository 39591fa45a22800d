// Fills a schema with a row's values, to make a tree that steps can run on. Only
// `upgrade_step_by_step` needs that tree, since the other upgrades write straight from the row.
import ./nodes { Entry, Exit, Field, Node }
import ./rows { KeyedRow, Row, fill_presence }
import ../definitions/filled_trees { filled, filled_entries, filled_exits }

// Puts the row's values wherever the nodes that they were read for now stand.
pub fn fill(node: Node, row: Row) -> Node {
  claim result == filled(node, row)

  match node {
    :value(some(origin), _) if row.get(origin) is some(:json(text)) => :json(text)
    :value(origin, :default(given, current, exits)) =>
      :value(origin, :default(given, current, fill_exits(exits, row)))
    :object(_, fields) => {
      :object(none, fields.map(field => Field { name: field.name, node: fill(field.node, row) }))
    }
    :list(some(origin), item) => {
      some(:rows(rows)) = row.get(origin) else return :items([])
      :items(rows.map(item_row => fill(item, item_row)))
    }
    :map(some(origin), entry) => {
      some(:keyed_rows(rows)) = row.get(origin) else return :entries([])
      :entries(fill_entries(entry, rows))
    }
    :section(presence, inner) => :section(fill_presence(presence, row), fill(inner, row))
    else => node
  }
}

fn fill_entries(entry: Node, rows: [KeyedRow]) -> List<Entry> {
  claim result == filled_entries(entry, rows)

  var entries = List<Entry>()
  for each in rows {
    entries.push(Entry { key: each.key, node: fill(entry, each.row) })
  }

  entries
}

fn fill_exits(exits: [Exit], row: Row) -> List<Exit> {
  claim result == filled_exits(exits, row)

  exits.map(exit => Exit { section: fill_presence(exit.section, row), default: exit.default })
}
