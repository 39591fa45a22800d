// What it means to fill a tree with a row's values.
import ../core/nodes { Entry, Exit, Field, Node, Presence }
import ../core/rows { KeyedRow, Row }

// The tree with a document's values in it.
pub spec fn filled(node: Node, row: Row) -> Node {
  match node {
    :value(some(origin), _) if row.get(origin) is some(:json(text)) => :json(text)
    :value(origin, :default(given, current, exits)) =>
      :value(origin, :default(given, current, filled_exits(exits, row)))
    :object(_, fields) => {
      :object(none, fields.map(field => Field { name: field.name, node: filled(field.node, row) }))
    }
    :list(some(origin), item) => {
      if row.get(origin) is some(:rows(rows)) {
        :items(filled_items(item, rows))
      } else {
        :items([])
      }
    }
    :map(some(origin), entry) => {
      if row.get(origin) is some(:keyed_rows(rows)) {
        :entries(filled_entries(entry, rows))
      } else {
        :entries([])
      }
    }
    :section(presence, inner) => :section(presence_in(row, presence), filled(inner, row))
    else => node
  }
}

pub spec fn filled_exits(exits: [Exit], row: Row) -> [Exit] {
  exits.map(exit => Exit { section: presence_in(row, exit.section), default: exit.default })
}

// The default that a document gets.
pub spec fn default_of(given: Text, exits: [Exit]) -> Text {
  index = exits.find_last_where(exit => exit.section is not :present) else return given
  exits[index].default
}

pub spec fn presence_in(row: Row, presence: Presence) -> Presence {
  :as_read(origin) = presence else return presence
  match row.get(origin) {
    some(:present) => :present
    some(:null) => :null
    else => :absent
  }
}

pub spec fn filled_items(item: Node, rows: [Row]) -> [Node] {
  claim result.size == rows.size
  claim every i in 0..rows.size { result[i] == filled(item, rows[i]) }

  last = rows.last() else return []
  filled_items(item, rows[..rows.size - 1]) + [filled(item, last)]
}

pub spec fn filled_entries(entry: Node, rows: [KeyedRow]) -> [Entry] {
  claim result.size == rows.size
  claim every i in 0..rows.size {
    result[i].key == rows[i].key and result[i].node == filled(entry, rows[i].row)
  }

  last = rows.last() else return []
  node = filled(entry, last.row)
  filled_entries(entry, rows[..rows.size - 1]) + [Entry { key: last.key, node }]
}
