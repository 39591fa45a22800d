// What has been read from a document, and what that means for a node of its schema.
import ./nodes { Exit, Node, Origin, Presence }
import ../definitions/filled_trees { default_of, filled_exits, presence_in }

// What a document, an item or an entry holds for each node of its schema, by the node's number.
// What it leaves out has no cell, and so takes no memory.
pub type Row = Map<Int, Cell>

pub type Cell =
  | json(Text)
  | rows(List<Map<Int, Cell>>)
  | keyed_rows(List<KeyedRow>)
  | present  // This and `null` are for a section.
  | null

// A map's entry, once it's read. Its key is JSON text, with its quotes.
pub data KeyedRow { key: Text, row: Map<Int, Cell> }

pub fn cell_at(row: Row, origin: Origin) -> read Cell? { row.get(try origin) }

// A list has no cell if it's empty, or if a step added it.
pub fn items_at(row: Row, origin: Origin) -> [Row] {
  if cell_at(row, origin) is some(:rows(rows)) { rows } else { [] }
}

// Nor has a map.
pub fn entries_at(row: Row, origin: Origin) -> [KeyedRow] {
  if cell_at(row, origin) is some(:keyed_rows(rows)) { rows } else { [] }
}

pub fn fill_presence(presence: Presence, row: Row) -> Presence {
  claim result == presence_in(row, presence)

  :as_read(origin) = presence else return presence
  match row.get(origin) {
    some(:present) => :present
    some(:null) => :null
    else => :absent
  }
}

pub fn stays_out(node: Node, row: Row) -> Bool {
  match node {
    :value(origin, :optional) => cell_at(row, origin) is not some(:json(_))
    :section(presence, _) => fill_presence(presence, row) is :absent | :added
    else => false
  }
}

pub fn default_for(row: Row, given: Str, exits: [Exit]) -> Str {
  claim result == default_of(given, filled_exits(exits, row))

  index = exits.find_last_where(exit => fill_presence(exit.section, row) is not :present)
    else return given
  exits[index].default
}
