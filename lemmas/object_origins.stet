// Proves that objects' origins make no difference to a document, so a plan needn't keep them.
import ../core/nodes { Node }
import ../core/rows { Row }
import ../definitions/filled_trees { filled }
import ../definitions/schema_numbers { without_origins }

pub proof fn object_origins_are_ignored(node: Node, row: Row) {
  claim filled(without_origins(node), row) == filled(node, row)

  if node is :object(_, fields) {
    prove every field in fields {
      filled(without_origins(field.node), row) == filled(field.node, row)
    } by {
      object_origins_are_ignored(field.node, row)
    }
  } else if node is :list(some(origin), item) and row.get(origin) is some(:rows(rows)) {
    prove every i in 0..rows.size {
      filled(without_origins(item), rows[i]) == filled(item, rows[i])
    } by {
      object_origins_are_ignored(item, rows[i])
    }
  } else if node is :map(some(origin), entry) and row.get(origin) is some(:keyed_rows(rows)) {
    prove every i in 0..rows.size {
      filled(without_origins(entry), rows[i].row) == filled(entry, rows[i].row)
    } by {
      object_origins_are_ignored(entry, rows[i].row)
    }
  } else if node is :section(_, inner) {
    object_origins_are_ignored(inner, row)
  }
}
