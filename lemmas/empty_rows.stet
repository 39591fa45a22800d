// Proves that an empty row makes no difference to what's written.
import ../core/nodes { Node }
import ../core/rows { Row }
import ../definitions/filled_trees { filled }
import ../definitions/tree_texts { json_of, member_json, members_of }

// So a tree that's filled already can be written with an empty row.
pub proof fn empty_row_changes_nothing(node: Node, row: Row) {
  require row.is_empty()
  claim json_of(filled(node, row)) == json_of(node)
  claim members_of(filled(node, row)) == members_of(node)

  if node is :section(_, inner) { empty_row_changes_nothing(inner, row) }
  if node is :object(_, fields) {
    prove every field in fields {
      member_json(field.name, filled(field.node, row)) == member_json(field.name, field.node)
    } by {
      empty_row_changes_nothing(field.node, row)
    }
  }
}
