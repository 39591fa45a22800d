// The measure that the definitions and lemmas about documents and short forms recurse on.
import ../core/nodes { Node }

// Shows that a recursion over a schema ends.
pub spec fn weight(schema: Node) -> Int {
  claim result >= 1

  match schema {
    :object(_, fields) => 1 + fields.sum(field => weight(field.node))
    :list(_, inner) | :map(_, inner) | :section(_, inner) => 1 + weight(inner)
    else => 1
  }
}
