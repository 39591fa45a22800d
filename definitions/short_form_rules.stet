// The two promises of the short form: it has no default in it, and reading puts back all that it
// leaves out. Neither is stated by `is_left_out`, so they would catch a mistake in it.
import ./document_trees { left_out }
import ./schema_weight { weight }
import ./shape_meaning { is_required }
import ./short_trees { is_absent }
import ./tree_texts { json_of }
import ../core/nodes { Node }

// Whether no field that's written, at any level, holds the schema's default.
pub spec fn has_no_defaults(schema: Node, short: Node) -> Bool {
  decreases weight(schema)

  match (schema, short) {
    (:object(_, declared), :object(_, fields)) => {
      declared.size == fields.size and every i, field in declared {
        field.name == fields[i].name
          and (is_absent(fields[i].node)
            or (not is_default(field.node, fields[i].node)
              and has_no_defaults(field.node, fields[i].node)))
      }
    }
    (:list(_, shape), :items(items)) => every item in items { has_no_defaults(shape, item) }
    (:map(_, shape), :entries(entries)) => every entry in entries {
      has_no_defaults(shape, entry.node)
    }
    (:section(_, shape), :section(_, inner)) => has_no_defaults(shape, inner)
    else => true
  }
}

spec fn is_default(schema: Node, tree: Node) -> Bool {
  schema is :value(_, :default(_, latest, _)) and json_of(tree) == latest
}

// Whether `short` would be read as `full`. It has the same values, items, keys and sections, and a
// field that it lacks is one that any document would get, as the same text, by leaving it out.
pub spec fn stands_for(schema: Node, short: Node, full: Node) -> Bool {
  decreases weight(schema)

  match (schema, short, full) {
    (:object(_, declared), :object(_, kept), :object(_, fields)) => {
      declared.size == kept.size == fields.size and every i, field in declared {
        field.name == kept[i].name == fields[i].name
          and if is_absent(kept[i].node) {
            is_given(field.node, fields[i].node)
          } else {
            stands_for(field.node, kept[i].node, fields[i].node)
          }
      }
    }
    (:list(_, shape), :items(kept), :items(items)) => kept.size == items.size
      and every i, item in items { stands_for(shape, kept[i], item) }
    (:map(_, shape), :entries(kept), :entries(entries)) => {
      kept.size == entries.size and every i, entry in entries {
        kept[i].key == entry.key and stands_for(shape, kept[i].node, entry.node)
      }
    }
    (:section(_, shape), :section(:present, kept), :section(:present, inner)) =>
      stands_for(shape, kept, inner)
    else => is_written_alike(short, full)
  }
}

// Whether a document that leaves the field out is accepted, and gets this.
pub spec fn is_given(schema: Node, tree: Node) -> Bool {
  not is_required(schema) and is_written_alike(left_out(schema), tree)
}

spec fn is_written_alike(a: Node, b: Node) -> Bool {
  is_absent(a) == is_absent(b) and json_of(a) == json_of(b)
}
