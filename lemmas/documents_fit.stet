// Proves that steps that fit a schema fit each of its documents.
import ./filling_commutes { detaching_commutes, finding_commutes, steps_commute_with_filling }
import ../core/edits { Action, Edit }
import ../core/nodes { Node }
import ../core/paths { Segment }
import ../core/rows { Row }
import ../definitions/edit_meaning {
  action_fits, after_all, all_fit, detached, fits, found, have_same_start, is_free, move_fits,
  position,
}
import ../definitions/filled_trees { filled }
import ../definitions/shape_meaning { is_required }

pub proof fn steps_fit_documents(node: Node, changes: [Edit], row: Row) {
  require all_fit(node, changes)
  claim all_fit(filled(node, row), changes)

  prove every i, change in changes {
    fits(after_all(filled(node, row), changes[..i]), change.at, change.action)
  } by {
    steps_commute_with_filling(node, changes[..i], row)
    edit_fits_documents(after_all(node, changes[..i]), change.at, change.action, row)
  }
}

proof fn edit_fits_documents(node: Node, at: [Segment], action: Action, row: Row) {
  require fits(node, at, action)
  claim fits(filled(node, row), at, action)

  if at.size == 0 {
    action_fits_documents(node, action, row)
  } else if node is :section(_, inner) {
    edit_fits_documents(inner, at, action, row)
  } else if at[0] is :field(name) {
    if node is :object(_, fields) and position(fields, name) is some(index) {
      edit_fits_documents(fields[index].node, at[1..], action, row)
    }
  } else if node is :list(some(origin), item) and row.get(origin) is some(:rows(rows)) {
    prove every i in 0..rows.size { fits(filled(item, rows[i]), at[1..], action) } by {
      edit_fits_documents(item, at[1..], action, rows[i])
    }
  } else if node is :map(some(origin), entry) and row.get(origin) is some(:keyed_rows(rows)) {
    prove every i in 0..rows.size { fits(filled(entry, rows[i].row), at[1..], action) } by {
      edit_fits_documents(entry, at[1..], action, rows[i].row)
    }
  }
}

proof fn action_fits_documents(node: Node, action: Action, row: Row) {
  require action_fits(node, action)
  claim action_fits(filled(node, row), action)

  match action {
    :add(to, _) => places_stay_free(node, to, row)
    :drop(from) => finding_commutes(node, from, row)
    :move(from, to) => move_fits_documents(node, from, to, row)
    :wrap(_) | :unwrap(_) | :change_default(_) => {}
  }
}

proof fn move_fits_documents(node: Node, from: [Text], to: [Text], row: Row) {
  require move_fits(node, from, to)
  claim move_fits(filled(node, row), from, to)

  if node is :section(_, inner) {
    move_fits_documents(inner, from, to, row)
  } else if have_same_start(from, to) {
    if node is :object(_, fields) and position(fields, from[0]) is some(index) {
      move_fits_documents(fields[index].node, from[1..], to[1..], row)
    }
  } else {
    // The field is still found, and each of its places is in the same sections.
    finding_commutes(node, from, row)
    finding_commutes(detached(node, from), to, row)
    if found(node, from) is some(field) { nothing_becomes_required(field, row) }
    detaching_commutes(node, from, row)
    places_stay_free(detached(node, from), to, row)  // Its new place is still free.
  }
}

proof fn nothing_becomes_required(node: Node, row: Row) {
  claim is_required(node) or not is_required(filled(node, row))

  if node is :object(_, fields) {
    prove every field in fields {
      is_required(field.node) or not is_required(filled(field.node, row))
    } by {
      nothing_becomes_required(field.node, row)
    }
  }
}

proof fn places_stay_free(node: Node, names: [Text], row: Row) {
  require is_free(node, names)
  claim is_free(filled(node, row), names)

  if node is :section(_, inner) { places_stay_free(inner, names, row) }
  if names.size > 1 and node is :object(_, fields) and position(fields, names[0]) is some(index) {
    places_stay_free(fields[index].node, names[1..], row)
  }
}
