// Proves that the short form keeps the promises in short_form_rules.stet.
import ../core/nodes { Node }
import ../core/rows { Row }
import ../definitions/filled_trees { filled }
import ../definitions/history_meaning { as_declared }
import ../definitions/short_form_rules { has_no_defaults, is_given, stands_for }
import ../definitions/short_trees { is_left_out, shortened }

pub proof fn only_defaults_go(outcome: Node, row: Row) {
  claim is_sound(outcome, row)

  match outcome {
    :object(_, fields) => {
      prove every field in fields {
        is_sound(field.node, row) and is_put_back(field.node, row)
      } by {
        only_defaults_go(field.node, row)
        what_goes_is_put_back(field.node, row)
      }
    }
    :list(some(origin), item) if row.get(origin) is some(:rows(rows)) => {
      prove every i in 0..rows.size { is_sound(item, rows[i]) } by {
        only_defaults_go(item, rows[i])
      }
    }
    :map(some(origin), entry) if row.get(origin) is some(:keyed_rows(rows)) => {
      prove every i in 0..rows.size { is_sound(entry, rows[i].row) } by {
        only_defaults_go(entry, rows[i].row)
      }
    }
    :section(_, inner) => only_defaults_go(inner, row)
    else => {}
  }
}

pub spec fn is_sound(outcome: Node, row: Row) -> Bool {
  schema = as_declared(outcome)
  full = filled(outcome, row)
  short = shortened(schema, full)
  has_no_defaults(schema, short) and stands_for(schema, short, full)
}

spec fn is_put_back(outcome: Node, row: Row) -> Bool {
  schema = as_declared(outcome)
  full = filled(outcome, row)
  not is_left_out(schema, full) or is_given(schema, full)
}

proof fn what_goes_is_put_back(outcome: Node, row: Row) {
  claim is_put_back(outcome, row)

  if outcome is :object(_, fields) {
    prove every field in fields { is_put_back(field.node, row) } by {
      what_goes_is_put_back(field.node, row)
    }
  }
}
