// Says that steps lose no value and make up no section or entry, by counting each before and after.
// This doesn't ask where a step should put them, so it would catch a mistake in edit_meaning.stet.
//
// Values and outlines are counted in the same way, with two differences. A step can add a value, so
// that count may rise. And only outlines are counted inside a section that isn't present.
import ./edit_meaning { position }
import ./filled_trees { default_of }
import ./step_meaning { action_of, after_steps, target_of }
import ../core/declarations { Step }
import ../core/edits { Action }
import ../core/nodes { Node, Presence }
import ../core/paths { Segment }

// A value is given as its JSON.
pub type Counted = value(Text) | outline(Outline)

// What can be seen of a section or a map without opening it. A map's keys are in order.
pub type Outline = absent | null | present | keys(List<Text>)

// Whether each of a document's values is still there after the steps, as many times as it was
// before, apart from those that were in a field when it was dropped.
pub spec fn only_drops_lose(tree: Node, steps: [Step]) -> Bool {
  every value: Text {
    count(after_steps(tree, steps), :value(value)) >= undropped(tree, steps, :value(value))
  }
}

// Whether the steps leave exactly as many sections and maps with each outline as there were, apart
// from those that were in a field when it was dropped.
pub spec fn keeps_outlines(tree: Node, steps: [Step]) -> Bool {
  every outline: Outline {
    count(after_steps(tree, steps), :outline(outline)) == undropped(tree, steps, :outline(outline))
  }
}

pub spec fn count(tree: Node, counted: Counted) -> Int {
  claim result >= 0

  inside = match tree {
    :object(_, fields) => fields.sum(field => count(field.node, counted))
    :items(items) => items.sum(item => count(item, counted))
    :entries(entries) => entries.sum(entry => count(entry.node, counted))
    :section(presence, inner) => if looks_inside(presence, counted) {
      count(inner, counted)
    } else {
      0
    }
    :value(_, _) | :json(_) | :list(_, _) | :map(_, _) => 0
  }

  if is_one(tree, counted) { inside + 1 } else { inside }
}

pub spec fn is_one(tree: Node, counted: Counted) -> Bool {
  match counted {
    :value(value) => holds_value(tree, value)
    :outline(outline) => has_outline(tree, outline)
  }
}

// A field that was left out holds the default that it was given, so a step that changed that
// default would lose a value.
spec fn holds_value(tree: Node, value: Text) -> Bool {
  match tree {
    :json(text) => text == value
    :value(_, :default(given, _, exits)) => default_of(given, exits) == value
    else => false
  }
}

// A section or a map that a step added has no outline. It's written as absent, or as empty.
spec fn has_outline(tree: Node, outline: Outline) -> Bool {
  match outline {
    :absent => tree is :section(:absent, _)
    :null => tree is :section(:null, _)
    :present => tree is :section(:present, _)
    :keys(keys) => tree is :entries(entries) and entries.map(entry => entry.key) == keys
  }
}

// A section that isn't present holds no values, though its fields have defaults. But the sections
// and maps in it can move out, and then they have to be absent and empty still.
pub spec fn looks_inside(section: Presence, counted: Counted) -> Bool {
  section is :present or counted is :outline(_)
}

// The tree's count, less what was in each field when a step dropped it.
pub spec fn undropped(tree: Node, steps: [Step], counted: Counted) -> Int {
  last = steps.last() else return count(tree, counted)
  earlier = steps[..steps.size - 1]
  undropped(tree, earlier, counted)
    - dropped_by(after_steps(tree, earlier), target_of(last), action_of(last), counted)
}

// The count for the fields that a drop names. Any other action has none.
pub spec fn dropped_by(tree: Node, at: [Segment], action: Action, counted: Counted) -> Int {
  :drop(names) = action else return 0
  if at.size == 0 { return count_at(tree, names, counted) }
  match (at[0], tree) {
    (_, :section(presence, inner)) if looks_inside(presence, counted) =>
      dropped_by(inner, at, action, counted)
    (:field(name), :object(_, fields)) => {
      index = position(fields, name) else return 0
      dropped_by(fields[index].node, at[1..], action, counted)
    }
    (:items, :items(items)) => items.sum(item => dropped_by(item, at[1..], action, counted))
    (:entries, :entries(entries)) =>
      entries.sum(entry => dropped_by(entry.node, at[1..], action, counted))
    else => 0
  }
}

// The count for the field that the names lead to.
pub spec fn count_at(tree: Node, names: [Text], counted: Counted) -> Int {
  if names.size == 0 { return count(tree, counted) }
  if tree is :section(presence, inner) and looks_inside(presence, counted) {
    return count_at(inner, names, counted)
  }

  :object(_, fields) = tree else return 0
  index = position(fields, names[0]) else return 0
  count_at(fields[index].node, names[1..], counted)
}
