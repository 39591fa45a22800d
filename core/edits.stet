// Runs one step on a tree.
import ./declarations { Reason, Step }
import ./nodes { Default, Exit, Field, Node, Presence }
import ./paths { Segment }
import ../definitions/edit_meaning {
  action_fits, after_action, after_all, after_edit, after_leaving, all_fit, attached, detached,
  fits, found, has_field, has_named_fields, has_parent, is_free, is_in_section, move_fits, moved,
  position, reads_nothing, taken,
}
import ../definitions/shape_meaning { is_required }
import ../definitions/step_meaning {
  action_of, is_well_formed, names_in, step_fits, target_of, up_to_last_brackets,
}

// A step whose paths have been parsed. The action happens at each node that `at` reaches.
pub type Edit {
  pub readonly step: Step,
  pub readonly at: List<Segment>,
  pub readonly action: Action,
}
  // An edit does what its step says.
  claim @at == target_of(@step) and @action == action_of(@step)
  claim is_well_formed(@step) and reads_nothing(@action)

// A List<Text> leads from that node down through objects. A rename is a move.
pub type Action =
  | add(to: List<Text>, node: Node)
  | drop(List<Text>)
  | move(from: List<Text>, to: List<Text>)
  | wrap(Text)
  | unwrap(Text)
  | change_default(Default)

// An action that's about a field has a name for it.
fn has_names(action: Action) -> Bool {
  match action {
    :add(names, _) | :drop(names) => names.size > 0
    :move(from, to) => from.size > 0 and to.size > 0
    :wrap(_) | :unwrap(_) | :change_default(_) => true
  }
}

// Refuses a step that would be wrong whatever the schema.
pub fn compile(step: Step) -> Edit fails Reason {
  claim succeeds == is_well_formed(step)
  claim if succeeds { identical(result.step, step) }

  match step {
    :add(path, shape) => {
      (at, names) = split_field_path(path)
      node = nodes.from_shape(shape)
      if needs_a_value(node) { fail :no_default }
      Edit { step, at, action: :add(names, node) }
    }
    :drop(path) => {
      (at, names) = split_field_path(path)
      Edit { step, at, action: :drop(names) }
    }
    :rename(path, name) => {
      (at, from) = split_field_path(path)
      Edit { step, at, action: checked_move(from, from[..from.size - 1] + [checked_name(name)]) }
    }
    :move(path, destination) => {
      (at, from) = split_field_path(path)
      (destination_at, to) = split_field_path(destination)

      // Many items have no single value to give, and an empty list has nowhere to keep one.
      if at != destination_at { fail crossing(at, destination_at) }
      Edit { step, at, action: checked_move(from, to) }
    }
    :wrap(path, name) => Edit { step, at: parse_path(path), action: :wrap(checked_name(name)) }
    :unwrap(path, name) => Edit { step, at: parse_path(path), action: :unwrap(checked_name(name)) }
    :change_default(path, value) => {
      Edit { step, at: parse_path(path), action: :change_default(Frozen.of(value.json())) }
    }
  }
}

// Why a field can't move between what these two paths reach.
fn crossing(from: [Segment], to: [Segment]) -> Reason {
  var shared = 0
  while shared < min(from.size, to.size) and from[shared] == to[shared] { shared += 1 }
  crosses_a_map = from[shared..].has(:entries) or to[shared..].has(:entries)
  if crosses_a_map { :across_a_map } else { :across_a_list }
}

fn checked_move(from: [Text], to: [Text]) -> Action fails Reason {
  if to.first_items(from.size) == from { fail :into_itself }
  :move(from, to)
}

fn parse_path(text: Str) -> List<Segment> fails Reason {
  paths.parse(text) else fail :bad_path(text)
}

// Splits a path after its last [] or [*], and returns the rest as names.
fn split_field_path(text: Str) -> (List<Segment>, List<Text>) fails Reason {
  claim succeeds == (names_in(text).size > 0)
  claim if succeeds {
    result.0 == up_to_last_brackets(text) and result.1 == names_in(text)
  }

  var at = parse_path(text), names = List<Text>()
  spec whole = at
  while at.last() is some(:field(name)) {
    invariant at.size + names.size == whole.size and at == whole[..at.size]
    invariant every i, each_name in names { whole[at.size + i] == :field(each_name) }

    names.insert(0, name)
    _ = at.pop()
  }

  if names.is_empty() { fail :bad_path(text) }
  (at, names)
}

fn checked_name(name: Str) -> Text fails Reason {
  if name.is_empty() { fail :empty_name }
  name
}

// Whether an older document would have to supply a value for this new node.
fn needs_a_value(node: Node) -> Bool {
  claim result == is_required(node)

  match node {
    :value(_, rule) => rule is :required
    :object(_, fields) => fields.any(field => needs_a_value(field.node))
    :list(_, _) | :map(_, _) | :section(_, _) | :json(_) | :items(_) | :entries(_) => false
  }
}

// Takes a schema past one more of a release's steps.
pub fn advance(edit schema: Node, change: Edit, version_field: Str) fails Reason {
  claim succeeds == step_fits(old schema, change.step, version_field)
  claim if succeeds { schema == after_edit(old schema, change.at, change.action) }
  claim if succeeds { has_named_fields(old schema, change.at, change.action) }

  apply(edit schema, change.at, change.action)
  check_version_field(schema, version_field)
}

// A field with this name would collide with the document's version.
pub fn check_version_field(schema: Node, version_field: Str) fails Reason {
  claim succeeds == not has_field(schema, version_field)

  if schema is :object(_, fields) and fields.any(field => field.name == version_field) {
    fail :already_exists(version_field)
  }
}

pub fn apply_all(edit node: Node, changes: [Edit]) fails Reason {
  claim succeeds == all_fit(old node, changes)
  claim if succeeds { node == after_all(old node, changes) }

  for done, change in changes {
    invariant node == after_all(old node, changes[..done]) and all_fit(old node, changes[..done])

    apply(edit node, change.at, change.action)
  }
}

// After a failure the tree may be half changed, and has to be thrown away.
pub fn apply(edit node: Node, at: [Segment], action: Action) fails Reason {
  require has_names(action)
  claim succeeds == fits(old node, at, action)
  claim if succeeds { node == after_edit(old node, at, action) }
  claim if not has_named_fields(old node, at, action) { fails }

  segment = at.first() else return act(edit node, action)

  // allow(may-not-terminate): each call goes further into the declared schema.
  if edit node is :section(_, inner) { return apply(edit inner, at, action) }
  match segment {
    :field(name) => {
      if node is :map(_, _) { fail :names_a_key(name) }
      :object(_, fields) = edit node else fail :missing(name)
      index = find_field(fields, name)

      // allow(deep-input): the depth is that of a declared path, and never a document's.
      apply(edit fields[index].node, at[1..], action)
    }
    :items => match edit node {
      :list(_, item) => {
        was_a_section = item is :section(_, _)
        apply(edit item, at[1..], action)
        if item is :value(_, :optional) { fail :optional_item }
        if item is :section(_, _) and not was_a_section { fail :unwraps_to_a_section }
      }
      :items(items) => {
        spec before = items
        for index, edit item in items {
          invariant items.size == before.size
          invariant every i in 0..index { items[i] == after_edit(before[i], at[1..], action) }

          apply(edit item, at[1..], action)
        }
      }
      else => fail :not_a_list
    }
    :entries => match edit node {
      :map(_, entry) => {
        was_a_section = entry is :section(_, _)
        apply(edit entry, at[1..], action)
        if entry is :value(_, :optional) { fail :optional_entry }
        if entry is :section(_, _) and not was_a_section { fail :unwraps_to_a_section }
      }
      :entries(entries) => {
        spec before = entries
        for index, edit entry in entries {
          invariant entries.size == before.size
          invariant every i in 0..index {
            entries[i].key == before[i].key
              and entries[i].node == after_edit(before[i].node, at[1..], action)
          }

          apply(edit entry.node, at[1..], action)
        }
      }
      else => fail :not_a_map
    }
  }
}

fn act(edit node: Node, action: Action) fails Reason {
  require has_names(action)
  claim succeeds == action_fits(old node, action)
  claim if succeeds { node == after_action(old node, action) }
  claim if succeeds { has_named_fields(old node, [], action) }

  match action {
    :add(to, added) => attach(edit node, to, added)
    :drop(from) => _ = detach(edit node, from)
    :move(from, to) => move(edit node, from, to)
    :wrap(name) => {
      inner = replace(edit node, :items([]))
      node = :object(none, [Field { name, node: inner }])
    }
    :unwrap(name) => {
      if node is :section(_, _) { fail :unwraps_a_section }
      inner = detach(edit node, [name])
      if node is :object(_, [_, ..]) { fail :not_the_only_field(name) }
      node = inner
    }
    :change_default(value) => match edit node {
      :value(_, :default(_, current, _)) => current = value
      :json(_) => {}  // The document has a value of its own.
      else => fail :no_default
    }
  }
}

fn move(edit node: Node, from: [Text], to: [Text]) fails Reason {
  require from.size > 0, to.size > 0
  claim succeeds == move_fits(old node, from, to)
  claim if succeeds { node == moved(old node, from, to) }
  claim if succeeds {
    found(old node, from) is not none and has_parent(detached(old node, from), to)
  }

  // The field stays in any section that holds both its places.
  if edit node is :section(_, inner) { return move(edit inner, from, to) }
  if from.size > 1 and to.size > 1 and from[0] == to[0] and edit node is :object(_, fields) {
    index = find_field(fields, from[0])
    return move(edit fields[index].node, from[1..], to[1..])
  }

  leaves = passes_a_section(node, from)
  field = detach(edit node, from)
  may_lack_a_value = leaves and needs_a_value(field)
  enters = passes_a_section(node, to)
  attach(edit node, to, field)
  if enters { fail :into_a_section }
  if may_lack_a_value { fail :required_leaves_a_section }
}

fn passes_a_section(node: Node, names: [Text]) -> Bool {
  require names.size > 0
  claim result == is_in_section(node, names)

  :object(_, fields) = node else return node is :section(_, _)
  names.size > 1
    and fields.find_where(field => field.name == names[0]) is some(index)
    and passes_a_section(fields[index].node, names[1..])
}

// Removes the field that the names lead to, and returns it as it is outside any section on the way.
fn detach(edit node: Node, names: [Text]) -> Node fails Reason {
  require names.size > 0
  claim succeeds == (found(old node, names) is not none)
  claim if succeeds {
    taken(old node, names) == result and node == detached(old node, names)
  }

  claim if succeeds and found(old node, names) is some(before) {
    is_required(result) == is_required(before)
  }

  if edit node is :section(presence, inner) { return leave(detach(edit inner, names), presence) }
  if node is :map(_, _) { fail :names_a_key(names[0]) }
  :object(_, fields) = edit node else fail :missing(names[0])
  index = find_field(fields, names[0])
  if names.size == 1 {
    fields.remove(index).node
  } else {
    detach(edit fields[index].node, names[1..])
  }
}

// Returns what a field becomes as it leaves a section.
fn leave(node: Node, section: Presence) -> Node {
  claim result == after_leaving(node, section) and is_required(result) == is_required(node)

  match node {
    :value(origin, :default(_, current, _)) if section is :added =>
      :value(origin, :default(current, current, []))
    :value(origin, :default(given, current, exits)) if nodes.has_changed(given, current, exits) =>
      :value(origin, :default(given, current, exits + [Exit { section, default: current }]))
    :object(origin, fields) => :object(origin, fields.map(field => Field {
      name: field.name,
      node: leave(field.node, section),
    }))
    else => node
  }
}

// Adds a field under the last of the names. The others have to lead to an object.
fn attach(edit node: Node, names: [Text], take added: Node) fails Reason {
  require names.size > 0
  claim succeeds == is_free(old node, names)
  claim if succeeds { node == attached(old node, names, old added) }
  claim if succeeds { has_parent(old node, names) }

  // Nothing is overwritten.
  claim if succeeds { found(old node, names) is none }

  if edit node is :section(_, inner) { return attach(edit inner, names, added) }
  if node is :map(_, _) { fail :names_a_key(names[0]) }
  :object(_, fields) = edit node else fail :not_an_object
  if names.size == 1 { return nodes.insert_field(edit fields, names[0], added) }
  index = find_field(fields, names[0])
  attach(edit fields[index].node, names[1..], added)
}

fn find_field(fields: [Field], name: Str) -> Int fails Reason {
  claim if succeeds { position(fields, name) == result }

  fields.find_where(field => field.name == name) else fail :missing(name)
}
