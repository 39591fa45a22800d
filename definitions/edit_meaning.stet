// What an edit does to a tree, and whether it fits. Where one doesn't fit, these leave the tree as
// it is.
import ./shape_meaning { is_required }
import ../core/edits { Action, Edit }
import ../core/nodes { Entry, Exit, Field, Node, Presence }
import ../core/paths { Segment }

// The tree after each of the edits in turn.
pub spec fn after_all(node: Node, changes: [Edit]) -> Node {
  last = changes.last() else return node
  after_edit(after_all(node, changes[..changes.size - 1]), last.at, last.action)
}

pub spec fn after_edit(node: Node, at: [Segment], action: Action) -> Node {
  if at.size == 0 { return after_action(node, action) }
  match (at[0], node) {
    (_, :section(presence, inner)) => :section(presence, after_edit(inner, at, action))
    (:field(name), :object(origin, fields)) => {
      index = position(fields, name) else return node
      :object(origin, with_node_at(fields, index, after_edit(fields[index].node, at[1..], action)))
    }
    (:items, :list(origin, item)) => :list(origin, after_edit(item, at[1..], action))
    (:items, :items(items)) => :items(items.map(item => after_edit(item, at[1..], action)))
    (:entries, :map(origin, entry)) => :map(origin, after_edit(entry, at[1..], action))
    (:entries, :entries(entries)) => :entries(entries.map(entry => Entry {
      key: entry.key,
      node: after_edit(entry.node, at[1..], action),
    }))
    else => node
  }
}

pub spec fn after_action(node: Node, action: Action) -> Node {
  match action {
    :add(to, added) => attached(node, to, added)
    :drop(from) => detached(node, from)
    :move(from, to) => moved(node, from, to)
    :wrap(name) => :object(none, [Field { name, node }])
    :unwrap(name) => found(node, [name]) else node
    :change_default(value) => {
      if node is :value(origin, :default(given, _, exits)) {
        :value(origin, :default(given, value, exits))
      } else {
        node
      }
    }
  }
}

// A move happens in the innermost object that holds both its ends.
pub spec fn moved(node: Node, from: [Text], to: [Text]) -> Node {
  if node is :section(presence, inner) { return :section(presence, moved(inner, from, to)) }
  if have_same_start(from, to) {
    :object(origin, fields) = node else return node
    index = position(fields, from[0]) else return node
    return :object(
      origin,
      with_node_at(fields, index, moved(fields[index].node, from[1..], to[1..])),
    )
  }

  field = taken(node, from) else return node
  attached(detached(node, from), to, field)
}

// Whether both lead into the same field.
pub spec fn have_same_start(from: [Text], to: [Text]) -> Bool {
  from.size > 1 and to.size > 1 and from[0] == to[0]
}

// The field that the names lead to, if there is one.
pub spec fn found(node: Node, names: [Text]) -> Node? {
  if names.size == 0 { return node }
  if node is :section(_, inner) { return found(inner, names) }
  :object(_, fields) = node else return none
  found(fields[try position(fields, names[0])].node, names[1..])
}

// The same field, once it has left each section on the way.
pub spec fn taken(node: Node, names: [Text]) -> Node? {
  if names.size == 0 { return node }
  if node is :section(presence, inner) { return after_leaving(try taken(inner, names), presence) }
  :object(_, fields) = node else return none
  taken(fields[try position(fields, names[0])].node, names[1..])
}

// A field that leaves a section that isn't present has no value, and gets its current defaults. One
// that hasn't changed needs no exit, since any section that it left before was inside this one.
pub spec fn after_leaving(node: Node, presence: Presence) -> Node {
  match node {
    :value(origin, :default(given, current, exits)) => {
      if presence is :added { return :value(origin, :default(current, current, [])) }
      if current == (exits.last()?.default else given) { return node }
      if exits.size >= 1 << 48 { return node }  // No list can be longer.
      :value(
        origin,
        :default(given, current, exits + [Exit { section: presence, default: current }]),
      )
    }
    :object(origin, fields) => :object(origin, fields.map(field => Field {
      name: field.name,
      node: after_leaving(field.node, presence),
    }))
    else => node
  }
}

pub spec fn detached(node: Node, names: [Text]) -> Node {
  if names.size == 0 { return node }
  if node is :section(presence, inner) { return :section(presence, detached(inner, names)) }
  :object(origin, fields) = node else return node
  index = position(fields, names[0]) else return node
  if names.size == 1 { return :object(origin, fields.without(index)) }
  :object(origin, with_node_at(fields, index, detached(fields[index].node, names[1..])))
}

pub spec fn attached(node: Node, names: [Text], added: Node) -> Node {
  if names.size == 0 { return node }
  if node is :section(presence, inner) { return :section(presence, attached(inner, names, added)) }
  :object(origin, fields) = node else return node
  if names.size == 1 {
    if fields.size >= 1 << 48 { return node }  // No list can be longer.
    return :object(origin, inserted(fields, names[0], added))
  }

  index = position(fields, names[0]) else return node
  :object(origin, with_node_at(fields, index, attached(fields[index].node, names[1..], added)))
}

// Whether the way to the field goes through a section.
pub spec fn is_in_section(node: Node, names: [Text]) -> Bool {
  if names.size == 0 { return false }
  :object(_, fields) = node else return node is :section(_, _)
  position(fields, names[0]) is some(index) and is_in_section(fields[index].node, names[1..])
}

pub spec fn has_field(node: Node, name: Text) -> Bool {
  node is :object(_, fields) and position(fields, name) is not none
}

pub spec fn position(fields: [Field], name: Text) -> Int? {
  fields.find_where(field => field.name == name)
}

pub spec fn sorted_position(fields: [Field], name: Text) -> Int {
  fields.find_where(field => field.name > name) else fields.size
}

pub spec fn inserted(fields: [Field], name: Text, node: Node) -> [Field] {
  if name.size > Size.max_items() { return fields }  // No text can be longer.
  at = sorted_position(fields, name)
  fields[..at] + [Field { name, node }] + fields[at..]
}

pub spec fn with_node_at(fields: [Field], index: Int, node: Node) -> [Field] {
  require 0 <= index < fields.size

  fields.with_item_at(index, Field { name: fields[index].name, node })
}

// What a step adds takes nothing from the document.
pub spec fn reads_nothing(action: Action) -> Bool {
  if action is :add(_, added) { is_new(added) } else { true }
}

pub spec fn is_new(node: Node) -> Bool {
  match node {
    :value(origin, rule) => origin is none and rule is not :default(_, _, [_, ..])
    :list(origin, _) | :map(origin, _) => origin is none
    :object(origin, fields) => origin is none and every field in fields { is_new(field.node) }
    :section(presence, inner) => presence is :added and is_new(inner)
    :json(_) | :items(_) | :entries(_) => false
  }
}

// Whether the schema has every field that the edit names, apart from the one that it creates.
pub spec fn has_named_fields(schema: Node, at: [Segment], action: Action) -> Bool {
  if at.size == 0 {
    return match action {
      :add(to, _) => has_parent(schema, to)
      :drop(from) => found(schema, from) is not none
      :move(from, to) => found(schema, from) is not none and has_parent(detached(schema, from), to)
      :unwrap(name) => found(schema, [name]) is not none
      :wrap(_) | :change_default(_) => true
    }
  }

  match (at[0], schema) {
    (_, :section(_, inner)) => has_named_fields(inner, at, action)
    (:field(name), :object(_, fields)) => {
      position(fields, name) is some(index)
        and has_named_fields(fields[index].node, at[1..], action)
    }
    (:items, :list(_, item)) | (:entries, :map(_, item)) => has_named_fields(item, at[1..], action)
    (:items, :items(_)) | (:entries, :entries(_)) => true
    else => false
  }
}

pub spec fn has_parent(node: Node, names: [Text]) -> Bool {
  names.size > 0 and found(node, names[..names.size - 1]) is some(:object(_, _) | :section(_, _))
}

// Whether each edit fits the tree that the earlier ones left.
pub spec fn all_fit(node: Node, changes: [Edit]) -> Bool {
  every i, change in changes {
    fits(after_all(node, changes[..i]), change.at, change.action)
  }
}

// Whether the edit can be made, wherever its path reaches. One that doesn't fit is refused.
pub spec fn fits(node: Node, at: [Segment], action: Action) -> Bool {
  if at.size == 0 { return action_fits(node, action) }
  match (at[0], node) {
    (_, :section(_, inner)) => fits(inner, at, action)
    (:field(name), :object(_, fields)) => {
      position(fields, name) is some(index) and fits(fields[index].node, at[1..], action)
    }
    (:items, :list(_, item)) | (:entries, :map(_, item)) => {
      fits(item, at[1..], action) and not leaves_a_hole(item, after_edit(item, at[1..], action))
    }
    (:items, :items(items)) => every item in items { fits(item, at[1..], action) }
    (:entries, :entries(entries)) => every entry in entries { fits(entry.node, at[1..], action) }
    else => false
  }
}

// Whether an item or an entry could be absent after an edit. One that was a section all along can
// only be null.
pub spec fn leaves_a_hole(before: Node, after: Node) -> Bool {
  after is :value(_, :optional) or (after is :section(_, _) and before is not :section(_, _))
}

pub spec fn action_fits(node: Node, action: Action) -> Bool {
  match action {
    :add(to, _) => is_free(node, to)
    :drop(from) => from.size > 0 and found(node, from) is not none
    :move(from, to) => move_fits(node, from, to)
    :wrap(_) => true
    :unwrap(name) => node is :object(_, [only]) and only.name == name
    :change_default(_) => node is :value(_, :default(_, _, _)) | :json(_)
  }
}

pub spec fn move_fits(node: Node, from: [Text], to: [Text]) -> Bool {
  if node is :section(_, inner) { return move_fits(inner, from, to) }
  if have_same_start(from, to) {
    return node is :object(_, fields)
      and position(fields, from[0]) is some(index)
      and move_fits(fields[index].node, from[1..], to[1..])
  }

  from.size > 0
    and found(node, from) is some(field)
    and not (is_in_section(node, from) and is_required(field))
    and is_free(detached(node, from), to)
    and not is_in_section(detached(node, from), to)
}

// Whether the names lead to an object that has no field with the last of them, and room for one.
pub spec fn is_free(node: Node, names: [Text]) -> Bool {
  if names.size == 0 { return false }
  if node is :section(_, inner) { return is_free(inner, names) }
  :object(_, fields) = node else return false
  if names.size == 1 {
    return position(fields, names[0]) is none and fields.size < 1 << 48 and names[0].size <= 1 << 48
  }

  position(fields, names[0]) is some(index) and is_free(fields[index].node, names[1..])
}
