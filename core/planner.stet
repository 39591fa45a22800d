// Proposes a short list of steps that turns a schema into its outcome.
//
// It never sees the steps that were declared, only where each node began and where it ended. So a
// node that was renamed many times moves once, and one that came and went isn't there at all.
import ./declarations { Shape, Step }
import ./nodes { Node }
import ./paths { Segment }

// A piece is a node of either tree, and is known by its index in `Planner.pieces`.
type Id = Int
data Place { parent: Id, name: Text }

type Piece {
  now: Place? = none,   // None until it's added, and once it's gone.
  goal: Place? = none,  // None if it has to go.
  children: Map<Text, Id> = Map(),
  goal_children: Map<Text, Id> = Map(),
  leaf: Node? = none,  // None for an object.
}

// The parent of the top node, which can be wrapped and unwrapped but has no name to change.
const outside: Id = 0

// Working around an object takes three steps, so a wrap or an unwrap is worth two more.
const max_extra_steps = 2

// Plans the document itself, or the items of one list. Nothing moves between those, so a list is a
// leaf here, and its items get a planner of their own.
type Planner {
  prefix: List<Segment>,
  version_field: Text,
  pieces: List<Piece> = [Piece {}],
  steps: List<Step> = [],
}

pub fn propose(schema: Node, outcome: Node, version_field: Str) -> List<Step> {
  rearrange(schema, outcome, [], version_field) + default_changes(outcome, [])
}

fn rearrange(schema: Node, outcome: Node, prefix: [Segment], version_field: Str) -> List<Step> {
  var planner = Planner { prefix, version_field }
  top = Place { parent: outside, name: "" }
  planner.note_start(schema, top)
  planner.set_goal(planner.note_goals(outcome), top)
  planner.reuse_objects()

  order = planner.in_goal_order(outside)[1..]
  loop {
    count = planner.steps.size
    planner.drop_unwanted()
    for id in order { planner.try_to_settle(id) }
    if planner.steps.size == count and not planner.make_way(order) { return planner.steps }
  }
}

fn default_changes(node: Node, path: [Segment]) -> List<Step> {
  match node {
    :value(_, :default(given, current)) if given != current => {
      [:change_default(paths.format(path), nodes.default_tree(current))]
    }
    :object(_, fields) =>
      fields.flat_map(field => default_changes(field.node, path + [:field(field.name)]))
    :list(_, item) => default_changes(item, path + [:items])
    else => []
  }
}

// Adds the pieces in the order of their numbers, so a piece's id is its origin plus 1.
fn Planner.note_start(edit self, node: Node, place: Place) {
  id = @add_piece(node)
  @put(id, place)
  if node is :object(_, fields) {
    for field in fields {
      @note_start(field.node, Place { parent: id, name: field.name })
    }
  }
}

// Returns the node's piece, having given a goal to everything inside it. It plans each list's items
// as it comes to them, while the list is still where it began.
fn Planner.note_goals(edit self, node: Node) -> Id {
  id = if node.origin() is some(origin) { origin + 1 } else { @add_piece(node) }
  match node {
    :object(_, fields) => for field in fields {
      @set_goal(@note_goals(field.node), Place { parent: id, name: field.name })
    }
    :list(some(_), item) => {
      some(:list(_, first_item)) = @pieces[id].leaf else panic("a list was always a list")
      @steps.append(rearrange(first_item, item, @path(id) + [:items], @version_field))
    }
    else => {}
  }

  id
}

fn Planner.add_piece(edit self, node: Node) -> Id {
  @pieces.push(Piece { leaf: if node is :object(_, _) { none } else { node } })
  @pieces.size - 1
}

fn Planner.set_goal(edit self, id: Id, place: Place) {
  @pieces[id].goal = place
  @pieces[place.parent].goal_children[place.name] = id
}

// Where a new object would get just the fields of one that has to go, keeps the old one instead.
fn Planner.reuse_objects(edit self) {
  for id in reverse 1..@pieces.size {  // Inner objects come first.
    if @exists(id) { continue }
    fields = @pieces[id].goal_children.values()
    first = fields.first() else continue
    holder = @pieces[first].now?.parent else continue
    if holder == outside or not @has_to_go(holder) { continue }
    if @pieces[holder].children.values().sorted() != fields.sorted() { continue }

    for field in fields {
      @set_goal(field, Place { parent: holder, name: @goal(field).name })
    }

    @set_goal(holder, @goal(id))
    @pieces[id] = Piece {}
  }
}

// Drops what has to go, as high up as it can, once nothing inside it is still needed.
fn Planner.drop_unwanted(edit self) {
  for id in 1..@pieces.size {
    place = @pieces[id].now else continue
    if not @has_to_go(place.parent) and @is_unwanted(id) { @drop(id) }
  }
}

// Takes a piece to its goal, or nearer to it, unless that has to wait for another piece.
fn Planner.try_to_settle(edit self, id: Id) {
  goal = @goal(id)
  if @pieces[id].now == goal or not @exists(goal.parent) or @is_inside(goal.parent, id) { return }
  occupant = @occupant(goal) else return @bring(id, goal)
  if @has_to_go(occupant) { @try_to_unwrap(occupant, id) } else { @try_to_wrap(occupant, id) }
}

// Makes the new object `id` by wrapping the occupant of its place, if that belongs inside it.
fn Planner.try_to_wrap(edit self, occupant: Id, id: Id) {
  name = @name_toward(id, occupant) else return
  additions =
    @pieces[id].goal_children.count((other, child) => other != name and not @exists(child))
  if additions <= max_extra_steps or @is_top(occupant) { @wrap(occupant, id, name) }
}

// Removes an object that's in the way of `id`, if all that's needed from it belongs there.
fn Planner.try_to_unwrap(edit self, occupant: Id, id: Id) {
  children = @pieces[occupant].children.values()
  [kept] = children.filter(child => not @is_unwanted(child)) else return
  holds_it = kept == id or (@has_to_go(kept) and @is_inside(id, kept))
  can_be_wrapped = @name_toward(id, kept) is not none
    and not (@is_top(occupant) and @pieces[kept].leaf is some(:value(_, :optional)))
  if not (holds_it or can_be_wrapped) { return }
  if children.size - 1 > max_extra_steps and not @is_top(occupant) { return }

  for child in children {
    if child != kept { @drop(child) }
  }

  @unwrap(occupant, kept)
}

// Breaks a deadlock, such as two fields that swap names. Returns false if every piece is settled.
fn Planner.make_way(edit self, order: [Id]) -> Bool {
  id = order.first_where(each => @pieces[each].now != @goal(each) and not @is_parked(each))
    else return false
  goal = @goal(id)
  occupant = @occupant(goal) else panic("the first unsettled piece only waits for its place")
  if not @is_top(occupant) {
    @bring(occupant, @spare_place(goal.parent))
  } else if not @exists(id) and @pieces[id].leaf is none {
    @wrap(occupant, id, @spare_place(id).name)
  } else if @has_to_go(occupant) and @pieces[occupant].leaf is none {
    @bring(id, @spare_place(occupant))
  } else {
    @wrap(occupant, @add_piece(:object(none, [])), "old")
  }

  true
}

// Whether the piece will take the top place by an unwrap, once the others have settled.
fn Planner.is_parked(self, id: Id) -> Bool {
  @goal(id).parent == outside
    and @pieces[id].now is some(place)
    and @is_top(place.parent)
    and @has_to_go(place.parent)
}

fn Planner.spare_place(self, parent: Id) -> Place {
  piece = @pieces[parent]
  var name = "tmp"
  while piece.children.has(name) or piece.goal_children.has(name) or name == @version_field {
    name.add("_")
  }

  Place { parent, name }
}

// Adds, renames or moves a piece, to a place that's free.
fn Planner.bring(edit self, id: Id, place: Place) {
  destination = paths.format(@path(place.parent) + [:field(place.name)])
  step: Step = match @pieces[id].now {
    none => :add(destination, @create(id))
    some(now) if now.parent == place.parent => :rename(@path_text(id), place.name)
    some(_) => :move(@path_text(id), destination)
  }

  @steps.push(step)
  @put(id, place)
}

// Returns the shape that adds a new piece, along with the new pieces that belong in it.
fn Planner.create(edit self, id: Id) -> Shape {
  if @pieces[id].leaf is some(leaf) { return leaf.shape() }
  var fields = List<(Text, Shape)>()
  for name, child in copy @pieces[id].goal_children {
    if @exists(child) { continue }

    // allow(may-not-terminate): the goals form a tree.
    fields.push((name, @create(child)))
    @put(child, Place { parent: id, name })
  }

  :object(fields)
}

fn Planner.drop(edit self, id: Id) {
  @steps.push(:drop(@path_text(id)))
  @lift(id)
}

fn Planner.wrap(edit self, id: Id, wrapper: Id, name: Str) {
  @steps.push(:wrap(@path_text(id), name))
  place = @now(id)
  @put(id, Place { parent: wrapper, name })
  @put(wrapper, place)
}

fn Planner.unwrap(edit self, wrapper: Id, id: Id) {
  @steps.push(:unwrap(@path_text(wrapper), @now(id).name))
  place = @now(wrapper)
  @lift(wrapper)
  @put(id, place)
}

fn Planner.put(edit self, id: Id, place: Place) {
  @lift(id)
  @pieces[id].now = place
  @pieces[place.parent].children[place.name] = id
}

fn Planner.lift(edit self, id: Id) {
  if @pieces[id].now.take() is some(place) {
    @pieces[place.parent].children.swap_remove(place.name)
  }
}

fn Planner.now(self, id: Id) -> Place { @pieces[id].now else panic("the piece is in the tree") }

fn Planner.goal(self, id: Id) -> Place { @pieces[id].goal else panic("the piece has a goal") }

fn Planner.occupant(self, place: Place) -> Id? {
  try @pieces[place.parent].children.get(place.name)
}

fn Planner.exists(self, id: Id) -> Bool { id == outside or @pieces[id].now is not none }

fn Planner.is_top(self, id: Id) -> Bool { @pieces[id].now?.parent == outside }

fn Planner.has_to_go(self, id: Id) -> Bool { @pieces[id].goal is none }

fn Planner.is_unwanted(self, id: Id) -> Bool {
  // allow(may-not-terminate): the pieces form a tree.
  @has_to_go(id) and @pieces[id].children.all((_, child) => @is_unwanted(child))
}

fn Planner.is_inside(self, id: Id, ancestor: Id) -> Bool {
  // allow(may-not-terminate): the pieces form a tree.
  id == ancestor or (@pieces[id].now is some(place) and @is_inside(place.parent, ancestor))
}

// If `wrapper` has yet to be made and will hold `id`, returns the name of its field that leads
// there.
fn Planner.name_toward(self, wrapper: Id, id: Id) -> Text? {
  if @exists(wrapper) { return none }
  goal = try @pieces[id].goal

  // allow(may-not-terminate): the goals form a tree.
  if goal.parent == wrapper { goal.name } else { @name_toward(wrapper, goal.parent) }
}

// Lists a piece and all that belongs in it, parents first.
fn Planner.in_goal_order(self, id: Id) -> List<Id> {
  // allow(may-not-terminate): the goals form a tree.
  [id] + @pieces[id].goal_children.values().flat_map(child => @in_goal_order(child))
}

fn Planner.path(self, id: Id) -> List<Segment> {
  var upward = List<Segment>(), place = @now(id)
  while place.parent != outside {
    upward.push(:field(place.name))
    place = @now(place.parent)
  }

  @prefix + upward.reversed()
}

fn Planner.path_text(self, id: Id) -> Text { paths.format(@path(id)) }
