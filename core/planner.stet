// Proposes a short list of steps that turns a schema into its outcome.
//
// It never sees the steps that were declared, only where each node began and where it ended. So a
// node that was renamed many times moves once, and one that came and went isn't there at all.
//
// A chain can do without a proposal, so a mistake here mustn't stop one from being built. Where
// other code would panic or run on, this gives up.
import ./declarations { Shape, Step }
import ./json_input
import ./nodes { Exit, Node }
import ./paths { Segment }

// A piece is a node of either tree, and is known by its index in `Planner.pieces`.
type Id = Int

// Where a piece stands: the object that holds it, and its name there.
data Place { parent: Id, name: Text }

type Piece {
  now: Place? = none,   // None until it's added, and once it's gone.
  goal: Place? = none,  // None if it has to go.
  children: Map<Text, Id> = Map(),
  goal_children: Map<Text, Id> = Map(),
  leaf: Node? = none,        // None for an object.
  is_section: Bool = false,  // A section and its object, list or map are one piece.
}

// The parent of the top node, which can be wrapped and unwrapped but has no name to change.
const outside: Id = 0

// Working around an object takes three steps, so a wrap or an unwrap is worth two more.
const max_extra_steps = 2

// Stops a recursion well within the stack, even if the pieces form a cycle.
const deepest = 1000

// The planner can't go on.
type Stuck {}

// Plans the document itself, the items of one list or the entries of one map. Nothing moves between
// those, so a list or a map is a leaf here, and what it holds gets a planner of its own.
type Planner {
  prefix: List<Segment>,
  version_field: Text,
  max_steps: Size,
  pieces: List<Piece> = [Piece {}],
  steps: List<Step> = [],
}

// Returns none if it gives up, as it may once it has taken more than `max_steps`.
pub fn propose(schema: Node, outcome: Node, version_field: Str, max_steps: Size) -> List<Step>? {
  claim never panics except ["deep recursion"]
  claim terminates

  planner = Planner { prefix: [], version_field, max_steps }

  // This goes first, since it finds out whether any part of the outcome is too deep.
  last_steps = default_changes(outcome, []) catch _ { return none }
  first_steps = rearrange(planner, schema, outcome) catch _ { return none }
  first_steps + last_steps
}

fn rearrange(take planner: Planner, schema: Node, outcome: Node) -> List<Step> {
  top = Place { parent: outside, name: "" }
  planner.note_start(schema, top)
  planner.set_goal(planner.note_goals(outcome), top)
  planner.reuse_objects()

  order = planner.in_goal_order(outside)[1..]

  // Each round but the last takes a step.
  for _ in 0..=planner.max_steps {
    count = planner.steps.size
    planner.drop_unwanted()
    for id in order { planner.try_to_settle(id) }
    if planner.steps.size == count and not planner.make_way(order) { return planner.steps }
  }

  fail Stuck {}
}

fn default_changes(node: Node, path: [Segment]) -> List<Step> {
  max_depth deepest

  match node {
    :value(_, :default(given, current, exits)) if nodes.has_changed(given, current, exits) => [
      default_change(path, current),
    ]
    :object(_, fields) =>
      fields.flat_map(field => default_changes(field.node, path + [:field(field.name)]))
    :list(_, item) => default_changes(item, path + [:items])
    :map(_, entry) => default_changes(entry, path + [:entries])
    :section(_, inner) => default_changes(inner, path)
    else => []
  }
}

fn default_change(path: [Segment], value: Str) -> Step {
  :change_default(paths.format(path), json_input.default_tree(value) else fail Stuck {})
}

// Adds the pieces in the order of their numbers, so a piece's id is its origin plus 1.
fn Planner.note_start(edit self, node: Node, place: Place) {
  max_depth deepest

  if node is :section(_, inner) {
    @pieces.push(Piece {})  // This only uses up the section's number.
    inner_id = @pieces.size
    @note_start(inner, place)
    @piece(inner_id).is_section = true
    return
  }

  id = @add_piece(node)
  @put(id, place)
  if node is :object(_, fields) {
    for field in fields {
      @note_start(field.node, Place { parent: id, name: field.name })
    }
  }
}

// Returns the node's piece, having given a goal to everything inside it. It plans items and entries
// as it comes to them, while their list or map is still where it began.
fn Planner.note_goals(edit self, node: Node) -> Id {
  max_depth deepest

  if node is :section(:as_read(_), inner) { return @note_goals(inner) }
  id = if node.origin() is some(origin) {
    origin.checked_add(1) else fail Stuck {}
  } else {
    @add_piece(node)
  }

  match node {
    :object(_, fields) => for field in fields {
      @set_goal(@note_goals(field.node), Place { parent: id, name: field.name })
    }
    :list(some(_), item) | :map(some(_), item) => {
      some(:list(_, first_item) | :map(_, first_item)) = @piece(id).leaf else fail Stuck {}
      prefix = @path(id) + [if node is :list(_, _) { :items } else { :entries }]
      planner = Planner { prefix, version_field: @version_field, max_steps: @max_steps }
      @steps.append(rearrange(planner, first_item, item))
    }
    :value(_, :default(_, _, exits)) => @prepare_exits(id, exits)
    else => {}
  }

  id
}

// Gives a value the default with which it has to leave each section, while those are still where
// they began. It's left in the last of them, and goes on from there like any other piece.
fn Planner.prepare_exits(edit self, id: Id, exits: [Exit]) {
  for exit in exits {
    :as_read(origin) = exit.section else fail Stuck {}
    section = origin.checked_add(2) else fail Stuck {}  // Its object has the next number.
    if @section_at(id) != section { @bring(id, @spare_place(section)) }
    @steps.push(default_change(@path(id), exit.default))
  }
}

// A new section is a leaf, since nothing can move into it.
fn Planner.add_piece(edit self, node: Node) -> Id {
  @pieces.push(Piece {
    leaf: if node is :object(_, _) { none } else { node },
    is_section: node is :section(_, _),
  })

  @pieces.size - 1
}

fn Planner.set_goal(edit self, id: Id, place: Place) {
  @piece(id).goal = place
  @piece(place.parent).goal_children[place.name] = id
}

// Where a new object would get just the fields of one that has to go, keeps the old one instead.
fn Planner.reuse_objects(edit self) {
  for id in reverse 1..@pieces.size {  // Inner objects come first.
    if @exists(id) { continue }
    fields = @piece(id).goal_children.values()
    first = fields.first() else continue
    holder = @piece(first).now?.parent else continue
    if holder == outside or not @can_be_taken_apart(holder) { continue }
    if @piece(holder).children.values().sorted() != fields.sorted() { continue }

    for field in fields {
      @set_goal(field, Place { parent: holder, name: @goal(field).name })
    }

    @set_goal(holder, @goal(id))
    @piece(id) = Piece {}
  }
}

// Drops what has to go, as high up as it can, once nothing inside it is still needed.
fn Planner.drop_unwanted(edit self) {
  for id in 1..@pieces.size {
    place = @piece(id).now else continue
    if not @has_to_go(place.parent) and @is_unwanted(id) { @drop(id) }
  }
}

// Takes a piece to its goal, or nearer to it, unless that has to wait for another piece.
fn Planner.try_to_settle(edit self, id: Id) {
  goal = @goal(id)
  if @piece(id).now == goal or not @exists(goal.parent) or @is_inside(goal.parent, id) { return }
  occupant = @occupant(goal) else {
    if @can_go_now(id, goal.parent) { @bring(id, goal) }
    return
  }

  if @can_be_taken_apart(occupant) {
    @try_to_unwrap(occupant, id)
  } else {
    @try_to_wrap(occupant, id)
  }
}

// Whether a piece can get there without entering a section, or taking too much out of one.
fn Planner.can_go_now(self, id: Id, parent: Id) -> Bool {
  if not @exists(id) { return true }
  section = @section_at(parent)
  (section == outside or @is_inside(id, section)) and @straggler(id, parent) is none
}

// Returns a piece in `id` that mustn't go along to `parent`. Either it belongs in a section that it
// would leave, and could never enter again, or it's required and has yet to be dropped.
fn Planner.straggler(self, id: Id, parent: Id) -> Id? {
  holder = try @piece(id).now?.parent
  if @section_at(holder) == @section_at(parent) { return none }
  for inner in @held_by(id) {
    if @piece(inner).goal is some(goal) {
      home = @goal_section_at(goal.parent)
      if @is_inside(holder, home) and not @is_inside(parent, home) { return inner }
    } else if @piece(inner).leaf is some(:value(_, :required)) {
      return inner
    }
  }

  none
}

// Brings a piece to a free place, or else gets one straggler out of it.
fn Planner.work_toward(edit self, id: Id, place: Place) {
  max_depth deepest

  inner = @straggler(id, place.parent) else return @bring(id, place)
  if @has_to_go(inner) { @drop(inner) } else { @work_toward(inner, @spare_place(@now(id).parent)) }
}

// Makes the new object `id` by wrapping the occupant of its place, if that belongs inside it.
fn Planner.try_to_wrap(edit self, occupant: Id, id: Id) {
  name = @name_toward(id, occupant) else return
  additions = @piece(id).goal_children.count((other, child) => other != name and not @exists(child))
  if additions <= max_extra_steps or @is_top(occupant) { @wrap(occupant, id, name) }
}

// Removes an object that's in the way of `id`, if all that's needed from it belongs there.
fn Planner.try_to_unwrap(edit self, occupant: Id, id: Id) {
  children = @piece(occupant).children.values()
  [kept] = children.filter(child => not @is_unwanted(child)) else return
  holds_it = kept == id or (@can_be_taken_apart(kept) and @is_inside(id, kept))
  can_be_wrapped =
    @name_toward(id, kept) is not none and not (@is_top(occupant) and @may_be_absent(kept))
  if not (holds_it or can_be_wrapped) { return }
  if children.size - 1 > max_extra_steps and not @is_top(occupant) { return }

  for child in children {
    if child != kept { @drop(child) }
  }

  @unwrap(occupant, kept)
}

// Breaks a deadlock, such as two fields that swap names. Returns false if every piece is settled.
fn Planner.make_way(edit self, order: [Id]) -> Bool {
  id = order.first_where(each => @piece(each).now != @goal(each) and not @is_parked(each))
    else return false
  goal = @goal(id)

  // The first unsettled piece can only be waiting for its place, or for a straggler.
  occupant = @occupant(goal) else {
    @work_toward(id, goal)
    return true
  }

  if not @is_top(occupant) {
    @bring(occupant, @spare_place(goal.parent))
  } else if not @exists(id) and @piece(id).leaf is none {
    @wrap(occupant, id, @spare_place(id).name)
  } else if @can_be_taken_apart(occupant) {
    @work_toward(id, @spare_place(occupant))
  } else {
    @wrap(occupant, @add_piece(:object(none, [])), "old")
  }

  true
}

// Whether the piece will take the top place by an unwrap, once the others have settled.
fn Planner.is_parked(self, id: Id) -> Bool {
  @goal(id).parent == outside
    and @piece(id).now is some(place)
    and @is_top(place.parent)
    and @can_be_taken_apart(place.parent)
}

fn Planner.spare_place(self, parent: Id) -> Place {
  piece = @piece(parent)
  var name = "tmp"
  for _ in 0..piece.children.size + piece.goal_children.size + 2 {
    is_taken = piece.children.has(name) or piece.goal_children.has(name) or name == @version_field
    if not is_taken { return Place { parent, name } }
    name.add("_")
  }

  fail Stuck {}
}

// Adds, renames or moves a piece, to a place that's free.
fn Planner.bring(edit self, id: Id, place: Place) {
  destination = paths.format(@path(place.parent) + [:field(place.name)])
  step: Step = match @piece(id).now {
    none => :add(destination, @create(id))
    some(now) if now.parent == place.parent => :rename(@path_text(id), place.name)
    some(_) => :move(@path_text(id), destination)
  }

  @steps.push(step)
  @put(id, place)
}

// Returns the shape that adds a new piece, along with the new pieces that belong in it.
fn Planner.create(edit self, id: Id) -> Shape {
  max_depth deepest

  if @piece(id).leaf is some(leaf) { return leaf.shape() else fail Stuck {} }
  var fields = List<(Text, Shape)>()
  for name, child in copy @piece(id).goal_children {
    if @exists(child) { continue }

    fields.push((name, @create(child)))
    @put(child, Place { parent: id, name })
  }

  :object(fields)
}

fn Planner.drop(edit self, id: Id) {
  @steps.push(:drop(@path_text(id)))
  @lift(id)
}

fn Planner.wrap(edit self, id: Id, wrapper: Id, name: Str) {
  @steps.push(:wrap(@path_text(id), name))
  place = @now(id)
  @put(id, Place { parent: wrapper, name })
  @put(wrapper, place)
}

fn Planner.unwrap(edit self, wrapper: Id, id: Id) {
  @steps.push(:unwrap(@path_text(wrapper), @now(id).name))
  place = @now(wrapper)
  @lift(wrapper)
  @put(id, place)
}

fn Planner.put(edit self, id: Id, place: Place) {
  @lift(id)
  @piece(id).now = place
  @piece(place.parent).children[place.name] = id
}

fn Planner.lift(edit self, id: Id) {
  if @piece(id).now.take() is some(place) { @piece(place.parent).children.swap_remove(place.name) }
}

fn Planner.piece(self, id: Id) -> edit Piece fails Stuck { @pieces.get(id) else fail Stuck {} }

fn Planner.now(self, id: Id) -> Place { @piece(id).now else fail Stuck {} }

fn Planner.goal(self, id: Id) -> Place { @piece(id).goal else fail Stuck {} }

fn Planner.occupant(self, place: Place) -> Id? { try @piece(place.parent).children.get(place.name) }

fn Planner.exists(self, id: Id) -> Bool { id == outside or @piece(id).now is not none }

fn Planner.is_top(self, id: Id) -> Bool { @piece(id).now?.parent == outside }

fn Planner.has_to_go(self, id: Id) -> Bool { @piece(id).goal is none }

// Whether it's an object that has to go, and isn't a section.
fn Planner.can_be_taken_apart(self, id: Id) -> Bool {
  @has_to_go(id) and @piece(id).leaf is none and not @piece(id).is_section
}

fn Planner.may_be_absent(self, id: Id) -> Bool {
  @piece(id).is_section or @piece(id).leaf is some(:value(_, :optional))
}

fn Planner.is_unwanted(self, id: Id) -> Bool {
  max_depth deepest

  @has_to_go(id) and @piece(id).children.all((_, child) => @is_unwanted(child))
}

fn Planner.is_inside(self, id: Id, ancestor: Id) -> Bool {
  max_depth deepest

  id == ancestor or (@piece(id).now is some(place) and @is_inside(place.parent, ancestor))
}

// The innermost section that is or holds the piece, or else `outside`.
fn Planner.section_at(self, id: Id) -> Id {
  max_depth deepest

  if @piece(id).is_section { id } else { @section_at(@piece(id).now?.parent else return outside) }
}

// The same, once every piece is at its goal.
fn Planner.goal_section_at(self, id: Id) -> Id {
  max_depth deepest

  if @piece(id).is_section { return id }
  @goal_section_at(@piece(id).goal?.parent else return outside)
}

// Lists all that's in a piece now, parents first.
fn Planner.held_by(self, id: Id) -> List<Id> {
  max_depth deepest

  @piece(id).children.values().flat_map(child => [child] + @held_by(child))
}

// If `wrapper` has yet to be made and will hold `id`, returns the name of its field that leads
// there.
fn Planner.name_toward(self, wrapper: Id, id: Id) -> Text? {
  max_depth deepest

  if @exists(wrapper) { return none }
  goal = try @piece(id).goal

  if goal.parent == wrapper { goal.name } else { @name_toward(wrapper, goal.parent) }
}

// Lists a piece and all that belongs in it, parents first.
fn Planner.in_goal_order(self, id: Id) -> List<Id> {
  max_depth deepest

  [id] + @piece(id).goal_children.values().flat_map(child => @in_goal_order(child))
}

fn Planner.path(self, id: Id) -> List<Segment> {
  var upward = List<Segment>(), place = @now(id)
  for _ in @pieces {
    if place.parent == outside { return @prefix + upward.reversed() }
    upward.push(:field(place.name))
    place = @now(place.parent)
  }

  fail Stuck {}
}

fn Planner.path_text(self, id: Id) -> Text { paths.format(@path(id)) }
