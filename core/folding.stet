// Proposes the declared steps, less those that cancel or fold.
//
// The planner usually does better, but its answer is all or nothing: a few steps that it's bad at
// can make its whole plan too long. Then this is tried, and its answer gets the same check.
import ./declarations { Step }
import ./edits { Edit }
import ./path_index { PathIndex }
import ./paths { Segment }

// A step, with its field's path before and after. They only differ for a rename or a move.
data DraftStep { step: Step, from: List<Segment>, to: List<Segment> }

// A step that has been taken out is none, and `by_path` goes on listing it. Without that index,
// each step would have to look through all the others.
type Draft { steps: List<DraftStep?>, by_path: PathIndex }

pub fn propose(changes: [Edit]) -> List<Step> {
  claim never panics
  claim terminates

  var steps = changes.map(draft_step)

  // Taking a step out can free an earlier one, so this goes on until a round takes none out.
  for _ in changes {
    count = steps.size
    var draft = Draft.new(steps)
    for index in 0..count {
      draft.cancel(index)
      draft.fold(index)
    }

    steps = draft.remaining()
    if steps.size == count { break }
  }

  steps.map(drafted => drafted.step)
}

fn Draft.new(take steps: List<DraftStep>) -> Draft {
  var draft = Draft { steps: List.filled(steps.size, none), by_path: PathIndex.new() }
  for index, drafted in take steps { draft.put(index, drafted) }
  draft
}

fn Draft.put(edit self, index: Int, take drafted: DraftStep) {
  @by_path.add(drafted.from, index)
  if drafted.to != drafted.from { @by_path.add(drafted.to, index) }
  if edit @steps.get(index) is some(slot) { slot = drafted }
}

fn Draft.remaining(take self) -> List<DraftStep> {
  var steps = List<DraftStep>()
  for slot in take @steps {
    if take slot is some(drafted) { steps.push(drafted) }
  }

  steps
}

fn draft_step(change: Edit) -> DraftStep {
  (from, to): ([Text], [Text]) = match change.action {
    :add(names, _) | :drop(names) => (names, names)
    :move(source, destination) => (source, destination)
    :wrap(_) | :unwrap(_) | :change_default(_) => ([], [])
  }

  DraftStep {
    step: change.step,
    from: change.at + from.map(name => Segment.field(name)),
    to: change.at + to.map(name => Segment.field(name)),
  }
}

// If the step at `index` adds a field that's later dropped, takes out every step on that field.
fn Draft.cancel(edit self, index: Size) {
  for at in @life_of_field(index) else [] {
    if edit @steps.get(at) is some(drafted) { drafted = none }
  }
}

// Returns the positions of the steps on an added field, up to where it's dropped. Returns none if
// it stays, or if anything else passes through it or makes way for it.
fn Draft.life_of_field(self, first: Size) -> List<Int>? {
  some(some(DraftStep { step: :add(_, _), to, .. })) = @steps.get(first) else return none
  var path = copy to, life: List<Int> = [first], index = Int(first)
  for _ in @steps {
    index = try @by_path.first_after(path, index)
    some(some(drafted)) = @steps.get(index) else continue
    if not drafted.touches(path) { continue }

    if holds(path, drafted.from) {
      if drafted.from != path and not holds(path, drafted.to) { return none }
      life.push(index)
    } else if holds(path, drafted.to) {
      return none
    }

    if not holds(drafted.from, path) { continue }
    if drafted.step is :drop(_) { return life }
    path = try drafted.path_after(path.last_items(max(path.size - drafted.from.size, 0)))
  }

  none
}

// Where the step puts the field that's at `inner` within its own. Returns none if that field takes
// the place of an object that's unwrapped.
fn DraftStep.path_after(self, inner: [Segment]) -> List<Segment>? {
  if inner.is_empty() { return @to }
  match @step {
    :wrap(_, name) => @to + [:field(name)] + inner
    :unwrap(_, _) => if inner.size == 1 { none } else { @to + inner[1..] }
    else => @to + inner
  }
}

// If the step at `index` moves a field, and so did the last step to touch it, makes them one.
fn Draft.fold(edit self, index: Size) {
  some(some(second)) = @steps.get(index) else return
  if second.from == second.to { return }
  earlier = @last_to_touch(second.from, 0, index) else return
  first = @steps[earlier] else return
  if first.from == first.to or first.to != second.from { return }

  // The field can wait at either end, if no step in between needs that place.
  can_wait = @last_to_touch(first.from, earlier + 1, index) is none
  if not can_wait and @last_to_touch(second.to, earlier + 1, index) is not none { return }
  if first.from != second.to and overlap(first.from, second.to) { return }

  folded = if first.from == second.to { none } else { some(move(first.from, second.to)) }
  @steps[earlier] = none
  @steps[index] = none
  if folded is some(drafted) {
    @put(if can_wait { index } else { earlier }, drafted)
  }
}

fn move(from: [Segment], to: [Segment]) -> DraftStep {
  step: Step = match to.last() {
    some(:field(name)) if from.size == to.size and holds(to[..to.size - 1], from) => {
      :rename(paths.format(from), name)
    }
    else => :move(paths.format(from), paths.format(to))
  }

  DraftStep { step, from, to }
}

// Looks among the steps from `start` up to `end`.
fn Draft.last_to_touch(self, path: [Segment], start: Int, end: Int) -> Int? {
  var index = end
  for _ in @steps {
    index = try @by_path.last_before(path, index)
    if index < start { return none }
    if @steps.get(index) is some(some(drafted)) and drafted.touches(path) { return index }
  }

  none
}

// Whether the step is on the field, on something that holds it or on something inside it.
fn DraftStep.touches(self, path: [Segment]) -> Bool { overlap(@from, path) or overlap(@to, path) }

fn overlap(a: [Segment], b: [Segment]) -> Bool { holds(a, b) or holds(b, a) }

// A field counts as holding itself.
fn holds(outer: [Segment], inner: [Segment]) -> Bool { inner.first_items(outer.size) == outer }
