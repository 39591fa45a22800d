// Proposes the declared steps, less those that cancel or fold.
//
// The planner usually does better, but its answer is all or nothing: a few steps that it's bad at
// can make its whole plan too long. Then this is tried, and its answer gets the same check.
import ./declarations { Step }
import ./edits { Edit }
import ./path_index { PathIndex }
import ./paths { Segment }

// A step, with its field's path before and after. They only differ for a rename or a move.
data Entry { step: Step, from: List<Segment>, to: List<Segment> }

// A step that has been taken out is none, and `by_path` goes on listing it. Without that index,
// each step would have to look through all the others.
type Draft { entries: List<Entry?>, by_path: PathIndex }

pub fn propose(changes: [Edit]) -> List<Step> {
  claim never panics
  claim terminates

  var entries = changes.map(entry_of)

  // Taking a step out can free an earlier one, so this goes on until a round takes none out.
  for _ in changes {
    count = entries.size
    var draft = Draft.new(entries)
    for index in 0..count {
      draft.cancel(index)
      draft.fold(index)
    }

    entries = draft.remaining()
    if entries.size == count { break }
  }

  entries.map(entry => entry.step)
}

fn Draft.new(take entries: List<Entry>) -> Draft {
  var draft = Draft { entries: List.filled(entries.size, none), by_path: PathIndex.new() }
  for index, entry in take entries { draft.put(index, entry) }
  draft
}

fn Draft.put(edit self, index: Int, take entry: Entry) {
  @by_path.add(entry.from, index)
  if entry.to != entry.from { @by_path.add(entry.to, index) }
  if edit @entries.get(index) is some(slot) { slot = entry }
}

fn Draft.remaining(take self) -> List<Entry> {
  var entries = List<Entry>()
  for slot in take @entries {
    if take slot is some(entry) { entries.push(entry) }
  }

  entries
}

fn entry_of(change: Edit) -> Entry {
  (from, to): ([Text], [Text]) = match change.action {
    :add(names, _) | :drop(names) => (names, names)
    :move(source, destination) => (source, destination)
    :wrap(_) | :unwrap(_) | :change_default(_) => ([], [])
  }

  Entry {
    step: change.step,
    from: change.at + from.map(name => Segment.field(name)),
    to: change.at + to.map(name => Segment.field(name)),
  }
}

// If the step at `index` adds a field that's later dropped, takes out every step on that field.
fn Draft.cancel(edit self, index: Size) {
  for at in @life_of_field(index) else [] {
    if edit @entries.get(at) is some(entry) { entry = none }
  }
}

// Returns the positions of the steps on an added field, up to where it's dropped. Returns none if
// it stays, or if anything else passes through it or makes way for it.
fn Draft.life_of_field(self, first: Size) -> List<Int>? {
  some(some(Entry { step: :add(_, _), to, .. })) = @entries.get(first) else return none
  var path = copy to, life: List<Int> = [first], index = Int(first)
  for _ in @entries {
    index = try @by_path.first_after(path, index)
    some(some(entry)) = @entries.get(index) else continue
    if not entry.touches(path) { continue }

    if holds(path, entry.from) {
      if entry.from != path and not holds(path, entry.to) { return none }
      life.push(index)
    } else if holds(path, entry.to) {
      return none
    }

    if not holds(entry.from, path) { continue }
    if entry.step is :drop(_) { return life }
    path = try entry.path_after(path.last_items(max(path.size - entry.from.size, 0)))
  }

  none
}

// Where the step puts the field that's at `inner` within its own. Returns none if that field takes
// the place of an object that's unwrapped.
fn Entry.path_after(self, inner: [Segment]) -> List<Segment>? {
  if inner.is_empty() { return @to }
  match @step {
    :wrap(_, name) => @to + [:field(name)] + inner
    :unwrap(_, _) => if inner.size == 1 { none } else { @to + inner[1..] }
    else => @to + inner
  }
}

// If the step at `index` moves a field, and so did the last step to touch it, makes them one.
fn Draft.fold(edit self, index: Size) {
  some(some(second)) = @entries.get(index) else return
  if second.from == second.to { return }
  earlier = @last_to_touch(second.from, 0, index) else return
  first = @entries[earlier] else return
  if first.from == first.to or first.to != second.from { return }

  // The field can wait at either end, if no step in between needs that place.
  can_wait = @last_to_touch(first.from, earlier + 1, index) is none
  if not can_wait and @last_to_touch(second.to, earlier + 1, index) is not none { return }
  if first.from != second.to and overlap(first.from, second.to) { return }

  folded = if first.from == second.to { none } else { some(move(first.from, second.to)) }
  @entries[earlier] = none
  @entries[index] = none
  if folded is some(entry) {
    @put(if can_wait { index } else { earlier }, entry)
  }
}

fn move(from: [Segment], to: [Segment]) -> Entry {
  step: Step = match to.last() {
    some(:field(name)) if from.size == to.size and holds(to[..to.size - 1], from) => {
      :rename(paths.format(from), name)
    }
    else => :move(paths.format(from), paths.format(to))
  }

  Entry { step, from, to }
}

// Looks among the steps from `start` up to `end`.
fn Draft.last_to_touch(self, path: [Segment], start: Int, end: Int) -> Int? {
  var index = end
  for _ in @entries {
    index = try @by_path.last_before(path, index)
    if index < start { return none }
    if @entries.get(index) is some(some(entry)) and entry.touches(path) { return index }
  }

  none
}

// Whether the step is on the field, on something that holds it or on something inside it.
fn Entry.touches(self, path: [Segment]) -> Bool { overlap(@from, path) or overlap(@to, path) }

fn overlap(a: [Segment], b: [Segment]) -> Bool { holds(a, b) or holds(b, a) }

// A field counts as holding itself.
fn holds(outer: [Segment], inner: [Segment]) -> Bool { inner.first_items(outer.size) == outer }
