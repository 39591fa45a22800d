// Finds the steps that are on a field, on something that holds it or on something inside it,
// without looking at the others. A step is known by its position in a list.
import ./paths { Segment }

// Each path, and each start of one, has a number. The empty path's is 0.
pub type PathIndex {
  numbers: Map<(Int, Segment), Int> = Map(),  // By the parent's number and the last segment.
  on: Map<Int, Positions> = Map(),
  inside: Map<Int, Positions> = Map(),
}

// These are in rising order.
type Positions = List<Int>

pub fn PathIndex.new() -> PathIndex { PathIndex {} }

pub fn PathIndex.add(edit self, path: [Segment], position: Int) {
  var number = 0
  for segment in path {
    insert(edit @inside.get_or_insert(number, []), position)
    unused = @numbers.size + 1
    number = @numbers.get_or_insert((number, segment), unused)
  }

  insert(edit @on.get_or_insert(number, []), position)
}

fn insert(edit positions: Positions, position: Int) {
  at = positions.partition_point(each => each < position)
  if positions.get(at) != position { positions.insert(at, position) }
}

pub fn PathIndex.first_after(self, path: [Segment], position: Int) -> Int? {
  @near(path).filter_map(all => all.get(all.partition_point(each => each <= position))).min()
}

pub fn PathIndex.last_before(self, path: [Segment], position: Int) -> Int? {
  @near(path).filter_map(all => all.get(all.partition_point(each => each < position) - 1)).max()
}

// The steps on each start of the path, then those on the path, and then those inside it.
fn PathIndex.near(self, path: [Segment]) -> List<[Int]> {
  var lists = List<[Int]>(), number = 0
  for segment in path {
    lists.push(@on.get(number) else [])
    number = @numbers.get((number, segment)) else return lists
  }

  lists.push(@on.get(number) else [])
  lists.push(@inside.get(number) else [])
  lists
}
