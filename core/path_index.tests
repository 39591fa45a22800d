import random { Rng }

// There are few segments, so that paths often hold each other.
fn random_path(edit rng: Rng) -> List<Segment> {
  segments: List<Segment> = [:field("a"), :field("b"), :field("ab"), :items, :entries]
  List.filled_by(rng.below(4), _ => segments[rng.below(segments.size)])
}

test "an index finds what a search of every step would, whatever order they came in" (seed: u32) {
  var rng = random.new(seed)
  added = List.filled_by(rng.below(30), _ => (random_path(edit rng), rng.below(20)))
  var index = PathIndex.new()
  for (path, position) in added { index.add(path, position) }

  path = random_path(edit rng)
  near = added
    .filter(((other, _)) => path.first_items(other.size) == other.first_items(path.size))
    .map(((_, position)) => position)
  for position in -1..=20 {
    expect index.first_after(path, position) == near.filter(each => each > position).min()
    expect index.last_before(path, position) == near.filter(each => each < position).max()
  }
}
