import random
import ./helpers { segment }

test "boxes touch if they have so much as a corner in common" {
  bounds = Bounds.of(segment(4, 0, 0, 2))
  expect bounds.touches(Bounds.around(GridPoint { x: 7, y: -3 }, 3))
  expect not bounds.touches(Bounds.around(GridPoint { x: 7, y: -4 }, 3))
}

test "the largest margin reaches the edge of the range" {
  high = Int.max_value()
  expect Bounds.around(GridPoint { x: 5, y: -5 }, high)
    == Bounds { left: 5 - high, right: high, bottom: Int.min_value(), top: high - 5 }
}

fn random_segment(edit rng: random.Rng, longest: Int) -> Segment {
  (x, y) = (rng.below(50), rng.below(50))
  segment(x, y, x + 1 + rng.below(longest), y - rng.below(longest))
}

test "finds what a search of every entry does, including those added later" {
  var rng = random.new(1)
  (first_count, longest) = (each(0, 9, 200), each(1, 5, 50))
  segments = List.filled_by(300, _ => random_segment(edit rng, longest))
  ids = List.filled_by(300, id => Size(id))
  var tree = BoxTree.of(segments[..first_count])
  for id in ids[first_count..] { tree.add(id, Bounds.of(segments[id])) }
  for _ in 0..100 {
    area = Bounds.of(random_segment(edit rng, 6))
    expect tree.touching(area).sorted() == ids.filter(id => Bounds.of(segments[id]).touches(area))
  }
}
