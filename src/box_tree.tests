import random
import ./helpers { segment }

test "boxes touch if they have so much as a corner in common" {
  bounds = Bounds.of(segment(4, 0, 0, 2))
  expect bounds.touches(Bounds.around(GridPoint { x: 7, y: -3 }, 3))
  expect not bounds.touches(Bounds.around(GridPoint { x: 7, y: -4 }, 3))
}

test "the largest margin reaches the edge of the range" {
  high = Int.max_value()
  expect Bounds.around(GridPoint { x: 5, y: -5 }, high)
    == Bounds { left: 5 - high, right: high, bottom: Int.min_value(), top: high - 5 }
}

fn random_bounds(edit rng: random.Rng, longest: Int) -> Bounds {
  (left, bottom) = (rng.below(50), rng.below(50))
  Bounds { left, right: left + rng.below(longest), bottom, top: bottom + rng.below(longest) }
}

test "finds what a search of every entry does, including those added later" {
  var rng = random.new(1)
  (first_count, longest) = (each(0, 9, 200), each(1, 5, 50))
  entries = List.filled_by(300, id => Entry { id, bounds: random_bounds(edit rng, longest) })
  var tree = BoxTree.of(entries[..first_count])
  for entry in entries[first_count..] { tree.add(entry) }
  for _ in 0..100 {
    area = random_bounds(edit rng, 6)
    expect tree.touching(area).sorted_by(entry => entry.id)
      == entries.filter(entry => entry.bounds.touches(area))
  }
}
