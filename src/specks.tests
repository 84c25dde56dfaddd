import ./bridges
import ./helpers { stroke, table_of }
import ./joins { JoinTable }
import ./model
import ./sketches { Pairs, Sketch, lines_of, names_of, strokes_of }

fn roads_and_rails() -> JoinTable { table_of([("road", "road"), ("rail", "rail")]) }

fn sifted_by(limit: Length?, drawing: [Stroke]) -> Sifted {
  sift(drawing, network.build(drawing, roads_and_rails()), limit)
}

test "a segment of exactly the limit is a speck, and a longer one isn't" {
  drawing = [stroke("road", 3, 4, 0, 0), stroke("road", 10, 0, 15, 1)]
  expect sifted_by(5, drawing) == Sifted { kept: [1], dropped: [0] }
  expect sifted_by(each(0, 4), drawing) == Sifted { kept: [0, 1], dropped: [] }
  expect sifted_by(none, drawing) == Sifted { kept: [0, 1], dropped: none }
}

test "a junction at either end, or in the middle, keeps a short segment" {
  other = each(stroke("road", 0, 0, 0, 1), stroke("road", 2, 0, 2, 1), stroke("road", 1, -1, 1, 1))
  expect sifted_by(2, [stroke("road", 0, 0, 2, 0), other]) == Sifted { kept: [0, 1], dropped: [] }
}

test "a speck may lie on a junction of other layers" {
  expect sifted_by(2, [
    stroke("road", -9, 0, 9, 0),
    stroke("rail", -1, 0, 1, 0),
    stroke("road", 0, -9, 0, 9),
  ]) == Sifted { kept: [0, 2], dropped: [1] }
}

test "lengths are exact across the 64-bit range" {
  (low, high) = (Int.min_value(), Int.max_value())
  expect sifted_by(high, [
    stroke("road", low, 0, -1, 0),
    stroke("road", low, 1, 0, 1),
    stroke("road", 0, 2, high, 3),
    stroke("fence", low, low, high, high),
  ]) == Sifted { kept: [1, 2, 3], dropped: [0] }
}

test "a bridge and what it joins are kept, and a speck is in no part" {
  drawing = [stroke("rail", 0, 9, 1, 9), stroke("road", 0, 0, 1, 0), stroke("road", 2, 0, 3, 0)]
  bridged = bridges.build(drawing, roads_and_rails(), 1)
  sifted = sift(drawing, bridged.network, 1)
  expect sifted == Sifted { kept: [1, 2, 3], dropped: [0] }
  expect sifted.parts_left(bridged.parts) == [[1, 2, 3]]
  expect sift(drawing, bridged.network, each(none, 0)).parts_left(bridged.parts) == [[1, 2, 3], [0]]
}

// A small grid makes lengths of exactly the limit, and specks that meet something, common.
type SmallSketch = Sketch<4, 10>
type SmallLength = Int where 0 <= it <= 12  // A length of 12 spans the grid.

test "matches the model on a small grid" (drawn: SmallSketch, pairs: Pairs, limit: SmallLength) {
  (lines, allowed) = (lines_of(drawn), names_of(pairs))
  drawing = strokes_of(lines)
  sifted = sift(drawing, network.build(drawing, table_of(allowed)), limit)
  expect "kept {sifted.kept}, dropped {sifted.dropped else []}"
    == model.sifting_of(lines, allowed, limit)
}
