import ./bridges
import ./helpers { segment, table_of }
import ./joins { JoinTable }
import ./model

fn stroke(layer: Str, x1: Int, y1: Int, x2: Int, y2: Int) -> Stroke {
  Stroke { segment: segment(x1, y1, x2, y2), layer }
}

fn town_rules() -> JoinTable { table_of([("road", "road"), ("rail", "rail")]) }

fn town(limit: Length?, drawing: [Stroke]) -> Sifted {
  sift(drawing, network.build(drawing, town_rules()), limit)
}

test "a segment of exactly the limit is a speck, and a longer one isn't" {
  drawing = [stroke("road", 3, 4, 0, 0), stroke("road", 10, 0, 15, 1)]
  expect town(5, drawing) == Sifted { kept: [1], dropped: [0] }
  expect town(each(0, 4), drawing) == Sifted { kept: [0, 1], dropped: [] }
  expect town(none, drawing) == Sifted { kept: [0, 1], dropped: none }
}

test "a junction at either end, or in the middle, keeps a short segment" {
  other = each(stroke("road", 0, 0, 0, 1), stroke("road", 2, 0, 2, 1), stroke("road", 1, -1, 1, 1))
  expect town(2, [stroke("road", 0, 0, 2, 0), other]) == Sifted { kept: [0, 1], dropped: [] }
}

test "a speck may lie on a junction of other layers" {
  expect town(2, [
    stroke("road", -9, 0, 9, 0),
    stroke("rail", -1, 0, 1, 0),
    stroke("road", 0, -9, 0, 9),
  ]) == Sifted { kept: [0, 2], dropped: [1] }
}

test "lengths are exact across the 64-bit range" {
  (low, high) = (Int.min_value(), Int.max_value())
  expect town(high, [
    stroke("road", low, 0, -1, 0),
    stroke("road", low, 1, 0, 1),
    stroke("road", 0, 2, high, 3),
    stroke("fence", low, low, high, high),
  ]) == Sifted { kept: [1, 2, 3], dropped: [0] }
}

test "a bridge and what it joins are kept, and a speck is in no part" {
  drawing = [stroke("rail", 0, 9, 1, 9), stroke("road", 0, 0, 1, 0), stroke("road", 2, 0, 3, 0)]
  bridged = bridges.build(drawing, town_rules(), 1)
  sifted = sift(drawing, bridged.network, 1)
  expect sifted == Sifted { kept: [1, 2, 3], dropped: [0] }
  expect sifted.parts_left(bridged.parts) == [[1, 2, 3]]
  expect sift(drawing, bridged.network, each(none, 0)).parts_left(bridged.parts) == [[1, 2, 3], [0]]
}

// A small grid makes lengths of exactly the limit, and specks that meet something, common.
type Small = Int where -4 <= it <= 4
type Layer = road | rail | path
data Drawn { from: (Small, Small), to: (Small, Small), layer: Layer } where from != to

// The model is very slow, so these are bounded. A length of 12 spans the grid.
type Sketch = List<Drawn> where it.size <= 10
type Pairs = List<(Layer, Layer)> where it.size <= 9
type SmallLength = Int where 0 <= it <= 12

test "matches the model on a small grid" (drawn: Sketch, pairs: Pairs, limit: SmallLength) {
  lines = drawn.map(d => model.Line {
    x1: d.from.0,
    y1: d.from.1,
    x2: d.to.0,
    y2: d.to.1,
    layer: d.layer.name,
  })

  allowed = pairs.map(((a, b)) => ("{a}", "{b}"))
  drawing = lines.map(l => stroke(l.layer, l.x1, l.y1, l.x2, l.y2))
  sifted = sift(drawing, network.build(drawing, table_of(allowed)), limit)
  expect "kept {sifted.kept}, dropped {sifted.dropped else []}"
    == model.sifting_of(lines, allowed, limit)
}
