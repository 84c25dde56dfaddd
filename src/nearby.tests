import ./helpers { segment, table_of }

// Each of these meets only the ones that it's listed next to.
fn zigzag(layers: [Text]) -> List<Stroke> {
  List.filled_by(layers.size, i => Stroke {
    segment: segment(i, i % 2, i + 1, (i + 1) % 2),
    layer: layers[i],
  })
}

fn search_among(others: [Size], strokes: [Stroke]) -> Search {
  Search(0, others.map(id => Entry { id, bounds: Bounds.of(strokes[id].segment) }))
}

test "a chain only goes through layers that may join" {
  rules = table_of([("road", "road"), ("road", "path")])
  strokes = zigzag(["path", "road", "path", "path", "road"])
  var search = search_among([4, 3, 2, 1], strokes)
  expect search.reaches(2, strokes, rules)
  expect not search.reaches(each(3, 4), strokes, rules)
  expect search.reaches(1, strokes, rules)
}

test "a chain only goes through the strokes that are nearby, or added" {
  rules = table_of([("road", "road")])
  strokes = zigzag(["road", "road", "road", "road"])
  var search = search_among([2, 3], strokes)
  expect not search.reaches(3, strokes, rules)
  search.add(1)
  expect search.reaches(3, strokes, rules)
}
