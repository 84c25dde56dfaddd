import ./helpers { segment, table_of }

// Each of these meets only the ones that it's listed next to.
fn zigzag(layers: [Text]) -> List<Stroke> {
  List.filled_by(layers.size, i => Stroke {
    segment: segment(i, i % 2, i + 1, (i + 1) % 2),
    layer: layers[i],
  })
}

fn tree_of(strokes: [Stroke]) -> BoxTree { BoxTree.of(strokes.map(stroke => stroke.segment)) }

test "a chain only goes through layers that may join" {
  rules = table_of([("road", "road"), ("road", "path")])
  strokes = zigzag(["path", "road", "path", "path", "road"])
  var search = Search(0, [4, 3, 2, 1])
  expect search.reaches(2, strokes, tree_of(strokes), rules)
  expect not search.reaches(each(3, 4), strokes, tree_of(strokes), rules)
  expect search.reaches(1, strokes, tree_of(strokes), rules)
}

test "a chain only goes through the strokes that are nearby, or added" {
  rules = table_of([("road", "road")])
  strokes = zigzag(["road", "road", "road", "road"])
  var search = Search(0, [2, 3])
  expect not search.reaches(3, strokes, tree_of(strokes), rules)
  search.add(1)
  expect search.reaches(3, strokes, tree_of(strokes), rules)
}

test "a search among many stops at the one that isn't nearby" {
  rules = table_of([("road", "road")])
  strokes = zigzag(List.filled(4 * few, "road"))
  others = List.filled_by(strokes.size, id => Size(id)).filter(id => id != 0 and id != few)
  var search = Search(0, others)
  expect search.reaches(few - 1, strokes, tree_of(strokes), rules)
  expect not search.reaches(few + 1, strokes, tree_of(strokes), rules)
  search.add(few)
  expect search.reaches(4 * few - 1, strokes, tree_of(strokes), rules)
}
