import ./geometry { GridPoint }

fn parts_with(segment_count: Size, junctions: [List<Size>]) -> List<List<Size>> {
  at = Frozen.of(GridPoint { x: 0, y: 0 }.point())
  parts_of(segment_count, junctions.map(segments => Junction { at, segments }))
}

test "a lone segment is a part" {
  expect parts_with(0, []).is_empty()
  expect parts_with(2, []) == [[0], [1]]
}

test "a later junction merges two parts" {
  expect parts_with(5, [[2, 4], [0, 3], [1, 3, 4]]) == [[0, 1, 2, 3, 4]]
}

test "the largest part is first, and on a tie the one with the lowest segment" {
  expect parts_with(9, [[2, 3], [4, 6, 7], [1, 8]]) == [[4, 6, 7], [1, 8], [2, 3], [0], [5]]
}
