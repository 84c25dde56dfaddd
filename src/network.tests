import ./helpers { meeting_text, piece_text, point_text, segment, table_of }

fn stroke(layer: Str, x1: Int, y1: Int, x2: Int, y2: Int) -> Stroke {
  Stroke { segment: segment(x1, y1, x2, y2), layer }
}

fn town(strokes: [Stroke]) -> Network {
  build(strokes, table_of([("road", "road"), ("road", "path"), ("rail", "rail")]))
}

fn Network.pieces_of(self, index: Size) -> List<Text> { @chains[index].pieces().map(piece_text) }

fn Network.junction_texts(self) -> List<Text> {
  @junctions.map(junction => "{point_text(junction.at)} {junction.segments}")
}

fn Network.forbidden_texts(self) -> List<Text> {
  @forbidden.map(each => {
    pairs = each.layers.map(((a, b)) => "{a}/{b}").join(" ")
    "{meeting_text(@meetings[each.meeting])} {pairs}"
  })
}

test "layers that may join are split where they cross" {
  network = town([stroke("road", 0, 0, 3, 0), stroke("path", 2, 1, 1, -1)])
  expect network.pieces_of(0) == ["(0 0) to (3/2 0)#0", "(3/2 0)#0 to (3 0)"]
  expect network.pieces_of(1) == ["(2 1) to (3/2 0)#0", "(3/2 0)#0 to (1 -1)"]
  expect network.junction_texts() == ["(3/2 0) [0, 1]"]
  expect network.forbidden.is_empty()
}

test "layers that may not join stay whole, and are reported" {
  network = town([stroke("road", 0, 0, 4, 0), stroke("rail", 2, 0, 2, 5)])
  expect network.pieces_of(0) == ["(0 0) to (4 0)"]
  expect network.junctions.is_empty()
  expect network.forbidden_texts() == ["t (2 0) [0, 1] rail/road"]
}

test "two networks can each have a junction at one point" {
  network = town([
    stroke("road", -1, 0, 1, 0),
    stroke("rail", -1, -1, 1, 1),
    stroke("road", 0, 0, 0, 1),
    stroke("rail", -1, 1, 1, -1),
  ])
  expect network.junction_texts() == ["(0 0) [1, 3]", "(0 0) [0, 2]"]
  expect network.forbidden_texts() == ["crossing (0 0) [0, 1, 2, 3] rail/road"]
}

test "an overlap is split at its ends, and not where a stranger crosses it" {
  network =
    town([stroke("road", 0, 0, 4, 0), stroke("road", 6, 0, 2, 0), stroke("rail", 3, -1, 3, 1)])
  expect network.pieces_of(0) == ["(0 0) to (2 0)#0", "(2 0)#0 to (4 0)#1"]
  expect network.pieces_of(1) == ["(6 0) to (4 0)#1", "(4 0)#1 to (2 0)#0"]
  expect network.forbidden_texts() == ["crossing (3 0) [0, 1, 2] rail/road"]
}

test "two paths share a road's junction, and are still reported" {
  network =
    town([stroke("path", -1, 0, 1, 0), stroke("path", 0, -1, 0, 1), stroke("road", 0, 0, 5, 5)])
  expect network.junction_texts() == ["(0 0) [0, 1, 2]"]
  expect network.forbidden_texts() == ["crossing (0 0) [0, 1, 2] path/path"]
}
