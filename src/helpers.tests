import ./chain { Node, Piece }
import ./geometry { GridPoint, Point, Segment }
import ./joins { JoinTable }
import ./meetings { Meeting }
import ./network { Stroke }

pub fn segment(x1: Int, y1: Int, x2: Int, y2: Int) -> Segment {
  Segment { start: GridPoint { x: x1, y: y1 }, end: GridPoint { x: x2, y: y2 } }
}

pub fn stroke(layer: Str, x1: Int, y1: Int, x2: Int, y2: Int) -> Stroke {
  Stroke { segment: segment(x1, y1, x2, y2), layer }
}

pub fn point_text(point: Point) -> Text {
  (x, y) = point.coordinates()
  "({x} {y})"
}

pub fn meeting_text(meeting: Meeting) -> Text {
  match meeting.place {
    :point(kind, at) => "{kind} {point_text(at)} {meeting.segments}"
    :overlap(from, to) => "overlap {point_text(from)} {point_text(to)} {meeting.segments}"
  }
}

fn node_text(node: Node) -> Text {
  if node.junction is some(id) { "{point_text(node.at)}#{id}" } else { point_text(node.at) }
}

pub fn piece_text(piece: Piece) -> Text { "{node_text(piece.from)} to {node_text(piece.to)}" }

pub fn table_of(pairs: [(Text, Text)]) -> JoinTable {
  var joins = JoinTable()
  for (first, second) in pairs { joins.allow(first, second) }
  joins
}
