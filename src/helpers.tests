import ./geometry { GridPoint, Point, Segment }

pub fn segment(x1: Int, y1: Int, x2: Int, y2: Int) -> Segment {
  Segment { start: GridPoint { x: x1, y: y1 }, end: GridPoint { x: x2, y: y2 } }
}

pub fn point_text(point: Point) -> Text {
  (x, y) = point.coordinates()
  "({x} {y})"
}
