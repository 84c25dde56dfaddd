// Exact points and segments. Nothing here is rounded, so a near miss is never taken for a meeting.
import ./whole { Sign, Whole, sign_of }

part distance
part proofs/geometry
part proofs/order
part proofs/stacking
part proofs/touching
part proofs/distance
part proofs/landing, proofs/gaps

// A point with whole coordinates, such as a segment's end.
pub data GridPoint { x: Int, y: Int }

// The point (x / scale, y / scale). It isn't in lowest terms, so compare Points with `compare`.
pub type Point { pub readonly x: Whole, pub readonly y: Whole, pub readonly scale: Whole }
  claim @scale.value() > 0

pub data Segment { start: GridPoint, end: GridPoint }
  where start != end, "a segment's two ends can't be the same point"

// The sweep's order: from left to right, and upward where x is the same. The points of any line
// come in this order, going one way or the other along it.
pub spec fn precedes(a: Point, b: Point) -> Bool {
  opaque
  lead_x = b.x.value() * a.scale.value() - a.x.value() * b.scale.value()
  lead_y = b.y.value() * a.scale.value() - a.y.value() * b.scale.value()
  lead_x > 0 or (lead_x == 0 and lead_y > 0)
}

pub spec fn coincide(a: Point, b: Point) -> Bool { not precedes(a, b) and not precedes(b, a) }

// Compares (x / scale, y / scale) with a grid point, in the same order.
pub spec fn order_against(point: Point, corner: GridPoint) -> Int {
  opaque

  claim -1 <= result <= 1

  lead_x = point.x.value() - corner.x * point.scale.value()
  lead_y = point.y.value() - corner.y * point.scale.value()
  if lead_x != 0 { sign_of(lead_x) } else { sign_of(lead_y) }
}

// The cross product that's 0 if (x / scale, y / scale) is on the segment's line, and positive if
// it's on the left of someone who walks from the start to the end.
pub spec fn Segment.turn(self, x: Int, y: Int, scale: Int) -> Int {
  opaque
  (@end.x - @start.x) * (y - @start.y * scale) - (@end.y - @start.y) * (x - @start.x * scale)
}

pub spec fn Segment.is_in_line_with(self, point: Point) -> Bool {
  @turn(point.x.value(), point.y.value(), point.scale.value()) == 0
}

// The point is on the segment, and isn't one of its ends.
pub spec fn Segment.passes_through(self, point: Point) -> Bool {
  from_start = order_against(point, @start)
  @is_in_line_with(point) and from_start != 0 and order_against(point, @end) == -from_start
}

// The cross product of two directions, which is 0 if they're parallel.
pub spec fn angle_between(a: Segment, b: Segment) -> Int {
  opaque
  (a.end.x - a.start.x) * (b.end.y - b.start.y) - (a.end.y - a.start.y) * (b.end.x - b.start.x)
}

pub spec fn cross_at(a: Segment, b: Segment, point: Point) -> Bool {
  a.passes_through(point) and b.passes_through(point) and angle_between(a, b) != 0
}

pub spec fn Point.is_at(self, corner: GridPoint) -> Bool { order_against(self, corner) == 0 }

pub spec fn Segment.has_end_at(self, point: Point) -> Bool {
  point.is_at(@start) or point.is_at(@end)
}

// The point is on the segment, and may be one of its ends.
pub spec fn Segment.holds(self, point: Point) -> Bool {
  @has_end_at(point) or @passes_through(point)
}

pub spec fn share_a_point(a: Segment, b: Segment) -> Bool {
  opaque
  any point: Point { a.holds(point) and b.holds(point) }
}

pub fn GridPoint.point(self) -> Point {
  claim result.x.value() == @x and result.y.value() == @y and result.scale.value() == 1

  Point { x: Whole(@x), y: Whole(@y), scale: Whole(1) }
}

// Returns -1 if the sweep reaches this point first, and 0 if the two are the same point.
pub fn Point.compare(self, other: Point) -> Sign {
  claim (result < 0) == precedes(self, other)
  claim (result > 0) == precedes(other, self)

  by_x = @x.times(other.scale).compare(other.x.times(@scale))
  if by_x != 0 { by_x } else { @y.times(other.scale).compare(other.y.times(@scale)) }
}

// The two coordinates, each in its lowest terms.
pub fn Point.coordinates(self) -> (Text, Text) {
  (whole.fraction_text(@x, @scale), whole.fraction_text(@y, @scale))
}

// True if the sweep reaches the start before the end.
pub fn Segment.is_forward(self) -> Bool { (@start.x, @start.y) < (@end.x, @end.y) }

// The same segment, drawn in the direction of the sweep.
pub fn Segment.forward(self) -> Segment {
  // The sweep's claims use this too, so these say what it has to be.
  claim result == self or (result.start == @end and result.end == @start)
  claim precedes(result.start.point(), result.end.point())

  if @is_forward() { self } else { Segment { start: @end, end: @start } }
}

fn Segment.run(self) -> Whole { Whole(@end.x).minus(Whole(@start.x)) }
fn Segment.rise(self) -> Whole { Whole(@end.y).minus(Whole(@start.y)) }

fn Segment.offset(self, point: Point) -> Whole {
  claim result.value() == @turn(point.x.value(), point.y.value(), point.scale.value())

  across = point.x.minus(Whole(@start.x).times(point.scale))
  up = point.y.minus(Whole(@start.y).times(point.scale))
  @run().times(up).minus(@rise().times(across))
}

// Returns 0 if the point is on the segment's line. For a forward segment, 1 means above it.
pub fn Segment.side_of(self, point: Point) -> Sign {
  claim result == sign_of(@turn(point.x.value(), point.y.value(), point.scale.value()))

  @offset(point).sign()
}

pub fn Segment.has_inside(self, point: Point) -> Bool {
  claim result == @passes_through(point)

  from_start = point.compare(@start.point())
  @side_of(point) == 0 and from_start != 0 and point.compare(@end.point()) == -from_start
}

// Returns 0 if the two are parallel. For forward segments, -1 means that this one has the lower
// slope, and a vertical one has the highest of all.
pub fn Segment.compare_slope(self, other: Segment) -> Sign {
  claim result == -sign_of(angle_between(self, other))

  @rise().times(other.run()).compare(other.rise().times(@run()))
}

// Returns the point where two segments cross. Those that only touch or overlap don't cross.
pub fn crossing(a: Segment, b: Segment) -> Point? {
  // A near miss isn't a crossing: the point is exactly on both segments.
  claim if result is some(point) { cross_at(a, b, point) }

  // No crossing is missed.
  claim if result is none {
    every point: Point { not cross_at(a, b, point) }
  }

  claim if rises_through(a, b) { result is not none }
  claim if result is some(point) { point.is_bounded() }

  if not a.is_astride(b) or not b.is_astride(a) {
    prove every point: Point { not cross_at(a, b, point) } by {
      inside_when_straddling(a, b, point)
      inside_when_straddling(b, a, point)
    }

    return none
  }

  point = a.point_on_line_of(b)
  proof inside_when_straddling(a, b, point)
  proof inside_when_straddling(b, a, point)
  point
}

pub fn Segment.meets(self, other: Segment) -> Bool {
  claim result == share_a_point(self, other)

  proof ways_to_meet(self, other)
  @has_corner(other.start)
    or @has_corner(other.end)
    or other.has_corner(@start)
    or other.has_corner(@end)
    or (@is_astride(other) and other.is_astride(self))
}

fn Segment.has_corner(self, corner: GridPoint) -> Bool {
  claim result == @holds_corner(corner)

  corner == @start or corner == @end or @has_inside(corner.point())
}

fn Segment.is_astride(self, other: Segment) -> Bool {
  claim result == straddles(self, other)

  other.side_of(@start.point()) * other.side_of(@end.point()) < 0
}

fn Segment.point_on_line_of(self, other: Segment) -> Point {
  proved require straddles(self, other)
  claim @is_in_line_with(result) and other.is_in_line_with(result)
  claim result.is_bounded()

  // Each end weighs as much as the opposite end is far from the other line.
  start_weight = other.offset(@end.point()).abs()
  end_weight = other.offset(@start.point()).abs()
  proof turn_is_bounded(other, @start)
  proof turn_is_bounded(other, @end)
  proof turn_of_average(other, @start, start_weight.value(), @end, end_weight.value())
  Point {
    x: Whole(@start.x).times(start_weight).plus(Whole(@end.x).times(end_weight)),
    y: Whole(@start.y).times(start_weight).plus(Whole(@end.y).times(end_weight)),
    scale: start_weight.plus(end_weight),
  }
}
