// Lemmas which say that points and slopes are ordered, so that other proofs need no arithmetic.
part of geometry

// A point that comes before every segment.
pub spec fn far_left() -> Point {
  opaque

  claim every corner: GridPoint { order_against(result, corner) < 0 }

  Point { x: :small(i128.min_value()), y: :small(0), scale: :small(1) }
}

// 1 if `b` comes after `a`, -1 if it comes before, and 0 if they're the same point.
pub spec fn lead(a: Point, b: Point) -> Int {
  if precedes(a, b) { 1 } else if precedes(b, a) { -1 } else { 0 }
}

// Given the signs of b - a and c - b, `whole` could be that of c - a.
spec fn add_up(first: Int, second: Int, whole: Int) -> Bool {
  (first < 0 or second < 0 or sign_of(whole) == sign_of(first + second))
    and (first > 0 or second > 0 or sign_of(whole) == sign_of(first + second))
}

pub proof fn only_one_precedes(a: Point, b: Point) {
  about precedes(a, b)
  claim not (precedes(a, b) and precedes(b, a))
}

pub proof fn points_are_ordered(a: Point, b: Point, c: Point) {
  claim if precedes(a, c) { precedes(a, b) or precedes(b, c) }
  claim if precedes(a, b) and not precedes(c, b) { precedes(a, c) }
  claim if not precedes(b, a) and precedes(b, c) { precedes(a, c) }
}

proof fn fractions_are_ordered(a: Int, a_scale: Int, b: Int, b_scale: Int, c: Int, c_scale: Int) {
  require a_scale > 0, b_scale > 0, c_scale > 0
  claim add_up(b * a_scale - a * b_scale, c * b_scale - b * c_scale, c * a_scale - a * c_scale)
}

proof fn weighted_sum(a: Int, a_weight: Int, b: Int, b_weight: Int, sum: Int, weight: Int) {
  require a_weight > 0, b_weight > 0, weight > 0, sum * weight == a * a_weight + b * b_weight
  claim add_up(a, b, sum)
}

pub proof fn corner_as_point(point: Point, corner: GridPoint) {
  claim order_against(point, corner) == lead(corner.point(), point)
}

// Once the sweep has reached a corner, every later point is past it.
pub proof fn corner_is_passed(from: Point, to: Point, corner: GridPoint) {
  about order_against(from, corner), order_against(to, corner)
  claim if not precedes(to, from) { order_against(from, corner) <= order_against(to, corner) }
  claim if from.is_at(corner) and to.is_at(corner) { not precedes(from, to) }

  corner_as_point(from, corner)
}

pub proof fn ends_are_in_line(segment: Segment, point: Point) {
  claim if segment.has_end_at(point) { segment.is_in_line_with(point) }
}

// The sweep reaches a forward segment's start before its end.
pub proof fn start_comes_first(segment: Segment, point: Point) {
  require segment.is_forward()
  claim order_against(point, segment.start) > 0 or order_against(point, segment.end) < 0
}

pub proof fn inside_is_between_ends(segment: Segment, point: Point) {
  require segment.passes_through(point)

  forward = segment.forward()
  claim precedes(forward.start.point(), point), precedes(point, forward.end.point())

  start_comes_first(forward, point)
  corner_as_point(point, forward.start)
}

pub proof fn angle_is_opposite(a: Segment, b: Segment) {
  about angle_between(a, b)
  claim angle_between(a, b) == -angle_between(b, a)
}

pub proof fn slopes_are_ordered(a: Segment, b: Segment, c: Segment) {
  require a.is_forward(), b.is_forward(), c.is_forward()
  claim add_up(angle_between(a, b), angle_between(b, c), angle_between(a, c))

  if a.across() > 0 and b.across() > 0 and c.across() > 0 {
    fractions_are_ordered(a.up(), a.across(), b.up(), b.across(), c.up(), c.across())
  } else {
    vertical_is_steepest(b, c)
  }
}

proof fn vertical_is_steepest(a: Segment, b: Segment) {
  require a.is_forward(), b.is_forward()
  claim if a.across() == 0 or b.across() == 0 {
    sign_of(angle_between(a, b)) == sign_of(a.across()) - sign_of(b.across())
  }
}

// Which way a segment is drawn doesn't change which points it has, or what it's parallel to.
pub proof fn direction_is_ignored(a: Segment, b: Segment, point: Point) {
  claim a.forward().is_in_line_with(point) == a.is_in_line_with(point)
  claim a.forward().passes_through(point) == a.passes_through(point)
  claim (angle_between(a.forward(), b.forward()) == 0) == (angle_between(a, b) == 0)
}

// Nor does it matter which fraction a point is written with.
pub proof fn scale_is_ignored(segment: Segment, a: Point, b: Point) {
  require coincide(a, b)
  claim order_against(a, segment.start) == order_against(b, segment.start)
  claim order_against(a, segment.end) == order_against(b, segment.end)
  claim segment.is_in_line_with(a) == segment.is_in_line_with(b)

  weighted_sum(segment.turn_at(a), b.scale.value(), 0, 1, segment.turn_at(b), a.scale.value())
}

pub spec fn Segment.turn_at(self, point: Point) -> Int {
  @turn(point.x.value(), point.y.value(), point.scale.value())
}

// Every end and every crossing is bounded, so comparing two of them returns.
pub spec fn Point.is_bounded(self) -> Bool {
  @x.is_bounded() and @y.is_bounded() and @scale.is_bounded()
}

proof fn turn_is_bounded(segment: Segment, corner: GridPoint) {
  claim -(1 << 130) < segment.turn(corner.x, corner.y, 1) < (1 << 130)
}

pub proof fn compare_returns(a: Point, b: Point) {
  require a.is_bounded(), b.is_bounded()
  claim a.compare(b) returns _

  whole.product_returns(a.x, b.scale)
  whole.product_returns(b.x, a.scale)
}

pub proof fn compare_slope_returns(a: Segment, b: Segment) {
  claim a.compare_slope(b) returns _

  whole.product_returns(a.rise(), b.run())
}
