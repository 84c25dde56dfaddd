// Lemmas on when two segments have a point in common.
part of geometry

spec fn Segment.holds_corner(self, corner: GridPoint) -> Bool { @holds(corner.point()) }

spec fn has_end_on(a: Segment, b: Segment) -> Bool {
  b.holds_corner(a.start) or b.holds_corner(a.end)
}

// Two segments meet just when an end of one is on the other, or they cross.
proof fn ways_to_meet(a: Segment, b: Segment) {
  claim share_a_point(a, b)
    == (has_end_on(a, b) or has_end_on(b, a) or (straddles(a, b) and straddles(b, a)))

  prove every point: Point {
    if a.holds(point) and b.holds(point) {
      has_end_on(a, b) or has_end_on(b, a) or (straddles(a, b) and straddles(b, a))
    }
  } by {
    way_at(a, b, point)
  }

  prove a.holds_corner(a.start) and a.holds_corner(a.end)
  prove b.holds_corner(b.start) and b.holds_corner(b.end)

  if straddles(a, b) and straddles(b, a) { straddlers_cross(a, b) }
}

proof fn way_at(a: Segment, b: Segment, point: Point) {
  require a.holds(point), b.holds(point)
  claim has_end_on(a, b) or has_end_on(b, a) or (straddles(a, b) and straddles(b, a))

  if a.has_end_at(point) or b.has_end_at(point) {
    // That end is on the other segment.
    same_corner(b, point, a.start)
    same_corner(b, point, a.end)
    same_corner(a, point, b.start)
    same_corner(a, point, b.end)
  } else if angle_between(a, b) != 0 {
    inside_when_straddling(a, b, point)
    inside_when_straddling(b, a, point)
  } else if precedes(a.forward().start.point(), b.forward().start.point()) {
    later_start_is_shared(a, b, point)
  } else {
    // They overlap here too, but it's `a` that starts later.
    later_start_is_shared(b, a, point)
  }
}

proof fn same_corner(segment: Segment, point: Point, corner: GridPoint) {
  claim if point.is_at(corner) { segment.holds(point) == segment.holds_corner(corner) }

  if point.is_at(corner) { scale_is_ignored(segment, point, corner.point()) }
}

proof fn later_start_is_shared(a: Segment, b: Segment, point: Point) {
  require a.passes_through(point), b.passes_through(point), angle_between(a, b) == 0
  require not precedes(b.forward().start.point(), a.forward().start.point())
  claim a.holds_corner(b.forward().start)

  start = b.forward().start.point()
  inside_is_between_ends(a, point)
  inside_is_between_ends(b, point)
  ends_are_in_line(b, start)
  lines_meet_once(a, b, point, start)
  points_are_ordered(start, point, a.forward().end.point())
  corner_as_point(start, a.forward().start)
  corner_as_point(start, a.forward().end)
}

proof fn straddlers_cross(a: Segment, b: Segment) {
  require straddles(a, b), straddles(b, a)
  claim any point: Point { cross_at(a, b, point) }

  crossing_returns(a, b)
  point = a.point_on_line_of(b)
  inside_when_straddling(a, b, point)
  inside_when_straddling(b, a, point)
}

proof fn crossing_returns(a: Segment, b: Segment) {
  require straddles(a, b)
  claim a.point_on_line_of(b) returns _

  offset_returns(b, a.start)
  offset_returns(b, a.end)
  turn_is_bounded(b, a.start)
  whole.abs_returns(b.offset(a.end.point()))
  whole.abs_returns(b.offset(a.start.point()))
  (start_weight, end_weight) = (b.offset(a.end.point()).abs(), b.offset(a.start.point()).abs())
  average_returns(a.start.x, start_weight, a.end.x, end_weight)
  average_returns(a.start.y, start_weight, a.end.y, end_weight)
}

proof fn average_returns(a: Int, a_weight: Whole, b: Int, b_weight: Whole) {
  require Int.min_value() <= a <= Int.max_value(), Int.min_value() <= b <= Int.max_value()
  require 0 <= a_weight.value() < (1 << 130), 0 <= b_weight.value() < (1 << 130)
  claim Whole(a).times(a_weight) returns _, Whole(b).times(b_weight) returns _
  claim Whole(a).times(a_weight).plus(Whole(b).times(b_weight)) returns _

  whole.product_returns(Whole(a), a_weight)
}

proof fn offset_returns(segment: Segment, corner: GridPoint) {
  claim segment.offset(corner.point()) returns _

  across = Whole(corner.x).minus(Whole(segment.start.x).times(Whole(1)))
  up = Whole(corner.y).minus(Whole(segment.start.y).times(Whole(1)))
  whole.product_returns(segment.run(), up)
  whole.product_returns(segment.rise(), across)
  whole.sum_returns(segment.run().times(up), segment.rise().times(across))
}

// Two segments that meet do so somewhere other than the middle of an overlap.
pub proof fn meet_at_end_or_angle(a: Segment, b: Segment) {
  require share_a_point(a, b)
  claim any point: Point {
    a.holds(point)
      and b.holds(point)
      and (a.has_end_at(point) or b.has_end_at(point) or angle_between(a, b) != 0)
  }

  ways_to_meet(a, b)
  prove a.has_end_at(a.start.point()) and a.has_end_at(a.end.point())
  prove b.has_end_at(b.start.point()) and b.has_end_at(b.end.point())
}

pub proof fn start_is_shared(a: Segment, b: Segment) {
  require a.start == b.start or a.start == b.end
  claim share_a_point(a, b)

  ways_to_meet(a, b)
}

pub proof fn sharing_is_mutual(a: Segment, b: Segment) {
  about share_a_point(a, b)
  claim share_a_point(a, b) == share_a_point(b, a)
}

// The ends of `a` aren't both strictly on one side of b's line.
spec fn reaches_line(a: Segment, b: Segment) -> Bool {
  straddles(a, b) or b.turn(a.start.x, a.start.y, 1) == 0 or b.turn(a.end.x, a.end.y, 1) == 0
}

proof fn reaching_lines_meet(a: Segment, b: Segment) {
  require reaches_line(a, b), reaches_line(b, a), angle_between(a, b) != 0
  claim share_a_point(a, b)

  ways_to_meet(a, b)
  end_in_line_is_held(a, b, a.start)
  end_in_line_is_held(a, b, a.end)
  end_in_line_is_held(b, a, b.start)
  end_in_line_is_held(b, a, b.end)
}

proof fn end_in_line_is_held(a: Segment, b: Segment, corner: GridPoint) {
  require reaches_line(b, a), angle_between(a, b) != 0, corner == a.start or corner == a.end
  claim if b.turn(corner.x, corner.y, 1) == 0 { b.holds_corner(corner) }

  if b.turn(corner.x, corner.y, 1) == 0 {
    order_follows_side(b, a, corner.point(), b.start)
    order_follows_side(b, a, corner.point(), b.end)
  }
}

// From side to side and from top to bottom, the two have something in common.
pub proof fn meeting_is_in_both_boxes(a: Segment, b: Segment) {
  require share_a_point(a, b)
  claim min(a.start.x, a.end.x) <= max(b.start.x, b.end.x)
  claim min(a.start.y, a.end.y) <= max(b.start.y, b.end.y)

  prove every point: Point {
    if a.holds(point) and b.holds(point) {
      min(a.start.x, a.end.x) <= max(b.start.x, b.end.x)
        and min(a.start.y, a.end.y) <= max(b.start.y, b.end.y)
    }
  } by {
    point_is_in_box(a, point)
    point_is_in_box(b, point)
  }
}

proof fn point_is_in_box(segment: Segment, point: Point) {
  require segment.holds(point)

  (start, end, scale) = (segment.start, segment.end, point.scale.value())
  claim min(start.x, end.x) * scale <= point.x.value() <= max(start.x, end.x) * scale
  claim min(start.y, end.y) * scale <= point.y.value() <= max(start.y, end.y) * scale

  (x, y) = (point.x.value(), point.y.value())
  ends_are_in_line(segment, point)
  if start.x != end.x {
    signs_are_in_step(segment.across(), segment.up(), x - start.x * scale, y - start.y * scale)
    signs_are_in_step(segment.across(), segment.up(), x - end.x * scale, y - end.y * scale)
  }
}

proof fn signs_are_in_step(run: Int, rise: Int, x: Int, y: Int) {
  require run * y == rise * x
  claim sign_of(run) * sign_of(y) == sign_of(rise) * sign_of(x)
}
