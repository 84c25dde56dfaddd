// Lemmas on which of two forward segments is above the other, as the sweep's line moves.
part of geometry

// 1 if the point is above a forward segment's line, 0 if it's on it, and -1 if it's below.
pub spec fn Segment.side(self, point: Point) -> Int { sign_of(@turn_at(point)) }

// 1 if b's line is above a's where the sweep's line goes through the point, and 0 if they meet
// there. The sweep's line leans a little, so y only counts when x doesn't settle it.
pub spec fn gap(a: Segment, b: Segment, point: Point) -> Int {
  opaque

  if gap_by_x(a, b, point) != 0 {
    sign_of(gap_by_x(a, b, point))
  } else {
    sign_of(gap_by_y(a, b, point))
  }
}

spec fn gap_by_x(a: Segment, b: Segment, point: Point) -> Int {
  b.across() * a.turn_at(point) - a.across() * b.turn_at(point)
}

spec fn gap_by_y(a: Segment, b: Segment, point: Point) -> Int {
  b.up() * a.turn_at(point) - a.up() * b.turn_at(point)
}

// Just past the point, `a` is below `b`, or along the same line.
pub spec fn is_below(a: Segment, b: Segment, point: Point) -> Bool {
  gap(a, b, point) > 0 or (gap(a, b, point) == 0 and angle_between(a, b) >= 0)
}

// Just past the point, the sweep's line cuts this forward segment.
pub spec fn Segment.is_active_after(self, point: Point) -> Bool {
  order_against(point, @start) >= 0 and order_against(point, @end) < 0
}

// Just before the point, the sweep's line cuts this forward segment.
pub spec fn Segment.is_active_before(self, point: Point) -> Bool {
  order_against(point, @start) > 0 and order_against(point, @end) <= 0
}

// `a` crosses `b` on its way up.
pub spec fn rises_through(a: Segment, b: Segment) -> Bool {
  angle_between(a, b) < 0 and straddles(a, b) and straddles(b, a)
}

// A point that's between two lines shows which is the upper one.
pub proof fn gap_follows_sides(a: Segment, b: Segment, point: Point) {
  require a.is_forward(), b.is_forward()
  claim if a.side(point) > b.side(point) { gap(a, b, point) > 0 }
  claim if a.side(point) < b.side(point) { gap(a, b, point) < 0 }
  claim if a.side(point) == 0 and b.side(point) == 0 { gap(a, b, point) == 0 }
}

// The gap only ever moves one way, and is 0 for just one point unless the lines are the same.
proof fn gap_follows_angle(a: Segment, b: Segment, from: Point, to: Point) {
  claim if angle_between(a, b) == 0 or coincide(from, to) { gap(a, b, from) == gap(a, b, to) }
  claim if precedes(from, to) { add_up(gap(a, b, from), angle_between(a, b), gap(a, b, to)) }

  (from_scale, to_scale) = (from.scale.value(), to.scale.value())
  lead_x = to.x.value() * from_scale - from.x.value() * to_scale
  lead_y = to.y.value() * from_scale - from.y.value() * to_scale
  angle = angle_between(a, b)
  gap_is_linear(a, b, from, to)
  drift(gap_by_x(a, b, from), from_scale, gap_by_x(a, b, to), to_scale, angle, lead_x)
  drift(gap_by_y(a, b, from), from_scale, gap_by_y(a, b, to), to_scale, angle, lead_y)
}

proof fn gap_is_linear(a: Segment, b: Segment, from: Point, to: Point) {
  (from_scale, to_scale) = (from.scale.value(), to.scale.value())
  claim gap_by_x(a, b, to) * from_scale
    == gap_by_x(a, b, from) * to_scale
      + angle_between(a, b) * (to.x.value() * from_scale - from.x.value() * to_scale)
  claim gap_by_y(a, b, to) * from_scale
    == gap_by_y(a, b, from) * to_scale
      + angle_between(a, b) * (to.y.value() * from_scale - from.y.value() * to_scale)
}

// The sign of a fraction once `angle * distance` has been added to it.
proof fn drift(from: Int, from_scale: Int, to: Int, to_scale: Int, angle: Int, distance: Int) {
  require from_scale > 0, to_scale > 0, to * from_scale == from * to_scale + angle * distance
  claim if angle == 0 or distance == 0 { sign_of(to) == sign_of(from) }
  claim if distance > 0 { add_up(from, angle, to) }
}

// The sweep has yet to reach the point where a segment rises through one that's above it.
pub proof fn crossing_is_ahead(a: Segment, b: Segment, point: Point, crossed: Point) {
  require a.is_forward(), b.is_forward(), angle_between(a, b) < 0
  require a.is_in_line_with(crossed), b.is_in_line_with(crossed)
  claim (gap(a, b, point) > 0) == precedes(point, crossed)
  claim (gap(a, b, point) < 0) == precedes(crossed, point)

  gap_follows_angle(a, b, point, crossed)
  gap_follows_angle(a, b, crossed, point)
}

// Unless it rises through the other, a segment stays below it until one of them ends.
pub proof fn stays_below(a: Segment, b: Segment, from: Point, to: Point) {
  require a.is_forward(), b.is_forward(), a.is_active_after(from), b.is_active_after(from)
  require is_below(a, b, from), not rises_through(a, b), precedes(from, to)
  require order_against(to, a.end) <= 0, order_against(to, b.end) <= 0
  claim gap(a, b, to) > 0 or (gap(a, b, to) == 0 and angle_between(a, b) <= 0)
  claim if not to.is_at(a.end) and not to.is_at(b.end) { is_below(a, b, to) }

  gap_follows_angle(a, b, from, to)
  if angle_between(a, b) < 0 {
    gap_at_corner(a, b, from, a.start)
    gap_at_corner(a, b, from, b.start)
    gap_at_corner(a, b, to, a.end)
    gap_at_corner(a, b, to, b.end)
  }
}

// While two segments close in, the gap at a point says which side of each other their ends are on.
proof fn gap_at_corner(a: Segment, b: Segment, point: Point, corner: GridPoint) {
  require a.is_forward(), b.is_forward(), angle_between(a, b) < 0
  require corner == a.start or corner == a.end or corner == b.start or corner == b.end

  (a_turn, b_turn) = (a.turn(corner.x, corner.y, 1), b.turn(corner.x, corner.y, 1))
  claim if corner == a.start or corner == a.end { a_turn == 0 }
  claim if corner == b.start or corner == b.end { b_turn == 0 }
  claim add_up(gap(a, b, point), order_against(point, corner), a_turn - b_turn)

  gap_follows_sides(a, b, corner.point())
  gap_follows_angle(a, b, corner.point(), point)
  gap_follows_angle(a, b, point, corner.point())
}

pub spec fn are_collinear(a: Segment, b: Segment) -> Bool {
  opaque

  angle_between(a, b) == 0
    and every point: Point { a.is_in_line_with(point) == b.is_in_line_with(point) }
}

// Two lines through one point are the same line just when they're parallel.
pub proof fn collinear_when_parallel(a: Segment, b: Segment, point: Point) {
  claim if a.holds(point) {
    are_collinear(a, b) == (b.is_in_line_with(point) and angle_between(a, b) == 0)
  }

  claim if b.holds(point) { b.is_in_line_with(point) }

  ends_are_in_line(a, point)
  if a.is_in_line_with(point) and b.is_in_line_with(point) and angle_between(a, b) == 0 {
    prove every other: Point { a.is_in_line_with(other) == b.is_in_line_with(other) } by {
      lines_meet_once(a, b, point, other)
    }
  }
}

// Lines that meet at one point meet everywhere if they're parallel, and otherwise nowhere else.
pub proof fn lines_meet_once(a: Segment, b: Segment, point: Point, other: Point) {
  require a.is_in_line_with(point), b.is_in_line_with(point)
  claim if angle_between(a, b) == 0 { a.is_in_line_with(other) == b.is_in_line_with(other) }
  claim if angle_between(a, b) != 0 and a.is_in_line_with(other) and b.is_in_line_with(other) {
    coincide(point, other)
  }

  direction_is_ignored(a, b, point)
  direction_is_ignored(b, a, point)
  direction_is_ignored(a, b, other)
  gap_follows_sides(a.forward(), b.forward(), point)
  gap_follows_sides(a.forward(), b.forward(), other)
  gap_follows_angle(a.forward(), b.forward(), point, other)
  gap_follows_angle(a.forward(), b.forward(), other, point)
}

pub proof fn collinear_is_shared(a: Segment, b: Segment, c: Segment) {
  claim are_collinear(a, a), are_collinear(b, b), are_collinear(a, b) == are_collinear(b, a)
  claim if are_collinear(a, b) { are_collinear(a, c) == are_collinear(b, c) }

  slopes_are_ordered(a.forward(), b.forward(), c.forward())
}
