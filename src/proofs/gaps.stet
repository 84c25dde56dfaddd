// Lemmas which say that the gap between two segments is at its narrowest at one of their ends.
//
// Take a point on each. Slide both toward where the two lines meet, or side by side if they're
// parallel. They get no further apart, and either they meet or one of them reaches an end.
part of geometry

pub spec fn Segment.has_end_within(self, other: Segment, limit: Int) -> Bool {
  other.is_within(@start, limit) or other.is_within(@end, limit)
}

pub proof fn gap_is_at_an_end(a: Segment, b: Segment, limit: Int) {
  require are_within(a, b, limit)
  claim share_a_point(a, b) or a.has_end_within(b, limit) or b.has_end_within(a, limit)

  prove every at: Fractions {
    if are_within_at(a, b, at, limit) {
      share_a_point(a, b) or a.has_end_within(b, limit) or b.has_end_within(a, limit)
    }
  } by {
    slide_to_an_end(a, b, at, limit)
  }
}

// The converse, so a slip that made `are_within` cover too few pairs wouldn't go unnoticed.
pub proof fn near_end_is_a_gap(a: Segment, b: Segment, limit: Int) {
  require a.has_end_within(b, limit)
  claim are_within(a, b, limit)

  prove every at: Fraction {
    if b.is_within_at(at, a.start, limit) or b.is_within_at(at, a.end, limit) {
      are_within(a, b, limit)
    }
  } by {
    first = if b.is_within_at(at, a.start, limit) { 0 } else { at.total }
    prove are_within_at(a, b, Fractions { first, second: at.share, total: at.total }, limit)
  }
}

proof fn slide_to_an_end(a: Segment, b: Segment, at: Fractions, limit: Int) {
  require are_within_at(a, b, at, limit)
  claim share_a_point(a, b) or a.has_end_within(b, limit) or b.has_end_within(a, limit)

  goal = meeting_of_lines(a, b)
  lines_meet_at_goal(a, b)
  if goal.is_on_both() {
    reaching_lines_meet(a, b)
  } else {
    mix = first_end(at, goal)
    first_end_is_on_both(at, goal)
    sliding_keeps_near(a, b, at, goal, mix, limit)
    is_at_an_end(a, b, mix.of(at, goal), limit)
  }
}

spec fn Fractions.is_on_both(self) -> Bool { 0 <= @first <= @total and 0 <= @second <= @total }

spec fn Fractions.has_an_end(self) -> Bool {
  @first == 0 or @first == @total or @second == 0 or @second == @total
}

spec fn apart_x(a: Segment, b: Segment, at: Fractions) -> Int {
  (a.start.x - b.start.x) * at.total + a.across() * at.first - b.across() * at.second
}

spec fn apart_y(a: Segment, b: Segment, at: Fractions) -> Int {
  (a.start.y - b.start.y) * at.total + a.up() * at.first - b.up() * at.second
}

// Parallel lines meet infinitely far along, where `total` is 0.
spec fn meeting_of_lines(a: Segment, b: Segment) -> Fractions {
  angle = angle_between(a, b)
  (first, second) = (b.turn(a.start.x, a.start.y, 1), -a.turn(b.start.x, b.start.y, 1))
  if angle > 0 { return Fractions { first, second, total: angle } }
  if angle < 0 {
    return Fractions { first: -first, second: -second, total: -angle }
  }

  Fractions { first: a.dot(b.start, b.end), second: square_between(a.start, a.end), total: 0 }
}

proof fn lines_meet_at_goal(a: Segment, b: Segment) {
  goal = meeting_of_lines(a, b)
  claim goal.total >= 0, apart_x(a, b, goal) == 0, apart_y(a, b, goal) == 0
  claim if goal.is_on_both() {
    angle_between(a, b) != 0 and reaches_line(a, b) and reaches_line(b, a)
  }

  prove square_between(a.start, a.end) > 0
}

// A place along the way, as a weight for where the slide starts and one for its goal.
spec data Mix { start: Int, goal: Int }

spec fn Mix.blend(self, start: Int, goal: Int) -> Int { @start * start + @goal * goal }

spec fn Mix.of(self, at: Fractions, goal: Fractions) -> Fractions {
  Fractions {
    first: @blend(at.first, goal.first),
    second: @blend(at.second, goal.second),
    total: @blend(at.total, goal.total),
  }
}

// Stops sooner if the room before some end, which goes from `start` to `goal`, has run out.
spec fn Mix.stopped_by(self, start: Int, goal: Int) -> Mix {
  if @blend(start, goal) < 0 { Mix { start: -goal, goal: start } } else { self }
}

spec fn first_end(at: Fractions, goal: Fractions) -> Mix {
  opaque
  Mix { start: 0, goal: 1 }
    .stopped_by(at.first, goal.first)
    .stopped_by(at.total - at.first, goal.total - goal.first)
    .stopped_by(at.second, goal.second)
    .stopped_by(at.total - at.second, goal.total - goal.second)
}

proof fn first_end_is_on_both(at: Fractions, goal: Fractions) {
  require at.is_on_both(), not goal.is_on_both()

  mix = first_end(at, goal)
  claim mix.start > 0, mix.goal >= 0, mix.of(at, goal).is_on_both(), mix.of(at, goal).has_an_end()

  (a, a_goal) = (at.first, goal.first)
  (b, b_goal) = (at.total - at.first, goal.total - goal.first)
  (c, c_goal) = (at.second, goal.second)
  (d, d_goal) = (at.total - at.second, goal.total - goal.second)
  one = Mix { start: 0, goal: 1 }.stopped_by(a, a_goal)
  two = one.stopped_by(b, b_goal)
  three = two.stopped_by(c, c_goal)

  // Each stop leaves room before the ends that were looked at earlier.
  stopping_leaves_room(one, b, b_goal, a, a_goal)
  stopping_leaves_room(two, c, c_goal, a, a_goal)
  stopping_leaves_room(two, c, c_goal, b, b_goal)
  stopping_leaves_room(three, d, d_goal, a, a_goal)
  stopping_leaves_room(three, d, d_goal, b, b_goal)
  stopping_leaves_room(three, d, d_goal, c, c_goal)
}

proof fn stopping_leaves_room(mix: Mix, start: Int, goal: Int, other: Int, other_goal: Int) {
  require mix.start >= 0, mix.goal >= 0, start >= 0, other >= 0, mix.blend(other, other_goal) >= 0

  stopped = mix.stopped_by(start, goal)
  claim stopped.blend(other, other_goal) >= 0, stopped.blend(start, goal) >= 0, stopped.goal >= 0
  claim stopped == mix or (stopped.start > 0 and stopped.blend(start, goal) == 0)

  if mix.blend(start, goal) < 0 { mul_nonnegative(start, mix.blend(other, other_goal)) }
}

proof fn sliding_keeps_near(
  a: Segment,
  b: Segment,
  at: Fractions,
  goal: Fractions,
  mix: Mix,
  limit: Int,
) {
  require are_within_at(a, b, at, limit),
    mix.start > 0,
    mix.goal >= 0,
    mix.of(at, goal).is_on_both()
  require goal.total >= 0, apart_x(a, b, goal) == 0, apart_y(a, b, goal) == 0
  claim are_within_at(a, b, mix.of(at, goal), limit)

  slid = mix.of(at, goal)
  prove apart_x(a, b, slid) == mix.blend(apart_x(a, b, at), apart_x(a, b, goal))
  prove apart_y(a, b, slid) == mix.blend(apart_y(a, b, at), apart_y(a, b, goal))
  shrinking_keeps_short(
    apart_x(a, b, at),
    apart_y(a, b, at),
    at.total,
    mix.start,
    slid.total,
    limit,
  )
}

proof fn shrinking_keeps_short(x: Int, y: Int, scale: Int, factor: Int, larger: Int, limit: Int) {
  require is_short(x, y, scale, limit), factor > 0, larger >= factor * scale
  claim is_short(factor * x, factor * y, larger, limit)

  mul_monotonic(x * x + y * y, limit * limit * scale * scale, factor * factor)
  product_grows(factor * scale, factor * scale, larger, larger)
}

proof fn is_at_an_end(a: Segment, b: Segment, at: Fractions, limit: Int) {
  require are_within_at(a, b, at, limit), at.has_an_end()
  claim a.has_end_within(b, limit) or b.has_end_within(a, limit)

  on_a = Fraction { share: at.first, total: at.total }
  on_b = Fraction { share: at.second, total: at.total }
  prove is_short(-apart_x(a, b, at), -apart_y(a, b, at), at.total, limit)
  prove if at.first == 0 { b.is_within_at(on_b, a.start, limit) }
  prove if at.first == at.total { b.is_within_at(on_b, a.end, limit) }
  prove if at.second == 0 { a.is_within_at(on_a, b.start, limit) }
  prove if at.second == at.total { a.is_within_at(on_a, b.end, limit) }
}

// A segment that's no distance from an end of another meets it.
pub proof fn no_distance_is_a_meeting(a: Segment, b: Segment) {
  claim if a.has_end_within(b, 0) { share_a_point(a, b) }

  no_distance_is_held(b, a.start)
  no_distance_is_held(b, a.end)
}

proof fn no_distance_is_held(segment: Segment, corner: GridPoint) {
  claim if segment.is_within(corner, 0) { segment.holds_corner(corner) }

  nearest_point_decides(segment, corner, 0)
  if segment.is_within(corner, 0) and corner != segment.start and corner != segment.end {
    (start, end, run, rise) = (segment.start, segment.end, segment.across(), segment.up())
    prove square_between(corner, start) > 0, square_between(corner, end) > 0
    prove segment.turn(corner.x, corner.y, 1) == 0
    ahead_is_later(run, rise, corner.x - start.x, corner.y - start.y)
    ahead_is_later(run, rise, end.x - corner.x, end.y - corner.y)
  }
}

proof fn ahead_is_later(run: Int, rise: Int, x: Int, y: Int) {
  require run * y == rise * x, run * x + rise * y > 0
  claim sign_of(x) == sign_of(run), sign_of(y) == sign_of(rise)
}
