// Lemmas which say that a bridge meets its target, although its end has been rounded.
part of geometry

proof fn end_is_reached(target: Segment, corner: GridPoint, end: GridPoint) {
  require end == target.start or end == target.end
  claim end == corner or share_a_point(Segment { start: corner, end }, target)

  if end != corner { ways_to_meet(Segment { start: corner, end }, target) }
}

// Rounding takes the landing onto the target's line or past it, but not out of the target's box.
proof fn side_is_reached(target: Segment, corner: GridPoint, landing: GridPoint) {
  (run, rise) = (target.across(), target.up())
  (turn, length) = (target.turn(corner.x, corner.y, 1), square_between(target.start, target.end))
  (x, y) = (landing.x - corner.x, landing.y - corner.y)

  require target.dot(target.start, corner) > 0, target.dot(target.end, corner) < 0
  require whole.is_rounded_outward(x, rise * turn, length)
  require whole.is_rounded_outward(-y, run * turn, length)

  claim landing == corner or share_a_point(Segment { start: corner, end: landing }, target)

  along = target.dot(target.start, corner)
  rounding_keeps_sign(x, rise, turn, length)
  if landing != corner {
    bridge = Segment { start: corner, end: landing }
    line_is_passed(run, rise, turn, length, x, y)

    // The bridge reaches the target's line. The rest shows that the target reaches the bridge's.
    prove reaches_line(bridge, target), angle_between(bridge, target) != 0

    (from_x, from_y) = (landing.x - target.start.x, landing.y - target.start.y)
    stays_in_box(corner.x - target.start.x, x, run, rise * turn, along, length)
    stays_in_box(target.start.y - corner.y, -y, -rise, run * turn, along, length)
    end_is_beside(x, y, run, rise, turn, from_x, from_y)
    end_is_beside(x, y, run, rise, turn, run - from_x, rise - from_y)
    reaching_lines_meet(bridge, target)
  }
}

proof fn rounding_keeps_sign(rounded: Int, side: Int, turn: Int, length: Int) {
  require length > 0, whole.is_rounded_outward(rounded, side * turn, length)
  claim sign_of(rounded) == sign_of(side) * sign_of(turn)
}

proof fn line_is_passed(run: Int, rise: Int, turn: Int, length: Int, x: Int, y: Int) {
  require length > 0, length == run * run + rise * rise, turn != 0
  require whole.is_rounded_outward(x, rise * turn, length)
  require whole.is_rounded_outward(-y, run * turn, length)
  claim if turn > 0 { rise * x - run * y >= turn } else { rise * x - run * y <= turn }

  rounding_goes_further(x, rise, turn, length)
  rounding_goes_further(-y, run, turn, length)
}

proof fn rounding_goes_further(rounded: Int, side: Int, turn: Int, length: Int) {
  require length > 0, whole.is_rounded_outward(rounded, side * turn, length)
  claim if turn > 0 { side * (rounded * length - side * turn) >= 0 }
  claim if turn < 0 { side * (rounded * length - side * turn) <= 0 }
}

// The nearest point is `along / length` of the way from 0 to `span`, so it rounds to between them.
proof fn stays_in_box(from: Int, rounded: Int, span: Int, top: Int, along: Int, length: Int) {
  require 0 < along < length, whole.is_rounded_outward(rounded, top, length)
  require from * length + top == span * along
  claim is_up_to(from + rounded, span)
}

spec fn is_up_to(n: Int, span: Int) -> Bool { min(0, span) <= n <= max(0, span) }

proof fn end_is_beside(x: Int, y: Int, run: Int, rise: Int, turn: Int, across: Int, up: Int) {
  require sign_of(x) == sign_of(rise) * sign_of(turn), sign_of(-y) == sign_of(run) * sign_of(turn)
  require is_up_to(across, run), is_up_to(up, rise)
  claim if turn > 0 { x * up >= 0 and y * across <= 0 } else { x * up <= 0 and y * across >= 0 }
}
