// Lemmas for the claims on `crossing`.
part of geometry

// The ends of `a` are strictly on opposite sides of b's line.
spec fn straddles(a: Segment, b: Segment) -> Bool {
  start_turn = b.turn(a.start.x, a.start.y, 1)
  end_turn = b.turn(a.end.x, a.end.y, 1)
  (start_turn < 0 and end_turn > 0) or (start_turn > 0 and end_turn < 0)
}

// Where two lines meet is inside `a` exactly when `a` straddles the other line.
proof fn inside_when_straddling(a: Segment, b: Segment, point: Point) {
  claim if a.is_in_line_with(point) and b.is_in_line_with(point) {
    straddles(a, b) == (a.passes_through(point) and angle_between(a, b) != 0)
  }

  if a.is_in_line_with(point) and b.is_in_line_with(point) {
    order_follows_side(a, b, point, a.start)
    order_follows_side(a, b, point, a.end)
  }
}

// Which side of b's line an end of `a` is on says whether it comes before the lines meet.
proof fn order_follows_side(a: Segment, b: Segment, point: Point, corner: GridPoint) {
  require corner == a.start or corner == a.end
  require a.is_in_line_with(point), b.is_in_line_with(point)
  claim order_against(point, corner) * sign_of(angle_between(a, b))
    == sign_of(b.turn(corner.x, corner.y, 1)) * (if a.is_forward() { 1 } else { -1 })

  scale = point.scale.value()
  lead_x = point.x.value() - corner.x * scale
  lead_y = point.y.value() - corner.y * scale
  turn = b.turn(corner.x, corner.y, 1)
  (run, rise) = (a.end.x - a.start.x, a.end.y - a.start.y)
  (other_run, other_rise) = (b.end.x - b.start.x, b.end.y - b.start.y)
  signs_agree(run, rise, other_run, other_rise, lead_x, lead_y, scale, turn)
}

proof fn signs_agree(
  run: Int,
  rise: Int,
  other_run: Int,
  other_rise: Int,
  lead_x: Int,
  lead_y: Int,
  scale: Int,
  turn: Int,
) {
  require scale > 0, run * lead_y == rise * lead_x
  require scale * turn == other_rise * lead_x - other_run * lead_y
  claim sign_of(lead_x) * sign_of(run * other_rise - rise * other_run)
    == sign_of(turn) * sign_of(run)
  claim sign_of(lead_y) * sign_of(run * other_rise - rise * other_run)
    == sign_of(turn) * sign_of(rise)

  // The first claim follows from this, as `scale` is positive.
  prove lead_x * (run * other_rise - rise * other_run) == scale * turn * run

  // The second follows in the same way.
  prove lead_y * (run * other_rise - rise * other_run) == scale * turn * rise
}

proof fn turn_of_average(line: Segment, a: GridPoint, a_weight: Int, b: GridPoint, b_weight: Int) {
  claim line.turn(
    a.x * a_weight + b.x * b_weight,
    a.y * a_weight + b.y * b_weight,
    a_weight + b_weight,
  ) == line.turn(a.x, a.y, 1) * a_weight + line.turn(b.x, b.y, 1) * b_weight
}
