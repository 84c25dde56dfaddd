// Lemmas on when a segment is within some distance of a grid point.
part of geometry

spec fn Segment.dot(self, from: GridPoint, to: GridPoint) -> Int {
  @across() * (to.x - from.x) + @up() * (to.y - from.y)
}

spec fn square_between(from: GridPoint, to: GridPoint) -> Int {
  (to.x - from.x) * (to.x - from.x) + (to.y - from.y) * (to.y - from.y)
}

// What `distance_to` and `is_at_most` work out.
spec fn Segment.nearest_is_within(self, corner: GridPoint, limit: Int) -> Bool {
  if @dot(@start, corner) <= 0 { return square_between(corner, @start) <= limit * limit }
  if @dot(@end, corner) >= 0 { return square_between(corner, @end) <= limit * limit }
  turn = @turn(corner.x, corner.y, 1)
  turn * turn <= limit * limit * square_between(@start, @end)
}

proof fn nearest_point_decides(segment: Segment, corner: GridPoint, limit: Int) {
  claim segment.is_within(corner, limit) == segment.nearest_is_within(corner, limit)

  prove every at: Fraction {
    if segment.is_within_at(at, corner, limit) { segment.nearest_is_within(corner, limit) }
  } by {
    none_is_nearer(segment, at, corner, limit)
  }

  if segment.nearest_is_within(corner, limit) {
    (x, y) = (segment.start.x - corner.x, segment.start.y - corner.y)
    (along, length) =
      (segment.dot(segment.start, corner), square_between(segment.start, segment.end))
    if along <= 0 {
      prove segment.is_within_at(Fraction { share: 0, total: 1 }, corner, limit)
    } else if segment.dot(segment.end, corner) >= 0 {
      prove segment.is_within_at(Fraction { share: 1, total: 1 }, corner, limit)
    } else {
      foot_is_short(
        x,
        y,
        segment.across(),
        segment.up(),
        along,
        length,
        segment.turn(corner.x, corner.y, 1),
        limit,
      )
      prove segment.is_within_at(Fraction { share: along, total: length }, corner, limit)
    }
  }
}

proof fn none_is_nearer(segment: Segment, at: Fraction, corner: GridPoint, limit: Int) {
  require segment.is_within_at(at, corner, limit)
  claim segment.nearest_is_within(corner, limit)

  (start, end, run, rise) = (segment.start, segment.end, segment.across(), segment.up())
  if segment.dot(start, corner) <= 0 {
    only_gets_further(start.x - corner.x, start.y - corner.y, run, rise, at.share, at.total, limit)
  } else if segment.dot(end, corner) >= 0 {
    only_gets_further(
      end.x - corner.x,
      end.y - corner.y,
      -run,
      -rise,
      at.total - at.share,
      at.total,
      limit,
    )
  } else {
    x = (start.x - corner.x) * at.total + run * at.share
    y = (start.y - corner.y) * at.total + rise * at.share
    line_is_nearer(x, y, run, rise, segment.turn(corner.x, corner.y, 1), at.total, limit)
  }
}

// Going from (x, y) in a direction that doesn't lead toward (0, 0) gets no nearer to it.
proof fn only_gets_further(
  x: Int,
  y: Int,
  run: Int,
  rise: Int,
  share: Int,
  total: Int,
  limit: Int,
) {
  require share >= 0, run * x + rise * y >= 0
  require is_short(x * total + run * share, y * total + rise * share, total, limit)
  claim x * x + y * y <= limit * limit

  square_is_nonnegative(run * share)
}

proof fn line_is_nearer(x: Int, y: Int, run: Int, rise: Int, turn: Int, total: Int, limit: Int) {
  require is_short(x, y, total, limit), turn * total == rise * x - run * y
  claim turn * turn <= limit * limit * (run * run + rise * rise)

  length = run * run + rise * rise
  square_is_nonnegative(run * x + rise * y)
  mul_monotonic(x * x + y * y, limit * limit * total * total, length)
}

// The foot of the perpendicular from (0, 0) to the line through (x, y).
proof fn foot_is_short(
  x: Int,
  y: Int,
  run: Int,
  rise: Int,
  along: Int,
  length: Int,
  turn: Int,
  limit: Int,
) {
  require along == -run * x - rise * y, turn == rise * x - run * y
  require length == run * run + rise * rise, length > 0, turn * turn <= limit * limit * length
  claim is_short(x * length + run * along, y * length + rise * along, length, limit)

  mul_monotonic(turn * turn, limit * limit * length, length)
}

proof fn square_is_nonnegative(n: Int) { claim n * n >= 0 }

// Some of the segment is that near from side to side, and from top to bottom.
pub proof fn box_is_within(segment: Segment, corner: GridPoint, limit: Int) {
  require segment.is_within(corner, limit), limit >= 0
  claim comes_near(segment.start.x - corner.x, segment.end.x - corner.x, limit)
  claim comes_near(segment.start.y - corner.y, segment.end.y - corner.y, limit)

  prove every at: Fraction {
    if segment.is_within_at(at, corner, limit) {
      comes_near(segment.start.x - corner.x, segment.end.x - corner.x, limit)
        and comes_near(segment.start.y - corner.y, segment.end.y - corner.y, limit)
    }
  } by {
    x = (segment.start.x - corner.x) * at.total + segment.across() * at.share
    y = (segment.start.y - corner.y) * at.total + segment.up() * at.share
    each_is_short(x, y, at.total, limit)
    between_is_near(segment.start.y - corner.y, segment.end.y - corner.y, at, limit)
  }
}

pub spec fn comes_near(from: Int, to: Int, limit: Int) -> Bool {
  min(from, to) <= limit and max(from, to) >= -limit
}

proof fn each_is_short(x: Int, y: Int, scale: Int, limit: Int) {
  require is_short(x, y, scale, limit), limit >= 0
  claim scale > 0, -limit * scale <= x <= limit * scale, -limit * scale <= y <= limit * scale

  root_is_smaller(x, limit * scale)
  root_is_smaller(y, limit * scale)
}

proof fn root_is_smaller(n: Int, most: Int) {
  require most >= 0, n * n <= most * most
  claim -most <= n <= most
}

proof fn between_is_near(from: Int, to: Int, at: Fraction, limit: Int) {
  require 0 <= at.share <= at.total, at.total > 0
  require -limit * at.total <= from * at.total + (to - from) * at.share <= limit * at.total
  claim comes_near(from, to, limit)
}
