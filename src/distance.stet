// How long a segment is, how far a grid point is from it, and where a bridge from there would land.
part of geometry

// How far a segment goes to the right, and upward, from its start to its end.
spec fn Segment.across(self) -> Int { @end.x - @start.x }
spec fn Segment.up(self) -> Int { @end.y - @start.y }

// The fraction `share / total` of the way from a segment's start to its end.
pub spec data Fraction { share: Int, total: Int }

// The point that's that far along the segment is `limit` or less from the corner.
pub spec fn Segment.is_within_at(self, at: Fraction, corner: GridPoint, limit: Int) -> Bool {
  0 <= at.share <= at.total
    and is_short(
      (@start.x - corner.x) * at.total + @across() * at.share,
      (@start.y - corner.y) * at.total + @up() * at.share,
      at.total,
      limit,
    )
}

// The distance from (0, 0) to (x / scale, y / scale) is `limit` or less.
pub spec fn is_short(x: Int, y: Int, scale: Int, limit: Int) -> Bool {
  opaque
  scale > 0 and x * x + y * y <= limit * limit * scale * scale
}

pub spec fn Segment.is_within(self, corner: GridPoint, limit: Int) -> Bool {
  opaque
  any at: Fraction { @is_within_at(at, corner, limit) }
}

// The fractions `first / total` and `second / total` of the way along two segments.
pub spec data Fractions { first: Int, second: Int, total: Int }

pub spec fn are_within_at(a: Segment, b: Segment, at: Fractions, limit: Int) -> Bool {
  0 <= at.first <= at.total
    and 0 <= at.second <= at.total
    and is_short(
      (a.start.x - b.start.x) * at.total + a.across() * at.first - b.across() * at.second,
      (a.start.y - b.start.y) * at.total + a.up() * at.first - b.up() * at.second,
      at.total,
      limit,
    )
}

// Some point of one is `limit` or less from some point of the other.
pub spec fn are_within(a: Segment, b: Segment, limit: Int) -> Bool {
  opaque
  any at: Fractions { are_within_at(a, b, at, limit) }
}

// An exact straight-line distance, whose square is `square / scale`.
pub type Distance { square: Whole, scale: Whole }

// Returns -1 if this is the shorter, and 0 if the two are the same.
pub fn Distance.compare(self, other: Distance) -> Sign {
  @square.times(other.scale).compare(other.square.times(@scale))
}

pub fn Segment.is_no_longer_than(self, limit: Int) -> Bool {
  claim result == is_short(@end.x - @start.x, @end.y - @start.y, 1, limit)

  Distance { square: squared_distance(@start, @end), scale: Whole(1) }.is_at_most(limit)
}

pub fn Segment.comes_within(self, corner: GridPoint, limit: Int) -> Bool {
  claim result == @is_within(corner, limit)

  proof nearest_point_decides(self, corner, limit)
  @distance_to(corner).is_at_most(limit)
}

fn Distance.is_at_most(self, limit: Int) -> Bool {
  @square.compare(Whole(limit).times(Whole(limit)).times(@scale)) <= 0
}

pub fn Segment.distance_to(self, corner: GridPoint) -> Distance {
  if @end_nearest_to(corner) is some(end) {
    return Distance { square: squared_distance(corner, end), scale: Whole(1) }
  }

  offset = @offset(corner.point())
  Distance { square: offset.times(offset), scale: squared_distance(@start, @end) }
}

// The segment's nearest point to the corner. Each coordinate that isn't whole is rounded away from
// the corner's, so a straight line from there reaches the segment, and may poke through it.
pub fn Segment.landing_from(self, corner: GridPoint) -> GridPoint {
  claim result == corner or share_a_point(Segment { start: corner, end: result }, self)

  if @end_nearest_to(corner) is some(end) {
    proof end_is_reached(self, corner, end)
    return end
  }

  (offset, scale) = (@offset(corner.point()), squared_distance(@start, @end))
  x = Whole(corner.x).plus(@rise().times(offset).divided_outward(scale))
  y = Whole(corner.y).minus(@run().times(offset).divided_outward(scale))
  landing = GridPoint {
    x: x.to_int() else panic("it's between the two ends' coordinates"),
    y: y.to_int() else panic("it's between the two ends' coordinates"),
  }

  proof side_is_reached(self, corner, landing)
  landing
}

// Returns none if the segment's nearest point is between its ends.
fn Segment.end_nearest_to(self, corner: GridPoint) -> GridPoint? {
  claim result
    == if @dot(@start, corner) <= 0 {
      some(@start)
    } else if @dot(@end, corner) >= 0 {
      some(@end)
    } else {
      none
    }

  if @advance(@start, corner).sign() <= 0 { return @start }
  if @advance(@end, corner).sign() >= 0 { @end } else { none }
}

// The dot product that's positive if going from one point to the other goes the segment's way.
fn Segment.advance(self, from: GridPoint, to: GridPoint) -> Whole {
  claim result.value() == @dot(from, to)

  (across, up) = (Whole(to.x).minus(Whole(from.x)), Whole(to.y).minus(Whole(from.y)))
  @run().times(across).plus(@rise().times(up))
}

fn squared_distance(from: GridPoint, to: GridPoint) -> Whole {
  claim result.value() == square_between(from, to)

  (across, up) = (Whole(to.x).minus(Whole(from.x)), Whole(to.y).minus(Whole(from.y)))
  across.times(across).plus(up.times(up))
}
