import ./helpers { segment }

fn crossing_text(a: Segment, b: Segment) -> Text {
  (x, y) = (crossing(a, b) else return "none").coordinates()
  "{x} {y}"
}

expect crossing_text(segment(0, 0, 3, 1), segment(0, 1, 1, -1)) == "3/7 1/7"
expect crossing_text(segment(3, 1, 0, 0), segment(2, 5, 2, -5)) == "2 2/3"

test "a touch, an overlap and a miss aren't crossings" {
  base = segment(0, 0, 4, 0)
  expect crossing_text(base, segment(2, 0, 2, 3)) == "none"
  expect crossing_text(base, segment(4, 0, 5, 3)) == "none"
  expect crossing_text(base, segment(2, 0, 6, 0)) == "none"
  expect crossing_text(base, segment(5, -1, 5, 1)) == "none"
}

test "the longest segments cross exactly" {
  (low, high) = (Int.min_value(), Int.max_value())
  expect crossing_text(segment(low, low, high, high), segment(low, high, high, low)) == "-1/2 -1/2"
}

test "one part in 2^63 tells a miss from a crossing" {
  high = Int.max_value()
  long = segment(0, 0, high, high - 1)
  expect crossing_text(long, segment(1, 1, 1, 5)) == "none"
  expect crossing_text(long, segment(1, 1, 1, 0)) == "1 {high - 1}/{high}"
}

expect segment(0, 0, 9, 1).compare_slope(segment(0, 0, 0, 1)) == -1
expect segment(5, 5, 5, 1).forward() == segment(5, 1, 5, 5)

test "a crossing, a touch and an overlap meet, and a miss doesn't" {
  base = segment(0, 0, 4, 0)
  expect base.meets(each(segment(1, -1, 2, 1), segment(2, 0, 2, 3), segment(5, 3, 4, 0)))
  expect base.meets(each(segment(0, -1, 0, 1), segment(1, 0, 2, 0), segment(9, 0, -9, 0)))
  expect not base.meets(each(segment(5, 0, 6, 0), segment(2, 1, 2, 3), segment(5, -1, 5, 1)))
}

fn corner(x: Int, y: Int) -> GridPoint { GridPoint { x, y } }

test "a distance is exact, from either end or from the side" {
  distance = segment(0, 0, 8, 6).distance_to(each(corner(-3, -4), corner(13, 6), corner(1, 7)))
  expect distance.is_at_most(5) and not distance.is_at_most(4)
  expect distance.compare(segment(5, -9, 5, 9).distance_to(corner(0, 0))) == 0
  expect distance.compare(segment(5, 1, 5, 9).distance_to(corner(0, 0))) == -1
}

test "one part in 2^63 tells which side of the largest limit a distance is" {
  high = Int.max_value()
  expect segment(high, 0, high, 5).distance_to(corner(0, 0)).is_at_most(high)
  expect not segment(high, 1, high, 5).distance_to(corner(0, 0)).is_at_most(high)
}

test "a landing is rounded away from the corner, unless it's whole" {
  expect segment(-20, -10, 0, 0).landing_from(corner(-9, -3)) == corner(-8, -5)
  expect segment(-20, -10, 0, 0).landing_from(corner(-8, -6)) == corner(-9, -4)
  expect segment(0, 0, 8, 6).landing_from(corner(1, 7)) == corner(4, 3)
  expect segment(0, 0, 8, 6).landing_from(corner(13, 6)) == corner(8, 6)
}

test "the way to a landing meets the segment" (target: Segment, start: GridPoint) {
  end = target.landing_from(start)
  if end == start {
    expect target.distance_to(start).is_at_most(0)
  } else {
    expect target.meets(Segment { start, end })
  }
}
