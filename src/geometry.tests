import ./helpers { segment }

fn crossing_text(a: Segment, b: Segment) -> Text {
  (x, y) = (crossing(a, b) else return "none").coordinates()
  "{x} {y}"
}

expect crossing_text(segment(0, 0, 3, 1), segment(0, 1, 1, -1)) == "3/7 1/7"
expect crossing_text(segment(3, 1, 0, 0), segment(2, 5, 2, -5)) == "2 2/3"

test "a touch, an overlap and a miss aren't crossings" {
  base = segment(0, 0, 4, 0)
  expect crossing_text(base, segment(2, 0, 2, 3)) == "none"
  expect crossing_text(base, segment(4, 0, 5, 3)) == "none"
  expect crossing_text(base, segment(2, 0, 6, 0)) == "none"
  expect crossing_text(base, segment(5, -1, 5, 1)) == "none"
}

test "the longest segments cross exactly" {
  (low, high) = (Int.min_value(), Int.max_value())
  expect crossing_text(segment(low, low, high, high), segment(low, high, high, low)) == "-1/2 -1/2"
}

test "one part in 2^63 tells a miss from a crossing" {
  high = Int.max_value()
  long = segment(0, 0, high, high - 1)
  expect crossing_text(long, segment(1, 1, 1, 5)) == "none"
  expect crossing_text(long, segment(1, 1, 1, 0)) == "1 {high - 1}/{high}"
}

expect segment(0, 0, 9, 1).compare_slope(segment(0, 0, 0, 1)) == -1
expect segment(5, 5, 5, 1).forward() == segment(5, 1, 5, 5)
