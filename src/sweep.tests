import ./helpers { point_text, segment }

// A line for each stop. Segments along the same straight line are joined by "+".
fn stops_of(segments: [Segment]) -> List<Text> {
  var stops = List<Text>(), scan = Sweep(segments)
  while scan.advance() is some(stop) {
    lines = stop.contacts
      .chunks_by(contact => contact.line)
      .map(line => line.map(contact => "{contact.segment} {contact.role}").join(" + "))
    stops.push("{point_text(stop.at)} {lines.join(", ")}")
  }

  stops
}

expect stops_of([]).is_empty()

test "a vertical segment is swept upward, however it was drawn" {
  expect stops_of([segment(1, 3, 1, -3), segment(0, 0, 2, 1), segment(3, 2, 1, 2)]) == [
    "(0 0) 1 starts",
    "(1 -3) 0 starts",
    "(1 1/2) 1 passes, 0 passes",
    "(1 2) 2 starts, 0 passes",
    "(1 3) 0 ends",
    "(2 1) 1 ends",
    "(3 2) 2 ends",
  ]
}

test "segments through one fractional point make one stop" {
  stops = stops_of([segment(0, 0, 1, 1), segment(0, 1, 1, 0), segment(-1, 0, 2, 1)])
  expect stops.size == 7
  expect stops[3] == "(1/2 1/2) 1 passes, 2 passes, 0 passes"
}

test "a crossing is found once the segment that kept the two apart has ended" {
  stops = stops_of([segment(0, 0, 10, 4), segment(-1, 2, 1, 2), segment(0, 4, 10, 0)])
  expect stops.has("(5 2) 2 passes, 0 passes")
}

test "overlapping segments are crossed together" {
  stops = stops_of([segment(0, 0, 4, 0), segment(1, 0, 5, 0), segment(2, -1, 3, 1)])
  expect stops.has("(1 0) 0 passes + 1 starts")
  expect stops.has("(5/2 0) 0 passes + 1 passes, 2 passes")
}
