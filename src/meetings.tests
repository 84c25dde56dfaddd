import ./geometry { Segment }
import ./helpers { meeting_text, segment }

fn meetings_of(segments: [Segment]) -> List<Text> {
  var finder = Finder(), found = List<Text>(), scan = sweep.Sweep(segments)
  while scan.advance() is some(stop) { found.append(finder.meetings_at(stop).map(meeting_text)) }
  found
}

test "each way that two segments can meet" {
  base = segment(0, 0, 4, 0)
  expect meetings_of([base, segment(1, -1, 2, 2)]) == ["crossing (4/3 0) [0, 1]"]
  expect meetings_of([base, segment(1, 0, 2, 2)]) == ["t (1 0) [0, 1]"]
  expect meetings_of([base, segment(5, 5, 4, 0)]) == ["shared_end (4 0) [0, 1]"]
  expect meetings_of([base, segment(4, 0, 9, 0)]) == ["shared_end (4 0) [0, 1]"]
  expect meetings_of([base, segment(6, 0, 3, 0)]) == ["overlap (3 0) (4 0) [0, 1]"]
  expect meetings_of([base, segment(4, 0, 0, 0)]) == ["overlap (0 0) (4 0) [0, 1]"]
  expect meetings_of([base, segment(5, 0, 9, 0)]).is_empty()
}

test "a crossing, a T and a shared end at one point are one crossing" {
  segments = [
    segment(0, 0, 0, 5),
    segment(0, 0, 5, 1),
    segment(-1, -1, 1, 1),
    segment(-1, 1, 1, -1),
  ]
  expect meetings_of(segments) == ["crossing (0 0) [0, 1, 2, 3]"]
}

test "an overlap ends wherever its set of segments changes" {
  expect meetings_of([segment(0, 0, 0, 9), segment(0, 2, 0, 6), segment(0, 4, 0, 12)])
    == ["overlap (0 2) (0 4) [0, 1]", "overlap (0 4) (0 6) [0, 1, 2]", "overlap (0 6) (0 9) [0, 2]"]
}

test "an overlap stays whole where another segment crosses it" {
  expect meetings_of([segment(0, 0, 4, 4), segment(1, 1, 5, 5), segment(0, 5, 5, 0)])
    == ["crossing (5/2 5/2) [0, 1, 2]", "overlap (1 1) (4 4) [0, 1]"]
}
