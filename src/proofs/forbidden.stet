// Lemmas for the claims on `clashes_in`.
part of network

proof fn conflict_is_clash(
  meeting: Meeting,
  layers: [Text],
  a: Text,
  b: Text,
  strokes: [Stroke],
  rules: JoinTable,
) {
  require is_ascending(meeting.segments), layers.size == meeting.segments.size
  require every k, i in meeting.segments { i < strokes.size and layers[k] == strokes[i].layer }
  claim rules.is_conflict(layers, a, b) == has_clash(meeting, (a, b), strokes, rules)

  twice_is_two_places(layers, a)
}

proof fn twice_is_two_places(layers: [Text], a: Text) {
  claim (layers.count(layer => layer == a) >= 2)
    == any j in 0..layers.size, i in 0..j { layers[i] == a and layers[j] == a }

  if layers.size > 0 { twice_is_two_places(layers[..layers.size - 1], a) }
}
