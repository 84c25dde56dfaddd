// Lemmas which say that each bridge is allowed.
part of bridges

// All that `build` claims of its bridges is true of those so far.
spec fn Builder.is_sound(self, rules: JoinTable) -> Bool {
  @strokes == @drawing + @made.map(bridge => bridge.stroke)
    and @tree.is_of(segments_in(@strokes))
    and @known.is_sound(@strokes, rules)
    and are_clear_from(@drawing.size, @strokes, rules)
    and (every bridge in @made { bridge.spans_a_gap(@drawing, rules, @reach) })
    and every each in @blocked {
      each.bridge.spans_a_gap(@drawing, rules, @reach) and each.is_true_of(@strokes, rules)
    }
}

proof fn meeting_boxes_touch(a: Segment, b: Segment) {
  claim if share_a_point(a, b) { Bounds.of(a).touches(Bounds.of(b)) }

  if share_a_point(a, b) {
    geometry.meeting_is_in_both_boxes(a, b)
    geometry.meeting_is_in_both_boxes(b, a)
  }
}

proof fn near_boxes_touch(segment: Segment, end: GridPoint, reach: Reach) {
  claim if segment.is_within(end, reach) { Bounds.of(segment).touches(Bounds.around(end, reach)) }

  if segment.is_within(end, reach) { geometry.box_is_within(segment, end, reach) }
}
