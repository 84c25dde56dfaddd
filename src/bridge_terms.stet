// The terms that the claims on `build` are written in.
part of bridges

pub spec fn clash(a: Stroke, b: Stroke, rules: JoinTable) -> Bool {
  not rules.may_join(a.layer, b.layer) and share_a_point(a.segment, b.segment)
}

// No stroke from `first` on meets another whose layer it may not join.
pub spec fn are_clear_from(first: Size, strokes: [Stroke], rules: JoinTable) -> Bool {
  every i in first..strokes.size, j in 0..strokes.size {
    i == j or not clash(strokes[i], strokes[j], rules)
  }
}

// It runs from an end of one of the drawing's segments, and meets another that's within reach of
// that end and that the first may join. It has the first's layer if that may join itself.
pub spec fn Bridge.spans_a_gap(self, drawing: [Stroke], rules: JoinTable, reach: Int) -> Bool {
  if @source >= drawing.size or @target >= drawing.size or @source == @target { return false }
  (source, target, from) = (drawing[@source], drawing[@target], @stroke.segment.start)
  (from == source.segment.start or from == source.segment.end)
    and target.segment.is_within(from, reach)
    and share_a_point(@stroke.segment, target.segment)
    and rules.may_join(source.layer, target.layer)
    and @stroke.layer
      == if rules.may_join(source.layer, source.layer) { source.layer } else { target.layer }
}

// Something is in the way, and so is all that it lists.
pub spec fn Blocked.is_true_of(self, strokes: [Stroke], rules: JoinTable) -> Bool {
  @by.size > 0 and every id in @by {
    id < strokes.size and clash(@bridge.stroke, strokes[id], rules)
  }
}

// Two different segments of the drawing may join, and are within reach of each other.
pub spec fn should_connect(
  i: Size,
  j: Size,
  drawing: [Stroke],
  rules: JoinTable,
  reach: Int,
) -> Bool {
  i < drawing.size
    and j < drawing.size
    and i != j
    and rules.may_join(drawing[i].layer, drawing[j].layer)
    and geometry.are_within(drawing[i].segment, drawing[j].segment, reach)
}

pub spec fn has_links(blocked: [Blocked], source: Int, target: Int) -> Bool {
  any each in blocked {
    each.bridge.source == source and each.bridge.target == target
  }
}
