// Lemmas which say that the turns leave no gap open, unless its bridge is blocked.
//
// A turn settles each of its targets, and later turns undo none of that. Two segments that are
// within reach either meet, or one is a target of an end of the other.
part of bridges

spec fn Builder.has_settled(self, source: Size, target: Size, rules: JoinTable) -> Bool {
  are_connected(source, target, @strokes, rules) or has_links(@blocked, source, target)
}

spec fn Builder.follows(self, earlier: Builder, rules: JoinTable) -> Bool {
  every source: Size, target: Size {
    if earlier.has_settled(source, target, rules) { @has_settled(source, target, rules) }
  }
}

spec fn Builder.has_had_turn(self, source: Size, end: GridPoint, rules: JoinTable) -> Bool {
  source < @drawing.size and every target, other in @drawing {
    if target != source
        and rules.may_join(@drawing[source].layer, other.layer)
        and other.segment.is_within(end, @reach) {
      @has_settled(source, target, rules)
    }
  }
}

spec fn Builder.has_had_turns(self, count: Int, rules: JoinTable) -> Bool {
  every source, stroke in @drawing {
    if source < count {
      @has_had_turn(source, stroke.segment.start, rules)
        and @has_had_turn(source, stroke.segment.end, rules)
    }
  }
}

// A new bridge connects its source to its target, and disconnects nothing.
proof fn bridge_connects(bridge: Bridge, builder: Builder, rules: JoinTable) {
  require builder.is_sound(rules), bridge.spans_a_gap(builder.drawing, rules, builder.reach)
  require every other in builder.strokes { not clash(bridge.stroke, other, rules) }

  (id, strokes) = (builder.strokes.size, builder.strokes + [bridge.stroke])
  claim are_connected(bridge.source, id, strokes, rules)
  claim are_connected(bridge.source, bridge.target, strokes, rules)
  claim every i: Size, j: Size {
    if are_connected(i, j, builder.strokes, rules) { are_connected(i, j, strokes, rules) }
  }

  geometry.start_is_shared(bridge.stroke.segment, strokes[bridge.source].segment)

  // It meets them both, and it isn't blocked, so it may join them.
  prove nearby.meet_and_may_join(strokes[bridge.source], strokes[id], rules)
  prove nearby.meet_and_may_join(strokes[id], strokes[bridge.target], rules)
}

proof fn gap_is_settled(builder: Builder, i: Size, j: Size, rules: JoinTable) {
  require builder.is_sound(rules), should_connect(i, j, builder.drawing, rules, builder.reach)
  require builder.reach == 0 or builder.has_had_turns(builder.drawing.size, rules)
  claim builder.has_settled(i, j, rules) or builder.has_settled(j, i, rules)

  (a, b) = (builder.drawing[i].segment, builder.drawing[j].segment)
  geometry.gap_is_at_an_end(a, b, builder.reach)

  // With a reach of 0 there are no turns, and none is needed.
  geometry.no_distance_is_a_meeting(a, b)
  geometry.no_distance_is_a_meeting(b, a)
}

// Strokes that meet and may join share a junction, so no part splits a join.
proof fn parts_split_no_join(
  found: [List<Size>],
  built: Network,
  strokes: [Stroke],
  rules: JoinTable,
) {
  require parts.are_parts(found, strokes.size, built.junctions)
  require every point: Point {
    network.joins_are_made(built.junctions, point, strokes, rules)
  }

  claim every members in found { nearby.splits_no_join(members, strokes, rules) }

  joins_have_junctions(built.junctions, strokes, rules)
}

pub proof fn joins_have_junctions(
  junctions: [network.Junction],
  strokes: [Stroke],
  rules: JoinTable,
) {
  require every point: Point { network.joins_are_made(junctions, point, strokes, rules) }

  claim every i in 0..strokes.size, j in 0..strokes.size {
    if i != j and nearby.meet_and_may_join(strokes[i], strokes[j], rules) {
      any junction in junctions { junction.segments.has(i) and junction.segments.has(j) }
    }
  } by {
    geometry.meet_at_end_or_angle(strokes[i].segment, strokes[j].segment)
    prove every point: Point {
      if strokes[i].segment.has_end_at(point) or strokes[j].segment.has_end_at(point) {
        not network.run_on_together(strokes[i].segment, strokes[j].segment, point)
      }
    }
  }
}
