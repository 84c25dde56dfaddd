// The terms that the claims on `build` are written in.
part of network

// Two of the meeting's segments are on these layers, which may not join.
pub spec fn has_clash(
  meeting: Meeting,
  pair: (Text, Text),
  strokes: [Stroke],
  rules: JoinTable,
) -> Bool {
  not rules.may_join(pair.0, pair.1) and any i in meeting.segments, j in meeting.segments {
    i != j
      and i < strokes.size
      and j < strokes.size
      and strokes[i].layer == pair.0
      and strokes[j].layer == pair.1
  }
}

pub spec fn Network.reports_each_clash(self, strokes: [Stroke], rules: JoinTable) -> Bool {
  every index, meeting in @meetings {
    every a: Text, b: Text {
      if a <= b and has_clash(meeting, (a, b), strokes, rules) {
        any each in @forbidden { each.meeting == index and each.layers.has((a, b)) }
      }
    }
  }
}

// Each report is of a different meeting, in order, and names only real clashes.
pub spec fn Network.reports_only_clashes(self, strokes: [Stroke], rules: JoinTable) -> Bool {
  (every j in 0..@forbidden.size, i in 0..j { @forbidden[i].meeting < @forbidden[j].meeting })
    and every each in @forbidden {
      each.meeting < @meetings.size
        and each.layers.size > 0
        and every pair in each.layers { has_clash(@meetings[each.meeting], pair, strokes, rules) }
    }
}

pub spec fn segments_in(strokes: [Stroke]) -> [Segment] { strokes.map(stroke => stroke.segment) }

// Two different segments are on the point, and their layers may join.
pub spec fn may_join_at(point: Point, i: Int, j: Int, strokes: [Stroke], rules: JoinTable) -> Bool {
  0 <= i < strokes.size
    and 0 <= j < strokes.size
    and i != j
    and strokes[i].segment.holds(point)
    and strokes[j].segment.holds(point)
    and rules.may_join(strokes[i].layer, strokes[j].layer)
}

pub spec fn run_on_together(a: Segment, b: Segment, point: Point) -> Bool {
  role_at(a, point) == :passes and role_at(b, point) == :passes and angle_between(a, b) == 0
}

// Each of its segments is on its point and may join another there, and it has all that they may
// join. Allowed joins link the whole of it, and it isn't just the middle of an overlap.
pub spec fn Junction.is_true_of(self, strokes: [Stroke], rules: JoinTable) -> Bool {
  opaque

  is_ascending(@segments)
    and (every i in @segments {
      any j in @segments { may_join_at(@at, i, j, strokes, rules) }
    })
    and (every i in @segments, j in 0..strokes.size {
      if may_join_at(@at, i, j, strokes, rules) { @segments.has(j) }
    })
    and rules.is_one_piece(strokes.map(stroke => stroke.layer), @segments)
    and any i in @segments, j in @segments {
      not run_on_together(strokes[i].segment, strokes[j].segment, @at)
    }
}

pub spec fn are_joined(junctions: [Junction], point: Point, i: Int, j: Int) -> Bool {
  any junction in junctions {
    coincide(junction.at, point) and junction.segments.has(i) and junction.segments.has(j)
  }
}

pub spec fn joins_are_made(
  junctions: [Junction],
  point: Point,
  strokes: [Stroke],
  rules: JoinTable,
) -> Bool {
  opaque

  every i in 0..strokes.size, j in 0..strokes.size {
    if may_join_at(point, i, j, strokes, rules)
        and not run_on_together(strokes[i].segment, strokes[j].segment, point) {
      are_joined(junctions, point, i, j)
    }
  }
}

// Junctions are in the sweep's order, and those at one point have no segment in common.
pub spec fn are_in_order(junctions: [Junction]) -> Bool {
  every j in 0..junctions.size, i in 0..j { junctions[i].goes_before(junctions[j]) }
}

pub spec fn Junction.goes_before(self, other: Junction) -> Bool {
  precedes(@at, other.at)
    or (coincide(@at, other.at) and every i in @segments { not other.segments.has(i) })
}

// Each stroke has its chain, which has just the junctions that list it, each at its own place.
pub spec fn are_linked(chains: [Chain], junctions: [Junction], segments: [Segment]) -> Bool {
  chains.size == segments.size
    and (every i, chain in chains {
      chain.segment == segments[i] and names_its_junctions(chain, i, junctions)
    })
    and every id, junction in junctions {
      every i in junction.segments { i < chains.size and has_junction(chains[i], id) }
    }
}

pub spec fn has_junction(chain: Chain, id: Int) -> Bool {
  chain.first_junction == id
    or chain.last_junction == id
    or any cut in chain.cuts { cut.junction == id }
}

pub spec fn names_its_junctions(chain: Chain, index: Int, junctions: [Junction]) -> Bool {
  (if chain.first_junction is some(id) { is_at_junction(chain, index, :starts, id, junctions) })
    and (if chain.last_junction is some(id) { is_at_junction(chain, index, :ends, id, junctions) })
    and every cut in chain.cuts {
      cut.junction is some(id)
        and is_at_junction(chain, index, :passes, id, junctions)
        and identical(junctions[id].at, cut.at)
    }
}

pub spec fn is_at_junction(
  chain: Chain,
  index: Int,
  role: Role,
  id: Size,
  junctions: [Junction],
) -> Bool {
  id < junctions.size
    and junctions[id].segments.has(index)
    and role_at(chain.segment, junctions[id].at) == role
}
