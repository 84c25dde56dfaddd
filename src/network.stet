// Builds the network from the sweep's stops: its junctions, its pieces and its forbidden meetings.
import ./chain { Chain }
import ./geometry { Point, Segment, angle_between, coincide, precedes }
import ./joins { JoinTable, is_ascending }
import ./meetings { Meeting }
import ./sweep { Contact, Role, Stop, Sweep, are_contacts, role_at }

part proofs/forbidden, proofs/junctions

// A segment of the drawing. Everything else refers to one by its position among them.
pub data Stroke { segment: Segment, layer: Text }

pub data Junction { at: Frozen<Point>, segments: List<Size> }

// A meeting, by its position in `Network.meetings`, and the pairs of its layers that may not join.
pub data Forbidden { meeting: Size, layers: List<(Text, Text)> }

pub data Network {
  chains: List<Chain>,  // There's one for each stroke.
  junctions: List<Junction> = [],
  meetings: List<Meeting> = [],
  forbidden: List<Forbidden> = [],
}

// Two of the meeting's segments are on these layers, which may not join.
pub spec fn has_clash(
  meeting: Meeting,
  pair: (Text, Text),
  strokes: [Stroke],
  rules: JoinTable,
) -> Bool {
  not rules.may_join(pair.0, pair.1) and any i in meeting.segments, j in meeting.segments {
    i != j
      and i < strokes.size
      and j < strokes.size
      and strokes[i].layer == pair.0
      and strokes[j].layer == pair.1
  }
}

pub spec fn Network.reports_each_clash(self, strokes: [Stroke], rules: JoinTable) -> Bool {
  every index, meeting in @meetings {
    every a: Text, b: Text {
      if a <= b and has_clash(meeting, (a, b), strokes, rules) {
        any each in @forbidden { each.meeting == index and each.layers.has((a, b)) }
      }
    }
  }
}

// Each report is of a different meeting, in order, and names only real clashes.
pub spec fn Network.reports_only_clashes(self, strokes: [Stroke], rules: JoinTable) -> Bool {
  (every j in 0..@forbidden.size, i in 0..j { @forbidden[i].meeting < @forbidden[j].meeting })
    and every each in @forbidden {
      each.meeting < @meetings.size
        and each.layers.size > 0
        and every pair in each.layers { has_clash(@meetings[each.meeting], pair, strokes, rules) }
    }
}

pub spec fn segments_in(strokes: [Stroke]) -> [Segment] { strokes.map(stroke => stroke.segment) }

// Two different segments are on the point, and their layers may join.
pub spec fn may_join_at(point: Point, i: Int, j: Int, strokes: [Stroke], rules: JoinTable) -> Bool {
  0 <= i < strokes.size
    and 0 <= j < strokes.size
    and i != j
    and strokes[i].segment.holds(point)
    and strokes[j].segment.holds(point)
    and rules.may_join(strokes[i].layer, strokes[j].layer)
}

pub spec fn run_on_together(a: Segment, b: Segment, point: Point) -> Bool {
  role_at(a, point) == :passes and role_at(b, point) == :passes and angle_between(a, b) == 0
}

// Each of its segments is on its point and may join another there, and it has all that they may
// join. Allowed joins link the whole of it, and it isn't just the middle of an overlap.
pub spec fn Junction.is_true_of(self, strokes: [Stroke], rules: JoinTable) -> Bool {
  opaque

  is_ascending(@segments)
    and (every i in @segments {
      any j in @segments { may_join_at(@at, i, j, strokes, rules) }
    })
    and (every i in @segments, j in 0..strokes.size {
      if may_join_at(@at, i, j, strokes, rules) { @segments.has(j) }
    })
    and rules.is_one_piece(strokes.map(stroke => stroke.layer), @segments)
    and any i in @segments, j in @segments {
      not run_on_together(strokes[i].segment, strokes[j].segment, @at)
    }
}

pub spec fn are_joined(junctions: [Junction], point: Point, i: Int, j: Int) -> Bool {
  any junction in junctions {
    coincide(junction.at, point) and junction.segments.has(i) and junction.segments.has(j)
  }
}

pub spec fn joins_are_made(
  junctions: [Junction],
  point: Point,
  strokes: [Stroke],
  rules: JoinTable,
) -> Bool {
  opaque

  every i in 0..strokes.size, j in 0..strokes.size {
    if may_join_at(point, i, j, strokes, rules)
        and not run_on_together(strokes[i].segment, strokes[j].segment, point) {
      are_joined(junctions, point, i, j)
    }
  }
}

// Junctions are in the sweep's order, and those at one point have no segment in common.
pub spec fn are_in_order(junctions: [Junction]) -> Bool {
  every j in 0..junctions.size, i in 0..j { junctions[i].goes_before(junctions[j]) }
}

pub spec fn Junction.goes_before(self, other: Junction) -> Bool {
  precedes(@at, other.at)
    or (coincide(@at, other.at) and every i in @segments { not other.segments.has(i) })
}

// Each stroke has its chain, which has just the junctions that list it, each at its own place.
pub spec fn are_linked(chains: [Chain], junctions: [Junction], segments: [Segment]) -> Bool {
  chains.size == segments.size
    and (every i, chain in chains {
      chain.segment == segments[i] and names_its_junctions(chain, i, junctions)
    })
    and every id, junction in junctions {
      every i in junction.segments { i < chains.size and has_junction(chains[i], id) }
    }
}

pub spec fn has_junction(chain: Chain, id: Int) -> Bool {
  chain.first_junction == id
    or chain.last_junction == id
    or any cut in chain.cuts { cut.junction == id }
}

pub spec fn names_its_junctions(chain: Chain, index: Int, junctions: [Junction]) -> Bool {
  (if chain.first_junction is some(id) { is_at_junction(chain, index, :starts, id, junctions) })
    and (if chain.last_junction is some(id) { is_at_junction(chain, index, :ends, id, junctions) })
    and every cut in chain.cuts {
      cut.junction is some(id)
        and is_at_junction(chain, index, :passes, id, junctions)
        and identical(junctions[id].at, cut.at)
    }
}

pub spec fn is_at_junction(
  chain: Chain,
  index: Int,
  role: Role,
  id: Size,
  junctions: [Junction],
) -> Bool {
  id < junctions.size
    and junctions[id].segments.has(index)
    and role_at(chain.segment, junctions[id].at) == role
}

pub fn build(strokes: [Stroke], rules: JoinTable) -> Network {
  spec segments = segments_in(strokes)

  // Each meeting is really there, so a near miss never makes one, and it has all of its segments.
  claim every meeting in result.meetings { meeting.is_true_of(segments) }

  // Every crossing, T and shared end is found, just once and in order.
  claim every point: Point {
    meetings.kind_at(segments, point) is none or meetings.has_meeting_at(result.meetings, point)
  }

  claim meetings.are_in_order(result.meetings)

  // Every point of a shared stretch is in an overlap that has both segments.
  claim every point: Point {
    every i in 0..segments.size, j in 0..segments.size {
      if i != j and meetings.overlap_at(segments[i], segments[j], point) {
        meetings.has_overlap_at(result.meetings, point, i, j)
      }
    }
  }

  // Whatever the kinds are, no two segments share a point without a meeting that says so.
  claim meetings.cover_all(result.meetings, segments)

  // Layers that may not join are reported in each of those meetings, with no false alarms.
  claim result.reports_each_clash(strokes, rules), result.reports_only_clashes(strokes, rules)

  // A segment is split only where it meets one whose layer it may join.
  claim every i, chain in result.chains {
    every cut in chain.cuts {
      any j in 0..strokes.size { may_join_at(cut.at, i, j, strokes, rules) }
    }
  }

  // Every allowed join is made, and no other, and the segments are cut at those junctions.
  claim every point: Point { joins_are_made(result.junctions, point, strokes, rules) }
  claim every junction in result.junctions { junction.is_true_of(strokes, rules) }
  claim are_in_order(result.junctions), are_linked(result.chains, result.junctions, segments)

  var network = Network { chains: strokes.map(stroke => Chain(stroke.segment)) }
  var finder = meetings.Finder(), scan = Sweep(strokes.map(stroke => stroke.segment))
  proof meetings.none_at_first(segments)
  proof meetings.no_overlaps_at_first(finder, segments)
  proof no_junctions_at_first(strokes, rules)
  loop {
    invariant scan.is_valid(), scan.drawn == segments
    invariant meetings.are_found_to(scan.reached, network.meetings, segments)
    invariant finder.is_up_to(scan.reached, network.meetings, segments)
    invariant network.reports_each_clash(strokes, rules),
      network.reports_only_clashes(strokes, rules)
    invariant are_linked(network.chains, network.junctions, segments)
    invariant are_made_to(scan.reached, network.junctions, strokes, rules)

    spec reached = scan.reached
    stop = scan.advance() else {
      proof meetings.all_are_found(reached, network.meetings, segments)
      proof meetings.all_overlaps_are_found(finder, reached, network.meetings, segments)
      proof meetings.all_are_covered(network.meetings, segments)
      proof all_are_made(reached, network, strokes, rules)
      return network
    }

    spec step = meetings.Step {
      segments,
      reached,
      stop,
      was: finder,
      now: finder,
      found: network.meetings,
      made: [],
    }

    if stop.contacts.size < 2 {
      proof meetings.one_segment_meets_nothing(finder, stop)
      proof meetings.one_more_stop(step)
      proof one_segment_joins_nothing(reached, stop, network.junctions, strokes, rules)
      continue
    }

    made = finder.meetings_at(stop)
    proof meetings.one_more_stop(meetings.Step { ..step, now: finder, made })
    network.add_meetings(made, strokes, rules)
    spec earlier = network.junctions
    proof all_are_behind(reached, stop.at, earlier, strokes, rules)
    network.add_junctions(stop, strokes, rules)
    proof junctions_at_stop(reached, stop, earlier, network.junctions, strokes, rules)
  }
}

// Segments that just run on together get no junction where something that they don't join meets
// them.
fn is_mid_overlap(members: [Contact]) -> Bool {
  members.all(member => member.role == :passes and member.line == members[0].line)
}

fn Network.add_meetings(edit self, take made: List<Meeting>, strokes: [Stroke], rules: JoinTable) {
  proved require every meeting in made { is_ascending(meeting.segments) }
  proved require @reports_each_clash(strokes, rules), @reports_only_clashes(strokes, rules)
  claim @reports_each_clash(strokes, rules), @reports_only_clashes(strokes, rules)
  claim identical(@meetings, old @meetings + made)

  for done, meeting in take made {
    invariant identical(@meetings, old @meetings + (old made)[..done])
    invariant @reports_each_clash(strokes, rules), @reports_only_clashes(strokes, rules)

    layers = clashes_in(meeting, strokes, rules)
    if not layers.is_empty() {
      @forbidden.push(Forbidden { meeting: @meetings.size, layers })
    }

    @meetings.push(meeting)
  }
}

fn clashes_in(meeting: Meeting, strokes: [Stroke], rules: JoinTable) -> List<(Text, Text)> {
  proved require is_ascending(meeting.segments)
  claim every pair in result { has_clash(meeting, pair, strokes, rules) }
  claim every a: Text, b: Text {
    if a <= b and has_clash(meeting, (a, b), strokes, rules) { result.has((a, b)) }
  }

  layers = meeting.segments.map(segment => strokes[segment].layer)
  prove every a: Text, b: Text {
    rules.is_conflict(layers, a, b) == has_clash(meeting, (a, b), strokes, rules)
  } by {
    conflict_is_clash(meeting, layers, a, b, strokes, rules)
  }

  rules.conflicts(layers)
}

fn Network.add_junctions(edit self, stop: Stop, strokes: [Stroke], rules: JoinTable) {
  spec segments = segments_in(strokes)
  proved require are_contacts(stop.contacts, segments, stop.at),
    are_linked(@chains, @junctions, segments)
  proved require are_true(@junctions, strokes, rules),
    every junction in @junctions { precedes(junction.at, stop.at) }
  claim are_linked(@chains, @junctions, segments), are_true(@junctions, strokes, rules)
  claim are_added_at(stop.at, old @junctions, @junctions),
    joins_are_made(@junctions, stop.at, strokes, rules)

  groups = groups_at(stop, strokes, rules)
  for done, group in groups {
    invariant are_linked(@chains, @junctions, segments), are_true(@junctions, strokes, rules)
    invariant are_added_at(stop.at, old @junctions, @junctions)
    invariant are_made_of(groups, done, stop, @junctions)

    members = group.map(position => stop.contacts[position])
    if is_mid_overlap(members) {
      proof group_is_skipped(groups, done, stop, @junctions, members)
      continue
    }

    spec earlier = @junctions
    proof members_are_free(groups, done, stop, earlier, members, strokes, rules)
    @add_junction(stop.at, members, proof_only(segments))
    proof group_is_added(
      groups,
      done,
      stop,
      earlier,
      members,
      @junctions[earlier.size],
      strokes,
      rules,
    )
  }

  proof groups_make_joins(groups, stop, @junctions, strokes, rules)
}

fn groups_at(stop: Stop, strokes: [Stroke], rules: JoinTable) -> List<List<Size>> {
  claim are_groups(result, stop, strokes, rules)

  rules.groups(stop.contacts.map(contact => strokes[contact.segment].layer))
}

fn Network.add_junction(
  edit self,
  at: Frozen<Point>,
  members: [Contact],
  segments: ProofOnly<List<Segment>>,
) {
  proved require are_linked(@chains, @junctions, segments),
    are_free(members, at, @junctions, segments)
  claim are_linked(@chains, @junctions, segments)
  claim @junctions.last() is some(added)
    and identical(@junctions, old @junctions + [added])
    and identical(added.at, at)
    and meetings.are_segments_of(added.segments, members)

  id = @junctions.size
  @junctions.push(Junction { at, segments: meetings.segments_of(members) })
  for done, member in members {
    invariant @chains.size == segments.size
    invariant every i, chain in @chains {
      chain.segment == segments[i] and names_its_junctions(chain, i, @junctions)
    }

    invariant every k in 0..id, i in @junctions[k].segments { has_junction(@chains[i], k) }
    invariant every k in 0..done { has_junction(@chains[members[k].segment], id) }
    invariant every k in done..members.size {
      identical(@chains[members[k].segment], (old @chains)[members[k].segment])
    }

    proof has_room_for(@chains[member.segment], member, at, old @junctions)
    tie(edit @chains[member.segment], member.role, at, id)
  }
}

fn tie(edit chain: Chain, role: Role, at: Frozen<Point>, id: Size) {
  proved require has_room(chain, role, at)

  match role {
    :starts => chain.first_junction = id
    :passes => chain.cut(at, id)
    :ends => chain.last_junction = id
  }
}
