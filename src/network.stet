// Builds the network from the sweep's stops: its junctions, its pieces and its forbidden meetings.
import ./chain { Chain }
import ./geometry { Point, Segment, angle_between, coincide, precedes }
import ./joins { JoinTable }
import ./list_terms { are_disjoint, is_ascending, together }
import ./meetings { Meeting }
import ./sweep { Contact, Role, Stop, Sweep, are_contacts, role_at }

part network_terms, proofs/junctions

// A segment of the drawing. Everything else refers to one by its position among them.
pub data Stroke { segment: Segment, layer: Text }

pub data Junction { at: Frozen<Point>, segments: List<Size> }

// A meeting, by its position in `Network.meetings`, and the pairs of its layers that may not join.
pub data Forbidden { meeting: Size, layers: List<(Text, Text)> }

pub data Network {
  chains: List<Chain>,  // There's one for each stroke.
  junctions: List<Junction> = [],
  meetings: List<Meeting> = [],
  forbidden: List<Forbidden> = [],
}

pub fn build(strokes: [Stroke], rules: JoinTable) -> Network {
  spec segments = segments_in(strokes)

  // Each meeting is really there, so a near miss never makes one, and it has all of its segments.
  claim every meeting in result.meetings { meeting.is_true_of(segments) }

  // Every crossing, T and shared end is found, just once and in order.
  claim every point: Point {
    meetings.kind_at(segments, point) is none or meetings.has_meeting_at(result.meetings, point)
  }

  claim meetings.are_in_order(result.meetings)

  // Every point of a shared stretch is in an overlap that has both segments.
  claim every point: Point {
    every i in 0..segments.size, j in 0..segments.size {
      if i != j and meetings.overlap_at(segments[i], segments[j], point) {
        meetings.has_overlap_at(result.meetings, point, i, j)
      }
    }
  }

  // Whatever the kinds are, no two segments share a point without a meeting that says so.
  claim meetings.cover_all(result.meetings, segments)

  // Layers that may not join are reported in each of those meetings, with no false alarms.
  claim result.reports_each_clash(strokes, rules), result.reports_only_clashes(strokes, rules)

  // A segment is split only where it meets one whose layer it may join.
  claim every i, chain in result.chains {
    every cut in chain.cuts {
      any j in 0..strokes.size { may_join_at(cut.at, i, j, strokes, rules) }
    }
  }

  // Every allowed join is made, and no other, and the segments are cut at those junctions.
  claim every point: Point { joins_are_made(result.junctions, point, strokes, rules) }
  claim every junction in result.junctions { junction.is_true_of(strokes, rules) }
  claim are_in_order(result.junctions), are_linked(result.chains, result.junctions, segments)

  var network = Network { chains: strokes.map(stroke => Chain(stroke.segment)) }
  var finder = meetings.Finder(), scan = Sweep(strokes.map(stroke => stroke.segment))
  proof meetings.none_at_first(segments)
  proof meetings.no_overlaps_at_first(finder, segments)
  proof no_junctions_at_first(strokes, rules)
  loop {
    invariant scan.is_valid(), scan.drawn == segments
    invariant meetings.are_found_to(scan.reached, network.meetings, segments)
    invariant finder.is_up_to(scan.reached, network.meetings, segments)
    invariant network.reports_each_clash(strokes, rules),
      network.reports_only_clashes(strokes, rules)
    invariant are_linked(network.chains, network.junctions, segments)
    invariant are_made_to(scan.reached, network.junctions, strokes, rules)

    spec reached = scan.reached
    stop = scan.advance() else {
      proof meetings.all_are_found(reached, network.meetings, segments)
      proof meetings.all_overlaps_are_found(finder, reached, network.meetings, segments)
      proof meetings.all_are_covered(network.meetings, segments)
      proof all_are_made(reached, network, strokes, rules)
      return network
    }

    spec step = meetings.Step {
      segments,
      reached,
      stop,
      was: finder,
      now: finder,
      found: network.meetings,
      made: [],
    }

    if stop.contacts.size < 2 {
      proof meetings.one_segment_meets_nothing(finder, stop)
      proof meetings.one_more_stop(step)
      proof one_segment_joins_nothing(reached, stop, network.junctions, strokes, rules)
      continue
    }

    made = finder.meetings_at(stop)
    proof meetings.one_more_stop(meetings.Step { ..step, now: finder, made })
    network.add_meetings(made, strokes, rules)
    spec earlier = network.junctions
    proof all_are_behind(reached, stop.at, earlier, strokes, rules)
    network.add_junctions(stop, strokes, rules)
    proof junctions_at_stop(reached, stop, earlier, network.junctions, strokes, rules)
  }
}

// Segments that just run on together get no junction where something that they don't join meets
// them.
fn is_mid_overlap(members: [Contact]) -> Bool {
  members.all(member => member.role == :passes and member.line == members[0].line)
}

fn Network.add_meetings(edit self, take made: List<Meeting>, strokes: [Stroke], rules: JoinTable) {
  proved require every meeting in made { is_ascending(meeting.segments) }
  proved require @reports_each_clash(strokes, rules), @reports_only_clashes(strokes, rules)
  claim @reports_each_clash(strokes, rules), @reports_only_clashes(strokes, rules)
  claim identical(@meetings, old @meetings + made)

  for meeting in take made {
    layers = clashes_in(meeting, strokes, rules)
    if not layers.is_empty() {
      @forbidden.push(Forbidden { meeting: @meetings.size, layers })
    }

    @meetings.push(meeting)
  }
}

fn clashes_in(meeting: Meeting, strokes: [Stroke], rules: JoinTable) -> List<(Text, Text)> {
  proved require is_ascending(meeting.segments)
  claim every pair in result { has_clash(meeting, pair, strokes, rules) }
  claim every a: Text, b: Text {
    if a <= b and has_clash(meeting, (a, b), strokes, rules) { result.has((a, b)) }
  }

  layers = meeting.segments.map(segment => strokes[segment].layer)
  rules.conflicts(layers)
}

fn Network.add_junctions(edit self, stop: Stop, strokes: [Stroke], rules: JoinTable) {
  spec segments = segments_in(strokes)
  proved require are_contacts(stop.contacts, segments, stop.at),
    are_linked(@chains, @junctions, segments)
  proved require are_true(@junctions, strokes, rules),
    every junction in @junctions { precedes(junction.at, stop.at) }
  claim are_linked(@chains, @junctions, segments), are_true(@junctions, strokes, rules)
  claim are_added_at(stop.at, old @junctions, @junctions),
    joins_are_made(@junctions, stop.at, strokes, rules)

  groups = groups_at(stop, strokes, rules)
  for done, group in groups {
    invariant are_linked(@chains, @junctions, segments), are_true(@junctions, strokes, rules)
    invariant are_added_at(stop.at, old @junctions, @junctions)
    invariant are_made_of(groups, done, stop, @junctions)

    members = group.map(position => stop.contacts[position])
    if is_mid_overlap(members) {
      proof group_is_skipped(groups, done, stop, @junctions, members)
      continue
    }

    spec earlier = @junctions
    proof members_are_free(groups, done, stop, earlier, members, strokes, rules)
    @add_junction(stop.at, members, proof_only(segments))
    proof group_is_added(
      groups,
      done,
      stop,
      earlier,
      members,
      @junctions[earlier.size],
      strokes,
      rules,
    )
  }

  proof groups_make_joins(groups, stop, @junctions, strokes, rules)
}

fn groups_at(stop: Stop, strokes: [Stroke], rules: JoinTable) -> List<List<Size>> {
  claim are_groups(result, stop, strokes, rules)

  rules.groups(stop.contacts.map(contact => strokes[contact.segment].layer))
}

fn Network.add_junction(
  edit self,
  at: Frozen<Point>,
  members: [Contact],
  segments: ProofOnly<List<Segment>>,
) {
  proved require are_linked(@chains, @junctions, segments),
    are_free(members, at, @junctions, segments)
  claim are_linked(@chains, @junctions, segments)
  claim @junctions.last() is some(added)
    and identical(@junctions, old @junctions + [added])
    and identical(added.at, at)
    and meetings.are_segments_of(added.segments, members)

  id = @junctions.size
  @junctions.push(Junction { at, segments: meetings.segments_of(members) })
  for done, member in members {
    invariant every i, chain in @chains {
      chain.segment == segments[i] and names_its_junctions(chain, i, @junctions)
    }

    invariant every k in 0..id, i in @junctions[k].segments { has_junction(@chains[i], k) }
    invariant every k in 0..done { has_junction(@chains[members[k].segment], id) }
    invariant every k in done..members.size {
      identical(@chains[members[k].segment], (old @chains)[members[k].segment])
    }

    proof has_room_for(@chains[member.segment], member, at, old @junctions)
    tie(edit @chains[member.segment], member.role, at, id)
  }
}

fn tie(edit chain: Chain, role: Role, at: Frozen<Point>, id: Size) {
  proved require has_room(chain, role, at)

  match role {
    :starts => chain.first_junction = id
    :passes => chain.cut(at, id)
    :ends => chain.last_junction = id
  }
}
