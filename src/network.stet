// Builds the network from the sweep's stops: its junctions, its pieces and its forbidden meetings.
import ./chain { Chain }
import ./geometry { Point, Segment }
import ./joins { JoinTable, is_ascending }
import ./meetings { Meeting }
import ./sweep { Contact, Sweep }

part proofs/forbidden

// A segment of the drawing. Everything else refers to one by its position among them.
pub data Stroke { segment: Segment, layer: Text }

pub data Junction { at: Frozen<Point>, segments: List<Size> }

// A meeting, by its position in `Network.meetings`, and the pairs of its layers that may not join.
pub data Forbidden { meeting: Size, layers: List<(Text, Text)> }

pub data Network {
  chains: List<Chain>,  // There's one for each stroke.
  junctions: List<Junction> = [],
  meetings: List<Meeting> = [],
  forbidden: List<Forbidden> = [],
}

// Two of the meeting's segments are on these layers, which may not join.
pub spec fn has_clash(
  meeting: Meeting,
  pair: (Text, Text),
  strokes: [Stroke],
  rules: JoinTable,
) -> Bool {
  not rules.may_join(pair.0, pair.1) and any i in meeting.segments, j in meeting.segments {
    i != j
      and i < strokes.size
      and j < strokes.size
      and strokes[i].layer == pair.0
      and strokes[j].layer == pair.1
  }
}

pub spec fn Network.reports_each_clash(self, strokes: [Stroke], rules: JoinTable) -> Bool {
  every index, meeting in @meetings {
    every a: Text, b: Text {
      if a <= b and has_clash(meeting, (a, b), strokes, rules) {
        any each in @forbidden { each.meeting == index and each.layers.has((a, b)) }
      }
    }
  }
}

// Each report is of a different meeting, in order, and names only real clashes.
pub spec fn Network.reports_only_clashes(self, strokes: [Stroke], rules: JoinTable) -> Bool {
  (every j in 0..@forbidden.size, i in 0..j { @forbidden[i].meeting < @forbidden[j].meeting })
    and every each in @forbidden {
      each.meeting < @meetings.size
        and each.layers.size > 0
        and every pair in each.layers { has_clash(@meetings[each.meeting], pair, strokes, rules) }
    }
}

pub fn build(strokes: [Stroke], rules: JoinTable) -> Network {
  spec segments = strokes.map(stroke => stroke.segment)

  // Each meeting is really there, so a near miss never makes one, and it has all of its segments.
  claim every meeting in result.meetings { meeting.is_true_of(segments) }

  // Every crossing, T and shared end is found, just once and in order.
  claim every point: Point {
    meetings.kind_at(segments, point) is none or meetings.has_meeting_at(result.meetings, point)
  }

  claim meetings.are_in_order(result.meetings)

  // Every point of a shared stretch is in an overlap that has both segments.
  claim every point: Point {
    every i in 0..segments.size, j in 0..segments.size {
      if i != j and meetings.overlap_at(segments[i], segments[j], point) {
        meetings.has_overlap_at(result.meetings, point, i, j)
      }
    }
  }

  // Whatever the kinds are, no two segments share a point without a meeting that says so.
  claim meetings.cover_all(result.meetings, segments)

  // Layers that may not join are reported in each of those meetings, with no false alarms.
  claim result.reports_each_clash(strokes, rules), result.reports_only_clashes(strokes, rules)

  var network = Network { chains: strokes.map(stroke => Chain(stroke.segment)) }
  var finder = meetings.Finder(), scan = Sweep(strokes.map(stroke => stroke.segment))
  proof meetings.none_at_first(segments)
  proof meetings.no_overlaps_at_first(finder, segments)
  loop {
    invariant scan.is_valid(), scan.drawn == segments
    invariant meetings.are_found_to(scan.reached, network.meetings, segments)
    invariant finder.is_up_to(scan.reached, network.meetings, segments)
    invariant network.reports_each_clash(strokes, rules),
      network.reports_only_clashes(strokes, rules)

    spec reached = scan.reached
    stop = scan.advance() else {
      proof meetings.all_are_found(reached, network.meetings, segments)
      proof meetings.all_overlaps_are_found(finder, reached, network.meetings, segments)
      proof meetings.all_are_covered(network.meetings, segments)
      return network
    }

    spec step = meetings.Step {
      segments,
      reached,
      stop,
      was: finder,
      now: finder,
      found: network.meetings,
      made: [],
    }

    if stop.contacts.size < 2 {
      proof meetings.one_segment_meets_nothing(finder, stop)
      proof meetings.one_more_stop(step)
      continue
    }

    made = finder.meetings_at(stop)
    proof meetings.one_more_stop(meetings.Step { ..step, now: finder, made })
    network.add_meetings(made, strokes, rules)

    for group in rules.groups(stop.contacts.map(contact => strokes[contact.segment].layer)) {
      members = group.map(position => stop.contacts[position])
      if not is_mid_overlap(members) { network.add_junction(stop.at, members) }
    }
  }
}

// Segments that just run on together get no junction where something that they don't join meets
// them.
fn is_mid_overlap(members: [Contact]) -> Bool {
  members.all(member => member.role == :passes and member.line == members[0].line)
}

fn Network.add_meetings(edit self, take made: List<Meeting>, strokes: [Stroke], rules: JoinTable) {
  proved require every meeting in made { is_ascending(meeting.segments) }
  proved require @reports_each_clash(strokes, rules), @reports_only_clashes(strokes, rules)
  claim @reports_each_clash(strokes, rules), @reports_only_clashes(strokes, rules)
  claim identical(@meetings, old @meetings + made)

  for done, meeting in take made {
    invariant identical(@meetings, old @meetings + (old made)[..done])
    invariant @reports_each_clash(strokes, rules), @reports_only_clashes(strokes, rules)

    layers = clashes_in(meeting, strokes, rules)
    if not layers.is_empty() {
      @forbidden.push(Forbidden { meeting: @meetings.size, layers })
    }

    @meetings.push(meeting)
  }
}

fn clashes_in(meeting: Meeting, strokes: [Stroke], rules: JoinTable) -> List<(Text, Text)> {
  proved require is_ascending(meeting.segments)
  claim every pair in result { has_clash(meeting, pair, strokes, rules) }
  claim every a: Text, b: Text {
    if a <= b and has_clash(meeting, (a, b), strokes, rules) { result.has((a, b)) }
  }

  layers = meeting.segments.map(segment => strokes[segment].layer)
  prove every a: Text, b: Text {
    rules.is_conflict(layers, a, b) == has_clash(meeting, (a, b), strokes, rules)
  } by {
    conflict_is_clash(meeting, layers, a, b, strokes, rules)
  }

  rules.conflicts(layers)
}

fn Network.add_junction(edit self, at: Frozen<Point>, members: [Contact]) {
  id = @junctions.size
  @junctions.push(Junction { at, segments: meetings.segments_of(members) })
  for member in members {
    edit chain = @chains[member.segment]
    match member.role {
      :starts => chain.first_junction = id
      :passes => chain.cut(at, id)
      :ends => chain.last_junction = id
    }
  }
}
