// Builds the network from the sweep's stops: its junctions, its pieces and its forbidden meetings.
import ./chain { Chain }
import ./geometry { Point, Segment }
import ./joins { JoinTable }
import ./meetings { Meeting }
import ./sweep { Contact, Sweep }

// A segment of the drawing. Everything else refers to one by its position among them.
pub data Stroke { segment: Segment, layer: Text }

pub data Junction { at: Frozen<Point>, segments: List<Size> }

// A meeting, by its position in `Network.meetings`, and the pairs of its layers that may not join.
pub data Forbidden { meeting: Size, layers: List<(Text, Text)> }

pub data Network {
  chains: List<Chain>,  // There's one for each stroke.
  junctions: List<Junction> = [],
  meetings: List<Meeting> = [],
  forbidden: List<Forbidden> = [],
}

pub fn build(strokes: [Stroke], rules: JoinTable) -> Network {
  spec segments = strokes.map(stroke => stroke.segment)

  // Each meeting is really there, so a near miss never makes one, and it has all of its segments.
  claim every meeting in result.meetings { meeting.is_true_of(segments) }

  // Every crossing, T and shared end is found, just once and in order.
  claim every point: Point {
    meetings.kind_at(segments, point) is none or meetings.has_meeting_at(result.meetings, point)
  }

  claim meetings.are_in_order(result.meetings)

  // Every point of a shared stretch is in an overlap that has both segments.
  claim every point: Point {
    every i in 0..segments.size, j in 0..segments.size {
      if i != j and meetings.overlap_at(segments[i], segments[j], point) {
        meetings.has_overlap_at(result.meetings, point, i, j)
      }
    }
  }

  var network = Network { chains: strokes.map(stroke => Chain(stroke.segment)) }
  var finder = meetings.Finder(), scan = Sweep(strokes.map(stroke => stroke.segment))
  proof meetings.none_at_first(segments)
  proof meetings.no_overlaps_at_first(finder, segments)
  loop {
    invariant scan.is_valid(), scan.drawn == segments
    invariant meetings.are_found_to(scan.reached, network.meetings, segments)
    invariant finder.is_up_to(scan.reached, network.meetings, segments)

    spec reached = scan.reached
    stop = scan.advance() else {
      proof meetings.all_are_found(reached, network.meetings, segments)
      proof meetings.all_overlaps_are_found(finder, reached, network.meetings, segments)
      return network
    }

    spec step = meetings.Step {
      segments,
      reached,
      stop,
      was: finder,
      now: finder,
      found: network.meetings,
      made: [],
    }

    if stop.contacts.size < 2 {
      proof meetings.one_segment_meets_nothing(finder, stop)
      proof meetings.one_more_stop(step)
      continue
    }

    made = finder.meetings_at(stop)
    proof meetings.one_more_stop(meetings.Step { ..step, now: finder, made })
    network.add_meetings(made, strokes, rules)

    for group in rules.groups(stop.contacts.map(contact => strokes[contact.segment].layer)) {
      members = group.map(position => stop.contacts[position])
      if not is_mid_overlap(members) { network.add_junction(stop.at, members) }
    }
  }
}

// Segments that just run on together get no junction where something that they don't join meets
// them.
fn is_mid_overlap(members: [Contact]) -> Bool {
  members.all(member => member.role == :passes and member.line == members[0].line)
}

fn Network.add_meetings(edit self, take made: List<Meeting>, strokes: [Stroke], rules: JoinTable) {
  claim identical(@meetings, old @meetings + made)

  for done, meeting in take made {
    invariant identical(@meetings, old @meetings + (old made)[..done])

    layers = rules.conflicts(meeting.segments.map(segment => strokes[segment].layer))
    if not layers.is_empty() {
      @forbidden.push(Forbidden { meeting: @meetings.size, layers })
    }

    @meetings.push(meeting)
  }
}

fn Network.add_junction(edit self, at: Frozen<Point>, members: [Contact]) {
  id = @junctions.size
  @junctions.push(Junction { at, segments: meetings.segments_of(members) })
  for member in members {
    edit chain = @chains[member.segment]
    match member.role {
      :starts => chain.first_junction = id
      :passes => chain.cut(at, id)
      :ends => chain.last_junction = id
    }
  }
}
