// Builds the network from the sweep's stops: its junctions, its pieces and its forbidden meetings.
import ./chain { Chain }
import ./geometry { Point, Segment }
import ./joins { JoinTable }
import ./meetings { Meeting }
import ./sweep { Contact, Sweep }

// A segment of the drawing. Everything else refers to one by its position among them.
pub data Stroke { segment: Segment, layer: Text }

pub data Junction { at: Frozen<Point>, segments: List<Size> }

// A meeting, by its position in `Network.meetings`, and the pairs of its layers that may not join.
pub data Forbidden { meeting: Size, layers: List<(Text, Text)> }

pub data Network {
  chains: List<Chain>,  // There's one for each stroke.
  junctions: List<Junction> = [],
  meetings: List<Meeting> = [],
  forbidden: List<Forbidden> = [],
}

pub fn build(strokes: [Stroke], rules: JoinTable) -> Network {
  var network = Network { chains: strokes.map(stroke => Chain(stroke.segment)) }
  var finder = meetings.Finder(), scan = Sweep(strokes.map(stroke => stroke.segment))
  while scan.advance() is some(stop) {
    if stop.contacts.size < 2 { continue }

    for meeting in finder.meetings_at(stop) {
      layers = rules.conflicts(meeting.segments.map(segment => strokes[segment].layer))
      network.add_meeting(meeting, layers)
    }

    for group in rules.groups(stop.contacts.map(contact => strokes[contact.segment].layer)) {
      members = group.map(position => stop.contacts[position])
      if not is_mid_overlap(members) { network.add_junction(stop.at, members) }
    }
  }

  network
}

// Segments that just run on together get no junction where something that they don't join meets
// them.
fn is_mid_overlap(members: [Contact]) -> Bool {
  members.all(member => member.role == :passes and member.line == members[0].line)
}

fn Network.add_meeting(edit self, take meeting: Meeting, take conflicts: List<(Text, Text)>) {
  if not conflicts.is_empty() {
    @forbidden.push(Forbidden { meeting: @meetings.size, layers: conflicts })
  }

  @meetings.push(meeting)
}

fn Network.add_junction(edit self, at: Frozen<Point>, members: [Contact]) {
  id = @junctions.size
  @junctions.push(Junction { at, segments: meetings.segments_of(members) })
  for member in members {
    edit chain = @chains[member.segment]
    match member.role {
      :starts => chain.first_junction = id
      :passes => chain.cut(at, id)
      :ends => chain.last_junction = id
    }
  }
}
