// Turns the sweep's stops into meetings, and says what kind each one is.
import ./geometry { Point }
import ./sweep { Contact, Stop }

pub type PointKind = crossing | t | shared_end

pub type Place =
  | point(PointKind, at: Frozen<Point>)
  | overlap(from: Frozen<Point>, to: Frozen<Point>)  // The same segments cover all of it.

// `segments` has every segment that's there, in ascending order.
pub data Meeting { place: Place, segments: List<Size> }

// Remembers where each overlap that's under way began, by the first of its segments.
pub type Finder { overlap_starts: Map<Size, Frozen<Point>> }

pub fn Finder.new() -> Finder { Finder { overlap_starts: Map() } }

// Takes each stop in turn. Returns the overlaps that end there, and then any meeting at its point.
pub fn Finder.meetings_at(edit self, stop: Stop) -> List<Meeting> {
  var found = List<Meeting>()
  for line in stop.contacts.chunks_by(contact => contact.line) {
    if line.size < 2 or line.all(contact => contact.role == :passes) { continue }

    arriving = segments_of(line.filter(contact => contact.role != :starts))
    if arriving.size >= 2 {
      from = @overlap_starts.swap_remove(arriving[0]) else panic("an overlap begins before it ends")
      found.push(Meeting { place: :overlap(from, stop.at), segments: arriving })
    }

    leaving = segments_of(line.filter(contact => contact.role != :ends))
    if leaving.size >= 2 { @overlap_starts[leaving[0]] = stop.at }
  }

  if classify(stop.contacts) is some(kind) {
    found.push(Meeting { place: :point(kind, stop.at), segments: segments_of(stop.contacts) })
  }

  found
}

pub fn segments_of(contacts: [Contact]) -> List<Size> {
  var segments = contacts.map(contact => contact.segment)
  segments.sort()
  segments
}

// How two segments at a stop meet. It's none if they overlap there, or are the same segment.
pub spec fn pair_kind(a: Contact, b: Contact) -> PointKind? {
  if a.line == b.line {
    return if (a.role, b.role) is (:starts, :ends) | (:ends, :starts) { :shared_end } else { none }
  }

  match (a.role, b.role) {
    (:passes, :passes) => :crossing
    (:passes, _) | (_, :passes) => :t
    else => :shared_end
  }
}

pub spec fn has_pair(contacts: [Contact], kind: PointKind) -> Bool {
  any a in contacts, b in contacts { pair_kind(a, b) == kind }
}

// Returns the kind of the one meeting at a point, or none if there are only overlaps there.
pub fn classify(contacts: [Contact]) -> PointKind? {
  // A crossing of any two comes first, then a T, and then a shared end.
  claim result
    == if has_pair(contacts, :crossing) {
      some(:crossing)
    } else if has_pair(contacts, :t) {
      some(:t)
    } else if has_pair(contacts, :shared_end) {
      some(:shared_end)
    } else {
      none
    }

  if contacts.first_where(contact => contact.role == :passes) is some(through) {
    if contacts.any(other => other.line != through.line and other.role == :passes) {
      return :crossing
    }

    if contacts.any(other => other.line != through.line) { return :t }
  }

  first = try contacts.first()
  is_corner = contacts.any(other => other.line != first.line)
  is_end_to_end = contacts.any(contact => contact.role == :starts)
    and contacts.any(contact => contact.role == :ends)
  if is_corner or is_end_to_end { :shared_end } else { none }
}
