// Turns the sweep's stops into meetings, and says what kind each one is.
import ./geometry {
  Point, Segment, angle_between, are_collinear, coincide, order_against, precedes,
}
import ./list_terms { is_ascending }
import ./sweep { Contact, Role, Stop, are_contacts, arrives_at, role_at }

part meeting_terms, proofs/meetings, proofs/lines, proofs/overlaps

pub type PointKind = crossing | t | shared_end

pub type Place =
  | point(PointKind, at: Frozen<Point>)
  | overlap(from: Frozen<Point>, to: Frozen<Point>)  // The same segments cover all of it.

// `segments` has every segment that's there, in ascending order.
pub data Meeting { place: Place, segments: List<Size> }

// Remembers where each overlap that's under way began, by the first of its segments.
pub type Finder { overlap_starts: Map<Size, Frozen<Point>> }

pub fn Finder.new() -> Finder { Finder { overlap_starts: Map() } }

// Takes each stop in turn. Returns the overlaps that end there, and then any meeting at its point.
pub fn Finder.meetings_at(edit self, stop: Stop) -> List<Meeting> {
  proved require are_by_line(stop.contacts)
  claim are_made_at(result, stop)
  claim tracks_overlaps(old self, self, result, stop.contacts, stop.at)

  var found = @overlaps_ending_at(stop)
  if classify(stop.contacts) is some(kind) {
    found.push(Meeting { place: :point(kind, stop.at), segments: segments_of(stop.contacts) })
  }

  found
}

fn Finder.overlaps_ending_at(edit self, stop: Stop) -> List<Meeting> {
  proved require are_by_line(stop.contacts)
  claim every meeting in result { meeting.place is :overlap(_, _) }
  claim overlaps_are_apart(result)
  claim tracks_overlaps(old self, self, result, stop.contacts, stop.at)

  var found = List<Meeting>()
  lines = stop.contacts.chunks_by(contact => contact.line)
  spec var done = 0
  for index, line in lines {
    // The first `done` contacts are whole lines, and have been dealt with.
    invariant are_lines_from(done, stop.contacts, lines[index..]),
      tracks_overlaps(old self, self, found, stop.contacts[..done], stop.at)

    spec (was, earlier) = (self, found)
    proof next_line(done, stop.contacts, lines[index..])
    if @overlap_ending_on(line, stop.at) is some(overlap) { found.push(overlap) }
    proof one_more_line(
      old self,
      was,
      self,
      earlier,
      found[earlier.size..],
      stop.contacts[..done],
      line,
      stop.at,
    )
    spec done += line.size
  }

  found
}

// Takes the contacts along one line, and notes any overlap that begins there.
fn Finder.overlap_ending_on(edit self, line: [Contact], at: Frozen<Point>) -> Meeting? {
  proved require is_one_line(line)
  claim if result is some(overlap) {
    overlap.place is :overlap(_, _) and tracks_overlaps(old self, self, [overlap], line, at)
  } else {
    tracks_overlaps(old self, self, [], line, at)
  }

  if line.size < 2 or line.all(contact => contact.role == :passes) { return none }

  var ended: Meeting? = none
  arriving = segments_except(:starts, line)
  if arriving.size >= 2 {
    from = @overlap_starts.swap_remove(arriving[0]) else panic("an overlap begins before it ends")
    ended = Meeting { place: :overlap(from, at), segments: arriving }
  }

  leaving = segments_except(:ends, line)
  if leaving.size >= 2 { @overlap_starts[leaving[0]] = at }
  ended
}

fn segments_except(role: Role, line: [Contact]) -> List<Size> {
  proved require is_one_line(line)
  claim are_on_line(result, line, line[0].line, role)

  segments_of(line.filter(contact => contact.role != role))
}

pub spec fn are_segments_of(listed: [Size], contacts: [Contact]) -> Bool {
  listed.size == contacts.size
    and (every contact in contacts { listed.has(contact.segment) })
    and (every i in listed {
      any contact in contacts { contact.segment == i }
    })
    and (is_ascending(listed) or not contacts.all_distinct(contact => contact.segment))
}

pub fn segments_of(contacts: [Contact]) -> List<Size> {
  claim are_segments_of(result, contacts)

  var segments = contacts.map(contact => contact.segment)
  segments.sort()
  segments
}

// How two segments at a stop meet. It's none if they overlap there, or are the same segment.
pub spec fn pair_kind(a: Contact, b: Contact) -> PointKind? {
  kind_of_roles(a.role, b.role, a.line == b.line)
}

pub spec fn kind_of_roles(a: Role, b: Role, in_line: Bool) -> PointKind? {
  if in_line {
    return if (a, b) is (:starts, :ends) | (:ends, :starts) { :shared_end } else { none }
  }

  match (a, b) {
    (:passes, :passes) => :crossing
    (:passes, _) | (_, :passes) => :t
    else => :shared_end
  }
}

pub spec fn has_pair(contacts: [Contact], kind: PointKind) -> Bool {
  any a in contacts, b in contacts { pair_kind(a, b) == kind }
}

// A crossing of any two comes first, then a T, and then a shared end.
pub spec fn kind_among(contacts: [Contact]) -> PointKind? {
  opaque

  if has_pair(contacts, :crossing) { return :crossing }
  if has_pair(contacts, :t) { return :t }
  if has_pair(contacts, :shared_end) { :shared_end } else { none }
}

// Returns the kind of the one meeting at a point, or none if there are only overlaps there.
pub fn classify(contacts: [Contact]) -> PointKind? {
  claim result == kind_among(contacts)

  if contacts.first_where(contact => contact.role == :passes) is some(through) {
    if contacts.any(other => other.line != through.line and other.role == :passes) {
      return :crossing
    }

    if contacts.any(other => other.line != through.line) { return :t }
  }

  first = try contacts.first()
  is_corner = contacts.any(other => other.line != first.line)
  is_end_to_end = contacts.any(contact => contact.role == :starts)
    and contacts.any(contact => contact.role == :ends)
  if is_corner or is_end_to_end { :shared_end } else { none }
}
