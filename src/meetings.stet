// Turns the sweep's stops into meetings, and says what kind each one is.
import ./geometry {
  Point, Segment, angle_between, are_collinear, coincide, order_against, precedes,
}
import ./joins { is_ascending }
import ./sweep { Contact, Role, Stop, are_contacts, arrives_at, role_at }

part proofs/meetings, proofs/lines, proofs/overlaps

pub type PointKind = crossing | t | shared_end

pub type Place =
  | point(PointKind, at: Frozen<Point>)
  | overlap(from: Frozen<Point>, to: Frozen<Point>)  // The same segments cover all of it.

// `segments` has every segment that's there, in ascending order.
pub data Meeting { place: Place, segments: List<Size> }

// How two segments meet, if the point is all that they have in common.
pub spec fn kind_between(a: Segment, b: Segment, point: Point) -> PointKind? {
  kind_of_roles(try role_at(a, point), try role_at(b, point), angle_between(a, b) == 0)
}

pub spec fn two_meet_as(segments: [Segment], point: Point, kind: PointKind) -> Bool {
  any a in segments, b in segments { kind_between(a, b, point) == kind }
}

// The kind of the drawing's meeting at a point, if it has one there.
pub spec fn kind_at(segments: [Segment], point: Point) -> PointKind? {
  opaque
  if two_meet_as(segments, point, :crossing) { return :crossing }
  if two_meet_as(segments, point, :t) { return :t }
  if two_meet_as(segments, point, :shared_end) { :shared_end } else { none }
}

// These are just the segments that hold both points, in ascending order.
pub spec fn are_all_on(listed: [Size], segments: [Segment], from: Point, to: Point) -> Bool {
  is_ascending(listed)
    and (every i in listed { i < segments.size })
    and every i in 0..segments.size {
      listed.has(i) == (segments[i].holds(from) and segments[i].holds(to))
    }
}

// The point is part of a stretch that the two segments share.
pub spec fn overlap_at(a: Segment, b: Segment, point: Point) -> Bool {
  a.holds(point) and b.holds(point) and kind_between(a, b, point) is none
}

// Some segment along this one's line starts or ends at the point.
pub spec fn changes_at(point: Point, segment: Segment, segments: [Segment]) -> Bool {
  any other in segments { are_collinear(segment, other) and other.has_end_at(point) }
}

// A point meeting starts and ends at its point.
pub spec fn Meeting.start(self) -> Point {
  match @place {
    :point(_, at) => at
    :overlap(from, _) => from
  }
}

pub spec fn Meeting.end(self) -> Point {
  match @place {
    :point(_, at) => at
    :overlap(_, to) => to
  }
}

// The drawing has this meeting, of this kind, at exactly this place and with just these segments.
pub spec fn Meeting.is_true_of(self, segments: [Segment]) -> Bool {
  opaque

  match @place {
    :point(kind, at) => kind_at(segments, at) == kind and are_all_on(@segments, segments, at, at)
    :overlap(from, to) => precedes(from, to)
      and @segments.size >= 2
      and are_all_on(@segments, segments, from, to)
      and changes_at(from, segments[@segments[0]], segments)
      and changes_at(to, segments[@segments[0]], segments)
  }
}

pub spec fn has_meeting_at(found: [Meeting], point: Point) -> Bool {
  any meeting in found {
    meeting.place is :point(_, _) and coincide(meeting.end(), point)
  }
}

pub spec fn Meeting.covers(self, point: Point, i: Int, j: Int) -> Bool {
  not precedes(point, @start())
    and not precedes(@end(), point)
    and @segments.has(i)
    and @segments.has(j)
}

pub spec fn has_overlap_at(found: [Meeting], point: Point, i: Int, j: Int) -> Bool {
  any meeting in found {
    meeting.place is :overlap(_, _) and meeting.covers(point, i, j)
  }
}

pub spec fn cover_all(found: [Meeting], segments: [Segment]) -> Bool {
  every point: Point {
    every i in 0..segments.size, j in 0..segments.size {
      if i != j and segments[i].holds(point) and segments[j].holds(point) {
        any meeting in found { meeting.covers(point, i, j) }
      }
    }
  }
}

// Meetings go by their later end. All but the last to end at a point are overlaps, so no point has
// two meetings.
pub spec fn are_in_order(found: [Meeting]) -> Bool {
  every j in 0..found.size, i in 0..j {
    precedes(found[i].end(), found[j].end())
      or (coincide(found[i].end(), found[j].end()) and found[i].place is :overlap(_, _))
  }
}

// Remembers where each overlap that's under way began, by the first of its segments.
pub type Finder { overlap_starts: Map<Size, Frozen<Point>> }

pub fn Finder.new() -> Finder { Finder { overlap_starts: Map() } }

// Takes each stop in turn. Returns the overlaps that end there, and then any meeting at its point.
pub fn Finder.meetings_at(edit self, stop: Stop) -> List<Meeting> {
  proved require are_by_line(stop.contacts)
  claim are_made_at(result, stop)
  claim tracks_overlaps(old self, self, result, stop.contacts, stop.at)

  var found = @overlaps_ending_at(stop)
  if classify(stop.contacts) is some(kind) {
    found.push(Meeting { place: :point(kind, stop.at), segments: segments_of(stop.contacts) })
  }

  found
}

fn Finder.overlaps_ending_at(edit self, stop: Stop) -> List<Meeting> {
  proved require are_by_line(stop.contacts)
  claim every meeting in result { meeting.place is :overlap(_, _) }
  claim tracks_overlaps(old self, self, result, stop.contacts, stop.at)

  var found = List<Meeting>()
  lines = stop.contacts.chunks_by(contact => contact.line)
  spec var done = 0
  for index, line in lines {
    invariant are_lines_from(done, stop.contacts, lines[index..])
    invariant tracks_overlaps(old self, self, found, stop.contacts[..done], stop.at)

    spec (was, earlier) = (self, found)
    proof next_line(done, stop.contacts, lines[index..])
    if @overlap_ending_on(line, stop.at) is some(overlap) { found.push(overlap) }
    proof one_more_line(
      old self,
      was,
      self,
      earlier,
      found[earlier.size..],
      stop.contacts[..done],
      line,
      stop.at,
    )
    spec done += line.size
  }

  found
}

// Takes the contacts along one line, and notes any overlap that begins there.
fn Finder.overlap_ending_on(edit self, line: [Contact], at: Frozen<Point>) -> Meeting? {
  proved require is_one_line(line)
  claim if result is some(overlap) {
    overlap.place is :overlap(_, _) and tracks_overlaps(old self, self, [overlap], line, at)
  } else {
    tracks_overlaps(old self, self, [], line, at)
  }

  if line.size < 2 or line.all(contact => contact.role == :passes) { return none }

  var ended: Meeting? = none
  arriving = segments_except(:starts, line)
  if arriving.size >= 2 {
    from = @overlap_starts.swap_remove(arriving[0]) else panic("an overlap begins before it ends")
    ended = Meeting { place: :overlap(from, at), segments: arriving }
  }

  leaving = segments_except(:ends, line)
  if leaving.size >= 2 { @overlap_starts[leaving[0]] = at }
  ended
}

fn segments_except(role: Role, line: [Contact]) -> List<Size> {
  proved require is_one_line(line)
  claim are_on_line(result, line, line[0].line, role)

  segments_of(line.filter(contact => contact.role != role))
}

pub spec fn are_segments_of(listed: [Size], contacts: [Contact]) -> Bool {
  listed.size == contacts.size
    and (every contact in contacts { listed.has(contact.segment) })
    and (every i in listed {
      any contact in contacts { contact.segment == i }
    })
    and (is_ascending(listed) or not contacts.all_distinct(contact => contact.segment))
}

pub fn segments_of(contacts: [Contact]) -> List<Size> {
  claim are_segments_of(result, contacts)

  var segments = contacts.map(contact => contact.segment)
  segments.sort()
  segments
}

// How two segments at a stop meet. It's none if they overlap there, or are the same segment.
pub spec fn pair_kind(a: Contact, b: Contact) -> PointKind? {
  kind_of_roles(a.role, b.role, a.line == b.line)
}

pub spec fn kind_of_roles(a: Role, b: Role, in_line: Bool) -> PointKind? {
  if in_line {
    return if (a, b) is (:starts, :ends) | (:ends, :starts) { :shared_end } else { none }
  }

  match (a, b) {
    (:passes, :passes) => :crossing
    (:passes, _) | (_, :passes) => :t
    else => :shared_end
  }
}

pub spec fn has_pair(contacts: [Contact], kind: PointKind) -> Bool {
  any a in contacts, b in contacts { pair_kind(a, b) == kind }
}

// A crossing of any two comes first, then a T, and then a shared end.
pub spec fn kind_among(contacts: [Contact]) -> PointKind? {
  opaque

  if has_pair(contacts, :crossing) { return :crossing }
  if has_pair(contacts, :t) { return :t }
  if has_pair(contacts, :shared_end) { :shared_end } else { none }
}

// Returns the kind of the one meeting at a point, or none if there are only overlaps there.
pub fn classify(contacts: [Contact]) -> PointKind? {
  claim result == kind_among(contacts)

  if contacts.first_where(contact => contact.role == :passes) is some(through) {
    if contacts.any(other => other.line != through.line and other.role == :passes) {
      return :crossing
    }

    if contacts.any(other => other.line != through.line) { return :t }
  }

  first = try contacts.first()
  is_corner = contacts.any(other => other.line != first.line)
  is_end_to_end = contacts.any(contact => contact.role == :starts)
    and contacts.any(contact => contact.role == :ends)
  if is_corner or is_end_to_end { :shared_end } else { none }
}
