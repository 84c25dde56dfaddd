// A Bentley-Ottmann sweep, which stops once at each end and each crossing.
//
// It goes from left to right, and upward where x is the same, as if its line leaned very slightly.
// So a vertical segment needs no special case: it's just the steepest.
import ./geometry {
  Point, Segment, angle_between, coincide, cross_at, is_below, order_against, precedes,
}

part proofs/queue, proofs/contacts, proofs/active

// What a segment does at a stop, going in the sweep's direction, however it was drawn.
pub type Role = starts | passes | ends

// A segment at a stop. Those that lie along one straight line have the same `line`.
pub data Contact { segment: Size, role: Role, line: Size }

// A point, and every segment that's on it, in order of `line` and then of `segment`.
// The point is shared by the meetings, junctions and pieces that are made there.
pub data Stop { at: Frozen<Point>, contacts: List<Contact> }

// What a segment does at a point. It's none if the segment isn't on it.
pub spec fn role_at(segment: Segment, point: Point) -> Role? {
  opaque

  claim (result is not none) == segment.holds(point)

  if point.is_at(segment.forward().start) { return :starts }
  if point.is_at(segment.forward().end) { return :ends }
  if segment.passes_through(point) { :passes } else { none }
}

// These are all the segments on the point and no others, once each, with their roles and lines.
pub spec fn are_contacts(contacts: [Contact], segments: [Segment], at: Point) -> Bool {
  have_roles(contacts, segments, at)
    and (every a in contacts, b in contacts {
      (a.line == b.line) == (angle_between(segments[a.segment], segments[b.segment]) == 0)
    })
    and every j in 0..contacts.size, i in 0..j {
      (contacts[i].line, contacts[i].segment) < (contacts[j].line, contacts[j].segment)
    }
}

pub spec fn have_roles(contacts: [Contact], segments: [Segment], at: Point) -> Bool {
  (every contact in contacts {
    contact.segment < segments.size and role_at(segments[contact.segment], at) == contact.role
  })
    and (every i in 0..segments.size {
      role_at(segments[i], at) is none or any contact in contacts { contact.segment == i }
    })
    and contacts.all_distinct(contact => contact.segment)
}

// A segment ends at the point, or two cross there.
pub spec fn needs_stop(segments: [Segment], point: Point) -> Bool {
  opaque
  (any segment in segments { segment.has_end_at(point) })
    or any a in segments, b in segments { cross_at(a, b, point) }
}

// All that `Sweep.advance` claims of the stop that comes after `reached`.
pub spec fn Stop.follows(self, reached: Point, segments: [Segment]) -> Bool {
  precedes(reached, @at) and are_contacts(@contacts, segments, @at) and every point: Point {
    if needs_stop(segments, point) and precedes(reached, point) { not precedes(point, @at) }
  }
}

pub spec fn is_last_stop(reached: Point, segments: [Segment]) -> Bool {
  every point: Point {
    not needs_stop(segments, point) or not precedes(reached, point)
  }
}

// A point that the sweep has yet to reach. The same one may be queued many times.
type Event { at: Point, starting: Size? = none }
  claim @at.is_bounded()

pub type Sweep {
  segments: List<Segment>,  // Each one is turned to run forward.
  events: Heap<Event>,
  active: List<Size> = [],  // The segments that the sweep's line cuts, from the bottom up.
  pub readonly drawn: ProofOnly<List<Segment>>,
  pub readonly reached: ProofOnly<Point>,  // The last stop.
}

fn is_earlier(a: Event, b: Event) -> Bool {
  claim result == precedes(a.at, b.at)

  a.at.compare(b.at) < 0
}

pub fn Sweep.new(drawn: [Segment]) -> Sweep {
  claim result.is_valid(), result.drawn == drawn, identical(result.reached, geometry.far_left())

  segments = drawn.map(segment => segment.forward())
  var events = List<Event>()
  for index, segment in segments {
    invariant has_ends(events, segments[..index], geometry.far_left())

    events.push(Event { at: segment.start.point(), starting: index })
    events.push(Event { at: segment.end.point() })
  }

  proof events_are_ordered(events)
  queue = Heap.of(events, is_earlier)
  Sweep {
    segments,
    events: queue,
    drawn: proof_only(drawn),
    reached: proof_only(geometry.far_left()),
  }
}

// Returns the next stop, or none once the whole drawing has been swept.
pub fn Sweep.advance(edit self) -> Stop? {
  proved require @is_valid()
  claim @drawn == old @drawn
  claim if result is some(stop) { @is_valid() and identical(@reached, stop.at) }

  // No point is visited twice.
  claim if result is some(stop) { precedes(old @reached, stop.at) }

  // A stop has all the segments that are on its point, and no others.
  claim if result is some(stop) { are_contacts(stop.contacts, @drawn, stop.at) }

  // No end or crossing is skipped.
  claim every point: Point {
    if needs_stop(@drawn, point) and precedes(old @reached, point) {
      result is some(stop) and not precedes(point, stop.at)
    }
  }

  proof nothing_is_skipped(self)
  (at, starting) = try @pop_point()
  proof sides_are_in_order(old self, at)
  (low, high) = @find_arriving(at)
  proof arriving_are_found(old self, at, low, high)

  // Just past the point, those that go on are stacked in order of slope.
  contacts = @contacts_at(at, starting, @active[low..high])
  leaving = contacts.filter(contact => contact.role != :ends).map(contact => contact.segment)
  proof leaving_are_stacked(contacts, leaving, @segments, at)
  splice(edit @active, low, high, leaving)
  proof restacked(old self, self, low, high, leaving)

  @check_neighbors(low)
  if not leaving.is_empty() { @check_neighbors(low + leaving.size) }
  proof contacts_as_drawn(old self, contacts, at)
  Stop { at: Frozen.of(at), contacts }
}

// Returns the range of the active segments that are on the point, which are all next to each other.
fn Sweep.find_arriving(self, at: Point) -> (Size, Size) {
  proved require sides_descend(@active, @segments, at)
  claim is_split(@active, @segments, at, result.0, result.1)

  low = @active.partition_point(index => @segments[index].side_of(at) > 0)
  prove low == 0 or @active_at(low - 1).side(at) > 0
  var high = low
  while high < @active.size and @segments[@active[high]].side_of(at) == 0 {
    invariant low <= high <= @active.size
    invariant every k in low..high { @segments[@active[k]].side(at) == 0 }

    high += 1
  }

  prove high == @active.size or @active_at(high).side(at) < 0
  (low, high)
}

// Takes all the events at the next point, and returns it with the segments that start there.
fn Sweep.pop_point(edit self) -> (Point, List<Size>)? {
  proved require is_queue(@events.items(), @segments, @reached)
  claim (result is none) == (old @events.size == 0)
  claim if result is some((at, starting)) {
    identical(@reached, at)
      and identical(at, (old @events.items())[0].at)
      and precedes(old @reached, at)
      and is_queue(@events.items(), @segments, at)
      and is_next(at, old @events.items())
      and keeps_later(old @events.items(), @events.items(), at)
      and are_starting(starting, @segments, at)
  }

  spec queued = @events.items()
  at = copy (try @events.peek()).at
  var starting = List<Size>()
  proof first_is_next(queued)
  while @events.peek() is some(event) and event.at.compare(at) == 0 {
    // Only events at this point have left the queue, and no start has been lost.
    invariant is_part_taken(queued, @events.items(), starting, at)

    spec (left, taken) = (@events.items(), starting)
    proof events_are_ordered(left)
    if event.starting is some(index) { starting.push(index) }
    @events.pop(is_earlier)
    proof one_more_taken(queued, left, taken, @events.items(), starting, at)
  }

  proof all_taken(queued, @events.items(), starting, @segments, @reached, at)
  @reached = proof_only(at)
  (at, starting)
}

fn Sweep.contacts_at(self, at: Point, starting: [Size], arriving: [Size]) -> List<Contact> {
  proved require all_forward(@segments), are_starting(starting, @segments, at)
  proved require are_arriving(arriving, @segments, at)
  claim are_contacts(result, @segments, at), by_slope(result, @segments)

  var contacts = starting.map(segment => Contact { segment, role: :starts, line: 0 })
  for segment in arriving {
    invariant every contact in contacts {
      contact.segment < @segments.size and role_at(@segments[contact.segment], at) == contact.role
    }

    role: Role = if @segments[segment].end.point().compare(at) == 0 { :ends } else { :passes }
    contacts.push(Contact { segment, role, line: 0 })
  }

  @sort_by_slope(edit contacts, proof_only(at))
  spec sorted = contacts
  for i in 1..contacts.size {
    is_new_line = @compare_slopes(contacts[i - 1].segment, contacts[i].segment) != 0
    contacts[i].line = contacts[i - 1].line + Int(is_new_line)
  }

  proof lines_are_numbered(sorted, contacts, @segments, at)
  contacts
}

fn Sweep.sort_by_slope(self, edit contacts: List<Contact>, at: ProofOnly<Point>) {
  proved require all_forward(@segments), have_roles(contacts, @segments, at)
  claim have_roles(contacts, @segments, at), by_slope(contacts, @segments)

  proof contacts_are_ordered(self, contacts)
  contacts.sort_with((a, b) => @is_listed_before(a, b))
  proof sorted_by_slope(self, old contacts, contacts, at)
}

fn Sweep.is_listed_before(self, a: Contact, b: Contact) -> Bool {
  (@compare_slopes(a.segment, b.segment), a.segment) < (0, b.segment)
}

fn Sweep.compare_slopes(self, a: Size, b: Size) -> Int { @segments[a].compare_slope(@segments[b]) }

// Queues the crossing, if one lies ahead, of the active segment at `position` and the one below it.
// A touch or an overlap needs no event of its own, since it begins at some segment's end.
fn Sweep.check_neighbors(edit self, position: Size) {
  proved require all_forward(@segments), is_stacked(@active, @segments, @reached)
  proved require is_queue(@events.items(), @segments, @reached)
  claim is_queue(@events.items(), @segments, @reached)
  claim every k in 1..@active.size {
    if k == position or (old self).is_watched(k) { @is_watched(k) }
  }

  if position == 0 or position == @active.size { return }
  (lower, upper) = (@active[position - 1], @active[position])
  is_closing_in = @compare_slopes(lower, upper) > 0
  if is_closing_in and geometry.crossing(@segments[lower], @segments[upper]) is some(at) {
    proof geometry.crossing_is_ahead(@segments[lower], @segments[upper], @reached, at)
    event = Event { at }
    spec added = event
    proof events_are_ordered(@events.items() + [added])
    @events.push(event, is_earlier)
    proof one_more_queued(old @events.items(), added, @events.items(), @segments, @reached)
  }
}

// Replaces items[low..high]. At a plain crossing the size stays the same, and nothing else moves.
fn splice(edit items: List<Size>, low: Size, high: Size, others: [Size]) {
  proved require low <= high <= items.size
  claim items == (old items)[..low] + others + (old items)[high..]

  reused = min(others.size, high - low)
  items[low..low + reused].copy_from(others[..reused])
  if low + reused < high { items.remove_range(low + reused, high) }
  for i in reused..others.size { items.insert(low + i, others[i]) }
}
