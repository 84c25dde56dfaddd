// What's true of the sweep's queue of events, and the lemmas that keep it so.
part of sweep

spec fn all_forward(segments: [Segment]) -> Bool {
  every segment in segments { segment.is_forward() }
}

spec fn has_no_repeats(items: [Size]) -> Bool {
  every j in 0..items.size, i in 0..j { items[i] != items[j] }
}

spec fn is_queue(events: [Event], segments: [Segment], reached: Point) -> Bool {
  is_heap(events, is_earlier) and has_ends(events, segments, reached)
}

// The events are all ahead, and so is each end that has one. A segment starts just once.
spec fn has_ends(events: [Event], segments: [Segment], reached: Point) -> Bool {
  (every event in events { precedes(reached, event.at) })
    and (every event in events {
      if event.starting is some(i) { i < segments.size and event.at.is_at(segments[i].start) }
    })
    and (every i in 0..segments.size {
      start_count(events, i) == if order_against(reached, segments[i].start) < 0 { 1 } else { 0 }
    })
    and every segment in segments {
      if order_against(reached, segment.end) < 0 {
        any event in events { event.at.is_at(segment.end) }
      }
    }
}

spec fn start_count(events: [Event], index: Int) -> Int {
  events.count(event => event.starting is some(i) and i == index)
}

spec fn is_queued(event: Event, events: [Event]) -> Bool {
  any other in events { identical(other, event) }
}

spec fn is_next(at: Point, events: [Event]) -> Bool {
  every event in events { not precedes(event.at, at) }
}

spec fn keeps_later(queued: [Event], left: [Event], at: Point) -> Bool {
  every event in queued { coincide(event.at, at) or is_queued(event, left) }
}

// These are just the segments that start at the point, once each.
spec fn are_starting(starting: [Size], segments: [Segment], at: Point) -> Bool {
  has_no_repeats(starting)
    and (every i in starting { i < segments.size and at.is_at(segments[i].start) })
    and every i in 0..segments.size {
      if at.is_at(segments[i].start) { starting.has(i) }
    }
}

// Some of the events at the point have been taken, and `starting` has their segments.
spec fn is_part_taken(queued: [Event], left: [Event], starting: [Size], at: Point) -> Bool {
  keeps_later(queued, left, at)
    and (every event in left { is_queued(event, queued) })
    and (every i in starting {
      any event in queued { event.starting == i and coincide(event.at, at) }
    })
    and every i: Size {
      starting.count_of(i) + start_count(left, i) == start_count(queued, i)
    }
}

proof fn is_earlier_returns(a: Event, b: Event) {
  claim is_earlier(a, b) returns _

  geometry.compare_returns(a.at, b.at)
}

proof fn events_are_ordered(events: [Event]) {
  claim is_strict_weak_order(events, is_earlier)
  claim every a in events, b in events { is_earlier(a, b) returns _ }

  prove every a in events, b in events { is_earlier(a, b) returns _ } by {
    is_earlier_returns(a, b)
  }
}

proof fn first_is_next(events: [Event]) {
  require is_heap(events, is_earlier)
  claim if events.size > 0 { is_next(events[0].at, events) }

  events_are_ordered(events)
}

proof fn one_more_taken(
  queued: [Event],
  left: [Event],
  starting: [Size],
  now_left: [Event],
  now_starting: [Size],
  at: Point,
) {
  require is_part_taken(queued, left, starting, at), left.size > 0, coincide(left[0].at, at)
  require is_permutation(now_left + [left[0]], left)
  require now_starting == if left[0].starting is some(i) { starting + [i] } else { starting }
  claim is_part_taken(queued, now_left, now_starting, at)
}

// Once the queue's first event is elsewhere, the sweep has moved on to `at`.
proof fn all_taken(
  queued: [Event],
  left: [Event],
  starting: [Size],
  segments: [Segment],
  reached: Point,
  at: Point,
) {
  require has_ends(queued, segments, reached), precedes(reached, at), is_next(at, queued)
  require is_heap(left, is_earlier), is_part_taken(queued, left, starting, at)
  require left.size == 0 or not coincide(left[0].at, at)
  claim has_ends(left, segments, at), are_starting(starting, segments, at)

  first_is_next(left)
  prove every event in left { precedes(at, event.at) }

  prove every i in 0..segments.size {
    start_count(left, i) == (if order_against(at, segments[i].start) < 0 { 1 } else { 0 })
      and starting.count_of(i) == if at.is_at(segments[i].start) { 1 } else { 0 }
  } by {
    prove order_against(at, segments[i].start) < 0 or start_count(left, i) == 0
  }
}

proof fn one_more_queued(
  events: [Event],
  added: Event,
  now: [Event],
  segments: [Segment],
  reached: Point,
) {
  require has_ends(events, segments, reached), is_permutation(now, events + [added])
  require added.starting is none, precedes(reached, added.at)
  claim has_ends(now, segments, reached), is_queued(added, now)
  claim every event in events { is_queued(event, now) }
}
