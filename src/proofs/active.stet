// Why the sweep misses nothing.
//
// Each active segment is below the next, and if it will rise through that one, their crossing is
// queued. So no two change places before the next event. At that event the segments on its point
// are next to each other, and putting them in order of slope stacks the whole list again.
part of sweep

// This holds between stops. It isn't a claim on the type, as `advance` calls helpers partway.
pub spec fn Sweep.is_valid(self) -> Bool {
  @segments.size == @drawn.size
    and (every i in 0..@segments.size { @segments[i] == @drawn[i].forward() })
    and all_forward(@segments)
    and is_queue(@events.items(), @segments, @reached)
    and are_active(@active, @segments, @reached)
    and is_stacked(@active, @segments, @reached)
    and every k in 1..@active.size { @is_watched(k) }
}

// These are just the segments that the sweep's line cuts once it's past the point, once each.
spec fn are_active(active: [Size], segments: [Segment], at: Point) -> Bool {
  has_no_repeats(active)
    and (every i in active { i < segments.size and segments[i].is_active_after(at) })
    and every i in 0..segments.size {
      if segments[i].is_active_after(at) { active.has(i) }
    }
}

spec fn is_stacked(active: [Size], segments: [Segment], at: Point) -> Bool {
  (every i in active { i < segments.size })
    and every k in 1..active.size { is_below(segments[active[k - 1]], segments[active[k]], at) }
}

// If the active segment below this position rises through the one at it, their crossing is queued.
spec fn Sweep.is_watched(self, position: Int) -> Bool {
  0 < position < @active.size
    and @active[position - 1] < @segments.size
    and @active[position] < @segments.size
    and has_crossing(
      @events.items(),
      @segments[@active[position - 1]],
      @segments[@active[position]],
    )
}

spec fn has_crossing(events: [Event], lower: Segment, upper: Segment) -> Bool {
  not geometry.rises_through(lower, upper) or any event in events {
    lower.is_in_line_with(event.at) and upper.is_in_line_with(event.at)
  }
}

// The point is past the last stop, and no further than the next event.
spec fn Sweep.can_move_to(self, point: Point) -> Bool {
  @is_valid() and precedes(@reached, point) and is_next(point, @events.items())
}

spec fn Sweep.is_clear_at(self, point: Point) -> Bool {
  every event in @events.items() { precedes(point, event.at) }
}

spec fn Sweep.active_at(self, position: Int) -> Segment {
  require 0 <= position < @active.size, @active[position] < @segments.size

  @segments[@active[position]]
}

spec fn sides_descend(active: [Size], segments: [Segment], at: Point) -> Bool {
  (every i in active { i < segments.size }) and every j in 0..active.size, i in 0..j {
    segments[active[i]].side(at) >= segments[active[j]].side(at)
  }
}

// The point is above the segments before `low`, on those up to `high`, and below the rest.
spec fn is_split(active: [Size], segments: [Segment], at: Point, low: Int, high: Int) -> Bool {
  0 <= low <= high <= active.size and every k in 0..active.size {
    active[k] < segments.size
      and segments[active[k]].side(at) == if k < low { 1 } else if k < high { 0 } else { -1 }
  }
}

// These are just the segments that go on from the point, in order of slope.
spec fn are_leaving(leaving: [Size], segments: [Segment], at: Point) -> Bool {
  (every i in leaving { i < segments.size and goes_on_from(segments[i], at) })
    and (every i in 0..segments.size {
      if goes_on_from(segments[i], at) { leaving.has(i) }
    })
    and every j in 0..leaving.size, i in 0..j { goes_before(leaving[i], leaving[j], segments) }
}

spec fn goes_on_from(segment: Segment, at: Point) -> Bool {
  segment.is_active_after(at) and segment.side(at) == 0
}

// No segment starts or ends before the next event.
proof fn stays_active(sweep: Sweep, point: Point, i: Int) {
  require sweep.can_move_to(point), 0 <= i < sweep.segments.size
  claim sweep.segments[i].is_active_after(sweep.reached)
    == sweep.segments[i].is_active_before(point)
  claim if sweep.is_clear_at(point) { not sweep.segments[i].has_end_at(point) }

  segment = sweep.segments[i]
  prove if order_against(sweep.reached, segment.start) < 0 {
    start_count(sweep.events.items(), i) == 1
      and any event in sweep.events.items() { event.at.is_at(segment.start) }
  }
}

// Nor do two neighbors change places, or cross.
proof fn neighbors_keep_order(sweep: Sweep, point: Point, k: Int) {
  require sweep.can_move_to(point), 0 < k < sweep.active.size

  (lower, upper) = (sweep.active_at(k - 1), sweep.active_at(k))
  claim lower.side(point) >= upper.side(point)
  claim if lower.side(point) != 0 and upper.side(point) != 0 { is_below(lower, upper, point) }
  claim if sweep.is_clear_at(point) and lower.side(point) == 0 and upper.side(point) == 0 {
    angle_between(lower, upper) == 0
  }

  stays_active(sweep, point, sweep.active[k - 1])
  stays_active(sweep, point, sweep.active[k])
  geometry.gap_follows_sides(lower, upper, point)
  if geometry.rises_through(lower, upper) {
    prove sweep.is_watched(k)
    if sweep.events.items()
          .first_where(event => lower.is_in_line_with(event.at) and upper.is_in_line_with(event.at))
        is some(event) {
      geometry.crossing_is_ahead(lower, upper, point, event.at)
      if coincide(point, event.at) { geometry.scale_is_ignored(lower, point, event.at) }
    }
  } else {
    geometry.stays_below(lower, upper, sweep.reached, point)
  }
}

// So nor do any two active segments.
proof fn all_keep_order(sweep: Sweep, point: Point, i: Int, j: Int) {
  require sweep.can_move_to(point), 0 <= i <= j < sweep.active.size
  decreases j

  (lower, upper) = (sweep.active_at(i), sweep.active_at(j))
  claim lower.side(point) >= upper.side(point)
  claim if sweep.is_clear_at(point) and lower.side(point) == 0 and upper.side(point) == 0 {
    angle_between(lower, upper) == 0
  }

  if i < j {
    all_keep_order(sweep, point, i, j - 1)
    neighbors_keep_order(sweep, point, j)
    geometry.slopes_are_ordered(lower, sweep.active_at(j - 1), upper)
  }
}

proof fn no_stop_before_next_event(sweep: Sweep, point: Point) {
  require sweep.can_move_to(point), sweep.is_clear_at(point)
  claim not needs_stop(sweep.drawn, point)

  prove every i in 0..sweep.drawn.size {
    not sweep.drawn[i].has_end_at(point)
      and (sweep.active.has(i) or not sweep.segments[i].passes_through(point))
  } by {
    stays_active(sweep, point, i)
  }

  prove every i in 0..sweep.active.size, j in 0..sweep.active.size {
    not cross_at(sweep.active_at(i), sweep.active_at(j), point)
  } by {
    all_keep_order(sweep, point, min(i, j), max(i, j))
  }

  prove every i in 0..sweep.drawn.size, j in 0..sweep.drawn.size {
    not cross_at(sweep.drawn[i], sweep.drawn[j], point)
  } by {
    prove not cross_at(sweep.segments[i], sweep.segments[j], point)
    geometry.direction_is_ignored(sweep.drawn[j], sweep.drawn[i], point)
  }
}

// Whatever end or crossing lies ahead, the next event is no later.
proof fn nothing_is_skipped(sweep: Sweep) {
  require sweep.is_valid()

  events = sweep.events.items()
  claim every point: Point {
    if needs_stop(sweep.drawn, point) and precedes(sweep.reached, point) {
      events.size > 0 and not precedes(point, events[0].at)
    }
  } by {
    if events.size == 0 or precedes(point, events[0].at) {
      first_is_next(events)

      no_stop_before_next_event(sweep, point)
    }
  }
}

proof fn sides_are_in_order(sweep: Sweep, at: Point) {
  require sweep.can_move_to(at)
  claim sides_descend(sweep.active, sweep.segments, at)

  prove every j in 0..sweep.active.size, i in 0..j {
    sweep.active_at(i).side(at) >= sweep.active_at(j).side(at)
  } by {
    all_keep_order(sweep, at, i, j)
  }
}

// What a forward segment's role says about the sweep's line.
proof fn roles_when_forward(segment: Segment, at: Point) {
  require segment.is_forward()
  claim arrives_at(segment, at) == (segment.is_active_before(at) and segment.side(at) == 0)
  claim (role_at(segment, at) is some(:starts) | some(:passes)) == goes_on_from(segment, at)
}

proof fn arriving_are_found(sweep: Sweep, at: Point, low: Int, high: Int) {
  require sweep.can_move_to(at), is_split(sweep.active, sweep.segments, at, low, high)
  claim are_arriving(sweep.active[low..high], sweep.segments, at)

  prove every i in 0..sweep.segments.size {
    arrives_at(sweep.segments[i], at) == (sweep.active.has(i) and sweep.segments[i].side(at) == 0)
  } by {
    stays_active(sweep, at, i)
    roles_when_forward(sweep.segments[i], at)
  }
}

proof fn leaving_are_stacked(contacts: [Contact], leaving: [Size], segments: [Segment], at: Point) {
  require all_forward(segments), have_roles(contacts, segments, at), by_slope(contacts, segments)
  require leaving
    == contacts.filter(contact => contact.role != :ends).map(contact => contact.segment)
  claim are_leaving(leaving, segments, at)

  prove every segment in segments {
    (role_at(segment, at) is some(:starts) | some(:passes)) == goes_on_from(segment, at)
  } by {
    roles_when_forward(segment, at)
  }

  prove by_slope(contacts.filter(contact => contact.role != :ends), segments)
}

// `now` has moved on from `was`, and put the leaving segments in place of the arriving ones.
spec fn is_spliced(was: Sweep, now: Sweep, low: Int, high: Int, leaving: [Size]) -> Bool {
  was.can_move_to(now.reached)
    and now.segments == was.segments
    and keeps_later(was.events.items(), now.events.items(), now.reached)
    and is_split(was.active, was.segments, now.reached, low, high)
    and are_leaving(leaving, was.segments, now.reached)
    and now.active == was.active[..low] + leaving + was.active[high..]
}

// That leaves just two pairs of neighbors to check, one at each edge of the leaving segments.
proof fn restacked(was: Sweep, now: Sweep, low: Int, high: Int, leaving: [Size]) {
  require is_spliced(was, now, low, high, leaving)
  claim are_active(now.active, now.segments, now.reached)
  claim is_stacked(now.active, now.segments, now.reached)
  claim every k in 1..now.active.size { k == low or k == low + leaving.size or now.is_watched(k) }

  prove every i in 0..was.segments.size {
    was.segments[i].side(now.reached) == 0
      or was.segments[i].is_active_after(was.reached)
        == was.segments[i].is_active_after(now.reached)
  } by {
    stays_active(was, now.reached, i)
  }

  prove is_split(now.active, now.segments, now.reached, low, low + leaving.size)
  prove every k in 1..now.active.size {
    is_below(now.active_at(k - 1), now.active_at(k), now.reached)
      and (k == low or k == low + leaving.size or now.is_watched(k))
  } by {
    geometry.gap_follows_sides(now.active_at(k - 1), now.active_at(k), now.reached)
    if k < low { bystanders_stay(was, now.events.items(), now.reached, k) }
    if k > low + leaving.size {
      bystanders_stay(was, now.events.items(), now.reached, k - low - leaving.size + high)
    }
  }
}

// A stop changes nothing for two neighbors that aren't on its point.
proof fn bystanders_stay(sweep: Sweep, left: [Event], at: Point, k: Int) {
  require sweep.can_move_to(at),
    keeps_later(sweep.events.items(), left, at),
    0 < k < sweep.active.size

  (lower, upper) = (sweep.active_at(k - 1), sweep.active_at(k))

  require lower.side(at) != 0, upper.side(at) != 0

  claim is_below(lower, upper, at), has_crossing(left, lower, upper)

  neighbors_keep_order(sweep, at, k)
  prove every event in sweep.events.items() {
    if coincide(event.at, at) { not lower.is_in_line_with(event.at) }
  } by {
    geometry.scale_is_ignored(lower, event.at, at)
  }
}

proof fn contacts_as_drawn(sweep: Sweep, contacts: [Contact], at: Point) {
  require sweep.is_valid(), are_contacts(contacts, sweep.segments, at)
  claim are_contacts(contacts, sweep.drawn, at)

  prove every i in 0..sweep.drawn.size {
    role_at(sweep.drawn[i], at) == role_at(sweep.segments[i], at)
  } by {
    geometry.direction_is_ignored(sweep.drawn[i], sweep.drawn[i], at)
  }

  prove every i in 0..sweep.drawn.size, j in 0..sweep.drawn.size {
    (angle_between(sweep.drawn[i], sweep.drawn[j]) == 0)
      == (angle_between(sweep.segments[i], sweep.segments[j]) == 0)
  }
}
