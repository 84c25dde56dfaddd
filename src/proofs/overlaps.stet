// Why a Finder reports every shared stretch.
//
// Between stops, the segments that run along one line are an overlap that's under way, and the
// Finder has its start. Each point that two of them have shared is in that overlap or an earlier
// one.
part of meetings

// Just past the point, the two are both active, and along one line.
spec fn run_together(a: Segment, b: Segment, point: Point) -> Bool {
  opaque

  a.forward().is_active_after(point) and b.forward().is_active_after(point) and are_collinear(a, b)
}

// No earlier segment runs with this one, so it's the Finder's key for their line.
spec fn leads(k: Int, segments: [Segment], point: Point) -> Bool {
  0 <= k < segments.size and every j in 0..k { not run_together(segments[k], segments[j], point) }
}

// Nothing has started or ended on the segment's line after `from`, up to and including `reached`.
spec fn is_unchanged_since(
  from: Point,
  reached: Point,
  segment: Segment,
  segments: [Segment],
) -> Bool {
  opaque

  every point: Point {
    if precedes(from, point) and not precedes(reached, point) {
      not changes_at(point, segment, segments)
    }
  }
}

spec fn Finder.knows_starts(self, segments: [Segment], reached: Point) -> Bool {
  every k in 0..segments.size, j in 0..segments.size {
    if k != j and run_together(segments[k], segments[j], reached) and leads(k, segments, reached) {
      @overlap_starts.get(k) is some(from)
        and not precedes(reached, from)
        and segments[k].holds(from)
        and segments[j].holds(from)
        and changes_at(from, segments[k], segments)
        and is_unchanged_since(from, reached, segments[k], segments)
    }
  }
}

// The overlap that's under way on the segment's line began no later than the point.
spec fn Finder.began_by(
  self,
  point: Point,
  segment: Segment,
  segments: [Segment],
  reached: Point,
) -> Bool {
  every k in 0..segments.size {
    if run_together(segments[k], segment, reached) and leads(k, segments, reached) {
      @overlap_starts.get(k) is some(from) and not precedes(point, from)
    }
  }
}

spec fn Finder.accounts_for(
  self,
  point: Point,
  i: Int,
  j: Int,
  found: [Meeting],
  segments: [Segment],
  reached: Point,
) -> Bool {
  require 0 <= i < segments.size, 0 <= j < segments.size

  has_overlap_at(found, point, i, j)
    or (run_together(segments[i], segments[j], reached)
      and @began_by(point, segments[i], segments, reached))
}

pub spec fn Finder.is_up_to(self, reached: Point, found: [Meeting], segments: [Segment]) -> Bool {
  opaque

  @knows_starts(segments, reached) and every point: Point {
    every i in 0..segments.size, j in 0..segments.size {
      if i != j and overlap_at(segments[i], segments[j], point) and not precedes(reached, point) {
        @accounts_for(point, i, j, found, segments, reached)
      }
    }
  }
}

pub proof fn no_overlaps_at_first(finder: Finder, segments: [Segment]) {
  claim finder.is_up_to(geometry.far_left(), [], segments)
}

// An end that the sweep has yet to reach needs a stop.
proof fn ends_need_stops(segments: [Segment], i: Int, point: Point) {
  require 0 <= i < segments.size

  (start, end) = (segments[i].forward().start, segments[i].forward().end)
  claim sweep.needs_stop(segments, start.point()), sweep.needs_stop(segments, end.point())
  claim order_against(point, start) == geometry.lead(start.point(), point)
  claim order_against(point, end) == geometry.lead(end.point(), point)

  geometry.corner_as_point(point, start)
}

proof fn active_between_stops(reached: Point, stop: Stop, segments: [Segment], i: Int) {
  require stop.follows(reached, segments), 0 <= i < segments.size
  claim segments[i].forward().is_active_after(reached)
    == segments[i].forward().is_active_before(stop.at)

  ends_need_stops(segments, i, reached)
  ends_need_stops(segments, i, stop.at)
}

spec fn leaves(segment: Segment, point: Point) -> Bool {
  role_at(segment, point) is some(:starts) | some(:passes)
}

proof fn roles_as_drawn(segment: Segment, at: Point) {
  claim arrives_at(segment, at)
    == (segment.forward().is_active_before(at) and segment.is_in_line_with(at))
  claim leaves(segment, at)
    == (segment.forward().is_active_after(at) and segment.is_in_line_with(at))
  claim segment.has_end_at(at) == (role_at(segment, at) is some(:starts) | some(:ends))

  geometry.start_comes_first(segment.forward(), at)
}

proof fn running_together_is_shared(a: Segment, b: Segment, c: Segment, point: Point) {
  require run_together(a, b, point)
  claim run_together(b, a, point), run_together(a, a, point), run_together(b, b, point)
  claim run_together(a, c, point) == run_together(b, c, point)

  geometry.collinear_is_shared(a, b, c)
}

// What a stop does to the pairs along a segment's line, by whether any segment starts or ends on
// it.
proof fn line_at_stop(reached: Point, stop: Stop, segments: [Segment], i: Int) {
  require stop.follows(reached, segments), 0 <= i < segments.size

  (a, at) = (segments[i], stop.at)
  claim every j, b in segments {
    if changes_at(at, a, segments) {
      run_together(a, b, reached)
          == (arrives_at(a, at) and arrives_at(b, at) and angle_between(a, b) == 0)
        and run_together(a, b, at) == (leaves(a, at) and leaves(b, at) and angle_between(a, b) == 0)
    } else {
      run_together(a, b, reached) == run_together(a, b, at)
    }
  } by {
    active_between_stops(reached, stop, segments, j)
    roles_as_drawn(a, at)
    geometry.collinear_when_parallel(a, b, at)
    changes_on_line(at, a, b, segments)
  }
}

proof fn changes_on_line(at: Point, a: Segment, b: Segment, segments: [Segment]) {
  claim if changes_at(at, a, segments) { a.is_in_line_with(at) }
  claim if are_collinear(a, b) { changes_at(at, a, segments) == changes_at(at, b, segments) }

  prove every c in segments {
    (not c.has_end_at(at) or c.is_in_line_with(at))
      and (not are_collinear(a, b) or are_collinear(a, c) == are_collinear(b, c))
  } by {
    geometry.collinear_is_shared(a, b, c)
  }
}

proof fn contacts_show_changes(contacts: [Contact], segments: [Segment], at: Point) {
  require are_contacts(contacts, segments, at)
  claim every contact in contacts {
    has_end_on(contact.line, contacts) == changes_at(at, segments[contact.segment], segments)
  } by {
    a = segments[contact.segment]
    prove every b in segments {
      (are_collinear(a, b) and b.has_end_at(at))
        == (angle_between(a, b) == 0 and role_at(b, at) is some(:starts) | some(:ends))
    } by {
      geometry.collinear_when_parallel(a, b, at)
    }
  }
}

// Every change is at a stop, so there's none between one stop and the next.
proof fn unchanged_to_stop(
  from: Point,
  reached: Point,
  stop: Stop,
  a: Segment,
  segments: [Segment],
) {
  require stop.follows(reached, segments), is_unchanged_since(from, reached, a, segments)
  claim is_unchanged_between(from, stop.at, a, segments)
  claim changes_at(stop.at, a, segments) or is_unchanged_since(from, stop.at, a, segments)
}

// One stop, with the Finder before and after it, and the meetings before it and at it.
pub spec data Step {
  segments: List<Segment>,
  reached: Point,
  stop: Stop,
  was: Finder,
  now: Finder,
  found: List<Meeting>,
  made: List<Meeting>,
}

pub spec fn Step.is_valid(self) -> Bool {
  @segments.size <= Size.max_items()
    and @stop.follows(@reached, @segments)
    and @was.is_up_to(@reached, @found, @segments)
    and tracks_overlaps(@was, @now, @made, @stop.contacts, @stop.at)
}

// An overlap that ends has just the segments that ran together up to the stop.
proof fn overlap_is_whole(step: Step, index: Int) {
  require step.is_valid(), 0 <= index < step.made.size, step.made[index].place is :overlap(_, _)

  (segments, listed) = (step.segments, step.made[index].segments)
  claim listed.size >= 2, is_ascending(listed), every j in listed { j < segments.size }
  claim every j in 0..segments.size {
    listed.has(j) == run_together(segments[listed[0]], segments[j], step.reached)
  }

  claim leads(listed[0], segments, step.reached),
    changes_at(step.stop.at, segments[listed[0]], segments)

  contacts_show_changes(step.stop.contacts, segments, step.stop.at)
  prove listed.size >= 2
    and listed[0] < segments.size
    and changes_at(step.stop.at, segments[listed[0]], segments)
  line_at_stop(step.reached, step.stop, segments, listed[0])
}

proof fn overlap_is_true(step: Step, index: Int) {
  require step.is_valid(), 0 <= index < step.made.size, step.made[index].place is :overlap(_, _)
  claim step.made[index].is_true_of(step.segments)

  overlap_is_whole(step, index)
  (segments, listed, from, at) =
    (step.segments, step.made[index].segments, step.made[index].start(), step.stop.at)
  first = segments[listed[0]]
  line_at_stop(step.reached, step.stop, segments, listed[0])
  prove step.was.knows_starts(segments, step.reached),
    run_together(first, segments[listed[1]], step.reached)
  prove not precedes(step.reached, from),
    first.holds(from),
    first.holds(at),
    changes_at(from, first, segments)
  geometry.points_are_ordered(from, step.reached, at)
  unchanged_to_stop(from, step.reached, step.stop, first, segments)
  prove every other in segments {
    run_together(first, other, step.reached) == (other.holds(from) and other.holds(at))
  } by {
    if other.holds(from) and other.holds(at) {
      geometry.ends_are_in_line(first, from)
      geometry.ends_are_in_line(first, at)
      roles_as_drawn(other, from)
      roles_as_drawn(other, at)
      geometry.lines_meet_once(first, other, from, at)
    }
  }
}

// The first of the segments that leave a changed line is given the stop as its start.
proof fn start_is_noted(step: Step, k: Int, j: Int) {
  (segments, at) = (step.segments, step.stop.at)

  require step.is_valid(), 0 <= k < segments.size, 0 <= j < segments.size, k != j
  require run_together(segments[k], segments[j], at), leads(k, segments, at)

  claim if changes_at(at, segments[k], segments) {
    step.now.has_start(k, at) and segments[k].holds(at) and segments[j].holds(at)
  } else {
    identical(step.now.overlap_starts.get(k), step.was.overlap_starts.get(k))
      and run_together(segments[k], segments[j], step.reached)
      and leads(k, segments, step.reached)
  }

  contacts_show_changes(step.stop.contacts, segments, at)
  line_at_stop(step.reached, step.stop, segments, k)
  if changes_at(at, segments[k], segments) {
    contacts = step.stop.contacts
    prove any a in contacts, b in contacts {
      a.segment == k and b.segment == j and are_regrouped(a, b, contacts, :ends)
    }

    prove every a in contacts, b in contacts {
      if a.segment == k and b.line == a.line and b.role != :ends {
        run_together(segments[k], segments[b.segment], at) and k <= b.segment
      }
    }
  }
}

// An overlap that was under way either ends at the stop or goes on.
proof fn overlap_is_kept(step: Step, point: Point, i: Int, j: Int) {
  (segments, reached, at) = (step.segments, step.reached, step.stop.at)

  require step.is_valid(),
    0 <= i < segments.size,
    0 <= j < segments.size,
    i != j,
    not precedes(at, point)
  require run_together(segments[i], segments[j], reached),
    step.was.began_by(point, segments[i], segments, reached)

  claim step.now.accounts_for(point, i, j, step.made, segments, at)

  line_at_stop(reached, step.stop, segments, i)
  if changes_at(at, segments[i], segments) {
    contacts_show_changes(step.stop.contacts, segments, at)
    prove any meeting in step.made { meeting.place is :overlap(_, _) and meeting.segments.has(i) }
    prove every index, meeting in step.made {
      if meeting.place is :overlap(_, _) and meeting.segments.has(i) { meeting.covers(point, i, j) }
    } by {
      overlap_is_whole(step, index)
      running_together_is_shared(segments[meeting.segments[0]], segments[i], segments[j], reached)
    }
  } else {
    overlap_is_under_way(step, point, i, j)
  }
}

proof fn overlap_is_under_way(step: Step, point: Point, i: Int, j: Int) {
  (segments, reached, at) = (step.segments, step.reached, step.stop.at)

  require step.is_valid(), 0 <= i < segments.size, 0 <= j < segments.size, i != j
  require run_together(segments[i], segments[j], at)
  require if changes_at(at, segments[i], segments) {
    not precedes(point, at)
  } else {
    step.was.began_by(point, segments[i], segments, reached)
  }

  claim step.now.began_by(point, segments[i], segments, at)

  prove every k in 0..segments.size {
    if run_together(segments[k], segments[i], at) and leads(k, segments, at) {
      step.now.overlap_starts.get(k) is some(from) and not precedes(point, from)
    }
  } by {
    changes_on_line(at, segments[k], segments[i], segments)
    start_is_noted(step, k, if k == i { j } else { i })
  }
}

proof fn point_is_accounted_for(step: Step, point: Point, i: Int, j: Int) {
  (segments, reached, at) = (step.segments, step.reached, step.stop.at)

  require step.is_valid(), 0 <= i < segments.size, 0 <= j < segments.size, i != j
  require overlap_at(segments[i], segments[j], point), not precedes(at, point)

  claim has_overlap_at(step.found, point, i, j)
    or step.now.accounts_for(point, i, j, step.made, segments, at)

  (a, b) = (segments[i], segments[j])
  if not precedes(reached, point) {
    if not has_overlap_at(step.found, point, i, j) { overlap_is_kept(step, point, i, j) }
  } else if run_together(a, b, reached) {
    began_before(step.was, point, i, j, segments, reached)

    // So the point is in the overlap that was already under way.
    overlap_is_kept(step, point, i, j)
  } else {
    begins_at_stop(reached, step.stop, segments, point, i, j)
    overlap_is_under_way(step, point, i, j)
  }
}

proof fn began_before(
  finder: Finder,
  point: Point,
  i: Int,
  j: Int,
  segments: [Segment],
  reached: Point,
) {
  require finder.knows_starts(segments, reached),
    0 <= i < segments.size,
    0 <= j < segments.size,
    i != j
  require run_together(segments[i], segments[j], reached), precedes(reached, point)
  claim finder.began_by(point, segments[i], segments, reached)

  prove every k in 0..segments.size {
    if run_together(segments[k], segments[i], reached) and leads(k, segments, reached) {
      finder.overlap_starts.get(k) is some(from) and not precedes(point, from)
    }
  }
}

// If two segments didn't run together after the last stop, their overlap begins at this one.
proof fn begins_at_stop(
  reached: Point,
  stop: Stop,
  segments: [Segment],
  point: Point,
  i: Int,
  j: Int,
) {
  require stop.follows(reached, segments), 0 <= i < segments.size, 0 <= j < segments.size

  (a, b) = (segments[i], segments[j])

  require precedes(reached, point),
    not precedes(stop.at, point),
    overlap_at(a, b, point),
    not run_together(a, b, reached)

  claim not precedes(point, stop.at), changes_at(stop.at, a, segments), run_together(a, b, stop.at)

  active_between_stops(reached, stop, segments, i)
  active_between_stops(reached, stop, segments, j)
  roles_as_drawn(a, point)
  roles_as_drawn(b, point)
  geometry.collinear_when_parallel(a, b, point)
  prove a.has_end_at(point) or a.forward().is_active_before(point),
    b.has_end_at(point) or b.forward().is_active_before(point)
  prove a.has_end_at(point) or b.has_end_at(point) by {
    ends_need_stops(segments, i, reached)
    ends_need_stops(segments, j, reached)
    geometry.corner_is_passed(reached, point, a.forward().end)
    geometry.corner_is_passed(reached, point, b.forward().end)
  }

  geometry.scale_is_ignored(b, point, stop.at)
}

proof fn overlaps_at_stop(step: Step) {
  require step.is_valid()

  (segments, at) = (step.segments, step.stop.at)
  claim step.now.is_up_to(at, step.found + step.made, segments)
  claim every index, meeting in step.made {
    if meeting.place is :overlap(_, _) { meeting.is_true_of(segments) }
  } by {
    overlap_is_true(step, index)
  }

  prove every k in 0..segments.size, j in 0..segments.size {
    if k != j and run_together(segments[k], segments[j], at) and leads(k, segments, at) {
      step.now.overlap_starts.get(k) is some(from)
        and not precedes(at, from)
        and segments[k].holds(from)
        and segments[j].holds(from)
        and changes_at(from, segments[k], segments)
        and is_unchanged_since(from, at, segments[k], segments)
    }
  } by {
    start_is_noted(step, k, j)
    if step.now.overlap_starts.get(k) is some(from) {
      geometry.points_are_ordered(from, step.reached, at)
      if not changes_at(at, segments[k], segments) {
        unchanged_to_stop(from, step.reached, step.stop, segments[k], segments)
      }
    }
  }

  prove every point: Point {
    every i in 0..segments.size, j in 0..segments.size {
      if i != j and overlap_at(segments[i], segments[j], point) and not precedes(at, point) {
        step.now.accounts_for(point, i, j, step.found + step.made, segments, at)
      }
    }
  } by {
    point_is_accounted_for(step, point, i, j)
  }
}

// After the last stop nothing is active, so no overlap is still under way.
pub proof fn all_overlaps_are_found(
  finder: Finder,
  reached: Point,
  found: [Meeting],
  segments: [Segment],
) {
  require finder.is_up_to(reached, found, segments), sweep.is_last_stop(reached, segments)
  claim every point: Point {
    every i in 0..segments.size, j in 0..segments.size {
      if i != j and overlap_at(segments[i], segments[j], point) {
        has_overlap_at(found, point, i, j)
      }
    }
  } by {
    ends_need_stops(segments, i, reached)
    prove not precedes(reached, point), not run_together(segments[i], segments[j], reached)
  }
}
