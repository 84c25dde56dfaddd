// Lemmas which say that the meetings made at the stops are all the meetings that there are.
part of meetings

proof fn contacts_give_kinds(contacts: [Contact], segments: [Segment], at: Point) {
  require are_contacts(contacts, segments, at)
  claim kind_among(contacts) == kind_at(segments, at)

  prove every a in contacts, b in contacts {
    pair_kind(a, b) == kind_between(segments[a.segment], segments[b.segment], at)
  }

  prove every kind: PointKind { has_pair(contacts, kind) == two_meet_as(segments, at, kind) }
}

pub proof fn roles_ignore_scale(segments: [Segment], a: Point, b: Point) {
  require coincide(a, b)
  claim every segment in segments { role_at(segment, a) == role_at(segment, b) } by {
    geometry.scale_is_ignored(segment, a, b)
  }
}

proof fn kind_ignores_scale(segments: [Segment], a: Point, b: Point) {
  require coincide(a, b)
  claim kind_at(segments, a) == kind_at(segments, b)

  roles_ignore_scale(segments, a, b)
  prove every first in segments, second in segments {
    kind_between(first, second, a) == kind_between(first, second, b)
  }
}

// These all end at the stop, and the last is the meeting at its point, if it has one.
pub spec fn are_made_at(made: [Meeting], stop: Stop) -> Bool {
  (every meeting in made { identical(meeting.end(), stop.at) })
    and (every k, meeting in made {
      if meeting.place is :point(kind, _) {
        k == made.size - 1
          and kind_among(stop.contacts) == kind
          and are_segments_of(meeting.segments, stop.contacts)
      }
    })
    and (kind_among(stop.contacts) is none or any meeting in made { meeting.place is :point(_, _) })
    and overlaps_are_apart(made)
}

pub spec fn overlaps_are_apart(made: [Meeting]) -> Bool {
  every j in 0..made.size, i in 0..j {
    made[j].place is :point(_, _) or share_no_segment(made[i], made[j])
  }
}

// The meetings are right so far, and none is missing at a point that the sweep has reached.
pub spec fn are_found_to(reached: Point, found: [Meeting], segments: [Segment]) -> Bool {
  opaque

  (every meeting in found {
    meeting.is_true_of(segments) and not precedes(reached, meeting.end())
  })
    and are_in_order(found)
    and every point: Point {
      kind_at(segments, point) is none or precedes(reached, point) or has_meeting_at(found, point)
    }
}

pub proof fn none_at_first(segments: [Segment]) {
  claim are_found_to(geometry.far_left(), [], segments)

  prove every point: Point {
    kind_at(segments, point) is none or precedes(geometry.far_left(), point)
  }
}

pub proof fn one_segment_meets_nothing(finder: Finder, stop: Stop) {
  require stop.contacts.size < 2
  claim are_made_at([], stop), tracks_overlaps(finder, finder, [], stop.contacts, stop.at)
}

proof fn points_at_stop(
  reached: Point,
  found: [Meeting],
  segments: [Segment],
  stop: Stop,
  made: [Meeting],
) {
  require are_found_to(reached, found, segments),
    stop.follows(reached, segments),
    are_made_at(made, stop)
  require every meeting in made {
    meeting.place is :point(_, _) or meeting.is_true_of(segments)
  }

  claim are_found_to(stop.at, found + made, segments)

  contacts_give_kinds(stop.contacts, segments, stop.at)
  prove every meeting in found { precedes(meeting.end(), stop.at) }

  prove every point: Point {
    kind_at(segments, point) is none
      or precedes(stop.at, point)
      or has_meeting_at(found + made, point)
  } by {
    if coincide(point, stop.at) { kind_ignores_scale(segments, point, stop.at) }
  }
}

pub proof fn all_are_found(reached: Point, found: [Meeting], segments: [Segment]) {
  require are_found_to(reached, found, segments), sweep.is_last_stop(reached, segments)
  claim are_in_order(found), every meeting in found { meeting.is_true_of(segments) }
  claim every point: Point {
    kind_at(segments, point) is none or has_meeting_at(found, point)
  }
}

pub proof fn one_more_stop(step: Step) {
  require step.is_valid(),
    are_found_to(step.reached, step.found, step.segments),
    are_made_at(step.made, step.stop)
  claim are_found_to(step.stop.at, step.found + step.made, step.segments)
  claim step.now.is_up_to(step.stop.at, step.found + step.made, step.segments)
  claim every meeting in step.made { meeting.is_true_of(step.segments) }

  overlaps_at_stop(step)
  points_at_stop(step.reached, step.found, step.segments, step.stop, step.made)
}

pub proof fn all_are_covered(found: [Meeting], segments: [Segment]) {
  require every meeting in found { meeting.is_true_of(segments) }
  require every point: Point {
    kind_at(segments, point) is none or has_meeting_at(found, point)
  }

  require every point: Point {
    every i in 0..segments.size, j in 0..segments.size {
      if i != j and overlap_at(segments[i], segments[j], point) {
        has_overlap_at(found, point, i, j)
      }
    }
  }

  claim cover_all(found, segments)

  prove every point: Point {
    every i in 0..segments.size, j in 0..segments.size {
      if kind_between(segments[i], segments[j], point) is not none {
        any meeting in found { meeting.covers(point, i, j) }
      }
    }
  } by {
    prove every meeting in found {
      if meeting.place is :point(_, _) and coincide(meeting.end(), point) {
        meeting.covers(point, i, j)
      }
    } by {
      unfold meeting.is_true_of(segments)
      geometry.scale_is_ignored(segments[i], meeting.end(), point)
      geometry.scale_is_ignored(segments[j], meeting.end(), point)
    }
  }
}
