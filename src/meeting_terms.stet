// Which meetings a drawing has, by its geometry alone. The claims on `network.build` use these.
part of meetings

// How two segments meet, if the point is all that they have in common.
pub spec fn kind_between(a: Segment, b: Segment, point: Point) -> PointKind? {
  kind_of_roles(try role_at(a, point), try role_at(b, point), angle_between(a, b) == 0)
}

pub spec fn two_meet_as(segments: [Segment], point: Point, kind: PointKind) -> Bool {
  any a in segments, b in segments { kind_between(a, b, point) == kind }
}

// The kind of the drawing's meeting at a point, if it has one there.
pub spec fn kind_at(segments: [Segment], point: Point) -> PointKind? {
  opaque
  if two_meet_as(segments, point, :crossing) { return :crossing }
  if two_meet_as(segments, point, :t) { return :t }
  if two_meet_as(segments, point, :shared_end) { :shared_end } else { none }
}

// These are just the segments that hold both points, in ascending order.
pub spec fn are_all_on(listed: [Size], segments: [Segment], from: Point, to: Point) -> Bool {
  is_ascending(listed)
    and (every i in listed { i < segments.size })
    and every i in 0..segments.size {
      listed.has(i) == (segments[i].holds(from) and segments[i].holds(to))
    }
}

// The point is part of a stretch that the two segments share.
pub spec fn overlap_at(a: Segment, b: Segment, point: Point) -> Bool {
  a.holds(point) and b.holds(point) and kind_between(a, b, point) is none
}

// Some segment along this one's line starts or ends at the point.
pub spec fn changes_at(point: Point, segment: Segment, segments: [Segment]) -> Bool {
  any other in segments { are_collinear(segment, other) and other.has_end_at(point) }
}

// None does so strictly between the two points.
pub spec fn is_unchanged_between(
  from: Point,
  to: Point,
  segment: Segment,
  segments: [Segment],
) -> Bool {
  opaque

  every point: Point {
    if precedes(from, point) and precedes(point, to) { not changes_at(point, segment, segments) }
  }
}

// A point meeting starts and ends at its point.
pub spec fn Meeting.start(self) -> Point {
  match @place {
    :point(_, at) => at
    :overlap(from, _) => from
  }
}

pub spec fn Meeting.end(self) -> Point {
  match @place {
    :point(_, at) => at
    :overlap(_, to) => to
  }
}

// The drawing has this meeting, of this kind, at exactly this place and with just these segments.
pub spec fn Meeting.is_true_of(self, segments: [Segment]) -> Bool {
  opaque

  match @place {
    :point(kind, at) => kind_at(segments, at) == kind and are_all_on(@segments, segments, at, at)
    :overlap(from, to) => precedes(from, to)
      and @segments.size >= 2
      and are_all_on(@segments, segments, from, to)
      and changes_at(from, segments[@segments[0]], segments)
      and changes_at(to, segments[@segments[0]], segments)
      and is_unchanged_between(from, to, segments[@segments[0]], segments)
  }
}

pub spec fn has_meeting_at(found: [Meeting], point: Point) -> Bool {
  any meeting in found {
    meeting.place is :point(_, _) and coincide(meeting.end(), point)
  }
}

pub spec fn Meeting.covers(self, point: Point, i: Int, j: Int) -> Bool {
  not precedes(point, @start())
    and not precedes(@end(), point)
    and @segments.has(i)
    and @segments.has(j)
}

pub spec fn has_overlap_at(found: [Meeting], point: Point, i: Int, j: Int) -> Bool {
  any meeting in found {
    meeting.place is :overlap(_, _) and meeting.covers(point, i, j)
  }
}

pub spec fn cover_all(found: [Meeting], segments: [Segment]) -> Bool {
  every point: Point {
    every i in 0..segments.size, j in 0..segments.size {
      if i != j and segments[i].holds(point) and segments[j].holds(point) {
        any meeting in found { meeting.covers(point, i, j) }
      }
    }
  }
}

// Meetings go by their later end. All but the last to end at a point are overlaps, so no point has
// two meetings. Those overlaps have no segment in common, so none is listed twice.
pub spec fn are_in_order(found: [Meeting]) -> Bool {
  every j in 0..found.size, i in 0..j {
    precedes(found[i].end(), found[j].end())
      or (coincide(found[i].end(), found[j].end())
        and found[i].place is :overlap(_, _)
        and (found[j].place is :point(_, _) or share_no_segment(found[i], found[j])))
  }
}

pub spec fn share_no_segment(a: Meeting, b: Meeting) -> Bool {
  every i in a.segments { not b.segments.has(i) }
}
