// Lemmas for the claims on `Sweep.contacts_at`.
part of sweep

// These are just the segments that pass through the point or end there, once each.
spec fn are_arriving(arriving: [Size], segments: [Segment], at: Point) -> Bool {
  has_no_repeats(arriving)
    and (every i in arriving { i < segments.size and arrives_at(segments[i], at) })
    and every i in 0..segments.size {
      if arrives_at(segments[i], at) { arriving.has(i) }
    }
}

pub spec fn arrives_at(segment: Segment, point: Point) -> Bool {
  role_at(segment, point) is some(:passes) | some(:ends)
}

spec fn goes_before(a: Size, b: Size, segments: [Segment]) -> Bool {
  a < segments.size
    and b < segments.size
    and (angle_between(segments[a], segments[b]) > 0
      or (angle_between(segments[a], segments[b]) == 0 and a < b))
}

spec fn by_slope(contacts: [Contact], segments: [Segment]) -> Bool {
  every j in 0..contacts.size, i in 0..j {
    goes_before(contacts[i].segment, contacts[j].segment, segments)
  }
}

spec fn differ_in_lines(a: [Contact], b: [Contact]) -> Bool {
  a.size == b.size
    and every i in 0..a.size { a[i].segment == b[i].segment and a[i].role == b[i].role }
}

spec fn is_numbered_after(a: Contact, b: Contact, segments: [Segment]) -> Bool {
  goes_before(a.segment, b.segment, segments)
    and a.line <= b.line
    and (a.line == b.line) == (angle_between(segments[a.segment], segments[b.segment]) == 0)
}

proof fn is_listed_before_returns(sweep: Sweep, a: Contact, b: Contact) {
  require a.segment < sweep.segments.size, b.segment < sweep.segments.size
  claim sweep.is_listed_before(a, b) returns _
  claim sweep.is_listed_before(a, b) == goes_before(a.segment, b.segment, sweep.segments)

  geometry.compare_slope_returns(sweep.segments[a.segment], sweep.segments[b.segment])
}

proof fn contacts_are_ordered(sweep: Sweep, contacts: [Contact]) {
  require all_forward(sweep.segments),
    every contact in contacts { contact.segment < sweep.segments.size }

  segments = sweep.segments
  claim every a in contacts, b in contacts {
    sweep.is_listed_before(a, b) returns _
      and sweep.is_listed_before(a, b) == goes_before(a.segment, b.segment, segments)
  } by {
    is_listed_before_returns(sweep, a, b)
  }

  claim every a in contacts, b in contacts, c in contacts {
    if goes_before(a.segment, c.segment, segments) {
      goes_before(a.segment, b.segment, segments) or goes_before(b.segment, c.segment, segments)
    }
  } by {
    geometry.slopes_are_ordered(segments[a.segment], segments[b.segment], segments[c.segment])
  }
}

proof fn sorted_by_slope(sweep: Sweep, unsorted: [Contact], sorted: [Contact], at: Point) {
  require have_roles(unsorted, sweep.segments, at), is_permutation(sorted, unsorted)
  require every j in 0..sorted.size, i in 0..j { not sweep.is_listed_before(sorted[j], sorted[i]) }
  claim have_roles(sorted, sweep.segments, at), by_slope(sorted, sweep.segments)

  permutation_distinct(sorted, unsorted, contact => contact.segment)
  prove every j in 0..sorted.size, i in 0..j {
    goes_before(sorted[i].segment, sorted[j].segment, sweep.segments)
  } by {
    is_listed_before_returns(sweep, sorted[j], sorted[i])
  }
}

proof fn lines_are_numbered(
  sorted: [Contact],
  contacts: [Contact],
  segments: [Segment],
  at: Point,
) {
  require all_forward(segments), have_roles(sorted, segments, at), by_slope(sorted, segments)
  require differ_in_lines(contacts, sorted)
  require every k in 1..contacts.size { is_numbered_after(contacts[k - 1], contacts[k], segments) }
  claim are_contacts(contacts, segments, at), by_slope(contacts, segments)

  prove every j in 0..contacts.size, i in 0..j {
    is_numbered_after(contacts[i], contacts[j], segments)
  } by {
    lines_only_rise(contacts, segments, i, j)
  }
}

proof fn lines_only_rise(contacts: [Contact], segments: [Segment], i: Int, j: Int) {
  require all_forward(segments), 0 <= i < j < contacts.size
  require every k in 1..contacts.size { is_numbered_after(contacts[k - 1], contacts[k], segments) }
  decreases j
  claim is_numbered_after(contacts[i], contacts[j], segments)

  if i < j - 1 {
    lines_only_rise(contacts, segments, i, j - 1)
    geometry.slopes_are_ordered(
      segments[contacts[i].segment],
      segments[contacts[j - 1].segment],
      segments[contacts[j].segment],
    )
  }
}
