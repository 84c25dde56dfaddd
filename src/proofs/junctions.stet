// Lemmas which say that the groups at each stop become the right junctions and cuts.
part of network

spec fn are_true(junctions: [Junction], strokes: [Stroke], rules: JoinTable) -> Bool {
  are_in_order(junctions) and every junction in junctions { junction.is_true_of(strokes, rules) }
}

// The junctions are right so far, and none is missing at a point that the sweep has reached.
spec fn are_made_to(
  reached: Point,
  junctions: [Junction],
  strokes: [Stroke],
  rules: JoinTable,
) -> Bool {
  opaque

  are_true(junctions, strokes, rules)
    and (every junction in junctions { not precedes(reached, junction.at) })
    and every point: Point {
      precedes(reached, point) or joins_are_made(junctions, point, strokes, rules)
    }
}

spec fn are_added_at(at: Point, earlier: [Junction], junctions: [Junction]) -> Bool {
  earlier.size <= junctions.size
    and identical(junctions[..earlier.size], earlier)
    and every junction in junctions { not precedes(at, junction.at) }
}

// What `JoinTable.groups` claims, of the layers at a stop.
spec fn are_groups(groups: [List<Size>], stop: Stop, strokes: [Stroke], rules: JoinTable) -> Bool {
  opaque

  if any contact in stop.contacts { contact.segment >= strokes.size } { return false }
  layers = stop.contacts.map(contact => strokes[contact.segment].layer)
  are_disjoint(groups)
    and (every group in groups {
      is_ascending(group)
        and rules.all_have_partners(layers, group)
        and rules.is_one_piece(layers, group)
    })
    and every i in 0..layers.size, j in 0..layers.size {
      if i != j and rules.may_join(layers[i], layers[j]) { together(groups, i, j) }
    }
}

spec fn pass_together(a: Contact, b: Contact) -> Bool {
  a.role == :passes and b.role == :passes and a.line == b.line
}

spec fn is_free(segment: Size, at: Point, junctions: [Junction]) -> Bool {
  every junction in junctions {
    precedes(junction.at, at) or (coincide(junction.at, at) and not junction.segments.has(segment))
  }
}

// The groups that are done have their junctions, and the others' segments have none here yet.
spec fn are_made_of(groups: [List<Size>], done: Int, stop: Stop, junctions: [Junction]) -> Bool {
  contacts = stop.contacts
  every k in 0..groups.size, p in groups[k], q in groups[k] {
    p < contacts.size
      and q < contacts.size
      and if k < done {
        pass_together(contacts[p], contacts[q])
          or are_joined(junctions, stop.at, contacts[p].segment, contacts[q].segment)
      } else {
        is_free(contacts[p].segment, stop.at, junctions)
      }
  }
}

spec fn are_members(members: [Contact], group: [Size], stop: Stop) -> Bool {
  members.size == group.size and every k in 0..group.size {
    group[k] < stop.contacts.size and members[k] == stop.contacts[group[k]]
  }
}

spec fn are_free(
  members: [Contact],
  at: Point,
  junctions: [Junction],
  segments: [Segment],
) -> Bool {
  members.all_distinct(member => member.segment) and every member in members {
    member.segment < segments.size
      and role_at(segments[member.segment], at) == member.role
      and is_free(member.segment, at, junctions)
  }
}

// The chain can take a junction here, and lose none that it has.
spec fn has_room(chain: Chain, role: Role, at: Point) -> Bool {
  match role {
    :starts => chain.first_junction is none
    :passes => chain.segment.passes_through(at) and every cut in chain.cuts { precedes(cut.at, at) }
    :ends => chain.last_junction is none
  }
}

proof fn has_room_for(chain: Chain, member: Contact, at: Point, junctions: [Junction]) {
  require names_its_junctions(chain, member.segment, junctions)
  require role_at(chain.segment, at) == member.role, is_free(member.segment, at, junctions)
  claim has_room(chain, member.role, at)
}

proof fn members_are_free(
  groups: [List<Size>],
  done: Int,
  stop: Stop,
  junctions: [Junction],
  members: [Contact],
  strokes: [Stroke],
  rules: JoinTable,
) {
  require are_contacts(stop.contacts, segments_in(strokes), stop.at),
    are_groups(groups, stop, strokes, rules)
  require 0 <= done < groups.size,
    are_members(members, groups[done], stop),
    are_made_of(groups, done, stop, junctions)
  claim are_free(members, stop.at, junctions, segments_in(strokes))
}

proof fn group_is_skipped(
  groups: [List<Size>],
  done: Int,
  stop: Stop,
  junctions: [Junction],
  members: [Contact],
) {
  require 0 <= done < groups.size,
    are_members(members, groups[done], stop),
    are_made_of(groups, done, stop, junctions)
  require every member in members { pass_together(member, members[0]) }
  claim are_made_of(groups, done + 1, stop, junctions)
}

proof fn group_is_added(
  groups: [List<Size>],
  done: Int,
  stop: Stop,
  junctions: [Junction],
  members: [Contact],
  added: Junction,
  strokes: [Stroke],
  rules: JoinTable,
) {
  require are_contacts(stop.contacts, segments_in(strokes), stop.at),
    are_groups(groups, stop, strokes, rules)
  require 0 <= done < groups.size,
    are_members(members, groups[done], stop),
    are_made_of(groups, done, stop, junctions)
  require identical(added.at, stop.at), meetings.are_segments_of(added.segments, members)
  require are_true(junctions, strokes, rules),
    any member in members { not pass_together(member, members[0]) }
  claim are_made_of(groups, done + 1, stop, junctions + [added]),
    are_true(junctions + [added], strokes, rules)

  members_are_free(groups, done, stop, junctions, members, strokes, rules)
  prove is_made_of(added, groups[done], stop), are_disjoint(groups)
  junction_is_true(groups, done, stop, added, strokes, rules)
  prove every junction in junctions { junction.goes_before(added) }
  prove every k in done + 1..groups.size, p in groups[k] {
    not added.segments.has(stop.contacts[p].segment)
  }
}

spec fn is_made_of(junction: Junction, group: [Size], stop: Stop) -> Bool {
  identical(junction.at, stop.at)
    and is_ascending(junction.segments)
    and (every p in group {
      p < stop.contacts.size and junction.segments.has(stop.contacts[p].segment)
    })
    and (every i in junction.segments {
      any p in group { stop.contacts[p].segment == i }
    })
    and any p in group, q in group { not pass_together(stop.contacts[p], stop.contacts[q]) }
}

proof fn junction_is_true(
  groups: [List<Size>],
  index: Int,
  stop: Stop,
  junction: Junction,
  strokes: [Stroke],
  rules: JoinTable,
) {
  require are_contacts(stop.contacts, segments_in(strokes), stop.at),
    are_groups(groups, stop, strokes, rules)
  require 0 <= index < groups.size, is_made_of(junction, groups[index], stop)
  claim junction.is_true_of(strokes, rules)

  (contacts, group, listed) = (stop.contacts, groups[index], junction.segments)
  layers = contacts.map(contact => strokes[contact.segment].layer)
  unfold are_groups(groups, stop, strokes, rules)
  contacts_may_join(stop, strokes, rules)
  prove every i in listed {
    any j in listed { may_join_at(stop.at, i, j, strokes, rules) }
  }

  prove every p in group, q in 0..contacts.size {
    if may_join_at(stop.at, contacts[p].segment, contacts[q].segment, strokes, rules) {
      together(groups, p, q) and group.has(q)
    }
  }

  prove every i in listed, j in 0..strokes.size {
    if may_join_at(stop.at, i, j, strokes, rules) { listed.has(j) }
  }

  joins.one_piece_by_layers(rules, layers, group, strokes.map(stroke => stroke.layer), listed)
  prove any i in listed, j in listed {
    not run_on_together(strokes[i].segment, strokes[j].segment, stop.at)
  }
}

proof fn contacts_may_join(stop: Stop, strokes: [Stroke], rules: JoinTable) {
  require are_contacts(stop.contacts, segments_in(strokes), stop.at)
  claim every a in stop.contacts, b in stop.contacts {
    may_join_at(stop.at, a.segment, b.segment, strokes, rules)
        == (a.segment != b.segment
          and rules.may_join(strokes[a.segment].layer, strokes[b.segment].layer))
      and pass_together(a, b)
        == run_on_together(strokes[a.segment].segment, strokes[b.segment].segment, stop.at)
  }

  claim every i, stroke in strokes {
    if stroke.segment.holds(stop.at) {
      any contact in stop.contacts { contact.segment == i }
    }
  }
}

proof fn groups_make_joins(
  groups: [List<Size>],
  stop: Stop,
  junctions: [Junction],
  strokes: [Stroke],
  rules: JoinTable,
) {
  require are_contacts(stop.contacts, segments_in(strokes), stop.at),
    are_groups(groups, stop, strokes, rules)
  require are_made_of(groups, groups.size, stop, junctions)
  claim joins_are_made(junctions, stop.at, strokes, rules)

  contacts = stop.contacts
  prove every p in 0..contacts.size, q in 0..contacts.size {
    if may_join_at(stop.at, contacts[p].segment, contacts[q].segment, strokes, rules) {
      together(groups, p, q)
        and (pass_together(contacts[p], contacts[q])
          or are_joined(junctions, stop.at, contacts[p].segment, contacts[q].segment))
    }
  }
}

proof fn no_junctions_at_first(strokes: [Stroke], rules: JoinTable) {
  claim are_made_to(geometry.far_left(), [], strokes, rules)

  prove every point: Point {
    precedes(geometry.far_left(), point) or joins_are_made([], point, strokes, rules)
  }
}

proof fn all_are_behind(
  reached: Point,
  at: Point,
  junctions: [Junction],
  strokes: [Stroke],
  rules: JoinTable,
) {
  require are_made_to(reached, junctions, strokes, rules), precedes(reached, at)
  claim are_true(junctions, strokes, rules)
  claim every junction in junctions { precedes(junction.at, at) }
}

// Two segments only have to be joined where they cross, or one of them ends.
proof fn join_needs_stop(junctions: [Junction], point: Point, strokes: [Stroke], rules: JoinTable) {
  claim joins_are_made(junctions, point, strokes, rules)
    or sweep.needs_stop(segments_in(strokes), point)
}

proof fn junctions_at_stop(
  reached: Point,
  stop: Stop,
  earlier: [Junction],
  junctions: [Junction],
  strokes: [Stroke],
  rules: JoinTable,
) {
  require are_made_to(reached, earlier, strokes, rules), stop.follows(reached, segments_in(strokes))
  require are_true(junctions, strokes, rules),
    are_added_at(stop.at, earlier, junctions),
    joins_are_made(junctions, stop.at, strokes, rules)
  claim are_made_to(stop.at, junctions, strokes, rules)

  prove every point: Point {
    precedes(stop.at, point) or joins_are_made(junctions, point, strokes, rules)
  } by {
    if not precedes(reached, point) {
      joins_are_kept(earlier, junctions, point, strokes, rules)
    } else if coincide(point, stop.at) {
      joins_ignore_scale(junctions, stop.at, point, strokes, rules)
    } else {
      // A point between the two stops needs no junction.
      join_needs_stop(junctions, point, strokes, rules)
    }
  }
}

proof fn joins_are_kept(
  earlier: [Junction],
  junctions: [Junction],
  point: Point,
  strokes: [Stroke],
  rules: JoinTable,
) {
  require earlier.size <= junctions.size,
    identical(junctions[..earlier.size], earlier),
    joins_are_made(earlier, point, strokes, rules)
  claim joins_are_made(junctions, point, strokes, rules)
}

proof fn joins_ignore_scale(
  junctions: [Junction],
  a: Point,
  b: Point,
  strokes: [Stroke],
  rules: JoinTable,
) {
  require coincide(a, b), joins_are_made(junctions, a, strokes, rules)
  claim joins_are_made(junctions, b, strokes, rules)

  meetings.roles_ignore_scale(segments_in(strokes), a, b)

  prove every junction in junctions {
    if coincide(junction.at, a) { coincide(junction.at, b) }
  }
}

proof fn one_segment_joins_nothing(
  reached: Point,
  stop: Stop,
  junctions: [Junction],
  strokes: [Stroke],
  rules: JoinTable,
) {
  require are_made_to(reached, junctions, strokes, rules),
    stop.follows(reached, segments_in(strokes)),
    stop.contacts.size < 2
  claim are_made_to(stop.at, junctions, strokes, rules)

  junctions_at_stop(reached, stop, junctions, junctions, strokes, rules)
}

proof fn all_are_made(reached: Point, network: Network, strokes: [Stroke], rules: JoinTable) {
  junctions = network.junctions

  require are_made_to(reached, junctions, strokes, rules),
    sweep.is_last_stop(reached, segments_in(strokes))
  require are_linked(network.chains, junctions, segments_in(strokes))

  claim are_true(junctions, strokes, rules)
  claim every point: Point { joins_are_made(junctions, point, strokes, rules) } by {
    join_needs_stop(junctions, point, strokes, rules)
  }

  claim every i, chain in network.chains {
    every cut in chain.cuts {
      any j in 0..strokes.size { may_join_at(cut.at, i, j, strokes, rules) }
    }
  }
}
