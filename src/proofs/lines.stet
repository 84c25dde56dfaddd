// What a Finder does with the lines at one stop. proofs/overlaps.stet says why that's right.
part of meetings

pub spec fn are_by_line(contacts: [Contact]) -> Bool {
  every j in 0..contacts.size, i in 0..j {
    contacts[i].line <= contacts[j].line and contacts[i].segment != contacts[j].segment
  }
}

spec fn is_one_line(line: [Contact]) -> Bool {
  line.size > 0
    and line.all_distinct(contact => contact.segment)
    and every contact in line { contact.line == line[0].line }
}

spec fn has_end_on(line: Int, contacts: [Contact]) -> Bool {
  any contact in contacts { contact.line == line and contact.role != :passes }
}

// These are the line's segments in ascending order, apart from those with one role.
spec fn are_on_line(listed: [Size], contacts: [Contact], line: Int, left_out: Role) -> Bool {
  is_ascending(listed)
    and (every contact in contacts {
      if contact.line == line and contact.role != left_out { listed.has(contact.segment) }
    })
    and every i in listed {
      any contact in contacts {
        contact.segment == i and contact.line == line and contact.role != left_out
      }
    }
}

// Two segments are on a line where some segment starts or ends, and neither has this role.
spec fn are_regrouped(a: Contact, b: Contact, contacts: [Contact], left_out: Role) -> Bool {
  a.segment != b.segment
    and a.line == b.line
    and a.role != left_out
    and b.role != left_out
    and has_end_on(a.line, contacts)
}

spec fn Finder.has_start(self, key: Size, at: Point) -> Bool {
  @overlap_starts.get(key) is some(from) and identical(at, from)
}

// On each line where a segment starts or ends, the arriving ones end an overlap and the leaving
// ones begin one. The other lines are left alone.
pub spec fn tracks_overlaps(
  was: Finder,
  now: Finder,
  made: [Meeting],
  contacts: [Contact],
  at: Point,
) -> Bool {
  ends_overlaps(was, made, contacts, at)
    and begins_overlaps(now, contacts, at)
    and keeps_others(was, now, contacts)
}

spec fn ends_overlaps(was: Finder, made: [Meeting], contacts: [Contact], at: Point) -> Bool {
  (every meeting in made {
    if meeting.place is :overlap(_, _) {
      meeting.segments.size >= 2
        and was.has_start(meeting.segments[0], meeting.start())
        and identical(meeting.end(), at)
        and any contact in contacts {
          contact.role != :passes and are_on_line(meeting.segments, contacts, contact.line, :starts)
        }
    }
  })
    and every a in contacts, b in contacts {
      if are_regrouped(a, b, contacts, :starts) {
        any meeting in made {
          meeting.place is :overlap(_, _) and meeting.segments.has(a.segment)
        }
      }
    }
}

spec fn begins_overlaps(now: Finder, contacts: [Contact], at: Point) -> Bool {
  every a in contacts, b in contacts {
    if are_regrouped(a, b, contacts, :ends) {
      now.has_start(a.segment, at) or any first in contacts {
        first.line == a.line and first.role != :ends and first.segment < a.segment
      }
    }
  }
}

spec fn keeps_others(was: Finder, now: Finder, contacts: [Contact]) -> Bool {
  every key: Size {
    identical(now.overlap_starts.get(key), was.overlap_starts.get(key)) or any contact in contacts {
      contact.segment == key and has_end_on(contact.line, contacts)
    }
  }
}

spec fn are_apart(first: [Contact], second: [Contact]) -> Bool {
  every a in first, b in second { a.line < b.line and a.segment != b.segment }
}

// A new line begins at `done`, and these are the lines from there on.
spec fn are_lines_from(done: Int, contacts: [Contact], lines: [[Contact]]) -> Bool {
  0 <= done <= contacts.size
    and (done == 0 or done == contacts.size or contacts[done - 1].line != contacts[done].line)
    and lines == contacts[done..].chunks_by(contact => contact.line)
}

proof fn next_line(done: Int, contacts: [Contact], lines: [[Contact]]) {
  require are_by_line(contacts), are_lines_from(done, contacts, lines), lines.size > 0
  claim are_lines_from(done + lines[0].size, contacts, lines[1..])
  claim contacts[..done + lines[0].size] == contacts[..done] + lines[0]
  claim is_one_line(lines[0]), are_apart(contacts[..done], lines[0])
}

proof fn one_more_line(
  first: Finder,
  was: Finder,
  now: Finder,
  earlier: [Meeting],
  made: [Meeting],
  done: [Contact],
  line: [Contact],
  at: Point,
) {
  require tracks_overlaps(first, was, earlier, done, at), tracks_overlaps(was, now, made, line, at)
  require are_apart(done, line)
  claim tracks_overlaps(first, now, earlier + made, done + line, at)
  claim every a in earlier, b in made {
    if a.place is :overlap(_, _) and b.place is :overlap(_, _) { share_no_segment(a, b) }
  }

  prove every contact in done {
    has_end_on(contact.line, done + line) == has_end_on(contact.line, done)
  }

  prove every contact in line {
    has_end_on(contact.line, done + line) == has_end_on(contact.line, line)
  }

  prove every contact in line {
    identical(first.overlap_starts.get(contact.segment), was.overlap_starts.get(contact.segment))
  }

  prove keeps_others(first, now, done + line)
  prove begins_overlaps(now, done + line, at)
  prove every meeting in earlier, contact in done {
    if are_on_line(meeting.segments, done, contact.line, :starts) {
      are_on_line(meeting.segments, done + line, contact.line, :starts)
    }
  }

  prove every meeting in made, contact in line {
    if are_on_line(meeting.segments, line, contact.line, :starts) {
      are_on_line(meeting.segments, done + line, contact.line, :starts)
    }
  }
}
