// Finds which of the strokes near an end are already connected to that end's own.
import ./box_tree { Bounds }
import ./geometry { share_a_point }
import ./joins { JoinTable }
import ./network { Stroke }

pub spec fn meet_and_may_join(a: Stroke, b: Stroke, rules: JoinTable) -> Bool {
  rules.may_join(a.layer, b.layer) and share_a_point(a.segment, b.segment)
}

// No stroke that's on this side meets and may join one that isn't.
pub spec fn splits_no_join(side: [Size], strokes: [Stroke], rules: JoinTable) -> Bool {
  every i in 0..strokes.size, j in 0..strokes.size {
    if meet_and_may_join(strokes[i], strokes[j], rules) { side.has(i) == side.has(j) }
  }
}

// A chain of strokes leads from one to the other, in which each meets and may join the next.
pub spec fn are_connected(i: Size, j: Size, strokes: [Stroke], rules: JoinTable) -> Bool {
  opaque

  every side: List<Size> {
    if splits_no_join(side, strokes, rules) { side.has(i) == side.has(j) }
  }
}

// The pairs of strokes that searches have found to meet and join. Each search follows these first,
// so it only compares strokes to find what they don't lead to. It adds just the pairs that it
// needed, so a thousand strokes through one point make about a thousand, and not half a million.
pub type KnownJoins { partners: Map<Size, Set<Size>> = Map() }

spec fn KnownJoins.has(self, i: Size, j: Size) -> Bool {
  @partners.get(i) is some(partners) and partners.has(j)
}

pub spec fn KnownJoins.is_sound(self, strokes: [Stroke], rules: JoinTable) -> Bool {
  every i: Size, j: Size {
    if @has(i, j) {
      i < strokes.size and j < strokes.size and meet_and_may_join(strokes[i], strokes[j], rules)
    }
  }
}

// Whatever the known joins lead to from `id` is connected to `source`.
spec fn KnownJoins.can_follow(
  self,
  id: Size,
  source: Size,
  strokes: [Stroke],
  rules: JoinTable,
) -> Bool {
  @is_sound(strokes, rules) and id < strokes.size and are_connected(source, id, strokes, rules)
}

pub fn KnownJoins.new() -> KnownJoins { KnownJoins {} }

fn KnownJoins.add(edit self, i: Size, j: Size) {
  claim every a: Size, b: Size {
    @has(a, b) == ((old self).has(a, b) or (a == i and b == j) or (a == j and b == i))
  }

  _ = @partners.get_or_insert(i, Set()).add(j)
  _ = @partners.get_or_insert(j, Set()).add(i)
}

// A search along strokes that meet and may join. It only explores as far as it's asked to.
// No known join leads from a stroke that it has reached to one that's waiting.
pub type Search {
  unexplored: List<Size> = [],  // These are reached, but what they lead to may still be waiting.
  waiting: Set<Size>,
  cut_off: Set<Size> = Set(),  // These are waiting, and no chain leads to them.
}

// All that the search has reached among `others` is connected to `source`.
pub spec fn Search.is_sound(
  self,
  source: Size,
  others: [Size],
  strokes: [Stroke],
  rules: JoinTable,
) -> Bool {
  (every id in @unexplored {
    id < strokes.size and are_connected(source, id, strokes, rules)
  })
    and every id in others {
      @waiting.has(id) or are_connected(source, id, strokes, rules)
    }
}

pub fn Search.has_reached(self, id: Size) -> Bool { not @waiting.has(id) }

// A chain may only go through `others`, and any strokes that are added later.
pub fn Search.new(source: Size, others: [Size], known: KnownJoins) -> Search {
  claim every strokes: List<Stroke>, rules: JoinTable {
    if known.is_sound(strokes, rules) and source < strokes.size {
      result.is_sound(source, others, strokes, rules)
    }
  }

  var search = Search { waiting: Set.of(others) }
  search.reach(source, known)
  search
}

// Adds a new stroke that's known to be connected.
pub fn Search.add(edit self, id: Size) {
  @unexplored.push(id)
  @cut_off = Set()
}

// Reaches a stroke, and all that known joins lead to from there.
fn Search.reach(edit self, first: Size, known: KnownJoins) {
  claim every source: Size, others: List<Size>, strokes: List<Stroke>, rules: JoinTable {
    if (old self).is_sound(source, others, strokes, rules)
        and known.can_follow(first, source, strokes, rules) {
      @is_sound(source, others, strokes, rules)
    }
  }

  var next = @unexplored.size
  _ = @waiting.swap_remove(first)
  @unexplored.push(first)
  while next < @unexplored.size {
    invariant every source: Size, others: List<Size>, strokes: List<Stroke>, rules: JoinTable {
      if (old self).is_sound(source, others, strokes, rules)
          and known.can_follow(first, source, strokes, rules) {
        @is_sound(source, others, strokes, rules)
      }
    }

    from = @unexplored[next]
    next += 1
    partners = known.partners.get(from) else continue
    for id in partners.intersection(@waiting) {
      invariant every source: Size, others: List<Size>, strokes: List<Stroke>, rules: JoinTable {
        if (old self).is_sound(source, others, strokes, rules)
            and known.can_follow(first, source, strokes, rules) {
          @is_sound(source, others, strokes, rules) and are_connected(source, from, strokes, rules)
        }
      }

      prove every strokes: List<Stroke>, rules: JoinTable, source: Size {
        if known.is_sound(strokes, rules) and are_connected(source, from, strokes, rules) {
          id < strokes.size and are_connected(source, id, strokes, rules)
        }
      } by {
        prove known.has(from, id)
        chain_goes_on(from, id, strokes, rules)
      }

      _ = @waiting.swap_remove(id)
      @unexplored.push(id)
    }
  }
}

// Reaches each waiting stroke that `from` joins.
fn Search.explore(
  edit self,
  from: Size,
  edit known: KnownJoins,
  strokes: [Stroke],
  rules: JoinTable,
) {
  proved require known.is_sound(strokes, rules)
  claim known.is_sound(strokes, rules)
  claim every source: Size, others: List<Size> {
    if (old self).is_sound(source, others, strokes, rules)
        and are_connected(source, from, strokes, rules) {
      @is_sound(source, others, strokes, rules)
    }
  }

  for id in @waiting.keys() {
    invariant known.is_sound(strokes, rules)
    invariant every source: Size, others: List<Size> {
      if (old self).is_sound(source, others, strokes, rules)
          and are_connected(source, from, strokes, rules) {
        @is_sound(source, others, strokes, rules)
      }
    }

    if joins(strokes[from], strokes[id], rules) and @waiting.has(id) {
      proof chain_goes_on(from, id, strokes, rules)
      known.add(from, id)
      @reach(id, known)
    }
  }
}

// The target has to be one of the search's `others`.
//
// This takes turns with a search back from the target, and the first to run out shows that there's
// no chain. So a large side isn't explored to find that a small one is cut off from it.
pub fn Search.reaches(
  edit self,
  target: Size,
  edit known: KnownJoins,
  strokes: [Stroke],
  rules: JoinTable,
) -> Bool {
  proved require known.is_sound(strokes, rules)
  claim known.is_sound(strokes, rules)
  claim if result { @has_reached(target) }
  claim every source: Size, others: List<Size> {
    if (old self).is_sound(source, others, strokes, rules) {
      @is_sound(source, others, strokes, rules)
    }
  }

  if @has_reached(target) { return true }
  if @unexplored.is_empty() or @cut_off.has(target) { return false }

  var back = Search(target, @waiting.keys(), known)
  while not @has_reached(target) {
    invariant known.is_sound(strokes, rules)
    invariant every source: Size, others: List<Size> {
      if (old self).is_sound(source, others, strokes, rules) {
        @is_sound(source, others, strokes, rules)
      }
    }

    far = back.unexplored.pop() else {
      @cut_off.add_all(@waiting.difference(back.waiting))
      return false
    }

    // A stroke that's been explored joins none that's waiting.
    if @unexplored.last_where(id => joins(strokes[id], strokes[far], rules)) is some(from) {
      proof chain_goes_on(from, far, strokes, rules)
      known.add(from, far)
      @reach(far, known)
    } else {
      from = @unexplored.pop() else return false
      back.explore(far, edit known, strokes, rules)
      @explore(from, edit known, strokes, rules)
    }
  }

  true
}

// Comparing the bounds is just a quick way to rule most pairs out.
fn joins(a: Stroke, b: Stroke, rules: JoinTable) -> Bool {
  claim if result { meet_and_may_join(a, b, rules) }

  Bounds.of(a.segment).touches(Bounds.of(b.segment))
    and rules.may_join(a.layer, b.layer)
    and a.segment.meets(b.segment)
}

pub proof fn chain_goes_on(i: Size, j: Size, strokes: [Stroke], rules: JoinTable) {
  require i < strokes.size, j < strokes.size, meet_and_may_join(strokes[i], strokes[j], rules)
  claim every source: Size {
    if are_connected(source, i, strokes, rules) { are_connected(source, j, strokes, rules) }
  }
}
