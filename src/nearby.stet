// Finds which of the strokes near an end are already connected to that end's own.
import ./box_tree { Bounds, BoxTree }
import ./geometry { share_a_point }
import ./joins { JoinTable }
import ./network { Stroke }

pub spec fn meet_and_may_join(a: Stroke, b: Stroke, rules: JoinTable) -> Bool {
  rules.may_join(a.layer, b.layer) and share_a_point(a.segment, b.segment)
}

// No stroke that's on this side meets and may join one that isn't.
pub spec fn splits_no_join(side: [Size], strokes: [Stroke], rules: JoinTable) -> Bool {
  every i in 0..strokes.size, j in 0..strokes.size {
    if meet_and_may_join(strokes[i], strokes[j], rules) { side.has(i) == side.has(j) }
  }
}

// A chain of strokes leads from one to the other, in which each meets and may join the next.
pub spec fn are_connected(i: Size, j: Size, strokes: [Stroke], rules: JoinTable) -> Bool {
  opaque

  every side: List<Size> {
    if splits_no_join(side, strokes, rules) { side.has(i) == side.has(j) }
  }
}

// A search along strokes that meet and may join. It only goes as far as it's asked to.
pub type Search {
  unexplored: List<Size>,  // These are reached, but what they lead to may still be waiting.
  waiting: Set<Size>,
}

// All that the search has reached among `others` is connected to `source`.
pub spec fn Search.is_sound(
  self,
  source: Size,
  others: [Size],
  strokes: [Stroke],
  rules: JoinTable,
) -> Bool {
  (every id in @unexplored {
    id < strokes.size and are_connected(source, id, strokes, rules)
  })
    and every id in others {
      @waiting.has(id) or are_connected(source, id, strokes, rules)
    }
}

pub spec fn Search.has_reached(self, id: Size) -> Bool { not @waiting.has(id) }

// A chain may only go through `others`, and any strokes that are added later.
pub fn Search.new(source: Size, others: [Size]) -> Search {
  Search { unexplored: [source], waiting: Set.of(others) }
}

// Adds a stroke that's known to be connected.
pub fn Search.add(edit self, id: Size) { @unexplored.push(id) }

// With more than this many waiting, it's quicker to ask the tree than to try each of them.
const few = 64

// The target has to be one of the search's `others`, and the tree has to have all of those.
pub fn Search.reaches(
  edit self,
  target: Size,
  strokes: [Stroke],
  tree: BoxTree,
  rules: JoinTable,
) -> Bool {
  claim if result { @has_reached(target) }
  claim every source: Size, others: List<Size> {
    if (old self).is_sound(source, others, strokes, rules) {
      @is_sound(source, others, strokes, rules)
    }
  }

  while @waiting.has(target) {
    from = @unexplored.pop() else return false
    bounds = Bounds.of(strokes[from].segment)
    candidates = if @waiting.size <= few { @waiting.keys() } else { tree.touching(bounds) }
    for id in candidates {
      invariant every source: Size, others: List<Size> {
        if (old self).is_sound(source, others, strokes, rules) {
          @is_sound(source, others, strokes, rules) and are_connected(source, from, strokes, rules)
        }
      }

      if @waiting.has(id) and joins(strokes[from], strokes[id], rules) {
        proof chain_goes_on(from, id, strokes, rules)
        _ = @waiting.swap_remove(id)
        @unexplored.push(id)
      }
    }
  }

  true
}

// Comparing the bounds is just a quick way to rule most pairs out.
fn joins(a: Stroke, b: Stroke, rules: JoinTable) -> Bool {
  claim if result { meet_and_may_join(a, b, rules) }

  Bounds.of(a.segment).touches(Bounds.of(b.segment))
    and rules.may_join(a.layer, b.layer)
    and a.segment.meets(b.segment)
}

pub proof fn chain_goes_on(i: Size, j: Size, strokes: [Stroke], rules: JoinTable) {
  require i < strokes.size, j < strokes.size, meet_and_may_join(strokes[i], strokes[j], rules)
  claim every source: Size {
    if are_connected(source, i, strokes, rules) { are_connected(source, j, strokes, rules) }
  }
}
