// Finds which of the strokes near an end are already connected to that end's own.
import ./box_tree { Bounds, BoxTree }
import ./joins { JoinTable }
import ./network { Stroke }

// A search along strokes that meet and may join. It only goes as far as it's asked to.
pub type Search {
  unexplored: List<Size>,  // These are reached, but what they lead to may still be waiting.
  waiting: Set<Size>,
}

// A chain may only go through `others`, and any strokes that are added later.
pub fn Search.new(source: Size, others: [Size]) -> Search {
  Search { unexplored: [source], waiting: Set.of(others) }
}

// Adds a stroke that's known to be connected.
pub fn Search.add(edit self, id: Size) { @unexplored.push(id) }

// With more than this many waiting, it's quicker to ask the tree than to try each of them.
const few = 64

// The target has to be one of the search's `others`, and the tree has to have all of those.
pub fn Search.reaches(
  edit self,
  target: Size,
  strokes: [Stroke],
  tree: BoxTree,
  rules: JoinTable,
) -> Bool {
  while @waiting.has(target) {
    from = strokes[@unexplored.pop() else return false]
    bounds = Bounds.of(from.segment)
    candidates = if @waiting.size <= few { @waiting.keys() } else { tree.touching(bounds) }
    for id in candidates {
      if @waiting.has(id) and joins(from, strokes[id], rules) {
        _ = @waiting.swap_remove(id)
        @unexplored.push(id)
      }
    }
  }

  true
}

// Comparing the bounds is just a quick way to rule most pairs out.
fn joins(a: Stroke, b: Stroke, rules: JoinTable) -> Bool {
  Bounds.of(a.segment).touches(Bounds.of(b.segment))
    and rules.may_join(a.layer, b.layer)
    and a.segment.meets(b.segment)
}
