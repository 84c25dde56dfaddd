// A tree of upright boxes, which finds those that touch an area without looking at them all.
import ./geometry { GridPoint, Segment }

// An upright box, which includes its edges.
pub data Bounds { left: Int, right: Int, bottom: Int, top: Int }

pub fn Bounds.of(segment: Segment) -> Bounds {
  Bounds {
    left: min(segment.start.x, segment.end.x),
    right: max(segment.start.x, segment.end.x),
    bottom: min(segment.start.y, segment.end.y),
    top: max(segment.start.y, segment.end.y),
  }
}

// It stops at the edge of the 64-bit range, since nothing can be drawn past that.
pub fn Bounds.around(center: GridPoint, margin: Int) -> Bounds {
  Bounds {
    left: center.x.saturating_sub(margin),
    right: center.x.saturating_add(margin),
    bottom: center.y.saturating_sub(margin),
    top: center.y.saturating_add(margin),
  }
}

pub fn Bounds.touches(self, other: Bounds) -> Bool {
  @left <= other.right and other.left <= @right and @bottom <= other.top and other.bottom <= @top
}

fn Bounds.union(self, other: Bounds) -> Bounds {
  Bounds {
    left: min(@left, other.left),
    right: max(@right, other.right),
    bottom: min(@bottom, other.bottom),
    top: max(@top, other.top),
  }
}

type Edge = left | right | bottom | top

fn Bounds.at(self, edge: Edge) -> Int {
  match edge {
    :left => @left
    :right => @right
    :bottom => @bottom
    :top => @top
  }
}

data Entry { id: Size, bounds: Bounds }

// A fork's bounds cover all that's below it. Entries go in `low` if that edge is before `middle`.
pub type BoxTree =
  | leaf(entries: List<Entry>)
  | fork(bounds: Bounds, edge: Edge, middle: Int, low: BoxTree, high: BoxTree)

const leaf_size = 8

// Each segment's id is its position.
pub fn BoxTree.of(segments: [Segment]) -> BoxTree {
  divide(List.filled_by(segments.size, id => Entry { id, bounds: Bounds.of(segments[id]) }))
}

fn divide(take entries: List<Entry>) -> BoxTree {
  if entries.size <= leaf_size { return :leaf(entries) }

  var bounds = entries[0].bounds
  for entry in entries { bounds = bounds.union(entry.bounds) }

  // Dividing by an edge, and not by the center, keeps long segments apart from short ones.
  edge = Edge.all.max_by(each => spread(entries, each)) else panic("there are four edges")
  entries.sort_by_int(entry => entry.bounds.at(edge))
  high = entries.split_off(entries.size / 2)
  middle = high[0].bounds.at(edge)
  :fork(bounds, edge, middle, divide(entries), divide(high))
}

fn spread(entries: [Entry], edge: Edge) -> i128 {
  var lowest = Int.max_value(), highest = Int.min_value()
  for entry in entries {
    lowest = min(lowest, entry.bounds.at(edge))
    highest = max(highest, entry.bounds.at(edge))
  }

  i128(highest) - lowest
}

// Leaves aren't divided again, so this suits entries that are spread much as the first ones were.
pub fn BoxTree.add(edit self, id: Size, added: Bounds) {
  match edit self {
    :leaf(entries) => entries.push(Entry { id, bounds: added })
    :fork(bounds, edge, middle, low, high) => {
      bounds = bounds.union(added)
      if added.at(edge) < middle { low.add(id, added) } else { high.add(id, added) }
    }
  }
}

// Returns the entries' ids, in no particular order.
pub fn BoxTree.touching(self, area: Bounds) -> List<Size> {
  var found = List<Size>()
  @collect(area, edit found)
  found
}

fn BoxTree.collect(self, area: Bounds, edit found: List<Size>) {
  match self {
    :leaf(entries) => for entry in entries {
      if entry.bounds.touches(area) { found.push(entry.id) }
    }
    :fork(bounds, _, _, low, high) => if bounds.touches(area) {
      low.collect(area, edit found)
      high.collect(area, edit found)
    }
  }
}
