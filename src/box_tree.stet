// A tree of upright boxes, which finds those that touch an area without looking at them all.
import ./geometry { GridPoint, Segment }

// An upright box, which includes its edges.
pub data Bounds { left: Int, right: Int, bottom: Int, top: Int }

pub fn Bounds.of(segment: Segment) -> Bounds {
  Bounds {
    left: min(segment.start.x, segment.end.x),
    right: max(segment.start.x, segment.end.x),
    bottom: min(segment.start.y, segment.end.y),
    top: max(segment.start.y, segment.end.y),
  }
}

// It stops at the edge of the 64-bit range, since nothing can be drawn past that.
pub fn Bounds.around(center: GridPoint, margin: Int) -> Bounds {
  Bounds {
    left: center.x.saturating_sub(margin),
    right: center.x.saturating_add(margin),
    bottom: center.y.saturating_sub(margin),
    top: center.y.saturating_add(margin),
  }
}

pub fn Bounds.touches(self, other: Bounds) -> Bool {
  @left <= other.right and other.left <= @right and @bottom <= other.top and other.bottom <= @top
}

fn Bounds.union(self, other: Bounds) -> Bounds {
  Bounds {
    left: min(@left, other.left),
    right: max(@right, other.right),
    bottom: min(@bottom, other.bottom),
    top: max(@top, other.top),
  }
}

type Edge = left | right | bottom | top

fn Bounds.at(self, edge: Edge) -> Int {
  match edge {
    :left => @left
    :right => @right
    :bottom => @bottom
    :top => @top
  }
}

data Entry { id: Size, bounds: Bounds }

// A fork's bounds cover all that's below it. Entries go in `low` if that edge is before `middle`.
pub type BoxTree =
  | leaf(entries: List<Entry>)
  | fork(bounds: Bounds, edge: Edge, middle: Int, low: BoxTree, high: BoxTree)

spec fn BoxTree.has(self, entry: Entry) -> Bool {
  match self {
    :leaf(entries) => entries.has(entry)
    :fork(_, _, _, low, high) => low.has(entry) or high.has(entry)
  }
}

spec fn Bounds.covers(self, other: Bounds) -> Bool {
  @left <= other.left and other.right <= @right and @bottom <= other.bottom and other.top <= @top
}

spec fn BoxTree.is_valid(self) -> Bool {
  :fork(bounds, _, _, low, high) = self else return true
  low.is_valid() and high.is_valid() and every entry: Entry {
    if low.has(entry) or high.has(entry) { bounds.covers(entry.bounds) }
  }
}

// The tree has the bounds of each of these segments, by its position, and nothing else.
pub spec fn BoxTree.is_of(self, segments: [Segment]) -> Bool {
  opaque

  @is_valid()
    and (every id in 0..segments.size {
      any entry: Entry { @has(entry) and entry.id == id }
    })
    and every entry: Entry {
      if @has(entry) {
        entry.id < segments.size and entry.bounds == Bounds.of(segments[entry.id])
      }
    }
}

const leaf_size = 8

// Each segment's id is its position.
pub fn BoxTree.of(segments: [Segment]) -> BoxTree {
  claim result.is_of(segments)

  entries = List.filled_by(segments.size, id => Entry { id, bounds: Bounds.of(segments[id]) })
  divide(entries)
}

fn divide(take entries: List<Entry>) -> BoxTree {
  claim result.is_valid()
  claim every entry: Entry { result.has(entry) == (old entries).has(entry) }

  if entries.size <= leaf_size { return :leaf(entries) }

  var bounds = entries[0].bounds
  for at, entry in entries {
    invariant every done in entries[..at] { bounds.covers(done.bounds) }

    bounds = bounds.union(entry.bounds)
  }

  // Dividing by an edge, and not by the center, keeps long segments apart from short ones.
  edge = Edge.all.max_by(each => spread(entries, each)) else panic("there are four edges")
  entries.sort_by_int(entry => entry.bounds.at(edge))
  high = entries.split_off(entries.size / 2)
  middle = high[0].bounds.at(edge)
  :fork(bounds, edge, middle, divide(entries), divide(high))
}

fn spread(entries: [Entry], edge: Edge) -> i128 {
  var lowest = Int.max_value(), highest = Int.min_value()
  for entry in entries {
    lowest = min(lowest, entry.bounds.at(edge))
    highest = max(highest, entry.bounds.at(edge))
  }

  i128(highest) - lowest
}

// Leaves aren't divided again, so this suits entries that are spread much as the first ones were.
pub fn BoxTree.add(edit self, id: Size, added: Bounds) {
  claim every segments: List<Segment>, segment: Segment {
    if (old self).is_of(segments) and id == segments.size and added == Bounds.of(segment) {
      @is_of(segments + [segment])
    }
  }

  claim if (old self).is_valid() { @is_valid() }
  claim every entry: Entry {
    @has(entry) == ((old self).has(entry) or entry == Entry { id, bounds: added })
  }

  match edit self {
    :leaf(entries) => entries.push(Entry { id, bounds: added })
    :fork(bounds, edge, middle, low, high) => {
      bounds = bounds.union(added)
      if added.at(edge) < middle { low.add(id, added) } else { high.add(id, added) }
    }
  }
}

pub spec fn are_touching(ids: [Size], segments: [Segment], area: Bounds) -> Bool {
  (every id in ids { id < segments.size })
    and every id in 0..segments.size { ids.has(id) == Bounds.of(segments[id]).touches(area) }
}

// Returns the entries' ids, in no particular order.
pub fn BoxTree.touching(self, area: Bounds) -> List<Size> {
  claim every segments: List<Segment> {
    if @is_of(segments) { are_touching(result, segments, area) }
  }

  var found = List<Size>()
  @collect(area, edit found)
  found
}

fn BoxTree.collect(self, area: Bounds, edit found: List<Size>) {
  claim every id in old found { found.has(id) }
  claim if @is_valid() {
    every entry: Entry {
      if @has(entry) and entry.bounds.touches(area) { found.has(entry.id) }
    }
  }

  claim every id in found {
    (old found).has(id) or any entry: Entry {
      @has(entry) and entry.id == id and entry.bounds.touches(area)
    }
  }

  match self {
    :leaf(entries) => for entry in entries {
      if entry.bounds.touches(area) { found.push(entry.id) }
    }
    :fork(bounds, _, _, low, high) => if bounds.touches(area) {
      low.collect(area, edit found)
      high.collect(area, edit found)
    }
  }
}
