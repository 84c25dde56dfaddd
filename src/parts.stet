// Divides a network into its parts, which are the largest sets of segments that junctions connect.
import graph
import ./list_terms { are_disjoint, is_ascending }
import ./network { Junction }

// No junction has both a segment that's on this side and one that isn't.
pub spec fn splits_no_junction(side: [Size], junctions: [Junction]) -> Bool {
  every junction in junctions, i in junction.segments, j in junction.segments {
    side.has(i) == side.has(j)
  }
}

// However the segments are divided in two without splitting a junction, these two stay together.
// That's the same as saying that junctions connect them.
pub spec fn are_inseparable(i: Size, j: Size, junctions: [Junction]) -> Bool {
  opaque

  every side: List<Size> {
    if splits_no_junction(side, junctions) { side.has(i) == side.has(j) }
  }
}

// Each segment is in just one part, which has all that junctions connect it to and no others.
pub spec fn are_parts(parts: [List<Size>], segment_count: Int, junctions: [Junction]) -> Bool {
  (every segment in 0..segment_count {
    any members in parts { members.has(segment) }
  })
    and are_disjoint(parts)
    and every members in parts {
      members.size > 0
        and is_ascending(members)
        and splits_no_junction(members, junctions)
        and every i in members {
          i < segment_count and are_inseparable(i, members[0], junctions)
        }
    }
}

// Each part's segments are in ascending order. The part with the most comes first, and on a tie
// the one with the lowest segment.
pub fn parts_of(segment_count: Size, junctions: [Junction]) -> List<List<Size>> {
  proved require every junction in junctions, i in junction.segments { i < segment_count }
  claim are_parts(result, segment_count, junctions)

  labels = lowest_connected(segment_count, junctions)

  // Each part is gathered at the position of its lowest segment, and the sort is stable.
  var parts = List.filled(segment_count, List<Size>())
  for segment, lowest in labels {
    invariant every k, members in parts {
      is_ascending(members) and every i in members { i < segment and labels[i] == k }
    }

    invariant every i in 0..segment { parts[labels[i]].has(i) }

    parts[lowest].push(segment)
  }

  prove every members in parts { splits_no_junction(members, junctions) }
  prove every members in parts, i in members { are_inseparable(i, members[0], junctions) }
  parts.retain(members => not members.is_empty())
  parts.sort_by_int(members => -members.size)
  parts
}

// For each segment, the lowest that junctions connect it to.
fn lowest_connected(segment_count: Size, junctions: [Junction]) -> List<Size> {
  proved require every junction in junctions, i in junction.segments { i < segment_count }
  claim result.size == segment_count
  claim every i, lowest in result {
    lowest < segment_count and are_inseparable(i, lowest, junctions)
  }

  claim every junction in junctions, i in junction.segments {
    result[i] == result[junction.segments[0]]
  }

  var sets = graph.UnionFind()
  for done, junction in junctions {
    for segment in junction.segments {
      invariant every i in 0..segment_count {
        0 <= sets.smallest_in_set(i) < segment_count
          and are_inseparable(i, sets.smallest_in_set(i), junctions)
      }

      invariant every each in junctions[..done], i in each.segments {
        sets.smallest_in_set(i) == sets.smallest_in_set(each.segments[0])
      }

      prove are_inseparable(junction.segments[0], segment, junctions)
      _ = sets.union(junction.segments[0], segment)
    }
  }

  sets.labels(segment_count)
}
