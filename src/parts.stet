// Divides a network into its parts, which are the largest sets of segments that junctions connect.
import graph
import ./network { Junction }

// Each part's segments are in ascending order. The part with the most comes first, and on a tie
// the one with the lowest segment.
pub fn parts_of(segment_count: Size, junctions: [Junction]) -> List<List<Size>> {
  var sets = graph.UnionFind()
  for junction in junctions {
    for segment in junction.segments { _ = sets.union(junction.segments[0], segment) }
  }

  // Each part is gathered at the position of its lowest segment, and the sort is stable.
  var parts = List.filled(segment_count, List<Size>())
  for segment, lowest in sets.labels(segment_count) { parts[lowest].push(segment) }
  parts.retain(members => not members.is_empty())
  parts.sort_by_int(members => -members.size)
  parts
}
