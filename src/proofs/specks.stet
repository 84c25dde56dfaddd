// Claims that dropping the specks takes nothing away from the real drawing.
part of specks

// A dropped segment touches nothing that it may join. `strokes` is the drawing with any bridges.
pub proof fn no_join_is_lost(
  drawing: [Stroke],
  strokes: [Stroke],
  rules: JoinTable,
  limit: Length,
) {
  require drawing.size <= strokes.size

  claim if network.build(strokes, rules) returns built
      and sift(drawing, built, limit) returns sifted {
    every i in 0..strokes.size, j in 0..strokes.size {
      if i != j and nearby.meet_and_may_join(strokes[i], strokes[j], rules) { sifted.kept.has(i) }
    }
  }

  if network.build(strokes, rules) returns built {
    bridges.joins_have_junctions(built.junctions, strokes, rules)
  }
}

// The parts that are left have just the kept segments, and no two segments are separated.
pub proof fn only_specks_leave_the_parts(
  drawing: [Stroke],
  rules: JoinTable,
  reach: bridges.Reach,
  limit: Length?,
) {
  claim if bridges.build(drawing, rules, reach) returns bridged
      and sift(drawing, bridged.network, limit) returns sifted
      and sifted.parts_left(bridged.parts) returns left {
    (every id: Size { left.any(members => members.has(id)) == sifted.kept.has(id) })
      and every i: Size, j: Size {
        if i != j { together(left, i, j) == together(bridged.parts, i, j) }
      }
  }

  if bridges.build(drawing, rules, reach) returns bridged
      and sift(drawing, bridged.network, limit) returns sifted {
    prove every members in bridged.parts, i in members, j in members {
      if sifted.drops(i) { i == j }
    } by {
      speck_is_alone(i, j, members[0], bridged.network.junctions)
    }
  }
}

proof fn speck_is_alone(i: Size, j: Size, first: Size, junctions: [Junction]) {
  require parts.are_inseparable(i, first, junctions), parts.are_inseparable(j, first, junctions)
  claim i == j or any junction in junctions { junction.segments.has(i) }

  if not junctions.any(junction => junction.segments.has(i)) {
    prove parts.splits_no_junction([i], junctions)
  }
}
