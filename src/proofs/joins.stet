// Lemmas for the claims on `JoinTable.groups`.
part of joins

// The segments on a family's layers either all have a partner among them, or none of them has.
proof fn family_joins(
  joins: JoinTable,
  layers: [Text],
  family: [Text],
  members: [Size],
  is_joined: Bool,
) {
  require family.size == 1 or joins.all_linked(family), family.size > 0
  require every layer in family { layers.has(layer) }
  require every at in members { at < layers.size and family.has(layers[at]) }
  require every at, layer in layers {
    if family.has(layer) { members.has(at) }
  }

  require every i in 1..members.size { members[i - 1] < members[i] }
  require is_joined
    == (family.size > 1 or (members.size > 1 and joins.may_join(family[0], family[0])))
  claim if is_joined { joins.all_have_partners(layers, members) }
  claim every i in members, j in members {
    if i != j and joins.may_join(layers[i], layers[j]) { is_joined }
  }

  if family.size > 1 {
    prove every at in members {
      any other in members { other != at and joins.may_join(layers[at], layers[other]) }
    }
  }
}

// Two waiting segments that may join either go on waiting, or are both in the new group.
proof fn partners_stay_together(
  joins: JoinTable,
  layers: [Text],
  was_waiting: [Text],
  waiting: [Text],
  family: [Text],
  members: [Size],
  is_joined: Bool,
) {
  require every layer in was_waiting { waiting.has(layer) or family.has(layer) }
  require every a in family, b in waiting { not joins.may_join(a, b) }
  require every at in members { at < layers.size }
  require every at, layer in layers {
    if family.has(layer) { members.has(at) }
  }

  require every i in members, j in members {
    if i != j and joins.may_join(layers[i], layers[j]) { is_joined }
  }

  claim every i in 0..layers.size, j in 0..layers.size {
    if i != j
        and joins.may_join(layers[i], layers[j])
        and was_waiting.has(layers[i])
        and was_waiting.has(layers[j]) {
      (waiting.has(layers[i]) and waiting.has(layers[j]))
        or (is_joined and members.has(i) and members.has(j))
    }
  }
}

// Each layer of a family joins an earlier one, so no line can be drawn between its segments.
proof fn family_is_one_piece(joins: JoinTable, layers: [Text], family: [Text], members: [Size]) {
  require joins.each_joins_earlier(family)
  require every layer in family { layers.has(layer) }
  require every at in members { at < layers.size and family.has(layers[at]) }
  require every at, layer in layers {
    if family.has(layer) { members.has(at) }
  }

  claim joins.is_one_piece(layers, members)

  prove every side: Set<Text> {
    if any i in members, j in members { divides(side, layers[i], layers[j]) } {
      any i in members, j in members {
        divides(side, layers[i], layers[j]) and joins.may_join(layers[i], layers[j])
      }
    }
  } by {
    family_stays_on_one_side(joins, family, side, family.size)
  }
}

proof fn family_stays_on_one_side(joins: JoinTable, family: [Text], side: Set<Text>, count: Int) {
  require joins.each_joins_earlier(family), 0 <= count <= family.size
  decreases count
  claim (any a in family, b in family { divides(side, a, b) and joins.may_join(a, b) })
    or every i in 0..count { not divides(side, family[0], family[i]) }

  if count > 0 { family_stays_on_one_side(joins, family, side, count - 1) }
}

// Whether a group is one piece depends only on which layers it has.
pub proof fn one_piece_by_layers(
  joins: JoinTable,
  layers: [Text],
  group: [Size],
  other_layers: [Text],
  other: [Size],
) {
  require joins.is_one_piece(layers, group), every j in other { j < other_layers.size }
  require every i in group {
    any j in other { layers[i] == other_layers[j] }
  }

  require every j in other {
    any i in group { layers[i] == other_layers[j] }
  }

  claim joins.is_one_piece(other_layers, other)
}
