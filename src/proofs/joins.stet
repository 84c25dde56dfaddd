// Lemmas for the claims on `JoinTable.groups`.
part of joins

// The segments on a family's layers either all have a partner among them, or none of them has.
proof fn family_joins(
  joins: JoinTable,
  layers: [Text],
  family: [Text],
  members: [Size],
  is_joined: Bool,
) {
  require family.size == 1 or joins.all_linked(family), family.size > 0
  require every layer in family { layers.has(layer) }
  require every at in members { at < layers.size and family.has(layers[at]) }
  require every at, layer in layers {
    if family.has(layer) { members.has(at) }
  }

  require every i in 1..members.size { members[i - 1] < members[i] }
  require is_joined
    == (family.size > 1 or (members.size > 1 and joins.may_join(family[0], family[0])))
  claim if is_joined { joins.all_have_partners(layers, members) }
  claim every i in members, j in members {
    if i != j and joins.may_join(layers[i], layers[j]) { is_joined }
  }

  if family.size > 1 {
    prove every at in members {
      any other in members { other != at and joins.may_join(layers[at], layers[other]) }
    }
  }
}

// Two waiting segments that may join either go on waiting, or are both in the new group.
proof fn partners_stay_together(
  joins: JoinTable,
  layers: [Text],
  was_waiting: [Text],
  waiting: [Text],
  family: [Text],
  members: [Size],
  is_joined: Bool,
) {
  require every layer in was_waiting { waiting.has(layer) or family.has(layer) }
  require every a in family, b in waiting { not joins.may_join(a, b) }
  require every at in members { at < layers.size }
  require every at, layer in layers {
    if family.has(layer) { members.has(at) }
  }

  require every i in members, j in members {
    if i != j and joins.may_join(layers[i], layers[j]) { is_joined }
  }

  claim every i in 0..layers.size, j in 0..layers.size {
    if i != j
        and joins.may_join(layers[i], layers[j])
        and was_waiting.has(layers[i])
        and was_waiting.has(layers[j]) {
      (waiting.has(layers[i]) and waiting.has(layers[j]))
        or (is_joined and members.has(i) and members.has(j))
    }
  }
}
