// A lemma for the claims on `JoinTable.groups`.
part of joins

// The segments on a family's layers either all have a partner among them, or none of them has.
proof fn family_joins(
  joins: JoinTable,
  layers: [Text],
  family: [Text],
  members: [Size],
  is_joined: Bool,
) {
  require family.size == 1 or joins.all_linked(family), family.size > 0
  require every layer in family { layers.has(layer) }
  require every at in members { at < layers.size and family.has(layers[at]) }
  require every at, layer in layers {
    if family.has(layer) { members.has(at) }
  }

  require every i in 1..members.size { members[i - 1] < members[i] }
  require is_joined
    == (family.size > 1 or (members.size > 1 and joins.may_join(family[0], family[0])))
  claim if is_joined { joins.all_have_partners(layers, members) }
  claim every i in members, j in members {
    if i != j and joins.may_join(layers[i], layers[j]) { is_joined }
  }

  if family.size == 1 {
    prove every at in members { layers[at] == family[0] }
    if members.size > 1 { prove members[0] != members[1] }
  } else {
    prove every at in members {
      any other in members { other != at and joins.may_join(layers[at], layers[other]) }
    } by {
      partner = family.find_where(b => layers[at] != b and joins.may_join(layers[at], b)) else 0
      other = layers.find(family[partner]) else 0
      prove members.has(other) and other != at and joins.may_join(layers[at], layers[other])
    }
  }
}
