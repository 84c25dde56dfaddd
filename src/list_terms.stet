// The terms that claims use for lists of numbers, such as a junction's segments, and for groups of
// them, such as a network's parts.

pub spec fn together(groups: [List<Size>], i: Int, j: Int) -> Bool {
  any group in groups { group.has(i) and group.has(j) }
}

pub spec fn are_disjoint(groups: [List<Size>]) -> Bool {
  every j in 0..groups.size, i in 0..j, at in groups[i] { not groups[j].has(at) }
}

pub spec fn is_ascending(items: [Size]) -> Bool {
  every j in 0..items.size, i in 0..j { items[i] < items[j] }
}
