// The table of which layers may join, and what it says about segments that meet.
import ./list_terms { are_disjoint, is_ascending, together }

part proofs/joins

// A pair of layers may join only if the table lists it, even if they're the same layer.
pub type JoinTable { partners: Map<Text, Set<Text>> = Map() }

pub fn JoinTable.new() -> JoinTable {
  claim every a: Text, b: Text { not result.may_join(a, b) }

  JoinTable {}
}

pub fn JoinTable.allow(edit self, first: Str, second: Str) {
  // That pair may now join, either way around, and nothing else has changed.
  claim every a: Text, b: Text {
    @may_join(a, b)
      == ((old self).may_join(a, b) or (a == first and b == second) or (a == second and b == first))
  }

  _ = @partners.get_or_insert(first, Set()).add(second)
}

pub fn JoinTable.may_join(self, a: Str, b: Str) -> Bool { @lists(a, b) or @lists(b, a) }

fn JoinTable.lists(self, first: Str, second: Str) -> Bool {
  @partners.get(first) is some(partners) and partners.has(second)
}

// Two different segments are on layers `a` and `b`, and those may not join.
pub spec fn JoinTable.is_conflict(self, layers: [Text], a: Str, b: Str) -> Bool {
  not @may_join(a, b)
    and layers.has(a)
    and layers.has(b)
    and (a != b or layers.count(layer => layer == a) >= 2)
}

// Takes the layer of each segment in a meeting, and returns the pairs of them that may not join,
// once each and in order. It pairs up layers and not segments, as thousands may share a point.
pub fn JoinTable.conflicts(self, layers: [Text]) -> List<(Text, Text)> {
  // None goes unreported, and there are no false alarms.
  claim every a in layers, b in layers {
    if a <= b and @is_conflict(layers, a, b) { result.has((a, b)) }
  }

  claim every pair in result { @is_conflict(layers, pair.0, pair.1) }

  names = distinct(layers)
  var pairs = List<(Text, Text)>()
  for i, a in names {
    for j, b in names {
      invariant every pair in pairs { @is_conflict(layers, pair.0, pair.1) }
      invariant every done in names[..i], other in names {
        if done <= other and @is_conflict(layers, done, other) { pairs.has((done, other)) }
      }

      invariant every done in names[..j] {
        if a <= done and @is_conflict(layers, a, done) { pairs.has((a, done)) }
      }

      if a > b or @may_join(a, b) { continue }
      if a != b or layers.count(layer => layer == a) >= 2 { pairs.push((a, b)) }
    }
  }

  pairs
}

// Takes the layer of each segment at a point, and returns the groups that join there, as positions
// in `layers`.
pub fn JoinTable.groups(self, layers: [Text]) -> List<List<Size>> {
  // A segment is only ever grouped if it may join another in its group.
  claim every group in result { @all_have_partners(layers, group) }

  // Any two that may join are together.
  claim every i, a in layers {
    every j, b in layers {
      if i != j and @may_join(a, b) { together(result, i, j) }
    }
  }

  // No segment is in two groups, or twice in one.
  claim are_disjoint(result)
  claim every group in result { is_ascending(group) }

  // Unrelated layers aren't merged.
  claim every group in result { @is_one_piece(layers, group) }

  var waiting = distinct(layers), groups = List<List<Size>>()
  while not waiting.is_empty() {
    invariant every i, a in layers {
      every j, b in layers {
        if i != j and @may_join(a, b) {
          (waiting.has(a) and waiting.has(b)) or together(groups, i, j)
        }
      }
    }

    invariant every group in groups, at in group {
      at < layers.size and not waiting.has(layers[at])
    }

    invariant are_disjoint(groups)

    spec was_waiting = waiting
    first = copy waiting[0]
    family = @take_family(first, edit waiting)
    members = positions_of(family, layers)
    is_joined = family.size > 1 or (members.size > 1 and @may_join(first, first))
    proof family_joins(self, layers, family, members, is_joined)
    proof partners_stay_together(self, layers, was_waiting, waiting, family, members, is_joined)
    proof family_is_one_piece(self, layers, family, members)
    if is_joined { groups.push(members) }
  }

  groups
}

// However the group's layers are divided in two, a layer on one side may join one on the other.
// That's the same as saying that a chain of allowed joins links them all.
pub spec fn JoinTable.is_one_piece(self, layers: [Text], group: [Size]) -> Bool {
  (every at in group { at < layers.size }) and every side: Set<Text> {
    if any i in group, j in group { divides(side, layers[i], layers[j]) } {
      any i in group, j in group {
        divides(side, layers[i], layers[j]) and @may_join(layers[i], layers[j])
      }
    }
  }
}

pub spec fn divides(side: Set<Text>, a: Str, b: Str) -> Bool { side.has(a) != side.has(b) }

pub spec fn JoinTable.all_have_partners(self, layers: [Text], group: [Size]) -> Bool {
  (every at in group { at < layers.size }) and every at in group {
    any other in group { other != at and @may_join(layers[at], layers[other]) }
  }
}

// Removes from `waiting`, and returns, `first` and the layers that a chain of allowed joins leads
// to.
fn JoinTable.take_family(self, first: Str, edit waiting: List<Text>) -> List<Text> {
  claim result.size > 0 and result[0] == first
  claim every layer in result { layer == first or (old waiting).has(layer) }
  claim every layer in waiting { (old waiting).has(layer) and not result.has(layer) }
  claim every layer in old waiting { waiting.has(layer) or result.has(layer) }
  claim every a in result, b in waiting { not @may_join(a, b) }
  claim result.size == 1 or @all_linked(result)
  claim @each_joins_earlier(result)

  var family: List<Text> = [first], done = 0
  waiting.retain(other => other != first)
  while done < family.size {
    invariant every layer in waiting { (old waiting).has(layer) and not family.has(layer) }

    // A layer that's done has no partner left waiting.
    invariant every at in 0..done, b in waiting { not @may_join(family[at], b) }

    layer = family[done]
    family.append(waiting.filter(other => @may_join(layer, other)))
    waiting.retain(other => not @may_join(layer, other))
    done += 1
  }

  family
}

spec fn JoinTable.all_linked(self, family: [Text]) -> Bool {
  every a in family {
    any b in family { a != b and @may_join(a, b) }
  }
}

spec fn JoinTable.each_joins_earlier(self, family: [Text]) -> Bool {
  every j in 1..family.size {
    any i in 0..j { @may_join(family[i], family[j]) }
  }
}

fn positions_of(family: [Text], layers: [Text]) -> List<Size> {
  claim every at in result { at < layers.size and family.has(layers[at]) }
  claim every at, layer in layers {
    if family.has(layer) { result.has(at) }
  }

  claim is_ascending(result)

  var positions = List<Size>()
  for at, layer in layers {
    if family.has(layer) { positions.push(at) }
  }

  positions
}

fn distinct(layers: [Text]) -> List<Text> {
  claim every layer in layers { result.has(layer) }
  claim every layer in result { layers.has(layer) }

  var names = layers.sorted()
  names.dedup()
  names
}
