// Finds which of the strokes near an end are already connected to that end's own.
import ./box_tree { Bounds }
import ./geometry { share_a_point }
import ./joins { JoinTable }
import ./network { Stroke }

part proofs/nearby

pub spec fn meet_and_may_join(a: Stroke, b: Stroke, rules: JoinTable) -> Bool {
  rules.may_join(a.layer, b.layer) and share_a_point(a.segment, b.segment)
}

// No stroke that's on this side meets and may join one that isn't.
pub spec fn splits_no_join(side: [Size], strokes: [Stroke], rules: JoinTable) -> Bool {
  every i in 0..strokes.size, j in 0..strokes.size {
    if meet_and_may_join(strokes[i], strokes[j], rules) { side.has(i) == side.has(j) }
  }
}

// A chain of strokes leads from one to the other, in which each meets and may join the next.
pub spec fn are_connected(i: Size, j: Size, strokes: [Stroke], rules: JoinTable) -> Bool {
  opaque

  every side: List<Size> {
    if splits_no_join(side, strokes, rules) { side.has(i) == side.has(j) }
  }
}

// The pairs of strokes that searches have found to meet and join. Each search follows these first,
// so it only compares strokes to find what they don't lead to. It adds just the pairs that it
// needed, so a thousand strokes through one point make about a thousand, and not half a million.
pub type KnownJoins { partners: Map<Size, Set<Size>> = Map() }

pub fn KnownJoins.new() -> KnownJoins { KnownJoins {} }

fn KnownJoins.add(edit self, i: Size, j: Size) {
  claim every a: Size, b: Size {
    @has(a, b) == ((old self).has(a, b) or (a == i and b == j) or (a == j and b == i))
  }

  _ = @partners.get_or_insert(i, Set()).add(j)
  _ = @partners.get_or_insert(j, Set()).add(i)
}

// A search from one stroke, along strokes that meet and may join. It only explores as far as it's
// asked to. No known join leads from a stroke that it has found to one that's waiting.
pub type Search {
  pub readonly source: ProofOnly<Size>,
  pub readonly others: ProofOnly<List<Size>>,
  waiting: Set<Size>,           // These are the others that it hasn't found yet.
  cut_off: Set<Size> = Set(),   // These are waiting, and no chain leads to them.
  unexplored: List<Size> = [],  // These are found, but what they lead to may still be waiting.
}

// A chain may only go through `others`, and any strokes that are added later.
pub fn Search.new(
  source: Size,
  others: [Size],
  known: KnownJoins,
  strokes: [Stroke],
  rules: JoinTable,
) -> Search {
  proved require known.is_sound(strokes, rules), source < strokes.size
  claim result.source == source, result.others == others, result.is_sound(known, strokes, rules)

  var search = Search {
    source: proof_only(source),
    others: proof_only(others),
    waiting: Set.of(others),
  }

  search.mark_found(source, known, strokes, rules)
  search
}

pub fn Search.has_found(self, id: Size) -> Bool { not @waiting.has(id) }

// Adds a new stroke, such as a bridge, that's known to be connected to the source.
pub fn Search.add_connected(edit self, id: Size) {
  @unexplored.push(id)

  // A chain through the new stroke may lead to those that none led to before.
  @cut_off = Set()
}

// Explores until it has found the target, or has shown that no chain leads there. The target has
// to be one of the search's `others`.
//
// This takes turns with a search back from the target, and the first to run out shows that there's
// no chain. So a large side isn't explored to find that a small one is cut off from it.
pub fn Search.look_for(
  edit self,
  target: Size,
  edit known: KnownJoins,
  strokes: [Stroke],
  rules: JoinTable,
) {
  proved require @is_sound(known, strokes, rules), target < strokes.size
  claim @is_sound(known, strokes, rules)

  if @has_found(target) or @has_ruled_out(target) { return }

  var back = Search(target, @waiting.keys(), known, strokes, rules)
  while not @has_found(target) {
    invariant @is_sound(known, strokes, rules), back.is_sound(known, strokes, rules)

    far = back.take_unexplored() else {
      @cut_off.add_all(back.found_among(@waiting))
      return
    }

    // The two sides can only meet at an unexplored stroke, as the rest join none that's waiting.
    if @unexplored.last_where(id => are_joined(strokes[id], strokes[far], rules)) is some(near) {
      @follow_new_join(near, far, edit known, strokes, rules)
    } else {
      near = @take_unexplored() else return
      back.explore(far, edit known, strokes, rules)
      @explore(near, edit known, strokes, rules)
    }
  }
}

fn Search.has_ruled_out(self, id: Size) -> Bool { @unexplored.is_empty() or @cut_off.has(id) }

fn Search.found_among(self, ids: Set<Size>) -> Set<Size> { ids.difference(@waiting) }

fn Search.take_unexplored(edit self) -> Size? { @unexplored.pop() }

// Finds each waiting stroke that `from` joins.
fn Search.explore(
  edit self,
  from: Size,
  edit known: KnownJoins,
  strokes: [Stroke],
  rules: JoinTable,
) {
  proved require @is_sound(known, strokes, rules), @leads_to(from, strokes, rules)
  claim @is_sound(known, strokes, rules)

  for id in @waiting.keys() {
    if are_joined(strokes[from], strokes[id], rules) and not @has_found(id) {
      @follow_new_join(from, id, edit known, strokes, rules)
    }
  }
}

// Goes from a stroke that's found to a waiting one, and keeps their join for later searches.
fn Search.follow_new_join(
  edit self,
  from: Size,
  to: Size,
  edit known: KnownJoins,
  strokes: [Stroke],
  rules: JoinTable,
) {
  proved require @is_sound(known, strokes, rules), @leads_to(from, strokes, rules)
  proved require to < strokes.size, meet_and_may_join(strokes[from], strokes[to], rules)
  claim @is_sound(known, strokes, rules)

  known.add(from, to)
  @mark_found(to, known, strokes, rules)
}

// Marks a stroke as found, along with all that known joins lead to from there.
fn Search.mark_found(
  edit self,
  first: Size,
  known: KnownJoins,
  strokes: [Stroke],
  rules: JoinTable,
) {
  proved require @is_sound(known, strokes, rules), @leads_to(first, strokes, rules)
  claim @is_sound(known, strokes, rules)

  var next = @unexplored.size
  _ = @waiting.swap_remove(first)
  @unexplored.push(first)
  while next < @unexplored.size {
    invariant @is_sound(known, strokes, rules)

    from = @unexplored[next]
    next += 1
    partners = known.partners.get(from) else continue
    for id in partners.intersection(@waiting) {
      prove known.has(from, id)
      proof chain_goes_on(from, id, strokes, rules)
      _ = @waiting.swap_remove(id)
      @unexplored.push(id)
    }
  }
}

// Comparing the bounds is just a quick way to rule most pairs out.
fn are_joined(a: Stroke, b: Stroke, rules: JoinTable) -> Bool {
  claim if result { meet_and_may_join(a, b, rules) }

  Bounds.of(a.segment).touches(Bounds.of(b.segment))
    and rules.may_join(a.layer, b.layer)
    and a.segment.meets(b.segment)
}
