// The terms and the lemma which say that a search only finds what's connected to its source.
part of nearby

spec fn KnownJoins.has(self, i: Size, j: Size) -> Bool {
  @partners.get(i) is some(partners) and partners.has(j)
}

pub spec fn KnownJoins.is_sound(self, strokes: [Stroke], rules: JoinTable) -> Bool {
  every i: Size, j: Size {
    if @has(i, j) {
      i < strokes.size and j < strokes.size and meet_and_may_join(strokes[i], strokes[j], rules)
    }
  }
}

spec fn Search.leads_to(self, id: Size, strokes: [Stroke], rules: JoinTable) -> Bool {
  id < strokes.size and are_connected(@source, id, strokes, rules)
}

// The known joins are real, and all that the search has found is connected to its source.
pub spec fn Search.is_sound(self, known: KnownJoins, strokes: [Stroke], rules: JoinTable) -> Bool {
  known.is_sound(strokes, rules)
    and (every id in @unexplored { @leads_to(id, strokes, rules) })
    and every id in @others {
      @waiting.has(id) or are_connected(@source, id, strokes, rules)
    }
}

proof fn chain_goes_on(i: Size, j: Size, strokes: [Stroke], rules: JoinTable) {
  require i < strokes.size, j < strokes.size, meet_and_may_join(strokes[i], strokes[j], rules)
  claim every source: Size {
    if are_connected(source, i, strokes, rules) { are_connected(source, j, strokes, rules) }
  }
}
