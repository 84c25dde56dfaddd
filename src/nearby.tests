import random
import ./helpers { segment, table_of }

// Each of these meets only the ones that it's listed next to.
fn zigzag(layers: [Text]) -> List<Stroke> {
  List.filled_by(layers.size, i => Stroke {
    segment: segment(i, i % 2, i + 1, (i + 1) % 2),
    layer: layers[i],
  })
}

fn try_to_find(
  edit search: Search,
  target: Size,
  edit known: KnownJoins,
  strokes: [Stroke],
  rules: JoinTable,
) -> Bool {
  search.look_for(target, edit known, strokes, rules)
  search.has_found(target)
}

test "a chain only goes through layers that may join" {
  rules = table_of([("road", "road"), ("road", "path")])
  strokes = zigzag(["path", "road", "path", "path", "road"])
  var known = KnownJoins()
  var search = Search(0, [4, 3, 2, 1], known, strokes, rules)
  expect try_to_find(edit search, 2, edit known, strokes, rules)
  expect not try_to_find(edit search, each(3, 4), edit known, strokes, rules)
  expect try_to_find(edit search, 1, edit known, strokes, rules)
}

test "a chain only goes through the strokes that are nearby, or added" {
  rules = table_of([("road", "road")])
  strokes = zigzag(["road", "road", "road", "road"])
  var known = KnownJoins()
  var search = Search(0, [2, 3], known, strokes, rules)
  expect not try_to_find(edit search, 3, edit known, strokes, rules)
  search.add_connected(1)
  expect try_to_find(edit search, 3, edit known, strokes, rules)
}

test "a search among many stops at the one that isn't nearby" {
  rules = table_of([("road", "road")])
  strokes = zigzag(List.filled(256, "road"))
  others = List.filled_by(strokes.size, id => Size(id)).filter(id => id != 0 and id != 64)
  var known = KnownJoins()
  var search = Search(0, others, known, strokes, rules)
  expect try_to_find(edit search, 63, edit known, strokes, rules)
  expect not try_to_find(edit search, 65, edit known, strokes, rules)
  search.add_connected(64)
  expect try_to_find(edit search, 255, edit known, strokes, rules)
}

test "a later search starts with the joins that are known, but only among those nearby" {
  rules = table_of([("road", "road")])
  strokes = zigzag(["road", "road", "road", "road"])
  var known = KnownJoins()
  var search = Search(0, [1, 2, 3], known, strokes, rules)
  expect try_to_find(edit search, 3, edit known, strokes, rules)
  expect Search(3, [0, 1, 2], known, strokes, rules).has_found(0)
  expect not Search(3, [0, 2], known, strokes, rules).has_found(0)
}

test "a stroke that was cut off can be reached through one that's added" {
  rules = table_of([("road", "road")])
  strokes = zigzag(List.filled(8, "road"))
  var known = KnownJoins()
  var search = Search(0, [1, 2, 3, 4, 6, 7], known, strokes, rules)
  expect not try_to_find(edit search, 6, edit known, strokes, rules)
  search.add_connected(5)
  expect try_to_find(edit search, 7, edit known, strokes, rules)
}

fn are_neighbors(a: Stroke, b: Stroke, rules: JoinTable) -> Bool {
  rules.may_join(a.layer, b.layer) and a.segment.meets(b.segment)
}

// A slow model of a search.
fn chained_to(source: Size, others: [Size], strokes: [Stroke], rules: JoinTable) -> List<Size> {
  var members: List<Size> = [source]
  while others.first_where(
    i => not members.has(i) and members.any(j => are_neighbors(strokes[i], strokes[j], rules))
  ) is some(next) {
    members.push(next)
  }

  members
}

test "each search finds just what a chain leads to, whatever the earlier ones found" {
  var rng = random.new(each(0..20)), known = KnownJoins()
  rules = table_of([("road", "road"), ("road", "path")])
  strokes = List.filled_by(30, _ => {
    (x, y) = (rng.below(9), rng.below(9))
    Stroke {
      segment: segment(x, y, x + 1 + rng.below(4), y - 4 + rng.below(9)),
      layer: if rng.below(3) == 0 { "path" } else { "road" },
    }
  })

  var ids = List.filled_by(strokes.size, id => Size(id))
  for _ in 0..20 {
    rng.shuffle(edit ids)
    (source, others) = (ids[0], ids[1..10 + rng.below(21)])
    members = chained_to(source, others, strokes, rules)
    var search = Search(source, others, known, strokes, rules)
    for target in others {
      expect try_to_find(edit search, target, edit known, strokes, rules) == members.has(target)
    }
  }
}
