// A slow model of the spec, which tries every pair of segments. It shares no code with the program,
// and its arithmetic only suits small coordinates.

pub data Line { x1: Int, y1: Int, x2: Int, y2: Int, layer: Text }

// The point (x / w, y / w), in lowest terms.
data Spot { x: Int, y: Int, w: Int }

fn spot(x: Int, y: Int, w: Int) -> Spot {
  common = x.gcd(y).gcd(w) * w.sign()
  Spot { x: x / common, y: y / common, w: w / common }
}

fn fraction(top: Int, bottom: Int) -> Text {
  common = top.gcd(bottom)
  if common == bottom { "{top / common}" } else { "{top / common}/{bottom / common}" }
}

fn Spot.label(self) -> Text { "({fraction(@x, @w)} {fraction(@y, @w)})" }

fn is_before(a: Spot, b: Spot) -> Bool { (a.x * b.w, a.y * b.w) < (b.x * a.w, b.y * a.w) }

fn Line.ends(self) -> List<Spot> { [spot(@x1, @y1, 1), spot(@x2, @y2, 1)] }

fn Line.holds(self, p: Spot) -> Bool {
  (ax, ay, bx, by) = (@x1 * p.w - p.x, @y1 * p.w - p.y, @x2 * p.w - p.x, @y2 * p.w - p.y)
  ax * by == ay * bx and ax * bx + ay * by <= 0
}

// Returns no points for a miss, the one point that the two share, or the two ends of their overlap.
fn common_points(a: Line, b: Line) -> List<Spot> {
  var points = List<Spot>()
  for end in a.ends() + b.ends() { points.push_unique(end) }
  w = (a.x1 - a.x2) * (b.y1 - b.y2) - (a.y1 - a.y2) * (b.x1 - b.x2)
  if w != 0 {
    (da, db) = (a.x1 * a.y2 - a.y1 * a.x2, b.x1 * b.y2 - b.y1 * b.x2)
    x = da * (b.x1 - b.x2) - db * (a.x1 - a.x2)
    y = da * (b.y1 - b.y2) - db * (a.y1 - a.y2)
    points = [spot(x, y, w)]
  }

  points.filter(p => a.holds(p) and b.holds(p))
}

data Model { lines: List<Line>, allowed: List<(Text, Text)> }

fn Model.may_join(self, i: Int, j: Int) -> Bool {
  (a, b) = (@lines[i].layer, @lines[j].layer)
  @allowed.has((a, b)) or @allowed.has((b, a))
}

fn Model.through(self, p: Spot) -> List<Int> {
  List.filled_by(@lines.size, i => i).filter(i => @lines[i].holds(p))
}

// A point meeting has the same `from` and `to`.
data Meeting { kind: Text, from: Spot, to: Spot, segments: List<Int> }

fn Meeting.label(self) -> Text {
  place = if @from == @to { @to.label() } else { "{@from.label()} {@to.label()}" }
  "{@kind} {place} {@segments}"
}

// Meetings go by their later end. There the overlaps come first, from the lowest slope up.
fn is_listed_before(a: Meeting, b: Meeting) -> Bool {
  if a.to != b.to { return is_before(a.to, b.to) }
  if a.from == a.to or b.from == b.to { return a.from != a.to }
  (a.to.y - a.from.y) * (b.to.x - b.from.x) < (b.to.y - b.from.y) * (a.to.x - a.from.x)
}

fn Model.conflicts(self, segments: [Int]) -> List<(Text, Text)> {
  var pairs = Set<(Text, Text)>()
  for i in segments {
    for j in segments {
      (a, b) = (@lines[i].layer, @lines[j].layer)
      if i != j and a <= b and not @may_join(i, j) { _ = pairs.add((a, b)) }
    }
  }

  pairs.keys().sorted()
}

// `first`, and the others on the point that a chain of allowed joins leads to.
fn Model.joined_at(self, p: Spot, first: Int) -> List<Int> {
  here = @through(p)
  var members: List<Int> = [first]
  for _ in here {
    members = here.filter(i => members.any(j => i == j or @may_join(i, j)))
  }

  members
}

fn Model.add_overlaps(self, edit meetings: Set<Meeting>, line: Line) {
  var marks = List<Spot>()
  for other in @lines {
    points = common_points(line, other)
    if points.size == 2 { marks.extend(points) }
  }

  marks.sort_with(is_before)
  marks.dedup()
  for k in 1..marks.size {
    cover = @through(marks[k - 1]).filter(i => @lines[i].holds(marks[k]))
    if cover.size > 1 {
      _ = meetings.add(Meeting {
        kind: "overlap",
        from: marks[k - 1],
        to: marks[k],
        segments: cover,
      })
    }
  }
}

fn add_pieces(edit facts: List<Text>, index: Int, line: Line, junctions: Set<(Spot, List<Int>)>) {
  var nodes = Map.of(line.ends(), end => (end, end.label()))
  for (p, members) in junctions {
    if members.has(index) { nodes[p] = "{p.label()}{members}" }
  }

  var points = nodes.keys()
  points.sort_with(is_before)
  if points[0] != line.ends()[0] { points.reverse() }
  labels = points.map(p => nodes.get(p) else panic("it's one of the keys"))
  for k in 1..labels.size {
    facts.push("piece {k} of {index}: {labels[k - 1]} to {labels[k]}")
  }
}

// Returns a line of text for each junction, meeting, forbidden pair and piece, in NOTES.md's order.
pub fn facts_of(lines: List<Line>, allowed: List<(Text, Text)>) -> List<Text> {
  model = Model { lines, allowed }
  var found = Set<Meeting>(), junctions = Set<(Spot, List<Int>)>()
  var most_passing = Map<Spot, Int>()  // of a pair that shares only that point
  for i, a in lines {
    for j, b in lines[..i] {
      points = common_points(a, b)
      if points is [p] {
        passing = Int(not a.ends().has(p)) + Int(not b.ends().has(p))
        most_passing[p] = max(most_passing.get(p) else 0, passing)
      }

      if model.may_join(i, j) {
        for each in points { _ = junctions.add((each, model.joined_at(each, i))) }
      }
    }
  }

  for p, passing in most_passing {
    kind = ["shared_end", "t", "crossing"][passing]
    _ = found.add(Meeting { kind, from: p, to: p, segments: model.through(p) })
  }

  for line in lines { model.add_overlaps(edit found, line) }
  var meetings = found.keys()
  meetings.sort_with(is_listed_before)

  // The sort is stable, so junctions at one point stay in order of their layers' names.
  var listed = junctions.keys().sorted_by(each => each.1.map(i => lines[i].layer).sorted())
  listed.sort_with((a, b) => is_before(a.0, b.0))

  var facts = listed.map(((p, members)) => "junction {p.label()}{members}")
  for meeting in meetings { facts.push(meeting.label()) }
  for meeting in meetings {
    for (a, b) in model.conflicts(meeting.segments) {
      facts.push("forbidden {meeting.label()} {a}/{b}")
    }
  }

  for index, line in lines { add_pieces(edit facts, index, line, junctions) }
  facts
}

fn Line.nearest_to(self, end: Spot) -> Spot {
  (across, up) = (@x2 - @x1, @y2 - @y1)
  w = across * across + up * up
  along = ((end.x - @x1) * across + (end.y - @y1) * up).clamp(0, w)
  spot(@x1 * w + across * along, @y1 * w + up * along, w)
}

// The square of the distance, as a numerator and a denominator.
fn Line.remoteness(self, end: Spot) -> (Int, Int) {
  p = @nearest_to(end)
  ((p.x - end.x * p.w).pow(2) + (p.y - end.y * p.w).pow(2), p.w * p.w)
}

fn Line.is_within(self, reach: Int, end: Spot) -> Bool {
  (top, bottom) = @remoteness(end)
  top <= reach * reach * bottom
}

fn is_nearer(a: Line, b: Line, end: Spot) -> Bool {
  (first, second) = (a.remoteness(end), b.remoteness(end))
  first.0 * second.1 < second.0 * first.1
}

fn rounded_away(top: Int, bottom: Int, from: Int) -> Int {
  if top > from * bottom { top.ceil_div(bottom) } else { top.floor_div(bottom) }
}

fn Model.meet(self, i: Int, j: Int) -> Bool { not common_points(@lines[i], @lines[j]).is_empty() }

fn Model.numbers(self) -> List<Int> { List.filled_by(@lines.size, i => i) }

// `first`, and those of `among` that a chain through them leads to.
fn Model.connected_to(self, first: Int, among: [Int]) -> List<Int> {
  var members: List<Int> = [first]
  loop {
    next = among.filter(i => members.any(j => i == j or (@may_join(i, j) and @meet(i, j))))
    if next == members { return members }
    members = next
  }
}

// Tries a bridge, and keeps it as the last line unless it's blocked. Returns what it did.
fn Model.try_bridge(edit self, source: Int, end: Spot, target: Int) -> Text {
  p = @lines[target].nearest_to(end)
  (x2, y2) = (rounded_away(p.x, p.w, end.x), rounded_away(p.y, p.w, end.y))
  layer = copy @lines[if @may_join(source, source) { source } else { target }].layer
  label = "{layer} {end.label()} to ({x2} {y2}) {source}-{target}"

  earlier = @numbers()
  @lines.push(Line { x1: end.x, y1: end.y, x2, y2, layer })
  by = earlier.filter(i => @meet(i, earlier.size) and not @may_join(i, earlier.size))
  if by.is_empty() { return label }
  _ = @lines.pop()
  "{label} blocked by {by}"
}

// Returns a line of text for each bridge, then each blocked one, and then each part.
pub fn bridging_of(drawing: List<Line>, allowed: List<(Text, Text)>, reach: Int) -> List<Text> {
  var model = Model { lines: drawing, allowed }, tried = List<Text>()
  drawn = model.numbers()
  for source, line in drawing {
    for end in line.ends() {
      var targets = drawn.filter(i => {
        i != source and drawing[i].is_within(reach, end) and model.may_join(source, i)
      })

      targets.sort_with((i, j) => is_nearer(drawing[i], drawing[j], end))
      for target in targets {
        near = model.numbers().filter(i => model.lines[i].is_within(reach, end))
        if model.connected_to(source, near).has(target) { continue }
        tried.push(model.try_bridge(source, end, target))
      }
    }
  }

  var parts = List<List<Int>>()
  for i in model.numbers() {
    if not parts.any(each => each.has(i)) { parts.push(model.connected_to(i, model.numbers())) }
  }

  parts.sort_by(each => (-each.size, each[0]))
  tried.sorted_by(label => label.contains("blocked")) + parts.map(each => "part {each}")
}

// Returns the segments that stay, and then the specks.
pub fn sifting_of(lines: List<Line>, allowed: List<(Text, Text)>, limit: Int) -> Text {
  model = Model { lines, allowed }
  specks = model.numbers().filter(i => {
    line = lines[i]
    (line.x2 - line.x1).pow(2) + (line.y2 - line.y1).pow(2) <= limit * limit
      and model.connected_to(i, model.numbers()) == [i]
  })

  "kept {model.numbers().filter(i => not specks.has(i))}, dropped {specks}"
}
