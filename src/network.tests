import random
import ./chain { Node }
import ./helpers { meeting_text, piece_text, point_text, stroke, table_of }
import ./model
import ./sketches { Pairs, Sketch, lines_of, names_of, strokes_of }
import ./whole { Whole, fraction_text }

// Paths join roads, but not each other.
fn network_of(strokes: [Stroke]) -> Network {
  build(strokes, table_of([("road", "road"), ("road", "path"), ("rail", "rail")]))
}

fn Network.pieces_of(self, index: Size) -> List<Text> { @chains[index].pieces().map(piece_text) }

fn Network.junction_texts(self) -> List<Text> {
  @junctions.map(junction => "{point_text(junction.at)} {junction.segments}")
}

fn Network.forbidden_texts(self) -> List<Text> {
  @forbidden.map(each => {
    pairs = each.layers.map(((a, b)) => "{a}/{b}").join(" ")
    "{meeting_text(@meetings[each.meeting])} {pairs}"
  })
}

test "layers that may join are split where they cross" {
  network = network_of([stroke("road", 0, 0, 3, 0), stroke("path", 2, 1, 1, -1)])
  expect network.pieces_of(0) == ["(0 0) to (3/2 0)#0", "(3/2 0)#0 to (3 0)"]
  expect network.pieces_of(1) == ["(2 1) to (3/2 0)#0", "(3/2 0)#0 to (1 -1)"]
  expect network.junction_texts() == ["(3/2 0) [0, 1]"]
  expect network.forbidden.is_empty()
}

test "layers that may not join stay whole, and are reported" {
  network = network_of([stroke("road", 0, 0, 4, 0), stroke("rail", 2, 0, 2, 5)])
  expect network.pieces_of(0) == ["(0 0) to (4 0)"]
  expect network.junctions.is_empty()
  expect network.forbidden_texts() == ["t (2 0) [0, 1] rail/road"]
}

test "two networks can each have a junction at one point" {
  network = network_of([
    stroke("road", -1, 0, 1, 0),
    stroke("rail", -1, -1, 1, 1),
    stroke("road", 0, 0, 0, 1),
    stroke("rail", -1, 1, 1, -1),
  ])
  expect network.junction_texts() == ["(0 0) [1, 3]", "(0 0) [0, 2]"]
  expect network.forbidden_texts() == ["crossing (0 0) [0, 1, 2, 3] rail/road"]
}

test "an overlap is split at its ends, and not where a stranger crosses it" {
  network = network_of([
    stroke("road", 0, 0, 4, 0),
    stroke("road", 6, 0, 2, 0),
    stroke("rail", 3, -1, 3, 1),
  ])
  expect network.pieces_of(0) == ["(0 0) to (2 0)#0", "(2 0)#0 to (4 0)#1"]
  expect network.pieces_of(1) == ["(6 0) to (4 0)#1", "(4 0)#1 to (2 0)#0"]
  expect network.forbidden_texts() == ["crossing (3 0) [0, 1, 2] rail/road"]
}

test "two paths share a road's junction, and are still reported" {
  network = network_of([
    stroke("path", -1, 0, 1, 0),
    stroke("path", 0, -1, 0, 1),
    stroke("road", 0, 0, 5, 5),
  ])
  expect network.junction_texts() == ["(0 0) [0, 1, 2]"]
  expect network.forbidden_texts() == ["crossing (0 0) [0, 1, 2] path/path"]
}

// The network in the model's words, and in its own order. `show` writes a point.
fn Network.facts(self, show: fn(Point) -> Text) -> List<Text> {
  var facts = @junctions.map(junction => "junction {show(junction.at)}{junction.segments}")
  places = @meetings.map(meeting => match meeting.place {
    :point(kind, at) => "{kind} {show(at)} {meeting.segments}"
    :overlap(from, to) => "overlap {show(from)} {show(to)} {meeting.segments}"
  })

  facts.extend(places)
  for each in @forbidden {
    for (a, b) in each.layers { facts.push("forbidden {places[each.meeting]} {a}/{b}") }
  }

  for index, chain in @chains {
    for k, piece in chain.pieces() {
      (from, to) = (@node_fact(piece.from, show), @node_fact(piece.to, show))
      facts.push("piece {k + 1} of {index}: {from} to {to}")
    }
  }

  facts
}

fn Network.node_fact(self, node: Node, show: fn(Point) -> Text) -> Text {
  junction = @junctions[node.junction else return show(node.at)]
  expect junction.at.compare(node.at) == 0
  "{show(node.at)}{junction.segments}"
}

fn expect_model(lines: List<model.Line>, allowed: List<(Text, Text)>) {
  network = build(strokes_of(lines), table_of(allowed))
  expect network.facts(point_text) == model.facts_of(lines, allowed)
}

// A tiny grid makes verticals, overlaps and many segments through one point common.
type TinySketch = Sketch<2, 16>

test "matches the model on a tiny grid" (drawn: TinySketch, allowed: Pairs) {
  expect_model(lines_of(drawn), names_of(allowed))
}

test "matches the model on crowded drawings" {
  var rng = random.new(each(0..10))
  (width, height) = each((1, 12), (12, 1), (4, 4), (9, 9), (500, 500))
  var lines = List<model.Line>()
  while lines.size < 40 {
    (x1, y1, x2, y2) = (rng.below(width), rng.below(height), rng.below(width), rng.below(height))
    layer = "{rng.below(4)}"
    if (x1, y1) != (x2, y2) { lines.push(model.Line { x1, y1, x2, y2, layer }) }
  }

  expect_model(lines, [("0", "0"), ("0", "1"), ("2", "1"), ("3", "3")])
}

// This takes the tiny grid from Int.min_value() + 1 to within 2 of Int.max_value().
const zoom = Int.max_value() / 2

fn enlarged(n: Int) -> Int { n * zoom - 1 }

fn enlarged_stroke(line: model.Line) -> Stroke {
  stroke(line.layer, enlarged(line.x1), enlarged(line.y1), enlarged(line.x2), enlarged(line.y2))
}

// Writes where a point of the miniature is once it has been enlarged.
fn enlarged_text(point: Point) -> Text {
  texts =
    [point.x, point.y].map(n => fraction_text(n.times(Whole(zoom)).minus(point.scale), point.scale))
  "({texts.join(" ")})"
}

test "a drawing that fills the 64-bit range has its miniature's network, enlarged" (
  drawn: TinySketch,
  allowed: Pairs,
) {
  rules = table_of(names_of(allowed))
  huge = build(lines_of(drawn).map(enlarged_stroke), rules)
  small = build(strokes_of(lines_of(drawn)), rules)
  expect huge.facts(point_text) == small.facts(enlarged_text)
}
