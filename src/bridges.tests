import random
import ./helpers { stroke, table_of }
import ./model
import ./sketches { Pairs, Sketch, lines_of, names_of, strokes_of }

fn Bridge.label(self) -> Text {
  (from, to) = (@stroke.segment.start, @stroke.segment.end)
  "{@stroke.layer} ({from.x} {from.y}) to ({to.x} {to.y}) {@source}-{@target}"
}

// The bridges that were made, and then those that were blocked.
fn Bridged.labels(self) -> List<Text> {
  @made.map(bridge => bridge.label())
    + @blocked.map(each => "{each.bridge.label()} blocked by {each.by}")
}

// Paths and drives each join roads and each other, but not themselves.
fn bridges_within(reach: Reach, drawing: [Stroke]) -> List<Text> {
  rules = table_of([
    ("road", "road"),
    ("rail", "rail"),
    ("road", "path"),
    ("road", "drive"),
    ("path", "drive"),
  ])

  build(drawing, rules, reach).labels()
}

test "a gap of exactly the reach is bridged, and just once" {
  drawing = [stroke("road", -20, 0, 0, 0), stroke("road", 3, 4, 20, 4)]
  expect bridges_within(5, drawing) == ["road (0 0) to (3 4) 0-1"]
  expect bridges_within(each(0, 4), drawing).is_empty()
}

test "the nearest target is first, and its bridge can connect a further one" {
  expect bridges_within(3, [
    stroke("road", 0, -20, 0, 0),
    stroke("road", 0, 3, 20, 3),
    stroke("road", -20, 2, 0, 2),
    stroke("road", 0, 2, 0, 20),
  ]) == ["road (0 0) to (0 2) 0-2"]
}

test "segments that are only connected far from the gap are bridged" {
  (first, last) = (stroke("road", 0, 0, 20, 0), stroke("road", 20, 9, 0, 2))
  expect bridges_within(2, [first, stroke("road", 20, 0, 20, 9), last])
    == ["road (0 0) to (0 2) 0-2"]
}

test "segments that meet each other aren't bridged, however far from the gap they do" {
  expect bridges_within(2, [stroke("road", 0, 0, 90, 0), stroke("road", 90, 0, 0, 2)]).is_empty()
}

test "a bridge takes the target's layer if the end's doesn't join itself" {
  expect bridges_within(1, [stroke("path", 0, 9, 0, 1), stroke("road", -9, 0, 9, 0)])
    == ["road (0 1) to (0 0) 0-1"]
}

test "between layers that don't join themselves, the target is in the way" {
  expect bridges_within(1, [stroke("path", -9, 0, 0, 0), stroke("drive", 1, 0, 9, 0)])
    == ["drive (0 0) to (1 0) 0-1 blocked by [1]", "path (1 0) to (0 0) 1-0 blocked by [0]"]
}

test "an earlier bridge can be in the way" {
  expect bridges_within(2, [
    stroke("rail", 0, -9, 0, -1),
    stroke("rail", 0, 1, 0, 9),
    stroke("road", -9, 0, -1, 0),
    stroke("road", 1, 0, 9, 0),
  ])
    == [
      "rail (0 -1) to (0 1) 0-1",
      "road (-1 0) to (1 0) 2-3 blocked by [4]",
      "road (1 0) to (-1 0) 3-2 blocked by [4]",
    ]
}

test "what a bridge would poke into is in the way, even if it's out of reach" {
  expect bridges_within(1, [
    stroke("road", -9, -9, 0, 0),
    stroke("road", -9, 10, 10, -9),
    stroke("rail", 1, 1, 9, 9),
  ]) == ["road (0 0) to (1 1) 0-1 blocked by [2]"]
}

test "the largest reach spans half of the 64-bit range" {
  (low, high) = (Int.min_value(), Int.max_value())
  drawing = [
    stroke("road", low, low, low, low + 1),
    stroke("road", 0, low, 0, low + 1),
    stroke("road", high, low, high, low + 1),
  ]

  expect bridges_within(high, drawing) == ["road (0 {low}) to ({high} {low}) 1-2"]
}

fn expect_model(lines: List<model.Line>, allowed: List<(Text, Text)>, reach: Reach) {
  bridged = build(strokes_of(lines), table_of(allowed), reach)
  expect bridged.labels() + bridged.parts.map(members => "part {members}")
    == model.bridging_of(lines, allowed, reach)
}

// A small grid makes ties, and bridges that get in each other's way, common.
type SmallSketch = Sketch<4, 10>
type SmallReach = Int where 0 <= it <= 12  // A reach of 12 spans the grid.

test "matches the model on a small grid" (drawn: SmallSketch, allowed: Pairs, reach: SmallReach) {
  expect_model(lines_of(drawn), names_of(allowed), reach)
}

test "matches the model on scattered drawings" {
  var rng = random.new(each(0..5))
  (width, longest, reach) = each((12, 2, 1), (30, 4, 3), (30, 15, 2), (50, 3, 9))
  var lines = List<model.Line>()
  while lines.size < 40 {
    (x1, y1) = (rng.below(width), rng.below(width))
    (x2, y2) = (x1 - longest + rng.below(2 * longest + 1), y1 + rng.below(longest + 1))
    layer = "{rng.below(4)}"
    if (x1, y1) != (x2, y2) { lines.push(model.Line { x1, y1, x2, y2, layer }) }
  }

  expect_model(lines, [("0", "0"), ("0", "1"), ("2", "1"), ("0", "3"), ("3", "3")], reach)
}
