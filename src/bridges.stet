// Closes the small gaps in a drawing with new segments, called bridges. NOTES.md has the rules.
import ./box_tree { Bounds, BoxTree }
import ./geometry { Distance, GridPoint, Point, Segment, share_a_point }
import ./joins { JoinTable }
import ./list_terms { together }
import ./nearby { KnownJoins, Search, are_connected }
import ./network { Network, Stroke, segments_in }
import ./parts

part bridge_terms, proofs/bridges, proofs/turns

// How far from an end its targets may be.
pub type Reach = Int where it >= 0

// A stroke from an end of the drawing's segment `source` to its segment `target`.
pub data Bridge { stroke: Stroke, source: Size, target: Size }

// A bridge that wasn't made, and the strokes that were in its way, in ascending order.
pub data Blocked { bridge: Bridge, by: List<Size> }

pub data Bridged {
  strokes: List<Stroke>,  // the drawing's, and then those of the bridges that were made
  network: Network,
  made: List<Bridge>,
  blocked: List<Blocked>,
  parts: List<List<Size>>,
}

pub fn build(drawing: [Stroke], rules: JoinTable, reach: Reach) -> Bridged {
  // The drawing's segments never move. With the bridges added, they give the very same network.
  claim result.strokes == drawing + result.made.map(bridge => bridge.stroke)
  claim identical(result.network, network.build(result.strokes, rules))
  claim result.network.chains.size == result.strokes.size

  // Two segments that may join and are within reach end up in one part, or their bridge is blocked.
  claim every i in 0..drawing.size, j in 0..drawing.size {
    if should_connect(i, j, drawing, rules, reach) {
      together(result.parts, i, j)
        or has_links(result.blocked, i, j)
        or has_links(result.blocked, j, i)
    }
  }

  // No bridge meets a segment or a bridge whose layer it may not join.
  claim are_clear_from(drawing.size, result.strokes, rules)

  // Each bridge is across a gap that may be closed, and none is blocked without a cause.
  claim every bridge in result.made { bridge.spans_a_gap(drawing, rules, reach) }
  claim every each in result.blocked {
    each.bridge.spans_a_gap(drawing, rules, reach) and each.is_true_of(result.strokes, rules)
  }

  claim parts.are_parts(result.parts, result.strokes.size, result.network.junctions)

  var builder = Builder(drawing, reach)

  // A target that's no distance away already meets the end's segment.
  if reach > 0 {
    for source, stroke in drawing {
      invariant builder.is_sound(rules), builder.reach == reach, builder.drawing == drawing
      invariant builder.has_had_turns(source, rules)

      builder.take_turn(source, stroke.segment.start, rules)
      builder.take_turn(source, stroke.segment.end, rules)
    }
  }

  prove every i in 0..drawing.size, j in 0..drawing.size {
    if should_connect(i, j, drawing, rules, reach) {
      builder.has_settled(i, j, rules) or builder.has_settled(j, i, rules)
    }
  } by {
    gap_is_settled(builder, i, j, rules)
  }

  Builder { strokes, made, blocked, .. } = take builder
  built = network.build(strokes, rules)
  found = parts.parts_of(strokes.size, built.junctions)
  proof parts_split_no_join(found, built, strokes, rules)
  prove every i in 0..drawing.size, j in 0..drawing.size {
    if are_connected(i, j, strokes, rules) { together(found, i, j) }
  }

  Bridged { strokes, network: built, made, blocked, parts: found }
}

type Builder {
  reach: Reach,
  drawing: [Stroke],
  strokes: List<Stroke>,
  tree: BoxTree,  // This has the bounds of every stroke.
  known: KnownJoins = KnownJoins(),
  made: List<Bridge> = [],
  blocked: List<Blocked> = [],
}

fn Builder.new(drawing: [Stroke], reach: Reach) -> Builder {
  tree = BoxTree.of(drawing.map(stroke => stroke.segment))
  Builder { reach, drawing, strokes: drawing, tree }
}

fn Builder.take_turn(edit self, source: Size, end: GridPoint, rules: JoinTable) {
  proved require @is_sound(rules), source < @drawing.size
  proved require end == @drawing[source].segment.start or end == @drawing[source].segment.end
  claim @is_sound(rules), @follows(old self, rules), @has_had_turn(source, end, rules)

  others = @others_near(source, end)
  var search = Search(source, others, @known, @strokes, rules)
  targets = @targets_among(others.filter(id => not search.has_found(id)), source, end, rules)
  for done, target in targets {
    invariant @is_sound(rules), @follows(old self, rules)
    invariant search.is_sound(@known, @strokes, rules)
    invariant every id in targets[..done] { @has_settled(source, id, rules) }

    search.look_for(target, edit @known, @strokes, rules)
    if search.has_found(target) { continue }

    stroke = stroke_between(@strokes[source], end, @strokes[target], rules)
    bridge = Bridge { stroke, source, target }
    prove bridge.spans_a_gap(@drawing, rules, @reach)
    by = @obstacles_to(stroke, rules)
    if by.is_empty() {
      proof bridge_connects(bridge, self, rules)
      search.add_connected(@make(bridge))
    } else {
      @blocked.push(Blocked { bridge, by })
    }
  }
}

// The other strokes, including bridges, that are within reach of an end of `source`.
fn Builder.others_near(self, source: Size, end: GridPoint) -> List<Size> {
  proved require @tree.is_of(segments_in(@strokes))
  claim every id in result { id < @strokes.size }
  claim every id, other in @strokes {
    result.has(id) == (id != source and other.segment.is_within(end, @reach))
  }

  prove every other in @strokes {
    if other.segment.is_within(end, @reach) {
      Bounds.of(other.segment).touches(Bounds.around(end, @reach))
    }
  } by {
    near_boxes_touch(other.segment, end, @reach)
  }

  @tree.touching(Bounds.around(end, @reach)).filter(id => {
    id != source and @strokes[id].segment.comes_within(end, @reach)
  })
}

data Target { id: Size, distance: Distance }

// Returns them nearest first, and on a tie the lowest first.
fn Builder.targets_among(
  self,
  others: [Size],
  source: Size,
  end: GridPoint,
  rules: JoinTable,
) -> List<Size> {
  proved require source < @strokes.size, every id in others { id < @strokes.size }
  claim every id in result { others.has(id) and @is_target(id, source, rules) }
  claim every id in others {
    if @is_target(id, source, rules) { result.has(id) }
  }

  ids = others.filter(id => @is_target(id, source, rules))
  var targets = ids.map(id => Target { id, distance: @strokes[id].segment.distance_to(end) })
  targets.sort_with((a, b) => (a.distance.compare(b.distance), a.id) < (0, b.id))
  targets.map(target => target.id)
}

fn Builder.is_target(self, id: Size, source: Size, rules: JoinTable) -> Bool {
  id < @drawing.size and rules.may_join(@strokes[source].layer, @strokes[id].layer)
}

// The end isn't on the target, or the two would have been connected already.
fn stroke_between(source: Stroke, end: GridPoint, target: Stroke, rules: JoinTable) -> Stroke {
  Stroke {
    segment: Segment { start: end, end: target.segment.landing_from(end) },
    layer: if rules.may_join(source.layer, source.layer) { source.layer } else { target.layer },
  }
}

// A bridge may poke through its target, so what's in its way needn't be within reach of its end.
fn Builder.obstacles_to(self, bridge: Stroke, rules: JoinTable) -> List<Size> {
  proved require @tree.is_of(segments_in(@strokes))
  claim every id in result { id < @strokes.size }
  claim every id, other in @strokes { result.has(id) == clash(bridge, other, rules) }

  prove every other in @strokes {
    if clash(bridge, other, rules) { Bounds.of(other.segment).touches(Bounds.of(bridge.segment)) }
  } by {
    meeting_boxes_touch(other.segment, bridge.segment)
  }

  @tree.touching(Bounds.of(bridge.segment))
    .filter(id => is_in_the_way(@strokes[id], bridge, rules))
    .sorted()
}

fn is_in_the_way(other: Stroke, bridge: Stroke, rules: JoinTable) -> Bool {
  not rules.may_join(bridge.layer, other.layer) and bridge.segment.meets(other.segment)
}

// Returns the bridge's position among the strokes.
fn Builder.make(edit self, take bridge: Bridge) -> Size {
  proved require @tree.is_of(segments_in(@strokes))
  claim @tree.is_of(segments_in(@strokes))

  id = @strokes.size
  @tree.add(id, Bounds.of(bridge.stroke.segment))
  @strokes.push(bridge.stroke)
  @made.push(bridge)
  id
}
