// Closes the small gaps in a drawing with new segments, called bridges. NOTES.md has the rules.
import ./box_tree { Bounds, BoxTree }
import ./geometry { Distance, GridPoint, Segment }
import ./joins { JoinTable }
import ./nearby { Search }
import ./network { Network, Stroke }
import ./parts

// How far from an end its targets may be.
pub type Reach = Int where it >= 0

// A stroke from an end of the drawing's segment `source` to its segment `target`.
pub data Bridge { stroke: Stroke, source: Size, target: Size }

// A bridge that wasn't made, and the strokes that were in its way, in ascending order.
pub data Blocked { bridge: Bridge, by: List<Size> }

pub data Bridged {
  strokes: List<Stroke>,  // the drawing's, and then those of the bridges that were made
  network: Network,
  made: List<Bridge>,
  blocked: List<Blocked>,
  parts: List<List<Size>>,
}

pub fn build(drawing: [Stroke], rules: JoinTable, reach: Reach) -> Bridged {
  var builder = Builder(drawing, reach)

  // A target that's no distance away already meets the end's segment.
  if reach > 0 {
    for source, stroke in drawing {
      builder.take_turn(source, stroke.segment.start, rules)
      builder.take_turn(source, stroke.segment.end, rules)
    }
  }

  Builder { strokes, made, blocked, .. } = take builder
  built = network.build(strokes, rules)
  Bridged {
    parts: parts.parts_of(strokes.size, built.junctions),
    strokes,
    network: built,
    made,
    blocked,
  }
}

type Builder {
  reach: Reach,
  drawn_count: Size,
  strokes: List<Stroke>,
  tree: BoxTree,  // This has the bounds of every stroke.
  made: List<Bridge> = [],
  blocked: List<Blocked> = [],
}

fn Builder.new(drawing: [Stroke], reach: Reach) -> Builder {
  tree = BoxTree.of(drawing.map(stroke => stroke.segment))
  Builder { reach, drawn_count: drawing.size, strokes: drawing, tree }
}

fn Builder.take_turn(edit self, source: Size, end: GridPoint, rules: JoinTable) {
  others = @others_near(source, end)
  targets = @targets_among(others, source, end, rules)
  var search = Search(source, others)
  for target in targets {
    if search.reaches(target, @strokes, @tree, rules) { continue }

    stroke = stroke_between(@strokes[source], end, @strokes[target], rules)
    bridge = Bridge { stroke, source, target }
    by = @obstacles_to(stroke, rules)
    if by.is_empty() { search.add(@make(bridge)) } else { @blocked.push(Blocked { bridge, by }) }
  }
}

// The other strokes, including bridges, that are within reach of an end of `source`.
fn Builder.others_near(self, source: Size, end: GridPoint) -> List<Size> {
  @tree.touching(Bounds.around(end, @reach)).filter(id => {
    id != source and @strokes[id].segment.comes_within(end, @reach)
  })
}

data Target { id: Size, distance: Distance }

// Returns them nearest first, and on a tie the lowest first.
fn Builder.targets_among(
  self,
  others: [Size],
  source: Size,
  end: GridPoint,
  rules: JoinTable,
) -> List<Size> {
  var targets = List<Target>()
  for id in others {
    other = @strokes[id]
    if id < @drawn_count and rules.may_join(@strokes[source].layer, other.layer) {
      targets.push(Target { id, distance: other.segment.distance_to(end) })
    }
  }

  targets.sort_with((a, b) => (a.distance.compare(b.distance), a.id) < (0, b.id))
  targets.map(target => target.id)
}

// The end isn't on the target, or the two would have been connected already.
fn stroke_between(source: Stroke, end: GridPoint, target: Stroke, rules: JoinTable) -> Stroke {
  Stroke {
    segment: Segment { start: end, end: target.segment.landing_from(end) },
    layer: if rules.may_join(source.layer, source.layer) { source.layer } else { target.layer },
  }
}

// A bridge may poke through its target, so what's in its way needn't be within reach of its end.
fn Builder.obstacles_to(self, bridge: Stroke, rules: JoinTable) -> List<Size> {
  @tree.touching(Bounds.of(bridge.segment))
    .filter(id => is_in_the_way(@strokes[id], bridge, rules))
    .sorted()
}

fn is_in_the_way(other: Stroke, bridge: Stroke, rules: JoinTable) -> Bool {
  not rules.may_join(bridge.layer, other.layer) and bridge.segment.meets(other.segment)
}

// Returns the bridge's position among the strokes.
fn Builder.make(edit self, take bridge: Bridge) -> Size {
  id = @strokes.size
  @tree.add(id, Bounds.of(bridge.stroke.segment))
  @strokes.push(bridge.stroke)
  @made.push(bridge)
  id
}
