// One segment with the junctions along it, and the pieces that they cut it into.
import ./geometry { Point, Segment, precedes }

// An end of a piece. It has no junction if it's a loose end of the segment.
pub data Node { at: Frozen<Point>, junction: Size? }
pub data Piece { from: Node, to: Node }

pub type Chain {
  pub readonly segment: Segment,
  pub readonly cuts: List<Node> = [],  // These are in the sweep's order.
  pub first_junction: Size? = none,    // at the end that the sweep reaches first
  pub last_junction: Size? = none,
}
  claim every cut in @cuts { @segment.passes_through(cut.at) }
  claim every i in 1..@cuts.size { precedes(@cuts[i - 1].at, @cuts[i].at) }

pub fn Chain.new(segment: Segment) -> Chain { Chain { segment } }

pub fn Chain.cut(edit self, at: Frozen<Point>, junction: Size) {
  proved require @segment.passes_through(at), every cut in @cuts { precedes(cut.at, at) }

  @cuts.push(Node { at, junction })
}

// The piece lies on the segment's line, has some length and goes the way that the segment was
// drawn.
pub spec fn Piece.runs_along(self, segment: Segment) -> Bool {
  segment.is_in_line_with(@from.at)
    and segment.is_in_line_with(@to.at)
    and if segment.is_forward() { precedes(@from.at, @to.at) } else { precedes(@to.at, @from.at) }
}

// The junctions at the start and the end, as the segment was drawn.
pub spec fn Chain.end_junctions(self) -> (Size?, Size?) {
  if @segment.is_forward() {
    (@first_junction, @last_junction)
  } else {
    (@last_junction, @first_junction)
  }
}

// Returns the pieces in order from the segment's start, as it was drawn.
pub fn Chain.pieces(self) -> List<Piece> {
  // The pieces add back up to exactly the segment.
  claim result.size == @cuts.size + 1
  claim result[0].from.at.is_at(@segment.start)
    and result[result.size - 1].to.at.is_at(@segment.end)
  claim every i in 1..result.size { result[i - 1].to == result[i].from }
  claim every piece in result { piece.runs_along(@segment) }

  // They're divided at the cuts, and each end has its own junction.
  claim every i, cut in @cuts {
    result[if @segment.is_forward() { i + 1 } else { @cuts.size - i }].from == cut
  }

  claim (result[0].from.junction, result[@cuts.size].to.junction) == @end_junctions()

  nodes = @nodes()
  List.filled_by(nodes.size - 1, i => Piece { from: nodes[i], to: nodes[i + 1] })
}

fn Chain.nodes(self) -> List<Node> {
  claim result.size == @cuts.size + 2
  claim result[0].at.is_at(@segment.start) and result[result.size - 1].at.is_at(@segment.end)
  claim every node in result { @segment.is_in_line_with(node.at) }
  claim every i in 1..result.size {
    if @segment.is_forward() {
      precedes(result[i - 1].at, result[i].at)
    } else {
      precedes(result[i].at, result[i - 1].at)
    }
  }

  claim every i, cut in @cuts {
    result[if @segment.is_forward() { i + 1 } else { @cuts.size - i }] == cut
  }

  claim (result[0].junction, result[@cuts.size + 1].junction) == @end_junctions()

  forward = @segment.forward()
  var nodes: List<Node> = [Node { at: Frozen.of(forward.start.point()), junction: @first_junction }]
  nodes.extend(@cuts)
  nodes.push(Node { at: Frozen.of(forward.end.point()), junction: @last_junction })
  prove every cut in @cuts {
    precedes(nodes[0].at, cut.at) and precedes(cut.at, nodes[nodes.size - 1].at)
  } by {
    geometry.inside_is_between_ends(@segment, cut.at)
  }

  if not @segment.is_forward() { nodes.reverse() }
  nodes
}
