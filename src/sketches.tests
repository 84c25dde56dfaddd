// The small drawings and tables that tests generate, to compare the program with the model.
import ./helpers { stroke }
import ./model
import ./network { Stroke }

pub type Layer = road | rail | path
pub type Coordinate<extent> = Int where -extent <= it <= extent

// A segment on the grid that runs from -extent to extent each way.
pub data Drawn<extent> {
  from: (Coordinate<extent>, Coordinate<extent>),
  to: (Coordinate<extent>, Coordinate<extent>),
  layer: Layer,
} where from != to

// The model is very slow, so these are bounded. Nine pairs can make any table of three layers.
pub type Sketch<extent, max_segments> = List<Drawn<extent>> where it.size <= max_segments
pub type Pairs = List<(Layer, Layer)> where it.size <= 9

pub fn lines_of<extent>(drawn: [Drawn<extent>]) -> List<model.Line> {
  drawn.map(d => model.Line {
    x1: d.from.0,
    y1: d.from.1,
    x2: d.to.0,
    y2: d.to.1,
    layer: d.layer.name,
  })
}

pub fn names_of(allowed: Pairs) -> List<(Text, Text)> { allowed.map(((a, b)) => ("{a}", "{b}")) }

pub fn strokes_of(lines: [model.Line]) -> List<Stroke> {
  lines.map(line => stroke(line.layer, line.x1, line.y1, line.x2, line.y2))
}
