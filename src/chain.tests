import ./geometry { GridPoint }
import ./helpers { piece_text, segment }

fn grid_point(x: Int, y: Int) -> Frozen<Point> { Frozen.of(GridPoint { x, y }.point()) }

expect Chain(segment(3, 1, 0, 0)).pieces().map(piece_text) == ["(3 1) to (0 0)"]

test "pieces go the way that their segment was drawn" {
  var chain = Chain(segment(6, 3, 0, 0))
  chain.first_junction = 0
  chain.cut(grid_point(2, 1), 1)
  chain.cut(grid_point(4, 2), 2)
  expect chain.pieces().map(piece_text)
    == ["(6 3) to (4 2)#2", "(4 2)#2 to (2 1)#1", "(2 1)#1 to (0 0)#0"]
}
