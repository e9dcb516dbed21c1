// Draws many grids' first ids from the system's Random. Two are equal in about one run in 10^8.

import local/polygrid { Grid, PieceId, Pose, Shape }

fn main() {
  var ids = Set<PieceId>()
  for _ in 0..400_000 {
    var grid = Grid<Int>(1, 1)
    ids.add(grid.place(Shape.parse("#"), Pose(0, 0), 7))
  }

  Console.print("{ids.size} different ids")              // 400000 different ids
  Console.print("{ids.all(id => "{id}" == "piece 0")}")  // true
}
