// Going back to an earlier copy of a grid.

import polygrid { Grid, Pose, Shape }
import ./pictures { grid_of, rows_of }

test "the id of a piece that was undone doesn't find the next one that's placed" {
  var grid = grid_of(["a.."])
  dot = Shape.parse("#")
  saved = copy grid
  undone = grid.place(dot, Pose(1, 0), 'b')
  grid = saved
  _ = grid.place(dot, Pose(2, 0), 'c')
  expect grid.remove(undone) is none
  expect rows_of(grid) == ["a.c"]
}
