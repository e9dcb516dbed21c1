// The shapes and the random grids that several files of tests use.

import polygrid { Cell, Grid, PieceId, Pose, Rotation, Shape, Square }
import random

pub const crate: Shape = Shape.parse("#")
pub const post: Shape = Shape.box(1, 1, 2)

// Places a piece in the top row.
pub fn put<T: Owned>(edit grid: Grid<T>, x: Int, take value: T, shape: Shape = crate) -> PieceId {
  grid.place(shape, Pose(x, 0), value)
}

// Draws a pose on any layer and with any rotation. Its x and y are at least `least`, and less than
// the width and the height.
pub fn any_pose(
  edit rng: random.Rng,
  width: Int,
  height: Int,
  layers: Int,
  least: Int = 0,
) -> Pose {
  (x, y) = (least + rng.below(width - least), least + rng.below(height - least))
  Pose(x, y, rng.below(layers), Rotation.all[rng.below(4)])
}

// Returns a grid with one more layer than its tallest shape, a few blocked cells, and pieces whose
// squares are spread out so that they often interlock.
pub fn scattered(width: Int, height: Int, max_levels: Int, edit rng: random.Rng) -> Grid<Int> {
  layers = max_levels + 1
  var grid = Grid<Int>(width, height, layers)
  for _ in 0..rng.below(8) {
    grid.block(Cell(rng.below(width), rng.below(height), rng.below(layers)))
  }

  for n in 0..rng.below(200) {
    squares = List.filled_by(
      1 + rng.below(5),
      _ => Square(rng.below(6), rng.below(3), rng.below(max_levels)),
    )
    pose = any_pose(edit rng, width, height, layers)
    _ = grid.place(Shape.of_squares(squares), pose, n) catch _ { continue }
  }

  grid
}

pub fn pin_some(edit grid: Grid<Int>, edit rng: random.Rng) {
  for id in grid.ids() {
    if rng.below(6) == 0 { grid.pin(id) }
  }
}
