// Pieces that are pinned, so that they can't be pushed.

import polygrid { Cell, Grid, NoSuchPiece, Pose, Shape }
import ./pictures { grid_of, id_of, rows_of }

const crate: Shape = Shape.parse("#")

test "pinning and unpinning change one pin and nothing else, however often they're done" {
  var grid = grid_of(["ab#c"])
  (a, b, c) = (id_of(grid, 'a'), id_of(grid, 'b'), id_of(grid, 'c'))
  grid.pin(c)
  before = copy grid
  for is_pinned in [false, true, true, false, false] {
    if is_pinned { grid.pin(a) } else { grid.unpin(a) }
    expect grid.is_pinned(a) == is_pinned and not grid.is_pinned(b) and grid.is_pinned(c)
    expect rows_of(grid) == ["ab#c"]
      and grid.ids() == [a, b, c]
      and grid.piece(a) == before.piece(a)
  }
}

test "a pinned piece can be turned, moved and removed, and leaves no pin behind" {
  var grid = Grid<Char>(3, 3)
  r = grid.place(Shape.rectangle(2, 1), Pose(0, 0), 'r')
  grid.pin(r)
  grid.rotate(r)
  expect grid.is_pinned(r)
  grid.move(r, Pose(2, 0, rotation: :clockwise))
  expect grid.piece(r)?.cells() == [Cell(2, 0), Cell(2, 1)] and grid.is_pinned(r)

  expect grid.remove(r) == 'r'
  expect grid.pin(r) fails NoSuchPiece { id: r }
  expect grid.unpin(r) fails NoSuchPiece { id: r }
  expect grid.move(r, Pose(0, 0)) fails NoSuchPiece { id: r }
  expect not grid.is_pinned(r)

  c = grid.place(crate, Pose(2, 0), 'c')
  expect not grid.is_pinned(c)
  expect grid.push(c, :left) == [c]
}

test "when two pieces trade places, the pin goes with its piece" {
  var grid = grid_of(["ap"])
  (a, p) = (id_of(grid, 'a'), id_of(grid, 'p'))
  grid.pin(p)
  grid.move_all(Map.of_pairs([(a, Pose(1, 0)), (p, Pose(0, 0))]))
  expect rows_of(grid) == ["pa"] and grid.is_pinned(p) and not grid.is_pinned(a)
}

test "a pin on one grid says nothing of another grid's piece with the same number" {
  var bag = grid_of(["a"]), chest = grid_of(["c"])
  (a, c) = (id_of(bag, 'a'), id_of(chest, 'c'))
  chest.pin(c)
  expect chest.unpin(a) fails NoSuchPiece { id: a }
  expect bag.pin(c) fails NoSuchPiece { id: c }
  expect chest.is_pinned(c) and not chest.is_pinned(a) and not bag.is_pinned(a)
}
