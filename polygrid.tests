test "a new grid is empty, and ends at its edges" {
  grid = Grid(3, 2, layers: 2)
  expect (grid.width(), grid.height(), grid.layers()) == (3, 2, 2)
  expect grid.at(Cell(each(0..3), each(0..2), each(0..2))) == :empty
}

test "any cell beyond an edge is outside" {
  grid = Grid(3, 3, layers: 3)
  far = each(-1, 3, Int.min_value(), Int.max_value())
  expect grid.at(each(Cell(far, 0), Cell(0, far), Cell(0, 0, far))) == :outside
}

test "an impossible size is refused" {
  bad = each(0, -1, 1 << 47, Int.max_value())
  expect Grid(bad, 2, 2) fails BadSize { .. }
  expect Grid(2, bad, 2) fails BadSize { .. }
  expect Grid(2, 2, bad) fails BadSize { .. }
}

test "a cell is blocked on one layer, until it's unblocked" {
  var grid = Grid(2, 2, layers: 2)
  grid.block(Cell(1, 0))
  grid.block(Cell(1, 0))
  expect grid.at(Cell(1, 0)) == :blocked and grid.at(Cell(1, 0, layer: 1)) == :empty
  expect grid.block(Cell(2, 0)) fails :edge
  grid.unblock(Cell(1, 0))
  expect grid.at(Cell(1, 0)) == :empty
}
