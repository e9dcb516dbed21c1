// Going back to an earlier copy of a grid.

import polygrid { Cell, Pose, Shape }
import ./helpers { put }
import ./pictures { grid_of, id_of, rows_of }

test "the id of a piece that was undone doesn't find the next one that's placed" {
  var grid = grid_of(["a.."])
  saved = copy grid
  undone = put(edit grid, 1, 'b')
  grid.restore(saved)
  _ = put(edit grid, 2, 'c')
  expect grid.remove(undone) is none
  expect rows_of(grid) == ["a.c"]
}

test "an undo brings back pieces and blocked cells, and a redo keeps the ids" {
  var grid = grid_of(["a#."])
  a = id_of(grid, 'a')
  before = copy grid
  _ = grid.remove(a)
  grid.unblock(Cell(1, 0))
  b = grid.place(Shape.parse("##"), Pose(0, 0), 'b')
  after = copy grid

  grid.restore(before)
  expect rows_of(grid) == ["a#."] and grid.ids() == [a]
  grid.restore(after)
  expect rows_of(grid) == ["bb."] and grid.ids() == [b]
}

test "a grid that's restored from another takes its size and its pins, but not its numbering" {
  var grid = grid_of(["abc"])
  var other = grid_of(["..|..", "..|.p"])
  (replaced, p) = (grid.ids(), id_of(other, 'p'))
  other.pin(p)
  grid.restore(other)
  expect rows_of(grid) == ["..|..", "..|.p"] and grid.ids() == [p] and grid.is_pinned(p)
  expect grid.at(Cell(2, 0)) == :outside
  expect replaced.all(id => grid.piece(id) is none)
  expect "{put(edit grid, 0, 'd')}" == "piece 3"
}
