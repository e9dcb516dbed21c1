// A grid of values that can't be copied, and that say when they're dropped.

import polygrid { Cell, Grid, PieceId, Pose, Shape, Stuck }

port Bin {
  discard(name: Str)
}

unique type Parcel { name: Text, is_open: Bool = false } cleanup Bin.discard(name)

type FakeBin { names: List<Text> = [] }

FakeBin is Bin {
  fn discard(edit self, name: Str) { @names.push(name) }
}

with Bin = FakeBin {}

fn put(edit grid: Grid<Parcel>, x: Int, name: Str) -> PieceId {
  grid.place(Shape.parse("##"), Pose(x, 0), Parcel { name })
}

test "a value that can't be copied stays with its piece through every kind of change" {
  var grid = Grid<Parcel>(5, 4)
  a = put(edit grid, 0, "a")
  b = put(edit grid, 2, "b")
  grid.block(Cell(0, 3))
  grid.unblock(Cell(0, 3))
  expect grid.push(a, :right) == [a, b]
  expect grid.push(a, :right) fails Stuck { piece: b, obstacle: :edge }
  grid.move_all(Map.of_pairs([(a, Pose(3, 0)), (b, Pose(1, 0))]))
  grid.rotate(a)
  grid.move(b, Pose(0, 1))
  expect grid.settle(:down).size == 2
  expect grid.at(Cell(3, 3)) == :piece(a) and grid.at(Cell(0, 3)) == :piece(b)
  expect grid.value(a)?.name == "a" and grid.value(b)?.name == "b"
  expect Bin.names.is_empty()
}

test "it can be changed in place, and removing its piece hands it back" {
  var grid = Grid<Parcel>(4, 1)
  a = put(edit grid, 0, "a")
  b = put(edit grid, 2, "b")
  if edit grid.value(a) is some(parcel) { parcel.is_open = true }
  removed = grid.remove(a) else panic("it was just placed")
  expect Bin.names.is_empty() and grid.value(b)?.is_open == false
  again = grid.place(Shape.parse("#"), Pose(0, 0), removed)
  expect grid.value(again)?.is_open == true and grid.value(a) is none
  expect Bin.names.is_empty()
}

test "a refused placement drops its own value, and no other" {
  var grid = Grid<Parcel>(3, 1)
  a = put(edit grid, 0, "a")
  expect grid.obstacles(Shape.parse("##"), Pose(1, 0)) == [:piece(a)]
  expect put(edit grid, 1, "b") fails :piece(a)
  expect Bin.names == ["b"] and grid.value(a)?.name == "a"
}

fn fill_and_drop_a_grid() {
  var grid = Grid<Parcel>(4, 1)
  _ = put(edit grid, 0, "a")
  _ = put(edit grid, 2, "b")
}

test "dropping a grid drops each of its values once" {
  fill_and_drop_a_grid()
  expect Bin.names.sorted() == ["a", "b"]
}

test "restoring drops the values that it replaces, and no others" {
  var grid = Grid<Parcel>(2, 1), saved = Grid<Parcel>(2, 1)
  _ = put(edit grid, 0, "a")
  b = put(edit saved, 0, "b")
  grid.restore(saved)
  expect Bin.names == ["a"] and grid.value(b)?.name == "b"
}

test "a parcel that's refused by a chest isn't destroyed" {
  var bag = Grid<Parcel>(3, 1), chest = Grid<Parcel>(3, 1)
  id = put(edit bag, 0, "parcel")
  _ = chest.place(Shape.parse("#"), Pose(1, 0), Parcel { name: "vase" })
  parcel = bag.remove(id) else panic("it was just placed")
  _ = chest.place(Shape.parse("##"), Pose(0, 0), parcel) catch refused {
    expect Bin.names.is_empty()
    expect "{refused}" == "piece 0 is in the way"
    return
  }

  panic("the vase is in the way")
}
