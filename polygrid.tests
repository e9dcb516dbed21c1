test "a new grid is empty, and ends at its edges" {
  grid = Grid<Text>(3, 2, layers: 2)
  expect (grid.width(), grid.height(), grid.layers()) == (3, 2, 2)
  expect grid.at(Cell(each(0..3), each(0..2), each(0..2))) == :empty
}

test "any cell beyond an edge is outside" {
  grid = Grid<Text>(3, 3, layers: 3)
  far = each(-1, 3, Int.min_value(), Int.max_value())
  expect grid.at(each(Cell(far, 0), Cell(0, far), Cell(0, 0, far))) == :outside
}

test "an impossible size is refused" {
  bad = each(0, -1, 1 << 47, Int.max_value())
  expect Grid<Text>(bad, 2, 2) fails BadSize { .. }
  expect Grid<Text>(2, bad, 2) fails BadSize { .. }
  expect Grid<Text>(2, 2, bad) fails BadSize { .. }
}

test "the message for an impossible size gives all three numbers" {
  message = "{Grid<Text>(0, 2, 3).count()}" catch error { "{error}" }
  expect message == "a grid can't be 0 by 2 with 3 layers"
}

test "a cell is blocked on one layer, until it's unblocked" {
  var grid = Grid<Text>(2, 2, layers: 2)
  grid.block(Cell(1, 0))
  grid.block(Cell(1, 0))
  expect grid.at(Cell(1, 0)) == :blocked and grid.at(Cell(1, 0, layer: 1)) == :empty
  expect grid.block(Cell(2, 0)) fails :edge
  grid.unblock(Cell(1, 0))
  expect grid.at(Cell(1, 0)) == :empty
}

test "a piece is found by its cells and by its id, until it's removed" {
  var grid = Grid<Text>(4, 4)
  ell = Shape.parse("#.\n#.\n##")
  axe = grid.place(ell, Pose(1, 2, rotation: :clockwise), "axe")
  piece = grid.piece(axe) else panic("it was just placed")
  expect piece.shape == ell
  expect Set.of(piece.cells()) == Set.of([Cell(1, 2), Cell(2, 2), Cell(3, 2), Cell(1, 3)])
  expect piece.cells().all(cell => grid.at(cell) == :piece(axe))
  expect grid.at(Cell(2, 3)) == :empty and grid.count() == 1

  if edit grid.value(axe) is some(name) { name.add(" +1") }
  expect grid.remove(axe) == "axe +1"
  expect grid.at(Cell(1, 2)) == :empty and grid.count() == 0
  expect grid.piece(axe) is none and grid.value(axe) is none and grid.remove(axe) is none
}

test "a piece fits in another's hole, and above it on another layer" {
  var grid = Grid<Text>(3, 3, layers: 2)
  ring = grid.place(Shape.parse("###\n#.#\n###"), Pose(0, 0), "ring")
  gem = grid.place(Shape.parse("#"), Pose(1, 1), "gem")
  lid = grid.place(Shape.rectangle(3, 3), Pose(0, 0, layer: 1), "lid")
  expect grid.at(Cell(1, 1)) == :piece(gem) and grid.at(Cell(1, 1, layer: 1)) == :piece(lid)
  expect grid.block(Cell(0, 0)) fails :piece(ring)
}

test "every obstacle to a placement is named once" {
  var grid = Grid<Text>(3, 1)
  rope = grid.place(Shape.parse("##"), Pose(0, 0), "rope")
  grid.block(Cell(2, 0))
  pole = Shape.parse("#####")
  expect grid.obstacles(pole, Pose(0, 0)) == [:piece(rope), :blocked(Cell(2, 0)), :edge]
  expect grid.place(pole, Pose(0, 0), "pole") fails Refused {
    obstacle: :piece(rope),
    value: "pole",
  }

  expect grid.ids() == [rope]
}

test "a refused placement hands its value back, and uses up no number" {
  var grid = Grid<Text>(3, 1)
  grid.block(Cell(0, 0))
  first = refused_placement(edit grid, 0, "rope")
  expect first.obstacle == :blocked(Cell(0, 0)) and first.value == "rope"
  second = refused_placement(edit grid, 2, first.value)
  expect "{second}" == "the edge of the grid is in the way" and second.value == "rope"
  expect "{grid.place(Shape.parse("##"), Pose(1, 0), second.value)}" == "piece 0"
}

fn refused_placement(edit grid: Grid<Text>, x: Int, take value: Text) -> Refused<Text> {
  _ = grid.place(Shape.parse("##"), Pose(x, 0), value) catch Refused(refused) { return refused }
  panic("something is in the way")
}

test "a pose far outside is refused, and doesn't overflow" {
  var grid = Grid<Text>(3, 3)
  far = each(Int.min_value(), Int.max_value())
  pose = each(Pose(far, 0), Pose(0, far), Pose(0, 0, far))
  shape = each(Shape.rectangle(2, 2), Shape.of_squares([Square(0, 0, 0), Square(1, 1, 1)]))
  expect grid.place(shape, pose, "crate") fails Refused { obstacle: :edge, value: "crate" }
}

test "ids stay in order, and a removed one isn't reused" {
  var grid = Grid<Int>(3, 1)
  dot = Shape.parse("#")
  [a, b, c] = [0, 1, 2].map(x => grid.place(dot, Pose(x, 0), x)) else panic("three were placed")
  _ = grid.remove(a)
  d = grid.place(dot, Pose(0, 0), 3)
  expect grid.ids() == [b, c, d] and grid.value(a) is none
}

test "a preview has the cells that get covered" (first: (i8, i8), others: List<(i8, i8)>) {
  shape = Shape.of(([first] + others).map(((x, y)) => Point(x, y)))
  pose = Pose(3, 2, layer: 1, rotation: each(Rotation.all))
  preview = shape.rotated(pose.rotation)

  // It's just large enough, so the preview's width and height can't be too small either.
  var grid = Grid<Text>(3 + preview.width, 2 + preview.height, layers: 2)
  id = grid.place(shape, pose, "net")
  expect preview.points.all(point => grid.at(Cell(3 + point.x, 2 + point.y, 1)) == :piece(id))
  expect grid.piece(id)?.cells().size == preview.points.size
}

test "a tall preview has the cells that get covered on each layer" (
  first: (i8, i8, i8),
  others: List<(i8, i8, i8)>,
) {
  shape =
    Shape.of_squares(([first] + others).map(((x, y, level)) => Square(x % 8, y % 8, level % 4)))
  pose = Pose(3, 2, layer: 1, rotation: each(Rotation.all))
  preview = shape.rotated(pose.rotation)
  var grid = Grid<Text>(3 + preview.width, 2 + preview.height, 1 + preview.levels)
  id = grid.place(shape, pose, "rack")
  cells = preview.squares().map(square => Cell(3 + square.x, 2 + square.y, 1 + square.level))
  expect cells.all(cell => grid.at(cell) == :piece(id))
  expect grid.piece(id)?.cells().size == cells.size
}
