import polygrid { Grid, Pose, Shape }
import ./pictures { grid_of, id_of, rows_of }

test "pieces fall onto the floor, onto blocked cells and onto each other" {
  var grid = grid_of([
    "aaa.d",
    ".b...",
    "....#",
    "c....",
    "c....",
  ])

  fallen = grid.settle(:down)
  expect rows_of(grid) == [
    ".....",
    "....d",
    "aaa.#",
    "c....",
    "cb...",
  ]

  expect fallen
    == Map.of_pairs([(id_of(grid, 'a'), Size(2)), (id_of(grid, 'b'), 3), (id_of(grid, 'd'), 1)])
  expect grid.settle(:down).is_empty()
}

test "pieces that hold each other up fall together" {
  var grid = grid_of([
    "aa..",
    "abbb",
    "aa.b",
    "....",
    "....",
  ])

  _ = grid.settle(:down)
  expect rows_of(grid) == [
    "....",
    "....",
    "aa..",
    "abbb",
    "aa.b",
  ]
}

test "a loose piece inside a ring slides on after the ring stops" {
  var grid = grid_of([
    "..aaaaa",
    "..a..ba",
    "..aaaaa",
  ])

  _ = grid.settle(:left)
  expect rows_of(grid) == [
    "aaaaa..",
    "ab..a..",
    "aaaaa..",
  ]
}

test "a piece hangs from a blocked cell that it surrounds" {
  var grid = grid_of(["a.#.a..."])
  _ = grid.settle(:right)
  expect rows_of(grid) == [".a#..a.."]
}

test "one layer can settle while the others stay" {
  var grid = Grid<Char>(1, 3, layers: 2)
  _ = grid.place(Shape.parse("#"), Pose(0, 2), 'a')
  _ = grid.place(Shape.parse("#"), Pose(0, 1, layer: 1), 'b')
  _ = grid.settle(:up, layer: 1)
  expect rows_of(grid, 0) == [".", ".", "a"] and rows_of(grid, 1) == ["b", ".", "."]
  _ = grid.settle(:up)
  expect rows_of(grid, 0) == ["a", ".", "."]
}
