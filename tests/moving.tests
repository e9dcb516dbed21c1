import polygrid { Cell, NoSuchPiece, Pose, Stuck }
import ./pictures { grid_of, id_of, rows_of }

test "a piece can jump over a wall, or land partly on its own cells" {
  var grid = grid_of(["aa#..."])
  a = id_of(grid, 'a')
  grid.move(a, Pose(3, 0))
  grid.move(a, Pose(4, 0))
  expect rows_of(grid) == ["..#.aa"]
}

test "a refused move names the obstacle" {
  var grid = grid_of(["aa#.b"])
  (a, b) = (id_of(grid, 'a'), id_of(grid, 'b'))
  expect grid.move(a, Pose(1, 0)) fails Stuck { piece: a, obstacle: :blocked(Cell(2, 0)) }
  expect grid.move(a, Pose(3, 0)) fails Stuck { piece: a, obstacle: :piece(b) }
  expect grid.move(a, Pose(each(-1, Int.max_value()), 0)) fails Stuck { piece: a, obstacle: :edge }
  expect rows_of(grid) == ["aa#.b"]
}

test "of several obstacles, a move names the first that its shape meets" {
  var grid = grid_of(["aa.", "#b#"])
  (a, b) = (id_of(grid, 'a'), id_of(grid, 'b'))
  expect grid.move(a, Pose(0, 1)) fails Stuck { piece: a, obstacle: :blocked(Cell(0, 1)) }
  expect grid.move(a, Pose(1, 1)) fails Stuck { piece: a, obstacle: :piece(b) }
  expect grid.move(a, Pose(0, 1, rotation: :half_turn)) fails Stuck {
    piece: a,
    obstacle: :piece(b),
  }
}

test "a piece rotates in its corner, if there's room" {
  var grid = grid_of(["a..", "a..", "aab"])
  (a, b) = (id_of(grid, 'a'), id_of(grid, 'b'))
  grid.rotate(a)
  expect rows_of(grid) == ["aaa", "a..", "..b"]
  grid.rotate(a, :half_turn)
  expect rows_of(grid) == ["..a", "aaa", "..b"]
  grid.move(b, Pose(0, 0))
  expect grid.rotate(a) fails Stuck { piece: a, obstacle: :piece(b) }
}

test "a piece moves to another layer" {
  var grid = grid_of(["a.|.."])
  a = id_of(grid, 'a')
  grid.move(a, Pose(1, 0, layer: 1))
  expect rows_of(grid) == ["..|.a"]
}

test "three pieces trade places on a full grid" {
  var grid = grid_of(["abbccc"])
  (a, b, c) = (id_of(grid, 'a'), id_of(grid, 'b'), id_of(grid, 'c'))
  moves = Map.of_pairs([(a, Pose(3, 0)), (b, Pose(4, 0)), (c, Pose(0, 0))])
  grid.check_moves(moves)
  expect rows_of(grid) == ["abbccc"]
  grid.move_all(moves)
  expect rows_of(grid) == ["cccabb"]
}

test "if two pieces want one cell, neither moves" {
  var grid = grid_of(["a.b"])
  (a, b) = (id_of(grid, 'a'), id_of(grid, 'b'))
  moves = Map.of_pairs([(a, Pose(1, 0)), (b, Pose(1, 0))])
  expect grid.move_all(moves) fails Stuck { piece: b, obstacle: :piece(a) }
  expect rows_of(grid) == ["a.b"]
}

test "a removed piece can't move, and holds up the moves that come with it" {
  var grid = grid_of(["a.b"])
  (a, b) = (id_of(grid, 'a'), id_of(grid, 'b'))
  _ = grid.remove(b)
  expect grid.rotate(b) fails NoSuchPiece { id: b }
  expect grid.move_all(Map.of_pairs([(a, Pose(1, 0)), (b, Pose(0, 0))])) fails NoSuchPiece { id: b }
  expect rows_of(grid) == ["a.."]
}

test "of two moves that can't be made, the one that's given first is named" {
  var grid = grid_of(["a.b"])
  (a, b) = (id_of(grid, 'a'), id_of(grid, 'b'))
  _ = grid.remove(b)
  (a_first, b_first) = (
    Map.of_pairs([(a, Pose(3, 0)), (b, Pose(1, 0))]),
    Map.of_pairs([(b, Pose(1, 0)), (a, Pose(3, 0))]),
  )

  for (moves, message) in [
    (a_first, "piece 0 can't move: the edge of the grid is in the way"),
    (b_first, "piece 1 isn't on the grid"),
  ] {
    var outcome: Text = "moved"
    grid.move_all(moves) catch failure { outcome = "{failure}" }
    expect outcome == message and rows_of(grid) == ["a.."]
  }
}
