// An id belongs to the placement that returned it. On any grid, it finds that piece or nothing.

import polygrid { Cell, Grid, NoSuchPiece, PieceId, Pose, Shape }

fn put(edit grid: Grid<Text>, x: Int, name: Str) -> PieceId {
  grid.place(Shape.parse("#"), Pose(x, 0), name)
}

test "an id from a bag finds nothing in a chest" {
  var bag = Grid<Text>(3, 1), chest = Grid<Text>(3, 1)
  apple = put(edit bag, 0, "apple")
  crown = put(edit chest, 0, "crown")
  expect "{apple}" == "piece 0" and "{crown}" == "piece 0"
  expect chest.piece(apple) is none and chest.value(apple) is none
  expect chest.remove(apple) is none
  expect chest.move(apple, Pose(1, 0)) fails NoSuchPiece { id: apple }
  expect chest.rotate(apple) fails NoSuchPiece { id: apple }
  expect chest.push(apple, :right) fails NoSuchPiece { id: apple }
  expect chest.push_group(apple, :right) fails NoSuchPiece { id: apple }
  expect apple != crown
  expect chest.at(Cell(0, 0)) == :piece(crown) and chest.value(crown) == "crown"
}

test "an id from a bag holds up the moves that come with it in a chest" {
  var bag = Grid<Text>(3, 1), chest = Grid<Text>(3, 1)
  apple = put(edit bag, 0, "apple")
  crown = put(edit chest, 0, "crown")
  moves = Map.of_pairs([(crown, Pose(1, 0)), (apple, Pose(2, 0))])
  expect chest.check_moves(moves) fails NoSuchPiece { id: apple }
  expect chest.move_all(moves) fails NoSuchPiece { id: apple }
  expect chest.at(Cell(0, 0)) == :piece(crown)
}

test "a grid and its copy share only the ids from before the copy, whichever is restored" {
  var grid = Grid<Text>(3, 1)
  rock = put(edit grid, 1, "rock")
  var trial = copy grid
  shield = put(edit trial, 2, "shield")
  sword = put(edit grid, 0, "sword")
  expect grid.value(rock) == "rock" and trial.value(rock) == "rock"
  expect grid.value(shield) is none and trial.value(sword) is none

  kept = copy grid
  grid.restore(trial)
  expect grid.value(rock) == "rock" and grid.value(shield) == "shield" and grid.value(sword) is none
  grid.restore(kept)
  expect grid.value(rock) == "rock" and grid.value(sword) == "sword" and grid.value(shield) is none
  expect "{put(edit grid, 2, "rope")}" == "piece 2"
}

test "after an undo by assigning a copy, an old id doesn't find the next piece" {
  var grid = Grid<Text>(3, 1)
  saved = copy grid
  sword = put(edit grid, 0, "sword")
  grid = saved
  shield = put(edit grid, 0, "shield")
  expect grid.remove(sword) is none
  expect grid.at(Cell(0, 0)) == :piece(shield) and grid.value(shield) == "shield"
}
