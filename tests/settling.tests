import polygrid { Cell, Direction, Grid, PieceId, Pose }
import random
import ./helpers { crate, pin_some, scattered }
import ./pictures { grid_of, id_of, rows_of }

test "pieces fall onto the floor, onto blocked cells and onto each other" {
  var grid = grid_of([
    "aaa.d",
    ".b...",
    "....#",
    "c....",
    "c....",
  ])

  fallen = grid.settle(:down)
  expect rows_of(grid) == [
    ".....",
    "....d",
    "aaa.#",
    "c....",
    "cb...",
  ]

  expect fallen
    == Map.of_pairs([(id_of(grid, 'a'), Size(2)), (id_of(grid, 'b'), 3), (id_of(grid, 'd'), 1)])
  expect grid.settle(:down).is_empty()
}

test "pieces that hold each other up fall together" {
  var grid = grid_of([
    "aa..",
    "abbb",
    "aa.b",
    "....",
    "....",
  ])

  _ = grid.settle(:down)
  expect rows_of(grid) == [
    "....",
    "....",
    "aa..",
    "abbb",
    "aa.b",
  ]
}

test "a loose piece inside a ring slides on after the ring stops" {
  var grid = grid_of([
    "..aaaaa",
    "..a..ba",
    "..aaaaa",
  ])

  _ = grid.settle(:left)
  expect rows_of(grid) == [
    "aaaaa..",
    "ab..a..",
    "aaaaa..",
  ]
}

test "a piece hangs from a blocked cell that it surrounds" {
  var grid = grid_of(["a.#.a..."])
  _ = grid.settle(:right)
  expect rows_of(grid) == [".a#..a.."]
}

test "one layer can settle while the others stay" {
  var grid = grid_of([".|.", ".|b", "a|."])
  _ = grid.settle(:up, layer: 1)
  expect rows_of(grid) == [".|b", ".|.", "a|."]
  _ = grid.settle(:up)
  expect rows_of(grid) == ["a|b", ".|.", ".|."]
}

test "settling a layer that the grid doesn't have moves nothing" {
  var grid = grid_of(["a."])
  expect grid.settle(:right, layer: each(-1, 1, Int.min_value(), Int.max_value())).is_empty()
  expect rows_of(grid) == ["a."]
}

test "a long chain with gaps in it closes up at the far edge" {
  count = 20_000
  var grid = Grid<Int>(3 * count, 1)
  ids = List.filled_by(count, n => grid.place(crate, Pose(2 * n, 0), n))
  distances = grid.settle(:right)
  for n, id in ids {
    expect distances[id] == 2 * count - n and grid.at(Cell(2 * count + n, 0)) == :piece(id)
  }
}

// These grids are too large for the plain model, so the pushes are the grid's own.
test "settling agrees with pushes on wide, tall and crowded grids" (seed: u64) {
  var rng = random.new(seed)
  (width, height) = [(60, 3), (3, 60), (20, 20)][rng.below(3)]
  var start = scattered(width, height, max_levels: each(1, 2, 3), edit rng)
  if each(false, true) { pin_some(edit start, edit rng) }
  direction = Direction.all[rng.below(4)]
  for layer in [none, some(rng.below(start.layers()))] {
    var grid = copy start, pushed = copy start
    expect grid.settle(direction, layer)
      == push_until_stuck(edit pushed, direction, layer, edit rng)
    for id in grid.ids() { expect grid.piece(id) == pushed.piece(id) }
  }
}

// Pushes the pieces that have a cell on the layer in a random order until none can be, and returns
// how often each one moved.
fn push_until_stuck(
  edit grid: Grid<Int>,
  direction: Direction,
  layer: Int?,
  edit rng: random.Rng,
) -> Map<PieceId, Size> {
  var ids = grid.ids().filter(id => {
    layer is none
      or (grid.piece(id) is some(piece) and piece.cells().any(cell => cell.layer == layer))
  })

  var distances = Map<PieceId, Size>(), is_moving = true
  while is_moving {
    is_moving = false
    rng.shuffle(edit ids)
    for id in ids {
      moved = grid.push(id, direction) catch _ { continue }
      for member in moved { distances.get_or_insert(member, 0) += 1 }
      is_moving = true
    }
  }

  distances
}
