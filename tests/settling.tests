import polygrid { Cell, Direction, Grid, PieceId, Pose, Rotation, Shape, Square, Stuck }
import random
import ./pictures { grid_of, id_of, rows_of }

test "pieces fall onto the floor, onto blocked cells and onto each other" {
  var grid = grid_of([
    "aaa.d",
    ".b...",
    "....#",
    "c....",
    "c....",
  ])

  fallen = grid.settle(:down)
  expect rows_of(grid) == [
    ".....",
    "....d",
    "aaa.#",
    "c....",
    "cb...",
  ]

  expect fallen
    == Map.of_pairs([(id_of(grid, 'a'), Size(2)), (id_of(grid, 'b'), 3), (id_of(grid, 'd'), 1)])
  expect grid.settle(:down).is_empty()
}

test "pieces that hold each other up fall together" {
  var grid = grid_of([
    "aa..",
    "abbb",
    "aa.b",
    "....",
    "....",
  ])

  _ = grid.settle(:down)
  expect rows_of(grid) == [
    "....",
    "....",
    "aa..",
    "abbb",
    "aa.b",
  ]
}

test "a loose piece inside a ring slides on after the ring stops" {
  var grid = grid_of([
    "..aaaaa",
    "..a..ba",
    "..aaaaa",
  ])

  _ = grid.settle(:left)
  expect rows_of(grid) == [
    "aaaaa..",
    "ab..a..",
    "aaaaa..",
  ]
}

test "a piece hangs from a blocked cell that it surrounds" {
  var grid = grid_of(["a.#.a..."])
  _ = grid.settle(:right)
  expect rows_of(grid) == [".a#..a.."]
}

test "one layer can settle while the others stay" {
  var grid = Grid<Char>(1, 3, layers: 2)
  _ = grid.place(Shape.parse("#"), Pose(0, 2), 'a')
  _ = grid.place(Shape.parse("#"), Pose(0, 1, layer: 1), 'b')
  _ = grid.settle(:up, layer: 1)
  expect rows_of(grid, 0) == [".", ".", "a"] and rows_of(grid, 1) == ["b", ".", "."]
  _ = grid.settle(:up)
  expect rows_of(grid, 0) == ["a", ".", "."]
}

test "settling a layer that the grid doesn't have moves nothing" {
  var grid = grid_of(["a."])
  expect grid.settle(:right, layer: each(-1, 1, Int.min_value(), Int.max_value())).is_empty()
  expect rows_of(grid) == ["a."]
}

test "a long chain with gaps in it closes up at the far edge" {
  count = 20_000
  var grid = Grid<Int>(3 * count, 1)
  dot = Shape.parse("#")
  ids = List.filled_by(count, n => grid.place(dot, Pose(2 * n, 0), n))
  distances = grid.settle(:right)
  for n, id in ids {
    expect distances[id] == 2 * count - n and grid.at(Cell(2 * count + n, 0)) == :piece(id)
  }
}

// These grids are too large for the plain model, so the pushes are the grid's own.
test "settling agrees with pushes on wide, tall and crowded grids" (seed: u64) {
  var rng = random.new(seed)
  (width, height) = [(60, 3), (3, 60), (20, 20)][rng.below(3)]
  var start = scattered(width, height, max_levels: each(1, 2, 3), edit rng)
  if each(false, true) { pin_some(edit start, edit rng) }
  direction = Direction.all[rng.below(4)]
  for layer in [none, some(rng.below(start.layers()))] {
    var grid = copy start, pushed = copy start
    expect grid.settle(direction, layer)
      == push_until_stuck(edit pushed, direction, layer, edit rng)
    for id in grid.ids() { expect grid.piece(id) == pushed.piece(id) }
  }
}

// This also checks which of several obstacles is named.
test "to the other pieces, a pinned one is just like blocked cells" (seed: u64) {
  var rng = random.new(seed), grid = scattered(12, 12, max_levels: each(1, 3), edit rng)
  pin_some(edit grid, edit rng)
  var walled = with_walls_for_pins(grid)
  for id in walled.ids() {
    direction = Direction.all[rng.below(4)]
    expected = ("{walled.push(id, direction)}") catch Stuck(stuck) {
      if stuck.obstacle is :blocked(cell) and grid.at(cell) is :piece(pinned) {
        "{Stuck { ..stuck, obstacle: :piece(pinned) }}"
      } else {
        "{stuck}"
      }
    }

    expect (("{grid.push(id, direction)}") catch Stuck(stuck) { "{stuck}" }) == expected
  }

  expect grid.settle(:left, layer: 0) == walled.settle(:left, layer: 0)
  expect grid.settle(:down) == walled.settle(:down)
}

fn pin_some(edit grid: Grid<Int>, edit rng: random.Rng) {
  for id in grid.ids() {
    if rng.below(6) == 0 { grid.pin(id) }
  }
}

fn with_walls_for_pins(grid: Grid<Int>) -> Grid<Int> {
  var walled = copy grid
  for id in grid.ids().filter(id => grid.is_pinned(id)) {
    _ = walled.remove(id)
    cells = grid.piece(id)?.cells() else panic("ids() lists it")
    for cell in cells { walled.block(cell) }
  }

  walled
}

// Each run draws new stamps for its ids.
test "the same calls give the same numbers, orders and messages" (seed: u64) {
  (max_levels, has_pins) = (each(1, 3), each(false, true))
  expect transcript(seed, max_levels, has_pins) == transcript(seed, max_levels, has_pins)
}

fn transcript(seed: u64, max_levels: Int, has_pins: Bool) -> List<Text> {
  var rng = random.new(seed), grid = scattered(12, 12, max_levels, edit rng), lines = List<Text>()
  if has_pins { pin_some(edit grid, edit rng) }
  for id in grid.ids() {
    lines.push(("{grid.push(id, Direction.all[rng.below(4)])}") catch failure { "{failure}" })
  }

  lines + ["{grid.ids()}", "{grid.settle(:down)}", "{grid.settle(:left, layer: 0)}"]
}

// Returns a grid with one more layer than its tallest shape, a few blocked cells, and pieces whose
// squares are spread out so that they often interlock.
fn scattered(width: Int, height: Int, max_levels: Int, edit rng: random.Rng) -> Grid<Int> {
  layers = max_levels + 1
  var grid = Grid<Int>(width, height, layers)
  for _ in 0..rng.below(8) {
    grid.block(Cell(rng.below(width), rng.below(height), rng.below(layers)))
  }

  for n in 0..rng.below(200) {
    squares = List.filled_by(
      1 + rng.below(5),
      _ => Square(rng.below(6), rng.below(3), rng.below(max_levels)),
    )
    pose = Pose(rng.below(width), rng.below(height), rng.below(layers), Rotation.all[rng.below(4)])
    _ = grid.place(Shape.of_squares(squares), pose, n) catch _ { continue }
  }

  grid
}

// Pushes the pieces that have a cell on the layer in a random order until none can be, and returns
// how often each one moved.
fn push_until_stuck(
  edit grid: Grid<Int>,
  direction: Direction,
  layer: Int?,
  edit rng: random.Rng,
) -> Map<PieceId, Size> {
  var ids = grid.ids().filter(id => {
    layer is none
      or (grid.piece(id) is some(piece) and piece.cells().any(cell => cell.layer == layer))
  })

  var distances = Map<PieceId, Size>(), is_moving = true
  while is_moving {
    is_moving = false
    rng.shuffle(edit ids)
    for id in ids {
      moved = grid.push(id, direction) catch _ { continue }
      for member in moved { distances.get_or_insert(member, 0) += 1 }
      is_moving = true
    }
  }

  distances
}
