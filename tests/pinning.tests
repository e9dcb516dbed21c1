// Pieces that are pinned, so that they can't be pushed.

import polygrid { Cell, Direction, Grid, NoSuchPiece, PieceId, Pose, Shape, Stuck }
import random
import ./helpers { crate, pin_some, scattered }
import ./pictures { grid_of, id_of, rows_of }

// Tries a push that has to be refused, just as push_group says, and has to move nothing.
fn refused_push(edit grid: Grid<Char>, id: PieceId, direction: Direction) -> Stuck {
  before = copy grid
  _ = grid.push(id, direction) catch Stuck(stuck) {
    expect grid.push_group(id, direction) fails Stuck {
      piece: stuck.piece,
      obstacle: stuck.obstacle,
    }

    for other in before.ids() { expect grid.piece(other) == before.piece(other) }
    return stuck
  }

  panic("{id} was pushed")
}

test "pinning and unpinning change one pin and nothing else, however often they're done" {
  var grid = grid_of(["ab#c"])
  (a, b, c) = (id_of(grid, 'a'), id_of(grid, 'b'), id_of(grid, 'c'))
  grid.pin(c)
  before = copy grid
  for is_pinned in [false, true, true, false, false] {
    if is_pinned { grid.pin(a) } else { grid.unpin(a) }
    expect grid.is_pinned(a) == is_pinned and not grid.is_pinned(b) and grid.is_pinned(c)
    expect rows_of(grid) == ["ab#c"]
      and grid.ids() == [a, b, c]
      and grid.piece(a) == before.piece(a)
  }
}

test "a pinned piece can be turned, moved and removed, and leaves no pin behind" {
  var grid = Grid<Char>(3, 3)
  r = grid.place(Shape.rectangle(2, 1), Pose(0, 0), 'r')
  grid.pin(r)
  grid.rotate(r)
  expect grid.is_pinned(r)
  grid.move(r, Pose(2, 0, rotation: :clockwise))
  expect grid.piece(r)?.cells() == [Cell(2, 0), Cell(2, 1)] and grid.is_pinned(r)

  expect grid.remove(r) == 'r'
  expect grid.pin(r) fails NoSuchPiece { id: r }
  expect grid.unpin(r) fails NoSuchPiece { id: r }
  expect grid.move(r, Pose(0, 0)) fails NoSuchPiece { id: r }
  expect not grid.is_pinned(r)

  c = grid.place(crate, Pose(2, 0), 'c')
  expect not grid.is_pinned(c)
  expect grid.push(c, :left) == [c]
}

test "when two pieces trade places, the pin goes with its piece" {
  var grid = grid_of(["ap"])
  (a, p) = (id_of(grid, 'a'), id_of(grid, 'p'))
  grid.pin(p)
  grid.move_all(Map.of_pairs([(a, Pose(1, 0)), (p, Pose(0, 0))]))
  expect rows_of(grid) == ["pa"] and grid.is_pinned(p) and not grid.is_pinned(a)
}

test "two pinned pieces trade places, and a push then names the other" {
  var grid = grid_of(["apq.."])
  (a, p, q) = (id_of(grid, 'a'), id_of(grid, 'p'), id_of(grid, 'q'))
  for id in [p, q] { grid.pin(id) }
  expect "{refused_push(edit grid, a, :right)}" == "piece 0 can't move: piece 1 is in the way"
  grid.move_all(Map.of_pairs([(p, Pose(2, 0)), (q, Pose(1, 0))]))
  expect grid.is_pinned(p) and grid.is_pinned(q)
  expect "{refused_push(edit grid, a, :right)}" == "piece 0 can't move: piece 2 is in the way"
  expect grid.settle(:right).is_empty() and rows_of(grid) == ["aqp.."]
}

test "a pin on one grid says nothing of another grid's piece with the same number" {
  var bag = grid_of(["a"]), chest = grid_of(["c"])
  (a, c) = (id_of(bag, 'a'), id_of(chest, 'c'))
  chest.pin(c)
  expect chest.unpin(a) fails NoSuchPiece { id: a }
  expect bag.pin(c) fails NoSuchPiece { id: c }
  expect chest.is_pinned(c) and not chest.is_pinned(a) and not bag.is_pinned(a)
}

test "a push stops at a pinned piece, until it's unpinned" {
  var grid = grid_of(["a.p.."])
  (a, p) = (id_of(grid, 'a'), id_of(grid, 'p'))
  expect not grid.is_pinned(a) and not grid.is_pinned(p)
  grid.pin(p)
  expect grid.push(a, :right) == [a]
  stuck = refused_push(edit grid, a, :right)
  expect "{stuck}" == "piece 0 can't move: piece 1 is in the way" and rows_of(grid) == [".ap.."]
  grid.unpin(p)
  expect grid.push(a, :right) == [a, p] and rows_of(grid) == ["..ap."]
}

test "a pinned piece that's pushed is its own obstacle, whatever is ahead" {
  var grid = grid_of([each(".p.", "#p#", ".pa", ".pq")])
  p = id_of(grid, 'p')
  grid.pin(p)
  if grid.at(Cell(2, 0)) is :piece(q) and grid.value(q) == 'q' { grid.pin(q) }
  stuck = refused_push(edit grid, p, each(Direction.all))
  expect stuck == Stuck { piece: p, obstacle: :piece(p) }
  expect "{stuck}" == "piece 0 can't move: it's pinned"
}

test "a pinned piece stops a push that reaches its layer through a tall piece" {
  var grid = grid_of(["at...|.tp.."])
  (a, t, p) = (id_of(grid, 'a'), id_of(grid, 't'), id_of(grid, 'p'))
  grid.pin(p)
  expect refused_push(edit grid, a, :right) == Stuck { piece: t, obstacle: :piece(p) }
  expect refused_push(edit grid, t, :left) == Stuck { piece: a, obstacle: :edge }
}

test "pinned pieces behind, beside and above don't hold a piece back" {
  var grid = grid_of(["pa..|.q..", ".r..|...."])
  a = id_of(grid, 'a')
  for letter in ['p', 'q', 'r'] { grid.pin(id_of(grid, letter)) }
  expect grid.push(a, :right) == [a]
  expect rows_of(grid) == ["p.a.|.q..", ".r..|...."]
}

test "of a pinned piece and a blocked cell, a push names the first that it reaches" {
  (rows, expected) = each(
    (["ap.", "a#."], "piece 1 is in the way"),
    (["a#.", "ap."], "cell (1, 0) is blocked on layer 0"),
    (["ab#", "ap."], "piece 2 is in the way"),
    (["abp", "a#."], "cell (1, 1) is blocked on layer 0"),
  )

  var grid = grid_of([rows[0], rows[1]])
  grid.pin(id_of(grid, 'p'))
  expect "{refused_push(edit grid, id_of(grid, 'a'), :right)}" == "piece 0 can't move: {expected}"
}

test "a copy has its own pins, and going back to it brings them back" {
  var grid = grid_of(["a.."])
  a = id_of(grid, 'a')
  grid.pin(a)
  grid.pin(a)
  saved = copy grid
  grid.unpin(a)
  expect not grid.is_pinned(a) and saved.is_pinned(a)
  expect grid.push(a, :right) == [a]
  unpinned = copy grid

  grid.restore(saved)
  expect rows_of(grid) == ["a.."] and grid.is_pinned(a)
  expect refused_push(edit grid, a, :right) == Stuck { piece: a, obstacle: :piece(a) }
  grid.restore(unpinned)
  expect rows_of(grid) == [".a."] and not grid.is_pinned(a)
}

test "settling leaves a pinned piece in the air, and others land on it" {
  var grid = grid_of([
    "aa.",
    "..b",
    ".pp",
    "c..",
    "...",
  ])

  (a, c) = (id_of(grid, 'a'), id_of(grid, 'c'))
  grid.pin(id_of(grid, 'p'))
  expect grid.settle(:down, layer: each(none, some(0))) == Map.of_pairs([(a, Size(1)), (c, 1)])
  expect rows_of(grid) == [
    "...",
    "aab",
    ".pp",
    "...",
    "c..",
  ]
}

test "settling one layer stops at a pinned piece on another, even through a piece that's forced" {
  var grid = grid_of(["t......|t.c.p.."])
  (t, c) = (id_of(grid, 't'), id_of(grid, 'c'))
  grid.pin(id_of(grid, 'p'))
  expect grid.settle(:right, layer: 0) == Map.of_pairs([(t, Size(2)), (c, 1)])
  expect rows_of(grid) == ["..t....|..tcp.."]
}

test "a pinned tall piece forces nothing when its layer settles" {
  var grid = grid_of(["p...|pc.."])
  grid.pin(id_of(grid, 'p'))
  expect grid.settle(:right, layer: 0).is_empty()
  expect rows_of(grid) == ["p...|pc.."]
}

// This also checks which of several obstacles is named.
test "to the other pieces, a pinned one is just like blocked cells" (seed: u64) {
  var rng = random.new(seed), grid = scattered(12, 12, max_levels: each(1, 3), edit rng)
  pin_some(edit grid, edit rng)
  var walled = with_walls_for_pins(grid)
  for id in walled.ids() {
    direction = Direction.all[rng.below(4)]
    expected = ("{walled.push(id, direction)}") catch Stuck(stuck) {
      if stuck.obstacle is :blocked(cell) and grid.at(cell) is :piece(pinned) {
        "{Stuck { ..stuck, obstacle: :piece(pinned) }}"
      } else {
        "{stuck}"
      }
    }

    expect (("{grid.push(id, direction)}") catch Stuck(stuck) { "{stuck}" }) == expected
  }

  expect grid.settle(:left, layer: 0) == walled.settle(:left, layer: 0)
  expect grid.settle(:down) == walled.settle(:down)
}

fn with_walls_for_pins(grid: Grid<Int>) -> Grid<Int> {
  var walled = copy grid
  for id in grid.ids().filter(id => grid.is_pinned(id)) {
    _ = walled.remove(id)
    cells = grid.piece(id)?.cells() else panic("ids() lists it")
    for cell in cells { walled.block(cell) }
  }

  walled
}
