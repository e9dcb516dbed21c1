import polygrid { Cell, Direction, Grid, NoSuchPiece, Stuck }
import ./helpers { put }
import ./pictures { grid_of, id_of, letter_of, rows_of }

// Returns the letters of the pieces that moved.
fn push(edit grid: Grid<Char>, letter: Char, direction: Direction) -> List<Char> {
  grid.push(id_of(grid, letter), direction).map(id => letter_of(grid, id))
}

test "a piece slides each way" {
  var grid = grid_of(["a.", ".."])
  for (direction, rows) in [
    (Direction.right, [".a", ".."]),
    (Direction.down, ["..", ".a"]),
    (Direction.left, ["..", "a."]),
    (Direction.up, ["a.", ".."]),
  ] {
    expect push(edit grid, 'a', direction) == ['a']
    expect rows_of(grid).join("/") == rows.join("/")
  }
}

test "a push carries what's ahead, and not what's behind, beside or across a gap" {
  var grid = grid_of([
    "eab.f.",
    ".gbc..",
    "...cd.",
  ])

  expect push(edit grid, 'a', :right) == ['a', 'b', 'c', 'd']
  expect rows_of(grid) == [
    "e.abf.",
    ".g.bc.",
    "....cd",
  ]
}

test "interlocked pieces move together, whichever is pushed" {
  var grid = grid_of([
    "aa..",
    "abbb",
    "aa.b",
    "....",
  ])

  expect push(edit grid, each('a', 'b'), :down).sorted() == ['a', 'b']
  expect rows_of(grid) == [
    "....",
    "aa..",
    "abbb",
    "aa.b",
  ]
}

test "a hook drags a piece that's mostly behind it" {
  var grid = grid_of([
    "..aaaa.",
    "..ab.a.",
    "bbbb...",
  ])

  expect push(edit grid, 'a', :right) == ['a', 'b']
}

test "a push that's stopped names the piece and its obstacle, and moves nothing" {
  var grid = grid_of(["ab..", ".bc#"])
  (a, b, c) = (id_of(grid, 'a'), id_of(grid, 'b'), id_of(grid, 'c'))
  expect grid.push(a, :right) fails Stuck { piece: c, obstacle: :blocked(Cell(3, 1)) }
  expect grid.push(c, :up) == [c]
  expect grid.push(c, :left) fails Stuck { piece: a, obstacle: :edge }
  expect grid.push(b, :down) fails Stuck { piece: b, obstacle: :edge }
  expect rows_of(grid) == ["abc.", ".b.#"]
}

test "of several obstacles, a push names the first that it reaches" {
  var grid = grid_of([
    "ba#",
    "b#.",
    "b#.",
  ])

  b = id_of(grid, 'b')
  expect grid.push(b, :right) fails Stuck { piece: b, obstacle: :blocked(Cell(1, 1)) }
}

test "push_group says what would move, and moves nothing" {
  grid = grid_of(["ab."])
  (a, b) = (id_of(grid, 'a'), id_of(grid, 'b'))
  expect grid.push_group(a, :right) == [a, b]
  expect grid.push_group(b, :left) fails Stuck { piece: a, obstacle: :edge }
}

test "a push passes under what's on another layer" {
  var grid = grid_of(["aa.|.b#"])
  expect push(edit grid, 'a', :right) == ['a']
  expect rows_of(grid) == [".aa|.b#"]
}

test "a removed piece can't be pushed" {
  var grid = grid_of(["a."])
  a = id_of(grid, 'a')
  _ = grid.remove(a)
  expect grid.push(a, :right) fails NoSuchPiece { id: a }
}

test "a chain too long for recursion is pushed as one" {
  length = 100_000
  var grid = Grid<Int>(length + 1, 1)
  ids = List.filled_by(length, x => put(edit grid, x, x))
  last = ids[length - 1]
  expect grid.push(ids[0], :right) == ids
  expect grid.push(ids[0], :right) fails Stuck { piece: last, obstacle: :edge }
}
