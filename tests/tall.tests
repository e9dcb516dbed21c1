// Pieces that span several layers.

import polygrid { Cell, Grid, Pose, Refused, Shape, Stuck }
import ./helpers { crate, post }
import ./pictures { grid_of, id_of, rows_of }

const table: Shape = Shape.parse_levels(["#.#", "###"])
const crane: Shape = Shape.parse_levels(["#..", "###"])

test "each level lies on the next layer, and an empty one covers nothing" {
  var grid = Grid<Char>(4, 1, 4)
  shape = Shape.parse_levels([".", "..#", ".", ".##", "."])
  expect grid.place(shape, Pose(1, 0, each(2, -1)), 's') fails Refused { obstacle: :edge, .. }
  id = grid.place(shape, Pose(1, 0, 1), 's')
  expect grid.piece(id)?.cells() == [Cell(2, 0, 1), Cell(1, 0, 3), Cell(2, 0, 3)]
  expect rows_of(grid) == ["....|..s.|....|.ss."]
}

test "a table is placed over a crate, and removed, as one piece" {
  var grid = Grid<Char>(3, 1, 2)
  c = grid.place(crate, Pose(2, 0, 0), 'c')
  grid.block(Cell(0, 0, 1))
  expect grid.obstacles(table, Pose(0, 0, 0)) == [:piece(c), :blocked(Cell(0, 0, 1))]
  expect grid.place(table, Pose(0, 0, 0), 't') fails Refused { obstacle: :piece(c), value: 't' }

  grid.unblock(Cell(0, 0, 1))
  grid.move(c, Pose(1, 0, 0))
  t = grid.place(table, Pose(0, 0, 0), 't')
  expect grid.count() == 2 and rows_of(grid) == ["tct|ttt"]
  expect grid.remove(t) == 't' and rows_of(grid) == [".c.|..."]
}

test "a shape that starts below the first layer still meets what's above" {
  var grid = grid_of(["c"])
  c = id_of(grid, 'c')
  expect grid.obstacles(post, Pose(0, 0, -1)) == [:edge, :piece(c)]
  expect grid.obstacles(post, Pose(0, 0, 0)) == [:piece(c), :edge]
}

test "a crane turns all its levels within one box, or none of them" {
  var grid = Grid<Char>(3, 3, 2)
  id = grid.place(crane, Pose(0, 0, 0), 'c')
  grid.rotate(id)
  expect grid.piece(id)?.cells() == [Cell(0, 0, 0), Cell(0, 0, 1), Cell(0, 1, 1), Cell(0, 2, 1)]
  grid.rotate(id)
  expect rows_of(grid) == ["..c|ccc", "...|...", "...|..."]
  grid.block(Cell(0, 1, 1))
  expect grid.rotate(id) fails Stuck { piece: id, obstacle: :blocked(Cell(0, 1, 1)) }
  expect rows_of(grid) == ["..c|ccc", "...|#..", "...|..."]
}

test "a push passes from layer to layer, and an obstacle on any of them stops it" {
  var grid = grid_of(["ap....|cpb.#."])
  (a, p, b) = (id_of(grid, 'a'), id_of(grid, 'p'), id_of(grid, 'b'))
  expect grid.push(a, :right) == [a, p, b]
  expect rows_of(grid) == [".ap...|c.pb#."]
  expect grid.push(a, :right) fails Stuck { piece: b, obstacle: :blocked(Cell(4, 0, 1)) }
  expect rows_of(grid) == [".ap...|c.pb#."]
}

test "a crate pushes a table by its leg, and what's on top stays" {
  var grid = grid_of(["tat.|ttt.|.b.."])
  (t, a) = (id_of(grid, 't'), id_of(grid, 'a'))
  expect grid.push(a, :right) == [a, t]
  expect grid.push(a, :right) fails Stuck { piece: t, obstacle: :edge }
  expect rows_of(grid) == [".tat|.ttt|.b.."]
}

test "a post changes layers whole, alone or with others" {
  var grid = grid_of(["p|p|c"])
  (p, c) = (id_of(grid, 'p'), id_of(grid, 'c'))
  expect grid.move(p, Pose(0, 0, 1)) fails Stuck { piece: p, obstacle: :piece(c) }
  too_high = Map.of_pairs([(p, Pose(0, 0, 2)), (c, Pose(0, 0, 0))])
  expect grid.move_all(too_high) fails Stuck { piece: p, obstacle: :edge }
  expect rows_of(grid) == ["p|p|c"]
  grid.move_all(Map.of_pairs([(p, Pose(0, 0, 1)), (c, Pose(0, 0, 0))]))
  expect rows_of(grid) == ["c|p|p"]
}

test "settling one layer moves pieces on others, as far as they're forced" {
  var grid = grid_of(["p....#...|p.q......|b.q.a...."])
  (p, q, a, b) = (id_of(grid, 'p'), id_of(grid, 'q'), id_of(grid, 'a'), id_of(grid, 'b'))
  expect grid.settle(:right, layer: 0) == Map.of_pairs([(p, Size(4)), (q, 3), (a, 2)])
  expect rows_of(grid) == ["....p#...|....pq...|b....qa.."]
  expect grid.settle(:right, layer: 0).is_empty()
  expect grid.settle(:right) == Map.of_pairs([(q, Size(2)), (a, 2), (b, 6)])
  expect rows_of(grid) == ["....p#...|....p..q.|......bqa"]
}

test "an empty level doesn't settle with its layer" {
  var grid = grid_of(["t....|c....|t..#."])
  (t, c) = (id_of(grid, 't'), id_of(grid, 'c'))
  expect grid.settle(:right, layer: 1) == Map.of_pairs([(c, Size(4))])
  expect grid.settle(:right, layer: 0) == Map.of_pairs([(t, Size(2))])
  expect rows_of(grid) == ["..t..|....c|..t#."]
}

test "a piece that's only just reached stays, and one that's stuck holds the layer back" {
  var grid = grid_of(["p..#..|p..a..", "q.....|qb.#.."])
  (p, q, b) = (id_of(grid, 'p'), id_of(grid, 'q'), id_of(grid, 'b'))
  expect grid.settle(:right, layer: 0) == Map.of_pairs([(p, Size(2)), (q, 1), (b, 1)])
  expect rows_of(grid) == ["..p#..|..pa..", ".q....|.qb#.."]
}

test "a post that settles upward forces a step, which forces a crate two layers away" {
  var grid = Grid<Char>(2, 9, 3)
  grid.block(Cell(0, 2, 0))
  p = grid.place(post, Pose(0, 8, 0), 'p')
  s = grid.place(Shape.parse_levels(["#.", "##"]), Pose(0, 6, 1), 's')
  a = grid.place(crate, Pose(1, 3, 2), 'a')
  b = grid.place(crate, Pose(0, 0, 2), 'b')
  expect grid.settle(:up, layer: 0) == Map.of_pairs([(p, Size(5)), (s, 4), (a, 2)])
  expect grid.at(Cell(1, 1, 2)) == :piece(a) and grid.at(Cell(0, 0, 2)) == :piece(b)
}

// One push at a time, this would take 600 million steps.
test "a post sweeps a long row of crates on another layer to the far edge" {
  count = 20_000
  var grid = Grid<Int>(3 * count, 1, 2)
  ids = List.filled_by(count, n => {
    if n == 0 {
      grid.place(post, Pose(0, 0, 0), n)
    } else {
      grid.place(crate, Pose(2 * n, 0, 1), n)
    }
  })

  distances = grid.settle(:right, layer: 0)
  for n, id in ids {
    expect distances[id] == 2 * count - n and grid.at(Cell(2 * count + n, 0, 1)) == :piece(id)
  }
}
