// Times each operation on a grid of a million cells, and checks its answers at that size.

import polygrid { Cell, Grid, PieceId, Pose, Rotation, Shape }
import random

const side = 1000

fn timed<E>(label: Str, work: fn() -> Int fails E) fails E {
  start = Clock.monotonic()
  count = work()
  Console.print("{label}: {count.with_commas()} in {Clock.monotonic() - start}")
}

fn scattered_pieces() {
  var grid = Grid<Int>(side, side), rng = random.new(1)
  shapes =
    ["####", "##\n##", "###\n.#.", "###\n#..", "##.\n.##"].map(picture => Shape.parse(picture))
  timed("placements tried", () => {
    for n in 0..200_000 {
      pose = Pose(rng.below(side), rng.below(side), rotation: Rotation.all[rng.below(4)])
      _ = grid.place(shapes[rng.below(shapes.size)], pose, n) catch _ { continue }
    }

    200_000
  })

  timed("occupied cells looked up", () => {
    var occupied = 0
    for y in 0..side {
      for x in 0..side { occupied += Int(grid.at(Cell(x, y)) is :piece(_)) }
    }

    if occupied != 4 * grid.count() { panic("each piece covers four cells") }
    occupied
  })

  timed("pieces pushed", () => {
    grid.ids().sum(id => (grid.push(id, :right).size catch _ { 0 }))
  })

  timed("pieces settled", () => grid.settle(:down).size)
  if not grid.settle(:down).is_empty() { panic("a settled grid is at rest") }
}

fn one_long_chain() {
  length = side * side
  var grid = Grid<Int>(length, 1)
  dot = Shape.parse("#")
  ids = List.filled_by(length / 2, x => grid.place(dot, Pose(x, 0), x))
  timed("pieces in one push", () => grid.push(ids[0], :right).size)
  timed("pieces settled far away", () => grid.settle(:right).size)
  if grid.at(Cell(length / 2, 0)) != :piece(ids[0]) { panic("the chain ends at the far edge") }
}

fn racks_and_pallets() {
  var grid = Grid<Int>(side / 2, side / 2, 4), rng = random.new(1)
  shapes = [Shape.box(2, 1, 3), Shape.parse_levels(["#.#", "###"]), Shape.rectangle(2, 2)]
  timed("tall and flat placements tried", () => {
    for n in 0..200_000 {
      pose =
        Pose(rng.below(side / 2), rng.below(side / 2), rng.below(4), Rotation.all[rng.below(4)])
      _ = grid.place(shapes[rng.below(shapes.size)], pose, n) catch _ { continue }
    }

    200_000
  })

  timed("tall and flat pieces pushed", () => {
    grid.ids().sum(id => (grid.push(id, :right).size catch _ { 0 }))
  })

  var whole = copy grid
  timed("pieces settled with every layer", () => whole.settle(:down).size)
  timed("pieces settled with one layer", () => grid.settle(:down, layer: 0).size)
  if not grid.settle(:down, layer: 0).is_empty() { panic("a settled layer is at rest") }
  _ = grid.settle(:down)
  if grid.ids().any(id => grid.piece(id) != whole.piece(id)) {
    panic("the rest settles as it would have")
  }
}

fn one_post_and_a_chain() {
  length = side * side / 2
  var grid = Grid<Int>(length, 1, 2)
  post = grid.place(Shape.box(1, 1, 2), Pose(0, 0), 0)
  dot = Shape.parse("#")
  for x in 1..length / 2 { _ = grid.place(dot, Pose(x, 0, 1), x) }
  timed("pieces forced far away", () => grid.settle(:right, layer: 0).size)
  if grid.at(Cell(length / 2, 0)) != :piece(post) { panic("the chain ends at the far edge") }
}

fn bolted_racks() {
  var grid = Grid<Int>(side / 2, side, 2)
  (post, dot) = (Shape.box(1, 1, 2), Shape.parse("#"))
  var racks = List<PieceId>(), crates = List<PieceId>()
  for y in 0..side {
    for x in 0..side / 2 by 4 {
      crates.push(grid.place(dot, Pose(x, y), 0))
      racks.push(grid.place(post, Pose(x + 3, y), 1))
    }
  }

  timed("pieces pinned", () => {
    for id in racks { grid.pin(id) }
    racks.size
  })

  timed("pieces settled against pins", () => grid.settle(:right, layer: 0).size)
  timed("pushes refused by pins", () => {
    refused = crates.count(id => (grid.push(id, :right).size catch _ { 0 }) == 0)
    if refused != crates.size { panic("each crate is up against a rack") }
    refused
  })

  if racks.any(id => grid.piece(id) is some(rack) and rack.pose.x % 4 != 3) {
    panic("a pinned rack stays")
  }
}

// Each call for one layer looks through the pieces of all the others.
fn deep_shelves() {
  var grid = Grid<Int>(32, 32, 1000)
  dot = Shape.parse("#")
  for layer in 0..grid.layers() {
    for y in 0..16 {
      for x in 0..32 { _ = grid.place(dot, Pose(x, y, layer), 0) }
    }
  }

  var whole = copy grid
  timed("pieces settled on 1,000 layers at once", () => whole.settle(:down).size)
  timed("pieces settled on 1,000 layers in turn", () => {
    var moved = 0
    for layer in 0..grid.layers() { moved += grid.settle(:down, layer).size }
    moved
  })

  if grid.ids().any(id => grid.piece(id) != whole.piece(id)) { panic("both ways end alike") }
}

fn main() {
  scattered_pieces()
  one_long_chain()
  racks_and_pallets()
  one_post_and_a_chain()
  bolted_racks()
  deep_shelves()
}
