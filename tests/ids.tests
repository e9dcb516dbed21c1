// An id belongs to the placement that returned it. On any grid, it finds that piece or nothing.

import clock { FakeRandom }
import polygrid { Cell, Direction, Grid, NoSuchPiece, PieceId, Pose }
import random
import ./helpers { pin_some, put, scattered }

test "an id from a bag finds nothing in a chest" {
  var bag = Grid<Text>(3, 1), chest = Grid<Text>(3, 1)
  apple = put(edit bag, 0, "apple")
  crown = put(edit chest, 0, "crown")
  expect "{apple}" == "piece 0" and "{crown}" == "piece 0"
  expect chest.piece(apple) is none and chest.value(apple) is none
  expect chest.remove(apple) is none
  expect chest.move(apple, Pose(1, 0)) fails NoSuchPiece { id: apple }
  expect chest.rotate(apple) fails NoSuchPiece { id: apple }
  expect chest.push(apple, :right) fails NoSuchPiece { id: apple }
  expect chest.push_group(apple, :right) fails NoSuchPiece { id: apple }
  expect apple != crown
  expect chest.at(Cell(0, 0)) == :piece(crown) and chest.value(crown) == "crown"
}

test "an id from a bag holds up the moves that come with it in a chest" {
  var bag = Grid<Text>(3, 1), chest = Grid<Text>(3, 1)
  apple = put(edit bag, 0, "apple")
  crown = put(edit chest, 0, "crown")
  moves = Map.of_pairs([(crown, Pose(1, 0)), (apple, Pose(2, 0))])
  expect chest.check_moves(moves) fails NoSuchPiece { id: apple }
  expect chest.move_all(moves) fails NoSuchPiece { id: apple }
  expect chest.at(Cell(0, 0)) == :piece(crown)
}

test "a grid and its copy share only the ids from before the copy, whichever is restored" {
  var grid = Grid<Text>(3, 1)
  rock = put(edit grid, 1, "rock")
  var trial = copy grid
  shield = put(edit trial, 2, "shield")
  sword = put(edit grid, 0, "sword")
  expect grid.value(rock) == "rock" and trial.value(rock) == "rock"
  expect grid.value(shield) is none and trial.value(sword) is none

  kept = copy grid
  grid.restore(trial)
  expect grid.value(rock) == "rock" and grid.value(shield) == "shield" and grid.value(sword) is none
  grid.restore(kept)
  expect grid.value(rock) == "rock" and grid.value(sword) == "sword" and grid.value(shield) is none
  expect "{put(edit grid, 2, "rope")}" == "piece 2"
}

test "after an undo by assigning a copy, an old id doesn't find the next piece" {
  var grid = Grid<Text>(3, 1)
  saved = copy grid
  sword = put(edit grid, 0, "sword")
  grid = saved
  shield = put(edit grid, 0, "shield")
  expect grid.remove(sword) is none
  expect grid.at(Cell(0, 0)) == :piece(shield) and grid.value(shield) == "shield"
}

// The worst luck, in which every draw is the same.
type StuckRandom {}

StuckRandom is Random {
  fn below(self, _n: Int) -> Int { 0 }
  fn bytes(self, n: Int) -> List<u8> { List.filled(n, u8(0)) }
}

test "one grid never issues an id twice, whatever is drawn" with Random = StuckRandom {} {
  var grid = Grid<Text>(3, 1)
  saved = copy grid
  removed = put(edit grid, 0, "apple")
  _ = grid.remove(removed)
  undone = put(edit grid, 0, "sword")
  grid.restore(saved)
  shield = put(edit grid, 0, "shield")
  expect grid.value(removed) is none and grid.value(undone) is none and grid.ids() == [shield]
}

test "one grid's ids differ even if the source of chance starts afresh for each" (seed: u64) {
  var grid = Grid<Text>(3, 1)
  first = with Random = FakeRandom { seed } { put(edit grid, 0, "crate") }
  expect grid.remove(first) == "crate"
  second = with Random = FakeRandom { seed } { put(edit grid, 0, "crate") }
  expect grid.piece(first) is none and grid.ids() == [second]
}

// This fills a grid in the way that README.md shows.
fn seeded_level(seed: u64) -> Grid<Text> {
  var rng = random.new(seed), level = Grid<Text>(3, 1)
  for name in ["axe", "rope", "crate"] {
    _ = put(edit level, rng.below(3), name) catch _ { continue }
  }

  level
}

test "two levels from one seed have the same layout, and share no id" (seed: u64) {
  (first, second) = (seeded_level(seed), seeded_level(seed))
  expect first.count() > 0 and first.count() == second.count()
  for at, id in first.ids() {
    twin = second.ids()[at]
    expect first.piece(id) == second.piece(twin) and first.value(id) == second.value(twin)
    expect first.piece(twin) is none and second.piece(id) is none
  }
}

// Each run draws new stamps for its ids.
test "the same calls give the same numbers, orders and messages" (seed: u64) {
  (max_levels, has_pins) = (each(1, 3), each(false, true))
  expect transcript(seed, max_levels, has_pins) == transcript(seed, max_levels, has_pins)
}

fn transcript(seed: u64, max_levels: Int, has_pins: Bool) -> List<Text> {
  var rng = random.new(seed), grid = scattered(12, 12, max_levels, edit rng), lines = List<Text>()
  if has_pins { pin_some(edit grid, edit rng) }
  for id in grid.ids() {
    lines.push(("{grid.push(id, Direction.all[rng.below(4)])}") catch failure { "{failure}" })
  }

  lines + ["{grid.ids()}", "{grid.settle(:down)}", "{grid.settle(:left, layer: 0)}"]
}

// Grids that are made, copied and restored at random. A placement is known by its position in
// `issued`, and that's also the value of its piece.
type World { holders: List<Holder>, issued: List<PieceId> = [], rng: random.Rng }

// A grid, with the placements that it should hold, in order, and the number that it should use
// next.
type Holder { grid: Grid<Int>, held: List<Int> = [], next_number: Int = 0 }

const width = 4

fn Holder.new() -> Holder { Holder { grid: Grid(width, 1) } }

test "on every grid, each id finds the piece that it was given for, or nothing" (seed: u64) {
  var world = World { holders: [Holder(), Holder(), Holder()], rng: random.new(seed) }
  for _ in 0..30 {
    world.step()
    for edit holder in world.holders { holder.compare(world.issued) }
  }
}

fn World.step(edit self) {
  other = copy @holders[@rng.below(@holders.size)]
  edit holder = @holders[@rng.below(@holders.size)]
  match @rng.below(10) {
    0 => holder = Holder()
    1 => holder = other
    2 | 3 => {
      holder.grid.restore(other.grid)
      holder.held = other.held
      holder.next_number = max(holder.next_number, other.next_number)
    }
    4 => {
      placement = @rng.choice(holder.held) else return
      expect holder.grid.remove(@issued[placement]) == placement
      holder.held.retain(each => each != placement)
    }
    else => {
      id = put(edit holder.grid, @rng.below(width), @issued.size) catch _ { return }
      expect "{id}" == "piece {holder.next_number}" and not @issued.has(id)
      holder.next_number += 1
      holder.held.push(@issued.size)
      @issued.push(id)
    }
  }
}

fn Holder.compare(edit self, issued: [PieceId]) {
  for placement, id in issued {
    if @held.has(placement) {
      expect @grid.value(id) == placement
      expect @grid.piece(id) is some(piece) and @grid.at(piece.cells()[0]) == :piece(id)
    } else {
      expect_no_piece(edit @grid, id)
    }
  }

  expect @grid.ids() == @held.map(placement => issued[placement])
}

// Tries every call that takes an id.
fn expect_no_piece(edit grid: Grid<Int>, id: PieceId) {
  moves = Map.of_pairs([(id, Pose(0, 0))])
  expect grid.piece(id) is none and grid.value(id) is none
  expect grid.pin(id) fails NoSuchPiece { id }
  expect grid.unpin(id) fails NoSuchPiece { id }
  expect not grid.is_pinned(id)
  expect grid.remove(id) is none
  expect grid.move(id, Pose(0, 0)) fails NoSuchPiece { id }
  expect grid.rotate(id) fails NoSuchPiece { id }
  expect grid.check_moves(moves) fails NoSuchPiece { id }
  expect grid.move_all(moves) fails NoSuchPiece { id }
  expect grid.push_group(id, :right) fails NoSuchPiece { id }
  expect grid.push(id, :right) fails NoSuchPiece { id }
}
