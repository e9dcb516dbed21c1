// Takes the same random steps on a Grid and on the model, and compares them after each one.

import polygrid {
  Cell, Direction, Grid, NoSuchPiece, Obstacle, PieceId, Point, Pose, Rotation, Shape, Square,
  Stuck,
}
import random
import ./helpers { any_pose }
import ./model { Model, ModelPiece, cells_of, quarter_turns }

const width = 6
const height = 5

type Game {
  grid: Grid<Int>,
  model: Model,
  rng: random.Rng,
  max_levels: Int,
  has_pins: Bool,
  issued: List<PieceId> = [],
  history: List<(Grid<Int>, Model)> = [],
}

test "a grid agrees with the plain model" (seed: u64) { play(seed, layers: 2, max_levels: 1) }

test "so does one with tall pieces" (seed: u64) { play(seed, layers: 4, max_levels: 3) }

test "so does one with pins" (seed: u64) {
  max_levels = each(1, 3)
  play(seed, layers: max_levels + 1, max_levels, has_pins: true)
}

fn play(seed: u64, layers: Int, max_levels: Int, has_pins: Bool = false) {
  var game = Game {
    grid: Grid(width, height, layers),
    model: Model { width, height, layers },
    rng: random.new(seed),
    max_levels,
    has_pins,
  }

  // Most placements are refused, so it takes a run of them to get a crowded grid.
  for _ in 0..30 { game.place() }
  for _ in 0..40 {
    game.history.push((game.grid, game.model))
    game.step()
    game.compare()
  }
}

fn Game.step(edit self) {
  id = @rng.choice(@issued) else return @place()
  direction = Direction.all[@rng.below(4)]
  if @has_pins and @rng.below(3) == 0 { return @set_pin(id, is_pinned: @rng.below(3) > 0) }
  match @rng.below(17) {
    0..=2 => @place()
    3 => @remove(id)
    4 => @toggle_wall()
    5 => @rotate(id)
    6..=8 => @move_several()
    9 => @settle(direction)
    10 => @go_back()
    else => @push(id, direction)
  }
}

fn Game.compare(self) {
  for layer in 0..@model.layers {
    for y in 0..height {
      for x in 0..width {
        expect @grid.at(Cell(x, y, layer)) == @model.at(Cell(x, y, layer))
      }
    }
  }

  expect @grid.ids() == @model.pieces.map(piece => piece.id)
  for id in @issued {
    expect @grid.value(id) == @model.find(id)?.value
    expect @grid.is_pinned(id) == @model.is_pinned(id)
  }

  for expected in @model.pieces {
    piece = @grid.piece(expected.id) else panic("{expected.id} is missing")
    expect piece.pose == expected.pose
    expect piece.cells() == cells_of(expected.squares, expected.pose)
  }
}

// Returns a pose that's sometimes over the edge.
fn Game.next_pose(edit self) -> Pose {
  any_pose(edit @rng, width, height, @model.layers, least: -1)
}

fn Game.place(edit self) {
  // Scattered squares interlock far more often than connected ones.
  reach = 1 + @rng.below(3)
  drawn = List.filled_by(1 + @rng.below(4), _ => {
    Square(@rng.below(reach), @rng.below(3), @rng.below(@max_levels))
  })

  shape = if @max_levels == 1 {
    Shape.of(drawn.map(square => Point(square.x, square.y)))
  } else {
    Shape.of_squares(drawn)
  }

  (pose, value) = (@next_pose(), @rng.below(1000))
  obstacles = @grid.obstacles(shape, pose)
  squares = Set.of(drawn).keys().sorted_by(square => (square.level, square.y, square.x))
  expected = @model.obstacles(cells_of(squares, pose)).keys()
  expect obstacles == expected
  id = @grid.place(shape, pose, value) catch refused {
    expect expected.first() == refused.obstacle and refused.value == value
    return
  }

  expect expected.is_empty() and not @issued.has(id)
  @issued.push(id)
  @model.pieces.push(ModelPiece { id, squares, pose, value })
}

fn Game.remove(edit self, id: PieceId) {
  expect @grid.remove(id) == @model.find(id)?.value
  @model.pieces.retain(piece => piece.id != id)
}

fn Game.set_pin(edit self, id: PieceId, is_pinned: Bool) {
  var after = copy @model
  if edit after.find(id) is some(piece) { piece.is_pinned = is_pinned }
  @attempt(after, Set.of([id]), (edit grid) => if is_pinned {
    grid.pin(id)
  } else {
    grid.unpin(id)
  })
}

// Returns to any earlier turn, even one that was undone, so this is a redo as well as an undo.
fn Game.go_back(edit self) {
  (grid, model) = @history[@rng.below(@history.size)]
  @grid.restore(grid)
  @model = model
}

fn Game.toggle_wall(edit self) {
  pose = @next_pose()
  cell = Cell(pose.x, pose.y, pose.layer)
  if @model.walls.swap_remove(cell) { return @grid.unblock(cell) }
  @grid.unblock(cell)
  @grid.block(cell) catch obstacle {
    expect @model.obstacles([cell]).has(obstacle)
    return
  }

  expect @model.at(cell) == :empty
  @model.walls.add(cell)
}

fn Game.rotate(edit self, id: PieceId) {
  turn = Rotation.all[@rng.below(4)]
  var after = copy @model
  if edit after.find(id) is some(piece) {
    total = (quarter_turns(piece.pose.rotation) + quarter_turns(turn)) % 4
    piece.pose.rotation =
      Rotation.all.first_where(each => quarter_turns(each) == total) else panic("all four exist")
  }

  @attempt(after, Set.of([id]), (edit grid) => grid.rotate(id, turn))
}

// Often sends a piece to where another is, so that some of the moves are swaps.
fn Game.move_several(edit self) {
  ids = List.filled_by(@rng.below(4), _ => @issued[@rng.below(@issued.size)])
  var moves = Map<PieceId, Pose>(), after = copy @model
  for at, id in ids {
    neighbor = @model.find(ids[(at + 1) % ids.size])?.pose
    moves[id] = if @rng.below(3) > 0 and neighbor is some(pose) { pose } else { @next_pose() }
    if edit after.find(id) is some(piece) { piece.pose = moves[id] }
  }

  @attempt(after, Set.of(ids), (edit grid) => grid.move_all(moves))
}

fn Game.push(edit self, id: PieceId, direction: Direction) {
  if @model.is_pinned(id) {
    expect @grid.push(id, direction) fails Stuck { piece: id, obstacle: :piece(id) }
    return
  }

  var after = copy @model
  forced = if after.find(id) is none { Set.of([id]) } else { after.shove(id, direction) }
  before = copy @model
  @attempt(after, forced, (edit grid) => {
    group = grid.push(id, direction)
    expect Set.of(group) == forced and group.size == forced.size and group[0] == id
    for at in 1..group.size {
      expect group[..at].any(earlier => before.runs_into(earlier, group[at], direction))
    }
  })
}

fn Game.settle(edit self, direction: Direction) {
  layer = if @rng.below(2) == 0 { none } else { some(@rng.below(@model.layers)) }
  distances = @grid.settle(direction, layer)
  expect Map.of_pairs(distances.map((id, distance) => (id, Int(distance))))
    == @model.settle(direction, layer)
}

// Tries a change on the grid. `after` is the model with the same moves made, whether or not they're
// legal. If the grid refuses, its reason has to be true there.
fn Game.attempt(
  edit self,
  take after: Model,
  moved: Set<PieceId>,
  change: fn(edit Grid<Int>) fails Stuck | NoSuchPiece,
) {
  change(edit @grid) catch failure {
    match failure {
      Stuck(stuck) =>
        expect moved.has(stuck.piece) and after.collisions(stuck.piece).has(stuck.obstacle)
      NoSuchPiece(missing) => expect moved.has(missing.id) and after.find(missing.id) is none
    }

    return
  }

  expect after.is_legal() and moved.all(id => after.find(id) is not none)
  @model = after
}
