// What's in each cell of a grid.

must only panic explicitly

import clock { random_id }
import ./geometry { Cell, Pose }
import ./shape { Shape }

// Refers to the piece that one placement added. A grid numbers its pieces from 0 as they're placed,
// and never reuses a number. Other grids and copies use the same numbers, so a random stamp tells
// their ids apart. The number comes first, since ids are ordered by their fields.
pub type PieceId { pub readonly number: Int, stamp: Int }

PieceId is Equal
PieceId is Ordered

PieceId is Shown {
  fn text(self) -> Text { "piece {@number}" }
}

// Each id draws its own stamp, since a copy of a grid would share one that was drawn for the grid.
// Random.below is faster, but it often repeats itself in a caller's tests with generated inputs.
internal fn PieceId.new(number: Int) -> PieceId {
  // The stamp is a fresh draw from 2^63 - 1 numbers, which is what README.md's odds rest on.
  claim any random_id(limit) returned stamp {
    limit == 9_223_372_036_854_775_807 and result.stamp == stamp
  }

  PieceId { number, stamp: random_id(Int.max_value()) }
}

// What's in a cell.
pub type Occupant = empty | outside | blocked | piece(PieceId)

// A grid needs at least one column, row and layer, and has to fit in a List.
pub data BadSize { width: Int, height: Int, layers: Int }

BadSize is Shown {
  fn text(self) -> Text {
    "a grid can't be {@width} by {@height} with {@layers} layers"
  }
}

// The cells are stored row by row, one layer after another.
internal type Board {
  pub readonly width: Size,
  pub readonly height: Size,
  pub readonly layers: Size,
  cells: List<Occupant>,
}
  claim @cells.size == @layers * @height * @width
  claim @width <= Size.max_items() and @height <= Size.max_items()
  claim every occupant in @cells { occupant != :outside }

internal fn Board.new(width: Int, height: Int, layers: Int) -> Board fails BadSize {
  claim fails == (min(width, min(height, layers)) < 1 or layers * height * width > Size.max_items())
  claim if succeeds {
    result.width == width and result.height == height and result.layers == layers
  }

  claim if succeeds {
    every cell: Cell { result.at(cell) is :empty | :outside }
  }

  size = cell_count(width, height, layers) else fail BadSize { width, height, layers }
  Board { width, height, layers, cells: List.filled(size, Occupant.empty) }
}

fn cell_count(width: Int, height: Int, layers: Int) -> Int? {
  if width < 1 or height < 1 or layers < 1 { return none }
  rows = try layers.checked_mul(height)
  count = try rows.checked_mul(width)
  if count <= Size.max_items() { count } else { none }
}

internal fn Board.contains(self, cell: Cell) -> Bool {
  0 <= cell.x < @width and 0 <= cell.y < @height and 0 <= cell.layer < @layers
}

internal fn Board.at(self, cell: Cell) -> Occupant {
  claim (result == :outside) == not @contains(cell)

  if @contains(cell) { @cells[@index(cell)] } else { :outside }
}

internal fn Board.set(edit self, cell: Cell, occupant: Occupant) {
  proved require @contains(cell) and occupant != :outside
  claim @has_size_of(old self)
  claim every other: Cell {
    @at(other) == if other == cell { occupant } else { (old self).at(other) }
  }

  @cells[@index(cell)] = occupant
}

internal fn Board.fill(edit self, cells: [Cell], occupant: Occupant) {
  proved require occupant != :outside and every cell in cells { @contains(cell) }
  claim @has_size_of(old self)
  claim every cell: Cell {
    @at(cell) == if cells.has(cell) { occupant } else { (old self).at(cell) }
  }

  for cell in cells { @set(cell, occupant) }
}

fn Board.index(self, cell: Cell) -> Size {
  proved require @contains(cell)
  claim result < @cells.size

  (cell.layer * @height + cell.y) * @width + cell.x
}

internal spec fn Board.has_size_of(self, other: Board) -> Bool {
  @width == other.width and @height == other.height and @layers == other.layers
}

// Whether two boards have the same edges and blocked cells.
internal spec fn Board.has_walls_of(self, other: Board) -> Bool {
  @has_size_of(other)
    and every cell: Cell { (@at(cell) == :blocked) == (other.at(cell) == :blocked) }
}

internal spec fn Board.holds(self, shape: Shape, pose: Pose) -> Bool {
  shape.is_within(pose, @width, @height, @layers)
}
