// A grid whose pieces cover several cells, in any shape.

pub module

must only panic explicitly

part gaps
part guards
part moving
part pinning
part pushing
part settling
part settling_tall
part sliding
part proofs/gaps
part proofs/pushing
part proofs/repeating
part proofs/settling
part proofs/settling_tall
part proofs/sliding

import ./board as boards { Board }
import ./geometry
import ./limits { Limits, horizon }
import ./plan as plans { Plan }
import ./shape as shapes

pub type BadSize = boards.BadSize
pub type Cell = geometry.Cell
pub type Direction = geometry.Direction
pub type Occupant = boards.Occupant
pub type PieceId = boards.PieceId
pub type Point = geometry.Point
pub type Pose = geometry.Pose
pub type Rotation = geometry.Rotation
pub type Shape = shapes.Shape
pub type ShapeError = shapes.ShapeError
pub type Square = geometry.Square

// A shape, and where it lies.
pub type Piece { pub readonly shape: Shape, pub readonly pose: Pose }
  claim @pose.cannot_overflow()

Piece is Equal

// Returns its cells level by level, each level in the reading order of the unrotated shape.
pub fn Piece.cells(self) -> List<Cell> {
  claim every cell: Cell { result.has(cell) == @covers(cell) }
  claim result.size == @shape.square_list().size and result.all_distinct(cell => cell)
  claim if @shape.levels == 1 { result.size == @shape.points.size }

  // The pose is the top left corner of the cells' bounding box, on the first of their layers.
  claim every cell in result {
    cell.x >= @pose.x and cell.y >= @pose.y and cell.layer >= @pose.layer
  }

  claim any cell in result { cell.layer == @pose.layer }
  claim (any cell in result { cell.x == @pose.x }) and any cell in result { cell.y == @pose.y }

  @shape.cells(@pose)
}

fn Piece.has_cell_on(self, layer: Int) -> Bool {
  claim result == @lies_on(layer)

  if @shape.levels == 1 { return layer == @pose.layer }
  @pose.layer <= layer < @pose.layer + @shape.levels
    and not @shape.points_on(layer - @pose.layer).is_empty()
}

pub spec fn Piece.covers(self, cell: Cell) -> Bool { @shape.covers(@pose, cell) }

pub spec fn Piece.lies_on(self, layer: Int) -> Bool {
  any square in @shape.square_list() { @pose.layer + square.level == layer }
}

// Holds pieces that each carry a T.
pub type Grid<T: Owned> {
  board: Board,
  pieces: Map<PieceId, Piece> = Map(),
  values: Map<PieceId, T> = Map(),
  pinned: Set<PieceId> = Set(),
  next_number: Int = 0,
}
  // A cell names a piece exactly when that piece covers it. Since a cell names just one, no two
  // pieces overlap.
  claim every id, piece in @pieces {
    every cell: Cell { (@board.at(cell) == :piece(id)) == piece.covers(cell) }
  }
  claim every cell: Cell {
    if @board.at(cell) is :piece(id) { @pieces.has(id) }
  }
  claim every _, piece in @pieces { @board.holds(piece.shape, piece.pose) }
  claim every id: PieceId { @values.has(id) == @pieces.has(id) }
  claim every id in @pinned { @pieces.has(id) }
  claim every id, _ in @pieces { id.number < @next_number }
  claim every id, _ in @pieces {
    every other, _ in @pieces { id == other or id.number != other.number }
  }
  claim every pub method except [value] { @next_number >= old @next_number }

// Something that's in the way.
pub type Obstacle = edge | blocked(Cell) | piece(PieceId)

Obstacle is Shown {
  fn text(self) -> Text {
    match self {
      :edge => "the edge of the grid is in the way"
      :blocked(cell) => "cell ({cell.x}, {cell.y}) is blocked on layer {cell.layer}"
      :piece(id) => "{id} is in the way"
    }
  }
}

// A placement was prevented, so here's the caller's value back.
pub data Refused<T: Owned> { obstacle: Obstacle, value: T }

Refused<T> is Shown {
  fn text(self) -> Text { "{@obstacle}" }
}

// Makes an empty grid. Memory for all of its cells is allocated at once.
pub fn Grid.new(width: Int, height: Int, layers: Int = 1) -> Grid<T> fails BadSize {
  claim succeeds
    == (width > 0 and height > 0 and layers > 0 and layers * height * width <= Size.max_items())
  claim if succeeds {
    result.width() == width and result.height() == height and result.layers() == layers
  }

  claim if succeeds {
    every cell: Cell {
      is_inside = 0 <= cell.x < width and 0 <= cell.y < height and 0 <= cell.layer < layers
      result.at(cell) == if is_inside { Occupant.empty } else { Occupant.outside }
    }
  }

  Grid { board: Board(width, height, layers) }
}

pub fn Grid.width(self) -> Size { @board.width }
pub fn Grid.height(self) -> Size { @board.height }
pub fn Grid.layers(self) -> Size { @board.layers }

// The number of pieces.
pub fn Grid.count(self) -> Size { @pieces.size }

// Returns the ids of all the pieces, in the order they were placed.
pub fn Grid.ids(self) -> List<PieceId> {
  claim every id: PieceId { result.has(id) == (@piece(id) is not none) }
  claim result.size == @count()
    and every i in 1..result.size { result[i - 1].number < result[i].number }

  @pieces.keys().sorted()
}

pub fn Grid.at(self, cell: Cell) -> Occupant { @board.at(cell) }

pub fn Grid.piece(self, id: PieceId) -> read Piece? { @pieces.get(id) }

// Returns the value itself, so "if edit grid.value(id) is some(value)" can change it in place.
pub fn Grid.value(self, id: PieceId) -> edit T? { @values.get(id) }

// Returns all that keeps a shape from being placed in a pose, with each obstacle listed once.
pub fn Grid.obstacles(self, shape: Shape, pose: Pose) -> List<Obstacle> {
  claim result.is_empty() == @has_room(shape, pose)
  claim every obstacle: Obstacle {
    result.has(obstacle) == @is_in_the_way(obstacle, shape, pose)
  }

  claim result.all_distinct(obstacle => obstacle)

  // Such a shape is wholly outside, and its cells' coordinates could overflow.
  if pose.x >= @width() or pose.y >= @height() or pose.layer >= @layers() { return [:edge] }
  var found = Set<Obstacle>()
  cells = shape.cells(pose)
  for at, cell in cells {
    invariant every obstacle: Obstacle {
      found.has(obstacle) == any done in cells[..at] { @obstacle_at(done) == obstacle }
    }

    if @obstacle_at(cell) is some(obstacle) { found.add(obstacle) }
  }

  prove @board.holds(shape, pose) == every cell in cells { @board.contains(cell) }
  prove every cell in cells {
    if @obstacle_at(cell) is some(obstacle) { found.has(obstacle) }
  }

  found.into_list()
}

fn Grid.obstacle_at(self, cell: Cell) -> Obstacle? {
  match @at(cell) {
    :empty => none
    :outside => :edge
    :blocked => :blocked(cell)
    :piece(id) => :piece(id)
  }
}

// Adds a piece, or fails with the first of its obstacles and hands the value back.
pub fn Grid.place(edit self, take shape: Shape, pose: Pose, take value: T) -> PieceId
    fails Refused<T> uses Random {
  claim succeeds == (old self).has_room(old shape, pose)
  claim if fails refused {
    identical(self, old self)
      and identical(refused.value, old value)
      and @is_in_the_way(refused.obstacle, old shape, pose)
  }

  claim if succeeds {
    result.number == old @next_number
      and (old self).piece(result) is none
      and @piece(result) is some(piece)
      and piece.shape == old shape
      and piece.pose == pose
      and not @is_pinned(result)
      and identical(@value(result), some(old value))
      and @is_same_except(old self, result)
  }

  if @obstacles(shape, pose).first() is some(obstacle) { fail Refused { obstacle, value } }
  id = PieceId(@next_number)
  piece = Piece { shape, pose }
  @next_number += 1
  @board.fill(piece.cells(), :piece(id))
  @pieces[id] = piece
  @values[id] = value
  id
}

// Takes a piece off the grid and returns its value, or returns none if it isn't there.
pub fn Grid.remove(edit self, id: PieceId) -> T? {
  claim identical(result, (old self).value(id))
  claim @piece(id) is none and @is_same_except(old self, id)

  piece = try @pieces.swap_remove(id)
  @board.fill(piece.cells(), :empty)
  _ = @pinned.swap_remove(id)
  @values.swap_remove(id)
}

// Keeps pieces out of one cell of one layer. It may be blocked already.
pub fn Grid.block(edit self, cell: Cell) fails Obstacle {
  claim succeeds == ((old self).at(cell) is :empty | :blocked)
  claim if succeeds { @at(cell) == :blocked } else { identical(self, old self) }
  claim every other: Cell { other == cell or @at(other) == (old self).at(other) }
  claim @has_pieces_of(old self)
  claim if fails obstacle {
    match obstacle {
      :edge => @at(cell) == :outside
      :blocked(_) => false
      :piece(id) => @at(cell) == :piece(id)
    }
  }

  match @at(cell) {
    :empty | :blocked => @board.set(cell, :blocked)
    :outside => fail :edge
    :piece(id) => fail :piece(id)
  }
}

// Frees a blocked cell. Any other cell stays as it is.
pub fn Grid.unblock(edit self, cell: Cell) {
  claim @at(cell) == if (old self).at(cell) == :blocked { :empty } else { (old self).at(cell) }
  claim every other: Cell { other == cell or @at(other) == (old self).at(other) }
  claim @has_pieces_of(old self)

  if @at(cell) == :blocked { @board.set(cell, :empty) }
}

// Goes back to a saved copy, for an undo or a redo. Assigning the copy would also wind back the
// count of ids, so that the next piece placed would have the number of one that was undone.
pub fn Grid.restore(edit self, take saved: Grid<T>) {
  claim @has_pieces_of(old saved) and @board.has_walls_of((old saved).board)
  claim every cell: Cell { @at(cell) == (old saved).at(cell) }
  claim every id: PieceId {
    @has_issued(id) == ((old self).has_issued(id) or (old saved).has_issued(id))
  }

  next_number = max(@next_number, saved.next_number)
  self = saved
  @next_number = next_number
}

// The claims are written in terms of these definitions, which are never compiled.

// Whether the grid has used up an id's number, and so can never issue that id from now on.
pub spec fn Grid.has_issued(self, id: PieceId) -> Bool { id.number < @next_number }

pub spec fn Grid.has_room(self, shape: Shape, pose: Pose) -> Bool {
  @board.holds(shape, pose) and every cell: Cell {
    if shape.covers(pose, cell) { @at(cell) == :empty }
  }
}

pub spec fn Grid.is_in_the_way(self, obstacle: Obstacle, shape: Shape, pose: Pose) -> Bool {
  match obstacle {
    :edge => not @board.holds(shape, pose)
    :blocked(cell) => shape.covers(pose, cell) and @at(cell) == :blocked
    :piece(id) => any cell: Cell { shape.covers(pose, cell) and @at(cell) == :piece(id) }
  }
}

// Whether two grids have the same pieces, in the same poses and with the same values and pins.
pub spec fn Grid.has_pieces_of(self, before: Grid<T>) -> Bool {
  every id: PieceId { @agrees_on(before, id) }
}

// Whether two grids differ in at most one piece.
pub spec fn Grid.is_same_except(self, before: Grid<T>, changed: PieceId) -> Bool {
  @board.has_walls_of(before.board)
    and every id: PieceId { id == changed or @agrees_on(before, id) }
}

// Whether an id finds the same piece, value and pin on two grids, or nothing on both.
pub spec fn Grid.agrees_on(self, before: Grid<T>, id: PieceId) -> Bool {
  identical(@piece(id), before.piece(id))
    and identical(@value(id), before.value(id))
    and @is_pinned(id) == before.is_pinned(id)
}
