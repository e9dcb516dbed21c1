// Lemmas about pieces that slide, which the proofs of pushing and of settling share.

part of polygrid

// A piece has a square on each side of its bounding box, so its corner is on the grid.
proof fn pose_is_inside<T: Owned>(grid: Grid<T>, id: PieceId) {
  require grid.pieces.has(id)
  claim grid.pieces[id].pose.x >= 0 and grid.pieces[id].pose.y >= 0
}

// Pieces that pass nothing land on nothing, so neither a push nor a settling checks its moves.
proof fn run_has_room<T: Owned>(
  grid: Grid<T>,
  direction: Direction,
  plan: Plan,
  moves: Map<PieceId, Pose>,
) {
  require grid.keeps_order(plan, direction)
  require every id: PieceId {
    0 <= plan.distance(id) <= Size.largest() and (moves.has(id) or plan.distance(id) == 0)
  }

  require every id, to in moves {
    grid.pieces.has(id) and is_slid(to, grid.pieces[id].pose, direction, plan.distance(id))
  }

  claim grid.allows(moves)

  prove every id, to in moves { grid.board.holds(grid.pieces[id].shape, to) } by {
    prove every square in grid.pieces[id].shape.square_list() {
      grid.board.contains(grid.pieces[id].shape.cell_of(to, square))
    } by {
      square_slides(grid, id, direction, plan.distance(id), to, square)
    }
  }

  prove every id: PieceId {
    every cell: Cell {
      if grid.would_cover(moves, id, cell) {
        grid.slides_onto(id, direction, plan.distance(id), cell)
      }
    }
  } by {
    cells_slide(grid, id, direction, plan.distance(id), moves.get(id) else grid.pieces[id].pose)
  }

  prove every id: PieceId {
    every cell: Cell {
      if grid.slides_onto(id, direction, plan.distance(id), cell) { grid.at(cell) != :blocked }
    }
  }

  // Of two cells in a line, the one behind stays behind, so no two pieces slide onto one cell.
  prove every id: PieceId {
    every other: PieceId {
      every cell: Cell {
        if grid.slides_onto(id, direction, plan.distance(id), cell)
            and grid.slides_onto(other, direction, plan.distance(other), cell) {
          id == other
        }
      }
    }
  }
}

// Whether a cell is that many steps ahead of one that a piece is on.
spec fn Grid.slides_onto(self, id: PieceId, direction: Direction, steps: Int, cell: Cell) -> Bool {
  any from: Cell {
    @at(from) == :piece(id) and cell.is_past(from, direction, steps)
  }
}

// When a piece slides, it comes to cover just the cells that are that far ahead of its own.
proof fn cells_slide<T: Owned>(
  grid: Grid<T>,
  id: PieceId,
  direction: Direction,
  distance: Size,
  to: Pose,
) {
  require grid.pieces.has(id) and is_slid(to, grid.pieces[id].pose, direction, distance)
  claim every cell: Cell {
    grid.pieces[id].shape.covers(to, cell) == grid.slides_onto(id, direction, distance, cell)
  }

  prove every square in grid.pieces[id].shape.square_list() {
    any from: Cell {
      grid.at(from) == :piece(id)
        and grid.pieces[id].shape.lands_on(grid.pieces[id].pose, square, from)
    }
  } by {
    square_slides(grid, id, direction, distance, to, square)
  }
}

// The same for one square, whose new cell may be outside the grid.
proof fn square_slides<T: Owned>(
  grid: Grid<T>,
  id: PieceId,
  direction: Direction,
  distance: Size,
  to: Pose,
  square: Square,
) {
  require grid.pieces.has(id) and grid.pieces[id].shape.square_list().has(square)
  require is_slid(to, grid.pieces[id].pose, direction, distance)
  claim any from: Cell {
    any cell: Cell {
      grid.at(from) == :piece(id)
        and grid.pieces[id].shape.lands_on(grid.pieces[id].pose, square, from)
        and grid.pieces[id].shape.lands_on(to, square, cell)
        and cell.is_past(from, direction, distance)
        and (grid.at(cell) == :outside) == not grid.board.contains(cell)
    }
  }

  shape = grid.pieces[id].shape
  pose = grid.pieces[id].pose
  (from, cell) = (shape.cell_of(pose, square), shape.cell_of(to, square))
  prove shape.lands_on(to, square, cell) and cell.is_past(from, direction, distance)
}

// What was in a cell is now as far ahead of it as it went, and a wall is still where it was.
proof fn occupant_slides<T: Owned>(
  before: Grid<T>,
  after: Grid<T>,
  direction: Direction,
  distances: Map<PieceId, Size>,
  from: Cell,
) {
  require after.is_slid_from(before, direction, distances)
  claim match before.at(from) {
    :empty => true
    :outside | :blocked => after.at(from) == before.at(from)
    :piece(id) => any to: Cell {
      after.at(to) == :piece(id) and to.is_past(from, direction, distances.get(id) else 0)
    }
  }

  if before.at(from) is :piece(id) {
    shape = before.pieces[id].shape
    (was, pose) = (before.pieces[id].pose, after.pieces[id].pose)
    prove after.has_slid(before, id, direction, distances.get(id) else 0)
    prove identical(after.piece(id)?.shape, before.piece(id)?.shape)
    if shape.square_list().first_where(square => shape.lands_on(was, square, from))
        is some(square) {
      to = shape.cell_of(pose, square)
      prove after.pieces[id].shape.lands_on(pose, square, to)
      prove after.at(to) == :piece(id) and to.is_past(from, direction, distances.get(id) else 0)
    }
  }
}

// What's in a cell was as far behind it as it went, and a wall was there all along.
proof fn occupant_came<T: Owned>(
  before: Grid<T>,
  after: Grid<T>,
  direction: Direction,
  distances: Map<PieceId, Size>,
  cell: Cell,
) {
  require after.is_slid_from(before, direction, distances)
  claim match after.at(cell) {
    :empty => true
    :outside | :blocked => before.at(cell) == after.at(cell)
    :piece(id) => before.slides_onto(id, direction, distances.get(id) else 0, cell)
  }

  if after.at(cell) is :piece(id) {
    cells_slide(before, id, direction, distances.get(id) else 0, after.pieces[id].pose)
  }
}
