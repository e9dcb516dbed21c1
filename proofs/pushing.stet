// Lemmas for the claims in pushing.stet.

part of polygrid

// A group that can slide has all that a push forces, so no such group has a piece that's stopped.
proof fn stopped_push_has_no_group<T: Owned>(grid: Grid<T>, id: PieceId, direction: Direction) {
  claim every piece: PieceId {
    every obstacle: Obstacle {
      if grid.stops_push(id, direction, piece, obstacle) { not grid.can_be_pushed(id, direction) }
    }
  }

  prove every group: List<PieceId> {
    if grid.can_slide(group, direction) { grid.is_closed(group, direction) }
  }
}

// A group that can slide lands on nothing, so a push needn't check its moves.
proof fn group_has_room<T: Owned>(
  grid: Grid<T>,
  group: [PieceId],
  direction: Direction,
  moves: Map<PieceId, Pose>,
) {
  require grid.can_slide(group, direction)
  require every id: PieceId { moves.has(id) == group.has(id) }
  require every id, to in moves { is_slid(to, grid.pieces[id].pose, direction, 1) }
  claim grid.allows(moves)

  prove every id, to in moves { grid.board.holds(grid.pieces[id].shape, to) } by {
    prove every square in grid.pieces[id].shape.square_list() {
      0 <= grid.pieces[id].shape.column(to, square) < grid.width()
        and 0 <= grid.pieces[id].shape.row(to, square) < grid.height()
        and 0 <= to.layer + square.level < grid.layers()
    } by {
      square_steps(grid, id, direction, to, square)
    }
  }

  prove every id, to in moves {
    every cell: Cell {
      if grid.pieces[id].shape.covers(to, cell) { grid.steps_onto(id, direction, cell) }
    }
  } by {
    prove every square in grid.pieces[id].shape.square_list() {
      any from: Cell {
        grid.at(from) == :piece(id)
          and grid.pieces[id].shape.lands_on(to, square, from.step(direction))
      }
    } by {
      square_steps(grid, id, direction, to, square)
    }
  }

  // A piece that stays isn't ahead of a member, and two members can't step onto the same cell.
  prove every id: PieceId {
    every cell: Cell {
      if grid.would_cover(moves, id, cell) {
        if group.has(id) {
          grid.steps_onto(id, direction, cell)
        } else {
          grid.at(cell) == :piece(id)
        }
      }
    }
  }
}

spec fn Grid.steps_onto(self, id: PieceId, direction: Direction, cell: Cell) -> Bool {
  any from: Cell { @at(from) == :piece(id) and from.step(direction) == cell }
}

// When a piece slides, each of its squares lands one step from a cell that the piece was on.
proof fn square_steps<T: Owned>(
  grid: Grid<T>,
  id: PieceId,
  direction: Direction,
  to: Pose,
  square: Square,
) {
  require grid.pieces.has(id) and grid.pieces[id].shape.square_list().has(square)
  require is_slid(to, grid.pieces[id].pose, direction, 1)
  claim any from: Cell {
    grid.at(from) == :piece(id) and grid.pieces[id].shape.lands_on(to, square, from.step(direction))
  }

  shape = grid.pieces[id].shape
  pose = grid.pieces[id].pose
  from = Cell {
    x: shape.column(pose, square),
    y: shape.row(pose, square),
    layer: pose.layer + square.level,
  }

  prove grid.at(from) == :piece(id)
}
