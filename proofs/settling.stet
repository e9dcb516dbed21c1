// Lemmas for the claims in settling.stet.

part of polygrid

// If each cell stays behind the first thing that's ahead of it, it stays behind the others too.
proof fn keeps_order<T: Owned>(
  grid: Grid<T>,
  plan: Plan,
  direction: Direction,
  group: [PieceId],
  from: Cell,
  to: Cell,
) {
  require grid.is_self_contained(group, direction)
  require grid.fits(plan, direction, group)
  require grid.at(from) is :piece(id) and group.has(id)
  require to.is_ahead_of(from, direction) and grid.at(to) != :empty
  decreases to.along(direction) - from.along(direction)
  claim grid.ends_behind(from, to, plan, direction, group)

  stop = grid.stop_ahead(from, direction)
  prove grid.stays_behind(from, stop, plan, direction)
  stop_is_in_group(grid, direction, group, from)
  if stop != to and grid.at(stop) is :piece(_) {
    keeps_order(grid, plan, direction, group, stop, to)
  }
}

// Like stays_behind, but only the group moves, and none of it goes backward.
spec fn Grid.ends_behind(
  self,
  from: Cell,
  to: Cell,
  plan: Plan,
  direction: Direction,
  group: [PieceId],
) -> Bool {
  lead = if @at(to) is :piece(id) and group.has(id) { max(0, plan.distance(id)) } else { 0 }
  from.along(direction) + travel(@at(from), plan) < to.along(direction) + lead
}

// So no piece goes as far as the grid is long.
proof fn stays_inside<T: Owned>(
  grid: Grid<T>,
  plan: Plan,
  direction: Direction,
  group: [PieceId],
  id: PieceId,
) {
  require grid.is_self_contained(group, direction)
  require grid.fits(plan, direction, group) and group.has(id)
  claim plan.distance(id) < Size.max_items()

  piece = grid.pieces[id]
  square = piece.shape.square_list()[0]
  (x, y) = (piece.shape.column(piece.pose, square), piece.shape.row(piece.pose, square))
  from = Cell { x, y, layer: piece.pose.layer + square.level }
  prove grid.at(from) == :piece(id)
  beyond = match direction {
    :up => Cell { ..from, y: -1 }
    :down => Cell { ..from, y: grid.height() }
    :left => Cell { ..from, x: -1 }
    :right => Cell { ..from, x: grid.width() }
  }

  keeps_order(grid, plan, direction, group, from, beyond)
}

// The pieces of the group can slide as such a plan says, while the others stay.
proof fn run_is_clear<T: Owned>(
  grid: Grid<T>,
  plan: Plan,
  direction: Direction,
  group: [PieceId],
  distances: Map<PieceId, Size>,
) {
  require grid.is_self_contained(group, direction)
  require grid.fits(plan, direction, group)
  require every id: PieceId {
    (distances.get(id) else 0) == if group.has(id) { plan.distance(id) } else { 0 }
  }

  claim grid.has_clear_run(direction, distances)

  prove every from: Cell {
    every to: Cell {
      if grid.at(from) is :piece(id)
          and group.has(id)
          and to.is_ahead_of(from, direction)
          and grid.at(to) != :empty {
        grid.ends_behind(from, to, plan, direction, group)
      }
    }
  } by {
    keeps_order(grid, plan, direction, group, from, to)
  }
}

// A piece has a square on each side of its bounding box, so its corner is on the grid.
proof fn pose_is_inside<T: Owned>(grid: Grid<T>, id: PieceId) {
  require grid.pieces.has(id)
  claim grid.pieces[id].pose.x >= 0 and grid.pieces[id].pose.y >= 0
}

// Pieces that have a clear run land on nothing, so settling needn't check its moves.
proof fn run_has_room<T: Owned>(
  grid: Grid<T>,
  direction: Direction,
  distances: Map<PieceId, Size>,
  moves: Map<PieceId, Pose>,
) {
  require grid.has_clear_run(direction, distances)
  require every id: PieceId { moves.has(id) == distances.has(id) }
  require every id, to in moves {
    grid.pieces.has(id) and is_slid(to, grid.pieces[id].pose, direction, distances[id])
  }

  claim grid.allows(moves)

  prove every id, to in moves { grid.board.holds(grid.pieces[id].shape, to) } by {
    prove every square in grid.pieces[id].shape.square_list() {
      0 <= grid.pieces[id].shape.column(to, square) < grid.width()
        and 0 <= grid.pieces[id].shape.row(to, square) < grid.height()
        and 0 <= to.layer + square.level < grid.layers()
    } by {
      square_slides(grid, id, direction, distances[id], to, square)
    }
  }

  prove every id: PieceId {
    every cell: Cell {
      if grid.would_cover(moves, id, cell) {
        grid.slides_onto(id, direction, distances.get(id) else 0, cell)
      }
    }
  } by {
    cells_slide(
      grid,
      id,
      direction,
      distances.get(id) else 0,
      moves.get(id) else grid.pieces[id].pose,
    )
  }
}

// Whether a cell is that many steps ahead of one that a piece is on.
spec fn Grid.slides_onto(self, id: PieceId, direction: Direction, steps: Int, cell: Cell) -> Bool {
  any from: Cell {
    @at(from) == :piece(id) and cell.is_past(from, direction, steps)
  }
}

// When a piece slides, it comes to cover just the cells that are that far ahead of its own.
proof fn cells_slide<T: Owned>(
  grid: Grid<T>,
  id: PieceId,
  direction: Direction,
  distance: Size,
  to: Pose,
) {
  require grid.pieces.has(id) and is_slid(to, grid.pieces[id].pose, direction, distance)
  claim every cell: Cell {
    grid.pieces[id].shape.covers(to, cell) == grid.slides_onto(id, direction, distance, cell)
  }

  prove every square in grid.pieces[id].shape.square_list() {
    any from: Cell {
      grid.at(from) == :piece(id)
        and grid.pieces[id].shape.lands_on(grid.pieces[id].pose, square, from)
    }
  } by {
    square_slides(grid, id, direction, distance, to, square)
  }
}

// The same for one square, whose new cell may be outside the grid.
proof fn square_slides<T: Owned>(
  grid: Grid<T>,
  id: PieceId,
  direction: Direction,
  distance: Size,
  to: Pose,
  square: Square,
) {
  require grid.pieces.has(id) and grid.pieces[id].shape.square_list().has(square)
  require is_slid(to, grid.pieces[id].pose, direction, distance)
  claim any from: Cell {
    any cell: Cell {
      grid.at(from) == :piece(id)
        and grid.pieces[id].shape.lands_on(grid.pieces[id].pose, square, from)
        and grid.pieces[id].shape.lands_on(to, square, cell)
        and cell.is_past(from, direction, distance)
        and (grid.at(cell) == :outside) == not grid.board.contains(cell)
    }
  }

  shape = grid.pieces[id].shape
  pose = grid.pieces[id].pose
  from = Cell {
    x: shape.column(pose, square),
    y: shape.row(pose, square),
    layer: pose.layer + square.level,
  }

  cell = Cell {
    x: shape.column(to, square),
    y: shape.row(to, square),
    layer: pose.layer + square.level,
  }

  prove shape.lands_on(to, square, cell) and cell.is_past(from, direction, distance)
}

// If a group could slide after the pieces had gone furthest, they could have gone further.
proof fn comes_to_rest<T: Owned>(
  before: Grid<T>,
  after: Grid<T>,
  direction: Direction,
  layer: Int?,
  distances: Map<PieceId, Size>,
) {
  require after.is_slid_from(before, direction, distances)
  require before.has_clear_run(direction, distances)
  require before.are_furthest(distances, direction, layer)
  claim after.is_at_rest(direction, layer)

  prove every group: List<PieceId> {
    if after.can_slide(group, direction) {
      every id in group { not after.lies_on(id, layer) }
    }
  } by {
    plan = Plan { listed: distances, pushed: group }
    prove every cell: Cell {
      if before.at(cell) is :piece(_) {
        before.stays_behind(cell, before.stop_ahead(cell, direction), plan, direction)
      }
    } by {
      step_is_clear(
        before,
        after,
        direction,
        distances,
        group,
        cell,
        before.stop_ahead(cell, direction),
      )
    }

    prove every id: PieceId { before.stops_in_time(id, plan, direction) }
  }
}

// A group that can slide after a clear run passes nothing with its next step either.
proof fn step_is_clear<T: Owned>(
  before: Grid<T>,
  after: Grid<T>,
  direction: Direction,
  distances: Map<PieceId, Size>,
  group: [PieceId],
  from: Cell,
  to: Cell,
) {
  require after.is_slid_from(before, direction, distances)
  require before.has_clear_run(direction, distances) and after.can_slide(group, direction)
  require before.at(from) is :piece(_) and before.at(to) != :empty
  require to.is_ahead_of(from, direction)
  claim before.stays_behind(from, to, Plan { listed: distances, pushed: group }, direction)

  occupant_slides(before, after, direction, distances, from)
  occupant_slides(before, after, direction, distances, to)
}

// What was in a cell is now as far ahead of it as it went, and a wall is still where it was.
proof fn occupant_slides<T: Owned>(
  before: Grid<T>,
  after: Grid<T>,
  direction: Direction,
  distances: Map<PieceId, Size>,
  from: Cell,
) {
  require after.is_slid_from(before, direction, distances)
  claim match before.at(from) {
    :empty => true
    :outside | :blocked => after.at(from) == before.at(from)
    :piece(id) => any to: Cell {
      after.at(to) == :piece(id) and to.is_past(from, direction, distances.get(id) else 0)
    }
  }

  if before.at(from) is :piece(id) {
    shape = before.pieces[id].shape
    (was, pose) = (before.pieces[id].pose, after.pieces[id].pose)
    prove after.has_slid(before, id, direction, distances.get(id) else 0)
    prove identical(after.piece(id)?.shape, before.piece(id)?.shape)
    if shape.square_list().first_where(square => shape.lands_on(was, square, from))
        is some(square) {
      to = Cell {
        x: shape.column(pose, square),
        y: shape.row(pose, square),
        layer: pose.layer + square.level,
      }

      prove after.pieces[id].shape.lands_on(pose, square, to)
      prove after.at(to) == :piece(id) and to.is_past(from, direction, distances.get(id) else 0)
    }
  }
}
