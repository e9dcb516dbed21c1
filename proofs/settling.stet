// Lemmas for the claims in settling.stet.

part of polygrid

// If each cell stays behind the first thing that's ahead of it, it stays behind the others too.
proof fn ends_behind_all<T: Owned>(
  grid: Grid<T>,
  plan: Plan,
  direction: Direction,
  group: [PieceId],
  from: Cell,
  to: Cell,
) {
  require grid.is_self_contained(group, direction)
  require grid.fits(plan, direction, group)
  require grid.at(from) is :piece(id) and group.has(id)
  require to.is_ahead_of(from, direction) and grid.at(to) != :empty
  decreases to.along(direction) - from.along(direction)
  claim grid.ends_behind(from, to, plan, direction, group)

  stop = grid.stop_ahead(from, direction)
  prove grid.stays_behind(from, stop, plan, direction)
  stop_is_in_group(grid, direction, group, from)
  if stop != to and grid.at(stop) is :piece(_) {
    ends_behind_all(grid, plan, direction, group, stop, to)
  }
}

// Like stays_behind, but only the group moves, and none of it goes backward.
spec fn Grid.ends_behind(
  self,
  from: Cell,
  to: Cell,
  plan: Plan,
  direction: Direction,
  group: [PieceId],
) -> Bool {
  lead = if @at(to) is :piece(id) and group.has(id) { max(0, plan.distance(id)) } else { 0 }
  from.along(direction) + travel(@at(from), plan) < to.along(direction) + lead
}

// So no piece goes as far as the grid is long.
proof fn stays_inside<T: Owned>(
  grid: Grid<T>,
  plan: Plan,
  direction: Direction,
  group: [PieceId],
  id: PieceId,
) {
  require grid.is_self_contained(group, direction)
  require grid.fits(plan, direction, group) and group.has(id)
  claim plan.distance(id) < horizon

  piece = grid.pieces[id]
  from = piece.shape.cell_of(piece.pose, piece.shape.square_list()[0])
  prove grid.at(from) == :piece(id)
  beyond = match direction {
    :up => Cell { ..from, y: -1 }
    :down => Cell { ..from, y: grid.height() }
    :left => Cell { ..from, x: -1 }
    :right => Cell { ..from, x: grid.width() }
  }

  ends_behind_all(grid, plan, direction, group, from, beyond)
}

// The pieces of the group can slide as such a plan says, while the others stay.
proof fn run_is_clear<T: Owned>(
  grid: Grid<T>,
  plan: Plan,
  direction: Direction,
  group: [PieceId],
  distances: Map<PieceId, Size>,
) {
  require grid.is_self_contained(group, direction)
  require grid.fits(plan, direction, group)
  require every id: PieceId {
    (distances.get(id) else 0) == if group.has(id) { plan.distance(id) } else { 0 }
  }

  claim grid.has_clear_run(direction, distances)

  prove every from: Cell {
    every to: Cell {
      if grid.at(from) is :piece(id)
          and group.has(id)
          and to.is_ahead_of(from, direction)
          and grid.at(to) != :empty {
        grid.ends_behind(from, to, plan, direction, group)
      }
    }
  } by {
    ends_behind_all(grid, plan, direction, group, from, to)
  }
}

// If a group could slide after the pieces had gone furthest, they could have gone further.
proof fn comes_to_rest<T: Owned>(
  before: Grid<T>,
  after: Grid<T>,
  direction: Direction,
  layer: Int?,
  distances: Map<PieceId, Size>,
) {
  require after.is_slid_from(before, direction, distances)
  require before.has_clear_run(direction, distances)
  require before.are_furthest(distances, direction, layer)
  claim after.is_at_rest(direction, layer)

  prove every group: List<PieceId> {
    if after.can_slide(group, direction) {
      every id in group { not after.lies_on(id, layer) }
    }
  } by {
    plan = Plan.of(distances).plus_step(group)
    prove every cell: Cell {
      if before.at(cell) is :piece(_) {
        before.stays_behind(cell, before.stop_ahead(cell, direction), plan, direction)
      }
    } by {
      step_is_clear(
        before,
        after,
        direction,
        distances,
        group,
        cell,
        before.stop_ahead(cell, direction),
      )
    }

    prove every id: PieceId { before.stops_in_time(id, plan, direction) }
  }
}

// A group that can slide after a clear run passes nothing with its next step either.
proof fn step_is_clear<T: Owned>(
  before: Grid<T>,
  after: Grid<T>,
  direction: Direction,
  distances: Map<PieceId, Size>,
  group: [PieceId],
  from: Cell,
  to: Cell,
) {
  require after.is_slid_from(before, direction, distances)
  require before.has_clear_run(direction, distances) and after.can_slide(group, direction)
  require before.at(from) is :piece(_) and before.at(to) != :empty
  require to.is_ahead_of(from, direction)
  claim before.stays_behind(from, to, Plan.of(distances).plus_step(group), direction)

  occupant_slides(before, after, direction, distances, from)
  occupant_slides(before, after, direction, distances, to)
}
