// Lemmas about the pieces that settling one layer forces to move.

part of polygrid

// If the layer's pieces have their distances in a clear run as their goals, the least run that
// meets those is clear too. It takes them just as far, and the others only as far as they're
// forced.
proof fn least_run_settles_layer<T: Owned>(
  grid: Grid<T>,
  group: [PieceId],
  direction: Direction,
  layer: Int,
  free: Map<PieceId, Size>,
  goals: Map<PieceId, Size>,
  least: Map<PieceId, Size>,
) {
  require grid.is_self_contained(group, direction) and grid.has_clear_run(direction, free)
  require every id, distance in free { distance > 0 and group.has(id) }
  require every id, distance in least { distance > 0 and group.has(id) }
  require every id: PieceId {
    goals.get(id) == if grid.lies_on(id, layer) { free.get(id) } else { none }
  }

  require grid.just_meets_goals(least, group, direction, goals)
  claim grid.has_clear_run(direction, least) and grid.are_forced(least, direction, layer)
  claim every id: PieceId {
    if grid.lies_on(id, layer) { least.get(id) == free.get(id) }
  }

  clear_run_gives_way(grid, direction, free)
  prove every id: PieceId {
    if grid.lies_on(id, layer) { least.get(id) == free.get(id) }
  }

  shorter_run_is_clear(grid, group, direction, free, least)
  prove every rival: Map<PieceId, Size> {
    if grid.has_clear_run(direction, rival) and grid.keeps_up(rival, least, layer) {
      grid.meets_goals(Plan.of(rival), group, direction, goals)
    }
  }
}

proof fn clear_run_gives_way<T: Owned>(
  grid: Grid<T>,
  direction: Direction,
  distances: Map<PieceId, Size>,
) {
  require grid.has_clear_run(direction, distances)
  claim every id: PieceId { grid.is_given_way(id, Plan.of(distances), direction) }
}

// Pieces that go no further than in a clear run meet no wall, so they need only be given way.
proof fn shorter_run_is_clear<T: Owned>(
  grid: Grid<T>,
  group: [PieceId],
  direction: Direction,
  longer: Map<PieceId, Size>,
  distances: Map<PieceId, Size>,
) {
  require grid.is_self_contained(group, direction) and grid.has_clear_run(direction, longer)
  require every id, distance in distances { group.has(id) and distance <= (longer.get(id) else 0) }
  require every id in group { grid.is_given_way(id, Plan.of(distances), direction) }
  claim grid.has_clear_run(direction, distances)

  plan = Plan.of(distances)
  prove every cell: Cell {
    if grid.at(cell) is :piece(id) and group.has(id) {
      grid.stays_behind(cell, grid.stop_ahead(cell, direction), plan, direction)
    }
  } by {
    stop_is_gap(grid, direction, cell)
  }

  run_is_clear(grid, plan, direction, group, distances)
}
