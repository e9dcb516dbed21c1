// Lemmas about the pieces that settling one layer forces to move.

part of polygrid

proof fn clear_run_gives_way<T: Owned>(
  grid: Grid<T>,
  direction: Direction,
  distances: Map<PieceId, Size>,
) {
  require grid.has_clear_run(direction, distances)
  claim every id: PieceId { grid.is_given_way(id, Plan { listed: distances }, direction) }
}

// Pieces that go no further than in a clear run meet no wall, so they need only be given way.
proof fn shorter_run_is_clear<T: Owned>(
  grid: Grid<T>,
  group: [PieceId],
  direction: Direction,
  longer: Map<PieceId, Size>,
  distances: Map<PieceId, Size>,
) {
  require grid.is_self_contained(group, direction) and grid.has_clear_run(direction, longer)
  require every id, distance in distances { group.has(id) and distance <= (longer.get(id) else 0) }
  require every id in group { grid.is_given_way(id, Plan { listed: distances }, direction) }
  claim grid.has_clear_run(direction, distances)

  plan = Plan { listed: distances }
  prove every cell: Cell {
    if grid.at(cell) is :piece(id) and group.has(id) {
      grid.stays_behind(cell, grid.stop_ahead(cell, direction), plan, direction)
    }
  } by {
    stop_is_gap(grid, direction, cell)
  }

  run_is_clear(grid, plan, direction, group, distances)
}
