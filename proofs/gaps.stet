// Lemmas about what a piece would run into, as gaps.stet defines it.

part of polygrid

// If a cell's first stop is another piece, that's one of the gaps ahead of its own piece.
proof fn stop_is_gap<T: Owned>(grid: Grid<T>, direction: Direction, from: Cell) {
  claim if grid.at(from) is :piece(id)
      and grid.at(grid.stop_ahead(from, direction)) is :piece(other)
      and other != id {
    any gap: Gap {
      gap.ahead == other and grid.has_gap(id, direction, gap) and grid.is_gap(from, direction, gap)
    }
  }

  stop = grid.stop_ahead(from, direction)
  if grid.at(from) is :piece(id) and grid.at(stop) is :piece(other) and other != id {
    gap = Gap { ahead: other, size: stop.along(direction) - from.along(direction) - 1 }
    prove grid.is_gap(from, direction, gap) and grid.has_gap(id, direction, gap)
  }
}

proof fn stop_is_in_group<T: Owned>(
  grid: Grid<T>,
  direction: Direction,
  group: [PieceId],
  from: Cell,
) {
  require grid.is_self_contained(group, direction)
  require grid.at(from) is :piece(id) and group.has(id)
  claim if grid.at(grid.stop_ahead(from, direction)) is :piece(other) { group.has(other) }

  stop_is_gap(grid, direction, from)
}

// Whatever a flat piece runs into has a cell on its layer.
proof fn flat_layer_is_self_contained<T: Owned>(
  grid: Grid<T>,
  group: [PieceId],
  direction: Direction,
  layer: Int,
) {
  require every id: PieceId { group.has(id) == grid.lies_on(id, layer) }
  require every id in group { grid.pieces[id].shape.levels == 1 }
  claim grid.is_self_contained(group, direction)

  prove every cell: Cell {
    if grid.at(cell) is :piece(id) { group.has(id) == (cell.layer == layer) }
  }
}
