// Lemmas for the law in proved.stet that settling ends where repeated pushes would.

part of polygrid

// Whether pieces on the layer slid that far to make this grid, and passed through nothing.
internal spec fn Grid.is_reached_from(
  self,
  start: Grid<T>,
  direction: Direction,
  layer: Int?,
  distances: Map<PieceId, Size>,
) -> Bool {
  @is_slid_from(start, direction, distances)
    and start.has_clear_run(direction, distances)
    and every id, distance in distances { distance > 0 and start.lies_on(id, layer) }
}

// A clear run and then a push make a clear run.
internal proof fn push_extends_run<T: Owned>(
  start: Grid<T>,
  grid: Grid<T>,
  direction: Direction,
  distances: Map<PieceId, Size>,
  group: List<PieceId>,
  extended: Map<PieceId, Size>,
) {
  require grid.is_slid_from(start, direction, distances)
  require start.has_clear_run(direction, distances) and grid.can_slide(group, direction)
  require every id: PieceId {
    (extended.get(id) else 0) == (distances.get(id) else 0) + if group.has(id) { 1 } else { 0 }
  }

  claim start.has_clear_run(direction, extended)

  plan = Plan { listed: distances, pushed: group }
  prove every from: Cell {
    every to: Cell {
      if start.at(from) is :piece(_)
          and start.at(to) != :empty
          and to.is_ahead_of(from, direction) {
        start.stays_behind(from, to, plan, direction)
      }
    }
  } by {
    step_is_clear(start, grid, direction, distances, group, from, to)
  }
}

// The pieces on a layer have none but each other ahead of them, so a push forces no others.
internal proof fn push_keeps_to_layer<T: Owned>(
  grid: Grid<T>,
  id: PieceId,
  direction: Direction,
  layer: Int?,
) {
  require grid.lies_on(id, layer)
  claim every other: PieceId {
    if grid.forces(id, direction, other) { grid.lies_on(other, layer) }
  }

  group = grid.pieces.keys().filter(other => grid.lies_on(other, layer))
  prove every other: PieceId { group.has(other) == grid.lies_on(other, layer) }
  cells_share_layer(grid, layer)

  // A forced piece is in every closed group that has the pushed one.
  prove grid.is_closed(group, direction)
}

// No clear run goes further than one that ends at rest, or else the pieces that it takes further
// would make a group that could still slide.
internal proof fn rest_is_furthest<T: Owned>(
  start: Grid<T>,
  rested: Grid<T>,
  direction: Direction,
  layer: Int?,
  distances: Map<PieceId, Size>,
  rival: Map<PieceId, Size>,
) {
  require rested.is_reached_from(start, direction, layer, distances)
  require rested.is_at_rest(direction, layer)
  require start.has_clear_run(direction, rival)
    and every id, _ in rival { start.lies_on(id, layer) }
  claim every id: PieceId { (rival.get(id) else 0) <= (distances.get(id) else 0) }

  group = rival.keys().filter(id => (rival.get(id) else 0) > (distances.get(id) else 0))
  prove every id: PieceId {
    group.has(id) == ((rival.get(id) else 0) > (distances.get(id) else 0))
  }

  prove every cell: Cell {
    if rested.at(cell) is :piece(id) and group.has(id) {
      rested.is_passable(cell.step(direction), id, group)
    }
  } by {
    occupant_came(start, rested, direction, distances, cell)
    occupant_came(start, rested, direction, distances, cell.step(direction))
  }

  prove rested.can_slide(group, direction)
}

// What's in a cell was as far behind it as it went, and a wall was there all along.
proof fn occupant_came<T: Owned>(
  before: Grid<T>,
  after: Grid<T>,
  direction: Direction,
  distances: Map<PieceId, Size>,
  cell: Cell,
) {
  require after.is_slid_from(before, direction, distances)
  claim match after.at(cell) {
    :empty => true
    :outside | :blocked => before.at(cell) == after.at(cell)
    :piece(id) => before.slides_onto(id, direction, distances.get(id) else 0, cell)
  }

  if after.at(cell) is :piece(id) {
    cells_slide(before, id, direction, distances.get(id) else 0, after.pieces[id].pose)
  }
}
