// Lemmas for the law in proved.stet that settling ends where repeated pushes would.

part of polygrid

// Whether pieces slid that far to make this grid, passed through nothing, and went no further than
// those on the layer forced them to.
internal spec fn Grid.is_reached_from(
  self,
  start: Grid<T>,
  direction: Direction,
  layer: Int?,
  distances: Map<PieceId, Size>,
) -> Bool {
  @is_slid_from(start, direction, distances)
    and start.has_clear_run(direction, distances)
    and start.are_forced(distances, direction, layer)
}

// A clear run and then a push make a clear run.
internal proof fn push_extends_run<T: Owned>(
  start: Grid<T>,
  grid: Grid<T>,
  direction: Direction,
  distances: Map<PieceId, Size>,
  group: List<PieceId>,
  extended: Map<PieceId, Size>,
) {
  require grid.is_slid_from(start, direction, distances)
  require start.has_clear_run(direction, distances) and grid.can_slide(group, direction)
  require every id: PieceId {
    (extended.get(id) else 0) == (distances.get(id) else 0) + if group.has(id) { 1 } else { 0 }
  }

  claim start.has_clear_run(direction, extended)

  plan = Plan.of(distances).plus_step(group)
  prove every from: Cell {
    every to: Cell {
      if start.at(from) is :piece(_)
          and start.at(to) != :empty
          and to.is_ahead_of(from, direction) {
        start.stays_behind(from, to, plan, direction)
      }
    }
  } by {
    step_is_clear(start, grid, direction, distances, group, from, to)
  }
}

// A push of a piece on the layer moves no piece further than it's forced. A rival run that keeps up
// takes the pushed piece further than it had gone, and so also each piece that the push forces.
internal proof fn push_is_forced<T: Owned>(
  start: Grid<T>,
  grid: Grid<T>,
  direction: Direction,
  layer: Int?,
  distances: Map<PieceId, Size>,
  id: PieceId,
  extended: Map<PieceId, Size>,
) {
  require grid.is_reached_from(start, direction, layer, distances) and grid.lies_on(id, layer)
  require every other: PieceId {
    (extended.get(other) else 0)
      == (distances.get(other) else 0) + if grid.forces(id, direction, other) { 1 } else { 0 }
  }

  claim start.are_forced(extended, direction, layer)

  prove start.lies_on(id, layer) and grid.forces(id, direction, id)
  prove every rival: Map<PieceId, Size> {
    if start.has_clear_run(direction, rival) and start.keeps_up(rival, extended, layer) {
      every other, distance in extended { distance <= (rival.get(other) else 0) }
    }
  } by {
    prove start.keeps_up(rival, distances, layer)
    laggards_can_slide(start, grid, direction, distances, rival)
    group = start.laggards(distances, rival)

    // A forced piece is in every closed group that has the pushed one.
    prove group.has(id) and grid.is_closed(group, direction)
  }
}

// No clear run takes a piece on the layer further than one that ends at rest, or else the pieces
// that it takes further would make a group that could still slide.
internal proof fn rest_is_furthest<T: Owned>(
  start: Grid<T>,
  rested: Grid<T>,
  direction: Direction,
  layer: Int?,
  distances: Map<PieceId, Size>,
  rival: Map<PieceId, Size>,
) {
  require rested.is_reached_from(start, direction, layer, distances)
  require rested.is_at_rest(direction, layer)
  require start.has_clear_run(direction, rival)
  claim start.keeps_up(distances, rival, layer)

  laggards_can_slide(start, rested, direction, distances, rival)
}

// The pieces that a rival run takes further.
spec fn Grid.laggards(self, distances: Map<PieceId, Size>, rival: Map<PieceId, Size>) -> [PieceId] {
  claim every id: PieceId {
    result.has(id) == (@pieces.has(id) and (rival.get(id) else 0) > (distances.get(id) else 0))
  }

  @pieces.keys().filter(id => (rival.get(id) else 0) > (distances.get(id) else 0))
}

// After one run, the pieces that a clear run would take further can slide together.
proof fn laggards_can_slide<T: Owned>(
  start: Grid<T>,
  grid: Grid<T>,
  direction: Direction,
  distances: Map<PieceId, Size>,
  rival: Map<PieceId, Size>,
) {
  require grid.is_slid_from(start, direction, distances)
  require start.has_clear_run(direction, distances) and start.has_clear_run(direction, rival)
  claim grid.can_slide(start.laggards(distances, rival), direction)

  group = start.laggards(distances, rival)
  prove every cell: Cell {
    if grid.at(cell) is :piece(id) and group.has(id) {
      grid.is_passable(cell.step(direction), id, group)
    }
  } by {
    occupant_came(start, grid, direction, distances, cell)
    occupant_came(start, grid, direction, distances, cell.step(direction))
  }
}
