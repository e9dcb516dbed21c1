// Lemmas for the claims in pushing.stet.

part of polygrid

// A group that can slide has all that a push forces, so no such group has a piece that's stopped.
proof fn stopped_push_has_no_group<T: Owned>(grid: Grid<T>, id: PieceId, direction: Direction) {
  claim every piece: PieceId {
    every obstacle: Obstacle {
      if grid.stops_push(id, direction, piece, obstacle) { not grid.can_be_pushed(id, direction) }
    }
  }

  prove every group: List<PieceId> {
    if grid.can_slide(group, direction) { grid.is_closed(group, direction) }
  }
}

// A group that can slide passes nothing in one step.
proof fn one_step_keeps_order<T: Owned>(
  grid: Grid<T>,
  group: [PieceId],
  direction: Direction,
  plan: Plan,
) {
  require grid.can_slide(group, direction)
  require every id: PieceId {
    plan.distance(id) == if group.has(id) { 1 } else { 0 }
  }

  claim grid.keeps_order(plan, direction)
}
