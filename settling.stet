// Sliding every piece as far as it goes in one direction.

part of polygrid

// Moves the pieces to where they'd end up if each were pushed until none could be. Returns how far
// they went, leaving out those that stayed. If a layer is given, the others are left alone.
pub fn Grid.settle(edit self, direction: Direction, layer: Int? = none) -> Map<PieceId, Size> {
  // Each piece slides just as far as the result says, and nothing else changes.
  claim @has_contents_of(old self)
  claim every id: PieceId { @has_slid(old self, id, direction, result.get(id) else 0) }

  // Only pieces on that layer move, and none of them passes through anything.
  claim every id, distance in result { distance > 0 and (old self).lies_on(id, layer) }
  claim (old self).has_clear_run(direction, result)

  // Nothing is left there that could be pushed that way.
  claim @is_at_rest(direction, layer)
  claim terminates
  claim never panics

  distances = @free_distances(direction, layer)
  @slide(direction, distances)
  proof comes_to_rest(old self, self, direction, layer, distances)
  distances
}

fn Grid.slide(edit self, direction: Direction, distances: Map<PieceId, Size>) {
  proved require every id, _ in distances { @pieces.has(id) }
  proved require @has_clear_run(direction, distances)
  claim @is_slid_from(old self, direction, distances)

  var moves = Map<PieceId, Pose>()
  for id, distance in distances {
    invariant every other: PieceId {
      moves.has(other) == (distances.has(other) and not _rest.has(other))
    }

    invariant every other, to in moves {
      @pieces.has(other) and is_slid(to, @pieces[other].pose, direction, distances[other])
    }

    moves[id] = @pieces[id].pose.slid(direction, distance)
  }

  proof run_has_room(self, direction, distances, moves)
  @apply(moves)
}

// Returns how far each piece can go, leaving out those that can't move.
fn Grid.free_distances(self, direction: Direction, layer: Int?) -> Map<PieceId, Size> {
  claim every id, distance in result { distance > 0 and @lies_on(id, layer) }
  claim @has_clear_run(direction, result)
  claim @are_furthest(result, direction, layer)

  prove every plan: Plan {
    every id: PieceId {
      if @fits(plan, direction, layer) and @lies_on(id, layer) {
        plan.distance(id) < Size.max_items()
      }
    }
  } by {
    stays_inside(self, plan, direction, layer, id)
  }

  distances = @limits(direction, layer).furthest()

  // A piece that the search missed could go any distance, so it missed none.
  spec found = Plan { listed: distances, others: Size.largest() }
  prove every id: PieceId {
    if @lies_on(id, layer) { distances.has(id) }
  }

  moving = distances.filter((_, distance) => distance > 0)
  proof run_is_clear(self, found, direction, layer, moving)
  moving
}

// Measures the gap ahead of each cell of each piece that's to settle.
fn Grid.limits(self, direction: Direction, layer: Int?) -> Limits {
  claim every plan: Plan { result.allow(plan) == @fits(plan, direction, layer) }
  claim every id: PieceId {
    if result.restrict(id) { @lies_on(id, layer) }
  }

  var limits = Limits()
  for id, piece in @pieces {
    invariant every other: PieceId {
      if limits.restrict(other) { @lies_on(other, layer) }
    }

    invariant every plan: Plan {
      limits.allow(plan) == every other: PieceId {
        if @lies_on(other, layer) and not _rest.has(other) {
          @stops_in_time(other, plan, direction)
        }
      }
    }

    if layer is some(only) and piece.pose.layer != only { continue }
    @measure(id, direction, edit limits)
  }

  limits
}

fn Grid.measure(self, id: PieceId, direction: Direction, edit limits: Limits) {
  proved require @pieces.has(id)
  claim every plan: Plan {
    limits.allow(plan) == ((old limits).allow(plan) and @stops_in_time(id, plan, direction))
  }

  claim every other: PieceId {
    if limits.restrict(other) { other == id or (old limits).restrict(other) }
  }

  cells = @pieces[id].cells()
  for at, cell in cells {
    invariant every other: PieceId {
      if limits.restrict(other) { other == id or (old limits).restrict(other) }
    }

    invariant every plan: Plan {
      limits.allow(plan)
        == ((old limits).allow(plan) and every done in cells[..at] {
          @stays_behind(done, @stop_ahead(done, direction), plan, direction)
        })
    }

    (distance, obstacle) = @look_ahead(cell, direction)
    gap = Slide { piece: id, distance }
    match obstacle {
      :edge | :blocked(_) => limits.add(gap, none)
      :piece(leader) => if leader != id { limits.add(gap, leader) }
    }
  }
}

// Returns the number of empty cells ahead of a cell, and what comes after them.
fn Grid.look_ahead(self, from: Cell, direction: Direction) -> (Size, Obstacle) {
  proved require @board.contains(from)
  claim @stop_ahead(from, direction).is_past(from, direction, result.0 + 1)
  claim @obstacle_at(@stop_ahead(from, direction)) == result.1
  claim result.0 <= Size.max_items()

  var cell = from
  for gap in 0..max(@width(), @height()) {
    invariant @board.contains(cell) and cell.is_past(from, direction, gap)
    invariant @stop_ahead(cell, direction) == @stop_ahead(from, direction)

    cell = cell.step(direction)
    if @obstacle_at(cell) is some(obstacle) { return (gap, obstacle) }
  }

  panic("a straight line reaches the edge")
}

// The claims are written in terms of these definitions, which are never compiled.

// Whether a piece is on the grid, and on that layer if one is given.
pub spec fn Grid.lies_on(self, id: PieceId, layer: Int?) -> Bool {
  @piece(id) is some(piece) and (layer is none or layer == piece.pose.layer)
}

// Whether the pieces can slide that far without passing through anything. Each of their cells has
// to end up behind all that was ahead of it: the edge, the blocked cells and the pieces.
pub spec fn Grid.has_clear_run(self, direction: Direction, distances: Map<PieceId, Size>) -> Bool {
  every from: Cell {
    every to: Cell {
      if @at(from) is :piece(id) and to.is_ahead_of(from, direction) {
        end = from.along(direction) + (distances.get(id) else 0)
        match @at(to) {
          :empty => true
          :outside | :blocked => end < to.along(direction)
          :piece(other) => end < to.along(direction) + (distances.get(other) else 0)
        }
      }
    }
  }
}

// Whether no piece on the layer can be pushed that way.
pub spec fn Grid.is_at_rest(self, direction: Direction, layer: Int?) -> Bool {
  every id: PieceId {
    if @lies_on(id, layer) { not @can_be_pushed(id, direction) }
  }
}

// Whether no plan that fits takes a piece on the layer any further.
spec fn Grid.are_furthest(
  self,
  distances: Map<PieceId, Size>,
  direction: Direction,
  layer: Int?,
) -> Bool {
  every plan: Plan {
    every id: PieceId {
      if @fits(plan, direction, layer) and @lies_on(id, layer) {
        plan.distance(id) <= (distances.get(id) else 0)
      }
    }
  }
}

// Whether this grid is the earlier one with its pieces slid that far, and nothing else changed.
pub spec fn Grid.is_slid_from(
  self,
  before: Grid<T>,
  direction: Direction,
  distances: Map<PieceId, Size>,
) -> Bool {
  @has_contents_of(before)
    and every id: PieceId { @has_slid(before, id, direction, distances.get(id) else 0) }
}

// Whether a plan has every piece on the layer stop in time.
spec fn Grid.fits(self, plan: Plan, direction: Direction, layer: Int?) -> Bool {
  every id: PieceId {
    if @lies_on(id, layer) { @stops_in_time(id, plan, direction) }
  }
}

// Whether each of a piece's cells stays behind the first thing that's ahead of it.
spec fn Grid.stops_in_time(self, id: PieceId, plan: Plan, direction: Direction) -> Bool {
  every cell: Cell {
    if @at(cell) == :piece(id) {
      @stays_behind(cell, @stop_ahead(cell, direction), plan, direction)
    }
  }
}

spec fn Grid.stays_behind(self, from: Cell, to: Cell, plan: Plan, direction: Direction) -> Bool {
  from.along(direction) + travel(@at(from), plan) < to.along(direction) + travel(@at(to), plan)
}

spec fn travel(occupant: Occupant, plan: Plan) -> Int {
  if occupant is :piece(id) { plan.distance(id) } else { 0 }
}

// Returns the first cell that isn't empty, of those ahead of one on the grid.
spec fn Grid.stop_ahead(self, from: Cell, direction: Direction) -> Cell {
  decreases max(0, @width() + @height() - from.along(direction))
  claim if @board.contains(from) {
    result.is_ahead_of(from, direction) and @at(result) != :empty and every cell: Cell {
      if cell.is_ahead_of(from, direction) and result.is_ahead_of(cell, direction) {
        @at(cell) == :empty
      }
    }
  }

  if not @board.contains(from) { return from }
  next = from.step(direction)
  if @at(next) == :empty { @stop_ahead(next, direction) } else { next }
}
