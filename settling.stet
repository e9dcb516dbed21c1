// Sliding every piece as far as it goes in one direction.

part of polygrid

// Moves the pieces to where they'd end up if each were pushed until none could be. Returns how far
// they went, leaving out those that stayed. If a layer is given, only the pieces that have a cell
// on it are pushed, and others move only as far as they're forced. Pinned pieces stay.
pub fn Grid.settle(edit self, direction: Direction, layer: Int? = none) -> Map<PieceId, Size> {
  // Each piece slides just as far as the result says, and nothing else changes.
  claim @has_contents_of(old self)
  claim every id: PieceId { @has_slid(old self, id, direction, result.get(id) else 0) }

  // No piece passes through anything, and a pinned one stays where it is.
  claim every id, distance in result { distance > 0 and (old self).piece(id) is not none }
  claim (old self).has_clear_run(direction, result)
  claim @keeps_pinned_of(old self)

  // A piece with no cell on that layer moves only as far as it's forced, which takes a tall piece.
  claim (old self).are_forced(result, direction, layer)
  claim if (old self).is_flat_on(layer) {
    every id, _ in result { (old self).lies_on(id, layer) }
  }

  // Nothing is left on that layer that could be pushed that way.
  claim @is_at_rest(direction, layer)
  claim terminates
  claim never panics

  distances = @settled_distances(direction, layer)
  @slide(direction, distances)
  proof comes_to_rest(old self, self, direction, layer, distances)

  // This step spares the prover a long search.
  prove every id in @pinned { identical(@piece(id), (old self).piece(id)) }
  distances
}

// Returns how far settling takes each piece, leaving out those that stay. If all that the pushed
// pieces could run into is pushed too, each just goes as far as it can. That's so when every layer
// settles, or a layer of flat pieces does. Otherwise some pieces go only as far as they're forced.
fn Grid.settled_distances(self, direction: Direction, layer: Int?) -> Map<PieceId, Size> {
  claim every id, distance in result { distance > 0 and @pieces.has(id) }
  claim @has_clear_run(direction, result)
  claim @are_furthest(result, direction, layer)
  claim @are_forced(result, direction, layer)
  claim if @is_flat_on(layer) {
    every id, _ in result { @lies_on(id, layer) }
  }

  only = layer else return @free_distances(@pieces.keys(), direction)
  (pushed, is_flat) = @pieces_on(only)
  if not is_flat { return @tall_layer_distances(pushed, direction, only) }

  // Flat pieces on one layer can only run into each other.
  proof flat_layer_is_self_contained(self, pushed, direction, only)
  @free_distances(pushed, direction)
}

// Returns the pieces that have a cell on a layer, and whether they're all flat.
fn Grid.pieces_on(self, layer: Int) -> (List<PieceId>, Bool) {
  claim every id: PieceId { result.0.has(id) == @lies_on(id, layer) }
  claim result.0.all_distinct(id => id) and result.1 == @is_flat_on(layer)

  var ids = List<PieceId>(), is_flat = true
  for id, piece in @pieces {
    if not piece.has_cell_on(layer) { continue }
    if piece.shape.levels > 1 { is_flat = false }
    ids.push(id)
  }

  (ids, is_flat)
}

// Returns how far each piece of a group can go, leaving out those that can't move. The group has
// all that its members could run into.
fn Grid.free_distances(self, group: [PieceId], direction: Direction) -> Map<PieceId, Size> {
  proved require @is_self_contained(group, direction)
  claim every id, distance in result { 0 < distance <= horizon and group.has(id) }
  claim @has_clear_run(direction, result)
  claim every plan: Plan {
    if @fits(plan, direction, group) {
      every id in group { plan.distance(id) <= (result.get(id) else 0) }
    }
  }

  prove every plan: Plan {
    every id: PieceId {
      if @fits(plan, direction, group) and group.has(id) { plan.distance(id) < horizon }
    }
  } by {
    stays_inside(self, plan, direction, group, id)
  }

  distances = @limits(group, direction).furthest()

  // The pieces that the search missed could go any distance.
  spec found = Plan.padded(distances, others: Size.largest())
  prove @fits(found, direction, group)

  // None can, so it missed none.
  prove every id in group { distances.has(id) }
  moving = distances.filter((_, distance) => distance > 0)
  proof run_is_clear(self, found, direction, group, moving)
  moving
}

// Measures the gap ahead of each cell of each piece in a group.
fn Grid.limits(self, group: [PieceId], direction: Direction) -> Limits {
  proved require every id in group { @pieces.has(id) }
  claim every plan: Plan { result.allow(plan) == @fits(plan, direction, group) }
  claim every id: PieceId {
    if result.restrict(id) { group.has(id) }
  }

  var limits = Limits()
  for id in group { @measure(id, direction, edit limits) }

  limits
}

fn Grid.measure(self, id: PieceId, direction: Direction, edit limits: Limits) {
  proved require @pieces.has(id)
  claim every plan: Plan {
    limits.allow(plan) == ((old limits).allow(plan) and @stops_in_time(id, plan, direction))
  }

  claim every other: PieceId {
    if limits.restrict(other) { other == id or (old limits).restrict(other) }
  }

  // A pinned piece is held as if it were right up against a wall.
  if @is_pinned(id) { limits.cap(id, 0) }
  spec before = limits
  cells = piece_in(@pieces, id).cells()
  for at, cell in cells {
    invariant every plan: Plan {
      limits.allow(plan)
        == (before.allow(plan) and every done in cells[..at] {
          @stays_behind(done, @stop_ahead(done, direction), plan, direction)
        })
    }

    (gap, obstacle) = @look_ahead(cell, direction)
    match obstacle {
      :edge | :blocked(_) => limits.cap(id, gap)
      :piece(ahead) => if ahead != id { limits.tether(id, leader: ahead, slack: gap) }
    }
  }
}

// The claims are written in terms of these definitions, which are never compiled.

// Whether a piece is on the grid, and has a cell on that layer if one is given.
pub spec fn Grid.lies_on(self, id: PieceId, layer: Int?) -> Bool {
  @piece(id) is some(piece) and if layer is some(only) { piece.lies_on(only) } else { true }
}

// Whether each piece that has a cell on the layer has just one level.
pub spec fn Grid.is_flat_on(self, layer: Int?) -> Bool {
  every id, piece in @pieces {
    if @lies_on(id, layer) { piece.shape.levels == 1 }
  }
}

// Whether no piece goes further than those on the layer force it to. That is, in any clear run that
// takes those as far, every piece goes as far.
pub spec fn Grid.are_forced(
  self,
  distances: Map<PieceId, Size>,
  direction: Direction,
  layer: Int?,
) -> Bool {
  every rival: Map<PieceId, Size> {
    if @has_clear_run(direction, rival) and @keeps_up(rival, distances, layer) {
      every id, distance in distances { distance <= (rival.get(id) else 0) }
    }
  }
}

// Whether a rival run takes each piece on the layer at least that far.
pub spec fn Grid.keeps_up(
  self,
  rival: Map<PieceId, Size>,
  distances: Map<PieceId, Size>,
  layer: Int?,
) -> Bool {
  every id, distance in distances {
    if @lies_on(id, layer) { distance <= (rival.get(id) else 0) }
  }
}

// Whether no piece on the layer can be pushed that way.
pub spec fn Grid.is_at_rest(self, direction: Direction, layer: Int?) -> Bool {
  every id: PieceId {
    if @lies_on(id, layer) { not @can_be_pushed(id, direction) }
  }
}

// Whether no plan in which every piece stops in time takes a piece on the layer any further.
spec fn Grid.are_furthest(
  self,
  distances: Map<PieceId, Size>,
  direction: Direction,
  layer: Int?,
) -> Bool {
  every plan: Plan {
    every id: PieceId {
      if @lies_on(id, layer) and every other: PieceId { @stops_in_time(other, plan, direction) } {
        plan.distance(id) <= (distances.get(id) else 0)
      }
    }
  }
}

// Whether a plan has every piece of a group stop in time.
spec fn Grid.fits(self, plan: Plan, direction: Direction, group: [PieceId]) -> Bool {
  every id in group { @stops_in_time(id, plan, direction) }
}

// Whether each of a piece's cells stays behind the first thing that's ahead of it, and the piece
// goes no further if it's pinned.
spec fn Grid.stops_in_time(self, id: PieceId, plan: Plan, direction: Direction) -> Bool {
  (if @is_pinned(id) { plan.distance(id) <= 0 }) and every cell: Cell {
    if @at(cell) == :piece(id) {
      @stays_behind(cell, @stop_ahead(cell, direction), plan, direction)
    }
  }
}
