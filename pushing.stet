// Sliding a piece by one cell, along with everything in its way.

part of polygrid

// Pushes a piece one cell, and returns the pieces that moved, as push_group lists them.
pub fn Grid.push(edit self, id: PieceId, direction: Direction) -> List<PieceId>
    fails Stuck | NoSuchPiece {
  // The pieces that the push forces move by one cell, and nothing else changes.
  claim if succeeds {
    @has_contents_of(old self) and every other: PieceId {
      result.has(other) == (old self).forces(id, direction, other)
        and @has_slid(old self, other, direction, if result.has(other) { 1 } else { 0 })
    }
  }

  // Or else nothing moves, and the failure says why.
  claim if fails { identical(self, old self) }
  claim if fails Stuck { piece, obstacle } { @stops_push(id, direction, piece, obstacle) }

  // Either way, a pinned piece stays where it is.
  claim @keeps_pinned_of(old self)

  claim (fails NoSuchPiece) == ((old self).piece(id) is none)
  claim succeeds == (old self).can_be_pushed(id, direction)
  claim if succeeds { (old self).can_slide(result, direction) }
  claim if succeeds { result[0] == id and result.all_distinct(member => member) }

  group = @push_group(id, direction)

  // This is `slide` by one cell each, but for speed it makes no Map of the distances.
  moves = Map.of(group, member => (member, @slid_pose(member, direction, 1)))

  // These two steps spare the prover a long search.
  prove every other: PieceId { moves.has(other) == group.has(other) }
  prove every other, to in moves {
    @pieces.has(other) and is_slid(to, @pieces[other].pose, direction, 1)
  }

  spec plan = Plan.of(Map()).plus_step(group)
  proof one_step_keeps_order(self, group, direction, plan)
  proof run_has_room(self, direction, plan, moves)
  @apply(moves)
  group
}

// Returns the pieces that a push would move, or fails just as push would. The pushed piece comes
// first, and each of the others comes after one that pushes it.
pub fn Grid.push_group(self, id: PieceId, direction: Direction) -> List<PieceId>
    fails Stuck | NoSuchPiece {
  claim if succeeds {
    @can_slide(result, direction)
      and every other: PieceId { result.has(other) == @forces(id, direction, other) }
  }

  claim if fails Stuck { piece, obstacle } { @stops_push(id, direction, piece, obstacle) }
  claim (fails NoSuchPiece) == (@piece(id) is none)
  claim succeeds == @can_be_pushed(id, direction)
  claim if succeeds { result[0] == id and result.all_distinct(member => member) }
  claim terminates

  proof stopped_push_has_no_group(self, id, direction)
  if not @pieces.has(id) { fail NoSuchPiece { id } }
  if @is_pinned(id) { fail Stuck { piece: id, obstacle: :piece(id) } }

  // The Set leaves out the pushed piece, so it allocates nothing if that one moves alone.
  var group: List<PieceId> = [id], others = Set<PieceId>(), next = 0
  while next < group.size {
    decreases @pieces.size - next
    invariant group.all_distinct(member => member)
    invariant 0 <= next <= group.size and group.has(id) and group[0] == id
    invariant every other: PieceId { group.has(other) == (other == id or others.has(other)) }
    invariant every member in group { @pieces.has(member) and @forces(id, direction, member) }
    invariant every member in group { not @is_pinned(member) }
    invariant every member in group[..next] { @has_way(member, direction, group) }

    proof pigeonhole(group, member => member, @pieces.keys())
    spec before = group
    ahead = @pieces_ahead(group[next], direction)
    for other in ahead {
      invariant group.all_distinct(member => member)
      invariant every each: PieceId { group.has(each) == (each == id or others.has(each)) }

      if other != id and others.add(other) { group.push(other) }
    }

    prove every other: PieceId {
      if before.has(other) or ahead.has(other) { group.has(other) }
    }

    next += 1
  }

  group
}

// Returns the piece that's just ahead of each of a piece's cells, where that's a different one.
// Fails if the edge, a blocked cell or a pinned piece is.
fn Grid.pieces_ahead(self, id: PieceId, direction: Direction) -> List<PieceId> fails Stuck {
  proved require @pieces.has(id)
  claim if succeeds { @has_way(id, direction, result) }
  claim if succeeds {
    every other in result {
      @is_up_against_piece(id, direction, other) and not @is_pinned(other)
    }
  }

  claim if fails Stuck { piece, obstacle } {
    piece == id and @is_up_against(id, direction, obstacle)
  }

  var ahead = List<PieceId>()
  cells = piece_in(@pieces, id).cells()
  for at, cell in cells {
    invariant every done in cells[..at] { @is_passable(done.step(direction), id, ahead) }

    obstacle = @obstacle_at(cell.step(direction)) else continue
    :piece(other) = obstacle else fail Stuck { piece: id, obstacle }
    if other == id { continue }
    if @is_pinned(other) { fail Stuck { piece: id, obstacle } }
    ahead.push(other)
  }

  ahead
}

// The claims are written in terms of these definitions, which are never compiled.

// Whether pushing one piece forces another to move. It does if the other is in every group that has
// the pushed piece, and that leaves none of its members' neighbors ahead behind.
pub spec fn Grid.forces(self, pushed: PieceId, direction: Direction, other: PieceId) -> Bool {
  every group: List<PieceId> {
    if group.has(pushed) and @is_closed(group, direction) { group.has(other) }
  }
}

// Whether a piece is in some group that has no pins, and nothing just ahead of it but empty cells.
pub spec fn Grid.can_be_pushed(self, id: PieceId, direction: Direction) -> Bool {
  any group: List<PieceId> { group.has(id) and @can_slide(group, direction) }
}

// Whether a group has every piece that's just ahead of one of its members.
pub spec fn Grid.is_closed(self, group: [PieceId], direction: Direction) -> Bool {
  every cell: Cell {
    if @at(cell) is :piece(member)
        and group.has(member)
        and @at(cell.step(direction)) is :piece(other) {
      group.has(other)
    }
  }
}

// Whether a push is stopped by that piece and obstacle. A pinned piece that's pushed is both.
// Otherwise the push forces the piece, which isn't pinned, and is right up against the obstacle.
pub spec fn Grid.stops_push(
  self,
  pushed: PieceId,
  direction: Direction,
  piece: PieceId,
  obstacle: Obstacle,
) -> Bool {
  if @is_pinned(pushed) { return piece == pushed and obstacle == :piece(pushed) }
  @forces(pushed, direction, piece)
    and not @is_pinned(piece)
    and @is_up_against(piece, direction, obstacle)
}

// Whether the edge, that blocked cell or that pinned piece is just ahead of one of a piece's cells.
pub spec fn Grid.is_up_against(
  self,
  id: PieceId,
  direction: Direction,
  obstacle: Obstacle,
) -> Bool {
  any cell: Cell {
    @at(cell) == :piece(id) and match obstacle {
      :edge => @at(cell.step(direction)) == :outside
      :blocked(wall) => cell.step(direction) == wall and @at(wall) == :blocked
      :piece(other) => @at(cell.step(direction)) == :piece(other) and @is_pinned(other)
    }
  }
}

spec fn Grid.is_up_against_piece(self, id: PieceId, direction: Direction, other: PieceId) -> Bool {
  any cell: Cell {
    @at(cell) == :piece(id) and @at(cell.step(direction)) == :piece(other)
  }
}

// Whether all that's just ahead of a piece is empty cells, itself, and pieces of a group.
spec fn Grid.has_way(self, id: PieceId, direction: Direction, group: [PieceId]) -> Bool {
  every cell: Cell {
    if @at(cell) == :piece(id) { @is_passable(cell.step(direction), id, group) }
  }
}

spec fn Grid.is_passable(self, cell: Cell, id: PieceId, group: [PieceId]) -> Bool {
  @at(cell) == :empty or (@at(cell) is :piece(other) and (other == id or group.has(other)))
}

spec fn Grid.can_slide(self, group: [PieceId], direction: Direction) -> Bool {
  every member in group {
    @pieces.has(member) and not @is_pinned(member) and @has_way(member, direction, group)
  }
}
