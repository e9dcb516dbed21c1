// Lifting pieces and putting them down somewhere else. Only the destinations have to be free.

part of polygrid

// No piece on the grid has this id, as when it was removed, or placed on another grid.
pub data NoSuchPiece { id: PieceId }

NoSuchPiece is Shown {
  fn text(self) -> Text { "{@id} isn't on the grid" }
}

// A piece would have had to move onto an obstacle. A pinned piece that's pushed is its own
// obstacle.
pub data Stuck { piece: PieceId, obstacle: Obstacle }

Stuck is Shown {
  fn text(self) -> Text {
    if @obstacle == :piece(@piece) { return "{@piece} can't move: it's pinned" }
    "{@piece} can't move: {@obstacle}"
  }
}

// Gives a piece a new pose, which may be on another layer.
pub fn Grid.move(edit self, id: PieceId, to: Pose) fails Stuck | NoSuchPiece {
  claim succeeds == (old self).has_room_for(id, to)
  claim if succeeds { @has_moved(old self, id, to) } else { identical(self, old self) }
  claim if fails Stuck { piece, obstacle } { piece == id and @keeps_out(obstacle, id, to) }
  claim (fails NoSuchPiece) == ((old self).piece(id) is none)
  claim if fails NoSuchPiece { id: missing } { missing == id }

  var moves = Map<PieceId, Pose>()
  moves[id] = to
  prove every other: PieceId {
    every cell: Cell {
      other == id or @would_cover(moves, other, cell) == (@at(cell) == :piece(other))
    }
  }

  @move_all(moves)
}

// Turns a piece further. The top left corner of its bounding box stays where it is.
pub fn Grid.rotate(edit self, id: PieceId, turn: Rotation = :clockwise) fails Stuck | NoSuchPiece {
  claim if fails { identical(self, old self) }
  claim (fails NoSuchPiece) == ((old self).piece(id) is none)
  claim if fails NoSuchPiece { id: missing } { missing == id }

  // It's a move to the turned pose.
  claim if (old self).piece(id) is some(was) {
    to = Pose { ..was.pose, rotation: was.pose.rotation.plus(turn) }
    succeeds == (old self).has_room_for(id, to)
      and (if succeeds { @has_moved(old self, id, to) })
      and (if fails Stuck { piece, obstacle } { piece == id and @keeps_out(obstacle, id, to) })
  }

  pose = @piece(id)?.pose else fail NoSuchPiece { id }
  @move(id, Pose { ..pose, rotation: pose.rotation.plus(turn) })
}

// Makes all the moves at once, or none of them. A piece may take cells that another one is leaving,
// so pieces can trade places.
pub fn Grid.move_all(edit self, moves: Map<PieceId, Pose>) fails Stuck | NoSuchPiece {
  claim succeeds == (old self).allows(moves)
  claim if succeeds { @results_from(old self, moves) } else { identical(self, old self) }
  claim if fails Stuck { piece, obstacle } { @prevents(obstacle, moves, piece) }
  claim if fails NoSuchPiece { id } { moves.has(id) and @piece(id) is none }

  @check_moves(moves)
  @apply(moves)
}

// Fails just as move_all would, but moves nothing.
pub fn Grid.check_moves(self, moves: Map<PieceId, Pose>) fails Stuck | NoSuchPiece {
  claim succeeds == @allows(moves)
  claim if fails Stuck { piece, obstacle } { @prevents(obstacle, moves, piece) }
  claim if fails NoSuchPiece { id } { moves.has(id) and @piece(id) is none }

  for id, to in moves { @check_destination(moves, id, to) }
  @check_apart(moves)
}

// Fails if a piece would land on anything that stays where it is.
fn Grid.check_destination(self, moves: Map<PieceId, Pose>, id: PieceId, to: Pose)
    fails Stuck | NoSuchPiece {
  proved require moves.get(id) == to
  claim succeeds == @is_vacated(moves, id, to)
  claim if fails Stuck { piece, obstacle } { piece == id and @prevents(obstacle, moves, id) }
  claim if fails NoSuchPiece { id: missing } { missing == id and @piece(id) is none }

  piece = @piece(id) else fail NoSuchPiece { id }
  obstacles = @obstacles(piece.shape, to)
  for obstacle in obstacles {
    is_leaving = obstacle is :piece(other) and moves.has(other)
    if not is_leaving { fail Stuck { piece: id, obstacle } }
  }

  prove not obstacles.has(:edge)
  prove every cell: Cell { not obstacles.has(:blocked(cell)) }
  prove every other: PieceId {
    if obstacles.has(:piece(other)) { moves.has(other) }
  }
}

// Fails if two of the pieces that move would land on the same cell.
fn Grid.check_apart(self, moves: Map<PieceId, Pose>) fails Stuck {
  proved require every id, to in moves { @is_vacated(moves, id, to) }
  claim succeeds == @land_apart(moves)
  claim if fails Stuck { piece, obstacle } { @prevents(obstacle, moves, piece) }

  var taken = Map<Cell, PieceId>()
  for id, to in moves {
    invariant every cell, done in taken {
      moves.has(done) and not _rest.has(done) and @would_cover(moves, done, cell)
    }

    invariant every done, _ in moves {
      every cell: Cell {
        if not _rest.has(done) and @would_cover(moves, done, cell) { taken.get(cell) == done }
      }
    }

    cells = piece_in(@pieces, id).shape.cells(to)
    for cell in cells {
      if taken.get(cell) is some(other) { fail Stuck { piece: id, obstacle: :piece(other) } }
    }

    // These two steps spare the prover a long search.
    prove every cell: Cell { cells.has(cell) == @would_cover(moves, id, cell) }
    prove every cell: Cell {
      if taken.has(cell) { not cells.has(cell) }
    }

    spec earlier = taken
    for at, cell in cells {
      invariant every each: Cell {
        taken.get(each) == if cells[..at].has(each) { some(id) } else { earlier.get(each) }
      }

      taken[cell] = id
    }
  }
}

// Every move, push and settling ends here.
fn Grid.apply(edit self, moves: Map<PieceId, Pose>) {
  proved require @allows(moves)
  claim @results_from(old self, moves)

  // All the pieces are lifted first, or lifting one could erase another that had just landed.
  for id, _ in moves {
    invariant @board.has_size_of((old self).board)
    invariant every cell: Cell {
      was = (old self).at(cell)
      is_lifted = was is :piece(owner) and moves.has(owner) and not _rest.has(owner)
      @board.at(cell) == if is_lifted { Occupant.empty } else { was }
    }

    @board.fill(piece_in(@pieces, id).cells(), :empty)
  }

  for id, pose in moves {
    invariant @board.has_walls_of((old self).board)
    invariant every each: PieceId { @pieces.has(each) == (old @pieces).has(each) }
    invariant every each, was in old @pieces {
      identical(@pieces[each].shape, was.shape)
        and @pieces[each].pose
          == if _rest.has(each) { was.pose } else { moves.get(each) else was.pose }
    }

    invariant every cell: Cell {
      every each: PieceId {
        (@board.at(cell) == :piece(each))
          == (not _rest.has(each) and (old self).would_cover(moves, each, cell))
      }
    }

    set_pose(edit @pieces, id, pose)
    cells = piece_in(@pieces, id).cells()

    // These steps spare the prover a long search.
    prove identical(@pieces[id].shape, (old @pieces)[id].shape) and @pieces[id].pose == pose
    prove every cell: Cell { cells.has(cell) == (old self).would_cover(moves, id, cell) }
    prove @board.holds(@pieces[id].shape, pose)
    prove every cell in cells { @board.contains(cell) }
    @board.fill(cells, :piece(id))
  }

  // So does this one.
  prove every id, was in old @pieces { @board.holds(was.shape, moves.get(id) else was.pose) }
}

// The claims are written in terms of these definitions, which are never compiled.

// Whether a piece in a new pose would cover only empty cells and its own.
pub spec fn Grid.has_room_for(self, id: PieceId, to: Pose) -> Bool {
  @piece(id) is some(piece) and @board.holds(piece.shape, to) and every cell: Cell {
    if piece.shape.covers(to, cell) { @at(cell) == :empty or @at(cell) == :piece(id) }
  }
}

// Whether a piece in a new pose would land on the obstacle. It's never in its own way.
pub spec fn Grid.keeps_out(self, obstacle: Obstacle, id: PieceId, to: Pose) -> Bool {
  @piece(id) is some(piece) and obstacle != :piece(id) and @is_in_the_way(obstacle, piece.shape, to)
}

// Whether this grid is the earlier one with one piece in a new pose, and nothing else changed.
pub spec fn Grid.has_moved(self, before: Grid<T>, id: PieceId, to: Pose) -> Bool {
  @piece(id)?.pose == to and @has_contents_of(before) and @is_same_except(before, id)
}

// Whether a piece would cover a cell after the moves, whether or not it's one of those that move.
pub spec fn Grid.would_cover(self, moves: Map<PieceId, Pose>, id: PieceId, cell: Cell) -> Bool {
  @piece(id) is some(piece) and piece.shape.covers(moves.get(id) else piece.pose, cell)
}

pub spec fn Grid.allows(self, moves: Map<PieceId, Pose>) -> Bool {
  every id, to in moves { @has_room_to_move(moves, id, to) }
}

spec fn Grid.has_room_to_move(self, moves: Map<PieceId, Pose>, id: PieceId, to: Pose) -> Bool {
  @piece(id) is some(piece) and @board.holds(piece.shape, to) and every cell: Cell {
    if piece.shape.covers(to, cell) {
      @at(cell) != :blocked
        and every other: PieceId { other == id or not @would_cover(moves, other, cell) }
    }
  }
}

// Whether a piece's destination has nothing in it but pieces that move.
spec fn Grid.is_vacated(self, moves: Map<PieceId, Pose>, id: PieceId, to: Pose) -> Bool {
  @piece(id) is some(piece) and @board.holds(piece.shape, to) and every cell: Cell {
    if piece.shape.covers(to, cell) {
      @at(cell) == :empty or (@at(cell) is :piece(other) and moves.has(other))
    }
  }
}

spec fn Grid.land_apart(self, moves: Map<PieceId, Pose>) -> Bool {
  every id, _ in moves {
    every other, _ in moves {
      every cell: Cell {
        if @would_cover(moves, id, cell) and @would_cover(moves, other, cell) { id == other }
      }
    }
  }
}

// Whether one of the pieces that move would land on the obstacle.
pub spec fn Grid.prevents(
  self,
  obstacle: Obstacle,
  moves: Map<PieceId, Pose>,
  id: PieceId,
) -> Bool {
  moves.get(id) is some(to) and @piece(id) is some(piece) and match obstacle {
    :edge | :blocked(_) => @is_in_the_way(obstacle, piece.shape, to)
    :piece(other) => other != id and any cell: Cell {
      piece.shape.covers(to, cell) and @would_cover(moves, other, cell)
    }
  }
}

// Whether this grid is the earlier one with those moves made, and nothing else changed.
pub spec fn Grid.results_from(self, before: Grid<T>, moves: Map<PieceId, Pose>) -> Bool {
  @has_contents_of(before)
    and every id, was in before.pieces { @piece(id)?.pose == (moves.get(id) else was.pose) }
}

// Whether two grids differ at most in where their pieces lie.
pub spec fn Grid.has_contents_of(self, before: Grid<T>) -> Bool {
  @board.has_walls_of(before.board)
    and identical(@values, before.values)
    and identical(@pinned, before.pinned)
    and @next_number == before.next_number
    and every id: PieceId { identical(@piece(id)?.shape, before.piece(id)?.shape) }
}
