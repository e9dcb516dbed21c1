// Pinning a piece, so that it can't be pushed.

part of polygrid

// Keeps pushes and settling from moving a piece. It can still be moved, rotated or removed.
pub fn Grid.pin(edit self, id: PieceId) fails NoSuchPiece {
  claim succeeds == ((old self).piece(id) is not none)
  claim if succeeds { @is_pinned(id) and @differs_only_in_pin(old self, id) }
  claim if fails NoSuchPiece { id: missing } { missing == id and identical(self, old self) }

  if not @pieces.has(id) { fail NoSuchPiece { id } }
  @pinned.add(id)
}

// Lets a piece be pushed again. It needn't be pinned.
pub fn Grid.unpin(edit self, id: PieceId) fails NoSuchPiece {
  claim succeeds == ((old self).piece(id) is not none)
  claim if succeeds { not @is_pinned(id) and @differs_only_in_pin(old self, id) }
  claim if fails NoSuchPiece { id: missing } { missing == id and identical(self, old self) }

  if not @pieces.has(id) { fail NoSuchPiece { id } }
  _ = @pinned.swap_remove(id)
}

// Returns false for an id that finds no piece.
pub fn Grid.is_pinned(self, id: PieceId) -> Bool {
  claim if result { @piece(id) is not none }

  @pinned.has(id)
}

// The claims are written in terms of these definitions, which are never compiled.

// Whether two grids differ at most in one piece's pin.
pub spec fn Grid.differs_only_in_pin(self, before: Grid<T>, changed: PieceId) -> Bool {
  identical(self, Grid { ..before, pinned: @pinned })
    and every id: PieceId { id == changed or @is_pinned(id) == before.is_pinned(id) }
}

// Whether each piece that was pinned in an earlier grid is still pinned, and on the same cells.
pub spec fn Grid.keeps_pinned_of(self, before: Grid<T>) -> Bool {
  every id: PieceId {
    if before.is_pinned(id) {
      @is_pinned(id)
        and every cell: Cell { (@at(cell) == :piece(id)) == (before.at(cell) == :piece(id)) }
    }
  }
}
