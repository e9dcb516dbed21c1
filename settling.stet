// Sliding every piece as far as it goes in one direction.

part of polygrid

// Moves the pieces to where they'd end up if each were pushed until none could be. Returns how far
// they went, leaving out those that stayed. If a layer is given, the others are left alone.
pub fn Grid.settle(edit self, direction: Direction, layer: Int? = none) -> Map<PieceId, Size> {
  // Each piece slides just as far as the result says, and nothing else changes.
  claim @has_contents_of(old self)
  claim every id: PieceId { @has_slid(old self, id, direction, result.get(id) else 0) }

  distances = @limits(direction, layer).furthest().filter((_, distance) => distance > 0)
  var moves = Map<PieceId, Pose>()
  for id, distance in distances {
    invariant every other: PieceId {
      moves.has(other) == (distances.has(other) and not _rest.has(other))
    }

    invariant every other, to in moves {
      @pieces.has(other) and is_slid(to, @pieces[other].pose, direction, distances[other])
    }

    piece = @piece(id) else panic("only pieces on the grid are measured")
    moves[id] = piece.pose.slid(direction, distance)
  }

  @move_all(moves) catch _ { panic("no piece slides past what's ahead of it") }
  distances
}

// Measures the gap ahead of each cell of each piece that's to settle.
fn Grid.limits(self, direction: Direction, layer: Int?) -> Limits {
  var limits = Limits()
  for id, piece in @pieces {
    if layer is some(only) and piece.pose.layer != only { continue }
    for cell in piece.cells() {
      (distance, obstacle) = @look_ahead(cell, direction)
      gap = Slide { piece: id, distance }
      match obstacle {
        :edge | :blocked(_) => limits.add(gap, none)
        :piece(leader) => if leader != id { limits.add(gap, leader) }
      }
    }
  }

  limits
}

// Returns the number of empty cells ahead of a cell, and what comes after them.
fn Grid.look_ahead(self, from: Cell, direction: Direction) -> (Size, Obstacle) {
  proved require @board.contains(from)

  var cell = from
  for gap in 0..max(@width(), @height()) {
    cell = cell.step(direction)
    if @obstacle_at(cell) is some(obstacle) { return (gap, obstacle) }
  }

  panic("a straight line reaches the edge")
}
