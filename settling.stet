// Sliding every piece as far as it goes in one direction.

part of polygrid

// Moves the pieces to where they'd end up if each were pushed until none could be. Returns how far
// they went, leaving out those that stayed. If a layer is given, the others are left alone.
pub fn Grid.settle(edit self, direction: Direction, layer: Int? = none) -> Map<PieceId, Size> {
  // Each piece slides just as far as the result says, and nothing else changes.
  claim @has_contents_of(old self)
  claim every id: PieceId { @has_slid(old self, id, direction, result.get(id) else 0) }

  distances = @free_distances(direction, layer).filter((_, distance) => distance > 0)
  var moves = Map<PieceId, Pose>()
  for id, distance in distances {
    invariant every other: PieceId {
      moves.has(other) == (distances.has(other) and not _rest.has(other))
    }

    invariant every other, to in moves {
      @pieces.has(other) and is_slid(to, @pieces[other].pose, direction, distances[other])
    }

    piece = @piece(id) else panic("only pieces on the grid are measured")
    moves[id] = piece.pose.slid(direction, distance)
  }

  @move_all(moves) catch _ { panic("no piece slides past what's ahead of it") }
  distances
}

type Slide { piece: PieceId, distance: Size }

fn is_shorter(a: Slide, b: Slide) -> Bool { a.distance < b.distance }

// Returns how far each piece can go. That's no further than the gap to a wall, and no further than
// the gap to another piece plus that one's own distance. So it's a shortest path from the walls,
// which Dijkstra's algorithm finds without repeating pushes, even among interlocked pieces.
fn Grid.free_distances(self, direction: Direction, layer: Int?) -> Map<PieceId, Size> {
  var limits = Heap<Slide>(), followers = Map<PieceId, List<Slide>>()
  for id, piece in @pieces {
    if layer is some(only) and piece.pose.layer != only { continue }
    for cell in piece.cells() {
      (gap, obstacle) = @look_ahead(cell, direction)
      slide = Slide { piece: id, distance: gap }
      match obstacle {
        :edge | :blocked(_) => limits.push(slide, is_shorter)
        :piece(leader) => if leader != id { followers.get_or_insert(leader, []).push(slide) }
      }
    }
  }

  var distances = Map<PieceId, Size>()
  while limits.pop(is_shorter) is some(limit) {
    if distances.has(limit.piece) { continue }
    distances[limit.piece] = limit.distance
    for follower in followers.swap_remove(limit.piece) else [] {
      distance = Size.of(limit.distance + follower.distance) else panic("both are within the grid")
      limits.push(Slide { ..follower, distance }, is_shorter)
    }
  }

  distances
}

// Returns the number of empty cells ahead of a cell, and what comes after them.
fn Grid.look_ahead(self, from: Cell, direction: Direction) -> (Size, Obstacle) {
  proved require @board.contains(from)

  var cell = from
  for gap in 0..max(@width(), @height()) {
    cell = cell.step(direction)
    if @obstacle_at(cell) is some(obstacle) { return (gap, obstacle) }
  }

  panic("a straight line reaches the edge")
}
