// Sliding pieces in a straight line, which is what a push and a settling both come to.

part of polygrid

// Slides each piece by its own distance, all at once.
fn Grid.slide(edit self, direction: Direction, distances: Map<PieceId, Size>) {
  proved require every id, _ in distances { @pieces.has(id) }
  proved require @has_clear_run(direction, distances)
  claim @is_slid_from(old self, direction, distances)

  var moves = Map<PieceId, Pose>()
  for id, distance in distances {
    invariant every other: PieceId {
      moves.has(other) == (distances.has(other) and not _rest.has(other))
    }

    invariant every other, to in moves {
      @pieces.has(other) and is_slid(to, @pieces[other].pose, direction, distances[other])
    }

    moves[id] = @slid_pose(id, direction, distance)
  }

  proof run_has_room(self, direction, Plan.of(distances), moves)
  @apply(moves)
}

// Returns the pose that a piece would have if it slid that far.
fn Grid.slid_pose(self, id: PieceId, direction: Direction, distance: Size) -> Pose {
  proved require @pieces.has(id)
  claim is_slid(result, @pieces[id].pose, direction, distance)
  claim never panics
  claim terminates

  proof pose_is_inside(self, id)
  piece_in(@pieces, id).pose.slid(direction, distance)
}

// The claims are written in terms of these definitions, which are never compiled.

// Whether the pieces can slide that far without passing through anything. Each of their cells has
// to end up behind all that was ahead of it: the edge, the blocked cells and the pieces. A pinned
// piece can't slide at all.
pub spec fn Grid.has_clear_run(self, direction: Direction, distances: Map<PieceId, Size>) -> Bool {
  (every id in @pinned { (distances.get(id) else 0) == 0 }) and every from: Cell {
    every to: Cell {
      if @at(from) is :piece(id) and to.is_ahead_of(from, direction) {
        end = from.along(direction) + (distances.get(id) else 0)
        match @at(to) {
          :empty => true
          :outside | :blocked => end < to.along(direction)
          :piece(other) => end < to.along(direction) + (distances.get(other) else 0)
        }
      }
    }
  }
}

// Whether a plan has each cell of each piece stay behind all that's ahead of it.
spec fn Grid.keeps_order(self, plan: Plan, direction: Direction) -> Bool {
  every from: Cell {
    every to: Cell {
      if @at(from) is :piece(_) and @at(to) != :empty and to.is_ahead_of(from, direction) {
        @stays_behind(from, to, plan, direction)
      }
    }
  }
}

spec fn Grid.stays_behind(self, from: Cell, to: Cell, plan: Plan, direction: Direction) -> Bool {
  from.along(direction) + travel(@at(from), plan) < to.along(direction) + travel(@at(to), plan)
}

spec fn travel(occupant: Occupant, plan: Plan) -> Int {
  if occupant is :piece(id) { plan.distance(id) } else { 0 }
}

// Whether this grid is the earlier one with its pieces slid that far, and nothing else changed.
pub spec fn Grid.is_slid_from(
  self,
  before: Grid<T>,
  direction: Direction,
  distances: Map<PieceId, Size>,
) -> Bool {
  @has_contents_of(before)
    and every id: PieceId { @has_slid(before, id, direction, distances.get(id) else 0) }
}

// Whether a piece is that far from where it was in an earlier grid, or is in neither.
pub spec fn Grid.has_slid(
  self,
  before: Grid<T>,
  id: PieceId,
  direction: Direction,
  distance: Int,
) -> Bool {
  was = before.piece(id) else return @piece(id) is none
  @piece(id) is some(piece) and is_slid(piece.pose, was.pose, direction, distance)
}

spec fn is_slid(to: Pose, from: Pose, direction: Direction, distance: Int) -> Bool {
  to.layer == from.layer and to.rotation == from.rotation and match direction {
    :up => to.x == from.x and to.y == from.y - distance
    :down => to.x == from.x and to.y == from.y + distance
    :left => to.x == from.x - distance and to.y == from.y
    :right => to.x == from.x + distance and to.y == from.y
  }
}
