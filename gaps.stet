// Looking ahead of a piece, to see what it would run into if it slid, and how soon.

part of polygrid

// A run of empty cells, which may be none at all, and the piece that's just ahead of it.
data Gap { size: Size, ahead: PieceId }

// Returns the number of empty cells ahead of a cell, and what comes after them.
fn Grid.look_ahead(self, from: Cell, direction: Direction) -> (Size, Obstacle) {
  proved require @board.contains(from)
  claim @stop_ahead(from, direction).is_past(from, direction, result.0 + 1)
  claim @obstacle_at(@stop_ahead(from, direction)) == result.1
  claim result.0 <= horizon

  var cell = from
  for gap in 0..max(@width(), @height()) {
    invariant @board.contains(cell) and cell.is_past(from, direction, gap)
    invariant @stop_ahead(cell, direction) == @stop_ahead(from, direction)

    cell = cell.step(direction)
    if @obstacle_at(cell) is some(obstacle) { return (gap, obstacle) }
  }

  panic("a straight line reaches the edge")
}

// Returns the other piece that each of a piece's cells would run into, if any, and how soon.
fn Grid.gaps_ahead(self, id: PieceId, direction: Direction) -> List<Gap> {
  proved require @pieces.has(id)
  claim every gap: Gap { result.has(gap) == @has_gap(id, direction, gap) }
  claim every gap in result { @pieces.has(gap.ahead) and gap.size <= horizon }

  var gaps = List<Gap>()
  cells = piece_in(@pieces, id).cells()
  for at, cell in cells {
    invariant every gap: Gap {
      gaps.has(gap)
        == (gap.ahead != id and any done in cells[..at] { @is_gap(done, direction, gap) })
    }

    (size, obstacle) = @look_ahead(cell, direction)
    if obstacle is :piece(ahead) and ahead != id { gaps.push(Gap { size, ahead }) }
  }

  gaps
}

// Returns some pieces, and then all that they could run into, directly or through others.
fn Grid.within_reach(self, pushed: [PieceId], direction: Direction) -> List<PieceId> {
  proved require pushed.all_distinct(id => id) and every id in pushed { @pieces.has(id) }
  claim @is_self_contained(result, direction) and every id in pushed { result.has(id) }

  var group = copy pushed, members = Set.of(pushed), next = 0
  while next < group.size {
    decreases @pieces.size - next
    invariant group.all_distinct(member => member)
    invariant 0 <= next <= group.size and every id in pushed { group.has(id) }
    invariant every id: PieceId { members.has(id) == group.has(id) }
    invariant every member in group { @pieces.has(member) }
    invariant every member in group[..next] { @meets_only(member, direction, group) }

    proof pigeonhole(group, member => member, @pieces.keys())
    spec before = group
    gaps = @gaps_ahead(group[next], direction)
    for at, gap in gaps {
      invariant group.all_distinct(member => member) and before.is_prefix_of(group)
      invariant every id: PieceId { members.has(id) == group.has(id) }
      invariant every member in group { @pieces.has(member) }
      invariant every done in gaps[..at] { group.has(done.ahead) }

      if members.add(gap.ahead) { group.push(gap.ahead) }
    }

    prove every id in before { group.has(id) }
    prove every member in before[..next] { @meets_only(member, direction, group) }
    prove @meets_only(before[next], direction, group)
    next += 1
  }

  group
}

// The claims are written in terms of these definitions, which are never compiled.

// Returns the first cell that isn't empty, of those ahead of one on the grid.
spec fn Grid.stop_ahead(self, from: Cell, direction: Direction) -> Cell {
  decreases max(0, @width() + @height() - from.along(direction))
  claim if @board.contains(from) {
    result.is_ahead_of(from, direction) and @at(result) != :empty and every cell: Cell {
      if cell.is_ahead_of(from, direction) and result.is_ahead_of(cell, direction) {
        @at(cell) == :empty
      }
    }
  }

  if not @board.contains(from) { return from }
  next = from.step(direction)
  if @at(next) == :empty { @stop_ahead(next, direction) } else { next }
}

// Whether the first thing ahead of a cell is that piece, after that many empty cells.
spec fn Grid.is_gap(self, from: Cell, direction: Direction, gap: Gap) -> Bool {
  stop = @stop_ahead(from, direction)
  @at(stop) == :piece(gap.ahead) and stop.is_past(from, direction, gap.size + 1)
}

spec fn Grid.has_gap(self, id: PieceId, direction: Direction, gap: Gap) -> Bool {
  gap.ahead != id and any cell: Cell { @at(cell) == :piece(id) and @is_gap(cell, direction, gap) }
}

spec fn Grid.meets_only(self, id: PieceId, direction: Direction, group: [PieceId]) -> Bool {
  every gap: Gap {
    if @has_gap(id, direction, gap) { group.has(gap.ahead) }
  }
}

// Whether a group has every piece that one of its members could run into.
spec fn Grid.is_self_contained(self, group: [PieceId], direction: Direction) -> Bool {
  every id in group { @pieces.has(id) and @meets_only(id, direction, group) }
}
