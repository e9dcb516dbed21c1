// Settling one layer when tall pieces lie on it, so that they may push pieces on other layers.

part of polygrid

// Returns some pieces, and then all that they could run into, directly or through others.
fn Grid.within_reach(self, pushed: [PieceId], direction: Direction) -> List<PieceId> {
  proved require pushed.all_distinct(id => id) and every id in pushed { @pieces.has(id) }
  claim @is_self_contained(result, direction) and every id in pushed { result.has(id) }

  var group = copy pushed, members = Set.of(pushed), next = 0
  while next < group.size {
    decreases @pieces.size - next
    invariant group.all_distinct(member => member)
    invariant 0 <= next <= group.size and every id in pushed { group.has(id) }
    invariant every id: PieceId { members.has(id) == group.has(id) }
    invariant every member in group { @pieces.has(member) }
    invariant every member in group[..next] { @meets_only(member, direction, group) }

    proof pigeonhole(group, member => member, @pieces.keys())
    spec before = group
    gaps = @gaps_ahead(group[next], direction)
    for at, gap in gaps {
      invariant group.all_distinct(member => member) and before.is_prefix_of(group)
      invariant every id: PieceId { members.has(id) == group.has(id) }
      invariant every member in group { @pieces.has(member) }
      invariant every done in gaps[..at] { group.has(done.ahead) }

      if members.add(gap.ahead) { group.push(gap.ahead) }
    }

    prove every id in before { group.has(id) }
    prove every member in before[..next] { @meets_only(member, direction, group) }
    prove @meets_only(before[next], direction, group)
    next += 1
  }

  group
}

// Returns the least that each piece of a group has to go, if some are to reach their goals. Those
// that needn't move are left out.
//
// A piece goes at least as far as one behind it, less the gap. Put in terms of how far each falls
// short of a distant horizon, that's an upper limit, so the search for the furthest distances
// serves here too, with the leaders and the followers trading places.
fn Grid.forced_distances(
  self,
  group: [PieceId],
  direction: Direction,
  goals: Map<PieceId, Size>,
) -> Map<PieceId, Size> {
  proved require @is_self_contained(group, direction)
  proved require every _, goal in goals { goal <= horizon }
  claim every id, distance in result { distance > 0 and group.has(id) }
  claim @meets_goals(Plan { listed: result }, group, direction, goals)
  claim every rival: Map<PieceId, Size> {
    if @meets_goals(Plan { listed: rival }, group, direction, goals) {
      every id, distance in result { distance <= (rival.get(id) else 0) }
    }
  }

  var limits = Limits()
  for at, id in group {
    invariant every other: PieceId {
      if limits.restrict(other) { group.has(other) }
    }

    invariant every plan: Plan {
      limits.allow(plan) == @meets_goals(plan.mirrored(), group[..at], direction, goals)
    }

    @limit_shortfall(id, direction, goals.get(id) else 0, edit limits)
  }

  shortfalls = limits.furthest()

  // A piece that the search missed could fall short by any distance, so it missed none.
  spec found = Plan { listed: shortfalls, others: Size.largest() }
  prove @meets_goals(found.mirrored(), group, direction, goals)
  var distances = Map<PieceId, Size>()
  for id, shortfall in shortfalls {
    invariant every other: PieceId {
      distances.get(other)
        == if shortfalls.get(other) is some(short) and short < horizon and not _rest.has(other) {
          some(horizon - short)
        } else {
          none
        }
    }

    if shortfall < horizon { distances[id] = horizon - shortfall }
  }

  prove every id in group {
    Plan { listed: distances }.distance(id) == found.mirrored().distance(id)
  }

  prove every rival: Map<PieceId, Size> {
    if @meets_goals(Plan { listed: rival }, group, direction, goals) {
      every id, distance in distances { distance <= (rival.get(id) else 0) }
    }
  } by {
    plan = Plan { listed: rival }.mirrored()
    prove identical(plan.mirrored(), Plan { listed: rival })
    prove plan.is_within(shortfalls)
  }

  distances
}

// Notes that a piece has to reach its goal, and to take along those that it runs into.
fn Grid.limit_shortfall(self, id: PieceId, direction: Direction, goal: Size, edit limits: Limits) {
  proved require @pieces.has(id) and goal <= horizon
  claim every plan: Plan {
    limits.allow(plan)
      == ((old limits).allow(plan)
        and goal <= plan.mirrored().distance(id)
        and @is_given_way(id, plan.mirrored(), direction))
  }

  claim every other: PieceId {
    if limits.restrict(other) and not (old limits).restrict(other) {
      other == id or any gap: Gap { @has_gap(id, direction, gap) and gap.ahead == other }
    }
  }

  limits.cap(id, shortfall_of(goal))
  spec before = limits
  gaps = @gaps_ahead(id, direction)
  for at, gap in gaps {
    invariant every plan: Plan {
      limits.allow(plan)
        == (before.allow(plan) and every done in gaps[..at] {
          plan.distance(done.ahead) <= plan.distance(id) + done.size
        })
    }

    limits.tether(gap.ahead, leader: id, slack: gap.size)
  }
}

// A run of empty cells, which may be none at all, and the piece that's just ahead of it.
data Gap { size: Size, ahead: PieceId }

// Returns the other piece that each of a piece's cells would run into, if any, and how soon.
fn Grid.gaps_ahead(self, id: PieceId, direction: Direction) -> List<Gap> {
  proved require @pieces.has(id)
  claim every gap: Gap { result.has(gap) == @has_gap(id, direction, gap) }
  claim every gap in result { @pieces.has(gap.ahead) and gap.size <= horizon }

  var gaps = List<Gap>()
  cells = piece_in(@pieces, id).cells()
  for at, cell in cells {
    invariant every gap: Gap {
      gaps.has(gap)
        == (gap.ahead != id and any done in cells[..at] { @is_gap(done, direction, gap) })
    }

    (size, obstacle) = @look_ahead(cell, direction)
    if obstacle is :piece(ahead) and ahead != id { gaps.push(Gap { size, ahead }) }
  }

  gaps
}

// The claims are written in terms of these definitions, which are never compiled.

// Whether the first thing ahead of a cell is that piece, after that many empty cells.
spec fn Grid.is_gap(self, from: Cell, direction: Direction, gap: Gap) -> Bool {
  stop = @stop_ahead(from, direction)
  @at(stop) == :piece(gap.ahead) and stop.is_past(from, direction, gap.size + 1)
}

spec fn Grid.has_gap(self, id: PieceId, direction: Direction, gap: Gap) -> Bool {
  gap.ahead != id and any cell: Cell { @at(cell) == :piece(id) and @is_gap(cell, direction, gap) }
}

spec fn Grid.meets_only(self, id: PieceId, direction: Direction, group: [PieceId]) -> Bool {
  every gap: Gap {
    if @has_gap(id, direction, gap) { group.has(gap.ahead) }
  }
}

// Whether a group has every piece that one of its members could run into.
spec fn Grid.is_self_contained(self, group: [PieceId], direction: Direction) -> Bool {
  every id in group { @pieces.has(id) and @meets_only(id, direction, group) }
}

// Whether a plan has the pieces ahead of one go far enough to stay ahead. It may still meet a wall.
spec fn Grid.is_given_way(self, id: PieceId, plan: Plan, direction: Direction) -> Bool {
  every gap: Gap {
    if @has_gap(id, direction, gap) { plan.distance(id) <= gap.size + plan.distance(gap.ahead) }
  }
}

spec fn Grid.meets_goals(
  self,
  plan: Plan,
  group: [PieceId],
  direction: Direction,
  goals: Map<PieceId, Size>,
) -> Bool {
  every id in group {
    (goals.get(id) else 0) <= plan.distance(id) and @is_given_way(id, plan, direction)
  }
}
