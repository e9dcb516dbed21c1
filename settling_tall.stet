// Settling one layer when tall pieces lie on it, so that they may push pieces on other layers.

part of polygrid

// Returns how far settling a layer takes each piece, given those that have a cell on it.
fn Grid.tall_layer_distances(
  self,
  pushed: [PieceId],
  direction: Direction,
  layer: Int,
) -> Map<PieceId, Size> {
  proved require pushed.all_distinct(id => id)
  proved require every id: PieceId { pushed.has(id) == @lies_on(id, layer) }
  claim every id, distance in result { distance > 0 and @pieces.has(id) }
  claim @has_clear_run(direction, result)
  claim @are_furthest(result, direction, layer)
  claim @are_forced(result, direction, layer)

  // A push moves whatever is ahead, so the pushed pieces go as far as if every layer settled.
  group = @within_reach(pushed, direction)
  free = @free_distances(group, direction)
  goals = @distances_on(layer, free)

  // The others go just far enough to let them.
  distances = @forced_distances(group, direction, goals)
  proof least_run_settles_layer(self, group, direction, layer, free, goals, distances)
  distances
}

// Keeps just the distances of the pieces that have a cell on a layer.
fn Grid.distances_on(self, layer: Int, distances: Map<PieceId, Size>) -> Map<PieceId, Size> {
  proved require every id, _ in distances { @pieces.has(id) }
  claim every id: PieceId {
    result.get(id) == if @lies_on(id, layer) { distances.get(id) } else { none }
  }

  // A `filter` would do, but its proof takes a long search, which a caller's release can lose.
  var kept = Map<PieceId, Size>()
  for id, distance in distances {
    invariant every other: PieceId {
      kept.get(other)
        == if @lies_on(other, layer) and not _rest.has(other) { distances.get(other) } else { none }
    }

    if piece_in(@pieces, id).has_cell_on(layer) { kept[id] = distance }
  }

  kept
}

// Returns the least that each piece of a group has to go, if some are to reach their goals. Those
// that needn't move are left out.
//
// A piece goes at least as far as one behind it, less the gap. Put in terms of how far each falls
// short of a distant horizon, that's an upper limit, so the search for the furthest distances
// serves here too, with the leaders and the followers trading places.
fn Grid.forced_distances(
  self,
  group: [PieceId],
  direction: Direction,
  goals: Map<PieceId, Size>,
) -> Map<PieceId, Size> {
  proved require @is_self_contained(group, direction)
  proved require every _, goal in goals { goal <= horizon }
  claim every id, distance in result { distance > 0 and group.has(id) }
  claim @just_meets_goals(result, group, direction, goals)

  var limits = Limits()
  for at, id in group {
    invariant every other: PieceId {
      if limits.restrict(other) { group.has(other) }
    }

    invariant every plan: Plan {
      limits.allow(plan) == @meets_goals(plan.short_of(horizon), group[..at], direction, goals)
    }

    @limit_shortfall(id, direction, goals.get(id) else 0, edit limits)
  }

  shortfalls = limits.furthest()

  // A piece that the search missed could fall short by any distance, so it missed none.
  spec found = Plan.padded(shortfalls, others: Size.largest())
  prove @meets_goals(found.short_of(horizon), group, direction, goals)
  var distances = Map<PieceId, Size>()
  for id, shortfall in shortfalls {
    invariant every other: PieceId {
      distances.get(other)
        == if shortfalls.get(other) is some(short) and short < horizon and not _rest.has(other) {
          some(horizon - short)
        } else {
          none
        }
    }

    if shortfall < horizon { distances[id] = horizon - shortfall }
  }

  prove every id in group {
    Plan.of(distances).distance(id) == found.short_of(horizon).distance(id)
  }

  prove every rival: Map<PieceId, Size> {
    if @meets_goals(Plan.of(rival), group, direction, goals) {
      every id, distance in distances { distance <= (rival.get(id) else 0) }
    }
  } by {
    plan = Plan.of(rival).short_of(horizon)
    prove @meets_goals(plan.short_of(horizon), group, direction, goals)
    prove plan.is_within(shortfalls)
  }

  distances
}

// Notes that a piece has to reach its goal, and to take along those that it runs into.
fn Grid.limit_shortfall(self, id: PieceId, direction: Direction, goal: Size, edit limits: Limits) {
  proved require @pieces.has(id) and goal <= horizon
  claim every plan: Plan {
    limits.allow(plan)
      == ((old limits).allow(plan)
        and goal <= plan.short_of(horizon).distance(id)
        and @is_given_way(id, plan.short_of(horizon), direction))
  }

  claim every other: PieceId {
    if limits.restrict(other) and not (old limits).restrict(other) {
      other == id or any gap: Gap { @has_gap(id, direction, gap) and gap.ahead == other }
    }
  }

  limits.cap(id, shortfall_of(goal))
  spec before = limits
  gaps = @gaps_ahead(id, direction)
  for at, gap in gaps {
    invariant every plan: Plan {
      limits.allow(plan)
        == (before.allow(plan) and every done in gaps[..at] {
          plan.distance(done.ahead) <= plan.distance(id) + done.size
        })
    }

    limits.tether(gap.ahead, leader: id, slack: gap.size)
  }
}

// The claims are written in terms of these definitions, which are never compiled.

// Whether a plan has the pieces ahead of one go far enough to stay ahead. It may still meet a wall.
spec fn Grid.is_given_way(self, id: PieceId, plan: Plan, direction: Direction) -> Bool {
  every gap: Gap {
    if @has_gap(id, direction, gap) { plan.distance(id) <= gap.size + plan.distance(gap.ahead) }
  }
}

// Whether a plan takes each piece of a group to its goal, if it has one, and has it given way.
spec fn Grid.meets_goals(
  self,
  plan: Plan,
  group: [PieceId],
  direction: Direction,
  goals: Map<PieceId, Size>,
) -> Bool {
  every id in group {
    (goals.get(id) else 0) <= plan.distance(id) and @is_given_way(id, plan, direction)
  }
}

// Whether some distances meet the goals, and no others that do are shorter for any piece.
spec fn Grid.just_meets_goals(
  self,
  distances: Map<PieceId, Size>,
  group: [PieceId],
  direction: Direction,
  goals: Map<PieceId, Size>,
) -> Bool {
  @meets_goals(Plan.of(distances), group, direction, goals) and every rival: Map<PieceId, Size> {
    if @meets_goals(Plan.of(rival), group, direction, goals) {
      every id, distance in distances { distance <= (rival.get(id) else 0) }
    }
  }
}
