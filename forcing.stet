// Settling one layer when tall pieces lie on it, so that they may push pieces on other layers.

part of polygrid

// Returns some pieces, and then all that they could run into, directly or through others.
fn Grid.within_reach(self, pushed: [PieceId], direction: Direction) -> List<PieceId> {
  var group = copy pushed, members = Set.of(pushed), next = 0
  while next < group.size {
    for gap in @gaps_ahead(group[next], direction) {
      if members.add(gap.piece) { group.push(gap.piece) }
    }

    next += 1
  }

  group
}

// Returns the least that each piece of a group has to go, if some are to reach their goals. Those
// that needn't move are left out.
//
// A piece goes at least as far as one behind it, less the gap. Put in terms of how far each falls
// short of a distant horizon, that's an upper limit, so the search for the furthest distances
// serves here too, with the leaders and the followers trading places.
fn Grid.forced_distances(
  self,
  group: [PieceId],
  direction: Direction,
  goals: Map<PieceId, Size>,
) -> Map<PieceId, Size> {
  var limits = Limits()
  for id in group {
    limits.add(Slide { piece: id, distance: horizon - (goals.get(id) else 0) }, none)
    for gap in @gaps_ahead(id, direction) { limits.add(gap, id) }
  }

  shortfalls = limits.furthest()
  var distances = Map<PieceId, Size>()
  for id, shortfall in shortfalls {
    if shortfall < horizon { distances[id] = horizon - shortfall }
  }

  distances
}

// Returns the other piece that each of a piece's cells would run into, if any, and how soon.
fn Grid.gaps_ahead(self, id: PieceId, direction: Direction) -> List<Slide> {
  proved require @pieces.has(id)

  var gaps = List<Slide>()
  for cell in @pieces[id].cells() {
    (distance, obstacle) = @look_ahead(cell, direction)
    if obstacle is :piece(leader) and leader != id { gaps.push(Slide { piece: leader, distance }) }
  }

  gaps
}
