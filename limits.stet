// How far pieces can slide, given the gaps ahead of them. A piece goes no further than its gap to a
// wall, and no further than its gap to another piece plus that one's own distance.

must only panic explicitly

import ./board { PieceId }

// No grid is longer than this.
internal const horizon = Size.max_items()

internal data Slide { piece: PieceId, distance: Size }

fn is_shorter(a: Slide, b: Slide) -> Bool { a.distance < b.distance }

internal type Limits {
  // The gaps to the edge or a blocked cell.
  walls: Heap<Slide> = Heap(),
  // For each piece, the gaps to it from the pieces behind.
  followers: Map<PieceId, List<Slide>> = Map(),
}
  claim is_heap(@walls.items(), is_shorter)
  claim every _, gaps in @followers {
    every gap in gaps { gap.distance <= Size.max_items() }
  }

internal fn Limits.new() -> Limits {
  claim every plan: Plan { result.allow(plan) }
  claim every id: PieceId { not result.restrict(id) }

  Limits {}
}

// Notes a gap to the leader, or to a wall if there's none.
internal fn Limits.add(edit self, gap: Slide, leader: PieceId?) {
  proved require gap.distance <= Size.max_items()
  claim every plan: Plan {
    @allow(plan) == ((old self).allow(plan) and plan.keeps_to(gap, leader))
  }

  claim every id: PieceId {
    @restrict(id) == ((old self).restrict(id) or id == gap.piece)
  }

  if leader is some(id) {
    @followers.get_or_insert(id, []).push(gap)
  } else {
    @walls.push(gap, is_shorter)
  }
}

// Returns how far each piece can go, leaving out any that no wall holds back. That's a shortest
// path from the walls, which Dijkstra's algorithm finds without repeating pushes, even among
// interlocked pieces.
internal fn Limits.furthest(take self) -> Map<PieceId, Size> {
  proved require @are_bounded()

  // The distances keep to the limits, however far the pieces that were left out go.
  claim every plan: Plan {
    if plan.extends(result) { (old self).allow(plan) }
  }

  // No piece could go further.
  claim every plan: Plan {
    if (old self).allow(plan) { plan.is_within(result) }
  }

  claim every id, _ in result { (old self).restrict(id) }
  claim terminates

  spec all = self
  Limits { walls, followers: behind } = take self
  var queue = walls, followers = behind, distances = Map<PieceId, Size>()
  while queue.pop(is_shorter) is some(limit) {
    decreases (followers.size, queue.size)
    invariant is_heap(queue.items(), is_shorter)
    invariant every id: PieceId {
      distances.has(id) or followers.get(id) == all.followers.get(id)
    }

    invariant every slide in queue.items() { all.imply(slide) }
    invariant every piece, distance in distances { all.imply(Slide { piece, distance }) }
    invariant every slide in queue.items() {
      every _, distance in distances { distance <= slide.distance }
    }

    invariant all.are_noted(queue.items(), distances)

    if distances.has(limit.piece) { continue }

    // The limits would let all the pieces that are left go this far, so the sums below fit.
    prove all.allow(Plan { listed: distances, others: limit.distance })
    prove limit.distance <= Size.max_items()
    distances[limit.piece] = limit.distance
    gaps = followers.swap_remove(limit.piece) else []
    spec before = queue.items()
    for at, gap in gaps {
      invariant is_heap(queue.items(), is_shorter)
      invariant every slide in before { queue.items().has(slide) }
      invariant every slide in queue.items() {
        all.imply(slide) and limit.distance <= slide.distance
      }

      invariant every done in gaps[..at] {
        is_noted(done.piece, limit.distance + done.distance, queue.items(), distances)
      }

      queue.push(Slide { ..gap, distance: limit.distance + gap.distance }, is_shorter)
    }
  }

  distances
}

// The claims are written in terms of these definitions, which are never compiled.

// A distance for every piece, which is the listed one or else that of the others. The pieces that
// are pushed go one step beyond it. A mirrored plan has each fall that far short of the horizon.
internal spec data Plan {
  listed: Map<PieceId, Size>,
  others: Size = 0,
  pushed: List<PieceId> = [],
  is_mirrored: Bool = false,
}

internal spec fn Plan.distance(self, id: PieceId) -> Int {
  plain = (@listed.get(id) else @others) + if @pushed.has(id) { 1 } else { 0 }
  if @is_mirrored { horizon - plain } else { plain }
}

internal spec fn Plan.mirrored(self) -> Plan { Plan { ..self, is_mirrored: not @is_mirrored } }

internal spec fn Plan.keeps_to(self, gap: Slide, leader: PieceId?) -> Bool {
  @distance(gap.piece) <= gap.distance + if leader is some(id) { @distance(id) } else { 0 }
}

internal spec fn Plan.is_within(self, distances: Map<PieceId, Size>) -> Bool {
  every id, distance in distances { @distance(id) <= distance }
}

// Whether a plan has these distances, and sends all the other pieces at least as far.
internal spec fn Plan.extends(self, distances: Map<PieceId, Size>) -> Bool {
  (every id: PieceId { @distance(id) == (distances.get(id) else @others) })
    and every _, distance in distances { distance <= @others }
}

internal spec fn Limits.allow(self, plan: Plan) -> Bool {
  (every gap in @walls.items() { plan.keeps_to(gap, none) }) and every leader, gaps in @followers {
    every gap in gaps { plan.keeps_to(gap, leader) }
  }
}

// Whether there's a limit on a piece.
internal spec fn Limits.restrict(self, id: PieceId) -> Bool {
  (any gap in @walls.items() { gap.piece == id }) or any _, gaps in @followers {
    any gap in gaps { gap.piece == id }
  }
}

// Whether no piece that has a limit could go further than a grid can be long.
internal spec fn Limits.are_bounded(self) -> Bool {
  every plan: Plan {
    every id: PieceId {
      if @allow(plan) and @restrict(id) { plan.distance(id) <= Size.max_items() }
    }
  }
}

// Whether the limits keep a piece from going further than that.
spec fn Limits.imply(self, slide: Slide) -> Bool {
  @restrict(slide.piece) and every plan: Plan {
    if @allow(plan) { plan.distance(slide.piece) <= slide.distance }
  }
}

// Whether the search has taken in each gap to a wall, or to a piece whose distance is known.
spec fn Limits.are_noted(self, queue: [Slide], distances: Map<PieceId, Size>) -> Bool {
  (every gap in @walls.items() { is_noted(gap.piece, gap.distance, queue, distances) })
    and every leader, gaps in @followers {
      if distances.get(leader) is some(distance) {
        every gap in gaps {
          is_noted(gap.piece, distance + gap.distance, queue, distances)
        }
      }
    }
}

spec fn is_noted(id: PieceId, bound: Int, queue: [Slide], distances: Map<PieceId, Size>) -> Bool {
  if distances.get(id) is some(distance) { return distance <= bound }
  any slide in queue { slide.piece == id and slide.distance <= bound }
}
