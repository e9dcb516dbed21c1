// Upper limits on how far pieces go, and the search for the furthest distances that keep to them.
// It knows nothing of cells or of which way is ahead.

must only panic explicitly

import ./board { PieceId }
import ./plan as plans { Plan }

// No grid is longer than this, so no gap or slide is either.
internal const horizon = Size.max_items()

// A piece, and the most that it may go.
data Cap { piece: PieceId, distance: Size }

fn is_shorter(a: Cap, b: Cap) -> Bool { a.distance < b.distance }

// A piece, and how much further than its leader it may go.
data Follower { piece: PieceId, slack: Size }

internal type Limits {
  caps: Heap<Cap> = Heap(),
  // Each key is a leader.
  followers: Map<PieceId, List<Follower>> = Map(),
}
  claim is_heap(@caps.items(), is_shorter)
  claim every _, list in @followers {
    every follower in list { follower.slack <= horizon }
  }

internal fn Limits.new() -> Limits {
  claim every plan: Plan { result.allow(plan) }
  claim every id: PieceId { not result.restrict(id) }

  Limits {}
}

// Keeps a piece from going further than a distance.
internal fn Limits.cap(edit self, piece: PieceId, distance: Size) {
  claim every plan: Plan {
    @allow(plan) == ((old self).allow(plan) and plan.distance(piece) <= distance)
  }

  claim every id: PieceId { @restrict(id) == ((old self).restrict(id) or id == piece) }

  @caps.push(Cap { piece, distance }, is_shorter)
}

// Keeps a piece from going further than a leader does, plus some slack.
internal fn Limits.tether(edit self, piece: PieceId, leader: PieceId, slack: Size) {
  proved require slack <= horizon
  claim every plan: Plan {
    @allow(plan)
      == ((old self).allow(plan) and plan.distance(piece) <= plan.distance(leader) + slack)
  }

  claim every id: PieceId { @restrict(id) == ((old self).restrict(id) or id == piece) }

  @followers.get_or_insert(leader, []).push(Follower { piece, slack })
}

// Returns how far each piece can go, leaving out any that no cap holds back. That's a shortest path
// from the caps, which Dijkstra's algorithm finds without repeating pushes, even among interlocked
// pieces.
internal fn Limits.furthest(take self) -> Map<PieceId, Size> {
  proved require @are_bounded()

  // The distances keep to the limits, however far the pieces that were left out go.
  claim every plan: Plan {
    if plan.extends(result) { (old self).allow(plan) }
  }

  // No piece could go further.
  claim every plan: Plan {
    if (old self).allow(plan) { plan.is_within(result) }
  }

  claim every id, _ in result { (old self).restrict(id) }
  claim terminates

  spec all = self
  Limits { caps, followers: by_leader } = take self
  var queue = caps, followers = by_leader, distances = Map<PieceId, Size>()
  while queue.pop(is_shorter) is some(shortest) {
    decreases (followers.size, queue.size)
    invariant is_heap(queue.items(), is_shorter)
    invariant every id: PieceId {
      distances.has(id) or followers.get(id) == all.followers.get(id)
    }

    invariant every cap in queue.items() { all.imply(cap) }
    invariant every piece, distance in distances { all.imply(Cap { piece, distance }) }
    invariant every cap in queue.items() {
      every _, distance in distances { distance <= cap.distance }
    }

    invariant all.are_noted(queue.items(), distances)

    if distances.has(shortest.piece) { continue }

    // The limits would let all the pieces that are left go this far, so the sums below fit.
    prove all.allow(Plan.padded(distances, others: shortest.distance))
    prove shortest.distance <= horizon
    distances[shortest.piece] = shortest.distance
    led = followers.swap_remove(shortest.piece) else []
    spec before = queue.items()
    for at, follower in led {
      invariant is_heap(queue.items(), is_shorter)
      invariant every cap in before { queue.items().has(cap) }
      invariant every cap in queue.items() { all.imply(cap) and shortest.distance <= cap.distance }

      invariant every done in led[..at] {
        is_noted(done.piece, shortest.distance + done.slack, queue.items(), distances)
      }

      distance = shortest.distance + follower.slack
      queue.push(Cap { piece: follower.piece, distance }, is_shorter)
    }
  }

  distances
}

// The claims are written in terms of these definitions, which are never compiled.

internal spec fn Limits.allow(self, plan: Plan) -> Bool {
  (every cap in @caps.items() { plan.distance(cap.piece) <= cap.distance })
    and every leader, list in @followers {
      every follower in list {
        plan.distance(follower.piece) <= plan.distance(leader) + follower.slack
      }
    }
}

// Whether there's a limit on a piece.
internal spec fn Limits.restrict(self, id: PieceId) -> Bool {
  (any cap in @caps.items() { cap.piece == id }) or any _, list in @followers {
    any follower in list { follower.piece == id }
  }
}

// Whether no piece that has a limit could go beyond the horizon.
internal spec fn Limits.are_bounded(self) -> Bool {
  every plan: Plan {
    every id: PieceId {
      if @allow(plan) and @restrict(id) { plan.distance(id) <= horizon }
    }
  }
}

// Whether the limits keep a piece within that cap.
spec fn Limits.imply(self, cap: Cap) -> Bool {
  @restrict(cap.piece) and every plan: Plan {
    if @allow(plan) { plan.distance(cap.piece) <= cap.distance }
  }
}

// Whether the search has taken in each cap, and each follower of a piece whose distance is known.
spec fn Limits.are_noted(self, queue: [Cap], distances: Map<PieceId, Size>) -> Bool {
  (every cap in @caps.items() { is_noted(cap.piece, cap.distance, queue, distances) })
    and every leader, list in @followers {
      if distances.get(leader) is some(distance) {
        every follower in list {
          is_noted(follower.piece, distance + follower.slack, queue, distances)
        }
      }
    }
}

spec fn is_noted(id: PieceId, bound: Int, queue: [Cap], distances: Map<PieceId, Size>) -> Bool {
  if distances.get(id) is some(distance) { return distance <= bound }
  any cap in queue { cap.piece == id and cap.distance <= bound }
}
