// A plan gives a distance for every piece. Claims use plans to speak of all the ways that the
// pieces might slide, and none of this is ever compiled.

import ./board { PieceId }

// The distances can be any numbers, even negative ones. Read them with `distance`.
internal spec data Plan { listed: [Entry], others: Int }

internal spec data Entry { piece: PieceId, distance: Int }

internal spec fn Plan.distance(self, id: PieceId) -> Int {
  opaque

  if @listed.first_where(entry => entry.piece == id) is some(entry) {
    entry.distance
  } else {
    @others
  }
}

// Returns the plan with these distances, in which all the other pieces stay.
internal spec fn Plan.of(distances: Map<PieceId, Size>) -> Plan { Plan.padded(distances, 0) }

// The same, but the other pieces all go that far.
internal spec fn Plan.padded(distances: Map<PieceId, Size>, others: Int) -> Plan {
  opaque

  claim result.others == others
  claim every id: PieceId {
    result.distance(id) == if distances.get(id) is some(distance) { distance } else { others }
  }

  Plan {
    listed: distances.keys().map(piece => Entry { piece, distance: distances[piece] }),
    others,
  }
}

// Returns the plan that takes a group one step further.
internal spec fn Plan.plus_step(self, group: [PieceId]) -> Plan {
  opaque

  claim every id: PieceId {
    result.distance(id) == @distance(id) + if group.has(id) { 1 } else { 0 }
  }

  stepped = group.map(piece => Entry { piece, distance: @distance(piece) + 1 })
  Plan { listed: stepped + @listed, others: @others }
}

// Returns how far each piece falls short of a mark.
internal spec fn Plan.short_of(self, mark: Int) -> Plan {
  opaque

  claim every id: PieceId { result.distance(id) == mark - @distance(id) }

  listed =
    @listed.map(entry => Entry { piece: entry.piece, distance: mark - @distance(entry.piece) })
  Plan { listed, others: mark - @others }
}

internal spec fn Plan.is_within(self, distances: Map<PieceId, Size>) -> Bool {
  every id, distance in distances { @distance(id) <= distance }
}

// Whether a plan has these distances, and sends all the other pieces at least as far.
internal spec fn Plan.extends(self, distances: Map<PieceId, Size>) -> Bool {
  (every id: PieceId { @distance(id) == (distances.get(id) else @others) })
    and every _, distance in distances { distance <= @others }
}
