// Laws about several calls, each proved of a function that makes them. The package's users can't
// import this file, since it has no "pub module" line.

import ./polygrid { Cell, Direction, Grid, PieceId, Pose, Rotation, Shape }

// A value that owns memory and can't be copied. A generic function is proved for the types that
// it's called with, so the claims of each call that `make` makes are proved for this one too.
pub unique type Parcel { label: Text }

// Every call that changes a grid, apart from `restore`, which has a law of its own.
pub type Change =
  | place(Shape, Pose, Parcel)
  | remove(PieceId)
  | relabel(PieceId, Text)
  | pin(PieceId)
  | unpin(PieceId)
  | block(Cell)
  | unblock(Cell)
  | move(PieceId, Pose)
  | rotate(PieceId, Rotation)
  | move_all(Map<PieceId, Pose>)
  | push(PieceId, Direction)
  | settle(Direction, Int?)

// A removed piece's id never comes to mean another piece.
pub fn remove_then_change(edit grid: Grid<Parcel>, id: PieceId, take changes: List<Change>) {
  claim if (old grid).piece(id) is not none { grid.piece(id) is none and grid.value(id) is none }

  if grid.remove(id) is none { return }
  for change in take changes {
    invariant grid.has_issued(id) and grid.piece(id) is none

    make(edit grid, change) catch _ { continue }
  }
}

// Nor does the id of a piece that an undo took away, whatever grid it went back to.
pub fn undo_then_change(
  edit grid: Grid<Parcel>,
  id: PieceId,
  take saved: Grid<Parcel>,
  take changes: List<Change>,
) {
  claim if (old grid).has_issued(id) and (old saved).piece(id) is none {
    grid.piece(id) is none and grid.value(id) is none
  }

  spec is_gone = grid.has_issued(id) and saved.piece(id) is none
  grid.restore(saved)
  for change in take changes {
    invariant if is_gone { grid.has_issued(id) and grid.piece(id) is none }

    make(edit grid, change) catch _ { continue }
  }
}

// Whether a change succeeds or fails, a piece keeps its shape unless it's the one that's removed,
// and its value unless it's the one that's removed or relabeled.
pub fn make(edit grid: Grid<Parcel>, take change: Change) {
  claim every id: PieceId {
    if (old grid).has_issued(id) and not (old change is :remove(removed) and removed == id) {
      identical(grid.piece(id)?.shape, (old grid).piece(id)?.shape)
        and ((old change is :relabel(edited, _) and edited == id)
          or identical(grid.value(id), (old grid).value(id)))
    }
  }

  // A pin changes only when it's asked to, or goes with its piece.
  claim every id: PieceId {
    grid.is_pinned(id) == match old change {
      :pin(chosen) if chosen == id => (old grid).piece(id) is not none
      :unpin(chosen) | :remove(chosen) if chosen == id => false
      else => (old grid).is_pinned(id)
    }
  }

  // An id that's used up stays so, and if its piece is gone, it stays gone.
  claim every id: PieceId {
    if (old grid).has_issued(id) { grid.has_issued(id) }
  }

  claim every id: PieceId {
    if (old grid).has_issued(id) and (old grid).piece(id) is none { grid.piece(id) is none }
  }

  match take change {
    :place(shape, pose, parcel) => _ = grid.place(shape, pose, parcel)
    :remove(id) => _ = grid.remove(id)
    :relabel(id, label) => if edit grid.value(id) is some(parcel) { parcel.label = label }
    :pin(id) => grid.pin(id)
    :unpin(id) => grid.unpin(id)
    :block(cell) => grid.block(cell)
    :unblock(cell) => grid.unblock(cell)
    :move(id, pose) => grid.move(id, pose)
    :rotate(id, turn) => grid.rotate(id, turn)
    :move_all(moves) => grid.move_all(moves)
    :push(id, direction) => _ = grid.push(id, direction)
    :settle(direction, layer) => _ = grid.settle(direction, layer)
  }
}

// A settled copy of a grid, how far settling moved each piece, and how far some pushes did.
pub data Comparison { settled: Grid<Int>, fallen: Map<PieceId, Size>, pushed: Map<PieceId, Size> }

// Settling ends where repeated pushes would, whatever their order. This settles a copy of the grid,
// and then pushes any pieces of the original that way, if they have a cell on the layer.
pub fn push_and_settle(
  edit grid: Grid<Int>,
  direction: Direction,
  layer: Int?,
  ids: [PieceId],
) -> Comparison {
  // The pushes never take a piece further than settling does, so they can't succeed forever.
  claim every id: PieceId {
    (result.pushed.get(id) else 0) <= (result.fallen.get(id) else 0)
  }

  // Once no push would succeed, the two grids have the same pieces in the same places.
  claim if grid.is_at_rest(direction, layer) { grid.has_pieces_of(result.settled) }

  spec start = grid
  var twin = copy grid, steps = Map<PieceId, Size>()
  distances = twin.settle(direction, layer)
  for id in ids {
    invariant grid.is_reached_from(start, direction, layer, steps)

    if has_cell_on(grid, id, layer) {
      spec before = grid
      spec earlier = steps
      group = grid.push(id, direction) catch _ { continue }
      steps = one_step_more(steps, group)
      proof polygrid.push_is_forced(start, before, direction, layer, earlier, id, steps)
      proof polygrid.push_extends_run(start, before, direction, earlier, group, steps)
    }
  }

  proof polygrid.rest_is_furthest(start, twin, direction, layer, distances, steps)
  prove if grid.is_at_rest(direction, layer) {
    every id: PieceId { (distances.get(id) else 0) <= (steps.get(id) else 0) }
  } by {
    polygrid.rest_is_furthest(start, grid, direction, layer, steps, distances)
  }

  Comparison { settled: twin, fallen: distances, pushed: steps }
}

fn has_cell_on(grid: Grid<Int>, id: PieceId, layer: Int?) -> Bool {
  claim result == grid.lies_on(id, layer)

  piece = grid.piece(id) else return false
  layer is none or piece.cells().any(cell => cell.layer == layer)
}

fn one_step_more(steps: Map<PieceId, Size>, group: [PieceId]) -> Map<PieceId, Size> {
  claim every id: PieceId {
    result.get(id) == if group.has(id) { some((steps.get(id) else 0) + 1) } else { steps.get(id) }
  }

  var more = copy steps
  for id in group { more[id] = (steps.get(id) else 0) + 1 }
  more
}
