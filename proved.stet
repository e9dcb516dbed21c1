// Laws about several calls, each proved of a function that makes them. The package's users can't
// import this file, since it has no "pub module" line.

import ./polygrid { Cell, Direction, Grid, PieceId, Pose, Rotation, Shape }

// A value that owns memory and can't be copied. A generic function is proved for the types that
// it's called with, so the laws below have the grid's other claims proved for this one too.
pub unique type Parcel { label: Text }

// Every call that changes a grid.
pub type Change =
  | place(Shape, Pose, Parcel)
  | remove(PieceId)
  | relabel(PieceId, Text)
  | block(Cell)
  | unblock(Cell)
  | move(PieceId, Pose)
  | rotate(PieceId, Rotation)
  | move_all(Map<PieceId, Pose>)
  | push(PieceId, Direction)
  | settle(Direction, Int?)

// A removed piece's id never comes to mean another piece.
pub fn remove_then_change(edit grid: Grid<Parcel>, id: PieceId, take changes: List<Change>) {
  claim if (old grid).piece(id) is not none { grid.piece(id) is none and grid.value(id) is none }

  if grid.remove(id) is none { return }
  for change in take changes {
    invariant grid.has_issued(id) and grid.piece(id) is none

    make(edit grid, change) catch _ { continue }
  }
}

// Whether a change succeeds or fails, a piece keeps its shape unless it's the one that's removed,
// and its value unless it's the one that's removed or relabeled.
pub fn make(edit grid: Grid<Parcel>, take change: Change) {
  claim every id: PieceId {
    if (old grid).has_issued(id) and not (old change is :remove(removed) and removed == id) {
      identical(grid.piece(id)?.shape, (old grid).piece(id)?.shape)
        and ((old change is :relabel(edited, _) and edited == id)
          or identical(grid.value(id), (old grid).value(id)))
    }
  }

  match take change {
    :place(shape, pose, parcel) => _ = grid.place(shape, pose, parcel)
    :remove(id) => _ = grid.remove(id)
    :relabel(id, label) => if edit grid.value(id) is some(parcel) { parcel.label = label }
    :block(cell) => grid.block(cell)
    :unblock(cell) => grid.unblock(cell)
    :move(id, pose) => grid.move(id, pose)
    :rotate(id, turn) => grid.rotate(id, turn)
    :move_all(moves) => grid.move_all(moves)
    :push(id, direction) => _ = grid.push(id, direction)
    :settle(direction, layer) => _ = grid.settle(direction, layer)
  }
}
