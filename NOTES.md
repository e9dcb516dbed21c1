# Notes

## Open questions about the spec
- Should ids keep `<`? They're ordered by number, as they always were. But two ids with the same number, from different grids or copies, are now unequal, so one has to come first, and chance decides which. No call of the package compares such a pair, but a caller who sorts ids from several grids would. Taking `<` away would close that gap in rule 8, and would break each caller who sorts one grid's ids, so it stays.
- Is 0.15 µs more for each placement fast enough? That's the system call in `random_id`, and it makes placing a small piece about three times as slow as it would be with no stamp. `Random.below` costs next to nothing, but in a test with generated inputs its answers often repeat, so a caller's own tests would see ids mixed up. Rule 7 was put first.
- Does anyone keep `sealed` values on a grid? Stet lets no failure hold one, so `place` doesn't compile for them, now that its failure hands the value back. Returning the refusal as a result would allow them, but would change every call of `place`, and not just those that catch.

## Rules that must always hold
1. No two pieces ever share a cell on the same layer, and no piece lies on a blocked cell or over the edge.
2. Looking up by cell and looking up by piece always agree.
3. A push moves exactly the pieces that it forces, by one cell each, or moves nothing and names the obstacle.
4. A placement or a move is refused only if something is really in the way, and a refused call changes nothing. A refused placement hands the caller's value back, unchanged. Simultaneous moves all happen, or none does.
5. Settling ends where repeated pushes would, with nothing left that can be pushed that way.
6. A piece keeps its shape and its value until it's removed.
7. An id belongs to the placement that returned it. On any grid it finds that piece or nothing, and ids from two placements are never equal. The piece is still found in a copy made since, and after a `restore` that brings it back. Every call treats an id that finds nothing as it treats a removed piece's.
8. Only telling apart the ids of different grids or copies may rest on chance. One grid never issues an id twice, even after a `restore`, and the same calls give the same numbers, orders and messages on every run.

## Other rules that a user would notice
- For now, a piece lies on one layer, and layers don't affect each other.
- A rotation keeps the top left corner of the bounding box where it is. A game with its own pivots works out the new pose, and moves the piece there.
- For simultaneous moves, only the destinations count, so a piece needs no clear path.
- When several things are in the way of a placement, a move or a push, the failure names the first one found. `obstacles` lists a placement's in the reading order of the unrotated shape.
- A push never names a piece as its obstacle, since any piece can be pushed. There's no friction, so pieces beside or on top of a pushed one stay.
- A cell under a piece can't be blocked. Blocking a blocked cell, or unblocking any other, does nothing.
- A shape's empty margins and repeated squares are dropped, and it needs at least one square.
- Settling a layer that the grid doesn't have moves nothing.
- The message for a stray mark in a picture shows one from ! to ~ in quotes, and any other as U+ and its code in at least four capital hex digits. The failure carries the mark itself.
