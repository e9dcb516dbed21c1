# Notes

## Open questions about the spec
None.

## Rules that must always hold
1. No two pieces ever share a cell on the same layer, and no piece lies on a blocked cell or over the edge. No piece passes through anything in a push or a settling, on any layer.
2. Looking up by cell and looking up by piece always agree.
3. A push moves exactly the pieces that it forces, by one cell each, or moves nothing and names the obstacle.
4. A placement or a move is refused only if something is really in the way, and a refused call changes nothing. A refused placement hands the caller's value back, unchanged. Simultaneous moves all happen, or none does.
5. Settling ends where repeated pushes would, with nothing left that can be pushed that way. Settling one layer pushes the pieces that have a cell on it, and moves any other piece only as far as it's forced.
6. A piece keeps its shape and its value until it's removed. A tall piece is never torn apart: all its levels move together, or none does.
7. An id belongs to the placement that returned it. On any grid it finds that piece or nothing, and ids from two placements are never equal, within the limit in rule 8. The piece is still found in a copy made since, and after a `restore` that brings it back. Every call treats an id that finds nothing as it treats a removed piece's.
8. Only two things may rest on chance: telling apart the ids of different grids or copies, and the order of two such ids that have the same number. Such ids are told apart only while the source of chance doesn't repeat itself, as it does if it's started twice from one seed. One grid never issues an id twice, whatever the source does and even after a `restore`, and the same calls give the same numbers, orders and messages on every run.
9. No push moves a pinned piece, directly or through others. By rule 5, no settling does either.
10. Pinning or unpinning changes nothing but that piece's pin.
11. A program or a library that uses the package as README.md says can be released, with any calls and any value that can be placed, and it gives the same answers when it is.

## Other rules that a user would notice
- A level outside the grid's layers meets the edge.
- Layers affect each other only through tall pieces. A piece forces what's just ahead of any of its cells, on that cell's layer, and an obstacle on any layer stops the whole push. No push changes a layer.
- A rotation keeps the top left corner of the box around all the levels where it is, and each level stays on its layer. A game with its own pivots works out the new pose, and moves the piece there.
- For simultaneous moves, only the destinations count, so a piece needs no clear path.
- When several things are in the way of a placement, a move or a push, the failure names the first one found. A piece's cells and a placement's obstacles come level by level, each level in the reading order of the unrotated shape.
- A push names a piece as its obstacle only if that one is pinned, and then names the piece that's right up against it as stuck. A pinned piece that's pushed itself is named as both, whatever is ahead of it, and the message reads "piece 0 can't move: it's pinned".
- A new piece isn't pinned. A pinned piece can be moved, alone or with others, rotated or removed, and it stays pinned as long as it's on the grid. A copy has its own pins, and `restore` brings back the copy's.
- Pinning a pinned piece, or unpinning one that isn't, does nothing. For an id that finds no piece, both fail as a move does, and asking says that it isn't pinned.
- There's no friction, so pieces beside, above or below a pushed one stay.
- A cell under a piece can't be blocked. Blocking a blocked cell, or unblocking any other, does nothing.
- A shape's empty margins and repeated squares are dropped, and it needs at least one square. Margins are dropped from the shape as a whole, and not level by level. Empty levels at either end are dropped, and one in between is kept.
- Settling a layer that the grid doesn't have moves nothing. An empty level doesn't count as a cell on the layer that's settled.
- The message for a stray mark in a picture shows one from ! to ~ in quotes, and any other as U+ and its code in at least four capital hex digits. The failure carries the mark itself.
