# Notes

## Rules that must always hold
1. No two pieces ever share a cell on the same layer, and no piece lies on a blocked cell or over the edge. No piece passes through anything in a push or a settling, on any layer.
2. Looking up by cell and looking up by piece always agree.
3. A push moves exactly the pieces that it forces, by one cell each, or moves nothing and names the obstacle.
4. A placement or a move is refused only if something is really in the way, and a refused call changes nothing. A refused placement hands the caller's value back, unchanged. Simultaneous moves all happen, or none does.
5. Settling ends where repeated pushes would, with nothing left that can be pushed that way, and neither moves a pinned piece, directly or through others. Settling one layer pushes the pieces that have a cell on it, and moves any other piece only as far as it's forced.
6. A piece keeps its shape and its value until it's removed. A tall piece is never torn apart: all its levels move together, or none does.
7. An id belongs to the placement that returned it. It finds that piece on its grid, in a copy made since and after a `restore` that brings it back, and anywhere else every call treats it as a removed piece's. One grid never issues an id twice, whatever the source of chance does and even after a `restore`, and the same calls give the same numbers, orders and messages on every run. Only two things may rest on chance: telling apart the ids of different grids or copies, which are never equal so long as the source doesn't repeat itself, and the order of two such ids that have the same number.
8. Pinning or unpinning changes nothing but that piece's pin.
9. A program or a library that uses the package as README.md says can be released, with any calls and any value that can be placed, and it gives the same answers when it is.

## Other rules that a user would notice
- A level outside the grid's layers meets the edge.
- If several simultaneous moves can't be made, the failure is for the first that's given. Two pieces that want the same cell are named only if nothing else is wrong.
- Pinning a pinned piece, unpinning one that isn't, or unblocking a cell that isn't blocked does nothing.
- The message for a pinned piece that's pushed reads "piece 0 can't move: it's pinned".
- An empty level between two others is kept, but doesn't count as a cell on a layer that's settled.
- Settling a layer that the grid doesn't have moves nothing.
- The message for a stray mark in a picture shows one from ! to ~ in quotes, and any other as U+ and its code in at least four capital hex digits. The failure carries the mark itself.
