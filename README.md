# polygrid

A Stet package for a grid whose pieces cover several cells in any shape, as in an inventory, a warehouse plan or a block puzzle. Pieces carry values, rotate, move all at once, push each other and settle. The grid can have blocked cells and several layers.

Add it to a project with `stet add PATH/TO/polygrid local/polygrid`.

```stet
import local/polygrid { Cell, Grid, Pose, Shape, Stuck }

fn main() {
  var bag = Grid<Text>(5, 3)
  bag.block(Cell(4, 0))
  axe = bag.place(Shape.parse("##\n#."), Pose(0, 0), "axe")
  rope = bag.place(Shape.rectangle(2, 1), Pose(2, 0, rotation: :clockwise), "rope")

  Console.print("{bag.push(axe, :right).size} pieces moved")  // 2 pieces moved
  _ = bag.push(axe, :right) catch Stuck(stuck) {
    Console.print("{stuck}")  // piece 1 can't move: cell (4, 0) is blocked on layer 0
  }

  _ = bag.settle(:down)
  Console.print("{bag.at(Cell(3, 2)) == :piece(rope)}")  // true
}
```

demo/main.stet is a longer program that draws each step.

## Using it
x grows to the right and y grows downward, from 0. A `Cell(x, y, layer)` is one square of one layer. A `Pose(x, y, layer, rotation)` puts the top left corner of a shape's bounding box at x and y, after rotating the shape. The layer is 0 unless you give it, and the rotation is `:unturned`, `:clockwise`, `:half_turn` or `:counterclockwise`.

Make a shape with `Shape.parse(picture)`, `Shape.rectangle(width, height)` or `Shape.of(points)`. It can have holes and separate parts. `shape.rotated(rotation).points` gives the squares to draw for a preview.

| Call | What it does |
|-|-|
| `Grid<T>(width, height, layers = 1)` | Makes an empty grid, whose pieces each carry a T. |
| `block(cell)`, `unblock(cell)` | Keeps pieces out of a cell, or lets them back. |
| `place(shape, pose, value)` | Adds a piece and returns its id, or fails with an `Obstacle`. |
| `obstacles(shape, pose)` | Lists all that prevents a placement: `:edge`, `:blocked(cell)` or `:piece(id)`. |
| `remove(id)` | Takes a piece off, and returns its value. |
| `at(cell)` | Says what's there: `:empty`, `:blocked`, `:outside` or `:piece(id)`. |
| `piece(id)` | Returns the piece, which has a `shape`, a `pose` and `cells()`. |
| `value(id)` | Returns its value, which you can change in place. |
| `ids()`, `count()`, `width()`, `height()`, `layers()` | Describe the grid. Ids come in the order they were placed. |
| `move(id, pose)`, `rotate(id, turn = :clockwise)` | Lifts a piece, and puts it down in a new pose. |
| `move_all(moves)` | Makes all the moves in a Map from id to pose, or none. Pieces can trade places. |
| `push(id, direction)` | Slides a piece one cell `:up`, `:down`, `:left` or `:right`, with all that it forces. Returns the pieces that moved. |
| `check_moves(moves)`, `push_group(id, direction)` | Answer as `move_all` and `push` would, but move nothing. |
| `settle(direction, layer = none)` | Slides everything as far as repeated pushes would, on one layer or all. Returns how far each piece that moved went. |

A move or a push that's prevented fails with `Stuck { piece, obstacle }`, and one with a removed id fails with `NoSuchPiece`. A call that fails leaves the grid as it was. A refused `place` drops its value, so ask `obstacles` first if that can't be copied. A grid is an ordinary value, so a copy of it serves for undo or for a search.

`at` takes constant time. Placing, moving and pushing take time in proportion to the cells of the pieces involved. `settle` moves each piece once, however far it goes. Memory grows with width × height × layers. bench/main.stet times a grid of a million cells, where settling 96,000 pieces took about 0.4 s.

## What's proved
- No two pieces share a cell on the same layer, and none lies on a blocked cell or over the edge.
- `at` names a piece for exactly the cells that the piece's `cells()` lists.
- `place` succeeds exactly when all the shape's cells are empty, and `obstacles` lists exactly what's in the way. Placing or removing a piece leaves the other pieces, their values and the blocked cells alone, and no id is issued twice.
- `move_all` succeeds exactly when its pieces exist and the result would be legal. Then it makes those moves and no other change. Otherwise it changes nothing, and the obstacle that it names is really in the way.
- A push moves exactly the pieces that it forces, by one cell each. Or it moves nothing, and names a forced piece that's right up against the edge or a blocked cell, along with that obstacle. The search for those pieces always ends.
- `settle` only slides pieces in its direction, by the distances that it reports.

The proofs are for calls that return, and are checked for a grid of Int values.

## What's only tested or checked at run time
These are tested by examples, and by comparing random games with a slow, plain model (tests/agreement.tests):
- That `settle` stops where repeated pushes would, passes through nothing and keeps to the layer it's given. That the pieces have room where they stop is checked on every call, which would panic otherwise.
- Making shapes, when `move` and `rotate` succeed (both call `move_all`), the pose that `rotate` picks, the order of the lists that calls return, and that those lists have no repeats.
