# polygrid

A Stet package for a grid whose pieces cover several cells in any shape, as in an inventory, a warehouse plan or a block puzzle. Pieces carry values, rotate, move all at once, push each other and settle, and can be pinned in place. The grid can have blocked cells and several layers, and a tall piece spans more than one of them.

Add it to a project with `stet add PATH/TO/polygrid local/polygrid`, and write `may use Random` below its entry in package.stet. `place` needs that to make ids.

```stet
import local/polygrid { Cell, Grid, Pose, Shape, Stuck }

fn main() {
  var bag = Grid<Text>(5, 3)
  bag.block(Cell(4, 0))
  axe = bag.place(Shape.parse("##\n#."), Pose(0, 0), "axe")
  rope = bag.place(Shape.rectangle(2, 1), Pose(2, 0, rotation: :clockwise), "rope")

  Console.print("{bag.push(axe, :right).size} pieces moved")  // 2 pieces moved
  _ = bag.push(axe, :right) catch Stuck(stuck) {
    Console.print("{stuck}")  // piece 1 can't move: cell (4, 0) is blocked on layer 0
  }

  _ = bag.settle(:down)
  Console.print("{bag.at(Cell(3, 2)) == :piece(rope)}")  // true
}
```

In this small warehouse, a table stands on layer 0 and has its top on layer 1. It's one piece, with one id and one value.

```stet
import local/polygrid { Cell, Grid, Pose, Shape }

fn main() {
  var warehouse = Grid<Text>(8, 1, layers: 2)
  warehouse.block(Cell(6, 0))
  table = warehouse.place(Shape.parse_levels(["#.#", "###"]), Pose(0, 0), "table")
  crate = warehouse.place(Shape.parse("#"), Pose(1, 0), "crate")
  hoist = warehouse.place(Shape.parse("#"), Pose(4, 0, layer: 1), "hoist")
  // layer 1  ttt.h...
  // layer 0  tct...#.

  // The crate pushes a leg, and the whole table moves.
  Console.print("{warehouse.push(crate, :right) == [crate, table]}")  // true

  // The hoist isn't on layer 0, so it goes only as far as the table's top forces it.
  moved = warehouse.settle(:right, layer: 0)
  Console.print("{moved[table]} {moved[crate]} {moved[hoist]}")  // 2 2 2
  // layer 1  ...ttth.
  // layer 0  ...tct#.
}
```

demo/main.stet is a longer program that draws each step.

## Using it
x grows to the right and y grows downward, from 0. A `Cell(x, y, layer)` is one square of one layer. A `Pose(x, y, layer, rotation)` puts the top left corner of a shape's bounding box at x and y, after rotating the shape. The layer is 0 unless you give it, and the rotation is `:unturned`, `:clockwise`, `:half_turn` or `:counterclockwise`.

Make a shape with `Shape.parse(picture)`, `Shape.rectangle(width, height)` or `Shape.of(points)`. In a picture, `#` is a square and a dot or a space is a gap. A shape can have holes and separate parts. `shape.rotated(rotation).points` gives the squares to draw for a preview.

Those shapes are flat. Make a tall one with `Shape.parse_levels(pictures)`, `Shape.box(width, height, levels)` or `Shape.of_squares(squares)`, where each is a `Square(x, y, level)`. The pictures come first level first, and line up at their top left corners. `shape.levels` is the number of levels, `shape.points_on(level)` gives the squares on one, counting from 0, and `shape.squares()` gives them all. A tall shape's `points` are how it looks from above. A shape of one level equals the flat shape that looks the same.

A pose's layer is where the first level lies, and each further level lies on the next higher numbered layer. Its x and y are the corner of the box around all the levels, and a rotation turns them together within that box. A push can pass from layer to layer through a tall piece, but a piece that's merely above or below stays.

| Call | What it does |
|-|-|
| `Grid<T>(width, height, layers = 1)` | Makes an empty grid, whose pieces each carry a T. |
| `block(cell)`, `unblock(cell)` | Keeps pieces out of a cell, or lets them back. |
| `place(shape, pose, value)` | Adds a piece and returns its id, or fails with `Refused { obstacle, value }`, which hands the value back. |
| `obstacles(shape, pose)` | Lists all that prevents a placement: `:edge`, `:blocked(cell)` or `:piece(id)`. |
| `remove(id)` | Takes a piece off, and returns its value. |
| `at(cell)` | Says what's there: `:empty`, `:blocked`, `:outside` or `:piece(id)`. |
| `piece(id)` | Returns the piece, which has a `shape`, a `pose` and `cells()`. |
| `value(id)` | Returns its value, which you can change in place. |
| `ids()`, `count()`, `width()`, `height()`, `layers()` | Describe the grid. Ids come in the order they were placed. |
| `move(id, pose)`, `rotate(id, turn = :clockwise)` | Lifts a piece, and puts it down in a new pose. |
| `move_all(moves)` | Makes all the moves in a Map from id to pose, or none. Pieces can trade places. |
| `push(id, direction)` | Slides a piece one cell `:up`, `:down`, `:left` or `:right`, with all that it forces. Returns the pieces that moved. |
| `pin(id)`, `unpin(id)`, `is_pinned(id)` | Keeps a piece from being pushed, lets it be again, or says whether it's pinned. |
| `check_moves(moves)`, `push_group(id, direction)` | Answer as `move_all` and `push` would, but move nothing. |
| `settle(direction, layer = none)` | Slides everything as far as repeated pushes would, on one layer or all. For one layer, it pushes the pieces that have a cell there, and others move only as far as they're forced. Returns how far each piece that moved went. |
| `restore(saved)` | Goes back to a copy of the grid, for an undo or a redo. |

A move or a push that's prevented fails with `Stuck { piece, obstacle }`, and one with an id that finds no piece fails with `NoSuchPiece`, as `pin` and `unpin` do. A call that fails leaves the grid as it was.

Pin a piece that's bolted down. No push moves it, directly or through others, and so `settle` doesn't either. You can still move, rotate or remove it, and it stays pinned when it's moved or rotated. A new piece isn't pinned. A copy of the grid has its own pins, which `restore` brings back.

```stet
import local/polygrid { Grid, Pose, Shape, Stuck }

fn main() {
  var floor = Grid<Text>(5, 1)
  crate = floor.place(Shape.parse("#"), Pose(0, 0), "crate")
  rack = floor.place(Shape.parse("##"), Pose(1, 0), "rack")
  floor.pin(rack)

  _ = floor.push(crate, :right) catch Stuck(stuck) {
    Console.print("{stuck}")  // piece 0 can't move: piece 1 is in the way
  }

  // A pinned piece that's pushed is named both as the piece and as the obstacle.
  _ = floor.push(rack, :right) catch Stuck(stuck) {
    Console.print("{stuck}")  // piece 1 can't move: it's pinned
  }

  floor.unpin(rack)
  Console.print("{floor.push(crate, :right).size} pieces moved")  // 2 pieces moved
}
```

This takes an item from one grid to another, and puts it back if it's refused. It works for a value that can't be copied. The item has a new id either way, since it's placed anew. If it's put back, it's pinned just if it was. If it's stored, it isn't pinned.

```stet
import local/polygrid { Grid, PieceId, Pose, Refused }

unique type Item { name: Text }

type Transfer = stored(PieceId) | put_back(PieceId)

fn store(edit bag: Grid<Item>, id: PieceId, edit chest: Grid<Item>, to: Pose) -> Transfer? {
  piece = copy (try bag.piece(id))
  was_pinned = bag.is_pinned(id)
  item = try bag.remove(id)
  stored = chest.place(piece.shape, to, item) catch Refused(refused) {
    Console.print("{refused}")  // piece 0 is in the way
    back = bag.place(piece.shape, piece.pose, refused.value)
    if was_pinned { bag.pin(back) }
    return :put_back(back)
  }

  :stored(stored)
}
```

Since `Refused` holds the value, Stet's rules for failures apply. A function that places values of two types has to catch the refusals of one, and a `sealed` value can't be placed.

An id belongs to the placement that returned it. It finds its piece on that grid, in a copy made since, and after a `restore` that brings the piece back. Anywhere else it finds nothing, like a removed piece's id, so long as `Random` doesn't repeat itself.

Every grid numbers its pieces from 0, so two ids can both be shown as "piece 0". A hidden stamp, drawn from `Random` at each placement, tells them apart. With the system's `Random`, the odds that two ids with the same number get the same stamp are 1 in 2^63 - 1, or about 1 in 9 × 10^18. So among a billion lookups by ids from elsewhere, the odds of even one mix-up are under 1 in 9 billion. `<` orders ids by number, and then by stamp, so chance decides the order of two that have the same number, from different grids or copies. Sort ids from several grids with `sort_by(id => id.number)` to get the same order on every run.

**Ids from different grids or copies are told apart only while the source of chance doesn't repeat itself.** If you provide your own `Random`, and start it from the same seed for two grids, they get equal ids, and one's id finds or removes the other's piece. One grid's own ids differ whatever the source does, since it never uses a number twice.

So to build levels from a seed, draw the layout from a generator of your own, and leave `Random` to the system.

```stet
import local/polygrid { Grid, Pose, Shape }
import random

// The seed decides the layout, and has no part in the ids.
fn build_level(seed: Int) -> Grid<Text> {
  var rng = random.new(seed), level = Grid<Text>(3, 1)
  _ = level.place(Shape.parse("#"), Pose(rng.below(level.width()), 0), "crate")
  level
}

fn main() {
  (first, second) = (build_level(42), build_level(42))
  (crate, twin) = (first.ids()[0], second.ids()[0])
  Console.print("{first.piece(crate) == second.piece(twin)}")  // true
  Console.print("{first.piece(twin) is none and second.piece(crate) is none}")  // true
}
```

A grid can be copied if its values can, and a copy serves for undo or for a search. To undo, keep `saved = copy grid`, and later call `grid.restore(saved)`. `grid = saved` is safe too, but it winds back the numbering, so a new piece may be shown with the number of one that was undone. Only the stamp then tells their ids apart, so use `restore` if your undo also winds back a `Random` of your own.

The package sets no limit on a grid's size beyond what memory can hold, and saving a grid is your job: keep its size, its blocked cells and each piece's squares, pose, value and pin, and place the pieces anew when you load it, which gives them new ids.

`at` takes constant time. Placing, moving and pushing take time in proportion to the cells of the pieces involved. A placement that succeeds also asks the system for its stamp, which took about 0.15 µs. `settle` moves each piece once, however far it goes. Memory grows with width × height × layers, and a grid or a rectangle that doesn't fit in memory ends the program, so limit any size that comes from outside. bench/main.stet times a grid of a million cells, where settling 96,000 pieces took about 0.15 s.

The time to settle one layer depends on the number of pieces in the whole grid, since it looks through them all to find that layer's. It also depends on the cells of those that it finds, and on the gaps ahead of them. So to settle every layer, make one call with no layer. With 512,000 pieces on 1,000 layers, that took about 0.3 s, and a call for each layer took about 3 s in all. Settling one layer that has tall pieces also looks at all that they could run into, and took about 2.5 times as long as settling every layer.

## What's proved
All of this holds for tall pieces and flat ones alike.

**The grid**
- No two pieces share a cell on the same layer, and none lies on a blocked cell or over the edge.
- `at` names a piece for exactly the cells that the piece's `cells()` lists.
- A tall piece is never torn apart. After any call, its cells are just those of its whole shape in its one pose.
- Apart from a `restore`, a piece keeps its shape until it's removed, and its value until you change or remove it.
- A grid never issues an id twice, and `ids()` lists the pieces in the order they were placed.
- Each id's stamp is a fresh draw from 2^63 - 1 numbers. How evenly they fall is up to `Random`.
- `place` succeeds exactly when all the shape's cells are empty, and `obstacles` lists exactly what's in the way, once each. A refused `place` changes nothing, and hands back the value unchanged, with an obstacle that's in the way. Placing or removing a piece leaves the other pieces, their values and the blocked cells alone.
- `block` succeeds exactly when its cell is empty or blocked already, and otherwise names the edge or the piece that's there. It and `unblock` change no other cell, and no piece or value.
- `restore` gives a grid the saved one's cells, pieces, values and pins. The id of a piece that it takes away finds nothing, unless a later `restore` brings it back.

**Moves and pushes**
- `move_all` succeeds exactly when its pieces exist and the result would be legal. Then it makes those moves and no other change. Otherwise it changes nothing, and the obstacle that it names is really in the way.
- The same goes for `move` and `rotate`, which succeed exactly when the piece would cover only empty cells and its own. `rotate` adds its turn to the pose's rotation, and keeps the rest of the pose.
- A push forces the pushed piece, and any piece that's just ahead of a forced one. The search for those pieces always ends.
- A push succeeds exactly when its piece exists, and no forced piece is pinned or right up against the edge or a blocked cell. Then it moves just the forced pieces, by one cell each, and lists each once. Otherwise it moves nothing.
- A pinned piece that's pushed is named both as stuck and as the obstacle. Any other `Stuck` from a push names a forced piece that isn't pinned, and the edge, blocked cell or pinned piece that it's right up against. Only tests show that it won't name a piece on the far side of a pinned one.

**Pins**
- No push or settling moves a pinned piece, directly or through others.
- `pin` and `unpin` succeed exactly when the id finds a piece. They set or clear that piece's pin, and change nothing else.
- A new piece isn't pinned, and nor is an id that finds no piece. Only `pin`, `unpin`, `restore` and removing the piece change its pin.

**Settling**
- `settle` only slides pieces in its direction, by the distances that it reports.
- When one layer settles, a piece with no cell there moves no further than it must to make way for the layer's pieces. If those are all flat, it doesn't move.
- No piece passes through the edge, a blocked cell or another piece, on any layer. Afterward no piece with a cell on a settled layer can be pushed that way.
- `settle` leaves every piece just where pushes would, if you pushed the pieces on the settled layers in any order until none could move.
- `settle` always ends, and never panics.

**Shapes**
- A shape has at least one square. Its squares come level by level, in reading order, with no repeats. It has no empty margin, and no empty level at either end. So a pose's x, y and layer are the least x, y and layer of the cells that the piece covers.
- `Shape.of` and `Shape.of_squares` have just the squares that they were given, all shifted alike, and fail only if there are none or they're too far apart. `Shape.rectangle` and `Shape.box` have every square of their rectangle or box, and no others.
- `points_on` gives just the squares on that level, and `points` has a point just where some level has a square.
- `shape.rotated(rotation).squares()`, drawn from a pose's x, y and layer, are exactly the cells that the shape would cover in that pose.

**Where the proofs stop**
- Except where the list says so, they don't show that a call ends, or that it never panics. None covers running out of memory.
- The rules about ids are proved for one grid, including across a `restore`. Telling apart the ids of different grids or copies, or those from before and after `grid = saved`, rests on the random stamp, and is only tested. So does telling a grid's ids from those that a `restore` brings in from pieces that were placed on another grid or copy.
- Generic code is proved for particular types. Each call that changes a grid is proved for a value that owns memory and can't be copied (proved.stet). Making a grid, `ids()` and the comparison of `settle` with pushes are proved for Int values.
- The claims define the cells that a shape covers by the same formulas as the code, so that `:clockwise` really turns clockwise is only tested.

## What's only tested or checked at run time
These are tested by examples, and by drawn inputs:
- That each rotation turns the way that its name says, against a slow, plain model that plays random games beside a real grid (tests/agreement.tests).
- That `cells()` and `obstacles` go level by level, in the reading order of the unrotated shape, and that `place` names the first of them, against the same model.
- That to the other pieces, a pinned one is just like blocked cells, even in which of several obstacles a push names (tests/pinning.tests).
- That each piece in a push's list comes after one that pushes it, against the same model.
- That an id finds its own piece or nothing, among grids that are made, copied, assigned and restored at random, and that ids from two placements differ, while `Random` doesn't repeat itself (tests/ids.tests).
- That the stamps use all 63 bits (board.tests), and that 400,000 new grids get different first ids from the system's `Random` (test/examples.sh).
- That the stamps change no number, order or message when pieces are placed, listed, pushed and settled.
- That no call but `restore` drops a value, whether it succeeds or is refused (tests/unique.tests).
- That when this page's `store` is refused, it changes nothing but the item's id (tests/callers/transfer.tests).
- That `Shape.parse` and `Shape.parse_levels` read pictures correctly, and that `Shape.parse` refuses other marks, with a message that shows the mark.

These are tested only by examples:
- Which obstacle a move or a push names if there are several.
- The wording of a push's refusal, and that `push_group` names the same obstacle as `push`.
- That a shape of one level equals the flat one, that `points_on` is in reading order, and that `Shape.parse_levels` refuses stray marks.
- That a value is dropped once, when a `restore` replaces it, or along with the grid or the `Refused` that holds it (tests/unique.tests).
- That a program or a library that adds the package can be released, and that the program then gives the same answers. slow/release.sh releases the programs on this page, and one that makes every call with many kinds of value. slow/release_each.sh tries each call and each kind of value alone. Those two are run by hand, from the package's folder. `stet test --scripts` runs test/guards.sh, which looks for the kind of code that a caller's release is known to reject.

None of the rules above depends on a check at run time. The times and the memory use are measured by hand with bench/main.stet.
