# polygrid

This Stet package is a grid whose pieces cover several cells in any shape, as in an inventory, a warehouse plan or a block puzzle. Pieces carry your values. They can rotate, trade places, push each other, settle in one direction and be pinned. The grid can have blocked cells and several layers.

## Getting started
Run `stet add PATH/TO/polygrid local/polygrid` in your project. Then write `may use Random` below its entry in package.stet, since `place` needs that to make ids. This program packs a bag, and prints what its comments say.

```stet
import local/polygrid { Cell, Grid, Pose, Shape, Stuck }

fn main() {
  var bag = Grid<Text>(5, 3)
  bag.block(Cell(4, 0))
  axe = bag.place(Shape.parse("##\n#."), Pose(0, 0), "axe")
  rope = bag.place(Shape.rectangle(2, 1), Pose(2, 0, rotation: :clockwise), "rope")

  Console.print("{bag.push(axe, :right).size} pieces moved")  // 2 pieces moved
  _ = bag.push(axe, :right) catch Stuck(stuck) {
    Console.print("{stuck}")  // piece 1 can't move: cell (4, 0) is blocked on layer 0
  }

  _ = bag.settle(:down)
  Console.print("{bag.at(Cell(3, 2)) == :piece(rope)}")  // true
}
```

demo/main.stet is a longer program that draws each step.

## Using it
x grows to the right and y grows downward, from 0. A `Cell(x, y, layer)` is one square of one layer. A `Pose(x, y, layer, rotation)` rotates a shape, and then puts the top left corner of its bounding box at x and y. The layer is 0 unless you give it, and the rotation is `:unturned`, `:clockwise`, `:half_turn` or `:counterclockwise`.

Make a flat shape with `Shape.parse(picture)`, `Shape.rectangle(width, height)` or `Shape.of(points)`. In a picture, `#` is a square and a dot or a space is a gap. A shape can have holes and separate parts. To draw a preview, use `shape.rotated(rotation).points`.

| Call | What it does |
|-|-|
| `Grid<T>(width, height, layers = 1)` | Makes an empty grid, whose pieces each carry a T. |
| `block(cell)`, `unblock(cell)` | Keeps pieces out of a cell, or lets them back. |
| `place(shape, pose, value)` | Adds a piece and returns its id, or fails with `Refused { obstacle, value }`, which hands the value back. |
| `obstacles(shape, pose)` | Lists all that prevents a placement: `:edge`, `:blocked(cell)` or `:piece(id)`. |
| `remove(id)` | Takes a piece off, and returns its value. |
| `at(cell)` | Says what's there: `:empty`, `:blocked`, `:outside` or `:piece(id)`. |
| `piece(id)`, `value(id)` | Returns the piece, which has a `shape`, a `pose` and `cells()`, or its value, which you can change in place. |
| `ids()`, `count()`, `width()`, `height()`, `layers()` | Describe the grid. |
| `move(id, pose)`, `rotate(id, turn = :clockwise)` | Lifts a piece and puts it down in a new pose, so it needs no clear path. |
| `move_all(moves)` | Does the same for a Map from id to pose, all at once or not at all. |
| `push(id, direction)` | Slides a piece one cell `:up`, `:down`, `:left` or `:right`, with all that's in its way. Returns the pieces that moved. |
| `check_moves(moves)`, `push_group(id, direction)` | Answer as `move_all` and `push` would, but move nothing. |
| `settle(direction, layer = none)` | Slides the pieces on one layer, or on all, as far as they go. Returns how far each piece that moved went. |
| `pin(id)`, `unpin(id)`, `is_pinned(id)` | Keeps a piece from being pushed or settled, frees it, or says whether it's pinned. You can still move, rotate or remove a pinned piece. |
| `restore(saved)` | Goes back to an earlier `saved = copy grid`, for an undo or a redo. A grid can be copied if its values can. |

A move or a push that's prevented fails with `Stuck { piece, obstacle }`. One whose id finds no piece fails with `NoSuchPiece`, as `pin` and `unpin` do. A call that fails leaves the grid as it was.

### Tall pieces
A tall piece spans several layers. Make its shape with `Shape.parse_levels(pictures)`, `Shape.box(width, height, levels)` or `Shape.of_squares(squares)`, where each is a `Square(x, y, level)`. The pictures come first level first, and line up at their top left corners. The first level lies on the pose's layer, and each further one on the next higher numbered layer. All the levels turn together, within one bounding box.

`shape.levels` counts the levels, `shape.points_on(level)` gives one of them, counting from 0, and `shape.squares()` gives them all. A tall shape's `points` are how it looks from above.

A push can pass from layer to layer through a tall piece, as it does through this table. There's no friction, so a piece that's merely beside, above or below a pushed one stays.

```stet
import local/polygrid { Cell, Grid, Pose, Shape }

fn main() {
  var warehouse = Grid<Text>(8, 1, layers: 2)
  warehouse.block(Cell(6, 0))
  table = warehouse.place(Shape.parse_levels(["#.#", "###"]), Pose(0, 0), "table")
  crate = warehouse.place(Shape.parse("#"), Pose(1, 0), "crate")
  hoist = warehouse.place(Shape.parse("#"), Pose(4, 0, layer: 1), "hoist")
  // layer 1  ttt.h...
  // layer 0  tct...#.

  // The crate pushes a leg, and the whole table moves.
  Console.print("{warehouse.push(crate, :right) == [crate, table]}")  // true

  // The hoist isn't on layer 0, so it goes only as far as the table's top forces it.
  moved = warehouse.settle(:right, layer: 0)
  Console.print("{[table, crate, hoist].map(id => moved[id])}")  // [2, 2, 2]
  // layer 1  ...ttth.
  // layer 0  ...tct#.
}
```

### Taking an item to another grid
This function puts the item back if it's refused, and works for a value that can't be copied. The item has a new id either way. It keeps its pin only if it's put back.

```stet
import local/polygrid { Grid, PieceId, Pose, Refused }

unique type Item { name: Text }

type Transfer = stored(PieceId) | put_back(PieceId)

fn store(edit bag: Grid<Item>, id: PieceId, edit chest: Grid<Item>, to: Pose) -> Transfer? {
  piece = copy (try bag.piece(id))
  was_pinned = bag.is_pinned(id)
  item = try bag.remove(id)
  stored = chest.place(piece.shape, to, item) catch Refused(refused) {
    Console.print("{refused}")  // piece 0 is in the way
    back = bag.place(piece.shape, piece.pose, refused.value)
    if was_pinned { bag.pin(back) }
    return :put_back(back)
  }

  :stored(stored)
}
```

### Ids, and levels from a seed
An id finds its piece on the grid where it was placed, in a copy made since, and after a `restore` that brings the piece back. Anywhere else it finds nothing. Every grid numbers its pieces from 0, so a hidden stamp from `Random` tells one "piece 0" from another. With the system's `Random`, the odds that two such ids are equal are 1 in 2^63 - 1.

**Ids from different grids or copies are told apart only while `Random` doesn't repeat itself.** If you start your own `Random` from the same seed for two grids, one's id can find or remove the other's piece. So to build levels from a seed, draw the layout from a generator of your own, and leave `Random` to the system.

```stet
import local/polygrid { Grid, Pose, Shape }
import random

// The seed decides the layout, and has no part in the ids.
fn build_level(seed: Int) -> Grid<Text> {
  var rng = random.new(seed), level = Grid<Text>(3, 1)
  _ = level.place(Shape.parse("#"), Pose(rng.below(level.width()), 0), "crate")
  level
}

fn main() {
  (first, second) = (build_level(42), build_level(42))
  (crate, twin) = (first.ids()[0], second.ids()[0])
  Console.print("{first.piece(crate) == second.piece(twin)}")  // true
  Console.print("{first.piece(twin) is none and second.piece(crate) is none}")  // true
}
```

## Things to watch for
- **A grid, a rectangle or a box that doesn't fit in memory ends the program.** The package sets no limit of its own, so limit any size that comes from outside. A grid's memory grows with width × height × layers.
- **If your program has claims of its own, its first release is slow.** It proves the grid's claims again, for each type of value that you place. Expect about half a minute for each.
- **Undo with `restore`, and not with `grid = saved`.** Assigning winds back the numbering, so only the stamp tells a new piece from one that was undone. That fails if your undo also winds back a `Random` of your own.
- **Chance decides the order of two ids that have the same number.** To sort ids from several grids alike on every run, use `sort_by(id => id.number)`.
- **Saving a grid is your job.** Keep its size, its blocked cells and each piece's squares, pose, value and pin. When you load it, place the pieces anew, which gives them new ids.
- **`Refused` holds your value, so Stet's rules for failures apply to it.** A function that places values of two types has to catch the refusals of one, and a `sealed` value can't be placed.
- **To settle every layer, make one call with no layer.** Settling one layer looks through all the grid's pieces to find that layer's. With 512,000 pieces on 1,000 layers, one call took about 0.3 s, and a call for each layer took about 3 s in all.

`at` takes constant time. Placing, moving and pushing take time in proportion to the cells of the pieces involved. `settle` also measures the gaps ahead of them, but moves each piece just once. On a grid of a million cells, it settled 96,000 pieces in about 0.15 s. Settling one layer that has tall pieces took about 2.5 times as long as settling every layer.

## What's proved
All of this holds for tall pieces and flat ones alike.

**The grid**
- No two pieces share a cell, and none lies on a blocked cell or over the edge.
- `at` names a piece for exactly the cells that its `cells()` lists. Those are its whole shape in its one pose, so a tall piece is never torn apart.
- Apart from a `restore`, a piece keeps its shape until it's removed, and its value until you change it. Placing or removing one leaves the others and the blocked cells alone.
- A grid never issues an id twice, even after a `restore`, and `ids()` lists the pieces in the order they were placed. Each stamp is a fresh draw from 2^63 - 1 numbers.
- `place` succeeds exactly when all the shape's cells are empty, and `obstacles` lists exactly what's in the way, once each. A refusal changes nothing, and has the unchanged value and one of those obstacles.
- `block` succeeds exactly when its cell is empty or blocked already, and otherwise names what's there. It and `unblock` change nothing but that cell.
- `restore` gives a grid the saved one's cells, pieces, values and pins. The id of a piece that it takes away finds nothing, unless a later `restore` brings it back.

**Moves, pushes and pins**
- `move`, `rotate` and `move_all` succeed exactly when their pieces exist and the result would be legal, and then change nothing else. Otherwise nothing moves, and any obstacle that they name is really in the way. `rotate` changes only the rotation in the pose.
- A push forces the pushed piece, and any piece just ahead of a forced one. It succeeds exactly when its piece exists, and no forced piece is pinned or right up against the edge or a blocked cell. Then it moves just those, by one cell each, and lists each once. Otherwise nothing moves. The search for them always ends.
- A pinned piece that's pushed is named both as stuck and as the obstacle. Any other `Stuck` from a push names a forced piece that isn't pinned, and the edge, blocked cell or pinned piece that it's right up against.
- No push or settling moves a pinned piece, directly or through others.
- `pin` and `unpin` succeed exactly when the id finds a piece, and change only its pin. Nothing else changes a pin, apart from `restore` and `remove`. A new piece isn't pinned, and nor is an id that finds no piece.

**Settling**
- `settle` leaves every piece just where pushes would, if you pushed those with a cell on a settled layer, in any order, until none could move. So it moves any other piece only as far as it's forced.
- It only slides pieces in its direction, by the distances that it reports, and none passes through anything.
- It always ends, and never panics.

**Shapes**
- A shape has at least one square, with no repeats, no empty margin and no empty level at either end. Its squares come level by level, in reading order.
- `Shape.of` and `Shape.of_squares` have just the squares that they were given, all shifted alike, and fail only if there are none or they're too far apart. A rectangle or a box has all its squares, and no others.
- `points_on` and `points` agree with the squares. Drawn from a pose's corner, a rotated shape's squares are exactly the cells that the shape would cover in that pose.

Except where this list says so, the proofs don't show that a call ends or never panics, and none covers running out of memory. Each call that changes a grid is proved for a value that owns memory and can't be copied. Making a grid, `ids()` and the comparison of `settle` with pushes are proved for Int values. No rule depends on a check at run time.

## What's only tested
These are tested by examples and by drawn inputs, many of them against a slow, plain model:
- Each rotation turns the way that its name says. The claims define it by the same formulas as the code.
- `cells()` and `obstacles` go level by level, in the reading order of the unrotated shape, and `place` names the first obstacle.
- Each piece in a push's list comes after one that pushes it. To the other pieces, a pinned one is just like blocked cells, so a push never names a piece on its far side.
- Ids are told apart among different grids and copies, including those that an assignment or a `restore` brings together. The stamps use all 63 bits, and change no number, order or message of a grid's calls.
- No call but `restore` drops a value, and when this page's `store` is refused, it changes nothing but the item's id.
- Pictures are read correctly, and `Shape.parse` refuses a stray mark with a message that shows it.

These are tested only by examples:
- A move or a push that has several obstacles names the first that it finds, and `push_group` names the same one as `push`.
- The other messages are worded as they should be.
- A shape of one level equals the flat one, `points_on` is in reading order, and `Shape.parse_levels` refuses stray marks.
- A value is dropped just once, whether by a `restore`, with its grid or with a `Refused`.
- A program or a library that adds the package can be released, and the program then gives the same answers.

The times are measured by hand, with bench/main.stet.

## Working on the package
NOTES.md has the rules that a change must keep. The checks are in these places:

| Where | What goes there | What runs it |
|-|-|-|
| proofs/, proved.stet | Lemmas, and laws about several calls | `stet prove` |
| NAME.tests | Tests of the module NAME.stet beside it | `stet test` |
| tests/ | Tests that use the package from outside, a file for each subject, with their helpers and the model | `stet test` |
| tests/callers/ | Callers' programs, and the scripts' helpers | The scripts below |
| test/ | Quick scripts, which run this page's examples and look for guards that a caller's release would reject | `stet test --scripts` |
| slow/ | Scripts that make real callers' releases, which takes minutes | You, from the package's folder, before you ship |
