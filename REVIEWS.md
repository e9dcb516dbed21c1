# Reviews

## 2027-01-09, second review, at f7bcff7
No new bug. It looked where the first review, below, didn't.

### Still open: a program that moves, pushes or settles a piece can't be released
The first review's program still fails `stet release` with the same five errors. So does a caller's library: `stet release FILE --lib wasm`, on one that moves, pushes and settles, fails with 11 errors in the package. A program that makes shapes in every way, and places, looks up, blocks, pins, removes and restores, is released.

### For the owner to decide
- **A seeded `Random` can make two grids' ids equal.** Place an axe in a bag, and a rope in a chest, each under its own `with Random = FakeRandom.new()`. The two ids are equal, and `chest.remove(axe)` returns the rope. A program's own seeded provider gives equal ids too, as it might in a game that builds its levels from one seed. With one provider for both grids, the ids differ. README.md says that the stamp comes from `Random`, but gives the odds of a mix-up as 1 in 2^63 - 1, with no condition. Should it warn of this?
- **A grid, a shape or an id can't be saved as it is.** The compiler refuses JSON for a record that holds an id, so no data is at risk, and poses, cells and points do encode. A caller has to place the pieces anew on loading, and gets new ids. SPEC.md doesn't ask for saving, and README.md doesn't mention it.
- **Settling a very deep grid layer by layer is slower than settling it at once.** With 1,000 layers and 512,000 crates, it took 6.8 s against 1.0 s. With 10 or 100 layers, the two were about the same.

### What was tried
All from separate projects that had added the package.
- Puzzles with known answers. A search of Klotski by `copy`, `push_group` and `push` found 25,955 positions, and a shortest solution of 116 steps. The twelve pentominoes filled 20 by 3 in 8 ways, counting reflections.
- Other targets. Those puzzles and 120,000 random calls gave the same answers, messages and orders in development, optimized, JavaScript, WebAssembly and Python builds, and on a second run. The calls mixed ids among three grids that were assigned and restored from each other, and used coordinates past 2^32 and 2^53. Lookups by cell and by piece agreed after each call, and valgrind reported no error.
- Seventeen types of value, including optionals that are none, an empty record, a 4 KB array and the package's own types. Each came back intact from a refusal, a removal and a `restore`. The compiler refuses a `must finish` value.
- A shape and a value that are read from the grid they're placed in, shapes as keys, and 20 tasks that share one grid. A caller can't forge an id, or edit a shape or a piece's pose, and can prove a claim of its own about pins.
- A `move_all` that has both an obstacle and a removed piece's id. It fails for whichever comes first in the Map.
- Times. Ten million removals and placements didn't slow a grid, and nor did having held a million pieces. Values of 8 MB made pushes and settling no slower. Two interlocked checkerboards of half a million cells each were pushed in 0.05 s, and settled in 0.3 s.

Using the package in a web page wasn't tried.

## 2027-01-09, at 8525c30
One bug. No wrong answer was found.

### Bug: a program that moves, pushes or settles a piece can't be released
**Input.** Make a project with `stet new app tool`, and delete the starter's files in src/ and test/. Add the package as README.md says, with `stet add PATH/TO/polygrid local/polygrid` and `may use Random`. Save this as src/main.stet, and run `stet release`.

```stet
import local/polygrid { Grid, Pose, Shape }

fn main() {
  var grid = Grid<Int>(3, 1)
  id = grid.place(Shape.parse("#"), Pose(0, 0), 7)
  _ = grid.push(id, :right)
  Console.print("{id} {grid.count()}")
}
```

**The right answer.** The release is built. SPEC.md asks for "a package that other programs import", and `stet release` is how such a program is shipped. This one has no claim or `must` line of its own.

**What happened.** It exits with 1, and builds nothing:

```
deps/local.polygrid/moving.stet:158:17: error: unproved: This index may be out of range, and `must only panic explicitly` covers it. This is in package `local/polygrid`. Its author needs to fix it. Also at 177:5, 178:17.
deps/local.polygrid/pushing.stet:34:21: error: unproved: (the same) Also at 109:11.
FAILED: 5 errors. Nothing was built.
```

| In place of the push | `stet release` |
|-|-|
| `move`, `rotate` or `move_all` | Fails at moving.stet:122, 158, 177 and 178 |
| `check_moves` | Fails at moving.stet:122 |
| `push_group` | Fails at pushing.stet:109 |
| `settle` | Fails at forcing.stet:127 and 147, moving.stet:158, 177 and 178, and settling.stet:51, 80 and 176 |
| `pin` or `remove` | Passes |

All three of README.md's whole programs fail this way. It's older than pins, since the first of them fails at b041864 too. It shows only in a caller's release: the caller's `stet run`, `stet build`, `stet prove` and `stet prove deps` all pass, and so does the package's own `stet release`. Running `stet prove deps` first doesn't help.

### For the owner to decide
README.md names each of these gaps, and each was tried.
- **A refused transfer loses the pin.** Given a pinned item and a full chest, README.md's `store` puts the item back unpinned and under a new id, and a push then moves it. Callers will copy that example. Should it keep the pin?
- `Grid<Int>(1000000, 1000000)` ends the program, out of memory. An earlier ticket accepted that.
- A `sealed` value can't be placed, and one function can't pass on the refusals of two value types. The compiler refuses both, so no data is at risk.

### What else was tried
All from a separate project that had added the package.
- 300,000 random calls against a model written afresh in Python, on grids of up to 10 by 8 by 4, with tall, hollow and pinned pieces, `restore`, stale ids and coordinates at the ends of Int. Every answer, message, order and cell agreed. The model settled by pushes in a shuffled order.
- README.md's four examples, which print what it says.
- Pictures with CR LF, a lone CR, a byte order mark, tabs, no-break spaces and empty levels. Impossible sizes, and a shape 2^56 across in each rotation.
- A grid as a value in another and in itself, restoring from itself and from a grid of another size, `grid = saved`, two pinned pieces trading places, and ids in a caller's generated and simulated tests.
- Times at 62,500 and a million cells: full grids with every distance tied, everything pinned, 500 nested rings, a piece of a million levels, and a million simultaneous moves. Time grew about in line with size, and the slowest call took 2.2 s. Calls on one piece were about as fast among a million pieces as among 62,500.
