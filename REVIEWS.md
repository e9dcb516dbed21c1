# Reviews

## 2027-01-09, at 8525c30
One bug. No wrong answer was found.

### Bug: a program that moves, pushes or settles a piece can't be released
**Input.** Make a project with `stet new app tool`, and delete the starter's files in src/ and test/. Add the package as README.md says, with `stet add PATH/TO/polygrid local/polygrid` and `may use Random`. Save this as src/main.stet, and run `stet release`.

```stet
import local/polygrid { Grid, Pose, Shape }

fn main() {
  var grid = Grid<Int>(3, 1)
  id = grid.place(Shape.parse("#"), Pose(0, 0), 7)
  _ = grid.push(id, :right)
  Console.print("{id} {grid.count()}")
}
```

**The right answer.** The release is built. SPEC.md asks for "a package that other programs import", and `stet release` is how such a program is shipped. This one has no claim or `must` line of its own.

**What happened.** It exits with 1, and builds nothing:

```
deps/local.polygrid/moving.stet:158:17: error: unproved: This index may be out of range, and `must only panic explicitly` covers it. This is in package `local/polygrid`. Its author needs to fix it. Also at 177:5, 178:17.
deps/local.polygrid/pushing.stet:34:21: error: unproved: (the same) Also at 109:11.
FAILED: 5 errors. Nothing was built.
```

| In place of the push | `stet release` |
|-|-|
| `move`, `rotate` or `move_all` | Fails at moving.stet:122, 158, 177 and 178 |
| `check_moves` | Fails at moving.stet:122 |
| `push_group` | Fails at pushing.stet:109 |
| `settle` | Fails at forcing.stet:127 and 147, moving.stet:158, 177 and 178, and settling.stet:51, 80 and 176 |
| `pin` or `remove` | Passes |

All three of README.md's whole programs fail this way. It's older than pins, since the first of them fails at b041864 too. It shows only in a caller's release: the caller's `stet run`, `stet build`, `stet prove` and `stet prove deps` all pass, and so does the package's own `stet release`. Running `stet prove deps` first doesn't help.

### For the owner to decide
README.md names each of these gaps, and each was tried.
- **A refused transfer loses the pin.** Given a pinned item and a full chest, README.md's `store` puts the item back unpinned and under a new id, and a push then moves it. Callers will copy that example. Should it keep the pin?
- `Grid<Int>(1000000, 1000000)` ends the program, out of memory. An earlier ticket accepted that.
- A `sealed` value can't be placed, and one function can't pass on the refusals of two value types. The compiler refuses both, so no data is at risk.

### What else was tried
All from a separate project that had added the package.
- 300,000 random calls against a model written afresh in Python, on grids of up to 10 by 8 by 4, with tall, hollow and pinned pieces, `restore`, stale ids and coordinates at the ends of Int. Every answer, message, order and cell agreed. The model settled by pushes in a shuffled order.
- README.md's four examples, which print what it says.
- Pictures with CR LF, a lone CR, a byte order mark, tabs, no-break spaces and empty levels. Impossible sizes, and a shape 2^56 across in each rotation.
- A grid as a value in another and in itself, restoring from itself and from a grid of another size, `grid = saved`, two pinned pieces trading places, and ids in a caller's generated and simulated tests.
- Times at 62,500 and a million cells: full grids with every distance tied, everything pinned, 500 nested rings, a piece of a million levels, and a million simultaneous moves. Time grew about in line with size, and the slowest call took 2.2 s. Calls on one piece were about as fast among a million pieces as among 62,500.
