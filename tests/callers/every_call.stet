// Makes each of the package's calls, with many kinds of value.

import local/polygrid { Cell, Grid, Point, Pose, Rotation, Shape, Square }

fn show(answer: Str) { Console.print(answer) }

fn make_calls<T: Owned>(take value: T) {
  var grid = Grid<T>(4, 4, layers: 2)
  id = grid.place(Shape.parse_levels(["#.", "##"]), Pose(0, 0), value)
  show("{id}")

  // One call to a line, down to the end of the function. release_each.sh tries each alone.
  show("{grid.width()} {grid.height()} {grid.layers()} {grid.count()} {grid.ids()}")
  grid.block(Cell(3, 3))
  grid.unblock(Cell(3, 3))
  show("{grid.at(Cell(0, 0))} {grid.piece(id)?.cells() else []} {grid.value(id) is none}")
  show("{grid.obstacles(Shape.box(1, 1, 2), Pose(0, 0))}")
  grid.move(id, Pose(0, 1))
  grid.rotate(id)
  grid.check_moves(Map.of_pairs([(id, Pose(1, 1))]))
  grid.move_all(Map.of_pairs([(id, Pose(1, 1))]))
  show("{grid.push_group(id, :right)}")
  show("{grid.push(id, :right)}")
  grid.pin(id)
  show("{grid.is_pinned(id)}")
  grid.unpin(id)
  show("{grid.settle(:down, layer: 0)}")
  show("{grid.settle(:left)}")
  show("{grid.remove(id) is none}")
  grid.restore(Grid<T>(1, 1))
  show("{Shape.parse("##").rotated(Rotation.half_turn.plus(:clockwise)).squares()}")
  show("{Shape.of([Point(2, 3)]) == Shape.rectangle(1, 1)}")
  show("{Shape.of_squares([Square(0, 0, 0), Square(1, 0, 1)]).points_on(1)}")
}

fn with_value<T: Owned>(take value: T) {
  make_calls(value) catch e { panic("no call is refused, but {e}") }
}

unique type Parcel { label: Text } cleanup Console.print("dropped {label}")

shared type Tally { count: Int = 0 }

type Blank {}
type Tree = leaf | fork(Tree, Tree)
type Percent = Int where 0 <= it <= 100
type Hook { run: fn(Str) -> Text }

fn shout(text: Str) -> Text { text.upper_ascii() }

// One value to a line, since slow/release_each.sh tries each of these alone too.
fn main() {
  with_value(7)
  with_value(0.0 / 0.0)
  with_value<Text>("rope")
  with_value<Percent>(5)
  with_value<Int?>(none)
  with_value((i128(1), true))
  with_value([u8(0); 4096])
  with_value(Parcel { label: "vase" })
  with_value(Tally {})
  with_value(Blank {})
  with_value(Tree.fork(:leaf, :leaf))
  with_value(Hook { run: shout })
  with_value(Frozen.of(Map<Text, List<F64>>()))
  with_value(Grid<Int>(1, 1))
}
