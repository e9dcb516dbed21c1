// Turns, moves, pushes and settles pieces whose values can't be copied.

import local/polygrid { Cell, Grid, Pose, Shape }

unique type Parcel { name: Text }

fn main() {
  var grid = Grid<Parcel>(4, 3)
  bar = grid.place(Shape.rectangle(2, 1), Pose(0, 0), Parcel { name: "bar" })
  crate = grid.place(Shape.parse("#"), Pose(3, 0), Parcel { name: "crate" })
  grid.rotate(bar)
  grid.move(crate, Pose(1, 1))
  Console.print("{grid.push_group(bar, :right) == [bar, crate]}")  // true
  Console.print("{grid.push(bar, :right) == [bar, crate]}")        // true

  moves = Map.of_pairs([(bar, Pose(2, 0, rotation: :clockwise)), (crate, Pose(1, 0))])
  grid.check_moves(moves)
  grid.move_all(moves)
  fallen = grid.settle(:down)
  Console.print("bar {fallen[bar]}, crate {fallen[crate]}")                // bar 1, crate 2
  Console.print("{grid.piece(bar)?.cells() == [Cell(2, 1), Cell(2, 2)]}")  // true
  Console.print("{grid.piece(crate)?.cells() == [Cell(1, 2)]}")            // true
}
