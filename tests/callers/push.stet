import local/polygrid { Grid, Pose, Shape }

fn main() {
  var grid = Grid<Int>(3, 1)
  id = grid.place(Shape.parse("#"), Pose(0, 0), 7)
  _ = grid.push(id, :right)
  Console.print("{id} {grid.count()}")  // piece 0 1
}
