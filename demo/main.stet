// A program that uses the package. It loads a small storeroom, and then rearranges it.

import polygrid { Cell, Grid, PieceId, Pose, Shape, Stuck }

fn name_of(room: Grid<Text>, id: PieceId) -> Str {
  room.value(id) else panic("nothing is removed from the room")
}

// Draws each piece with the first letter of its name.
fn show(room: Grid<Text>, caption: Str) {
  Console.print(caption)
  for y in 0..room.height() {
    var row = "  "
    for x in 0..room.width() {
      row.add(match room.at(Cell(x, y)) {
        :empty => "."
        :blocked | :outside => "#"
        :piece(id) => name_of(room, id).first_bytes(1)
      })
    }

    Console.print(row)
  }
}

fn push_right(edit room: Grid<Text>, id: PieceId) {
  moved = room.push(id, :right) catch Stuck(stuck) {
    Console.print("The {name_of(room, stuck.piece)} is stuck: {stuck.obstacle}.")
    return
  }

  show(room, "A push moves: {moved.map(each => name_of(room, each)).join(", ")}")
}

fn main() {
  var room = Grid<Text>(8, 5)
  room.block(Cell(7, 1))
  box = room.place(Shape.parse("#"), Pose(0, 1), "box")
  _ = room.place(Shape.parse("##\n#.\n##"), Pose(1, 0), "clamp")
  _ = room.place(Shape.parse("####\n...#"), Pose(2, 1), "wrench")
  pipe = room.place(Shape.rectangle(2, 1), Pose(0, 3), "pipe")
  show(room, "At first:")

  push_right(edit room, box)
  push_right(edit room, box)

  // Neither could go first, since each takes a cell that the other is leaving.
  room.move_all(Map.of_pairs([(box, Pose(0, 3)), (pipe, Pose(1, 0, rotation: :clockwise))]))
  show(room, "The box and the pipe trade places:")

  _ = room.settle(:down)
  show(room, "Everything settles:")
}
