// Lemmas for the claims in shape.stet.

part of shape

// Neither the order of some squares nor their repeats matter to where they came from.
proof fn same_squares_are_shifted(
  squares: [Square],
  same: [Square],
  given: [Square],
  corner: Square,
) {
  require are_shifted(squares, given, corner)
  require every square: Square { same.has(square) == squares.has(square) }
  claim are_shifted(same, given, corner)
}

spec fn Shape.turned_squares(self, rotation: Rotation) -> [Square] {
  @square_list().map(square => @turn(square.point(), rotation).on(square.level))
}

// Drawn from a pose's corner, the turned squares are the cells that the shape covers there.
proof fn turned_squares_are_drawn(shape: Shape, rotation: Rotation, squares: [Square]) {
  require every square: Square {
    squares.has(square) == shape.turned_squares(rotation).has(square)
  }

  claim every pose: Pose {
    every cell: Cell {
      if pose.rotation == rotation {
        shape.covers(pose, cell) == any square in squares { is_drawn_on(pose, square, cell) }
      }
    }
  }

  turned = shape.turned_squares(rotation)
  prove every pose: Pose {
    every cell: Cell {
      if pose.rotation == rotation {
        shape.covers(pose, cell) == any square in turned { is_drawn_on(pose, square, cell) }
      }
    }
  }
}
