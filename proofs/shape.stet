// Lemmas for the claims in shape.stet.

part of shape

// Neither the order of some squares nor their repeats matter to where they came from.
proof fn same_squares_are_shifted(
  squares: [Square],
  same: [Square],
  given: [Square],
  corner: Square,
) {
  require are_shifted(squares, given, corner)
  require every square: Square { same.has(square) == squares.has(square) }
  claim are_shifted(same, given, corner)
}

// The cell that a square lands on, for a lemma that has to name it.
internal spec fn Shape.cell_of(self, pose: Pose, square: Square) -> Cell {
  require Int.min_value() <= @column(pose, square) <= Int.max_value()
  require Int.min_value() <= @row(pose, square) <= Int.max_value()
  require Int.min_value() <= pose.layer + square.level <= Int.max_value()

  Cell { x: @column(pose, square), y: @row(pose, square), layer: pose.layer + square.level }
}

spec fn Shape.turned_squares(self, rotation: Rotation) -> [Square] {
  @square_list().map(square => @turn(square.point(), rotation).on(square.level))
}

// Drawn from a pose's corner, the turned squares are the cells that the shape covers there.
proof fn turned_squares_are_drawn(shape: Shape, rotation: Rotation, squares: [Square]) {
  require every square: Square {
    squares.has(square) == shape.turned_squares(rotation).has(square)
  }

  claim every pose: Pose {
    every cell: Cell {
      if pose.rotation == rotation {
        shape.covers(pose, cell) == any square in squares { is_drawn_on(pose, square, cell) }
      }
    }
  }

  turned = shape.turned_squares(rotation)
  prove every pose: Pose {
    every cell: Cell {
      if pose.rotation == rotation {
        shape.covers(pose, cell) == any square in turned { is_drawn_on(pose, square, cell) }
      }
    }
  }
}
