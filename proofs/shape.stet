// Lemmas for the claims in shape.stet.

part of shape

// Neither the order of some squares nor their repeats matter to where they came from.
proof fn same_squares_are_shifted(
  squares: [Square],
  same: [Square],
  given: [Square],
  corner: Square,
) {
  require are_shifted(squares, given, corner)
  require every square: Square { same.has(square) == squares.has(square) }
  claim are_shifted(same, given, corner)
}

// Nor do they matter to the box that the squares fill out.
proof fn same_squares_fill_out(
  squares: [Square],
  same: [Square],
  width: Int,
  height: Int,
  levels: Int,
) {
  require fill_out(squares, width, height, levels)
  require every square: Square { same.has(square) == squares.has(square) }
  claim fill_out(same, width, height, levels)

  // This step spares the prover a long search.
  prove every square in squares { same.has(square) }
}

// Points that are shifted still are when they're put on a level.
proof fn shifted_points_are_shifted(points: [Point], given: [Point], corner: Point) {
  require every point in points {
    any each in given { is_shifted(point.on(0), each.on(0), corner.on(0)) }
  }

  require every each in given {
    any point in points { is_shifted(point.on(0), each.on(0), corner.on(0)) }
  }

  claim are_shifted(on_first_level(points), on_first_level(given), corner.on(0))
}

// Squares on just the first level can be told from their outline.
proof fn outline_has_flat_squares(flat: Shape, squares: [Square]) {
  require flat.levels == 1 and is_outline(flat.points, squares)
  require every square in squares { square.level == 0 }
  claim every square: Square { flat.square_list().has(square) == squares.has(square) }

  // This step spares the prover a long search.
  prove every square: Square {
    flat.square_list().has(square) == (square.level == 0 and flat.points.has(square.point()))
  }
}

// The cell that a square lands on, for a lemma that has to name it.
internal spec fn Shape.cell_of(self, pose: Pose, square: Square) -> Cell {
  require Int.min_value() <= @column(pose, square) <= Int.max_value()
  require Int.min_value() <= @row(pose, square) <= Int.max_value()
  require Int.min_value() <= pose.layer + square.level <= Int.max_value()

  Cell { x: @column(pose, square), y: @row(pose, square), layer: pose.layer + square.level }
}

spec fn Shape.turned_squares(self, rotation: Rotation) -> [Square] {
  @square_list().map(square => @turn(square.point(), rotation).on(square.level))
}

// Drawn from a pose's corner, the turned squares are the cells that the shape covers there.
proof fn turned_squares_are_drawn(shape: Shape, rotation: Rotation, squares: [Square]) {
  require every square: Square {
    squares.has(square) == shape.turned_squares(rotation).has(square)
  }

  claim every pose: Pose {
    every cell: Cell {
      if pose.rotation == rotation {
        shape.covers(pose, cell) == any square in squares { is_drawn_on(pose, square, cell) }
      }
    }
  }

  turned = shape.turned_squares(rotation)
  prove every pose: Pose {
    every cell: Cell {
      if pose.rotation == rotation {
        shape.covers(pose, cell) == any square in turned { is_drawn_on(pose, square, cell) }
      }
    }
  }
}
