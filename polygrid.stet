// A grid whose pieces cover several cells, in any shape.

pub module

must only panic explicitly

import ./board as boards { Board }
import ./geometry
import ./shape as shapes

pub type BadSize = boards.BadSize
pub type Cell = geometry.Cell
pub type Occupant = boards.Occupant
pub type Point = geometry.Point
pub type Pose = geometry.Pose
pub type Rotation = geometry.Rotation
pub type Shape = shapes.Shape
pub type ShapeError = shapes.ShapeError

pub type Grid { board: Board }

// Something that's in the way.
pub type Obstacle = edge

Obstacle is Shown {
  fn text(self) -> Text {
    match self {
      :edge => "the edge of the grid is in the way"
    }
  }
}

// Makes an empty grid. Memory for all of its cells is allocated at once.
pub fn Grid.new(width: Int, height: Int, layers: Int = 1) -> Grid fails BadSize {
  claim if succeeds {
    every cell: Cell {
      is_inside = 0 <= cell.x < width and 0 <= cell.y < height and 0 <= cell.layer < layers
      result.at(cell) == if is_inside { Occupant.empty } else { Occupant.outside }
    }
  }

  Grid { board: Board(width, height, layers) }
}

pub fn Grid.width(self) -> Size { @board.width }
pub fn Grid.height(self) -> Size { @board.height }
pub fn Grid.layers(self) -> Size { @board.layers }

pub fn Grid.at(self, cell: Cell) -> Occupant { @board.at(cell) }

// Keeps pieces out of one cell of one layer. It may be blocked already.
pub fn Grid.block(edit self, cell: Cell) fails Obstacle {
  claim succeeds == ((old self).at(cell) is :empty | :blocked)
  claim if succeeds { @at(cell) == :blocked } else { identical(self, old self) }
  claim every other: Cell { other == cell or @at(other) == (old self).at(other) }

  match @at(cell) {
    :empty | :blocked => @board.set(cell, :blocked)
    :outside => fail :edge
  }
}

// Frees a blocked cell. Any other cell stays as it is.
pub fn Grid.unblock(edit self, cell: Cell) {
  claim @at(cell) == if (old self).at(cell) == :blocked { :empty } else { (old self).at(cell) }
  claim every other: Cell { other == cell or @at(other) == (old self).at(other) }

  if @at(cell) == :blocked { @board.set(cell, :empty) }
}
