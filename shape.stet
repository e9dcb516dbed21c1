// The squares that a piece covers, and where a pose puts them.

must only panic explicitly

import ./geometry { Cell, Point, Pose, Rotation }

// One or more squares, which needn't touch. They're kept in reading order, with no repeats and no
// empty margin, so two shapes are equal if they look the same.
pub type Shape {
  pub readonly points: List<Point>,
  pub readonly width: Size,
  pub readonly height: Size,
}
  claim @points.size > 0
  claim every point in @points { 0 <= point.x < @width and 0 <= point.y < @height }
  claim every j in 0..@points.size {
    every i in 0..j { reads_before(@points[i], @points[j]) }
  }
  // A square touches each side of the bounding box.
  claim any point in @points { point.x == 0 }
  claim any point in @points { point.y == 0 }
  claim any point in @points { point.x == @width - 1 }
  claim any point in @points { point.y == @height - 1 }

Shape is Equal

// A shape is too_large if its width or height doesn't fit in a Size.
pub type ShapeError = empty | too_large | unknown_mark(Char)

ShapeError is Shown {
  fn text(self) -> Text {
    match self {
      :empty => "a shape needs at least one square"
      :too_large => "a shape can't be more than 2^56 squares across"
      :unknown_mark(mark) =>
        "a shape is drawn with '#', '.' and spaces, and not with {legible(mark)}"
    }
  }
}

// A mark outside ! to ~ may be invisible, or look like a space, so it's shown by its code.
fn legible(mark: Char) -> Text {
  if mark is '!'..='~' { "'{mark}'" } else { "U+{Int(mark).hex(4).upper_ascii()}" }
}

// Makes a shape from squares in any order. Only their positions relative to each other matter.
pub fn Shape.of(points: [Point]) -> Shape fails ShapeError {
  claim succeeds == (points.size > 0 and is_compact(points))
  claim if fails error {
    error == if points.is_empty() { ShapeError.empty } else { :too_large }
  }

  claim if succeeds {
    any corner: Point { are_offsets(result.points, points, corner) }
  }

  (left, width) = span(points.map(point => point.x))
  (top, height) = span(points.map(point => point.y))
  var squares = points.map(point => Point(point.x - left, point.y - top))
  squares.sort_by(point => (point.y, point.x))
  squares.dedup()
  prove are_offsets(squares, points, Point { x: left, y: top })
  Shape { points: squares, width, height }
}

// Returns the least of some numbers, and the length of the range that holds them all.
fn span(numbers: [Int]) -> (Int, Size) fails ShapeError {
  least = numbers.min() else fail :empty
  greatest = numbers.max() else fail :empty
  (least, Size.of(i128(greatest) - least + 1) else fail :too_large)
}

// Reads a picture such as "##\n#.", in which # is a square, and a dot or a space is a gap.
pub fn Shape.parse(picture: Str) -> Shape fails ShapeError {
  var points = List<Point>()
  for y, line in picture.lines() {
    for x, mark in line.char_list() {
      match mark {
        '#' => points.push(Point(x, y))
        '.' | ' ' => {}
        else => fail :unknown_mark(mark)
      }
    }
  }

  Shape.of(points)
}

pub fn Shape.rectangle(width: Int, height: Int) -> Shape fails ShapeError {
  claim succeeds == (1 <= width <= Size.largest() and 1 <= height <= Size.largest())
  claim if succeeds {
    result.width == width and result.height == height and every point: Point {
      result.points.has(point) == (0 <= point.x < width and 0 <= point.y < height)
    }
  }

  if width < 1 or height < 1 { fail :empty }
  if Size.of(width) is none or Size.of(height) is none { fail :too_large }
  var points = List<Point>()
  for y in 0..height {
    invariant every point: Point {
      points.has(point) == (0 <= point.x < width and 0 <= point.y < y)
    }

    for x in 0..width {
      invariant every point: Point {
        points.has(point)
          == ((0 <= point.x < width and 0 <= point.y < y) or (0 <= point.x < x and point.y == y))
      }

      points.push(Point(x, y))
    }
  }

  prove points.has(Point(0, 0)) and points.has(Point(width - 1, height - 1))
  Shape.of(points)
}

pub fn Shape.rotated(self, rotation: Rotation) -> Shape {
  claim never panics

  // Drawn from a pose's corner, the result's squares are the cells that this shape covers there.
  claim every pose: Pose {
    every cell: Cell {
      if pose.rotation == rotation {
        @covers(pose, cell) == any point in result.points { is_drawn_on(pose, point, cell) }
      }
    }
  }

  claim (result.width, result.height)
    == if rotation is :unturned | :half_turn { (@width, @height) } else { (@height, @width) }

  Shape.of(@points.map(point => @turn(point, rotation))) catch _ {
    panic("rotating a shape keeps its squares, and the lengths of its sides")
  }
}

// Returns the cells that the shape covers in a pose.
internal fn Shape.cells(self, pose: Pose) -> List<Cell> {
  proved require pose.x <= Size.largest() and pose.y <= Size.largest()
  claim every cell: Cell { result.has(cell) == @covers(pose, cell) }
  claim result.size == @points.size and result.all_distinct(cell => cell)
  claim every i, point in @points { @lands_on(pose, point, result[i]) }

  @points.map(point => {
    turned = @turn(point, pose.rotation)
    Cell(pose.x + turned.x, pose.y + turned.y, pose.layer)
  })
}

// Returns where a square ends up, measured from the corner of the rotated bounding box.
fn Shape.turn(self, point: Point, rotation: Rotation) -> Point {
  require 0 <= point.x < @width and 0 <= point.y < @height

  match rotation {
    :unturned => point
    :clockwise => Point(@height - 1 - point.y, point.x)
    :half_turn => Point(@width - 1 - point.x, @height - 1 - point.y)
    :counterclockwise => Point(point.y, @width - 1 - point.x)
  }
}

// The claims are written in terms of these definitions, which are never compiled.

spec fn reads_before(a: Point, b: Point) -> Bool { a.y < b.y or (a.y == b.y and a.x < b.x) }

// Whether some points fit in a box whose sides are Sizes.
pub spec fn is_compact(points: [Point]) -> Bool {
  every a in points {
    every b in points { a.x - b.x < Size.largest() and a.y - b.y < Size.largest() }
  }
}

// Whether the squares are just those points, measured from a corner.
pub spec fn are_offsets(squares: [Point], points: [Point], corner: Point) -> Bool {
  (every square in squares {
    any point in points { is_offset(square, point, corner) }
  })
    and every point in points {
      any square in squares { is_offset(square, point, corner) }
    }
}

spec fn is_offset(square: Point, point: Point, corner: Point) -> Bool {
  point.x == corner.x + square.x and point.y == corner.y + square.y
}

pub spec fn Shape.covers(self, pose: Pose, cell: Cell) -> Bool {
  any point in @points { @lands_on(pose, point, cell) }
}

internal spec fn Shape.lands_on(self, pose: Pose, point: Point, cell: Cell) -> Bool {
  cell.x == @column(pose, point) and cell.y == @row(pose, point) and cell.layer == pose.layer
}

spec fn is_drawn_on(pose: Pose, point: Point, cell: Cell) -> Bool {
  cell.x == pose.x + point.x and cell.y == pose.y + point.y and cell.layer == pose.layer
}

// Whether all of the shape is within a grid of this size.
internal spec fn Shape.is_within(self, pose: Pose, width: Int, height: Int, layers: Int) -> Bool {
  0 <= pose.layer < layers and every point in @points {
    0 <= @column(pose, point) < width and 0 <= @row(pose, point) < height
  }
}

internal spec fn Shape.column(self, pose: Pose, point: Point) -> Int {
  pose.x + match pose.rotation {
    :unturned => point.x
    :clockwise => @height - 1 - point.y
    :half_turn => @width - 1 - point.x
    :counterclockwise => point.y
  }
}

internal spec fn Shape.row(self, pose: Pose, point: Point) -> Int {
  pose.y + match pose.rotation {
    :unturned => point.y
    :clockwise => point.x
    :half_turn => @height - 1 - point.y
    :counterclockwise => @width - 1 - point.x
  }
}
