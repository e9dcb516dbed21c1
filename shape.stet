// The squares that a piece covers, and where a pose puts them.

must only panic explicitly

part proofs/shape

import ./geometry { Cell, Point, Pose, Rotation, Square }

// One or more squares, which needn't touch, on one or more levels. They're kept in reading order,
// with no repeats and no empty margin, so two shapes are equal if they look the same.
pub type Shape {
  // The shape as it's seen from above, with a point wherever any level has a square.
  pub readonly points: List<Point>,
  pub readonly width: Size,
  pub readonly height: Size,
  pub readonly levels: Size = 1,
  // A tall shape's squares, level by level. A flat one's are just its points, so for speed it
  // leaves this empty, and a copy of it has only one list to allocate.
  stacked: List<Square> = [],
}
  claim @points.size > 0
  claim every point in @points { 0 <= point.x < @width and 0 <= point.y < @height }
  claim are_in_reading_order(@points)
  // A square touches each side of the bounding box.
  claim any point in @points { point.x == 0 }
  claim any point in @points { point.y == 0 }
  claim any point in @points { point.x == @width - 1 }
  claim any point in @points { point.y == @height - 1 }
  claim if @levels == 1 {
    @stacked.is_empty()
  } else {
    are_in_level_order(@stacked)
      and fill_out(@stacked, @width, @height, @levels)
      and is_outline(@points, @stacked)
  }

Shape is Equal

// A shape is too_large if its width, its height or its number of levels doesn't fit in a Size.
pub type ShapeError = empty | too_large | unknown_mark(Char)

ShapeError is Shown {
  fn text(self) -> Text {
    match self {
      :empty => "a shape needs at least one square"
      :too_large => "a shape can't be more than 2^56 squares across"
      :unknown_mark(mark) =>
        "a shape is drawn with '#', '.' and spaces, and not with {legible(mark)}"
    }
  }
}

// A mark outside ! to ~ may be invisible, or look like a space, so it's shown by its code.
fn legible(mark: Char) -> Text {
  if mark is '!'..='~' { "'{mark}'" } else { "U+{Int(mark).hex(4).upper_ascii()}" }
}

// Makes a flat shape from points in any order. Only their positions relative to each other matter.
pub fn Shape.of(points: [Point]) -> Shape fails ShapeError {
  claim succeeds == (points.size > 0 and fit_in_a_box(on_first_level(points)))
  claim if fails error {
    error == if points.is_empty() { ShapeError.empty } else { :too_large }
  }

  claim if succeeds {
    result.levels == 1 and any corner: Square {
      are_shifted(on_first_level(result.points), on_first_level(points), corner)
    }
  }

  // `of_squares` would make the same shape. This flat path stays for speed, since a long list of
  // points is quicker to shift than one of squares.
  (left, width) = span(points.map(point => point.x))
  (top, height) = span(points.map(point => point.y))
  shifted = in_reading_order(points.map(point => Point(point.x - left, point.y - top)))
  proof shifted_points_are_shifted(shifted, points, Point(left, top))
  Shape { points: shifted, width, height }
}

// The same for squares, which each give their level. An empty level between two others is kept.
pub fn Shape.of_squares(squares: [Square]) -> Shape fails ShapeError {
  claim succeeds == (squares.size > 0 and fit_in_a_box(squares))
  claim if fails error {
    error == if squares.is_empty() { ShapeError.empty } else { :too_large }
  }

  claim if succeeds {
    any corner: Square { are_shifted(result.square_list(), squares, corner) }
  }

  (left, width) = span(squares.map(square => square.x))
  (top, height) = span(squares.map(square => square.y))
  (first, levels) = span(squares.map(square => square.level))
  shifted = squares.map(square => Square(square.x - left, square.y - top, square.level - first))
  spec corner = Square { x: left, y: top, level: first }
  spec given = shifted
  shape = Shape.in_box(shifted, width, height, levels)
  proof same_squares_are_shifted(given, shape.square_list(), squares, corner)
  shape
}

// Makes a shape from squares in any order, which touch each side of a box and don't leave it.
fn Shape.in_box(take squares: List<Square>, width: Size, height: Size, levels: Size) -> Shape {
  proved require fill_out(squares, width, height, levels)
  claim result.width == width and result.height == height and result.levels == levels
  claim every square: Square {
    result.square_list().has(square) == (old squares).has(square)
  }

  // For speed, a flat shape's squares aren't sorted, since it keeps only its points.
  if levels == 1 {
    flat = Shape { points: outline_of(squares), width, height }
    proof outline_has_flat_squares(flat, squares)
    return flat
  }

  spec given = squares
  stacked = in_level_order(squares)
  proof same_squares_fill_out(given, stacked, width, height, levels)
  Shape { points: outline_of(stacked), width, height, levels, stacked }
}

// Returns how some squares look from above.
fn outline_of(squares: [Square]) -> List<Point> {
  claim is_outline(result, squares) and are_in_reading_order(result)

  in_reading_order(squares.map(square => square.point()))
}

// Sorts some squares, and drops any repeats.
fn in_level_order(take squares: List<Square>) -> List<Square> {
  claim every square: Square { result.has(square) == (old squares).has(square) }
  claim are_in_level_order(result)

  squares.sort_by(square => (square.level, square.y, square.x))
  squares.dedup()
  squares
}

// The same for points.
fn in_reading_order(take points: List<Point>) -> List<Point> {
  claim every point: Point { result.has(point) == (old points).has(point) }
  claim are_in_reading_order(result)

  points.sort_by(point => (point.y, point.x))
  points.dedup()
  points
}

// Returns the least of some numbers, and the length of the range that holds them all.
fn span(numbers: [Int]) -> (Int, Size) fails ShapeError {
  least = numbers.min() else fail :empty
  greatest = numbers.max() else fail :empty
  (least, Size.of(i128(greatest) - least + 1) else fail :too_large)
}

// Reads a picture such as "##\n#.", in which # is a square, and a dot or a space is a gap.
pub fn Shape.parse(picture: Str) -> Shape fails ShapeError { Shape.of(points_in(picture)) }

// Reads a picture for each level, first level first. They line up at their top left corners.
pub fn Shape.parse_levels(pictures: [Str]) -> Shape fails ShapeError {
  var squares = List<Square>()
  for level, picture in pictures {
    for point in points_in(picture) { squares.push(point.on(level)) }
  }

  Shape.of_squares(squares)
}

fn points_in(picture: Str) -> List<Point> fails ShapeError {
  var points = List<Point>()
  for y, line in picture.lines() {
    for x, mark in line.char_list() {
      match mark {
        '#' => points.push(Point(x, y))
        '.' | ' ' => {}
        else => fail :unknown_mark(mark)
      }
    }
  }

  points
}

pub fn Shape.rectangle(width: Int, height: Int) -> Shape fails ShapeError {
  claim succeeds == (1 <= width <= Size.largest() and 1 <= height <= Size.largest())
  claim if succeeds {
    result.width == width
      and result.height == height
      and result.levels == 1
      and every point: Point {
        result.points.has(point) == (0 <= point.x < width and 0 <= point.y < height)
      }
  }

  flat = Shape.box(width, height, 1)
  prove every point: Point {
    flat.points.has(point) == flat.square_list().has(point.on(0))
  }

  flat
}

// Makes a solid box, with the same rectangle on each level.
pub fn Shape.box(width: Int, height: Int, levels: Int) -> Shape fails ShapeError {
  claim succeeds
    == (1 <= width <= Size.largest()
      and 1 <= height <= Size.largest()
      and 1 <= levels <= Size.largest())
  claim if succeeds {
    result.width == width
      and result.height == height
      and result.levels == levels
      and every square: Square {
        result.square_list().has(square) == is_in_box(square, width, height, levels)
      }
  }

  if width < 1 or height < 1 or levels < 1 { fail :empty }
  if Size.of(width) is none or Size.of(height) is none or Size.of(levels) is none {
    fail :too_large
  }

  var squares = List<Square>()
  for level in 0..levels {
    for y in 0..height {
      for x in 0..width {
        invariant every square: Square {
          squares.has(square)
            == (is_in_box(square, width, height, levels)
              and comes_before(square, Square(x, y, level)))
        }

        squares.push(Square(x, y, level))
      }
    }
  }

  prove squares.has(Square(0, 0, 0)) and squares.has(Square(width - 1, height - 1, levels - 1))
  Shape.in_box(squares, width, height, levels)
}

// Returns all the squares, level by level, and each level in reading order.
pub fn Shape.squares(self) -> List<Square> {
  claim result == @square_list()

  if @levels == 1 { @points.map(point => point.on(0)) } else { @stacked }
}

// Returns the points that have a square on one level, in reading order. The first level is 0.
pub fn Shape.points_on(self, level: Int) -> List<Point> {
  claim every point: Point { result.has(point) == @square_list().has(point.on(level)) }

  if @levels == 1 {
    return if level == 0 { @points } else { [] }
  }

  start = @stacked.partition_point(square => square.level < level)
  end = @stacked.partition_point(square => square.level <= level)
  @stacked[start..end].map(square => square.point())
}

// Turns all the levels together, within the box around them.
pub fn Shape.rotated(self, rotation: Rotation) -> Shape {
  claim never panics

  // Drawn from a pose's corner, the result's squares are the cells that this shape covers there.
  claim every pose: Pose {
    every cell: Cell {
      if pose.rotation == rotation {
        @covers(pose, cell)
          == any square in result.square_list() { is_drawn_on(pose, square, cell) }
      }
    }
  }

  claim (result.width, result.height)
    == if rotation is :unturned | :half_turn { (@width, @height) } else { (@height, @width) }

  claim result.levels == @levels

  (width, height) = if rotation is :unturned | :half_turn {
    (@width, @height)
  } else {
    (@height, @width)
  }

  // For speed, this reads whichever list the shape keeps, and not the copy that `squares` makes.
  squares = if @levels == 1 {
    @points.map(point => @turn(point, rotation).on(0))
  } else {
    @stacked.map(square => @turn(square.point(), rotation).on(square.level))
  }

  prove squares == @turned_squares(rotation)
  turned = Shape.in_box(squares, width, height, @levels)
  proof turned_squares_are_drawn(self, rotation, turned.square_list())
  turned
}

// Returns the cells that the shape covers in a pose, in the order of its squares.
internal fn Shape.cells(self, pose: Pose) -> List<Cell> {
  proved require pose.cannot_overflow()
  claim every cell: Cell { result.has(cell) == @covers(pose, cell) }
  claim result.size == @square_list().size and result.all_distinct(cell => cell)
  claim every i, square in @square_list() { @lands_on(pose, square, result[i]) }

  // For speed, this doesn't call `squares` either, since it runs each time that a piece moves.
  if @levels == 1 { return @points.map(point => @cell(pose, point.on(0))) }
  @stacked.map(square => @cell(pose, square))
}

fn Shape.cell(self, pose: Pose, square: Square) -> Cell {
  require 0 <= square.x < @width and 0 <= square.y < @height and 0 <= square.level < @levels
  proved require pose.cannot_overflow()

  turned = @turn(square.point(), pose.rotation)
  Cell(pose.x + turned.x, pose.y + turned.y, pose.layer + square.level)
}

// Returns where a point ends up, measured from the corner of the rotated bounding box.
fn Shape.turn(self, point: Point, rotation: Rotation) -> Point {
  require 0 <= point.x < @width and 0 <= point.y < @height

  match rotation {
    :unturned => point
    :clockwise => Point(@height - 1 - point.y, point.x)
    :half_turn => Point(@width - 1 - point.x, @height - 1 - point.y)
    :counterclockwise => Point(point.y, @width - 1 - point.x)
  }
}

// The claims are written in terms of these definitions, which are never compiled.

spec fn reads_before(a: Point, b: Point) -> Bool { a.y < b.y or (a.y == b.y and a.x < b.x) }

spec fn comes_before(a: Square, b: Square) -> Bool {
  a.level < b.level or (a.level == b.level and reads_before(a.point(), b.point()))
}

spec fn are_in_reading_order(points: [Point]) -> Bool {
  every j in 0..points.size {
    every i in 0..j { reads_before(points[i], points[j]) }
  }
}

spec fn are_in_level_order(squares: [Square]) -> Bool {
  every j in 0..squares.size {
    every i in 0..j { comes_before(squares[i], squares[j]) }
  }
}

pub spec fn is_in_box(square: Square, width: Int, height: Int, levels: Int) -> Bool {
  0 <= square.x < width and 0 <= square.y < height and 0 <= square.level < levels
}

// Whether some squares are inside a box, and touch each of its six sides.
spec fn fill_out(squares: [Square], width: Int, height: Int, levels: Int) -> Bool {
  (every square in squares { is_in_box(square, width, height, levels) })
    and (any square in squares { square.x == 0 })
    and (any square in squares { square.y == 0 })
    and (any square in squares { square.level == 0 })
    and (any square in squares { square.x == width - 1 })
    and (any square in squares { square.y == height - 1 })
    and any square in squares { square.level == levels - 1 }
}

// Whether the points are how some squares look from above.
spec fn is_outline(points: [Point], squares: [Square]) -> Bool {
  (every square in squares { points.has(square.point()) }) and every point in points {
    any square in squares { square.point() == point }
  }
}

// All the squares of a shape, whether it's flat or tall.
pub spec fn Shape.square_list(self) -> [Square] {
  opaque

  claim result.size > 0 and fill_out(result, @width, @height, @levels)

  if @levels == 1 { on_first_level(@points) } else { @stacked }
}

pub spec fn on_first_level(points: [Point]) -> [Square] { points.map(point => point.on(0)) }

// Whether some squares fit in a box whose sides are Sizes.
pub spec fn fit_in_a_box(squares: [Square]) -> Bool {
  every a in squares {
    every b in squares {
      a.x - b.x < Size.largest()
        and a.y - b.y < Size.largest()
        and a.level - b.level < Size.largest()
    }
  }
}

// Whether the squares are just the given ones, measured from a corner.
pub spec fn are_shifted(squares: [Square], given: [Square], corner: Square) -> Bool {
  (every square in squares {
    any each in given { is_shifted(square, each, corner) }
  })
    and every each in given {
      any square in squares { is_shifted(square, each, corner) }
    }
}

spec fn is_shifted(square: Square, given: Square, corner: Square) -> Bool {
  given.x == corner.x + square.x
    and given.y == corner.y + square.y
    and given.level == corner.level + square.level
}

pub spec fn Shape.covers(self, pose: Pose, cell: Cell) -> Bool {
  any square in @square_list() { @lands_on(pose, square, cell) }
}

internal spec fn Shape.lands_on(self, pose: Pose, square: Square, cell: Cell) -> Bool {
  cell.x == @column(pose, square)
    and cell.y == @row(pose, square)
    and cell.layer == pose.layer + square.level
}

spec fn is_drawn_on(pose: Pose, square: Square, cell: Cell) -> Bool {
  cell.x == pose.x + square.x
    and cell.y == pose.y + square.y
    and cell.layer == pose.layer + square.level
}

// Whether all of the shape is within a grid of this size.
internal spec fn Shape.is_within(self, pose: Pose, width: Int, height: Int, layers: Int) -> Bool {
  every square in @square_list() {
    0 <= @column(pose, square) < width
      and 0 <= @row(pose, square) < height
      and 0 <= pose.layer + square.level < layers
  }
}

internal spec fn Shape.column(self, pose: Pose, square: Square) -> Int {
  pose.x + match pose.rotation {
    :unturned => square.x
    :clockwise => @height - 1 - square.y
    :half_turn => @width - 1 - square.x
    :counterclockwise => square.y
  }
}

internal spec fn Shape.row(self, pose: Pose, square: Square) -> Int {
  pose.y + match pose.rotation {
    :unturned => square.y
    :clockwise => square.x
    :half_turn => @height - 1 - square.y
    :counterclockwise => @width - 1 - square.x
  }
}
