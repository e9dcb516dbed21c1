test "a picture, a list of points and a rectangle can make the same shape" {
  bar = Shape.rectangle(2, 1)
  expect bar.points == [Point(0, 0), Point(1, 0)] and bar.width == 2 and bar.height == 1
  expect Shape.parse("##") == bar
  expect Shape.parse("....\r\n .##.\n\n") == bar
  expect Shape.of([Point(-4, 7), Point(-5, 7), Point(-4, 7)]) == bar
}

test "a shape can have holes and separate parts" {
  expect Shape.parse("###\n#.#\n###").points.size == 8
  expect Shape.parse("#\n\n..#").points == [Point(0, 0), Point(2, 2)]
}

test "a bad shape is refused" {
  expect Shape.parse(each("", "..\n ")) fails :empty
  expect Shape.of([]) fails :empty
  expect Shape.rectangle(each(0, -1), 3) fails :empty
  expect Shape.rectangle(3, 0) fails :empty
  expect Shape.parse("#é") fails :unknown_mark('é')
  expect Shape.rectangle(1, Int.max_value()) fails :too_large
  expect Shape.of([Point(Int.min_value(), 0), Point(Int.max_value(), 0)]) fails :too_large
}

test "points can be given at the ends of Int's range" {
  expect Shape.of([Point(Int.min_value(), Int.max_value())]) == Shape.parse("#")
}

test "an L turns each way" {
  ell = Shape.parse("#.\n#.\n##")
  expect ell.rotated(:unturned) == ell
  expect ell.rotated(:clockwise) == Shape.parse("###\n#..")
  expect ell.rotated(:half_turn) == Shape.parse("##\n.#\n.#")
  expect ell.rotated(:counterclockwise) == Shape.parse("..#\n###")
}

test "four quarter turns bring any shape back" (first: (i8, i8), others: List<(i8, i8)>) {
  shape = Shape.of(([first] + others).map(((x, y)) => Point(x, y)))
  var turned = copy shape
  for _ in 0..4 { turned = turned.rotated(:clockwise) }
  expect turned == shape
}

test "two rotations add up" {
  ell = Shape.parse("#.\n#.\n##")
  (first, second) = (each(Rotation.all), each(Rotation.all))
  expect ell.rotated(first).rotated(second) == ell.rotated(first.plus(second))
}

test "a picture has a square for each #" (rows: List<List<Bool>>) {
  gap = each(".", " ")
  picture = rows.map(row => row.map(is_square => if is_square { "#" } else { gap }).join(""))
  var points = List<Point>()
  for y, row in rows {
    for x, is_square in row {
      if is_square { points.push(Point(x, y)) }
    }
  }

  text = picture.join(each("\n", "\r\n"))
  if points.is_empty() {
    expect Shape.parse(text) fails :empty
  } else {
    expect Shape.parse(text) == Shape.of(points)
  }
}

test "any other ASCII mark in a picture is refused, and named" {
  mark = Char(u8(each(0..128)))
  if mark is '#' | '.' | ' ' | '\n' { return }
  expect Shape.parse("#.\n#{mark}#") fails :unknown_mark(mark)
}

fn complaint(picture: Str) -> Text {
  _ = Shape.parse(picture) catch error { return "{error}" }
  panic("the picture is refused")
}

test "a message shows the mark that it complains of" {
  expect complaint("#\t#") == "a shape is drawn with '#', '.' and spaces, and not with U+0009"
  expect complaint("#\u{a0}#").ends_with("not with U+00A0")
  expect complaint("#x#").ends_with("not with 'x'")
}

test "a picture with no squares says that it needs one" {
  expect complaint("..") == "a shape needs at least one square"
}

test "a picture may start with a byte order mark, but can't have one or a lone CR inside" {
  expect Shape.parse("\u{feff}##") == Shape.rectangle(2, 1)
  expect complaint("#\u{feff}#").ends_with("U+FEFF")
  expect complaint("#\r#").ends_with("U+000D")
}

test "any stray mark can be read from the message" (mark: Char) { expect_legible(mark) }

test "so can each ASCII mark, and those where a code gets longer" {
  for code in List.filled_by(0x101, n => n)
      + [0xfff, 0x1000, 0xffff, 0x1_0000, 0xf_ffff, 0x10_ffff] {
    expect_legible(try Char.of(u32(code)))
  }
}

fn expect_legible(mark: Char) {
  if mark is '#' | '.' | ' ' | '\n' { return }
  picture = "#{mark}#"
  expect Shape.parse(picture) fails :unknown_mark(mark)
  (_, after) = complaint(picture).cut_text("not with ")
  shown = after else panic("the message names the mark last")
  if 33 <= Int(mark) <= 126 {
    expect shown == "'{mark}'"
  } else {
    digits = shown.strip_prefix("U+") else panic("{shown} isn't a code")
    expect digits.parse_digits(16) == Int(mark) and not digits.chars.any(c => c is 'a'..='f')
    expect digits.size == 4 or (digits.size > 4 and not digits.starts_with("0"))
  }
}

test "squares that give their levels make a tall shape, and an empty level between is kept" {
  shape = Shape.of_squares([Square(8, 5, 1), Square(7, 5, 1), Square(8, 5, -1), Square(8, 5, 1)])
  expect (shape.width, shape.height, shape.levels) == (2, 1, 3)
  expect shape.squares() == [Square(1, 0, 0), Square(0, 0, 2), Square(1, 0, 2)]
  expect shape.points_on(0) == [Point(1, 0)] and shape.points_on(2) == [Point(0, 0), Point(1, 0)]
  expect shape.points_on(each(1, -1, 3, Int.min_value(), Int.max_value())).is_empty()
  expect shape.points == [Point(0, 0), Point(1, 0)]
}

test "a shape of one level is the flat shape that looks the same" {
  bar = Shape.rectangle(2, 1)
  level = each(0, 7, Int.min_value(), Int.max_value())
  expect Shape.of_squares([Square(4, 2, level), Square(3, 2, level)]) == bar
  expect bar.levels == 1 and bar.squares() == [Square(0, 0, 0), Square(1, 0, 0)]
  expect bar.points_on(0) == bar.points and bar.points_on(each(-1, 1)).is_empty()
}

test "no squares are refused, and so are levels that are too far apart" {
  expect Shape.of_squares([]) fails :empty
  far = 1 << 56
  expect Shape.of_squares([Square(0, 0, 1), Square(0, 0, far)]).levels == far
  beyond =
    each(Square(far, 0, 1), Square(0, far, 1), Square(0, 0, far), Square(0, 0, Int.min_value()))
  expect Shape.of_squares([Square(0, 0, 0), beyond]) fails :too_large
}

test "a shape can be 2^56 across and be turned, whether it's made from points or from squares" {
  across = 1 << 56
  shape = Shape.of([Point(0, 0), Point(across - 1, 1)])
  expect (shape.width, shape.height) == (across, 2)
  expect Shape.of_squares([Square(0, 0, 5), Square(across - 1, 1, 5)]) == shape
  turned = shape.rotated(:clockwise)
  expect (turned.width, turned.height) == (2, across)
  expect turned.points == [Point(1, 0), Point(0, across - 1)]

  expect Shape.of([Point(0, 0), Point(across, 1)]) fails :too_large
  expect Shape.of_squares([Square(0, 0, 5), Square(across, 1, 5)]) fails :too_large
  expect "{ShapeError.too_large}" == "a shape can't be more than 2^56 squares across"
}

test "a turned tall shape keeps its empty level, and has its squares and points in order" {
  turned = Shape.parse_levels(["#..\n...", "", "..#\n.##"]).rotated(:counterclockwise)
  expect (turned.width, turned.height, turned.levels) == (2, 3, 3)
  expect turned.squares() == [Square(0, 2, 0), Square(0, 0, 2), Square(1, 0, 2), Square(1, 1, 2)]
  expect turned.points == [Point(0, 0), Point(1, 0), Point(1, 1), Point(0, 2)]
}

test "a quarter turn takes every level round the same box" (
  first: (i8, i8, i8),
  others: List<(i8, i8, i8)>,
) {
  squares = ([first] + others).map(((x, y, level)) => Square(x, y, level))
  shape = Shape.of_squares(squares)
  turned = shape.rotated(:clockwise)
  expect turned
    == Shape.of_squares(squares.map(square => Square(-square.y, square.x, square.level)))
  for level in 0..shape.levels {
    expect Set.of(turned.points_on(level))
      == Set.of(shape.points_on(level).map(point => Point(shape.height - 1 - point.y, point.x)))
  }
}

test "pictures line up at their corners, and lose only the margins that they all have" {
  shape = Shape.parse_levels([".", "..#", ".", ".##", "."])
  expect (shape.width, shape.height, shape.levels) == (2, 1, 3)
  expect shape.squares() == [Square(1, 0, 0), Square(0, 0, 2), Square(1, 0, 2)]
  expect Shape.parse_levels(["\n\n#", "\n.#"]).squares() == [Square(0, 1, 0), Square(1, 0, 1)]
}

test "one picture, or a box of one level, is a flat shape" {
  expect Shape.parse_levels(["##"]) == Shape.rectangle(2, 1)
  expect Shape.parse_levels(["", "##", ".."]) == Shape.rectangle(2, 1)
  expect Shape.box(2, 1, 1) == Shape.rectangle(2, 1)
}

test "a box has the same rectangle on each level" {
  expect Shape.box(3, 2, 2) == Shape.parse_levels(["###\n###", "###\n###"])
  expect Shape.box(3, 2, 2) != Shape.rectangle(3, 2)
}

test "bad pictures and boxes are refused" {
  expect Shape.parse_levels([]) fails :empty
  expect Shape.parse_levels([".", "."]) fails :empty
  expect Shape.parse_levels(["#", "x"]) fails :unknown_mark('x')
  (nothing, huge) = (each(0, -1), each((1 << 56) + 1, Int.max_value()))
  for (width, height, levels) in [
    (2, 1, nothing),
    (huge, 1, nothing),
    (nothing, 1, huge),
    (1, nothing, 2),
  ] {
    expect Shape.box(width, height, levels) fails :empty
  }

  for (width, height, levels) in [(huge, 1, 2), (1, huge, 2), (1 << 40, 1, huge)] {
    expect Shape.box(width, height, levels) fails :too_large
  }
}

test "pictures have a square for each #" (levels: List<List<List<Bool>>>) {
  pictures = levels.map(rows => {
    rows.map(row => row.map(is_square => if is_square { "#" } else { "." }).join("")).join("\n")
  })

  var squares = List<Square>()
  for level, rows in levels {
    for y, row in rows {
      for x, is_square in row {
        if is_square { squares.push(Square(x, y, level)) }
      }
    }
  }

  if squares.is_empty() {
    expect Shape.parse_levels(pictures) fails :empty
  } else {
    expect Shape.parse_levels(pictures) == Shape.of_squares(squares)
  }
}
