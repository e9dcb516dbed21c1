// Helpers that let a test draw its grids.

import polygrid { Cell, Grid, PieceId, Point, Pose, Shape }

// Each letter is a piece whose value is that letter, # is a blocked cell, and a dot is an empty
// one.
pub fn grid_of(rows: [Str]) -> Grid<Char> {
  var grid = Grid<Char>(rows[0].size, rows.size), squares = Map<Char, List<Point>>()
  for y, row in rows {
    for x, mark in row.char_list() {
      match mark {
        '.' => {}
        '#' => grid.block(Cell(x, y))
        else => squares.get_or_insert(mark, []).push(Point(x, y))
      }
    }
  }

  for letter, points in squares {
    left = points.map(point => point.x).min() else panic("a letter appears at least once")
    _ = grid.place(Shape.of(points), Pose(left, points[0].y), letter)
  }

  grid
}

pub fn rows_of(grid: Grid<Char>, layer: Int = 0) -> List<Text> {
  List.filled_by(grid.height(), y => {
    var row = ""
    for x in 0..grid.width() {
      row.push_char(match grid.at(Cell(x, y, layer)) {
        :empty => '.'
        :blocked => '#'
        :piece(id) => letter_of(grid, id)
        :outside => panic("there's no layer {layer}")
      })
    }

    row
  })
}

pub fn id_of(grid: Grid<Char>, letter: Char) -> PieceId {
  grid.ids().first_where(id => grid.value(id) == letter) else panic("there's no piece {letter}")
}

pub fn letter_of(grid: Grid<Char>, id: PieceId) -> Char {
  grid.value(id) else panic("{id} has no value")
}
