// Helpers that let a test draw its grids. Each letter is a piece whose value is that letter, # is a
// blocked cell, and a dot is an empty one. Layers are drawn side by side, first layer first, with a
// | between them.

import polygrid { Cell, Grid, PieceId, Pose, Shape, Square }

// The pieces are placed in the order that their letters first appear, row by row.
pub fn grid_of(rows: [Str]) -> Grid<Char> {
  top_row = rows[0].split('|').list()
  var grid = Grid<Char>(top_row[0].size, rows.size, top_row.size)
  var pieces = Map<Char, List<Square>>()
  for y, row in rows {
    for layer, marks in row.split('|').list() {
      for x, mark in marks.char_list() {
        match mark {
          '.' => {}
          '#' => grid.block(Cell(x, y, layer))
          else => pieces.get_or_insert(mark, []).push(Square(x, y, layer))
        }
      }
    }
  }

  for letter, squares in pieces {
    left = squares.map(square => square.x).min() else panic("a letter appears at least once")
    first = squares.map(square => square.level).min() else panic("a letter appears at least once")
    _ = grid.place(Shape.of_squares(squares), Pose(left, squares[0].y, first), letter)
  }

  grid
}

pub fn rows_of(grid: Grid<Char>) -> List<Text> {
  List.filled_by(grid.height(), y => {
    List.filled_by(grid.layers(), layer => row_of(grid, y, layer)).join("|")
  })
}

fn row_of(grid: Grid<Char>, y: Int, layer: Int) -> Text {
  var row = ""
  for x in 0..grid.width() {
    row.push_char(match grid.at(Cell(x, y, layer)) {
      :empty => '.'
      :blocked => '#'
      :piece(id) => letter_of(grid, id)
      :outside => panic("the row is on the grid")
    })
  }

  row
}

pub fn id_of(grid: Grid<Char>, letter: Char) -> PieceId {
  grid.ids().first_where(id => grid.value(id) == letter) else panic("there's no piece {letter}")
}

pub fn letter_of(grid: Grid<Char>, id: PieceId) -> Char {
  grid.value(id) else panic("{id} has no value")
}
