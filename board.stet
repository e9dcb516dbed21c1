// What's in each cell of a grid.

must only panic explicitly

import ./geometry { Cell }

// What's in a cell.
pub type Occupant = empty | outside | blocked

// A grid needs at least one column, row and layer, and has to fit in a List.
pub data BadSize { width: Int, height: Int, layers: Int }

BadSize is Shown {
  fn text(self) -> Text {
    "a grid can't be {@width} by {@height} with {@layers} layers"
  }
}

const max_list_size = 1 << 48

// The cells are stored row by row, one layer after another.
internal type Board {
  pub readonly width: Size,
  pub readonly height: Size,
  pub readonly layers: Size,
  cells: List<Occupant>,
}
  claim @cells.size == @layers * @height * @width
  claim every occupant in @cells { occupant != :outside }

internal fn Board.new(width: Int, height: Int, layers: Int) -> Board fails BadSize {
  claim fails == (min(width, min(height, layers)) < 1 or layers * height * width > max_list_size)
  claim if succeeds {
    result.width == width and result.height == height and result.layers == layers
  }

  claim if succeeds {
    every cell: Cell { result.at(cell) is :empty | :outside }
  }

  size = cell_count(width, height, layers) else fail BadSize { width, height, layers }
  Board { width, height, layers, cells: List.filled(size, Occupant.empty) }
}

fn cell_count(width: Int, height: Int, layers: Int) -> Int? {
  if width < 1 or height < 1 or layers < 1 { return none }
  rows = try layers.checked_mul(height)
  count = try rows.checked_mul(width)
  if count <= max_list_size { count } else { none }
}

internal fn Board.contains(self, cell: Cell) -> Bool {
  0 <= cell.x < @width and 0 <= cell.y < @height and 0 <= cell.layer < @layers
}

internal fn Board.at(self, cell: Cell) -> Occupant {
  claim (result == :outside) == not @contains(cell)

  if @contains(cell) { @cells[@index(cell)] } else { :outside }
}

internal fn Board.set(edit self, cell: Cell, occupant: Occupant) {
  proved require @contains(cell) and occupant != :outside
  claim @has_size_of(old self)
  claim every other: Cell {
    @at(other) == if other == cell { occupant } else { (old self).at(other) }
  }

  @cells[@index(cell)] = occupant
}

fn Board.index(self, cell: Cell) -> Size {
  proved require @contains(cell)
  claim result < @cells.size

  (cell.layer * @height + cell.y) * @width + cell.x
}

internal spec fn Board.has_size_of(self, other: Board) -> Bool {
  @width == other.width and @height == other.height and @layers == other.layers
}
