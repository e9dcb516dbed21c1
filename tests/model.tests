// A slow, plain version of the grid, written from the spec. It keeps no index of its cells, and
// calls none of the package's code.

import polygrid { Cell, Direction, Obstacle, Occupant, PieceId, Pose, Rotation, Square }

pub data ModelPiece {
  id: PieceId,
  squares: List<Square>,
  pose: Pose,
  value: Int,
  is_pinned: Bool = false,
}

pub data Model {
  width: Int,
  height: Int,
  layers: Int,
  walls: Set<Cell> = Set(),
  pieces: List<ModelPiece> = [],
}

// Turns the squares a quarter at a time, and then brings the corner of all their levels to the
// pose.
pub fn cells_of(squares: [Square], pose: Pose) -> List<Cell> {
  var turned = copy squares
  for _ in 0..quarter_turns(pose.rotation) {
    turned = turned.map(square => Square { x: -square.y, y: square.x, level: square.level })
  }

  left = turned.map(square => square.x).min() else panic("a shape has a square")
  top = turned.map(square => square.y).min() else panic("a shape has a square")
  first = turned.map(square => square.level).min() else panic("a shape has a square")
  turned.map(square => Cell {
    x: pose.x + square.x - left,
    y: pose.y + square.y - top,
    layer: pose.layer + square.level - first,
  })
}

pub table quarter_turns(rotation: Rotation) -> Int {
  :unturned         => 0
  :clockwise        => 1
  :half_turn        => 2
  :counterclockwise => 3
}

pub fn Model.find(self, id: PieceId) -> edit ModelPiece? {
  @pieces.first_where(piece => piece.id == id)
}

pub fn Model.is_pinned(self, id: PieceId) -> Bool { @find(id)?.is_pinned == true }

pub fn Model.at(self, cell: Cell) -> Occupant {
  if not (0 <= cell.x < @width and 0 <= cell.y < @height and 0 <= cell.layer < @layers) {
    return :outside
  }

  if @walls.has(cell) { return :blocked }
  piece =
    @pieces.first_where(piece => cells_of(piece.squares, piece.pose).has(cell)) else return :empty
  :piece(piece.id)
}

pub fn Model.obstacles(self, cells: [Cell]) -> Set<Obstacle> {
  var found = Set<Obstacle>()
  for cell in cells {
    match @at(cell) {
      :empty => {}
      :outside => found.add(:edge)
      :blocked => found.add(:blocked(cell))
      :piece(id) => found.add(:piece(id))
    }
  }

  found
}

// Returns all that a piece overlaps, in a model where moves were made without looking.
pub fn Model.collisions(self, id: PieceId) -> Set<Obstacle> {
  piece = @find(id) else panic("{id} isn't in the model")
  cells = cells_of(piece.squares, piece.pose)
  var found = Model { ..self, pieces: [] }.obstacles(cells)
  for other in @pieces {
    if other.id != id and cells_of(other.squares, other.pose).any(cell => cells.has(cell)) {
      found.add(:piece(other.id))
    }
  }

  found
}

pub fn Model.is_legal(self) -> Bool { @pieces.all(piece => @collisions(piece.id).is_empty()) }

// Slides one piece by a cell, whatever is there.
fn Model.nudge(edit self, id: PieceId, direction: Direction) {
  edit piece = @find(id) else panic("{id} isn't in the model")
  match direction {
    :up => piece.pose.y -= 1
    :down => piece.pose.y += 1
    :left => piece.pose.x -= 1
    :right => piece.pose.x += 1
  }
}

pub fn Model.runs_into(self, id: PieceId, other: PieceId, direction: Direction) -> Bool {
  var after = copy self
  after.nudge(id, direction)
  after.collisions(id).has(:piece(other))
}

// Slides a piece, and then any piece that gets run into and isn't pinned. Returns the pieces that
// slid, which may now be on a wall, on a pinned piece or over the edge.
pub fn Model.shove(edit self, id: PieceId, direction: Direction) -> Set<PieceId> {
  var moved = Set<PieceId>(), next = some(id)
  while next is some(member) {
    @nudge(member, direction)
    moved.add(member)
    next = @pieces.first_where(other => {
      not moved.has(other.id)
        and not other.is_pinned
        and @collisions(other.id).any(hit => hit is :piece(by) and moved.has(by))
    })?.id
  }

  moved
}

// Pushes the pieces that have a cell on the layer until none can be pushed, and returns how often
// each one moved.
pub fn Model.settle(edit self, direction: Direction, layer: Int?) -> Map<PieceId, Int> {
  var distances = Map<PieceId, Int>(), is_moving = true
  pushed = @pieces.filter(piece => {
    layer is none or cells_of(piece.squares, piece.pose).any(cell => cell.layer == layer)
  })

  ids = pushed.map(piece => piece.id)
  while is_moving {
    is_moving = false
    for id in ids {
      if @is_pinned(id) { continue }
      var after = copy self
      moved = after.shove(id, direction)
      if not after.is_legal() { continue }
      for each in moved { distances.increment(each) }
      self = after
      is_moving = true
    }
  }

  distances
}
