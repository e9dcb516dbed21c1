// Positions and rotations. x grows to the right and y grows downward.

must only panic explicitly

// One square of a flat shape, or of one level of a tall one.
pub data Point { x: Int, y: Int }

pub fn Point.new(x: Int, y: Int) -> Point { Point { x, y } }

// One square of a shape that may have several levels.
pub data Square { x: Int, y: Int, level: Int }

pub fn Square.new(x: Int, y: Int, level: Int) -> Square { Square { x, y, level } }

internal fn Square.point(self) -> Point { Point(@x, @y) }

internal fn Point.on(self, level: Int) -> Square { Square(@x, @y, level) }

// One square of a grid, on one layer. Any numbers will do, since a grid says what's outside it.
pub data Cell { x: Int, y: Int, layer: Int = 0 }

pub fn Cell.new(x: Int, y: Int, layer: Int = 0) -> Cell { Cell { x, y, layer } }

pub table Direction | dx: i8 | dy: i8 {
  up                | 0      | -1
  down              | 0      | 1
  left              | -1     | 0
  right             | 1      | 0
}

// Returns the next cell that way, on the same layer.
internal fn Cell.step(self, direction: Direction) -> Cell {
  proved require 0 <= @x <= Size.largest() and 0 <= @y <= Size.largest()

  Cell(@x + direction.dx, @y + direction.dy, @layer)
}

// A coordinate that grows by one with each step that way.
internal spec fn Cell.along(self, direction: Direction) -> Int {
  match direction {
    :up => -@y
    :down => @y
    :left => -@x
    :right => @x
  }
}

internal spec fn Cell.is_in_line_with(self, other: Cell, direction: Direction) -> Bool {
  @layer == other.layer and if direction is :up | :down { @x == other.x } else { @y == other.y }
}

// Whether one or more steps that way lead from another cell to this one.
internal spec fn Cell.is_ahead_of(self, other: Cell, direction: Direction) -> Bool {
  @is_in_line_with(other, direction) and @along(direction) > other.along(direction)
}

// Whether just that many steps do.
internal spec fn Cell.is_past(self, other: Cell, direction: Direction, steps: Int) -> Bool {
  @is_in_line_with(other, direction) and @along(direction) == other.along(direction) + steps
}

// Each case is a quarter turn clockwise from the one before.
pub type Rotation = unturned | clockwise | half_turn | counterclockwise

// Returns the rotation that this one and then another add up to.
pub fn Rotation.plus(self, other: Rotation) -> Rotation {
  claim quarter_turns(result) == (quarter_turns(self) + quarter_turns(other)) % 4

  Rotation.all[(Int(self) + Int(other)) % 4]
}

pub spec fn quarter_turns(rotation: Rotation) -> Int {
  match rotation {
    :unturned => 0
    :clockwise => 1
    :half_turn => 2
    :counterclockwise => 3
  }
}

// Where a shape lies. x and y are the top left corner of the box around all its levels, after the
// rotation. Its first level is on the layer, and each further one on the next higher numbered
// layer.
pub data Pose { x: Int, y: Int, layer: Int = 0, rotation: Rotation = :unturned }

pub fn Pose.new(x: Int, y: Int, layer: Int = 0, rotation: Rotation = :unturned) -> Pose {
  Pose { x, y, layer, rotation }
}

// Whether the cells of any shape in this pose have coordinates that fit in an Int. They're found by
// adding a Size to the pose's own, so those need no lower bound.
internal spec fn Pose.cannot_overflow(self) -> Bool {
  @x <= Size.largest() and @y <= Size.largest() and @layer <= Size.largest()
}

internal fn Pose.slid(self, direction: Direction, distance: Size) -> Pose {
  proved require -Size.largest() <= @x <= Size.largest() and -Size.largest() <= @y <= Size.largest()

  Pose { ..self, x: @x + distance * direction.dx, y: @y + distance * direction.dy }
}
