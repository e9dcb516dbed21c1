// A library with one call.

pub module

must only panic explicitly

import local/polygrid { Grid, Pose, Shape }

// Returns how far a crate falls down a shaft.
export fn fall() -> Int uses Random {
  {
    var shaft = Grid<Int>(1, 3)
    crate = shaft.place(Shape.parse("#"), Pose(0, 0), 7)
    shaft.settle(:down).get(crate) else 0
  } catch e {
    panic("a crate fits in an empty shaft: {e}")
  }
}

expect fall() == 2
