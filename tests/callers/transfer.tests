// Tests of `store`, which test/callers.sh takes from README.md.

import local/polygrid { Shape, Stuck }
import system { FakeStdout }

with Console = FakeStdout.new()

fn put(edit grid: Grid<Item>, name: Str) -> PieceId {
  grid.place(Shape.parse("#"), Pose(0, 0), Item { name })
}

test "an axe that a full chest refuses is pinned just if it was" {
  was_pinned = each(true, false)
  var bag = Grid<Item>(3, 1), chest = Grid<Item>(1, 1)
  axe = put(edit bag, "axe")
  if was_pinned { bag.pin(axe) }
  _ = put(edit chest, "rope")
  some(:put_back(back)) = store(edit bag, axe, edit chest, Pose(0, 0)) else panic("it's full")
  expect Console.out.utf8_lossy() == "piece 0 is in the way\n"
  expect bag.piece(back)?.pose == Pose(0, 0) and bag.value(back)?.name == "axe"
  expect bag.is_pinned(back) == was_pinned

  outcome = "{bag.push(back, :right)}" catch Stuck(stuck) { "{stuck}" }
  expect outcome == if was_pinned { "piece 1 can't move: it's pinned" } else { "[piece 1]" }
}

test "a pinned axe that's stored isn't pinned in the chest" {
  var bag = Grid<Item>(3, 1), chest = Grid<Item>(1, 1)
  axe = put(edit bag, "axe")
  bag.pin(axe)
  some(:stored(stored)) = store(edit bag, axe, edit chest, Pose(0, 0)) else panic("it's empty")
  expect chest.value(stored)?.name == "axe" and not chest.is_pinned(stored)
  expect bag.count() == 0
}
