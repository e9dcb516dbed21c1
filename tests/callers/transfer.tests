// Tests of `store`, which test/examples.sh takes from README.md. It runs them beside a copy of
// tests/helpers.tests.

import random
import system { FakeStdout }
import local/polygrid { Piece, Shape, Stuck }
import ./helpers { any_pose, put }

with Console = FakeStdout.new()

test "an axe that a full chest refuses is pinned just if it was" {
  was_pinned = each(true, false)
  var bag = Grid<Item>(3, 1), chest = Grid<Item>(1, 1)
  axe = put(edit bag, 0, Item { name: "axe" })
  if was_pinned { bag.pin(axe) }
  _ = put(edit chest, 0, Item { name: "rope" })
  some(:put_back(back)) = store(edit bag, axe, edit chest, Pose(0, 0)) else panic("it's full")
  expect Console.out.utf8_lossy() == "piece 0 is in the way\n"
  expect bag.piece(back)?.pose == Pose(0, 0) and bag.value(back)?.name == "axe"
  expect bag.is_pinned(back) == was_pinned

  outcome = "{bag.push(back, :right)}" catch Stuck(stuck) { "{stuck}" }
  expect outcome == if was_pinned { "piece 1 can't move: it's pinned" } else { "[piece 1]" }
}

test "a pinned axe that's stored isn't pinned in the chest" {
  var bag = Grid<Item>(3, 1), chest = Grid<Item>(1, 1)
  axe = put(edit bag, 0, Item { name: "axe" })
  bag.pin(axe)
  some(:stored(stored)) = store(edit bag, axe, edit chest, Pose(0, 0)) else panic("it's empty")
  expect chest.value(stored)?.name == "axe" and not chest.is_pinned(stored)
  expect bag.count() == 0
}

// All that a caller can learn about an item, apart from its id.
data Sighting { name: Text, piece: Piece, is_pinned: Bool }

fn sighting(grid: Grid<Item>, id: PieceId) -> Sighting {
  piece = grid.piece(id) else panic("{id} isn't on the grid")
  name = grid.value(id)?.name else panic("{id} has no value")
  Sighting { name, piece, is_pinned: grid.is_pinned(id) }
}

fn contents(grid: Grid<Item>) -> List<Sighting> {
  grid.ids().map(id => sighting(grid, id)).sorted_by(seen => seen.name)
}

fn filled_grid(label: Str, edit rng: random.Rng) -> Grid<Item> {
  var grid = Grid<Item>(4, 4, layers: 2)
  for n in 0..5 {
    shape = Shape.box(1 + rng.below(2), 1, 1 + rng.below(2))
    pose = any_pose(edit rng, 3, 3, layers: 2)
    id = grid.place(shape, pose, Item { name: "{label} {n}" }) catch _ { continue }
    if rng.below(2) == 0 { grid.pin(id) }
  }

  grid
}

test "a refused transfer changes only an id, and a stored item is a new piece" (seed: u64) {
  var rng = random.new(seed)
  var bag = filled_grid("bag", edit rng), chest = filled_grid("chest", edit rng)
  for id in bag.ids() {
    (in_bag, in_chest, item) = (contents(bag), contents(chest), sighting(bag, id))
    to = any_pose(edit rng, 3, 3, layers: 2)
    fits = chest.obstacles(item.piece.shape, to).is_empty()
    match store(edit bag, id, edit chest, to) else panic("it's in the bag") {
      :put_back(back) => {
        expect not fits and sighting(bag, back) == item
        expect contents(bag) == in_bag and contents(chest) == in_chest
      }
      :stored(stored) => {
        seen = sighting(chest, stored)
        expect fits and seen.name == item.name and not seen.is_pinned
        expect seen.piece.shape == item.piece.shape and seen.piece.pose == to
        expect contents(bag) == in_bag.filter(other => other != item)
        expect contents(chest).filter(other => other != seen) == in_chest
      }
    }
  }
}
