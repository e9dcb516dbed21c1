// A grid of values that can't be copied, and that say when they're dropped.

import polygrid { Cell, Direction, Grid, Pose, Refused, Shape, Stuck }
import random
import ./helpers { crate, put }

const bar: Shape = Shape.parse("##")

port Bin {
  discard(name: Str)
}

unique type Parcel { name: Text, is_open: Bool = false } cleanup Bin.discard(name)

type FakeBin { names: List<Text> = [] }

FakeBin is Bin {
  fn discard(edit self, name: Str) { @names.push(name) }
}

with Bin = FakeBin {}

test "a value that can't be copied stays with its piece through every kind of change" {
  var grid = Grid<Parcel>(5, 4)
  a = put(edit grid, 0, Parcel { name: "a" }, bar)
  b = put(edit grid, 2, Parcel { name: "b" }, bar)
  grid.block(Cell(0, 3))
  grid.unblock(Cell(0, 3))
  expect grid.push(a, :right) == [a, b]
  expect grid.push(a, :right) fails Stuck { piece: b, obstacle: :edge }
  grid.move_all(Map.of_pairs([(a, Pose(3, 0)), (b, Pose(1, 0))]))
  grid.rotate(a)
  grid.move(b, Pose(0, 1))
  expect grid.settle(:down).size == 2
  expect grid.at(Cell(3, 3)) == :piece(a) and grid.at(Cell(0, 3)) == :piece(b)
  expect grid.value(a)?.name == "a" and grid.value(b)?.name == "b"
  expect Bin.names.is_empty()
}

test "it can be changed in place, and removing its piece hands it back" {
  var grid = Grid<Parcel>(4, 1)
  a = put(edit grid, 0, Parcel { name: "a" }, bar)
  b = put(edit grid, 2, Parcel { name: "b" }, bar)
  if edit grid.value(a) is some(parcel) { parcel.is_open = true }
  removed = grid.remove(a) else panic("it was just placed")
  expect Bin.names.is_empty() and grid.value(b)?.is_open == false
  again = grid.place(crate, Pose(0, 0), removed)
  expect grid.value(again)?.is_open == true and grid.value(a) is none
  expect Bin.names.is_empty()
}

test "dropping a refusal drops its own value, and no other" {
  var grid = Grid<Parcel>(3, 1)
  a = put(edit grid, 0, Parcel { name: "a" }, bar)
  expect grid.obstacles(bar, Pose(1, 0)) == [:piece(a)]
  expect put(edit grid, 1, Parcel { name: "b" }, bar) fails Refused { obstacle: :piece(a), .. }
  expect Bin.names == ["b"] and grid.value(a)?.name == "a"
}

fn fill_and_drop_a_grid() {
  var grid = Grid<Parcel>(4, 1)
  _ = put(edit grid, 0, Parcel { name: "a" }, bar)
  _ = put(edit grid, 2, Parcel { name: "b" }, bar)
}

test "dropping a grid drops each of its values once" {
  fill_and_drop_a_grid()
  expect Bin.names.sorted() == ["a", "b"]
}

test "restoring drops the values that it replaces, and no others" {
  var grid = Grid<Parcel>(2, 1), saved = Grid<Parcel>(2, 1)
  _ = put(edit grid, 0, Parcel { name: "a" }, bar)
  b = put(edit saved, 0, Parcel { name: "b" }, bar)
  grid.restore(saved)
  expect Bin.names == ["a"] and grid.value(b)?.name == "b"
}

test "a parcel that's refused by a chest isn't destroyed" {
  var bag = Grid<Parcel>(3, 1), chest = Grid<Parcel>(3, 1)
  id = put(edit bag, 0, Parcel { name: "parcel" }, bar)
  vase = chest.place(crate, Pose(1, 0), Parcel { name: "vase" })
  parcel = bag.remove(id) else panic("it was just placed")
  _ = chest.place(bar, Pose(0, 0), parcel) catch Refused(refused) {
    expect refused.obstacle == :piece(vase) and "{refused}" == "piece 0 is in the way"
    back = bag.place(bar, Pose(0, 0), refused.value)
    expect bag.value(back)?.name == "parcel" and chest.ids() == [vase]
    expect Bin.names.is_empty()
    return
  }

  panic("the vase is in the way")
}

// Every call that changes a grid is tried, apart from `restore`, which replaces the values.
test "no call loses a parcel, whether it succeeds or is refused" (seed: u64) {
  var rng = random.new(seed), grids = List.filled_by(2, _ => Grid<Parcel>(4, 3))
  names = List.filled_by(8, n => "parcel {n}")
  var in_hand = names.map(name => Parcel { name })
  for _ in 0..40 {
    change_at_random(edit grids[rng.below(2)], edit in_hand, edit rng) catch _ {}
    expect Bin.names.is_empty()
    expect (in_hand.map(parcel => parcel.name) + grids.flat_map(names_on)).sorted() == names
  }
}

fn names_on(grid: Grid<Parcel>) -> List<Text> {
  grid.ids().map(id => grid.value(id)?.name else panic("{id} has no value"))
}

fn change_at_random(edit grid: Grid<Parcel>, edit in_hand: List<Parcel>, edit rng: random.Rng) {
  (x, y) = (rng.below(5), rng.below(3))
  if rng.below(2) == 0 {
    parcel = in_hand.pop() else return
    _ = grid.place(bar, Pose(x, y), parcel) catch Refused(refused) {
      return in_hand.push(refused.value)
    }

    return
  }

  id = rng.choice(grid.ids()) else return
  match rng.below(10) {
    0 => in_hand.push(grid.remove(id) else panic("ids() lists it"))
    1 => grid.block(Cell(x, y))
    2 => grid.unblock(Cell(x, y))
    3 => grid.move(id, Pose(x, y))
    4 => grid.rotate(id)
    5 => grid.move_all(Map.of_pairs([(id, Pose(x, y))]))
    6 => _ = grid.push(id, Direction.all[rng.below(4)])
    7 => grid.pin(id)
    8 => grid.unpin(id)
    else => _ = grid.settle(Direction.all[rng.below(4)])
  }
}
