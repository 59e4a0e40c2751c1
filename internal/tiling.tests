import random

// The gaps from the top of the room down.
fn Tiling.listed(self) -> List<(Int, Int)> {
  var gaps = List<(Int, Int)>(), slot: Size = top
  loop {
    gap = @gaps.at(slot)
    if gap.size() > 0 { gaps.push((gap.start, gap.end)) }
    slot = @ring[slot].below
    if slot == top { return gaps }
  }
}

test "a run comes from the low end of a gap, and the rest stays a gap" {
  var tiling = Tiling.new(ByteRange { start: 100, end: 200 }, 4)
  expect tiling.take_run(1, 30) == 100 and tiling.take_run(2, 69) == 130
  expect tiling.listed() == [(199, 200)] and tiling.start_of(2) == 130
  expect tiling.take_run(3, 2) is none and tiling.take_run(3, 1) == 199
  expect tiling.listed() == []

  tiling.reset()
  expect tiling.listed() == [(100, 200)] and tiling.take_run(1, 100) == 100
}

test "a run that's given back joins the gaps on both sides" {
  var tiling = Tiling.new(ByteRange { start: 0, end: 50 }, 5)
  for slot in 1..5 { expect tiling.take_run(slot, 10) == 10 * (slot - 1) }
  tiling.give_back(1)
  tiling.give_back(3)
  expect tiling.listed() == [(40, 50), (20, 30), (0, 10)]
  tiling.give_back(2)
  expect tiling.listed() == [(40, 50), (0, 30)]
}

test "the end of a run joins the gap above it, or becomes one" {
  var tiling = Tiling.new(ByteRange { start: 0, end: 50 }, 3)
  expect tiling.take_run(1, 20) == 0 and tiling.take_run(2, 20) == 20
  tiling.shorten(1, 20)
  expect tiling.listed() == [(40, 50)]
  tiling.shorten(1, 5)
  tiling.shorten(2, 1)
  expect tiling.listed() == [(21, 50), (5, 20)] and tiling.start_of(2) == 20
}

test "the room is one gap again, whatever order its runs come back in" (seed: Int) {
  var rng = random.new(seed), tiling = Tiling.new(ByteRange { start: 8, end: 208 }, 21)
  var slots = List.filled_by(20, at => at + 1)
  for slot in slots { expect tiling.take_run(slot, 1 + rng.below(10)) is not none }
  rng.shuffle(edit slots)
  for slot in slots { tiling.give_back(slot) }
  expect tiling.listed() == [(8, 208)] and tiling.gaps.count == 1
}
