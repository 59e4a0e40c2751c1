import ../allockit { Part, fallback, heap, pool, split, stack }
import ./outline { Outline }

fn rooms(root: Part, region_size: Size) -> List<(Int, Int)> {
  divide(Outline.of(root).leaves, region_size).map(placed => (Int(placed.start), Int(placed.end)))
}

test "fixed rooms are set aside first, and the shares divide the rest" {
  root = fallback(pool(16, :share(1)), fallback(stack(:bytes(256)), pool(16, :share(3))))
  expect rooms(root, 1280) == [(0, 256), (256, 512), (512, 1280)]
}

test "a room is rounded down to whole blocks, and later shares get what's left" {
  expect rooms(pool(48, :bytes(100)), 96) == [(0, 96)]
  expect rooms(fallback(pool(400, :share(1)), pool(8, :share(1))), 1000) == [(0, 400), (400, 1000)]
}

test "the rooms go from the highest alignment to the lowest, and otherwise as they were written" {
  rest = fallback(stack(:bytes(64), alignment: 32), pool(8, :bytes(8)))
  expect rooms(fallback(pool(24, :bytes(24)), rest), 96) == [(64, 88), (0, 64), (88, 96)]
  expect rooms(stack(:share(1), alignment: 1 << 56), 1 << 56) == [(0, 1 << 56)]
}

test "the largest shares divide the largest region without overflow" {
  most = pool(8, :share(0xffff_ffff))
  expect rooms(fallback(most, most), 1 << 56) == [(0, 1 << 55), (1 << 55, 1 << 56)]
}

test "fixed rooms have to fit in the region" {
  root = fallback(stack(:bytes(64)), pool(16, :bytes(64), name: "last"))
  expect rooms(root, 128) == [(0, 64), (64, 128)]
  expect rooms(root, 127) fails :region_too_small("last")
}

test "every leaf needs room for a block" {
  expect rooms(pool(64, :bytes(63)), 1000) fails :no_room("pool #1")
  expect rooms(pool(64, :share(1)), each(0, 63)) fails :no_room("pool #1")
  expect rooms(pool(64, :share(0)), 1000) fails :no_room("pool #1")
}

test "a leaf that's too small for every size it's sent is rejected" {
  small = pool(64, :share(1))
  expect rooms(split(64, small, pool(64, :share(1))), 1000) fails :never_used("pool #3")
  expect rooms(split(64, small, stack(:bytes(64))), 1000) fails :never_used("stack #3")
}

test "a heap's room is rounded, placed and checked as a stack's is" {
  root = fallback(heap(:bytes(70)), heap(:share(1), alignment: 32))
  expect rooms(root, 200) == [(128, 192), (0, 128)]
  expect rooms(root, 63) fails :region_too_small("heap #2")
  expect rooms(root, 95) fails :no_room("heap #3")
  expect rooms(split(64, pool(64, :share(1)), heap(:bytes(64))), 1000) fails :never_used("heap #3")
}
