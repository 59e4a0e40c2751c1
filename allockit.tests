import ./tests/helpers { must_allocate, must_allocate_each, offsets, stack_then_pools }

// Allocates a block, and says where it came from.
fn next_supplier(edit allocator: Allocator, size: Size) -> Text {
  block = allocator.allocate(size) else return "nobody"
  allocator.supplier_of(block)
}

test "the pools are used only once the stack refuses" {
  var allocator = stack_then_pools()
  suppliers = [40, 32, 16, 33, 33, 0, 0].map(size => next_supplier(edit allocator, size))
  expect suppliers == ["stack", "small", "stack", "large", "nobody", "small", "nobody"]
}

test "a freed block returns to its own part, though an earlier one could take its size" {
  var allocator = stack_then_pools()
  _ = must_allocate(edit allocator, 64)
  spilled = must_allocate(edit allocator, 100)
  allocator.free(spilled)
  expect next_supplier(edit allocator, 16) == "small"
  expect must_allocate(edit allocator, 128).offset == spilled.offset
}

test "the first choice is used again as soon as it has room" {
  var allocator = stack_then_pools()
  filler = must_allocate(edit allocator, 64)
  expect next_supplier(edit allocator, 8) == "small"
  allocator.free(filler)
  expect next_supplier(edit allocator, 8) == "stack"
}

test "a size above the promised one is refused" {
  var allocator = stack_then_pools()
  expect allocator.promises.max_size == 128
  expect allocator.allocate(each(129, 5000, Size.largest())) is none
}

test "a block keeps what's written to it" {
  var allocator = stack_then_pools()
  first = must_allocate(edit allocator, 5)
  second = must_allocate(edit allocator, 5)
  allocator.bytes(first).copy_from("hello")
  allocator.bytes(second).fill('x')
  expect allocator.bytes(first).utf8() == "hello"
}

test "a freed block can't be used or freed, even after its bytes are reused" {
  var allocator = stack_then_pools()
  size = each(16, 100)
  stale = must_allocate(edit allocator, size)
  allocator.free(stale)
  expect allocator.free(stale) fails :not_held

  fresh = must_allocate(edit allocator, size)
  expect fresh.offset == stale.offset
  expect allocator.free(stale) fails :not_held
  expect allocator.bytes(stale) fails :not_held
  expect allocator.supplier_of(stale) fails :not_held
  expect allocator.holds(fresh)
}

test "a block from another allocator is refused" {
  var mine = build(pool(16, :share(1)), 64, id: 1), twin = build(pool(16, :share(1)), 64, id: 2)
  own = must_allocate(edit mine, 8)
  expect mine.free(must_allocate(edit twin, 8)) fails :not_held
  expect mine.holds(own)

  // This one has the same id, and a part that the other lacks.
  var larger = stack_then_pools(), smaller = build(pool(16, :share(1)), 64, id: 1)
  expect smaller.free(must_allocate(edit larger, 100)) fails :not_held

  // Its first block starts before the end of this one's first guard.
  var guarded = build(guard(stack(:share(1))), 64, id: 1)
  expect guarded.free(must_allocate(edit smaller, 8)) fails :not_held
}

test "an allocator doesn't free its own block when it's given another's at the same offset" {
  root = pool(32, :bytes(128))
  var first = build(root, 4096, id: 1), second = build(root, 4096, id: 2)
  firsts = must_allocate(edit first, 32)
  seconds = must_allocate(edit second, 32)
  expect firsts.offset == 0 and seconds.offset == 0

  expect second.free(firsts) fails :not_held
  expect first.holds(firsts) and second.holds(seconds)
  expect must_allocate(edit second, 32).offset == 32
}

test "a misaligned tree gives no allocator" {
  needs = Needs { alignment: 16 }
  expect build(pool(24, :share(1)), 240, needs, id: 1) fails :misaligned("pool #1", 8)
}

test "a stack or a pool keeps its own alignment beside a part that has a lower one" {
  aligned = each(stack(:share(1), alignment: 64), pool(192, :share(1)))

  // The region has no byte to spare for padding.
  var allocator = build(split(24, pool(24, :bytes(24)), aligned), 24 + 384, id: 1)
  for _ in 0..2 { expect must_allocate(edit allocator, 192).offset % 64 == 0 }
  expect must_allocate(edit allocator, 24).offset % 8 == 0
}

test "a guard can't take away a stack's given alignment, though the tree needs less" {
  small = pool(24, :bytes(240))
  lines = stack(:share(1), alignment: 64, name: "lines")
  needs = Needs { alignment: 8 }
  expect build(split(24, small, guard(lines)), 4096, needs, id: 1) fails :misaligned("lines", 16)

  var allocator = build(split(24, small, guard(lines, 64)), 4096, needs, id: 1)
  expect allocator.promises.alignment == 8
  expect offsets(must_allocate_each(edit allocator, [100, 100])) == [64, 320]
}

test "nested guards keep a stack's alignment if their widths add up to a multiple of it" {
  var allocator = build(guard(guard(stack(:share(1), alignment: 64), 16), 48), 4096, id: 1)
  expect allocator.promises.alignment == 64
  expect must_allocate(edit allocator, 1).offset == 64
}

test "a guard may lower a stack's default alignment, but not a 16 that was given" {
  needs = Needs { alignment: 8 }
  var allocator = build(guard(stack(:share(1)), 8), 4096, needs, id: 1)
  expect allocator.promises.alignment == 8
  expect must_allocate(edit allocator, 1).offset == 8

  given = stack(:share(1), alignment: 16)
  expect build(guard(given, 8), 4096, needs, id: 1) fails :misaligned("stack #2", 8)
}

test "a write to any guard byte is caught, and the block stays allocated" {
  width = each(1, 7, 8, 13, 16, 24)
  inner = each(stack(:share(1)), pool(64, :share(1)), heap(:share(1)))
  var allocator = build(guard(inner, width), 256, id: 1)
  block = must_allocate(edit allocator, each(0, 5))
  allocator.bytes(block).fill(0)

  for distance in 0..width {
    for at in [block.offset - 1 - distance, block.offset + block.size + distance] {
      saved = replace(edit allocator.region()[at], 0)
      expect allocator.check(block) fails :overrun(offset) and offset == at
      expect allocator.free(block) fails :overrun(_)
      allocator.region()[at] = saved
    }
  }

  allocator.free(block)
}

test "guards are written afresh when a block is reused" {
  var allocator = build(guard(pool(64, :share(1))), 64, id: 1)
  for size in [32, 3, 32] {
    block = must_allocate(edit allocator, size)
    allocator.bytes(block).fill(0)
    allocator.free(block)
    expect not allocator.holds(block)
  }
}

test "overwriting the whole region can't mislead the allocator" {
  var allocator = stack_then_pools()
  blocks = must_allocate_each(edit allocator, [64, 32, 32, 128])
  allocator.free(blocks[1])
  allocator.region().fill(0xff)
  expect allocator.free(blocks[1]) fails :not_held
  expect must_allocate(edit allocator, 32).offset == blocks[1].offset
  expect allocator.allocate(1) is none
}

fn two_guarded_stacks() -> Allocator {
  stacks = fallback(stack(:bytes(96), name: "near"), stack(:share(1), name: "far"))
  build(guard(stacks), 1024, Needs { operations: [:rewind] }, id: 1)
}

test "a rewind frees the blocks since its mark, in every stack" {
  var allocator = two_guarded_stacks()
  kept = must_allocate(edit allocator, 16)
  mark = allocator.mark()
  later = must_allocate_each(edit allocator, [16, 16, 16])
  expect later.map(block => allocator.supplier_of(block)) == ["near", "far", "far"]

  allocator.rewind(mark)
  expect allocator.holds(kept) and later.all(block => not allocator.holds(block))
  expect must_allocate(edit allocator, 16).offset == later[0].offset
}

test "a mark still works after the blocks below it were freed" {
  var allocator = two_guarded_stacks()
  early = must_allocate(edit allocator, 16)
  mark = allocator.mark()
  allocator.free(early)
  late = must_allocate(edit allocator, 16)
  allocator.rewind(mark)
  expect not allocator.holds(late)
}

test "a rewind over a damaged guard frees nothing" {
  var allocator = two_guarded_stacks()
  start = allocator.mark()
  blocks = must_allocate_each(edit allocator, [16, 16, 16, 16, 16])
  after = allocator.mark()
  allocator.free(blocks[3])
  allocator.region()[blocks[2].offset + 16] = 0

  expect allocator.rewind(start) fails :overrun(offset) and offset == blocks[2].offset + 16
  allocator.rewind(after)  // The damaged block isn't one that this would free.
  expect blocks.map(block => allocator.holds(block)) == [true, true, true, false, true]
}

test "a rewind points at the block that overran, and not at the next one's guard" {
  var allocator = build(guard(stack(:share(1))), 256, id: 1)
  mark = allocator.mark()
  blocks = must_allocate_each(edit allocator, [16, 16])
  expect offsets(blocks) == [16, 64]
  allocator.region()[16..=55].fill(1)

  expect allocator.rewind(mark) fails :overrun(32)
  expect blocks.all(block => allocator.holds(block))
  expect allocator.reset() fails :overrun(32)
}

test "a rewind reports the lowest damage since its mark, and none from before it" {
  var allocator = build(guard(stack(:share(1))), 256, id: 1)
  first = must_allocate(edit allocator, 16)
  mark = allocator.mark()
  expect first.offset == 16
  expect offsets(must_allocate_each(edit allocator, [16, 16])) == [64, 112]
  for at in [32, 80, 128] { allocator.region()[at] = 0 }

  for at in [80, 128] {
    expect allocator.rewind(mark) fails :overrun(offset) and offset == at
    allocator.region()[at] = 0xfd
  }

  allocator.rewind(mark)
  expect allocator.holds(first)
  expect allocator.check(first) fails :overrun(32)
}

test "a rewind reports the damage that's lowest in the region, and not the first in the tree" {
  stacks = split(80, stack(:bytes(128)), stack(:share(1), alignment: 32))
  var allocator = build(guard(stacks, 32), 512, id: 1)
  mark = allocator.mark()
  expect offsets(must_allocate_each(edit allocator, [10, 40])) == [416, 32]
  for at in [426, 72] { allocator.region()[at] = 0 }

  expect allocator.rewind(mark) fails :overrun(72)
  allocator.region()[72] = 0xfd
  expect allocator.rewind(mark) fails :overrun(426)
}

test "a rewind needs a tree of stacks, and a mark of its own" {
  mark = two_guarded_stacks().mark()
  var mixed = stack_then_pools(), other = build(stack(:share(1)), 64, id: 7)
  expect mixed.mark() fails :not_promised(:rewind)
  expect mixed.rewind(mark) fails :not_promised(:rewind)
  expect other.rewind(mark) fails :foreign_mark
}

test "a rewind to another allocator's mark frees nothing" {
  var first = build(stack(:share(1)), 4096, id: 1), second = build(stack(:share(1)), 4096, id: 2)
  mark = first.mark()
  block = must_allocate(edit second, 10)
  expect second.rewind(mark) fails :foreign_mark
  expect second.holds(block)
}

test "a reset frees everything, and old blocks stay dead when their bytes are reused" {
  var allocator = stack_then_pools()
  sizes: List<Size> = [64, 32, 32, 128]
  before = must_allocate_each(edit allocator, sizes)
  allocator.free(before[1])
  allocator.reset()
  expect before.all(block => not allocator.holds(block))

  after = must_allocate_each(edit allocator, sizes)
  expect offsets(after) == offsets(before)
  expect before.all(block => not allocator.holds(block))
}

test "a reset recovers a block whose guard is damaged" {
  var allocator = build(guard(pool(64, :share(1))), 64, id: 1)
  block = must_allocate(edit allocator, 8)
  allocator.region()[block.offset + 8] = 0
  expect allocator.free(block) fails :overrun(_)
  expect allocator.reset() fails :overrun(24)
  allocator.free(must_allocate(edit allocator, 8))
}

test "a reset reports the lowest damaged guard byte, and still frees every block" {
  var allocator = build(guard(stack(:share(1), name: "scratch")), 4096, id: 1)
  blocks = must_allocate_each(edit allocator, [10, 10])
  expect offsets(blocks) == [16, 64]
  for at in [74, 26] { allocator.region()[at] = 0 }
  before = copy allocator.region()

  expect allocator.reset() fails :overrun(26)
  expect blocks.all(block => not allocator.holds(block)) and allocator.region() == before
  expect allocator.usage_of("scratch") is some(used) and used.allocations == 2 and used.frees == 2
  expect allocator.reset() succeeds
  expect must_allocate(edit allocator, 10).offset == 16
}

test "a reset ignores the old guards of a block that was freed" {
  var allocator =
    build(guard(each(stack(:share(1)), pool(48, :share(1)), heap(:share(1)))), 4096, id: 1)
  blocks = must_allocate_each(edit allocator, [10, 10])
  expect offsets(blocks) == [16, 64]
  allocator.free(blocks[0])
  allocator.region()[26] = 0
  expect allocator.reset() succeeds
}

test "a reset reports the damage that's lowest in the region, and not the first in the tree" {
  root = split(24, guard(pool(40, :bytes(80)), 8), guard(stack(:bytes(256))))
  var allocator = build(root, 4096, Needs { alignment: 8 }, id: 1)
  expect offsets(must_allocate_each(edit allocator, [24, 30])) == [264, 16]

  is_stack_damaged = each(false, true)
  allocator.region()[288] = 0
  if is_stack_damaged { allocator.region()[46] = 0 }
  expect allocator.reset() fails :overrun(at) and at == if is_stack_damaged { 46 } else { 288 }
}

test "a reset reports a heap's lowest damage, whatever order its blocks were recorded in" {
  var allocator = build(guard(heap(:share(1))), 256, id: 1)
  first = must_allocate(edit allocator, 10)
  _ = must_allocate(edit allocator, 10)
  allocator.free(first)
  expect offsets(must_allocate_each(edit allocator, [40, 10])) == [112, 16]
  for at in [152, 74, 26] { allocator.region()[at] = 0 }
  expect allocator.reset() fails :overrun(26)
}

test "every part has its counts" {
  var allocator = stack_then_pools()
  allocator.free(must_allocate(edit allocator, 60))
  for size in [40, 20, 100, 100, 500] { _ = allocator.allocate(size) }

  expect allocator.usage_of("large")?.refusals == 2 and allocator.usage_of("nothing") is none
  expect allocator.report().lines() == [
    "part         allocations  refusals  frees  live  live bytes  high water  capacity",
    "fallback #1            4         2      1     3         160         224       256",
    "  stack                2         4      1     1          40          64        64",
    "  split #3             2         2      0     2         120         160       192",
    "    small              1         0      0     1          20          32        64",
    "    large              1         2      0     1         100         128       128",
  ]
}
