// What a user sees of a shrink. test/largest.stet has a million of them.
import allockit { Part, build, guard, heap, pool, split, stack }
import ./helpers { gaps, must_allocate, must_count }

fn leaves() -> List<Part> { [stack(:share(1)), pool(128, :share(1)), heap(:share(1))] }

test "a heap gets the rest back at once, and the block keeps its bytes" {
  var allocator = build(heap(:share(1)), 256, id: 1)
  first = must_allocate(edit allocator, 100)
  expect first.offset == 0 and allocator.allocate(16)?.offset == 112
  allocator.bytes(first).fill('x')

  shrunk = allocator.shrink(first, 20)
  expect shrunk.offset == 0 and allocator.bytes(shrunk).utf8() == "x".repeat(20)
  expect allocator.gaps_of("heap #1") == gaps(208, 2, 128)
  expect allocator.allocate(80)?.offset == 32
}

test "a block shrinks again and again in a heap that's full and at its limit" {
  var allocator = build(heap(:share(1), max_blocks: 1), 256, id: 1)
  var block = must_allocate(edit allocator, 256)
  expect block.offset == 0
  for (size, left) in [(250, gaps(0, 0, 0)), (100, gaps(144, 1, 144)), (0, gaps(240, 1, 240))] {
    block = allocator.shrink(block, size)
    expect allocator.gaps_of("heap #1") == left
  }

  used = must_count(allocator, "heap #1")
  expect (used.allocations, used.refusals, used.frees) == (1, 0, 0)
  expect (used.live_blocks, used.live_bytes, used.high_water) == (1, 0, 256)
  allocator.free(block)
  expect allocator.gaps_of("heap #1") == gaps(256, 1, 256)
}

test "a stack gets the rest back once the block is its highest" {
  var allocator = build(stack(:share(1)), 256, id: 1)
  first = must_allocate(edit allocator, 100)
  expect allocator.shrink(first, 10).offset == 0
  second = must_allocate(edit allocator, 40)
  third = must_allocate(edit allocator, 16)
  expect second.offset == 16 and third.offset == 64

  _ = allocator.shrink(second, 1)
  fourth = must_allocate(edit allocator, 16)
  expect fourth.offset == 80
  for block in [third, fourth] { allocator.free(block) }
  expect allocator.allocate(16)?.offset == 32

  used = must_count(allocator, "stack #1")
  expect (used.allocations, used.frees, used.live_bytes, used.high_water) == (5, 2, 27, 112)
}

test "for a rewind, a shrunk block is as old as it was" {
  var allocator = build(stack(:share(1)), 256, id: 1)
  first = must_allocate(edit allocator, 100)
  mark = allocator.mark()
  second = must_allocate(edit allocator, 50)
  expect first.offset == 0 and second.offset == 112

  older = allocator.shrink(first, 10)
  newer = allocator.shrink(second, 5)
  allocator.rewind(mark)
  expect allocator.holds(older) and not allocator.holds(newer)
  expect allocator.allocate(16)?.offset == 16
}

test "a block stays in its pool, though a splitter would send its new size elsewhere" {
  root = split(32, pool(32, :bytes(64), "small"), pool(64, :share(1), "large"), "by size")
  var allocator = build(root, 256, id: 1)
  block = must_allocate(edit allocator, 60)
  expect block.offset == 0

  shrunk = allocator.shrink(block, 8)
  expect allocator.supplier_of(shrunk) == "large"
  expect ["large", "by size"].all(name => must_count(allocator, name).live_bytes == 8)
  expect must_count(allocator, "small").allocations == 0
  expect allocator.allocate(60)?.offset == 64
  allocator.free(shrunk)
  expect allocator.allocate(60)?.offset == 0
}

test "the rear guard is written at the new end" {
  var allocator = build(guard(heap(:share(1))), 256, id: 1)
  block = must_allocate(edit allocator, 100)
  expect block.offset == 16
  allocator.bytes(block).fill('x')

  shrunk = allocator.shrink(block, 10)
  expect allocator.region()[16..26].all(byte => byte == 'x')
  expect allocator.region()[26..42].all(byte => byte == 0xfd)
  expect allocator.allocate(10)?.offset == 64
  allocator.free(shrunk)
  expect allocator.gaps_of("heap #2") == gaps(208, 2, 160)
}

test "a larger size fails, and the same size returns the same block" {
  var allocator = build(heap(:share(1)), 256, id: 1)
  block = must_allocate(edit allocator, 20)
  expect block.offset == 0
  expect allocator.shrink(block, each(21, Size.largest())) fails :cannot_grow
  expect allocator.holds(block) and must_count(allocator, "heap #1").live_bytes == 20
  expect allocator.shrink(block, 20) == block and allocator.holds(block)
}

test "the block from before a shrink is refused, and harms nothing" {
  var allocator = build(each(leaves()), 256, id: 1)
  stale = must_allocate(edit allocator, 100)
  shrunk = allocator.shrink(stale, each(0, 99))
  other = must_allocate(edit allocator, 50)

  expect allocator.bytes(stale) fails :not_held
  expect allocator.free(stale) fails :not_held
  for size in [0, 99, 100, 101] { expect allocator.shrink(stale, size) fails :not_held }
  expect allocator.holds(shrunk) and allocator.holds(other)
}

test "a shrink never hides a damaged guard" {
  var allocator = build(guard(each(leaves())), 256, id: 1)
  block = must_allocate(edit allocator, 50)
  at = each(0, 15, 66, 81)
  allocator.region()[at] = 0
  (bytes, usage) = (copy allocator.region(), allocator.usage())

  for size in [0, 49] {
    expect allocator.shrink(block, size) fails :overrun(offset) and offset == at
  }

  expect allocator.shrink(block, 51) fails :cannot_grow
  expect allocator.shrink(block, 50) == block
  expect allocator.region() == bytes and allocator.usage() == usage
  expect allocator.free(block) fails :overrun(offset) and offset == at
}

test "an overrun is caught at the new end, and not at the old one" {
  var allocator = build(guard(guard(each(leaves()), 3), each(4, 13)), 256, id: 1)
  block = allocator.shrink(must_allocate(edit allocator, 50), 10)
  allocator.region()[block.offset + 50] = 0
  expect allocator.check(block) succeeds

  allocator.region()[block.offset + 16] = 0
  expect allocator.free(block) fails :overrun(at) and at == block.offset + 16
  expect allocator.reset() fails :overrun(at) and at == block.offset + 16
}

test "the error for the block from before a shrink says that it may have been replaced" {
  text = "the block was freed already, was replaced by a shrunk one, or came from another allocator"
  var allocator = build(heap(:share(1)), 256, id: 1)
  stale = must_allocate(edit allocator, 100)
  shrunk = allocator.shrink(stale, 10)
  expect allocator.free(stale) fails fault and fault == :not_held and "{fault}" == text
  expect allocator.check(stale) fails fault and fault == :not_held and "{fault}" == text
  expect allocator.shrink(stale, 5) fails fault and fault == :not_held and "{fault}" == text

  used = must_count(allocator, "heap #1")
  expect (used.live_blocks, used.live_bytes) == (1, 10)
  allocator.free(shrunk)
  expect allocator.free(shrunk) fails fault and fault == :not_held and "{fault}" == text
}

test "the end that a shrink gives back isn't cleared" {
  var allocator = build(heap(:share(1)), 256, id: 1)
  block = must_allocate(edit allocator, 100)
  allocator.bytes(block).fill('x')
  _ = allocator.shrink(block, 5)
  next = must_allocate(edit allocator, 8)
  expect next.offset == 16 and allocator.bytes(next).utf8() == "xxxxxxxx"
}
