// What a user sees of guards. The files on rewinds, resets and shrinking cover those calls.
import allockit { build, guard, heap, pool, split, stack }
import ./helpers { gaps, must_allocate, must_allocate_each, offsets }

test "a write to any guard byte is caught, and the block stays allocated" {
  width = each(1, 7, 8, 13, 16, 24)
  inner = each(stack(:share(1)), pool(64, :share(1)), heap(:share(1)))
  var allocator = build(guard(inner, width), 256, id: 1)
  block = must_allocate(edit allocator, each(0, 5))
  allocator.bytes(block).fill(0)

  for distance in 0..width {
    for at in [block.offset - 1 - distance, block.offset + block.size + distance] {
      saved = replace(edit allocator.region()[at], 0)
      expect allocator.check(block) fails :overrun(offset) and offset == at
      expect allocator.free(block) fails :overrun(_)
      allocator.region()[at] = saved
    }
  }

  allocator.free(block)
}

test "guards are written afresh when a block is reused" {
  var allocator = build(guard(pool(64, :share(1))), 64, id: 1)
  for size in [32, 3, 32] {
    block = must_allocate(edit allocator, size)
    allocator.bytes(block).fill(0)
    allocator.free(block)
    expect not allocator.holds(block)
  }
}

test "a heap's block with a damaged guard keeps its space until it's mended" {
  var allocator = build(guard(heap(:share(1))), 256, id: 1)
  blocks = must_allocate_each(edit allocator, [10, 10, 10])
  expect offsets(blocks) == [16, 64, 112]
  allocator.region()[74] = 0
  expect allocator.free(blocks[1]) fails :overrun(74)
  allocator.free(blocks[0])
  allocator.free(blocks[2])
  expect allocator.gaps_of("heap #2") == gaps(208, 2, 160) and allocator.allocate(129) is none

  allocator.region()[74] = 0xfd
  allocator.free(blocks[1])
  expect allocator.allocate(224)?.offset == 16
}

test "a write that jumps over the guards, or that writes their own value, isn't caught" {
  var allocator = build(guard(heap(:share(1))), 256, id: 1)
  blocks = must_allocate_each(edit allocator, [16, 16])
  expect offsets(blocks) == [16, 64]
  allocator.region()[64] = 1
  allocator.region()[32] = 0xfd
  for block in blocks { expect allocator.check(block) succeeds }
  for block in blocks { expect allocator.free(block) succeeds }
}

test "a guard can leave a pool that serves only empty blocks" {
  root = guard(split(32, pool(32, :share(1), name: "pool"), heap(:share(3), name: "heap")))
  var allocator = build(root, 256, id: 1)
  expect allocator.promises.max_size == 160
  blocks = must_allocate_each(edit allocator, [1, 0, 0])
  expect offsets(blocks) == [80, 16, 48]
  expect blocks.map(block => allocator.supplier_of(block)) == ["heap", "pool", "pool"]
  expect allocator.allocate(0) is none
}
