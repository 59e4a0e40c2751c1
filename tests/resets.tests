// What a user sees of a reset. test/largest.stet has a million of them.
import allockit { Needs, build, fallback, guard, heap, pool, split, stack }
import random
import ./harness { Harness }
import ./helpers { gaps, must_allocate, must_allocate_each, must_count, offsets, stack_then_pools }
import ./random_trees { small_scale }

test "a reset frees everything, and old blocks stay dead when their bytes are reused" {
  var allocator = stack_then_pools()
  sizes: List<Size> = [64, 32, 32, 128]
  before = must_allocate_each(edit allocator, sizes)
  allocator.free(before[1])
  allocator.reset()
  expect before.all(block => not allocator.holds(block))

  after = must_allocate_each(edit allocator, sizes)
  expect offsets(after) == offsets(before)
  expect before.all(block => not allocator.holds(block))
}

test "a reset recovers a block whose guard is damaged" {
  var allocator = build(guard(pool(64, :share(1))), 64, id: 1)
  block = must_allocate(edit allocator, 8)
  allocator.region()[block.offset + 8] = 0
  expect allocator.free(block) fails :overrun(_)
  expect allocator.reset() fails :overrun(24)
  allocator.free(must_allocate(edit allocator, 8))
}

test "a reset reports the lowest damaged guard byte, and still frees every block" {
  var allocator = build(guard(stack(:share(1), name: "scratch")), 4096, id: 1)
  blocks = must_allocate_each(edit allocator, [10, 10])
  expect offsets(blocks) == [16, 64]
  for at in [74, 26] { allocator.region()[at] = 0 }
  before = copy allocator.region()

  expect allocator.reset() fails :overrun(26)
  expect blocks.all(block => not allocator.holds(block)) and allocator.region() == before
  expect allocator.usage_of("scratch") is some(used) and used.allocations == 2 and used.frees == 2
  expect allocator.reset() succeeds
  expect must_allocate(edit allocator, 10).offset == 16
}

test "a reset ignores the old guards of a block that was freed" {
  var allocator =
    build(guard(each(stack(:share(1)), pool(48, :share(1)), heap(:share(1)))), 4096, id: 1)
  blocks = must_allocate_each(edit allocator, [10, 10])
  expect offsets(blocks) == [16, 64]
  allocator.free(blocks[0])
  allocator.region()[26] = 0
  expect allocator.reset() succeeds
}

test "a reset reports the damage that's lowest in the region, and not the first in the tree" {
  root = split(24, guard(pool(40, :bytes(80)), 8), guard(stack(:bytes(256))))
  var allocator = build(root, 4096, Needs { alignment: 8 }, id: 1)
  expect offsets(must_allocate_each(edit allocator, [24, 30])) == [264, 16]

  is_stack_damaged = each(false, true)
  allocator.region()[288] = 0
  if is_stack_damaged { allocator.region()[46] = 0 }
  expect allocator.reset() fails :overrun(at) and at == if is_stack_damaged { 46 } else { 288 }
}

// In the second case the lowest block is in the heap's last slot, and the highest is in its first.
test "a reset reports a heap's lowest damage, whatever its blocks' order, and leaves one gap" {
  (sizes, places, damage, high_water): (List<Size>, List<Int>, List<Int>, Int) =
    each(([10], [16], [74, 26], 96), ([40, 10], [112, 16], [152, 74, 26], 176))

  var allocator = build(guard(heap(:share(1))), 256, id: 1)
  blocks = must_allocate_each(edit allocator, [10, 10])
  expect offsets(blocks) == [16, 64]
  allocator.free(blocks[0])
  expect offsets(must_allocate_each(edit allocator, sizes)) == places
  for at in damage { allocator.region()[at] = 0 }

  expect allocator.reset() fails :overrun(26)
  expect allocator.gaps_of("heap #2") == gaps(256, 1, 256)
  used = must_count(allocator, "heap #2")
  expect used.allocations == 2 + sizes.size and used.frees == used.allocations
  expect used.high_water == high_water
}

test "a reset reports the lowest damage in a stack, a pool and a heap, and empties them all" {
  rest = fallback(pool(64, :bytes(128)), heap(:share(1), name: "heap"))
  var allocator = build(guard(fallback(stack(:bytes(96)), rest)), 512, id: 1)
  blocks = must_allocate_each(edit allocator, [16, 16, 16, 16, 16, 16])
  expect offsets(blocks) == [144, 192, 16, 80, 240, 288]
  damage: List<Int> = each([96, 208, 256], [208, 256], [256])
  for at in damage { allocator.region()[at] = 0 }

  expect allocator.reset() fails :overrun(offset) and offset == damage[0]
  expect allocator.reset() succeeds
  expect allocator.gaps_of("heap") == gaps(288, 1, 288)
  expect must_allocate(edit allocator, 16).offset == 144
}

// The writes hit the guards of several blocks, some of which have been freed.
test "a reset reports the lowest guard byte of a held block that stray writes changed" (seed: Int) {
  var rng = random.new(seed)
  var harness = Harness.new(small_scale, edit rng)
  while not harness.allocator.usage().any(used => used.kind == :guard) {
    harness = Harness.new(small_scale, edit rng)
  }

  for _ in 0..20 {
    for _ in 0..rng.below(12) {
      harness.allocate(rng.below(harness.allocator.promises.max_size + 1) / 2)
    }

    guards = harness.held.flat_map(held => held.guards())
    for _ in 0..rng.below(3) {
      if not harness.held.is_empty() { harness.free(rng.below(harness.held.size)) }
    }

    for _ in 0..rng.below(4) {
      harness.write(rng.choice(guards) else rng.below(harness.image.size), 0)
    }

    harness.reset()
    harness.compare()
    expect harness.allocator.region() == harness.image
  }
}
