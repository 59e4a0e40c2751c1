// What one allocator does with another's blocks and marks.
import allockit { build, guard, heap, pool, stack }
import random
import ./harness { Harness }
import ./helpers { must_allocate, stack_then_pools }
import ./random_trees { small_scale }

test "a block from another allocator is refused" {
  var mine = build(pool(16, :share(1)), 64, id: 1), twin = build(pool(16, :share(1)), 64, id: 2)
  own = must_allocate(edit mine, 8)
  expect mine.free(must_allocate(edit twin, 8)) fails :not_held
  expect mine.holds(own)

  // This one has the same id, and a part that the other lacks.
  var larger = stack_then_pools(), smaller = build(pool(16, :share(1)), 64, id: 1)
  expect smaller.free(must_allocate(edit larger, 100)) fails :not_held

  // Its first block starts before the end of this one's first guard.
  var guarded = build(guard(stack(:share(1))), 64, id: 1)
  expect guarded.free(must_allocate(edit smaller, 8)) fails :not_held
}

test "an allocator doesn't free its own block when it's given another's at the same offset" {
  root = pool(32, :bytes(128))
  var first = build(root, 4096, id: 1), second = build(root, 4096, id: 2)
  firsts = must_allocate(edit first, 32)
  seconds = must_allocate(edit second, 32)
  expect firsts.offset == 0 and seconds.offset == 0

  expect second.free(firsts) fails :not_held
  expect first.holds(firsts) and second.holds(seconds)
  expect must_allocate(edit second, 32).offset == 32
}

test "with the same id, a shrink through the wrong allocator gives away that one's own bytes" {
  var first = build(heap(:share(1)), 256, id: 7), second = build(heap(:share(1)), 256, id: 7)
  firsts = must_allocate(edit first, 100)
  seconds = must_allocate(edit second, 100)
  expect second.shrink(firsts, 0) succeeds
  expect first.holds(firsts) and not second.holds(seconds)
  expect must_allocate(edit second, 8).offset == 16
}

test "with the same id, another allocator's block is held only if it's the very same" (seed: Int) {
  var rng = random.new(seed)
  var harness = Harness.new(small_scale, edit rng), other = Harness.new(small_scale, edit rng)
  for _ in 0..12 {
    size = rng.below(9)
    harness.allocate(size)
    other.allocate(size + rng.below(2))
  }

  for foreign in other.held {
    expect harness.allocator.holds(foreign.block)
      == harness.held.any(held => held.block == foreign.block)
  }
}

// Twins that get the same calls hand out blocks and marks that differ in nothing but the id.
test "with another id, every block and mark is refused, and nothing changes" (seed: Int, id: u32) {
  var rng = random.new(seed), twins_rng = random.new(seed)
  var harness = Harness.new(small_scale, edit rng, id)
  var twin = Harness.new(small_scale, edit twins_rng, id ^ (u32(1) << each(0, 31)))
  for _ in 0..48 {
    harness.step(small_scale, edit rng)
    twin.step(small_scale, edit twins_rng)
    for block in twin.held.map(held => held.block) + twin.stale.map(stale => stale.block) {
      harness.expect_refused(block, 0, "came from another allocator")
    }

    for (mark, _) in twin.marks { expect harness.allocator.rewind(mark) fails :foreign_mark }
    harness.compare()
    twin.compare()
  }

  expect harness.allocator.region() == harness.image and twin.allocator.region() == twin.image
}

test "a rewind to another allocator's mark frees nothing" {
  var first = build(stack(:share(1)), 4096, id: 1), second = build(stack(:share(1)), 4096, id: 2)
  mark = first.mark()
  block = must_allocate(edit second, 10)
  expect second.rewind(mark) fails :foreign_mark
  expect second.holds(block)
}
