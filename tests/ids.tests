// What one allocator does with another's blocks.
import allockit { build, guard, pool, stack }
import ./helpers { must_allocate, stack_then_pools }

test "a block from another allocator is refused" {
  var mine = build(pool(16, :share(1)), 64, id: 1), twin = build(pool(16, :share(1)), 64, id: 2)
  own = must_allocate(edit mine, 8)
  expect mine.free(must_allocate(edit twin, 8)) fails :not_held
  expect mine.holds(own)

  // This one has the same id, and a part that the other lacks.
  var larger = stack_then_pools(), smaller = build(pool(16, :share(1)), 64, id: 1)
  expect smaller.free(must_allocate(edit larger, 100)) fails :not_held

  // Its first block starts before the end of this one's first guard.
  var guarded = build(guard(stack(:share(1))), 64, id: 1)
  expect guarded.free(must_allocate(edit smaller, 8)) fails :not_held
}

test "an allocator doesn't free its own block when it's given another's at the same offset" {
  root = pool(32, :bytes(128))
  var first = build(root, 4096, id: 1), second = build(root, 4096, id: 2)
  firsts = must_allocate(edit first, 32)
  seconds = must_allocate(edit second, 32)
  expect firsts.offset == 0 and seconds.offset == 0

  expect second.free(firsts) fails :not_held
  expect first.holds(firsts) and second.holds(seconds)
  expect must_allocate(edit second, 32).offset == 32
}
