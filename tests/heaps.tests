// What a user sees of a heap. test/largest.stet has one with a million blocks.
import allockit { Needs, Part, Promises, build, fallback, guard, heap, pool, split, stack }
import ./helpers { gaps, must_allocate, must_allocate_each, must_count, offsets }

test "a heap fills its room, and is counted like any part" {
  var allocator = build(heap(:share(1)), 256, id: 1)
  expect allocator.promises
    == Promises { alignment: 16, max_size: 256, operations: [:reuse_at_once] }
  expect offsets(must_allocate_each(edit allocator, [10, 40, 0, 100])) == [0, 16, 64, 80]
  expect allocator.allocate(65) is none and allocator.allocate(64)?.offset == 192

  used = must_count(allocator, "heap #1")
  expect used.kind.name == "heap" and used.allocations == 5 and used.refusals == 1
  expect used.live_bytes == 214 and used.high_water == 256
  expect allocator.gaps_of("heap #1") == gaps(0, 0, 0)
}

test "a request goes to the smallest gap that fits, and to the lowest of those" {
  var allocator = build(heap(:share(1)), 256, id: 1)
  blocks = must_allocate_each(edit allocator, [64, 16, 32, 16, 32, 16])
  expect offsets(blocks) == [0, 64, 80, 112, 128, 160]
  for at in [0, 2, 4] { allocator.free(blocks[at]) }
  expect allocator.gaps_of("heap #1") == gaps(208, 4, 80)

  expect allocator.allocate(81) is none
  expect offsets(must_allocate_each(edit allocator, [20, 1, 17, 16])) == [80, 128, 0, 144]
  expect allocator.usage_of("heap #1")?.high_water == 176
}

test "a freed block joins the gaps on both sides, and stays stale" {
  var allocator = build(heap(:share(1)), 256, id: 1)
  blocks = must_allocate_each(edit allocator, [64, 64, 64, 64])
  allocator.free(blocks[0])
  allocator.free(blocks[2])
  expect allocator.allocate(65) is none
  allocator.free(blocks[1])
  expect allocator.gaps_of("heap #1") == gaps(192, 1, 192)

  fresh = must_allocate(edit allocator, 64)
  expect fresh.offset == 0
  expect allocator.free(blocks[0]) fails :not_held
  expect allocator.holds(fresh)
  allocator.free(fresh)
  allocator.free(blocks[3])
  expect allocator.allocate(256)?.offset == 0
}

test "a heap at its limit falls back, until a block is freed" {
  root = fallback(heap(:bytes(128), max_blocks: 2), pool(32, :share(1)))
  var allocator = build(root, 256, id: 1)
  blocks = must_allocate_each(edit allocator, [16, 16, 16])
  expect offsets(blocks) == [128, 144, 0]
  expect blocks.map(block => allocator.supplier_of(block)) == ["heap #2", "heap #2", "pool #3"]

  allocator.free(blocks[0])
  expect allocator.allocate(32)?.offset == 160 and allocator.allocate(100) is none
  expect allocator.usage_of("heap #2") is some(used) and (used.allocations, used.refusals) == (3, 2)
  expect allocator.gaps_of("pool #3") is none
}

fn pool_and_lines(guard_width: Size) -> Part {
  lines = heap(:share(1), alignment: 64, name: "lines")
  split(24, pool(24, :bytes(240)), guard(lines, guard_width))
}

test "a guard can't take away a heap's given alignment" {
  needs = Needs { alignment: 8 }
  expect build(pool_and_lines(16), 4096, needs, id: 1) fails misfit
    and "{misfit}" == "blocks from 'lines' can only have an alignment of 16"

  var allocator = build(pool_and_lines(64), 4096, needs, id: 1)
  expect allocator.promises.operations == [:reuse_at_once] and allocator.promises.max_size == 3712
  expect offsets(must_allocate_each(edit allocator, [100, 100, 24])) == [64, 320, 3840]
}

test "only a heap's own name gives its gaps" {
  allocator = build(fallback(stack(:bytes(64)), guard(heap(:share(1)))), 256, id: 1)
  expect allocator.gaps_of("heap #4") == gaps(192, 1, 192)
  expect allocator.gaps_of(each("fallback #1", "stack #2", "guard #3", "heap", "")) is none
}

test "the gaps of two heaps that lie side by side never join" {
  var allocator =
    build(fallback(heap(:share(1), name: "a"), heap(:share(1), name: "b")), 256, id: 1)
  blocks = must_allocate_each(edit allocator, [128, 128])
  expect offsets(blocks) == [0, 128]
  for block in blocks { allocator.free(block) }
  expect allocator.gaps_of(each("a", "b")) == gaps(128, 1, 128) and allocator.allocate(129) is none
}

test "overwriting the whole region can't mislead a heap" {
  var allocator = build(heap(:share(1)), 256, id: 1)
  blocks = must_allocate_each(edit allocator, [64, 64, 64])
  allocator.free(blocks[1])
  allocator.region().fill(0xff)
  allocator.free(blocks[0])
  expect allocator.gaps_of("heap #1") == gaps(192, 2, 128) and allocator.allocate(65)?.offset == 0
}
