// What a user sees of marks and rewinds.
import allockit { Allocator, Needs, build, fallback, guard, heap, pool, split, stack }
import random
import ./harness { Harness }
import ./helpers { must_allocate, must_allocate_each, must_count, offsets, stack_then_pools }
import ./random_trees { pick }

fn two_guarded_stacks() -> Allocator {
  stacks = fallback(stack(:bytes(96), name: "near"), stack(:share(1), name: "far"))
  build(guard(stacks), 1024, Needs { operations: [:rewind] }, id: 1)
}

test "a rewind frees the blocks since its mark, in every stack" {
  var allocator = two_guarded_stacks()
  kept = must_allocate(edit allocator, 16)
  mark = allocator.mark()
  later = must_allocate_each(edit allocator, [16, 16, 16])
  expect later.map(block => allocator.supplier_of(block)) == ["near", "far", "far"]

  allocator.rewind(mark)
  expect allocator.holds(kept) and later.all(block => not allocator.holds(block))
  expect must_allocate(edit allocator, 16).offset == later[0].offset
}

test "a mark still works after the blocks below it were freed" {
  var allocator = two_guarded_stacks()
  early = must_allocate(edit allocator, 16)
  mark = allocator.mark()
  allocator.free(early)
  late = must_allocate(edit allocator, 16)
  allocator.rewind(mark)
  expect not allocator.holds(late)
}

test "a rewind over a damaged guard frees nothing" {
  var allocator = two_guarded_stacks()
  start = allocator.mark()
  blocks = must_allocate_each(edit allocator, [16, 16, 16, 16, 16])
  after = allocator.mark()
  allocator.free(blocks[3])
  allocator.region()[blocks[2].offset + 16] = 0

  expect allocator.rewind(start) fails :overrun(offset) and offset == blocks[2].offset + 16
  allocator.rewind(after)  // The damaged block isn't one that this would free.
  expect blocks.map(block => allocator.holds(block)) == [true, true, true, false, true]
}

test "a rewind points at the block that overran, and not at the next one's guard" {
  var allocator = build(guard(stack(:share(1))), 256, id: 1)
  mark = allocator.mark()
  blocks = must_allocate_each(edit allocator, [16, 16])
  expect offsets(blocks) == [16, 64]
  allocator.region()[16..=55].fill(1)

  expect allocator.rewind(mark) fails :overrun(32)
  expect blocks.all(block => allocator.holds(block))
  expect allocator.reset() fails :overrun(32)
}

test "a rewind reports the lowest damage since its mark, and none from before it" {
  var allocator = build(guard(stack(:share(1))), 256, id: 1)
  first = must_allocate(edit allocator, 16)
  mark = allocator.mark()
  expect first.offset == 16
  expect offsets(must_allocate_each(edit allocator, [16, 16])) == [64, 112]
  for at in [32, 80, 128] { allocator.region()[at] = 0 }

  for at in [80, 128] {
    expect allocator.rewind(mark) fails :overrun(offset) and offset == at
    allocator.region()[at] = 0xfd
  }

  allocator.rewind(mark)
  expect allocator.holds(first)
  expect allocator.check(first) fails :overrun(32)
}

test "a rewind reports the damage that's lowest in the region, and not the first in the tree" {
  stacks = split(80, stack(:bytes(128)), stack(:share(1), alignment: 32))
  var allocator = build(guard(stacks, 32), 512, id: 1)
  mark = allocator.mark()
  expect offsets(must_allocate_each(edit allocator, [10, 40])) == [416, 32]
  for at in [426, 72] { allocator.region()[at] = 0 }

  expect allocator.rewind(mark) fails :overrun(72)
  allocator.region()[72] = 0xfd
  expect allocator.rewind(mark) fails :overrun(426)
}

test "a rewind needs a tree of stacks, and a mark of its own" {
  mark = two_guarded_stacks().mark()
  var mixed = stack_then_pools(), other = build(stack(:share(1)), 64, id: 7)
  expect mixed.mark() fails :not_promised(:rewind)
  expect mixed.rewind(mark) fails :not_promised(:rewind)
  expect other.rewind(mark) fails :foreign_mark
}

test "a heap can't be rewound" {
  expect build(heap(:share(1)), 256, id: 1).mark() fails :not_promised(:rewind)
  needs = Needs { operations: [:rewind] }
  expect build(heap(:share(1)), 256, needs, id: 1) fails :missing_operation("heap #1", :rewind)
}

test "a mark that can't be taken or used fails with a text that says why" {
  expect build(pool(16, :share(1)), 256, id: 1).mark() fails fault
    and "{fault}" == "this allocator doesn't promise rewind"

  mark = build(stack(:share(1)), 256, id: 1).mark()
  var other = build(stack(:share(1)), 256, id: 2)
  expect other.rewind(mark) fails fault and "{fault}" == "the mark came from another allocator"
}

test "a mark outlasts a reset, and can be rewound to again" {
  var allocator = build(stack(:share(1)), 256, id: 1)
  _ = must_allocate(edit allocator, 16)
  mark = allocator.mark()
  _ = must_allocate(edit allocator, 16)
  allocator.reset()

  blocks = must_allocate_each(edit allocator, [16, 16])
  expect offsets(blocks) == [0, 16]
  allocator.rewind(mark)
  expect blocks.all(block => not allocator.holds(block))

  last = must_allocate(edit allocator, 16)
  allocator.rewind(mark)
  expect last.offset == 0 and not allocator.holds(last)
  used = must_count(allocator, "stack #1")
  expect (used.allocations, used.frees, used.high_water) == (5, 5, 32)
}

// The stacks lie in any order, and the writes hit older blocks and freed ones too.
test "a rewind reports the lowest damaged guard byte of the blocks that it would free" (seed: Int) {
  var rng = random.new(seed)
  stacks = ["a", "b", "c"].map(name => stack(:bytes(512), pick(edit rng, [8, 16, 32]), 6, name))
  inner = fallback(stacks[0], split(80, stacks[1], stacks[2], "by size"), "stacks")
  root = guard(inner, 32, "guarded")
  var harness = Harness.of(build(root, 1536, id: 1), root)
  for _ in 0..20 {
    for _ in 0..rng.below(12) { harness.allocate(rng.below(40)) }
    for _ in 0..rng.below(3) { harness.shrink_any(edit rng) }
    guards = harness.held.flat_map(held => held.guards())
    for _ in 0..rng.below(3) {
      if not harness.held.is_empty() { harness.free(rng.below(harness.held.size)) }
    }

    for _ in 0..rng.below(6) { harness.write(rng.choice(guards) else 0, 0) }
    harness.mark_or_rewind(edit rng)
    harness.compare()
  }

  expect harness.allocator.region() == harness.image
}
