// Runs random trees and random calls through both the package and the model.
import allockit { build, fallback, guard, heap, pool, split, stack }
import random
import ./harness { Harness }
import ./random_trees { Scale, large_scale, pick, small_scale }

fn compare_with_model(scale: Scale, seed: Int) {
  var rng = random.new(seed)
  var harness = Harness.new(scale, edit rng)
  for _ in 0..180 {
    harness.step(scale, edit rng)
    harness.compare()
  }

  expect harness.allocator.region() == harness.image
}

test "every request goes where a walk of the tree would send it, and is counted there" (seed: Int) {
  compare_with_model(small_scale, seed)
}

test "a size that's searched for goes where a walk would send it too" (seed: Int) {
  compare_with_model(large_scale, seed)
}

// The random trees' heaps hold few blocks. This one has dozens, among gaps that often tie.
test "a busy heap's blocks go where the model puts them" (seed: Int) {
  var rng = random.new(seed)
  inner = heap(:share(1), max_blocks: pick(edit rng, [40, 999]), name: "heap")
  root = if rng.below(2) == 0 { inner } else { guard(inner, 4, "guarded") }
  var harness = Harness.of(build(root, 3000, id: 1), root)
  for _ in 0..2 {
    for _ in 0..12 {
      for _ in 0..rng.below(24) { harness.allocate(rng.below(80)) }
      harness.overrun(edit rng)
      for _ in 0..rng.below(6) { harness.shrink_any(edit rng) }
      for _ in 0..rng.below(harness.held.size / 2 + 1) {
        harness.free(rng.below(harness.held.size))
      }

      harness.compare()
    }

    harness.reset()
  }

  expect harness.allocator.region() == harness.image
}

// The random trees' stacks hold few blocks too. This one has holes under many of its own.
test "a deep stack of shrunk blocks gives back what the model does" (seed: Int) {
  var rng = random.new(seed)
  inner = stack(:share(1), max_blocks: pick(edit rng, [12, 999]), name: "stack")
  root = if rng.below(2) == 0 { inner } else { guard(inner, 4, "guarded") }
  var harness = Harness.of(build(root, 2000, id: 1), root)
  for _ in 0..30 {
    for _ in 0..rng.below(8) { harness.allocate(rng.below(120)) }
    for _ in 0..rng.below(4) { harness.shrink_any(edit rng) }
    for _ in 0..rng.below(min(harness.held.size, 6) + 1) {
      harness.free(
        if rng.below(2) == 0 { harness.held.size - 1 } else { rng.below(harness.held.size) }
      )
    }

    if rng.below(4) == 0 { harness.mark_or_rewind(edit rng) }
    harness.compare()
  }

  expect harness.allocator.region() == harness.image
}

// These two are bench/server.stet's loads, in smaller regions and with fewer requests.
test "a server's buffers go where the model puts them" {
  var pools =
    split(2048, pool(2048, :bytes(1 << 14), "2048"), pool(4096, :bytes(1 << 16), "4096"), "large")
  pools = guard(pools, name: "guarded")
  for size in [1024, 512, 256, 128, 64, 32, 16] {
    pools = split(size, pool(size, :bytes(size * 40), "{size}"), pools, "from {size}")
  }

  root = fallback(stack(:bytes(4096), name: "stack"), pools, "root")
  var harness = Harness.of(build(root, 1 << 18, id: 1), root), rng = random.new(1)
  for _ in 0..3000 {
    harness.allocate(if rng.below(5) < 4 { 1 + rng.below(128) } else { 129 + rng.below(3872) })
    if harness.held.size > 100 {
      harness.free(if rng.below(10) == 0 { rng.below(100) } else { 70 })
    }
  }

  expect harness.allocator.usage() == harness.model.usage()
    and harness.allocator.region() == harness.image
}

test "a server's scratch blocks go where the model puts them" {
  spill = guard(stack(:bytes(1 << 16), name: "spill"), name: "guarded")
  root = fallback(stack(:bytes(1 << 14), name: "first"), spill, "root")
  var harness = Harness.of(build(root, 1 << 17, id: 1), root), rng = random.new(2)
  for _ in 0..5 {
    (mark, last_id) = (harness.allocator.mark(), harness.next_id)
    for _ in 0..200 { harness.allocate(1 + rng.below(512)) }
    harness.allocator.rewind(mark)
    harness.forget_after(last_id)
    expect harness.allocator.usage() == harness.model.usage()
      and harness.allocator.region() == harness.image
  }
}
