// Which trees `build` accepts, and the alignment that their blocks get.
import allockit { Needs, Operation, Part, Promises, build, fallback, guard, pool, split, stack }
import random
import ./helpers { must_allocate, must_allocate_each, offsets }
import ./model { Model }
import ./random_trees { large_scale, small_scale }

test "a misaligned tree gives no allocator" {
  needs = Needs { alignment: 16 }
  expect build(pool(24, :share(1)), 240, needs, id: 1) fails :misaligned("pool #1", 8)
}

test "a stack or a pool keeps its own alignment beside a part that has a lower one" {
  aligned = each(stack(:share(1), alignment: 64), pool(192, :share(1)))

  // The region has no byte to spare for padding.
  var allocator = build(split(24, pool(24, :bytes(24)), aligned), 24 + 384, id: 1)
  for _ in 0..2 { expect must_allocate(edit allocator, 192).offset % 64 == 0 }
  expect must_allocate(edit allocator, 24).offset % 8 == 0
}

test "a guard can't take away a stack's given alignment, though the tree needs less" {
  small = pool(24, :bytes(240))
  lines = stack(:share(1), alignment: 64, name: "lines")
  needs = Needs { alignment: 8 }
  expect build(split(24, small, guard(lines)), 4096, needs, id: 1) fails :misaligned("lines", 16)

  var allocator = build(split(24, small, guard(lines, 64)), 4096, needs, id: 1)
  expect allocator.promises.alignment == 8
  expect offsets(must_allocate_each(edit allocator, [100, 100])) == [64, 320]
}

test "nested guards keep a stack's alignment if their widths add up to a multiple of it" {
  var allocator = build(guard(guard(stack(:share(1), alignment: 64), 16), 48), 4096, id: 1)
  expect allocator.promises.alignment == 64
  expect must_allocate(edit allocator, 1).offset == 64
}

test "a guard may lower a stack's default alignment, but not a 16 that was given" {
  needs = Needs { alignment: 8 }
  var allocator = build(guard(stack(:share(1)), 8), 4096, needs, id: 1)
  expect allocator.promises.alignment == 8
  expect must_allocate(edit allocator, 1).offset == 8

  given = stack(:share(1), alignment: 16)
  expect build(guard(given, 8), 4096, needs, id: 1) fails :misaligned("stack #2", 8)
}

// Returns the largest size that the model serves, or none if it has a gap or an idle leaf. It tries
// every small size, and those beside each limit.
fn largest_size_if_sound(model: Model) -> Int? {
  var sizes = List.filled_by(small_scale.max_room + 1, size => size)
  for limit in model.limits() { sizes.extend([limit, limit + 1]) }

  used = Set.of(sizes.flat_map(size => model.could_serve(size)))
  largest = try sizes.filter(size => not model.could_serve(size).is_empty()).max()
  has_gap = sizes.any(size => size < largest and model.could_serve(size).is_empty())
  if has_gap or model.leaf_names().any(name => not used.has(name)) { none } else { largest }
}

test "a tree is accepted exactly when it fits, is aligned, and has no gap or idle leaf" (
  seed: Int,
) {
  var rng = random.new(seed)
  for scale in [small_scale, large_scale] {
    (root, region_size) = (scale.tree(edit rng), scale.region_size(edit rng))
    largest = some(Int(build(root, region_size, id: 1).promises.max_size)) catch _ { none }
    expect largest == match Model.of(root, region_size) {
      some(model) if model.misaligned_parts().is_empty() => largest_size_if_sound(model)
      else => none
    }
  }
}

test "a sound tree promises all that it can, and is accepted for just the needs that it meets" (
  seed: Int,
) {
  var rng = random.new(seed)
  for _ in 0..20 {
    (root, region_size) = (small_scale.tree(edit rng), small_scale.region_size(edit rng))
    model = Model.of(root, region_size) else continue
    max_size = largest_size_if_sound(model) else continue
    if model.misaligned_parts().first() is some(first) {
      expect build(root, region_size, id: 1) fails :misaligned(name, best) and (name, best) == first
      continue
    }

    operations = Operation.all.filter(operation => model.offers(operation))
    alignment = model.alignment()

    most = Needs { alignment, max_size, operations }
    for needs in [Needs {}, most] {
      expect build(root, region_size, needs, id: 1).promises
        == Promises { alignment, max_size, operations }
    }

    stricter = Needs { alignment: 2 * alignment }
    expect build(root, region_size, stricter, id: 1) fails :misaligned(_, best)
      and best == alignment
    larger = Needs { max_size: max_size + 1 }
    expect build(root, region_size, larger, id: 1) fails :unserved_size(size)
      and size == max_size + 1
    for lacking in Operation.all.filter(operation => not model.offers(operation)) {
      needs = Needs { operations: operations + [lacking] }
      expect build(root, region_size, needs, id: 1) fails :missing_operation(_, named)
        and named == lacking
    }
  }
}

fn why_rejected(root: Part, needs: Needs = Needs {}) -> Text {
  _ = build(root, 256, needs, id: 1) catch misfit { return "{misfit}" }
  "it was accepted"
}

test "a tree whose parts don't fit is rejected with a text that names the part" {
  twin = pool(16, :share(1), name: "a")
  expect why_rejected(fallback(twin, twin)) == "two parts are named 'a'"
  expect why_rejected(stack(:share(1), alignment: 3))
    == "the alignment of 'stack #1' isn't a power of two"
  expect why_rejected(pool(0, :share(1))) == "'pool #1' has a size of 0"
  expect why_rejected(split(64, pool(64, :share(1)), pool(64, :share(1))))
    == "'pool #3' can't serve any size that would be sent to it"
  expect why_rejected(pool(16, :bytes(512))) == "the region runs out before 'pool #1' has its bytes"
  expect why_rejected(pool(512, :share(1))) == "'pool #1' has no room for even one block"
}

test "a tree that doesn't meet its needs is rejected with a text that names the need" {
  root = pool(16, :share(1))
  expect why_rejected(root, Needs { alignment: 3 })
    == "the declared alignment 3 isn't a power of two"
  expect why_rejected(root, Needs { max_size: 17 })
    == "no part could ever serve a request of size 17"
  expect why_rejected(root, Needs { operations: [:rewind] }) == "'pool #1' doesn't offer rewind"
}
