// Which trees `build` accepts, and the alignment that their blocks get.
import allockit { Needs, build, guard, pool, split, stack }
import ./helpers { must_allocate, must_allocate_each, offsets }

test "a misaligned tree gives no allocator" {
  needs = Needs { alignment: 16 }
  expect build(pool(24, :share(1)), 240, needs, id: 1) fails :misaligned("pool #1", 8)
}

test "a stack or a pool keeps its own alignment beside a part that has a lower one" {
  aligned = each(stack(:share(1), alignment: 64), pool(192, :share(1)))

  // The region has no byte to spare for padding.
  var allocator = build(split(24, pool(24, :bytes(24)), aligned), 24 + 384, id: 1)
  for _ in 0..2 { expect must_allocate(edit allocator, 192).offset % 64 == 0 }
  expect must_allocate(edit allocator, 24).offset % 8 == 0
}

test "a guard can't take away a stack's given alignment, though the tree needs less" {
  small = pool(24, :bytes(240))
  lines = stack(:share(1), alignment: 64, name: "lines")
  needs = Needs { alignment: 8 }
  expect build(split(24, small, guard(lines)), 4096, needs, id: 1) fails :misaligned("lines", 16)

  var allocator = build(split(24, small, guard(lines, 64)), 4096, needs, id: 1)
  expect allocator.promises.alignment == 8
  expect offsets(must_allocate_each(edit allocator, [100, 100])) == [64, 320]
}

test "nested guards keep a stack's alignment if their widths add up to a multiple of it" {
  var allocator = build(guard(guard(stack(:share(1), alignment: 64), 16), 48), 4096, id: 1)
  expect allocator.promises.alignment == 64
  expect must_allocate(edit allocator, 1).offset == 64
}

test "a guard may lower a stack's default alignment, but not a 16 that was given" {
  needs = Needs { alignment: 8 }
  var allocator = build(guard(stack(:share(1)), 8), 4096, needs, id: 1)
  expect allocator.promises.alignment == 8
  expect must_allocate(edit allocator, 1).offset == 8

  given = stack(:share(1), alignment: 16)
  expect build(guard(given, 8), 4096, needs, id: 1) fails :misaligned("stack #2", 8)
}
