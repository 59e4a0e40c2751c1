import ../allockit { fallback, guard, heap, pool, split, stack }

const any_size = Size.largest()

test "a tree is flattened in the order it was written, with the sizes that reach each part" {
  pools = split(32, pool(32, :share(1)), pool(256, :share(1), name: "large"))
  outline = Outline.of(fallback(stack(:bytes(64)), pools))

  expect outline.parts.map(part => (part.name, part.depth, part.first_leaf, part.end_leaf)) == [
    ("fallback #1", 0, 0, 3),
    ("stack #2", 1, 0, 1),
    ("split #3", 1, 1, 3),
    ("pool #4", 2, 1, 2),
    ("large", 2, 2, 3),
  ]

  ranges = outline.leaves.map(leaf => (leaf.sizes.low, leaf.sizes.high))
  expect ranges == [(0, any_size), (0, 32), (33, any_size)]
}

test "a part that no size can reach is rejected" {
  inner = split(64, pool(64, :share(1)), pool(128, :share(1), name: "cut off"))
  expect Outline.of(split(64, inner, stack(:share(1)))) fails :never_used("cut off")
}

test "two parts can't share a name" {
  twins = fallback(pool(8, :share(1), name: "a"), pool(8, :share(1), name: "a"))
  expect Outline.of(twins) fails :duplicate_name("a")
}

test "a part's own numbers are checked" {
  expect Outline.of(stack(:share(1), alignment: each(0, 3, 24))) fails :bad_alignment("stack #1")
  expect Outline.of(stack(:share(1), max_blocks: 0)) fails :zero_size("stack #1")
  expect Outline.of(pool(0, :share(1))) fails :zero_size("pool #1")
}

test "a heap's numbers are checked as a stack's are" {
  expect Outline.of(heap(:share(1), alignment: each(0, 3, 24))) fails :bad_alignment("heap #1")
  expect Outline.of(heap(:share(1), max_blocks: 0)) fails :zero_size("heap #1")
  expect Outline.of(guard(heap(:share(1), alignment: 16), 8)) fails :misaligned("heap #2", 8)
  expect Outline.of(guard(heap(:share(1)), 8)) succeeds
}
