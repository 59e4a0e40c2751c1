import random

// The gaps of a subtree from left to right. It checks each node's height and balance on the way.
fn GapIndex.listed(self, at: Size) -> List<ByteRange> {
  node = @nodes.get(at) else return []
  (left, right) = (height_of(@nodes, node.left), height_of(@nodes, node.right))
  expect node.height == 1 + max(left, right) and (Int(left) - right).abs() <= 1
  @listed(node.left) + [node.gap] + @listed(node.right)
}

test "the best fit is the smallest gap that fits, and the lowest of those" {
  var index = GapIndex.new(4)
  expect index.best_fit(1) is none and index.largest_size() == 0
  for slot, (start, size) in [(0, 64), (128, 32), (80, 32), (176, 80)] {
    index.set(slot, ByteRange { start, end: start + size })
  }

  expect [1, 32, 33, 80, 81].map(size => index.best_fit(size)) == [2, 2, 0, 3, none]
  expect index.count == 4 and index.largest_size() == 80

  index.set(2, ByteRange { start: 112, end: 112 })
  expect index.best_fit(1) == 1 and index.count == 3 and index.at(2).start == 112
}

test "gaps that come in order, or in reverse, leave the tree as low as it can be" {
  var index = GapIndex.new(1023)
  is_rising = each(false, true)
  for slot in 0..1023 {
    index.set(slot, ByteRange { start: 0, end: if is_rising { 1 + slot } else { 2000 - slot } })
  }

  expect height_of(index.nodes, index.root) == 10
}

test "the index stays balanced, and agrees with a sorted list" (seed: Int) {
  var rng = random.new(seed), index = GapIndex.new(48)
  var gaps = List.filled(48, unused.gap)
  for _ in 0..200 {
    slot = rng.below(48)
    start = 48 * rng.below(4) + slot
    gaps[slot] = ByteRange { start, end: start + rng.below(6) }
    index.set(slot, gaps[slot])
    if rng.below(150) == 0 {
      index.clear()
      gaps.fill(unused.gap)
    }

    sorted = gaps.filter(gap => gap.size() > 0).sorted_by(gap => (gap.size(), gap.start))
    expect index.listed(index.root) == sorted and index.count == sorted.size
    expect index.largest_size() == (sorted.last()?.size() else 0)
    size = 1 + rng.below(6)
    expect index.best_fit(size).map(at => gaps[at]) == sorted.first_where(gap => gap.size() >= size)
  }
}
