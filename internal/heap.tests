import ./helpers { must }

test "a span takes its size and its guards, rounded up to the alignment" {
  var heap = Heap.new(ByteRange { start: 32, end: 128 }, 16, 99, padding: 4)
  expect [0, 8, 9].map(size => must(heap.allocate(size, 1 + size)).offset) == [36, 52, 68]
  expect heap.used == 64 and heap.allocate(25, 11) is none and heap.allocate(24, 11)?.offset == 100
}

test "a freed span isn't mistaken for the one that takes its place" {
  var heap = Heap.new(ByteRange { start: 0, end: 16 }, 16, 99)
  first = must(heap.allocate(8, 1))
  if each(false, true) { heap.free(first) } else { heap.reset() }
  expect not heap.holds(first)
  second = must(heap.allocate(8, 2))
  expect second.offset == first.offset and heap.holds(second) and not heap.holds(first)
}

test "only the spans that are held count toward the limit" {
  var heap = Heap.new(ByteRange { start: 0, end: 1024 }, 16, 2)
  first = must(heap.allocate(1, 1))
  expect heap.allocate(1, 2) is not none and heap.allocate(1, 3) is none
  heap.free(first)
  expect heap.allocate(100, 3)?.offset == 32 and heap.allocate(1, 4) is none
}

test "the high water is the most that was taken at once, and outlasts a reset" {
  var heap = Heap.new(ByteRange { start: 0, end: 1024 }, 16, 99)
  first = must(heap.allocate(20, 1))
  _ = must(heap.allocate(1, 2))
  heap.free(first)
  expect heap.allocate(40, 3)?.offset == 48 and heap.high_water == 64
  heap.reset()
  expect heap.used == 0 and heap.high_water == 64
}

test "a shrunk span takes what a new one of its size would" {
  (size, taken) = each((0, 16), (8, 16), (9, 32), (89, 112), (100, 112))
  var heap = Heap.new(ByteRange { start: 32, end: 144 }, 16, 99, padding: 4)
  span = must(heap.allocate(100, 1))
  heap.shrink(span, size)
  expect heap.holds(span.with_size(size)) and heap.holds(span) == (size == 100)
  expect heap.used == taken and heap.tiling.gaps.largest_size() == 112 - taken
  expect heap.high_water == 112
}

test "the largest size is refused without overflow" {
  var heap = Heap.new(ByteRange { start: 0, end: 1 << 55 }, each(1, 1 << 55), 1, padding: 1)
  expect heap.allocate(1 << 56, 1) is none and heap.allocate((1 << 55) - 2, 1)?.offset == 1
}

test "a heap has a slot for each of the empty spans that fit" {
  (padding, count) = each((0, 12), (1, 12), (8, 12), (9, 6), (16, 6), (17, 4))
  var heap = Heap.new(ByteRange { start: 0, end: 192 }, 16, 99, padding)
  expect heap.free_list.slots.size == 1 + count
  for serial in 1..=count { expect heap.allocate(0, serial) is not none }
  expect heap.used == 192
}
