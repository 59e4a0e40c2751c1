import ./helpers { must }

test "spans are placed one above another, each rounded up to the alignment" {
  var stack = Stack.new(32, 96, 16, 99)
  expect stack.allocate(1, 1)?.offset == 32
  expect stack.allocate(0, 2)?.offset == 48
  expect stack.allocate(33, 3) is none
  expect stack.allocate(32, 3)?.offset == 64
  expect stack.allocate(0, 4) is none
}

test "space that's freed out of order comes back with the spans above it" {
  var stack = Stack.new(0, 48, 16, 99)
  bottom = must(stack.allocate(16, 1))
  middle = must(stack.allocate(16, 2))
  top = must(stack.allocate(16, 3))

  stack.free(middle)
  expect not stack.holds(middle) and stack.allocate(1, 4) is none

  stack.free(top)
  expect stack.holds(bottom) and stack.allocate(32, 4)?.offset == 16
}

test "a freed span isn't mistaken for the one that takes its place" {
  var stack = Stack.new(0, 16, 16, 99)
  first = must(stack.allocate(8, 1))
  stack.free(first)
  second = must(stack.allocate(8, 2))
  expect second.offset == first.offset and stack.holds(second) and not stack.holds(first)
}

test "a stack refuses a span that it can't record" {
  var stack = Stack.new(0, 1024, 16, 1)
  expect stack.allocate(1, 1) is not none
  expect stack.allocate(1, 2) is none
}

test "the largest size is refused without overflow" {
  var stack = Stack.new(0, 1024, 16, 99)
  expect stack.allocate(1 << 56, 1) is none
}

test "a rewind counts only the spans that were still held, and leaves no freed one on top" {
  var stack = Stack.new(0, 1024, 16, 99)
  spans = [1, 2, 3, 4, 5].map(serial => must(stack.allocate(serial * 10, serial)))
  stack.free(spans[1])
  stack.free(spans[3])

  expect stack.rewind(2) == (2, 80)
  expect stack.holds(spans[0]) and stack.high_water() == 192
  expect stack.allocate(1, 6)?.offset == spans[1].offset
}

test "a stack has a frame for each of the empty spans that fit" {
  (padding, count) = each((0, 12), (1, 12), (8, 12), (9, 6), (16, 6), (17, 4))
  var stack = Stack.new(0, 192, 16, 99, padding)
  expect stack.frames.size == count
  for serial in 1..=count { expect stack.allocate(0, serial) is not none }
  expect stack.spare == 0
}

test "the end of the highest span comes back at once, and the high water stays" {
  var stack = Stack.new(32, 160, 16, 99, padding: 4)
  span = must(stack.allocate(100, 1))
  stack.shrink(span, 9)
  expect stack.holds(span.with_size(9)) and not stack.holds(span)
  expect stack.allocate(0, 2)?.offset == 68 and stack.high_water() == 112
}

test "the end of a lower span comes back once those above it are freed" {
  var stack = Stack.new(0, 96, 16, 99)
  bottom = must(stack.allocate(32, 1))
  middle = must(stack.allocate(32, 2))
  top = must(stack.allocate(32, 3))
  stack.shrink(bottom, 0)
  stack.free(middle)
  expect stack.allocate(0, 4) is none

  if each(false, true) { stack.free(top) } else { expect stack.rewind(1) == (1, 32) }
  expect stack.allocate(80, 4)?.offset == 16
}
