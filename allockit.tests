// Serving, freeing and counting. tests/ has a file for each other subject.
import ./tests/helpers { must_allocate, must_allocate_each, offsets, stack_then_pools }

// Allocates a block, and says where it came from.
fn next_supplier(edit allocator: Allocator, size: Size) -> Text {
  block = allocator.allocate(size) else return "nobody"
  allocator.supplier_of(block)
}

test "the pools are used only once the stack refuses" {
  var allocator = stack_then_pools()
  suppliers = [40, 32, 16, 33, 33, 0, 0].map(size => next_supplier(edit allocator, size))
  expect suppliers == ["stack", "small", "stack", "large", "nobody", "small", "nobody"]
}

test "a freed block returns to its own part, though an earlier one could take its size" {
  var allocator = stack_then_pools()
  _ = must_allocate(edit allocator, 64)
  spilled = must_allocate(edit allocator, 100)
  allocator.free(spilled)
  expect next_supplier(edit allocator, 16) == "small"
  expect must_allocate(edit allocator, 128).offset == spilled.offset
}

test "the first choice is used again as soon as it has room" {
  var allocator = stack_then_pools()
  filler = must_allocate(edit allocator, 64)
  expect next_supplier(edit allocator, 8) == "small"
  allocator.free(filler)
  expect next_supplier(edit allocator, 8) == "stack"
}

test "a size above the promised one is refused" {
  var allocator = stack_then_pools()
  expect allocator.promises.max_size == 128
  expect allocator.allocate(each(129, 5000, Size.largest())) is none
}

test "a block keeps what's written to it" {
  var allocator = stack_then_pools()
  first = must_allocate(edit allocator, 5)
  second = must_allocate(edit allocator, 5)
  allocator.bytes(first).copy_from("hello")
  allocator.bytes(second).fill('x')
  expect allocator.bytes(first).utf8() == "hello"
}

test "a freed block can't be used or freed, even after its bytes are reused" {
  var allocator = stack_then_pools()
  size = each(16, 100)
  stale = must_allocate(edit allocator, size)
  allocator.free(stale)
  expect allocator.free(stale) fails :not_held

  fresh = must_allocate(edit allocator, size)
  expect fresh.offset == stale.offset
  expect allocator.free(stale) fails :not_held
  expect allocator.bytes(stale) fails :not_held
  expect allocator.supplier_of(stale) fails :not_held
  expect allocator.holds(fresh)
}

test "overwriting the whole region can't mislead the allocator" {
  var allocator = stack_then_pools()
  blocks = must_allocate_each(edit allocator, [64, 32, 32, 128])
  allocator.free(blocks[1])
  allocator.region().fill(0xff)
  expect allocator.free(blocks[1]) fails :not_held
  expect must_allocate(edit allocator, 32).offset == blocks[1].offset
  expect allocator.allocate(1) is none
}

test "every part has its counts" {
  var allocator = stack_then_pools()
  allocator.free(must_allocate(edit allocator, 60))
  for size in [40, 20, 100, 100, 500] { _ = allocator.allocate(size) }

  expect allocator.usage_of("large")?.refusals == 2 and allocator.usage_of("nothing") is none
  expect allocator.report().lines() == [
    "part         allocations  refusals  frees  live  live bytes  high water  capacity",
    "fallback #1            4         2      1     3         160         224       256",
    "  stack                2         4      1     1          40          64        64",
    "  split #3             2         2      0     2         120         160       192",
    "    small              1         0      0     1          20          32        64",
    "    large              1         2      0     1         100         128       128",
  ]
}
