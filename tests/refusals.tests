// Checks README.md's rule for telling why a heap refused.
import allockit { Allocator, Block, build, guard, heap }

type Reason = full | fragmented | at_limit

// This is the rule. If README.md's changes, so must this.
fn reason_for(allocator: Allocator, size: Size) -> Reason {
  gaps = allocator.gaps_of("heap") else panic("there's no heap")
  if gaps.free_bytes < size { return :full }
  if gaps.largest < size { :fragmented } else { :at_limit }
}

fn must_allocate(edit allocator: Allocator, size: Size) -> Block {
  allocator.allocate(size) else panic("the allocator refused {size} bytes")
}

fn guarded_heap(max_blocks: Size = Size.largest()) -> Allocator {
  build(guard(heap(:share(1), max_blocks: max_blocks, name: "heap")), 256, id: 1)
}

test "a heap is full if the request fits in its free bytes, but not with its guards" {
  var allocator = guarded_heap()
  expect allocator.allocate(100) is not none and allocator.allocate(100) is none
  expect allocator.gaps_of("heap") is some(gaps) and (gaps.free_bytes, gaps.largest) == (112, 112)
  expect reason_for(allocator, 100) == :full
}

test "a heap is fragmented if the request fits in a gap, but not with its guards" {
  var allocator = guarded_heap()
  blocks = [32, 32, 32, 32].map(size => must_allocate(edit allocator, size))
  for at in [0, 2] { allocator.free(blocks[at]) }
  expect allocator.allocate(40) is none
  expect allocator.gaps_of("heap") is some(gaps) and (gaps.free_bytes, gaps.largest) == (128, 64)
  expect reason_for(allocator, 40) == :fragmented
}

test "a heap is at its limit if the request and its guards just fit in a gap" {
  var allocator = guarded_heap(max_blocks: 1)
  expect allocator.allocate(100) is not none and allocator.allocate(80) is none
  expect reason_for(allocator, 80) == :at_limit
}

test "a heap with no free bytes is full, even for a request for 0" {
  var allocator = build(heap(:share(1), name: "heap"), 256, id: 1)
  expect allocator.allocate(256) is not none and allocator.allocate(0) is none
  expect allocator.gaps_of("heap")?.free_bytes == 0
  expect reason_for(allocator, 0) == :full
}
