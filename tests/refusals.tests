// Checks README.md's rule for telling why a heap refused.
import allockit { Allocator, Block, Part, build, guard, heap }
import random
import ./helpers { must_allocate, must_allocate_each, must_count }

type Reason = too_large | full | fragmented | at_limit

// This is the rule. If README.md's changes, so must this.
fn reason_for(allocator: Allocator, size: Size, widths: [Size], alignment: Size? = none) -> Reason {
  takes = max(size + 2 * widths.sum(), 1).round_up(alignment else 16)
  gaps = allocator.gaps_of("heap") else panic("there's no heap")
  used = must_count(allocator, "heap")
  if takes > used.capacity { return :too_large }
  if takes > gaps.free_bytes { return :full }
  if takes > gaps.largest { :fragmented } else { :at_limit }
}

fn guarded_heap(max_blocks: Size = Size.largest()) -> Allocator {
  build(guard(heap(:share(1), max_blocks: max_blocks, name: "heap")), 256, id: 1)
}

test "a heap is full if the request fits in its free bytes, but not with its guards" {
  var allocator = guarded_heap()
  expect allocator.allocate(100) is not none and allocator.allocate(100) is none
  expect allocator.gaps_of("heap") is some(gaps) and (gaps.free_bytes, gaps.largest) == (112, 112)
  expect reason_for(allocator, 100, [16]) == :full
}

test "a heap is fragmented if the request fits in a gap, but not with its guards" {
  var allocator = guarded_heap()
  blocks = must_allocate_each(edit allocator, [32, 32, 32, 32])
  for at in [0, 2] { allocator.free(blocks[at]) }
  expect allocator.allocate(40) is none
  expect allocator.gaps_of("heap") is some(gaps) and (gaps.free_bytes, gaps.largest) == (128, 64)
  expect reason_for(allocator, 40, [16]) == :fragmented
}

test "a heap is at its limit if the request and its guards just fit in a gap" {
  var allocator = guarded_heap(max_blocks: 1)
  expect allocator.allocate(100) is not none and allocator.allocate(80) is none
  expect reason_for(allocator, 80, [16]) == :at_limit
}

test "a heap with no free bytes is full, even for a request for 0" {
  var allocator = build(heap(:share(1), name: "heap"), 256, id: 1)
  expect allocator.allocate(256) is not none and allocator.allocate(0) is none
  expect allocator.gaps_of("heap")?.free_bytes == 0
  expect reason_for(allocator, 0, []) == :full
}

fn heap_inside(widths: [Size], alignment: Size?, max_blocks: Size) -> Part {
  var root = heap(:share(1), alignment, max_blocks, "heap")
  for width in widths { root = guard(root, width) }
  root
}

// Whether a new allocator serves all of these sizes, which leaves no gap between them.
fn serves_all(root: Part, region_size: Size, sizes: [Size]) -> Bool {
  var allocator = build(root, region_size, id: 1)
  sizes.all(size => allocator.allocate(size) is not none)
}

// The true reason is found by trying what would have helped, with no sums of its own: no limit, no
// gaps between the blocks, or no other blocks at all.
test "the rule gives the true reason for every refusal" (seed: Int) {
  var rng = random.new(seed)
  widths: List<Size> = List.filled_by(rng.below(3), _ => 1 + rng.below(20))
  given: Size = 1 << rng.below(6)
  alignment: Size? = if widths.sum() % given == 0 { given } else { none }
  (region_size, max_blocks) = (150 + rng.below(300), 1 + rng.below(8))
  unlimited = heap_inside(widths, alignment, Size.largest())
  var allocator = build(heap_inside(widths, alignment, max_blocks), region_size, id: 1)
  var twin = build(unlimited, region_size, id: 1), held = List<(Block, Block)>()
  for _ in 0..100 {
    if rng.below(3) == 0 and not held.is_empty() {
      (own, twins) = held.remove(rng.below(held.size))
      allocator.free(own)
      twin.free(twins)
    }

    size = rng.below(1 << rng.below(10))
    if allocator.allocate(size) is some(block) {
      held.push((block, must_allocate(edit twin, size)))
      continue
    }

    var truth = Reason.too_large
    if twin.allocate(size) is some(block) {
      twin.free(block)
      expect held.size == max_blocks
      truth = :at_limit
    } else if serves_all(unlimited, region_size, held.map(((own, _)) => own.size) + [size]) {
      truth = :fragmented
    } else if serves_all(unlimited, region_size, [size]) {
      truth = :full
    }

    expect reason_for(allocator, size, widths, alignment) == truth
  }
}
