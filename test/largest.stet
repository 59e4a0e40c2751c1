// Runs trees and regions far larger than the other tests do.
import allockit { Block, Fault, Gaps, Needs, Part, build, fallback, guard, heap, pool, stack }
import random
import ./ensure { ensure }

// In a list this large, pages that are never written cost no memory.
fn offsets_beyond_4_gib() {
  root = fallback(pool(1 << 30, :bytes(4 << 30)), guard(stack(:share(1), max_blocks: 8)))
  var allocator = build(root, (4 << 30) + 4096, Needs { alignment: 16 }, id: 1)
  blocks = List.filled_by(5, _ => allocator.allocate(100) else panic("refused"))
  ensure(blocks[4].offset == (4 << 30) + 16, "the fifth block is just past 4 GiB")
  allocator.bytes(blocks[4]).fill(1)
  for block in blocks { allocator.free(block) }
}

fn a_million_blocks() {
  var allocator = build(fallback(stack(:share(1)), pool(16, :share(1))), 16_000_000, id: 1)
  for _ in 0..2 {
    var blocks = List<Block>()
    while allocator.allocate(16) is some(block) { blocks.push(block) }
    ensure(blocks.size == 1_000_000, "every byte of the region is used")
    for block in blocks { allocator.free(block) }
  }
}

fn a_heap_beyond_4_gib() {
  var allocator = build(heap(:share(1), max_blocks: 8), 5 << 30, id: 1)
  first = allocator.allocate(4 << 30) else panic("refused")
  ensure(allocator.allocate(100)?.offset == 4 << 30, "the second block is at 4 GiB")
  allocator.free(first)
  gaps = Gaps { free_bytes: (5 << 30) - 112, count: 2, largest: 4 << 30 }
  ensure(allocator.gaps_of("heap #1") == gaps, "the first block's gap is the largest")
}

// If a request or a free looked at every gap, this would take many minutes. So it would for the
// frees that come in order, if the index of the gaps weren't balanced.
fn a_heap_with_half_a_million_gaps(is_shuffled: Bool) {
  var allocator = build(heap(:share(1)), 32_000_000, id: 1), rng = random.new(1)
  blocks = List.filled_by(1_000_000, _ => allocator.allocate(16) else panic("refused"))
  var doomed = blocks.filter(block => block.offset % 32 == 0)
  if is_shuffled { rng.shuffle(edit doomed) }
  for block in doomed { allocator.free(block) }
  ensure(allocator.gaps_of("heap #1")?.count == 500_001, "each freed block leaves a gap")

  for n in 0..500_000 {
    ensure(
      allocator.allocate(32)?.offset == 16_000_000 + 32 * n,
      "32 bytes go above the small gaps",
    )
  }

  for n in 0..500_000 {
    ensure(allocator.allocate(16)?.offset == 32 * n, "the small gaps fill from the lowest")
  }

  ensure(allocator.gaps_of("heap #1")?.count == 0, "no gap is left")
}

// If a reset's time grew with the region, or with the blocks before the last reset, the second loop
// would take many minutes.
fn resets_of_a_million_guarded_blocks(inner: Part) {
  var allocator = build(guard(inner), 48_000_000, id: 1), last = 0
  while allocator.allocate(16) is some(block) { last = block.offset }
  ensure(allocator.usage()[0].live_blocks == 1_000_000, "every byte of the region is used")
  allocator.region()[last + 31] = 0
  var reported: Fault? = none
  allocator.reset() catch fault { reported = fault }
  ensure(reported == :overrun(47_999_999), "damage to the region's last byte is reported")

  for _ in 0..1_000_000 {
    ensure(allocator.allocate(16)?.offset == 16, "each reset frees every block")
    allocator.reset()
  }
}

// If a shrink's time grew with the block, or with the bytes that it gives back, this would take
// many minutes.
fn a_million_shrinks_of_a_5_gib_block(inner: Part) {
  var allocator = build(guard(inner), 5 << 30, id: 1)
  size = allocator.promises.max_size
  for _ in 0..1_000_000 {
    block = allocator.allocate(size) else panic("refused")
    allocator.free(allocator.shrink(allocator.shrink(block, size - 1), 750))
  }

  used = allocator.usage()[0]
  ensure(used.live_bytes == 0 and used.high_water == 5 << 30, "the block had the whole region")
}

// So it would if a shrink looked at the other blocks or gaps. The part is full and at its limit.
fn shrinks_of_a_million_blocks(root: Part) {
  var allocator = build(root, 48_000_000, id: 1)
  var blocks = List.filled_by(1_000_000, _ => allocator.allocate(48) else panic("refused"))
  for edit block in blocks { block = allocator.shrink(block, 1) }
  ensure(allocator.usage()[0].live_bytes == 1_000_000, "each block has one byte left")
  if allocator.gaps_of("heap #1") is some(gaps) {
    ensure(
      gaps == Gaps { free_bytes: 32_000_000, count: 1_000_000, largest: 32 },
      "each left a gap",
    )
  }

  for block in blocks[1..] { allocator.free(block) }
  ensure(allocator.allocate(48_000_000 - 16)?.offset == 16, "the first block's end came back too")
}

// Every pool serves the smallest sizes, so this is the shape with the largest table.
fn a_chain_of_2000_fallbacks() {
  var root = pool(16 * 2000, :bytes(16 * 2000), "2000")
  for n in reverse 1..2000 { root = fallback(pool(16 * n, :bytes(16 * n), "{n}"), root) }

  var allocator = build(root, 1 << 25, id: 1)
  blocks = List.filled_by(2000, _ => allocator.allocate(1) else panic("refused"))
  var start = 0
  for n in List.filled_by(2000, at => at + 1).sorted_by(n => -n.trailing_zeros()) {
    ensure(allocator.supplier_of(blocks[n - 1]) == "{n}", "the pools are tried in order")
    ensure(blocks[n - 1].offset == start, "the rooms lie side by side, by falling alignment")
    start += 16 * n
  }

  usage = allocator.usage()
  ensure(usage.size == 3999 and usage[0].allocations == 2000, "every part is counted")
}

fn main() {
  offsets_beyond_4_gib()
  a_million_blocks()
  a_heap_beyond_4_gib()
  a_heap_with_half_a_million_gaps(is_shuffled: true)
  a_heap_with_half_a_million_gaps(is_shuffled: false)
  resets_of_a_million_guarded_blocks(stack(:share(1)))
  resets_of_a_million_guarded_blocks(pool(48, :share(1)))
  resets_of_a_million_guarded_blocks(heap(:share(1)))
  a_million_shrinks_of_a_5_gib_block(stack(:share(1), max_blocks: 1))
  a_million_shrinks_of_a_5_gib_block(pool(5 << 30, :share(1)))
  a_million_shrinks_of_a_5_gib_block(heap(:share(1), max_blocks: 1))
  shrinks_of_a_million_blocks(stack(:share(1), max_blocks: 1_000_000))
  shrinks_of_a_million_blocks(heap(:share(1), max_blocks: 1_000_000))
  a_chain_of_2000_fallbacks()
}
