// Times a heap beside pools. Each time is for an allocation together with its free.
import allockit { Allocator, Block, Part, build, heap }
import random { Rng }
import ./helpers { five_pools, must_allocate }

const rounds = 5_000_000

fn new_block(edit allocator: Allocator, edit rng: Rng) -> Block {
  must_allocate(edit allocator, 1 + rng.below(224))
}

// The blocks are replaced in a random order, which leaves a heap far more gaps than a fixed one.
fn replace_blocks(edit allocator: Allocator, edit blocks: [Block], edit rng: Rng, count: Int) {
  for _ in 0..count {
    edit block = blocks[rng.below(blocks.size)]
    allocator.free(block)
    block = new_block(edit allocator, edit rng)
  }
}

fn churn(title: Str, root: Part, live: Size) {
  var allocator = build(root, 1 << 30, id: 1), rng = random.new(1)
  var blocks = List.filled_by(live, _ => new_block(edit allocator, edit rng))
  replace_blocks(edit allocator, edit blocks, edit rng, 4 * live)

  start = Clock.monotonic()
  replace_blocks(edit allocator, edit blocks, edit rng, rounds)
  nanoseconds = (Clock.monotonic() - start).float_seconds() * 1e9 / F64(rounds)
  gaps = if allocator.gaps_of("heap #1") is some(found) { ", with {found.count} gaps" } else { "" }
  Console.print("{title}, {live.with_commas()} live: {nanoseconds.to_fixed(1)} ns{gaps}")
}

fn main() {
  for live in [1 << 4, 1 << 10, 1 << 20] {
    churn("a heap", heap(:share(1)), live)
    churn("five pools", five_pools(), live)
  }
}
