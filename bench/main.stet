// Times the allocator. Each line but the last is for an allocation together with its free.
import allockit { Part, build, fallback, guard, pool, stack }
import random
import ./helpers { five_pools, must_allocate }

const rounds = 20_000_000
const region_size = 1 << 30
const size_count = 50_021  // Too many for a branch predictor to learn.

fn report(title: Str, start: MonotonicTime, count: Int) {
  nanoseconds = (Clock.monotonic() - start).float_seconds() * 1e9 / F64(count)
  Console.print("{title.pad_end(48)}{nanoseconds.to_fixed(1).pad_start(6)} ns")
}

// Keeps `live` blocks of random sizes, and replaces one after another.
fn churn(title: Str, root: Part, sizes: [Size], live: Size) {
  var allocator = build(root, region_size, id: 1)
  var blocks = List.filled_by(live, i => must_allocate(edit allocator, sizes[i % sizes.size]))
  start = Clock.monotonic()
  for round in 0..rounds {
    edit block = blocks[round & (live - 1)]
    allocator.free(block)
    block = must_allocate(edit allocator, sizes[round % size_count])
  }

  report(title, start, rounds)
}

// The same work with a new list for each block, whose bytes Stet's runtime also has to clear.
fn churn_lists(title: Str, sizes: [Size], live: Size) {
  var blocks = List.filled_by(live, i => List.filled(sizes[i % sizes.size], u8(0)))
  start = Clock.monotonic()
  for round in 0..rounds {
    blocks[round & (live - 1)] = List.filled(sizes[round % size_count], u8(0))
  }

  report(title, start, rounds)
}

fn frames(title: Str, sizes: [Size]) {
  var allocator = build(stack(:share(1)), region_size, id: 1)
  mark = allocator.mark()
  start = Clock.monotonic()
  for round in 0..rounds {
    _ = must_allocate(edit allocator, sizes[round % size_count])
    if round % 1000 == 999 { allocator.rewind(mark) }
  }

  report(title, start, rounds)
}

// A small allocator that's built, used a few times and dropped.
fn short_lives(title: Str, sizes: [Size]) {
  lives = 20_000
  start = Clock.monotonic()
  for life in 0..lives {
    var allocator = build(fallback(stack(:bytes(256)), pool(256, :share(1))), 4096, id: u32(life))
    for size in sizes[life..life + 8] { _ = must_allocate(edit allocator, size) }
  }

  report(title, start, lives)
}

fn main() {
  var rng = random.new(1)
  sizes: List<Size> = List.filled_by(size_count, _ => 1 + rng.below(224))

  churn("one pool, 1,024 live", pool(256, :share(1)), sizes, 1 << 10)
  churn("five pools, 1,024 live", five_pools(), sizes, 1 << 10)
  churn("five pools, 1,048,576 live", five_pools(), sizes, 1 << 20)
  churn(
    "a stack and then five pools, 1,024 live",
    fallback(stack(:bytes(4096)), five_pools()),
    sizes,
    1 << 10,
  )
  churn("five guarded pools, 1,024 live", guard(five_pools(), 8), sizes, 1 << 10)
  frames("a stack, rewound every 1,000 blocks", sizes)
  churn_lists("plain lists, 1,024 live", sizes, 1 << 10)
  churn_lists("plain lists, 1,048,576 live", sizes, 1 << 20)
  short_lives("a 4 KiB allocator, built and used 8 times", sizes)
}
