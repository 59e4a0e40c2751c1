// Times the usage and the report of trees with thousands of parts.
import allockit { Allocator, Part, build, fallback, heap, pool, split, stack }
import random { Rng }
import ./ensure { ensure }

// The best of ten tries counts, since other scripts run at the same time.
fn ensure_takes_at_most(limit: Duration, what: Str, work: fn() -> Int) {
  for _ in 0..10 {
    start = Clock.monotonic()
    size = work()
    took = Clock.monotonic() - start
    Console.print("{what} took {took}, for a size of {size}")
    if took <= limit { return }
  }

  panic("expected that {what} takes at most {limit}")
}

// Pools of 16, 32, 48 and so on, with one block each.
fn rising_pools(count: Size) -> Part {
  var root = pool(16, :bytes(16), "16")
  for i in 2..=count {
    root = fallback(root, pool(16 * i, :bytes(16 * i), "{16 * i}"))
  }

  root
}

fn next_supplier(edit allocator: Allocator, size: Size) -> Text {
  allocator.supplier_of(allocator.allocate(size) else panic("refused"))
}

fn a_chain_of_4096_pools() {
  var allocator = build(rising_pools(4096), 1 << 30, id: 1)
  for name in ["16", "32"] {
    ensure(next_supplier(edit allocator, 16) == name, "the pools are tried in order")
  }

  usage = allocator.usage()
  first = usage.first_where(used => used.name == "16") else panic("the first pool has no usage")
  ensure(usage.size == 8191, "every part is counted")
  ensure((first.allocations, first.refusals) == (1, 1), "the first pool refused the second request")
  ensure((usage[0].allocations, usage[0].refusals) == (2, 0), "the root served both")
  ensure_takes_at_most(1s, "the usage of 4,096 pools", () => allocator.usage().size)
  ensure_takes_at_most(1s, "the report of 4,096 pools", () => allocator.report().size)
}

fn a_chain_of_8192_pools() {
  allocator = build(rising_pools(8192), 1 << 30, id: 1)
  ensure_takes_at_most(4s, "the usage of 8,192 pools", () => allocator.usage().size)
}

type Lean = left | right | balanced | drawn

// The leaves are numbered from first to last, and each serves up to 16 times its number. Of every
// 100 parts that join them, about `splits` are splitters.
// allow(may-not-terminate): each call has fewer leaves, and there are only thousands.
fn tree(first: Size, last: Size, lean: Lean, splits: Int, edit rng: Rng) -> Part {
  if first == last {
    room = 16 * first
    return match rng.below(3) {
      0 => pool(room, :bytes(room))
      1 => stack(:bytes(room), max_blocks: 2)
      else => heap(:bytes(room), max_blocks: 2)
    }
  }

  middle = match lean {
    :left => last - 1
    :right => first
    :balanced => (first + last) / 2
    :drawn => first + rng.below(last - first)
  }

  low = tree(first, middle, lean, splits, edit rng)
  high = tree(middle + 1, last, lean, splits, edit rng)
  if rng.below(100) < splits { split(16 * middle, low, high) } else { fallback(low, high) }
}

fn a_tree_of_4096_leaves(lean: Lean, splits: Int) {
  var rng = random.new(splits)
  var allocator = build(tree(1, 4096, lean, splits, edit rng), 1 << 30, id: 1)
  for _ in 0..10_000 { _ = allocator.allocate(rng.below(70_000)) }

  what = "a {lean} tree with {splits}% splitters"
  ensure_takes_at_most(1s, "the usage of {what}", () => allocator.usage().size)
  ensure_takes_at_most(1s, "the report of {what}", () => allocator.report().size)
  usage = allocator.usage()
  for at in 0..usage.size by 37 {
    ensure(allocator.usage_of(usage[at].name) == usage[at], "one part's usage is the same")
  }
}

// This has the smallest table, but each part's counts still cover all the pools before it.
fn a_chain_of_32768_equal_pools() {
  var root = pool(16, :bytes(16))
  for _ in 1..32_768 { root = fallback(root, pool(16, :bytes(16))) }
  allocator = build(root, 1 << 20, id: 1)
  ensure_takes_at_most(2s, "the usage of 32,768 equal pools", () => allocator.usage().size)
}

fn main() {
  for lean in Lean.all {
    for splits in [0, 1, 50, 100] { a_tree_of_4096_leaves(lean, splits) }
  }

  a_chain_of_32768_equal_pools()
  a_chain_of_4096_pools()
  a_chain_of_8192_pools()
}
