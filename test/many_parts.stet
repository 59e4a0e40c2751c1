// Times the usage and the report of trees with thousands of parts.
import allockit { Allocator, Part, build, fallback, pool }

fn ensure(condition: Bool, what: Str) {
  if not condition { panic("expected that {what}") }
}

// The best of three tries counts, since other scripts run at the same time.
fn ensure_takes_at_most(limit: Duration, what: Str, work: fn() -> Int) {
  for _ in 0..3 {
    start = Clock.monotonic()
    size = work()
    took = Clock.monotonic() - start
    Console.print("{what} took {took}, for a size of {size}")
    if took <= limit { return }
  }

  panic("expected that {what} takes at most {limit}")
}

// Pools of 16, 32, 48 and so on, with one block each.
fn rising_pools(count: Size) -> Part {
  var root = pool(16, :bytes(16), "16")
  for i in 2..=count {
    root = fallback(root, pool(16 * i, :bytes(16 * i), "{16 * i}"))
  }

  root
}

fn next_supplier(edit allocator: Allocator, size: Size) -> Text {
  allocator.supplier_of(allocator.allocate(size) else panic("refused"))
}

fn a_chain_of_4096_pools() {
  var allocator = build(rising_pools(4096), 1 << 30, id: 1)
  for name in ["16", "32"] {
    ensure(next_supplier(edit allocator, 16) == name, "the pools are tried in order")
  }

  usage = allocator.usage()
  first = usage.first_where(used => used.name == "16") else panic("the first pool has no usage")
  ensure(usage.size == 8191, "every part is counted")
  ensure((first.allocations, first.refusals) == (1, 1), "the first pool refused the second request")
  ensure((usage[0].allocations, usage[0].refusals) == (2, 0), "the root served both")
  ensure_takes_at_most(1s, "the usage of 4,096 pools", () => allocator.usage().size)
  ensure_takes_at_most(1s, "the report of 4,096 pools", () => allocator.report().size)
}

fn a_chain_of_8192_pools() {
  allocator = build(rising_pools(8192), 1 << 30, id: 1)
  ensure_takes_at_most(4s, "the usage of 8,192 pools", () => allocator.usage().size)
}

fn main() {
  a_chain_of_4096_pools()
  a_chain_of_8192_pools()
}
