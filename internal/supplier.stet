// A leaf at run time.
import ./layout { Placed }
import ./pool { Pool }
import ./span { Serial, Span }
import ./stack { Stack }

// A leaf has both a pool and a stack, and the one that it doesn't use has no room. That one holds
// nothing and refuses everything, so no call needs a separate test of which kind the leaf is.
pub type Supplier {
  pool: Pool,
  pub readonly live_blocks: Int = 0,
  pub readonly live_bytes: Int = 0,
  pub readonly stack: Stack,
  pub readonly placed: Placed,
}

pub fn Supplier.new(take placed: Placed) -> Supplier {
  padding = placed.leaf.padding
  match placed.leaf.source {
    :stack(source) => {
      stack = Stack.new(placed.start, placed.end, source.alignment, source.max_blocks, padding)
      Supplier { pool: Pool.new(0, 0, 0), stack, placed }
    }
    :pool(size) => {
      pool = Pool.new(placed.start + padding, size, (placed.end - placed.start) / size)
      Supplier { pool, stack: Stack.new(0, 0, 1, 0), placed }
    }
  }
}

pub fn Supplier.padding(self) -> Size { @placed.leaf.padding }

// The size has to be one that the leaf serves. A front is known to be a stack.
pub inline fn Supplier.allocate(edit self, size: Size, serial: Serial, is_front: Bool) -> Span? {
  proved require @stack.newest() < serial
  claim @stack.newest() <= serial
  claim if result is none { identical(self, old self) }

  from_pool = if is_front { none } else { @pool.allocate(size, serial) }
  span = try (from_pool else @stack.allocate(size, serial))
  @live_blocks += 1
  @live_bytes += size
  span
}

pub inline fn Supplier.holds(self, span: Span) -> Bool {
  if @pool.has_slot(span.slot) { @pool.holds(span) } else { @stack.holds(span) }
}

pub inline fn Supplier.free(edit self, span: Span) {
  proved require @holds(span)

  if @pool.has_slot(span.slot) { @pool.free(span) } else { @stack.free(span) }
  @live_blocks -= 1
  @live_bytes -= span.size
}

// Frees all of a stack's spans that are newer than a serial.
pub fn Supplier.rewind(edit self, serial: Int) {
  proved require serial >= 0

  (spans, bytes) = @stack.rewind(serial)
  @live_blocks -= spans
  @live_bytes -= bytes
}

pub fn Supplier.reset(edit self) {
  claim every span: Span { not @holds(span) }

  @pool.reset()
  @stack.reset()
  @live_blocks = 0
  @live_bytes = 0
}

pub fn Supplier.high_water(self) -> Size { @pool.high_water() + @stack.high_water() }
