// A leaf at run time.
import ./layout { Placed }
import ./pool { Pool }
import ./span { Span }
import ./stack { Stack }

type Store = stack(Stack) | pool(Pool)

pub type Supplier {
  pub readonly placed: Placed,
  store: Store,
  pub readonly live_blocks: Int = 0,
  pub readonly live_bytes: Int = 0,
}

pub fn Supplier.new(take placed: Placed) -> Supplier {
  padding = placed.leaf.padding
  store: Store = match placed.leaf.source {
    :stack(stack) =>
      :stack(Stack.new(placed.start, placed.end, stack.alignment, stack.max_blocks, padding))
    :pool(size) => :pool(Pool.new(placed.start + padding, size, (placed.end - placed.start) / size))
  }

  Supplier { placed, store }
}

pub fn Supplier.padding(self) -> Size { @placed.leaf.padding }

// The size has to be one that the leaf serves.
pub inline fn Supplier.allocate(edit self, size: Size, serial: Int) -> Span? {
  span = match edit @store {
    :stack(stack) => try stack.allocate(size, serial)
    :pool(pool) => try pool.allocate(size, serial)
  }

  @live_blocks += 1
  @live_bytes += size
  span
}

pub inline fn Supplier.holds(self, span: Span) -> Bool {
  match @store {
    :stack(stack) => stack.holds(span)
    :pool(pool) => pool.holds(span)
  }
}

// The span has to be one that the supplier holds.
pub inline fn Supplier.free(edit self, span: Span) {
  match edit @store {
    :stack(stack) => stack.free(span)
    :pool(pool) => pool.free(span)
  }

  @live_blocks -= 1
  @live_bytes -= span.size
}

// Frees all the spans that are newer than a serial.
pub fn Supplier.rewind(edit self, serial: Int) {
  if edit @store is :stack(stack) {
    (spans, bytes) = stack.rewind(serial)
    @live_blocks -= spans
    @live_bytes -= bytes
  } else {
    panic("only a tree of stacks promises rewind")
  }
}

pub fn Supplier.reset(edit self) {
  match edit @store {
    :stack(stack) => stack.reset()
    :pool(pool) => pool.reset()
  }

  @live_blocks = 0
  @live_bytes = 0
}

pub fn Supplier.high_water(self) -> Size {
  match @store {
    :stack(stack) => stack.high_water()
    :pool(pool) => pool.high_water()
  }
}

pub fn Supplier.as_stack(self) -> read Stack {
  :stack(stack) = @store else panic("only a tree of stacks promises rewind")
  stack
}
