// Numbers the requests, so that a reused slot isn't taken for the block that had it before.
pub type Serial = Int where it > 0

// A block as its stack, pool or heap knows it. The offset and the size don't count guard bytes.
pub data Span {
  slot: Size,  // Where its supplier keeps the record of it.
  serial: Serial,
  offset: Size,
  size: Size,
}

pub fn Span.with_size(self, size: Size) -> Span { Span { ..self, size } }

// A span's size with its guards. An empty one still takes a byte, so that no two spans start at the
// same one.
pub inline fn padded_size(size: Size, padding: Size) -> Int {
  claim result == footprint(size, padding)

  max(size + 2 * padding, 1)
}

// The bytes of a stack's or a heap's room that a span takes, with its guards and rounding.
pub inline fn bytes_taken(size: Size, padding: Size, alignment: Size) -> Int {
  require alignment.is_power_of_two()
  claim result == rounded_footprint(size, padding, alignment)

  (padded_size(size, padding) + alignment - 1) & ~(alignment - 1)
}

// The claims use these two, and not the code above.
pub spec fn footprint(size: Int, padding: Int) -> Int { max(padding + size + padding, 1) }

pub spec fn rounded_footprint(size: Size, padding: Size, alignment: Size) -> Int {
  opaque

  require alignment > 0
  claim result % alignment == 0 and 0 <= result - footprint(size, padding) < alignment

  (footprint(size, padding) + alignment - 1) / alignment * alignment
}
