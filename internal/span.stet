// Numbers the requests, so that a reused slot isn't taken for the block that had it before.
pub type Serial = Int where it > 0

// A block as its stack, pool or heap knows it. The offset and the size don't count guard bytes.
pub data Span {
  slot: Size,  // Where its supplier keeps the record of it.
  serial: Serial,
  offset: Size,
  size: Size,
}

pub fn Span.with_size(self, size: Size) -> Span { Span { ..self, size } }

// The bytes that a span takes up with its guards. An empty one still takes one, so that no two
// spans start at the same byte.
pub spec fn footprint(size: Int, padding: Int) -> Int { max(padding + size + padding, 1) }
