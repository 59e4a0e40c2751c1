// A block as its stack or pool knows it. The offset and the size don't count guard bytes.
pub data Span {
  slot: Size,   // Where its supplier keeps the record of it.
  serial: Int,  // Numbers the allocations from 1, so that a reused slot isn't taken for this one.
  offset: Size,
  size: Size,
}
