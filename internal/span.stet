// Numbers the allocations, so that a reused slot isn't taken for the block that had it before.
pub type Serial = Int where it > 0

// A block as its stack or pool knows it. The offset and the size don't count guard bytes.
pub data Span {
  slot: Size,  // Where its supplier keeps the record of it.
  serial: Serial,
  offset: Size,
  size: Size,
}
