// A run of the region's bytes that a stack or a pool has handed out.
pub data Span {
  slot: Size,    // Where its supplier keeps the record of it.
  serial: Size,  // Numbers the allocations from 1, so that a reused slot isn't taken for this one.
  start: Size,
  size: Size,
}
