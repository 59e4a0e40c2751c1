// A run of the region's bytes that a stack or a pool has handed out. Its numbers are Ints, as
// are those in a supplier's records, since a Size costs a range check each time it's worked out.
pub data Span {
  slot: Int,    // Where its supplier keeps the record of it.
  serial: Int,  // Numbers the allocations from 1, so that a reused slot isn't taken for this one.
  start: Int,
  size: Int,
}
