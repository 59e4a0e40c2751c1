// Hands out blocks of one size, and keeps the freed ones on a free list.
import ./span { Span }

// A vacant slot has a serial of 0, and holds the next slot on the free list in place of a size.
type Slot { serial: Int, size_or_next: Size }

// The `where` spares each call the overflow guards on a slot's offset.
pub type Pool {
  first_offset: Size,
  block_size: Size,
  slots: List<Slot>,
  // The slots from here on are vacant without being on the free list, so a new pool needn't link
  // them.
  first_unused: Size = 0,
  // The head of the free list. The number of slots marks its end.
  first_freed: Size,
  most_used_before_reset: Size = 0,
} where first_unused <= slots.size and first_offset + slots.size * block_size <= Size.largest()

// `first_offset` is the start of the room, plus any guard bytes before a block.
pub fn Pool.new(first_offset: Size, block_size: Size, block_count: Size) -> Pool {
  slots = List.filled(block_count, Slot { serial: 0, size_or_next: 0 })
  Pool { first_offset, block_size, slots, first_freed: block_count }
}

// The size has to fit in a block. The block that was freed last goes first, since it's the
// likeliest to be in the cache.
pub inline fn Pool.allocate(edit self, size: Size, serial: Int) -> Span? {
  var slot: Size = @first_freed
  if slot < @slots.size {
    @first_freed = @slots[slot].size_or_next
  } else {
    if @first_unused >= @slots.size { return none }
    slot = @first_unused
    @first_unused += 1
  }

  @slots[slot] = Slot { serial, size_or_next: size }
  Span { slot, serial, offset: @first_offset + slot * @block_size, size }
}

// Whether the slot has been used since the last reset.
pub inline fn Pool.has_slot(self, slot: Size) -> Bool { slot < @first_unused }

pub inline fn Pool.holds(self, span: Span) -> Bool {
  span.slot < @first_unused
    and @slots[span.slot] == Slot { serial: span.serial, size_or_next: span.size }
    and span.offset == @first_offset + span.slot * @block_size
}

// The span has to be one that the pool holds.
pub inline fn Pool.free(edit self, span: Span) {
  @slots[span.slot] = Slot { serial: 0, size_or_next: @first_freed }
  @first_freed = span.slot
}

pub fn Pool.reset(edit self) {
  @most_used_before_reset = max(@most_used_before_reset, @first_unused)
  @first_unused = 0
  @first_freed = @slots.size
}

// An unused slot is taken only when the free list is empty, so their count is the most that were
// held at once.
pub fn Pool.high_water(self) -> Size { max(@most_used_before_reset, @first_unused) * @block_size }
