// Hands out blocks of one size, and keeps the freed ones on a free list.
import ./free_list { FreeList, Slot, held_bytes_of, held_count_of }
import ./span { Serial, Span }

// The `where` spares each call the overflow guards on a slot's offset.
pub type Pool {
  pub readonly first_offset: Size,
  pub readonly block_size: Size,
  pub readonly free_list: FreeList,  // It has a slot for each block.
  most_used_before_reset: Size = 0,
} where first_offset + free_list.slots.size * block_size <= Size.largest()
  claim @free_list.first_slot == 0 and @most_used_before_reset <= @block_count()
  claim every slot in @free_list.slots { slot.serial <= 0 or slot.size_or_next <= @block_size }

// `first_offset` is the start of the room, plus any guard bytes before a block.
internal fn Pool.new(first_offset: Size, block_size: Size, block_count: Size) -> Pool {
  proved require first_offset + block_count * block_size <= Size.largest()
  claim result.first_offset == first_offset and result.block_size == block_size
  claim result.block_count() == block_count and result.is_unused() and result.most_held() == 0

  Pool { first_offset, block_size, free_list: FreeList.new(block_count) }
}

internal inline fn Pool.allocate(edit self, size: Size, serial: Serial) -> Span? {
  proved require size <= @block_size or @block_count() == 0
  claim @has_room_of(old self)
  claim (result is none) == ((old self).held_count() == @block_count())
  claim if result is none { identical(self, old self) }
  claim if result is some(span) {
    span.size == size and span.serial == serial and @holds(span) and not (old self).holds(span)
  }

  claim every other: Span { other == result or @holds(other) == (old self).holds(other) }
  claim if result is not none { @held_count() == (old self).held_count() + 1 }
  claim if result is not none { @held_bytes() == (old self).held_bytes() + size }
  claim @most_held() == max((old self).most_held(), @held_count())

  slot = try @free_list.next_vacant()
  @free_list.fill(slot, serial, size)
  Span { slot, serial, offset: @first_offset + slot * @block_size, size }
}

// Whether the slot has been used since the last reset.
pub inline fn Pool.has_slot(self, slot: Size) -> Bool { slot < @free_list.first_unused }

pub inline fn Pool.holds(self, span: Span) -> Bool {
  @free_list.has(span) and span.offset == @first_offset + span.slot * @block_size
}

// The span that's held in a slot, if any is.
pub fn Pool.span_in(self, slot: Size) -> Span? {
  claim every span: Span { (span == result) == (span.slot == slot and @holds(span)) }

  if not @free_list.is_held(slot) { return none }
  Slot { serial, size_or_next } = @free_list.slots[slot]
  Span { slot, serial, offset: @first_offset + slot * @block_size, size: size_or_next }
}

internal inline fn Pool.free(edit self, span: Span) {
  proved require @holds(span)
  claim @has_room_of(old self) and @most_held() == (old self).most_held()
  claim every other: Span { @holds(other) == (other != span and (old self).holds(other)) }
  claim @held_count() == (old self).held_count() - 1
  claim @held_bytes() == (old self).held_bytes() - span.size

  @free_list.vacate(span)
}

// The span keeps its whole block.
internal fn Pool.shrink(edit self, span: Span, size: Size) {
  proved require @holds(span) and size <= span.size
  claim @has_room_of(old self) and @most_held() == (old self).most_held()
  claim every other: Span {
    @holds(other) == (other == span.with_size(size) or (other != span and (old self).holds(other)))
  }

  claim @held_count() == (old self).held_count()
  claim @held_bytes() == (old self).held_bytes() - (span.size - size)

  @free_list.resize(span, size)
}

pub fn Pool.reset(edit self) {
  claim @has_room_of(old self) and @most_held() == (old self).most_held() and @is_unused()

  @most_used_before_reset = max(@most_used_before_reset, @free_list.first_unused)
  @free_list.reset()
}

// An unused slot is taken only when the free list is empty, so their count is the most that were
// held at once.
pub fn Pool.high_water(self) -> Int {
  claim result == @most_held() * @block_size

  max(@most_used_before_reset, @free_list.first_unused) * @block_size
}

pub spec fn Pool.block_count(self) -> Int { @free_list.slots.size }
pub spec fn Pool.is_unused(self) -> Bool { @free_list.is_unused() }
pub spec fn Pool.most_held(self) -> Int { max(@most_used_before_reset, @free_list.first_unused) }
pub spec fn Pool.held_count(self) -> Int { @free_list.held_count() }
pub spec fn Pool.held_bytes(self) -> Int { @free_list.held_bytes() }

pub spec fn Pool.has_room_of(self, other: Pool) -> Bool {
  @first_offset == other.first_offset
    and @block_size == other.block_size
    and @block_count() == other.block_count()
}

pub proof fn pool_holds_no_more_than_it_uses(pool: Pool) {
  claim 0 <= pool.held_bytes() <= pool.held_count() * pool.block_size

  fit_in_blocks(pool.free_list.slots[..pool.free_list.first_unused], pool.block_size)
}

proof fn fit_in_blocks(slots: [Slot], block_size: Int) {
  require every slot in slots { slot.serial <= 0 or slot.size_or_next <= block_size }
  claim held_bytes_of(slots) <= held_count_of(slots) * block_size
}
