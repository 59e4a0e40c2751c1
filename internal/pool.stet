// Hands out blocks of one size, and keeps the freed ones on a free list.
import ./span { Serial, Span }

// A vacant slot has a serial of 0, and holds the next slot on the free list in place of a size.
type Slot { serial: Int, size_or_next: Size }

// The `where` spares each call the overflow guards on a slot's offset.
pub type Pool {
  pub readonly first_offset: Size,
  pub readonly block_size: Size,
  slots: List<Slot>,
  // The slots from here on are vacant without being on the free list, so a new pool needn't link
  // them.
  pub readonly first_unused: Size = 0,
  // The head of the free list. The number of slots marks its end.
  first_freed: Size,
  most_used_before_reset: Size = 0,
  // The slots on the free list, with its head last.
  freed: ProofOnly<List<Size>> = proof_only([]),
} where first_unused <= slots.size and first_offset + slots.size * block_size <= Size.largest()
  claim @most_used_before_reset <= @slots.size
  claim every slot in @slots { slot.serial <= 0 or slot.size_or_next <= @block_size }
  // The free list has each vacant slot once, and no other.
  claim every slot in @freed { slot < @first_unused and @slots[slot].serial == 0 }
  claim every j in 0..@freed.size {
    every i in 0..j { @freed[i] != @freed[j] }
  }
  claim @freed.size + held_in(@slots[..@first_unused]) == @first_unused
  // The links agree with it.
  claim @first_freed == (@freed.last() else @slots.size)
  claim every i, slot in @freed {
    @slots[slot].size_or_next == if i == 0 { @slots.size } else { @freed[i - 1] }
  }

// `first_offset` is the start of the room, plus any guard bytes before a block.
internal fn Pool.new(first_offset: Size, block_size: Size, block_count: Size) -> Pool {
  proved require first_offset + block_count * block_size <= Size.largest()
  claim result.first_offset == first_offset and result.block_size == block_size
  claim result.block_count() == block_count and result.is_unused() and result.most_held() == 0

  slots = List.filled(block_count, Slot { serial: 0, size_or_next: 0 })
  Pool { first_offset, block_size, slots, first_freed: block_count }
}

// The block that was freed last goes first, since it's the likeliest to be in the cache.
internal inline fn Pool.allocate(edit self, size: Size, serial: Serial) -> Span? {
  proved require size <= @block_size or @block_count() == 0
  claim @has_room_of(old self)
  claim (result is none) == ((old self).held_count() == @block_count())
  claim if result is none { identical(self, old self) }
  claim if result is some(span) {
    span.size == size and span.serial == serial and @holds(span) and not (old self).holds(span)
  }

  claim every other: Span { other == result or @holds(other) == (old self).holds(other) }
  claim if result is not none { @held_count() == (old self).held_count() + 1 }
  claim if result is not none { @held_bytes() == (old self).held_bytes() + size }
  claim @most_held() == max((old self).most_held(), @held_count())

  var slot: Size = @first_freed
  if slot < @slots.size {
    @first_freed = @slots[slot].size_or_next
    @freed = proof_only(@freed[..@freed.size - 1])
  } else {
    if @first_unused >= @slots.size { return none }
    slot = @first_unused
    @first_unused += 1
  }

  @slots[slot] = Slot { serial, size_or_next: size }
  Span { slot, serial, offset: @first_offset + slot * @block_size, size }
}

// Whether the slot has been used since the last reset.
pub inline fn Pool.has_slot(self, slot: Size) -> Bool { slot < @first_unused }

pub inline fn Pool.holds(self, span: Span) -> Bool {
  span.slot < @first_unused
    and @slots[span.slot] == Slot { serial: span.serial, size_or_next: span.size }
    and span.offset == @first_offset + span.slot * @block_size
}

// The span that's held in a slot, if any is.
pub fn Pool.span_in(self, slot: Size) -> Span? {
  claim every span: Span { (span == result) == (span.slot == slot and @holds(span)) }

  if not @has_slot(slot) or @slots[slot].serial <= 0 { return none }
  Slot { serial, size_or_next } = @slots[slot]
  Span { slot, serial, offset: @first_offset + slot * @block_size, size: size_or_next }
}

internal inline fn Pool.free(edit self, span: Span) {
  proved require @holds(span)
  claim @has_room_of(old self) and @most_held() == (old self).most_held()
  claim every other: Span { @holds(other) == (other != span and (old self).holds(other)) }
  claim @held_count() == (old self).held_count() - 1
  claim @held_bytes() == (old self).held_bytes() - span.size

  @slots[span.slot] = Slot { serial: 0, size_or_next: @first_freed }
  @first_freed = span.slot
  @freed = proof_only(@freed + [span.slot])
}

// The span keeps its whole block.
internal fn Pool.shrink(edit self, span: Span, size: Size) {
  proved require @holds(span) and size <= span.size
  claim @has_room_of(old self) and @most_held() == (old self).most_held()
  claim every other: Span {
    @holds(other) == (other == span.with_size(size) or (other != span and (old self).holds(other)))
  }

  claim @held_count() == (old self).held_count()
  claim @held_bytes() == (old self).held_bytes() - (span.size - size)

  @slots[span.slot].size_or_next = size
}

pub fn Pool.reset(edit self) {
  claim @has_room_of(old self) and @most_held() == (old self).most_held() and @is_unused()

  @most_used_before_reset = max(@most_used_before_reset, @first_unused)
  @first_unused = 0
  @first_freed = @slots.size
  @freed = proof_only([])
}

// An unused slot is taken only when the free list is empty, so their count is the most that were
// held at once.
pub fn Pool.high_water(self) -> Size {
  claim result == @most_held() * @block_size

  max(@most_used_before_reset, @first_unused) * @block_size
}

pub spec fn Pool.block_count(self) -> Int { @slots.size }
pub spec fn Pool.is_unused(self) -> Bool { @first_unused == 0 }
pub spec fn Pool.most_held(self) -> Int { max(@most_used_before_reset, @first_unused) }
pub spec fn Pool.held_count(self) -> Int { held_in(@slots[..@first_unused]) }

pub spec fn Pool.held_bytes(self) -> Int {
  @slots[..@first_unused].sum(slot => if slot.serial > 0 { slot.size_or_next } else { 0 })
}

spec fn held_in(slots: [Slot]) -> Int { slots.count(slot => slot.serial > 0) }

pub spec fn Pool.has_room_of(self, other: Pool) -> Bool {
  @first_offset == other.first_offset
    and @block_size == other.block_size
    and @slots.size == other.slots.size
}

pub proof fn pool_holds_no_more_than_it_uses(pool: Pool) {
  claim 0 <= pool.held_bytes() <= pool.held_count() * pool.block_size

  fit_in_blocks(pool.slots[..pool.first_unused], pool.block_size)
}

proof fn fit_in_blocks(slots: [Slot], block_size: Int) {
  require every slot in slots { slot.serial <= 0 or slot.size_or_next <= block_size }
  claim slots.sum(slot => if slot.serial > 0 { slot.size_or_next } else { 0 })
    <= held_in(slots) * block_size
}
