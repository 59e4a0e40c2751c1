// The slots where a pool or a heap records its spans, with a list of those that have been freed.
import ./span { Serial, Span }

// A vacant slot has a serial of 0, and holds the next slot on the list in place of a size.
pub data Slot { serial: Int, size_or_next: Size }

pub type FreeList {
  pub readonly slots: List<Slot>,
  // The slots below this one are never handed out.
  pub readonly first_slot: Size,
  // The slots from here on are vacant without being on the list, so a new one needn't link them.
  pub readonly first_unused: Size,
  // The head of the list. The number of slots marks its end.
  first_freed: Size,
  // The slots on the list, with its head last.
  freed: ProofOnly<List<Size>> = proof_only([]),
} where first_slot <= first_unused <= slots.size
  claim every slot in 0..@first_slot { @slots[slot].serial == 0 }
  // The list has each vacant slot once, and no other.
  claim every slot in @freed {
    @first_slot <= slot < @first_unused and @slots[slot].serial == 0
  }
  claim every j in 0..@freed.size {
    every i in 0..j { @freed[i] != @freed[j] }
  }
  claim @first_slot + @freed.size + @held_count() == @first_unused
  // The links agree with it.
  claim @first_freed == (@freed.last() else @slots.size)
  claim every i, slot in @freed {
    @slots[slot].size_or_next == if i == 0 { @slots.size } else { @freed[i - 1] }
  }
  claim every method {
    @slots.size == old @slots.size and @first_slot == old @first_slot
  }

pub fn FreeList.new(slot_count: Int, first_slot: Size = 0) -> FreeList {
  require first_slot <= slot_count
  claim result.slots.size == slot_count and result.first_slot == first_slot and result.is_unused()
  claim every slot in result.slots { slot.serial == 0 }

  slots = List.filled(slot_count, Slot { serial: 0, size_or_next: 0 })
  FreeList { slots, first_slot, first_unused: first_slot, first_freed: slot_count }
}

// The slot to fill next. The one that was freed last goes first, since it's the likeliest to be in
// the cache.
pub inline fn FreeList.next_vacant(self) -> Size? {
  claim (result is none) == (@first_slot + @held_count() == @slots.size)
  claim if result is some(slot) { @first_slot <= slot < @slots.size and not @is_held(slot) }

  if @first_freed < @slots.size { return @first_freed }
  if @first_unused < @slots.size { @first_unused } else { none }
}

internal inline fn FreeList.fill(edit self, slot: Size, serial: Serial, size: Size) {
  proved require slot == @next_vacant()
  claim @slots == (old @slots).with_item_at(slot, Slot { serial, size_or_next: size })
  claim @first_unused == max(old @first_unused, slot + 1) <= old @first_unused + 1
  claim @first_unused == max(old @first_unused, @first_slot + @held_count())
  claim @held_count() == (old self).held_count() + 1
  claim @held_bytes() == (old self).held_bytes() + size

  if @first_freed < @slots.size {
    @first_freed = @slots[slot].size_or_next
    @freed = proof_only(@freed[..@freed.size - 1])
  } else {
    @first_unused += 1
  }

  @slots[slot] = Slot { serial, size_or_next: size }
}

// Whether the span's slot has its serial and its size. The owner checks its offset.
pub inline fn FreeList.has(self, span: Span) -> Bool {
  span.slot < @first_unused
    and @slots[span.slot] == Slot { serial: span.serial, size_or_next: span.size }
}

pub inline fn FreeList.is_held(self, slot: Size) -> Bool {
  slot < @first_unused and @slots[slot].serial > 0
}

internal inline fn FreeList.vacate(edit self, span: Span) {
  proved require @has(span)
  claim @slots == (old @slots).with_item_at(span.slot, @slots[span.slot])
  claim @slots[span.slot].serial == 0 and @first_unused == old @first_unused
  claim @held_count() == (old self).held_count() - 1
  claim @held_bytes() == (old self).held_bytes() - span.size

  @slots[span.slot] = Slot { serial: 0, size_or_next: @first_freed }
  @first_freed = span.slot
  @freed = proof_only(@freed + [span.slot])
}

internal inline fn FreeList.resize(edit self, span: Span, size: Size) {
  proved require @has(span)
  claim @slots
    == (old @slots).with_item_at(span.slot, Slot { serial: span.serial, size_or_next: size })
  claim @first_unused == old @first_unused and @held_count() == (old self).held_count()
  claim @held_bytes() == (old self).held_bytes() - (span.size - size)

  @slots[span.slot].size_or_next = size
}

pub fn FreeList.reset(edit self) {
  claim @is_unused() and @slots == old @slots

  @first_unused = @first_slot
  @first_freed = @slots.size
  @freed = proof_only([])
}

pub spec fn FreeList.is_unused(self) -> Bool { @first_unused == @first_slot }
pub spec fn FreeList.held_count(self) -> Int { held_count_of(@slots[..@first_unused]) }
pub spec fn FreeList.held_bytes(self) -> Int { held_bytes_of(@slots[..@first_unused]) }
pub spec fn held_count_of(slots: [Slot]) -> Int { slots.count(slot => slot.serial > 0) }

pub spec fn held_bytes_of(slots: [Slot]) -> Int {
  slots.sum(slot => if slot.serial > 0 { slot.size_or_next } else { 0 })
}
