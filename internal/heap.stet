// Hands out spans of any size, which may be freed in any order.
import ./gap_index { Run }
import ./guard { find_damage }
import ./span { Serial, Span }
import ./tiling { Tiling }

// A vacant slot has a serial of 0, and holds the next slot on the free list in place of a size.
type Slot { serial: Int, size_or_next: Size }

// Slot 0 is the tiling's own, so it never has a span, and marks the end of the free list.
pub type Heap {
  pub readonly alignment: Size,
  pub readonly padding: Size,
  pub readonly tiling: Tiling,
  slots: List<Slot>,
  // The slots from here on are vacant without being on the free list.
  first_unused: Size = 1,
  first_freed: Size = 0,
  // The bytes that the held spans take, with their guards and rounding.
  pub readonly used: Size = 0,
  pub readonly high_water: Size = 0,
} where first_unused <= slots.size and alignment.is_power_of_two()

// The heap holds at most max_spans spans at a time, and leaves `padding` bytes on each side of one.
internal fn Heap.new(room: Run, alignment: Size, max_spans: Size, padding: Size = 0) -> Heap {
  require alignment.is_power_of_two(), room.start < room.end

  most_spans = min(max_spans, room.size() / bytes_taken(0, padding, alignment))
  slots = List.filled(1 + most_spans, Slot { serial: 0, size_or_next: 0 })
  Heap { alignment, padding, tiling: Tiling.new(room, slots.size), slots }
}

internal fn Heap.allocate(edit self, size: Size, serial: Serial) -> Span? {
  slot = if @first_freed > 0 { @first_freed } else { @first_unused }
  if slot >= @slots.size { return none }
  taken = try Size.of(bytes_taken(size, @padding, @alignment))
  start = try @tiling.take_run(slot, taken)

  if slot == @first_freed { @first_freed = @slots[slot].size_or_next } else { @first_unused += 1 }
  @slots[slot] = Slot { serial, size_or_next: size }
  @used = Size.of(@used + taken) else panic("a heap's spans fit in its room")
  @high_water = max(@high_water, @used)
  Span { slot, serial, offset: @offset_at(start), size }
}

pub fn Heap.holds(self, span: Span) -> Bool { @span_in(span.slot) == span }

// The span that's held in a slot, if any is.
fn Heap.span_in(self, slot: Size) -> Span? {
  if slot >= @first_unused or @slots[slot].serial <= 0 { return none }
  Slot { serial, size_or_next } = @slots[slot]
  Span { slot, serial, offset: @offset_at(@tiling.start_of(slot)), size: size_or_next }
}

internal fn Heap.free(edit self, span: Span) {
  if span.slot >= @slots.size { panic("a span that's held has a slot") }
  @tiling.give_back(span.slot)
  @slots[span.slot] = Slot { serial: 0, size_or_next: @first_freed }
  @first_freed = span.slot
  @used = Size.of(@used - bytes_taken(span.size, @padding, @alignment))
    else panic("a span that's held is counted as used")
}

pub fn Heap.reset(edit self) {
  @tiling.reset()
  @first_unused = 1
  @first_freed = 0
  @used = 0
}

// The slots aren't in the order of their spans, so each has to be checked.
internal fn Heap.find_lowest_damage(self, memory: [u8]) -> Size? {
  var lowest: Size? = none
  for slot in 0..@first_unused {
    span = @span_in(slot) else continue
    if find_damage(memory, span, @padding) is some(offset) {
      lowest = min(offset, lowest else offset)
    }
  }

  lowest
}

fn Heap.offset_at(self, start: Size) -> Size {
  Size.of(start + @padding) else panic("a span starts inside the region")
}

// An empty span still takes up space, so that no two spans start at the same byte.
fn bytes_taken(size: Size, padding: Size, alignment: Size) -> Int {
  require alignment.is_power_of_two()

  (max(size + 2 * padding, 1) + alignment - 1) & ~(alignment - 1)
}
