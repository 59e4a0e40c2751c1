// Hands out spans of any size, which may be freed in any order.
import ./byte_range { ByteRange }
import ./free_list { FreeList, Slot, held_bytes_of, held_count_of }
import ./span { Serial, Span, bytes_taken, footprint, rounded_footprint }
import ./tiling {
  Tiling, an_empty_room_is_one_gap, free_bytes_are_in_a_gap, nothing, runs_fit_in_room,
}

// A span has the same slot in the free list and in the tiling, which keeps slot 0 for itself.
pub type Heap {
  pub readonly alignment: Size,
  pub readonly padding: Size,
  pub readonly tiling: Tiling,
  pub readonly free_list: FreeList,
  // The bytes that the held spans take, with their guards and rounding.
  pub readonly used: Size = 0,
  pub readonly high_water: Size = 0,
  pub readonly max_blocks: ProofOnly<Size>,
} where alignment.is_power_of_two()
  claim @free_list.slots.size == 1 + min(@max_blocks, @tiling.room.size() / @takes(0))
  claim @tiling.room.end + @padding <= Size.largest()
  claim @tiling.runs.size == @free_list.slots.size and @free_list.first_slot == 1
  // The tiling's runs are just those that the held spans take.
  claim every slot, run in @tiling.runs {
    if @free_list.is_held(slot) {
      run.size() == @takes(@free_list.slots[slot].size_or_next)
        and (run.start - @tiling.room.start) % @alignment == 0
    } else {
      run == nothing
    }
  }
  claim @used == @tiling.runs.sum(run => run.size()) and @used <= @high_water <= @tiling.room.size()

// The heap holds at most max_blocks spans at a time, and leaves `padding` bytes on each side of
// one.
internal fn Heap.new(
  room: ByteRange,
  alignment: Size,
  max_blocks: Size,
  padding: Size = 0,
) -> Heap {
  require alignment.is_power_of_two(), room.start < room.end
  proved require room.end + padding <= Size.largest()
  claim result.tiling.room == room and result.alignment == alignment
  claim result.padding == padding and result.max_blocks == max_blocks
  claim result.is_unused() and result.high_water == 0

  most_blocks = min(max_blocks, room.size() / bytes_taken(0, padding, alignment))
  free_list = FreeList.new(1 + most_blocks, first_slot: 1)
  tiling = Tiling.new(room, free_list.slots.size)
  Heap { alignment, padding, tiling, free_list, max_blocks: proof_only(max_blocks) }
}

internal fn Heap.allocate(edit self, size: Size, serial: Serial) -> Span? {
  claim never panics except ["deep recursion"]
  claim @has_room_of(old self)
  claim (result is not none) == (old self).has_room_for(size)
  claim if result is none { identical(self, old self) }
  claim if result is some(span) {
    span.size == size and span.serial == serial and @holds(span) and not (old self).holds(span)
  }

  claim if result is some(span) { (old self).fits_best(span) }
  claim every other: Span { other == result or @holds(other) == (old self).holds(other) }
  claim if result is not none { @held_count() == (old self).held_count() + 1 }
  claim if result is not none { @held_bytes() == (old self).held_bytes() + size }
  claim @high_water == max(old @high_water, @used)

  proof slots_suffice(self, size)
  slot = try @free_list.next_vacant()
  taken = try Size.of(bytes_taken(size, @padding, @alignment))
  start = try @tiling.take_run(slot, taken)
  proof gap_is_aligned(old self, start)
  proof runs_fit_in_room(@tiling)

  @free_list.fill(slot, serial, size)
  @used = Size.of(@used + taken) else panic("a heap's spans fit in its room")
  @high_water = max(@high_water, @used)
  prove every other in 0..@free_list.slots.size {
    other == slot
      or (@free_list.slots[other] == (old @free_list.slots)[other]
        and @tiling.runs[other] == (old @tiling.runs)[other])
  }

  Span { slot, serial, offset: @offset_at(start), size }
}

pub fn Heap.holds(self, span: Span) -> Bool {
  @free_list.has(span) and span.offset == @tiling.start_of(span.slot) + @padding
}

// The span that's held in a slot, if any is.
pub inline fn Heap.span_in(self, slot: Size) -> Span? {
  claim every span: Span { (span == result) == (span.slot == slot and @holds(span)) }

  if not @free_list.is_held(slot) { return none }
  Slot { serial, size_or_next } = @free_list.slots[slot]
  Span { slot, serial, offset: @offset_at(@tiling.start_of(slot)), size: size_or_next }
}

internal fn Heap.free(edit self, span: Span) {
  proved require @holds(span)
  claim never panics except ["deep recursion"]
  claim @has_room_of(old self) and @high_water == old @high_water
  claim every other: Span { @holds(other) == (other != span and (old self).holds(other)) }
  claim @held_count() == (old self).held_count() - 1
  claim @held_bytes() == (old self).held_bytes() - span.size

  if span.slot >= @free_list.slots.size { panic("a span that's held has a slot") }
  @tiling.give_back(span.slot)
  proof runs_fit_in_room(@tiling)
  @free_list.vacate(span)
  @used = Size.of(@used - bytes_taken(span.size, @padding, @alignment))
    else panic("a span that's held is counted as used")
}

internal fn Heap.shrink(edit self, span: Span, size: Size) {
  proved require @holds(span) and size <= span.size
  claim never panics except ["deep recursion"]
  claim @has_room_of(old self) and @high_water == old @high_water
  claim every other: Span {
    @holds(other) == (other == span.with_size(size) or (other != span and (old self).holds(other)))
  }

  claim @held_count() == (old self).held_count()
  claim @held_bytes() == (old self).held_bytes() - (span.size - size)
  claim @used == old @used - @takes(span.size) + @takes(size)

  if span.slot >= @free_list.slots.size { panic("a span that's held has a slot") }
  prove @takes(size) <= @takes(span.size)
  prove @takes(span.size) == @tiling.runs[span.slot].size()
  kept = Size.of(bytes_taken(size, @padding, @alignment)) else panic("a span fits in its room")
  @tiling.shorten(span.slot, kept)
  proof runs_fit_in_room(@tiling)
  @free_list.resize(span, size)
  @used = Size.of(@used - bytes_taken(span.size, @padding, @alignment) + kept)
    else panic("a span that's held is counted as used")
}

pub fn Heap.reset(edit self) {
  claim never panics except ["deep recursion"]
  claim @has_room_of(old self) and @high_water == old @high_water and @is_unused()

  @tiling.reset()
  @free_list.reset()
  @used = 0
}

fn Heap.offset_at(self, start: Size) -> Size {
  Size.of(start + @padding) else panic("a span starts inside the region")
}

// The bytes of the room that a span of this size takes.
pub spec fn Heap.takes(self, size: Size) -> Int { rounded_footprint(size, @padding, @alignment) }

pub spec fn Heap.is_unused(self) -> Bool { @free_list.is_unused() }
pub spec fn Heap.held_count(self) -> Int { @free_list.held_count() }
pub spec fn Heap.held_bytes(self) -> Int { @free_list.held_bytes() }

pub spec fn Heap.has_room_for(self, size: Size) -> Bool {
  @held_count() < @max_blocks and @tiling.has_gap_for(@takes(size))
}

pub spec fn Heap.fits_best(self, span: Span) -> Bool {
  opaque
  @tiling.is_best_fit(span.offset - @padding, @takes(span.size))
}

pub spec fn Heap.has_room_of(self, other: Heap) -> Bool {
  @tiling.room == other.tiling.room
    and @alignment == other.alignment
    and @padding == other.padding
    and @max_blocks == other.max_blocks
}

// The bytes that a span takes, with its guards and rounding.
pub spec fn Heap.is_run_of(self, run: ByteRange, span: Span) -> Bool {
  run.start == span.offset - @padding and run.size() == @takes(span.size)
}

// Whether these bytes are in the room, and no held span takes any of them.
pub spec fn Heap.is_free(self, bytes: ByteRange) -> Bool {
  @tiling.room.start <= bytes.start < bytes.end <= @tiling.room.end and every span: Span {
    not @holds(span)
      or span.offset - @padding + @takes(span.size) <= bytes.start
      or bytes.end <= span.offset - @padding
  }
}

// So all that the tiling proves of its runs is true of the held spans.
pub proof fn runs_are_the_held_spans(heap: Heap, slot: Size) {
  require slot < heap.tiling.runs.size

  spec run = heap.tiling.runs[slot]
  claim if heap.span_in(slot) is some(span) { heap.is_run_of(run, span) } else { run == nothing }
}

// `allocate` claims that it serves just the requests that it has room for.
pub proof fn free_bytes_that_fit_are_never_refused(heap: Heap, bytes: ByteRange, size: Size) {
  require heap.is_free(bytes), heap.takes(size) <= bytes.size(), heap.held_count() < heap.max_blocks
  claim heap.has_room_for(size)

  prove every slot, run in heap.tiling.runs {
    run == nothing or run.end <= bytes.start or bytes.end <= run.start
  } by {
    runs_are_the_held_spans(heap, slot)
  }

  free_bytes_are_in_a_gap(heap.tiling, bytes)
}

pub proof fn an_empty_heap_is_one_gap(heap: Heap) {
  require every span: Span { not heap.holds(span) }
  claim heap.tiling.gaps.count == 1 and heap.tiling.gaps.all().has(heap.tiling.room)

  prove every slot, run in heap.tiling.runs { run == nothing } by {
    runs_are_the_held_spans(heap, slot)
  }

  an_empty_room_is_one_gap(heap.tiling)
}

pub proof fn heap_span_is_placed(heap: Heap, span: Span) {
  require heap.holds(span)

  spec start = span.offset - heap.padding
  claim heap.tiling.room.start <= start
    and start + footprint(span.size, heap.padding) <= heap.tiling.room.end
  claim (start - heap.tiling.room.start) % heap.alignment == 0
}

pub proof fn heap_spans_are_apart(heap: Heap, a: Span, b: Span) {
  require heap.holds(a), heap.holds(b), a != b
  claim a.offset + footprint(a.size, heap.padding) <= b.offset
    or b.offset + footprint(b.size, heap.padding) <= a.offset
}

proof fn gap_is_aligned(heap: Heap, start: Int) {
  require heap.tiling.is_above_a_run(start)
  claim (start - heap.tiling.room.start) % heap.alignment == 0
}

// A heap runs out of slots before it runs out of room only if max_blocks limits them.
proof fn slots_suffice(heap: Heap, size: Size) {
  claim if heap.has_room_for(size) { 1 + heap.held_count() < heap.free_list.slots.size }

  fit_in_runs(heap, heap.free_list.first_unused)
  takes_no_less_than_empty(heap, size)
  prove if heap.has_room_for(size) { heap.used + heap.takes(size) <= heap.tiling.room.size() }
}

proof fn takes_no_less_than_empty(heap: Heap, size: Size) {
  claim heap.takes(0) <= heap.takes(size)
}

pub proof fn heap_holds_no_more_than_it_uses(heap: Heap) {
  claim heap.held_count() <= heap.used and 0 <= heap.held_bytes() <= heap.used

  fit_in_runs(heap, heap.free_list.first_unused)
}

proof fn fit_in_runs(heap: Heap, end: Int) {
  require 0 <= end <= heap.free_list.first_unused

  spec taken = heap.tiling.runs[..end].sum(run => run.size())
  claim held_count_of(heap.free_list.slots[..end]) * heap.takes(0) <= taken
  claim held_bytes_of(heap.free_list.slots[..end]) <= taken

  if end > 0 {
    fit_in_runs(heap, end - 1)
    takes_no_less_than_empty(heap, heap.free_list.slots[end - 1].size_or_next)
  }
}
