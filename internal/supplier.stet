// A placed leaf at run time: a pool, a stack or a heap, with the counts that all three need.
import ./byte_range { ByteRange }
import ./guard { find_damage, is_damage }
import ./heap { Heap, heap_holds_no_more_than_it_uses, heap_span_is_placed, heap_spans_are_apart }
import ./layout { Placed }
import ./pool { Pool, pool_holds_no_more_than_it_uses }
import ./span { Serial, Span, footprint }
import ./stack { Stack, stack_holds_no_more_than_it_uses }
import ./tree { Kind }

// It has a pool, a stack and maybe a heap, and only the one that its leaf asks for has any room.
// The others hold nothing, refuse everything and count 0. So a call never tests the leaf's kind. It
// asks the pool, the stack and then the heap, until one has the slot or the room, or it adds up all
// three.
//
// A variant would be plainer, but it made bench/server.stet's buffers about 15% slower. Here the
// test that a slot is in range also tells the kind. The heap is boxed to keep the others small.
pub type Supplier {
  pool: Pool,
  pub readonly allocations: Int = 0,
  pub readonly frees: Int = 0,
  pub readonly live_bytes: Int = 0,
  stack: Stack,
  pub readonly heap: Box<Heap>? = none,
  pub readonly placed: Placed,
  pub readonly last_serial: ProofOnly<Int> = proof_only(0),
}
  claim @keeps_to_its_room() and 0 <= @frees <= @allocations
  claim @live_blocks() == @pool.held_count() + @stack.held_count() + (@heap?.held_count() else 0)
  claim @live_bytes == @pool.held_bytes() + @stack.held_bytes() + (@heap?.held_bytes() else 0)
  claim @stack.newest() <= @last_serial
  claim every span: Span {
    if @holds(span) {
      span.serial <= @last_serial and span.size <= @placed.sizes().high
    }
  }
  claim every method {
    @placed == old @placed and @most_used() == max((old self).most_used(), @used())
  }
  claim every method except [allocate] { @allocations == old @allocations }

internal fn Supplier.new(take placed: Placed) -> Supplier {
  proved require placed.end + placed.leaf.padding <= Size.largest()
  claim result.placed == placed and result.last_serial == 0 and result.most_used() == 0
  claim result.allocations == 0
    and result.frees == 0
    and every span: Span { not result.holds(span) }

  padding = placed.leaf.padding
  match placed.leaf.source {
    :stack(source) => {
      alignment = source.alignment_or_default()
      stack = Stack.new(placed.start, placed.end, alignment, source.max_blocks, padding)
      Supplier { pool: Pool.new(0, 0, 0), stack, placed }
    }
    :pool(size) => {
      pool = Pool.new(placed.start + padding, size, (placed.end - placed.start) / size)
      Supplier { pool, stack: Stack.new(0, 0, 1, 0), placed }
    }
    :heap(source) => {
      room = ByteRange { start: placed.start, end: placed.end }
      heap = Heap.new(room, source.alignment_or_default(), source.max_blocks, padding)
      Supplier { pool: Pool.new(0, 0, 0), stack: Stack.new(0, 0, 1, 0), heap: Box.of(heap), placed }
    }
  }
}

pub fn Supplier.padding(self) -> Size { @placed.leaf.padding }
pub fn Supplier.live_blocks(self) -> Int { @allocations - @frees }

// `is_front` is true where the table asks its front, which is always a stack. Each caller passes a
// literal, so the front's inlined copy has none of the pool's or the heap's code.
internal inline fn Supplier.allocate(
  edit self,
  size: Size,
  serial: Serial,
  is_front: Bool,
) -> Span? {
  proved require @last_serial < serial and @placed.sizes().has(size)
  proved require @is_stack() or not is_front
  claim (result is not none) == (old self).has_room_for(size)
  claim if result is none { identical(self, old self) }
  claim if result is some(span) {
    span.size == size and span.serial == serial and @has_added(span, old self)
  }

  from_pool = if is_front { none } else { @pool.allocate(size, serial) }
  span = from_pool else @stack.allocate(size, serial) else {
    if is_front { return none }
    edit heap = @heap else return none
    try heap.allocate(size, serial)
  }

  proof pool_holds_no_more_than_it_uses(@pool)
  proof stack_holds_no_more_than_it_uses(@stack)
  prove @pool.held_count() * @pool.block_size <= Size.largest()
  proof if @heap is some(heap) { heap_holds_no_more_than_it_uses(heap.value) }
  prove @live_bytes + size
    == @pool.held_bytes() + @stack.held_bytes() + (@heap?.held_bytes() else 0)
  @allocations += 1
  @live_bytes += size
  @last_serial = proof_only(serial)
  span
}

pub inline fn Supplier.holds(self, span: Span) -> Bool {
  if @pool.has_slot(span.slot) { return @pool.holds(span) }
  if @stack.has_slot(span.slot) { return @stack.holds(span) }
  @heap is some(heap) and heap.holds(span)
}

// Returns the lowest damage to its spans, or else the memory's size. A stack can be asked about
// just those after a serial.
internal inline fn Supplier.lowest_damage(self, after: Int?, memory: [u8]) -> Size {
  spec serial = after else 0
  proved require @placed.end <= memory.size and serial >= 0 and (after is none or @is_stack())
  claim result == memory.size or (result < memory.size and @is_damage_after(serial, memory, result))
  claim every at in 0..result { not @is_damage_after(serial, memory, at) }

  // A search of all its slots would be slow to reach a stack's few newest spans.
  if after is some(newest_kept) { return @stack.lowest_damage(newest_kept, memory) }

  if @pool.has_slot(0) { return @lowest_damage_in(:pool, memory) }
  if @stack.has_slot(0) { return @lowest_damage_in(:stack, memory) }
  if @heap is not none { @lowest_damage_in(:heap, memory) } else { memory.size }
}

// Searches every slot. Each caller passes its kind as a literal, and so gets a copy for just that
// kind, since a test at each slot made a reset slower.
inline fn Supplier.lowest_damage_in(self, kind: Kind, memory: [u8]) -> Size {
  proved require @is_of(kind) and @placed.end <= memory.size
  claim result == memory.size or (result < memory.size and @is_damage_after(0, memory, result))
  claim every at in 0..result { not @is_damage_after(0, memory, at) }

  padding = @padding()
  var lowest: Size = memory.size
  for slot in 0..@slots_in_use(kind) {
    invariant lowest == memory.size
      or (kind == :heap and lowest < memory.size and @is_damage_after(0, memory, lowest))
    invariant every span: Span {
      if span.slot < slot and @holds(span) {
        every at in 0..lowest { not is_damage(memory, span.offset, span.size, padding, at) }
      }
    }

    span = @span_in(kind, slot) else continue
    proof span_is_in_room(self, span)
    offset = find_damage(memory, span, padding) else continue

    // A higher slot's span is higher in the region, except in a heap.
    if kind != :heap { return offset }
    lowest = min(lowest, offset)
  }

  lowest
}

// Every held span is in a slot below this, which grows only with the spans since the last reset.
inline fn Supplier.slots_in_use(self, kind: Kind) -> Size {
  match kind {
    :pool => @pool.free_list.first_unused
    :stack => @stack.depth
    else => @heap?.free_list.first_unused else 0
  }
}

// The span that's held in a slot, if any is.
inline fn Supplier.span_in(self, kind: Kind, slot: Size) -> Span? {
  proved require @is_of(kind)
  claim every span: Span { (span == result) == (span.slot == slot and @holds(span)) }

  match kind {
    :pool => @pool.span_in(slot)
    :stack => @stack.span_in(slot)
    else => try @heap?.span_in(slot)
  }
}

internal inline fn Supplier.free(edit self, span: Span) {
  proved require @holds(span)
  claim every other: Span { @holds(other) == (other != span and (old self).holds(other)) }
  claim @live_blocks() == (old self).live_blocks() - 1
    and @live_bytes == old @live_bytes - span.size

  proof counts_fit_in_room(self)
  if @pool.has_slot(span.slot) {
    @pool.free(span)
  } else if @stack.has_slot(span.slot) {
    @stack.free(span)
  } else if edit @heap is some(heap) {
    heap.free(span)
  }

  @frees += 1
  @live_bytes -= span.size
}

internal fn Supplier.shrink(edit self, span: Span, size: Size) {
  proved require @holds(span) and size <= span.size
  claim every other: Span {
    @holds(other) == (other == span.with_size(size) or (other != span and (old self).holds(other)))
  }

  claim @counts_fell_by(span.size - size, old self) and @last_serial == old @last_serial

  proof counts_fit_in_room(self)
  if @pool.has_slot(span.slot) {
    @pool.shrink(span, size)
  } else if @stack.has_slot(span.slot) {
    @stack.shrink(span, size)
  } else if edit @heap is some(heap) {
    heap.shrink(span, size)
  }

  @live_bytes -= span.size - size
}

// Frees all of a stack's spans that are newer than a serial.
internal fn Supplier.rewind(edit self, serial: Int) {
  proved require serial >= 0
  claim if @is_stack() { @has_rewound(serial, old self) }

  proof counts_fit_in_room(self)  // The counts aren't negative, so they can't overflow below.
  (spans, bytes) = @stack.rewind(serial)
  @frees += spans
  @live_bytes -= bytes
}

pub inline fn Supplier.reset(edit self) {
  claim @is_unused() and every span: Span { not @holds(span) }

  // A large tree is often mostly idle, so this test is kept short.
  if @slots_in_use(:pool) + @slots_in_use(:stack) == 0 and @heap is none { return }

  if @pool.has_slot(0) {
    @pool.reset()
  } else if @stack.has_slot(0) {
    @stack.reset()
  } else if edit @heap is some(heap) {
    heap.reset()
  }

  @frees = @allocations
  @live_bytes = 0
}

pub fn Supplier.high_water(self) -> Int {
  claim result == @most_used()

  @pool.high_water() + @stack.high_water() + (@heap?.high_water else 0)
}

pub spec fn Supplier.is_stack(self) -> Bool { @placed.leaf.source is :stack(_) }

spec fn Supplier.is_of(self, kind: Kind) -> Bool {
  match @placed.leaf.source {
    :pool(_) => kind == :pool
    :stack(_) => kind == :stack
    :heap(_) => kind == :heap
  }
}

pub spec fn Supplier.is_unused(self) -> Bool {
  @pool.is_unused() and @stack.is_empty() and (@heap?.is_unused() else true)
}

// The bytes of its room that can't be handed out now, and the most that there have been.
pub spec fn Supplier.used(self) -> Int {
  @pool.held_count() * @pool.block_size + @stack.used() + (@heap?.used else 0)
}

pub spec fn Supplier.most_used(self) -> Int {
  @pool.most_held() * @pool.block_size + @stack.most_used() + (@heap?.high_water else 0)
}

pub spec fn Supplier.has_room_for(self, size: Size) -> Bool {
  (footprint(size, @padding()) <= @pool.block_size and @pool.held_count() < @pool.block_count())
    or @stack.has_room_for(size)
    or (@heap?.has_room_for(size) else false)
}

pub spec fn Supplier.can_serve(self, size: Size) -> Bool {
  @placed.sizes().has(size) and @has_room_for(size)
}

// It's true of any span unless this is a heap.
pub spec fn Supplier.fits_best(self, span: Span) -> Bool { @heap?.fits_best(span) else true }

pub spec fn Supplier.is_damage_after(self, serial: Int, memory: [u8], at: Int) -> Bool {
  any span: Span {
    @holds(span)
      and span.serial > serial
      and is_damage(memory, span.offset, span.size, @padding(), at)
  }
}

// Whether it holds just what it did before, and this span too.
pub spec fn Supplier.has_added(self, span: Span, before: Supplier) -> Bool {
  opaque
  not before.holds(span)
    and @placed == before.placed
    and before.fits_best(span)
    and @last_serial == span.serial
    and @allocations == before.allocations + 1
    and @frees == before.frees
    and @live_bytes == before.live_bytes + span.size
    and every other: Span { @holds(other) == (other == span or before.holds(other)) }
}

pub spec fn Supplier.has_rewound(self, serial: Int, before: Supplier) -> Bool {
  @placed == before.placed and @last_serial == before.last_serial and every span: Span {
    @holds(span) == (span.serial <= serial and before.holds(span))
  }
}

// Whether it has this many fewer live bytes, and its other counts are as they were.
pub spec fn Supplier.counts_fell_by(self, bytes: Int, before: Supplier) -> Bool {
  @live_bytes == before.live_bytes - bytes
    and @allocations == before.allocations
    and @frees == before.frees
    and @most_used() == before.most_used()
}

// The numbers that the pool, the stack and any heap keep for themselves are those of the leaf's
// room.
spec fn Supplier.keeps_to_its_room(self) -> Bool {
  room = @placed.end - @placed.start
  match @placed.leaf.source {
    :stack(source) => @pool.block_count() == 0
      and @heap is none
      and @stack.end_offset == @placed.end + @placed.leaf.padding
      and @stack.room == room
      and @stack.padding == @placed.leaf.padding
      and @stack.alignment == source.alignment_or_default()
      and @stack.max_blocks == source.max_blocks
    :pool(size) => @stack.room == 0
      and @heap is none
      and @pool.first_offset == @placed.start + @placed.leaf.padding
      and @pool.block_size == size
      and size > 0
      and @pool.block_count() == room / size
    :heap(source) => @pool.block_count() == 0
      and @stack.room == 0
      and @heap is some(heap)
      and heap.tiling.room == ByteRange { start: @placed.start, end: @placed.end }
      and heap.padding == @placed.leaf.padding
      and heap.alignment == source.alignment_or_default()
      and heap.max_blocks == source.max_blocks
  }
}

pub proof fn span_is_in_room(supplier: Supplier, span: Span) {
  require supplier.holds(span)

  spec start = span.offset - supplier.padding()
  claim supplier.placed.start <= start
    and start + footprint(span.size, supplier.padding()) <= supplier.placed.end

  if supplier.heap is some(heap) { heap_span_is_placed(heap.value, span) }
}

pub proof fn spans_are_apart(supplier: Supplier, a: Span, b: Span) {
  require supplier.holds(a), supplier.holds(b), a != b
  claim a.offset + footprint(a.size, supplier.padding()) <= b.offset
    or b.offset + footprint(b.size, supplier.padding()) <= a.offset

  if supplier.heap is some(heap) { heap_spans_are_apart(heap.value, a, b) }
}

pub proof fn span_is_aligned(supplier: Supplier, span: Span, alignment: Size) {
  require supplier.holds(span),
    supplier.placed.leaf.delivers(alignment),
    supplier.placed.start % alignment == 0
  claim span.offset % alignment == 0

  if supplier.heap is some(heap) { heap_span_is_placed(heap.value, span) }
}

pub proof fn unused_holds_no_span(supplier: Supplier, span: Span) {
  require supplier.last_serial <= 0
  claim not supplier.holds(span)
}

pub proof fn adds_no_other(before: Supplier, after: Supplier, span: Span, other: Span) {
  require after.has_added(span, before)
  claim after.holds(other) == (other == span or before.holds(other))
}

pub proof fn added_span_fits_best(before: Supplier, after: Supplier, span: Span) {
  require after.has_added(span, before)
  claim before.fits_best(span)
}

pub proof fn has_room_only_for_its_sizes(supplier: Supplier, size: Size) {
  claim supplier.can_serve(size)
    == (supplier.placed.leaf.sizes.has(size) and supplier.has_room_for(size))
}

pub proof fn keeps_only_older(before: Supplier, after: Supplier, serial: Int, span: Span) {
  require after.has_rewound(serial, before)
  claim after.holds(span) == (span.serial <= serial and before.holds(span))
}

pub proof fn counts_fit_in_room(supplier: Supplier) {
  claim 0 <= supplier.live_blocks() <= supplier.used()
    and 0 <= supplier.live_bytes <= supplier.used()
  claim supplier.used() <= supplier.most_used() <= supplier.placed.end - supplier.placed.start

  pool_holds_no_more_than_it_uses(supplier.pool)
  stack_holds_no_more_than_it_uses(supplier.stack)
  if supplier.heap is some(heap) { heap_holds_no_more_than_it_uses(heap.value) }
}
