// Hands out spans of any size, one above another. They may be freed in any order, but a span's
// space only comes back once all those above it are freed too. So does the end of one that shrinks.
import ./guard { find_damage, is_damage }
import ./span { Serial, Span, bytes_taken, footprint, padded_size }

// The serial is 0 once the span is freed.
type Frame { serial: Int, offset: Size, size: Size }

// The `where` spares an allocation the guards on its offset and its frame.
pub type Stack {
  // The offset that a span would have if it started at the end of the room.
  pub readonly end_offset: Size,
  pub readonly room: Size,
  pub readonly alignment: Size,
  pub readonly padding: Size,
  // How much of the room is above the highest span.
  spare: Size,
  // The first `depth` frames are in use, and the last of those is never a freed one.
  frames: List<Frame>,
  pub readonly depth: Size = 0,
  // This is only brought up to date as space comes back, which saves work in each allocation.
  least_spare: Size,
  // A span that shrinks leaves a hole under the next frame. No frame from this slot up has one, so
  // most frees needn't work out where the span below ends.
  first_snug: Size = 0,
  pub readonly max_blocks: ProofOnly<Size>,
} where depth <= frames.size and spare <= end_offset and alignment.is_power_of_two()
  claim @spare <= @room <= @end_offset and @least_spare <= @room and @room % @alignment == 0
  // Each span, and then the spare room, starts at an aligned place above the span before it.
  claim every slot in 0..@depth { @is_place_of(slot, @frames[slot].offset) }
  claim @is_place_of(@depth, @end_offset - @spare)
  // It's the first such place, unless a span has shrunk under another.
  claim @first_snug <= @depth and @is_snug(@depth, @end_offset - @spare)
  claim every slot in @first_snug..@depth { @is_snug(slot, @frames[slot].offset) }
  claim @depth == 0 or @frames[@depth - 1].serial > 0
  claim every slot in 0..@depth {
    @frames[slot].serial >= 0 and @end_of(slot) <= @end_offset - @spare
  }
  // A higher span is a newer one.
  claim every upper in 0..@depth {
    every lower in 0..upper {
      @end_of(lower) <= @frames[upper].offset
        and (@frames[upper].serial == 0 or @frames[lower].serial < @frames[upper].serial)
    }
  }
  claim @frames.size == min(@max_blocks, @room / @least_footprint())

// The stack has the bytes from start up to end, and can record max_blocks spans at a time. It
// leaves `padding` bytes on each side of a span.
internal fn Stack.new(
  start: Size,
  end: Size,
  alignment: Size,
  max_blocks: Size,
  padding: Size = 0,
) -> Stack {
  require alignment.is_power_of_two(), start <= end, (end - start) % alignment == 0
  proved require end + padding <= Size.largest()
  claim result.end_offset == end + padding and result.room == end - start
  claim result.alignment == alignment
    and result.padding == padding
    and result.max_blocks == max_blocks
  claim result.is_empty() and result.most_used() == 0

  room = end - start
  most_blocks = min(max_blocks, room / bytes_taken(0, padding, alignment))
  frames = List.filled(most_blocks, Frame { serial: 0, offset: 0, size: 0 })
  Stack {
    end_offset: end + padding,
    room,
    alignment,
    padding,
    spare: room,
    frames,
    least_spare: room,
    max_blocks: proof_only(max_blocks),
  }
}

internal inline fn Stack.allocate(edit self, size: Size, serial: Serial) -> Span? {
  proved require @newest() < serial
  claim @has_room_of(old self) and @newest() <= serial
  claim (result is not none) == (old self).has_room_for(size)
  claim if result is none { identical(self, old self) }
  claim if result is some(span) {
    span.size == size and span.serial == serial and @holds(span) and not (old self).holds(span)
  }

  claim if result is some(span) { span.offset == @end_offset - old @spare }
  claim every other: Span { other == result or @holds(other) == (old self).holds(other) }
  claim if result is not none { @held_count() == (old self).held_count() + 1 }
  claim if result is not none { @held_bytes() == (old self).held_bytes() + size }
  claim @most_used() == max((old self).most_used(), @used())

  proof frames_suffice(self)

  // A full stack is asked again and again, so this quick test comes first.
  if size > @spare { return none }

  // This takes what bytes_taken gives, but it's quicker to round down the bytes that are left.
  left = @spare - padded_size(size, @padding)
  if left < 0 or @depth >= @frames.size { return none }

  span = Span { slot: @depth, serial, offset: @end_offset - @spare, size }
  @frames[@depth] = Frame { serial, offset: span.offset, size }
  @depth += 1
  @spare = left & ~(@alignment - 1)
  span
}

pub inline fn Stack.has_slot(self, slot: Size) -> Bool { slot < @depth }

pub inline fn Stack.holds(self, span: Span) -> Bool {
  span.slot < @depth
    and @frames[span.slot] == Frame { serial: span.serial, offset: span.offset, size: span.size }
}

// The span that's held in a slot, if any is.
pub fn Stack.span_in(self, slot: Size) -> Span? {
  claim every span: Span { (span == result) == (span.slot == slot and @holds(span)) }

  if slot >= @depth or @frames[slot].serial <= 0 { return none }
  Frame { serial, offset, size } = @frames[slot]
  Span { slot, serial, offset, size }
}

internal inline fn Stack.free(edit self, span: Span) {
  proved require @holds(span)
  claim @has_room_of(old self) and @most_used() == (old self).most_used()
  claim every other: Span { @holds(other) == (other != span and (old self).holds(other)) }
  claim @held_count() == (old self).held_count() - 1
  claim @held_bytes() == (old self).held_bytes() - span.size
  claim @newest() <= (old self).newest()

  if span.slot + 1 < @depth {
    @frames[span.slot].serial = 0
    return
  }

  var depth: Size = span.slot
  while depth > 0 and @frames[depth - 1].serial == 0 { depth -= 1 }
  @drop_from(depth)
}

internal fn Stack.shrink(edit self, span: Span, size: Size) {
  proved require @holds(span) and size <= span.size
  claim @has_room_of(old self) and @most_used() == (old self).most_used()
  claim every other: Span {
    @holds(other) == (other == span.with_size(size) or (other != span and (old self).holds(other)))
  }

  claim @held_count() == (old self).held_count()
  claim @held_bytes() == (old self).held_bytes() - (span.size - size)
  claim @newest() == (old self).newest()

  frame = Frame { serial: span.serial, offset: span.offset, size }
  if span.slot + 1 < @depth {
    @first_snug = max(@first_snug, span.slot + 2)
  } else {
    @least_spare = min(@least_spare, @spare)
    @spare = spare_above(frame, @end_offset, @padding, @alignment)
  }

  @frames[span.slot] = frame
}

pub fn Stack.reset(edit self) {
  claim @has_room_of(old self) and @most_used() == (old self).most_used() and @is_empty()

  @drop_from(0)
}

// Drops the frames from this one up, and gives back all the space above those that are left.
inline fn Stack.drop_from(edit self, depth: Size) {
  proved require depth <= @depth and (depth == 0 or @frames[depth - 1].serial > 0)
  claim @has_room_of(old self) and @most_used() == (old self).most_used()
  claim @depth == depth and @frames == old @frames

  if depth >= @depth { return }
  @least_spare = min(@least_spare, @spare)
  @spare = @end_offset - @frames[depth].offset
  if depth < @first_snug {
    @first_snug = depth
    if depth > 0 {
      @spare = spare_above(@frames[depth - 1], @end_offset, @padding, @alignment)
    }
  }

  @depth = depth
}

// How much of the room is above a frame.
inline fn spare_above(frame: Frame, end_offset: Size, padding: Size, alignment: Size) -> Int {
  require alignment.is_power_of_two()

  end_offset - frame.offset - bytes_taken(frame.size, padding, alignment)
}

pub fn Stack.high_water(self) -> Int {
  claim result == @most_used()

  @room - min(@least_spare, @spare)
}

// Returns the lowest damage to the spans that are newer than a serial, or else the memory's size.
// It goes down from the top, and stops at the first older span.
internal inline fn Stack.lowest_damage(self, serial: Int, memory: [u8]) -> Size {
  proved require serial >= 0
    and @padding <= @end_offset - @room
    and @end_offset - @padding <= memory.size
  claim result == memory.size or (result < memory.size and @is_damage_after(serial, memory, result))
  claim every at in 0..result { not @is_damage_after(serial, memory, at) }

  var lowest: Size = memory.size
  for slot in reverse 0..@depth {
    // The frames that are left lie below any damage so far, so what they have is lower still.
    invariant every below in 0..slot { @end_of(below) - @padding <= lowest }
    invariant lowest == memory.size
      or (lowest < memory.size and @is_damage_after(serial, memory, lowest))
    invariant every above in slot..@depth {
      frame = @frames[above]
      frame.serial <= serial or every at in 0..lowest {
        not is_damage(memory, frame.offset, frame.size, @padding, at)
      }
    }

    frame = @frames[slot]
    if frame.serial > serial {
      span = Span { slot, serial: frame.serial, offset: frame.offset, size: frame.size }
      if find_damage(memory, span, @padding) is some(offset) { lowest = offset }
    } else if frame.serial != 0 {
      break
    }
  }

  lowest
}

// Frees all the spans that are newer than a serial, and returns their number and their total size.
internal fn Stack.rewind(edit self, serial: Int) -> (Int, Int) {
  proved require serial >= 0
  claim @has_room_of(old self) and @most_used() == (old self).most_used()
  claim every span: Span {
    @holds(span) == (span.serial <= serial and (old self).holds(span))
  }

  claim @held_count() == (old self).held_count() - result.0
  claim @held_bytes() == (old self).held_bytes() - result.1
  claim @newest() <= (old self).newest()

  var depth: Size = @depth, freed_already = 0, bytes = 0
  while depth > 0 {
    invariant 0 <= bytes <= if depth < @depth { @end_offset - @frames[depth].offset } else { 0 }

    frame = @frames[depth - 1]
    if frame.serial > serial {
      bytes += frame.size
    } else if frame.serial == 0 {
      freed_already += 1
    } else {
      break
    }

    depth -= 1
  }

  spans = @depth - depth - freed_already
  @drop_from(depth)
  (spans, bytes)
}

pub spec fn Stack.is_empty(self) -> Bool { @depth == 0 }
pub spec fn Stack.used(self) -> Int { @room - @spare }
pub spec fn Stack.most_used(self) -> Int { max(@room - @least_spare, @used()) }
pub spec fn Stack.held_count(self) -> Int { @frames[..@depth].count(frame => frame.serial > 0) }

pub spec fn Stack.held_bytes(self) -> Int {
  @frames[..@depth].sum(frame => if frame.serial > 0 { frame.size } else { 0 })
}

pub spec fn Stack.has_room_for(self, size: Int) -> Bool {
  footprint(size, @padding) <= @spare and @depth < @max_blocks
}

pub spec fn Stack.is_damage_after(self, serial: Int, memory: [u8], at: Int) -> Bool {
  any span: Span {
    @holds(span)
      and span.serial > serial
      and is_damage(memory, span.offset, span.size, @padding, at)
  }
}

// The highest serial that it holds.
pub spec fn Stack.newest(self) -> Int {
  if @depth == 0 { 0 } else { @frames[@depth - 1].serial }
}

pub spec fn Stack.has_room_of(self, other: Stack) -> Bool {
  @end_offset == other.end_offset
    and @room == other.room
    and @alignment == other.alignment
    and @padding == other.padding
    and @max_blocks == other.max_blocks
}

// The offset that a span would have if it started where this frame's ends.
spec fn Stack.end_of(self, slot: Int) -> Int {
  require 0 <= slot < @frames.size

  @frames[slot].offset + footprint(@frames[slot].size, @padding)
}

spec fn Stack.is_place_of(self, slot: Int, offset: Int) -> Bool {
  require 0 <= slot <= @frames.size

  @end_offset - @room <= offset
    and (@end_offset - offset) % @alignment == 0
    and if slot == 0 { offset == @end_offset - @room } else { @end_of(slot - 1) <= offset }
}

spec fn Stack.is_snug(self, slot: Int, offset: Int) -> Bool {
  require 0 <= slot <= @frames.size

  slot == 0 or offset - @end_of(slot - 1) < @alignment
}

spec fn Stack.least_footprint(self) -> Int { footprint(0, @padding).round_up(@alignment) }

// A stack runs out of frames before it runs out of room only if max_blocks limits them.
proof fn frames_suffice(stack: Stack) {
  claim if footprint(0, stack.padding) <= stack.spare and stack.depth < stack.max_blocks {
    stack.depth < stack.frames.size
  }

  takes_least_footprints(stack, stack.depth, stack.end_offset - stack.spare)
}

proof fn takes_least_footprints(stack: Stack, slot: Int, offset: Int) {
  require 0 <= slot <= stack.depth, stack.is_place_of(slot, offset)
  claim stack.end_offset - stack.room + slot * stack.least_footprint() <= offset

  if slot > 0 {
    below = stack.frames[slot - 1].offset
    takes_least_footprints(stack, slot - 1, below)
    multiples_differ(offset - below, stack.least_footprint(), stack.alignment)
  }
}

proof fn multiples_differ(a: Int, b: Int, step: Int) {
  require step > 0, a % step == 0, b % step == 0
  claim a >= b or a + step <= b
}

pub proof fn stack_holds_no_more_than_it_uses(stack: Stack) {
  claim stack.held_count() <= stack.used() and 0 <= stack.held_bytes() <= stack.used()

  fit_below(stack, stack.depth, stack.end_offset - stack.spare)
}

proof fn fit_below(stack: Stack, slot: Int, offset: Int) {
  require 0 <= slot <= stack.depth, stack.is_place_of(slot, offset)

  spec below = offset - (stack.end_offset - stack.room)
  claim slot <= below
    and stack.frames[..slot].sum(frame => if frame.serial > 0 { frame.size } else { 0 }) <= below

  if slot > 0 { fit_below(stack, slot - 1, stack.frames[slot - 1].offset) }
}
