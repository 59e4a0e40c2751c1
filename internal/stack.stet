// Hands out spans of any size, one above another. They may be freed in any order, but a span's
// space only comes back once all those above it are freed too.
import ./span { Serial, Span }

// The serial is 0 once the span is freed.
type Frame { serial: Int, offset: Size, size: Size }

// The `where` spares an allocation the guards on its offset and its frame.
pub type Stack {
  // The offset that a span would have if it started at the end of the room.
  end_offset: Size,
  room: Size,
  alignment: Size,
  padding: Size,
  // How much of the room is above the highest span.
  spare: Size,
  // The first `depth` frames are in use, and the last of those is never a freed one.
  frames: List<Frame>,
  depth: Size = 0,
  // This is only brought up to date as the stack shrinks, which saves work in each allocation.
  least_spare: Size,
} where depth <= frames.size and spare <= end_offset and alignment.is_power_of_two()

// The stack has the bytes from start up to end, and can record max_spans spans at a time. It leaves
// `padding` bytes on each side of a span.
pub fn Stack.new(
  start: Size,
  end: Size,
  alignment: Size,
  max_spans: Size,
  padding: Size = 0,
) -> Stack {
  require alignment.is_power_of_two(), start <= end, (end - start) % alignment == 0

  room = end - start
  least_footprint = max(2 * padding, 1).round_up(alignment)
  frames =
    List.filled(min(max_spans, room / least_footprint), Frame { serial: 0, offset: 0, size: 0 })
  Stack {
    end_offset: end + padding,
    room,
    alignment,
    padding,
    spare: room,
    frames,
    least_spare: room,
  }
}

pub inline fn Stack.allocate(edit self, size: Size, serial: Serial) -> Span? {
  // A full stack is asked again and again, so this quick test comes first.
  if size > @spare { return none }

  // An empty span still takes up space, so that no two spans start at the same byte.
  left = @spare - max(size + 2 * @padding, 1)
  if left < 0 or @depth >= @frames.size { return none }

  span = Span { slot: @depth, serial, offset: @end_offset - @spare, size }
  @frames[@depth] = Frame { serial, offset: span.offset, size }
  @depth += 1
  @spare = left & ~(@alignment - 1)
  span
}

pub inline fn Stack.holds(self, span: Span) -> Bool {
  span.slot < @depth
    and @frames[span.slot] == Frame { serial: span.serial, offset: span.offset, size: span.size }
}

// The span has to be one that the stack holds.
pub inline fn Stack.free(edit self, span: Span) {
  @frames[span.slot].serial = 0
  var depth: Size = @depth
  while depth > 0 and @frames[depth - 1].serial == 0 { depth -= 1 }
  @shrink_to(depth)
}

pub fn Stack.reset(edit self) { @shrink_to(0) }

// Gives back the space of the frames from this one up.
inline fn Stack.shrink_to(edit self, depth: Size) {
  if depth >= @depth { return }
  @least_spare = min(@least_spare, @spare)
  @spare = @end_offset - @frames[depth].offset
  @depth = depth
}

pub fn Stack.high_water(self) -> Size { @room - min(@least_spare, @spare) }

// Visits the spans that are held and are newer than a serial, newest first.
pub inline fn Stack.each_after<E>(self, serial: Int, visit: fn(Span) fails E) fails E {
  for slot, frame in reverse @frames[..@depth] {
    if frame.serial > serial {
      visit(Span { slot, serial: frame.serial, offset: frame.offset, size: frame.size })
    } else if frame.serial != 0 {
      return
    }
  }
}

// Frees all the spans that are newer than a serial, and returns their number and their total size.
pub fn Stack.rewind(edit self, serial: Int) -> (Int, Int) {
  var depth: Size = @depth, freed_already = 0, bytes = 0
  while depth > 0 {
    frame = @frames[depth - 1]
    if frame.serial > serial {
      bytes += frame.size
    } else if frame.serial == 0 {
      freed_already += 1
    } else {
      break
    }

    depth -= 1
  }

  spans = @depth - depth - freed_already
  @shrink_to(depth)
  (spans, bytes)
}
