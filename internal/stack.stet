// Hands out spans of any size, one above another. They may be freed in any order, but a span's
// space only comes back once all those above it are freed too.
import ./span { Span }

// The serial is 0 once the span is freed.
type Frame { serial: Int, start: Int, size: Int }

pub type Stack {
  start: Size,
  end: Size,
  alignment: Size,
  top: Int,
  // The first `depth` frames are in use, and the last of those is never a freed one.
  frames: List<Frame>,
  depth: Int = 0,
  highest_top: Int,
}
  claim 0 <= @depth <= @frames.size

// The stack has the bytes from start up to end, and can record max_spans spans at a time.
pub fn Stack.new(start: Size, end: Size, alignment: Size, max_spans: Size) -> Stack {
  require alignment.is_power_of_two(), start <= end, (end - start) % alignment == 0

  frame_count = min(max_spans, (end - start) / alignment)
  frames = List.filled(frame_count, Frame { serial: 0, start: 0, size: 0 })
  Stack { start, end, alignment, top: start, frames, highest_top: start }
}

pub fn Stack.allocate(edit self, size: Int, serial: Int) -> Span? {
  // An empty span still takes up space, so that no two spans start at the same byte.
  footprint = (max(size, 1) + @alignment - 1) & ~(@alignment - 1)
  if footprint > @end - @top or @depth >= @frames.size { return none }

  span = Span { slot: @depth, serial, start: @top, size }
  @frames[@depth] = Frame { serial, start: @top, size }
  @depth += 1
  @top += footprint
  @highest_top = max(@highest_top, @top)
  span
}

pub fn Stack.holds(self, span: Span) -> Bool {
  span.slot < @depth
    and @frames[span.slot] == Frame { serial: span.serial, start: span.start, size: span.size }
}

// The span has to be one that the stack holds.
pub fn Stack.free(edit self, span: Span) {
  @frames[span.slot].serial = 0
  while @depth > 0 and @frames[@depth - 1].serial == 0 {
    @depth -= 1
    @top = @frames[@depth].start
  }
}

pub fn Stack.reset(edit self) {
  @depth = 0
  @top = @start
}

pub fn Stack.high_water(self) -> Size { @highest_top - @start }

// The highest span that hasn't been freed.
pub fn Stack.newest(self) -> Span? {
  if @depth == 0 { none } else { @span_at(@depth - 1) }
}

// Visits the spans that are held and are newer than a serial, newest first.
pub fn Stack.each_after<E>(self, serial: Int, visit: fn(Span) fails E) fails E {
  for slot in reverse 0..@depth {
    span = @span_at(slot)
    if span.serial == 0 { continue }
    if span.serial <= serial { return }
    visit(span)
  }
}

fn Stack.span_at(self, slot: Size) -> Span {
  frame = @frames[slot]
  Span { slot, serial: frame.serial, start: frame.start, size: frame.size }
}
