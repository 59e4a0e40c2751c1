// Guard bytes lie on both sides of a block, at the two ends of its span.
import ./span { Span }

// It's neither 0, 0xff nor valid in UTF-8, so that the commonest stray writes change it.
const guard_byte: u8 = 0xfd

pub fn write_guards(edit memory: [u8], span: Span, padding: Size) {
  end = span.start + span.size
  memory[span.start..span.start + padding].fill(guard_byte)
  memory[end - padding..end].fill(guard_byte)
}

// Returns the offset of the first guard byte that has been changed.
pub fn find_damage(memory: [u8], span: Span, padding: Size) -> Size? {
  first_changed(memory, span.start, padding)
    else first_changed(memory, span.start + span.size - padding, padding)
}

fn first_changed(memory: [u8], start: Size, count: Size) -> Size? {
  start + try memory[start..start + count].find_where(byte => byte != guard_byte)
}
