// Guard bytes lie on both sides of a block.
import ./span { Span }

// It's neither 0, 0xff nor valid in UTF-8, so that the commonest stray writes change it.
pub const guard_byte: u8 = 0xfd
const guard_word: u64 = 0xfdfd_fdfd_fdfd_fdfd

pub fn write_guards(edit memory: [u8], span: Span, padding: Size) {
  end = span.offset + span.size
  paint(edit memory[span.offset - padding..span.offset])
  paint(edit memory[end..end + padding])
}

// Returns the offset of the first guard byte that has been changed.
pub fn find_damage(memory: [u8], span: Span, padding: Size) -> Size? {
  (before, after) = (span.offset - padding, span.offset + span.size)
  if first_changed(memory[before..span.offset]) is some(at) { return before + at }
  after + try first_changed(memory[after..after + padding])
}

// Guards are short, so a few words beat a call of `fill`.
inline fn paint(edit bytes: [u8]) {
  claim every byte in bytes { byte == guard_byte }

  var at = 0
  while at + 8 <= bytes.size {
    bytes.store_le64(at, guard_word)
    at += 8
  }

  for edit byte in bytes[at..] { byte = guard_byte }
}

inline fn first_changed(bytes: [u8]) -> Int? {
  claim result == bytes.find_where(byte => byte != guard_byte)

  var at = 0
  while at + 8 <= bytes.size and bytes.load_le64(at) == guard_word { at += 8 }
  while at < bytes.size {
    if bytes[at] != guard_byte { return at }
    at += 1
  }

  none
}
