// Guard bytes lie on both sides of a block. "Damage" is a guard byte that has been overwritten,
// given by its offset in the region, and guards that have none are "intact".
import ./span { Span }

// It's neither 0, 0xff nor valid in UTF-8, so that the commonest stray writes change it.
pub const guard_byte: u8 = 0xfd
const guard_word: u64 = 0xfdfd_fdfd_fdfd_fdfd

// The default width. It's written and checked inline, with no loop.
const usual_padding = 16
const usual_guard = [guard_byte; usual_padding]

internal inline fn write_guards(edit memory: [u8], span: Span, padding: Size) {
  proved require are_inside(memory, span.offset, span.size, padding)
  claim are_intact(memory, span.offset, span.size, padding)
  claim differ_only_in_guards(old memory, memory, span.offset, span.size, padding)

  if padding != usual_padding {
    return write_any_guards(edit memory, span.offset, span.size, padding)
  }

  ensure_inside(memory.size, span)
  edit padded = memory[span.offset - usual_padding..span.offset + span.size + usual_padding]
  padded[..usual_padding].copy_from(usual_guard)
  padded[span.size + usual_padding..].copy_from(usual_guard)
}

// Returns the offset of the first guard byte that has been changed.
internal inline fn find_damage(memory: [u8], span: Span, padding: Size) -> Size? {
  proved require are_inside(memory, span.offset, span.size, padding)
  claim (result is none) == are_intact(memory, span.offset, span.size, padding)
  claim if result is some(at) { is_first_damage(memory, span.offset, span.size, padding, at) }

  if padding == usual_padding {
    ensure_inside(memory.size, span)
    padded = memory[span.offset - usual_padding..span.offset + span.size + usual_padding]
    changed = changed_bits(padded, 0) | changed_bits(padded, span.size + usual_padding)
    if changed == 0 { return none }
  }

  find_any_damage(memory, span.offset, span.size, padding)
}

// The claims rule this out, but a caller's check doesn't read them, and would report the range.
inline fn ensure_inside(region_size: Size, span: Span) {
  if span.offset < usual_padding or span.offset + span.size + usual_padding > region_size {
    panic("a block's guards are inside the region")
  }
}

spec fn are_inside(memory: [u8], offset: Int, size: Int, padding: Int) -> Bool {
  padding <= offset and offset + size + padding <= memory.size
}

pub spec fn are_intact(memory: [u8], offset: Int, size: Int, padding: Int) -> Bool {
  (every at in offset - padding..offset { memory.get(at) == guard_byte })
    and every at in offset + size..offset + size + padding { memory.get(at) == guard_byte }
}

// Whether `at` is one of a span's guard bytes, and has been changed.
pub spec fn is_damage(memory: [u8], offset: Int, size: Int, padding: Int, at: Int) -> Bool {
  (offset - padding <= at < offset or 0 <= at - (offset + size) < padding)
    and memory.get(at) != guard_byte
}

spec fn is_first_damage(memory: [u8], offset: Int, size: Int, padding: Int, at: Int) -> Bool {
  is_damage(memory, offset, size, padding, at)
    and every below in 0..at { not is_damage(memory, offset, size, padding, below) }
}

pub spec fn differ_only_in_guards(a: [u8], b: [u8], offset: Int, size: Int, padding: Int) -> Bool {
  a.size == b.size and every at in 0..a.size {
    a[at] == b[at] or offset - padding <= at < offset or 0 <= at - (offset + size) < padding
  }
}

// Has the bits that differ in either word of a usual guard.
inline fn changed_bits(memory: [u8], at: Int) -> u64 {
  require 0 <= at, at + usual_padding <= memory.size
  claim (result == 0) == every i in at..at + usual_padding { memory[i] == guard_byte }

  (memory.load_le64(at) ^ guard_word) | (memory.load_le64(at + 8) ^ guard_word)
}

fn write_any_guards(edit memory: [u8], offset: Size, size: Size, padding: Size) {
  proved require are_inside(memory, offset, size, padding)
  claim are_intact(memory, offset, size, padding)
  claim differ_only_in_guards(old memory, memory, offset, size, padding)

  paint(edit memory[offset - padding..offset])
  paint(edit memory[offset + size..offset + size + padding])
}

fn find_any_damage(memory: [u8], offset: Size, size: Size, padding: Size) -> Size? {
  proved require are_inside(memory, offset, size, padding)
  claim (result is none) == are_intact(memory, offset, size, padding)
  claim if result is some(at) { is_first_damage(memory, offset, size, padding, at) }

  (before, after) = (offset - padding, offset + size)
  if first_changed(memory[before..offset]) is some(at) { return before + at }
  after + try first_changed(memory[after..after + padding])
}

// Guards are short, so a few words beat a call of `fill`.
inline fn paint(edit bytes: [u8]) {
  claim every byte in bytes { byte == guard_byte }

  var at = 0
  while at + 8 <= bytes.size {
    bytes.store_le64(at, guard_word)
    at += 8
  }

  for edit byte in bytes[at..] { byte = guard_byte }
}

inline fn first_changed(bytes: [u8]) -> Int? {
  claim result == bytes.find_where(byte => byte != guard_byte)

  var at = 0
  while at + 8 <= bytes.size and bytes.load_le64(at) == guard_word { at += 8 }
  while at < bytes.size {
    if bytes[at] != guard_byte { return at }
    at += 1
  }

  none
}
