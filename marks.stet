// Freeing many blocks in one call.
part of allockit

// A moment in an allocator's life. It never goes stale, and may be rewound to any number of times.
pub type Mark { last_serial: Int, owner: u32 }
  claim @last_serial >= 0

pub fn Allocator.mark(self) -> Mark fails Fault {
  if not @promises.operations.has(:rewind) { fail :not_promised(:rewind) }
  Mark { last_serial: @last_serial, owner: @id }
}

// Frees every block that was allocated since the mark. If one has a damaged guard, none is freed.
pub fn Allocator.rewind(edit self, mark: Mark) fails Fault {
  claim never allocates
  claim if fails { identical(self, old self) }

  if not @promises.operations.has(:rewind) { fail :not_promised(:rewind) }
  if mark.owner != @id { fail :foreign_mark }

  for supplier in @suppliers {
    padding = supplier.padding()
    if padding == 0 { continue }
    supplier.stack.each_after(mark.last_serial, span => {
      if find_damage(@memory, span, padding) is some(offset) { fail Fault.overrun(offset) }
    })
  }

  for edit supplier in @suppliers { supplier.rewind(mark.last_serial) }
}

// Frees every block, in any tree. It doesn't check guards, so it's the way to recover from an
// overrun.
pub fn Allocator.reset(edit self) {
  claim never allocates
  claim every block: Block { not @holds(block) }

  for edit supplier in @suppliers { supplier.reset() }
}
