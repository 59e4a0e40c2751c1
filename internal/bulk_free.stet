// Frees many blocks in one call, by a rewind to a mark or by a reset.
part of allocator

// A moment in an allocator's life. It never goes stale, and may be rewound to any number of times.
pub type Mark { last_serial: Int, owner: u32 }
  claim @last_serial >= 0

pub fn Allocator.mark(self) -> Mark fails Fault {
  claim succeeds == @promises.operations.has(:rewind)

  // No block so far is after the mark, and `allocate` gives each later one a higher serial.
  claim if succeeds { result.last_serial == @last_serial and result.owner == @id }
  claim if succeeds {
    every block: Block { not (@holds(block) and block.is_after(result)) }
  }

  if not @promises.operations.has(:rewind) { fail :not_promised(:rewind) }
  Mark { last_serial: @last_serial, owner: @id }
}

// Frees every block that was allocated since the mark. If one has a damaged guard, none is freed,
// and it fails with the lowest offset of any such guard byte.
pub fn Allocator.rewind(edit self, mark: Mark) fails Fault {
  claim never allocates
  claim if fails { identical(self, old self) }
  claim succeeds == (old self).can_rewind_to(mark)
  claim if fails and @promises.operations.has(:rewind) and mark.owner == @id { fails :overrun(_) }
  claim if fails :overrun(offset) { (old self).is_lowest_damage_after(mark.last_serial, offset) }
  claim @memory == old @memory
  claim if succeeds {
    every block: Block {
      @holds(block) == ((old self).holds(block) and not block.is_after(mark))
    }
  }

  if not @promises.operations.has(:rewind) { fail :not_promised(:rewind) }
  if mark.owner != @id { fail :foreign_mark }
  if @find_lowest_damage(after: mark.last_serial) is some(offset) { fail :overrun(offset) }

  for leaf, edit supplier in @suppliers {
    invariant every done in 0..leaf {
      @suppliers[done].has_rewound(mark.last_serial, (old @suppliers)[done])
    }

    invariant every later in leaf..@suppliers.size {
      identical(@suppliers[later], (old @suppliers)[later])
    }

    supplier.rewind(mark.last_serial)
  }

  prove every block: Block {
    if block.supplier < @suppliers.size {
      @holds(block) == ((old self).holds(block) and not block.is_after(mark))
    }
  } by {
    keeps_only_older(
      (old @suppliers)[block.supplier],
      @suppliers[block.supplier],
      mark.last_serial,
      block.span(),
    )
  }
}

// Frees every block, in any tree, even if it fails. It fails if one of them had a damaged guard,
// with the lowest offset of any such guard byte.
pub fn Allocator.reset(edit self) fails Fault {
  claim never allocates
  claim every block: Block { not @holds(block) }
  claim @memory == old @memory
  claim if (old self).is_intact_after(0) { succeeds } else { fails :overrun(_) }
  claim if fails :overrun(offset) { (old self).is_lowest_damage_after(0, offset) }

  damage = @find_lowest_damage()
  for leaf, edit supplier in @suppliers {
    invariant every done in 0..leaf { @suppliers[done].is_unused() }

    supplier.reset()
  }

  if damage is some(offset) { fail :overrun(offset) }
}

spec fn Block.is_after(self, mark: Mark) -> Bool { @serial > mark.last_serial }

spec fn Allocator.can_rewind_to(self, mark: Mark) -> Bool {
  @promises.operations.has(:rewind) and mark.owner == @id and @is_intact_after(mark.last_serial)
}
