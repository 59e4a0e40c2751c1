// Freeing many blocks in one call.
part of allocator

// A moment in an allocator's life. It never goes stale, and may be rewound to any number of times.
pub type Mark { last_serial: Int, owner: u32 }
  claim @last_serial >= 0

pub fn Allocator.mark(self) -> Mark fails Fault {
  claim succeeds == @promises.operations.has(:rewind)

  // No block so far is after the mark, and `allocate` gives each later one a higher serial.
  claim if succeeds { result.last_serial == @last_serial and result.owner == @id }
  claim if succeeds {
    every block: Block { not (@holds(block) and block.is_after(result)) }
  }

  if not @promises.operations.has(:rewind) { fail :not_promised(:rewind) }
  Mark { last_serial: @last_serial, owner: @id }
}

// Frees every block that was allocated since the mark. If one has a damaged guard, none is freed,
// and it fails with the lowest offset of any such guard byte.
pub fn Allocator.rewind(edit self, mark: Mark) fails Fault {
  claim never allocates
  claim if fails { identical(self, old self) }
  claim succeeds == (old self).can_rewind_to(mark)
  claim if fails and @promises.operations.has(:rewind) and mark.owner == @id { fails :overrun(_) }
  claim if fails :overrun(offset) { (old self).is_lowest_damage_after(mark, offset) }
  claim @memory == old @memory
  claim if succeeds {
    every block: Block {
      @holds(block) == ((old self).holds(block) and not block.is_after(mark))
    }
  }

  if not @promises.operations.has(:rewind) { fail :not_promised(:rewind) }
  if mark.owner != @id { fail :foreign_mark }

  // The search for the lowest byte is slower, so a rewind that succeeds is spared it.
  if @has_damage_after(mark) and @find_damage_after(mark) is some(offset) { fail :overrun(offset) }

  for leaf, edit supplier in @suppliers {
    invariant every done in 0..leaf {
      @suppliers[done].has_rewound(mark.last_serial, (old @suppliers)[done])
    }

    invariant every later in leaf..@suppliers.size {
      identical(@suppliers[later], (old @suppliers)[later])
    }

    supplier.rewind(mark.last_serial)
  }

  prove every block: Block {
    if block.supplier < @suppliers.size {
      @holds(block) == ((old self).holds(block) and not block.is_after(mark))
    }
  } by {
    keeps_only_older(
      (old @suppliers)[block.supplier],
      @suppliers[block.supplier],
      mark.last_serial,
      block.span(),
    )
  }
}

fn Allocator.has_damage_after(self, mark: Mark) -> Bool {
  proved require @promises.operations.has(:rewind)
  claim result or @is_intact_after(mark)

  for leaf, supplier in @suppliers {
    invariant every block: Block {
      if block.supplier < leaf and @holds(block) and block.is_after(mark) {
        @has_sound_guards(block)
      }
    }

    if supplier.padding() == 0 { continue }
    if supplier.stack.has_damage_after(mark.last_serial, @memory) { return true }
  }

  false
}

// The rooms aren't in the order of the suppliers, so each has to be searched.
fn Allocator.find_damage_after(self, mark: Mark) -> Size? {
  proved require @promises.operations.has(:rewind)
  claim (result is none) == @is_intact_after(mark)
  claim if result is some(offset) { @is_lowest_damage_after(mark, offset) }

  var lowest: Size? = none
  for leaf, supplier in @suppliers {
    invariant every block: Block {
      if block.supplier < leaf and @holds(block) and block.is_after(mark) {
        if lowest is some(found) {
          every at in 0..found {
            not is_damage(@memory, block.offset, block.size, @padding_of(block), at)
          }
        } else {
          @has_sound_guards(block)
        }
      }
    }

    invariant if lowest is some(found) { @is_damage_after(mark, found) }

    if supplier.padding() == 0 { continue }
    if supplier.stack.find_damage_after(mark.last_serial, @memory) is some(offset) {
      proof stack_damage_is_a_blocks(self, mark, leaf, offset)
      lowest = min(offset, lowest else offset)
    }
  }

  lowest
}

// Frees every block, in any tree, even if it fails. It fails if one of them had a damaged guard,
// with the lowest offset of any such guard byte.
pub fn Allocator.reset(edit self) fails Fault {
  claim never allocates
  claim every block: Block { not @holds(block) }
  claim @memory == old @memory
  claim if (old self).has_damage() { fails :overrun(_) } else { succeeds }

  damage = if @has_guards { @find_lowest_damage() } else { none }
  for leaf, edit supplier in @suppliers {
    invariant every done in 0..leaf { @suppliers[done].is_unused() }

    supplier.reset()
  }

  if damage is some(offset) { fail :overrun(offset) }
}

// The rooms aren't in the order of the suppliers, so each has to be searched.
fn Allocator.find_lowest_damage(self) -> Size? {
  claim (result is not none) == @has_damage()

  var lowest: Size? = none
  for leaf in 0..@suppliers.size {
    invariant every block: Block {
      if lowest is none and block.supplier < leaf { not @is_damaged(block) }
    }

    if @find_damage_in(leaf) is some(offset) { lowest = min(offset, lowest else offset) }
  }

  lowest
}

// Returns the lowest damaged guard byte of one supplier's blocks.
fn Allocator.find_damage_in(self, leaf: Size) -> Size? {
  proved require leaf < @suppliers.size
  claim result is none or @has_damage()
  claim every block: Block {
    if result is none and block.supplier == leaf { not @is_damaged(block) }
  }

  supplier = @suppliers[leaf]
  if supplier.padding() == 0 { return none }
  if supplier.heap is some(heap) {
    prove every span: Span {
      if heap.holds(span) and not are_intact(@memory, span.offset, span.size, heap.padding) {
        @has_damage()
      }
    } by {
      prove @is_damaged(Block.of(span, u32(leaf), @id))
    }

    return heap.find_lowest_damage(@memory)
  }

  for slot in 0..supplier.slots_in_use() {
    invariant every block: Block {
      if block.supplier == leaf and block.slot < slot { not @is_damaged(block) }
    }

    span = supplier.span_in(slot) else continue
    proof span_is_in_room(supplier, span)
    if find_damage(@memory, span, supplier.padding()) is some(offset) {
      prove @is_damaged(Block.of(span, u32(leaf), @id))
      return offset
    }
  }

  none
}

spec fn Block.is_after(self, mark: Mark) -> Bool { @serial > mark.last_serial }

spec fn Allocator.can_rewind_to(self, mark: Mark) -> Bool {
  @promises.operations.has(:rewind) and mark.owner == @id and @is_intact_after(mark)
}

spec fn Allocator.is_intact_after(self, mark: Mark) -> Bool {
  every block: Block {
    if @holds(block) and block.is_after(mark) { @has_sound_guards(block) }
  }
}

// Whether this is a damaged guard byte of a block that a rewind would free.
spec fn Allocator.is_damage_after(self, mark: Mark, at: Int) -> Bool {
  any block: Block {
    @holds(block)
      and block.is_after(mark)
      and is_damage(@memory, block.offset, block.size, @padding_of(block), at)
  }
}

spec fn Allocator.is_lowest_damage_after(self, mark: Mark, offset: Int) -> Bool {
  @is_damage_after(mark, offset) and every at in 0..offset { not @is_damage_after(mark, at) }
}

proof fn stack_damage_is_a_blocks(allocator: Allocator, mark: Mark, leaf: Size, at: Int) {
  require leaf < allocator.suppliers.size, allocator.suppliers[leaf].is_stack()

  spec stack = allocator.suppliers[leaf].stack

  require stack.is_damage_after(mark.last_serial, allocator.memory, at)

  claim allocator.is_damage_after(mark, at)

  prove every span: Span {
    if stack.holds(span)
        and span.serial > mark.last_serial
        and is_damage(allocator.memory, span.offset, span.size, stack.padding, at) {
      allocator.is_damage_after(mark, at)
    }
  } by {
    block_has_damage(allocator, mark, Block.of(span, u32(leaf), allocator.id), at)
  }
}

proof fn block_has_damage(allocator: Allocator, mark: Mark, block: Block, at: Int) {
  require allocator.holds(block), block.is_after(mark)
  require is_damage(allocator.memory, block.offset, block.size, allocator.padding_of(block), at)
  claim allocator.is_damage_after(mark, at)
}
