// Finds the held blocks whose guards have been overwritten, for a rewind or a reset.
part of allocator

// Returns the lowest damage to the held blocks, or to just those after a serial. The rooms aren't
// in the order of the suppliers, so each has to be searched.
inline fn Allocator.find_lowest_damage(self, after: Int? = none) -> Size? {
  spec serial = after else 0
  proved require serial >= 0 and (after is none or @promises.operations.has(:rewind))
  claim (result is none) == @is_intact_after(serial)
  claim if result is some(offset) { @is_lowest_damage_after(serial, offset) }

  if not @has_guards { return none }

  // The region's size stands for no damage, here and in the suppliers. Merging optionals made a
  // short rewind about 10% slower.
  var lowest: Size = @memory.size
  for leaf, supplier in @suppliers {
    invariant lowest == @memory.size or (lowest < @memory.size and @is_damage_after(serial, lowest))
    invariant every block: Block {
      if block.supplier < leaf and @holds(block) and block.serial > serial {
        every at in 0..lowest { not @is_damage_to(block, at) }
      }
    }

    if supplier.padding() == 0 { continue }
    offset = supplier.lowest_damage(after, @memory)
    proof if offset < @memory.size { suppliers_damage_is_a_blocks(self, serial, leaf, offset) }
    lowest = min(lowest, offset)
  }

  if lowest < @memory.size { lowest } else { none }
}

spec fn Allocator.has_intact_guards(self, block: Block) -> Bool {
  are_intact(@memory, block.offset, block.size, @padding_of(block))
}

spec fn Allocator.is_intact_after(self, serial: Int) -> Bool {
  every block: Block {
    if @holds(block) and block.serial > serial { @has_intact_guards(block) }
  }
}

spec fn Allocator.is_damage_to(self, block: Block, at: Int) -> Bool {
  is_damage(@memory, block.offset, block.size, @padding_of(block), at)
}

spec fn Allocator.is_damage_after(self, serial: Int, at: Int) -> Bool {
  any block: Block {
    @holds(block) and block.serial > serial and @is_damage_to(block, at)
  }
}

spec fn Allocator.is_lowest_damage_after(self, serial: Int, offset: Int) -> Bool {
  @is_damage_after(serial, offset) and every at in 0..offset { not @is_damage_after(serial, at) }
}

proof fn suppliers_damage_is_a_blocks(allocator: Allocator, serial: Int, leaf: Size, at: Int) {
  require leaf < allocator.suppliers.size

  spec supplier = allocator.suppliers[leaf]

  require supplier.is_damage_after(serial, allocator.memory, at)

  claim allocator.is_damage_after(serial, at)

  prove every span: Span {
    if supplier.holds(span)
        and span.serial > serial
        and is_damage(allocator.memory, span.offset, span.size, supplier.padding(), at) {
      allocator.is_damage_after(serial, at)
    }
  } by {
    block_has_damage(allocator, serial, Block.of(span, u32(leaf), allocator.id), at)
  }
}

proof fn block_has_damage(allocator: Allocator, serial: Int, block: Block, at: Int) {
  require allocator.holds(block), block.serial > serial, allocator.is_damage_to(block, at)
  claim allocator.is_damage_after(serial, at)
}
