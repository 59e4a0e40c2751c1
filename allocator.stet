// The allocator that a tree is built into.
part of allockit

// Names some bytes of the region. It's a plain value, so it can be copied and stored anywhere. Each
// use of it is checked, and none succeeds once it has been freed.
pub type Block {
  pub readonly offset: Size,
  pub readonly size: Size,
  serial: Serial,
  slot: Size,
  supplier: u32,
  owner: u32,
}

Block is Equal

// A call that fails with one of these changes nothing.
pub type Fault =
  // The block was freed already, or came from another allocator.
  | not_held
  // The guard byte at this offset in the region was changed.
  | overrun(Size)
  | not_promised(Operation)
  | foreign_mark

Fault is Shown {
  fn text(self) -> Text {
    match self {
      :not_held => "the block was freed already, or came from another allocator"
      :overrun(offset) => "the guard byte at offset {offset} was overwritten"
      :not_promised(operation) => "this allocator doesn't promise {operation.name}"
      :foreign_mark => "the mark came from another allocator"
    }
  }
}

pub unique type Allocator {
  pub readonly promises: Promises,
  id: u32,
  memory: List<u8>,
  nodes: List<Node>,
  table: Table,
  suppliers: List<Supplier>,
  last_serial: Int = 0,
}
  claim @last_serial >= 0
  claim every supplier in @suppliers { supplier.last_serial <= @last_serial }
  claim @table.is_for(@suppliers)

// Checks the tree, and gives it a region of zeros. Two allocators that have handed out the very
// same block can only tell their blocks apart if they have different ids.
pub fn build(root: Part, region_size: Size, needs: Needs = Needs {}, id: u32 = 0) -> Allocator
    fails Misfit {
  claim if not root.can_align(needs.alignment, 0) { fails }
  claim if succeeds {
    result.promises.alignment >= needs.alignment and root.can_align(result.promises.alignment, 0)
  }

  claim if succeeds {
    result.memory.size == region_size and result.has_sound_rooms()
  }

  checked = Plan.of(root, region_size, needs)
  starts_with_stack = checked.places[0].leaf.source is :stack(_)
  Allocator {
    promises: checked.promises,
    id,
    memory: List.filled(region_size, u8(0)),
    nodes: checked.nodes,
    table: Table.new(checked.places.map(placed => placed.sizes()), starts_with_stack),
    suppliers: checked.places.map(placed => Supplier.new(placed)),
  }
}

// Returns none if every part that serves this size refuses. The block's bytes aren't cleared.
pub inline fn Allocator.allocate(edit self, size: Size) -> Block? {
  claim never allocates

  // It comes from the first part that can serve it, and is refused only if none can.
  spec first = (old @suppliers).find_where(supplier => supplier.can_serve(size))
  claim if result is some(block) { first == Int(block.supplier) } else { first is none }

  serial = @last_serial + 1
  (leaf, span) = try @table.dispatch(edit @suppliers, size, serial)
  @last_serial = serial
  padding = @suppliers[leaf].padding()
  if padding > 0 { write_guards(edit @memory, span, padding) }
  Block { offset: span.offset, size, serial, slot: span.slot, supplier: leaf, owner: @id }
}

// Returns a block to the part that supplied it. One whose guards are damaged stays allocated, so
// that it can be looked at.
pub inline fn Allocator.free(edit self, block: Block) fails Fault {
  claim never allocates
  claim succeeds == ((old self).holds(block) and (old self).has_sound_guards(block))
  claim if fails { identical(self, old self) }

  // Its own supplier takes it back, and nothing happens to any other part or block.
  claim if succeeds {
    not @holds(block)
      and @suppliers[block.supplier].live_blocks == old @suppliers[block.supplier].live_blocks - 1
  }

  claim @suppliers.size == old @suppliers.size and @memory == old @memory
  claim every leaf, supplier in @suppliers {
    leaf == block.supplier or identical(supplier, (old @suppliers)[leaf])
  }

  claim every other: Block { other == block or @holds(other) == (old self).holds(other) }

  @check(block)
  @suppliers[block.supplier].free(block.span())
}

// Makes the checks that `free` does, without freeing the block.
pub inline fn Allocator.check(self, block: Block) fails Fault {
  if not @holds(block) { fail :not_held }
  padding = @suppliers[block.supplier].padding()
  if padding > 0 and find_damage(@memory, block.span(), padding) is some(offset) {
    fail :overrun(offset)
  }
}

// Whether the block came from this allocator, and hasn't been freed.
pub inline fn Allocator.holds(self, block: Block) -> Bool {
  block.owner == @id
    and @suppliers.get(block.supplier) is some(supplier)
    and supplier.holds(block.span())
}

// The block's own bytes, to read or to change in place.
pub inline fn Allocator.bytes(self, block: Block) -> edit [u8] fails Fault {
  if not @holds(block) { fail :not_held }

  // This one test takes the place of the slice's three.
  end = block.offset + block.size
  if end > @memory.size { panic("a block that's held is inside the region") }
  @memory[block.offset..end]
}

// The whole region, for code that works with offsets. Nothing keeps a write here inside its block,
// which is what guards are for. The bookkeeping is elsewhere, so no write can damage that.
pub fn Allocator.region(self) -> edit [u8] { @memory[..] }

// The name of the stack or the pool that supplied a block.
pub fn Allocator.supplier_of(self, block: Block) -> Str fails Fault {
  if not @holds(block) { fail :not_held }
  @suppliers[block.supplier].placed.leaf.name
}

// Each room is inside the region, starts with the promised alignment, and is apart from the others.
spec fn Allocator.has_sound_rooms(self) -> Bool {
  every leaf, supplier in @suppliers {
    supplier.placed.start < supplier.placed.end <= @memory.size
      and supplier.placed.start % @promises.alignment == 0
      and every earlier in 0..leaf { @suppliers[earlier].placed.end <= supplier.placed.start }
  }
}

spec fn Allocator.has_sound_guards(self, block: Block) -> Bool {
  padding = @suppliers[block.supplier].padding()
  end = block.offset + block.size
  (every at in block.offset - padding..block.offset { @memory[at] == guard_byte })
    and every at in end..end + padding { @memory[at] == guard_byte }
}

fn Block.span(self) -> Span {
  Span { slot: @slot, serial: @serial, offset: @offset, size: @size }
}
