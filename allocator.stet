// The allocator that a tree is built into.
part of allockit

// Names some bytes of the region. It's a plain value, so it can be copied and stored anywhere. Each
// use of it is checked, and none succeeds once it has been freed.
pub type Block {
  pub readonly offset: Size,
  pub readonly size: Size,
  serial: Size,
  slot: Size,
  supplier: u32,
  owner: u32,
}

Block is Equal

// A call that fails with one of these changes nothing.
pub type Fault =
  // The block was freed already, or came from another allocator.
  | not_held

Fault is Shown {
  fn text(self) -> Text {
    match self {
      :not_held => "the block was freed already, or came from another allocator"
    }
  }
}

pub unique type Allocator {
  pub readonly promises: Promises,
  id: u32,
  memory: List<u8>,
  table: Table,
  suppliers: List<Supplier>,
  last_serial: Size = 0,
}

// Checks the tree, and gives it a region of zeros. Two allocators that have handed out the very
// same block can only tell their blocks apart if they have different ids.
pub fn build(root: Part, region_size: Size, needs: Needs = Needs {}, id: u32 = 0) -> Allocator
    fails Misfit {
  checked = Plan.of(root, region_size, needs)
  Allocator {
    promises: checked.promises,
    id,
    memory: List.filled(region_size, u8(0)),
    table: Table.new(checked.places.map(placed => placed.sizes())),
    suppliers: checked.places.map(placed => Supplier.new(placed)),
  }
}

// Returns none if every part that serves this size refuses. The block's bytes aren't cleared.
pub fn Allocator.allocate(edit self, size: Size) -> Block? {
  serial = @last_serial + 1
  block = try @table.dispatch(size, leaf => {
    span = try @suppliers[leaf].allocate(size, serial)
    Block { offset: span.start, size, serial, slot: span.slot, supplier: u32(leaf), owner: @id }
  })

  @last_serial = serial
  block
}

// Returns a block to the part that supplied it.
pub fn Allocator.free(edit self, block: Block) fails Fault {
  if not @holds(block) { fail :not_held }
  @suppliers[block.supplier].free(block.span())
}

// Whether the block came from this allocator, and hasn't been freed.
pub fn Allocator.holds(self, block: Block) -> Bool {
  block.owner == @id
    and @suppliers.get(block.supplier) is some(supplier)
    and supplier.holds(block.span())
}

// The block's own bytes, to read or to change in place.
pub fn Allocator.bytes(self, block: Block) -> edit [u8] fails Fault {
  if not @holds(block) { fail :not_held }
  @memory[block.offset..block.offset + block.size]
}

// The name of the stack or the pool that supplied a block.
pub fn Allocator.supplier_of(self, block: Block) -> Str fails Fault {
  if not @holds(block) { fail :not_held }
  @suppliers[block.supplier].placed.leaf.name
}

fn Block.span(self) -> Span {
  Span { slot: @slot, serial: @serial, start: @offset, size: @size }
}
