// What's true of the blocks that any allocator holds, whatever calls led to it.
part of allocator

// A block and its guards lie in the room of the part that it names as its supplier.
pub proof fn block_is_in_its_room(allocator: Allocator, block: Block) {
  require allocator.holds(block)
  claim allocator.is_in_its_room(block)

  span_is_in_room(allocator.suppliers[block.supplier], block.span())
}

pub proof fn block_is_aligned(allocator: Allocator, block: Block) {
  require allocator.holds(block)
  claim block.offset % allocator.promises.alignment == 0

  span_is_aligned(allocator.suppliers[block.supplier], block.span(), allocator.promises.alignment)
}

// The other parts of the tree take nothing from the alignment of the one that supplied a block.
pub proof fn block_has_its_suppliers_alignment(allocator: Allocator, block: Block) {
  require allocator.holds(block)

  spec leaf = allocator.places[block.supplier].leaf
  claim leaf.is_aligned_at(block.offset)

  prove every alignment: Size {
    if alignment.is_power_of_two() and leaf.delivers(alignment) { block.offset % alignment == 0 }
  } by {
    span_is_aligned(allocator.suppliers[block.supplier], block.span(), alignment)
  }
}

// Whatever guards are above a stack or a heap, its blocks have the alignment that's in the user's
// own tree.
pub proof fn block_has_the_given_alignment(allocator: Allocator, block: Block) {
  require allocator.holds(block)

  spec source = follow(allocator.root, TreePath {}, block.supplier).source
  claim if source is :stack(own) | :heap(own) and own.alignment is some(given) {
    block.offset % given == 0
  }

  block_has_its_suppliers_alignment(allocator, block)
}

pub proof fn blocks_are_apart(allocator: Allocator, a: Block, b: Block) {
  require allocator.holds(a), allocator.holds(b), a != b
  claim allocator.are_apart(a, b)

  if a.supplier == b.supplier {
    spans_are_apart(allocator.suppliers[a.supplier], a.span(), b.span())
  } else {
    block_is_in_its_room(allocator, a)
    block_is_in_its_room(allocator, b)
  }
}

// `bytes` lends a place, so it can't have claims of its own.
pub proof fn only_a_held_block_has_bytes(allocator: Allocator, block: Block) {
  claim (allocator.bytes(block) succeeds) == allocator.holds(block)
  claim if allocator.holds(block) {
    allocator.bytes(block) == allocator.memory[block.offset..block.offset + block.size]
  }

  if allocator.holds(block) { block_is_in_its_room(allocator, block) }
}

// A block or a mark has the id of the allocator that made it. `free`, `rewind` and the other calls
// claim that they fail, and change nothing, in these cases.
pub proof fn other_ids_are_refused(allocator: Allocator, block: Block, mark: Mark) {
  claim if block.owner != allocator.id { not allocator.holds(block) }
  claim if mark.owner != allocator.id { not allocator.can_rewind_to(mark) }
}

proof fn walk_finds_first_server(allocator: Allocator, size: Size) {
  claim allocator.root.walk(size, allocator.rooms_for(size), 0)
    == allocator.suppliers.find_where(supplier => supplier.can_serve(size))

  spec leaves = allocator.places.map(placed => placed.leaf)
  prove every leaf, supplier in allocator.suppliers {
    supplier.can_serve(size) == (leaves[leaf].sizes.has(size) and allocator.rooms_for(size)[leaf])
  } by {
    has_room_only_for_its_sizes(supplier, size)
  }

  walk_finds_first_leaf(allocator.root, leaves, size, allocator.rooms_for(size))
}

proof fn unused_holds_no_block(allocator: Allocator, block: Block) {
  require allocator.last_serial == 0
  claim not allocator.holds(block)

  if allocator.suppliers.get(block.supplier) is some(supplier) {
    unused_holds_no_span(supplier, block.span())
  }
}

// Whether each stack, pool and heap would accept a request, if it were asked.
spec fn Allocator.rooms_for(self, size: Size) -> [Bool] {
  @suppliers.map(supplier => supplier.has_room_for(size))
}

spec fn Allocator.is_in_its_room(self, block: Block) -> Bool {
  room = @places[block.supplier]
  room.start <= @start_of(block) and @end_of(block) <= room.end <= @memory.size
}

// Whether two blocks share no byte, counting their guards.
spec fn Allocator.are_apart(self, a: Block, b: Block) -> Bool {
  @end_of(a) <= @start_of(b) or @end_of(b) <= @start_of(a)
}

// Where a block starts and ends, counting its guards.
spec fn Allocator.start_of(self, block: Block) -> Int { block.offset - @padding_of(block) }

spec fn Allocator.end_of(self, block: Block) -> Int {
  @start_of(block) + footprint(block.size, @padding_of(block))
}

spec fn Allocator.padding_of(self, block: Block) -> Int {
  @suppliers[block.supplier].placed.leaf.padding
}

spec fn Allocator.has_same_bytes(self, other: Allocator, start: Int, end: Int) -> Bool {
  every at in start..end { @memory.get(at) == other.memory.get(at) }
}

// A block that has been freed or shrunk. Its serial is used up, so no request can give it again,
// and it isn't held at a larger size, so no shrink can.
spec fn Allocator.is_stale(self, block: Block) -> Bool {
  block.serial <= @last_serial
    and every size: Size { size < block.size or not @holds(block.with_size(size)) }
}

// Each room is inside the region, can give its blocks the alignment, and is apart from the others.
spec fn are_sound_rooms(places: [Placed], region_size: Int, alignment: Size) -> Bool {
  alignment > 0 and fit_in_region(places, region_size) and every placed in places {
    placed.leaf.delivers(alignment)
      and placed.start % alignment == 0
      and placed.leaf.is_aligned_at(placed.start)
  }
}
