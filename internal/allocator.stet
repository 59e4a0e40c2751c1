// The allocator that a tree is built into.
//
// A `Part` is any piece of the user's tree, and a `FlatPart` is its entry once the tree is a list.
// A part that has bytes of its own, which is a stack, a pool or a heap, goes through three stages:
// - A `Leaf` is that part with the sizes that reach it and the width of the guards above it.
// - A `Placed` is a leaf with the room that it was given in the region.
// - A `Supplier` is a placed leaf at run time, with the record of what it has handed out.
// The leaves are numbered in the order that they were written, and a leaf's number is also that of
// its place and its supplier.
//
// A `Span` is some bytes that a supplier has handed out. A `Block` is what the user gets: that span
// with the supplier's number and the allocator's id.
//
// This module is in this folder so that a helper with a `proved require` can be `internal`. If one
// were `pub`, every program that imports the package would have to prove it again.
part bulk_free, damage, rules, usage

import unicode
import ./byte_range { ByteRange }
import ./dispatch { Table }
import ./guard { are_intact, differ_only_in_guards, find_damage, is_damage, write_guards }
import ./layout { Placed, fit_in_region }
import ./misfit { Misfit }
import ./outline { FlatPart, are_in_leaf_order }
import ./paths {
  TreePath, are_leaves_of, are_parts_of, follow, parts_are_in_leaf_order, walk_finds_first_leaf,
}
import ./plan { Needs, Plan, Promises }
import ./requests { Request, reaching, reaching_falls_by_those_served, served_by }
import ./span { Serial, Span, footprint }
import ./supplier {
  Supplier, added_span_fits_best, adds_no_other, counts_fit_in_room, has_room_only_for_its_sizes,
  keeps_only_older, span_is_aligned, span_is_in_room, spans_are_apart, unused_holds_no_span,
}
import ./tree { Kind, Operation, Part }

// Names some bytes of the region. It's a plain value, so it can be copied and stored anywhere. Each
// use of it is checked, and none succeeds once it has been freed, or replaced by a shrunk one.
pub type Block {
  pub readonly offset: Size,
  pub readonly size: Size,
  serial: Serial,
  slot: Size,
  supplier: u32,
  owner: u32,
}

Block is Equal

// A call that fails with one of these changes nothing, except for a reset.
pub type Fault =
  // The block was freed already, was replaced by a shrunk one, or came from another allocator.
  | not_held
  // The guard byte at this offset in the region was changed.
  | overrun(Size)
  | not_promised(Operation)
  | foreign_mark
  // A shrink was given a size that's larger than the block's.
  | cannot_grow

Fault is Shown {
  fn text(self) -> Text {
    match self {
      :not_held =>
        "the block was freed already, was replaced by a shrunk one, or came from another allocator"
      :overrun(offset) => "the guard byte at offset {offset} was overwritten"
      :not_promised(operation) => "this allocator doesn't promise {operation.name}"
      :foreign_mark => "the mark came from another allocator"
      :cannot_grow => "a block can't be shrunk to a larger size"
    }
  }
}

pub unique type Allocator {
  pub readonly promises: Promises,
  id: u32,
  memory: List<u8>,
  parts: List<FlatPart>,
  table: Table,
  suppliers: List<Supplier>,
  has_guards: Bool,  // Without guards, a rewind or a reset needn't search for damage.
  last_serial: Int = 0,
  root: ProofOnly<Part>,
  places: ProofOnly<List<Placed>>,
} where last_serial >= 0
  claim @last_serial == @table.history.size
  claim every supplier in @suppliers { supplier.last_serial <= @last_serial }
  claim @table.is_for(@suppliers)
  claim have_counted_allocations(@suppliers, @table.history)
  claim @has_guards or every placed in @places { placed.leaf.padding == 0 }
  claim are_sound_rooms(@places, @memory.size, @promises.alignment)
  claim are_leaves_of(@root, @places.map(placed => placed.leaf))
  claim are_parts_of(@root, @parts, @places.map(placed => placed.leaf))
  claim @suppliers.size == @places.size
  claim every leaf, supplier in @suppliers { supplier.placed == @places[leaf] }
  claim every operation in @promises.operations {
    every placed in @places { placed.leaf.offers(operation) }
  }
  // The rooms never move, and a block that's no longer held is never held again.
  claim every method except [bytes, region] {
    identical(@root, old @root)
      and @places == old @places
      and @id == old @id
      and @last_serial >= old @last_serial
      and identical(@promises, old @promises)
  }
  claim every method except [bytes, region] {
    every block: Block { not (old self).is_stale(block) or @is_stale(block) }
  }
  claim every method except [bytes, region] {
    every block: Block {
      not (old self).holds(block) or @holds(block) or @is_stale(block)
    }
  }
  // Only a shrink hands out a block under a serial that has been used.
  claim every method except [shrink, bytes, region] {
    every block: Block {
      block.serial > old @last_serial or (old self).holds(block) or not @holds(block)
    }
  }
  claim every method except [allocate, bytes, region] { @table.history == old @table.history }
  // No call frees a block with damaged guards without saying so.
  claim every method except [bytes, region] {
    if succeeds {
      every block: Block {
        not (old self).holds(block) or (old self).has_intact_guards(block) or @holds(block)
      }
    }
  }

pub fn build(root: Part, region_size: Size, needs: Needs, id: u32) -> Allocator fails Misfit {
  claim if not root.can_align(needs.alignment, 0) { fails }
  claim if succeeds {
    result.promises.alignment >= needs.alignment and root.can_align(result.promises.alignment, 0)
  }

  claim if succeeds { result.promises.alignment % needs.alignment == 0 }
  claim if succeeds {
    every operation: Operation {
      result.promises.operations.has(operation) == root.can_offer(operation)
    }
  }

  claim if needs.operations.any(operation => not root.can_offer(operation)) { fails }
  claim if succeeds { result.promises.max_size >= needs.max_size }
  claim if succeeds {
    identical(result.root, root)
      and result.id == id
      and result.memory.size == region_size
      and result.table.history.is_empty()
  }

  claim if succeeds {
    every block: Block { not result.holds(block) }
  }

  checked = Plan.of(root, region_size, needs)
  memory = List.filled(region_size, u8(0))
  suppliers = suppliers_for(checked.places)
  table = table_for(suppliers)
  prove every operation in checked.promises.operations {
    every placed in checked.places { placed.leaf.offers(operation) }
  }

  allocator = Allocator {
    promises: checked.promises,
    id,
    memory,
    parts: checked.parts,
    table,
    suppliers,
    has_guards: checked.places.any(placed => placed.leaf.padding > 0),
    root: proof_only(root),
    places: proof_only(checked.places),
  }

  prove every block: Block { not allocator.holds(block) } by {
    unused_holds_no_block(allocator, block)
  }

  allocator
}

fn suppliers_for(places: [Placed]) -> List<Supplier> {
  proved require every placed in places { placed.end + placed.leaf.padding <= Size.largest() }
  claim result.size == places.size
  claim every leaf, supplier in result {
    supplier.placed == places[leaf] and supplier.last_serial == 0 and supplier.allocations == 0
  }

  claim every supplier in result {
    every span: Span { not supplier.holds(span) }
  }

  places.map(placed => Supplier.new(placed))
}

fn table_for(suppliers: [Supplier]) -> Table {
  proved require suppliers.size > 0 and suppliers[0].placed.leaf.sizes.low == 0
  proved require every supplier in suppliers { not supplier.placed.sizes().is_empty() }
  claim result.is_for(suppliers) and result.history.size == 0

  starts_with_stack = suppliers[0].placed.leaf.source is :stack(_)
  Table.new(suppliers.map(supplier => supplier.placed.sizes()), starts_with_stack)
}

// Returns none if every part that serves this size refuses. The block's bytes aren't cleared.
pub inline fn Allocator.allocate(edit self, size: Size) -> Block? {
  claim never allocates

  // It comes from the part that a walk of the tree would choose, and is refused if there's none.
  spec chosen = (old @root).walk(size, (old self).rooms_for(size), 0)
  claim if result is some(block) { chosen == Int(block.supplier) } else { chosen is none }

  claim @table.history
    == old @table.history + [
      Request { size, leaf: if result is some(block) { block.supplier } else { @suppliers.size } },
    ]

  // So no part is passed over that could have served it.
  spec first = (old @suppliers).find_where(supplier => supplier.can_serve(size))
  claim if result is some(block) { first == Int(block.supplier) } else { first is none }

  // The block is new, it names the one part that changed, and no other block comes or goes.
  claim if result is some(block) {
    block.size == size
      and block.owner == @id
      and not (old self).holds(block)
      and block.serial > old @last_serial
      and every leaf, supplier in @suppliers {
        leaf == block.supplier or identical(supplier, (old @suppliers)[leaf])
      }
  }

  claim every other: Block {
    @holds(other) == (other == result or (old self).holds(other))
  }

  claim if result is none {
    identical(@suppliers, old @suppliers) and @memory == old @memory
  }

  // A heap gives it the low end of the smallest gap that fits, and of the lowest if several tie.
  claim if result is some(block) { (old @suppliers)[block.supplier].fits_best(block.span()) }

  // Its guards are whole, and they're the only bytes that are written.
  claim if result is some(block) {
    @has_intact_guards(block)
      and differ_only_in_guards(old @memory, @memory, block.offset, size, @padding_of(block))
  }

  claim if result is some(block) { block.offset % @promises.alignment == 0 }
  claim if result is some(block) { @is_in_its_room(block) }
  claim every other: Block {
    if result is some(block) and (old self).holds(other) { @are_apart(block, other) }
  }

  proof walk_finds_first_server(self, size)
  @last_serial += 1
  (leaf, span) = try @table.dispatch(edit @suppliers, size, @last_serial)
  proof added_span_fits_best((old @suppliers)[leaf], @suppliers[leaf], span)
  proof allocation_is_counted(old @suppliers, @suppliers, old @table.history, size, leaf, span)
  padding = @suppliers[leaf].padding()
  proof span_is_in_room(@suppliers[leaf], span)
  if padding > 0 { write_guards(edit @memory, span, padding) }
  block = Block.of(span, leaf, @id)
  prove every other: Block { @holds(other) == (other == block or (old self).holds(other)) } by {
    adds_no_other((old @suppliers)[leaf], @suppliers[leaf], span, other.span())
  }

  proof block_is_aligned(self, block)
  proof block_is_in_its_room(self, block)
  prove every other: Block {
    if other != block and @holds(other) { @are_apart(block, other) }
  } by {
    blocks_are_apart(self, block, other)
  }

  block
}

// Returns a block to the part that supplied it. One whose guards are damaged stays allocated, so
// that it can be looked at.
pub inline fn Allocator.free(edit self, block: Block) fails Fault {
  claim never allocates
  claim succeeds == ((old self).holds(block) and (old self).has_intact_guards(block))
  claim if fails { identical(self, old self) }

  // Its own supplier takes it back, and nothing happens to any other part or block.
  claim if succeeds {
    @is_stale(block)
      and @suppliers[block.supplier].live_blocks()
        == (old @suppliers)[block.supplier].live_blocks() - 1
  }

  claim @suppliers.size == old @suppliers.size and @memory == old @memory
  claim every leaf, supplier in @suppliers {
    leaf == block.supplier or identical(supplier, (old @suppliers)[leaf])
  }

  claim every other: Block { other == block or @holds(other) == (old self).holds(other) }

  @check(block)
  @suppliers[block.supplier].free(block.span())
}

// Gives back the end of a block, and returns the block that takes its place. The old one is no
// longer held, unless the size is the same. One whose guards are damaged can't be made smaller,
// since its new guard would hide the damage.
pub fn Allocator.shrink(edit self, block: Block, size: Size) -> Block fails Fault {
  claim never allocates
  claim if not (old self).holds(block) {
    fails :not_held
  } else if size > block.size {
    fails :cannot_grow
  } else if size < block.size and not (old self).has_intact_guards(block) {
    fails :overrun(_)
  } else {
    succeeds
  }

  claim if fails or size == block.size { identical(self, old self) }

  // It keeps its offset, its part and its age, and no other block comes or goes.
  claim if succeeds { result == Block { ..block, size } }
  claim if succeeds {
    every other: Block {
      @holds(other) == (other == result or (other != block and (old self).holds(other)))
    }
  }

  claim @suppliers.size == old @suppliers.size and @memory.size == old @memory.size
  claim every leaf, supplier in @suppliers {
    leaf == block.supplier or identical(supplier, (old @suppliers)[leaf])
  }

  claim if succeeds {
    @suppliers[block.supplier].counts_fell_by(block.size - size, (old @suppliers)[block.supplier])
  }

  // Its guards are whole, and the rear one has the only bytes that change.
  claim if succeeds and size < block.size { @has_intact_guards(result) }
  claim if succeeds {
    every at, byte in @memory {
      byte == (old @memory)[at] or 0 <= at - (block.offset + size) < @padding_of(block)
    }
  }

  // So nothing that it keeps is touched, and nor is any other block, or that one's guards.
  claim if succeeds { @has_same_bytes(old self, block.offset, block.offset + size) }
  claim every other: Block {
    if other != block and (old self).holds(other) {
      @has_same_bytes(old self, @start_of(other), @end_of(other))
    }
  }

  if not @holds(block) { fail :not_held }
  if size > block.size { fail :cannot_grow }
  if size == block.size { return block }
  @check(block)

  shrunk = block.with_size(size)
  padding = @suppliers[block.supplier].padding()
  prove every other: Block {
    if other != block and @holds(other) { @are_apart(block, other) }
  } by {
    blocks_are_apart(self, block, other)
  }

  @suppliers[block.supplier].shrink(block.span(), size)
  if padding > 0 { write_guards(edit @memory, shrunk.span(), padding) }
  shrunk
}

// Makes the checks that `free` does, without freeing the block.
pub inline fn Allocator.check(self, block: Block) fails Fault {
  claim succeeds == (@holds(block) and @has_intact_guards(block))

  if not @holds(block) { fail :not_held }
  padding = @suppliers[block.supplier].padding()
  proof block_is_in_its_room(self, block)
  if padding > 0 and find_damage(@memory, block.span(), padding) is some(offset) {
    fail :overrun(offset)
  }
}

// Whether this allocator has handed out the very same block, and it hasn't been freed or shrunk.
pub inline fn Allocator.holds(self, block: Block) -> Bool {
  block.owner == @id
    and @suppliers.get(block.supplier) is some(supplier)
    and supplier.holds(block.span())
}

// The block's own bytes, to read or to change in place.
pub inline fn Allocator.bytes(self, block: Block) -> edit [u8] fails Fault {
  if not @holds(block) { fail :not_held }

  // This one test takes the place of the slice's three.
  end = block.offset + block.size
  if end > @memory.size { panic("a block that's held is inside the region") }
  @memory[block.offset..end]
}

// The whole region, for code that works with offsets. Nothing keeps a write here inside its block,
// which is what guards are for. The bookkeeping is elsewhere, so no write can damage that.
pub fn Allocator.region(self) -> edit [u8] { @memory[..] }

// The name of the stack, the pool or the heap that supplied a block.
pub fn Allocator.supplier_of(self, block: Block) -> Str fails Fault {
  claim succeeds == @holds(block)
  claim if succeeds { result == @places[block.supplier].leaf.name }

  if not @holds(block) { fail :not_held }
  @suppliers[block.supplier].placed.leaf.name
}

fn Block.of(span: Span, supplier: u32, owner: u32) -> Block {
  Block {
    offset: span.offset,
    size: span.size,
    serial: span.serial,
    slot: span.slot,
    supplier,
    owner,
  }
}

fn Block.with_size(self, size: Size) -> Block { Block { ..self, size } }

fn Block.span(self) -> Span {
  Span { slot: @slot, serial: @serial, offset: @offset, size: @size }
}
