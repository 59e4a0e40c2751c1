// Makes each call on both an allocator and the model, and expects the same answers.
import allockit { Allocator, Block, Fault, Mark, Needs, Part, build }
import random { Rng }
import ./model { Model, Spot }
import ./random_trees { Scale, pick }

const guard_byte: u8 = 0xfd

pub data Held { id: Int, block: Block, spot: Spot }

// A block that's no longer held, and the words that say why.
pub data Stale { block: Block, reason: Text }

pub data Harness {
  allocator: Allocator,
  model: Model,
  image: List<u8>,  // What the region should hold.
  held: List<Held> = [],
  stale: List<Stale> = [],
  marks: List<(Mark, Int)> = [],  // Each has the last id before it.
  next_id: Int = 0,
}

pub fn Harness.new(scale: Scale, edit rng: Rng, id: u32 = 1) -> Harness {
  needs_rewind = rng.below(4) == 0
  loop {
    root = scale.tree(edit rng)
    needs = Needs { alignment: pick(edit rng, [1, 1, 4, 8, 16]) }
    allocator = build(root, scale.region_size(edit rng), needs, id) catch _ { continue }
    expect allocator.promises.alignment % needs.alignment == 0

    // Few random trees have several stacks and nothing else, so some runs wait for one.
    can_rewind = allocator.promises.operations.has(:rewind)
    if needs_rewind and (not can_rewind or root.shape is :supply(_, _)) { continue }
    return Harness.of(allocator, root)
  }
}

pub fn Harness.of(take allocator: Allocator, root: Part) -> Harness {
  image = List.filled(allocator.region().size, u8(0))
  model = Model.of(root, image.size) else panic("the model's rooms don't fit")
  Harness { allocator, model, image }
}

pub fn Harness.allocate(edit self, size: Size) {
  @next_id += 1
  expected = @model.allocate(@next_id, size)
  block = @allocator.allocate(size) else {
    expect expected is none
    return
  }

  spot = expected else panic("the model refused")
  expect spot.supplier == @allocator.supplier_of(block) and spot.offset == block.offset
  expect block.size == size and block.offset % @allocator.promises.alignment == 0
  expect block.offset % spot.alignment == 0
  expect @held.all(other => are_apart(block, other.block))
  expect @is_in_room_of_supplier(block)
  @allocator.bytes(block).fill(u8.wrap(@next_id))
  @image[block.offset - spot.padding..block.offset + size + spot.padding].fill(guard_byte)
  @image[block.offset..block.offset + size].fill(u8.wrap(@next_id))
  @held.push(Held { id: @next_id, block, spot })
}

fn Harness.is_in_room_of_supplier(self, block: Block) -> Bool {
  (start, end) = @model.room_of(@allocator.supplier_of(block)) else return false
  start <= block.offset <= end - block.size
}

fn are_apart(a: Block, b: Block) -> Bool {
  a.offset != b.offset and (a.offset + a.size <= b.offset or b.offset + b.size <= a.offset)
}

// The offsets of a block's guard bytes, from the lowest.
pub fn Held.guards(self) -> List<Int> {
  padding = @spot.padding
  List.filled_by(2 * padding, i => @block.offset - padding + i + Int(i >= padding) * @block.size)
}

pub fn Harness.write(edit self, at: Int, byte: u8) {
  @allocator.region()[at] = byte
  @image[at] = byte
}

pub fn Harness.overrun(edit self, edit rng: Rng) {
  held = rng.choice(@held) else return
  at = rng.choice(held.guards()) else return
  @write(at, guard_byte ^ (u8(1) << rng.below(8)))
}

fn Harness.damage(self, held: Held) -> List<Int> {
  held.guards().filter(at => @image[at] != guard_byte)
}

pub fn Harness.free(edit self, index: Int) {
  for at in @damage(@held[index]) {
    expect @allocator.free(@held[index].block) fails :overrun(offset) and offset == at
    @write(at, guard_byte)
  }

  Held { id, block, .. } = @held.remove(index)
  expect @allocator.bytes(block).all(byte => byte == u8.wrap(id))
  @allocator.free(block)
  @model.free(id)
  @stale.push(Stale { block, reason: "freed already" })
}

fn Harness.shrink(edit self, index: Int, size: Size) {
  Held { id, block, spot } = copy @held[index]
  if size > block.size {
    expect @allocator.shrink(block, size) fails :cannot_grow
    return
  }

  if size == block.size {
    expect @allocator.shrink(block, size) == block
    return
  }

  for at in @damage(@held[index]) {
    expect @allocator.shrink(block, size) fails :overrun(offset) and offset == at
    @write(at, guard_byte)
  }

  shrunk = @allocator.shrink(block, size)
  expect shrunk.offset == block.offset and shrunk.size == size
  expect @allocator.supplier_of(shrunk) == spot.supplier and not @allocator.holds(block)
  @model.shrink(id, size)
  @image[block.offset + size..block.offset + size + spot.padding].fill(guard_byte)
  @held[index].block = shrunk
  @stale.push(Stale { block, reason: "replaced by a shrunk one" })
}

// The size is sometimes the same, or one too many.
pub fn Harness.shrink_any(edit self, edit rng: Rng) {
  if @held.is_empty() { return }
  index = rng.below(@held.size)
  @shrink(index, rng.below(@held[index].block.size + 2))
}

pub fn Harness.mark_or_rewind(edit self, edit rng: Rng) {
  if not @allocator.promises.operations.has(:rewind) { return }
  @marks.push((@allocator.mark(), @next_id))
  (mark, last_id) = @marks[rng.below(@marks.size)]

  doomed = @held.filter(held => held.id > last_id)
  for at in doomed.flat_map(held => @damage(held)).sorted() {
    expect @allocator.rewind(mark) fails :overrun(offset) and offset == at
    @write(at, guard_byte)
  }

  @allocator.rewind(mark)
  @forget_after(last_id)
}

pub fn Harness.reset(edit self) {
  if @held.flat_map(held => @damage(held)).min() is some(lowest) {
    expect @allocator.reset() fails :overrun(offset) and offset == lowest
  } else {
    expect @allocator.reset() succeeds
  }

  @forget_after(0)
  @model.forget_order()
}

pub fn Harness.forget_after(edit self, last_id: Int) {
  for gone in @held.filter(held => held.id > last_id) {
    expect not @allocator.holds(gone.block)
    @model.free(gone.id)
    @stale.push(Stale { block: gone.block, reason: "freed already" })
  }

  @held.retain(held => held.id <= last_id)
}

// Every call refuses the block, with a text that has the true reason.
pub fn Harness.expect_refused(edit self, block: Block, shrunk_size: Size, reason: Str) {
  expect not @allocator.holds(block)
  expect @allocator.check(block) fails fault and is_not_held(fault, reason)
  expect @allocator.bytes(block) fails fault and is_not_held(fault, reason)
  expect @allocator.supplier_of(block) fails fault and is_not_held(fault, reason)
  expect @allocator.shrink(block, shrunk_size) fails fault and is_not_held(fault, reason)
  expect @allocator.free(block) fails fault and is_not_held(fault, reason)
}

fn is_not_held(fault: Fault, reason: Str) -> Bool {
  fault == :not_held and "{fault}".contains(reason)
}

pub fn Harness.step(edit self, scale: Scale, edit rng: Rng) {
  match rng.below(31) {
    0..=4 => @allocate(pick(edit rng, scale.sizes) + rng.below(3) - 1)
    5..=9 => @allocate(rng.below(@allocator.promises.max_size + 2))
    10..=13 => if not @held.is_empty() { @free(rng.below(@held.size)) }
    14..=17 => if not @held.is_empty() { @free(@held.size - 1) }
    18 => @mark_or_rewind(edit rng)
    19 => if rng.below(5) == 0 { @reset() }
    20..=21 => @overrun(edit rng)
    22..=23 => if rng.choice(@model.limits()) is some(limit) { @allocate(limit + rng.below(2)) }
    24..=28 => @shrink_any(edit rng)
    else => if rng.choice(@stale) is some(stale) {
      @expect_refused(stale.block, rng.below(stale.block.size + 2), stale.reason)
    }
  }
}

pub fn Harness.compare(self) {
  expect @held.all(held => @allocator.holds(held.block))
  usage = @allocator.usage()
  expect usage == @model.usage()
  expect usage.all(used => @allocator.usage_of(used.name) == used)
  expect usage.all(used => @allocator.gaps_of(used.name) == @model.gaps_of(used.name))
}
