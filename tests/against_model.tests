// Runs random trees and random calls through both the package and the model.
import allockit {
  Allocator, Block, Fault, Mark, Needs, Operation, Part, Promises, Room, build, fallback, guard,
  heap, pool, split, stack,
}
import random { Rng }
import ./model { Model, Spot }

// The sizes are few and the rooms hold only a few blocks, so that parts often fill up and ranges
// often touch.
type Scale { sizes: List<Size>, max_room: Size }

const small = Scale { sizes: [4, 8, 16, 24, 32, 48, 64], max_room: 200 }

// These lie on both sides of 4,096, where the table changes from a lookup to a search.
const large = Scale { sizes: [64, 4095, 4096, 4097, 4128, 5000, 8192], max_room: 20_000 }

fn pick(edit rng: Rng, choices: [Size]) -> Size { choices[rng.below(choices.size)] }

fn Scale.room(self, edit rng: Rng) -> Room {
  if rng.below(3) > 0 { return :bytes(rng.below(@max_room + 1)) }
  :share(u32(pick(edit rng, [0, 1, 1, 1, 2, 2, 3, 3, 7, 0xffff_ffff])))
}

// Half of the regions can hold any tree's fixed rooms.
fn Scale.region_size(self, edit rng: Rng) -> Size {
  if rng.below(2) == 0 { 8 * @max_room } else { rng.below(4 * @max_room) }
}

// The name is the path from the root.
fn Scale.tree(self, edit rng: Rng, name: Str = "r") -> Part {
  room = @room(edit rng)
  alignment: Size? = if rng.below(3) == 0 { none } else { pick(edit rng, [1, 8, 16, 32]) }
  match if name.size > 3 { rng.below(3) } else { rng.below(9) } {
    0 => stack(room, alignment, pick(edit rng, [2, 999, 999]), name)
    1 => pool(pick(edit rng, @sizes), room, name)
    2 => heap(room, alignment, pick(edit rng, [2, 999, 999]), name)
    3..=4 =>
      split(pick(edit rng, @sizes), @tree(edit rng, "{name}0"), @tree(edit rng, "{name}1"), name)
    5..=6 => guard(@tree(edit rng, "{name}0"), pick(edit rng, [1, 4, 8, 16, 32]), name)
    else => fallback(@tree(edit rng, "{name}0"), @tree(edit rng, "{name}1"), name)
  }
}

// Returns the largest size that the model serves, or none if it has a gap or an idle leaf. It tries
// every small size, and those beside each limit.
fn largest_size_if_sound(model: Model) -> Int? {
  var sizes = List.filled_by(small.max_room + 1, size => size)
  for limit in model.limits() { sizes.extend([limit, limit + 1]) }

  used = Set.of(sizes.flat_map(size => model.could_serve(size)))
  largest = try sizes.filter(size => not model.could_serve(size).is_empty()).max()
  has_gap = sizes.any(size => size < largest and model.could_serve(size).is_empty())
  if has_gap or model.leaf_names().any(name => not used.has(name)) { none } else { largest }
}

test "a tree is accepted exactly when it fits, is aligned, and has no gap or idle leaf" (
  seed: Int,
) {
  var rng = random.new(seed)
  for scale in [small, large] {
    (root, region_size) = (scale.tree(edit rng), scale.region_size(edit rng))
    largest = some(Int(build(root, region_size, id: 1).promises.max_size)) catch _ { none }
    expect largest == match Model.of(root, region_size) {
      some(model) if model.misaligned_parts().is_empty() => largest_size_if_sound(model)
      else => none
    }
  }
}

test "a sound tree promises all that it can, and is accepted for just the needs that it meets" (
  seed: Int,
) {
  var rng = random.new(seed)
  for _ in 0..20 {
    (root, region_size) = (small.tree(edit rng), small.region_size(edit rng))
    model = Model.of(root, region_size) else continue
    max_size = largest_size_if_sound(model) else continue
    if model.misaligned_parts().first() is some(first) {
      expect build(root, region_size, id: 1) fails :misaligned(name, best) and (name, best) == first
      continue
    }

    operations = Operation.all.filter(operation => model.offers(operation))
    alignment = model.alignment()

    most = Needs { alignment, max_size, operations }
    for needs in [Needs {}, most] {
      expect build(root, region_size, needs, id: 1).promises
        == Promises { alignment, max_size, operations }
    }

    stricter = Needs { alignment: 2 * alignment }
    expect build(root, region_size, stricter, id: 1) fails :misaligned(_, best)
      and best == alignment
    larger = Needs { max_size: max_size + 1 }
    expect build(root, region_size, larger, id: 1) fails :unserved_size(size)
      and size == max_size + 1
    for lacking in Operation.all.filter(operation => not model.offers(operation)) {
      needs = Needs { operations: operations + [lacking] }
      expect build(root, region_size, needs, id: 1) fails :missing_operation(_, named)
        and named == lacking
    }
  }
}

const guard_byte: u8 = 0xfd

type Held { id: Int, block: Block, spot: Spot }

// A block that's no longer held, and the words that say why.
type Stale { block: Block, reason: Text }

type Run {
  allocator: Allocator,
  model: Model,
  image: List<u8>,  // What the region should hold.
  held: List<Held> = [],
  stale: List<Stale> = [],
  marks: List<(Mark, Int)> = [],  // Each has the last id before it.
  next_id: Int = 0,
}

fn Run.new(scale: Scale, edit rng: Rng, id: u32 = 1) -> Run {
  needs_rewind = rng.below(4) == 0
  loop {
    root = scale.tree(edit rng)
    needs = Needs { alignment: pick(edit rng, [1, 1, 4, 8, 16]) }
    allocator = build(root, scale.region_size(edit rng), needs, id) catch _ { continue }
    expect allocator.promises.alignment % needs.alignment == 0

    // Few random trees have several stacks and nothing else, so some runs wait for one.
    can_rewind = allocator.promises.operations.has(:rewind)
    if needs_rewind and (not can_rewind or root.shape is :supply(_, _)) { continue }
    return Run.of(allocator, root)
  }
}

fn Run.of(take allocator: Allocator, root: Part) -> Run {
  image = List.filled(allocator.region().size, u8(0))
  model = Model.of(root, image.size) else panic("the model's rooms don't fit")
  Run { allocator, model, image }
}

fn Run.allocate(edit self, size: Size) {
  @next_id += 1
  expected = @model.allocate(@next_id, size)
  block = @allocator.allocate(size) else {
    expect expected is none
    return
  }

  spot = expected else panic("the model refused")
  expect spot.supplier == @allocator.supplier_of(block) and spot.offset == block.offset
  expect block.size == size and block.offset % @allocator.promises.alignment == 0
  expect block.offset % spot.alignment == 0
  expect @held.all(other => are_apart(block, other.block))
  expect @is_in_room_of_supplier(block)
  @allocator.bytes(block).fill(u8.wrap(@next_id))
  @image[block.offset - spot.padding..block.offset + size + spot.padding].fill(guard_byte)
  @image[block.offset..block.offset + size].fill(u8.wrap(@next_id))
  @held.push(Held { id: @next_id, block, spot })
}

fn Run.is_in_room_of_supplier(self, block: Block) -> Bool {
  (start, end) = @model.room_of(@allocator.supplier_of(block)) else return false
  start <= block.offset <= end - block.size
}

fn are_apart(a: Block, b: Block) -> Bool {
  a.offset != b.offset and (a.offset + a.size <= b.offset or b.offset + b.size <= a.offset)
}

// The offsets of a block's guard bytes, from the lowest.
fn Held.guards(self) -> List<Int> {
  padding = @spot.padding
  List.filled_by(2 * padding, i => @block.offset - padding + i + Int(i >= padding) * @block.size)
}

fn Run.write(edit self, at: Int, byte: u8) {
  @allocator.region()[at] = byte
  @image[at] = byte
}

fn Run.overrun(edit self, edit rng: Rng) {
  held = rng.choice(@held) else return
  at = rng.choice(held.guards()) else return
  @write(at, guard_byte ^ (u8(1) << rng.below(8)))
}

fn Run.damage(self, held: Held) -> List<Int> {
  held.guards().filter(at => @image[at] != guard_byte)
}

fn Run.free(edit self, index: Int) {
  for at in @damage(@held[index]) {
    expect @allocator.free(@held[index].block) fails :overrun(offset) and offset == at
    @write(at, guard_byte)
  }

  Held { id, block, .. } = @held.remove(index)
  expect @allocator.bytes(block).all(byte => byte == u8.wrap(id))
  @allocator.free(block)
  @model.free(id)
  @stale.push(Stale { block, reason: "freed already" })
}

fn Run.shrink(edit self, index: Int, size: Size) {
  Held { id, block, spot } = copy @held[index]
  if size > block.size {
    expect @allocator.shrink(block, size) fails :cannot_grow
    return
  }

  if size == block.size {
    expect @allocator.shrink(block, size) == block
    return
  }

  for at in @damage(@held[index]) {
    expect @allocator.shrink(block, size) fails :overrun(offset) and offset == at
    @write(at, guard_byte)
  }

  shrunk = @allocator.shrink(block, size)
  expect shrunk.offset == block.offset and shrunk.size == size
  expect @allocator.supplier_of(shrunk) == spot.supplier and not @allocator.holds(block)
  @model.shrink(id, size)
  @image[block.offset + size..block.offset + size + spot.padding].fill(guard_byte)
  @held[index].block = shrunk
  @stale.push(Stale { block, reason: "replaced by a shrunk one" })
}

// The size is sometimes the same, or one too many.
fn Run.shrink_any(edit self, edit rng: Rng) {
  if @held.is_empty() { return }
  index = rng.below(@held.size)
  @shrink(index, rng.below(@held[index].block.size + 2))
}

fn Run.mark_or_rewind(edit self, edit rng: Rng) {
  if not @allocator.promises.operations.has(:rewind) { return }
  @marks.push((@allocator.mark(), @next_id))
  (mark, last_id) = @marks[rng.below(@marks.size)]

  doomed = @held.filter(held => held.id > last_id)
  for at in doomed.flat_map(held => @damage(held)).sorted() {
    expect @allocator.rewind(mark) fails :overrun(offset) and offset == at
    @write(at, guard_byte)
  }

  @allocator.rewind(mark)
  @forget_after(last_id)
}

fn Run.reset(edit self) {
  if @held.flat_map(held => @damage(held)).min() is some(lowest) {
    expect @allocator.reset() fails :overrun(offset) and offset == lowest
  } else {
    expect @allocator.reset() succeeds
  }

  @forget_after(0)
  @model.forget_order()
}

fn Run.forget_after(edit self, last_id: Int) {
  for gone in @held.filter(held => held.id > last_id) {
    expect not @allocator.holds(gone.block)
    @model.free(gone.id)
    @stale.push(Stale { block: gone.block, reason: "freed already" })
  }

  @held.retain(held => held.id <= last_id)
}

// Every call refuses the block, with a text that has the true reason.
fn Run.expect_refused(edit self, block: Block, shrunk_size: Size, reason: Str) {
  expect not @allocator.holds(block)
  expect @allocator.check(block) fails fault and is_not_held(fault, reason)
  expect @allocator.bytes(block) fails fault and is_not_held(fault, reason)
  expect @allocator.supplier_of(block) fails fault and is_not_held(fault, reason)
  expect @allocator.shrink(block, shrunk_size) fails fault and is_not_held(fault, reason)
  expect @allocator.free(block) fails fault and is_not_held(fault, reason)
}

fn is_not_held(fault: Fault, reason: Str) -> Bool {
  fault == :not_held and "{fault}".contains(reason)
}

fn Run.step(edit self, scale: Scale, edit rng: Rng) {
  match rng.below(31) {
    0..=4 => @allocate(pick(edit rng, scale.sizes) + rng.below(3) - 1)
    5..=9 => @allocate(rng.below(@allocator.promises.max_size + 2))
    10..=13 => if not @held.is_empty() { @free(rng.below(@held.size)) }
    14..=17 => if not @held.is_empty() { @free(@held.size - 1) }
    18 => @mark_or_rewind(edit rng)
    19 => if rng.below(5) == 0 { @reset() }
    20..=21 => @overrun(edit rng)
    22..=23 => if rng.choice(@model.limits()) is some(limit) { @allocate(limit + rng.below(2)) }
    24..=28 => @shrink_any(edit rng)
    else => if rng.choice(@stale) is some(stale) {
      @expect_refused(stale.block, rng.below(stale.block.size + 2), stale.reason)
    }
  }
}

fn Run.compare(self) {
  expect @held.all(held => @allocator.holds(held.block))
  usage = @allocator.usage()
  expect usage == @model.usage()
  expect usage.all(used => @allocator.gaps_of(used.name) == @model.gaps_of(used.name))
}

fn compare_with_model(scale: Scale, seed: Int) {
  var rng = random.new(seed)
  var run = Run.new(scale, edit rng)
  for _ in 0..180 {
    run.step(scale, edit rng)
    run.compare()
  }

  expect run.allocator.region() == run.image
}

test "every request goes where a walk of the tree would send it, and is counted there" (seed: Int) {
  compare_with_model(small, seed)
}

test "a size that's searched for goes where a walk would send it too" (seed: Int) {
  compare_with_model(large, seed)
}

// The writes hit the guards of several blocks, some of which have been freed.
test "a reset reports the lowest guard byte of a held block that stray writes changed" (seed: Int) {
  var rng = random.new(seed)
  var run = Run.new(small, edit rng)
  while not run.allocator.usage().any(used => used.kind == :guard) {
    run = Run.new(small, edit rng)
  }

  for _ in 0..20 {
    for _ in 0..rng.below(12) {
      run.allocate(rng.below(run.allocator.promises.max_size + 1) / 2)
    }

    guards = run.held.flat_map(held => held.guards())
    for _ in 0..rng.below(3) {
      if not run.held.is_empty() { run.free(rng.below(run.held.size)) }
    }

    for _ in 0..rng.below(4) {
      run.write(rng.choice(guards) else rng.below(run.image.size), 0)
    }

    run.reset()
    run.compare()
    expect run.allocator.region() == run.image
  }
}

// The stacks lie in any order, and the writes hit older blocks and freed ones too.
test "a rewind reports the lowest damaged guard byte of the blocks that it would free" (seed: Int) {
  var rng = random.new(seed)
  stacks = ["a", "b", "c"].map(name => stack(:bytes(512), pick(edit rng, [8, 16, 32]), 6, name))
  inner = fallback(stacks[0], split(80, stacks[1], stacks[2], "by size"), "stacks")
  root = guard(inner, 32, "guarded")
  var run = Run.of(build(root, 1536, id: 1), root)
  for _ in 0..20 {
    for _ in 0..rng.below(12) { run.allocate(rng.below(40)) }
    for _ in 0..rng.below(3) { run.shrink_any(edit rng) }
    guards = run.held.flat_map(held => held.guards())
    for _ in 0..rng.below(3) {
      if not run.held.is_empty() { run.free(rng.below(run.held.size)) }
    }

    for _ in 0..rng.below(6) { run.write(rng.choice(guards) else 0, 0) }
    run.mark_or_rewind(edit rng)
    run.compare()
  }

  expect run.allocator.region() == run.image
}

test "with the same id, another allocator's block is held only if it's the very same" (seed: Int) {
  var rng = random.new(seed)
  var run = Run.new(small, edit rng), other = Run.new(small, edit rng)
  for _ in 0..12 {
    size = rng.below(9)
    run.allocate(size)
    other.allocate(size + rng.below(2))
  }

  for foreign in other.held {
    expect run.allocator.holds(foreign.block) == run.held.any(held => held.block == foreign.block)
  }
}

// Twins that get the same calls hand out blocks and marks that differ in nothing but the id.
test "with another id, every block and mark is refused, and nothing changes" (seed: Int, id: u32) {
  var rng = random.new(seed), twins_rng = random.new(seed)
  var run = Run.new(small, edit rng, id)
  var twin = Run.new(small, edit twins_rng, id ^ (u32(1) << each(0, 31)))
  for _ in 0..48 {
    run.step(small, edit rng)
    twin.step(small, edit twins_rng)
    for block in twin.held.map(held => held.block) + twin.stale.map(stale => stale.block) {
      run.expect_refused(block, 0, "came from another allocator")
    }

    for (mark, _) in twin.marks { expect run.allocator.rewind(mark) fails :foreign_mark }
    run.compare()
    twin.compare()
  }

  expect run.allocator.region() == run.image and twin.allocator.region() == twin.image
}

// The random trees' heaps hold few blocks. This one has dozens, among gaps that often tie.
test "a busy heap's blocks go where the model puts them" (seed: Int) {
  var rng = random.new(seed)
  inner = heap(:share(1), max_blocks: pick(edit rng, [40, 999]), name: "heap")
  root = if rng.below(2) == 0 { inner } else { guard(inner, 4, "guarded") }
  var run = Run.of(build(root, 3000, id: 1), root)
  for _ in 0..2 {
    for _ in 0..12 {
      for _ in 0..rng.below(24) { run.allocate(rng.below(80)) }
      run.overrun(edit rng)
      for _ in 0..rng.below(6) { run.shrink_any(edit rng) }
      for _ in 0..rng.below(run.held.size / 2 + 1) { run.free(rng.below(run.held.size)) }
      run.compare()
    }

    run.reset()
  }

  expect run.allocator.region() == run.image
}

// The random trees' stacks hold few blocks too. This one has holes under many of its own.
test "a deep stack of shrunk blocks gives back what the model does" (seed: Int) {
  var rng = random.new(seed)
  inner = stack(:share(1), max_blocks: pick(edit rng, [12, 999]), name: "stack")
  root = if rng.below(2) == 0 { inner } else { guard(inner, 4, "guarded") }
  var run = Run.of(build(root, 2000, id: 1), root)
  for _ in 0..30 {
    for _ in 0..rng.below(8) { run.allocate(rng.below(120)) }
    for _ in 0..rng.below(4) { run.shrink_any(edit rng) }
    for _ in 0..rng.below(min(run.held.size, 6) + 1) {
      run.free(if rng.below(2) == 0 { run.held.size - 1 } else { rng.below(run.held.size) })
    }

    if rng.below(4) == 0 { run.mark_or_rewind(edit rng) }
    run.compare()
  }

  expect run.allocator.region() == run.image
}

// These two are bench/server.stet's loads, in smaller regions and with fewer requests.
test "a server's buffers go where the model puts them" {
  var pools =
    split(2048, pool(2048, :bytes(1 << 14), "2048"), pool(4096, :bytes(1 << 16), "4096"), "large")
  pools = guard(pools, name: "guarded")
  for size in [1024, 512, 256, 128, 64, 32, 16] {
    pools = split(size, pool(size, :bytes(size * 40), "{size}"), pools, "from {size}")
  }

  root = fallback(stack(:bytes(4096), name: "stack"), pools, "root")
  var run = Run.of(build(root, 1 << 18, id: 1), root), rng = random.new(1)
  for _ in 0..3000 {
    run.allocate(if rng.below(5) < 4 { 1 + rng.below(128) } else { 129 + rng.below(3872) })
    if run.held.size > 100 {
      run.free(if rng.below(10) == 0 { rng.below(100) } else { 70 })
    }
  }

  expect run.allocator.usage() == run.model.usage() and run.allocator.region() == run.image
}

test "a server's scratch blocks go where the model puts them" {
  spill = guard(stack(:bytes(1 << 16), name: "spill"), name: "guarded")
  root = fallback(stack(:bytes(1 << 14), name: "first"), spill, "root")
  var run = Run.of(build(root, 1 << 17, id: 1), root), rng = random.new(2)
  for _ in 0..5 {
    (mark, last_id) = (run.allocator.mark(), run.next_id)
    for _ in 0..200 { run.allocate(1 + rng.below(512)) }
    run.allocator.rewind(mark)
    run.forget_after(last_id)
    expect run.allocator.usage() == run.model.usage() and run.allocator.region() == run.image
  }
}
