// A slow and plain allocator, which walks the tree for every request. It decides who serves a
// request and where, counts that, and shares no code with the package.
import allockit { Gaps, Kind, Operation, Part, Usage }

type Rule = stack(Int, Int) | pool(Int) | heap(Int, Int) | split(Int) | fallback | guard(Int)

// A stack keeps a freed entry until those above it are freed too.
type Entry { id: Int, start: Int, footprint: Int, is_freed: Bool = false }

type Gap { start: Int, size: Int }

// Where a block went. It has `padding` guard bytes on each side, and `alignment` is the one that
// its supplier was given, or else what the README's table says of that part inside those guards.
pub data Spot { supplier: Text, offset: Int, padding: Int, alignment: Int }

pub type Model {
  name: Text,
  rule: Rule,
  children: List<Model> = [],
  start: Int = 0,
  room: Int = 0,
  share: Int? = none,  // It's none for a fixed room.
  given_alignment: Int? = none,
  entries: List<Entry> = [],
  vacant: List<Int> = [],  // The starts of a pool's freed blocks, in the order they were freed.
  allocations: Int = 0,
  refusals: Int = 0,
  frees: Int = 0,
  high_water: Int = 0,
  asked_sizes: Map<Int, Int> = Map(),  // By the id of each block that this part has out.
}

// Returns none if the fixed rooms don't fit in the region.
pub fn Model.of(part: Part, region_size: Int) -> Model? {
  var model = Model.unplaced(part)
  var spare = region_size - model.usage()[0].capacity, shares = model.shares()
  if spare < 0 { return none }
  model.share_out(edit spare, edit shares)
  var end = 0
  for power in reverse 0..=56 { model.place(1 << power, edit end) }
  model
}

fn Model.shares(self) -> Int { (@share else 0) + @children.sum(child => child.shares()) }

// Each share in turn takes its fraction of what's still spare.
fn Model.share_out(edit self, edit spare: Int, edit shares: Int) {
  if @share is some(share) and share > 0 {
    @room = spare * share / shares
    spare -= @capacity()
    shares -= share
  }

  for edit child in @children { child.share_out(edit spare, edit shares) }
}

// The bytes that are this part's own, and not its children's.
fn Model.capacity(self) -> Int {
  match @rule {
    :stack(grain, _) | :pool(grain) | :heap(grain, _) => @room.round_down(grain)
    else => 0
  }
}

// The alignment of this part's blocks, if the guards above it shift them by some bytes.
pub fn Model.alignment(self, shift: Int = 0) -> Int {
  match @rule {
    :stack(grain, _) | :pool(grain) | :heap(grain, _) => 1 << (grain | shift).trailing_zeros()
    :split(_) | :fallback => min(@children[0].alignment(shift), @children[1].alignment(shift))
    :guard(width) => @children[0].alignment(shift + width)
  }
}

// The parts whose guards leave them less alignment than they were given, and what's left.
pub fn Model.misaligned_parts(self, shift: Int = 0) -> List<(Text, Int)> {
  if @given_alignment is some(given) and @alignment(shift) < given {
    return [(@name, @alignment(shift))]
  }

  width = if @rule is :guard(own) { own } else { 0 }
  @children.flat_map(child => child.misaligned_parts(shift + width))
}

pub fn Model.offers(self, operation: Operation) -> Bool {
  match @rule {
    :stack(_, _) => operation == :rewind
    :pool(_) | :heap(_, _) => operation == :reuse_at_once
    :guard(_) if operation == :detect_overruns => true
    else => @children.all(child => child.offers(operation))
  }
}

// Lays the rooms that have one alignment side by side, after those that were laid before.
fn Model.place(edit self, alignment: Int, edit end: Int) {
  if @children.is_empty() and @alignment() == alignment {
    @start = end
    end += @capacity()
  }

  for edit child in @children { child.place(alignment, edit end) }
}

// Where a part's own room starts and ends.
pub fn Model.room_of(self, name: Str) -> (Int, Int)? {
  if @name == name { return (@start, @start + @capacity()) }
  @children.filter_map(child => child.room_of(name)).first()
}

fn Model.unplaced(part: Part) -> Model {
  name = part.name
  match part.shape {
    :supply(source, room) => {
      rule: Rule = match source {
        :stack(stack) => :stack(stack.alignment else 16, stack.max_blocks)
        :pool(block_size) => :pool(block_size)
        :heap(heap) => :heap(heap.alignment else 16, heap.max_blocks)
      }

      given_alignment: Int? = if source is :stack(own) | :heap(own) { own.alignment } else { none }
      match room {
        :bytes(bytes) => Model { name, rule, given_alignment, room: bytes }
        :share(share) => Model { name, rule, given_alignment, share: Int(share) }
      }
    }
    :split(threshold, small, large) => Model {
      name,
      rule: :split(threshold),
      children: [Model.unplaced(small), Model.unplaced(large)],
    }
    :fallback(first, second) => Model {
      name,
      rule: :fallback,
      children: [Model.unplaced(first), Model.unplaced(second)],
    }
    :guard(width, inner) => Model { name, rule: :guard(width), children: [Model.unplaced(inner)] }
  }
}

pub fn Model.allocate(edit self, id: Int, size: Int, guard_bytes: Int = 0) -> Spot? {
  spot = @serve(id, size + guard_bytes, size)
  if spot is none {
    @refusals += 1
  } else {
    @allocations += 1
    @asked_sizes[id] = size
  }

  spot
}

fn Model.serve(edit self, id: Int, size: Int, asked: Int) -> Spot? {
  extra = size - asked
  match @rule {
    :stack(alignment, max_blocks) => if @entries.size < max_blocks {
      @push(id, max(size, 1).round_up(alignment), extra / 2)
    } else {
      none
    }
    :pool(block_size) => if size <= block_size { @push(id, block_size, extra / 2) } else { none }
    :heap(alignment, max_blocks) => if @entries.size < max_blocks {
      @fit(id, max(size, 1).round_up(alignment), extra / 2)
    } else {
      none
    }
    :split(threshold) => @children[if size <= threshold { 0 } else { 1 }].allocate(id, asked, extra)
    :fallback =>
      @children[0].allocate(id, asked, extra) else @children[1].allocate(id, asked, extra)
    :guard(width) => @children[0].allocate(id, asked, width + extra + width)
  }
}

fn Model.push(edit self, id: Int, footprint: Int, padding: Int) -> Spot? {
  if @used() + footprint > @room { return none }
  start = @vacant.pop() else (@start + @used())
  @record(Entry { id, start, footprint }, padding)
}

// A stack uses all of its room up to the end of its highest entry.
fn Model.used(self) -> Int {
  if @rule is :stack(_, _) and @entries.last() is some(top) {
    return top.start + top.footprint - @start
  }

  @entries.sum(entry => entry.footprint)
}

// Takes the low end of the smallest gap that fits, and of the lowest if several tie.
fn Model.fit(edit self, id: Int, footprint: Int, padding: Int) -> Spot? {
  fitting = @gaps().filter(gap => gap.size >= footprint)
  start = (try fitting.min_by(gap => (gap.size, gap.start))).start
  @record(Entry { id, start, footprint }, padding)
}

// The longest runs of a heap's room that no held block takes.
fn Model.gaps(self) -> List<Gap> {
  var gaps = List<Gap>(), start = @start
  for entry in @entries.sorted_by(entry => entry.start) {
    gaps.push(Gap { start, size: entry.start - start })
    start = entry.start + entry.footprint
  }

  gaps.push(Gap { start, size: @start + @capacity() - start })
  gaps.filter(gap => gap.size > 0)
}

pub fn Model.gaps_of(self, name: Str) -> Gaps? {
  if @name != name {
    return @children.filter_map(child => child.gaps_of(name)).first()
  }

  if @rule is not :heap(_, _) { return none }
  sizes = @gaps().map(gap => gap.size)
  Gaps { free_bytes: sizes.sum(), count: sizes.size, largest: sizes.max() else 0 }
}

fn Model.record(edit self, new: Entry, padding: Int) -> Spot {
  @entries.push(new)
  @high_water = max(@high_water, @used())
  alignment = @given_alignment else @alignment(padding)
  Spot { supplier: @name, offset: new.start + padding, padding, alignment }
}

pub fn Model.free(edit self, id: Int) {
  if @asked_sizes.swap_remove(id) is not none { @frees += 1 }
  for edit child in @children { child.free(id) }
  for edit entry in @entries {
    if entry.id == id { entry.is_freed = true }
  }

  if @rule is :pool(_) and @entries.find_where(entry => entry.is_freed) is some(at) {
    @vacant.push(@entries.remove(at).start)
  }

  if @rule is :heap(_, _) { @entries.retain(entry => not entry.is_freed) }
  while @entries.last()?.is_freed == true { _ = @entries.pop() }
}

// The block then takes what a request for the new size would, in the part that it's in.
pub fn Model.shrink(edit self, id: Int, size: Int, guard_bytes: Int = 0) {
  if not @asked_sizes.has(id) { return }
  @asked_sizes[id] = size
  width = if @rule is :guard(own) { own } else { 0 }
  for edit child in @children { child.shrink(id, size, width + guard_bytes + width) }

  if @rule is :stack(alignment, _) | :heap(alignment, _) {
    for edit entry in @entries {
      if entry.id == id {
        entry.footprint = max(size + guard_bytes, 1).round_up(alignment)
      }
    }
  }
}

// After a reset, a pool starts again from its first block.
pub fn Model.forget_order(edit self) {
  @vacant.clear()
  for edit child in @children { child.forget_order() }
}

// The leaves that would serve a size, if they were empty and all before them were full.
pub fn Model.could_serve(self, size: Int) -> List<Text> {
  match @rule {
    :stack(alignment, _) | :heap(alignment, _) => if max(size, 1).round_up(alignment) <= @room {
      [@name]
    } else {
      []
    }
    :pool(block_size) => if size <= block_size <= @room { [@name] } else { [] }
    :split(threshold) => @children[if size <= threshold { 0 } else { 1 }].could_serve(size)
    :fallback => @children.flat_map(child => child.could_serve(size))
    :guard(width) => @children[0].could_serve(width + size + width)
  }
}

// The sizes at which could_serve may answer differently for one more byte.
pub fn Model.limits(self) -> List<Int> {
  inner = @children.flat_map(child => child.limits())
  match @rule {
    :stack(_, _) | :heap(_, _) => [@capacity()]
    :pool(block_size) => [block_size]
    :split(threshold) => inner + [threshold]
    :fallback => inner
    :guard(width) => inner.map(limit => limit - 2 * width).filter(limit => limit >= 0)
  }
}

pub fn Model.leaf_names(self) -> List<Text> {
  if @children.is_empty() { [@name] } else { @children.flat_map(child => child.leaf_names()) }
}

pub fn Model.usage(self, depth: Size = 0) -> List<Usage> {
  inner = @children.flat_map(child => child.usage(depth + 1))
  below = inner.filter(used => used.depth == depth + 1)
  (kind, capacity): (Kind, Int) = match @rule {
    :stack(alignment, _) => (:stack, @room.round_down(alignment))
    :pool(block_size) => (:pool, @room.round_down(block_size))
    :heap(alignment, _) => (:heap, @room.round_down(alignment))
    :split(_) => (:split, 0)
    :fallback => (:fallback, 0)
    :guard(_) => (:guard, 0)
  }

  own = Usage {
    name: @name,
    kind,
    depth,
    allocations: @allocations,
    refusals: @refusals,
    frees: @frees,
    live_blocks: @asked_sizes.size,
    live_bytes: @asked_sizes.values().sum(),
    high_water: @high_water + below.sum(used => used.high_water),
    capacity: capacity + below.sum(used => used.capacity),
  }

  [own] + inner
}
