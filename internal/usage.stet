// Usage counts for every part. They're worked out when asked for, from counts that the dispatch
// table and the leaves keep, so that a deep tree costs no more to count than a shallow one.
part of allocator

// A splitter's, a fallback's or a guard's counts cover all the parts inside it.
pub data Usage {
  name: Text,
  kind: Kind,
  depth: Size,  // The root's is 0.
  allocations: Int,
  refusals: Int,  // The requests that reached this part, and that it didn't serve.
  frees: Int,     // This includes the blocks that a rewind or a reset freed.
  live_blocks: Int,
  live_bytes: Int,  // As they were asked for, without rounding or guard bytes.
  high_water: Int,  // The most of its room that each stack, pool and heap has used at once, in all.
  capacity: Int,
}

// Has an entry for every part, in the order that the tree was written.
pub fn Allocator.usage(self) -> List<Usage> {
  claim result.size == @parts.size
  claim every index, used in result { @is_usage_of(@parts[index], used) }

  var asked = List.filled(@parts.size, 0)
  @count_asked(0, edit asked)

  // Adding up each part's own leaves would be slow in a deep tree.
  running = @running_totals()
  List.filled_by(@parts.size, index => {
    @usage_from(index, asked[index], @look_up_totals(index, running))
  })
}

pub fn Allocator.usage_of(self, name: Str) -> Usage? {
  claim (result is not none) == any part in @parts { part.name == name }
  claim if result is some(used) {
    any part in @parts { part.name == name and @is_usage_of(part, used) }
  }

  index = try @parts.find_where(part => part.name == name)
  var asked = [0]
  @count_asked(index, edit asked)

  // This uses no list, since making the ones that `usage` does would more than double its time.
  @usage_from(index, asked[0], @add_up_leaves(index))
}

// Counts the requests that reached each of some parts, from this one on.
inline fn Allocator.count_asked(self, first: Size, edit asked: [Int]) {
  proved require first + asked.size <= @parts.size and every count in asked { count == 0 }
  claim every at, count in asked {
    count == reaching(@table.history, @parts[first + at].first_leaf, @parts[first + at].sizes)
  }

  parts = @parts[first..first + asked.size]
  proof parts_are_in_leaf_order(@root, @parts, @places.map(placed => placed.leaf))
  prove every part in parts { @table.can_count(part) } by { part_can_be_counted(self, part) }
  @table.count_reaching(parts, @suppliers[0].allocations, edit asked)
}

// A part refused the requests that reached it, and that none of its leaves served.
fn Allocator.usage_from(self, index: Size, asked: Int, totals: Totals) -> Usage {
  proved require index < @parts.size
  proved require asked == reaching(@table.history, @parts[index].first_leaf, @parts[index].sizes)
  proved require totals.add_up(@leaves_under(index)) and totals.frees >= 0
  claim @is_usage_of(@parts[index], result)

  part = @parts[index]
  prove part.agrees_with(@places.map(placed => placed.leaf), Size.largest())
  proof allocations_add_up(self, part.first_leaf, part.end_leaf)
  proof reaching_falls_by_those_served(
    @table.history, @table.served, part.first_leaf, part.end_leaf, part.sizes,
  )
  Usage {
    name: part.name,
    kind: part.kind,
    depth: part.depth,
    allocations: totals.allocations,
    refusals: asked - totals.allocations,
    frees: totals.frees,
    live_blocks: totals.allocations - totals.frees,
    live_bytes: totals.live_bytes,
    high_water: totals.high_water,
    capacity: totals.capacity,
  }
}

// The counts that some leaves keep for themselves, added up.
type Totals {
  allocations: Int = 0,
  frees: Int = 0,
  live_bytes: Int = 0,
  high_water: Int = 0,
  capacity: Int = 0,
}

fn Allocator.add_up_leaves(self, index: Size) -> Totals {
  proved require index < @parts.size
  claim result.add_up(@leaves_under(index)) and result.frees >= 0

  part = @parts[index]
  prove part.agrees_with(@places.map(placed => placed.leaf), Size.largest())
  leaves = @suppliers[part.first_leaf..part.end_leaf]
  proof rooms_fit_in_region(self, part.first_leaf, part.end_leaf)
  var totals = Totals {}
  for at, leaf in leaves {
    invariant totals.add_up(leaves[..at]) and totals.are_in_range()

    // This step spares the prover a long search.
    prove totals.allocations + leaf.allocations <= @table.history.size by {
      allocations_add_up(self, part.first_leaf, part.first_leaf + at)
      prove leaves[..at] == @suppliers[part.first_leaf..part.first_leaf + at]
    }

    totals = totals.plus(leaf)
  }

  totals
}

// Has the totals of the leaves before each one, and then those of all of them.
fn Allocator.running_totals(self) -> List<Totals> {
  claim are_running_totals(result, @suppliers)

  proof rooms_fit_in_region(self, 0, @suppliers.size)
  var running: List<Totals> = [Totals {}]
  for at, leaf in @suppliers {
    invariant running.size == at + 1 and running[at].are_in_range()
    invariant every end, totals in running { totals.add_up(@suppliers[..end]) }
    invariant every end in 0..running.size {
      every first in 0..=end { running[first].is_at_most(running[end]) }
    }

    // This step spares the prover a long search.
    prove running[at].allocations + leaf.allocations <= @table.history.size by {
      allocations_add_up(self, 0, at)
    }

    running.push(running[at].plus(leaf))
  }

  running
}

fn Totals.plus(self, leaf: Supplier) -> Totals {
  // No total can overflow, since the rooms fit in the region, and the requests were counted once.
  proved require @are_in_range()
    and @capacity + leaf.placed.end - leaf.placed.start <= Size.largest()
    and @allocations + leaf.allocations <= Int.max_value()
  claim result.are_in_range() and @is_at_most(result)

  proof counts_fit_in_room(leaf)
  Totals {
    allocations: @allocations + leaf.allocations,
    frees: @frees + leaf.frees,
    live_bytes: @live_bytes + leaf.live_bytes,
    high_water: @high_water + leaf.high_water(),
    capacity: @capacity + (leaf.placed.end - leaf.placed.start),
  }
}

fn Allocator.look_up_totals(self, index: Size, running: [Totals]) -> Totals {
  proved require index < @parts.size and are_running_totals(running, @suppliers)
  claim result.add_up(@leaves_under(index)) and result.frees >= 0

  part = @parts[index]
  prove part.agrees_with(@places.map(placed => placed.leaf), Size.largest())
  (before, after) = (running[part.first_leaf], running[part.end_leaf])
  prove before.is_at_most(after)
  Totals {
    allocations: after.allocations - before.allocations,
    frees: after.frees - before.frees,
    live_bytes: after.live_bytes - before.live_bytes,
    high_water: after.high_water - before.high_water,
    capacity: after.capacity - before.capacity,
  }
}

spec fn Allocator.leaves_under(self, index: Int) -> [Supplier] {
  @suppliers[@parts[index].first_leaf..@parts[index].end_leaf]
}

spec fn are_running_totals(running: [Totals], leaves: [Supplier]) -> Bool {
  opaque
  running.size == leaves.size + 1 and every end, totals in running {
    totals.add_up(leaves[..end]) and every first in 0..=end { running[first].is_at_most(totals) }
  }
}

spec fn Totals.is_at_most(self, other: Totals) -> Bool {
  0 <= @allocations <= other.allocations
    and 0 <= @frees <= other.frees
    and 0 <= @live_bytes <= other.live_bytes
    and 0 <= @high_water <= other.high_water
    and 0 <= @capacity <= other.capacity
}

spec fn Totals.are_in_range(self) -> Bool {
  0 <= @frees <= @allocations and 0 <= @live_bytes <= @capacity and 0 <= @high_water <= @capacity
}

spec fn Totals.add_up(self, leaves: [Supplier]) -> Bool {
  @allocations == leaves.sum(leaf => leaf.allocations)
    and @allocations - @frees == leaves.sum(leaf => leaf.live_blocks())
    and @live_bytes == leaves.sum(leaf => leaf.live_bytes)
    and @high_water == leaves.sum(leaf => leaf.most_used())
    and @capacity == leaves.sum(leaf => leaf.placed.end - leaf.placed.start)
}

proof fn rooms_fit_in_region(allocator: Allocator, first: Size, end: Size) {
  require first <= end <= allocator.suppliers.size
  claim allocator.suppliers[first..end].sum(leaf => leaf.placed.end - leaf.placed.start)
    <= allocator.memory.size

  prove allocator.suppliers.map(leaf => leaf.placed) == allocator.places
  prove allocator.suppliers.sum(leaf => leaf.placed.end - leaf.placed.start)
    <= allocator.memory.size
}

spec fn have_counted_allocations(suppliers: [Supplier], history: [Request]) -> Bool {
  every leaf, supplier in suppliers { supplier.allocations == served_by(history, leaf, leaf + 1) }
}

proof fn allocation_is_counted(
  before: [Supplier],
  after: [Supplier],
  history: [Request],
  size: Size,
  leaf: Size,
  span: Span,
) {
  require have_counted_allocations(before, history), leaf < before.size == after.size
  require after[leaf].has_added(span, before[leaf])
  require every other, supplier in after { other == leaf or identical(supplier, before[other]) }
  claim have_counted_allocations(after, history + [Request { size, leaf }])
}

proof fn allocations_add_up(allocator: Allocator, first: Size, end: Size) {
  require first <= end <= allocator.suppliers.size
  claim allocator.suppliers[first..end].sum(leaf => leaf.allocations)
    == served_by(allocator.table.history, first, end)

  if first < end { allocations_add_up(allocator, first, end - 1) }
}

proof fn part_can_be_counted(allocator: Allocator, part: FlatPart) {
  require allocator.parts.has(part)
  claim allocator.table.can_count(part)

  prove part.agrees_with(allocator.places.map(placed => placed.leaf), Size.largest())
  prove allocator.table.has_class_edges(part.sizes)
}

// Each supplier claims that its live_blocks and live_bytes are those of the blocks that it holds.
spec fn Allocator.is_usage_of(self, part: FlatPart, used: Usage) -> Bool {
  (first, end) = (part.first_leaf, part.end_leaf)
  if not (first <= end <= @suppliers.size) { return false }
  leaves = @suppliers[first..end]
  used.name == part.name
    and used.allocations == @table.history.count(request => first <= request.leaf < end)
    and used.refusals
      == @table.history.count(request => part.sizes.has(request.size) and request.leaf >= end)
    and used.frees == used.allocations - used.live_blocks
    and used.live_blocks == leaves.sum(leaf => leaf.live_blocks())
    and used.live_bytes == leaves.sum(leaf => leaf.live_bytes)
    and used.high_water == leaves.sum(leaf => leaf.most_used())
    and used.capacity == leaves.sum(leaf => leaf.placed.end - leaf.placed.start)
}

// A gap is a longest run of a heap's room that no held block takes, with its guards and rounding.
pub data Gaps {
  free_bytes: Int,
  count: Int,
  largest: Int,  // The size of the largest gap, or 0 if there's none.
}

// Tells a heap that's full from one that's fragmented. It's none unless the name is a heap's.
pub fn Allocator.gaps_of(self, name: Str) -> Gaps? {
  spec named = @suppliers.first_where(leaf => leaf.placed.leaf.name == name)
  claim (result is not none) == (named?.placed.leaf.source is some(:heap(_)))
  claim if result is some(found) {
    named?.heap is some(heap) and found.sum_up(heap.tiling.gaps.all())
  }

  supplier = try @suppliers.first_where(leaf => leaf.placed.leaf.name == name)
  heap = try supplier.heap
  Gaps {
    free_bytes: heap.tiling.room.size() - heap.used,
    count: heap.tiling.gaps.count,
    largest: heap.tiling.gaps.largest_size(),
  }
}

spec fn Gaps.sum_up(self, gaps: [ByteRange]) -> Bool {
  @free_bytes == gaps.sum(gap => gap.size())
    and @count == gaps.count(gap => gap.size() > 0)
    and (every gap in gaps { gap.size() <= @largest })
    and (@largest == 0 or any gap in gaps { gap.size() == @largest })
}

// The usage as a table for people to read, with a line for each part.
pub fn Allocator.report(self) -> Text {
  var rows: List<List<Text>> = [
    ["part", "allocations", "refusals", "frees", "live", "live bytes", "high water", "capacity"],
  ]

  for used in @usage() {
    counts = [used.allocations, used.refusals, used.frees, used.live_blocks]
    bytes = [used.live_bytes, used.high_water, used.capacity]
    label: List<Text> = ["  ".repeat(used.depth) + used.name]
    rows.push(label + counts.map(n => n.with_commas()) + bytes.map(n => n.with_commas()))
  }

  unicode.format_table(rows, [:left, :right, :right, :right, :right, :right, :right, :right])
}
