// A slow and plain allocator, which walks the tree for every request. It only decides who serves a
// request and counts that, and shares no code with the package. Its trees have only fixed rooms.
import allockit { Kind, Part, Usage }

type Rule = stack(Int, Int) | pool(Int) | split(Int) | fallback | guard(Int)

// A stack keeps a freed entry until those above it are freed too.
type Entry { id: Int, footprint: Int, is_freed: Bool = false }

pub type Model {
  name: Text,
  rule: Rule,
  children: List<Model> = [],
  room: Int = 0,
  entries: List<Entry> = [],
  allocations: Int = 0,
  refusals: Int = 0,
  frees: Int = 0,
  high_water: Int = 0,
  asked_sizes: Map<Int, Int> = Map(),  // By the id of each block that this part has out.
}

pub fn Model.of(part: Part) -> Model {
  name = part.name
  match part.shape {
    :supply(:stack(stack), :bytes(room)) => Model {
      name,
      rule: :stack(stack.alignment, stack.max_blocks),
      room,
    }
    :supply(:pool(block_size), :bytes(room)) => Model { name, rule: :pool(block_size), room }
    :supply(_, :share(_)) => panic("the model has no shares")
    :split(threshold, small, large) => Model {
      name,
      rule: :split(threshold),
      children: [Model.of(small), Model.of(large)],
    }
    :fallback(first, second) => Model {
      name,
      rule: :fallback,
      children: [Model.of(first), Model.of(second)],
    }
    :guard(width, inner) => Model { name, rule: :guard(width), children: [Model.of(inner)] }
  }
}

// Returns the name of the stack or the pool that serves the request.
pub fn Model.allocate(edit self, id: Int, size: Int, guard_bytes: Int = 0) -> Text? {
  supplier = @serve(id, size + guard_bytes, size)
  if supplier is none {
    @refusals += 1
  } else {
    @allocations += 1
    @asked_sizes[id] = size
  }

  supplier
}

fn Model.serve(edit self, id: Int, size: Int, asked: Int) -> Text? {
  extra = size - asked
  match @rule {
    :stack(alignment, max_blocks) => if @entries.size < max_blocks {
      @push(id, max(size, 1).round_up(alignment))
    } else {
      none
    }
    :pool(block_size) => if size <= block_size { @push(id, block_size) } else { none }
    :split(threshold) => @children[if size <= threshold { 0 } else { 1 }].allocate(id, asked, extra)
    :fallback =>
      @children[0].allocate(id, asked, extra) else @children[1].allocate(id, asked, extra)
    :guard(width) => @children[0].allocate(id, asked, width + extra + width)
  }
}

fn Model.push(edit self, id: Int, footprint: Int) -> Text? {
  if @entries.sum(entry => entry.footprint) + footprint > @room { return none }
  @entries.push(Entry { id, footprint })
  @high_water = max(@high_water, @entries.sum(entry => entry.footprint))
  @name
}

pub fn Model.free(edit self, id: Int) {
  if @asked_sizes.swap_remove(id) is not none { @frees += 1 }
  for edit child in @children { child.free(id) }
  for edit entry in @entries {
    if entry.id == id { entry.is_freed = true }
  }

  if @rule is :pool(_) { @entries.retain(entry => not entry.is_freed) }
  while @entries.last()?.is_freed == true { _ = @entries.pop() }
}

// The stacks and pools that would serve a size, if they were empty and all before them were full.
pub fn Model.could_serve(self, size: Int) -> List<Text> {
  match @rule {
    :stack(alignment, _) => if max(size, 1).round_up(alignment) <= @room { [@name] } else { [] }
    :pool(block_size) => if size <= block_size <= @room { [@name] } else { [] }
    :split(threshold) => @children[if size <= threshold { 0 } else { 1 }].could_serve(size)
    :fallback => @children.flat_map(child => child.could_serve(size))
    :guard(width) => @children[0].could_serve(width + size + width)
  }
}

pub fn Model.leaf_names(self) -> List<Text> {
  if @children.is_empty() { [@name] } else { @children.flat_map(child => child.leaf_names()) }
}

pub fn Model.usage(self, depth: Size = 0) -> List<Usage> {
  inner = @children.flat_map(child => child.usage(depth + 1))
  below = inner.filter(used => used.depth == depth + 1)
  (kind, capacity): (Kind, Int) = match @rule {
    :stack(alignment, _) => (:stack, @room.round_down(alignment))
    :pool(block_size) => (:pool, @room.round_down(block_size))
    :split(_) => (:split, 0)
    :fallback => (:fallback, 0)
    :guard(_) => (:guard, 0)
  }

  own = Usage {
    name: @name,
    kind,
    depth,
    allocations: @allocations,
    refusals: @refusals,
    frees: @frees,
    live_blocks: @asked_sizes.size,
    live_bytes: @asked_sizes.values().sum(),
    high_water: @high_water + below.sum(used => used.high_water),
    capacity: capacity + below.sum(used => used.capacity),
  }

  [own] + inner
}
