// Keeps a heap's gaps in order of size and then of place, in an AVL tree. Its nodes are reserved at
// the start, one for each slot, and a slot has at most one gap.

// The bytes of the region from start up to end.
pub data Run { start: Size, end: Size }

pub fn Run.size(self) -> Int { @end - @start }

// A link to no node. Any link past the last node would do, so a lookup's range test finds it.
const nowhere = Size.largest()

type Node { gap: Run, left: Size, right: Size, height: u8 }

// It's all zeros, so that the nodes that are never used cost no memory.
const unused = Node { gap: Run { start: 0, end: 0 }, left: 0, right: 0, height: 0 }

pub type GapIndex {
  nodes: List<Node>,
  root: Size = nowhere,
  first_unused: Size = 0,  // No slot from here on has been set since the last clear.
  pub readonly count: Int = 0,
} where first_unused <= nodes.size

pub fn GapIndex.new(slot_count: Size) -> GapIndex {
  GapIndex { nodes: List.filled(slot_count, unused) }
}

internal fn GapIndex.at(self, slot: Size) -> Run { node_at(@nodes, slot).gap }

// Replaces a slot's gap. An empty one is kept, but stays out of the tree and the count.
internal fn GapIndex.set(edit self, slot: Size, gap: Run) {
  if slot >= @nodes.size { panic("each slot has a node") }
  replaced = @nodes[slot].gap
  if replaced.size() > 0 {
    @root = remove(edit @nodes, @root, replaced)
    @count -= 1
  }

  if gap.size() > 0 {
    @root = insert(edit @nodes, @root, slot, gap)
    @count += 1
  } else {
    @nodes[slot].gap = gap
  }

  @first_unused = max(@first_unused, slot + 1)
}

pub fn GapIndex.clear(edit self) {
  @nodes[..@first_unused].fill(unused)
  @root = nowhere
  @first_unused = 0
  @count = 0
}

// The slot of the smallest gap that has this many bytes, and of the lowest if several tie.
pub fn GapIndex.best_fit(self, size: Size) -> Size? {
  var best: Size? = none, at = @root
  while @nodes.get(at) is some(node) {
    if node.gap.size() >= size {
      best = at
      at = node.left
    } else {
      at = node.right
    }
  }

  best
}

// It's 0 if there's no gap.
pub fn GapIndex.largest_size(self) -> Int {
  var size = 0, at = @root
  while @nodes.get(at) is some(node) {
    size = node.gap.size()
    at = node.right
  }

  size
}

fn Run.is_before(self, other: Run) -> Bool {
  @size() < other.size() or (@size() == other.size() and @start < other.start)
}

// Each function from here on that changes the subtree at a node returns that subtree's new top.
fn insert(edit nodes: [Node], at: Size, slot: Size, gap: Run) -> Size {
  if at >= nodes.size { return link(edit nodes, nowhere, slot, gap, nowhere) }
  Node { gap: own, left, right, .. } = nodes[at]
  if gap.is_before(own) {
    lower = insert(edit nodes, left, slot, gap)
    join(edit nodes, lower, at, own, right)
  } else {
    higher = insert(edit nodes, right, slot, gap)
    join(edit nodes, left, at, own, higher)
  }
}

// Leaves the gap's node unused.
fn remove(edit nodes: [Node], at: Size, gap: Run) -> Size {
  Node { gap: own, left, right, .. } = node_at(nodes, at)
  if gap.is_before(own) {
    lower = remove(edit nodes, left, gap)
    return join(edit nodes, lower, at, own, right)
  }

  if own.is_before(gap) {
    higher = remove(edit nodes, right, gap)
    return join(edit nodes, left, at, own, higher)
  }

  node_at(edit nodes, at) = unused
  if right >= nodes.size { return left }
  next = first_under(nodes, right)
  next_gap = node_at(nodes, next).gap
  rest = remove(edit nodes, right, next_gap)
  join(edit nodes, left, next, next_gap, rest)
}

fn first_under(nodes: [Node], top: Size) -> Size {
  var at = top
  while node_at(nodes, at).left < nodes.size { at = node_at(nodes, at).left }
  at
}

// Puts a gap between two subtrees whose heights differ by at most two, and restores the balance.
inline fn join(edit nodes: [Node], left: Size, slot: Size, gap: Run, right: Size) -> Size {
  lean = height_of(nodes, right) - height_of(nodes, left)
  if lean < -1 { return rotate_right(edit nodes, left, slot, gap, right) }
  if lean > 1 { return rotate_left(edit nodes, left, slot, gap, right) }
  link(edit nodes, left, slot, gap, right)
}

fn rotate_right(edit nodes: [Node], left: Size, slot: Size, gap: Run, right: Size) -> Size {
  tall = node_at(nodes, left)
  if height_of(nodes, tall.left) >= height_of(nodes, tall.right) {
    higher = link(edit nodes, tall.right, slot, gap, right)
    return link(edit nodes, tall.left, left, tall.gap, higher)
  }

  middle = node_at(nodes, tall.right)
  higher = link(edit nodes, middle.right, slot, gap, right)
  lower = link(edit nodes, tall.left, left, tall.gap, middle.left)
  link(edit nodes, lower, tall.right, middle.gap, higher)
}

fn rotate_left(edit nodes: [Node], left: Size, slot: Size, gap: Run, right: Size) -> Size {
  tall = node_at(nodes, right)
  if height_of(nodes, tall.right) >= height_of(nodes, tall.left) {
    lower = link(edit nodes, left, slot, gap, tall.left)
    return link(edit nodes, lower, right, tall.gap, tall.right)
  }

  middle = node_at(nodes, tall.left)
  lower = link(edit nodes, left, slot, gap, middle.left)
  higher = link(edit nodes, middle.right, right, tall.gap, tall.right)
  link(edit nodes, lower, tall.left, middle.gap, higher)
}

inline fn link(edit nodes: [Node], left: Size, slot: Size, gap: Run, right: Size) -> Size {
  height = u8.of(1 + max(height_of(nodes, left), height_of(nodes, right)))
    else panic("a balanced tree has under 256 levels")
  node_at(edit nodes, slot) = Node { gap, left, right, height }
  slot
}

inline fn height_of(nodes: [Node], at: Size) -> Int { nodes.get(at)?.height else 0 }

inline fn node_at(nodes: [Node], at: Size) -> edit Node {
  nodes.get(at) else panic("each slot has a node")
}
