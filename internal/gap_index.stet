// Keeps a heap's gaps in order of size and then of place, in an AVL tree. Its nodes are reserved at
// the start, one for each slot, and a slot has at most one gap.
import ./byte_range { ByteRange }

// A link to no node. Any link past the last node would do, so a lookup's range test finds it.
const nowhere = Size.largest()

type Node { gap: ByteRange, left: Size, right: Size, height: u8 }

// It's all zeros, so that the runtime can leave a large list of them untouched.
const unused = Node { gap: ByteRange { start: 0, end: 0 }, left: 0, right: 0, height: 0 }

pub type GapIndex {
  nodes: List<Node>,
  root: Size = nowhere,
  first_unused: Size = 0,  // No slot from here on has been set since the last clear.
  pub readonly count: Int = 0,
} where first_unused <= nodes.size
  claim is_tree(@nodes, @root, all_ranks())
  claim every slot in @first_unused..@nodes.size { @nodes[slot].gap.size() == 0 }
  claim @count == @all().count(gap => gap.size() > 0)

// Each slot's gap.
pub spec fn GapIndex.all(self) -> [ByteRange] { @nodes.map(node => node.gap) }

pub fn GapIndex.new(slot_count: Size) -> GapIndex {
  claim result.all().size == slot_count and every gap in result.all() { gap.size() == 0 }

  GapIndex { nodes: List.filled(slot_count, unused) }
}

internal fn GapIndex.at(self, slot: Size) -> ByteRange {
  proved require slot < @all().size
  claim result == @all()[slot]

  node_at(@nodes, slot).gap
}

// Replaces a slot's gap. An empty one is kept, but stays out of the tree and the count.
internal fn GapIndex.set(edit self, slot: Size, gap: ByteRange) {
  proved require slot < @all().size
  proved require gap.size() <= 0 or every other, each in @all() { other == slot or each != gap }
  claim @all() == (old self).all().with_item_at(slot, gap)

  if slot >= @nodes.size { panic("each slot has a node") }
  if @nodes[slot].gap.size() > 0 {
    @root = remove(edit @nodes, @root, slot, proof_only(all_ranks()))
    @count -= 1
  }

  if gap.size() > 0 {
    @root = insert(edit @nodes, @root, slot, gap, proof_only(all_ranks()))
    @count += 1
  } else {
    spec before = @nodes
    @nodes[slot].gap = gap
    proof stays_a_tree(before, @nodes, @root, all_ranks())
  }

  @first_unused = max(@first_unused, slot + 1)
}

pub fn GapIndex.clear(edit self) {
  claim @all().size == (old self).all().size and every gap in @all() { gap.size() == 0 }

  @nodes[..@first_unused].fill(unused)
  @root = nowhere
  @first_unused = 0
  @count = 0
}

// The slot of the smallest gap that has this many bytes, and of the lowest if several tie.
internal fn GapIndex.best_fit(self, size: Size) -> Size? {
  proved require size > 0
  claim if result is some(slot) { slot < @all().size and @all()[slot].size() >= size }
  claim every gap in @all() {
    gap.size() < size or (result is some(slot) and not is_before(gap, @all()[slot]))
  }

  var best: Size? = none, at = @root
  spec var ranks = all_ranks()
  while @nodes.get(at) is some(node) {
    invariant is_tree(@nodes, at, ranks)
    invariant every each in @nodes { each.gap.size() < size or ranks.low < rank_of(each.gap) }
    invariant if best is some(slot) {
      slot < @nodes.size
        and @nodes[slot].gap.size() >= size
        and ranks.high == rank_of(@nodes[slot].gap)
    } else {
      ranks.high == all_ranks().high
    }

    if node.gap.size() >= size {
      best = at
      at = node.left
      spec ranks = ranks.below(node.gap)
    } else {
      at = node.right
      spec ranks = ranks.above(node.gap)
    }
  }

  best
}

// It's 0 if there's no gap.
pub fn GapIndex.largest_size(self) -> Int {
  claim every gap in @all() { gap.size() <= result }
  claim result == 0 or (result > 0 and any gap in @all() { gap.size() == result })

  var size = 0, at = @root
  spec var ranks = all_ranks()
  while @nodes.get(at) is some(node) {
    invariant is_tree(@nodes, at, ranks)
    invariant every each in @nodes { each.gap.size() <= size or ranks.has(each.gap) }
    invariant size * rank_step <= ranks.low

    size = node.gap.size()
    at = node.right
    spec ranks = ranks.above(node.gap)
  }

  size
}

fn is_before(a: ByteRange, b: ByteRange) -> Bool {
  a.size() < b.size() or (a.size() == b.size() and a.start < b.start)
}

// Each function from here on that changes the subtree at a node returns that subtree's new top.
// allow(deep-input): it goes no deeper than the tree, which is balanced.
fn insert(
  edit nodes: [Node],
  at: Size,
  slot: Size,
  gap: ByteRange,
  ranks: ProofOnly<Ranks>,
) -> Size {
  proved require is_tree(nodes, at, ranks) and ranks.has(gap)
  proved require slot < nodes.size and nodes[slot].gap.size() <= 0
  proved require every node in nodes { node.gap != gap }
  claim is_tree(nodes, result, ranks) and sets_only(old nodes, nodes, ranks, slot, gap)
  claim 0 <= height_of(nodes, result) - height_of(old nodes, at) <= 1
  claim terminates
  decreases height_of(nodes, at)

  if at >= nodes.size { return link(edit nodes, nowhere, slot, gap, nowhere, ranks) }
  Node { gap: own, left, right, .. } = nodes[at]
  if is_before(gap, own) {
    lower = insert(edit nodes, left, slot, gap, proof_only(ranks.below(own)))
    proof stays_a_tree(old nodes, nodes, right, ranks.above(own))
    join(edit nodes, lower, at, own, right, ranks)
  } else {
    higher = insert(edit nodes, right, slot, gap, proof_only(ranks.above(own)))
    proof stays_a_tree(old nodes, nodes, left, ranks.below(own))
    join(edit nodes, left, at, own, higher, ranks)
  }
}

// Leaves the slot's node unused.
// allow(deep-input): it goes no deeper than the tree, which is balanced.
fn remove(edit nodes: [Node], at: Size, slot: Size, ranks: ProofOnly<Ranks>) -> Size {
  proved require is_tree(nodes, at, ranks) and slot < nodes.size and ranks.has(nodes[slot].gap)
  claim is_tree(nodes, result, ranks) and sets_only(old nodes, nodes, ranks, slot, unused.gap)
  claim 0 <= height_of(old nodes, at) - height_of(nodes, result) <= 1
  claim terminates
  decreases height_of(nodes, at)

  Node { gap: own, left, right, .. } = node_at(nodes, at)
  if is_before(node_at(nodes, slot).gap, own) {
    lower = remove(edit nodes, left, slot, proof_only(ranks.below(own)))
    proof stays_a_tree(old nodes, nodes, right, ranks.above(own))
    return join(edit nodes, lower, at, own, right, ranks)
  }

  if at != slot {
    higher = remove(edit nodes, right, slot, proof_only(ranks.above(own)))
    proof stays_a_tree(old nodes, nodes, left, ranks.below(own))
    return join(edit nodes, left, at, own, higher, ranks)
  }

  node_at(edit nodes, at) = unused
  if right >= nodes.size {
    proof moves_bounds(old nodes, nodes, left, ranks.below(own), ranks)
    return left
  }

  // The next gap in order takes its place.
  proof stays_a_tree(old nodes, nodes, right, ranks.above(own))
  next = first_under(nodes, right, proof_only(ranks.above(own)))
  next_gap = node_at(nodes, next).gap
  rest = remove(edit nodes, right, next, proof_only(ranks.above(own)))
  proof moves_bounds(old nodes, nodes, left, ranks.below(own), ranks.below(next_gap))
  proof moves_bounds(nodes, nodes, rest, ranks.above(own), ranks.above(next_gap))
  join(edit nodes, left, next, next_gap, rest, ranks)
}

fn first_under(nodes: [Node], top: Size, ranks: ProofOnly<Ranks>) -> Size {
  proved require is_tree(nodes, top, ranks) and top < nodes.size
  claim result < nodes.size and ranks.has(nodes[result].gap)
  claim every slot, node in nodes {
    slot == result or not ranks.has(node.gap) or rank_of(nodes[result].gap) < rank_of(node.gap)
  }

  var at = top
  spec var lower = Ranks { low: ranks.low, high: ranks.high }
  while node_at(nodes, at).left < nodes.size {
    invariant at < nodes.size and is_tree(nodes, at, lower)
    invariant lower.low == ranks.low and lower.high <= ranks.high
    decreases height_of(nodes, at)

    spec lower = lower.below(nodes[at].gap)
    at = node_at(nodes, at).left
  }

  at
}

// Puts a gap between two subtrees whose heights differ by at most two, and restores the balance.
inline fn join(
  edit nodes: [Node],
  left: Size,
  slot: Size,
  gap: ByteRange,
  right: Size,
  ranks: ProofOnly<Ranks>,
) -> Size {
  proved require can_join(nodes, left, slot, gap, right, ranks)
  proved require -2 <= lean(nodes, left, right) <= 2
  claim is_tree(nodes, result, ranks) and sets_only(old nodes, nodes, ranks, slot, gap)

  spec taller = max(height_of(old nodes, left), height_of(old nodes, right))
  claim height_of(nodes, result) == taller + 1
    or (height_of(nodes, result) == taller and lean(old nodes, left, right).abs() == 2)

  if lean(nodes, left, right) < -1 {
    return rotate_right(edit nodes, left, slot, gap, right, ranks)
  }

  if lean(nodes, left, right) > 1 {
    return rotate_left(edit nodes, left, slot, gap, right, ranks)
  }

  link(edit nodes, left, slot, gap, right, ranks)
}

fn rotate_right(
  edit nodes: [Node],
  left: Size,
  slot: Size,
  gap: ByteRange,
  right: Size,
  ranks: ProofOnly<Ranks>,
) -> Size {
  proved require can_join(nodes, left, slot, gap, right, ranks) and lean(nodes, left, right) == -2
  claim is_tree(nodes, result, ranks) and sets_only(old nodes, nodes, ranks, slot, gap)
  claim 0 <= height_of(nodes, result) - height_of(old nodes, left) <= 1

  tall = node_at(nodes, left)
  if lean(nodes, tall.left, tall.right) <= 0 {
    higher = link(edit nodes, tall.right, slot, gap, right, proof_only(ranks.above(tall.gap)))
    proof stays_a_tree(old nodes, nodes, tall.left, ranks.below(tall.gap))
    return link(edit nodes, tall.left, left, tall.gap, higher, ranks)
  }

  middle = node_at(nodes, tall.right)
  higher = link(edit nodes, middle.right, slot, gap, right, proof_only(ranks.above(middle.gap)))
  proof stays_a_tree(old nodes, nodes, tall.left, ranks.below(tall.gap))
  proof stays_a_tree(old nodes, nodes, middle.left, ranks.above(tall.gap).below(middle.gap))
  spec before = nodes
  lower =
    link(edit nodes, tall.left, left, tall.gap, middle.left, proof_only(ranks.below(middle.gap)))
  proof stays_a_tree(before, nodes, higher, ranks.above(middle.gap))
  link(edit nodes, lower, tall.right, middle.gap, higher, ranks)
}

fn rotate_left(
  edit nodes: [Node],
  left: Size,
  slot: Size,
  gap: ByteRange,
  right: Size,
  ranks: ProofOnly<Ranks>,
) -> Size {
  proved require can_join(nodes, left, slot, gap, right, ranks) and lean(nodes, left, right) == 2
  claim is_tree(nodes, result, ranks) and sets_only(old nodes, nodes, ranks, slot, gap)
  claim 0 <= height_of(nodes, result) - height_of(old nodes, right) <= 1

  tall = node_at(nodes, right)
  if lean(nodes, tall.left, tall.right) >= 0 {
    lower = link(edit nodes, left, slot, gap, tall.left, proof_only(ranks.below(tall.gap)))
    proof stays_a_tree(old nodes, nodes, tall.right, ranks.above(tall.gap))
    return link(edit nodes, lower, right, tall.gap, tall.right, ranks)
  }

  middle = node_at(nodes, tall.left)
  lower = link(edit nodes, left, slot, gap, middle.left, proof_only(ranks.below(middle.gap)))
  proof stays_a_tree(old nodes, nodes, tall.right, ranks.above(tall.gap))
  proof stays_a_tree(old nodes, nodes, middle.right, ranks.above(middle.gap).below(tall.gap))
  spec before = nodes
  higher =
    link(edit nodes, middle.right, right, tall.gap, tall.right, proof_only(ranks.above(middle.gap)))
  proof stays_a_tree(before, nodes, lower, ranks.below(middle.gap))
  link(edit nodes, lower, tall.left, middle.gap, higher, ranks)
}

inline fn link(
  edit nodes: [Node],
  left: Size,
  slot: Size,
  gap: ByteRange,
  right: Size,
  ranks: ProofOnly<Ranks>,
) -> Size {
  proved require can_join(nodes, left, slot, gap, right, ranks)
  proved require -1 <= lean(nodes, left, right) <= 1
  claim result == slot and is_tree(nodes, slot, ranks)
  claim sets_only(old nodes, nodes, ranks, slot, gap)
  claim height_of(nodes, slot) == 1 + max(height_of(old nodes, left), height_of(old nodes, right))

  proof height_fits(nodes, left, ranks.below(gap))  // The right one is at most one taller.
  height = u8.of(1 + Int(max(height_of(nodes, left), height_of(nodes, right))))
    else panic("a balanced tree has under 256 levels")
  node_at(edit nodes, slot) = Node { gap, left, right, height }
  proof stays_a_tree(old nodes, nodes, left, ranks.below(gap))
  proof stays_a_tree(old nodes, nodes, right, ranks.above(gap))
  slot
}

// How much taller the right subtree is than the left.
inline fn lean(nodes: [Node], left: Size, right: Size) -> Int {
  Int(height_of(nodes, right)) - height_of(nodes, left)
}

inline fn height_of(nodes: [Node], at: Size) -> u8 { nodes.get(at)?.height else 0 }

inline fn node_at(nodes: [Node], at: Size) -> edit Node {
  nodes.get(at) else panic("each slot has a node")
}

const rank_step = 1 << 57

// One number that orders the gaps as is_before does.
spec fn rank_of(gap: ByteRange) -> Int { gap.size() * rank_step + gap.start }

// The ranks between low and high, without either. A subtree has just the gaps with some such ranks,
// which is how the proofs tell its nodes from the others.
spec data Ranks { low: Int, high: Int }

spec fn all_ranks() -> Ranks { Ranks { low: 0, high: rank_step * rank_step } }
spec fn Ranks.has(self, gap: ByteRange) -> Bool { gap.size() > 0 and @low < rank_of(gap) < @high }
spec fn Ranks.below(self, gap: ByteRange) -> Ranks { Ranks { low: @low, high: rank_of(gap) } }
spec fn Ranks.above(self, gap: ByteRange) -> Ranks { Ranks { low: rank_of(gap), high: @high } }

// Whether the subtree at a node is in order, is balanced, and has every gap with these ranks.
spec fn is_tree(nodes: [Node], at: Size, ranks: Ranks) -> Bool {
  decreases max(ranks.high - ranks.low, 0)

  if at >= nodes.size {
    return every node in nodes { not ranks.has(node.gap) }
  }

  Node { gap, left, right, height } = nodes[at]
  ranks.has(gap)
    and (every other, node in nodes { other == at or node.gap != gap })
    and height == 1 + max(height_of(nodes, left), height_of(nodes, right))
    and -1 <= lean(nodes, left, right) <= 1
    and is_tree(nodes, left, ranks.below(gap))
    and is_tree(nodes, right, ranks.above(gap))
}

// The slot may have the gap already, or be unused.
spec fn can_join(
  nodes: [Node],
  left: Size,
  slot: Size,
  gap: ByteRange,
  right: Size,
  ranks: Ranks,
) -> Bool {
  ranks.has(gap)
    and slot < nodes.size
    and (nodes[slot].gap == gap or nodes[slot].gap.size() <= 0)
    and (every other, node in nodes { other == slot or node.gap != gap })
    and is_tree(nodes, left, ranks.below(gap))
    and is_tree(nodes, right, ranks.above(gap))
}

// One slot has been given a gap. The others keep theirs, and only one subtree's links have changed.
spec fn sets_only(before: [Node], after: [Node], ranks: Ranks, slot: Size, gap: ByteRange) -> Bool {
  slot < before.size == after.size and after[slot].gap == gap and every other in 0..after.size {
    other == slot
      or (after[other].gap == before[other].gap
        and (ranks.has(before[other].gap) or after[other] == before[other]))
  }
}

// Whether the nodes with some ranks in one list are just those with other ranks in the next.
spec fn have_same_nodes(before: [Node], ranks: Ranks, after: [Node], new_ranks: Ranks) -> Bool {
  before.size == after.size and every slot in 0..after.size {
    ranks.has(before[slot].gap) == new_ranks.has(after[slot].gap)
      and (not ranks.has(before[slot].gap) or after[slot] == before[slot])
  }
}

// Each search or change goes down one path, so it takes a time that's logarithmic in the gaps.
pub proof fn height_is_logarithmic(index: GapIndex) {
  claim 1 << (height_of(index.nodes, index.root) / 2) <= 1 + index.count

  tall_tree_has_many_gaps(index.nodes, index.root, all_ranks())
}

proof fn height_fits(nodes: [Node], at: Size, ranks: Ranks) {
  require is_tree(nodes, at, ranks), nodes.size <= Size.largest()
  claim height_of(nodes, at) < 128

  tall_tree_has_many_gaps(nodes, at, ranks)
}

proof fn tall_tree_has_many_gaps(nodes: [Node], at: Size, ranks: Ranks) {
  require is_tree(nodes, at, ranks)
  claim 1 << (height_of(nodes, at) / 2) <= 1 + gaps_with(nodes, ranks)
  decreases height_of(nodes, at)

  if nodes.get(at) is some(node) {
    tall_tree_has_many_gaps(nodes, node.left, ranks.below(node.gap))
    tall_tree_has_many_gaps(nodes, node.right, ranks.above(node.gap))
    prove gaps_with(nodes, ranks.below(node.gap)) + gaps_with(nodes, ranks.above(node.gap))
      < gaps_with(nodes, ranks)
  }
}

spec fn gaps_with(nodes: [Node], ranks: Ranks) -> Int { nodes.count(node => ranks.has(node.gap)) }

proof fn stays_a_tree(before: [Node], after: [Node], at: Size, ranks: Ranks) {
  require is_tree(before, at, ranks), have_same_nodes(before, ranks, after, ranks)
  claim is_tree(after, at, ranks) and height_of(after, at) == height_of(before, at)
}

proof fn moves_bounds(before: [Node], after: [Node], at: Size, ranks: Ranks, new_ranks: Ranks) {
  require is_tree(before, at, ranks), have_same_nodes(before, ranks, after, new_ranks)
  claim is_tree(after, at, new_ranks) and height_of(after, at) == height_of(before, at)
  decreases max(ranks.high - ranks.low, 0)

  if before.get(at) is some(node) {
    moves_bounds(before, after, node.left, ranks.below(node.gap), new_ranks.below(node.gap))
    moves_bounds(before, after, node.right, ranks.above(node.gap), new_ranks.above(node.gap))
  }
}
