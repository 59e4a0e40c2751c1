// Shows that trying a tree's leaves in order, each with its range of sizes, is the same as walking
// the tree. Nothing here is compiled.
import ./outline { FlatPart, Leaf, are_in_leaf_order }
import ./tree { Part, Room, Source }

// What the parts above a part come down to. The sizes from low to high reach it, with `padding`
// guard bytes on each side, and its leaves are numbered from `first`.
pub spec data TreePath {
  first: Int = 0,
  low: Int = 0,
  high: Int = Size.largest(),
  padding: Int = 0,
}

pub spec data PathEnd { name: Text, source: Source, room: Room, path: TreePath }

spec fn TreePath.has(self, size: Int) -> Bool { @low <= size <= @high }

// Follows a path on from a part, down to one of its leaves.
pub spec fn follow(part: Part, path: TreePath, leaf: Int) -> PathEnd {
  claim path.low <= result.path.low and result.path.high <= path.high

  match part.shape {
    :supply(source, room) => PathEnd { name: part.name, source, room, path }
    :split(threshold, small, _) if leaf < path.past(small).first =>
      follow(small, path.up_to(threshold), leaf)
    :split(threshold, small, large) => follow(large, path.past(small).above(threshold), leaf)
    :fallback(first, _) if leaf < path.past(first).first => follow(first, path, leaf)
    :fallback(first, second) => follow(second, path.past(first), leaf)
    :guard(width, inner) => follow(inner, path.guarded(width), leaf)
  }
}

spec fn TreePath.past(self, part: Part) -> TreePath {
  TreePath { ..self, first: @first + part.leaf_count() }
}

spec fn TreePath.guarded(self, width: Int) -> TreePath {
  TreePath { ..self, padding: @padding + width }
}

spec fn TreePath.up_to(self, threshold: Int) -> TreePath {
  TreePath { ..self, high: min(@high, threshold - 2 * @padding) }
}

spec fn TreePath.above(self, threshold: Int) -> TreePath {
  TreePath { ..self, low: max(@low, threshold - 2 * @padding + 1) }
}

pub spec fn PathEnd.describes(self, leaf: Leaf) -> Bool {
  (@name.is_empty() or leaf.name == @name)
    and leaf.source == @source
    and leaf.room == @room
    and leaf.padding == @path.padding
    and leaf.sizes.low == @path.low
    and leaf.sizes.high == @path.high
}

pub spec fn are_leaves_of(root: Part, leaves: [Leaf]) -> Bool {
  opaque
  leaves.size == root.leaf_count()
    and every index, leaf in leaves { follow(root, TreePath {}, index).describes(leaf) }
}

// The sizes that reach a part, and the leaves under it.
pub spec data Extent { low: Int, high: Int, first_leaf: Int, end_leaf: Int }

pub spec fn extent_of(part: FlatPart) -> Extent {
  Extent {
    low: part.sizes.low,
    high: part.sizes.high,
    first_leaf: part.first_leaf,
    end_leaf: part.end_leaf,
  }
}

// Has one for this part and one for each inside it, in the order that they were written.
pub spec fn extents(part: Part, path: TreePath) -> [Extent] {
  own = Extent {
    low: path.low,
    high: path.high,
    first_leaf: path.first,
    end_leaf: path.past(part).first,
  }

  match part.shape {
    :supply(_, _) => [own]
    :split(threshold, small, large) => [own]
      + extents(small, path.up_to(threshold))
      + extents(large, path.past(small).above(threshold))
    :fallback(first, second) => [own] + extents(first, path) + extents(second, path.past(first))
    :guard(width, inner) => [own] + extents(inner, path.guarded(width))
  }
}

pub spec fn are_parts_of(root: Part, parts: [FlatPart], leaves: [Leaf]) -> Bool {
  opaque
  parts.map(part => extent_of(part)) == extents(root, TreePath {})
    and every part in parts { part.agrees_with(leaves, Size.largest()) }
}

pub proof fn parts_are_in_leaf_order(root: Part, parts: [FlatPart], leaves: [Leaf]) {
  require are_parts_of(root, parts, leaves)
  claim are_in_leaf_order(parts)

  extents_are_in_leaf_order(root, TreePath {})
}

proof fn extents_are_in_leaf_order(part: Part, path: TreePath) {
  spec all = extents(part, path)
  claim every extent in all { path.first <= extent.first_leaf < path.past(part).first }
  claim every later in 0..all.size {
    every earlier in 0..later { all[earlier].first_leaf <= all[later].first_leaf }
  }

  if part.shape is :split(threshold, small, large) {
    extents_are_in_leaf_order(small, path.up_to(threshold))
    extents_are_in_leaf_order(large, path.past(small).above(threshold))
  }

  if part.shape is :fallback(first, second) {
    extents_are_in_leaf_order(first, path)
    extents_are_in_leaf_order(second, path.past(first))
  }

  if part.shape is :guard(width, inner) { extents_are_in_leaf_order(inner, path.guarded(width)) }
}

pub proof fn walk_finds_first_leaf(root: Part, leaves: [Leaf], size: Size, has_room: [Bool]) {
  require are_leaves_of(root, leaves), has_room.size == leaves.size

  spec found = root.walk(size, has_room, 0)
  claim if found is some(leaf) {
    0 <= leaf < leaves.size and leaves[leaf].sizes.has(size) and has_room[leaf]
  }

  claim every index, leaf in leaves {
    if index < (found else leaves.size) { not (leaf.sizes.has(size) and has_room[index]) }
  }

  walk_follows_paths(root, TreePath {}, size, has_room)
}

proof fn walk_follows_paths(part: Part, path: TreePath, size: Int, has_room: [Bool]) {
  require path.has(size), 0 <= path.first, path.past(part).first <= has_room.size

  spec found = part.walk(size + 2 * path.padding, has_room, path.first)
  claim if found is some(leaf) {
    path.first <= leaf < path.past(part).first
      and follow(part, path, leaf).path.has(size)
      and has_room[leaf]
  }

  claim every leaf in path.first..path.past(part).first {
    if leaf < (found else has_room.size) {
      not (follow(part, path, leaf).path.has(size) and has_room[leaf])
    }
  }

  if part.shape is :split(threshold, small, large) {
    if size + 2 * path.padding <= threshold {
      walk_follows_paths(small, path.up_to(threshold), size, has_room)
    } else {
      walk_follows_paths(large, path.past(small).above(threshold), size, has_room)
    }
  }

  if part.shape is :fallback(first, second) {
    walk_follows_paths(first, path, size, has_room)
    walk_follows_paths(second, path.past(first), size, has_room)
  }

  if part.shape is :guard(width, inner) {
    walk_follows_paths(inner, path.guarded(width), size, has_room)
  }
}
