// Flattens a tree into lists. There's only one path from the root to each part, so all that the
// parts above it do comes down to a range of sizes and a number of guard bytes.
import ./misfit { Misfit }
import ./paths { TreePath, are_leaves_of, are_parts_of, extent_of, extents, follow }
import ./tree { Kind, Operation, Part, Room, Source }

// The request sizes from low to high, including both. They never count guard bytes.
pub data Sizes { low: Int, high: Int }

pub fn Sizes.has(self, size: Int) -> Bool { @low <= size <= @high }
pub fn Sizes.is_empty(self) -> Bool { @low > @high }
pub fn Sizes.covers(self, other: Sizes) -> Bool { @low <= other.low and other.high <= @high }
pub spec fn Sizes.misses(self, other: Sizes) -> Bool { @high < other.low or other.high < @low }
pub fn Sizes.up_to(self, limit: Int) -> Sizes { Sizes { low: @low, high: min(@high, limit) } }

pub fn Sizes.above(self, limit: Int) -> Sizes {
  require limit <= Size.largest()

  Sizes { low: max(@low, limit + 1), high: @high }
}

// Any part of the tree, as an entry in a list. The leaves under it are those from first_leaf up to
// end_leaf.
pub data FlatPart {
  name: Text,
  kind: Kind,
  depth: Size,
  sizes: Sizes,
  first_leaf: Size,
  end_leaf: Size,
}

// A part's sizes include its leaves', and start where the first one's do. They end at `high`, or
// just before some leaf's start.
pub spec fn FlatPart.agrees_with(self, leaves: [Leaf], high: Int) -> Bool {
  @first_leaf < @end_leaf <= leaves.size
    and (every leaf in @first_leaf..@end_leaf { @sizes.covers(leaves[leaf].sizes) })
    and leaves[@first_leaf].sizes.low == @sizes.low
    and (@sizes.high == high or any leaf in leaves { leaf.sizes.low == @sizes.high + 1 })
}

pub spec fn are_in_leaf_order(parts: [FlatPart]) -> Bool {
  every later in 0..parts.size {
    every earlier in 0..later { parts[earlier].first_leaf <= parts[later].first_leaf }
  }
}

// A stack, a pool or a heap. The guards above it add `padding` bytes to each side of a block, and
// never take away an alignment that the user gave.
pub data Leaf { name: Text, source: Source, room: Room, sizes: Sizes, padding: Size }
  where sizes.low >= 0 and match source {
    :stack(own) | :heap(own) => own.alignment_or_default().is_power_of_two()
      and (own.alignment is not some(given) or padding % given == 0)
    :pool(block_size) => block_size > 0
  }

// The unit that the leaf's room is used in.
pub fn Leaf.grain(self) -> Size {
  match @source {
    :stack(own) | :heap(own) => own.alignment_or_default()
    :pool(block_size) => block_size
  }
}

// What the leaf's room has to start at a multiple of: the largest power of two in its grain.
pub fn Leaf.room_alignment(self) -> Size {
  claim result.is_power_of_two() and @grain() % result == 0 and @grain() % (2 * result) != 0

  var alignment: Size = 1
  while @grain() % (2 * alignment) == 0 { alignment *= 2 }
  alignment
}

// Whether all of the leaf's blocks have this alignment, given that its room starts with it.
pub fn Leaf.delivers(self, alignment: Int) -> Bool {
  alignment > 0 and @grain() % alignment == 0 and @padding % alignment == 0
}

// Whether an offset has all the alignment that the leaf could promise if it were the only one.
pub spec fn Leaf.is_aligned_at(self, offset: Int) -> Bool {
  every alignment: Size {
    if alignment.is_power_of_two() and @delivers(alignment) { offset % alignment == 0 }
  }
}

pub spec fn all_deliver(leaves: [Leaf], alignment: Int) -> Bool {
  every leaf in leaves { leaf.delivers(alignment) }
}

pub fn Leaf.offers(self, operation: Operation) -> Bool {
  match operation {
    :reuse_at_once => @source is :pool(_) | :heap(_)
    :rewind => @source is :stack(_)
    :detect_overruns => @padding > 0
  }
}

pub spec fn all_offer(leaves: [Leaf], operation: Operation) -> Bool {
  every leaf in leaves { leaf.offers(operation) }
}

// Both lists are in the order that the tree was written, which is the order to try the leaves in.
pub data Outline { parts: List<FlatPart> = [], leaves: List<Leaf> = [] }

pub fn Outline.of(root: Part) -> Outline fails Misfit {
  claim if succeeds {
    every alignment: Int {
      root.can_align(alignment, 0) == all_deliver(result.leaves, alignment)
    }
  }

  claim if succeeds {
    every operation: Operation {
      root.can_offer(operation) == all_offer(result.leaves, operation)
    }
  }

  claim if succeeds { are_leaves_of(root, result.leaves) }
  claim if succeeds { are_parts_of(root, result.parts, result.leaves) }

  claim if succeeds { result.leaves.size > 0 and result.leaves[0].sizes.low == 0 }

  var outline = Outline {}
  outline.add(root, 0, Sizes { low: 0, high: Size.largest() }, 0)

  var names = Set<Text>()
  for part in outline.parts {
    if names.has(part.name) { fail :duplicate_name(part.name) }
    names.add(part.name)
  }

  outline
}

fn Outline.add(edit self, part: Part, depth: Size, sizes: Sizes, padding: Size) fails Misfit {
  proved require depth <= @parts.size and sizes.low >= 0
  claim if sizes.is_empty() { fails }
  claim if succeeds {
    every alignment: Int {
      all_deliver(@leaves, alignment)
        == (all_deliver(old @leaves, alignment) and part.can_align(alignment, padding))
    }
  }

  claim if succeeds {
    every operation: Operation {
      all_offer(@leaves, operation)
        == (all_offer(old @leaves, operation)
          and (part.can_offer(operation) or (operation == :detect_overruns and padding > 0)))
    }
  }

  spec path = TreePath { first: old @leaves.size, low: sizes.low, high: sizes.high, padding }
  claim if succeeds {
    @leaves.size == path.first + part.leaf_count()
      and (old @leaves).is_prefix_of(@leaves)
      and every leaf in path.first..@leaves.size {
        follow(part, path, leaf).describes(@leaves[leaf])
      }
  }

  claim if succeeds {
    (old @parts).is_prefix_of(@parts)
      and @leaves[path.first].sizes.low == sizes.low
      and every at in old @parts.size..@parts.size { @parts[at].agrees_with(@leaves, sizes.high) }
  }

  claim if succeeds {
    @parts[old @parts.size..].map(each => extent_of(each)) == extents(part, path)
  }

  index = @parts.size
  kind = part.kind()
  name = if part.name.is_empty() { "{kind.name} #{index + 1}" } else { part.name }
  if sizes.is_empty() { fail :never_used(name) }
  @parts.push(FlatPart {
    name,
    kind,
    depth,
    sizes,
    first_leaf: @leaves.size,
    end_leaf: @leaves.size,
  })

  match part.shape {
    :supply(source, room) => {
      check_source(name, source, padding)
      @leaves.push(Leaf { name, source, room, sizes, padding })
    }
    :split(threshold, small, large) => {
      @add(small, depth + 1, sizes.up_to(threshold - 2 * padding), padding)
      spec half = self
      @add(large, depth + 1, sizes.above(threshold - 2 * padding), padding)
      prove sizes.low <= threshold - 2 * padding < sizes.high
      prove every at in index + 1..half.parts.size {
        @parts[at].agrees_with(@leaves, sizes.high)
      } by {
        still_agrees(half.parts[at], half.leaves, @leaves, threshold - 2 * padding, sizes.high)
      }
    }
    :fallback(first, second) => {
      @add(first, depth + 1, sizes, padding)
      spec half = self
      @add(second, depth + 1, sizes, padding)
      prove every at in index + 1..half.parts.size {
        @parts[at].agrees_with(@leaves, sizes.high)
      } by {
        still_agrees(half.parts[at], half.leaves, @leaves, sizes.high, sizes.high)
      }
    }
    :guard(width, inner) => {
      if width == 0 { fail :zero_size(name) }
      @add(inner, depth + 1, sizes, Size.of(padding + width) else fail :no_room(name))
    }
  }

  prove every at in index + 1..@parts.size { @parts[at].agrees_with(@leaves, sizes.high) }
  @parts[index].end_leaf = @leaves.size
  prove @parts[index].agrees_with(@leaves, sizes.high)
}

fn check_source(name: Str, source: Source, padding: Size) fails Misfit {
  match source {
    :stack(own) | :heap(own) => {
      if not own.alignment_or_default().is_power_of_two() { fail :bad_alignment(name) }
      if own.max_blocks == 0 { fail :zero_size(name) }
      if own.alignment is some(given) and padding % given != 0 {
        fail :misaligned(name, 1 << padding.trailing_zeros())
      }
    }
    :pool(block_size) => if block_size == 0 { fail :zero_size(name) }
  }
}

proof fn still_agrees(part: FlatPart, before: [Leaf], after: [Leaf], old_high: Int, high: Int) {
  require part.agrees_with(before, old_high), before.is_prefix_of(after), before.size < after.size
  require old_high == high or after[before.size].sizes.low == old_high + 1
  claim part.agrees_with(after, high)
}
