// Divides the region among an outline's leaves.
import ./misfit { Misfit }
import ./outline { Leaf, Sizes, all_deliver }

// A leaf and its room, which is the bytes from start up to end.
pub data Placed { leaf: Leaf, start: Size, end: Size }
  where start < end and (end - start) % leaf.grain() == 0

// The sizes that reach the leaf, and that it could serve if it were empty.
pub fn Placed.sizes(self) -> Sizes {
  largest = match @leaf.source {
    :stack(_) => @end - @start
    :pool(block_size) => block_size
  }

  @leaf.sizes.up_to(largest - 2 * @leaf.padding)
}

// Each room is a whole number of its leaf's grains, so an alignment that divides every grain needs
// no padding between the rooms.
pub fn divide(leaves: [Leaf], region_size: Size) -> List<Placed> fails Misfit {
  claim if succeeds { result.map(placed => placed.leaf) == leaves }
  claim if succeeds {
    every placed in result {
      placed.start < placed.end <= region_size and not placed.sizes().is_empty()
    }
  }

  claim if succeeds {
    every later in 0..result.size {
      every earlier in 0..later { result[earlier].end <= result[later].start }
    }
  }

  claim if succeeds {
    every alignment: Int {
      if alignment > 0 and all_deliver(leaves, alignment) {
        every placed in result { placed.start % alignment == 0 }
      }
    }
  }

  claim if succeeds {
    every placed in result { placed.leaf.is_aligned_at(placed.start) }
  }

  capacities = capacities_of(leaves, region_size)
  var places = List<Placed>(), start = 0
  for index, leaf in leaves {
    // The rooms so far fill the region up to `start`, which is why this one fits after them.
    invariant start == capacities[..index].sum()

    if capacities[index] == 0 { fail :no_room(leaf.name) }
    placed = Placed { leaf, start, end: start + capacities[index] }
    if placed.sizes().is_empty() { fail :never_used(leaf.name) }
    places.push(placed)
    start = placed.end
  }

  places
}

fn capacities_of(leaves: [Leaf], region_size: Size) -> List<Size> fails Misfit {
  claim if succeeds { result.size == leaves.size and result.sum() <= region_size }
  claim if succeeds {
    every index, leaf in leaves {
      result[index] == 0 or (leaf.grain() > 0 and result[index] % leaf.grain() == 0)
    }
  }

  var capacities = List<Size>.filled(leaves.size, 0), spare = region_size, shares = 0
  for index, leaf in leaves {
    invariant shares == shares_of(leaves[..index])

    match leaf.room {
      :bytes(bytes) => {
        capacities[index] = bytes.round_down(leaf.grain())
        if capacities[index] > spare { fail :region_too_small(leaf.name) }
        spare -= capacities[index]
      }
      :share(share) => shares = shares.checked_add(share) else panic("a tree has under 2^31 leaves")
    }
  }

  // What one share loses to rounding is left for the shares after it.
  for index, leaf in leaves {
    invariant capacities.sum() + spare <= region_size
    invariant shares == shares_of(leaves[index..])

    :share(share) = leaf.room else continue
    if share == 0 { fail :no_room(leaf.name) }
    portion = spare.mul_div(share, shares, :floor) else panic("a share is at most the total")
    capacities[index] = portion.round_down(leaf.grain())
    spare -= capacities[index]
    shares -= share
  }

  capacities
}

spec fn shares_of(leaves: [Leaf]) -> Int {
  leaves.sum(leaf => if leaf.room is :share(share) { share } else { 0 })
}
