// Divides the region among an outline's leaves.
import ./misfit { Misfit }
import ./outline { Leaf, Sizes, all_deliver }

// A leaf and its room, which is the bytes from start up to end.
pub data Placed { leaf: Leaf, start: Size, end: Size }
  where start < end and (end - start) % leaf.grain() == 0

// The sizes that reach the leaf, and that it could serve if it were empty.
pub fn Placed.sizes(self) -> Sizes {
  largest = match @leaf.source {
    :stack(_) | :heap(_) => @end - @start
    :pool(block_size) => block_size
  }

  @leaf.sizes.up_to(largest - 2 * @leaf.padding)
}

// The rooms are inside the region, and no two share a byte.
pub spec fn fit_in_region(places: [Placed], region_size: Int) -> Bool {
  places.sum(placed => placed.end - placed.start) <= region_size and every later, placed in places {
    placed.start < placed.end <= region_size and every earlier in 0..later {
      places[earlier].end <= placed.start or placed.end <= places[earlier].start
    }
  }
}

pub fn divide(leaves: [Leaf], region_size: Size) -> List<Placed> fails Misfit {
  claim if succeeds { result.map(placed => placed.leaf) == leaves }
  claim if succeeds { fit_in_region(result, region_size) }
  claim if succeeds {
    every placed in result { not placed.sizes().is_empty() }
  }

  claim if succeeds {
    every placed in result { placed.leaf.is_aligned_at(placed.start) }
  }

  capacities = capacities_of(leaves, region_size)
  starts = starts_of(capacities, leaves.map(leaf => leaf.room_alignment()))
  var places = List<Placed>()
  for index, leaf in leaves {
    invariant places.sum(placed => placed.end - placed.start) == capacities[..index].sum()
    invariant places.size == index
    invariant every at, placed in places {
      placed.leaf == leaves[at]
        and placed.start == starts[at]
        and placed.end == starts[at] + capacities[at]
    }

    if capacities[index] == 0 { fail :no_room(leaf.name) }
    placed = Placed { leaf, start: starts[index], end: starts[index] + capacities[index] }
    proof room_alignment_suffices(leaf, placed.start)
    if placed.sizes().is_empty() { fail :never_used(leaf.name) }
    places.push(placed)
  }

  places
}

// Lays the rooms side by side, from the highest alignment to the lowest. Each is a multiple of its
// own alignment, and so of all the lower ones, which is why none needs padding before it.
fn starts_of(capacities: [Size], alignments: [Size]) -> List<Size> {
  proved require alignments.size == capacities.size and capacities.sum() <= Size.largest()
  proved require every room, alignment in alignments {
    alignment.is_power_of_two() and capacities[room] % alignment == 0
  }

  claim result.size == capacities.size
  claim every room, start in result {
    start % alignments[room] == 0 and start + capacities[room] <= capacities.sum()
  }

  claim every a in 0..result.size {
    every b in 0..a {
      result[a] + capacities[a] <= result[b] or result[b] + capacities[b] <= result[a]
    }
  }

  var order = List.filled_by(capacities.size, room => room)
  spec rooms = order
  order.sort_by(room => -alignments[room])
  prove every room in order { 0 <= room < capacities.size }
  prove every room in 0..capacities.size { rooms[room] == room and order.has(room) }
  proof permutation_sum(rooms, order, room => capacities.get(room) else 0)
  prove order.sum(room => capacities.get(room) else 0) == capacities.sum()
  var starts = List<Size>.filled(capacities.size, 0), end = 0
  for at, room in order {
    invariant end == order[..at].sum(done => capacities.get(done) else 0)
    invariant every later in at..order.size { end % alignments[order[later]] == 0 }
    invariant every done in order[..at] {
      starts[done] % alignments[done] == 0 and starts[done] + capacities[done] <= end
    }

    invariant every a in order[..at] {
      every b in order[..at] {
        a == b or starts[a] + capacities[a] <= starts[b] or starts[b] + capacities[b] <= starts[a]
      }
    }

    prove every later in at..order.size { capacities[room] % alignments[order[later]] == 0 } by {
      lower_power_divides(alignments[order[later]], alignments[room], capacities[room])
    }

    starts[room] = end
    end += capacities[room]
  }

  starts
}

fn capacities_of(leaves: [Leaf], region_size: Size) -> List<Size> fails Misfit {
  claim if succeeds { result.size == leaves.size and result.sum() <= region_size }
  claim if succeeds {
    every index, leaf in leaves {
      result[index] == 0 or (leaf.grain() > 0 and result[index] % leaf.grain() == 0)
    }
  }

  var capacities = List<Size>.filled(leaves.size, 0), spare = region_size, shares = 0
  for index, leaf in leaves {
    invariant shares == shares_of(leaves[..index])

    match leaf.room {
      :bytes(bytes) => {
        capacities[index] = bytes.round_down(leaf.grain())
        if capacities[index] > spare { fail :region_too_small(leaf.name) }
        spare -= capacities[index]
      }
      :share(share) => shares = shares.checked_add(share) else panic("a tree has under 2^31 leaves")
    }
  }

  // What one share loses to rounding is left for the shares after it.
  for index, leaf in leaves {
    invariant capacities.sum() + spare <= region_size
    invariant shares == shares_of(leaves[index..])

    :share(share) = leaf.room else continue
    if share == 0 { fail :no_room(leaf.name) }
    portion = spare.mul_div(share, shares, :floor) else panic("a share is at most the total")
    capacities[index] = portion.round_down(leaf.grain())
    spare -= capacities[index]
    shares -= share
  }

  capacities
}

spec fn shares_of(leaves: [Leaf]) -> Int {
  leaves.sum(leaf => if leaf.room is :share(share) { share } else { 0 })
}

proof fn room_alignment_suffices(leaf: Leaf, start: Size) {
  require start % leaf.room_alignment() == 0
  claim leaf.is_aligned_at(start)

  spec own = leaf.room_alignment()
  prove every alignment: Size {
    if alignment.is_power_of_two() and leaf.delivers(alignment) { start % alignment == 0 }
  } by {
    if alignment <= own {
      lower_power_divides(alignment, own, start)
    } else {
      lower_power_divides(2 * own, alignment, leaf.grain())
    }
  }
}

proof fn lower_power_divides(low: Size, high: Size, n: Size) {
  require low.is_power_of_two(), high.is_power_of_two(), low <= high, n % high == 0
  claim n % low == 0
}
