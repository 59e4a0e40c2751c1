// Checks that a tree's parts fit together, and works out what the whole can promise.
import ./layout { Placed, divide, fit_in_region }
import ./misfit { Misfit }
import ./outline { FlatPart, Leaf, Outline, all_deliver }
import ./paths { are_leaves_of, are_parts_of }
import ./tree { Operation, Part }

// What the user declares. A tree that can't promise all of it is rejected.
pub data Needs { alignment: Size = 1, max_size: Size = 0, operations: List<Operation> = [] }

pub data Promises {
  // Every block's offset is a multiple of this.
  alignment: Size,
  // An empty allocator serves every size up to this, and none above it is ever served.
  max_size: Size,
  operations: List<Operation>,
}

pub data Plan { parts: List<FlatPart>, places: List<Placed>, promises: Promises }

pub fn Plan.of(root: Part, region_size: Size, needs: Needs) -> Plan fails Misfit {
  claim if succeeds { root.can_align(needs.alignment, 0) }
  claim if succeeds { root.can_align(result.promises.alignment, 0) }
  claim if succeeds { result.promises.alignment >= needs.alignment }
  claim if succeeds {
    needs.alignment > 0 and result.promises.alignment % needs.alignment == 0
  }

  claim if succeeds {
    every placed in result.places {
      placed.leaf.delivers(needs.alignment)
        and placed.leaf.delivers(result.promises.alignment)
        and placed.start % needs.alignment == 0
        and placed.start % result.promises.alignment == 0
        and placed.leaf.is_aligned_at(placed.start)
    }
  }

  claim if succeeds { fit_in_region(result.places, region_size) }
  claim if succeeds {
    every operation: Operation {
      result.promises.operations.has(operation) == root.can_offer(operation)
    }
  }

  claim if needs.operations.any(operation => not root.can_offer(operation)) { fails }
  claim if succeeds { result.promises.max_size >= needs.max_size }
  claim if succeeds {
    every operation: Operation {
      result.promises.operations.has(operation)
        == every placed in result.places { placed.leaf.offers(operation) }
    }
  }

  claim if succeeds {
    are_leaves_of(root, result.places.map(placed => placed.leaf))
  }

  claim if succeeds {
    are_parts_of(root, result.parts, result.places.map(placed => placed.leaf))
  }

  claim if succeeds {
    result.places.size > 0 and result.places[0].leaf.sizes.low == 0
  }

  claim if succeeds {
    every placed in result.places { not placed.sizes().is_empty() }
  }

  if not needs.alignment.is_power_of_two() { fail :bad_declared_alignment(needs.alignment) }
  outline = Outline.of(root)
  check_needs(outline.leaves, needs)
  prove root.can_align(needs.alignment, 0)
  places = divide(outline.leaves, region_size)
  max_size = largest_served(places)
  if max_size < needs.max_size { fail :unserved_size(max_size + 1) }

  alignment = best_alignment(outline.leaves, needs.alignment)
  prove root.can_align(alignment, 0)
  operations = Operation.all.filter(operation => outline.leaves.all(leaf => leaf.offers(operation)))
  Plan { parts: outline.parts, places, promises: Promises { alignment, max_size, operations } }
}

fn check_needs(leaves: [Leaf], needs: Needs) fails Misfit {
  claim if succeeds { all_deliver(leaves, needs.alignment) }
  claim if succeeds {
    every leaf in leaves {
      every operation in needs.operations { leaf.offers(operation) }
    }
  }

  for index, leaf in leaves {
    invariant every done in leaves[..index] {
      every operation in needs.operations { done.offers(operation) }
    }

    if not leaf.delivers(needs.alignment) { fail :misaligned(leaf.name, best_alignment([leaf], 1)) }
    for operation in needs.operations {
      if not leaf.offers(operation) { fail :missing_operation(leaf.name, operation) }
    }
  }
}

// Doubles an alignment for as long as every leaf delivers it.
fn best_alignment(leaves: [Leaf], known: Size) -> Size {
  require known.is_power_of_two(), leaves.size > 0
  claim result.is_power_of_two() and result >= known and result % known == 0
  claim if all_deliver(leaves, known) { all_deliver(leaves, result) }

  var alignment = known
  while alignment < Size.largest() and leaves.all(leaf => leaf.delivers(alignment * 2)) {
    alignment *= 2
  }

  alignment
}

// A size that nothing serves is a mistake if a larger one is served, as when a splitter sends sizes
// up to 64 to a pool of 32. Those requests would be refused however much room there was.
fn largest_served(places: [Placed]) -> Size fails Misfit {
  proved require places.size > 0 and every placed in places { not placed.sizes().is_empty() }

  var first_unserved = 0
  for sizes in places.map(placed => placed.sizes()).sorted_by(sizes => sizes.low) {
    if sizes.low > first_unserved { fail :unserved_size(first_unserved) }
    first_unserved = max(first_unserved, sizes.high + 1)
  }

  first_unserved - 1
}
