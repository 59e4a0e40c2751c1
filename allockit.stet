// Builds one checked allocator over a single byte region, from a tree of parts.

pub module

import ./internal/allocator as built
import ./internal/misfit
import ./internal/plan
import ./internal/tree

pub type Part = tree.Part
pub type Room = tree.Room
pub type Operation = tree.Operation
pub type Kind = tree.Kind
pub type Shape = tree.Shape
pub type Source = tree.Source
pub type StackSource = tree.StackSource
pub type HeapSource = tree.HeapSource
pub type Misfit = misfit.Misfit
pub type Needs = plan.Needs
pub type Promises = plan.Promises
pub type Allocator = built.Allocator
pub type Block = built.Block
pub type Fault = built.Fault
pub type Mark = built.Mark
pub type Usage = built.Usage
pub type Gaps = built.Gaps

// Checks the tree, and gives it a region of zeros. Give each of a program's allocators its own id,
// since two that share one may take each other's blocks and marks for their own.
pub fn build(root: Part, region_size: Size, needs: Needs = Needs {}, id: u32) -> Allocator
    fails Misfit {
  claim if not root.can_align(needs.alignment, 0) { fails }
  claim if succeeds { result.promises.alignment % needs.alignment == 0 }
  claim if succeeds {
    every operation: Operation {
      result.promises.operations.has(operation) == root.can_offer(operation)
    }
  }

  claim if needs.operations.any(operation => not root.can_offer(operation)) { fails }
  claim if succeeds { result.promises.max_size >= needs.max_size }

  built.build(root, region_size, needs, id)
}

// Hands out blocks of any size, one above another. A freed block's space comes back once all the
// blocks above it are freed too. Each block that the stack could hold needs 24 bytes of
// bookkeeping, which max_blocks can limit.
//
// If it's given an alignment, the widths of the guards above it must add up to a multiple of that.
// Otherwise its alignment is 16, which a guard may lower.
pub fn stack(
  room: Room,
  alignment: Size? = none,
  max_blocks: Size = Size.largest(),
  name: Str = "",
) -> Part {
  Part { name, shape: :supply(:stack(StackSource { alignment, max_blocks }), room) }
}

// A free list of equal blocks, which serves any size up to block_size. Its alignment is the largest
// power of two that divides block_size.
pub fn pool(block_size: Size, room: Room, name: Str = "") -> Part {
  Part { name, shape: :supply(:pool(block_size), room) }
}

// A free list that splits and merges, for blocks of any size that are freed in any order. It uses
// the smallest gap that fits, and the lowest of those. Each block that the heap could hold needs 72
// bytes of bookkeeping, which max_blocks can limit. Its alignment follows a stack's rules.
pub fn heap(
  room: Room,
  alignment: Size? = none,
  max_blocks: Size = Size.largest(),
  name: Str = "",
) -> Part {
  Part { name, shape: :supply(:heap(HeapSource { alignment, max_blocks }), room) }
}

// Sends sizes up to and including the threshold to `small`, and the rest to `large`.
pub fn split(threshold: Size, take small: Part, take large: Part, name: Str = "") -> Part {
  Part { name, shape: :split(threshold, small, large) }
}

// Asks `second` only when `first` refuses.
pub fn fallback(take first: Part, take second: Part, name: Str = "") -> Part {
  Part { name, shape: :fallback(first, second) }
}

// Puts `width` guard bytes on each side of every block from `inner`, and checks them when the block
// is freed. The parts inside see a request that's larger by twice the width. The block starts
// `width` bytes in, so a width that isn't a multiple of an alignment loses that alignment.
// `build` rejects the tree if that's an alignment that a stack or a heap was given.
pub fn guard(take inner: Part, width: Size = 16, name: Str = "") -> Part {
  Part { name, shape: :guard(width, inner) }
}
