// An allocator as its user describes it. Nothing here has been checked yet.

// How much of the region a stack or a pool gets. The fixed rooms are set aside first, and the rest
// is divided among the shares in proportion.
pub type Room = bytes(Size) | share(u32)

// The name is empty if the user gave none.
pub data Part { name: Text, shape: Shape }

pub type Shape =
  | supply(Source, Room)
  | split(Size, Part, Part)
  | fallback(Part, Part)
  | guard(Size, Part)

// The two kinds of part that have bytes of their own.
pub type Source = stack(StackSource) | pool(Size)
pub data StackSource { alignment: Size, max_blocks: Size }

pub type Kind = stack | pool | split | fallback | guard

pub fn Part.kind(self) -> Kind {
  match @shape {
    :supply(:stack(_), _) => :stack
    :supply(:pool(_), _) => :pool
    :split(_, _, _) => :split
    :fallback(_, _) => :fallback
    :guard(_, _) => :guard
  }
}

// What a tree can promise only if each of its stacks and pools does.
pub type Operation =
  // A freed block's space can be used again at once, whatever the order. This takes pools.
  | reuse_at_once
  // One call frees every block that was allocated since a mark. This takes stacks.
  | rewind
  // A write just outside any block is caught. This takes a guard above each stack and pool.
  | detect_overruns

// Whether each block from this part has an alignment, if its room starts with that alignment and
// the guards above it shift it by `shift` bytes.
pub spec fn Part.can_align(self, alignment: Int, shift: Int) -> Bool {
  alignment > 0 and match @shape {
    :supply(:stack(stack), _) => stack.alignment % alignment == 0 and shift % alignment == 0
    :supply(:pool(block_size), _) => block_size % alignment == 0 and shift % alignment == 0
    :split(_, a, b) | :fallback(a, b) =>
      a.can_align(alignment, shift) and b.can_align(alignment, shift)
    :guard(width, inner) => inner.can_align(alignment, shift + width)
  }
}
