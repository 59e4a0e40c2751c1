// An allocator as its user describes it. Nothing here has been checked yet.

// How much of the region a stack or a pool gets. The fixed rooms are set aside first, and the rest
// is divided among the shares in proportion.
pub type Room = bytes(Size) | share(u32)

// The name is empty if the user gave none.
pub data Part { name: Text, shape: Shape }

pub type Shape =
  | supply(Source, Room)
  | split(Size, Part, Part)
  | fallback(Part, Part)
  | guard(Size, Part)

// The two kinds of part that have bytes of their own.
pub type Source = stack(StackSource) | pool(Size)
pub data StackSource { alignment: Size, max_blocks: Size }

pub type Kind = stack | pool | split | fallback | guard

pub fn Part.kind(self) -> Kind {
  match @shape {
    :supply(:stack(_), _) => :stack
    :supply(:pool(_), _) => :pool
    :split(_, _, _) => :split
    :fallback(_, _) => :fallback
    :guard(_, _) => :guard
  }
}

// What a tree can promise only if each of its stacks and pools does.
pub type Operation =
  // A freed block's space can be used again at once, whatever the order. This takes pools.
  | reuse_at_once
  // One call frees every block that was allocated since a mark. This takes stacks.
  | rewind
  // A write just outside any block is caught. This takes a guard above each stack and pool.
  | detect_overruns
