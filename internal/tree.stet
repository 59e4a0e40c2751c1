// An allocator as its user describes it. Nothing here has been checked yet.

// How much of the region a stack, a pool or a heap gets. The fixed rooms are set aside first, and
// the rest is divided among the shares in proportion.
pub type Room = bytes(Size) | share(u32)

// The name is empty if the user gave none.
pub data Part { name: Text, shape: Shape }

pub type Shape =
  | supply(Source, Room)
  | split(Size, Part, Part)
  | fallback(Part, Part)
  | guard(Size, Part)

// The three kinds of part that have bytes of their own.
pub type Source = stack(StackSource) | pool(Size) | heap(HeapSource)

// The alignment is none if the user gave none.
pub data StackSource { alignment: Size?, max_blocks: Size }

// A heap is given the same two numbers, and they follow the same rules.
pub type HeapSource = StackSource

pub fn StackSource.alignment_or_default(self) -> Size { @alignment else 16 }

pub type Kind = stack | pool | split | fallback | guard | heap

pub fn Part.kind(self) -> Kind {
  match @shape {
    :supply(:stack(_), _) => :stack
    :supply(:pool(_), _) => :pool
    :supply(:heap(_), _) => :heap
    :split(_, _, _) => :split
    :fallback(_, _) => :fallback
    :guard(_, _) => :guard
  }
}

// What a tree can promise only if each of its stacks, pools and heaps does.
pub type Operation =
  // A freed block's space can be used again at once, whatever the order. This takes pools or heaps.
  | reuse_at_once
  // One call frees every block that was allocated since a mark. This takes stacks.
  | rewind
  // A write just outside any block is caught. This takes a guard above each part that has a room.
  | detect_overruns

// Whether each block from this part has an alignment, if its room starts with that alignment and
// the guards above it shift it by `shift` bytes.
pub spec fn Part.can_align(self, alignment: Int, shift: Int) -> Bool {
  alignment > 0 and match @shape {
    :supply(:stack(source) | :heap(source), _) =>
      source.alignment_or_default() % alignment == 0 and shift % alignment == 0
    :supply(:pool(block_size), _) => block_size % alignment == 0 and shift % alignment == 0
    :split(_, a, b) | :fallback(a, b) =>
      a.can_align(alignment, shift) and b.can_align(alignment, shift)
    :guard(width, inner) => inner.can_align(alignment, shift + width)
  }
}

// Whether each block from this part has an operation.
pub spec fn Part.can_offer(self, operation: Operation) -> Bool {
  match @shape {
    :supply(:stack(_), _) => operation == :rewind
    :supply(:pool(_) | :heap(_), _) => operation == :reuse_at_once
    :split(_, a, b) | :fallback(a, b) => a.can_offer(operation) and b.can_offer(operation)
    :guard(width, inner) =>
      (operation == :detect_overruns and width > 0) or inner.can_offer(operation)
  }
}

// The stacks, pools and heaps are numbered in the order that the tree was written. This is the one
// that a request should go to, if this part's numbers start at `first`. `has_room` says which of
// them would accept the request if it were asked.
pub spec fn Part.walk(self, size: Int, has_room: [Bool], first: Int) -> Int? {
  match @shape {
    :supply(_, _) => if has_room.get(first) == true { first } else { none }
    :split(threshold, small, _) if size <= threshold => small.walk(size, has_room, first)
    :split(_, small, large) => large.walk(size, has_room, first + small.leaf_count())
    :fallback(a, b) =>
      a.walk(size, has_room, first) else b.walk(size, has_room, first + a.leaf_count())
    :guard(width, inner) => inner.walk(width + size + width, has_room, first)
  }
}

pub spec fn Part.leaf_count(self) -> Int {
  claim result >= 1

  match @shape {
    :supply(_, _) => 1
    :split(_, a, b) | :fallback(a, b) => a.leaf_count() + b.leaf_count()
    :guard(_, inner) => inner.leaf_count()
  }
}
