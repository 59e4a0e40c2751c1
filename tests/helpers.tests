// Helpers that several files of tests share.
import allockit { Allocator, Block, Gaps, Needs, Usage, build, fallback, pool, split, stack }

pub fn must_allocate(edit allocator: Allocator, size: Size) -> Block {
  allocator.allocate(size) else panic("the allocator refused {size} bytes")
}

pub fn must_allocate_each(edit allocator: Allocator, sizes: [Size]) -> List<Block> {
  sizes.map(size => must_allocate(edit allocator, size))
}

pub fn offsets(blocks: [Block]) -> List<Int> { blocks.map(block => Int(block.offset)) }

pub fn must_count(allocator: Allocator, name: Str) -> Usage {
  allocator.usage_of(name) else panic("'{name}' has no usage")
}

pub fn gaps(free_bytes: Int, count: Int, largest: Int) -> Gaps {
  Gaps { free_bytes, count, largest }
}

// A stack of 64 bytes, which falls back to two blocks of 32 and one of 128.
pub fn stack_then_pools() -> Allocator {
  pools = split(32, pool(32, :bytes(64), name: "small"), pool(128, :share(1), name: "large"))
  build(fallback(stack(:bytes(64), name: "stack"), pools), 256, Needs { alignment: 16 }, id: 1)
}
