// What the benchmarks share.
import allockit { Allocator, Block, Part, pool, split }

// Pools of 16, 32, 64, 128 and 256 bytes.
pub fn five_pools() -> Part {
  var root = pool(256, :share(256))
  for size in [u32(128), 64, 32, 16] { root = split(size, pool(size, :share(size)), root) }
  root
}

pub fn must_allocate(edit allocator: Allocator, size: Size) -> Block {
  allocator.allocate(size) else panic("the benchmark ran out of room")
}
