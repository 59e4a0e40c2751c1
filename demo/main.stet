// Keeps messages in a small stack that falls back to pools divided by size. It then makes three
// mistakes, to show how each is caught.

// This covers the package too. It isn't in allockit.stet, where `stet add` would prove it all
// again.
must only panic explicitly

import allockit { Allocator, Block, Needs, Part, build, fallback, guard, pool, split, stack }

data OutOfMemory { size: Size }

fn message_tree(guard_width: Size) -> Part {
  small = pool(32, :share(1), name: "small")
  large = guard(pool(256, :share(3), name: "large"), guard_width, name: "guarded")
  pools = split(32, small, large, name: "by size")
  fallback(stack(:bytes(64), name: "scratch"), pools, name: "messages")
}

fn keep(edit allocator: Allocator, message: Str) -> Block {
  // These show that main's stray write is still inside the region.
  claim allocator.region().size == (old allocator).region().size
  claim allocator.promises.alignment == old allocator.promises.alignment
  claim if succeeds {
    result.size == message.size
      and result.offset % allocator.promises.alignment == 0
      and result.offset + result.size <= allocator.region().size
  }

  block = allocator.allocate(message.size) else fail OutOfMemory { size: message.size }
  allocator.bytes(block).copy_from(message)
  Console.print("{allocator.supplier_of(block)} has \"{message}\" at offset {block.offset}")
  block
}

fn main() {
  needs = Needs { alignment: 16, max_size: 200 }
  var allocator = build(message_tree(guard_width: 16), 4096, needs, id: 1)
  promises = allocator.promises
  Console.print("Sizes up to {promises.max_size}, aligned to {promises.alignment}\n")

  _ = keep(edit allocator, "The first few messages fit in the scratch stack.")
  _ = keep(edit allocator, "This one too.")
  short = keep(edit allocator, "Now it's full.")
  long = keep(edit allocator, "A longer message goes to the guarded pool.")
  allocator.free(short)
  Console.print("\n{allocator.report()}")

  allocator.free(short) catch e { Console.print("Freeing twice: {e}") }

  allocator.region()[long.offset + long.size] = 0
  allocator.free(long) catch e { Console.print("Writing past the end: {e}") }

  _ = build(message_tree(guard_width: 4), 4096, needs, id: 2) catch e {
    Console.print("Narrowing the guard: {e}")
  }
}
