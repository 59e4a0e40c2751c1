# allockit

A kit that combines stacks, free lists, size splitters, fallbacks and guard wrappers into one checked allocator over a single byte region. You describe the allocator as a tree. `build` checks that the parts fit together, divides the region among them, works out what the whole can promise, and flattens the tree into a table.

Add it to a project with `stet add PATH_TO_THIS_FOLDER local/allockit`.

```stet
import local/allockit { Needs, build, fallback, guard, pool, split, stack }

fn main() {
  // A small stack that falls back to pools divided by size.
  small = pool(32, :share(1), name: "small")
  large = guard(pool(256, :share(3), name: "large"))
  tree = fallback(stack(:bytes(64), name: "scratch"), split(32, small, large))
  var allocator = build(tree, 4096, Needs { alignment: 16, max_size: 200 })

  if allocator.allocate(100) is some(block) {
    allocator.bytes(block).fill('x')
    Console.print("{allocator.supplier_of(block)} supplied offset {block.offset}")
    allocator.free(block)
  }

  Console.print(allocator.report())
}
```

demo/main.stet goes on to catch a double free, an overrun and a misaligned tree. Build it with `stet build demo/main.stet -o tmp/demo`, and run `tmp/demo`.

## Parts

| Part | What it does | Its alignment |
|-|-|-|
| `stack(room, alignment = 16)` | Hands out any size, one block above another. A freed block's space comes back once those above it are freed too. | As given |
| `pool(block_size, room)` | Keeps equal blocks on a free list, and serves any size that fits in one. | The largest power of two that divides `block_size` |
| `split(threshold, small, large)` | Sends sizes up to and including `threshold` to `small`, and the rest to `large`. | The lower of the two |
| `fallback(first, second)` | Asks `second` only when `first` refuses. | The lower of the two |
| `guard(inner, width = 16)` | Puts `width` guard bytes on each side of a block. The parts inside see a request that's larger by twice `width`. | `inner`'s, lowered until it divides the width. Nested widths add up. |

Each part also takes a `name`, for reports and errors. A room is `:bytes(n)`, or `:share(n)` of what the fixed rooms leave. Alignment is of a block's offset in the region, and not of a machine address.

## Needs and promises

`allocator.promises` has the tree's `alignment`, `max_size` and `operations`. `Needs` has the same three fields, and `build` fails with a `Misfit` if the tree promises less.

| Operation | What it promises | When |
|-|-|-|
| `:reuse_at_once` | A freed block's space can be used again at once, whatever the order. | The tree has no stack. |
| `:rewind` | `mark` and `rewind` work. | The tree has no pool. |
| `:detect_overruns` | Every block has guard bytes. | Each stack and pool is inside a guard. |

`build` also rejects rooms that don't fit in the region, a part that could never be used, and a gap in the sizes, such as a splitter that sends 64 bytes to a pool of 32.

## Calls

| Call | What it does |
|-|-|
| `allocate(size)` | Returns a `Block`, which has an `offset` and a `size`, or none if every part refuses. |
| `free(block)` | Returns the block to its part. It fails with a `Fault` if the block isn't held or its guards are damaged. |
| `check(block)`, `holds(block)` | Make `free`'s checks, or just the first of them, without freeing. |
| `bytes(block)` | The block's bytes, to read or change in place. It fails if the block isn't held. |
| `region()` | The whole region, for code that works with offsets. A write here can overrun a block. |
| `supplier_of(block)` | The name of the stack or the pool that supplied the block. |
| `mark()`, `rewind(mark)` | Free every block that was allocated since the mark. |
| `reset()` | Frees every block, without checking guards. |
| `usage()`, `usage_of(name)`, `report()` | Each part's allocations, refusals, frees, live blocks and bytes, high water and capacity. |

If a program has several allocators, give each its own `id`, as in `build(tree, 4096, id: 2)`. Otherwise two that have handed out the very same block can't tell whose it is.

## Costs

The bookkeeping is beside the region, and is reserved by `build`. It's 16 bytes for each of a pool's blocks, and 24 for each block that a stack could hold. For a large stack, or one with a small alignment, limit that with `stack(room, max_blocks: n)`. The table can grow with the square of the number of parts, and takes about 32 MB for a chain of 2,000 fallbacks.

bench/main.stet gave these best times for an allocation and its free, with random sizes up to 224 bytes, on a Xeon server.

| Allocator | Time |
|-|-|
| Five pools, with 1,024 live blocks | 11 ns |
| Five pools, with a million | 18 ns |
| A stack and then five pools | 11 ns |
| Five pools, with guards of 8 bytes | 16 ns |
| Stet's own heap, which also clears the bytes, with 1,024 and with a million | 16 and 23 ns |

A stack that's the tree's first part is asked before any lookup, and guards of the default width are the quickest to write and check.

bench/server.stet times two larger loads, including the work of drawing their sizes. A server's buffers, with 100,000 live in a stack and nine pools, take about 45 ns a request and 70 MB. Over half of that time is spent waiting for memory, mostly when a long-lived block is read and freed. Scratch blocks, in two stacks that are rewound after every 200, take about 7 ns.

## What's proved

- `build` rejects any tree that has a stack, a pool or guards that can't deliver the declared alignment. The alignment that it promises is at least the declared one, and every part can deliver it.
- The rooms lie inside the region, don't overlap, and start with that alignment.
- `free` succeeds exactly when the block is held and its guard bytes are intact. The block is then no longer held, and the part that it names as its supplier has one block fewer. No other stack, pool, block or byte of the region changes.
- A `free` or a `rewind` that fails changes nothing, and no block is held after a `reset`.
- `allocate`, `free`, `rewind` and `reset` never use the heap.

These proofs are about calls that return. Indexes and sums are checked at run time where they aren't proved.

## What's only tested

Random trees and calls are compared with a plain allocator that walks the tree (tests/). So are small copies of bench/server.stet's two loads. That's the check that a fallback is tried only after its first choice refuses, that a block names the part that supplied it and has the offset that it should, that blocks are aligned, apart and inside their rooms, that freed space is used again, that a stale block stays refused, that `rewind` frees the right blocks and stops at a damaged guard, that guards are written and an overrun names the right byte, that sound trees are accepted, and that the usage counts are right. The sizes of shares and the promised operations are tested by examples.
