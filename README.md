# allockit

allockit is a Stet package for programs that hand out blocks from a byte region of their own, such as a server's buffers. You describe an allocator as a tree of parts: stacks, free lists, size splitters, fallbacks and guards. `build` checks that the parts fit together, divides the region among them, and returns one allocator. That allocator refuses double frees, catches overruns into guards, and counts what every part does.

## An example

Add the package to a project with `stet add PATH_TO_THIS_FOLDER local/allockit`, put this in src/main.stet, and run `stet run`.

```stet
import local/allockit { Needs, build, fallback, guard, pool, split, stack }

fn main() {
  // A small stack that falls back to pools divided by size.
  small = pool(32, :share(1), name: "small")
  large = guard(pool(256, :share(3), name: "large"))
  tree = fallback(stack(:bytes(64), name: "scratch"), split(32, small, large))
  var allocator = build(tree, 4096, Needs { alignment: 16, max_size: 200 }, id: 1)

  block = allocator.allocate(100) else panic("every part refused")
  allocator.bytes(block).fill('x')
  Console.print("{allocator.supplier_of(block)} supplied offset {block.offset}")
  allocator.free(block)
  Console.print(allocator.report().trim_end())
}
```

The stack is too small for 100 bytes, so the request goes on to the large pool.

```text
large supplied offset 16
part          allocations  refusals  frees  live  live bytes  high water  capacity
fallback #1             1         0      1     0           0         256     3,872
  scratch               0         1      0     0           0           0        64
  split #3              1         0      1     0           0         256     3,808
    small               0         0      0     0           0           0       992
    guard #5            1         0      1     0           0         256     2,816
      large             1         0      1     0           0         256     2,816
```

In this folder, `stet run demo/main.stet` also catches a double free, an overrun and a misaligned tree.

## What's proved

These hold for every tree, after any calls. They're about calls that return, and don't show that a call ends.

- **Building.** `build` rejects a tree that can't deliver the declared alignment. It promises just the operations that the tree has, and never less than you declared. The parts' rooms lie inside the region, don't overlap and never move.
- **Who serves a request.** `allocate` uses the part that a walk of your tree would. So a fallback is used only if its first choice refuses, and a request is refused only if every part that it could reach does.
- **When a part refuses.** A pool refuses only if the size and its guards don't fit in a block, or all its blocks are held. A stack refuses only if they don't fit above its highest held block, or it has `max_blocks` blocks, counting freed ones below that. A heap refuses only if they fit in no gap once they're rounded up, or it holds `max_blocks` blocks.
- **Where a block is.** It has the size that you asked for and the promised alignment. It has its own part's alignment too, which guards can lower only if you didn't give it. With its guards, it lies in that part's room and shares no byte with another held block. `bytes` gives just its bytes, `supplier_of` gives the name that you gave its part, and `allocate` writes its guards and nothing else.
- **Freeing.** `free` and `check` succeed exactly when the block is held and its guards are intact. A freed block returns to the part that supplied it, and is never held again. No other part, block or byte changes.
- **Shrinking.** A shrink does what [Shrinking](#shrinking) says, fails only in the cases given there, and changes no byte but those of the new rear guard.
- **Rewinding and resetting.** A rewind frees just the blocks since its mark, and a reset frees them all. A rewind is refused if it isn't promised or the mark has another id. Otherwise each fails exactly when one of those blocks has a damaged guard, and names the lowest such byte. Only a reset changes anything when it fails.
- **Ids.** A block or a mark with another allocator's id is always refused.
- **A heap's gaps.** Each byte of a heap is taken by exactly one held block or lies in exactly one gap. A new block goes in the smallest gap that fits, and the lowest of those. `gaps_of` is right, and the index of the gaps stays balanced.
- **Usage.** Every part's allocations, refusals, frees, live blocks and bytes, high water and capacity are right.
- **Memory and panics.** `allocate`, `shrink`, `free`, `rewind` and `reset` never ask the system for memory. No index is out of range and no sum overflows, apart from the checks below.

A few things are checked at run time, and panic. A count may pass 2^63, `build` may run out of memory, a call may run out of stack, or a tree may have 2^31 stacks, pools and heaps or a table of 2^32 routes. The package also checks some of its own bookkeeping, which only a bug here could fail.

## What's only tested

Random trees and calls are compared with a plain allocator that walks the tree (tests/model.tests). That and the examples in the tests are the only checks of these:

- The functions that make parts give them the right numbers and defaults, and `build` passes on your tree, region size and id unchanged.
- `build` accepts every sound tree, and rejects one with a gap in its sizes, an unused part or a repeated name. It gives the right `Misfit`.
- Each room has the right size and place, every size up to `max_size` can be served, and no higher alignment could be promised.
- A pool reuses the block that was freed last.
- The overrun from `free`, `check` or `shrink` names the lowest damaged guard byte.
- Each part's name, kind and depth in the usage are right, and so is the text of each error and of the report.
- The rule for [why a heap refused](#why-a-heap-refused) gives the true reason.

Times and memory use are only measured.

## Limits

- **A shared id misleads `free`, `shrink` and `rewind`.** Two allocators with the same id accept all of each other's marks, and any block that both have handed out, as their first blocks often are. A call on the wrong one then frees or shrinks that one's own blocks, with no error.
- **Guards don't catch every stray write.** One that jumps over the guards isn't caught, and nor is one that writes 0xfd, which is what guard bytes hold.
- **Neither a shrink nor a free clears any bytes,** and nor does any other call. A new block may hold what an earlier one left there.
- **A guard can leave a pool that serves only empty blocks.** `build` accepts `guard(split(32, pool(32, :share(1)), heap(:share(3))))`, but the guards fill the pool's 32 bytes, so a request for even 1 byte goes to the heap.
- **The ends that shrinks give back only serve requests that fit in them.** A heap of 1 MiB was asked for 16 KiB at a time, each block was shrunk to about 750 bytes, and they were freed in a random order. It levelled off at about 270 blocks, with 80% of it free.

## Running the tests and proofs

Run these in this folder. A change has to pass the last two.

| Command | What it does |
|-|-|
| `stet test` | It runs the tests, in a few seconds. |
| `stet prove --thorough` | It proves the claims, in a minute or two. |
| `stet test --thorough --scripts` | It tries more random inputs, and runs the scripts in test/. They cover the largest inputs, time limits, the example above, and that a program which imports the package has none of its proofs to repeat. |

`sh slow/memory.sh` checks the memory budget by hand, and needs Linux and 6 GB. tests/ has a file for each subject. To read the code, start with the comment at the top of internal/allocator.stet.

## Parts

| Part | What it does | Its alignment |
|-|-|-|
| `stack(room, alignment, max_blocks)` | It hands out any size, one block above another. A freed block's space comes back once those above it are freed too. | As given, or else 16 |
| `pool(block_size, room)` | It's a free list of equal blocks, and serves any size that fits in one. | The largest power of two that divides `block_size` |
| `heap(room, alignment, max_blocks)` | It's a free list that hands out any size, from the low end of a gap. A freed block joins the gaps on both sides at once. | As given, or else 16 |
| `split(threshold, small, large)` | It sends sizes up to and including `threshold` to `small`, and the rest to `large`. | The lower of the two |
| `fallback(first, second)` | It asks `second` only when `first` refuses. | The lower of the two |
| `guard(inner, width = 16)` | It puts `width` guard bytes on each side of a block, so the parts inside see a larger request. | `inner`'s, lowered until it divides the width. Nested widths add up. |

A room is `:bytes(n)`, or `:share(n)` of what the fixed rooms leave. `alignment` and `max_blocks` are optional, and so is a `name` for any part, which reports and errors use.

Alignment is of a block's offset in the region, and not of a machine address. If you give a stack or a heap an alignment, even 16, the widths of the guards above it must add up to a multiple of that. Otherwise `build` rejects the tree, and names that part and the alignment that it would have had.

Choose a stack for blocks that are freed newest first or all together, pools for blocks of a few sizes, and a heap when both the sizes and the lifetimes are mixed. A heap is much slower, so it often pays to split the small sizes off, as in `split(64, pool(64, :share(1)), heap(:share(3)))`.

### Needs and promises

`allocator.promises` has the tree's `alignment`, `max_size` and `operations`. `Needs` has the same three fields, and `build` fails with a `Misfit` if the tree promises less. It also rejects rooms that don't fit in the region, a part that could never be used, and a gap in the sizes, such as a splitter that sends 64 bytes to a pool of 32.

Every tree can allocate, shrink, free and reset. Only these operations differ.

| Operation | What it promises | When |
|-|-|-|
| `:reuse_at_once` | A freed block's space can be used again at once, whatever the order. | The tree has no stack. |
| `:rewind` | `mark` and `rewind` work. | The tree has no pool and no heap. |
| `:detect_overruns` | Every block has guard bytes. | Each stack, pool and heap is inside a guard. |

### Why a heap refused

A block in a heap *takes* its size plus twice the width of each guard above the heap, rounded up to the heap's alignment, and at least one unit of that. The alignment here is the one that you gave, or else 16, even if a guard lowers its blocks'. A *gap* is a longest run of the heap's room that no held block takes.

Blocks never move, so a heap can refuse with bytes to spare. To tell why it refused, work out what the request would take, and use the first row that's true. `gaps_of` gives `free_bytes` and `largest`.

| The request would take | The reason |
|-|-|
| More than the `capacity` in the heap's usage | The request is too large, even for the empty heap. |
| More than `free_bytes` | The heap is full. |
| More than `largest` | The heap is fragmented. |
| No more than `largest` | The heap is at its limit of `max_blocks`. |

In the first three cases it may be at its limit as well, but a higher one wouldn't help. For example, a request for 100 inside a guard of 16 takes 144, so a heap with 112 free bytes is full. A request for 0 with no guard takes 16.

## Calls

A block is *held* from when it's allocated until it's freed or replaced by a shrunk one. A call that can't use a block or a mark fails with a `Fault`.

| Call | What it does |
|-|-|
| `allocate(size)` | It returns a `Block`, which has an `offset` and a `size`, or none if every part refuses. |
| `free(block)` | It returns the block to its part, and fails if the block isn't held or its guards are damaged. |
| `shrink(block, size)` | It gives back the end of the block, and returns the block to use from then on. |
| `check(block)`, `holds(block)` | These make `free`'s checks, or just the first of them, without freeing. |
| `bytes(block)` | It lends the block's bytes, to read or change in place. |
| `region()` | It lends the whole region. A write here can overrun a block. |
| `supplier_of(block)` | It names the stack, the pool or the heap that supplied the block. |
| `mark()`, `rewind(mark)` | A rewind frees every block since the mark. If one has a damaged guard, it frees none and fails with `:overrun`. |
| `reset()` | It frees every block, and then fails with `:overrun` if one had a damaged guard. |
| `usage()`, `usage_of(name)`, `report()` | These give the counts of every part, of one part, or as a table. |
| `gaps_of(name)` | It gives a heap's `free_bytes`, the `count` of its gaps and the size of the `largest`, or 0 if it has none. Any name but a heap's own gives none. |

### Shrinking

If you don't know a message's length until you've read it, ask for the most that it could be, and then give back the rest. The new size can be anything from 0 up to the present one, even if the part is full or at its limit on blocks.

The block keeps its offset, its first bytes, its part and, for a rewind, its age. Its rear guard is written at its new end. Live bytes fall by the difference, and no other usage count changes. A heap gets the rest back at once, and a stack does once no held block is above it. A pool doesn't until the block is freed.

The same size returns the same block, and changes nothing. After a shrink to a smaller size, **the old `Block` and any copies of it are refused,** just as a freed one is.

A shrink fails with `:not_held` if the block isn't held, or else with `:cannot_grow` if the size is larger. For a smaller size, it fails with `:overrun` if the block's guards are damaged, since the new guard would hide that.

### Ids

`build` requires an `id`, which is a `u32`, and each allocator needs its own. If you build one for each connection, take the ids from a single counter. Don't use a socket's number or a place in a table, since those are used again while an old connection's blocks may still be around. An id is safe to use again only once its allocator, blocks and marks are all gone.

## Memory

The bookkeeping is beside the region, and is reserved by `build`. It's 16 bytes for each of a pool's blocks, 24 for each block that a stack could hold, and 72 for each that a heap could. That's four and a half times the room of a heap with an alignment of 16 and no guards. For a large stack or heap, or one with a small alignment, limit it with `max_blocks: n`. A stack of 2 GiB with an alignment of 1 reserves 48 GiB otherwise, and `build` panics if the system refuses. The table can grow with the square of the number of parts. For a chain of fallbacks among pools of different sizes, it takes about 25 MB for 2,000 pools, 100 MB for 4,096 and 400 MB for 8,192.

**Unused bytes often take up memory too.** The region is one list of zeros, a stack's or a pool's bookkeeping is another, and a heap's is three, of 16, 16 and 40 bytes a block. Stet's runtime decides whether to clear a list at once, and on Linux it goes by the list's size:

| A list of | Its unused bytes take up memory |
|-|-|
| Under 128 KiB | From the start |
| 128 KiB to under 32 MiB | Once the program has 256 such lists, counting your own, or has dropped some |
| 32 MiB or more | Never, apart from the rest of each page that's used, which can be a huge page of 2 MiB |

So 50 idle heaps of 1 MiB take 2 MB, but with four such lists each, 100 take 70 MB and 200 take 470 MB.

**Budget all that an allocator reserves,** for each one that's alive at a time. That's its region and its bookkeeping, 2 KiB for each part, and up to 16 KiB for looking up sizes, besides the table of a long chain. The peaks that were measured were at most 5% over that. The rule is the same for one allocator with many parts. If a program has a thousand or more lists of about 1 MiB and never drops one, take 400 of them off the budget, since the runtime spares about that many.

These are for 1,000 allocators, each with a region of 1 MiB and one block of 16 bytes.

| The allocator | Budget for each | Budget if they come and go | They took | Budget if none is dropped | They took |
|-|-|-|-|-|-|
| A heap | 5,650 KiB | 5.4 GiB | 5.4 GiB | 4.9 GiB | 4.6 GiB |
| A stack | 2,578 KiB | 2.5 GiB | 2.5 GiB | 2.0 GiB | 1.9 GiB |
| A pool of 16 | 2,066 KiB | 2.0 GiB | 2.0 GiB | 1.6 GiB | 1.5 GiB |
| A heap with `max_blocks: 1024` | 1,114 KiB | 1.1 GiB | 1.1 GiB | 0.67 GiB | 0.68 GiB |

To lower that:

- Give each stack and heap a `max_blocks`, as the last row does. A higher alignment, or larger blocks in a pool, means less bookkeeping too.
- Make the region no larger than it needs to be. 1,000 heaps of 64 KiB take 0.36 GiB.
- Share one large allocator, whose lists are 32 MiB or more. An idle heap of 1 GiB takes under 1 MB.

In a program that uses tasks, such as a server, a list of 1 MiB or more is spared however many there are, and the 1,000 heaps that were kept took 38 MiB. Budget the whole there too, since the limits on a task's and the process's memory count all that's reserved.

## Time

All these are best times on one machine, a Xeon server with four cores. Each is for an allocation and its free, with random sizes up to 224 bytes. To time your own machine, build a file in bench/ with `stet build`, and run it.

| Allocator | The blocks are freed | 1,024 live blocks | A million |
|-|-|-|-|
| Five pools | Oldest first | 10 ns | 20 ns |
| A stack and then five pools | Oldest first | 10 ns | |
| Five pools, with guards of 8 bytes | Oldest first | 13 ns | |
| No allockit, but a new `List` of zeros for each block | Oldest first | 14 ns | 20 ns |
| Five pools | In a random order | 12 ns | 120 ns |
| A heap | In a random order | 220 ns | 870 ns |

- A request visits each stack, pool or heap that serves its size and is too full. A stack that's the tree's first part is the quickest to reach, and guards of the default width are the quickest to check.
- A heap's time grows with the logarithm of the number of its gaps. With half a million, a request or a free takes under 1 µs.
- A shrink takes about 6 ns in a stack or a pool and 90 ns in a heap, with 1,024 live blocks. The block's size doesn't matter.
- A rewind or a reset visits every stack, pool and heap. A reset's time grows with the blocks since the last one, and not with the region.
- In bench/server.stet, a server's buffers take 34 ns a request with 100,000 live, and its scratch blocks take 7 ns.

The time for `build`, `usage` and `report` can grow with the square of the number of parts. A chain of fallbacks among pools of different sizes is about the slowest shape. Its report is long because each line is indented by its part's depth.

| A chain of | `build` | `usage` | `report` | The report's text |
|-|-|-|-|-|
| 1,024 pools of 16, 32, 48 and so on | 3 ms | 3 ms | 8 ms | 4 MB |
| 4,096 such pools | 0.05 s | 0.04 s | 0.2 s | 68 MB |
| 16,384 such pools | 0.4 s | 1.2 s | 2.3 s | 1.1 GB |
| 32,768 equal pools | 0.01 s | 4 ms | 6 s | 4.3 GB |
