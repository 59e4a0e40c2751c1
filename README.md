# allockit

A kit that combines stacks, free lists, size splitters, fallbacks and guard wrappers into one checked allocator over a single byte region. You describe the allocator as a tree. `build` checks that the parts fit together, divides the region among them, works out what the whole can promise, and flattens the tree into a table.

Add it to a project with `stet add PATH_TO_THIS_FOLDER local/allockit`.

```stet
import local/allockit { Needs, build, fallback, guard, pool, split, stack }

fn main() {
  // A small stack that falls back to pools divided by size.
  small = pool(32, :share(1), name: "small")
  large = guard(pool(256, :share(3), name: "large"))
  tree = fallback(stack(:bytes(64), name: "scratch"), split(32, small, large))
  var allocator = build(tree, 4096, Needs { alignment: 16, max_size: 200 }, id: 1)

  if allocator.allocate(100) is some(block) {
    allocator.bytes(block).fill('x')
    Console.print("{allocator.supplier_of(block)} supplied offset {block.offset}")
    allocator.free(block)
  }

  Console.print(allocator.report())
}
```

demo/main.stet goes on to catch a double free, an overrun and a misaligned tree. Build it with `stet build demo/main.stet -o tmp/demo`, and run `tmp/demo`.

## Parts

| Part | What it does | Its alignment |
|-|-|-|
| `stack(room, alignment = none)` | Hands out any size, one block above another. A freed block's space comes back once those above it are freed too. | As given, or else 16 |
| `pool(block_size, room)` | Keeps equal blocks on a free list, and serves any size that fits in one. | The largest power of two that divides `block_size` |
| `heap(room, alignment = none)` | Hands out any size, from the low end of the smallest gap that fits, and of the lowest if several tie. A freed block's space joins the gaps on both sides at once. | As given, or else 16 |
| `split(threshold, small, large)` | Sends sizes up to and including `threshold` to `small`, and the rest to `large`. | The lower of the two |
| `fallback(first, second)` | Asks `second` only when `first` refuses. | The lower of the two |
| `guard(inner, width = 16)` | Puts `width` guard bytes on each side of a block. The parts inside see a request that's larger by twice `width`. | `inner`'s, lowered until it divides the width. Nested widths add up. |

Each part also takes a `name`, for reports and errors. A room is `:bytes(n)`, or `:share(n)` of what the fixed rooms leave. Alignment is of a block's offset in the region, and not of a machine address. A stack, a pool or a heap keeps its own alignment even if another part lowers the whole tree's.

A guard can lower the alignment of a pool, or of a stack or a heap that's given none. If you give one an alignment, even 16, the widths of the guards above it must add up to a multiple of that. Otherwise `build` rejects the tree as misaligned, however little the needs ask for, and names that part and the alignment that it would have had.

### A stack, a pool or a heap

Choose a stack for blocks that are freed newest first, or all together by a rewind. Choose pools for blocks of a few sizes, if you know about how many of each there will be. Choose a heap when both the sizes and the lifetimes are mixed. There a stack is held up by its highest block, and pools waste what they round up and can't lend each other room. A heap takes about ten to twenty times as long as they do and has more bookkeeping, so it often pays to split the small, common sizes off to pools, as in `split(64, pool(64, :share(1)), heap(:share(3)))`.

A block in a heap *takes* its size plus twice the width of each guard above the heap, rounded up to the heap's alignment, and at least one unit of that. The alignment here is the one that you gave, or else 16, even if a guard lowers its blocks'. A *gap* is a longest run of the heap's room that no held block takes. A heap refuses only if no gap fits, or it holds `max_blocks` blocks.

Blocks never move, so a heap can refuse with bytes to spare. To tell why it refused, work out what the request would take, and use the first row that's true. `gaps_of` gives `free_bytes` and `largest`.

| The request would take | The reason |
|-|-|
| More than the `capacity` in the heap's usage | The request is too large, even for the empty heap. |
| More than `free_bytes` | The heap is full. |
| More than `largest` | The heap is fragmented. |
| No more than `largest` | The heap is at its limit of `max_blocks`. |

In the first three cases it may be at its limit as well, but a higher one wouldn't help. For example, a request for 100 inside a guard of 16 takes 144, so a heap with 112 free bytes is full. A request for 0 with no guard takes 16.

## Needs and promises

`allocator.promises` has the tree's `alignment`, `max_size` and `operations`. `Needs` has the same three fields, and `build` fails with a `Misfit` if the tree promises less.

| Operation | What it promises | When |
|-|-|-|
| `:reuse_at_once` | A freed block's space can be used again at once, whatever the order. | The tree has no stack. |
| `:rewind` | `mark` and `rewind` work. | The tree has no pool and no heap. |
| `:detect_overruns` | Every block has guard bytes. | Each stack, pool and heap is inside a guard. |

`build` also rejects rooms that don't fit in the region, a part that could never be used, and a gap in the sizes, such as a splitter that sends 64 bytes to a pool of 32.

## Calls

| Call | What it does |
|-|-|
| `allocate(size)` | Returns a `Block`, which has an `offset` and a `size`, or none if every part refuses. |
| `free(block)` | Returns the block to its part. It fails with a `Fault` if the block isn't held or its guards are damaged. |
| `shrink(block, size)` | Gives back the end of the block, and returns the block with the new size. Use that one from then on. See Shrinking, below. |
| `check(block)`, `holds(block)` | Make `free`'s checks, or just the first of them, without freeing. |
| `bytes(block)` | The block's bytes, to read or change in place. It fails if the block isn't held. |
| `region()` | The whole region, for code that works with offsets. A write here can overrun a block. |
| `supplier_of(block)` | The name of the stack, the pool or the heap that supplied the block. |
| `mark()`, `rewind(mark)` | Free every block that was allocated since the mark. If one of them has a damaged guard, none is freed, and `rewind` fails with `:overrun` and the lowest offset of any such guard byte, whichever stack it's in. |
| `reset()` | Frees every block, and changes no byte. If one of them had a damaged guard, it then fails with `:overrun` and the lowest offset of any such guard byte. It's the only call that changes something when it fails. |
| `usage()`, `usage_of(name)`, `report()` | Each part's allocations, refusals, frees, live blocks and bytes, high water and capacity. |
| `gaps_of(name)` | A heap's `Gaps`: its `free_bytes`, the `count` of its gaps and the size of the `largest`, which is 0 if it has none. It's none for any other name. |

### Shrinking

If you don't know a message's length until you've read it, ask for the most that it could be, and then give back the rest.

```stet
import local/allockit { build, heap }

fn main() {
  var allocator = build(heap(:share(1)), 1 << 20, id: 1)
  buffer = allocator.allocate(16 << 10) else panic("the heap is full")
  allocator.bytes(buffer)[..5].copy_from("hello")
  message = allocator.shrink(buffer, 5)
  Console.print(allocator.bytes(message).utf8_lossy())
}
```

The new size can be anything from 0 up to the present one, in any tree, even if the part is full or at its limit on blocks. The block keeps its offset, its first bytes and its part, even if a splitter would send the new size elsewhere. If it has guards, the rear one is written at its new end. It then takes what a request for the new size would take in that part.

| In | The rest |
|-|-|
| A heap | Is free at once, and joins any gap above it. |
| A stack | Comes back at once if it's the highest held block, and otherwise once those above it are freed. |
| A pool | Doesn't come back until the block is freed. |

Live bytes fall by the difference, in its part and those above it, and no other usage count changes. For a rewind, the block is as old as it was before.

The same size returns the same block, and changes nothing. After a shrink to a smaller size, **the old `Block` and any copies of it are no longer held,** and are refused just as a freed one is.

A shrink that fails changes nothing. It fails with `:not_held` if the block isn't held, and with `:cannot_grow` if the size is larger than the block's. For a smaller size, it fails with `:overrun` if the block's guards are damaged, since the new guard would hide that.

## Ids

`build` requires an `id`, which is a `u32`. An allocator refuses every block and mark from one with a different id.

Two that are given the same id may still confuse them. They accept all of each other's marks, and any block that both have handed out, as their first blocks often are. A `free` or a `rewind` on the wrong one then frees that one's own blocks, with no error.

So a program that builds an allocator for each connection should take all its ids from one counter, kept by the code that accepts the connections. Don't use a socket's number or a place in a table, since those are used again while an old connection's blocks may still be around. Before you choose that design, see [Memory](#memory): each allocator can take up several times its region, even while it's idle.

```stet
import local/allockit { Allocator, build, stack }

// It's unique because a copy would repeat the ids.
unique type Ids { last: u32 = 0 }

fn Ids.next(edit self) -> u32 {
  @last = @last.checked_add(1) else panic("every allocator id has been used")
  @last
}

fn allocator_for_connection(edit ids: Ids) -> Allocator {
  build(stack(:share(1)), 4096, id: ids.next())
}
```

That lasts for 2^32 - 1 connections. A program that could have more should use an id again only once the allocator that had it, and all its blocks and marks, are gone.

## Costs

### Memory

The bookkeeping is beside the region, and is reserved by `build`. It's 16 bytes for each of a pool's blocks, 24 for each block that a stack could hold, and 72 for each that a heap could. That's four and a half times the room of a heap with an alignment of 16 and no guards. For a large stack or heap, or one with a small alignment, limit it with `max_blocks: n`. A stack of 2 GiB with an alignment of 1 reserves 48 GiB otherwise, and `build` panics if the system refuses. The table can grow with the square of the number of parts. For a chain of fallbacks among pools of different sizes, it takes about 25 MB for 2,000 pools, 100 MB for 4,096 and 400 MB for 8,192.

**Unused bytes often take up memory too.** The region is one list of zeros, a stack's or a pool's bookkeeping is another, and a heap's is three, of 16, 16 and 40 bytes a block. Stet's runtime decides whether to clear a list at once, and on Linux it goes by the list's size:

| A list of | Its unused bytes take up memory |
|-|-|
| Under 128 KiB | From the start |
| 128 KiB to under 32 MiB | Once the program has 256 such lists, counting your own, or has dropped some |
| 32 MiB or more | Never, apart from the rest of each page that's used, which can be a huge page of 2 MiB |

So 50 idle heaps of 1 MiB take 2 MB, but with four such lists each, 100 take 70 MB and 200 take 470 MB.

**Budget all that an allocator reserves,** for each one that's alive at a time. That's its region and its bookkeeping, 2 KiB for each part, and up to 16 KiB for looking up sizes, besides the table of a long chain. The peaks that were measured were at most 5% over that. The rule is the same for one allocator with many parts. If a program has a thousand or more lists of about 1 MiB and never drops one, take 400 of them off the budget, since the runtime spares about that many.

These are for 1,000 allocators, each with a region of 1 MiB and one block of 16 bytes.

| The allocator | Budget for each | Budget if they come and go | They took | Budget if none is dropped | They took |
|-|-|-|-|-|-|
| A heap | 5,650 KiB | 5.4 GiB | 5.4 GiB | 4.9 GiB | 4.6 GiB |
| A stack | 2,578 KiB | 2.5 GiB | 2.5 GiB | 2.0 GiB | 1.9 GiB |
| A pool of 16 | 2,066 KiB | 2.0 GiB | 2.0 GiB | 1.6 GiB | 1.5 GiB |
| A heap with `max_blocks: 1024` | 1,114 KiB | 1.1 GiB | 1.1 GiB | 0.67 GiB | 0.68 GiB |

To lower that:

- Give each stack and heap a `max_blocks`, as the last row does. A higher alignment, or larger blocks in a pool, means less bookkeeping too.
- Make the region no larger than it needs to be. 1,000 heaps of 64 KiB take 0.36 GiB.
- Share one large allocator, whose lists are 32 MiB or more. An idle heap of 1 GiB takes under 1 MB.

In a program that uses tasks, such as a server, a list of 1 MiB or more is spared however many there are, and the 1,000 heaps that were kept took 38 MiB. Budget the whole there too, since the limits on a task's and the process's memory count all that's reserved.

### Time

The time that `build`, `usage` and `report` take can grow with the square of the number of parts, in any tree. A chain of fallbacks among pools of different sizes is about the slowest shape, since it has the largest table.

| A chain of | `build` | `usage` | `report` | The report's text |
|-|-|-|-|-|
| 1,024 pools of 16, 32, 48 and so on | 0.01 s | 0.01 s | 0.03 s | 4 MB |
| 4,096 such pools | 0.05 s | 0.2 s | 0.4 s | 68 MB |
| 8,192 such pools | 0.3 s | 0.8 s | 1.6 s | 270 MB |
| 16,384 such pools | 2 s | 4 s | 7 s | 1.1 GB |
| 32,768 equal pools | 0.05 s | 0.02 s | 12 s | 4.3 GB |

The report is that long because each line is indented by its part's depth. `usage_of` and `gaps_of` search the parts by name, and `usage_of` took up to 10 ms in the chain of 4,096. A request visits each stack, pool or heap that serves its size and is too full, and a rewind visits every stack. The times below are for small trees.

bench/main.stet gave these best times for an allocation and its free, with random sizes up to 224 bytes, on a Xeon server.

| Allocator | Time |
|-|-|
| Five pools, with 1,024 live blocks | 11 ns |
| Five pools, with a million | 18 ns |
| A stack and then five pools | 11 ns |
| Five pools, with guards of 8 bytes | 16 ns |
| Stet's own heap, which also clears the bytes, with 1,024 and with a million | 16 and 23 ns |

A heap keeps its gaps in a balanced tree, so a request or a free takes a time that grows with the logarithm of their number, which is at most one more than the number of blocks. bench/heap.stet has the same sizes, but frees the blocks in a random order. It gave these best times, on a slower Xeon.

| Live blocks | The heap's gaps | A heap | Five pools |
|-|-|-|-|
| 16 | 7 | 210 ns | 21 ns |
| 1,024 | 164 | 320 ns | 19 ns |
| A million | 9,192 | 1,030 ns | 110 ns |

With up to half a million gaps, a request or a free alone takes about 1 µs.

A shrink takes about as long as a free, whatever the block's size. With 1,024 live blocks, it took about 8 ns in a stack or a pool and 140 ns in a heap, where the frees that followed took 6 and 400 ns.

A reset visits each stack, pool and heap. It clears a heap's gaps, and checks the held blocks that have guards, in a time that grows with the blocks handed out since the last reset, and not with the region's size.

A stack that's the tree's first part is asked before any lookup, and guards of the default width are the quickest to write and check.

bench/server.stet times two larger loads, including the work of drawing their sizes. A server's buffers, with 100,000 live in a stack and nine pools, take about 45 ns a request and 70 MB. Over half of that time is spent waiting for memory, mostly when a long-lived block is read and freed. Scratch blocks, in two stacks that are rewound after every 200, take about 7 ns.

## What's proved

These hold for every tree, after any calls. The proofs begin once the tree is made, so it's only tested that `stack`, `pool`, `heap`, `split`, `fallback` and `guard` make the part that you asked for, with the right defaults, and that `build` passes on your tree, region size and id unchanged.

- **Building.** `build` rejects any tree that has a stack, a pool, a heap or guards that can't deliver the declared alignment, and promises a multiple of it. It promises just the operations that the table above gives, and never less than the declared operations or `max_size`. That it can really serve every size up to `max_size` is only tested. The rooms lie inside the region, don't overlap and never move.
- **Who serves a request.** `allocate` uses the part that a walk of your tree would (`Part.walk` in internal/tree.stet). So a fallback serves a request only if its first choice can't, and a request is refused only if no part that it could reach can serve it.
- **When a part refuses.** A pool refuses only if the size and its guards don't fit in a block, or all its blocks are held. A stack refuses only if they don't fit above its highest held block, or it has `max_blocks` blocks, counting freed ones below that. A heap refuses only if they fit in no gap once they're rounded up to its alignment, or it holds `max_blocks` blocks.
- **A heap's gaps.** Each byte of a heap's room is taken by exactly one held block or lies in exactly one gap, so a heap that holds no block is one gap. A new block starts at the low end of the smallest gap that fits, and of the lowest if several tie. `gaps_of` answers just for a heap's name, and gives the total, the number and the largest size of that heap's gaps. The tree of gaps stays balanced, with a height of at most 1 + 2 log₂(gaps + 1). Updating a heap's bookkeeping never panics, unless the call stack runs out.
- **Where a block is.** A new block has the size that was asked for, and `supplier_of` gives the name of the part that supplied it, if you named that part. Every held block has the promised alignment. It also has the alignment of its own stack, pool or heap. Guards can lower that one, but not if you gave it. With its guards, a block lies in that part's room, and shares no byte with another held block or its guards. `bytes` gives just its own bytes.
- **Guards.** `allocate` writes the whole of a block's guards, at any width, and no other byte.
- **Freeing.** `free` and `check` succeed exactly when the block is held and its guards are intact. A `free` returns the block to the part that supplied it, and changes no other stack, pool, heap or block, and no byte. A block that has been freed is never held again.
- **When a shrink fails.** It fails in just the three cases given under Shrinking, with the `Fault` given there, and changes nothing.
- **A shrunk block.** It keeps its offset, its part and its age. If it's smaller, its guards are whole, and the old `Block` is never held again. Only the bytes of its new rear guard can change, so the bytes that it keeps, the other blocks and their guards are untouched.
- **What a shrink gives back.** In a heap, the block takes just what a new one of that size would. A stack's spare room always starts at the first aligned place above its highest held block. Live bytes fall by the difference, in the block's part and those above it, and no other usage count changes.
- **Ids.** A block or a mark carries its allocator's id. One with a different id is never held or rewound to.
- **Rewinding.** `rewind` succeeds exactly when it's promised, the mark has this allocator's id, and the held blocks from after the mark have intact guards. It frees those blocks, and keeps all the others. If their guards are why it fails, it names the lowest damaged guard byte of those blocks. A `free` or a `rewind` that fails changes nothing.
- **Resetting.** No block is held after a `reset`, and no byte changes. It fails, with an overrun, exactly when a block that was held had a damaged guard. So no call frees such a block without saying so.
- **Usage.** A part's allocations are the requests that it served, and its refusals are the others that reached it. Its live blocks and bytes are those that it holds, and its frees are the rest of its allocations. Its high water adds up the most that each of its stacks, pools and heaps has used, and its capacity adds up their rooms.
- `allocate`, `shrink`, `free`, `rewind` and `reset` never ask the system for memory.
- No index is out of range and no sum overflows, apart from what's listed below. The line `must only panic explicitly` in demo/main.stet asks for that proof.

## Where the proofs stop

They're about calls that return, and don't show that a call ends or that `build` accepts a sound tree. These are checked at run time, and panic:

- A count passes 2^63, `build` runs out of memory, or a call runs out of stack.
- A tree has 2^31 stacks, pools and heaps, or its table has 2^32 routes.
- A held block or its guards are outside the region, the table lacks a route or its first leaf, or a share is more than the total. Only a bug here could cause those.
- A heap's bookkeeping is out of range when `build` sets it up, or a reset searches it for damaged guards. That too would take a bug here.

## What's only tested

Random trees and calls are compared with a plain allocator that walks the tree (tests/). The trees have fixed rooms and shares, and sizes on both sides of 4,096, where the table changes from a lookup to a search. Small copies of bench/server.stet's two loads are compared too, and so are a heap and a stack with dozens of blocks, some of them shrunk.

That's the only check of these:

- `build` accepts just the trees that fit, meet their needs, keep their given alignments, and have no gap in the sizes and no part that's never used.
- Each room has the size and the place that it should, `max_size` is right, and no higher alignment could be promised.
- A pool reuses the block that was freed last.
- The overrun from a `free`, a `check`, a `shrink` or a `reset` names the lowest damaged guard byte.
- Each part has the right name, kind and depth in the usage.

The rule for why a heap refused is tested on random heaps, by trying what would have helped (tests/refusals.tests).

Examples test which `Misfit` or `Fault` is given, that two parts can't share a name, and the text of `report`.

No claim is about time. test/largest.stet runs a heap with half a million gaps, a million resets of a large region, and shrinks of a million blocks and of one of 5 GiB, which would take many minutes if their times grew faster than they should. test/many_parts.stet times the usage and the report of trees with thousands of parts, in many shapes.

Nor is any about how much memory is used. slow/memory.sh, which is run by hand, checks the budgets under Memory against the peaks of programs without tasks.

test/no_id.sh checks that a program that gives no id doesn't compile. test/caller.sh checks that a program with `must only panic explicitly` is told of no unproved guard, and has none of these proofs to repeat. `stet add` still counts the guards that only the claims rule out.
