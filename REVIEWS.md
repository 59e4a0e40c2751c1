# Reviews

## 2027-01-07, of b835215, after shrinking was added

**No bug found.**

### What I tried
- I wrote a second model from README.md and the tickets, and compared it with a program that imports the package. They agreed on which of 60,000 random trees to accept, and on 7.4 million calls to the 30,103 that were. Those had 1.7 million shrinks, stale blocks, stray writes, rewinds and resets. I compared offsets, suppliers, errors, promises, usage, gaps and the region's bytes.
- The ticket's own load: a heap of 1 MiB now takes 1,373 messages of 750 bytes, where it took 64.
- Sizes, widths, alignments and thresholds of 0 and 2^56, names that clash or have control characters, and README.md's three samples. Forging a `Block` or copying an `Allocator` doesn't compile.
- Times, with 1,024 and a million blocks in a shuffled order. A shrink takes about twice a free in a stack or a pool, and under half of one in a heap. bench/server.stet has the same checksums as before shrinking, and the same times within the noise.

### For the owner to decide
README.md or NOTES.md names each of these gaps, so none is a bug, but each could hurt a user. Worst first:

1. **Freeing the `Block` from before a shrink gives a misleading error.** Take 100 bytes, shrink them to 10, and free the first `Block`. It fails with "the block was freed already, or came from another allocator". Neither is true: the 10 bytes are still held, and a caller who takes it for a double free leaks them. Should the message mention shrinking, or the old `Block` still free them?
2. **With a shared id, a shrink gives away another allocator's live bytes.** Two heaps have id 7, and each hands out 100 bytes. Shrink the first one's block to 0 through the second. It succeeds, the second no longer holds its own block, and its next one is at offset 16, inside it. You accepted this limit for `free` and `rewind`, and README.md's warning names only those two.
3. **`build` panics on a large heap or stack with no `max_blocks`,** and gives no `Misfit` to catch. With 24 GiB of memory, it ran out for a heap of 16 GiB, a heap of 1 GiB with an alignment of 1, and a stack of 2 GiB with an alignment of 1. A heap of 8 GiB was built.
4. **The end that a shrink gives back isn't cleared.** Fill 100 bytes of a heap with "x", shrink them to 5, and ask for 8. The new block reads "xxxxxxxx". A free does the same, but a caller might expect a shrink to drop the rest of a private message.
5. **Very large trees are slow.** `build` and one `usage` took 2 s for a chain of 20,000 pools, and 67 s for 100,000.

## 2027-01-07, of e8a65b8, a second look

**Two bugs, both in what README.md says under Costs.** I found no wrong block, count or error.

### Bugs
1. **Once a program has many allocators, their unused bookkeeping takes up memory.**
   - Input: push `build(heap(:share(1)), 1 << 20, id: u32(id))` onto a list for each `id` in `0..1000`, and allocate nothing. That's the ticket's heap, with one for each connection, as README.md suggests under Ids.
   - Right answer: tens of MB, since README.md says that "only the pages that get used take up memory". 50 such allocators take 1.8 MB in all, and so 1,000 should take about 36 MB.
   - What it did: the peak resident memory was 69 MB for 100, and **4.8 GB for 1,000**, which is over four times all their regions. With `max_blocks: 1024` it was 718 MB. With 1,000 heaps of 16 MiB, the system killed the program during its builds, at 24 GB.
   - Stacks and pools do it too: 1,000 of 1 MiB, with one block each, took 2.0 GB, and 1.6 GB for pools of 16. So does one tree with 2,000 heaps of 64 KiB, at 573 MB.
2. **`usage` takes far longer than README.md says, for a chain of fallbacks whose pools differ in size.** It takes thousands of parts to matter.
   - Input: start with `pool(16, :bytes(16))`, and for each `i` in `2..=n` set `root = fallback(root, pool(16 * i, :bytes(16 * i)))`. Build it with a region of `1 << 30`, and call `usage()` once.
   - Right answer: README.md says that `build` and `usage` can grow with the square of the parts, and together take "about 0.1 s for 4,096 pools and 5 s for 32,768". The same chain with 4,096 equal pools does take 0.1 s.
   - What it did: `usage` took 0.8 s for 2,048 pools, 10 to 17 s for 4,096 and **111 s for 8,192**. Each doubling there costs over ten times as much, and not four. `report` is as slow, and `build` stays under 0.2 s.

### What I tried
The first review compared answers with a model, so I looked at other builds, other callers and costs, from a program that adds the package.
- One load in four builds: optimized, development, JavaScript and Wasm. It had 20,000 random trees of up to 33 parts, with odd pool sizes and guard widths, and 4.9 million steps on the 12,228 that were accepted. All four agreed on every offset, `Misfit`, report and gap. Blocks kept their bytes, and each of 81,033 one-bit overruns was reported at the right byte. In one accepted tree of 20, I asked for every size up to `max_size`, and each was served.
- Misusing a borrow or a field. Keeping `bytes` across a free or a shrink, replacing or swapping the slice, and editing `promises` or a block's size don't compile. An index past a block's end panics.
- 32 tasks that share one allocator, and over 2^32 allocations from one. The counts were right, and a block that was freed at the start was never held again.
- A `Part` that's built by hand or used twice, and rooms that only just fit.

### For the owner to decide
None of these is a bug, but each could hurt a user. Worst first:

1. **README.md's way to tell why a heap refused misleads under a guard.** In `guard(heap(:share(1), name: "h"))` with 256 bytes, ask for 100 twice. The second is refused, and `gaps_of` gives 112 for both `free_bytes` and `largest`. By README.md the heap is then "at its limit", but it's full, since the request takes 144. Only NOTES.md says to count the guards.
2. **A guard can leave a pool that serves only empty blocks, and `build` accepts it.** In `guard(split(32, pool(32, :share(1)), heap(:share(3))))`, a request for even 1 byte goes to the heap, so a quarter of the region is idle. Should that count as a part that's never used?
3. **A write that jumps over the guards changes another block, and nothing reports it.** In a guarded heap, blocks of 16 are at 16 and 64. Write one byte at 48 past the first one's start, through `region()`. The second block changes, and both frees succeed. NOTES.md names this, but README.md's table of promises doesn't.
4. **A rewind can point at the victim of an overrun.** In a guarded stack, blocks of 16 are at 16 and 64. Write 40 bytes from the first one's start. A rewind reports offset 48, which is in the second block's front guard, and a reset reports 32. Should a rewind give the lowest too?
