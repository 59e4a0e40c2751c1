# Reviews

## 2027-01-07, of b835215, after shrinking was added

**No bug found.**

### What I tried
- I wrote a second model from README.md and the tickets, and compared it with a program that imports the package. They agreed on which of 60,000 random trees to accept, and on 7.4 million calls to the 30,103 that were. Those had 1.7 million shrinks, stale blocks, stray writes, rewinds and resets. I compared offsets, suppliers, errors, promises, usage, gaps and the region's bytes.
- The ticket's own load: a heap of 1 MiB now takes 1,373 messages of 750 bytes, where it took 64.
- Sizes, widths, alignments and thresholds of 0 and 2^56, names that clash or have control characters, and README.md's three samples. Forging a `Block` or copying an `Allocator` doesn't compile.
- Times, with 1,024 and a million blocks in a shuffled order. A shrink takes about twice a free in a stack or a pool, and under half of one in a heap. bench/server.stet has the same checksums as before shrinking, and the same times within the noise.

### For the owner to decide
README.md or NOTES.md names each of these gaps, so none is a bug, but each could hurt a user. Worst first:

1. **Freeing the `Block` from before a shrink gives a misleading error.** Take 100 bytes, shrink them to 10, and free the first `Block`. It fails with "the block was freed already, or came from another allocator". Neither is true: the 10 bytes are still held, and a caller who takes it for a double free leaks them. Should the message mention shrinking, or the old `Block` still free them?
2. **With a shared id, a shrink gives away another allocator's live bytes.** Two heaps have id 7, and each hands out 100 bytes. Shrink the first one's block to 0 through the second. It succeeds, the second no longer holds its own block, and its next one is at offset 16, inside it. You accepted this limit for `free` and `rewind`, and README.md's warning names only those two.
3. **`build` panics on a large heap or stack with no `max_blocks`,** and gives no `Misfit` to catch. With 24 GiB of memory, it ran out for a heap of 16 GiB, a heap of 1 GiB with an alignment of 1, and a stack of 2 GiB with an alignment of 1. A heap of 8 GiB was built.
4. **The end that a shrink gives back isn't cleared.** Fill 100 bytes of a heap with "x", shrink them to 5, and ask for 8. The new block reads "xxxxxxxx". A free does the same, but a caller might expect a shrink to drop the rest of a private message.
5. **Very large trees are slow.** `build` and one `usage` took 2 s for a chain of 20,000 pools, and 67 s for 100,000.
