# Notes

## Open questions about the spec
None.

## Rules that must always hold
1. No two blocks that I hold share a byte, and each lies in the room of the part that supplied it.
2. A block that I free returns to the part that supplied it, and no other part changes.
3. A fallback is tried only after its first choice refuses, and I'm refused only when every part that could serve me refuses. A heap that's under its limit never refuses a request that fits in one of its gaps.
4. Every block has the alignment that I declared. A stack, a pool or a heap keeps its own alignment whatever parts are beside it, and one that I gave it whatever guards are above it. A tree that can't deliver these is rejected before any allocation is made.
5. Freeing a block twice, or using it after it's freed, is refused and harms no other block.
6. No call frees a block with damaged guards without telling me. A rewind or a reset that reports an overrun names the lowest damaged guard byte of the blocks that it was to free. No block is held after a reset.
7. The usage counts say what really happened, for every part.
8. An allocator refuses every block and mark from one with a different id, and nothing in either changes. I can't build one without giving it an id.
9. Each byte of a heap's room is taken by exactly one held block or lies in exactly one gap. So once I've freed all its blocks, in any order, it's one gap again.
10. Shrinking never moves a block, and changes neither the bytes that it keeps nor any other block. A shrunk block takes no more of a heap than a new block of that size would.
11. What README.md says of memory and time is true of a program with many allocators, or many parts. In any tree, the time for the usage and the report grows no faster than the square of the number of parts, or a logarithm more.

## Other rules
- A room is rounded down to whole blocks, or to a stack's or a heap's alignment. What a share loses that way goes to the shares after it, and what the last one loses is unused.
- The rooms lie side by side from the region's first byte, with the highest alignment first. Those with the same alignment are in the order that they were written.
- A part with no name is called by its kind and its position in the tree, as in "pool #4".
- A request for 0 bytes gets a block with an offset of its own, so it uses up space too. So does a block that's shrunk to 0 bytes, which is still held.
- The region starts as zeros.
- From every call, the text for a block that isn't held is "the block was freed already, was replaced by a shrunk one, or came from another allocator".
- A block whose guards are damaged stays allocated until the bytes are put back or the allocator is reset.
- A mark never goes stale, even after a reset. It can be rewound to any number of times.
- A reset keeps the usage counts, and counts the blocks that it drops as frees, even when it reports an overrun.
- A reset checks every guarded block that's held, even in a tree that doesn't promise `detect_overruns`. It ignores the old guards of blocks that were already freed.
