# Notes

## Open questions about the spec
- **Which strings survive compaction?** The spec doesn't say how the store finds out. Values are freely copied, so it can't track them. The caller hands over the ones to keep, and they're updated in place. Any other long string is then stale, even a copy of one that was kept.
- **Bytes or characters?** The spec speaks of bytes and byte order, so a string is any bytes, and positions count bytes. A slice can cut a UTF-8 character in two.
- **How is the length limited?** The spec gives no limit, but sixteen bytes have to hold the prefix, the length and the offset. The length gets 32 bits.
- **Should a string have room to grow?** The spec doesn't say what a join may cost. A join copies all of its first strand if other text has been stored after it, so a loop that trims and appends 4,000 lines leaves about 180 MB in the store. README.md says how to avoid that. Leaving spare room after a joined string would cure it, but could double the memory of every long join.

## Rules that must always hold
1. Strings compare and sort in ordinary byte order, even when they contain zero bytes.
2. Any result of twelve bytes or fewer is inline, however it was made, and the same short text is always the same two words.
3. Joining, slicing, trimming and changing case give the text that they would on plain bytes, and never change the text of a string that I already have.
4. Compacting the store changes no surviving string's text, and keeps only the bytes that the survivors use.
5. Comparing or sorting short strings never touches the store.
6. A string that I left out of a compaction is never read as some other text.
7. Records that tie in `sort_by` stay in their order.
8. If `holds` says false for a strand, no call gives me text for it, or an answer that it worked out from other text.

## Other rules
- Long strands with equal text may change places in `sort`.
- Every compaction makes the long strands that were left out stale, even if no text had to move.
- Changing the case of a long strand adds nothing to the store if no letter changes. Nor does joining it to an empty one.
- A call that fails with `TooLong` leaves the store as it was.
- A join that's too long fails with `TooLong` even if a strand isn't held, since the sizes settle that.
- A compaction panics for a strand whose place isn't all inside the store. Any other strand that isn't held stays so, and the bytes at its place are kept, as a survivor's are.
