# Notes

## Open questions about the spec
None.

## Rules that must always hold
1. Strings compare and sort in ordinary byte order, even when they contain zero bytes.
2. Any result of twelve bytes or fewer is inline, however it was made, and the same short text is always the same two words.
3. Joining, slicing, trimming and changing case give the text that they would on plain bytes, and never change the text of a string that I already have.
4. Compacting the store changes no surviving string's text, and keeps only the bytes that the survivors use.
5. Comparing or sorting short strings never touches the store.
6. A string that I left out of a compaction is never read as some other text.
7. Records that tie in `sort_by` stay in their order.
8. If `holds` says false for a strand, no call gives me text for it, or an answer that it worked out from other text.
9. Joining pieces that I already have, from left to right, never adds more bytes to the store than the result has.
10. A dictionary has one entry for each distinct text in it, however that text was made, and a number never comes to stand for another text, whatever I enter, remove, take back or compact.
11. Entering a text that's already in the dictionary adds nothing to the store.
12. Entering or looking up twelve bytes or fewer never touches the store, whatever else the dictionary has.
13. A dictionary that was left out of a compaction, or is used with the wrong store, gives the right answer or panics, within the limit on telling stores apart. Entering or looking up a stale entry's text always panics.
14. After taking back from a number, a dictionary has exactly those of its entries that were below that number, each with the same number and text.
15. A compaction by the wrong store never makes a strand or an entry read other text, within the limit on telling stores apart. It panics when it's handed one that its store doesn't hold.
16. A sort of any size never panics for a strand that isn't held, unless another in the list starts with the same four bytes.

## Other rules
The owner has decided these:
- **The caller names the survivors of a compaction.** Values are freely copied, so the store can't track them.
- **Positions count bytes.** A string is any bytes, and a slice can cut a UTF-8 character in two.
- **A size has 32 bits,** since sixteen bytes also have to hold the prefix and the offset.
- **A store has no id.** Where another store, or a saved copy, has text with the same first four bytes at the same place, `holds` can't tell, and nor can a compaction.
- **Strings get no room to grow.** The package is for many short labels, and their joins shouldn't pay for spare memory.
- **Equal long strands may be read to their end** when they're compared.
- **Numbers that were taken back are never given out again.**
- **Taking back may take a step for each of the batch's entries that I've already removed.**
- **Building up a string may store one long piece twice** after a short start.
- **The hash has no secret key.** An attacker can choose texts that collide, but no shared run of bytes may make the bytes beside it count for nothing.

A user would also notice these:
- Long strands with equal text may change places in `sort`.
- Every compaction makes the long strands that were left out stale, even if no text had to move.
- Changing the case of a long strand adds nothing to the store if no letter changes. Nor does joining it to an empty one.
- A call that fails with `TooLong` leaves the store as it was.
- A join that's too long fails with `TooLong` even if a strand isn't held, since the sizes settle that.
- Looking up bytes that are too long for a strand gives none.
- Listing a dictionary in byte order needs an entry's text just when `sort_by` on its strands would. Listing from lowest to highest needs no store.
