# Notes

## Open questions about the spec
None.

## Rules that must always hold
1. Strings compare and sort in ordinary byte order, even when they contain zero bytes. Records that tie in `sort_by` stay in their order.
2. Any result of twelve bytes or fewer is inline, however it was made, and the same short text is always the same two words.
3. Comparing, sorting, entering or looking up twelve bytes or fewer never touches the store, whatever else the dictionary has.
4. Joining, slicing, trimming and changing case give the text that they would on plain bytes, and never change the text of a string that I already have.
5. Joining pieces that I already have, from left to right, never adds more bytes to the store than the result has.
6. Compacting the store changes no surviving string's text, and keeps only the bytes that the survivors use.
7. A strand or a dictionary's entry that the store doesn't hold is never read as other text. Each call gives the right answer or panics. Handing one to a compaction always panics, and so does entering or looking up a stale entry's text. A store never holds what its own compaction left out. Nor does it hold what belongs to another store, within README.md's limit on telling stores apart.
8. A sort of any size never panics for a strand that isn't held, unless another in the list starts with the same four bytes.
9. A dictionary has one entry for each distinct text in it, however that text was made, and entering it again adds nothing to the store. A number never comes to stand for another text, whatever I enter, remove, take back or compact.
10. After taking back from a number, a dictionary has exactly those of its entries that were below that number, each with the same number and text.
11. No run of bytes that texts share may make the bytes beside it count for nothing in their hashes.

## Other rules
- Long strands with equal text may change places in `sort`.
- Changing the case of a long strand adds nothing to the store if no letter changes. Nor does joining it to an empty one.
- A join that's too long fails with `TooLong` even if a strand isn't held, since the sizes settle that.
- Looking up bytes that are too long for a strand gives none.
- Listing a dictionary in byte order needs an entry's text just when `sort_by` on its strands would.
