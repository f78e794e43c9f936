# Reviews

## 2027-01-07, of 497744f
I found one bug that gives wrong text, and one small one in the room that joining takes. I found none in taking back.

### What I tried
All of it ran in a separate program that added the package with `stet add`.
- The README's first example, and 23 shapes of text at 14 sizes from none to a million: binary counters, single bits, runs of one byte, long shared prefixes, dates, UTF-8 and many ties. Both sorts, both compactions and a dictionary agreed with plain lists and a map. No call took over 2 seconds.
- 400 random runs of 4,000 steps, which entered, removed, took back and compacted, beside a model. All agreed.
- Taking back 2,000 entries after none to 10 million others. Each took under 1 ms.
- A dictionary in a store of 4.8 GB, through taking back, sorting and both compactions.
- The wrong store, a saved store, texts that collide, and the other gaps that README.md and NOTES.md name.

### Bugs
**1. After the wrong store's compaction, a dictionary or a strand reads other text in its own store.**

```stet
var paths = Store.new(), names = Store.new(), d = Dictionary.new()
_ = d.enter(edit paths, "/shop/items/1.html")  // 0
_ = paths.add("/shop/items/2.html")
_ = names.add("Alexandra Hamilton")

// The mistake: `d` belongs to `paths`. `names.holds` is false for its entry.
names.compact_with((edit keeper) => keeper.keep_dictionary(edit d))
```

- **Right answer:** the compaction panics, or afterwards each use of entry 0 with `paths` gives "/shop/items/1.html" or panics. Rule 13 says that the wrong store gives the right answer or a panic, and rule 10 that a number never comes to stand for another text, whatever is compacted. The limit on telling stores apart doesn't excuse it, since nothing in `names` starts with "/sho". The owner lets such a compaction leave a strand not held, but said that it never makes one readable.
- **What it did:** nothing panics. With `paths`, the strand for 0 is held and reads "/shop/items/2.html". Looking up "/shop/items/1.html" gives none. Entering "/shop/items/2.html" gives 1, so 0 and 1 have the same text.
- **Without a dictionary:** `names.compact(edit list)`, for a list of that first strand, does the same. It can also revive a stale strand, against rule 6. Add both paths, and compact `paths` keeping only the second. Then hand the stale first one to the compaction of a store that has "Alexandra Hamilton" twice. `paths` now holds it, and reads "/shop/items/2.html".
- **The sizes needn't match.** I entered "/shop/items/N.html" for the squares N of 0 to 999, and kept them in the compaction of a store with "Customer number 0" to "Customer number 1999". It returned, and `paths` then held none of the 1,000. After the next 4,000 paths were entered, 28 of them read other text. Entry 338 read "/shop/items/3944196.htm".

**2. Building up a string stores a long piece twice if it follows a short start.** This is small: it's one piece for each string, until the next compaction.
- **Input:** in a new store, from an empty `s`, run `s = store.join(s, store.add(piece))` for "# ", 1,000 x's and 1,000 y's.
- **Right answer:** by the README as reviewed, the store has 2,002 bytes. It said that this loop "stores each piece once", unless something else is stored meanwhile.
- **What it did:** the text is right, and the store has 3,002 bytes. The next commit has the README say so, which may be all that the owner wants.

### For the owner to decide
These gaps are already named, but each could hurt a user.
- **Undoing with a saved store corrupts a dictionary silently.** Save an empty store, enter "/shop/items/1.html", put the store back, and enter "/shop/items/2.html". Both 0 and 1 then read the second path, and the first isn't found. That's the limit on telling stores apart, but a column of paths meets it easily, since they all start alike. Taking back the batch as well avoids it. The README only says to drop "strands".
- **Numbers that were taken back aren't given out again,** as NOTES.md asks about. A caller who undoes a file's counts by cutting the README's `visits` back to its old length gets an index panic on the next new text. The README warns of it.
- **Texts that an attacker chose can take a minute.** The bytes a0 76 1d 64 78 bd 64 2f, followed by any four, all collide. Entering 200,000 of those, which is 2.4 MB, took 55 seconds, and taking them back took 13. The README's figure is for 20,000, and the time grows with the square.
- **Taking back pays for entries that were already removed.** After 100 million had come and gone, taking back the one that was left above them took 420 ms.
