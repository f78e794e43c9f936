# Reviews

## 2027-01-07, of 497744f
I found one bug that gives wrong text, and one small one in the room that joining takes. I found none in taking back.

### What I tried
All of it ran in a separate program that added the package with `stet add`.
- The README's first example, and 23 shapes of text at 14 sizes from none to a million: binary counters, single bits, runs of one byte, long shared prefixes, dates, UTF-8 and many ties. Both sorts, both compactions and a dictionary agreed with plain lists and a map. No call took over 2 seconds.
- 400 random runs of 4,000 steps, which entered, removed, took back and compacted, beside a model. All agreed.
- Taking back 2,000 entries after none to 10 million others. Each took under 1 ms.
- A dictionary in a store of 4.8 GB, through taking back, sorting and both compactions.
- The wrong store, a saved store, texts that collide, and the other gaps that README.md and NOTES.md name.

### Bugs
**1. After the wrong store's compaction, a dictionary or a strand reads other text in its own store.**

```stet
var paths = Store.new(), names = Store.new(), d = Dictionary.new()
_ = d.enter(edit paths, "/shop/items/1.html")  // 0
_ = paths.add("/shop/items/2.html")
_ = names.add("Alexandra Hamilton")

// The mistake: `d` belongs to `paths`. `names.holds` is false for its entry.
names.compact_with((edit keeper) => keeper.keep_dictionary(edit d))
```

- **Right answer:** the compaction panics, or afterwards each use of entry 0 with `paths` gives "/shop/items/1.html" or panics. Rule 13 says that the wrong store gives the right answer or a panic, and rule 10 that a number never comes to stand for another text, whatever is compacted. The limit on telling stores apart doesn't excuse it, since nothing in `names` starts with "/sho". The owner lets such a compaction leave a strand not held, but said that it never makes one readable.
- **What it did:** nothing panics. With `paths`, the strand for 0 is held and reads "/shop/items/2.html". Looking up "/shop/items/1.html" gives none. Entering "/shop/items/2.html" gives 1, so 0 and 1 have the same text.
- **Without a dictionary:** `names.compact(edit list)`, for a list of that first strand, does the same. It can also revive a stale strand, against rule 6. Add both paths, and compact `paths` keeping only the second. Then hand the stale first one to the compaction of a store that has "Alexandra Hamilton" twice. `paths` now holds it, and reads "/shop/items/2.html".
- **The sizes needn't match.** I entered "/shop/items/N.html" for the squares N of 0 to 999, and kept them in the compaction of a store with "Customer number 0" to "Customer number 1999". It returned, and `paths` then held none of the 1,000. After the next 4,000 paths were entered, 28 of them read other text. Entry 338 read "/shop/items/3944196.htm".

**2. Building up a string stores a long piece twice if it follows a short start.** This is small: it's one piece for each string, until the next compaction.
- **Input:** in a new store, from an empty `s`, run `s = store.join(s, store.add(piece))` for "# ", 1,000 x's and 1,000 y's.
- **Right answer:** by the README as reviewed, the store has 2,002 bytes. It said that this loop "stores each piece once", unless something else is stored meanwhile.
- **What it did:** the text is right, and the store has 3,002 bytes. The next commit has the README say so, which may be all that the owner wants.

### For the owner to decide
These gaps are already named, but each could hurt a user.
- **Undoing with a saved store corrupts a dictionary silently.** Save an empty store, enter "/shop/items/1.html", put the store back, and enter "/shop/items/2.html". Both 0 and 1 then read the second path, and the first isn't found. That's the limit on telling stores apart, but a column of paths meets it easily, since they all start alike. Taking back the batch as well avoids it. The README only says to drop "strands".
- **Numbers that were taken back aren't given out again,** as NOTES.md asks about. A caller who undoes a file's counts by cutting the README's `visits` back to its old length gets an index panic on the next new text. The README warns of it.
- **Texts that an attacker chose can take a minute.** The bytes a0 76 1d 64 78 bd 64 2f, followed by any four, all collide. Entering 200,000 of those, which is 2.4 MB, took 55 seconds, and taking them back took 13. The README's figure is for 20,000, and the time grows with the square.
- **Taking back pays for entries that were already removed.** After 100 million had come and gone, taking back the one that was left above them took 420 ms.

## 2027-01-07, of 826043d
This second review looked where the first didn't. I found one more bug, a panic, and no wrong text. The code hasn't changed since the first review, so what that found still stands.

### What I tried
All of it ran in a separate program that added the package with `stet add`.
- Both sorts and `numbers_by_text` on up to a million stale strands, no two of which start alike. That found the bug. `sort` and `numbers_by_text` never panicked.
- Ties in `sort_by`, for 6 shapes of key in 4 orders, from 20 records to a million. All stayed in their order.
- Sorting and compacting every suffix of a text of up to 320 KB, some with the same content twice or many times. The orders agreed with plain bytes, and the compactions kept one copy.
- 5,000 random runs of 3,000 steps, which added, joined, sliced, trimmed, changed case, sorted and compacted, beside plain lists. The texts had zero bytes, odd whitespace and broken UTF-8. All agreed.
- Large sorts and compactions inside a parallel loop, and again after one had panicked in another task.
- Addresses past 4 GiB, after 200 compactions. Entering, taking back and removing by turns, at sizes around each power of two up to a million.
- Walks that keep a dictionary twice, or keep different strands the second time. The first works, and the second panics.
- Comparing strands by `==`, in a set or inside a record, reading the store in a walk, and editing it in `with_bytes`. The compiler refuses them all.
- A store and a dictionary in a `const`, a `--dev` build, and a caller's own `stet prove` and `stet test`, with 100,000 records.

### Bugs
**1. `sort_by` panics on strands that aren't held, even though none starts like another.** It only happens in lists of some hundreds or more, so a caller's small tests pass.

```stet
var store = Store.new(), labels = List<Strand>()
for i in 0..300 {
  labels.push(store.add("{1000 + i * 7919 % 9000} Long Street"))  // No two start alike.
  labels.push(store.add("n/a"))
}

store.compact_with((edit _keeper) => {})  // The 300 addresses are now stale.
store.sort_by(edit labels, s => s)
```

- **Right answer:** the 600 labels in byte order, with the addresses first. The README says that sorting needs the text of such a strand "if another strand starts with the same four bytes", and that "a sort panics exactly when a strand that isn't held starts like another". Each address starts with its own four digits, and "n/a" is inline. `store.sort` returns on the same list.
- **What it did:** it panics with "this strand was left out of a compaction, or is from another store". It returns for `0..256`, and panics for each larger count that I tried, up to 9,000. It also panics if the addresses are from another store.
- **With no ties at all:** make records of `data Person { name: Strand, note: Text }`, whose names are `"{(i * 7919 % 1000003).to_radix(36, 4)} is a long label"` for `i` in `0..n`. Leave them out of a compaction, and sort them by `name`. That returns for an `n` of 32,768, and panics for 32,769, 100,000 and a million.

### For the owner to decide
- **`sort_by` is slow on slices of a text that repeats.** The README names the gap, as long keys that share a prefix, but a small input can meet it. For every suffix of a 320 KB text made of one 3,200-byte piece, `sort_by` took 17 seconds and `sort` took 2.4. With a ten-byte piece they took 39 and 2.5. Sorting plain slices took as long as `sort_by`.
