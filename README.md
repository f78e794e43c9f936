# twowords
Strings in two words, as a Stet package. A `Strand` is a sixteen-byte value that holds up to twelve bytes itself. A longer one holds its size, its first four bytes and an offset into a shared `Store`. Short strings need no allocation, and most comparisons are a few integer operations.

Add it with `stet add PATH_TO_THIS_FOLDER text/twowords`, and then:

```stet
import text/twowords { Store }

fn main() {
  var store = Store.new()
  fig = store.trim(store.add("  Fig "))  // Inline: the store is still empty.
  jam = store.join(fig, store.add(" and walnut jam"))  // 18 bytes, so it goes in the store.

  var labels = [store.upper_ascii(jam), store.slice(jam, 8, 14), fig]
  store.sort(edit labels)
  store.compact(edit labels)  // Keeps only these. `jam` is now stale.

  // Prints "FIG AND WALNUT JAM", "Fig" and "walnut".
  for label in labels { Console.print(store.bytes(label).utf8_lossy()) }
}
```
demo/main.stet is a longer example.

| Call | What it does |
|-|-|
| `store.add(bytes)` | Makes a strand from text or any bytes. |
| `Strand.short(bytes)`, `Strand.empty()` | Make one with no store. `short` gives none for more than twelve bytes. |
| `s.size()`, `s.is_empty()`, `s.is_inline()` | Need no store. |
| `store.bytes(s)`, `store.text(s)` | Copy the text out. `text` gives none if it isn't UTF-8. |
| `store.with_bytes(s, bytes => …)` | Lends the text, without allocating. |
| `store.equals(a, b)`, `less`, `compare` | Compare in byte order. Strands have no `==` or `<`, since long ones need the store. |
| `store.sort(edit strands)` | Sorts in byte order, in place. |
| `store.sort_by(edit records, r => r.name)` | Sorts records by a strand. Those that tie stay in their order. |
| `store.slice(s, from, to)` | Takes constant time. A long result shares its text with `s`. |
| `store.trim(s)`, `trim_start`, `trim_end` | Slice off spaces, tabs, line feeds, form feeds and carriage returns. |
| `store.join(a, b)` | Joins two strands. If `b` comes right after `a` in the store, nothing is copied. If `a` is the last thing there, only `b` is. |
| `store.lower_ascii(s)`, `upper_ascii` | Change the case of A to Z, and leave all other bytes. |
| `store.compact(edit strands)` | Drops the text that these strands don't use, and updates them in place. |
| `store.compact_with(walk)` | The same, for strands that are spread through your data. |
| `store.size()`, `store.holds(s)` | Say how many bytes are stored, and whether `s` can be read with this store. |

Sizes and positions count bytes. One strand holds up to 4 GiB less a byte, and past that `add` and `join` fail with `TooLong`. A slice that's out of range panics.

## Compacting
The store only grows until you compact it. Hand over every long strand that you still want, since any other becomes stale, even a copy of one that you kept. A call that needs a stale strand's text panics, and never reads other text in its place. Inline strands are never stale. If your strands aren't in one list, walk over them. The closure is called twice, and has to keep the same strands each time:

```stet
store.compact_with((edit keeper) => {
  for edit person in people {
    keeper.keep(edit person.name)
    keeper.keep(edit person.city)
  }
})
```

## More than one store
Use a long strand only with the store that made it. If `store.holds(s)` is false, every call that needs the text of `s` panics:
- Reading, slicing, trimming and changing case always need it.
- `join` needs it on either side, even if nothing would be copied. But a join with an empty strand just returns the other.
- Comparing and sorting need it if another strand starts with the same four bytes. `equals` doesn't if the sizes differ, or if one strand is a copy of the other. `sort_by` treats copies of one strand as a tie, but `less`, `compare` and `sort` panic for them. So use the store's sorts, since `sort_with` may give `less` one item twice.
- Both compactions need it, for each strand or dictionary entry that you hand them. A walk may still reach one twice.

There's a limit on telling stores apart. Where another store, or a saved copy, has text with the same first four bytes at the same place, `holds` can't tell. If that store has enough bytes from there on, `holds` says true, and calls read those bytes. A compaction can't tell either. It keeps those bytes and updates the strand or entry to point at them, with no panic. After that, even the store that made it may panic or read other text. Paths and URLs tend to start alike, so don't count on a panic to catch a mix-up.

Putting back a saved store meets that limit, since new text goes where the undone text was. So if you undo that way, drop the strands that you've made since, and use `take_back` on the dictionary entries that you've made since. Otherwise an old number can read a new text. A long strand or entry that a compaction has kept since you saved counts as made since.

## Dictionaries
A `Dictionary` gives each distinct text a number, counting from 0, so that you store it once and count in a plain list. Its long texts are in one of your stores, which other dictionaries and strands may share.

```stet
var store = Store.new(), paths = Dictionary.new(), visits = List<Int>()
for line in log.lines() {
  number = paths.enter(edit store, line)
  if number == visits.size { visits.push(0) }
  visits[number] += 1
}
```

| Call | What it does |
|-|-|
| `d.enter(edit store, bytes)` | Gives the text's number, which is the next one if it's new. Only new long text is stored. It fails with `TooLong` as `add` does. |
| `d.enter_strand(store, s)` | The same for a strand. It stores nothing. |
| `d.look_up(store, bytes)`, `d.look_up_strand(store, s)` | Give the text's number, or none. |
| `d.get(number)` | Gives the entry's strand, or none. |
| `d.remove(number)` | Removes an entry, and says whether there was one. Its number is never given out again. |
| `d.take_back(from)` | Removes every entry whose number is `from` or higher, and says how many went. Any integer is allowed, and zero or less empties the dictionary. |
| `d.size()` | Counts the entries. |
| `d.numbers()`, `d.numbers_by_text(store)` | List the numbers from lowest to highest, or in the byte order of their texts. |
| `keeper.keep_dictionary(edit d)` | Keeps all the entries, in the walk of `compact_with`. |

To undo a bad batch, take back from the number that its first new text got. Above, that's `visits.size` just before the batch. Earlier entries stay, even if the batch had their texts too, and the next compaction drops the text that only the batch was using. Numbers that were taken back aren't given out again, so leave `visits` at its length. What the batch added to your counts is for you to undo.

If you leave a dictionary out of a compaction, its long entries go stale, and `get` gives stale strands for them. Short texts, `size`, `numbers`, `remove` and `take_back` still work. Entering or looking up a stale entry's text panics, and so does keeping the dictionary later. Any other long text gets the right answer or a panic. To recover, remove each entry whose strand the store doesn't hold.

Entering or looking up a strand that the store doesn't hold panics. With the wrong store, a dictionary gives the right answer or panics, apart from the limit under "More than one store".

## Speed
bench/catalogue.stet cleans, sorts, searches and compacts four columns of a million labels. These are its milliseconds for each column, as the median of five runs on four cores of a 2 GHz Xeon. To run it yourself: `stet build bench/catalogue.stet -o tmp/catalogue && tmp/catalogue`.

| Column | add, trim, lower | slice, join | sort | drop repeats | 250,000 searches | compact | read as text |
|-|-|-|-|-|-|-|-|
| Names of 3 to 12 letters | 12 | 18 | 11 | 4 | 100 | 1 | 10 |
| Twelve-byte codes with one prefix | 11 | 15 | 11 | 4 | 99 | 1 | 10 |
| 300 tags, some with spaces around them | 19 | 13 | 8 | 3 | 16 | 0 | 0 |
| Names, with one in five a long title or path | 21 | 23 | 18 | 5 | 134 | 11 | 31 |

test/million.stet times each call beside a `List<u8>` for each label. There a million short labels sort 11 or 12 times as fast as plain lists, and paths with one prefix 1.7 times.

- **Cores.** `sort` and `compact` use all the cores for a list of tens of thousands of strands or more. On one core, the sorts above take a little over twice as long. The runtime for threads adds about 1 MB to a program.
- **`less` is tuned for searching a large list.** It branches on strands that start alike, so that the processor can load the next step early. In a list that fits in the cache, that makes a search about 1.5 times slower than it could be. It also makes `sort_with` two or three times slower, so sort records with `store.sort_by`. That's still slow if they're long and share a prefix.
- **Repeats of a very long string.** `less`, `compare` and the sorts read equal strands to their end. Only `sort_by` skips copies of one strand, and `sort` takes about 14 seconds for 100,000 copies of a 1 MB string.
- **Building up a string.** A loop of `s = store.join(s, store.add(piece))` stores each piece once, except that a long piece is stored twice if `s` has only 1 to 12 bytes so far. But a join copies all of `s` if anything other than its piece has been stored after `s`, and then 4,000 lines can take hundreds of megabytes. That happens if you trim or change the case of long pieces as you go, build two strings by turns, or add at the front. In those cases make all the pieces first, and then join them from left to right, one string at a time. Those joins never add more bytes to the store than the result has.
- **Memory.** `sort` needs about an eighth of the list's size, and 32 bytes for each long strand in a large run with one prefix. `compact` needs 16 bytes for each long strand, and `compact_with` a quarter of the store's size. Both also make a copy of the text that survives.

### Counting with a dictionary
bench/counting.stet counts a million labels with a dictionary and a list, and with a `Map<List<u8>, Int>`. These are its median milliseconds, on one core of a shared machine. When that was busy, they took up to 70% more.

| Column | Dictionary, from strands | Map, copying each strand out | Map, borrowing each strand | Dictionary, from bytes | Map, borrowing the bytes |
|-|-|-|-|-|-|
| 5,000 paths, in turn | 18 | 45 | 17 | 15 | 16 |
| 5,000 paths, at random | 21 | 55 | 20 | 19 | 19 |
| 300 short tags | 6 | 13 | 10 | 9 | 9 |
| 5,000 short tags | 8 | 19 | 15 | 12 | 15 |
| A million distinct paths | 180 | 220 | 154 | 211 | 150 |

So for a column that repeats, a dictionary is about twice as quick as copying each label out as a key. A map that borrows the bytes, and only copies new keys, is about as quick on paths. It's quicker if nothing repeats.

- **Growth.** On average, entering, looking up and removing take no more steps as a dictionary grows or as entries come and go. That includes texts which start and end alike, since every byte is hashed, and no run of bytes can wipe out those beside it. test/numbering.stet tries each with a million.
- **Taking back** takes at most a step for each number that the batch was given, even if you've removed its entry since. Earlier entries cost nothing, and nor do numbers that were already taken back. Taking back a million entries, one call for each, takes about 200 ms.
- **Texts that an attacker chose can slow it down.** The hash has no secret key, so anyone can make texts that collide, short or long, and then each call takes a step for each of them. Entering 20,000 such texts took 620 ms, where ordinary ones took 3. The answers are still right. If people you don't trust choose the texts, limit how many they can enter.
- **Memory.** A million entries take about 65 MB, apart from the store. That depends on the most entries at one time, and not on how many numbers have been given out. Like a Map, a dictionary has room for 2^32 - 1 at once.

## What's proved, and what's only tested
Unless it says otherwise, each rule is about strands that the store holds, which `store.holds(s)` tells you. Any strand that you make from those, or by adding text, is proved to be held until a compaction leaves it out. The claims are at the top of each function in twowords.stet and dictionary.stet. proved.stet has those about several calls, and proofs/ has the lemmas.

Proved:
- **Text.** `bytes`, `with_bytes` and `text` give back what was added. Slicing, trimming, joining and changing case give what they would on plain bytes, and change no other strand's text. A long strand's prefix is always its first four bytes.
- **Order.** `equals`, `less` and `compare` agree with byte order, zero bytes included, for strands of any size.
- **Sorting.** `sort` gives the same strands in byte order, for a list of any size and on any number of cores. `sort_by` gives the same records in their keys' order. That's proved for a sample type of record, since the prover needs a type, and the code is the same for all.
- **Short strings.** Any result of twelve bytes or fewer is inline, and the same short text is always the same two words. Reading, comparing, sorting, slicing, trimming or changing the case of inline strands never reads or writes the store's bytes. Nor does adding or joining twelve bytes or fewer. Your own closures aren't counted.
- **`compact`** changes no survivor's text, and each byte that it keeps is part of a survivor.
- **`compact_with`** gives each strand that's kept its old text, and never grows the store. That's proved of each call of `keep`, and of a whole walk over a list. It's up to your walk to reach every strand both times.
- **Stale strands.** Both compactions make every other long strand stale, for good. `holds` is false for a stale strand.
- **Strands that aren't held.** Reading, slicing, trimming or changing the case of one never gives a result, and nor does joining it to a strand that isn't empty. `equals`, `less` and `compare` answer only when they don't need its text, and the sorts never read other text in its place. `compact` never returns if it's handed such a strand, and nor does a walk over a list or a dictionary that has one. In any walk, `keep` only returns for a strand that the store held before the compaction or, in the second walk, holds after it.
- **Sorting records without their text.** `sort_by` only reads the store for a long strand that starts like a different strand in the list. If the list has none, it never panics, at any size and with any store. Again that's proved for a sample type of record.
- **Building up a string.** If `s` is long and is the last thing in the store, `store.join(s, store.add(piece))` stores only the piece, and its result is then the last thing. Joining any list of pieces from left to right, with nothing else stored meanwhile, adds no more bytes to the store than the result has.
- **Failures.** `add` and `join` fail exactly when the result would be too long, and then leave the store as it was.
- **No panics** in adding, reading, comparing, slicing within range, trimming, joining or changing case.

Proved of a dictionary, as long as the store doesn't mistake other text for an entry's. Its own store never does, unless you put back a saved copy of it, or also use the dictionary with another store:
- **One entry for each text.** Entering a text that's there, as bytes or as any strand, gives its number and changes neither the dictionary nor the store. A new text gets the next number, leaves the other entries alone, and grows the store only if it's long bytes, by their size. `enter` fails exactly when `add` would, and then changes nothing.
- **Numbers.** A number never comes to stand for another text, and a removed one never comes back. Removing changes no other entry.
- **Taking back** leaves exactly the entries that were below the number, each with the same number and text, and says how many went. That holds for any integer, and for stale entries. The texts that went are no longer found, and their numbers never come back.
- **Looking up** gives the text's number, or none just if it isn't there. Looking up bytes never panics if they're short, or if the store holds every entry.
- **Refusals.** Entering or looking up never gives an answer for a strand that the store doesn't hold, or for the text of an entry that it doesn't hold.
- **Short texts.** Entering or looking up twelve bytes or fewer never reads or writes the store's bytes.
- **Hashing.** Each step that mixes two 64-bit words gives a different result if just one of them changes, whatever the other is. How the steps are put together, and cut down to 32 bits, is only tested.
- **Lists.** Both have each number once. `numbers` is in order, and so is `numbers_by_text` if the store holds every entry.
- **Compacting its own store.** After a walk that keeps just the dictionary, it has the same numbers and texts, and the store holds them all. If it's left out, its long entries are stale.

Only tested, against plain lists of bytes:
- That the sorts and compactions finish without a panic, apart from that case of `sort_by`. Their proofs are about calls that return.
- That records which tie in `sort_by` stay in their order.
- That `compact_with` keeps nothing but the survivors' text.
- That a sort panics exactly when a strand that isn't held starts like another, apart from its copies in `sort_by`, and otherwise puts it in byte order.
- That `with_bytes` panics before it calls your closure.
- That entering, looking up a strand, removing, taking back, listing and keeping a dictionary finish without a panic, and that its hashes spread texts evenly.
- That taking back is quick, and that the next compaction drops the batch's text.
- Walks that keep a dictionary beside others or beside strands, and listing stale entries in byte order.

Checked at run time:
- Slice ranges, that the store holds a strand whose text is needed, and that a second walk keeps no text that the first let go.
- That the radix sort needs at most 128 levels, and that a store's addresses fit in 63 bits.
- The 71 guards that `stet add` reports, on indexes and sums. Most are in the sorts and compactions. That count includes those in trimming, which are proved never to fail.

test/costs.stet checks that calls which only need the ends of a huge string don't read the rest. slow/largest.stet tries a string of the largest size.
