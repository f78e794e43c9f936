# twowords
This Stet package is for programs that hold, sort and count a great many short strings, such as names, codes and tags. A `Strand` is a sixteen-byte value that holds up to twelve bytes *inline*, with no allocation. A *long* strand holds its size and its first four bytes, and keeps its text in a shared `Store`. Most comparisons are then a few integer operations.

Plain lists of bytes serve as well if you have few strings or mostly long ones, and they have no store to look after. For counting, a `Map` is about as quick as this package's dictionary, and is quicker if nothing repeats. The dictionary wins when texts repeat and are short, or when you'd have to copy each one to make a key.

## Cleaning and sorting labels
Add the package with `stet add PATH_TO_THIS_FOLDER text/twowords`. This program prints "FIG AND WALNUT JAM", "Fig" and "walnut", and demo/main.stet is a longer one.

```stet
import text/twowords { Store }

fn main() {
  var store = Store.new()
  fig = store.trim(store.add("  Fig "))  // This is inline, so the store is still empty.
  jam = store.join(fig, store.add(" and walnut jam"))  // This is long.

  var labels = [store.upper_ascii(jam), store.slice(jam, 8, 14), fig]
  store.sort(edit labels)
  store.compact(edit labels)  // This drops all other text, so `jam` can't be read any more.
  for label in labels { Console.print(store.bytes(label).utf8_lossy()) }
}
```

| Call | What it does |
|-|-|
| `store.add(bytes)` | Makes a strand from text or any bytes. `Strand.empty()` and `Strand.short(bytes)` need no store, but `short` gives none for more than twelve bytes. |
| `s.size()`, `s.is_empty()`, `s.is_inline()` | Describe a strand, with no store. |
| `store.bytes(s)`, `text`, `with_bytes` | Copy the text out, or lend it to a closure. `text` gives none if it isn't UTF-8. |
| `store.equals(a, b)`, `less`, `compare` | Compare in byte order. Strands have no `==` or `<`. |
| `store.sort(edit strands)`, `sort_by(edit records, r => r.name)` | Sort in byte order. Records that tie stay in their order. |
| `store.slice(s, from, to)`, `join(a, b)` | Cut and join. A slice shares its text, and panics if it's out of range. |
| `store.trim(s)`, `trim_start`, `trim_end` | Slice off spaces, tabs, line feeds, form feeds and carriage returns. |
| `store.lower_ascii(s)`, `upper_ascii` | Change the case of A to Z, and leave all other bytes. |
| `store.size()` | Says how many bytes are stored. |

Sizes and positions count bytes, so a slice can cut a UTF-8 character in two. A strand holds up to 4 GiB less a byte, and past that a call fails with `TooLong`.

The store only grows until you compact it. Hand `compact` every long strand that you still want, and it updates them in place. If they aren't in one list, walk over them with `compact_with`. It calls your closure twice, and that has to keep the same strands each time. A walk may reach a strand more than once. This one keeps the names in a list of `people`, and a dictionary called `paths`:

```stet
store.compact_with((edit keeper) => {
  for edit person in people { keeper.keep(edit person.name) }
  keeper.keep_dictionary(edit paths)
})
```

## Counting with a dictionary
A `Dictionary` gives each distinct text a number, counting from 0, so that you store it once and count in a plain list. It keeps its long texts in one of your stores. This program prints "/about: 1" and "/shop/items/1.html: 2".

```stet
import text/twowords { Dictionary, Store }

fn main() {
  var store = Store.new(), paths = Dictionary.new(), visits = List<Int>()
  for line in "/shop/items/1.html\n/about\n/shop/items/1.html".lines() {
    number = paths.enter(edit store, line)
    if number == visits.size { visits.push(0) }
    visits[number] += 1
  }

  for number in paths.numbers_by_text(store) {
    path = paths.get(number) else panic("a listed number has an entry")
    Console.print("{store.bytes(path).utf8_lossy()}: {visits[number]}")
  }
}
```

| Call | What it does |
|-|-|
| `d.enter(edit store, bytes)`, `enter_strand(store, s)` | Give the text's number, which is the next one if it's new. |
| `d.look_up(store, bytes)`, `look_up_strand` | Give the text's number, or none. |
| `d.get(number)`, `d.size()` | Give an entry's strand or none, and count the entries. |
| `d.numbers()`, `numbers_by_text(store)` | List the numbers from lowest to highest, or in the byte order of their texts. |
| `d.remove(number)` | Removes an entry, and says whether there was one. |
| `d.take_back(from)` | Removes every entry whose number is `from` or higher, and says how many went. Any integer is allowed. |

To undo a bad batch, take back from the number that its first new text got, which above is `visits.size` just before the batch. The next compaction drops the text that only the batch used. No number is ever given out again, so leave `visits` at its length, and undo the batch's counts yourself.

## Strands that a store doesn't hold
A long strand only works with the store that made it. It also goes *stale* if you leave it out of a compaction, even if you kept a copy of it. In both cases `store.holds(s)` is false, and any call that needs its text panics. Inline strands work with every store.

- Reading, slicing, trimming, changing case, compacting, entering and looking up always need the text. So does joining, unless the other strand is empty.
- Comparing and sorting need it only if another strand starts with the same four bytes. Even then, `equals` doesn't if the sizes differ, and neither `equals` nor `sort_by` does for copies of one strand. Use the store's own sorts, since `sort_with` may ask `less` to compare a strand with itself.
- A dictionary's long entries follow the same rules. If the store doesn't hold one, entering or looking up its text panics, and any other long text gets the right answer or a panic. Short texts, `size`, `numbers`, `remove` and `take_back` still work, so you can recover by removing each entry that the store doesn't hold.

**There's a limit on telling stores apart.** If another store has enough text at the same place, with the same first four bytes, `holds` says true and calls read that text. A compaction then points the strand or entry at it, and after that even its own store may panic or read other text. Paths and URLs tend to start alike, so don't count on a panic to catch a mix-up.

Putting back a saved copy of a store meets that limit too, since new text goes where the undone text was. So drop the strands that you've made since you saved, and take back the entries. Any long ones that a compaction has kept since then count as new.

## Speed and memory
These are milliseconds for a million labels, as the median of five runs on a shared 2.1 GHz Xeon with four cores. The sorts are from test/million.stet, and the counts from bench/counting.stet. bench/catalogue.stet times the other calls. To run one, use `stet build bench/counting.stet -o tmp/counting && tmp/counting`.

| Sorting | `sort` | `sort_by` | Plain lists |
|-|-|-|-|
| Words of 3 to 12 letters | 9 | 114 | 82 |
| The same, with one in ten long | 11 | 100 | 76 |
| Long paths with one prefix | 46 | 491 | 86 |

| Counting strands | Dictionary | Map that borrows each key | Map that copies each key |
|-|-|-|-|
| 300 short tags | 6 | 9 | 13 |
| 5,000 paths | 24 | 26 | 56 |
| A million distinct paths | 165 | 125 | 156 |

- **Large lists use all the cores** in `sort` and `compact`. The runtime for threads adds about 1 MB to a program.
- **Long strands that start alike are slow to compare,** above all in `sort_by`. Equal ones are read to their end, so many repeats of a huge string can take seconds to sort.
- **`less` is tuned for searching a large list.** It's slower than it could be in a small one, and it makes `sort_with` slower than `store.sort_by`.
- **Building up a string can take a lot of memory.** A loop of `s = store.join(s, store.add(piece))` stores each piece once, except for a long piece that follows a start of 1 to 12 bytes. But each join copies all of `s` if you store anything else meanwhile, as when you trim or change the case of long pieces, build two strings by turns, or add at the front. In those cases make all the pieces first, and then join them from left to right, one string at a time.
- **An attacker can slow a dictionary down.** Its calls usually take no more steps as it grows. But the hash has no secret key, so anyone can make texts that collide, and then each call takes a step for each of them. If people you don't trust choose the texts, limit how many they can enter.
- **Taking back** takes up to a step for each number that the batch was given, even if you've removed its entry since.
- **Sorting and compacting need extra memory.** `sort` needs about an eighth of the list's size, and 32 bytes for each long strand in a large run with one prefix. `compact` needs 16 bytes for each long strand, and `compact_with` a quarter of the store's size. Both also copy the text that survives.
- **A dictionary takes about 65 MB for a million entries,** apart from the store. That depends on the most that it has had at one time, which can be up to 2^32 - 1.

## What's proved
Each rule below is proved by the claims beside it. A call's claims are at its top, in twowords.stet, walk.stet or dictionary.stet. The names in italics are rules about several calls, in proved.stet. proofs/ has the terms and lemmas that they use.

A rule is about calls that return, and about strands and entries that the store holds, unless it says otherwise. The rules for `sort_by` are proved for sample types of record, and those for a dictionary suppose that no store has mistaken other text for an entry's.

| Rule | Claims |
|-|-|
| Reading gives back what was added. Slicing, trimming, joining and changing case give what they would on plain bytes, in a strand that the store holds. | Each of those calls |
| Only a compaction changes text that's already stored. | The type `Store`, and `keeps_text` below it |
| Comparing agrees with byte order, zero bytes included. Sorting gives the same items in that order. | `equals`, `less`, `compare`, `sort`, `sort_by`, *comparing_is_byte_order* |
| Text of twelve bytes or fewer is inline, and is always the same two words. | *short_text_has_one_form* |
| Reading, comparing, sorting, slicing, trimming or changing the case of inline strands never touches the store's bytes. Nor does adding, joining, entering or looking up twelve bytes or fewer. Your own closures aren't counted. | Each of those calls |
| A call fails just when its result would be too long, and then changes nothing. | `add`, `join`, `enter` |
| Adding, reading, comparing, slicing within range, trimming, joining and changing case never panic. | *comparing_is_byte_order*, *reading_never_panics*, *joining_never_panics*, *changing_case_never_panics* |
| Joining a new piece to the store's last string stores it once. Joining a list of pieces from left to right stores no more bytes than the result has. | *building_up_stores_each_piece_once*, *joining_pieces_stores_at_most_the_result* |
| `compact` changes no survivor's text, and keeps no other bytes. | `compact`, *compacting_is_safe* |
| `compact_with` never grows the store, and a strand that both walks reach keeps its text. That's proved of each call of `keep`, and of a whole walk over a list. | `compact_with`, `keep`, *a_walk_keeps_each_text* |
| A long strand or entry that's left out of a compaction is stale for good. | Both compactions, the type `Store`, `holds`, *a_dictionary_that_is_left_out_goes_stale* |
| A sort never reads other text in place of a strand that isn't held. Any other call that needs such a strand's text, or such an entry's, never returns. | Each call, *a_walk_keeps_each_text*, *a_stale_entry_is_never_missed*, *keeping_refuses_an_entry_that_is_not_held* |
| With any store, comparing never panics for strands that start differently, and nor does `sort_by` if no long strand starts like a different one. | *words_need_no_store*, *sorting_records_never_panics* |
| A dictionary has one entry for each text. A new text gets the next number, and only new long bytes are stored. | `enter`, `enter_strand`, *a_text_is_entered_once* |
| Looking up gives a text's number, or none just if it isn't there. For bytes, it never panics if they're short or the store holds every entry. | `look_up`, `look_up_strand`, *looking_up_never_panics* |
| A number never comes to stand for another text, and a removed one never comes back. | The type `Dictionary`, *a_number_keeps_its_text* |
| Removing and taking back drop exactly the entries that you name, even stale ones. | `remove`, `take_back`, *only_the_batch_is_forgotten* |
| A dictionary's lists have each number once, in the right order. | `numbers`, `numbers_by_text` |
| A walk that keeps just a dictionary leaves its numbers and texts as they were. | *a_kept_dictionary_keeps_its_entries* |
| A dictionary's own store never mistakes other text for an entry's, as text is added and entries come and go. | `enter`, `enter_strand`, *own_store_reads_a_dictionary*, *removing_keeps_a_dictionary_sound*, *taking_back_keeps_a_dictionary_sound* |
| Each step of the hash that mixes two words gives a different result if just one of them changes. | *each_word_counts_in_a_hash* |

## What's only tested
The tests compare the package with plain lists of bytes, and they alone cover these:
- Sorts, compactions and a dictionary's calls finish, and panic just where this page says that they do. The table above proves that for just a few of them.
- Records that tie in `sort_by` stay in their order.
- `with_bytes` panics before it calls your closure, if the strand isn't held.
- `compact_with` keeps nothing but the survivors' text, and works for a walk that mixes dictionaries and strands.
- Stale entries are listed in byte order, where their first four bytes settle it.
- The hash as a whole spreads texts evenly.
- A dictionary's calls stay quick with a million entries, and a call that needs only the ends of a huge string doesn't read the rest. The scripts in test/ check those, and slow/largest.stet tries a string of the largest size.

The package also checks as it runs that a second walk keeps no text that the first let go, that a store's addresses fit in 63 bits, and that the radix sort needs at most 128 levels. `stet add` reports 71 more guards on indexes and sums, most of them in the sorts and compactions.
