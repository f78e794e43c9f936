// A dictionary that numbers each distinct text.

part of twowords

// A column's texts tend to follow each other in memory, so this many bytes ahead are asked for.
const column_lookahead = 2048

// The hash is kept so that an entry can be removed without its text, which may be gone.
type Entry { strand: Strand, hash: u32 }

// Gives each distinct text a number, counting from 0. Its long texts are in a store, so always use
// it with the same one.
pub type Dictionary {
  // A list by number would keep growing as entries come and go.
  entries: Map<Int, Entry>,

  // The position of each entry in that map, by the hash of its text.
  index: Index,
  next_number: Int,
}

pub fn Dictionary.new() -> Dictionary {
  Dictionary { entries: Map(), index: Index.new(), next_number: 0 }
}

// The number of entries.
pub fn Dictionary.size(self) -> Size { @entries.size }

// Returns the strand for a number, or none if no entry has that number.
pub fn Dictionary.get(self, number: Int) -> Strand? { @entries.get(number)?.strand }

// Returns the number of a text, or none if it isn't in the dictionary.
pub inline fn Dictionary.look_up(self, store: Store, bytes: [u8]) -> Int? {
  if bytes.size <= max_inline_size { return @find_short(strand.pack(bytes)) }
  @find_long(store, bytes, hashes.of_long(bytes))
}

// The same as `look_up`, for the text of a strand.
pub inline fn Dictionary.look_up_strand(self, store: Store, s: Strand) -> Int? {
  if s.is_inline() { @find_short(s) } else { @look_up(store, store.stored(s)) }
}

// Returns the number of a text, which gets the next one if it's new. Only new long text is stored.
pub inline fn Dictionary.enter(edit self, edit store: Store, bytes: [u8]) -> Int fails TooLong {
  if bytes.size <= max_inline_size { return @enter_short(strand.pack(bytes)) }
  hash = hashes.of_long(bytes)
  @find_long(store, bytes, hash) else @insert(Entry { strand: store.add(bytes), hash })
}

// The same as `enter`, for the text of a strand. A new entry shares that text, so nothing is
// stored.
pub inline fn Dictionary.enter_strand(edit self, store: Store, s: Strand) -> Int {
  if s.is_inline() { return @enter_short(s) }
  text = store.stored(s)
  hash = hashes.of_long(text)
  @find_long(store, text, hash) else @insert(Entry { strand: s, hash })
}

// Removes the entry with this number, and returns whether there was one. Its number isn't used
// again, and its text stays in the store until a compaction.
pub fn Dictionary.remove(edit self, number: Int) -> ignorable Bool {
  position = @entries.position(number) else return false
  last = @entries.size - 1
  @index.remove(Slot { hash: @entries.value_at(position).hash, position: u32(position) })

  // The map moves its last entry into the gap.
  if position != last {
    hash = @entries.value_at(last).hash
    @index.remove(Slot { hash, position: u32(last) })
    @index.add(Slot { hash, position: u32(position) })
  }

  @entries.swap_remove(number)
  true
}

// Returns the entries' numbers, from lowest to highest.
pub fn Dictionary.numbers(self) -> List<Int> {
  var numbers = @entries.keys()
  numbers.sort()
  numbers
}

// Returns the entries' numbers, in the byte order of their texts.
pub fn Dictionary.numbers_by_text(self, store: Store) -> List<Int> {
  var numbered = @entries.map((number, entry) => (number, entry.strand))
  store.sort_by(edit numbered, pair => pair.1)
  numbered.map(pair => pair.0)
}

// Has all of a dictionary's entries survive the compaction. It panics if one is already stale.
pub fn Keeper.keep_dictionary(edit self, edit dictionary: Dictionary) {
  for position in 0..dictionary.entries.size {
    @keep(edit dictionary.entries.value_at(position).strand)
  }
}

inline fn Dictionary.enter_short(edit self, s: Strand) -> Int {
  @find_short(s) else @insert(Entry { strand: s, hash: hashes.of_short(s) })
}

inline fn Dictionary.find_short(self, s: Strand) -> Int? {
  found = try @index.find(hashes.of_short(s), position => @entries.value_at(position).strand == s)
  @entries.key_at(found)
}

// An entry with this size and hash has to be read, so it panics if the store doesn't hold one.
inline fn Dictionary.find_long(self, store: Store, text: [u8], hash: u32) -> Int? {
  proved require text.size > max_inline_size

  text.prefetch(column_lookahead)
  found = try @index.find(hash, position => {
    other = @entries.value_at(position).strand
    other.size() == text.size and lanes.are_equal(store.stored(other), text)
  })

  @entries.key_at(found)
}

// Adds an entry for a text that has none, and returns its number.
fn Dictionary.insert(edit self, entry: Entry) -> Int {
  number = @next_number
  @next_number += 1
  @entries[number] = entry
  @index.add(Slot { hash: entry.hash, position: u32(@entries.size - 1) })
  number
}
