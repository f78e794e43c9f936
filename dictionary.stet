// A dictionary that numbers each distinct text. proofs/dictionary.stet defines the claims' terms.

part of twowords

// A column's texts tend to follow each other in memory, so this many bytes ahead are asked for.
const column_lookahead = 2048

// The hash is kept so that an entry can be removed without its text, which may be gone. For the
// claims, it also has the text that was entered.
type Entry { strand: Strand, hash: u32, text: ProofOnly<List<u8>> }

// Gives each distinct text a number, counting from 0. Its long texts are in a store, so always use
// it with the same one.
pub type Dictionary {
  // A list by number would keep growing as entries come and go.
  entries: Map<Int, Entry>,

  // The position of each entry in that map, by the hash of its text.
  index: Index,

  // The numbers that `take_back` has to try.
  spans: Spans,
  next_number: Int,
}
  claim @next_number >= 0
  claim every number, entry in @entries { 0 <= number < @next_number and entry.is_right() }
  claim is_index_of(@index, @entries)
  claim @spans.are_below(@next_number) and every number, _ in @entries { @spans.covers(number) }
  // A number never comes to stand for another text.
  claim every pub method { @follows(old self) }

pub fn Dictionary.new() -> Dictionary {
  claim result.size() == 0 and result.next_number == 0

  Dictionary { entries: Map(), index: Index.new(), spans: Spans.new(), next_number: 0 }
}

// The number of entries.
pub fn Dictionary.size(self) -> Size { @entries.size }

// Returns the strand for a number, or none if no entry has that number.
pub fn Dictionary.get(self, number: Int) -> Strand? { @entries.get(number)?.strand }

// Returns the number of a text, or none if it isn't in the dictionary.
pub inline fn Dictionary.look_up(self, store: Store, bytes: [u8]) -> Int? {
  claim if bytes.size <= 12 { is_untouched() }
  claim store.misreads(self) or @is_answer(store, bytes, result)

  if bytes.size <= max_inline_size { return @find_short(strand.pack(bytes)) }
  @find_long(store, bytes, hashes.of_long(bytes))
}

// The same as `look_up`, for the text of a strand.
pub inline fn Dictionary.look_up_strand(self, store: Store, s: Strand) -> Int? {
  claim if s.is_inline() { is_untouched() }
  claim store.holds(s)
  claim store.misreads(self) or @is_answer(store, store.text_of(s), result)

  if s.is_inline() { @find_short(s) } else { @look_up(store, store.stored(s)) }
}

// Returns the number of a text, which gets the next one if it's new. Only new long text is stored.
pub inline fn Dictionary.enter(edit self, edit store: Store, bytes: [u8]) -> Int fails TooLong {
  claim if bytes.size <= 12 { is_untouched() }
  claim fails == (bytes.size > max_size)
  claim if fails { identical(self, old self) and identical(store, old store) }
  claim store.extends(old store)
  claim if (old self).belongs_to(old store) { @belongs_to(store) }
  claim if succeeds and not (old store).misreads(old self) {
    @has_entered(old self, store, bytes, result)
  }

  claim if succeeds and not (old store).misreads(old self) {
    if bytes.size <= 12 or (old self).has_text(bytes) {
      identical(store, old store)
    } else {
      store.size() == (old store).size() + bytes.size
    }
  }

  if bytes.size <= max_inline_size { return @enter_short(strand.pack(bytes)) }
  hash = hashes.of_long(bytes)
  @find_long(store, bytes, hash)
    else @insert(Entry { strand: store.add(bytes), hash, text: proof_only(bytes) })
}

// The same as `enter`, for the text of a strand. A new entry shares that text, so nothing is
// stored.
pub inline fn Dictionary.enter_strand(edit self, store: Store, s: Strand) -> Int {
  claim if s.is_inline() { is_untouched() }
  claim store.holds(s)
  claim if (old self).belongs_to(store) { @belongs_to(store) }
  claim store.misreads(old self) or @has_entered(old self, store, store.text_of(s), result)

  if s.is_inline() { return @enter_short(s) }
  text = store.stored(s)
  hash = hashes.of_long(text)
  @find_long(store, text, hash) else @insert(Entry { strand: s, hash, text: proof_only(text) })
}

// Removes the entry with this number, and returns whether there was one. Its number isn't used
// again, and its text stays in the store until a compaction.
pub fn Dictionary.remove(edit self, number: Int) -> ignorable Bool {
  claim result == ((old self).get(number) is not none)
  claim @get(number) is none and @differs_only_at(number, old self)
  claim @size() == (old self).size() - Int(result) and @next_number == old @next_number

  position = @entries.position(number) else return false
  last = @entries.size - 1
  @index.remove(Slot { hash: @entries.value_at(position).hash, position: u32(position) })

  // The map moves its last entry into the gap.
  if position != last {
    hash = @entries.value_at(last).hash
    @index.remove(Slot { hash, position: u32(last) })
    @index.add(Slot { hash, position: u32(position) })
  }

  @entries.swap_remove(number)
  true
}

// Removes every entry whose number is `from` or higher, and returns how many there were. As with
// `remove`, their numbers aren't used again. Its time doesn't depend on the entries before them.
pub fn Dictionary.take_back(edit self, from: Int) -> ignorable Size {
  claim every number: Int {
    identical(@entries.get(number), if number < from { (old @entries).get(number) } else { none })
  }

  claim result == (old @entries).count((number, _) => number >= from)
  claim @size() == (old self).size() - result and @next_number == old @next_number
  claim if from <= 0 { @size() == 0 }

  size_before = @size()
  while @spans.highest() is some(highest) and highest >= from {
    decreases (@spans.count(), if @spans.highest() is some(top) { top - from } else { 0 })
    invariant every number, entry in @entries { identical((old @entries).get(number), some(entry)) }
    invariant every number, _ in old @entries { number >= from or @entries.has(number) }
    invariant size_before - @size() + @entries.count((number, _) => number >= from)
      == (old @entries).count((number, _) => number >= from)

    @remove(highest)
    @spans.drop_highest()
  }

  size_before - @size()
}

// Returns the entries' numbers, from lowest to highest.
pub fn Dictionary.numbers(self) -> List<Int> {
  claim is_permutation(result, @entries.keys()) and result.is_sorted()
  claim every j in 0..result.size {
    every i in 0..j { result[i] < result[j] }
  }

  var numbers = @entries.keys()
  numbers.sort()
  numbers
}

// Returns the entries' numbers, in the byte order of their texts.
pub fn Dictionary.numbers_by_text(self, store: Store) -> List<Int> {
  claim is_permutation(result, @entries.keys())
  claim if @is_held_by(store) {
    every j in 0..result.size {
      every i in 0..j {
        @entries.get(result[i]) is some(a)
          and @entries.get(result[j]) is some(b)
          and a.text <= b.text
      }
    }
  }

  var numbered = @entries.map((number, entry) => (number, entry.strand))
  store.sort_by(edit numbered, pair => pair.1)
  numbered.map(pair => pair.0)
}

// Has all of a dictionary's entries survive the compaction. It panics if the store doesn't hold
// one.
pub fn Keeper.keep_dictionary(edit self, edit dictionary: Dictionary) {
  claim @has_kept(old self, dictionary.entries, (old dictionary).entries, dictionary.size())
  claim dictionary.next_number == (old dictionary).next_number

  for position in 0..dictionary.entries.size {
    invariant @has_kept(old self, dictionary.entries, (old dictionary).entries, position)

    @keep(edit dictionary.entries.value_at(position).strand)
  }
}

inline fn Dictionary.enter_short(edit self, s: Strand) -> Int {
  proved require s.is_inline()

  @find_short(s)
    else @insert(Entry { strand: s, hash: hashes.of_short(s), text: proof_only(s.inline_text()) })
}

inline fn Dictionary.find_short(self, s: Strand) -> Int? {
  proved require s.is_inline()
  claim if result is some(number) { @get(number) == s and @stands_for(number, s.inline_text()) }
  claim if result is none { not @has_text(s.inline_text()) }

  prove every at in 0..@entries.size {
    if @entries.value_at(at).text == s.inline_text() { @entries.value_at(at).strand == s }
  } by {
    strand.same_text(@entries.value_at(at).strand, s, s.inline_text(), s.inline_text())
  }

  found = try @index.find(hashes.of_short(s), position => @entries.value_at(position).strand == s)
  @entries.key_at(found)
}

// An entry with this size and hash has to be read, so it panics if the store doesn't hold one.
inline fn Dictionary.find_long(self, store: Store, text: [u8], hash: u32) -> Int? {
  proved require text.size > max_inline_size, hash == hashes.of_long(text)
  claim if result is some(number) { @get(number) is some(s) and store.reads(s, text) }
  claim if result is none { store.misreads(self) or not @has_text(text) }

  // An entry with this text is one that the search will try.
  prove every at in 0..@entries.size {
    if @entries.value_at(at).text == text {
      @index.has(Slot { hash, position: u32(at) })
        and @entries.value_at(at).strand.size() == text.size
    }
  }

  text.prefetch(column_lookahead)
  found = try @index.find(hash, position => {
    other = @entries.value_at(position).strand
    other.size() == text.size and lanes.are_equal(store.stored(other), text)
  })

  @entries.key_at(found)
}

// Adds an entry for a text that has none, and returns its number.
fn Dictionary.insert(edit self, entry: Entry) -> Int {
  proved require entry.is_right()
  claim @adds_to(old self, result) and identical(@entries.get(result), some(entry))

  @rebuild_spans_if_mostly_unused()
  number = @next_number
  @next_number += 1
  @spans.add_highest(number)
  @entries[number] = entry
  @index.add(Slot { hash: entry.hash, position: u32(@entries.size - 1) })
  number
}

// Keeps spans that have no entries from piling up. Only a new entry can add a span, so it's enough
// to do this before each one.
inline fn Dictionary.rebuild_spans_if_mostly_unused(edit self) {
  if @spans.count() > 2 * @entries.size + 1 { @spans = Spans.one_for_each(@numbers()) }
}
