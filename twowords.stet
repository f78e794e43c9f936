// Strings in two words. A Strand is a sixteen-byte value that holds up to twelve bytes itself. A
// longer one holds its size, its first four bytes and the address of its text in a Store.
//
// This file has a store's calls and their claims. The longer work behind them is in its parts.

pub module

part appending, dictionary, sweep, ties, walk
part proofs/dictionary, proofs/sweep, proofs/ties, proofs/twowords

import parallel
import u128 { U128 }
import ./buffer { Buffer, is_untouched }
import ./hash_index { Index, Slot }
import ./hashes
import ./lanes
import ./proofs/shuffles
import ./radix { Words }
import ./scanning
import ./spans { Spans }
import ./strand
import ./survivors { Marks, Moves }

pub type Strand = strand.Strand

// The most bytes that a strand holds inline.
pub const max_inline_size = strand.max_inline_size

// The most bytes in one strand, since its size has 32 bits. A store can hold more in all.
pub const max_size = strand.max_size

const not_held = "this strand was left out of a compaction, or is from another store"

// A result would have had more than max_size bytes.
pub data TooLong { size: Int }

TooLong is Shown {
  fn text(self) -> Text { "a string of {@size} bytes is over the limit of {max_size}" }
}

pub type Order = less | equal | greater

// This leaves room for the address of every byte in a buffer, even after the next compaction.
type Base = Int where 0 <= it <= Int.max_value() - (1 << 58)

// Holds the text of long strands. Use a long strand only with the store that made it.
pub type Store {
  buffer: Buffer,

  // The address of the buffer's first byte. A compaction moves it past every address that has been
  // given out, so a strand that was left out can never be mistaken for one that's in the buffer.
  base: Base,
}
  // Only a compaction changes text that's already there.
  claim every pub method except [compact, compact_with] { @extends(old self) }
  // A strand that's stale stays so.
  claim every pub method { @base >= old @base }

pub fn Store.new() -> Store { Store { buffer: Buffer.new(), base: 0 } }

// The number of bytes in the store.
pub fn Store.size(self) -> Size { @buffer.bytes().size }

// Whether a strand can be read with this store. That's false for a long strand that was left out of
// a compaction. For one from another store it's true if the text at its address starts alike.
// If it's false, every call that needs the strand's text panics.
pub fn Store.holds(self, s: Strand) -> Bool {
  claim result == s.stands_for(@text_of(s))
  claim if @is_stale(s) { not result }
  claim if s.is_inline() { is_untouched() }

  if s.is_inline() { return true }
  start = locate(s, @base, @buffer.bytes().size) else return false
  @buffer.bytes().load_be32(start) == s.prefix()
}

// A strand's text, which is what the claims are about. `bytes` is proved to return it.
pub spec fn Store.text_of(self, s: Strand) -> [u8] {
  if s.is_inline() { return s.inline_text() }
  start = locate(s, @base, @buffer.bytes().size) else return []
  @buffer.bytes()[start..start + s.size()]
}

// Whether a strand can be read, and has this text.
pub spec fn Store.reads(self, s: Strand, text: [u8]) -> Bool { @holds(s) and @text_of(s) == text }

// Whether a strand is from before a compaction, and wasn't updated by it.
pub spec fn Store.is_stale(self, s: Strand) -> Bool { not s.is_inline() and s.address() < @base }

// Whether a strand's text is the last thing in the store.
pub spec fn Store.ends_with(self, s: Strand) -> Bool {
  not s.is_inline() and s.address() + s.size() == @base + @size()
}

// Whether this is an earlier store with text added at its end. `keeps_text` says what follows.
pub spec fn Store.extends(self, earlier: Store) -> Bool {
  @base == earlier.base and earlier.buffer.bytes().is_prefix_of(@buffer.bytes())
}

// Adding to a store changes no strand's text.
pub proof fn keeps_text(earlier: Store, later: Store, s: Strand) {
  require later.extends(earlier)
  claim if earlier.holds(s) { later.reads(s, earlier.text_of(s)) }
}

// Makes a strand from bytes or text. The store only grows if there are more than twelve bytes.
pub fn Store.add(edit self, bytes: [u8]) -> Strand fails TooLong {
  claim fails == (bytes.size > max_size)
  claim if bytes.size <= 12 { is_untouched() }
  claim if succeeds and bytes.size <= 12 { result.spells(bytes) and identical(self, old self) }
  claim if succeeds { @reads(result, bytes) }
  claim if succeeds and bytes.size > 12 {
    @ends_with(result) and @size() == (old self).size() + bytes.size
  }

  claim if fails { identical(self, old self) }

  if bytes.size <= max_inline_size { return strand.pack(bytes) }
  if bytes.size > max_size { fail TooLong { size: bytes.size } }

  start = @buffer.bytes().size
  @buffer.bytes().extend(bytes)
  strand.long(bytes.load_be32(0), @base + start, bytes.size)
}

// Lends a strand's bytes to a closure, without allocating, and returns what the closure does.
pub inline fn Store.with_bytes<R: Owned, E>(self, s: Strand, use: fn([u8]) -> R fails E) -> R
    fails E {
  claim @holds(s)
  claim if succeeds { identical(result, use(@text_of(s))) }
  claim if s.is_inline() { is_untouched() } except [use]

  if not s.is_inline() { return use(@stored(s)) }
  unpacked = s.unpack()
  use(unpacked[..s.size()])
}

// Returns a copy of a strand's bytes.
pub inline fn Store.bytes(self, s: Strand) -> List<u8> {
  claim @holds(s) and result == @text_of(s)
  claim if s.is_inline() { is_untouched() }

  if not s.is_inline() { return @stored(s).list() }

  // A copy of a fixed size has no branches, so it's quicker to make one and cut it down.
  var bytes = s.unpack().list()
  bytes.truncate(s.size())
  bytes
}

// Returns a copy of a strand's text, or none if it isn't valid UTF-8.
pub inline fn Store.text(self, s: Strand) -> Text? {
  claim if s.is_inline() { is_untouched() }
  claim @holds(s)
  claim result == @bytes(s).into_text()

  if s.is_inline() and strand.is_ascii(s) { strand.ascii_text(s) } else { @bytes(s).into_text() }
}

// Whether two strands have the same text.
pub inline fn Store.equals(self, a: Strand, b: Strand) -> Bool {
  claim if a.is_inline() or b.is_inline() { is_untouched() }
  claim if a.is_inline() or b.is_inline() {
    result
      == (a.size() == b.size() and every i in 0..12 { i >= a.size() or a.byte(i) == b.byte(i) })
  }

  claim if @holds(a) and @holds(b) {
    result == (@text_of(a) == @text_of(b))
  } else if result {
    a == b
  } else {
    a.size() != b.size() or a.prefix() != b.prefix()
  }

  // This has one branch, and it's seldom taken, whichever way the answer goes.
  if strand.are_alike_and_long(a, b) { return a == b or @stored(a) == @stored(b) }
  (a.head == b.head) & (a.tail == b.tail)
}

// Whether `a` comes before `b` in byte order.
pub inline fn Store.less(self, a: Strand, b: Strand) -> Bool {
  claim if a.is_inline() and b.is_inline() { is_untouched() }
  claim if a.prefix() != b.prefix() { is_untouched() }
  claim if a.prefix() == b.prefix() { @holds(a) and @holds(b) }
  claim if (a.is_inline() and b.is_inline()) or a.prefix() != b.prefix() {
    result == strand.in_byte_order(a, b)
  }

  claim if @holds(a) and @holds(b) { result == (@text_of(a) < @text_of(b)) }

  proof words_agree_with_text(self, a, b)

  // A binary search meets strands that differ at once while it's still in the cache, and a branch
  // there would only be mispredicted.
  if (a.head ^ b.head) >> 48 != 0 { return a.head < b.head }

  // It meets the closer ones further down, where each step waits for memory. These tests are kept
  // as branches, so that the processor guesses the answer and starts on the next step's load. That
  // nearly halves the time to search a million strands.
  if strand.prefix_less(a, b) { return true }
  if strand.prefix_greater(a, b) { return false }
  if a.is_inline() and b.is_inline() {
    if a.head < b.head { return true }
    if a.head > b.head { return false }
    if a.tail < b.tail { return true }
    if a.tail > b.tail { return false }

    // Equal strands go on to the call, since the compiler would merge the branches without it.
  }

  @less_by_text(a, b)
}

// Says how `a` stands to `b` in byte order.
pub inline fn Store.compare(self, a: Strand, b: Strand) -> Order {
  claim if a.is_inline() and b.is_inline() { is_untouched() }
  claim if a.prefix() != b.prefix() { is_untouched() }
  claim if a.prefix() == b.prefix() { @holds(a) and @holds(b) }
  claim (result == :less) == @less(a, b)
  claim if @holds(a) and @holds(b) {
    match result {
      :less => @text_of(a) < @text_of(b)
      :equal => @text_of(a) == @text_of(b)
      :greater => @text_of(a) > @text_of(b)
    }
  }

  proof words_agree_with_text(self, a, b)
  if strand.prefix_less(a, b) { return :less }
  if strand.prefix_greater(a, b) { return :greater }
  if a.is_inline() and b.is_inline() {
    if a.head < b.head { return :less }
    if a.head > b.head { return :greater }
    return if a.tail < b.tail { :less } else if a.tail > b.tail { :greater } else { :equal }
  }

  if @less_by_text(a, b) { :less } else if @equals(a, b) { :equal } else { :greater }
}

// Compares strands whose words can't, or that are the same inline strand. Against an inline strand,
// only a long one's first twelve bytes count, and it comes second if those tie.
// `simd` keeps it from being inlined, which `less` relies on.
simd fn Store.less_by_text(self, a: Strand, b: Strand) -> Bool {
  claim if @holds(a) and @holds(b) and not (a.is_inline() and b.is_inline()) {
    result == (@text_of(a) < @text_of(b))
  } by {
    if a.is_inline() { twelve_bytes_decide(self, a, b) }
  }

  if a.is_inline() and b.is_inline() { return false }
  if a.is_inline() { return not strand.words_less(@first_twelve(b), a) }
  if b.is_inline() { return strand.words_less(@first_twelve(a), b) }
  @stored(a) < @stored(b)
}

inline fn Store.first_twelve(self, s: Strand) -> Strand {
  proved require not s.is_inline()
  claim result.stands_for(@text_of(s)[..12])

  strand.pack(@stored(s)[..max_inline_size])
}

// Sorts strands into byte order. Equal long strands may change places. The store is only read for a
// long strand that starts with the same four bytes as another strand.
pub fn Store.sort(self, edit strands: [Strand]) {
  claim is_permutation(strands, old strands)
  claim if @holds_all(old strands) { @is_sorted(strands) }

  // Together, these say that inline strands leave the store untouched. One claim can't, since the
  // prover doesn't follow calls into a parallel loop.
  claim never uses buffer.touch except [Store.break_ties]
  claim if (old strands).all(s => s.is_inline()) { Store.break_ties never called }

  // Text is only read by `stored`, which claims that the store holds the strand.
  claim never uses buffer.touch except [Store.stored, Store.prefetch_ahead]

  // This is byte order, apart from runs that share a prefix and have a long strand in them.
  has_ties = scanning.has_long(strands)
  radix.sort(edit strands)
  proof if not has_ties { short_ones_are_sorted(self, strands) }
  if has_ties { @break_ties(edit strands) }
}

pub spec fn Store.holds_all(self, strands: [Strand]) -> Bool {
  every s in strands { @holds(s) }
}

// Whether the strands' texts are in byte order.
pub spec fn Store.is_sorted(self, strands: [Strand]) -> Bool {
  every j in 0..strands.size {
    every i in 0..j { @text_of(strands[i]) <= @text_of(strands[j]) }
  }
}

// Sorts records into the byte order of a strand in each. Those that tie stay in their order. It's
// quicker than `sort_with` and `less`, since a sort gains nothing from that function's branches.
// The store is only read for a long strand that starts like another, which isn't a copy of it.
pub inline fn Store.sort_by<T: Any>(self, edit items: [T], key: fn(T) -> Strand) {
  claim is_permutation(items, old items)
  claim if (old items).all(item => @holds(key(item))) {
    items.sorted((a, b) => @text_of(key(a)) < @text_of(key(b)))
  }

  tested claim if (old items).all(item => @holds(key(item))) {
    keeps_ties(items, old items, (a, b) => @text_of(key(a)) < @text_of(key(b)))
  }

  // With the claims on `sorts_before`, these say that the store is only touched for a long key that
  // starts like a different one.
  claim never uses buffer.touch except [Store.sorts_before, key]
  claim before Store.sorts_before(_, a, b) {
    (any item in old items { key(item) == a }) and (any item in old items { key(item) == b })
  } except [key]

  // As in `sort`, text is only read by `stored`.
  claim never uses buffer.touch except [Store.stored, key]

  prove if (old items).all(item => @holds(key(item))) {
    every a in items {
      every b in items { @sorts_before(key(a), key(b)) returns _ }
    }
  }

  prove if (old items).all(item => @holds(key(item))) {
    is_strict_weak_order(items, (a, b) => @sorts_before(key(a), key(b)))
  }

  items.sort_with((a, b) => @sorts_before(key(a), key(b)))
  prove if (old items).all(item => @holds(key(item))) { items.all(item => @holds(key(item))) }
  prove if (old items).all(item => @holds(key(item))) {
    items.sorted((a, b) => @sorts_before(key(a), key(b)))
  }
}

// The same as `less`, with one branch where the words decide. Copies of one strand tie without
// their text, since a sort may compare an item with itself.
inline fn Store.sorts_before(self, a: Strand, b: Strand) -> Bool {
  claim if @holds(a) and @holds(b) { result == (@text_of(a) < @text_of(b)) }
  claim if a.is_inline() and b.is_inline() { is_untouched() }
  claim if a == b or a.prefix() != b.prefix() { is_untouched() }
  claim if a == b { not result } else if a.prefix() == b.prefix() { @holds(a) and @holds(b) }

  proof words_agree_with_text(self, a, b)
  if strand.words_decide(a, b) { strand.words_less(a, b) } else { a != b and @less_by_text(a, b) }
}

// Returns the bytes `from..to`. A long result shares its text with `s`, so nothing is added to the
// store, and the time doesn't depend on the size.
pub inline fn Store.slice(self, s: Strand, from: Int, to: Int) -> Strand {
  require 0 <= from <= to <= s.size()
  claim result.size() == to - from
  claim if s.is_inline() { is_untouched() }
  claim @holds(s) and @reads(result, @text_of(s)[from..to])

  if s.is_inline() { return strand.slice(s, from, to) }
  part = @stored(s)[from..to]
  if part.size <= max_inline_size { return strand.pack(part) }
  strand.long(part.load_be32(0), @base + @start_of(s) + from, part.size)
}

// Removes ASCII whitespace from both ends: spaces, tabs, line feeds, form feeds and carriage
// returns. The result is a slice of `s`.
pub inline fn Store.trim(self, s: Strand) -> Strand {
  claim if s.is_inline() { is_untouched() }
  claim @holds(s) and @reads(result, @text_of(s).trim())

  if not s.is_inline() {
    text = @stored(s)
    return if text[0] > ' ' and text[text.size - 1] > ' ' { s } else { @trim_any(s) }
  }

  if strand.is_plainly_trimmed(s) { return s }
  bare = strand.trim_spaces(s)
  if strand.is_plainly_trimmed(bare) { bare } else { @trim_any(bare) }
}

// Trims whatever the quick tests in `trim` don't settle.
fn Store.trim_any(self, s: Strand) -> Strand {
  claim @holds(s) and @reads(result, @text_of(s).trim())
  claim if s.is_inline() { is_untouched() }

  (from, to) = @trimmed_range(s)
  @slice(s, from, to)
}

inline fn Store.trimmed_range(self, s: Strand) -> (Size, Size) {
  claim result.0 <= result.1 <= s.size()
  claim strand.is_trimmed_range(@text_of(s), result.0, result.1)

  if s.is_inline() { return strand.trimmed_range(s) }
  left = @stored(s).trim_end()
  (left.size - left.trim_start().size, left.size)
}

// Removes ASCII whitespace from the start.
pub inline fn Store.trim_start(self, s: Strand) -> Strand {
  claim if s.is_inline() { is_untouched() }
  claim @holds(s) and @reads(result, @text_of(s).trim_start())

  if not s.is_inline() {
    return @slice(s, s.size() - @stored(s).trim_start().size, s.size())
  }

  (from, to) = strand.trimmed_range(s)
  if from == to { Strand.empty() } else { @slice(s, from, s.size()) }
}

// Removes ASCII whitespace from the end.
pub inline fn Store.trim_end(self, s: Strand) -> Strand {
  claim if s.is_inline() { is_untouched() }
  claim @holds(s) and @reads(result, @text_of(s).trim_end())

  if not s.is_inline() { return @slice(s, 0, @stored(s).trim_end().size) }
  (_from, to) = strand.trimmed_range(s)
  @slice(s, 0, to)
}

// Returns the text of `a` followed by that of `b`. If `b` comes right after `a` in the store,
// nothing is copied. If `a` is the last thing there, only `b` is. Otherwise both are. So building
// up one string takes linear time, but only if nothing other than each `b` is stored meanwhile.
pub inline fn Store.join(edit self, a: Strand, b: Strand) -> Strand fails TooLong {
  claim fails == (a.size() + b.size() > max_size)
  claim if a.size() + b.size() <= 12 { is_untouched() }
  claim if succeeds { result.size() == a.size() + b.size() }
  claim if fails or a.size() + b.size() <= 12 or a.is_empty() or b.is_empty() {
    identical(self, old self)
  }

  claim if succeeds and not a.is_empty() and not b.is_empty() {
    (old self).holds(a) and (old self).holds(b)
  }

  claim if succeeds and a.is_empty() { result == b }
  claim if succeeds and b.is_empty() { result == a }
  claim if succeeds and (old self).holds(a) and (old self).holds(b) {
    @reads(result, (old self).text_of(a) + (old self).text_of(b))
  }

  claim if succeeds and (old self).ends_with(a) {
    @ends_with(result) and @size() == (old self).size() + b.size()
  }

  claim if succeeds and not identical(self, old self) {
    @ends_with(result) and @size() <= (old self).size() + result.size()
  }

  claim if succeeds and are_neighbors(a, b) {
    identical(self, old self) and result.address() == a.address()
  }

  size = a.size() + b.size()
  if size <= max_inline_size { return strand.join(a, b) }
  if size > max_size { fail TooLong { size } }
  if a.is_inline() & b.is_inline() { @join_inline(a, b) } else { @join_long(a, b) }
}

// Whether the text of `b` comes right after that of `a` in the store.
spec fn are_neighbors(a: Strand, b: Strand) -> Bool {
  not a.is_inline() and not b.is_inline() and a.address() + a.size() == b.address()
}

// Changes A to Z into a to z, and leaves all other bytes. A long strand is copied only if it
// changes.
pub inline fn Store.lower_ascii(edit self, s: Strand) -> Strand {
  claim if s.is_inline() { is_untouched() }
  claim result.size() == s.size()
  claim (old self).holds(s) and @reads(result, (old self).text_of(s).lower_ascii())
  claim if (old self).text_of(s).lower_ascii() == (old self).text_of(s) {
    identical(self, old self)
  }

  if s.is_inline() { strand.to_case(s, :lower) } else { @long_to_case(s, :lower) }
}

// Changes a to z into A to Z, and leaves all other bytes. A long strand is copied only if it
// changes.
pub inline fn Store.upper_ascii(edit self, s: Strand) -> Strand {
  claim if s.is_inline() { is_untouched() }
  claim result.size() == s.size()
  claim (old self).holds(s) and @reads(result, (old self).text_of(s).upper_ascii())
  claim if (old self).text_of(s).upper_ascii() == (old self).text_of(s) {
    identical(self, old self)
  }

  if s.is_inline() { strand.to_case(s, :upper) } else { @long_to_case(s, :upper) }
}

// Drops all the text that these strands don't use, and updates them in place. Strands that shared
// text still share it. Every other long strand is then stale, even a copy of one of these, and
// reading its text panics. So does compacting, if the store doesn't hold one of these. If your
// strands aren't in one list, use `compact_with`.
pub fn Store.compact(edit self, edit strands: [Strand]) {
  claim (old self).holds_all(old strands)
  claim every i, s in old strands { @reads(strands[i], (old self).text_of(s)) }

  claim @size() <= (old self).size() and every at in 0..@size() {
    any s in strands { has_address(s, @base + at) }
  }

  claim every s: Strand {
    if (old self).holds(s) and not s.is_inline() { @is_stale(s) }
  }

  @sweep(edit strands)
}

// Whether the byte at this address is part of a strand's text.
spec fn has_address(s: Strand, address: Int) -> Bool {
  not s.is_inline() and s.address() <= address < s.address() + s.size()
}

// Compacts the store for strands that are anywhere in your data. `walk` has to call `keep` on each
// one that should survive. It's called twice, first to find them and then to update them.
pub fn Store.compact_with(edit self, walk: fn(edit Keeper)) {
  // What happens to the strands that are kept is claimed by `keep`.
  claim every s: Strand {
    if (old self).holds(s) and not s.is_inline() { @is_stale(s) }
  }

  claim @size() <= (old self).size()

  @walk_twice(walk)
}

// Returns a long strand's text.
inline fn Store.stored(self, s: Strand) -> [u8] {
  proved require not s.is_inline()
  claim @holds(s) and result == @text_of(s) and result.size == s.size()

  start = @start_of(s)
  @buffer.bytes()[start..start + s.size()]
}

// Returns where a long strand's text starts in the buffer, and panics if the store doesn't hold it.
inline fn Store.start_of(self, s: Strand) -> Size {
  proved require not s.is_inline()

  start = locate(s, @base, @buffer.bytes().size) else panic(not_held)
  if @buffer.bytes().load_be32(start) != s.prefix() { panic(not_held) }
  start
}

// Returns where a long strand's text starts in a buffer, or none if its address is outside it.
inline fn locate(s: Strand, base: Base, buffer_size: Size) -> Size? {
  if s.address() < base or s.address() - base > buffer_size - s.size() { return none }
  s.address() - base
}
