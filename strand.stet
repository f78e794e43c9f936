// The sixteen-byte value, and all that can be done with it without a store.
//
//              head                          tail
//     inline   | bytes 0..4 | bytes 4..8   | bytes 8..12 | size |
//     long     | bytes 0..4 | address high | address low | size |
//
// Each field has 32 bits, and the first byte is the most significant. An inline strand's unused
// bytes are zero, and its size comes last. So as 128-bit numbers, inline strands are in byte order:
// padding can only tie with real zero bytes, and then the size puts the shorter string first.

part proofs/strand

import u128 { U128 }
import ./lanes

internal const max_inline_size = 12
internal const max_size = 0xffff_ffff

const low_half: u64 = 0xffff_ffff
const spaces: u64 = 0x2020_2020_2020_2020

internal type InlineSize = Int where 0 <= it <= max_inline_size
internal type LongSize = Int where max_inline_size < it <= max_size

// For each inline size, the bits of each word that are text.
const head_masks: [u64; 13] = text_masks(0)
const tail_masks: [u64; 13] = text_masks(8)

// For each inline size, multiplying a text's last four bytes by this puts them in the tail.
const tail_factors: [u64; 13] = [0, 0, 0, 0, 0, 0, 0, 0, 0, 1 << 56, 1 << 48, 1 << 40, 1 << 32]

// Returns the masks for the word that starts at this byte.
fn text_masks(first: InlineSize) -> [u64; 13] {
  var masks = [u64.max_value(); 13]
  for size in 0..min(first + 8, 13) {
    masks[size] = ~(u64.max_value() >> (8 * max(size - first, 0)))
  }

  masks
}

// A string of bytes. It isn't Equal outside this package, since two long strands can have the same
// text at different addresses.
pub type Strand { internal readonly head: u64, internal readonly tail: u64 }
  // The unused bytes are zero, so a short text has just one form.
  claim every i in 0..12 { i < @size() or @byte(i) == 0 }

pub fn Strand.empty() -> Strand { Strand { head: 0, tail: 0 } }

// Makes a strand without a store, or returns none if there are more than twelve bytes.
pub fn Strand.short(bytes: [u8]) -> Strand? {
  claim (result is none) == (bytes.size > 12)
  claim if result is some(s) { s.spells(bytes) }

  if bytes.size > max_inline_size { none } else { pack(bytes) }
}

// The number of bytes.
pub inline fn Strand.size(self) -> Size { Int(@tail & low_half) }

pub inline fn Strand.is_empty(self) -> Bool { @size() == 0 }

// Whether the text is all in the value, so that it's good with any store and after any compaction.
pub inline fn Strand.is_inline(self) -> Bool { @size() <= max_inline_size }

// Makes an inline strand. Its loads overlap, so that sizes from 4 to 12 take the same path.
internal inline fn pack(bytes: [u8]) -> Strand {
  require bytes.size <= max_inline_size
  claim result.size() == bytes.size
  claim every i in 0..12 { i >= bytes.size or result.byte(i) == bytes[i] } by { cases bytes.size }

  size = bytes.size
  var head: u64 = 0, rest: u64 = 0
  if size >= 4 {
    middle = min(4, size - 4)
    head = (u64(bytes.load_be32(0)) << 32) | (u64(bytes.load_be32(middle)) <<% (32 - 8 * middle))
    rest = u64(bytes.load_be32(size - 4)) *% tail_factors[size]
  } else if size > 0 {
    head =
      at_byte(bytes[0], 0) | at_byte(bytes[size / 2], size / 2) | at_byte(bytes[size - 1], size - 1)
  }

  Strand { head, tail: rest | u64(size) }
}

inline fn at_byte(byte: u8, at: Int) -> u64 { u64(byte) <<% (56 - 8 * at) }

// Returns the value's sixteen bytes, which for an inline strand begin with its text.
internal inline fn Strand.unpack(self) -> [u8; 16] {
  claim every i in 0..12 { result[i] == @byte(i) }

  var bytes = [u8(0); 16]
  @write(edit bytes)
  bytes
}

internal inline fn Strand.write(self, edit out: [u8]) {
  require out.size == 16
  claim every i in 0..12 { out[i] == @byte(i) }

  out.store_be64(0, @head)
  out.store_be64(8, @tail)
}

// Whether an inline strand's text is all ASCII. Its size and padding always are.
internal inline fn is_ascii(s: Strand) -> Bool { ((s.head | s.tail) & lanes.top_bits) == 0 }

// Returns the text of an inline strand that's all ASCII. The mask changes nothing, but it shows
// that the bytes needn't be checked as UTF-8.
internal inline fn ascii_text(s: Strand) -> Text {
  require s.is_inline(), is_ascii(s)

  bytes = s.unpack()
  var chars: [Ascii; 16] = [0; 16]
  for i in 0..16 { chars[i] = bytes[i] & 0x7f }
  var text: Text = chars.as_str()
  text.truncate(s.size())
  text
}

// Makes a long strand, given its first four bytes as a big-endian number.
internal inline fn long(prefix: u32, address: Int, size: LongSize) -> Strand {
  require address >= 0
  claim result.prefix() == prefix and result.address() == address and result.size() == size

  Strand {
    head: (u64(prefix) << 32) | (u64(address) >> 32),
    tail: (u64(address) <<% 32) | u64(size),
  }
}

// The first four bytes, padded with zeros, as a big-endian number.
internal inline fn Strand.prefix(self) -> u32 { u32(@head >> 32) }

// Where a long strand's text starts in its store.
internal inline fn Strand.address(self) -> Int { Int.wrap((@head <<% 32) | (@tail >> 32)) }

// Whether the strands' order as numbers is their byte order.
internal inline fn words_decide(a: Strand, b: Strand) -> Bool {
  (a.is_inline() & b.is_inline()) | (a.prefix() != b.prefix())
}

// Whether `a` has the smaller prefix. Only `b` is masked, so a search can do that before its loop.
internal inline fn prefix_less(a: Strand, b: Strand) -> Bool { a.head < (b.head & ~low_half) }

internal inline fn prefix_greater(a: Strand, b: Strand) -> Bool { a.head > (b.head | low_half) }

// Whether two strands are long, with the same size and prefix. Only those can have the same text in
// different words.
internal inline fn are_alike_and_long(a: Strand, b: Strand) -> Bool {
  claim result == (not a.is_inline() and a.size() == b.size() and a.prefix() == b.prefix())

  differing = ((a.head ^ b.head) >> 32) | ((a.tail ^ b.tail) & low_half)
  differing < u64(Int(not a.is_inline()))
}

// Compares two strands as 128-bit numbers.
internal inline fn words_less(a: Strand, b: Strand) -> Bool {
  claim if words_decide(a, b) { result == in_byte_order(a, b) }

  U128 { high: a.head, low: a.tail }.less(U128 { high: b.head, low: b.tail })
}

// Byte order, from its definition: `b` goes on where `a` ends, or is greater where they first
// differ. It's only meant for strands that are both inline, or that differ in their first four
// bytes.
internal spec fn in_byte_order(a: Strand, b: Strand) -> Bool {
  any i in 0..12 {
    i < b.size()
      and i <= a.size()
      and (i == a.size() or a.byte(i) < b.byte(i))
      and every j in 0..12 { j >= i or a.byte(j) == b.byte(j) }
  }
}

// Returns the bytes `from..to` of an inline strand.
internal inline fn slice(s: Strand, from: InlineSize, to: InlineSize) -> Strand {
  require from <= to
  claim result.size() == to - from
  claim every i in 0..to - from { result.byte(i) == s.byte(from + i) }

  (head, tail) = cut(s.head, s.tail, to)
  (moved_head, moved_tail) = move_forward(head, tail, from)
  from_words(moved_head, moved_tail, to - from)
}

// Zeroes all but the first `size` bytes.
inline fn cut(head: u64, tail: u64, size: InlineSize) -> (u64, u64) {
  claim (result.1 & low_half) == 0
  claim every i in 0..12 {
    word_byte(result.0, result.1, i) == if i < size { word_byte(head, tail, i) } else { 0 }
  }

  (head & head_masks[size], tail & tail_masks[size])
}

// Moves text forward by `gap` bytes, and drops the bytes that were there.
inline fn move_forward(head: u64, tail: u64, gap: InlineSize) -> (u64, u64) {
  proved require (tail & low_half) == 0
  claim (result.1 & low_half) == 0
  claim every i in 0..12 {
    word_byte(result.0, result.1, i)
      == if i + gap < 12 { word_byte(head, tail, i + gap) } else { 0 }
  } by {
    cases gap, i
  }

  // The bytes that are rotated off the front of the tail are those that move to the head.
  rotated = (tail & ~tail_masks[gap]).rotate_left(8 * gap)
  stays = rotated & head_masks[max(8 - gap, 0)]
  ((head & ~head_masks[gap]).rotate_left(8 * gap) | (rotated ^ stays), stays)
}

// Joins two strands whose text fits in one inline strand.
internal inline fn join(a: Strand, b: Strand) -> Strand {
  require a.size() + b.size() <= max_inline_size
  claim result.size() == a.size() + b.size()
  claim every i in 0..12 {
    result.byte(i) == if i < a.size() { a.byte(i) } else { b.byte(i - a.size()) }
  }

  (a_head, a_tail) = a.text_words()
  (b_head, b_tail) = b.text_words()
  (moved_head, moved_tail) = move_back(b_head, b_tail, a.size())
  (head, tail) = merge(a_head, a_tail, moved_head, moved_tail)
  from_words(head, tail, a.size() + b.size())
}

// Returns the words without the size.
inline fn Strand.text_words(self) -> (u64, u64) {
  claim (result.1 & low_half) == 0
  claim every i in 0..12 { word_byte(result.0, result.1, i) == @byte(i) }

  (@head, @tail & ~low_half)
}

// Moves text back by `gap` bytes, which it has to have room for.
inline fn move_back(head: u64, tail: u64, gap: InlineSize) -> (u64, u64) {
  proved require (tail & low_half) == 0
  proved require every i in 0..12 { i + gap < 12 or word_byte(head, tail, i) == 0 }
  claim (result.1 & low_half) == 0
  claim every i in 0..12 {
    word_byte(result.0, result.1, i) == if i < gap { 0 } else { word_byte(head, tail, i - gap) }
  }

  // The bytes that are rotated off the end of the head are those that move to the tail.
  rotated = head.rotate_right(8 * gap)
  moves = rotated & head_masks[gap]
  (rotated ^ moves, moves | tail.rotate_right(8 * gap))
}

inline fn merge(a_head: u64, a_tail: u64, b_head: u64, b_tail: u64) -> (u64, u64) {
  claim (result.1 & low_half) == ((a_tail & low_half) | (b_tail & low_half))
  claim every i in 0..12 {
    word_byte(result.0, result.1, i)
      == (word_byte(a_head, a_tail, i) | word_byte(b_head, b_tail, i))
  }

  (a_head | b_head, a_tail | b_tail)
}

// Makes an inline strand from its text.
inline fn from_words(head: u64, tail: u64, size: InlineSize) -> Strand {
  proved require (tail & low_half) == 0,
    every i in 0..12 { i < size or word_byte(head, tail, i) == 0 }
  claim result.size() == size
  claim every i in 0..12 { result.byte(i) == word_byte(head, tail, i) }

  Strand { head, tail: tail | u64(size) }
}

// Returns the prefix that `a` followed by `b` would have.
internal inline fn joined_prefix(a: Strand, b: Strand) -> u32 {
  a.prefix() | u32((b.head >> 32) >> (8 * min(a.size(), 4)))
}

// Returns the prefix that a strand would have with its letters in one case.
internal inline fn prefix_in_case(s: Strand, case: lanes.Case) -> u32 {
  u32(lanes.to_case(s.head, case) >> 32)
}

// A quick test that settles most inline strands: both ends are above all whitespace.
internal inline fn is_plainly_trimmed(s: Strand) -> Bool {
  require s.is_inline()
  claim if result { s.inline_text().trim() == s.inline_text() }

  is_plain = ends_are_above_spaces(s.head, s.tail, s.size())
  is_plain
}

inline fn ends_are_above_spaces(head: u64, tail: u64, size: InlineSize) -> Bool {
  claim if result and size > 0 {
    word_byte(head, tail, 0) > ' ' and word_byte(head, tail, size - 1) > ' '
  }

  last_word = if size <= 8 { head } else { tail }
  head >= u64('!') << 56 and u8.wrap(last_word.rotate_left(8 * size)) > ' '
}

// Removes the spaces from both ends of an inline strand, but no other whitespace.
internal inline fn trim_spaces(s: Strand) -> Strand {
  require s.is_inline()
  claim result.is_inline()
  claim result.inline_text().trim() == s.inline_text().trim()

  // The bytes that are left are zero just where the text has a space, or has ended.
  (unspaced_head, unspaced_tail) = unspace(s.head, s.tail)
  (head, tail) = cut(unspaced_head, unspaced_tail, s.size())
  if (head | tail) == 0 {
    prove every i in 0..12 { word_byte(head, tail, i) == 0 }
    return Strand.empty()
  }

  (from, to) = nonzero_range(head, tail)
  proof trim_ignores_margins(s.inline_text(), from, to)
  prove slice(s, from, to).inline_text() == s.inline_text()[from..to]
  slice(s, from, to)
}

// Swaps spaces and zero bytes, and scrambles the rest.
inline fn unspace(head: u64, tail: u64) -> (u64, u64) {
  claim every i in 0..12 {
    (word_byte(result.0, result.1, i) == 0) == (word_byte(head, tail, i) == ' ')
  }

  (head ^ spaces, tail ^ spaces)
}

// Returns the range from the first byte that isn't zero to the last.
inline fn nonzero_range(head: u64, tail: u64) -> (InlineSize, InlineSize) {
  require (head | tail) != 0, (tail & low_half) == 0
  claim result.0 < result.1
  claim word_byte(head, tail, result.1 - 1) != 0
  claim every i in 0..12 { result.0 <= i < result.1 or word_byte(head, tail, i) == 0 }

  before = if head != 0 { head.leading_zeros() } else { 64 + tail.leading_zeros() }
  after = if tail != 0 { tail.trailing_zeros() } else { 64 + head.trailing_zeros() }
  (before / 8, 16 - after / 8)
}

// Returns where an inline strand's text starts and ends, without the whitespace around it. If it's
// all whitespace, both are 0.
internal inline fn trimmed_range(s: Strand) -> (InlineSize, InlineSize) {
  require s.is_inline()
  claim result.0 <= result.1 <= s.size()
  claim is_trimmed_range(s.inline_text(), result.0, result.1)

  clear_range(space_bits(s.head, s.tail), s.size())
}

// Returns a bit for each byte that's whitespace.
inline fn space_bits(head: u64, tail: u64) -> u32 {
  claim every i in 0..12 {
    (((result >> i) & 1) == 1) == word_byte(head, tail, i).is_space()
  }

  u32(lanes.space_bits(head)) | (u32(lanes.space_bits(tail)) << 8)
}

// Of the lowest `size` bits, returns the range from the first that's clear to the last.
inline fn clear_range(bits: u32, size: InlineSize) -> (InlineSize, InlineSize) {
  claim result.0 <= result.1 <= size
  claim every i in 0..12 {
    i >= size or result.0 <= i < result.1 or ((bits >> i) & 1) == 1
  }

  claim result.1 == 0
    or (result.0 < result.1
      and ((bits >> result.0) & 1) == 0
      and ((bits >> (result.1 - 1)) & 1) == 0)

  others = ~bits & ((u32(1) << size) - 1)
  end = 32 - others.leading_zeros()
  (min(others.trailing_zeros(), end), end)
}

// Whether there's only whitespace outside this range, and none at its ends. If there's nothing
// else, it's `0..0`.
internal spec fn is_trimmed_range(text: [u8], from: Int, to: Int) -> Bool {
  has_blank_margins(text, from, to)
    and (to == 0 or (from < to and not text[from].is_space() and not text[to - 1].is_space()))
}

spec fn has_blank_margins(text: [u8], from: Int, to: Int) -> Bool {
  0 <= from <= to <= text.size and every i in 0..text.size { from <= i < to or text[i].is_space() }
}

// Puts an inline strand's letters in one case. Its size and padding aren't letters, so need no
// mask.
internal inline fn to_case(s: Strand, case: lanes.Case) -> Strand {
  require s.is_inline()
  claim result.size() == s.size()
  claim every i in 0..12 { result.byte(i) == lanes.byte_in_case(s.byte(i), case) }

  Strand { head: lanes.to_case(s.head, case), tail: lanes.to_case(s.tail, case) }
}

// Whether an inline strand has exactly these bytes.
internal spec fn Strand.spells(self, bytes: [u8]) -> Bool {
  @size() == bytes.size and every i in 0..12 { i >= bytes.size or @byte(i) == bytes[i] }
}

// The text of an inline strand.
internal spec fn Strand.inline_text(self) -> [u8] {
  opaque

  require @is_inline()
  claim result.size == @size()
  claim every i in 0..@size() { result[i] == @byte(i) }

  range_list(0, @size()).map(i => @byte(i))
}

// Whether the words are right for this text: they have all of a short one, and the size and first
// four bytes of a long one.
internal spec fn Strand.stands_for(self, text: [u8]) -> Bool {
  @size() == text.size
    and if @is_inline() { text == @inline_text() } else { @prefix() == text.load_be32(0) }
}

// Returns one of the first twelve bytes of the value. The claims use this to say what the text is.
internal fn Strand.byte(self, at: Int) -> u8 {
  require 0 <= at < 12

  word_byte(@head, @tail, at)
}

fn word_byte(head: u64, tail: u64, at: Int) -> u8 {
  require 0 <= at < 12

  if at < 8 { lanes.lane(head, at) } else { lanes.lane(tail, at - 8) }
}
