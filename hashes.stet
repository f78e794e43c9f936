// Hashes of text, for a dictionary. Every byte counts. They have no secret key, so anyone can find
// texts that collide.
//
// Text is read as 64-bit words, which are mixed down to one, and `finish` makes that into a hash.
// A word is only ever multiplied by an odd constant, which loses nothing. Two words of text are
// never multiplied together, since one that was zero would hide the other from the hash.

part proofs/hashes

import ./lanes { chunk_size }
import ./strand { Strand }

// This and the factors below are arbitrary odd numbers, with about half of their bits set.
const spread: u64 = 0x9e37_79b9_7f4a_7c15

// How the two words of a chunk are scrambled, for each place that the chunk can have in a text. No
// two words have the same factor, so equal words don't cancel. Nor do they have the same turn.
internal table Place | first_factor: u64     | first_turn: Int | second_factor: u64    | second_turn: Int {
  start              | 0xf836_46bf_0324_aac3 | 21              | 0xb625_8a84_3b57_6639 | 43
  middle             | 0xbb7c_d907_8921_20dd | 0               | 0xc52e_f761_0536_bc6d | 32
  end                | 0xb956_629f_35d8_5603 | 11              | 0xa9a8_430f_95bc_1177 | 53
}

// Whether this is the hash of a text, given a strand that stands for it.
internal spec fn is_hash(hash: u32, s: Strand, text: [u8]) -> Bool {
  s.size() == text.size and hash == if s.is_inline() { of_short(s) } else { of_long(text) }
}

// Hashes an inline strand by its two words, which are always the same for one text.
//
// It's enough to scramble the head. Its first four bytes only affect the high half of its product,
// and `chain` turns that to the low half. There the tail has the size and no text, so the tail's
// text can't cancel them.
internal inline fn of_short(s: Strand) -> u32 { finish(chain(s.head, s.tail)) }

// Hashes the text of a long strand.
internal inline fn of_long(text: [u8]) -> u32 {
  require text.size > strand.max_inline_size
  claim never panics

  if not lanes.fits_three_chunks(text.size) { return finish(mix_by_loop(text)) }
  finish(mix_three_chunks(text))
}

// Mixes a text of the usual size down to one word. There's no loop, and no product waits for
// another.
inline fn mix_three_chunks(text: [u8]) -> u64 {
  require lanes.fits_three_chunks(text.size)

  last = text.size - chunk_size
  ends = (mix_chunk_at(text, 0, :start) +% u64(text.size)) ^ mix_chunk_at(text, last, :end)
  ends ^ mix_chunk_at(text, last / 2, :middle)
}

inline fn mix_chunk_at(text: [u8], at: Int, place: Place) -> u64 {
  require 0 <= at <= text.size - chunk_size

  mix_two_words(text.load_le64(at), text.load_le64(at + 8), place)
}

// Mixes a text of any other size down to one word, a chunk at a time. The last two words may
// overlap each other, or those before them. `chain` makes the chunks' order count, so each can be
// mixed as if it were at the start.
// `simd` keeps it from being inlined, where its loop would take registers from the usual sizes.
simd fn mix_by_loop(text: [u8]) -> u64 {
  require text.size >= 8

  last = max(text.size - chunk_size, 0)
  var state = u64(text.size)
  for at in 0..last by chunk_size { state = chain(state, mix_chunk_at(text, at, :start)) }
  chain(state, mix_two_words(text.load_le64(last), text.load_le64(text.size - 8), :start))
}

// Makes one word of the two in a chunk.
internal inline fn mix_two_words(first: u64, second: u64, place: Place) -> u64 {
  scramble(first, place.first_factor, place.first_turn)
    ^ scramble(second, place.second_factor, place.second_turn)
}

// Mixes one more word into all that came before it.
internal inline fn chain(earlier: u64, later: u64) -> u64 { scramble(earlier, spread, 32) ^ later }

// Spreads the bits of one word. In a product, a bit only affects those above it, so a word's top
// byte stays at the top, where another word's could cancel it. Turning the product moves it away.
inline fn scramble(word: u64, factor: u64, turn: Int) -> u64 {
  require 0 <= turn < 64

  (word *% factor).rotate_left(turn)
}

// Cuts a word down to a hash. The index goes by a hash's low bits, and it takes two products for
// every bit of the word to reach those evenly.
inline fn finish(state: u64) -> u32 {
  folded = state.mul_high(spread) ^ (state *% spread)
  u32((folded *% spread) >> 32)
}
