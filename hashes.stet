// Hashes of text, for a dictionary. Every byte counts. They have no secret key, so anyone can find
// texts that collide.
//
// Each word is only ever multiplied by a constant, since other text could wipe it out.

part proofs/hashes

import ./strand { Strand }

// These are arbitrary odd numbers, with about half of their bits set.
const spread: u64 = 0x9e37_79b9_7f4a_7c15

const factors: [u64; 6] = [
  0xf836_46bf_0324_aac3, 0xb625_8a84_3b57_6639,
  0xbb7c_d907_8921_20dd, 0xc52e_f761_0536_bc6d,
  0xb956_629f_35d8_5603, 0xa9a8_430f_95bc_1177,
]

// A word's top byte only reaches the top of its product. These turn each product's top to a place
// of its own, so that two words' top bytes can't cancel.
const turns: [Int; 6] = [21, 43, 0, 32, 11, 53]

// Each of three blocks has its own pair of factors and turns.
type Block = Int where 0 <= it < 3

// Whether this is the hash of a text, given a strand that stands for it.
internal spec fn is_hash(hash: u32, s: Strand, text: [u8]) -> Bool {
  s.size() == text.size and hash == if s.is_inline() { of_short(s) } else { of_long(text) }
}

// Hashes an inline strand by its words, which are always the same for one text. The tail needs no
// product, since the top of the head's is turned to the half that has no text.
internal inline fn of_short(s: Strand) -> u32 { finish(chain(s.head, s.tail)) }

// Hashes the text of a long strand. Three blocks that may overlap cover the usual sizes, with no
// loop, and none of their products waits for another.
internal inline fn of_long(text: [u8]) -> u32 {
  require text.size > strand.max_inline_size
  claim never panics

  if text.size < 16 or text.size > 48 { return finish(mix_all(text)) }
  last = text.size - 16
  ends = (mix_block(text, 0, 0) +% u64(text.size)) ^ mix_block(text, last, 2)
  finish(ends ^ mix_block(text, last / 2, 1))
}

inline fn mix_block(text: [u8], at: Int, block: Block) -> u64 {
  require 0 <= at <= text.size - 16

  mix(text.load_le64(at), text.load_le64(at + 8), block)
}

// Takes sixteen bytes at a time. The last words may overlap those before them.
// `simd` keeps it from being inlined, where its loop would take registers from the usual sizes.
simd fn mix_all(text: [u8]) -> u64 {
  require text.size >= 8

  last = max(text.size - 16, 0)
  var state = u64(text.size)
  for at in 0..last by 16 {
    state = chain(state, mix(text.load_le64(at), text.load_le64(at + 8)))
  }

  chain(state, mix(text.load_le64(last), text.load_le64(text.size - 8)))
}

inline fn mix(first: u64, second: u64, block: Block = 0) -> u64 {
  scramble(first, 2 * block) ^ scramble(second, 2 * block + 1)
}

inline fn scramble(word: u64, place: Int) -> u64 {
  require 0 <= place < factors.size

  (word *% factors[place]).rotate_left(turns[place])
}

inline fn chain(earlier: u64, later: u64) -> u64 { (earlier *% spread).rotate_left(32) ^ later }

// The index goes by a hash's low bits. It takes two products for every bit to reach those evenly.
inline fn finish(state: u64) -> u32 {
  folded = state.mul_high(spread) ^ (state *% spread)
  u32((folded *% spread) >> 32)
}

// Whatever two texts share in one word, any difference in the other gets through.
pub proof fn each_word_counts(shared: u64, a: u64, b: u64, block: Block) {
  require a != b
  claim mix(shared, a, block) != mix(shared, b, block)
  claim mix(a, shared, block) != mix(b, shared, block)
  claim chain(shared, a) != chain(shared, b)
  claim chain(a, shared) != chain(b, shared)

  spec (first, second) = (2 * block, 2 * block + 1)
  stay_different(a, b, factors[first], turns[first], scramble(shared, second))
  stay_different(a, b, factors[second], turns[second], scramble(shared, first))
  stay_different(a, b, spread, 32, shared)
  xors_differ(a, b, (shared *% spread).rotate_left(32))
}
