// Hashes of text, for a dictionary. Every byte counts. They have no secret key, so anyone can find
// texts that collide.

import ./strand { Strand }

// These are arbitrary odd numbers, with about half of their bits set.
const first_salt: u64 = 0xa076_1d64_78bd_642f
const second_salt: u64 = 0xe703_7ed1_a0b4_28db
const spread: u64 = 0x9e37_79b9_7f4a_7c15

// Whether this is the hash of a text, given a strand that stands for it.
internal spec fn is_hash(hash: u32, s: Strand, text: [u8]) -> Bool {
  s.size() == text.size and hash == if s.is_inline() { of_short(s) } else { of_long(text) }
}

// Hashes an inline strand by its words, which are always the same for one text.
internal inline fn of_short(s: Strand) -> u32 { finish(mix(s.head, s.tail)) }

// Hashes the text of a long strand. Three blocks that may overlap cover the usual sizes, with no
// loop, and none of their products waits for another.
internal inline fn of_long(text: [u8]) -> u32 {
  require text.size > strand.max_inline_size
  claim never panics

  if text.size < 16 or text.size > 48 { return finish(mix_all(text)) }
  last = text.size - 16
  ends = (mix_block(text, 0) +% u64(text.size)) ^ mix_block(text, last).rotate_left(42)
  finish(ends ^ mix_block(text, last / 2).rotate_left(21))
}

inline fn mix_block(text: [u8], at: Int) -> u64 {
  require 0 <= at <= text.size - 16

  mix(text.load_le64(at), text.load_le64(at + 8))
}

// Takes sixteen bytes at a time. The last words may overlap those before them.
// `simd` keeps it from being inlined, where its loop would take registers from the usual sizes.
simd fn mix_all(text: [u8]) -> u64 {
  require text.size >= 8

  last = max(text.size - 16, 0)
  var state = u64(text.size) *% spread
  for at in 0..last by 16 {
    state = mix(text.load_le64(at), text.load_le64(at + 8) ^ state)
  }

  mix(text.load_le64(last), text.load_le64(text.size - 8) ^ state)
}

// Folds the two halves of a 128-bit product together.
inline fn mix(first: u64, second: u64) -> u64 {
  (a, b) = (first ^ first_salt, second ^ second_salt)
  a.mul_high(b) ^ (a *% b)
}

// Whatever two texts share in one word, any difference in the other gets through.
pub proof fn each_word_counts(shared: u64, a: u64, b: u64) {
  require a != b
  claim mix(shared, a) != mix(shared, b)
  claim mix(a, shared) != mix(b, shared)
}

inline fn finish(state: u64) -> u32 { u32((state *% spread) >> 32) }
