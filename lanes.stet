// Works on the eight bytes of a word at once. A byte is flagged by its top bit.

const ones: u64 = 0x0101_0101_0101_0101
internal const top_bits: u64 = 0x8080_8080_8080_8080

// Long text is compared and hashed in chunks of two words.
internal const chunk_size = 16

internal type Case = lower | upper

// Flags the bytes in `low..=high`. The top bits are cleared first, so no sum carries into the next
// byte.
inline fn flag_range(word: u64, low: u8, high: u8) -> u64 {
  require low <= high < 0x80

  seven_bits = word & ~top_bits
  from_low = seven_bits + ones * u64(0x80 - low)
  past_high = seven_bits + ones * u64(0x7f - high)
  from_low & ~past_high & ~word & top_bits
}

// Returns a bit for each byte that's ASCII whitespace. Bit 0 is for the most significant byte.
internal inline fn space_bits(word: u64) -> u8 {
  claim every i in 0..8 { (((result >> i) & 1) == 1) == lane(word, i).is_space() }

  // The gap is the vertical tab, which std's trim leaves too.
  flags = flag_range(word, '\t', '\n') | flag_range(word, 0x0c, '\r') | flag_range(word, ' ', ' ')

  // The product gathers the eight flags in its top byte.
  u8(((flags >> 7) *% 0x8040_2010_0804_0201) >> 56)
}

// Puts a word's ASCII letters in one case.
internal inline fn to_case(word: u64, case: Case) -> u64 {
  claim every i in 0..8 { lane(result, i) == byte_in_case(lane(word, i), case) }

  wrong = match case {
    :lower => flag_range(word, 'A', 'Z')
    :upper => flag_range(word, 'a', 'z')
  }

  word ^ (wrong >> 2)  // The cases differ by 0x20.
}

// Whether a text can be covered by a chunk at its start, one in its middle and one at its end,
// which may overlap. Most long labels can.
internal inline fn fits_three_chunks(size: Size) -> Bool { chunk_size <= size <= 3 * chunk_size }

// The same as `a == b`, but for the usual sizes of long labels it has no loop or call.
internal inline fn are_equal(a: [u8], b: [u8]) -> Bool {
  require a.size == b.size
  claim result == (a == b)

  if not fits_three_chunks(b.size) { return a == b }
  last = b.size - chunk_size
  (difference(a, b, 0) | difference(a, b, last / 2) | difference(a, b, last)) == 0
}

// Returns zero if this chunk is the same in both.
inline fn difference(a: [u8], b: [u8], at: Int) -> u64 {
  require a.size == b.size, 0 <= at <= a.size - chunk_size
  claim (result == 0) == every i in at..at + chunk_size { a[i] == b[i] }

  (a.load_le64(at) ^ b.load_le64(at)) | (a.load_le64(at + 8) ^ b.load_le64(at + 8))
}

// Whether `to_case` would leave the bytes as they are. The last word may overlap the one before it.
internal inline fn is_in_case(bytes: [u8], case: Case) -> Bool {
  require bytes.size >= 8
  claim result == every byte in bytes { byte_in_case(byte, case) == byte }

  last = bytes.size - 8
  for at in 0..last by 8 {
    if not is_word_in_case(bytes, at, case) { return false }
  }

  is_word_in_case(bytes, last, case)
}

inline fn is_word_in_case(bytes: [u8], at: Int, case: Case) -> Bool {
  require 0 <= at <= bytes.size - 8
  claim result == every i in at..at + 8 { byte_in_case(bytes[i], case) == bytes[i] }

  word = bytes.load_le64(at)
  to_case(word, case) == word
}

// Puts all the ASCII letters in one case. The last word may overlap the one before it.
internal inline fn change_case(edit bytes: [u8], case: Case) {
  require bytes.size >= 8
  claim bytes == in_case(old bytes, case)

  last = bytes.size - 8
  last_word = bytes.load_le64(last)
  proof loaded_word_has_bytes(bytes, last)
  for at in 0..last by 8 {
    invariant every i in 0..bytes.size {
      bytes[i] == if i < at { byte_in_case((old bytes)[i], case) } else { (old bytes)[i] }
    }

    proof loaded_word_has_bytes(bytes, at)
    store_in_case(edit bytes, at, bytes.load_le64(at), case)
  }

  store_in_case(edit bytes, last, last_word, case)
}

inline fn store_in_case(edit bytes: [u8], at: Int, word: u64, case: Case) {
  require 0 <= at <= bytes.size - 8
  claim every i in 0..bytes.size {
    bytes[i]
      == if at <= i < at + 8 { byte_in_case(byte_of(word, i - at), case) } else { (old bytes)[i] }
  }

  bytes.store_le64(at, to_case(word, case))
  proof bytes_in_case(word, case)
}

// The claim on `to_case`, for bytes that are numbered as they're loaded.
proof fn bytes_in_case(word: u64, case: Case) {
  claim every i in 0..8 {
    byte_of(to_case(word, case), i) == byte_in_case(byte_of(word, i), case)
  }

  claim (to_case(word, case) == word)
    == every i in 0..8 { byte_of(to_case(word, case), i) == byte_of(word, i) }
}

internal spec fn in_case(text: [u8], case: Case) -> [u8] {
  text.map(byte => byte_in_case(byte, case))
}

// The rule for one byte, which only claims use.
internal fn byte_in_case(byte: u8, case: Case) -> u8 {
  match case {
    :lower => if 'A' <= byte <= 'Z' { byte + 32 } else { byte }
    :upper => if 'a' <= byte <= 'z' { byte - 32 } else { byte }
  }
}

// Returns one byte of a word, counting from the most significant.
internal fn lane(word: u64, at: Int) -> u8 {
  require 0 <= at < 8

  u8.wrap(word >> (56 - 8 * at))
}
