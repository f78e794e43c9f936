// Works on the eight bytes of a word at once. A byte is flagged by its top bit.

const ones: u64 = 0x0101_0101_0101_0101
internal const top_bits: u64 = 0x8080_8080_8080_8080

internal type Case = lower | upper

// Flags the bytes in `low..=high`. The top bits are cleared first, so no sum carries into the next
// byte.
inline fn flag_range(word: u64, low: u8, high: u8) -> u64 {
  require low <= high < 0x80

  seven_bits = word & ~top_bits
  from_low = seven_bits + ones * u64(0x80 - low)
  past_high = seven_bits + ones * u64(0x7f - high)
  from_low & ~past_high & ~word & top_bits
}

// Returns a bit for each byte that's ASCII whitespace. Bit 0 is for the most significant byte.
internal inline fn space_bits(word: u64) -> u8 {
  claim every i in 0..8 { (((result >> i) & 1) == 1) == lane(word, i).is_space() }

  // The gap is the vertical tab, which std's trim leaves too.
  flags = flag_range(word, '\t', '\n') | flag_range(word, 0x0c, '\r') | flag_range(word, ' ', ' ')

  // The product gathers the eight flags in its top byte.
  u8(((flags >> 7) *% 0x8040_2010_0804_0201) >> 56)
}

// Puts a word's ASCII letters in one case.
internal inline fn to_case(word: u64, case: Case) -> u64 {
  claim every i in 0..8 { lane(result, i) == byte_in_case(lane(word, i), case) }

  wrong = match case {
    :lower => flag_range(word, 'A', 'Z')
    :upper => flag_range(word, 'a', 'z')
  }

  word ^ (wrong >> 2)  // The cases differ by 0x20.
}

// Whether `to_case` would leave the bytes as they are. The last word may overlap the one before it.
internal inline fn is_in_case(bytes: [u8], case: Case) -> Bool {
  require bytes.size >= 8

  last = bytes.size - 8
  for at in 0..last by 8 {
    word = bytes.load_le64(at)
    if to_case(word, case) != word { return false }
  }

  to_case(bytes.load_le64(last), case) == bytes.load_le64(last)
}

// Puts all the ASCII letters in one case. The last word may overlap the one before it.
internal inline fn change_case(edit bytes: [u8], case: Case) {
  require bytes.size >= 8

  last = bytes.size - 8
  last_word = bytes.load_le64(last)
  for at in 0..last by 8 { bytes.store_le64(at, to_case(bytes.load_le64(at), case)) }
  bytes.store_le64(last, to_case(last_word, case))
}

// The rule for one byte, which only claims use.
internal fn byte_in_case(byte: u8, case: Case) -> u8 {
  match case {
    :lower => if 'A' <= byte <= 'Z' { byte + 32 } else { byte }
    :upper => if 'a' <= byte <= 'z' { byte - 32 } else { byte }
  }
}

// Returns one byte of a word, counting from the most significant.
internal fn lane(word: u64, at: Int) -> u8 {
  require 0 <= at < 8

  u8.wrap(word >> (56 - 8 * at))
}
