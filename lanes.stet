// Works on the eight bytes of a word at once. A byte is flagged by its top bit.

const ones: u64 = 0x0101_0101_0101_0101
const top_bits: u64 = 0x8080_8080_8080_8080

// Flags the bytes in `low..=high`. The top bits are cleared first, so no sum carries into the next
// byte.
inline fn flag_range(word: u64, low: u8, high: u8) -> u64 {
  require low <= high < 0x80

  seven_bits = word & ~top_bits
  from_low = seven_bits + ones * u64(0x80 - low)
  past_high = seven_bits + ones * u64(0x7f - high)
  from_low & ~past_high & ~word & top_bits
}

// Returns a bit for each byte that's ASCII whitespace. Bit 0 is for the most significant byte.
internal inline fn space_bits(word: u64) -> u8 {
  claim every i in 0..8 { (((result >> i) & 1) == 1) == lane(word, i).is_space() }

  // The gap is the vertical tab, which std's trim leaves too.
  flags = flag_range(word, '\t', '\n') | flag_range(word, 0x0c, '\r') | flag_range(word, ' ', ' ')

  // The product gathers the eight flags in its top byte.
  u8(((flags >> 7) *% 0x8040_2010_0804_0201) >> 56)
}

// Returns one byte of a word, counting from the most significant.
internal fn lane(word: u64, at: Int) -> u8 {
  require 0 <= at < 8

  u8.wrap(word >> (56 - 8 * at))
}
