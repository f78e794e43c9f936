// Picks out the bits that tell 128-bit numbers apart.
//
// Text leaves many bits the same in every string, such as a shared prefix or the top three bits of
// a lower-case letter. A key leaves those out, so a few bits of it are worth many of the text.

part proofs/bit_keys

import u128 { U128 }

type Shift = Int where 0 <= it < 64
internal type KeyBits = Int where 1 <= it <= 32

// Takes the first bits that differ, in up to `runs` runs, and puts them side by side. They all come
// from one window of 64 bits, which starts `skip` bits into one of the words.
internal type BitKey<runs> {
  internal readonly bits: KeyBits,
  is_in_low: Bool,
  skip: Shift,
  shifts: [Shift; runs],
  masks: [u64; runs],
}
  claim every mask in @masks { mask >> @bits == 0 }

// Of numbers that differ only in these bits, those with different keys are in their keys' order.
internal fn BitKey.new(differing: U128, max_bits: KeyBits) -> BitKey<runs> {
  require differing != u128.zero
  claim result.bits <= max_bits
  claim result.keeps_order(differing)

  is_in_low = differing.high == 0
  skip: Shift = (if is_in_low { differing.low } else { differing.high }).leading_zeros()
  all = window_of(differing, is_in_low, skip)
  bits = count_bits(all, runs, max_bits)

  // Each run goes above those that come after it.
  var shifts: [Shift; runs] = [0; runs], masks = [u64(0); runs], left = all, below: Int = bits
  for run in 0..runs {
    invariant 0 <= below <= bits and every mask in masks { mask >> bits == 0 }
    invariant is_key_so_far(shifts, masks, run, all, left, below)

    spec earlier = (shifts, masks, left, below)
    if left != 0 and below > 0 {
      (start, width) = top_run(left, below)
      below -= width
      shifts[run] = start - below
      masks[run] = run_mask(width, below, bits)
      left = bits_below(left, start)
      proof adds_run(earlier.0, earlier.1, shifts, masks, run, all, earlier.2, start, width, below)
    }
  }

  key = BitKey<runs> { bits, is_in_low, skip, shifts, masks }
  prove every a: U128 {
    every b: U128 {
      if are_in_order(a, b, differing) { key.of(a) <= key.of(b) }
    }
  } by {
    windows_keep_order(a, b, differing, is_in_low, skip)
  }

  key
}

// Returns how many of a word's set bits are in its first runs, up to a limit.
fn count_bits(word: u64, runs: Int, max_bits: KeyBits) -> KeyBits {
  claim result <= max_bits

  var left = word, bits = 0
  for _ in 0..runs {
    if left == 0 or bits == max_bits { break }
    (start, width) = top_run(left, max_bits - bits)
    bits += width
    left = bits_below(left, start)
  }

  bits
}

// Returns where a word's first run of set bits starts, and its width, up to a limit.
inline fn top_run(word: u64, max_width: KeyBits) -> (Shift, KeyBits) {
  require word != 0
  claim result.1 <= max_width and result.0 + result.1 == word.bit_width()

  end = word.bit_width()
  width = min(max_width, (~(word <<% (64 - end))).leading_zeros())
  (end - width, width)
}

inline fn run_mask(width: KeyBits, below: Int, bits: KeyBits) -> u64 {
  require 0 <= below <= bits - width
  claim result >> bits == 0

  ((u64(1) << width) - 1) << below
}

inline fn bits_below(word: u64, at: Shift) -> u64 { word & ~(u64.max_value() <<% at) }

inline fn window_of(number: U128, is_in_low: Bool, skip: Shift) -> u64 {
  first = if is_in_low { number.low } else { number.high }
  (first <<% skip) | ((number.low >> 1) >> (63 - skip))
}

internal inline fn BitKey.of(self, number: U128) -> u32 {
  claim result == key_of(@shifts, @masks, runs, window_of(number, @is_in_low, @skip))
  claim u64(result) >> @bits == 0

  window = window_of(number, @is_in_low, @skip)
  var key: u64 = 0
  for run in 0..runs {
    proof stays_below(key, window >> @shifts[run], @masks[run], @bits)
    key |= (window >> @shifts[run]) & @masks[run]
  }

  u32.wrap(key)
}

// Whether a greater number never has a lesser key, if the two differ only in these bits.
internal spec fn BitKey.keeps_order(self, differing: U128) -> Bool {
  every a: U128 {
    every b: U128 {
      if are_in_order(a, b, differing) { @of(a) <= @of(b) }
    }
  }
}

internal spec fn are_in_order(a: U128, b: U128, differing: U128) -> Bool {
  (a.high < b.high or (a.high == b.high and a.low <= b.low)) and differ_within(a, b, differing)
}

internal spec fn differ_within(a: U128, b: U128, differing: U128) -> Bool {
  ((a.high ^ b.high) & ~differing.high) == 0 and ((a.low ^ b.low) & ~differing.low) == 0
}
