// Picks out the bits that tell 128-bit numbers apart.
//
// Text leaves many bits the same in every string, such as a shared prefix or the top three bits of
// a lower-case letter. A key leaves those out, so a few bits of it are worth many of the text.

import u128 { U128 }

type Shift = Int where 0 <= it < 64

// Takes the first bits that differ, in up to `runs` runs, and puts them side by side. They all come
// from one window of 64 bits, which starts `skip` bits into one of the words.
internal type BitKey<runs> {
  internal readonly bits: Int,
  is_in_low: Bool,
  skip: Shift,
  shifts: [Shift; runs],
  masks: [u64; runs],
}

// Of numbers that differ only in these bits, those with different keys are in their keys' order.
internal fn BitKey.new(differing: U128, max_bits: Int) -> BitKey<runs> {
  require differing != u128.zero, 1 <= max_bits <= 32

  same = differing.leading_zeros()
  var left = differing.shl(same).high, bits = 0, starts = [0; runs], widths = [0; runs]
  for run in 0..runs {
    if left == 0 { break }
    end = left.bit_width()
    widths[run] = min(max_bits - bits, (~(left <<% (64 - end))).leading_zeros())
    starts[run] = end - widths[run]
    bits += widths[run]
    left &= ~(u64.max_value() <<% starts[run])
    if bits == max_bits { break }
  }

  // Each run goes above those that come after it.
  var shifts: [Shift; runs] = [0; runs], masks = [u64(0); runs], below = bits
  for run in 0..runs {
    below -= widths[run]
    shifts[run] = starts[run] - below
    masks[run] = ((u64(1) << widths[run]) - 1) << below
  }

  BitKey { bits, is_in_low: same >= 64, skip: same % 64, shifts, masks }
}

internal inline fn BitKey.of(self, number: U128) -> u32 {
  first = if @is_in_low { number.low } else { number.high }
  window = (first <<% @skip) | ((number.low >> 1) >> (63 - @skip))
  var key: u64 = 0
  for run in 0..runs { key |= (window >> @shifts[run]) & @masks[run] }
  u32.wrap(key)
}
