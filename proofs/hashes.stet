// The lemmas for proving `each_word_counts_in_a_hash`, in proved.stet.

part of hashes

internal proof fn mixing_loses_nothing(shared: u64, a: u64, b: u64, place: Place) {
  require a != b
  claim mix_two_words(shared, a, place) != mix_two_words(shared, b, place)
  claim mix_two_words(a, shared, place) != mix_two_words(b, shared, place)

  spec as_first = scramble(shared, place.first_factor, place.first_turn)
  spec as_second = scramble(shared, place.second_factor, place.second_turn)
  stay_different(a, b, place.first_factor, place.first_turn, as_second)
  stay_different(a, b, place.second_factor, place.second_turn, as_first)
}

internal proof fn chaining_loses_nothing(shared: u64, a: u64, b: u64) {
  require a != b
  claim chain(shared, a) != chain(shared, b) and chain(a, shared) != chain(b, shared)

  stay_different(a, b, spread, 32, shared)
  xors_differ(a, b, scramble(shared, spread, 32))
}

// Two words still differ after they're multiplied, turned and mixed with a third.
proof fn stay_different(a: u64, b: u64, factor: u64, turn: Int, other: u64) {
  require a != b, factor % 2 == 1, 0 <= turn < 64

  spec x = (a *% factor).rotate_left(turn)
  spec y = (b *% factor).rotate_left(turn)
  claim (x ^ other) != (y ^ other) and (other ^ x) != (other ^ y)

  products_differ(a, b, factor)
  turns_differ(a *% factor, b *% factor, turn)
  xors_differ(x, y, other)
}

proof fn xors_differ(a: u64, b: u64, other: u64) {
  require a != b
  claim (a ^ other) != (b ^ other) and (other ^ a) != (other ^ b)
}

proof fn turns_differ(a: u64, b: u64, turn: Int) {
  require a != b, 0 <= turn < 64
  claim a.rotate_left(turn) != b.rotate_left(turn) by { cases turn }
}

proof fn products_differ(a: u64, b: u64, factor: u64) {
  require a != b, factor % 2 == 1
  claim a *% factor != b *% factor

  if a *% factor == b *% factor {
    spec wraps = Int(a.mul_high(factor)) - Int(b.mul_high(factor))
    odd_factor_cancels(Int(a) - Int(b), Int(factor), wraps, 64)
  }
}

spec fn two_to(bits: Int) -> Int {
  decreases bits

  if bits <= 0 { 1 } else { 2 * two_to(bits - 1) }
}

// An odd factor can't make a small number into a multiple of a power of two.
proof fn odd_factor_cancels(n: Int, factor: Int, times: Int, bits: Int) {
  require bits >= 0, factor % 2 == 1, -two_to(bits) < n < two_to(bits)
  require n * factor == times * two_to(bits)
  claim n == 0
  decreases bits

  if bits > 0 { odd_factor_cancels(n / 2, factor, times, bits - 1) }
}
