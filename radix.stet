// Sorts inline strands as 128-bit numbers, most significant bits first. No store is in reach here.
//
// Text leaves many bits the same in every string, such as a shared prefix or the top three bits of
// a lower-case letter. So each pass looks for the bits that differ, and buckets the strands by
// those.

import sorted
import ./strand { Strand, words_less }

// Below this, setting up the buckets costs more than it saves.
const min_radix_size = 4096

// A bucket no larger than this is finished by insertion.
const max_insertion_size = 24

const max_digit_bits = 11
const max_buckets = 1 << max_digit_bits

// Each level of the recursion uses up the bits of its digit, and there are only 128. So the levels'
// buckets need no more room than this many full-sized sets.
const bucket_sets = 128 / max_digit_bits + 1

internal fn sort(edit strands: [Strand]) {
  if strands.size < min_radix_size { return sorted.sort_unstable(edit strands, words_less) }
  if (every i in 1..strands.size { not words_less(strands[i], strands[i - 1]) }) { return }
  sort_by_digits(edit strands)
}

fn sort_by_digits(edit strands: [Strand]) {
  var scratch = List.filled(strands.size, Strand.empty())
  var buckets = List.filled(bucket_sets * max_buckets, 0)
  sort_level(edit strands, edit scratch, edit buckets)
}

// Up to two runs of bits from one word, which are put side by side to number a bucket.
type Digit { high_shift: Int, high_mask: u64, low_shift: Int, low_mask: u64 }

// Takes the first run of differing bits, and fills up from the next bit that differs. Two words
// that have different digits are then in the order of their digits.
fn Digit.new(differing: u64, max_bits: Int) -> Digit {
  require differing != 0, 1 <= max_bits <= max_digit_bits

  high_end = differing.bit_width()
  high_bits = min(max_bits, (~(differing <<% (64 - high_end))).leading_zeros())
  high_start = high_end - high_bits
  low_end = (differing & ((u64(1) << high_start) - 1)).bit_width()
  low_bits = min(max_bits - high_bits, low_end)
  Digit {
    high_shift: high_start - low_bits,
    high_mask: ((u64(1) << high_bits) - 1) << low_bits,
    low_shift: low_end - low_bits,
    low_mask: (u64(1) << low_bits) - 1,
  }
}

fn Digit.bucket_count(self) -> Int { Int(@high_mask | @low_mask) + 1 }

inline fn Digit.of(self, word: u64) -> Int {
  Int(((word >> @high_shift) & @high_mask) | ((word >> @low_shift) & @low_mask))
}

fn sort_level(edit strands: [Strand], edit scratch: [Strand], edit buckets: [Int]) {
  (heads_differ, tails_differ) = differing_bits(strands)
  if heads_differ == 0 and tails_differ == 0 { return }

  differing = if heads_differ != 0 { heads_differ } else { tails_differ }
  digit = Digit.new(differing, min(max_digit_bits, u64(strands.size).bit_width()))
  count = digit.bucket_count()
  if heads_differ != 0 {
    distribute(strands, edit scratch, edit buckets[..count], s => digit.of(s.head))
  } else {
    distribute(strands, edit scratch, edit buckets[..count], s => digit.of(s.tail))
  }

  strands.copy_from(scratch[..strands.size])

  // Small buckets that are next to each other get one insertion sort between them.
  var start = 0, sorted_end = 0
  for bucket in 0..count {
    end = buckets[bucket]
    if end - start > max_insertion_size {
      insertion_sort(edit strands[sorted_end..start])

      // allow(may-not-terminate): a bucket's strands differ in fewer bits, and there are only 128
      sort_level(edit strands[start..end], edit scratch, edit buckets[count..])
      sorted_end = end
    }

    start = end
  }

  insertion_sort(edit strands[sorted_end..])
}

// Returns the bits of each word that aren't the same in all the strands.
simd fn differing_bits(strands: [Strand]) -> (u64, u64) {
  first = strands.first() else return (0, 0)
  var heads: u64 = 0, tails: u64 = 0
  for s in strands {
    heads |= s.head ^ first.head
    tails |= s.tail ^ first.tail
  }

  (heads, tails)
}

// Copies the strands to `out` in the order of their buckets, and leaves where each ends in `ends`.
simd fn distribute(
  strands: [Strand],
  edit out: [Strand],
  edit ends: [Int],
  bucket_of: fn(Strand) -> Int,
) {
  ends.fill(0)
  for s in strands { ends[bucket_of(s)] += 1 }

  var total = 0
  for edit end in ends { total += replace(edit end, total) }

  for s in strands {
    edit end = ends[bucket_of(s)]
    out[end] = s
    end += 1
  }
}

inline fn insertion_sort(edit strands: [Strand]) {
  for i in 1..strands.size {
    s = strands[i]
    var at = i
    while at > 0 and words_less(s, strands[at - 1]) {
      strands[at] = strands[at - 1]
      at -= 1
    }

    strands[at] = s
  }
}
