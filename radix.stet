// Sorts pairs of words as 128-bit numbers, by the bits that differ. No store is in reach here.

part proofs/radix

import parallel
import u128 { U128 }
import ./bit_keys { BitKey, differ_within }
import ./buckets { Splitter }
import ./proofs/counting
import ./proofs/shuffles
import ./strand { Strand }

internal trait Words { words(self) -> U128 }

internal spec fn value<T: Words + Plain>(item: T) -> Int { item.words().value() }

internal spec fn is_sorted<T: Words + Plain>(items: [T]) -> Bool {
  every j in 0..items.size {
    every i in 0..j { value(items[i]) <= value(items[j]) }
  }
}

Strand is Words {
  inline fn words(self) -> U128 { U128 { high: @head, low: @tail } }
}

// An item is inserted at most this far back. Beyond that, another level is quicker.
const max_insertion_size = 32

// This many items fit in a core's own cache, with a copy of them, and their positions fit in a u16.
const max_cached_size = 1 << 15

const max_digit_bits = 12
const sample_size = 2048

// The items at each level differ in fewer bits than those above, and there are only this many.
const max_levels = 128

internal fn sort<T: Words + Plain>(edit items: [T], levels_left: Size = max_levels) {
  claim is_permutation(items, old items) and is_sorted(items)
  decreases (levels_left, 0)

  if items.size <= max_insertion_size { return insertion_sort(edit items) }
  if is_in_order(items) { return }
  if levels_left == 0 { panic("items that differ in no bit are in order") }

  // allow(deep-input): there are at most `max_levels`
  if items.size <= max_cached_size {
    sort_in_cache(edit items, levels_left - 1)
  } else {
    sort_in_buckets(edit items, levels_left - 1)
  }
}

inline fn is_in_order<T: Words + Plain>(items: [T]) -> Bool {
  claim if result { is_sorted(items) }

  for j in 1..items.size {
    if less(items[j], items[j - 1]) { return false }
  }

  true
}

inline fn insertion_sort<T: Words + Plain>(edit items: [T]) {
  require items.size <= max_insertion_size
  claim is_permutation(items, old items) and is_sorted(items)

  for i in 1..items.size { _ = insert(edit items, i) }
}

inline fn less<T: Words + Plain>(a: T, b: T) -> Bool {
  claim result == (value(a) < value(b))

  a.words().less(b.words())
}

// Moves an item back to its place among those before it. Returns where it went, since it gives
// up after a while.
inline fn insert<T: Words + Plain>(edit items: [T], from: Size) -> Size {
  require from < items.size
  spec moved = (old items)[from]
  claim result <= from <= result + max_insertion_size
  claim is_permutation(items, old items)
  claim is_inserted(items, old items, from, result)
  claim every i in result..from { value(moved) < value((old items)[i]) }
  claim if from - result < max_insertion_size and is_sorted((old items)[..from]) {
    is_sorted(items[..from + 1])
  }

  item = items[from]
  furthest = max(from - max_insertion_size, 0)
  var at = from
  while at > furthest and less(item, items[at - 1]) {
    invariant is_permutation(items.with_item_at(at, item), old items)

    spec earlier = items.with_item_at(at, item)
    items[at] = items[at - 1]
    at -= 1
    prove identical(items.with_item_at(at, item), earlier.swapped(at, at + 1))
  }

  items[at] = item
  at
}

// Splits the items into buckets by their first differing bits, and sorts each bucket by itself.
fn sort_in_buckets<T: Words + Plain>(edit items: [T], levels_left: Size = max_levels) {
  require items.size > 0
  claim is_permutation(items, old items) and is_sorted(items)
  decreases (levels_left, 1)

  differing = differing_bits_in_parts(items)
  key = BitKey<4>.new(differing, max_digit_bits)
  proof key_fits_items(key, items, items[0].words(), differing)
  splitter = Splitter { key, bucket_of: group_keys(items, key) }
  proof buckets_keep_order(splitter, items)

  split = buckets.split(edit items, splitter)
  spec unfinished = items
  proof buckets.all_are_below(old items, splitter)

  parallel.parts(edit items, split.bounds, (bucket, edit part) => {
    invariant 0 <= split.bounds[bucket] <= items.size and is_sorted(items[..split.bounds[bucket]])
    invariant is_permutation(items[..split.bounds[bucket]], splitter.pick_below(old items, bucket))
    invariant identical(items[split.bounds[bucket]..], unfinished[split.bounds[bucket]..])

    spec done = items[..split.bounds[bucket]]
    prove identical(part, unfinished[split.bounds[bucket]..split.bounds[bucket + 1]])
    prove split.is_ready(bucket, unfinished, splitter.pick(old items, bucket))
    split.top_up(bucket, edit part)

    // allow(may-not-terminate): the levels run out here too, but `decreases` isn't followed into a
    // parallel loop
    sort(edit part, levels_left)
    proof adds_bucket(splitter, old items, done, part, bucket)
  })
}

fn differing_bits_in_parts<T: Words + Plain>(items: [T]) -> U128 {
  require items.size > 0
  claim every item in items { differ_within(item.words(), items[0].words(), result) }

  first = items[0].words()
  parts = parallel.filled_by(
    items.size.ceil_div(max_cached_size),
    i => differing_bits(items.chunk_up_to(i, max_cached_size), first),
  )
  var differing = u128.zero
  for done, bits in parts {
    invariant every i in 0..min(done * max_cached_size, items.size) {
      differ_within(items[i].words(), first, differing)
    }

    differing = differing.bit_or(bits)
  }

  differing
}

// Gives each key a bucket, in order, so that the buckets get about equal shares of a sample.
fn group_keys<T: Words + Plain>(items: [T], key: BitKey<4>) -> List<u8> {
  claim result.size == 1 << key.bits and is_rising(result)

  var counts = List<Size>.filled(1 << key.bits, 0), seen: Size = 0, bucket_of = List<u8>()
  for i in 0..sample_size {
    counts[key.of(items[i * items.size / sample_size].words())] += 1
  }

  for k, share in counts {
    // Going by the middle of its share keeps a very common key apart from its neighbors. And
    // however badly the sample misleads, no bucket has both values of the first bit.
    bucket_of.push(
      u8((seen + share / 2) * (buckets.count - 2) / sample_size + Int(k >= counts.size / 2))
    )
    seen += share
  }

  bucket_of
}

// Orders the items by a key with about twice the bits that it takes to number them. Few then tie on
// it, so there's little left to do, and few branches to mispredict.
fn sort_in_cache<T: Words + Plain>(edit items: [T], levels_left: Size) {
  require max_insertion_size < items.size <= max_cached_size
  claim is_permutation(items, old items) and is_sorted(items)
  decreases (levels_left, 2)

  digit_bits = min(max_digit_bits, u64(items.size).bit_width() - 1)
  differing = differing_bits(items, items[0].words())
  key = BitKey<6>.new(differing, 2 * digit_bits)
  proof key_fits_items(key, items, items[0].words(), differing)
  sort_by_key(edit items, key)
  proof key_still_fits(key, items, old items)

  for i in 1..items.size {
    invariant is_permutation(items, old items) and is_sorted(items[..i])

    // Items only move among those with the same key.
    invariant is_sorted_by(key, items)

    if less(items[i], items[i - 1]) { settle(edit items, i, key, levels_left) }
  }
}

// Puts an item in its place among those before it, which it can only pass if they tie on the key.
inline fn settle<T: Words + Plain>(edit items: [T], i: Size, key: BitKey<6>, levels_left: Size) {
  require i < items.size <= max_cached_size
  proved require is_sorted(items[..i]), is_sorted_by(key, items), fits(key, items)
  claim is_permutation(items, old items) and is_sorted(items[..i + 1])
  claim is_sorted_by(key, items) and fits(key, items)
  decreases (levels_left, 1)

  at = insert(edit items, i)
  proof passes_only_ties(key, items, old items, i, at)
  proof key_still_fits(key, items, old items)
  if i - at < max_insertion_size { return }

  // Too many items tie on this key, so they get a level of their own.
  (start, end) = tied_range(items, i, key)
  spec unsorted = items
  sort(edit items[start..end], levels_left)
  proof sorts_ties(key, items, unsorted, start, end)
}

// Returns the range of the items that have the same key as one of them.
inline fn tied_range<T: Words + Plain>(items: [T], i: Size, key: BitKey<6>) -> (Size, Size) {
  require i < items.size
  proved require is_sorted_by(key, items)
  claim result.0 <= i < result.1 <= items.size
  claim every j in 0..items.size {
    (result.0 <= j < result.1) == (key_of(key, items[j]) == key_of(key, items[i]))
  }

  tie = key.of(items[i].words())
  start = items[..i].partition_point(item => key.of(item.words()) < tie)
  end = i + items[i..].partition_point(item => key.of(item.words()) == tie)
  (start, end)
}

// A counting sort by the key's low digit and then by its high one. The first moves only positions.
simd fn sort_by_key<T: Words + Plain>(edit items: [T], key: BitKey<6>) {
  require items.size <= max_cached_size
  claim is_permutation(items, old items) and is_sorted_by(key, items)

  unsorted = items.list()
  keys = unsorted.map(item => key.of(item.words()))
  low_bits = key.bits / 2
  low_mask = (u32(1) << low_bits) - 1
  spec low_digits = keys.map(k => Int(k & low_mask))
  spec high_digits = keys.map(k => Int(k >> low_bits))

  var lows = List.filled(1 << low_bits, u16(0))
  var highs = List.filled(1 << (key.bits - low_bits), u16(0))
  for i, k in keys {
    count_digit(edit lows, Int(k & low_mask), proof_only(low_digits[..i]))
    count_digit(edit highs, Int(k >> low_bits), proof_only(high_digits[..i]))
  }

  counts_to_starts(edit lows, proof_only(low_digits))
  var order = List.filled(items.size, u16(0))
  for i, k in keys {
    invariant every j in 0..i { order[counting.slot(low_digits, j)] == j }

    order[take_slot(edit lows, Int(k & low_mask), proof_only(low_digits), proof_only(i))] = u16(i)
  }

  spec by_low = counting.sources(low_digits)
  spec digits = reordered(high_digits, by_low)
  proof counting.sorts_stably(low_digits)
  proof same_counts(highs, high_digits, by_low)

  counts_to_starts(edit highs, proof_only(digits))
  for done, i in order {
    invariant has_next_slots(highs, digits, done)

    items[take_slot(edit highs, Int(keys[i] >> low_bits), proof_only(digits), proof_only(done))] =
      unsorted[i]
  }

  proof two_passes_sort(items, unsorted, low_digits, high_digits)
  prove every j in 0..items.size {
    every i in 0..j { key_of(key, items[i]) <= key_of(key, items[j]) }
  } by {
    from = final_sources(low_digits, high_digits)
    digits_give_order(keys[from[i]], keys[from[j]], low_bits)
  }
}

inline fn count_digit(edit counts: [u16], digit: Int, counted: ProofOnly<List<Int>>) {
  proved require has_counts(counts, counted)
  claim has_counts(counts, counted + [digit])

  counts[digit] += 1
}

inline fn take_slot(
  edit slots: [u16],
  digit: Int,
  digits: ProofOnly<List<Int>>,
  i: ProofOnly<Int>,
) -> u16 {
  proved require 0 <= i < digits.size, digits[i] == digit, has_next_slots(slots, digits, i)
  claim result == counting.slot(digits, i)
    and result < digits.size
    and has_next_slots(slots, digits, i + 1)
  claim every j in 0..i {
    0 <= counting.slot(digits, j) < digits.size and counting.slot(digits, j) != result
  }

  proof counting.slots_are_a_shuffle(digits)
  edit next = slots[digit]
  next += 1
  next - 1
}

inline fn counts_to_starts(edit counts: [u16], digits: ProofOnly<List<Int>>) {
  proved require has_counts(counts, digits)
  claim has_next_slots(counts, digits, 0)

  var total: u16 = 0
  for digit in 0..counts.size {
    invariant total == counting.first_slot(digits, digit)

    total += replace(edit counts[digit], total)
  }
}

// Returns the bits in which any item differs from `first`.
simd fn differing_bits<T: Words + Plain>(items: [T], first: U128) -> U128 {
  claim every item in items { differ_within(item.words(), first, result) }

  var high: u64 = 0, low: u64 = 0
  for item in items {
    high |= item.words().high ^ first.high
    low |= item.words().low ^ first.low
  }

  U128 { high, low }
}
