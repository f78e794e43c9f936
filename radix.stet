// Sorts pairs of words as 128-bit numbers, by the bits that differ. No store is in reach here.

import parallel
import u128 { U128 }
import ./bit_keys { BitKey }
import ./buckets
import ./strand { Strand }

internal trait Words { words(self) -> U128 }

Strand is Words {
  inline fn words(self) -> U128 { U128 { high: @head, low: @tail } }
}

// An item is inserted at most this far back. Beyond that, another level is quicker.
const max_insertion_size = 32

// This many items fit in a core's own cache, with a copy of them, and their positions fit in a u16.
const max_cached_size = 1 << 15

const max_digit_bits = 12
const sample_size = 2048

internal fn sort<T: Words + Plain>(edit items: [T]) {
  if items.size <= max_insertion_size {
    for i in 1..items.size { _ = insert(edit items, i) }
    return
  }

  if (every i in 1..items.size { not less(items[i], items[i - 1]) }) { return }

  // allow(may-not-terminate): the items at each level differ in fewer bits, and there are only 128
  if items.size <= max_cached_size {
    sort_in_cache(edit items)
  } else {
    sort_in_buckets(edit items)
  }
}

inline fn less<T: Words + Plain>(a: T, b: T) -> Bool { a.words().less(b.words()) }

// Moves an item back to its place among those before it. Returns false if it gave up on the way.
inline fn insert<T: Words + Plain>(edit items: [T], from: Int) -> Bool {
  item = items[from]
  furthest = max(from - max_insertion_size, 0)
  var at = from
  while at > furthest and less(item, items[at - 1]) {
    items[at] = items[at - 1]
    at -= 1
  }

  items[at] = item
  from - at < max_insertion_size
}

// Splits the items into buckets by their first differing bits, and sorts each bucket by itself.
fn sort_in_buckets<T: Words + Plain>(edit items: [T]) {
  chunks = items.chunks(max_cached_size).list()
  var differing = u128.zero
  for bits in parallel.map(chunks, chunk => differing_bits(chunk, items[0].words())) {
    differing = differing.bit_or(bits)
  }

  key = BitKey<4>.new(differing, max_digit_bits)
  bucket_of = group_keys(items, key)

  // allow(may-not-terminate): a bucket's items differ in fewer bits, and there are only 128
  buckets.split(
    edit items,
    (batch, edit numbers) => number_buckets(batch, key, bucket_of, edit numbers),
    (edit bucket) => sort(edit bucket),
  )
}

// Gives each key a bucket, in order, so that the buckets get about equal shares of a sample.
fn group_keys<T: Words + Plain>(items: [T], key: BitKey<4>) -> List<u8> {
  var counts = List.filled(1 << key.bits, 0), seen = 0
  for i in 0..sample_size {
    counts[key.of(items[i * items.size / sample_size].words())] += 1
  }

  List.filled_by(counts.size, k => {
    // Going by the middle of its share keeps a very common key apart from its neighbors. And
    // however badly the sample misleads, no bucket has both values of the first bit.
    bucket = (seen + counts[k] / 2) * (buckets.count - 2) / sample_size + Int(k >= counts.size / 2)
    seen += counts[k]
    u8(bucket)
  })
}

// The keys have a loop to themselves, so that it's vectorized.
simd fn number_buckets<T: Words + Plain>(
  items: [T],
  key: BitKey<4>,
  bucket_of: [u8],
  edit numbers: [u8],
) {
  require numbers.size == items.size <= buckets.batch_size

  var keys = [u32(0); buckets.batch_size]
  for i, item in items { keys[i] = key.of(item.words()) }
  for i, edit number in numbers { number = bucket_of[keys[i]] }
}

// Orders the items by a key with about twice the bits that it takes to number them. Few then tie on
// it, so there's little left to do, and few branches to mispredict.
fn sort_in_cache<T: Words + Plain>(edit items: [T]) {
  digit_bits = min(max_digit_bits, u64(items.size).bit_width() - 1)
  key = BitKey<6>.new(differing_bits(items, items[0].words()), 2 * digit_bits)
  sort_by_key(edit items, key)

  for i in 1..items.size {
    if not less(items[i], items[i - 1]) or insert(edit items, i) { continue }

    // Too many items tie on this key, so they get a level of their own.
    tie = key.of(items[i].words())
    start = items[..i].partition_point(item => key.of(item.words()) < tie)
    end = i + items[i..].partition_point(item => key.of(item.words()) == tie)
    sort(edit items[start..end])
  }
}

// A counting sort by the key's low digit and then by its high one. The first moves only positions.
simd fn sort_by_key<T: Words + Plain>(edit items: [T], key: BitKey<6>) {
  require items.size <= max_cached_size

  unsorted = items.list()
  keys = unsorted.map(item => key.of(item.words()))
  low_bits = key.bits / 2
  low_mask = (u32(1) << low_bits) - 1

  var lows = List.filled(1 << low_bits, u16(0))
  var highs = List.filled(1 << (key.bits - low_bits), u16(0))
  for k in keys {
    lows[k & low_mask] += 1
    highs[k >> low_bits] += 1
  }

  counts_to_starts(edit lows)
  counts_to_starts(edit highs)

  var order = List.filled(items.size, u16(0))
  for i, k in keys {
    edit next = lows[k & low_mask]
    order[next] = u16(i)
    next += 1
  }

  for i in order {
    edit next = highs[keys[i] >> low_bits]
    items[next] = unsorted[i]
    next += 1
  }
}

inline fn counts_to_starts(edit counts: [u16]) {
  var total: u16 = 0
  for edit count in counts { total += replace(edit count, total) }
}

// Returns the bits in which any item differs from `first`.
simd fn differing_bits<T: Words + Plain>(items: [T], first: U128) -> U128 {
  var high: u64 = 0, low: u64 = 0
  for item in items {
    high |= item.words().high ^ first.high
    low |= item.words().low ^ first.low
  }

  U128 { high, low }
}
