// The terms and lemmas for proving that the radix sort sorts.

part of radix

// Whether the item at `from` has been moved back to `to`.
internal spec fn is_inserted<T: Exact>(items: [T], before: [T], from: Int, to: Int) -> Bool {
  items.size == before.size and 0 <= to <= from < items.size and every i in 0..items.size {
    identical(items[i], before[if i == to { from } else if to < i <= from { i - 1 } else { i }])
  }
}

spec fn key_of<T: Words + Plain, runs>(key: BitKey<runs>, item: T) -> Int {
  Int(key.of(item.words()))
}

spec fn is_sorted_by<T: Words + Plain, runs>(key: BitKey<runs>, items: [T]) -> Bool {
  every j in 0..items.size {
    every i in 0..j { key_of(key, items[i]) <= key_of(key, items[j]) }
  }
}

// Whether a greater item never has a lesser key.
spec fn fits<T: Words + Plain, runs>(key: BitKey<runs>, items: [T]) -> Bool {
  opaque

  every a in items {
    every b in items {
      if value(a) <= value(b) { key_of(key, a) <= key_of(key, b) }
    }
  }
}

proof fn both_near(a: U128, b: U128, first: U128, differing: U128) {
  require differ_within(a, first, differing), differ_within(b, first, differing)
  claim differ_within(a, b, differing)
}

proof fn key_fits_items<T: Words + Plain, runs>(
  key: BitKey<runs>,
  items: [T],
  first: U128,
  differing: U128,
) {
  require key.keeps_order(differing),
    every item in items { differ_within(item.words(), first, differing) }
  claim fits(key, items)

  prove every a in items {
    every b in items {
      if value(a) <= value(b) { key_of(key, a) <= key_of(key, b) }
    }
  } by {
    both_near(a.words(), b.words(), first, differing)
  }
}

proof fn key_still_fits<T: Words + Plain, runs>(key: BitKey<runs>, items: [T], before: [T]) {
  require fits(key, before), is_permutation(items, before)
  claim fits(key, items)
}

proof fn keys_give_order<T: Words + Plain, runs>(key: BitKey<runs>, items: [T], i: Int, j: Int) {
  require fits(key, items), 0 <= i < items.size, 0 <= j < items.size
  claim if value(items[i]) <= value(items[j]) { key_of(key, items[i]) <= key_of(key, items[j]) }
}

proof fn passes_only_ties<T: Words + Plain>(
  key: BitKey<6>,
  items: [T],
  before: [T],
  from: Int,
  to: Int,
) {
  require is_inserted(items, before, from, to), is_sorted_by(key, before), fits(key, before)
  require every i in to..from { value(before[from]) < value(before[i]) }
  claim every i in 0..items.size { key_of(key, items[i]) == key_of(key, before[i]) }
  claim is_sorted_by(key, items) and key_of(key, items[to]) == key_of(key, items[from])

  keys_give_order(key, before, from, to)
}

// Sorting all the items that have one key makes the sorted part reach their end.
proof fn sorts_ties<T: Words + Plain>(
  key: BitKey<6>,
  items: [T],
  before: [T],
  start: Int,
  end: Int,
) {
  require 0 <= start < end <= before.size, items.size == before.size
  require is_sorted_by(key, before), fits(key, before), is_sorted(before[..start])
  require every j in 0..before.size {
    (start <= j < end) == (key_of(key, before[j]) == key_of(key, before[start]))
  }

  require is_permutation(items[start..end], before[start..end]), is_sorted(items[start..end])
  require every i in 0..before.size { start <= i < end or identical(items[i], before[i]) }
  claim is_permutation(items, before) and is_sorted(items[..end]) and is_sorted_by(key, items)

  shuffles.reorders_part(items, before, start, end)
}

spec fn has_counts(counts: [u16], digits: [Int]) -> Bool {
  (every digit in digits { 0 <= digit < counts.size })
    and every digit in 0..counts.size { counts[digit] == digits.count_of(digit) }
}

spec fn has_next_slots(slots: [u16], digits: [Int], done: Int) -> Bool {
  0 <= done <= digits.size
    and every digit in 0..slots.size { slots[digit] == counting.next_slot(digits, done, digit) }
}

spec fn reordered(numbers: [Int], sources: [Int]) -> [Int] {
  opaque

  claim result.size == sources.size
    and every i in 0..sources.size { result[i] == (numbers.get(sources[i]) else 0) }

  sources.map(source => numbers.get(source) else 0)
}

proof fn same_counts(counts: [u16], digits: [Int], sources: [Int]) {
  require has_counts(counts, digits), shuffles.is_shuffle(sources), sources.size == digits.size
  claim has_counts(counts, reordered(digits, sources))

  shuffles.gathers_all(reordered(digits, sources), digits, sources)
}

// For each position after both passes, the item that's there.
spec fn final_sources(lows: [Int], highs: [Int]) -> [Int] {
  reordered(counting.sources(lows), counting.sources(reordered(highs, counting.sources(lows))))
}

proof fn two_passes_sort<T: Exact>(items: [T], before: [T], lows: [Int], highs: [Int]) {
  spec by_low = counting.sources(lows)
  spec digits = reordered(highs, by_low)
  spec from = final_sources(lows, highs)

  require items.size == before.size,
    lows.size == before.size,
    highs.size == before.size,
    shuffles.is_shuffle(by_low)
  require every j in 0..items.size {
    0 <= counting.slot(digits, j) < items.size
      and identical(items[counting.slot(digits, j)], before[by_low[j]])
  }

  claim is_permutation(items, before) and from.size == items.size
  claim every i in 0..items.size {
    0 <= from[i] < items.size and identical(items[i], before[from[i]])
  }

  claim every j in 0..items.size {
    every i in 0..j {
      highs[from[i]] < highs[from[j]]
        or (highs[from[i]] == highs[from[j]] and lows[from[i]] <= lows[from[j]])
    }
  }

  by_high = counting.sources(digits)
  counting.sorts_stably(lows)
  counting.sorts_stably(digits)
  prove every i in 0..items.size {
    0 <= by_high[i] < items.size
      and from[i] == by_low[by_high[i]]
      and identical(items[i], before[from[i]])
  }

  shuffles.gathers_all(items, before, from)
}

proof fn digits_give_order(a: u32, b: u32, low_bits: Int) {
  require 0 <= low_bits <= 16

  spec mask = (u32(1) << low_bits) - 1
  claim if a >> low_bits < b >> low_bits
      or (a >> low_bits == b >> low_bits and (a & mask) <= (b & mask)) {
    a <= b
  }
}

spec fn is_rising(numbers: [u8]) -> Bool {
  every j in 0..numbers.size {
    every i in 0..j { numbers[i] <= numbers[j] }
  }
}

// Whether an item in an earlier bucket is always the lesser.
spec fn splits_in_order<T: Words + Plain>(splitter: Splitter, items: [T]) -> Bool {
  opaque

  every a in items {
    every b in items {
      if splitter.bucket(a) < splitter.bucket(b) { value(a) < value(b) }
    }
  }
}

proof fn buckets_keep_order<T: Words + Plain>(splitter: Splitter, items: [T]) {
  require fits(splitter.key, items),
    is_rising(splitter.bucket_of),
    splitter.bucket_of.size == 1 << splitter.key.bits
  claim splits_in_order(splitter, items)
}

// A sorted bucket can follow the sorted buckets before it.
proof fn adds_bucket<T: Words + Plain>(
  splitter: Splitter,
  all: [T],
  done: [T],
  part: [T],
  bucket: Int,
) {
  require splits_in_order(splitter, all), is_sorted(done), is_sorted(part)
  require is_permutation(done, splitter.pick_below(all, bucket)),
    is_permutation(part, splitter.pick(all, bucket))
  claim is_sorted(done + part) and is_permutation(done + part, splitter.pick_below(all, bucket + 1))

  buckets.picks_next_bucket(splitter, all, bucket)
}
