// Lemmas about moving a list's items by their indexes.

// Whether these are the numbers `0..size`, in some order.
pub spec fn is_shuffle(indexes: [Int]) -> Bool {
  (every i in 0..indexes.size { 0 <= indexes[i] < indexes.size }) and every j in 0..indexes.size {
    every i in 0..j { indexes[i] != indexes[j] }
  }
}

pub proof fn has_every_index(indexes: [Int]) {
  require is_shuffle(indexes)
  claim every index in 0..indexes.size { indexes.has(index) }

  pigeonhole_in_range(indexes, index => index, 0, indexes.size)
}

// Taking each item once, in any order, loses none.
pub proof fn gathers_all<T: Exact>(items: [T], original: [T], sources: [Int]) {
  require is_shuffle(sources), sources.size == items.size, items.size == original.size
  require every i in 0..items.size { identical(items[i], original[sources[i]]) }
  claim is_permutation(items, original)

  if items.size > 0 {
    indexes = range_list(0, items.size)
    prove every index in 0..items.size { sources.count_of(index) == 1 } by {
      is_there_once(sources, index)
    }

    prove is_permutation(sources, indexes)
    prove identical(items, sources.map(i => original.get(i) else original[0]))
    prove identical(original, indexes.map(i => original.get(i) else original[0]))
  }
}

proof fn is_there_once(indexes: [Int], index: Int) {
  require is_shuffle(indexes), 0 <= index < indexes.size
  claim indexes.count_of(index) == 1

  has_every_index(indexes)
}

// Reordering a part of a list only reorders the list.
pub proof fn reorders_part<T: Exact>(after: [T], before: [T], from: Int, to: Int) {
  require 0 <= from <= to <= before.size, after.size == before.size
  require is_permutation(after[from..to], before[from..to])
  require every i in 0..before.size { from <= i < to or identical(after[i], before[i]) }
  claim is_permutation(after, before)
  claim every i in from..to {
    any j in from..to { identical(after[i], before[j]) }
  }
}
