// Where a counting sort puts each item, given the items' digits.

import ./shuffles { is_shuffle }

// The first slot for a digit.
pub spec fn first_slot(digits: [Int], digit: Int) -> Int { digits.count(other => other < digit) }

// The slot for a digit's next item, once `done` items have theirs.
pub spec fn next_slot(digits: [Int], done: Int, digit: Int) -> Int {
  require 0 <= done <= digits.size

  first_slot(digits, digit) + digits[..done].count_of(digit)
}

pub spec fn slot(digits: [Int], i: Int) -> Int {
  opaque

  require 0 <= i < digits.size

  next_slot(digits, i, digits[i])
}

// Taking an item's slot moves on the next slot for its digit alone.
pub proof fn takes_slot(digits: [Int], i: Int) {
  require 0 <= i < digits.size
  claim slot(digits, i) == next_slot(digits, i, digits[i])
  claim first_slot(digits, digits[i])
    <= slot(digits, i)
    < first_slot(digits, digits[i] + 1)
    <= digits.size
  claim every digit: Int {
    next_slot(digits, i + 1, digit) == next_slot(digits, i, digit) + Int(digit == digits[i])
  }
}

// Whether item `i` belongs before item `j`.
pub spec fn goes_before(digits: [Int], i: Int, j: Int) -> Bool {
  0 <= i < digits.size
    and 0 <= j < digits.size
    and (digits[i] < digits[j] or (digits[i] == digits[j] and i < j))
}

proof fn slots_are_in_order(digits: [Int], i: Int, j: Int) {
  require goes_before(digits, i, j)
  claim slot(digits, i) < slot(digits, j)

  takes_slot(digits, i)
  if digits[i] == digits[j] {
    prove digits[..j] == digits[..i] + [digits[i]] + digits[i + 1..j]
  }
}

pub spec fn slots(digits: [Int]) -> [Int] {
  opaque

  claim result.size == digits.size and every i in 0..digits.size { result[i] == slot(digits, i) }

  range_list(0, digits.size).map(i => if 0 <= i < digits.size { slot(digits, i) } else { 0 })
}

pub proof fn slots_are_a_shuffle(digits: [Int]) {
  claim is_shuffle(slots(digits))

  prove every i in 0..digits.size { 0 <= slot(digits, i) < digits.size } by {
    takes_slot(digits, i)
  }

  prove every j in 0..digits.size {
    every i in 0..j { slot(digits, i) != slot(digits, j) }
  } by {
    if digits[i] <= digits[j] {
      slots_are_in_order(digits, i, j)
    } else {
      slots_are_in_order(digits, j, i)
    }
  }
}

// For each slot, the item that gets it.
pub spec fn sources(digits: [Int]) -> [Int] {
  opaque

  claim result.size == digits.size
    and every at in 0..digits.size { result[at] == (slots(digits).find(at) else 0) }

  range_list(0, digits.size).map(at => slots(digits).find(at) else 0)
}

// Every slot gets one item, and they're in the order of their digits and then of their indexes.
pub proof fn sorts_stably(digits: [Int]) {
  spec from = sources(digits)
  claim is_shuffle(from)
  claim every at in 0..digits.size { slot(digits, from[at]) == at }
  claim every later in 0..digits.size {
    every at in 0..later { goes_before(digits, from[at], from[later]) }
  }

  slots_are_a_shuffle(digits)
  shuffles.has_every_index(slots(digits))

  prove every later in 0..digits.size {
    every at in 0..later { goes_before(digits, from[at], from[later]) }
  } by {
    if goes_before(digits, from[later], from[at]) {
      slots_are_in_order(digits, from[later], from[at])
    }
  }
}
