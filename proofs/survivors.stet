// The terms and lemmas for proving where the surviving bytes go.

part of survivors

spec fn is_set(bits: [u64], at: Int) -> Bool {
  0 <= at < bits.size * block_size and has_bit(bits[at / block_size], at % block_size)
}

// The number of set bits before a position.
spec fn rank(bits: [u64], at: Int) -> Int {
  claim 0 <= result <= max(at, 0)
  decreases at

  if at <= 0 { 0 } else { rank(bits, at - 1) + Int(is_set(bits, at - 1)) }
}

proof fn rank_in_block(bits: [u64], block: Int, count: Int) {
  require 0 <= block < bits.size, 0 <= count <= block_size
  claim rank(bits, block * block_size + count)
    == rank(bits, block * block_size) + (bits[block] & low_bits(count)).count_ones()
  decreases count

  if count > 0 {
    rank_in_block(bits, block, count - 1)
    one_more_bit(bits[block], count - 1)
  }
}

proof fn one_more_bit(word: u64, k: Int) {
  require 0 <= k < 64
  claim (word & low_bits(k + 1)).count_ones()
    == (word & low_bits(k)).count_ones() + Int(has_bit(word, k))
}

proof fn rank_grows(bits: [u64], from: Int, to: Int) {
  require 0 <= from <= to
  claim 0 <= rank(bits, to) - rank(bits, from) <= to - from
  decreases to - from

  if from < to { rank_grows(bits, from, to - 1) }
}

// Whether the bits `from..to` all have this value.
spec fn is_run(bits: [u64], from: Int, to: Int, value: u64) -> Bool {
  0 <= from <= to and value <= 1 and every at in from..to { is_set(bits, at) == (value == 1) }
}

proof fn rank_of_run(bits: [u64], from: Int, to: Int, value: u64) {
  require is_run(bits, from, to, value)
  claim rank(bits, to) == rank(bits, from) + if value == 1 { to - from } else { 0 }
  decreases to - from

  if from < to { rank_of_run(bits, from, to - 1, value) }
}

// Whether each surviving byte before `end` is at its new position.
spec fn has_moved(live: [u64], before: [u8], after: [u8], end: Int) -> Bool {
  end <= before.size and every at in 0..end {
    if is_set(live, at) {
      rank(live, at) < after.size and after[rank(live, at)] == before[at]
    }
  }
}

// The same, part of the way through, with the rest of the buffer as it was.
spec fn has_slid(live: [u64], before: [u8], now: [u8], end: Int, kept: Int) -> Bool {
  0 <= end
    and now.size == before.size
    and kept == rank(live, end)
    and has_moved(live, before, now, end)
    and (every at in 0..end { not is_set(live, at) or rank(live, at) < kept })
    and every at in end..now.size { now[at] == before[at] }
}

proof fn run_slides(live: [u64], before: [u8], earlier: [u8], now: [u8], from: Int, to: Int) {
  spec kept = rank(live, from)

  require has_slid(live, before, earlier, from, kept),
    is_run(live, from, to, 1),
    to <= before.size,
    now.size == before.size
  require every at in 0..now.size {
    now[at] == if kept <= at < kept + to - from { earlier[from + at - kept] } else { earlier[at] }
  }

  claim has_slid(live, before, now, to, kept + to - from)

  prove every at in from..to { rank(live, at) == kept + at - from }
}

// Whether these are a word's edges from bit `from` on, if the bit before that has this value.
spec fn are_edges(edges: u64, word: u64, from: Int, value: u64) -> Bool {
  value <= 1 and every k in 0..64 {
    has_bit(edges, k)
      == (k >= from
        and has_bit(word, k) != if k == from { value == 1 } else { has_bit(word, k - 1) })
  }
}

proof fn next_edge(edges: u64, word: u64, from: Int, value: u64) {
  require 0 <= from <= 64, edges != 0, are_edges(edges, word, from, value)

  spec edge = edges.trailing_zeros()
  claim from <= edge < 64 and has_bit(word, edge) != (value == 1)
  claim every k in from..edge { has_bit(word, k) == (value == 1) }
  claim are_edges(edges & (edges - 1), word, edge + 1, value ^ 1)

  lowest_bit(edges)
  prove every k in from..edge { has_bit(word, k) == (value == 1) }
}

proof fn lowest_bit(word: u64) {
  require word != 0
  claim word.trailing_zeros() < 64 and has_bit(word, word.trailing_zeros())
  claim every k in 0..64 { k >= word.trailing_zeros() or not has_bit(word, k) }
  claim every k in 0..64 {
    has_bit(word & (word - 1), k) == (has_bit(word, k) and k != word.trailing_zeros())
  }
}

proof fn no_more_edges(word: u64, from: Int, value: u64) {
  require 0 <= from <= 64, are_edges(0, word, from, value)
  claim every k in from..64 { has_bit(word, k) == (value == 1) }
}

// If a range loses no bytes, they all move together.
internal proof fn range_moves(moves: Moves, before: [u8], after: [u8], start: Int, size: Int) {
  spec new_start = moves.kept_before(start)

  require moves.turns(before, after), 0 <= start, 0 <= size, start + size <= before.size
  require moves.kept_before(start + size) == new_start + size

  claim new_start + size <= after.size
    and after[new_start..new_start + size] == before[start..start + size]

  prove every i in 0..size { after[new_start + i] == before[start + i] } by {
    rank_grows(moves.live, start, start + i)
    rank_grows(moves.live, start + i + 1, start + size)
  }
}
