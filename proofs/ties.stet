// The terms and lemmas for proving that breaking ties gives byte order.

part of twowords

// Whether these are the same strands, and are sorted if they can all be read.
spec fn Store.has_sorted(self, strands: [Strand], before: [Strand]) -> Bool {
  is_permutation(strands, before) and if @holds_all(before) { @is_sorted(strands) }
}

proof fn short_ones_are_sorted(store: Store, strands: [Strand]) {
  require radix.is_sorted(strands), every s in strands { s.is_inline() }
  claim store.is_sorted(strands)

  prove every j in 0..strands.size {
    every i in 0..j { store.text_of(strands[i]) <= store.text_of(strands[j]) }
  } by {
    words_agree_with_text(store, strands[i], strands[j])
  }
}

// Whether the strands on either side of a position have different prefixes.
spec fn is_between_runs(strands: [Strand], at: Int) -> Bool {
  at == 0
    or at == strands.size
    or (0 < at < strands.size and strands[at - 1].prefix() != strands[at].prefix())
}

// Whether no strand before a position has greater text than one after it.
spec fn Store.is_cut(self, strands: [Strand], at: Int) -> Bool {
  0 <= at <= strands.size and every i in 0..at {
    every j in at..strands.size { @text_of(strands[i]) <= @text_of(strands[j]) }
  }
}

proof fn prefixes_cut(store: Store, strands: [Strand], at: Int) {
  require radix.is_sorted(strands), is_between_runs(strands, at), store.holds_all(strands)
  claim store.is_cut(strands, at)

  prove every i in 0..at {
    every j in at..strands.size { store.text_of(strands[i]) <= store.text_of(strands[j]) }
  } by {
    prefixes_rise(strands[i], strands[at - 1])
    words_agree_with_text(store, strands[i], strands[j])
  }
}

proof fn prefixes_rise(a: Strand, b: Strand) {
  require radix.value(a) <= radix.value(b)
  claim a.prefix() <= b.prefix()
}

// Sorting each side of a cut sorts the whole.
proof fn adds_sorted_group(
  store: Store,
  done: [Strand],
  group: [Strand],
  all: [Strand],
  from: Int,
  to: Int,
) {
  require 0 <= from <= to <= all.size,
    is_permutation(done, all[..from]),
    is_permutation(group, all[from..to])
  claim is_permutation(done + group, all[..to])
  claim if store.is_cut(all[..to], from) and store.is_sorted(done) and store.is_sorted(group) {
    store.is_sorted(done + group)
  }
}

proof fn adds_sorted_part(
  store: Store,
  done: [Strand],
  part: [Strand],
  all: [Strand],
  from: Int,
  to: Int,
) {
  require 0 <= from <= to <= all.size, radix.is_sorted(all), is_between_runs(all, from)
  require store.has_sorted(done, all[..from]), store.has_sorted(part, all[from..to])
  claim store.has_sorted(done + part, all[..to])

  adds_sorted_group(store, done, part, all, from, to)
  if store.holds_all(all[..to]) { prefixes_cut(store, all[..to], from) }
}

// Inline strands that tie with no long one are already where they belong.
proof fn adds_short_ones(store: Store, strands: [Strand], all: [Strand], from: Int, to: Int) {
  require 0 <= from <= to <= all.size,
    strands.size == all.size,
    radix.is_sorted(all),
    is_between_runs(all, from)
  require store.has_sorted(strands[..from], all[..from])
  require every i in from..to { strands[i] == all[i] and all[i].is_inline() }
  claim store.has_sorted(strands[..to], all[..to])

  short_ones_are_sorted(store, all[from..to])
  adds_sorted_part(store, strands[..from], all[from..to], all, from, to)
}

// Whether the first `shorts` strands are inline, and the rest before `end` are long.
spec fn are_parted(strands: [Strand], shorts: Int, end: Int) -> Bool {
  0 <= shorts <= end <= strands.size
    and every i in 0..end { strands[i].is_inline() == (i < shorts) }
}

// Whether nothing has been lost, and the merged strands are sorted and can follow those left.
spec fn Store.is_merged(
  self,
  left: [Strand],
  right: [Strand],
  merged: [Strand],
  all: [Strand],
  are_sorted: Bool,
) -> Bool {
  is_permutation(left + right + merged, all)
    and if are_sorted {
      @is_sorted(left)
        and @is_sorted(right)
        and @is_sorted(merged)
        and (merged.size == 0
          or ((every s in left { @text_of(s) <= @text_of(merged[0]) })
            and every s in right { @text_of(s) <= @text_of(merged[0]) }))
    }
}

// The last strand that's left on one side can be merged, if the other side's last is no greater.
proof fn merges_last(
  store: Store,
  side: [Strand],
  count: Int,
  other: [Strand],
  others: Int,
  merged: [Strand],
  all: [Strand],
  are_sorted: Bool,
) {
  require 0 < count <= side.size, 0 <= others <= other.size
  require store.is_merged(side[..count], other[..others], merged, all, are_sorted)
    or store.is_merged(other[..others], side[..count], merged, all, are_sorted)
  require if are_sorted and others > 0 {
    store.text_of(other[others - 1]) <= store.text_of(side[count - 1])
  }

  claim store.is_merged(
    side[..count - 1],
    other[..others],
    [side[count - 1]] + merged,
    all,
    are_sorted,
  )
  claim store.is_merged(
    other[..others],
    side[..count - 1],
    [side[count - 1]] + merged,
    all,
    are_sorted,
  )

  prove is_permutation(side[..count] + other[..others] + merged, all)
}

proof fn merge_ends(
  store: Store,
  side: [Strand],
  count: Int,
  merged: [Strand],
  all: [Strand],
  are_sorted: Bool,
) {
  require 0 <= count <= side.size, store.is_merged(side[..count], [], merged, all, are_sorted)
  claim is_permutation(side[..count] + merged, all)
  claim if are_sorted { store.is_sorted(side[..count] + merged) }
}

proof fn start_decides(store: Store, short: Strand, long: Strand, start: Strand) {
  require short.is_inline(),
    not long.is_inline(),
    store.holds(long),
    start.stands_for(store.text_of(long)[..12])
  claim (store.text_of(long) < store.text_of(short)) == strand.words_less(start, short)

  strand.words_give_order(start, short, store.text_of(long)[..12], short.inline_text())
  longer_text_order(store.text_of(long), short.inline_text())
}

// Whether two texts start with the same `size` bytes.
spec fn share(a: [u8], b: [u8], size: Int) -> Bool {
  0 <= size <= a.size and size <= b.size and every i in 0..size { a[i] == b[i] }
}

spec fn Store.all_share(self, strands: [Strand], size: Int) -> Bool {
  every a in strands {
    every b in strands { share(@text_of(a), @text_of(b), size) }
  }
}

proof fn still_share(store: Store, strands: [Strand], before: [Strand], size: Int) {
  require is_permutation(strands, before), store.all_share(before, size), store.holds_all(before)
  claim store.all_share(strands, size) and store.holds_all(strands)
}

proof fn prefix_is_shared(store: Store, strands: [Strand], prefix: u32) {
  require every s in strands {
    store.holds(s) and not s.is_inline() and s.prefix() == prefix
  }

  claim store.all_share(strands, 4)
}

spec fn padded_byte(text: [u8], at: Int) -> u8 { text.get(at) else 0 }

spec fn Excerpt.is_from(self, text: [u8], from: Int) -> Bool {
  0 <= from <= text.size
    and @count() == min(text.size - from, 9)
    and every i in 0..8 { lanes.lane(@bytes, i) == padded_byte(text, from + i) }
}

proof fn loaded_word_has_lanes(text: [u8], at: Int) {
  require 0 <= at <= text.size - 8
  claim every i in 0..8 { lanes.lane(text.load_be64(at), i) == text[at + i] }
}

// Whether these are the strands' excerpts, and are in order.
spec fn Store.are_excerpts(self, excerpts: [Excerpt], strands: [Strand], from: Int) -> Bool {
  excerpts.size == strands.size
    and radix.is_sorted(excerpts)
    and every i in 0..strands.size { excerpts[i].is_from(@text_of(strands[i]), from) }
}

// Returns the first byte in which two words differ, or 8.
spec fn first_difference(a: u64, b: u64) -> Int {
  opaque

  claim 0 <= result <= 8 and (result == 8) == (a == b)
  claim every i in 0..8 { i >= result or lanes.lane(a, i) == lanes.lane(b, i) }
  claim every i in 0..8 { i != result or a > b or lanes.lane(a, i) < lanes.lane(b, i) }

  (a ^ b).leading_zeros() / 8
}

// Excerpts give the order of texts that are the same up to there, unless they tie.
proof fn excerpts_give_order(a: Excerpt, b: Excerpt, a_text: [u8], b_text: [u8], from: Int) {
  require a.is_from(a_text, from),
    b.is_from(b_text, from),
    share(a_text, b_text, from),
    radix.value(a) <= radix.value(b)
  claim if a.ties_with(b) { share(a_text, b_text, from + 8) } else { a_text <= b_text }

  // The texts agree until their excerpts differ or one of them ends, and that's what orders them.
  same = first_difference(a.bytes, b.bytes)
  end = min(from + same, min(a_text.size, b_text.size))
  less_past(a_text, b_text, end)
}

// The strands of a group of ties share eight more bytes, and belong before all the later ones.
proof fn finds_group(
  store: Store,
  strands: [Strand],
  excerpts: [Excerpt],
  shared: Int,
  start: Int,
  end: Int,
) {
  require store.are_excerpts(excerpts, strands, shared),
    store.all_share(strands, shared),
    store.is_cut(strands, start)
  require 0 <= start < end <= strands.size,
    every i in start + 1..end { excerpts[i].ties_with(excerpts[start]) }
  require end == strands.size or not excerpts[end].ties_with(excerpts[start])
  claim store.is_cut(strands, end) and store.is_cut(strands[..end], start)
  claim if end - start > 1 { store.all_share(strands[start..end], shared + 8) }

  prove every i in start..end {
    every j in end..strands.size { store.text_of(strands[i]) <= store.text_of(strands[j]) }
  } by {
    excerpts_give_order(
      excerpts[i],
      excerpts[j],
      store.text_of(strands[i]),
      store.text_of(strands[j]),
      shared,
    )
  }

  if end - start > 1 { prove excerpts[start + 1].ties_with(excerpts[start]) }
}
