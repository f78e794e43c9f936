// Finishes a sort, for the long strands that tie with others on their prefix.

part of twowords

// Up to this many strands are sorted by comparing them.
const max_compared_size = 24

// Puts strands in byte order, given that they're in the order of their words.
fn Store.break_ties(self, edit strands: [Strand]) {
  proved require radix.is_sorted(strands)
  claim @has_sorted(strands, old strands)

  if strands.size <= scanning.part_size { return @break_ties_in_part(edit strands) }

  bounds = part_bounds(strands)
  parallel.parts(edit strands, bounds, (_i, edit part) => {
    // The parts are proved as if they ran in order.
    invariant @has_sorted(strands[..bounds[_i]], (old strands)[..bounds[_i]])
    invariant strands[bounds[_i]..] == (old strands)[bounds[_i]..]

    spec done = strands[..bounds[_i]]
    @break_ties_in_part(edit part)
    proof adds_sorted_part(self, done, part, old strands, bounds[_i], bounds[_i + 1])
  })
}

// Shares a list among the cores, so that no run of one prefix is cut in two.
fn part_bounds(strands: [Strand]) -> List<Int> {
  proved require radix.is_sorted(strands)
  claim result.size > 0 and result[0] == 0 and result[result.size - 1] == strands.size
  claim every bound in result { is_between_runs(strands, bound) }

  var bounds: List<Int> = [0]
  for at in scanning.part_size..strands.size by scanning.part_size {
    bounds.push(strands.partition_point(s => s.prefix() < strands[at].prefix()))
  }

  bounds.push(strands.size)
  bounds
}

fn Store.break_ties_in_part(self, edit strands: [Strand]) {
  spec are_in_word_order = radix.is_sorted(old strands)
  claim if are_in_word_order { @has_sorted(strands, old strands) }

  var done = 0
  for i in 0..strands.size {
    invariant 0 <= done <= strands.size
      and every k in done..strands.size { strands[k] == (old strands)[k] }
    invariant every k in done..i { (old strands)[k].is_inline() }
    invariant if are_in_word_order {
      is_between_runs(old strands, done) and @has_sorted(strands[..done], (old strands)[..done])
    }

    @prefetch_ahead(strands, i)
    if strands[i].is_inline() | (i < done) { continue }

    (start, end) = run_around(strands, i, done)
    spec earlier = strands
    proof if are_in_word_order {
      prove is_between_runs(old strands, start) and is_between_runs(old strands, end)
    }

    @sort_run(edit strands[start..end])
    proof if are_in_word_order {
      adds_sorted_part(self, earlier[..start], strands[start..end], old strands, start, end)
    }

    done = end
  }

  proof if are_in_word_order {
    adds_short_ones(self, strands, old strands, done, strands.size)
  }
}

// Returns the range of a strand's neighbors that have its prefix, going back no further than
// `from`.
inline fn run_around(strands: [Strand], i: Size, from: Size) -> (Size, Size) {
  require from <= i < strands.size
  spec tie = strands[i].prefix()
  claim from <= result.0 <= i < result.1 <= strands.size
  claim every k in result.0..result.1 { strands[k].prefix() == tie }
  claim result.0 == from or strands[result.0 - 1].prefix() != tie
  claim result.1 == strands.size or strands[result.1].prefix() != tie

  prefix = strands[i].prefix()
  var start = i, end = i + 1
  while start > from and strands[start - 1].prefix() == prefix { start -= 1 }

  while end < strands.size and strands[end].prefix() == prefix { end += 1 }

  (start, end)
}

// An inline strand asks for nothing new, which is quicker than a branch.
inline fn Store.prefetch_ahead(self, strands: [Strand], i: Int) {
  s = strands[min(i + scanning.lookahead, strands.size - 1)]
  @buffer.bytes().prefetch(if s.is_inline() { 0 } else { s.address() -% @base })
}

// Sorts strands with one prefix, of which the inline ones are already in order. The long ones are
// sorted apart and merged in, so that a few of them don't slow many short ones.
inline fn Store.sort_run(self, edit strands: [Strand]) {
  proved require every s in strands { s.prefix() == strands[0].prefix() }
  claim if radix.is_sorted(old strands) { @has_sorted(strands, old strands) }

  if strands.size <= max_compared_size { return @insertion_sort(edit strands) }

  shorts = put_short_ones_first(edit strands)
  spec parted = strands
  proof if radix.is_sorted(old strands) { short_ones_are_sorted(self, strands[..shorts]) }
  proof if @holds_all(old strands) {
    prefix_is_shared(self, strands[shorts..], (old strands)[0].prefix())
  }

  @sort_by_text(edit strands[shorts..], 4, 2 * u64(strands.size).bit_width())
  proof shuffles.reorders_part(strands, parted, shorts, strands.size)
  if shorts > 0 { @merge_sorted_groups(edit strands, shorts) }
}

// Returns how many there are. They stay in their order.
inline fn put_short_ones_first(edit strands: [Strand]) -> Size {
  claim is_permutation(strands, old strands) and are_parted(strands, result, strands.size)
  claim if radix.is_sorted(old strands) { radix.is_sorted(strands[..result]) }

  var shorts = 0
  for i in 0..strands.size {
    invariant every k in i..strands.size { strands[k] == (old strands)[k] }
    invariant if radix.is_sorted(old strands) {
      every later in 0..strands.size {
        every k in 0..min(later, shorts) {
          shorts <= later < i or radix.value(strands[k]) <= radix.value(strands[later])
        }
      }
    }

    if not strands[i].is_inline() { continue }
    strands.swap(shorts, i)
    shorts += 1
  }

  shorts
}

// Merges some sorted inline strands with the sorted long ones that follow them.
inline fn Store.merge_sorted_groups(self, edit strands: [Strand], short_count: Size) {
  proved require are_parted(strands, short_count, strands.size)
  spec all_shorts = (old strands)[..short_count]
  spec are_sorted =
    @holds_all(old strands) and @is_sorted(all_shorts) and @is_sorted((old strands)[short_count..])
  claim is_permutation(strands, old strands)
  claim if are_sorted { @is_sorted(strands) }

  // Merging from the back never overwrites a short strand that's still to be moved.
  longs = strands[short_count..].list()
  var shorts = short_count, longs_left = longs.size
  while longs_left > 0 {
    invariant 0 <= shorts <= short_count
      and 0 <= longs_left <= longs.size
      and strands[..shorts] == all_shorts[..shorts]
    invariant @is_merged(
      all_shorts[..shorts],
      longs[..longs_left],
      strands[shorts + longs_left..],
      old strands,
      are_sorted,
    )
    decreases longs_left

    last_long = longs[longs_left - 1]
    start = @first_twelve(last_long)
    while shorts > 0 and strand.words_less(start, strands[shorts - 1]) {
      spec merged = strands[shorts + longs_left..]
      proof if are_sorted {
        start_decides(self, all_shorts[shorts - 1], last_long, start)
      }

      proof merges_last(
        self,
        all_shorts,
        shorts,
        longs,
        longs_left,
        merged,
        old strands,
        are_sorted,
      )
      strands[shorts + longs_left - 1] = strands[shorts - 1]
      shorts -= 1
    }

    spec merged = strands[shorts + longs_left..]
    proof if are_sorted and shorts > 0 {
      start_decides(self, all_shorts[shorts - 1], last_long, start)
    }

    proof merges_last(self, longs, longs_left, all_shorts, shorts, merged, old strands, are_sorted)
    longs_left -= 1
    strands[shorts + longs_left] = last_long
  }

  proof merge_ends(self, all_shorts, shorts, strands[shorts..], old strands, are_sorted)
  prove strands == all_shorts[..shorts] + strands[shorts..]
}

inline fn Store.insertion_sort(self, edit strands: [Strand]) {
  claim @has_sorted(strands, old strands)

  for i in 1..strands.size {
    invariant is_permutation(strands, old strands)
    invariant if @holds_all(old strands) { @is_sorted(strands[..min(i, strands.size)]) }

    @insertion_sort_step(edit strands, i)
  }
}

// Moves a strand back to its place among those before it.
inline fn Store.insertion_sort_step(self, edit strands: [Strand], from: Size) {
  require from < strands.size
  claim is_permutation(strands, old strands)
  claim if @holds_all(old strands) and @is_sorted((old strands)[..from]) {
    @is_sorted(strands[..from + 1])
  }

  s = strands[from]
  var at = from
  while at > 0 and @less(s, strands[at - 1]) {
    invariant 0 <= at <= from
      and radix.is_inserted(strands.with_item_at(at, s), old strands, from, at)
    invariant is_permutation(strands.with_item_at(at, s), old strands)
    invariant if @holds_all(old strands) {
      every i in at..from { @text_of(s) < @text_of((old strands)[i]) }
    }

    strands[at] = strands[at - 1]
    at -= 1
  }

  strands[at] = s
}

inline fn Store.is_in_order(self, strands: [Strand]) -> Bool {
  claim if result and @holds_all(strands) { @is_sorted(strands) }

  for i in 1..strands.size {
    if @less(strands[i], strands[i - 1]) { return false }
  }

  true
}

// Eight bytes from somewhere in a strand's text, padded with zeros. The rest has how many of them
// are text, or 9 if the text goes on, above the strand's position in its list.
type Excerpt { bytes: u64, rest: u64 }

Excerpt is Words {
  inline fn words(self) -> U128 { U128 { high: @bytes, low: @rest } }
}

inline fn Excerpt.new(text: [u8], from: Size, position: Size) -> Excerpt {
  require text.size >= 8, from <= text.size
  claim result.is_from(text, from) and result.position() == position

  // A load can't pass the end, so it starts early, and two shifts drop up to all eight bytes.
  at = min(from, text.size - 8)
  bytes = drop_bytes(text.load_be64(at), from - at)
  proof loaded_word_has_lanes(text, at)
  Excerpt { bytes, rest: (u64(min(text.size - from, 9)) << 60) | u64(position) }
}

inline fn drop_bytes(word: u64, count: Size) -> u64 {
  require count <= 8
  claim every i in 0..8 {
    lanes.lane(result, i) == if i + count < 8 { lanes.lane(word, i + count) } else { 0 }
  }

  (word <<% (4 * count)) <<% (4 * count)
}

inline fn Excerpt.position(self) -> Int { Int(@rest & ((1 << 60) - 1)) }

inline fn Excerpt.count(self) -> u64 { @rest >> 60 }

inline fn Excerpt.ties_with(self, other: Excerpt) -> Bool {
  @bytes == other.bytes and @count() == 9 and other.count() == 9
}

// Sorts long strands that have the same first `known` bytes, by the next eight that can differ, and
// then does the same for those that still tie. Text that sheds only a few strands at each level
// would make that slow, so once the levels run out it compares them instead.
fn Store.sort_by_text(self, edit strands: [Strand], known: Size, levels_left: Int) {
  proved require every s in strands { not s.is_inline() }
  spec can_sort = @holds_all(old strands) and @all_share(old strands, known)
  claim is_permutation(strands, old strands)
  claim if can_sort { @is_sorted(strands) }
  decreases levels_left

  if strands.size <= max_compared_size { return @insertion_sort(edit strands) }
  if @is_in_order(strands) { return }
  if levels_left <= 0 { return @sort_by(edit strands, s => s) }

  shared = @shared_size(strands, known)
  excerpts = @sort_by_excerpts(edit strands, shared)
  spec by_excerpt = strands
  proof if can_sort { still_share(self, by_excerpt, old strands, shared) }

  var start = 0
  for end in 1..strands.size + 1 {
    invariant 0 <= start < end
      and start <= strands.size
      and (start < strands.size or end > strands.size)
    invariant is_permutation(strands[..start], by_excerpt[..start])
    invariant every k in start..strands.size { strands[k] == by_excerpt[k] }
    invariant every k in start + 1..end {
      k < strands.size and excerpts[k].ties_with(excerpts[start])
    }

    invariant if can_sort { @is_sorted(strands[..start]) and @is_cut(by_excerpt, start) }

    if end < strands.size and excerpts[end].ties_with(excerpts[start]) { continue }

    spec done = strands[..start]
    prove strands[start..end] == by_excerpt[start..end]
    proof if can_sort {
      finds_group(self, by_excerpt, excerpts, shared, start, end)
      prove @holds_all(strands[start..end])
    }

    // allow(deep-input): there are two levels for each bit of the list's size
    if end - start > 1 {
      @sort_by_text(edit strands[start..end], shared + 8, levels_left - 1)
    }

    prove strands[..start] == done
    prove is_permutation(strands[start..end], by_excerpt[start..end])
    prove if can_sort { @is_sorted(strands[start..end]) }
    proof adds_sorted_group(self, done, strands[start..end], by_excerpt, start, end)
    prove strands[..end] == done + strands[start..end]
    start = end
  }
}

// Sorts long strands by eight of their bytes, and returns the excerpt of each.
inline fn Store.sort_by_excerpts(self, edit strands: [Strand], from: Size) -> List<Excerpt> {
  proved require every s in strands { not s.is_inline() }
  claim is_permutation(strands, old strands) and @are_excerpts(result, strands, from)

  var excerpts = List<Excerpt>()
  excerpts.reserve(strands.size)
  for i, s in strands {
    invariant excerpts.size == i and every k in 0..i {
      excerpts[k].position() == k and excerpts[k].is_from(@text_of(strands[k]), from)
    }

    @prefetch_ahead(strands, i)
    excerpts.push(Excerpt.new(@stored(s), from, i))
  }

  radix.sort(edit excerpts)
  strands.copy_from(excerpts.map(excerpt => strands[excerpt.position()]))
  proof shuffles.gathers_all(strands, old strands, excerpts.map(excerpt => excerpt.position()))
  excerpts
}

// Returns how many bytes all these long strands start with, given that it's at least `known`. It
// looks twice as far each time, so it never reads much more of a strand than turns out to be
// shared.
fn Store.shared_size(self, strands: [Strand], known: Size) -> Size {
  require strands.size > 0
  proved require every s in strands { not s.is_inline() }
  claim if @all_share(strands, known) { @all_share(strands, result) }

  var shared = known, step = 32
  loop {
    invariant shared >= 0 and step > 0
    invariant if @all_share(strands, known) { @all_share(strands, shared) }

    var common = @stored(strands[0])[shared..].first_items(step)
    for i in 1..strands.size {
      invariant common.size <= step
        and every k in 0..i { appears_at(@text_of(strands[k]), common, shared) }

      @prefetch_ahead(strands, i)
      common = common.common_prefix(@stored(strands[i])[shared..])
      if common.is_empty() { return shared }
    }

    shared += common.size
    if common.size < step { return shared }
    step *= 2
  }
}
