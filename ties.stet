// Finishes a sort, for the long strands that tie with others on their prefix.

part of twowords

// A list is shared among the cores in parts of about this size.
const part_size = 1 << 14

// Up to this many strands are sorted by comparing them.
const max_compared_size = 24

// Text is asked for this many strands ahead of where it's needed.
const lookahead = 32

fn has_long(strands: [Strand]) -> Bool {
  claim result == not strands.all(s => s.is_inline())

  if strands.size <= part_size { return count_long(strands) > 0 }
  counts = count_long_in_parts(strands)
  prove every i in 0..strands.size { strands[i].is_inline() or counts[i / part_size] > 0 } by {
    from = part_edge(i / part_size, strands.size)
    prove strands[from..part_edge(i / part_size + 1, strands.size)][i - from] == strands[i]
  }

  counts.any(count => count > 0)
}

// Where a part of a list starts.
inline fn part_edge(part: Size, size: Size) -> Size {
  if part > size / part_size { size } else { part * part_size }
}

fn count_long_in_parts(strands: [Strand]) -> List<Size> {
  claim result.size == strands.size.ceil_div(part_size)
  claim every i in 0..result.size {
    result[i] == long_count(strands[part_edge(i, strands.size)..part_edge(i + 1, strands.size)])
  }

  parallel.filled_by(
    strands.size.ceil_div(part_size),
    i => count_long(strands[part_edge(i, strands.size)..part_edge(i + 1, strands.size)]),
  )
}

simd fn count_long(strands: [Strand]) -> Size {
  claim result == long_count(strands)

  var count = 0
  for i, s in strands {
    invariant 0 <= count <= i and count == long_count(strands[..i])

    count += Int(not s.is_inline())
  }

  count
}

spec fn long_count(strands: [Strand]) -> Int { strands.count(s => not s.is_inline()) }

// Puts strands in byte order, given that they're in the order of their words.
fn Store.break_ties(self, edit strands: [Strand]) {
  if strands.size <= part_size { return @break_ties_in_part(edit strands) }

  // No run is cut in two.
  bounds = List.filled_by(strands.size.ceil_div(part_size) + 1, i => {
    s = strands.get(i * part_size) else return strands.size
    strands.partition_point(other => other.prefix() < s.prefix())
  })

  parallel.parts(edit strands, bounds, (_, edit part) => @break_ties_in_part(edit part))
}

fn Store.break_ties_in_part(self, edit strands: [Strand]) {
  var done = 0
  for i in 0..strands.size {
    @prefetch_ahead(strands, i)
    if strands[i].is_inline() | (i < done) { continue }

    prefix = strands[i].prefix()
    var start = i
    while start > 0 and strands[start - 1].prefix() == prefix { start -= 1 }
    done = i + 1
    while done < strands.size and strands[done].prefix() == prefix { done += 1 }
    @sort_run(edit strands[start..done])
  }
}

// An inline strand asks for nothing new, which is quicker than a branch.
inline fn Store.prefetch_ahead(self, strands: [Strand], i: Int) {
  s = strands[min(i + lookahead, strands.size - 1)]
  @buffer.bytes().prefetch(if s.is_inline() { 0 } else { s.address() -% @base })
}

// Sorts strands with one prefix, of which the inline ones are already in order. The long ones are
// sorted apart and merged in, so that a few of them don't slow many short ones.
inline fn Store.sort_run(self, edit strands: [Strand]) {
  if strands.size <= max_compared_size { return @insertion_sort(edit strands) }

  var shorts = 0
  for i in 0..strands.size {
    if not strands[i].is_inline() { continue }
    strands.swap(shorts, i)
    shorts += 1
  }

  @sort_by_text(edit strands[shorts..], 4, 2 * u64(strands.size).bit_width())
  if shorts == 0 { return }
  longs = strands[shorts..].list()

  // Merging from the back never overwrites a short strand that's still to be moved.
  for longs_left, last_long in reverse longs {
    start = @first_twelve(last_long)
    while shorts > 0 and strand.words_less(start, strands[shorts - 1]) {
      strands[shorts + longs_left] = strands[shorts - 1]
      shorts -= 1
    }

    strands[shorts + longs_left] = last_long
  }
}

inline fn Store.insertion_sort(self, edit strands: [Strand]) {
  for i in 1..strands.size {
    s = strands[i]
    var at = i
    while at > 0 and @less(s, strands[at - 1]) {
      strands[at] = strands[at - 1]
      at -= 1
    }

    strands[at] = s
  }
}

// Eight bytes from somewhere in a strand's text, padded with zeros. The rest has how many of them
// are text, or 9 if the text goes on, above the strand's position in its list.
type Excerpt { bytes: u64, rest: u64 }

Excerpt is Words {
  inline fn words(self) -> U128 { U128 { high: @bytes, low: @rest } }
}

inline fn Excerpt.new(text: [u8], from: Size, position: Size) -> Excerpt {
  require text.size >= 8, from <= text.size

  // A load can't pass the end, so it starts early, and two shifts drop up to all eight bytes.
  at = min(from, text.size - 8)
  half_shift = 4 * (from - at)
  Excerpt {
    bytes: (text.load_be64(at) <<% half_shift) <<% half_shift,
    rest: (u64(min(text.size - from, 9)) << 60) | u64(position),
  }
}

inline fn Excerpt.position(self) -> Int { Int(@rest & ((1 << 60) - 1)) }

inline fn Excerpt.ties_with(self, other: Excerpt) -> Bool {
  @bytes == other.bytes and @rest >> 60 == 9 and other.rest >> 60 == 9
}

// Sorts long strands that have the same first `known` bytes, by the next eight that can differ, and
// then does the same for those that still tie. Text that sheds only a few strands at each level
// would make that slow, so once the levels run out it compares them instead.
fn Store.sort_by_text(self, edit strands: [Strand], known: Size, levels_left: Int) {
  decreases levels_left

  if strands.size <= max_compared_size { return @insertion_sort(edit strands) }
  if (every i in 1..strands.size { not @less(strands[i], strands[i - 1]) }) { return }
  if levels_left <= 0 { return strands.sort_with((a, b) => @less(a, b)) }

  shared = @shared_size(strands, known)
  var excerpts = List.filled_by(strands.size, i => {
    @prefetch_ahead(strands, i)
    Excerpt.new(@stored(strands[i]), shared, i)
  })

  radix.sort(edit excerpts)
  strands.copy_from(excerpts.map(excerpt => strands[excerpt.position()]))

  var start = 0
  for end in 1..=strands.size {
    if end < strands.size and excerpts[end].ties_with(excerpts[start]) { continue }

    // allow(deep-input): there are two levels for each bit of the list's size
    if end - start > 1 {
      @sort_by_text(edit strands[start..end], shared + 8, levels_left - 1)
    }

    start = end
  }
}

// Returns how many bytes all these long strands start with, given that it's at least `known`. It
// looks twice as far each time, so it never reads much more of a strand than turns out to be
// shared.
fn Store.shared_size(self, strands: [Strand], known: Size) -> Size {
  var shared = known, step = 32
  loop {
    var common = @stored(strands[0])[shared..].first_items(step)
    for i in 1..strands.size {
      @prefetch_ahead(strands, i)
      common = common.common_prefix(@stored(strands[i])[shared..])
      if common.is_empty() { return shared }
    }

    shared += common.size
    if common.size < step { return shared }
    step *= 2
  }
}
