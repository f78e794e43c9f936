// Works out which bytes of a buffer survive a compaction, and where they go.
//
// Slices share text, so the ranges that are kept can overlap, and copying each one could make the
// store larger. Instead there's a bit for each byte, and a byte's new position is the number of set
// bits before it. Marking a range and looking one up both take constant time, whatever its size.

part proofs/survivors

const block_size = 64

// For each block, `live` has the bytes that are covered by ranges which start in it, and `reach` is
// where the furthest of those ranges ends.
internal type Marks { live: List<u64>, reach: List<Size> } where live.size == reach.size

// For each block, `live` has the bytes that survive, and `before` counts those in earlier blocks.
internal type Moves { live: List<u64>, before: List<Size> } where live.size == before.size
  claim every block in 0..@live.size { @before[block] == rank(@live, block * block_size) }

// Whether these are the marks for a buffer of this size.
internal spec fn Marks.fits(self, size: Int) -> Bool {
  @live.size == size / block_size + 1
    and every at in size..@live.size * block_size { not @covers(at) }
}

// Whether a byte is in a range that's been marked.
internal spec fn Marks.covers(self, at: Int) -> Bool {
  is_set(@live, at)
    or (0 <= at < @live.size * block_size
      and any block in 0..at / block_size { at < @reach[block] })
}

internal spec fn Moves.fits(self, size: Int) -> Bool {
  @live.size == size / block_size + 1
    and every at in size..@live.size * block_size { not @keeps(at) }
}

internal spec fn Moves.keeps(self, at: Int) -> Bool { is_set(@live, at) }

// The number of bytes that survive before a position.
internal spec fn Moves.kept_before(self, at: Int) -> Int { rank(@live, at) }

// Whether `after` is just the surviving bytes of `before`, in order.
internal spec fn Moves.turns(self, before: [u8], after: [u8]) -> Bool {
  after.size == @kept_before(before.size) and has_moved(@live, before, after, before.size)
}

internal fn Marks.new(buffer_size: Size) -> Marks {
  claim result.fits(buffer_size) and every at: Int { not result.covers(at) }

  blocks = buffer_size / block_size + 1  // The end of the buffer has a block too.
  Marks { live: List.filled(blocks, u64(0)), reach: List<Size>.filled(blocks, 0) }
}

// Marks the bytes `start..end` as surviving.
internal inline fn Marks.mark(edit self, start: Size, end: Size) {
  require start <= end
  proved require end < @live.size * block_size
  claim @live.size == old @live.size
  claim every at: Int { @covers(at) == ((old self).covers(at) or start <= at < end) }

  block = start / block_size
  @live[block] = with_bits(@live[block], start % block_size, end - block * block_size)
  @reach[block] = max(@reach[block], end)
}

// Carries each range into the blocks after its first, and counts the bytes that survive.
internal fn Marks.into_moves(take self) -> Moves {
  claim result.live.size == (old self).live.size
  claim every at: Int { result.keeps(at) == (old self).covers(at) }

  spec marks = self
  var live = take @live, counts = take @reach, reach: Size = 0, total: Size = 0
  for block in 0..live.size {
    invariant every b in 0..block { marks.reach[b] <= reach }
    invariant reach == 0 or any b in 0..block { marks.reach[b] == reach }
    invariant every at in 0..block * block_size { is_set(live, at) == marks.covers(at) }
    invariant total == rank(live, block * block_size)

    spec earlier = live
    live[block] = with_bits(live[block], 0, max(reach - block * block_size, 0))
    prove every b in 0..=block { rank(live, b * block_size) == rank(earlier, b * block_size) }

    proof rank_in_block(live, block, block_size)
    reach = max(reach, replace(edit counts[block], total))
    total += live[block].count_ones()
  }

  Moves { live, before: counts }
}

// Returns the number of surviving bytes before a position, which is where the byte there will go.
internal inline fn Moves.new_position(self, position: Size) -> Size {
  claim result == @kept_before(position)

  block = position / block_size
  before = @before[block]
  proof rank_in_block(@live, block, position % block_size)
  before + (@live[block] & low_bits(position % block_size)).count_ones()
}

// Slides each run of surviving bytes down to its new position, and drops the rest.
internal fn Moves.apply(self, edit buffer: List<u8>) {
  proved require @fits(buffer.size)
  claim @turns(old buffer, buffer)

  var start: Size = 0, kept: Size = 0, is_in_run: u64 = 0
  for block, live in @live {
    invariant has_slid(@live, old buffer, buffer, start, kept)

    // An edge is a byte that differs from the one before it. The bit for the end of the buffer is
    // clear, so the last run has an edge too.
    var edges = edges_of(live, is_in_run)
    spec var done = 0
    while edges != 0 {
      invariant is_run(@live, start, block * block_size + done, is_in_run)

      position = block * block_size + edges.trailing_zeros()
      proof next_edge(edges, live, done, is_in_run)
      prove is_set(@live, position) != (is_in_run == 1)
      spec earlier = buffer
      proof rank_of_run(@live, start, position, is_in_run)
      if is_in_run == 1 {
        buffer.copy_items(start, kept, position - start)
        proof run_slides(@live, old buffer, earlier, buffer, start, position)
        kept += position - start
      }

      spec done = edges.trailing_zeros() + 1
      start = position
      is_in_run ^= 1
      edges &= edges - 1
    }

    proof no_more_edges(live, done, is_in_run)
  }

  buffer.truncate(kept)
}

inline fn edges_of(live: u64, is_in_run: u64) -> u64 {
  require is_in_run <= 1
  claim are_edges(result, live, 0, is_in_run)

  live ^ ((live <<% 1) | is_in_run)
}

// Sets the bits `from..to`, as far as the word has them.
inline fn with_bits(word: u64, from: Int, to: Int) -> u64 {
  require 0 <= from <= to
  claim every k in 0..64 { has_bit(result, k) == (has_bit(word, k) or from <= k < to) }

  word | (low_bits(to) & ~low_bits(from))
}

// Returns a word with its lowest `count` bits set, or all of them if it has no more than that.
inline fn low_bits(count: Int) -> u64 {
  require count >= 0

  if count >= 64 { u64.max_value() } else { (u64(1) << count) - 1 }
}
