// Works out which bytes of a buffer survive a compaction, and where they go.
//
// Slices share text, so the ranges that are kept can overlap, and copying each one could make the
// store larger. Instead there's a bit for each byte, and a byte's new position is the number of set
// bits before it. Marking a range and looking one up both take constant time, whatever its size.

const block_size = 64

// For each block, `live` has the bytes that are covered by ranges which start in it, and `reach` is
// where the furthest of those ranges ends.
internal type Marks { live: List<u64>, reach: List<Size> }

// For each block, `live` has the bytes that survive, and `before` counts those in earlier blocks.
internal type Moves { live: List<u64>, before: List<Size> }

internal fn Marks.new(buffer_size: Size) -> Marks {
  blocks = buffer_size / block_size + 1  // The end of the buffer has a block too.
  Marks { live: List.filled(blocks, u64(0)), reach: List<Size>.filled(blocks, 0) }
}

// Marks the bytes `start..end` as surviving.
internal inline fn Marks.mark(edit self, start: Size, end: Size) {
  block = start / block_size
  @live[block] |= low_bits(end - block * block_size) & ~low_bits(start % block_size)
  @reach[block] = max(@reach[block], end)
}

// Carries each range into the blocks after its first, and counts the bytes that survive.
internal fn Marks.into_moves(take self) -> Moves {
  var live = take @live, counts = take @reach, reach: Size = 0, total: Size = 0
  for block in 0..live.size {
    live[block] |= low_bits(max(reach - block * block_size, 0))
    reach = max(reach, replace(edit counts[block], total))
    total += live[block].count_ones()
  }

  Moves { live, before: counts }
}

// Returns the number of surviving bytes before a position, which is where the byte there will go.
internal inline fn Moves.new_position(self, position: Size) -> Size {
  block = position / block_size
  @before[block] + (@live[block] & low_bits(position % block_size)).count_ones()
}

// Slides each run of surviving bytes down to its new position, and drops the rest.
internal fn Moves.apply(self, edit buffer: List<u8>) {
  var start: Size = 0, kept: Size = 0, is_in_run: u64 = 0
  for block, live in @live {
    // An edge is a byte that differs from the one before it. The bit for the end of the buffer is
    // clear, so the last run has an edge too.
    var edges = live ^ ((live <<% 1) | is_in_run)
    while edges != 0 {
      position = block * block_size + edges.trailing_zeros()
      if is_in_run == 1 {
        buffer.copy_items(start, kept, position - start)
        kept += position - start
      }

      start = position
      is_in_run ^= 1
      edges &= edges - 1
    }
  }

  buffer.truncate(kept)
}

// Returns a word with its lowest `count` bits set, or all of them if it has no more than that.
inline fn low_bits(count: Int) -> u64 {
  require count >= 0

  if count >= 64 { u64.max_value() } else { (u64(1) << count) - 1 }
}
