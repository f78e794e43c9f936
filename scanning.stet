// What sorting (ties.stet) and compacting (sweep.stet) share for going through a large list of
// strands: how it's divided among the cores, how many are long, and how far to look ahead.

import parallel
import ./strand { Strand }

// A list is shared among the cores in parts of about this size.
internal const part_size = 1 << 14

// Text is asked for this many strands ahead of where it's needed.
internal const lookahead = 32

internal fn has_long(strands: [Strand]) -> Bool {
  claim result == not strands.all(s => s.is_inline())

  if strands.size <= part_size { return count_long(strands) > 0 }
  counts = count_long_in_parts(strands)
  prove every i in 0..strands.size { strands[i].is_inline() or counts[i / part_size] > 0 }

  counts.any(count => count > 0)
}

// Where a part of a list starts.
internal inline fn part_edge(part: Size, size: Size) -> Size {
  if part > size / part_size { size } else { part * part_size }
}

internal fn count_long_in_parts(strands: [Strand]) -> List<Size> {
  claim result.size == strands.size.ceil_div(part_size)
  claim every i in 0..result.size {
    result[i] == long_count(strands[part_edge(i, strands.size)..part_edge(i + 1, strands.size)])
  }

  parallel.filled_by(
    strands.size.ceil_div(part_size),
    i => count_long(strands[part_edge(i, strands.size)..part_edge(i + 1, strands.size)]),
  )
}

internal simd fn count_long(strands: [Strand]) -> Size {
  claim result == long_count(strands)

  var count = 0
  for s in strands { count += Int(not s.is_inline()) }

  count
}

internal spec fn long_count(strands: [Strand]) -> Int { strands.count(s => not s.is_inline()) }
