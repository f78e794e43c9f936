// Splits a large list into buckets, in place and on all cores.
//
// 1. Each stripe of the list is read into a small tray for each bucket. A full tray is written back
//    over the part of the stripe that's been read, as a block.
// 2. Each block is moved once, to be with the others of its bucket.
// 3. Each bucket is topped up from the trays, and is finished while it's still in the cache.
//
// So memory is only read and written a kilobyte at a time, and the list is never copied. The idea
// is that of IPS4o, by Axtmann, Witt, Ferizovic and Sanders.

import parallel

internal const count = 256

// The most items whose buckets are asked for at once.
internal const batch_size = 256

const block_size = 64

// What's left once a stripe has been read: the bucket of each block at its start, and the trays.
type Stripe<T: Plain> { blocks: List<u8>, trays: List<T>, tray_sizes: [u8; count] }

// Puts the items in the order of their buckets, and calls `finish` on each bucket. `number` is
// given a batch of items, and writes the bucket of each. By default a stripe is eight times the
// size of its trays.
internal inline fn split<T: Plain>(
  edit items: [T],
  number: pure fn([T], edit [u8]),
  finish: pure fn(edit [T]),
  blocks_in_stripe: Int = 8 * count,
) {
  require blocks_in_stripe > 0

  stripe_size = blocks_in_stripe * block_size
  edges =
    List.filled_by(items.size.ceil_div(stripe_size) + 1, i => min(i * stripe_size, items.size))
  stripes =
    parallel.map_parts(edit items, edges, (_, edit stripe) => fill_blocks(edit stripe, number))

  var block_counts = [0; count], bounds = [0; count + 1]
  for stripe in stripes {
    for bucket in stripe.blocks { block_counts[bucket] += 1 }
  }

  for bucket in 0..count {
    in_trays = stripes.sum(stripe => Int(stripe.tray_sizes[bucket]))
    bounds[bucket + 1] = bounds[bucket] + block_counts[bucket] * block_size + in_trays
  }

  move_blocks(edit items, block_sources(stripes, blocks_in_stripe, bounds))

  // A bucket's first block may start before the bucket does. That part is saved before it's lost.
  overhangs = List.filled_by(count, bucket => {
    size = if block_counts[bucket] > 0 { bounds[bucket] % block_size } else { 0 }
    items[..bounds[bucket]].last_items(size).list()
  })

  parallel.parts(edit items, bounds, (bucket, edit part) => {
    var at = block_counts[bucket] * block_size
    part[at - overhangs[bucket].size..at].copy_from(overhangs[bucket])
    for stripe in stripes {
      tray = stripe.trays.chunk(bucket, block_size)[..stripe.tray_sizes[bucket]]
      part[at..at + tray.size].copy_from(tray)
      at += tray.size
    }

    finish(edit part)
  })
}

simd fn fill_blocks<T: Plain>(edit items: [T], number: pure fn([T], edit [u8])) -> Stripe<T> {
  var blocks = List<u8>(), trays = List.filled(count * block_size, items[0])
  var tray_sizes = [u8(0); count], numbers = [u8(0); batch_size]
  for start in 0..items.size by batch_size {
    size = min(batch_size, items.size - start)
    number(items[start..start + size], edit numbers[..size])
    for i in 0..size {
      bucket = Int(numbers[i])
      filled = tray_sizes[bucket]
      trays[bucket * block_size + filled] = items[start + i]
      tray_sizes[bucket] = (filled + 1) % block_size
      if filled == block_size - 1 {
        items.chunk(blocks.size, block_size).copy_from(trays.chunk(bucket, block_size))
        blocks.push(u8(bucket))
      }
    }
  }

  Stripe { blocks, trays, tray_sizes }
}

// Says which block goes to each place. A bucket's blocks start at the place that its first item is
// in. The places that hold no block go to those that need none, so the result is a permutation.
fn block_sources<T: Plain>(
  stripes: [Stripe<T>],
  blocks_in_stripe: Int,
  bounds: [Int; count + 1],
) -> List<Int> {
  unset = -1
  var sources = List.filled(bounds[count] / block_size, unset), unused = List<Int>()
  var next = bounds.map(start => start / block_size)
  for place in 0..sources.size {
    blocks = stripes[place / blocks_in_stripe].blocks
    if blocks.get(place % blocks_in_stripe) is some(bucket) {
      sources[next[bucket]] = place
      next[bucket] += 1
    } else {
      unused.push(place)
    }
  }

  for edit source in sources {
    if source == unset {
      source = unused.pop() else panic("as many places are unused as unset")
    }
  }

  sources
}

// Follows each cycle of the permutation, so a block is written where the last one was just read.
simd fn move_blocks<T: Plain>(edit items: [T], take sources: List<Int>) {
  for start in 0..sources.size {
    if sources[start] == start { continue }
    first = items.chunk(start, block_size).list()
    var place = start

    // allow(may-not-terminate): a cycle of a permutation comes back to its start
    while sources[place] != start {
      source = replace(edit sources[place], place)
      ahead = sources[sources[source]] * block_size
      for i in 0..block_size by 4 { items.prefetch(ahead + i) }
      items.copy_items(source * block_size, place * block_size, block_size)
      place = source
    }

    items.chunk(place, block_size).copy_from(first)
    sources[place] = place
  }
}
