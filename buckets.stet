// Splits a large list into buckets, in place and on all cores.
//
// 1. Each stripe of the list is read into a small tray for each bucket. A full tray is written back
//    over the part of the stripe that's been read, as a block.
// 2. Each block is moved once, to be with the others of its bucket.
// 3. Each bucket is topped up from the trays, and is finished while it's still in the cache.
//
// So memory is only read and written a kilobyte at a time, and the list is never copied. The idea
// is that of IPS4o, by Axtmann, Witt, Ferizovic and Sanders.

part proofs/buckets

import parallel
import ./bit_keys { BitKey }
import ./proofs/shuffles
import ./radix { Words }

internal const count = 256

// The most items whose buckets are worked out at once.
const batch_size = 256

const block_size = 64

// The label of a place that holds no block, and the source of one that has none yet.
const unset = -1

internal type Bucket = Int where 0 <= it < count

type Label = Int where unset <= it < count

// Says which bucket an item belongs in.
internal data Splitter { key: BitKey<4>, bucket_of: List<u8> }

internal spec fn Splitter.bucket<T: Words + Plain>(self, item: T) -> Int {
  claim 0 <= result < count

  Int(@bucket_of.get(Int(@key.of(item.words()))) else 0)
}

// The items that belong in a bucket.
internal spec fn Splitter.pick<T: Words + Plain>(self, items: [T], bucket: Int) -> [T] {
  items.filter(item => @bucket(item) == bucket)
}

// The keys have a loop to themselves, so that it's vectorized.
simd fn Splitter.number<T: Words + Plain>(self, items: [T], edit numbers: [u8]) {
  require numbers.size == items.size <= batch_size
  claim every i in 0..items.size { numbers[i] == @bucket(items[i]) }

  var keys = [u32(0); batch_size]
  for i, item in items { keys[i] = @key.of(item.words()) }

  for i in 0..items.size { numbers[i] = @bucket_of[keys[i]] }
}

// What's left once a stripe has been read: the bucket of each block at its start, and the trays.
type Stripe<T: Plain> { blocks: List<Label>, trays: List<T>, tray_sizes: [TraySize; count] }
  where trays.size == count * block_size

type TraySize = u8 where it < block_size

inline fn Stripe.tray(self, bucket: Bucket) -> [T] {
  @trays[bucket * block_size..bucket * block_size + @tray_sizes[bucket]]
}

// A list whose blocks have been moved. Each bucket's part of it starts with `in_place` of its
// items, and the rest are here. Its first block may have started before the part does, so what
// hung over is here too.
internal type Split<T: Plain> {
  internal readonly bounds: List<Int>,
  in_place: [Size; count],
  overhangs: List<List<T>>,
  stripes: List<Stripe<T>>,
} where bounds.size == count + 1 and overhangs.size == count

// What a bucket's part of the list will hold once it's topped up.
internal spec fn Split.topped_up(self, bucket: Bucket, part: [T]) -> [T] {
  part[..min(@in_place[bucket], part.size)] + @overhangs[bucket] + in_trays(@stripes, bucket)
}

// Whether topping up a bucket's part of the list will give it just its own items.
internal spec fn Split.is_ready<T: Words + Plain>(
  self,
  bucket: Bucket,
  items: [T],
  own: [T],
) -> Bool {
  (from, to) = (@bounds[bucket], @bounds[bucket + 1])
  0 <= from
    and to == from + own.size
    and to <= items.size
    and @in_place[bucket] <= own.size
    and is_permutation(@topped_up(bucket, items[from..to]), own)
}

// Takes the first two steps. By default a stripe is eight times the size of its trays.
internal fn split<T: Words + Plain>(
  edit items: [T],
  splitter: Splitter,
  blocks_in_stripe: u16 = 8 * count,
) -> Split<T> {
  require blocks_in_stripe > 0
  claim result.bounds[0] == 0 and result.bounds[count] == items.size
  claim every bucket in 0..count {
    result.is_ready(bucket, items, splitter.pick(old items, bucket))
  }

  edges = stripe_edges(items.size, blocks_in_stripe)
  stripes = read_stripes(edit items, edges, splitter)
  labels = label_places(stripes, edges)
  proof stripes_hold_all(stripes, edges, labels, items, old items, splitter, stripes.size)
  spec unmoved = items

  block_counts = count_blocks(labels)
  bounds = find_bounds(block_counts, stripes)
  proof bounds_fit(bounds, block_counts, stripes, labels, unmoved, old items, splitter, count)
  proof all_are_below(old items, splitter)
  move_blocks(edit items, block_sources(labels, bounds))

  var in_place: [Size; count] = [0; count], overhangs = List<List<T>>()
  for bucket in 0..count {
    invariant every b in 0..bucket {
      bounds[b] + in_place[b] <= bounds[b + 1]
        and identical(
          overhangs[b] + items[bounds[b]..bounds[b] + in_place[b]],
          in_blocks(unmoved, labels, b),
        )
    }

    proof blocks_are_together(items, unmoved, labels, bounds, bucket, labels.size)
    size = if block_counts[bucket] > 0 { bounds[bucket] % block_size } else { 0 }
    overhangs.push(items[bounds[bucket] - size..bounds[bucket]].list())
    in_place[bucket] = block_counts[bucket] * block_size - size
  }

  done = Split { bounds, in_place, overhangs, stripes }
  prove every bucket in 0..count {
    done.is_ready(bucket, items, splitter.pick(old items, bucket))
  } by {
    becomes_ready(
      done,
      bucket,
      items,
      in_blocks(unmoved, labels, bucket),
      splitter.pick(old items, bucket),
    )
  }

  done
}

// Takes the third step for one bucket, given its part of the list.
internal fn Split.top_up(self, bucket: Bucket, edit part: [T]) {
  claim if @topped_up(bucket, old part).size == part.size {
    identical(part, @topped_up(bucket, old part))
  }

  spec start = part[..min(@in_place[bucket], part.size)] + @overhangs[bucket]
  var at = put(edit part, @in_place[bucket], @overhangs[bucket])
  for i, stripe in @stripes {
    invariant at <= part.size and identical(part[..at], start + in_trays(@stripes[..i], bucket))

    at = put(edit part, at, stripe.tray(bucket))
  }
}

// Returns where the copy ends.
inline fn put<T: Plain>(edit items: [T], at: Size, more: [T]) -> Size {
  claim result == at + more.size
    and result <= items.size
    and identical(items[..result], (old items)[..at] + more)

  items[at..at + more.size].copy_from(more)
  at + more.size
}

fn stripe_edges(size: Size, blocks_in_stripe: u16) -> List<Int> {
  require blocks_in_stripe > 0
  claim are_edges(result, size)

  var edges: List<Int> = [0], at = 0
  while at < size {
    decreases size - at

    at = min(at + Int(blocks_in_stripe) * block_size, size)
    edges.push(at)
  }

  edges
}

fn read_stripes<T: Words + Plain>(
  edit items: [T],
  edges: [Int],
  splitter: Splitter,
) -> List<Stripe<T>> {
  proved require are_edges(edges, items.size)
  claim result.size == edges.size - 1
  claim every i in 0..result.size {
    result[i].holds(items[edges[i]..edges[i + 1]], (old items)[edges[i]..edges[i + 1]], splitter)
  }

  parallel.map_parts(edit items, edges, (_, edit stripe) => fill_blocks(edit stripe, splitter))
}

simd fn fill_blocks<T: Words + Plain>(edit items: [T], splitter: Splitter) -> Stripe<T> {
  claim result.holds(items, old items, splitter)

  var stripe = Stripe<T> {
    blocks: [],
    trays: List.filled(count * block_size, items[0]),
    tray_sizes: [0; count],
  }

  var numbers = [u8(0); batch_size]
  for start in 0..items.size by batch_size {
    size = min(batch_size, items.size - start)
    splitter.number(items[start..start + size], edit numbers[..size])
    for i in 0..size {
      // The blocks and trays hold all that's been read, and nothing unread has been overwritten.
      invariant stripe.has_read(items, old items, start + i, splitter)

      stripe.read(
        edit items,
        start + i,
        Int(numbers[i]),
        proof_only(old items),
        proof_only(splitter),
      )
    }
  }

  stripe
}

// Puts an item in its tray, and writes the tray back if that fills it.
inline fn Stripe.read<T: Words + Plain>(
  edit self,
  edit items: [T],
  at: Size,
  bucket: Bucket,
  unread: ProofOnly<List<T>>,
  splitter: ProofOnly<Splitter>,
) {
  require at < items.size
  proved require @has_read(items, unread, at, splitter), bucket == splitter.bucket(unread[at])
  claim @has_read(items, unread, at + 1, splitter)

  filled = @tray_sizes[bucket]
  @trays[bucket * block_size + filled] = items[at]
  @tray_sizes[bucket] = (filled + 1) % block_size
  if filled == block_size - 1 {
    put_block(edit items, @blocks.size, @trays.chunk(bucket, block_size))
    @blocks.push(bucket)
    proof adds_block(items, old items, old @blocks, bucket)
  }

  prove every b in 0..count {
    identical(in_blocks(items, @blocks, b) + @tray(b), splitter.pick(unread[..at + 1], b))
  } by {
    picks_one_more(splitter, unread, at, b)
  }
}

inline fn put_block<T: Plain>(edit items: [T], place: Size, new_block: [T]) {
  require new_block.size == block_size
  claim (place + 1) * block_size <= items.size
  claim every p in 0..items.size / block_size {
    identical(block(items, p), if p == place { new_block } else { block(old items, p) })
  }

  claim every i in (place + 1) * block_size..items.size { identical(items[i], (old items)[i]) }

  items.chunk(place, block_size).copy_from(new_block)
}

// Returns the bucket of the block at each place in the list.
fn label_places<T: Plain>(stripes: [Stripe<T>], edges: [Int]) -> List<Label> {
  require edges.size == stripes.size + 1
  claim result == labels_of(stripes, edges, stripes.size)

  var labels = List<Label>()
  for i, stripe in stripes {
    labels.extend(stripe.blocks)
    labels.grow_by(max(edges[i + 1] / block_size - labels.size, 0), unset)
  }

  labels
}

fn count_blocks(labels: [Label]) -> [Size; count] {
  claim every bucket in 0..count { result[bucket] == labels.count_of(bucket) }

  var counts: [Size; count] = [0; count]
  for label in labels {
    if label != unset { counts[label] += 1 }
  }

  counts
}

fn find_bounds<T: Plain>(block_counts: [Size; count], stripes: [Stripe<T>]) -> List<Int> {
  claim are_bounds(result, block_counts, stripes, count)

  var bounds: List<Int> = [0]
  for bucket in 0..count {
    var size = block_counts[bucket] * block_size
    for stripe in stripes { size += stripe.tray(bucket).size }

    bounds.push(bounds[bucket] + size)
  }

  bounds
}

// Says which block goes to each place. A bucket's blocks start at the place that its first item is
// in. The places that hold no block go to those that need none, so the result is a permutation.
fn block_sources(labels: [Label], bounds: [Int]) -> List<Int> {
  require bounds.size == count + 1
  proved require has_room(labels, bounds)
  claim result.size == labels.size and shuffles.is_shuffle(result)
  claim has_sources(result, labels, bounds, labels.size)

  var sources = List.filled(labels.size, unset), unused = List<Int>()
  var next = bounds.map(start => start / block_size)
  for place, label in labels {
    invariant every bucket in 0..count {
      next[bucket] == bounds[bucket] / block_size + labels[..place].count_of(bucket)
    }

    invariant has_sources(sources, labels, bounds, place) and are_apart(sources, unused, place)

    if label == unset {
      unused.push(place)
    } else {
      prove every p in 0..place {
        labels[p] == unset or target(labels, bounds, p) != target(labels, bounds, place)
      } by {
        targets_differ(labels, bounds, p, place)
      }

      prove next[label] == target(labels, bounds, place)
      sources[next[label]] = place
      next[label] += 1
    }
  }

  for place in 0..sources.size {
    invariant has_sources(sources, labels, bounds, labels.size)
      and are_apart(sources, unused, labels.size)

    if sources[place] == unset {
      sources[place] = unused.pop() else panic("as many places are unused as unset")
    }
  }

  sources
}

// Follows each cycle of the permutation, so a block is written where the last one was just read.
simd fn move_blocks<T: Plain>(edit items: [T], take sources: List<Int>) {
  proved require shuffles.is_shuffle(sources), sources.size == items.size / block_size
  claim every place in 0..(old sources).size {
    identical(block(items, place), block(old items, (old sources)[place]))
  }

  for start in 0..sources.size {
    invariant every p in 0..start { sources[p] == p }

    // Each place's source still has the block that the place wants.
    invariant every p in 0..sources.size {
      identical(block(items, sources[p]), block(old items, (old sources)[p]))
    }

    if sources[start] != start { follow_cycle(edit items, edit sources, start) }
  }
}

// Moves the blocks of one cycle, which then have their own places as their sources.
inline fn follow_cycle<T: Plain>(edit items: [T], edit sources: [Int], start: Size) {
  proved require shuffles.is_shuffle(sources),
    sources.size == items.size / block_size,
    start < sources.size,
    sources[start] != start
  claim shuffles.is_shuffle(sources) and sources[start] == start
  claim every p in 0..sources.size { (old sources)[p] != p or sources[p] == p }
  claim every p in 0..sources.size {
    identical(block(items, sources[p]), block(old items, (old sources)[p]))
  }

  first = items.chunk(start, block_size).list()
  var place = start

  // The first block is as good as at `place`, and `last` is the place that wants it.
  proof shuffles.has_every_index(sources)
  spec last = sources.find(start) else 0
  for _moves in 0..sources.size {
    invariant 0 <= place < sources.size
      and sources[last] == start
      and shuffles.is_shuffle(sources.with_item_at(last, place))
    invariant if place == start { sources[start] != start } else { sources[start] == start }
    invariant every p in 0..sources.size { (old sources)[p] != p or sources[p] == p }
    invariant every p in 0..sources.size {
      p == last or identical(block(items, sources[p]), block(old items, (old sources)[p]))
    }

    invariant _moves + unmoved_count(sources) <= sources.size

    if sources[place] == start { break }
    spec earlier = sources
    prove place != last and sources[place] != place and 0 <= sources[place] < sources.size by {
      prove sources.with_item_at(last, place)[place] == sources[place]
    }

    prove every p in 0..sources.size {
      p == last or p == place or (sources[p] != place and sources[p] != sources[place])
    } by {
      prove sources.with_item_at(last, place)[p] == sources[p]
    }

    source = replace(edit sources[place], place)
    prefetch_block(items, sources[sources[source]])
    copy_block(edit items, source, place)
    proof count_differs_at(
      range_list(0, sources.size),
      place,
      p => sources.get(p) != p,
      p => earlier.get(p) != p,
    )
    prove sources.with_item_at(last, source)
      == earlier.with_item_at(last, place).swapped(place, last)
    place = source
  }

  proof count_range(range_list(0, sources.size), p => sources.get(p) != p)
  prove sources[place] == start by {
    prove place == last or sources.with_item_at(last, place)[place] == sources[place]
  }

  prove place == last by {
    prove place == last or sources.with_item_at(last, place)[place] == start
  }

  prove every p in 0..sources.size {
    p == last or (0 <= sources[p] < sources.size and sources[p] != place)
  } by {
    prove sources.with_item_at(last, place)[p] == sources[p]
  }

  put_block(edit items, place, first)
  sources[place] = place
}

inline fn copy_block<T: Plain>(edit items: [T], from: Int, to: Int) {
  claim 0 <= from < items.size / block_size
  claim every p in 0..items.size / block_size {
    identical(block(items, p), block(old items, if p == to { from } else { p }))
  }

  items.copy_items(from * block_size, to * block_size, block_size)
}

// A prefetch may be out of range.
inline fn prefetch_block<T: Plain>(items: [T], place: Int) {
  for i in 0..block_size by 4 { items.prefetch((place *% block_size) +% i) }
}
