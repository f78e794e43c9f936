// The terms and lemmas for proving that each bucket gets just its own items.

part of buckets

// The block at a place in a list.
spec fn block<T: Exact>(items: [T], place: Int) -> [T] {
  if 0 <= place < items.size / block_size {
    items[place * block_size..place * block_size + block_size]
  } else {
    []
  }
}

// The items of all the blocks that have this label.
spec fn in_blocks<T: Exact>(items: [T], labels: [Int], bucket: Int) -> [T] {
  claim if labels.size <= items.size / block_size {
    result.size == block_size * labels.count_of(bucket)
  }

  decreases labels.size

  last = labels.last() else return []
  earlier = in_blocks(items, labels[..labels.size - 1], bucket)
  if last == bucket { earlier + block(items, labels.size - 1) } else { earlier }
}

spec fn in_trays<T: Plain>(stripes: [Stripe<T>], bucket: Bucket) -> [T] {
  decreases stripes.size

  if stripes.size == 0 { return [] }
  in_trays(stripes[..stripes.size - 1], bucket) + stripes[stripes.size - 1].tray(bucket)
}

proof fn one_more_tray<T: Plain>(stripes: [Stripe<T>], i: Int, bucket: Bucket) {
  require 0 <= i < stripes.size
  claim identical(
    in_trays(stripes[..i + 1], bucket),
    in_trays(stripes[..i], bucket) + stripes[i].tray(bucket),
  )
}

// Whether a stripe's blocks and trays have all that was in `unread`, bucket by bucket.
spec fn Stripe.holds<T: Words + Plain>(self, items: [T], unread: [T], splitter: Splitter) -> Bool {
  @blocks.size <= items.size / block_size
    and (every label in @blocks { 0 <= label < count })
    and every bucket in 0..count {
      identical(in_blocks(items, @blocks, bucket) + @tray(bucket), splitter.pick(unread, bucket))
    }
}

// The same for the first `done` items, with the rest still as they were.
spec fn Stripe.has_read<T: Words + Plain>(
  self,
  items: [T],
  unread: [T],
  done: Int,
  splitter: Splitter,
) -> Bool {
  0 <= done <= items.size
    and items.size == unread.size
    and @blocks.size * block_size + @tray_sizes.sum(size => Int(size)) == done
    and @holds(items, unread[..done], splitter)
    and every i in done..items.size { identical(items[i], unread[i]) }
}

proof fn picks_one_more<T: Words + Plain>(splitter: Splitter, items: [T], at: Int, bucket: Int) {
  require 0 <= at < items.size
  claim identical(
    splitter.pick(items[..at + 1], bucket),
    splitter.pick(items[..at], bucket)
      + if splitter.bucket(items[at]) == bucket { [items[at]] } else { [] },
  )
}

proof fn adds_block<T: Exact>(items: [T], before: [T], labels: [Int], label: Int) {
  require every place in 0..labels.size { identical(block(items, place), block(before, place)) }
  claim every bucket in 0..count {
    identical(
      in_blocks(items, labels + [label], bucket),
      in_blocks(before, labels, bucket)
        + if bucket == label { block(items, labels.size) } else { [] },
    )
  }
}

// Whether these cut a list into stripes, each of which starts at a place for a block.
spec fn are_edges(edges: [Int], size: Int) -> Bool {
  edges.size > 0
    and edges[0] == 0
    and edges[edges.size - 1] == size
    and (every i in 0..edges.size { 0 <= edges[i] <= size })
    and (every i in 0..edges.size - 1 { edges[i] % block_size == 0 })
    and every j in 0..edges.size {
      every i in 0..j { edges[i] < edges[j] }
    }
}

// The labels of the places in the first `done` stripes.
spec fn labels_of<T: Plain>(stripes: [Stripe<T>], edges: [Int], done: Int) -> [Int] {
  require 0 <= done <= stripes.size, stripes.size < edges.size
  decreases done

  if done == 0 { return [] }
  labeled = labels_of(stripes, edges, done - 1) + stripes[done - 1].blocks
  labeled + no_labels(max(edges[done] / block_size - labeled.size, 0))
}

spec fn no_labels(size: Int) -> [Int] {
  require size >= 0
  claim result.size == size and every label in result { label == unset }

  range_list(0, size).map(_ => unset)
}

proof fn blocks_of_next_stripe<T: Exact>(
  items: [T],
  labels: [Int],
  more: [Int],
  stripe: [T],
  bucket: Int,
) {
  spec start = labels.size * block_size

  require start + stripe.size <= items.size,
    identical(stripe, items[start..start + stripe.size]),
    more.size <= stripe.size / block_size

  claim identical(
    in_blocks(items, labels + more, bucket),
    in_blocks(items, labels, bucket) + in_blocks(stripe, more, bucket),
  )

  decreases more.size

  if more.size > 0 {
    last = more.size - 1
    blocks_of_next_stripe(items, labels, more[..last], stripe, bucket)
  }
}

proof fn skips_unlabeled<T: Exact>(items: [T], labels: [Int], more: [Int], bucket: Bucket) {
  require every label in more { label == unset }
  claim identical(in_blocks(items, labels + more, bucket), in_blocks(items, labels, bucket))
  decreases more.size

  if more.size > 0 {
    skips_unlabeled(items, labels, more[..more.size - 1], bucket)
  }
}

// Whether the blocks and trays have all of these items, bucket by bucket.
spec fn hold_all<T: Words + Plain>(
  stripes: [Stripe<T>],
  labels: [Int],
  items: [T],
  unread: [T],
  splitter: Splitter,
) -> Bool {
  labels.size == unread.size / block_size
    and (every label in labels { unset <= label < count })
    and every bucket in 0..count {
      is_permutation(
        in_blocks(items, labels, bucket) + in_trays(stripes, bucket),
        splitter.pick(unread, bucket),
      )
    }
}

proof fn stripes_hold_all<T: Words + Plain>(
  stripes: [Stripe<T>],
  edges: [Int],
  labels: [Int],
  items: [T],
  unread: [T],
  splitter: Splitter,
  done: Int,
) {
  require are_edges(edges, items.size), items.size == unread.size, stripes.size == edges.size - 1
  require 0 <= done <= stripes.size, labels == labels_of(stripes, edges, done)
  require every i in 0..done {
    stripes[i].holds(items[edges[i]..edges[i + 1]], unread[edges[i]..edges[i + 1]], splitter)
  }

  claim hold_all(stripes[..done], labels, items, unread[..edges[done]], splitter)
  decreases done

  if done > 0 {
    stripe = stripes[done - 1]
    (from, to) = (edges[done - 1], edges[done])
    earlier = labels_of(stripes, edges, done - 1)
    stripes_hold_all(stripes, edges, earlier, items, unread, splitter, done - 1)
    prove stripe.holds(items[from..to], unread[from..to], splitter)
    prove earlier.size * block_size == from
    rest = no_labels(to / block_size - earlier.size - stripe.blocks.size)
    prove labels == earlier + stripe.blocks + rest
    prove every bucket in 0..count {
      is_permutation(
        in_blocks(items, labels, bucket) + in_trays(stripes[..done], bucket),
        splitter.pick(unread[..to], bucket),
      )
    } by {
      blocks_of_next_stripe(items, earlier, stripe.blocks, items[from..to], bucket)
      skips_unlabeled(items, earlier + stripe.blocks, rest, bucket)
      one_more_tray(stripes, done - 1, bucket)
      picks_from_both(splitter, unread, from, to, bucket)
      interleaves(
        in_blocks(items, earlier, bucket),
        in_trays(stripes[..done - 1], bucket),
        splitter.pick(unread[..from], bucket),
        in_blocks(items[from..to], stripe.blocks, bucket),
        stripe.tray(bucket),
      )
    }
  }
}

proof fn picks_from_both<T: Words + Plain>(
  splitter: Splitter,
  items: [T],
  from: Int,
  to: Int,
  bucket: Int,
) {
  require 0 <= from <= to <= items.size
  claim identical(
    splitter.pick(items[..to], bucket),
    splitter.pick(items[..from], bucket) + splitter.pick(items[from..to], bucket),
  )
}

proof fn interleaves<T: Exact>(a: [T], b: [T], both: [T], c: [T], d: [T]) {
  require is_permutation(a + b, both)
  claim is_permutation((a + c) + (b + d), both + (c + d))
}

// The items that belong in the buckets before this one.
internal spec fn Splitter.pick_below<T: Words + Plain>(self, items: [T], bucket: Int) -> [T] {
  items.filter(item => @bucket(item) < bucket)
}

internal proof fn picks_next_bucket<T: Words + Plain>(splitter: Splitter, items: [T], bucket: Int) {
  claim is_permutation(
    splitter.pick_below(items, bucket) + splitter.pick(items, bucket),
    splitter.pick_below(items, bucket + 1),
  )
  decreases items.size

  if items.size > 0 { picks_next_bucket(splitter, items[..items.size - 1], bucket) }
}

internal proof fn all_are_below<T: Words + Plain>(items: [T], splitter: Splitter) {
  claim identical(splitter.pick_below(items, count), items)
    and splitter.pick_below(items, 0).size == 0
}

// Whether these are where the first `done` buckets start and end.
spec fn are_bounds<T: Plain>(
  bounds: [Int],
  block_counts: [Size],
  stripes: [Stripe<T>],
  done: Int,
) -> Bool {
  0 <= done <= count
    and block_counts.size == count
    and bounds.size == done + 1
    and bounds[0] == 0
    and every bucket in 0..done {
      bounds[bucket + 1]
        == bounds[bucket] + block_counts[bucket] * block_size + in_trays(stripes, bucket).size
    }
}

// Whether the first `done` buckets' blocks have places that don't overlap.
spec fn has_room_below(labels: [Int], bounds: [Int], done: Int) -> Bool {
  0 <= done < bounds.size
    and (every b in 0..done + 1 { bounds[b] >= 0 })
    and every later in 0..done + 1 {
      every bucket in 0..later {
        bounds[bucket] + block_size * labels.count_of(bucket) <= bounds[later]
      }
    }
}

spec fn has_room(labels: [Int], bounds: [Int]) -> Bool {
  has_room_below(labels, bounds, count)
    and labels.size == bounds[count] / block_size
    and every label in labels { unset <= label < count }
}

proof fn bounds_fit<T: Words + Plain>(
  bounds: [Int],
  block_counts: [Size],
  stripes: [Stripe<T>],
  labels: [Int],
  items: [T],
  unread: [T],
  splitter: Splitter,
  done: Int,
) {
  require are_bounds(bounds, block_counts, stripes, count),
    hold_all(stripes, labels, items, unread, splitter),
    items.size == unread.size
  require 0 <= done <= count,
    every bucket in 0..count { block_counts[bucket] == labels.count_of(bucket) }
  claim bounds[done] == splitter.pick_below(unread, done).size
    and has_room_below(labels, bounds, done)
  claim every bucket in 0..done {
    bounds[bucket + 1] == bounds[bucket] + splitter.pick(unread, bucket).size
  }

  decreases done

  if done > 0 {
    bucket = done - 1
    bounds_fit(bounds, block_counts, stripes, labels, items, unread, splitter, bucket)
    picks_next_bucket(splitter, unread, bucket)
  }
}

// Where the block at a place has to go.
spec fn target(labels: [Int], bounds: [Int], place: Int) -> Int {
  opaque

  require 0 <= place < labels.size

  (bounds.get(labels[place]) else 0) / block_size + labels[..place].count_of(labels[place])
}

proof fn targets_differ(labels: [Int], bounds: [Int], first: Int, second: Int) {
  require has_room(labels, bounds),
    0 <= first < second < labels.size,
    labels[first] != unset,
    labels[second] != unset
  claim target(labels, bounds, first) != target(labels, bounds, second)

  counts_itself(labels, second, labels.size)
}

proof fn counts_itself(labels: [Int], place: Int, end: Int) {
  require 0 <= place < end <= labels.size
  claim labels[..place].count_of(labels[place]) < labels[..end].count_of(labels[place])
}

// Whether each block before `done` is the source for its target.
spec fn has_sources(sources: [Int], labels: [Int], bounds: [Int], done: Int) -> Bool {
  0 <= done <= labels.size and every place in 0..done {
    if labels[place] != unset {
      0 <= target(labels, bounds, place) < sources.size
        and sources[target(labels, bounds, place)] == place
    }
  }
}

// Whether these are places before `done`, and none is in them twice.
spec fn are_apart(sources: [Int], unused: [Int], done: Int) -> Bool {
  (every i in 0..sources.size { unset <= sources[i] < done })
    and (every i in 0..unused.size { 0 <= unused[i] < done })
    and (every j in 0..sources.size {
      every i in 0..j { sources[i] != sources[j] or sources[i] == unset }
    })
    and (every j in 0..unused.size {
      every i in 0..j { unused[i] != unused[j] }
    })
    and every j in 0..sources.size {
      every i in 0..unused.size { unused[i] != sources[j] }
    }
}

// The number of places that are still waiting for a block.
spec fn unmoved_count(sources: [Int]) -> Int {
  range_list(0, sources.size).count(p => sources.get(p) != p)
}

// Once the blocks have moved, a bucket's blocks are side by side.
proof fn blocks_are_together<T: Exact>(
  items: [T],
  unmoved: [T],
  labels: [Int],
  bounds: [Int],
  bucket: Bucket,
  done: Int,
) {
  spec first = bounds[bucket] / block_size
  spec end = first + labels[..done].count_of(bucket)

  require bounds.size == count + 1,
    0 <= done <= labels.size,
    items.size == unmoved.size,
    labels.size == items.size / block_size,
    0 <= bounds[bucket] <= items.size
  require every place in 0..labels.size {
    if labels[place] == bucket {
      identical(block(items, target(labels, bounds, place)), block(unmoved, place))
    }
  }

  claim end * block_size <= items.size
    and identical(
      items[first * block_size..end * block_size],
      in_blocks(unmoved, labels[..done], bucket),
    )

  decreases done

  if done > 0 {
    blocks_are_together(items, unmoved, labels, bounds, bucket, done - 1)
  }
}

proof fn becomes_ready<T: Words + Plain>(
  split: Split<T>,
  bucket: Bucket,
  items: [T],
  blocks: [T],
  own: [T],
) {
  spec from = split.bounds[bucket]
  spec kept = split.in_place[bucket]

  require 0 <= from,
    split.bounds[bucket + 1] == from + own.size,
    from + own.size <= items.size,
    kept <= own.size
  require identical(split.overhangs[bucket] + items[from..from + kept], blocks)
  require is_permutation(blocks + in_trays(split.stripes, bucket), own)

  claim split.is_ready(bucket, items, own)
}
