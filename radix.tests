import random
import ./samples { Sample }

fn expect_sorted(texts: [List<u8>], sort_strands: fn(edit [Strand])) {
  var strands = texts.map(text => strand.pack(text))
  sort_strands(edit strands)
  expect strands.map(s => s.unpack()[..s.size()].list()) == texts.sorted()
}

// The strings differ from one base in a few bytes, so that buckets stay large for several levels.
test "sorting by digits agrees with sorting plain bytes" (base: Sample, mask: u8, seed: u16) {
  var rng = random.new(seed)
  start = base.bytes().first_items(12).list()
  texts = List.filled_by(rng.below(150), _ => {
    var text = copy start
    for edit byte in text {
      if rng.below(8) == 0 { byte ^= u8(rng.below(256)) & mask }
    }

    if rng.below(4) == 0 { text.truncate(rng.below(13)) }
    text
  })

  expect_sorted(texts, sort_by_digits)
}

// Each level peels off only a few strands, and there are enough left to use all its buckets.
test "the deepest recursion has room for its buckets" {
  var texts = List.filled_by(max_buckets, i => List.filled(i % 13, u8(0)))
  for bit in 0..96 {
    texts.push(List.filled_by(12, i => if i == bit / 8 { u8(1) << (bit % 8) } else { 0 }))
  }

  expect_sorted(texts, sort_by_digits)
}

test "a list that's sorted, or all but its last strand, ends up sorted" {
  var texts = List.filled_by(min_radix_size, i => i.zero_pad(5).into_bytes())
  if each(false, true) { texts.push([]) }
  expect_sorted(texts, sort)
}
