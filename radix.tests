import random
import ./samples { Sample }
import ./strand

fn expect_sorted(texts: [List<u8>], sort_strands: fn(edit [Strand])) {
  var strands = texts.map(text => strand.pack(text))
  sort_strands(edit strands)
  expect strands.map(s => s.unpack()[..s.size()].list()) == texts.sorted()
}

// The strings differ from one base in a few bytes, so that buckets stay large for several levels.
test "sorting by digits agrees with sorting plain bytes" (base: Sample, mask: u8, seed: u16) {
  var rng = random.new(seed)
  start = base.bytes().first_items(12).list()
  texts = List.filled_by(rng.below(150), _ => {
    var text = copy start
    for edit byte in text {
      if rng.below(8) == 0 { byte ^= u8(rng.below(256)) & mask }
    }

    if rng.below(4) == 0 { text.truncate(rng.below(13)) }
    text
  })

  expect_sorted(texts, (edit strands) => sort(edit strands))

  // A list this small wouldn't be split, and one whose strands are all the same never is.
  if texts.any(text => text != texts[0]) {
    expect_sorted(texts, (edit strands) => sort_in_buckets(edit strands))
  }
}

// Each level peels off only a few strands.
test "the deepest recursion ends" {
  var texts = List.filled_by(2048, i => List.filled(i % 13, u8(0)))
  for bit in 0..96 {
    texts.push(List.filled_by(12, i => if i == bit / 8 { u8(1) << (bit % 8) } else { 0 }))
  }

  expect_sorted(texts, (edit strands) => sort(edit strands))
  expect_sorted(texts, (edit strands) => sort_in_buckets(edit strands))
}

test "numbers that differ in all 128 bits don't run out of levels" {
  var numbers = List.filled(40, Number { value: u128.zero })
  for bit in 0..128 {
    numbers.push(Number { value: U128 { high: 0, low: 1 }.shl(bit) })
  }

  numbers.reverse()
  expected = numbers.reversed()
  if each(false, true) { sort_in_buckets(edit numbers) } else { sort(edit numbers) }
  expect numbers == expected
}

data Number { value: U128 }

Number is Words {
  fn words(self) -> U128 { @value }
}

test "a list is sorted on either side of the size that fits in the cache" {
  size = each(max_cached_size, max_cached_size + 1)
  var rng = random.new(1)
  var strands = List.filled_by(size, _ => strand.pack("{rng.below(1 << rng.below(30))}"))
  expected = strands.sorted_by(s => (s.head, s.tail))
  sort(edit strands)
  expect strands == expected
}

test "the first bit is split on, even if the sample never sees it differ" {
  var strands = List.filled(2 * sample_size, strand.pack("b"))
  strands[1] = strand.pack("a")
  bucket_of = group_keys(strands, BitKey<4>.new(differing_bits(strands, strands[0].words()), 2))
  expect bucket_of[1] < bucket_of[2]
}

test "a list that's sorted, or all but its last strand, ends up sorted" {
  var texts = List.filled_by(4096, i => i.zero_pad(5).into_bytes())
  if each(false, true) { texts.push([]) }
  expect_sorted(texts, (edit strands) => sort(edit strands))
}
