import random
import u128 { U128 }

// An item's low byte is its bucket, and the rest of it tells it from the others.
data Item { number: Int }

Item is Words {
  fn words(self) -> U128 { U128 { high: u64(@number), low: 0 } }
}

fn expect_split(numbers: [Int], blocks_in_stripe: u16) {
  key = BitKey<4>.new(U128 { high: 0xff, low: 0 }, 8)
  var items = numbers.map(number => Item { number })
  moved = split(
    edit items,
    Splitter { key, bucket_of: List.filled_by(count, k => u8(k)) },
    blocks_in_stripe,
  )
  for bucket in 0..count {
    edit part = items[moved.bounds[bucket]..moved.bounds[bucket + 1]]
    moved.top_up(bucket, edit part)
    part.sort_by(item => item.number)
  }

  expect items.map(item => item.number) == numbers.sorted_by(number => (number % count, number))
}

// With few buckets most items are in blocks, and with many they stay in the trays.
test "every item ends up in its bucket" (size: u16, used: List<u8>, stripe: u8, seed: u16) {
  var rng = random.new(seed)
  items = List.filled_by(size % 1500, i => i * count + (rng.choice(used.first_items(8)) else 0))
  expect_split(items, 3 + stripe % 20)
}

test "a bucket can start or end on either side of a block's edge" {
  sizes = [0, 1, 63, 64, 65, 128]
  (last, middle) = (each(sizes), each(sizes))
  for first in sizes {
    items = List.filled_by(last + middle + first, i => {
      i * count + if i < last { 255 } else if i < last + middle { 7 } else { 0 }
    })

    expect_split(items, 2)
  }
}
