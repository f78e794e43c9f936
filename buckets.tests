import random

// An item's low byte is its bucket, and the rest of it tells it from the others.
fn expect_split(items: [Int], blocks_in_stripe: Int) {
  var split_up = items.list()
  split(
    edit split_up,
    (batch, edit numbers) => {
      for i, item in batch { numbers[i] = u8.wrap(item) }
    },
    (edit bucket) => bucket.sort(),
    blocks_in_stripe,
  )

  expect split_up == items.sorted_by(item => (item % count, item))
}

// With few buckets most items are in blocks, and with many they stay in the trays.
test "every item ends up in its bucket" (size: u16, used: List<u8>, stripe: u8, seed: u16) {
  var rng = random.new(seed)
  items = List.filled_by(size % 1500, i => i * count + (rng.choice(used.first_items(8)) else 0))
  expect_split(items, 3 + stripe % 20)
}

test "a bucket can start or end on either side of a block's edge" {
  sizes = [0, 1, 63, 64, 65, 128]
  (last, middle) = (each(sizes), each(sizes))
  for first in sizes {
    items = List.filled_by(last + middle + first, i => {
      i * count + if i < last { 255 } else if i < last + middle { 7 } else { 0 }
    })

    expect_split(items, 2)
  }
}
