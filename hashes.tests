import ./samples { colliding }
import ./tests/support { wiping_word }

fn of_any(text: [u8]) -> u32 {
  if text.size <= 12 { of_short(strand.pack(text)) } else { of_long(text) }
}

test "every byte counts, and so does the size" {
  (size, filling) = (each(0..=50), each(u8(0), u8('a'), u8(0xff)))
  text = List.filled(size, filling)
  expect of_any(text) != of_any(text + [filling])
  for at in 0..size {
    var changed = copy text
    changed[at] ^= 0x20
    expect of_any(changed) != of_any(text)
  }
}

test "texts that start and end alike are spread as if at random" {
  (before, after) = ("x".repeat(each(0, 4, 8, 13, 22)), "x".repeat(each(0, 4, 9, 40)))
  var homes = Set<u32>()
  for i in 0..2048 { homes.add(of_any("{before}{i.zero_pad(4)}{after}") & 4095) }

  // Random hashes would have 1,612 different homes, give or take 15.
  expect homes.size > 1550
}

// The counter may be before or after the run, in its chunk or in another.
test "a counter counts beside any run of eight bytes" (drawn: u64, places: (u8, u8), padding: u8) {
  factor = Place.start.first_factor
  words = [drawn, 0, u64.max_value(), spread, ~spread, factor, ~factor]
  size = 12 + Int(padding) % 60
  (run_at, counter_at) = (Int(places.0) % (size / 8) * 8, Int(places.1) % size)
  for word in words {
    var text = List.filled(size, u8('x')), hashes = Set<u32>()
    text.store_le64(run_at, word)
    for i in 0..16 {
      text[counter_at] = u8(i)
      hashes.add(of_any(text))
    }

    expect hashes.size >= 15
  }
}

test "a counter isn't lost beside the word that once wiped it out" {
  padding = "x".repeat(each(0, 1, 4, 36, 88))
  start = if padding.is_empty() { wiping_word.be_bytes() } else { wiping_word.le_bytes() }
  var homes = Set<u32>()
  for i in 0..2048 {
    homes.add(of_any(concat([start, u32(i).be_bytes(), padding])) & 4095)
  }

  expect homes.size > 1550
}

// A product carries a word's top byte no further, so these are the likeliest bytes to cancel.
test "the last bytes of any two words don't cancel" {
  size = each(16, 24, 48, 80)
  for first in 7..size by 8 {
    for second in first + 8..size by 8 {
      var text = List.filled(size, u8(0)), hashes = Set<u32>()
      for i in 0..256 {
        (text[first], text[second]) = (u8(i & 0xf0), u8((i & 0xf) << 4))
        hashes.add(of_long(text))
      }

      expect hashes.size == 256
    }
  }
}

test "texts whose words are all 0 or -1 are spread as if at random" {
  var homes = Set<u32>()
  for i in 0..2048 {
    homes.add(of_long(List.filled_by(88, at => u8(0xff * ((i >> (at / 8)) & 1)))) & 4095)
  }

  expect homes.size > 1550
}

// Other tests rely on this.
expect colliding.all(((a, b)) => of_any(a) == of_any(b))
