import random
import ./samples { Sample, compact_by, expect_panic, expect_text }

test "any bytes read back as they were added" (sample: Sample) {
  var store = Store.new()
  _ = store.add("something that was there before")
  s = store.add(sample.bytes())
  expect_text(store, s, sample.bytes())
}

test "twelve bytes are inline, and thirteen go in the store" {
  size = each(0..=20)
  text = "abcdefghijklmnopqrst"[..size]
  var store = Store.new()
  s = store.add(text)
  expect_text(store, s, text)
  expect store.text(s) == text
  expect store.size() == if size <= 12 { 0 } else { size }
  expect Strand.short(text) == if size <= 12 { some(s) } else { none }
}

test "bytes that aren't UTF-8 have no text" {
  var store = Store.new()
  s = store.add([0xff, 0])
  expect store.text(s) is none and store.bytes(s) == [0xff, 0]
}

test "text is read back just if it's UTF-8, wherever a character is cut" {
  whole = "añ€😀b€ñ😀xyz\0"
  var store = Store.new()
  s = store.add(whole)
  for from in 0..=whole.size {
    for to in from..=whole.size {
      expect store.text(store.slice(s, from, to)) == whole.bytes[from..to].list().into_text()
    }
  }
}

expect Strand.short("") == Strand.empty() and Strand.empty().is_empty()

// Byte order, written from its definition.
fn plain_order(a: [u8], b: [u8]) -> Order {
  for i in 0..min(a.size, b.size) {
    if a[i] != b[i] {
      return if a[i] < b[i] { :less } else { :greater }
    }
  }

  if a.size < b.size { :less } else if a.size == b.size { :equal } else { :greater }
}

fn expect_byte_order(a: [u8], b: [u8]) {
  var store = Store.new()
  (left, right) = (store.add(a), store.add(b))
  order = plain_order(a, b)
  expect store.compare(left, right) == order
  expect store.less(left, right) == (order == :less)
  expect store.less(right, left) == (order == :greater)
  expect store.equals(left, right) == (order == :equal)
}

test "strands compare in byte order" (shared: Sample, a: Sample, b: Sample) {
  expect_byte_order(a.bytes(), b.bytes())
  start = shared.bytes()
  expect_byte_order(start, start + a.bytes())
  expect_byte_order(start + a.bytes(), start + b.bytes())
}

test "zero bytes aren't mistaken for padding, at any size or position" {
  for a_size in 0..=14 {
    for b_size in 0..=14 {
      zeros = List.filled(a_size, u8(0))
      expect_byte_order(zeros, List.filled(b_size, u8(0)))
      for at in 0..b_size {
        expect_byte_order(zeros, List.filled_by(b_size, i => if i == at { u8(0x80) } else { 0 }))
      }
    }
  }
}

test "every slice has the right bytes, and is inline if it's short" (sample: Sample) {
  bytes = sample.bytes()
  var store = Store.new()
  _ = store.add("something that was there before")
  s = store.add(bytes)
  for from in 0..=bytes.size {
    for to in from..=bytes.size {
      expect_text(store, store.slice(s, from, to), bytes[from..to])
    }
  }
}

test "a join has the bytes of both, and leaves both alone" (a: Sample, b: Sample) {
  var store = Store.new()
  (left, right) = (store.add(a.bytes()), store.add(b.bytes()))
  backward = store.join(right, left)
  forward = store.join(left, right)
  doubled = store.join(forward, forward)
  expect_text(store, backward, b.bytes() + a.bytes())
  expect_text(store, forward, a.bytes() + b.bytes())
  expect_text(store, doubled, (a.bytes() + b.bytes()).repeat(2))
  expect_text(store, left, a.bytes())
  expect_text(store, right, b.bytes())
}

test "cutting a string anywhere and joining the halves gives it back" {
  for size in 0..=26 {
    text = "abcdefghijklmnopqrstuvwxyz"[..size]
    for at in 0..=size {
      var store = Store.new()
      s = store.add(text)
      joined = store.join(store.slice(s, 0, at), store.slice(s, at, size))
      expect_text(store, joined, text)
      if 12 < at < size - 12 { expect store.size() == size }
    }
  }
}

test "building up one string copies each piece once" {
  var store = Store.new(), s = Strand.empty()
  piece = store.add("abc")
  for _ in 0..200 { s = store.join(s, piece) }
  expect store.text(s) == "abc".repeat(200) and store.size() == 600
}

test "building up one string from long pieces, added as they come, stores each once" {
  var store = Store.new(), s = Strand.empty()
  line = "a line that's too long to be inline\n"
  for _ in 0..20 { s = store.join(s, store.add(line)) }
  expect store.text(s) == line.repeat(20)
  expect store.size() == 20 * line.size
}

test "a long piece after a short start is stored twice, until a compaction" {
  var store = Store.new(), s = Strand.empty()
  pieces: List<Text> = ["# ", "x".repeat(1000), "y".repeat(1000)]
  for piece in pieces { s = store.join(s, store.add(piece)) }
  expect_text(store, s, pieces.join(""))
  expect s.size() == 2002 and store.size() == 3002

  var kept = [s]
  store.compact(edit kept)
  expect_text(store, kept[0], pieces.join(""))
  expect store.size() == 2002
}

test "4,000 lines that are trimmed first, and then joined, are copied once" {
  var store = Store.new(), whole = Strand.empty()
  lines = List.filled_by(4000, i => "Line number {10_000 + i} of the Report, padded")
  pieces = lines.map(line => store.trim(store.add("  {line}  ")))
  expect store.size() == 172_000

  for piece in pieces { whole = store.join(whole, piece) }
  expect whole.size() == 156_000 and store.size() <= 328_000
  expect store.text(whole) == lines.join("")
}

// The picks can repeat a piece, and can start with neighbors or with the last thing in the store.
test "joining any pieces adds at most the result's size" (samples: List<Sample>, picks: List<u8>) {
  var store = Store.new(), whole = Strand.empty()
  pieces = samples.first_items(4).map(sample => store.add(sample.bytes())) + [Strand.empty()]
  size_before = store.size()
  for pick in picks {
    whole = store.join(whole, pieces[Int(pick) % pieces.size])
    expect store.size() - size_before <= whole.size()
  }
}

// The size is checked before any text is read, so the strand needn't have any.
test "a join that's too long fails, and adds nothing" {
  var store = Store.new()
  huge = strand.long(0, 0, max_size)
  one = store.add("x")
  expect store.join(huge, one) fails TooLong { size: 4_294_967_296 }
  expect store.size() == 0
  expect "{TooLong { size: 1 << 32 }}"
    == "a string of 4294967296 bytes is over the limit of 4294967295"
}

fn expect_trimmed(bytes: [u8]) {
  var store = Store.new()
  s = store.add(bytes)
  expect_text(store, store.trim(s), bytes.trim())
  expect_text(store, store.trim_start(s), bytes.trim_start())
  expect_text(store, store.trim_end(s), bytes.trim_end())
}

test "trimming agrees with trimming plain bytes" (before: u8, sample: Sample, after: u8) {
  expect_trimmed(concat([" ".repeat(before % 8), sample.bytes(), "\n".repeat(after % 8)]))
}

test "only whitespace is trimmed, at any size" {
  for byte in 0..256 {
    for size in [1, 8, 9, 12, 13] { expect_trimmed(List.filled(size, u8(byte))) }
  }
}

test "one byte is found anywhere in whitespace, even a zero" {
  kept = each(u8(0), 'x')
  for size in 1..=14 {
    for at in 0..size {
      expect_trimmed(List.filled_by(size, i => if i == at { kept } else { ' ' }))
    }
  }
}

test "spaces and other whitespace are trimmed in any order" {
  edges = ["", " ", "  ", "\t", " \n", "\r ", " \t ", "        "]
  for before in edges {
    for after in edges {
      for middle in ["", "a", "a b", "\0", "!", "abcdefgh"] {
        expect_trimmed("{before}{middle}{after}")
      }
    }
  }
}

fn expect_cases(bytes: [u8]) {
  var store = Store.new()
  s = store.add(bytes)
  (lower, upper) = (store.lower_ascii(s), store.upper_ascii(s))
  expect_text(store, lower, bytes.lower_ascii())
  expect_text(store, upper, bytes.upper_ascii())
  expect_text(store, s, bytes)
}

test "changing case agrees with plain bytes" (sample: Sample) { expect_cases(sample.bytes()) }

test "only plain letters change case" {
  for byte in 0..256 {
    for size in [12, 13] { expect_cases(List.filled(size, u8(byte))) }
  }
}

test "one letter changes case wherever it is" {
  letter = each(u8('q'), 'Q')
  for size in 1..=25 {
    for at in 0..size {
      expect_cases(List.filled_by(size, i => if i == at { letter } else { '-' }))
    }
  }
}

// The copy of a block reads past the text, and if that's near the end it overlaps what it writes.
test "text is copied whole on either side of a block's size, wherever it is in the store" {
  size = each(13, 31, 32, 33, 63, 64, 65, 200)
  text = List.filled_by(size, i => u8('A' + i % 58))
  for gap in [0, 13, 40, 70] {
    var store = Store.new()
    s = store.add(text)
    _ = store.add(List.filled(gap, u8('Q')))
    var joining = copy store
    (doubled, lower) = (joining.join(s, s), store.lower_ascii(s))
    expect_text(joining, doubled, text + text)
    expect_text(store, lower, text.lower_ascii())
    expect_text(store, s, text)
    expect store.size() == 2 * size + gap
  }
}

test "a long strand that's already in that case isn't copied" {
  var store = Store.new()
  s = store.add("already in lower case")
  expect store.lower_ascii(s) == s and store.size() == s.size()
}

test "changing a slice's case leaves the strand that it came from" {
  var store = Store.new()
  whole = store.add("the Quick brown fox jumps")
  end = store.slice(whole, 10, 25)
  lower = store.lower_ascii(end)
  expect_text(store, lower, "brown fox jumps")
  expect store.size() == 25
  upper = store.upper_ascii(end)
  expect_text(store, upper, "BROWN FOX JUMPS")
  expect store.size() == 40
  expect_text(store, whole, "the Quick brown fox jumps")
}

test "sorting agrees with sorting plain bytes" (shared: Sample, samples: List<(Bool, Sample)>) {
  texts = samples.map(((is_shared, sample)) => {
    if is_shared { shared.bytes().first_items(6) + sample.bytes() } else { sample.bytes() }
  })

  expect_sorted(texts)
}

fn expect_sorted(texts: [List<u8>]) {
  var store = Store.new()
  var strands = texts.map(text => store.add(text))
  var records = List.filled_by(texts.size, i => (strands[i], i))
  store.sort(edit strands)
  expect strands.map(s => store.bytes(s)) == texts.sorted()

  store.sort_by(edit records, record => record.0)
  expect records.map(record => record.1) == texts.sorted_indexes((a, b) => a < b)
}

// The strings differ from one base in a few bytes and in where they end, so they tie for a long
// way.
test "strands that share most of their text are sorted" (base: Sample, mask: u8, seed: u16) {
  var rng = random.new(seed)
  whole = (base.bytes() + [0, 0, 0]).repeat(30)[..90].list()
  (shortest, rarity) = (rng.below(90), 1 + rng.below(200))
  expect_sorted(List.filled_by(rng.below(120), _ => {
    var text = whole[..shortest + rng.below(91 - shortest)].list()
    if rng.below(rarity) < 20 and text.size > 0 { text[rng.below(text.size)] ^= mask }
    text
  }))
}

test "text that sheds one strand at each level is sorted, after the levels run out" {
  expect_sorted(List.filled_by(60, i => concat(["a".repeat(13 + 9 * (i * 7 % 60)), "b"])))
}

test "a run of one prefix can span the parts that the cores share" {
  set_time_limit(120s)
  expect_sorted(List.filled_by(scanning.part_size + 100, i => {
    n = i * 7919 % 10_007
    concat([if i % 100 == 0 { "same, and long " } else if i % 5 == 0 { "same" } else { "" }, "{n}"])
  }))
}

test "long strands with different prefixes are sorted without the store" {
  var store = Store.new()
  texts: List<Text> = ["pears, by the dozen", "fig", "apples, by the crate", "plum"]
  var strands = texts.map(text => store.add(text))

  // Reading a long strand from an empty store would panic.
  Store.new().sort(edit strands)
  expect strands.filter_map(s => store.text(s)) == texts.sorted()
}

test "compacting keeps just the text that the survivors use, and shared text once" {
  var store = Store.new()
  _ = store.add("the first thing to be dropped")
  pangram = store.add("the quick brown fox jumps over the lazy dog")
  _ = store.add("the second thing to be dropped")
  last = store.add("the last thing that was added")
  var kept = [last, store.slice(pangram, 4, 19), store.add("tiny"), store.slice(pangram, 10, 25)]
  store.compact(edit kept)
  expect_text(store, kept[0], "the last thing that was added")
  expect_text(store, kept[1], "quick brown fox")
  expect_text(store, kept[2], "tiny")
  expect_text(store, kept[3], "brown fox jumps")
  expect store.size() == "quick brown fox jumps".size + last.size()
}

test "two joins to one strand keep their own text, and a compaction drops the one left out" {
  var store = Store.new()
  name = store.add("Alexandra Hamilton")
  junior = store.join(name, store.add(" Jr"))
  expect store.size() == 21
  senior = store.join(name, store.add(" Sr"))
  expect store.size() == 42
  expect_text(store, junior, "Alexandra Hamilton Jr")

  var kept = [name, junior]
  store.compact(edit kept)
  expect_text(store, kept[0], "Alexandra Hamilton")
  expect_text(store, kept[1], "Alexandra Hamilton Jr")
  expect store.size() == 21 and not store.holds(senior)
}

// The two ways to compact share no code for finding what survives, so each checks the other.
fn expect_same_as_walk(take store: Store, take strands: List<Strand>) {
  var walked_store = copy store, walked = copy strands
  compact_by(:walk, edit walked_store, edit walked)
  store.compact(edit strands)
  expect strands == walked and store == walked_store
}

test "compacting a list gives just what a walk over it does" (spans: List<(u8, u8)>) {
  var store = Store.new()
  whole = store.add(List.filled_by(300, i => u8.wrap(i * 7)))
  strands = spans.map(((from, size)) => store.slice(whole, from, Int(from) + size % 40))
  expect_same_as_walk(store, strands)
}

test "a list that's shared among the cores is compacted in the same way" {
  var store = Store.new()
  whole = store.add(List.filled_by(3000, i => u8.wrap(i * 7)))
  var strands = List.filled(scanning.part_size + 100, Strand.empty())
  for i in 0..strands.size by 97 { strands[i] = store.slice(whole, i % 2900, i % 2900 + 14) }
  expect_same_as_walk(store, strands)
}

data Person { name: Strand, city: Strand }

test "strands in records survive, even if the walk meets one twice" {
  var store = Store.new()
  _ = store.add("something to be dropped")
  var person = Person { name: store.add("Augusta Ada King"), city: store.add("Kirkby Mallory") }
  store.compact_with((edit keeper) => {
    keeper.keep(edit person.name)
    keeper.keep(edit person.city)
    keeper.keep(edit person.name)
  })

  expect_text(store, person.name, "Augusta Ada King")
  expect_text(store, person.city, "Kirkby Mallory")
  expect store.size() == 30
}

data Row { name: Strand, line: Str }

fn keep_row(edit keeper: Keeper, edit row: Row) { keeper.keep(edit row.name) }

test "a walk's helper can take a record that holds a borrow" {
  var store = Store.new()
  line: Text = "1815,Augusta Ada King"
  var row = Row { name: store.add(line[5..]), line }
  store.compact_with((edit keeper) => keep_row(edit keeper, edit row))
  expect_text(store, row.name, row.line[5..])
}

test "a second walk can't keep text that the first one let go" {
  expect_panic(() => {
    var store = Store.new(), walks = 0
    var s = store.add("only the second walk keeps this")
    store.compact_with((edit keeper) => {
      walks += 1
      if walks == 2 { keeper.keep(edit s) }
    })

    s
  })
}

test "a walk can't swap its keeper for another store's" {
  expect_panic(() => {
    var store = Store.new(), other = Store.new()
    s = store.add("only one of the stores has any text")
    store.compact_with((edit keeper) => {
      other.compact_with((edit other_keeper) => swap(edit keeper, edit other_keeper))
    })

    s
  })
}

test "an address can need both of its halves" {
  var store = Store { buffer: Buffer.new(), base: each((1 << 32) - 5, 1 << 62) }
  whole = store.add("abcdefghijklmnopqrstuvwxyz")
  var kept = [store.slice(whole, 10, 26)]
  store.compact(edit kept)
  expect_text(store, kept[0], "klmnopqrstuvwxyz")
}
