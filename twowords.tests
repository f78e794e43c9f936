import ./samples { Sample, expect_text }

test "any bytes read back as they were added" (sample: Sample) {
  var store = Store.new()
  _ = store.add("something that was there before")
  s = store.add(sample.bytes())
  expect_text(store, s, sample.bytes())
}

test "twelve bytes are inline, and thirteen go in the store" {
  size = each(0..=20)
  text = "abcdefghijklmnopqrst"[..size]
  var store = Store.new()
  s = store.add(text)
  expect_text(store, s, text)
  expect store.text(s) == text
  expect store.size() == if size <= 12 { 0 } else { size }
  expect Strand.short(text) == if size <= 12 { some(s) } else { none }
}

test "bytes that aren't UTF-8 have no text" {
  var store = Store.new()
  s = store.add([0xff, 0])
  expect store.text(s) is none and store.bytes(s) == [0xff, 0]
}

expect Strand.short("") == Strand.empty() and Strand.empty().is_empty()
