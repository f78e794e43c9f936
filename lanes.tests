test "texts are equal only if every byte is" {
  text = List.filled_by(each(0..=50), i => u8(i))
  expect are_equal(text, text)
  for at in 0..text.size {
    var changed = copy text
    changed[at] ^= 0x80
    expect not are_equal(text, changed)
  }
}
