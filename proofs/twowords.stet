// Lemmas about a store's text.

part of twowords

// What two strands' words say about their texts.
proof fn words_agree_with_text(store: Store, a: Strand, b: Strand) {
  spec a_text = store.text_of(a)
  spec b_text = store.text_of(b)
  claim if store.holds(a) and store.holds(b) {
    (if strand.words_decide(a, b) {
      strand.words_less(a, b) == (a_text < b_text) and strand.words_less(b, a) == (b_text < a_text)
    }) and (if a_text == b_text { a == b or strand.are_alike_and_long(a, b) })
  }

  if store.holds(a) and store.holds(b) { strand.words_give_order(a, b, a_text, b_text) }
}

// Against an inline strand, a long one's first twelve bytes settle the order.
proof fn twelve_bytes_decide(store: Store, short: Strand, long: Strand) {
  require short.is_inline(), not long.is_inline(), store.holds(long)

  spec text = store.text_of(long)
  spec twelve = strand.pack(text[..12])
  claim (text < short.inline_text()) == strand.words_less(twelve, short)
  claim text != short.inline_text()

  strand.words_give_order(twelve, short, text[..12], short.inline_text())
  longer_text_order(text, short.inline_text())
}

proof fn longer_text_order(long: [u8], short: [u8]) {
  require short.size <= 12 < long.size
  claim (long < short) == (long[..12] < short)
}
