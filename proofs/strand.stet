// Lemmas that tie a strand's words to its text.

part of strand

// The prefix is the value's first four bytes.
internal proof fn prefix_has_bytes(s: Strand) {
  claim s.prefix()
    == 0x100_0000 * Int(s.byte(0))
      + 0x1_0000 * Int(s.byte(1))
      + 0x100 * Int(s.byte(2))
      + Int(s.byte(3)) by bits
}

// Inline or long, the value starts with its text's first four bytes, padded with zeros.
internal proof fn starts_with_text(s: Strand, text: [u8]) {
  require s.stands_for(text)
  claim every i in 0..4 {
    s.byte(i) == if i < text.size { text[i] } else { 0 }
  }
}

// An inline text has just one form, and equal long ones have the same size and prefix.
internal proof fn same_text(a: Strand, b: Strand, a_text: [u8], b_text: [u8]) {
  require a.stands_for(a_text), b.stands_for(b_text)
  claim if a.is_inline() or b.is_inline() { (a_text == b_text) == (a == b) }
  claim if a_text == b_text { a.size() == b.size() and a.prefix() == b.prefix() }

  same_bytes(a, b)
}

proof fn same_bytes(a: Strand, b: Strand) {
  claim if a.size() == b.size() and every i in 0..12 { a.byte(i) == b.byte(i) } {
    a.head == b.head and a.tail == b.tail
  }
}

// Where the words decide, they give the order of the whole texts.
internal proof fn words_give_order(a: Strand, b: Strand, a_text: [u8], b_text: [u8]) {
  require a.stands_for(a_text), b.stands_for(b_text)
  claim if words_decide(a, b) { words_less(a, b) == (a_text < b_text) }

  if words_decide(a, b) {
    if not words_less(a, b) and a != b { lesser_words(b, a, b_text, a_text) }
  }
}

proof fn lesser_words(a: Strand, b: Strand, a_text: [u8], b_text: [u8]) {
  require a.stands_for(a_text), b.stands_for(b_text), words_decide(a, b), words_less(a, b)
  claim a_text < b_text

  starts_with_text(b, b_text)
  prefix_has_bytes(a)
  prove every i in 0..12 {
    if i < b.size()
        and i <= a.size()
        and (i == a.size() or a.byte(i) < b.byte(i))
        and (every j in 0..12 { j >= i or a.byte(j) == b.byte(j) }) {
      a_text < b_text
    }
  } by {
    less_past(a_text, b_text, i)
  }
}

// Dropping some whitespace first doesn't change what `trim` gives.
proof fn trim_ignores_margins(text: [u8], from: Int, to: Int) {
  require has_blank_margins(text, from, to)
  claim text[from..to].trim() == text.trim()
  decreases to - from

  if from == to { return }
  if text[from].is_space() {
    trim_ignores_margins(text, from + 1, to)
    trim_ignores_margins(text[from..to], 1, to - from)
  } else if text[to - 1].is_space() {
    trim_ignores_margins(text, from, to - 1)
    trim_ignores_margins(text[from..to], 0, to - from - 1)
  }
}

internal proof fn joined_prefix_is_right(a: Strand, b: Strand, a_text: [u8], b_text: [u8]) {
  require a.stands_for(a_text), b.stands_for(b_text), a.size() + b.size() >= 4
  claim joined_prefix(a, b) == (a_text + b_text).load_be32(0)

  starts_with_text(a, a_text)
  starts_with_text(b, b_text)
  prefix_has_bytes(a)
  cases min(a.size(), 4)
}

internal proof fn prefix_in_case_is_right(s: Strand, text: [u8], case: lanes.Case) {
  require s.stands_for(text), not s.is_inline()
  claim prefix_in_case(s, case) == lanes.in_case(text, case).load_be32(0)

  starts_with_text(s, text)
  top_half_has_bytes(lanes.to_case(s.head, case))
}

proof fn top_half_has_bytes(word: u64) {
  claim word >> 32
    == 0x100_0000 * Int(lanes.lane(word, 0))
      + 0x1_0000 * Int(lanes.lane(word, 1))
      + 0x100 * Int(lanes.lane(word, 2))
      + Int(lanes.lane(word, 3)) by bits
}
