// Writes the long results of joining and of changing case, at the end of the store.

part of twowords

// Text up to this size is copied as one block, since a fixed size has no branches to mispredict.
const block_size = 64

// Stores two inline strands whose text doesn't fit in one. Each is written whole, and the second
// overwrites the first one's padding, so no copy depends on a size.
inline fn Store.join_inline(edit self, a: Strand, b: Strand) -> Strand {
  require a.is_inline(), b.is_inline(), a.size() + b.size() > max_inline_size
  claim @extends(old self) and result.size() == a.size() + b.size()
  claim @reads(result, a.inline_text() + b.inline_text())

  (start, size) = (@buffer.bytes().size, a.size() + b.size())
  @buffer.bytes().extend([u8(0); 32])
  a.write(edit @buffer.bytes()[start..start + 16])
  b.write(edit @buffer.bytes()[start + a.size()..start + a.size() + 16])
  @buffer.bytes().truncate(start + size)
  proof strand.joined_prefix_is_right(a, b, a.inline_text(), b.inline_text())
  @last_text(strand.joined_prefix(a, b), size)
}

fn Store.join_long(edit self, a: Strand, b: Strand) -> Strand {
  require max_inline_size < a.size() + b.size() <= max_size
  spec a_text = (old self).text_of(a)
  spec b_text = (old self).text_of(b)
  claim @extends(old self) and result.size() == a.size() + b.size()
  claim if (old self).holds(a) and (old self).holds(b) { @reads(result, a_text + b_text) }
  claim if a.is_empty() or b.is_empty() {
    identical(self, old self) and result == if a.is_empty() { b } else { a }
  } else {
    (old self).holds(a) and (old self).holds(b)
  }

  claim if (old self).ends_with(a) {
    @ends_with(result) and @size() == (old self).size() + b.size()
  }

  claim if not identical(self, old self) {
    @ends_with(result) and @size() <= (old self).size() + result.size()
  }

  claim if are_neighbors(a, b) {
    identical(self, old self) and result.address() == a.address()
  }

  if a.is_empty() { return b }
  if b.is_empty() { return a }

  // `b` is looked for before the store grows, or the copy of `a` could pass for some of its text.
  b_start = if b.is_inline() { none } else { some(@start_of(b)) }
  size = a.size() + b.size()
  if a.is_inline() {
    @append(a)
  } else {
    end = @start_of(a) + a.size()
    if b_start == end { return strand.long(a.prefix(), a.address(), size) }

    if end != @buffer.bytes().size { @append(a) }
  }

  @append(b)
  proof if (old self).holds(a) and (old self).holds(b) {
    strand.joined_prefix_is_right(a, b, a_text, b_text)
  }

  @last_text(strand.joined_prefix(a, b), size)
}

// Other strands may share the text, so it's never changed where it is.
inline fn Store.long_to_case(edit self, s: Strand, case: lanes.Case) -> Strand {
  require not s.is_inline()
  spec text = (old self).text_of(s)
  claim @extends(old self) and result.size() == s.size()
  claim (old self).holds(s) and @reads(result, lanes.in_case(text, case))
  claim if lanes.in_case(text, case) == text { identical(self, old self) }

  if lanes.is_in_case(@stored(s), case) { return s }
  start = @buffer.bytes().size
  if s.size() <= block_size {
    @append_block(@start_of(s))
    lanes.change_case(edit @buffer.bytes()[start..start + block_size], case)
  } else {
    @append(s)
    lanes.change_case(edit @buffer.bytes()[start..], case)
  }

  @buffer.bytes().truncate(start + s.size())
  prove @buffer.bytes()[start..] == lanes.in_case(text, case)
  proof if (old self).holds(s) { strand.prefix_in_case_is_right(s, text, case) }
  @last_text(strand.prefix_in_case(s, case), s.size())
}

// Copies a strand's text to the end of the buffer.
inline fn Store.append(edit self, s: Strand) {
  claim @base == old @base and @buffer.bytes() == (old self).buffer.bytes() + (old self).text_of(s)
  claim @buffer.bytes().size == (old self).buffer.bytes().size + s.size()

  end = @buffer.bytes().size
  if s.is_inline() {
    @buffer.bytes().extend([u8(0); 16])
    s.write(edit @buffer.bytes()[end..end + 16])
  } else if s.size() <= block_size {
    @append_block(@start_of(s))
  } else {
    start = @start_of(s)
    @buffer.bytes().grow_by(s.size(), 0)
    @buffer.bytes().copy_items(start, end, s.size())
  }

  @buffer.bytes().truncate(end + s.size())
}

// Copies a whole block to the end of the buffer. The caller cuts off what it doesn't need.
inline fn Store.append_block(edit self, start: Size) {
  proved require start <= @buffer.bytes().size
  spec before = (old self).buffer.bytes()
  claim @extends(old self) and @buffer.bytes().size == before.size + block_size
  claim every i in 0..min(block_size, before.size - start) {
    @buffer.bytes()[before.size + i] == before[start + i]
  }

  end = @buffer.bytes().size
  @buffer.bytes().extend([u8(0); block_size])
  @buffer.bytes().copy32(start, end)
  @buffer.bytes().copy32(start + 32, end + 32)
}

// Makes a strand for the text that the buffer ends with.
inline fn Store.last_text(self, prefix: u32, size: strand.LongSize) -> Strand {
  proved require size <= @buffer.bytes().size
  spec text = @buffer.bytes()[@buffer.bytes().size - size..]
  claim result.size() == size and @ends_with(result)
  claim if prefix == text.load_be32(0) { @reads(result, text) }

  strand.long(prefix, @base + (@buffer.bytes().size - size), size)
}
