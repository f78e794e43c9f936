// The terms and lemmas for proving that a sweep changes no strand's text.

part of twowords

// Whether `moved` has the size and prefix of `s`, and the same text in the new buffer.
spec fn Store.has_moved(self, s: Strand, moved: Strand, packed: [u8]) -> Bool {
  start = moved.address() - (@base + @size())
  locate(s, @base, @size()) is not none
    and moved.size() == s.size()
    and moved.prefix() == s.prefix()
    and 0 <= start
    and start + s.size() <= packed.size
    and packed[start..start + s.size()] == @text_of(s)
}

// The new buffer so far, given the text that the buffer started with.
spec fn Run.packed(self, buffer: [u8], text: [u8]) -> [u8] {
  if @end <= text.size and buffer.size == text.size {
    buffer[..@kept] + text[@start..@end]
  } else {
    []
  }
}

spec fn Run.has_packed(self, packed: [u8], buffer: [u8], text: [u8]) -> Bool {
  @end <= text.size
    and buffer.size == text.size
    and packed == @packed(buffer, text)
    and every at in @start..text.size { buffer[at] == text[at] }
}

// Whether the store holds each strand in `from..to`.
spec fn Store.holds_range(self, strands: [Strand], from: Int, to: Int) -> Bool {
  0 <= from and to <= strands.size and every i in from..to { @holds(strands[i]) }
}

spec fn Store.place_of(self, s: Strand, position: Size) -> Place {
  Place { start: locate(s, @base, @size()) else 0, position }
}

// The places of the long strands in `from..to`.
spec fn Store.places_in(self, strands: [Strand], from: Size, to: Size) -> [Place] {
  require from <= to <= strands.size
  claim result.size == scanning.long_count(strands[from..to])
  decreases to

  if to == from { return [] }
  prove strands[from..to] == strands[from..to - 1] + [strands[to - 1]]
  earlier = @places_in(strands, from, to - 1)
  if strands[to - 1].is_inline() { earlier } else { earlier + [@place_of(strands[to - 1], to - 1)] }
}

proof fn places_adjoin(store: Store, strands: [Strand], middle: Size, end: Size) {
  require middle <= end <= strands.size
  claim store.places_in(strands, 0, end)
    == store.places_in(strands, 0, middle) + store.places_in(strands, middle, end)
  decreases end

  if middle < end { places_adjoin(store, strands, middle, end - 1) }
}

// Whether there's one place for each long strand before `end`, and no other.
spec fn Store.are_places(self, places: [Place], strands: [Strand], end: Size) -> Bool {
  end <= strands.size
    and places.all_distinct(place => place.position)
    and (every place in places {
      place.position < end
        and not strands[place.position].is_inline()
        and place == @place_of(strands[place.position], place.position)
    })
    and every i in 0..end {
      strands[i].is_inline() or places.has(@place_of(strands[i], i))
    }
}

proof fn finds_all_places(store: Store, strands: [Strand], end: Size) {
  require end <= strands.size
  claim store.are_places(store.places_in(strands, 0, end), strands, end)
  decreases end

  if end > 0 { finds_all_places(store, strands, end - 1) }
}

proof fn sorted_places(store: Store, strands: [Strand], places: [Place], unsorted: [Place]) {
  require strands.size <= 1 << 48,
    unsorted == store.places_in(strands, 0, strands.size),
    store.holds_range(strands, 0, strands.size)
  require is_permutation(places, unsorted), radix.is_sorted(places)
  claim every j in 0..places.size {
    every i in 0..j {
      places[i].start <= places[j].start and places[i].position != places[j].position
    }
  }

  claim every place in places {
    place.position < strands.size
      and not strands[place.position].is_inline()
      and locate(strands[place.position], store.base, store.size()) == place.start
  }

  claim every i in 0..strands.size {
    strands[i].is_inline() or any place in places { place.position == i }
  }

  finds_all_places(store, strands, strands.size)
}
