// Compacts the store for one list of strands, by visiting them in the order of their text.
//
// Unlike a walk, a list can be visited in any order. So this needs no map of the store, and its
// time doesn't depend on how much is dropped.

part of twowords

// Where a long strand's text starts in the buffer, and where the strand is in its list.
type Place { start: Size, position: Size }

Place is Words {
  inline fn words(self) -> U128 { U128 { high: u64(@start), low: u64(@position) } }
}

fn Store.sweep(edit self, edit strands: [Strand]) {
  var places = @places_of(strands)
  radix.sort(edit places)

  // Text that overlaps or touches makes one run, which slides down once its end is known.
  var kept: Size = 0, run_start: Size = 0, run_end: Size = 0
  new_base = @base + @buffer.bytes().size
  for i, place in places {
    ahead = places[min(i + lookahead, places.size - 1)]
    strands.prefetch(ahead.position)
    @buffer.bytes().prefetch(ahead.start)

    if place.start > run_end {
      @buffer.bytes().copy_items(run_start, kept, run_end - run_start)
      kept += run_end - run_start
      run_start = place.start
    }

    edit s = strands[place.position]
    run_end = max(run_end, place.start + s.size())
    s = strand.long(s.prefix(), new_base + kept + (place.start - run_start), s.size())
  }

  @buffer.bytes().copy_items(run_start, kept, run_end - run_start)
  @buffer.bytes().truncate(kept + run_end - run_start)
  @buffer.bytes().shrink_to_fit()
  @base = new_base
}

// The long strands are counted first, so that the cores fill one list of just the right size.
fn Store.places_of(self, strands: [Strand]) -> List<Place> {
  blank = Place { start: 0, position: 0 }
  if strands.size <= part_size {
    var places = List.filled(count_long(strands), blank)
    @find_places(strands, 0, edit places)
    return places
  }

  var total = 0, bounds: List<Int> = [0]
  for count in count_long_in_parts(strands) {
    total += count
    bounds.push(total)
  }

  var places = List.filled(total, blank)
  parallel.parts(
    edit places,
    bounds,
    (i, edit part) => @find_places(strands, i * part_size, edit part),
  )
  places
}

// Fills `places` with those of the next long strands, starting at a position.
fn Store.find_places(self, strands: [Strand], from: Size, edit places: [Place]) {
  var position = from
  for edit place in places {
    while strands[position].is_inline() { position += 1 }
    place = Place { start: @start_of(strands[position]), position }
    position += 1
  }
}
