// Compacts the store for one list of strands, by visiting them in the order of their text.
//
// Unlike a walk, a list can be visited in any order. So this needs no map of the store, and its
// time doesn't depend on how much is dropped.

part of twowords

// Where a long strand's text starts in the buffer, and where the strand is in its list.
type Place { start: Size, position: Size }

Place is Words {
  inline fn words(self) -> U128 { U128 { high: u64(@start), low: u64(@position) } }
}

fn Store.sweep(edit self, edit strands: [Strand]) {
  claim (old self).holds_all(old strands)
  claim @base == old @base + (old self).size() and @size() <= (old self).size()
  claim every i, s in old strands {
    if s.is_inline() {
      strands[i] == s
    } else {
      (old self).has_moved(s, strands[i], @buffer.bytes())
    }
  }

  claim every at in 0..@size() {
    any s in strands { has_address(s, @base + at) }
  }

  var places = @places_of(strands)
  spec unsorted = places
  radix.sort(edit places)
  proof sorted_places(self, strands, places, unsorted)

  // Text that overlaps or touches makes one run, which slides down once its end is known.
  var run = Run { kept: 0, start: 0, end: 0 }
  spec var packed: List<u8> = []
  new_base: Base = @base + @buffer.bytes().size
  for i, place in places {
    // `packed` is the new buffer so far: what has slid down, and then the run.
    invariant run.has_packed(packed, @buffer.bytes(), (old self).buffer.bytes())
    invariant every j in i..places.size {
      run.start <= places[j].start
        and strands[places[j].position] == (old strands)[places[j].position]
    }

    invariant every j in 0..i {
      (old self).has_moved((old strands)[places[j].position], strands[places[j].position], packed)
    }

    invariant every p in 0..strands.size {
      not (old strands)[p].is_inline() or strands[p] == (old strands)[p]
    }

    invariant every at in 0..packed.size {
      any j in 0..i { has_address(strands[places[j].position], new_base + at) }
    }

    ahead = places[min(i + scanning.lookahead, places.size - 1)]
    strands.prefetch(ahead.position)
    @buffer.bytes().prefetch(ahead.start)

    s = strands[place.position]
    start = run.add(
      edit @buffer.bytes(),
      place.start,
      s.size(),
      proof_only(packed),
      proof_only((old self).buffer.bytes()),
    )
    spec packed = run.packed(@buffer.bytes(), (old self).buffer.bytes())
    strands[place.position] = strand.long(s.prefix(), new_base + start, s.size())

    prove (old self).has_moved(s, strands[place.position], packed)
  }

  run.slide(edit @buffer.bytes(), proof_only(packed), proof_only((old self).buffer.bytes()))
  @buffer.bytes().truncate(run.kept)
  @buffer.bytes().shrink_to_fit()
  @base = new_base
}

// The bytes `start..end` survive, and are still to follow the `kept` that have slid down.
type Run { kept: Size, start: Size, end: Size } where kept <= start <= end

// Has some bytes survive, which can't start before the run does. Returns where they'll be.
inline fn Run.add(
  edit self,
  edit buffer: [u8],
  start: Size,
  size: Size,
  packed: ProofOnly<List<u8>>,
  text: ProofOnly<List<u8>>,
) -> Size {
  require @start <= start, start + size <= buffer.size
  proved require @has_packed(packed, buffer, text)
  claim @start <= start and @has_packed(@packed(buffer, text), buffer, text)
  claim packed.is_prefix_of(@packed(buffer, text))
  claim result <= packed.size and @packed(buffer, text).size == max(packed.size, result + size)
  claim @packed(buffer, text)[result..result + size] == text[start..start + size]

  if start > @end {
    @slide(edit buffer, packed, text)
    (@start, @end) = (start, start)
  }

  @end = max(@end, start + size)
  @kept + (start - @start)
}

inline fn Run.slide(
  edit self,
  edit buffer: [u8],
  packed: ProofOnly<List<u8>>,
  text: ProofOnly<List<u8>>,
) {
  proved require @has_packed(packed, buffer, text)
  claim @has_packed(packed, buffer, text) and @start == old @end and @end == old @end

  buffer.copy_items(@start, @kept, @end - @start)
  (@kept, @start) = (@kept + (@end - @start), @end)
}

// The long strands are counted first, so that the cores fill one list of just the right size.
fn Store.places_of(self, strands: [Strand]) -> List<Place> {
  claim result == @places_in(strands, 0, strands.size)
  claim @holds_range(strands, 0, strands.size)

  blank = Place { start: 0, position: 0 }
  if strands.size <= scanning.part_size {
    var places = List.filled(scanning.count_long(strands), blank)
    @find_places(strands, 0, strands.size, edit places)
    return places
  }

  var total = 0, bounds: List<Int> = [0]
  for i, count in scanning.count_long_in_parts(strands) {
    invariant bounds.size == i + 1 and total == bounds[i]
    invariant every k in 0..i + 1 {
      bounds[k] == @places_in(strands, 0, scanning.part_edge(k, strands.size)).size
    }

    total += count
    bounds.push(total)
  }

  var places = List.filled(total, blank)
  parallel.parts(edit places, bounds, (i, edit part) => {
    invariant places[..bounds[i]] == @places_in(strands, 0, scanning.part_edge(i, strands.size))
    invariant @holds_range(strands, 0, scanning.part_edge(i, strands.size))

    (from, to) = (scanning.part_edge(i, strands.size), scanning.part_edge(i + 1, strands.size))
    proof places_adjoin(self, strands, from, to)
    @find_places(strands, from, to, edit part)
  })

  places
}

// Fills `places` with those of the long strands in `from..to`.
fn Store.find_places(self, strands: [Strand], from: Size, to: Size, edit places: [Place]) {
  require from <= to <= strands.size
  claim if places.size == @places_in(strands, from, to).size {
    places == @places_in(strands, from, to) and @holds_range(strands, from, to)
  }

  if places.is_empty() { return }

  var found = 0
  for position in from..to {
    invariant 0 <= found <= places.size and places[..found] == @places_in(strands, from, position)
    invariant @holds_range(strands, from, position)

    if strands[position].is_inline() { continue }

    places[found] = Place { start: @start_of(strands[position]), position }
    found += 1
  }
}
