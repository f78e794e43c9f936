// Finds the positions of a collection's items by their hashes. It never sees the items, so it can
// grow, or forget one, without their text.
//
// It's a hash table with linear probing, and is at most half full. A search doesn't wrap around:
// a run of slots that reaches the end of the list makes the list longer.

// A Map has fewer entries than this, so it's never the position of one.
const no_position: u32 = 0xffff_ffff

// Up to this many slots, a table is at most an eighth full. It's in the cache, where most of a
// search's time goes on a mispredicted branch if the first slot isn't the one.
const max_sparse_size = 1 << 15

internal data Slot { hash: u32, position: u32 }

const free = Slot { hash: 0, position: no_position }

inline fn Slot.is_free(self) -> Bool { @position == no_position }

internal type Index { slots: List<Slot>, mask: u32, used: Int }
  claim is_table(@slots, @mask)

// Whether each slot is there once, and a search from its home meets no free slot before it.
spec fn is_table(slots: [Slot], mask: u32) -> Bool {
  mask <= slots.size and are_distinct(slots) and are_reachable(slots, mask, -1)
}

spec fn are_distinct(slots: [Slot]) -> Bool {
  every j in 0..slots.size {
    every i in 0..j { slots[i].is_free() or slots[i] != slots[j] }
  }
}

// Whether a search would reach each slot, if it didn't stop at the gap.
spec fn are_reachable(slots: [Slot], mask: u32, gap: Int) -> Bool {
  every j, slot in slots {
    slot.is_free()
      or (home(slot.hash, mask) <= j
        and every i in home(slot.hash, mask)..j { i == gap or not slots[i].is_free() })
  }
}

spec fn is_among(slot: Slot, slots: [Slot]) -> Bool { not slot.is_free() and slots.has(slot) }

internal spec fn Index.has(self, slot: Slot) -> Bool { is_among(slot, @slots) }

internal fn Index.new() -> Index {
  claim every slot: Slot { not result.has(slot) }

  Index { slots: [], mask: 0, used: 0 }
}

// Where the search for a hash starts.
inline fn home(hash: u32, mask: u32) -> Size { Int(hash & mask) }

// Returns a position that was added with this hash and passes the test, if there is one.
internal inline fn Index.find(self, hash: u32, is_match: fn(u32) -> Bool) -> u32? {
  for at in home(hash, @mask)..@slots.size {
    slot = @slots[at]
    if slot.is_free() { return none }
    if slot.hash == hash and is_match(slot.position) { return slot.position }
  }

  none
}

// Adds a slot that the index doesn't have.
internal fn Index.add(edit self, slot: Slot) {
  proved require not slot.is_free(), not @has(slot)
  claim every other: Slot { @has(other) == (other == slot or (old self).has(other)) }

  room = if @mask < max_sparse_size { @mask / 8 } else { @mask / 2 }
  if @used >= room and @mask < u32.max_value() { @grow() }
  place(edit @slots, @mask, slot)
  @used += 1
}

fn Index.grow(edit self) {
  claim every slot: Slot { @has(slot) == (old self).has(slot) }

  mask = (@mask << 1) | 15
  var slots = List.filled(Int(mask) + 1, free)
  for at, slot in @slots {
    invariant every other: Slot { is_among(other, slots) == is_among(other, @slots[..at]) }

    if not slot.is_free() { place(edit slots, mask, slot) }
  }

  self = Index { slots, mask, used: @used }
}

fn place(edit slots: List<Slot>, mask: u32, slot: Slot) {
  proved require is_table(slots, mask), not slot.is_free(), not is_among(slot, slots)
  claim is_table(slots, mask)
  claim every other: Slot {
    is_among(other, slots) == (other == slot or is_among(other, old slots))
  }

  var at = home(slot.hash, mask)
  while at < slots.size and not slots[at].is_free() { at += 1 }

  if at < slots.size { slots[at] = slot } else { slots.push(slot) }
}

// Removes a slot that the index has. Later slots move back into the gap, so that no marker is left
// to slow down searches.
internal fn Index.remove(edit self, slot: Slot) {
  proved require @has(slot)
  claim every other: Slot { @has(other) == (other != slot and (old self).has(other)) }

  var gap = home(slot.hash, @mask)
  while @slots[gap] != slot { gap += 1 }
  @slots[gap] = free
  for at in gap + 1..@slots.size {
    invariant gap < at and @slots[gap].is_free()
    invariant are_distinct(@slots) and are_reachable(@slots, @mask, gap)
    invariant every i in gap + 1..at { home(@slots[i].hash, @mask) > gap }

    if @slots[at].is_free() { break }
    if home(@slots[at].hash, @mask) <= gap {
      @slots.swap(gap, at)
      gap = at
    }
  }

  @used -= 1
}
