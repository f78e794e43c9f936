// These hashes crowd both ends of a table of any size, and several positions share each.
fn crowded_slot(position: u32) -> Slot { Slot { hash: (position % 11) -% 6, position } }

type Position = u32 where it < 40

test "an index finds just what it has, as slots come and go" (toggled: List<Position>) {
  var index = Index.new(), present = Set<u32>()
  for position in toggled {
    if present.has(position) {
      index.remove(crowded_slot(position))
      present.swap_remove(position)
    } else {
      index.add(crowded_slot(position))
      present.add(position)
    }

    for sought in 0..40 {
      slot = crowded_slot(u32(sought))
      found = index.find(slot.hash, other => other == slot.position)
      expect found == if present.has(slot.position) { some(slot.position) } else { none }
    }
  }
}

test "only positions with the same hash are tested" {
  var index = Index.new()
  index.add(Slot { hash: 0x100, position: 0 })
  index.add(Slot { hash: 0x200, position: 1 })
  expect index.find(0x200, _ => true) == 1
  expect index.find(0, _ => true) is none
}

test "slots that come and go leave nothing behind" {
  var index = Index.new()
  for i in 0..1000 {
    slot = Slot { hash: u32(i), position: 0 }
    index.add(slot)
    index.remove(slot)
  }

  expect index.slots == List.filled(16, free)
}
