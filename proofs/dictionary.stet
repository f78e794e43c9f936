// The terms that a dictionary's claims use.

part of twowords

spec fn Entry.is_right(self) -> Bool {
  @strand.stands_for(@text) and hashes.is_hash(@hash, @strand, @text)
}

spec fn is_index_of(index: Index, entries: Map<Int, Entry>) -> Bool {
  (every at in 0..entries.size {
    index.has(Slot { hash: entries.value_at(at).hash, position: u32(at) })
  })
    and every slot: Slot {
      if index.has(slot) {
        slot.position < entries.size and slot.hash == entries.value_at(slot.position).hash
      }
    }
}

// Whether there's an entry with this number, and it was entered with this text.
pub spec fn Dictionary.stands_for(self, number: Int, text: [u8]) -> Bool {
  @entries.get(number) is some(entry) and entry.text == text
}

pub spec fn Dictionary.has_text(self, text: [u8]) -> Bool {
  any _, entry in @entries { entry.text == text }
}

// Whether no two entries have the same text.
pub spec fn Dictionary.is_distinct(self) -> Bool {
  every a, first in @entries {
    every b, second in @entries { a == b or first.text != second.text }
  }
}

// Whether each entry has the text that it had earlier, or a number that hadn't been given out.
pub spec fn Dictionary.follows(self, earlier: Dictionary) -> Bool {
  @next_number >= earlier.next_number and every number, entry in @entries {
    number >= earlier.next_number or earlier.stands_for(number, entry.text)
  }
}

// Whether this is an earlier dictionary with one more entry, which got the next number.
pub spec fn Dictionary.adds_to(self, earlier: Dictionary, number: Int) -> Bool {
  number == earlier.next_number
    and @next_number == number + 1
    and @size() == earlier.size() + 1
    and @differs_only_at(number, earlier)
}

pub spec fn Dictionary.differs_only_at(self, number: Int, earlier: Dictionary) -> Bool {
  every other: Int {
    other == number or identical(@entries.get(other), earlier.entries.get(other))
  }
}

// Whether each entry has its text in this store, or was left out of one of its compactions.
pub spec fn Dictionary.belongs_to(self, store: Store) -> Bool {
  every _, entry in @entries {
    store.reads(entry.strand, entry.text) or store.is_stale(entry.strand)
  }
}

// The same, with no stale entries.
pub spec fn Dictionary.is_held_by(self, store: Store) -> Bool {
  every _, entry in @entries { store.reads(entry.strand, entry.text) }
}

// Whether a store holds some entry, but has other text for it. That's the limit on telling stores
// apart, and it can't happen with the store that a dictionary belongs to.
pub spec fn Store.misreads(self, dictionary: Dictionary) -> Bool {
  any _, entry in dictionary.entries {
    @holds(entry.strand) and @text_of(entry.strand) != entry.text
  }
}

// Whether this is the right result of looking up a text. A stale entry's text has none.
pub spec fn Dictionary.is_answer(self, store: Store, text: [u8], answer: Int?) -> Bool {
  number = answer else return not @has_text(text)
  @stands_for(number, text) and @get(number) is some(s) and store.reads(s, text)
}

// Whether this dictionary and number are the right result of entering a text in an earlier one.
pub spec fn Dictionary.has_entered(
  self,
  earlier: Dictionary,
  store: Store,
  text: [u8],
  number: Int,
) -> Bool {
  @is_answer(store, text, number)
    and (if earlier.is_distinct() { @is_distinct() })
    and if earlier.has_text(text) { identical(self, earlier) } else { @adds_to(earlier, number) }
}

// What `keep` claims, for each of the first `count` entries. Nothing but their addresses changes.
spec fn Keeper.has_kept(
  self,
  start: Keeper,
  entries: Map<Int, Entry>,
  earlier: Map<Int, Entry>,
  count: Int,
) -> Bool {
  is_first_walk = start.is_first_walk()
  identical(@old_store(), start.old_store())
    and (if is_first_walk { @is_first_walk() } else { identical(self, start) })
    and entries.size == earlier.size
    and every at in 0..entries.size {
      (entry, was) = (entries.value_at(at), earlier.value_at(at))
      entries.key_at(at) == earlier.key_at(at)
        and entry.text == was.text
        and entry.hash == was.hash
        and entry.is_right()
        and (at >= count
          or @old_store().holds(was.strand)
          or (not is_first_walk and @new_store().holds(was.strand)))
        and if is_first_walk or at >= count {
          entry.strand == was.strand
        } else {
          if @old_store().reads(was.strand, was.text) { @new_store().reads(entry.strand, was.text) }
        }
    }
}
