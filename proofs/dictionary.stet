// Whole compactions of a store that has a dictionary.

part of twowords

// A dictionary that's kept has the same numbers and texts, and the new store holds them all.
fn compact_keeping(edit store: Store, edit dictionary: Dictionary) {
  proved require dictionary.belongs_to(store)
  claim dictionary.is_held_by(store) and dictionary.size() == (old dictionary).size()
  claim dictionary.follows(old dictionary) and (old dictionary).follows(dictionary)
  claim if (old dictionary).is_distinct() { dictionary.is_distinct() }

  store.compact_with((edit keeper) => keeper.keep_dictionary(edit dictionary))
}

// A dictionary that's left out still belongs to its store, since all its long entries are stale.
fn compact_without(edit store: Store, dictionary: Dictionary, edit strands: [Strand]) {
  proved require dictionary.belongs_to(store)
  claim dictionary.belongs_to(store)
  claim every _, entry in dictionary.entries {
    store.holds(entry.strand) == entry.strand.is_inline()
  }

  store.compact(edit strands)
}
