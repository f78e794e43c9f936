// Rules about several calls, in a caller's words. The claims on each call are about calls that
// return, so these also say that a strand which the store holds never makes one panic.
//
// Nothing calls these functions. They're here to be proved, and README.md names them by rule.
import ./twowords { Dictionary, Order, Store, Strand, TooLong }
import ./hashes
import ./strand

// Strands

// Two texts compare as their bytes do, whatever else is in the store.
pub fn comparing_is_byte_order(edit store: Store, a: [u8], b: [u8]) -> Bool fails TooLong {
  claim never panics
  claim if succeeds { result }

  left = store.add(a)
  spec earlier = store
  right = store.add(b)
  proof twowords.keeps_text(earlier, store, left)
  expected: Order = if a < b { :less } else if a == b { :equal } else { :greater }
  store.compare(left, right) == expected
    and store.less(left, right) == (a < b)
    and store.equals(left, right) == (a == b)
}

// However a short text was made, it's the same two words, and any store can read it.
pub proof fn short_text_has_one_form(store: Store, s: Strand, other: Store) {
  require store.holds(s), store.text_of(s).size <= 12
  claim s.is_inline() and Strand.short(store.text_of(s)) == s
  claim other.reads(s, store.text_of(s))

  if Strand.short(store.text_of(s)) is some(made) {
    strand.same_text(made, s, s.inline_text(), s.inline_text())
  }
}

pub fn reading_never_panics(store: Store, a: Strand, b: Strand, from: Int, to: Int) {
  require store.holds(a), store.holds(b), 0 <= from <= to <= a.size()
  claim never panics

  _ = (store.bytes(a), store.text(a), store.with_bytes(a, bytes => bytes.size))
  _ = (store.equals(a, b), store.less(a, b), store.compare(a, b))
  _ = (store.slice(a, from, to), store.trim(a), store.trim_start(a), store.trim_end(a))
}

// What the two words settle, they settle with any store.
pub fn words_need_no_store(store: Store, a: Strand, b: Strand) {
  claim never panics

  prove a.prefix() == b.prefix() or strand.prefix_less(a, b) or strand.prefix_greater(a, b)
  if a.prefix() != b.prefix() { _ = (store.less(a, b), store.compare(a, b)) }
  if a.prefix() != b.prefix() or a.size() != b.size() or a == b { _ = store.equals(a, b) }
}

// Any number of records can be sorted with any store, if no long strand starts like a different
// one.
pub fn sorting_records_never_panics(store: Store, edit records: [(Strand, Int)]) {
  proved require every (a, _) in records {
    every (b, _) in records { a.is_inline() or a == b or a.prefix() != b.prefix() }
  }

  claim never panics

  store.sort_by(edit records, record => record.0)
}

pub fn joining_never_panics(edit store: Store, a: Strand, b: Strand) -> Strand fails TooLong {
  require store.holds(a), store.holds(b)
  claim never panics

  store.join(a, b)
}

// One step of building up a string. It stores the piece once, and leaves the string last in the
// store for the next step, so any number of steps take no more room than their text.
pub fn building_up_stores_each_piece_once(edit store: Store, s: Strand, piece: [u8]) -> Strand
    fails TooLong {
  require store.holds(s)
  claim if succeeds and (old store).ends_with(s) {
    store.ends_with(result) and store.size() == (old store).size() + piece.size
  }

  store.join(s, store.add(piece))
}

// Joining pieces that were all made first adds no more bytes to the store than the result has.
pub fn joining_pieces_stores_at_most_the_result(edit store: Store, pieces: [Strand]) -> Strand
    fails TooLong {
  claim if succeeds { store.size() <= (old store).size() + result.size() }

  var whole = Strand.empty()
  for piece in pieces {
    // Once anything is copied, the string is last in the store, so it's never copied again.
    invariant store.size() == (old store).size()
      or (store.ends_with(whole) and store.size() <= (old store).size() + whole.size())

    whole = store.join(whole, piece)
  }

  whole
}

pub fn changing_case_never_panics(edit store: Store, s: Strand, is_lower: Bool) -> Strand {
  require store.holds(s)
  claim never panics

  if is_lower { store.lower_ascii(s) } else { store.upper_ascii(s) }
}

// Compacting

// What a caller reads is the same after a compaction. A long strand that was left out can't be
// read, even once new text has taken its place.
pub fn compacting_is_safe(edit store: Store, kept: Strand, dropped: Strand, later: [u8]) -> Bool
    fails TooLong {
  require store.holds(kept), store.holds(dropped), not dropped.is_inline()
  claim if succeeds { result }

  text = store.bytes(kept)
  var strands = [kept]
  store.compact(edit strands)
  _ = store.add(later)
  store.bytes(strands[0]) == text and not store.holds(dropped)
}

// A walk over a list only returns if the store holds every strand, and each then has its old text.
// `compact_with` can't claim this itself, since it doesn't know where its closure's strands are.
pub fn a_walk_keeps_each_text(edit store: Store, edit strands: [Strand]) {
  claim (old store).holds_all(old strands)
  claim every i, s in old strands { store.reads(strands[i], (old store).text_of(s)) }

  store.compact_with((edit keeper) => {
    spec start = keeper
    spec unvisited = strands
    for at in 0..strands.size {
      invariant if start.is_first_walk() {
        keeper.is_first_walk()
          and strands == unvisited
          and identical(keeper.old_store(), start.old_store())
          and start.old_store().holds_all(strands[..at])
      } else {
        identical(keeper, start) and every i in 0..at {
          if start.old_store().holds(unvisited[i]) {
            start.new_store().reads(strands[i], start.old_store().text_of(unvisited[i]))
          }
        }
      }

      keeper.keep(edit strands[at])
    }
  })
}

// Dictionaries

// A dictionary's own store never misreads it, however much is added to that store.
pub proof fn own_store_reads_a_dictionary(dictionary: Dictionary, earlier: Store, later: Store) {
  require dictionary.belongs_to(earlier), later.extends(earlier)
  claim dictionary.belongs_to(later) and not later.misreads(dictionary)
}

// Each call gives a dictionary that follows the one before, so this holds over any number of calls.
pub proof fn a_number_keeps_its_text(
  first: Dictionary,
  second: Dictionary,
  third: Dictionary,
  number: Int,
  text: [u8],
) {
  require second.follows(first), third.follows(second)
  claim third.follows(first)
  claim if first.stands_for(number, text) {
    third.stands_for(number, text) or third.get(number) is none
  }
}

// Once a text is entered, it has that number as bytes or as any strand, and isn't stored again.
pub fn a_text_is_entered_once(edit dictionary: Dictionary, edit store: Store, s: Strand) -> Bool
    fails TooLong {
  proved require dictionary.belongs_to(store), dictionary.is_distinct()
  claim succeeds and result and identical(store, old store)

  number = dictionary.enter_strand(store, s)
  bytes = store.bytes(s)
  dictionary.look_up(store, bytes) == number and dictionary.enter(edit store, bytes) == number
}

pub fn removing_keeps_a_dictionary_sound(edit dictionary: Dictionary, store: Store, number: Int) {
  proved require dictionary.belongs_to(store), dictionary.is_distinct()
  claim dictionary.belongs_to(store) and dictionary.is_distinct()

  dictionary.remove(number)
}

pub fn taking_back_keeps_a_dictionary_sound(edit dictionary: Dictionary, store: Store, from: Int) {
  proved require dictionary.belongs_to(store), dictionary.is_distinct()
  claim dictionary.belongs_to(store) and dictionary.is_distinct()

  dictionary.take_back(from)
}

// After taking back, a text still has its number if that was below `from`, and otherwise has none.
pub fn only_the_batch_is_forgotten(
  edit dictionary: Dictionary,
  store: Store,
  from: Int,
  number: Int,
  text: [u8],
) -> Int? {
  proved require not store.misreads(dictionary),
    dictionary.is_distinct(),
    dictionary.stands_for(number, text)
  claim if number < from { result == number } else { result is none }

  dictionary.take_back(from)
  dictionary.look_up(store, text)
}

// Looking up an entry's text only returns if the store holds that entry.
pub fn a_stale_entry_is_never_missed(
  dictionary: Dictionary,
  store: Store,
  number: Int,
  text: [u8],
) -> Int? {
  proved require not store.misreads(dictionary),
    dictionary.is_distinct(),
    dictionary.stands_for(number, text)
  claim result == number and dictionary.get(number) is some(s) and store.holds(s)

  dictionary.look_up(store, text)
}

pub fn looking_up_never_panics(dictionary: Dictionary, store: Store, text: [u8]) -> Int? {
  proved require text.size <= 12 or dictionary.is_held_by(store)
  claim never panics

  dictionary.look_up(store, text)
}

// A dictionary that's kept has the same numbers and texts, and the new store holds them all.
pub fn a_kept_dictionary_keeps_its_entries(edit store: Store, edit dictionary: Dictionary) {
  proved require dictionary.belongs_to(store)
  claim dictionary.is_held_by(store) and dictionary.size() == (old dictionary).size()
  claim dictionary.follows(old dictionary) and (old dictionary).follows(dictionary)
  claim if (old dictionary).is_distinct() { dictionary.is_distinct() }

  store.compact_with((edit keeper) => keeper.keep_dictionary(edit dictionary))
}

// Whichever store a dictionary is from, keeping it only returns if this one holds every entry.
pub fn keeping_refuses_an_entry_that_is_not_held(edit store: Store, edit dictionary: Dictionary) {
  claim every number: Int {
    if (old dictionary).get(number) is some(s) { (old store).holds(s) }
  }

  store.compact_with((edit keeper) => keeper.keep_dictionary(edit dictionary))
}

// A dictionary that's left out still belongs to its store, since all its long entries are stale.
pub fn a_dictionary_that_is_left_out_goes_stale(
  edit store: Store,
  dictionary: Dictionary,
  edit strands: [Strand],
) {
  proved require dictionary.belongs_to(store)
  claim dictionary.belongs_to(store)
  claim every number: Int {
    if dictionary.get(number) is some(s) { store.holds(s) == s.is_inline() }
  }

  store.compact(edit strands)
}

// Whatever two texts share in one word, any difference in the other gets through.
pub proof fn each_word_counts_in_a_hash(shared: u64, a: u64, b: u64, place: hashes.Place) {
  require a != b
  claim hashes.mix_two_words(shared, a, place) != hashes.mix_two_words(shared, b, place)
  claim hashes.mix_two_words(a, shared, place) != hashes.mix_two_words(b, shared, place)
  claim hashes.chain(shared, a) != hashes.chain(shared, b)
  claim hashes.chain(a, shared) != hashes.chain(b, shared)

  hashes.mixing_loses_nothing(shared, a, b, place)
  hashes.chaining_loses_nothing(shared, a, b)
}
