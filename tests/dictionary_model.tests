// Runs any mix of calls on two dictionaries that share a store, beside plain lists of their texts.
import twowords { Dictionary, Store, Strand }
import ../samples { Sample, colliding, expect_panic, expect_text }

// A u8 picks one of the texts or numbers so far.
type Step =
  | enter_new(Sample)
  | enter(u8)
  | enter_slice(u8)
  | enter_join(u8)
  | remove(u8)
  | take_back(u8)
  | compact
  | leave_out

// `texts` has the text for each number that's been given out, or none if it was removed.
type Both { dictionary: Dictionary, texts: List<List<u8>?> }

fn Both.number_of(self, text: [u8]) -> Int? {
  @texts.find_where(other => other is some(bytes) and bytes == text)
}

fn Both.expect_entered(edit self, text: [u8], number: Int) {
  if @number_of(text) is none { @texts.push(text.list()) }
  expect @number_of(text) == number
}

fn Both.enter(edit self, edit store: Store, text: [u8]) {
  size = store.size() + if text.size > 12 and @number_of(text) is none { text.size } else { 0 }
  @expect_entered(text, @dictionary.enter(edit store, text))
  expect store.size() == size
}

fn Both.enter_strand(edit self, store: Store, s: Strand) {
  expect @dictionary.look_up_strand(store, s) == @number_of(store.bytes(s))
  @expect_entered(store.bytes(s), @dictionary.enter_strand(store, s))
}

fn Both.remove(edit self, number: Int) {
  was_there = 0 <= number < @texts.size and @texts[number] is not none
  expect @dictionary.remove(number) == was_there
  if was_there { @texts[number] = none }
}

fn Both.take_back(edit self, from: Int) {
  var went = 0
  for number in 0..@texts.size {
    if number >= from and @texts[number] is not none {
      @texts[number] = none
      went += 1
    }
  }

  expect @dictionary.take_back(from) == went
}

fn Both.remove_stale(edit self, store: Store) {
  for number, entry in copy @texts {
    text = entry else continue
    if text.size <= 12 {
      expect @dictionary.look_up(store, text) == number
    } else {
      expect @dictionary.get(number) is some(s) and not store.holds(s)
      expect_panic(() => @dictionary.look_up(store, text))
      @remove(number)
    }
  }
}

fn Both.check(self, store: Store, known: [List<u8>]) {
  var entries = List<(List<u8>, Int)>()
  for number, entry in @texts {
    if entry is some(text) {
      expect_text(store, @dictionary.get(number) else panic("an entry was lost"), text)
      entries.push((text, number))
    } else {
      expect @dictionary.get(number) is none
    }
  }

  expect @dictionary.size() == entries.size
  expect @dictionary.numbers() == entries.map(entry => entry.1)
  expect @dictionary.numbers_by_text(store) == entries.sorted().map(entry => entry.1)
  for text in known { expect @dictionary.look_up(store, text) == @number_of(text) }
}

test "dictionaries behave like lists of texts" (steps: List<(Bool, Step)>) {
  var store = Store.new(), pair = List.filled(2, Both { dictionary: Dictionary.new(), texts: [] })
  var known = colliding.flat_map(((a, b)) => [a.bytes.list(), b.bytes.list()])
  for (is_second, step) in steps {
    side = Int(is_second)
    match step {
      :enter_new(sample) => {
        known.push(sample.bytes())
        pair[side].enter(edit store, sample.bytes())
      }
      :enter(pick) => pair[side].enter(edit store, known[pick % known.size])
      :enter_slice(pick) => {
        padded = store.add(concat(["<", known[pick % known.size], ">"]))
        pair[side].enter_strand(store, store.slice(padded, 1, padded.size() - 1))
      }
      :enter_join(pick) => {
        text = known[pick % known.size]
        joined = store.join(store.add(text[..text.size / 2]), store.add(text[text.size / 2..]))
        pair[side].enter_strand(store, joined)
      }
      :remove(pick) => pair[side].remove(Int(pick) % (pair[side].texts.size + 2) - 1)
      :take_back(pick) => pair[side].take_back(Int(pick) % (pair[side].texts.size + 3) - 1)
      :compact => store.compact_with((edit keeper) => {
        for edit both in pair { keeper.keep_dictionary(edit both.dictionary) }
      })
      :leave_out => {
        store.compact_with((edit keeper) => keeper.keep_dictionary(edit pair[1 - side].dictionary))
        pair[side].remove_stale(store)
      }
    }

    for both in pair { both.check(store, known) }
  }
}
