// Uses dictionaries as a user of the package.
import twowords { Dictionary, Store, Strand }
import ../samples { Way, colliding, compact_by, expect_edit_panics, expect_panic, expect_text }
import ./support { make_all_stale }

const path = "/shop/items/1.html"
const request = "GET /shop/items/1.html"
const alice = "alice@example.com"
const diary = "bob's private diary entry"

data Column { store: Store, dictionary: Dictionary }

fn Column.new(texts: [Str]) -> Column {
  var column = Column { store: Store.new(), dictionary: Dictionary.new() }
  for text in texts { _ = column.enter(text) }
  column
}

fn Column.enter(edit self, text: [u8]) -> Int { @dictionary.enter(edit @store, text) }

fn Column.look_up(self, text: [u8]) -> Int? { @dictionary.look_up(@store, text) }

fn Column.compact(edit self) {
  @store.compact_with((edit keeper) => keeper.keep_dictionary(edit @dictionary))
}

fn pears() -> Column { Column.new(["pear", path, "Pear", "", "pear\0"]) }

test "each distinct text gets the next number, and is stored once" {
  var column = Column.new([])
  numbers = ["pear", path, "Pear", "pear", "", path, "pear\0"].map(text => column.enter(text))
  expect numbers == [0, 1, 2, 0, 3, 1, 4]
  expect column.dictionary.size() == 5 and column.store.size() == 18
}

test "only the texts and numbers of entries are found" {
  column = pears()
  expect column.look_up(path) == 1 and column.look_up("") == 3
  expect column.look_up("/shop/items/2.html") is none and column.look_up("pea") is none
  expect column.store.size() == 18
  expect_text(column.store, column.dictionary.get(2) else panic("2 is an entry"), "Pear")
  expect column.dictionary.get(each(5, -1, Int.min_value(), Int.max_value())) is none
}

test "a strand has the number of its text, however it was made" {
  var column = pears()
  whole = column.store.add(request)
  expect column.store.size() == 40
  expect column.dictionary.enter_strand(column.store, column.store.slice(whole, 4, 22)) == 1
  expect column.dictionary.enter_strand(column.store, whole) == 5
  joined = column.store.join(column.store.add("pe"), column.store.add("ar"))
  expect column.dictionary.look_up_strand(column.store, joined) == 0
  expect column.store.size() == 40
}

test "a strand that the store doesn't hold is refused, even if it's an entry's own" {
  var first = Store.new(), second = Store.new(), dictionary = Dictionary.new()
  s = first.add(alice)
  _ = second.add(diary)
  if each(false, true) { _ = dictionary.enter_strand(first, s) }
  expect_panic(() => dictionary.look_up_strand(second, s))
  expect_edit_panics(dictionary, (edit changing) => changing.enter_strand(second, s))
}

fn expect_refused(column: Column, text: Str) {
  expect_panic(() => column.look_up(text))
  expect_edit_panics(column, (edit changing) => changing.enter(text))
}

test "with the wrong store, an entry's long text isn't taken for a new one" {
  var column = Column.new(["fig", alice])
  column.store = Store.new()
  _ = column.store.add(each("", diary, "alice@example"))
  expect_refused(column, alice)
  expect column.look_up("fig") == 0 and column.look_up(diary[..17]) is none
}

test "numbers are listed from lowest to highest, or in byte order" {
  column = pears()
  expect column.dictionary.numbers() == [0, 1, 2, 3, 4]
  expect column.dictionary.numbers_by_text(column.store) == [3, 1, 2, 0, 4]
  expect Dictionary.new().numbers_by_text(column.store).is_empty()
}

test "zero bytes at the end make a different text, on either side of twelve bytes" {
  column = Column.new([
    "abcdefghijkl\0",
    "abcdefghijkl",
    "abcdefghijk",
    "abcdefghijk\0",
    "abcdefghijk\0\0",
  ])

  expect column.dictionary.size() == 5 and column.store.size() == 26
  expect column.dictionary.numbers_by_text(column.store) == [2, 3, 4, 1, 0]
}

test "a removed entry's number isn't given out again" {
  var column = pears()
  (number, text) = each((1, path), (4, "pear\0"))
  expect column.dictionary.remove(number)
  expect not column.dictionary.remove(each(number, -1, 5))
  expect column.dictionary.get(number) is none and column.look_up(text) is none
  expect column.dictionary.size() == 4
  expect column.enter(text) == 5
  expect column.dictionary.numbers() == [0, 1, 2, 3, 4, 5].filter(other => other != number)
}

test "a kept dictionary's entries survive, and a removed one doesn't" {
  var column = pears()
  whole = column.store.add(request)
  expect column.dictionary.enter_strand(column.store, whole) == 5
  expect column.dictionary.remove(1)
  expect not column.dictionary.remove(1)
  expect column.dictionary.get(1) is none and column.look_up(path) is none
  column.compact()
  expect column.store.size() == 22 and column.look_up(request) == 5
  expect column.enter(path) == 6
  expect column.store.size() == 40 and column.dictionary.numbers() == [0, 2, 3, 4, 5, 6]
}

test "dictionaries and strands share a store through a compaction" {
  var store = Store.new(), first = Dictionary.new(), second = Dictionary.new()
  _ = store.add(diary)
  var s = store.add(alice)
  _ = first.enter(edit store, "x")
  _ = first.enter_strand(store, s)
  _ = second.enter_strand(store, s)
  visits = each(1, 2)
  store.compact_with((edit keeper) => {
    for _ in 0..visits { keeper.keep_dictionary(edit first) }
    keeper.keep_dictionary(edit second)
    keeper.keep(edit s)
  })

  expect store.size() == 17
  expect first.look_up_strand(store, s) == 1 and first.look_up(store, alice) == 1
  expect second.look_up_strand(store, s) == 0 and second.look_up(store, alice) == 0
}

test "entries that overlap share their text through a compaction" {
  var column = Column.new([])
  line = column.store.add("GET /shop/items/1.html HTTP/1.1")
  expect column.dictionary.enter_strand(column.store, column.store.slice(line, 4, 22)) == 0
  expect column.dictionary.enter_strand(column.store, column.store.slice(line, 9, 31)) == 1
  expect column.store.size() == 31
  column.compact()
  expect column.store.size() == 27

  column.dictionary.remove(0)
  column.compact()
  expect column.store.size() == 22
  expect column.look_up("/items/1.html HTTP/1.1") == 1 and column.look_up(path) is none
}

test "a copy of a dictionary has its own entries, and has to be kept for itself" {
  var store = Store.new(), first = Dictionary.new()
  for text in ["fig", path] { _ = first.enter(edit store, text) }
  var second = copy first
  expect first.enter(edit store, "kiwi") == 2
  expect second.enter(edit store, "plum") == 2
  expect second.look_up(store, "kiwi") is none

  keeps_both = each(true, false)
  store.compact_with((edit keeper) => {
    keeper.keep_dictionary(edit first)
    if keeps_both { keeper.keep_dictionary(edit second) }
  })

  expect store.size() == 18
  expect first.look_up(store, path) == 1 and second.look_up(store, "plum") == 2
  if keeps_both {
    expect second.look_up(store, path) == 1
  } else {
    expect_panic(() => second.look_up(store, path))
  }
}

test "a walk can reach a dictionary and a strand twice" {
  var store = Store.new(), dictionary = Dictionary.new()
  _ = store.add("Alexandra Hamilton")
  _ = dictionary.enter(edit store, path)
  var s = store.add("/shop/items/2.html")
  store.compact_with((edit keeper) => {
    for _ in 0..2 {
      keeper.keep_dictionary(edit dictionary)
      keeper.keep(edit s)
    }
  })

  expect store.size() == 36 and dictionary.look_up(store, path) == 0
  expect_text(store, s, "/shop/items/2.html")
}

test "a dictionary that's left out has stale entries, until they're removed" {
  var column = Column.new(["fig", alice]), nothing = List<Strand>()
  compact_by(each(Way.all), edit column.store, edit nothing)
  expect column.look_up("fig") == 0
  expect column.enter("kiwi") == 2
  expect column.dictionary.get(1) is some(stale) and not column.store.holds(stale)
  expect_refused(column, alice)

  // The same text in the same place doesn't bring the entry back.
  again = column.store.add(alice)
  expect_panic(() => column.dictionary.look_up_strand(column.store, again))
  expect_edit_panics(column, (edit changing) => changing.compact())

  expect column.dictionary.remove(1)
  expect column.look_up(alice) is none
  expect column.enter(alice) == 3
  column.compact()
  expect column.dictionary.numbers_by_text(column.store) == [3, 0, 2]
}

test "stale entries are listed in byte order only if their first four bytes settle it" {
  var column = Column.new([diary, alice, "alice"])
  make_all_stale(edit column.store)
  expect column.dictionary.numbers() == [0, 1, 2]
  expect_panic(() => column.dictionary.numbers_by_text(column.store))
  column.dictionary.remove(2)
  expect column.dictionary.numbers_by_text(column.store) == [1, 0]
}

test "texts with the same hash are different entries" {
  (a, b) = colliding[each(0..colliding.size)]
  (first, second) = each((a, b), (b, a))
  var column = Column.new([first])
  expect column.look_up(second) is none
  expect column.enter(second) == 1
  expect column.look_up(first) == 0
  column.dictionary.remove(0)
  expect column.look_up(first) is none and column.look_up(second) == 1
}

test "a short text doesn't need a stale entry that has its hash" {
  (short, long) = colliding[2]
  var column = Column.new([long])
  make_all_stale(edit column.store)
  expect column.enter(short) == 1
  expect column.look_up(short) == 1
}

test "taking back a batch leaves the entries that came before it" {
  var column = Column.new(["pear", path])
  batch = ["fig", "pear", "/shop/items/22.html", "kiwi"]
  expect batch.map(text => column.enter(text)) == [2, 0, 3, 4]
  expect column.dictionary.take_back(2) == 3
  expect column.dictionary.size() == 2 and column.dictionary.numbers_by_text(column.store) == [1, 0]
  expect column.look_up("pear") == 0
  expect column.look_up("fig") is none and column.look_up("/shop/items/22.html") is none
  expect column.dictionary.get(3) is none

  expect column.dictionary.take_back(2) == 0
  column.compact()
  expect column.store.size() == 18 and column.look_up(path) == 1
}

test "an entry that was removed isn't counted as taken back, and stays removed" {
  var column = Column.new(["a", "b", "c", "d", "e"])
  column.dictionary.remove(1)
  column.dictionary.remove(3)
  expect column.dictionary.take_back(3) == 1
  expect column.dictionary.numbers() == [0, 2]
  expect column.look_up("c") == 2 and column.look_up("b") is none and column.look_up("e") is none
}

test "any integer can be taken back from" {
  var column = Column.new(["b", "a"])
  expect column.dictionary.take_back(each(2, Int.max_value())) == 0
  expect column.dictionary.take_back(each(Int.min_value(), -1, 0)) == 2
  expect column.dictionary.size() == 0 and column.dictionary.numbers().is_empty()
}

test "stale entries can be taken back" {
  var column = Column.new(["fig", alice])
  make_all_stale(edit column.store)
  expect column.dictionary.take_back(1) == 1
  expect column.look_up(alice) is none and column.look_up("fig") == 0
}

test "numbers that were taken back aren't given out again" {
  var column = Column.new(["pear", "fig", path])
  expect column.dictionary.take_back(1) == 2
  expect [path, "kiwi", "plum"].map(text => column.enter(text)) == [3, 4, 5]
  expect column.dictionary.take_back(5) == 1
  expect column.enter("fig") == 6

  // This goes back past both gaps.
  expect column.dictionary.take_back(2) == 3
  expect column.dictionary.numbers() == [0]
}

test "putting back a saved store is safe if the entries made since are taken back" {
  var column = Column.new([])
  saved = copy column.store
  expect column.enter(path) == 0
  column.store = saved
  expect column.dictionary.take_back(0) == 1
  expect column.enter("/shop/items/2.html") == 1
  expect column.look_up(path) is none
  expect column.dictionary.size() == 1 and column.store.size() == 18
}
