// What needs a dictionary's private fields. tests/dictionary.tests has what a user can see.

test "a dictionary's spans don't pile up as batches come and go" {
  var store = Store.new(), dictionary = Dictionary.new()
  for text in ["a", "b", "c"] { _ = dictionary.enter(edit store, text) }
  dictionary.remove(0)  // The map now has 2 before 1.
  for _ in 0..100 {
    removed = dictionary.enter(edit store, "removed")
    expect dictionary.take_back(dictionary.enter(edit store, "junk")) == 1
    expect dictionary.remove(removed)
    expect dictionary.spans.count() <= 8
  }

  expect dictionary.take_back(2) == 1
  expect dictionary.numbers() == [1]
  expect dictionary.take_back(0) == 1
}
