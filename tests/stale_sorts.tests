// Sorts strands that aren't held, in lists that are large enough for all of std's ways to sort.
import random
import twowords { Store, Strand }
import ../samples { expect_edit_panics }
import ./support { make_all_stale }

data Record { label: Strand, position: Int }

fn house_number(i: Int) -> Int { 1000 + 7919 * i % 9000 }

test "stale addresses are sorted among many ties, unless two start alike" {
  var store = Store.new(), records = List<Record>()
  for i in 0..300 {
    for text in ["{house_number(i)} Long Street", "n/a"] {
      records.push(Record { label: store.add(text), position: records.size })
    }
  }

  wide_street = Record { label: store.add("1000 Wide Street"), position: records.size }
  make_all_stale(edit store)
  if each(false, true) { store = Store.new() }

  expect_edit_panics(
    records + [wide_street],
    (edit more) => store.sort_by(edit more, record => record.label),
  )

  store.sort_by(edit records, record => record.label)
  homes = List.filled_by(300, i => i).sorted_by(house_number)
  expect house_number(homes[0]) == 1000 and house_number(homes[299]) == 9975
  expect records.map(record => record.position)
    == homes.map(i => 2 * i) + List.filled_by(300, i => 2 * i + 1)
}

// The list picks from stale strands that each start in their own way, and from held ones that tie.
test "records are in byte order, and copies of a stale strand tie" (seed: u16) {
  var rng = random.new(seed), store = Store.new()
  var texts = List.filled_by(1 + rng.below(40), i => "{house_number(i)} Long Street")
  var strands = texts.map(text => store.add(text))
  make_all_stale(edit store)
  for text in ["", "5", "n/a", "not known at this address", "not known yet"] {
    texts.push(text)
    strands.push(store.add(text))
  }

  picks = List.filled_by(rng.below(1 << rng.below(11)), _ => rng.below(texts.size))
  var records = List.filled_by(picks.size, i => Record { label: strands[picks[i]], position: i })
  store.sort_by(edit records, record => record.label)
  expect records.map(record => record.position)
    == picks.sorted_indexes((a, b) => texts[a] < texts[b])
}

test "copies of a stale strand tie in sort_by, and sort panics for them" {
  var store = Store.new()
  (stale, alike) = (store.add("1000 Long Street"), store.add("1000 Wide Street"))
  make_all_stale(edit store)
  var copies = List.filled(each(2, 600), stale)
  store.sort_by(edit copies, s => s)
  expect_edit_panics(copies, (edit sorted) => store.sort(edit sorted))
  expect_edit_panics(copies + [alike], (edit sorted) => store.sort_by(edit sorted, s => s))
}
