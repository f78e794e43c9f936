// Sorts large lists of records by stale strands, no two of which start alike.
import twowords { Store, Strand }
import ../tests/support { make_all_stale }

data Record { note: Text, label: Strand }

fn sort_records(count: Size) {
  var store = Store.new()
  keys = List.filled_by(count, i => (7919 * i % 1_000_003).to_radix(36, 4))
  var records = keys.map(key => Record { note: key, label: store.add("{key} is a long label") })
  make_all_stale(edit store)

  store.sort_by(edit records, record => record.label)
  if records.map(record => record.note) != keys.sorted() { panic("the records are out of order") }
  Console.print("ok: {count} records")
}

fn main() {
  for count in [32_769, 1_000_000] { sort_records(count) }
}
