// Tidies a list of labels, sorts them, drops the repeats, and frees the text that's no longer used.
import twowords { Store, Strand }

const labels =
  "  Pear\nFIG \nBlood Orange, Sicilian  \npear\n          Kiwi\nblood orange, sicilian"

fn main() {
  var store = Store.new(), tidy = List<Strand>()
  for line in labels.lines() {
    label = store.add(line)
    tidy.push(store.lower_ascii(store.trim(label)))
  }

  store.sort(edit tidy)

  var distinct = List<Strand>()
  for label in tidy {
    if distinct.last() is some(previous) and store.equals(previous, label) { continue }
    distinct.push(label)
  }

  size_before = store.size()
  store.compact(edit distinct)

  for label in distinct {
    place = if label.is_inline() { "inline" } else { "in the store" }
    Console.print("{store.bytes(label).utf8_lossy()} ({place})")
  }

  Console.print("The store went from {size_before} bytes to {store.size()}.")
}
