// Runs a string of the largest size through each call. It needs about 14 GiB of memory, which is
// why it isn't in test/.
import twowords { Store, Strand, max_size }

fn check(what: Str, is_right: Bool) {
  if not is_right { panic("wrong: {what}") }
  Console.print("ok: {what}")
}

fn add_largest(edit store: Store) -> Strand {
  var bytes = List.filled(max_size + 1, u8('a'))
  is_refused = {
    _ = store.add(bytes)
    false
  } catch _ {
    true
  }

  check("one byte too many is refused", is_refused and store.size() == 0)
  bytes[max_size - 2] = 'z'
  bytes[max_size - 1] = ' '
  store.add(bytes[..max_size])
}

fn main() {
  var store = Store.new()
  largest = add_largest(edit store)
  trimmed = store.trim(largest)
  check("trim", largest.size() == max_size and trimmed.size() == max_size - 1)
  check("compare", store.compare(trimmed, largest) == :less)

  upper = store.upper_ascii(trimmed)
  joined = store.join(upper, store.add("!"))
  check("join", store.text(store.slice(joined, max_size - 3, max_size)) == "AZ!")

  // This slice's address needs more than 32 bits.
  var kept = [store.slice(joined, max_size - 14, max_size), largest]
  store.sort(edit kept)
  store.compact(edit kept)
  check("compact", store.size() == max_size + 14 and store.text(kept[0]) == "AAAAAAAAAAAAZ!")
}
