// Runs a string of the largest size through each call. It needs about 14 GiB of memory, which is
// why it isn't in test/.
import twowords { Dictionary, Store, Strand, max_size }

fn check(what: Str, is_right: Bool) {
  if not is_right { panic("wrong: {what}") }
  Console.print("ok: {what}")
}

fn add_largest(edit store: Store) -> Strand {
  var bytes = List.filled(max_size + 1, u8('a'))
  is_refused = {
    _ = store.add(bytes)
    false
  } catch _ {
    true
  }

  check("one byte too many is refused", is_refused and store.size() == 0)
  bytes[max_size - 2] = 'z'
  bytes[max_size - 1] = ' '
  store.add(bytes[..max_size])
}

fn number_largest() {
  var store = Store.new(), dictionary = Dictionary.new()
  bytes = List.filled(max_size + 1, u8('a'))
  is_refused = {
    _ = dictionary.enter(edit store, bytes)
    false
  } catch e {
    e.size == max_size + 1
  }

  check(
    "one byte too many isn't entered",
    is_refused and store.size() == 0 and dictionary.size() == 0,
  )
  check("enter", dictionary.enter(edit store, bytes[..max_size]) == 0)
  check("enter again", dictionary.enter(edit store, bytes[1..]) == 0 and store.size() == max_size)
  check("look up one byte too many", dictionary.look_up(store, bytes) is none)
  store.compact_with((edit keeper) => keeper.keep_dictionary(edit dictionary))
  check("look up", dictionary.get(0) is some(s) and dictionary.look_up_strand(store, s) == 0)
  check("take back", dictionary.take_back(0) == 1)
  store.compact_with((edit keeper) => keeper.keep_dictionary(edit dictionary))
  check("compact after taking back", store.size() == 0)
}

fn main() {
  number_largest()

  var store = Store.new()
  largest = add_largest(edit store)
  trimmed = store.trim(largest)
  check("trim", largest.size() == max_size and trimmed.size() == max_size - 1)
  check("compare", store.compare(trimmed, largest) == :less)

  upper = store.upper_ascii(trimmed)
  joined = store.join(upper, store.add("!"))
  check("join", store.text(store.slice(joined, max_size - 3, max_size)) == "AZ!")

  // This slice's address needs more than 32 bits.
  var kept = [store.slice(joined, max_size - 14, max_size), largest]
  store.sort(edit kept)
  store.compact(edit kept)
  check("compact", store.size() == max_size + 14 and store.text(kept[0]) == "AAAAAAAAAAAAZ!")
}
