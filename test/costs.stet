// Checks that a call doesn't read text that its answer can't depend on. Each check takes a few
// milliseconds if so, and a minute or more if not, so the time limit suits any machine.
import twowords { Store }

const count = 100_000

fn check_time(what: Str, start: MonotonicTime) {
  if Clock.monotonic() - start < 5s { return }
  Console.print("too slow: {what}")
  panic("a call read text that it didn't need")
}

// Takes words off one end of a text that has a lot of padding at the other.
fn split_padded_text() {
  var store = Store.new()
  padding = " ".repeat(5 * count)
  start = Clock.monotonic()

  var rest = store.add("word ".repeat(count) + padding)
  for _ in 0..count {
    rest = store.trim_start(store.slice(rest, 4, rest.size()))
    check_time("taking words off the start", start)
  }

  if not rest.is_empty() { panic("words were left at the start") }

  rest = store.add(padding + " word".repeat(count))
  for _ in 0..count {
    rest = store.trim_end(store.slice(rest, 0, rest.size() - 4))
    check_time("taking words off the end", start)
  }

  if not rest.is_empty() { panic("words were left at the end") }
}

fn main() { split_padded_text() }
