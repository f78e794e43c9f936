// Checks that a call doesn't read text that its answer can't depend on. Each check takes a few
// milliseconds if so, and a minute or more if not, so the time limit suits any machine.
import twowords { Store, Strand }

const count = 100_000

fn check_time(what: Str, start: MonotonicTime) {
  if Clock.monotonic() - start < 5s { return }
  Console.print("too slow: {what}")
  panic("a call read text that it didn't need")
}

// Takes words off one end of a text that has a lot of padding at the other.
fn split_padded_text() {
  var store = Store.new()
  padding = " ".repeat(5 * count)
  start = Clock.monotonic()

  var rest = store.add("word ".repeat(count) + padding)
  for _ in 0..count {
    rest = store.trim_start(store.slice(rest, 4, rest.size()))
    check_time("taking words off the start", start)
  }

  if not rest.is_empty() { panic("words were left at the start") }

  rest = store.add(padding + " word".repeat(count))
  for _ in 0..count {
    rest = store.trim_end(store.slice(rest, 0, rest.size() - 4))
    check_time("taking words off the end", start)
  }

  if not rest.is_empty() { panic("words were left at the end") }
}

// Calls whose answers only depend on the ends of a long strand.
type Call =
  | holds
  | with_bytes
  | slice
  | trim
  | trim_start
  | trim_end
  | equals
  | less
  | compare
  | join

// Returns a number that depends on the answer, so that the call has to be made.
fn run(edit store: Store, call: Call, s: Strand) -> Int {
  (shifted, half) = (store.slice(s, 1, s.size()), s.size() / 2)
  first_bytes = store.slice(s, 0, 20)
  match call {
    :holds => Int(store.holds(s))
    :with_bytes => store.with_bytes(s, bytes => bytes.size)
    :slice => store.slice(s, 1, half).size()
    :trim => store.trim(s).size()
    :trim_start => store.trim_start(s).size()
    :trim_end => store.trim_end(s).size()
    :equals => Int(store.equals(s, s)) + Int(store.equals(s, shifted))
    :less => Int(store.less(s, first_bytes)) + Int(store.less(first_bytes, s))
    :compare => Int(store.compare(s, first_bytes)) + Int(store.compare(first_bytes, s))
    :join => store.join(store.slice(s, 0, half), store.slice(s, half, s.size())).size()
  }
}

// Makes a call many times on a text of 16 MB. Its filling reaches each end that the call has no
// reason to go far into, and otherwise stops at a letter with one space beyond it.
fn repeat_on_huge_text(call: Call, filling: Str) -> Int {
  before = if call is :trim | :trim_start { " a" } else { "" }
  after = if call is :trim | :trim_end { "z " } else { "" }
  var store = Store.new(), total = 0
  whole = store.add("{before}{filling.repeat(1 << 24)}{after}")
  start = Clock.monotonic()
  for i in 0..count {
    // The strand varies, so that the call can't be moved out of the loop.
    total += run(edit store, call, store.slice(whole, i % 2, whole.size()))
    check_time("{call.name}, on a text filled with byte {filling[0]}", start)
    if store.size() > whole.size() { panic("a call copied text that it didn't need to") }
  }

  total
}

fn main() {
  var total = 0
  for call in Call.all {
    for filling in ["x", "\0", " ", "\n"] { total += repeat_on_huge_text(call, filling) }
  }

  split_padded_text()
  Console.print("ok, with checksum {total}")
}
