// Runs a million texts through a dictionary. Each check takes under a second if a call's steps
// don't grow, and many minutes if they do, so the time limit suits any machine.
import codec
import twowords { Dictionary, Store }
import ../tests/support { make_all_stale, wiping_word }

const count = 1_000_000

fn check(what: Str, is_right: Bool) {
  if is_right { return }
  Console.print("wrong: {what}")
  panic("a check failed")
}

// Checks a step for each i below `steps`, and prints the time.
fn check_each<E>(what: Str, is_right: fn(Int) -> Bool fails E, steps: Int = count) fails E {
  start = Clock.monotonic()
  for i in 0..steps {
    check(what, is_right(i))
    if i % 1000 == 0 {
      check("the time for {what}", Clock.monotonic() - start < 20s)
    }
  }

  Console.print("ok: {what}, in {(Clock.monotonic() - start).ms()} ms")
}

fn path(item: Int) -> Text { "/shop/catalogue/items/{item}.html" }

fn enter_repeats() {
  var store = Store.new(), paths = Dictionary.new()
  check_each("repeated paths", i => paths.enter(edit store, path(100_000 + i % 5000)) == i % 5000)
  check("the size of repeated paths", store.size() == 165_000 and paths.size() == 5000)
}

fn fill_and_empty() {
  var store = Store.new(), paths = Dictionary.new()
  check_each("distinct paths", i => paths.enter(edit store, path(1_000_000 + i)) == i)
  check("the size of distinct paths", store.size() == 34_000_000 and paths.size() == count)

  store.compact_with((edit keeper) => keeper.keep_dictionary(edit paths))
  check_each("looking up", i => paths.look_up(store, path(1_000_000 + i)) == i)
  check_each("missing paths", i => paths.look_up(store, path(2_000_000 + i)) is none)
  in_order = List.filled_by(count, i => i)
  check("listing", paths.numbers() == in_order and paths.numbers_by_text(store) == in_order)

  make_all_stale(edit store)
  check_each("removing stale entries", i => paths.remove(i))
  check("starting again", paths.size() == 0 and paths.enter(edit store, path(1_000_000)) == count)
}

// Only the latest `window` texts are kept.
fn come_and_go(margin: Str, window: Int) {
  var store = Store.new(), latest = Dictionary.new()
  check_each("a window of {window}, with {margin.size} bytes alike at each end", i => {
    latest.enter(edit store, "{margin}{i}{margin}") == i
      and latest.remove(i - window) == (i >= window)
  })
}

// The texts differ only in a binary counter, which is right after their shared start.
fn count_after(start: [u8], padding: Size) {
  var store = Store.new(), texts = Dictionary.new()
  end = "x".repeat(padding)
  check_each(
    "a counter after {codec.hex(start)}, and then {padding} bytes",
    i => texts.enter(edit store, concat([start, u32(i).be_bytes(), end])) == i,
    steps: 200_000,
  )

  check("taking back counted texts", texts.take_back(0) == 200_000)
}

fn enter_one_text_again() {
  var store = Store.new(), paths = Dictionary.new()
  check_each(
    "one text that comes and goes",
    i => paths.enter(edit store, path(0)) == i and paths.remove(i),
  )
}

fn take_back_one_by_one() {
  var store = Store.new(), paths = Dictionary.new()
  for i in 0..count { _ = paths.enter(edit store, path(i)) }
  check_each("taking back one by one", i => paths.take_back(count - 1 - i) == 1)
  check("the size after taking back", paths.size() == 0)
}

// The batches follow a million entries, which a removal has put out of order.
fn take_back_batches() {
  var store = Store.new(), paths = Dictionary.new()
  for i in 0..count { _ = paths.enter(edit store, path(i)) }
  paths.remove(0)
  check_each(
    "taking back from the same number",
    i => paths.enter(edit store, "junk") == count + i and paths.take_back(count) == 1,
  )

  check_each("good and bad batches by turns", i => {
    _ = paths.enter(edit store, "{i}")
    paths.take_back(paths.enter(edit store, "junk")) == 1
  })

  check("taking back everything", paths.take_back(0) == 2 * count - 1)
}

fn take_back_in_a_window(window: Int) {
  var store = Store.new(), latest = Dictionary.new()
  check_each("bad batches in a window of {window}", i => {
    latest.enter(edit store, "{i}") == 2 * i
      and latest.take_back(latest.enter(edit store, "junk")) == 1
      and latest.remove(2 * (i - window)) == (i >= window)
  })

  check("taking back a window", latest.take_back(0) == window)
}

fn main() {
  enter_repeats()
  fill_and_empty()
  for margin in [3, 16, 50] {
    for window in [1000, 262_000] { come_and_go("x".repeat(margin), window) }
  }

  count_after(wiping_word.be_bytes(), 0)
  for padding in [1, 4, 36, 88] { count_after(wiping_word.le_bytes(), padding) }

  enter_one_text_again()
  take_back_one_by_one()
  take_back_batches()
  for window in [1000, 262_000] { take_back_in_a_window(window) }
}
