// Gives a store the strands of another store, as a user might by mistake.
import random { Rng }
import twowords { Dictionary, Store, Strand }
import ../samples { Way, compact_by, expect_edit_panics, expect_panic, expect_text, start_alike }

// `own` and `like` are the store's. `s` is from another, and has the address of `own`.
data Mixup { store: Store, s: Strand, own: Strand, like: Strand }

fn Mixup.new() -> Mixup {
  var first = Store.new(), store = Store.new()
  s = first.add("alice@example.com")
  (own, like) = (store.add("bob's private diary entry"), store.add("alice@example.org"))
  Mixup { store, s, own, like }
}

type WasCalled {}

test "another store's strand can't be read" {
  Mixup { store, s, .. } = Mixup.new()
  expect not store.holds(s)
  expect_panic(() => store.bytes(s))
  expect_panic(() => store.text(s))
  expect_panic(() => store.with_bytes(s, bytes => if bytes.size >= 0 { fail WasCalled {} }))
}

test "no strand is made from another store's" {
  Mixup { store, s, own, .. } = Mixup.new()
  expect_panic(() => store.slice(s, 6, 13))
  expect_panic(() => store.slice(s, 1, 17))
  expect_panic(() => store.trim(s))
  expect_panic(() => store.trim_start(s))
  expect_panic(() => store.trim_end(s))
  expect_edit_panics(store, (edit changing) => changing.lower_ascii(s))
  expect_edit_panics(store, (edit changing) => changing.upper_ascii(s))
  expect_join_panics(store, own, s)
  expect_join_panics(store, s, own)
}

fn expect_join_panics(store: Store, a: Strand, b: Strand) {
  expect_edit_panics(store, (edit joining) => joining.join(a, b))
}

test "another store's strand isn't compared by the text at its address" {
  Mixup { store, s, like, .. } = Mixup.new()
  expect_panic(() => store.equals(s, like))
  expect_panic(() => store.less(s, like))
  expect_panic(() => store.compare(s, like))
  expect_edit_panics([s, like], (edit both) => store.sort(edit both))
  expect_edit_panics([s, like], (edit both) => store.sort_by(edit both, item => item))
}

test "what the two words settle needs no store" {
  Mixup { store, s, own, .. } = Mixup.new()
  expect s.size() == 17 and store.less(s, own) and not store.equals(s, own)
  expect store.equals(s, s)

  var joining = copy store
  for joined in [joining.join(s, Strand.empty()), joining.join(Strand.empty(), s)] {
    expect joined == s and not joining.holds(joined)
  }
}

fn compact(way: Way, take store: Store, take kept: List<Strand>) -> List<Strand> {
  compact_by(way, edit store, edit kept)
  kept
}

test "compacting with another store's strand panics" {
  Mixup { store, s, .. } = Mixup.new()
  way = each(Way.all)
  expect_panic(() => compact(way, store, [s]))
}

test "a dictionary can't be kept in another store's compaction, and nor can its strand" {
  var paths = Store.new(), names = Store.new(), dictionary = Dictionary.new()
  _ = dictionary.enter(edit paths, "/shop/items/1.html")
  _ = paths.add("/shop/items/2.html")
  _ = names.add("Alexandra Hamilton")
  expect_panic(() => {
    var compacting = copy names, kept = copy dictionary
    compacting.compact_with((edit keeper) => keeper.keep_dictionary(edit kept))
    kept
  })

  s = dictionary.get(0) else panic("0 is an entry")
  for way in Way.all { expect_panic(() => compact(way, names, [s])) }
}

test "another store's compaction doesn't bring a stale strand back" {
  var paths = Store.new(), names = Store.new()
  stale = paths.add("/shop/items/1.html")
  var kept = [paths.add("/shop/items/2.html")]
  paths.compact(edit kept)
  for _ in 0..2 { _ = names.add("Alexandra Hamilton") }
  way = each(Way.all)
  expect_panic(() => compact(way, names, [stale]))
}

test "another store's strand isn't joined as a neighbor" {
  var first = Store.new(), store = Store.new()
  _ = first.add("0123456789abcdef")
  s = first.add("alice@example.com")
  own = store.add("0123456789abcdef")
  _ = store.add("bob's private diary entry")
  expect_join_panics(store, own, s)
}

// The store starts like `s`, and would be long enough for it once the greeting had been copied.
test "a join doesn't take its copy of the first strand for the end of the second" {
  var first = Store.new(), store = Store.new()
  s = first.add("alice@example.com")
  _ = store.add("alice@example")
  greeting = store.add("Dear ")
  expect not store.holds(s)
  expect_join_panics(store, greeting, s)
}

test "text with the same first four bytes at the same place passes for a strand's own" {
  var first = Store.new(), store = Store.new()
  s = first.add("alice@example.com")
  _ = store.add("alicia's private diary")
  expect_text(store, s, "alicia's private ")

  // It does in a compaction too, which leaves it no good with its own store.
  expect not first.holds(compact(each(Way.all), store, [s])[0])
}

test "a store that's put back holds its old strands, and not those that a compaction kept since" {
  var store = Store.new()
  s = store.add("Alexandra Hamilton")
  saved = copy store
  var kept = [s]
  store.compact(edit kept)
  expect store.size() == 18 and store.holds(kept[0]) and not store.holds(s)

  store = saved
  expect_text(store, s, "Alexandra Hamilton")
  expect not store.holds(kept[0])
}

test "short slices of another store's strand can be kept in any compaction" {
  var names = Store.new(), paths = Store.new()
  name = names.add("Alexandra Hamilton")
  var kept = [names.slice(name, 0, 12), names.slice(name, 10, 18)]
  _ = paths.add("/shop/items/1.html")
  compact_by(each(Way.all), edit paths, edit kept)
  expect paths.size() == 0
  for store in [names, paths] {
    expect_text(store, kept[0], "Alexandra Ha")
    expect_text(store, kept[1], "Hamilton")
  }
}

// Returns slices of a new text, which has so few letters that many of them start alike.
fn add_slices(edit store: Store, edit rng: Rng, count: Int) -> List<Strand> {
  size = 20 + rng.below(20)
  whole = store.add(List.filled_by(size, _ => if rng.below(4) == 0 { u8(' ') } else { 'a' }))
  List.filled_by(count, _ => {
    from = rng.below(size - 12)
    store.slice(whole, from, from + rng.below(size - from + 1))
  })
}

// Expects a call to panic or return, as it should.
fn expect_panic_if<R: Copy + Owned, E: Copy>(should: Bool, call: concurrent fn() -> R fails E) {
  if should { expect_panic(call) } else { _ = call() }
}

test "a call panics just if it needs the text of a strand that isn't held" (seed: u16) {
  var rng = random.new(seed), store = Store.new(), other = Store.new()
  var strands = add_slices(edit store, edit rng, 1) + add_slices(edit other, edit rng, 2)
  rng.shuffle(edit strands)
  (a, b) = (strands[0], strands[1])

  lacks_a = not store.holds(a)
  expect_panic_if(lacks_a, () => store.bytes(a))
  expect_panic_if(lacks_a, () => store.text(a))
  expect_panic_if(lacks_a, () => store.with_bytes(a, bytes => bytes.size))
  expect_panic_if(lacks_a, () => store.slice(a, 0, min(a.size(), b.size())))
  expect_panic_if(lacks_a, () => store.trim(a))

  lacks_either = lacks_a or not store.holds(b)
  expect_panic_if(lacks_either and not a.is_empty() and not b.is_empty(), () => {
    var joining = copy store
    joining.join(a, b)
  })

  is_undecided = lacks_either and start_alike(a, b)
  expect_panic_if(is_undecided, () => store.less(a, b))
  expect_panic_if(is_undecided, () => store.compare(a, b))
  expect_panic_if(is_undecided and a.size() == b.size() and a != b, () => store.equals(a, b))
}

test "a sort panics just if a strand that isn't held starts like another" (seed: u16) {
  var rng = random.new(seed), store = Store.new(), other = Store.new()
  count = rng.below(1 << rng.below(8))
  var strands = add_slices(edit store, edit rng, count) + add_slices(edit other, edit rng, 1)
  rng.shuffle(edit strands)

  is_undecided = strands.any(s => {
    not store.holds(s) and strands.count(t => start_alike(t, s)) > 1
  })

  expect_panic_if(is_undecided, () => {
    var sorted = copy strands
    store.sort(edit sorted)
  })

  expect_panic_if(is_undecided, () => {
    var sorted = copy strands
    store.sort_by(edit sorted, s => s)
  })
}

test "a compaction panics just if it's handed a strand that isn't held" (seed: u16) {
  var rng = random.new(seed), store = Store.new(), other = Store.new()
  count = rng.below(1 << rng.below(8))
  var strands = add_slices(edit store, edit rng, count) + add_slices(edit other, edit rng, 1)
  rng.shuffle(edit strands)

  lacks_one = strands.any(s => not store.holds(s))
  for way in Way.all {
    expect_panic_if(lacks_one, () => compact(way, store, strands))
  }
}

// The first walk keeps all the text, so the strand's place may survive. It may also be at an
// address that the second walk gives out, as if that walk had already reached it.
test "a second walk panics just if it meets a new strand that isn't held" (seed: u16) {
  var rng = random.new(seed), store = Store.new(), other = Store.new()
  whole = store.add(List.filled_by(40, _ => if rng.below(4) == 0 { u8(' ') } else { 'a' }))
  _ = other.add(List.filled(rng.below(80), u8('-')))
  s = add_slices(edit other, edit rng, 1)[0]

  var compacted = copy store, survivors = [whole]
  compacted.compact(edit survivors)
  expect_panic_if(not store.holds(s) and not compacted.holds(s), () => {
    var compacting = copy store, kept = [whole, s], walks = 0
    compacting.compact_with((edit keeper) => {
      walks += 1
      for i in 0..walks { keeper.keep(edit kept[i]) }
    })

    kept
  })
}
