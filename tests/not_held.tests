// Gives a store strands that it doesn't hold, as a user might by mistake. They're stale, or are
// from another store. tests/dictionary.tests does the same for entering and looking up.
import random { Rng }
import twowords { Dictionary, Store, Strand }
import ../samples { Way, compact_by, expect_edit_panics, expect_panic, expect_text, start_alike }
import ./support { make_all_stale }

// The calls that can need a strand's text.
table Call     | takes_two: Bool {
  bytes        | false
  text         | false
  with_bytes   | false
  slice        | false
  trim         | false
  trim_start   | false
  trim_end     | false
  lower_ascii  | false
  upper_ascii  | false
  compact      | false
  compact_with | false
  join         | true
  equals       | true
  less         | true
  compare      | true
  sort         | true
  sort_by      | true
}

// A call that takes one strand is given `a`.
fn Call.make(self, take store: Store, a: Strand, b: Strand) {
  var both = [a, b]
  match self {
    :bytes => _ = store.bytes(a)
    :text => _ = store.text(a)
    :with_bytes => _ = store.with_bytes(a, bytes => bytes.size)
    :slice => _ = store.slice(a, 0, min(a.size(), b.size()))
    :trim => _ = store.trim(a)
    :trim_start => _ = store.trim_start(a)
    :trim_end => _ = store.trim_end(a)
    :lower_ascii => _ = store.lower_ascii(a)
    :upper_ascii => _ = store.upper_ascii(a)
    :compact => compact_by(:list, edit store, edit both[..1])
    :compact_with => compact_by(:walk, edit store, edit both[..1])
    :join => _ = store.join(a, b)
    :equals => _ = store.equals(a, b)
    :less => _ = store.less(a, b)
    :compare => _ = store.compare(a, b)
    :sort => store.sort(edit both)
    :sort_by => store.sort_by(edit both, s => s)
  }
}

// README.md's rule for when a call needs the text of a strand that isn't held.
fn Call.should_panic(self, store: Store, a: Strand, b: Strand) -> Bool {
  if not @takes_two { return not store.holds(a) }
  if store.holds(a) and store.holds(b) { return false }
  match self {
    :join => not a.is_empty() and not b.is_empty()
    :equals => start_alike(a, b) and a.size() == b.size() and a != b
    :sort_by => start_alike(a, b) and a != b
    else => start_alike(a, b)
  }
}

// The store doesn't hold `s`. It holds `alike`, which has the same size and first four bytes.
data Mixup { store: Store, s: Strand, alike: Strand }

// Other text with the same prefix has taken the place of `s`.
fn stale_mixup() -> Mixup {
  var store = Store.new()
  s = store.add("Same prefix, old text")
  make_all_stale(edit store)
  alike = store.add("Same prefix, new text")
  Mixup { store, s, alike }
}

// The diary is at the address of `s`.
fn other_store_mixup() -> Mixup {
  var first = Store.new(), store = Store.new()
  s = first.add("alice@example.com")
  _ = store.add("bob's private diary entry")
  alike = store.add("alice@example.org")
  Mixup { store, s, alike }
}

test "no call reads the text that's in the place of a strand that isn't held" {
  Mixup { store, s, alike } = each(stale_mixup(), other_store_mixup())
  expect not store.holds(s)

  call = each(Call.all)
  expect_panic(() => call.make(store, s, alike))
  if call.takes_two { expect_panic(() => call.make(store, alike, s)) }
}

test "a strand that isn't held can't be sliced, even for the bytes of its prefix" {
  Mixup { store, s, .. } = each(stale_mixup(), other_store_mixup())
  (from, to) = each((0, 4), (0, 5), (6, 13), (1, 17))
  expect_panic(() => store.slice(s, from, to))
}

type WasCalled {}

test "with_bytes panics before it calls its closure" {
  Mixup { store, s, .. } = each(stale_mixup(), other_store_mixup())
  expect_panic(() => store.with_bytes(s, bytes => if bytes.size >= 0 { fail WasCalled {} }))
}

test "the text at a strand's address doesn't pass for it, in a comparison or a join" {
  var first = Store.new(), store = Store.new()
  (s, own) = (first.add("alice@example.com"), store.add("bob's private diary entry"))
  _ = store.add("alice@example.org")
  expect s.size() == 17 and store.less(s, own) and not store.equals(s, own)
  expect_join_panics(store, own, s)
  expect_join_panics(store, s, own)
}

test "a strand that isn't held equals itself, and can be joined to an empty one" {
  Mixup { store, s, .. } = each(stale_mixup(), other_store_mixup())
  expect store.equals(s, s)

  var joining = copy store
  for joined in [joining.join(s, Strand.empty()), joining.join(Strand.empty(), s)] {
    expect joined == s and not joining.holds(joined)
  }
}

// Joins

fn expect_join_panics(store: Store, a: Strand, b: Strand) {
  expect_edit_panics(store, (edit joining) => joining.join(a, b))
}

test "a stale strand isn't joined as if it were at the edge of the new text" {
  var store = Store.new(), none_kept = List<Strand>()
  stale = store.add("same prefix, old text")
  store.compact(edit none_kept)
  expect store.size() == 0

  // The stale strand ends where the empty store does, which mustn't pass for being its last text.
  letter = store.add("x")
  expect_join_panics(store, stale, letter)

  // Nor is it the neighbor of the first new text, whose address follows on from its own.
  fresh = store.add("same prefix, new text")
  expect not store.holds(stale)
  expect_join_panics(store, stale, fresh)
}

test "another store's strand isn't joined as a neighbor" {
  var first = Store.new(), store = Store.new()
  _ = first.add("0123456789abcdef")
  s = first.add("alice@example.com")
  own = store.add("0123456789abcdef")
  _ = store.add("bob's private diary entry")
  expect_join_panics(store, own, s)
}

// The store starts like `s`, and would be long enough for it once the greeting had been copied.
test "a join doesn't take its copy of the first strand for the end of the second" {
  var first = Store.new(), store = Store.new()
  s = first.add("alice@example.com")
  _ = store.add("alice@example")
  greeting = store.add("Dear ")
  expect not store.holds(s)
  expect_join_panics(store, greeting, s)
}

// Compactions

fn compacted(way: Way, take store: Store, take kept: List<Strand>) -> List<Strand> {
  compact_by(way, edit store, edit kept)
  kept
}

test "a dictionary can't be kept in another store's compaction, and nor can its strand" {
  var paths = Store.new(), names = Store.new(), dictionary = Dictionary.new()
  _ = dictionary.enter(edit paths, "/shop/items/1.html")
  _ = paths.add("/shop/items/2.html")
  _ = names.add("Alexandra Hamilton")
  expect_edit_panics(dictionary, (edit kept) => {
    var compacting = copy names
    compacting.compact_with((edit keeper) => keeper.keep_dictionary(edit kept))
  })

  s = dictionary.get(0) else panic("0 is an entry")
  for way in Way.all { expect_panic(() => compacted(way, names, [s])) }
}

test "another store's compaction doesn't bring a stale strand back" {
  var paths = Store.new(), names = Store.new()
  stale = paths.add("/shop/items/1.html")
  var kept = [paths.add("/shop/items/2.html")]
  paths.compact(edit kept)
  for _ in 0..2 { _ = names.add("Alexandra Hamilton") }
  way = each(Way.all)
  expect_panic(() => compacted(way, names, [stale]))
}

test "short slices of another store's strand can be kept in any compaction" {
  var names = Store.new(), paths = Store.new()
  name = names.add("Alexandra Hamilton")
  var kept = [names.slice(name, 0, 12), names.slice(name, 10, 18)]
  _ = paths.add("/shop/items/1.html")
  compact_by(each(Way.all), edit paths, edit kept)
  expect paths.size() == 0
  for store in [names, paths] {
    expect_text(store, kept[0], "Alexandra Ha")
    expect_text(store, kept[1], "Hamilton")
  }
}

// The limit on telling stores apart, and saved stores

test "text with the same first four bytes at the same place passes for a strand's own" {
  var first = Store.new(), store = Store.new()
  s = first.add("alice@example.com")
  _ = store.add("alicia's private diary")
  expect_text(store, s, "alicia's private ")

  // It does in a compaction too, which leaves it no good with its own store.
  expect not first.holds(compacted(each(Way.all), store, [s])[0])
}

test "a store that's put back holds its old strands, and not those that a compaction kept since" {
  var store = Store.new()
  s = store.add("Alexandra Hamilton")
  saved = copy store
  var kept = [s]
  store.compact(edit kept)
  expect store.size() == 18 and store.holds(kept[0]) and not store.holds(s)

  store = saved
  expect_text(store, s, "Alexandra Hamilton")
  expect not store.holds(kept[0])
}

// Sorts, of lists that are large enough for all of std's ways to sort

data Record { label: Strand, position: Int }

fn house_number(i: Int) -> Int { 1000 + 7919 * i % 9000 }

test "stale addresses are sorted among many ties, unless two start alike" {
  var store = Store.new(), records = List<Record>()
  for i in 0..300 {
    for text in ["{house_number(i)} Long Street", "n/a"] {
      records.push(Record { label: store.add(text), position: records.size })
    }
  }

  wide_street = Record { label: store.add("1000 Wide Street"), position: records.size }
  make_all_stale(edit store)
  if each(false, true) { store = Store.new() }

  expect_edit_panics(
    records + [wide_street],
    (edit more) => store.sort_by(edit more, record => record.label),
  )

  store.sort_by(edit records, record => record.label)
  homes = List.filled_by(300, i => i).sorted_by(house_number)
  expect house_number(homes[0]) == 1000 and house_number(homes[299]) == 9975
  expect records.map(record => record.position)
    == homes.map(i => 2 * i) + List.filled_by(300, i => 2 * i + 1)
}

// The list picks from stale strands that each start in their own way, and from held ones that tie.
test "records are in byte order, and copies of a stale strand tie" (seed: u16) {
  var rng = random.new(seed), store = Store.new()
  var texts = List.filled_by(1 + rng.below(40), i => "{house_number(i)} Long Street")
  var strands = texts.map(text => store.add(text))
  make_all_stale(edit store)
  for text in ["", "5", "n/a", "not known at this address", "not known yet"] {
    texts.push(text)
    strands.push(store.add(text))
  }

  picks = List.filled_by(rng.below(1 << rng.below(11)), _ => rng.below(texts.size))
  var records = List.filled_by(picks.size, i => Record { label: strands[picks[i]], position: i })
  store.sort_by(edit records, record => record.label)
  expect records.map(record => record.position)
    == picks.sorted_indexes((a, b) => texts[a] < texts[b])
}

test "copies of a stale strand tie in sort_by, and sort panics for them" {
  var store = Store.new()
  (stale, alike) = (store.add("1000 Long Street"), store.add("1000 Wide Street"))
  make_all_stale(edit store)
  if each(false, true) { _ = store.add("1000 Next Street") }
  var copies = List.filled(each(2, 600), stale)
  store.sort_by(edit copies, s => s)
  expect_edit_panics(copies, (edit sorted) => store.sort(edit sorted))
  expect_edit_panics(copies + [alike], (edit sorted) => store.sort_by(edit sorted, s => s))
}

// Generated mixtures of two stores' strands

// Returns slices of a new text, which has so few letters that many of them start alike.
fn add_slices(edit store: Store, edit rng: Rng, count: Int) -> List<Strand> {
  size = 20 + rng.below(20)
  whole = store.add(List.filled_by(size, _ => if rng.below(4) == 0 { u8(' ') } else { 'a' }))
  List.filled_by(count, _ => {
    from = rng.below(size - 12)
    store.slice(whole, from, from + rng.below(size - from + 1))
  })
}

// Returns a store, and a shuffled list of its own strands and another store's.
fn mixture(edit rng: Rng, own: Int, foreign: Int) -> (Store, List<Strand>) {
  var store = Store.new(), other = Store.new()
  var strands = add_slices(edit store, edit rng, own) + add_slices(edit other, edit rng, foreign)
  rng.shuffle(edit strands)
  (store, strands)
}

// One strand is from another store. If it isn't held, the list is also tried with a copy of it.
fn list_with_a_stranger(seed: u16) -> (Store, List<Strand>) {
  var rng = random.new(seed)
  own = rng.below(1 << rng.below(8))
  (store, strands) = mixture(edit rng, own, 1)
  copies = if each(false, true) { strands.filter(s => not store.holds(s)) } else { [] }
  (store, strands + copies)
}

// Expects a call to panic or return, as it should.
fn expect_panic_if<R: Copy + Owned, E: Copy>(should: Bool, call: concurrent fn() -> R fails E) {
  if should { expect_panic(call) } else { _ = call() }
}

test "a call panics just if it needs the text of a strand that isn't held" (seed: u16) {
  var rng = random.new(seed)
  (store, strands) = mixture(edit rng, 1, 2)
  (a, b) = (strands[0], strands[1])
  for call in Call.all {
    expect_panic_if(call.should_panic(store, a, b), () => call.make(store, a, b))
  }
}

test "sort panics just if a strand that isn't held starts like another" (seed: u16) {
  (store, strands) = list_with_a_stranger(seed)
  is_undecided = strands.any(s => {
    not store.holds(s) and strands.count(t => start_alike(t, s)) > 1
  })

  expect_panic_if(is_undecided, () => {
    var sorted = copy strands
    store.sort(edit sorted)
  })
}

test "sort_by panics just if a strand that isn't held starts like a different one" (seed: u16) {
  (store, strands) = list_with_a_stranger(seed)
  is_undecided = strands.any(s => {
    not store.holds(s) and strands.any(t => start_alike(t, s) and t != s)
  })

  expect_panic_if(is_undecided, () => {
    var sorted = copy strands
    store.sort_by(edit sorted, s => s)
  })
}

test "a compaction panics just if it's handed a strand that isn't held" (seed: u16) {
  (store, strands) = list_with_a_stranger(seed)
  lacks_one = strands.any(s => not store.holds(s))
  for way in Way.all {
    expect_panic_if(lacks_one, () => compacted(way, store, strands))
  }
}

// The first walk keeps all the text, so the strand's place may survive. It may also be at an
// address that the second walk gives out, as if that walk had already reached it.
test "a second walk panics just if it meets a new strand that isn't held" (seed: u16) {
  var rng = random.new(seed), store = Store.new(), other = Store.new()
  whole = store.add(List.filled_by(40, _ => if rng.below(4) == 0 { u8(' ') } else { 'a' }))
  _ = other.add(List.filled(rng.below(80), u8('-')))
  s = add_slices(edit other, edit rng, 1)[0]

  var after = copy store, survivors = [whole]
  after.compact(edit survivors)
  expect_panic_if(not store.holds(s) and not after.holds(s), () => {
    var compacting = copy store, kept = [whole, s], walks = 0
    compacting.compact_with((edit keeper) => {
      walks += 1
      for i in 0..walks { keeper.keep(edit kept[i]) }
    })

    kept
  })
}
