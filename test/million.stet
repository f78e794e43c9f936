// Runs a million labels through each call, as strands and as plain lists of bytes. It prints the
// times, and panics if the two disagree.
import random { Rng }
import twowords { Store, Strand }

const count = 1_000_000

type Shape = words | codes | repeated | one_in_ten_long | long

fn word(edit rng: Rng, size: Size) -> Text {
  var text = ""
  for _ in 0..size { text.push_char(Char(u8('a' + rng.below(26)))) }
  text
}

fn label(edit rng: Rng, shape: Shape) -> Text {
  match shape {
    :words => word(edit rng, 3 + rng.below(10))
    :codes => "SKU-{rng.below(100_000_000).zero_pad(8)}"
    :repeated => " Tag {rng.below(50)} "
    :one_in_ten_long => word(edit rng, if rng.below(10) == 0 { 30 } else { 3 + rng.below(10) })
    :long => "/Products/Outdoor/{word(edit rng, 12)} "
  }
}

fn timed<R: Owned, E>(work: fn() -> R fails E) -> (R, Duration) fails E {
  start = Clock.monotonic()
  answer = work()
  (answer, Clock.monotonic() - start)
}

fn column(time: Duration) -> Text {
  "{(time.float_seconds() * 1000.0).to_fixed(1).pad_start(6)} ms"
}

fn report(name: Str, fast: Duration, plain: Duration) {
  Console.print("  {name.pad_end(8)}{column(fast)}, and as plain bytes {column(plain)}")
}

fn check(name: Str, store: Store, strands: [Strand], plain: [List<u8>]) {
  if strands.size != plain.size { panic("{name} lost a strand") }
  for i, s in strands {
    if not store.with_bytes(s, bytes => bytes == plain[i]) { panic("{name} is wrong at {i}") }
  }
}

// Times two ways to work out a result for each label, and compares them.
fn race<E>(
  name: Str,
  edit store: Store,
  fast: fn(edit Store, Int) -> Strand fails E,
  plain: fn(Int) -> List<u8>,
) fails E {
  (strands, fast_time) = timed(() => List.filled_by(count, i => fast(edit store, i)))
  (lists, plain_time) = timed(() => List.filled_by(count, i => plain(i)))
  check(name, store, strands, lists)
  report(name, fast_time, plain_time)
}

fn run(shape: Shape) {
  Console.print(shape.name)
  var rng = random.new(1), store = Store.new()
  var plain = List.filled_by(count, _ => label(edit rng, shape).into_bytes())
  var strands = plain.map(bytes => store.add(bytes))
  if shape is :words | :codes | :repeated and store.size() > 0 { panic("short labels were stored") }

  race("add", edit store, (edit into, i) => into.add(plain[i]), i => plain[i].list())
  race(
    "slice",
    edit store,
    (edit from, i) => from.slice(strands[i], 1, 3),
    i => plain[i][1..3].list(),
  )
  race("trim", edit store, (edit from, i) => from.trim(strands[i]), i => plain[i].trim().list())
  race(
    "upper",
    edit store,
    (edit into, i) => into.upper_ascii(strands[i]),
    i => plain[i].upper_ascii(),
  )
  race(
    "join",
    edit store,
    (edit into, i) => into.join(strands[i], strands[count - 1 - i]),
    i => plain[i] + plain[count - 1 - i],
  )

  // These are the two ways to sort records.
  var compared = copy strands, keyed = copy strands
  (_, compared_time) = timed(() => compared.sort_with((a, b) => store.less(a, b)))
  (_, keyed_time) = timed(() => store.sort_by(edit keyed, s => s))

  (_, sort_time) = timed(() => store.sort(edit strands))
  (_, plain_sort_time) = timed(() => plain.sort_by(bytes => bytes[..]))
  check("sort", store, strands, plain)
  report("sort", sort_time, plain_sort_time)
  check("sort by less", store, compared, plain)
  report("by less", compared_time, plain_sort_time)
  check("sort_by", store, keyed, plain)
  report("sort_by", keyed_time, plain_sort_time)

  size_before = store.size()
  (_, compact_time) = timed(() => store.compact(edit strands))
  check("compact", store, strands, plain)
  if store.size() != plain.sum(bytes => if bytes.size > 12 { bytes.size } else { 0 }) {
    panic("compacting kept the wrong number of bytes")
  }

  Console.print("  compact {column(compact_time)}, from {size_before} bytes to {store.size()}")
}

fn main() {
  for shape in Shape.all { run(shape) }
}
