// Counts a million labels with a dictionary and a list, and with a map keyed by their bytes. The
// map is given either a copy of each label, or a borrow, which it only copies if the key is new.
import random { Rng }
import twowords { Dictionary, Store, Strand }

const count = 1_000_000
const runs = 15

type Column = paths_in_turn | paths_at_random | few_tags | many_tags | distinct_paths

fn label(edit rng: Rng, column: Column, i: Int) -> Text {
  match column {
    :paths_in_turn => "/shop/catalogue/items/{100_000 + i % 5000}.html"
    :paths_at_random => "/shop/catalogue/items/{100_000 + rng.below(5000)}.html"
    :few_tags => "tag-{rng.below(300)}"
    :many_tags => "tag-{rng.below(5000)}"
    :distinct_paths => "/shop/catalogue/items/{1_000_000 + i}.html"
  }
}

fn by_dictionary<E>(enter: fn(edit Dictionary, Int) -> Int fails E) -> List<Int> fails E {
  var dictionary = Dictionary.new(), counts = List<Int>()
  for i in 0..count {
    number = enter(edit dictionary, i)
    if number == counts.size { counts.push(0) }
    counts[number] += 1
  }

  counts
}

fn by_map(increment: fn(edit Map<List<u8>, Int>, Int)) -> List<Int> {
  var counts = Map<List<u8>, Int>()
  for i in 0..count { increment(edit counts, i) }
  counts.values()
}

type Way =
  | dictionary_from_bytes
  | map_from_bytes
  | dictionary_from_strands
  | map_from_strands
  | map_from_copies

fn count_labels(way: Way, texts: [List<u8>], store: Store, strands: [Strand]) -> List<Int> {
  var own = Store.new()
  match way {
    :dictionary_from_bytes => by_dictionary((edit into, i) => into.enter(edit own, texts[i]))
    :map_from_bytes => by_map((edit map, i) => map.increment(texts[i]))
    :dictionary_from_strands =>
      by_dictionary((edit into, i) => into.enter_strand(store, strands[i]))
    :map_from_copies => by_map((edit map, i) => map.increment(store.bytes(strands[i])))
    :map_from_strands =>
      by_map((edit map, i) => { store.with_bytes(strands[i], bytes => map.increment(bytes)) })
  }
}

// Prints each way's median time. They take turns, so that a busy machine slows them all alike.
fn run(column: Column) {
  var rng = random.new(1), store = Store.new()
  texts = List.filled_by(count, i => label(edit rng, column, i).into_bytes())
  strands = texts.map(text => store.add(text))
  expected = count_labels(:map_from_bytes, texts, store, strands)

  var times = Way.all.map(_ => List<Duration>())
  for _ in 0..runs {
    for i, way in Way.all {
      start = Clock.monotonic()
      counts = count_labels(way, texts, store, strands)
      times[i].push(Clock.monotonic() - start)
      if counts != expected { panic("wrong counts: {way.name}") }
    }
  }

  Console.print(column.name)
  for i, way in Way.all {
    ms = times[i].sorted()[runs / 2].float_seconds() * 1000.0
    Console.print("  {way.name.pad_end(24)}{ms.to_fixed(1).pad_start(6)} ms")
  }
}

fn main() {
  for column in Column.all { run(column) }
}
