// The load that the package is tuned on. It cleans and orders a catalogue's columns, and prints a
// checksum of every answer. The times go to standard error, so that two builds' output can be
// compared.
//
//     stet build bench/catalogue.stet -o tmp/catalogue && tmp/catalogue [ROUNDS [LABELS]]
import io
import random { Rng }
import twowords { Store, Strand }

type Column = names | codes | tags | mixed
type Stage = clean | join | sort | dedup | search | compact | read

const long_prefixes: List<Text> = [
  "/catalogue/outdoor/",
  "/catalogue/kitchen/utensils/",
  "The Complete Book of ",
  "https://shop.example/item/",
]

// A column as it's read from a file: all the labels' bytes, and where each one ends.
type Input { bytes: List<u8>, ends: List<u32> }

fn add_letters(edit out: List<u8>, edit rng: Rng, count: Int) {
  for _ in 0..count {
    pick = rng.below(52)
    out.push(u8(if pick < 26 { 'a' + pick } else { 'A' + pick - 26 }))
  }
}

fn add_label(edit out: List<u8>, edit rng: Rng, column: Column, tags: [List<u8>]) {
  match column {
    :names => add_letters(edit out, edit rng, 3 + rng.below(10))
    :codes => out.extend("SKU-{rng.below(100_000_000).zero_pad(8)}")
    :tags => {
      is_padded = rng.below(3) == 0
      if is_padded { out.grow_by(1 + rng.below(2), ' ') }
      out.extend(tags[rng.below(tags.size)])
      if is_padded { out.grow_by(1 + rng.below(2), ' ') }
    }
    :mixed => if rng.below(5) != 0 {
      add_letters(edit out, edit rng, 3 + rng.below(10))
    } else if rng.below(2) == 0 {
      add_letters(edit out, edit rng, 13 + rng.below(48))
    } else {
      prefix = long_prefixes[rng.below(long_prefixes.size)]
      out.extend(prefix)
      add_letters(edit out, edit rng, 1 + rng.below(60 - prefix.size))
    }
  }
}

fn Input.refill(edit self, edit rng: Rng, column: Column, count: Size) {
  tags = List.filled_by(if column is :tags { min(300, count) } else { 0 }, _ => {
    var tag = List<u8>()
    add_letters(edit tag, edit rng, 3 + rng.below(8))
    tag
  })

  @bytes.clear()
  @ends.clear()
  for _ in 0..count {
    add_label(edit @bytes, edit rng, column, tags)
    @ends.push(u32(@bytes.size))
  }
}

// Adds up the time of each stage, for one column.
type Watch { last: MonotonicTime, totals: List<Duration> }

fn Watch.lap(edit self, stage: Stage) {
  now = Clock.monotonic()
  @totals[Int(stage)] += now - @last
  @last = now
}

fn clean(edit store: Store, input: Input) -> List<Strand> {
  var labels = List<Strand>(), start = 0
  labels.reserve(input.ends.size)
  for end in input.ends {
    label = store.add(input.bytes[start..end])
    labels.push(store.lower_ascii(store.trim(label)))
    start = end
  }

  labels
}

// Joins the first half of each label to the next label. Returns an eighth of those, and an eighth
// of the labels, to be looked up.
fn join_halves(edit store: Store, labels: [Strand]) -> List<Strand> {
  var joined = List<Strand>()
  joined.reserve(labels.size)
  for i in 1..labels.size {
    half = store.slice(labels[i - 1], 0, labels[i - 1].size() / 2)
    joined.push(store.join(half, labels[i]))
  }

  List.filled_by(joined.size / 4, i => if i % 2 == 0 { labels[4 * i] } else { joined[4 * i] })
}

fn drop_repeats(store: Store, edit labels: List<Strand>) {
  var kept = min(1, labels.size)
  for i in 1..labels.size {
    if store.equals(labels[kept - 1], labels[i]) { continue }
    labels[kept] = labels[i]
    kept += 1
  }

  labels.truncate(kept)
}

fn mix(checksum: u64, n: Int) -> u64 { (checksum *% 31) +% u64(n) }

fn search(store: Store, labels: [Strand], wanted: [Strand]) -> u64 {
  var checksum: u64 = 0
  for label in wanted {
    at = labels.partition_point(s => store.less(s, label))
    is_found = at < labels.size and store.equals(labels[at], label)
    checksum = mix(checksum, 2 * at + Int(is_found))
  }

  checksum
}

fn read_back(store: Store, labels: [Strand]) -> u64 {
  var checksum: u64 = 0
  for label in labels {
    text = store.text(label) else panic("every label is ASCII")
    checksum = mix(checksum, text.size + text[0] + text[text.size / 2] + text[text.size - 1])
  }

  checksum
}

fn run(edit store: Store, input: Input, edit watch: Watch) -> u64 {
  watch.last = Clock.monotonic()
  var labels = clean(edit store, input)
  watch.lap(:clean)
  wanted = join_halves(edit store, labels)
  watch.lap(:join)
  store.sort(edit labels)
  watch.lap(:sort)
  drop_repeats(store, edit labels)
  watch.lap(:dedup)
  found = search(store, labels, wanted)
  watch.lap(:search)
  store.compact(edit labels)
  watch.lap(:compact)
  read = read_back(store, labels)
  watch.lap(:read)
  mix(found ^ read, store.size())
}

// Prints nanoseconds for each label, which is also milliseconds for a column of a million.
fn report(name: Str, times: [Duration], labels: Int) {
  var line = name.pad_end(8)
  for time in times.list() + [times.sum()] {
    line.add((time.float_seconds() * 1e9 / F64(labels)).to_fixed(2).pad_start(9))
  }

  io.print_error(line)
}

fn main() {
  numbers = Env.args().map(arg => arg.to_int() else panic("the arguments are ROUNDS and LABELS"))
  (rounds, count) = (numbers.get(0) else 10, numbers.get(1) else 1_000_000)

  var store = Store.new(), rng = random.new(1), input = Input { bytes: [], ends: [] }
  var watches = Column.all.map(_ => {
    Watch { last: Clock.monotonic(), totals: Stage.all.map(_ => 0s) }
  })

  var checksum: u64 = 0
  for _ in 0..rounds {
    for i, column in Column.all {
      input.refill(edit rng, column, count)
      checksum = (checksum *% 31) +% run(edit store, input, edit watches[i])
    }
  }

  Console.print(checksum.hex(16))
  io.print_error("ns/label{Stage.all.map(stage => stage.name.pad_start(9)).join("")}    total")
  for i, column in Column.all { report(column.name, watches[i].totals, rounds * count) }
  report("all", Stage.all.map(stage => watches.sum(w => w.totals[Int(stage)])), rounds * count)
}
