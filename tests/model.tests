// Runs any mix of calls, as a user of the package, beside plain lists of bytes.
import twowords { Store, Strand }
import ../samples { Sample, compact_by, expect_text }

// A u8 picks one of the strings so far, or a position in one.
type Step =
  | add(Sample)
  | join(u8, u8)
  | slice(u8, u8, u8)
  | trim(u8)
  | trim_start(u8)
  | trim_end(u8)
  | lower(u8)
  | upper(u8)
  | forget(u8)
  | sort
  | sort_by
  | compact
  | compact_with

// Joins can double a string at each step, so one that would pass this size adds nothing.
const largest_join = 300

type Both { store: Store, strands: List<Strand>, plain: List<List<u8>> }

fn Both.push(edit self, s: Strand, take bytes: List<u8>) {
  @strands.push(s)
  @plain.push(bytes)
}

fn Both.pick(self, choice: u8) -> (Strand, List<u8>) {
  at = Int(choice) % @strands.size
  (@strands[at], @plain[at])
}

fn Both.run(edit self, step: Step) {
  match step {
    :add(sample) => @push(@store.add(sample.bytes()), sample.bytes())
    :join(first, second) => {
      ((a, left), (b, right)) = (@pick(first), @pick(second))
      if left.size + right.size <= largest_join { @push(@store.join(a, b), left + right) }
    }
    :slice(choice, skipped, dropped) => {
      (s, bytes) = @pick(choice)
      from = Int(skipped) % (bytes.size + 1)
      to = bytes.size - Int(dropped) % (bytes.size - from + 1)
      @push(@store.slice(s, from, to), bytes[from..to].list())
    }
    :trim(choice) => {
      (s, bytes) = @pick(choice)
      @push(@store.trim(s), bytes.trim().list())
    }
    :trim_start(choice) => {
      (s, bytes) = @pick(choice)
      @push(@store.trim_start(s), bytes.trim_start().list())
    }
    :trim_end(choice) => {
      (s, bytes) = @pick(choice)
      @push(@store.trim_end(s), bytes.trim_end().list())
    }
    :lower(choice) => {
      (s, bytes) = @pick(choice)
      @push(@store.lower_ascii(s), bytes.lower_ascii())
    }
    :upper(choice) => {
      (s, bytes) = @pick(choice)
      @push(@store.upper_ascii(s), bytes.upper_ascii())
    }
    :forget(choice) => if @strands.size > 1 {
      at = Int(choice) % @strands.size
      @strands.remove(at)
      @plain.remove(at)
    }
    :sort => {
      @store.sort(edit @strands)
      @plain.sort()
    }
    :sort_by => {
      var records = List.filled_by(@strands.size, i => (@strands[i], i))
      @store.sort_by(edit records, record => record.0)
      expect records.map(record => record.1) == @plain.sorted_indexes((a, b) => a < b)
      @strands = records.map(record => record.0)
      @plain.sort()
    }
    :compact | :compact_with => {
      before = @strands.list()
      compact_by(if step is :compact { :list } else { :walk }, edit @store, edit @strands)
      expect @store.size() <= @plain.sum(bytes => if bytes.size > 12 { bytes.size } else { 0 })
      expect before.all(s => @store.holds(s) == s.is_inline())
    }
  }
}

test "strands behave like plain bytes, whatever is done to them" (steps: List<Step>) {
  var both = Both { store: Store.new(), strands: [], plain: [] }
  for text in ["  A Long Label, With Spaces ", " Short\0 "] {
    both.push(both.store.add(text), text.bytes.list())
  }

  for step in steps {
    both.run(step)
    (last, last_bytes) = (both.strands[both.strands.size - 1], both.plain[both.plain.size - 1])
    for i, s in both.strands {
      expect_text(both.store, s, both.plain[i])
      expect both.store.less(s, last) == (both.plain[i] < last_bytes)
      expect both.store.equals(s, last) == (both.plain[i] == last_bytes)
    }
  }
}
