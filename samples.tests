// Generated strings, and the checks and steps that several files of tests share.
import sim
import tasks
import ./twowords { Store, Strand }

// Random bytes seldom tie or sit on an edge, so most of a sample comes from these.
const awkward: [u8; 16] = [
  0, 0, 0, 1, ' ', ' ', '\t', 'a', 'a', 'z', 'A', 'Z', '@', '{', 0x80, 0xff,
]

pub type Byte = awkward(u8) | zero | any_byte(u8)
pub type SampleSize = Int where 0 <= it <= 30

// A size is drawn for itself, so that both sides of twelve come up often.
pub data Sample { size: SampleSize, pattern: List<Byte> }

pub fn Sample.bytes(self) -> List<u8> {
  List.filled_by(@size, i => {
    if @pattern.is_empty() { return u8(0) }
    match @pattern[i % @pattern.size] {
      :awkward(pick) => awkward[pick % 16]
      :zero => 0
      :any_byte(byte) => byte
    }
  })
}

// Expects the right text, in the right form.
pub fn expect_text(store: Store, s: Strand, expected: [u8]) {
  expect store.bytes(s) == expected and s.size() == expected.size
  expect s.is_inline() == (expected.size <= 12)
  expect store.holds(s)
  if expected.size <= 12 { expect s.unpack()[expected.size..12].all(byte => byte == 0) }
  expect s.prefix() == concat([expected, [0, 0, 0, 0]]).load_be32(0)
}

pub fn expect_panic<R: Copy + Owned, E: Copy>(call: concurrent fn() -> R fails E) {
  sim.allow_panics(1)
  expect tasks.isolated(f: call) fails tasks.StopReport { reason: :panic, .. }
}

// The edit is made to a copy, since a call that may panic can't change what it captures.
pub fn expect_edit_panics<T: Copy + Owned, R: Copy + Owned, E: Copy>(
  value: T,
  change: concurrent fn(edit T) -> R fails E,
) {
  expect_panic(() => {
    var changing = copy value
    change(edit changing)
  })
}

pub type Way = list | walk

// Compacts a store for one list of strands, by `compact` or by `compact_with`.
pub fn compact_by(way: Way, edit store: Store, edit strands: [Strand]) {
  match way {
    :list => store.compact(edit strands)
    :walk => store.compact_with((edit keeper) => {
      for edit s in strands { keeper.keep(edit s) }
    })
  }
}

// Whether two strands have the same first four bytes, padded with zeros.
pub fn start_alike(a: Strand, b: Strand) -> Bool { a.prefix() == b.prefix() }

// Each of these pairs has one hash. The first is short, the second long, and the third mixed.
pub const colliding: List<(Text, Text)> = [
  ("tag-123722", "tag-163169"),
  ("/shop/items/145126.html", "/shop/items/182987.html"),
  ("tag-167452", "/shop/items/103049.html"),
]
