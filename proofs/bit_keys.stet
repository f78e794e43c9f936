// Why a key keeps the order of numbers.

part of bit_keys

// The part of a window's key that comes from the first `count` runs.
spec fn key_of(shifts: [Shift], masks: [u64], count: Int, window: u64) -> u64 {
  require 0 <= count <= shifts.size, shifts.size == masks.size
  decreases count

  if count == 0 { return 0 }
  key_of(shifts, masks, count - 1, window) | ((window >> shifts[count - 1]) & masks[count - 1])
}

// Whether the keys so far are in order, leave `below` bits free, and only tie for windows that
// differ in no bits but those that are `left`.
spec fn is_key_so_far(
  shifts: [Shift],
  masks: [u64],
  count: Int,
  all: u64,
  left: u64,
  below: Int,
) -> Bool {
  0 <= count <= shifts.size and shifts.size == masks.size and 0 <= below <= 32 and every x: u64 {
    every y: u64 {
      if x <= y and ((x ^ y) & ~all) == 0 {
        keys_agree(
          key_of(shifts, masks, count, x),
          key_of(shifts, masks, count, y),
          x ^ y,
          left,
          below,
        )
      }
    }
  }
}

spec fn keys_agree(x_key: u64, y_key: u64, differing: u64, left: u64, below: Int) -> Bool {
  require 0 <= below <= 32

  bits_below(x_key | y_key, below) == 0
    and (x_key < y_key or (x_key == y_key and (differing & ~left) == 0))
}

proof fn adds_run(
  old_shifts: [Shift],
  old_masks: [u64],
  shifts: [Shift],
  masks: [u64],
  run: Int,
  all: u64,
  left: u64,
  start: Shift,
  width: KeyBits,
  below: Int,
) {
  require 0 <= below <= start, is_key_so_far(old_shifts, old_masks, run, all, left, below + width)
  require run < old_shifts.size, start + width == left.bit_width()
  require shifts == old_shifts.with_item_at(run, start - below)
  require masks == old_masks.with_item_at(run, run_mask(width, below, 32))
  claim is_key_so_far(shifts, masks, run + 1, all, bits_below(left, start), below)

  prove every x: u64 {
    every y: u64 {
      if x <= y and ((x ^ y) & ~all) == 0 {
        keys_agree(
          key_of(shifts, masks, run + 1, x),
          key_of(shifts, masks, run + 1, y),
          x ^ y,
          bits_below(left, start),
          below,
        )
      }
    }
  } by {
    same_runs(old_shifts, old_masks, shifts, masks, run, x)
    same_runs(old_shifts, old_masks, shifts, masks, run, y)
    run_extends_keys(
      key_of(shifts, masks, run, x),
      key_of(shifts, masks, run, y),
      x,
      y,
      left,
      start,
      width,
      below,
    )
  }
}

proof fn same_runs(
  old_shifts: [Shift],
  old_masks: [u64],
  shifts: [Shift],
  masks: [u64],
  count: Int,
  window: u64,
) {
  require 0 <= count <= shifts.size,
    masks.size == shifts.size,
    old_shifts.size == shifts.size,
    old_masks.size == shifts.size
  require every run in 0..count {
    shifts[run] == old_shifts[run] and masks[run] == old_masks[run]
  }

  claim key_of(shifts, masks, count, window) == key_of(old_shifts, old_masks, count, window)
  decreases count

  if count > 0 {
    same_runs(old_shifts, old_masks, shifts, masks, count - 1, window)
  }
}

proof fn run_extends_keys(
  x_key: u64,
  y_key: u64,
  x: u64,
  y: u64,
  left: u64,
  start: Shift,
  width: KeyBits,
  below: Int,
) {
  require 0 <= below <= start, below + width <= 32, start + width == left.bit_width()
  require x <= y, keys_agree(x_key, y_key, x ^ y, left, below + width)

  spec mask = run_mask(width, below, 32)
  spec x_run = (x >> (start - below)) & mask
  spec y_run = (y >> (start - below)) & mask
  claim keys_agree(x_key | x_run, y_key | y_run, x ^ y, bits_below(left, start), below)

  if x_key == y_key { run_decides(x, y, left, start, width, below) }
  joins_keys(x_key, y_key, x_run, y_run, below + width, below)
}

proof fn run_decides(x: u64, y: u64, left: u64, start: Shift, width: KeyBits, below: Int) {
  require 0 <= below <= start, below + width <= 32, start + width == left.bit_width()
  require x <= y, ((x ^ y) & ~left) == 0

  spec mask = run_mask(width, below, 32)
  spec x_run = (x >> (start - below)) & mask
  spec y_run = (y >> (start - below)) & mask
  claim x_run < y_run or (x_run == y_run and ((x ^ y) & ~bits_below(left, start)) == 0)

  top_bits_decide(x, y, left, start, width)
  run_is_shifted(x, start, width, below)
  run_is_shifted(y, start, width, below)
  shift_keeps_order(run_of(x, start, width), run_of(y, start, width), width, below)
}

spec fn run_of(word: u64, start: Shift, width: KeyBits) -> u64 { bits_below(word >> start, width) }

proof fn top_bits_decide(x: u64, y: u64, left: u64, start: Shift, width: KeyBits) {
  require start + width == left.bit_width(), x <= y, ((x ^ y) & ~left) == 0
  claim run_of(x, start, width) <= run_of(y, start, width)
  claim if run_of(x, start, width) == run_of(y, start, width) {
    ((x ^ y) & ~bits_below(left, start)) == 0
  }
}

proof fn run_is_shifted(word: u64, start: Shift, width: KeyBits, below: Shift) {
  require below <= start, below + width <= 32
  claim (word >> (start - below)) & run_mask(width, below, 32)
    == run_of(word, start, width) <<% below
  claim run_of(word, start, width) >> width == 0

  shifts_add(word, start - below, below)
  mask_takes_run(word >> (start - below), width, below)
}

proof fn shifts_add(word: u64, first: Shift, second: Shift) {
  require first + second < 64
  claim (word >> first) >> second == word >> (first + second)
}

proof fn mask_takes_run(word: u64, width: KeyBits, below: Shift) {
  require below + width <= 32
  claim word & run_mask(width, below, 32) == run_of(word, below, width) <<% below
}

proof fn shift_keeps_order(x: u64, y: u64, width: KeyBits, below: Shift) {
  require x >> width == 0, y >> width == 0, below + width <= 32
  claim if x < y { x <<% below < y <<% below }
}

proof fn joins_keys(x_key: u64, y_key: u64, x_run: u64, y_run: u64, free: Shift, below: Shift) {
  require below <= free,
    bits_below(x_key | y_key, free) == 0,
    x_run >> free == 0,
    y_run >> free == 0
  require bits_below(x_run, below) == 0, bits_below(y_run, below) == 0
  claim bits_below((x_key | x_run) | (y_key | y_run), below) == 0
  claim if x_key < y_key or (x_key == y_key and x_run < y_run) { (x_key | x_run) < (y_key | y_run) }
}

proof fn windows_keep_order(a: U128, b: U128, differing: U128, is_in_low: Bool, skip: Shift) {
  require are_in_order(a, b, differing), is_in_low == (differing.high == 0)
  require skip == (if is_in_low { differing.low } else { differing.high }).leading_zeros()

  spec x = window_of(a, is_in_low, skip)
  spec y = window_of(b, is_in_low, skip)
  claim x <= y and ((x ^ y) & ~window_of(differing, is_in_low, skip)) == 0 by {
    cases is_in_low, skip
  }
}

proof fn stays_below(key: u64, word: u64, mask: u64, bits: KeyBits) {
  require key >> bits == 0, mask >> bits == 0
  claim (key | (word & mask)) >> bits == 0
}
