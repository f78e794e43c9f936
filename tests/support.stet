// What the tests share with the scripts in test/, which can't import samples.tests.
import ../twowords { Store }

// Compacts a store and keeps nothing, so that all its long strands and entries are stale.
pub fn make_all_stale(edit store: Store) {
  store.compact_with((edit _keeper) => {})
}

// An earlier hash multiplied each word of a text by its neighbor, and this word made that product
// zero, so all the texts that started with it collided. It's kept to show that they no longer do.
// A short text's words are read as big-endian, and a long one's as little-endian.
pub const wiping_word: u64 = 0xa076_1d64_78bd_642f
