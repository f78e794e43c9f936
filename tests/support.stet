// What the tests share with the scripts in test/, which can't import samples.tests.
import ../twowords { Store }

// Compacts a store and keeps nothing, so that all its long strands and entries are stale.
pub fn make_all_stale(edit store: Store) {
  store.compact_with((edit _keeper) => {})
}
