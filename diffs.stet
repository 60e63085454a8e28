// Finds the keys whose values differ between two tables of one pool.

import ./hashing { Hashed }
import ./tables { Store, Table }

// A key whose value differs between two branches. None means that the branch doesn't have the key.
pub data Difference<K, V> { key: K, before: V?, after: V? }

// An entry in a page that both tables have is in both, with the same value, so only the other pages
// are read. That holds even if the tables have different sizes, though they then share little.
pub fn between<K: Hashed, V: Owned + Copy>(
  store: Store<K, V>,
  before: Table<K, V>,
  after: Table<K, V>,
  is_same: fn(V, V) -> Bool,
) -> List<Difference<K, V>> {
  var found = List<Difference<K, V>>()
  pairs = store.differing_pages(before.directory, after.directory)
  turn_count = 1 << u64(max(pairs.size - 1, 0)).bit_width()
  for turn in 0..turn_count {
    pair = pairs.get(tables.scattered(turn, turn_count)) else continue
    new_slots = store.pool.slots_of(pair.after)
    for offset, old_slot in store.pool.slots_of(pair.before) {
      new_slot = new_slots[offset]

      // Most entries are still in the same slot, and need no search.
      if old_slot is some(was) and new_slot is some(now) and was.key == now.key {
        if not is_same(was.value, now.value) {
          found.push(Difference { key: was.key, before: was.value, after: now.value })
        }

        continue
      }

      if old_slot is some(was) {
        value = after.get(store, was.key)
        if not (value is some(moved) and is_same(was.value, moved)) {
          found.push(Difference { key: was.key, before: was.value, after: value })
        }
      }

      // If the key is in both tables, it's compared when its old slot comes up.
      if new_slot is some(now) and before.get(store, now.key) is none {
        found.push(Difference { key: now.key, before: none, after: now.value })
      }
    }
  }

  found
}
