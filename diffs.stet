// Finds the keys whose values differ between two tables of one pool.

import ./hashing { Hashed }
import ./pages { Entry, PageId, Pool }
import ./tables { Table }

// A key whose value differs between two branches. None means that the branch doesn't have the key.
pub data Difference<K, V> { key: K, before: V?, after: V? }

// An entry in a page that both tables have is in both, with the same value, so only the other pages
// are read. That holds even if the tables have different sizes, though they then share little.
pub fn between<K: Hashed, V: Owned + Copy>(
  pool: Pool<K, V>,
  before: Table<K, V>,
  after: Table<K, V>,
  is_same: fn(V, V) -> Bool,
) -> List<Difference<K, V>> {
  var found = List<Difference<K, V>>()
  page_count = max(before.directory.size, after.directory.size)
  for turn in 0..page_count {
    index = tables.scattered(turn, page_count)
    old_page = page_at(before, index)
    new_page = page_at(after, index)
    if old_page == new_page { continue }

    new_slots = pool.slots_of(new_page)
    for offset, old_slot in pool.slots_of(old_page) {
      new_slot = new_slots[offset]

      // Most entries are still in the same slot, and need no search.
      if old_slot is some(was) and new_slot is some(now) and was.key == now.key {
        if not is_same(was.value, now.value) {
          found.push(Difference { key: was.key, before: was.value, after: now.value })
        }

        continue
      }

      if old_slot is some(was) {
        value = after.get(pool, was.key)
        if not (value is some(moved) and is_same(was.value, moved)) {
          found.push(Difference { key: was.key, before: was.value, after: value })
        }
      }

      // If the key is in both tables, it's compared when its old slot comes up.
      if new_slot is some(now) and before.get(pool, now.key) is none {
        found.push(Difference { key: now.key, before: none, after: now.value })
      }
    }
  }

  found
}

// The smaller table has no entries past its end.
fn page_at<K: Hashed, V: Owned + Copy>(table: Table<K, V>, index: Int) -> PageId {
  table.directory.get(index) else pages.blank
}
