// Finds the keys whose values differ between two tables of one pool.

import ./hashing { Hashed }
import ./tables { Store, Table }
import ./tags { Lanes, group_size }

// A key whose value differs between two branches. None means that the branch doesn't have the key.
pub data Difference<K, V> { key: K, before: V?, after: V? }

// The positions of the same slot, or the same group, in two tables.
type Positions { before: Int, after: Int }

// A diff goes through its pages in batches. Each pass over a batch starts to fetch what the next
// pass reads, so that it waits for all of that at once.
const batch_size = 32

// An entry in a page that both tables have is in both, with the same value, so only the other pages
// are read. That holds even if the tables have different sizes, though they then share little.
pub fn between<K: Hashed, V: Owned + Copy>(
  store: Store<K, V>,
  before: Table<K, V>,
  after: Table<K, V>,
  is_same: fn(V, V) -> Bool,
) -> List<Difference<K, V>> {
  pool = store.pool
  are_related = before.lineage is not none and before.lineage == after.lineage
  pairs = store.differing_pages(before.directory, after.directory)
  var found = List<Difference<K, V>>(), groups = List<Positions>(), slots = List<Positions>()
  found.reserve(pairs.size)
  groups.reserve(batch_size)
  slots.reserve(batch_size)

  turn_count = 1 << u64(max(pairs.size - 1, 0)).bit_width()
  for first_turn in 0..turn_count by batch_size {
    groups.clear()
    for turn in first_turn..min(first_turn + batch_size, turn_count) {
      pair = pairs.get(tables.scattered(turn, turn_count)) else continue
      for offset in 0..pool.page_size() by group_size {
        group = Positions {
          before: pool.start_of(pair.before) + offset,
          after: pool.start_of(pair.after) + offset,
        }

        pool.prefetch_tags(group.before)
        pool.prefetch_tags(group.after)
        groups.push(group)
      }
    }

    slots.clear()
    for group in groups {
      for lane in may_differ(pool.tags_at(group.before), pool.tags_at(group.after), are_related) {
        pool.slots.prefetch(group.before + lane)
        pool.slots.prefetch(group.after + lane)
        slots.push(Positions { before: group.before + lane, after: group.after + lane })
      }
    }

    for slot in slots {
      compare_slot(store, before, after, slot, is_same, edit found)
    }
  }

  found
}

fn may_differ(before: u64, after: u64, are_related: Bool) -> Lanes {
  if are_related { tags.marked(before, after) } else { tags.occupied(before | after) }
}

inline fn compare_slot<K: Hashed, V: Owned + Copy>(
  store: Store<K, V>,
  before: Table<K, V>,
  after: Table<K, V>,
  slot: Positions,
  is_same: fn(V, V) -> Bool,
  edit found: List<Difference<K, V>>,
) {
  was = store.pool.slots[slot.before]
  now = store.pool.slots[slot.after]

  // Most entries are still in the same slot, and need no search.
  if was is not :vacant and now.has_key(was.key()) {
    if not is_same(was.value(), now.value()) {
      found.push(Difference { key: was.key().to_key(), before: was.value(), after: now.value() })
    }

    return
  }

  if was is not :vacant {
    value = after.get(store, was.key())
    if not (value is some(moved) and is_same(was.value(), moved)) {
      found.push(Difference { key: was.key().to_key(), before: was.value(), after: value })
    }
  }

  // If the key is in both tables, it's compared when its old slot comes up.
  if now is not :vacant and before.get(store, now.key()) is none {
    found.push(Difference { key: now.key().to_key(), before: none, after: now.value() })
  }
}
