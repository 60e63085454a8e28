// Finds the keys whose values differ between two tables of one pool.

part proofs/diffs

import splitmix
import ./directories { DirectoryId }
import ./hashing { Hashed }
import ./merge_rule { are_alike }
import ./pages
import ./cells
import ./slots { Slot, SlotKey, form_of }
import ./tables { Store, Table }
import ./tags { Lanes, group_size }
import ./trees { PagePair }

// A key whose value differs between two branches. None means that the branch doesn't have the key.
pub data Difference<K, V> { key: K, before: V?, after: V? }

// The positions of the same slot, or the same group, in two tables.
type Positions { before: Int, after: Int, slot: ProofOnly<Size> }

// A diff goes through its pages in batches. Each pass over a batch starts to fetch what the next
// pass reads, so that it waits for all of that at once.
const batch_size = 32

// An entry in a page that both tables have is in both, with the same value, so only the other pages
// are read. That holds even if the tables have different sizes, though they then share little.
internal fn between<K: Hashed, V: Owned + Copy>(
  store: Store<K, V>,
  before: Table<K, V>,
  after: Table<K, V>,
  is_same: fn(V, V) -> Bool,
) -> List<Difference<K, V>> {
  spec is_reflexive = every value: V { is_same(value, value) }
  proved require before.is_valid(store), after.is_valid(store), before.agrees_with(after)
  claim have_right_values(result, before, after)
  claim every key: SlotKey<K> {
    if is_reflexive or not identical(before.lookup(key), after.lookup(key)) {
      times_found(result, key) == Int(not are_alike(before.lookup(key), after.lookup(key), is_same))
    }
  }

  pairs = store.differing_pages(before.directory, after.directory)
  var found = List<Difference<K, V>>(), groups = List<Positions>(), slots = List<Positions>()
  found.reserve(pairs.size)
  groups.reserve(batch_size)
  slots.reserve(batch_size)

  turn_count = power_of_two_from(pairs.size)
  proof {
    unchanged_slot_has_no_difference(store, before, after)
    shared_page_is_unchanged(store, before.directory, after.directory, pairs, turn_count)
  }

  var turn: Size = 0
  while turn < turn_count {
    invariant every key: SlotKey<K> {
      if is_reflexive or not identical(before.lookup(key), after.lookup(key)) {
        times_found(found, key) == Int(
          not are_alike(before.lookup(key), after.lookup(key), is_same)
            and turn_of(pairs, turn_count, store.pool.index_of(compared_at(before, after, key)))
              < turn
        )
      }
    }

    end = min(turn + batch_size, turn_count)
    list_groups(store, before.directory, after.directory, pairs, turn, end, turn_count, edit groups)
    list_slots(store, before, after, groups, edit slots)
    compare_slots(store, before, after, slots, is_same, edit found)
    turn = end
  }

  // A page's differences are found together, so those of large pages have to be spread out.
  if store.pool.page_size() > tables.max_run_size { shuffle(edit found) }
  found
}

// The package `random` has one, but importers would then have to ship its license.
fn shuffle<T>(edit items: List<T>) {
  claim is_permutation(items, old items)

  for at in 1..items.size { items.swap(at, Int(splitmix.mix(u64(at)) % u64(at + 1))) }
}

fn power_of_two_from(least: Size) -> Size {
  claim result.is_power_of_two() and result >= least

  1 << u64(max(least - 1, 0)).bit_width()
}

// Lists the groups of the pages that come up in the turns from `start` to `end`.
inline fn list_groups<K: Hashed, V: Owned + Copy>(
  store: Store<K, V>,
  before: DirectoryId,
  after: DirectoryId,
  pairs: [PagePair],
  start: Size,
  end: Size,
  turn_count: Size,
  edit groups: List<Positions>,
) {
  proved require turn_count.is_power_of_two(), pairs.size <= turn_count, start <= end <= turn_count
  proved require store.has_pairs(pairs, before, after),
    every index: Size { trees.times_listed(pairs, index) <= 1 }
  claim every group in groups { are_group(group, store, before, after) }
  claim every slot: Size {
    times_seen(groups, cells.group_at(slot))
      == Int(start <= turn_of(pairs, turn_count, store.pool.index_of(slot)) < end)
  }

  groups.clear()
  for turn in start..end {
    // The groups of the turns so far are listed, once each.
    invariant every slot: Size {
      times_seen(groups, cells.group_at(slot))
        == Int(start <= turn_of(pairs, turn_count, store.pool.index_of(slot)) < turn)
    }

    proof turn_has_one_page(pairs, turn_count, turn)
    if pairs.get(tables.scattered(turn, turn_count)) is some(pair) {
      add_groups(store, before, after, pair, edit groups)
    }
  }
}

inline fn add_groups<K: Hashed, V: Owned + Copy>(
  store: Store<K, V>,
  before: DirectoryId,
  after: DirectoryId,
  pair: PagePair,
  edit groups: List<Positions>,
) {
  spec start = pages.page_start(store.pool.page_bits, pair.index)
  require pair.index < store.pool.page_index(1 << 56)
  proved require pair.before == store.page(before, pair.index),
    pair.after == store.page(after, pair.index)
  proved require every group in groups { are_group(group, store, before, after) }
  claim every group in groups { are_group(group, store, before, after) }
  claim every slot: Size {
    times_seen(groups, cells.group_at(slot))
      == times_seen(old groups, cells.group_at(slot)) + Int(store.pool.index_of(slot) == pair.index)
  }

  pool = store.pool
  for number in 0..pool.page_size() / group_size {
    invariant every slot: Size {
      times_seen(groups, cells.group_at(slot))
        == times_seen(old groups, cells.group_at(slot))
          + Int(start <= slot < start + number * group_size)
    }

    offset = number * group_size
    group = Positions {
      before: pool.start_of(pair.before) + offset,
      after: pool.start_of(pair.after) + offset,
      slot: proof_only(start + offset),
    }

    pool.prefetch_tags(group.before)
    pool.prefetch_tags(group.after)
    groups.push(group)
  }
}

// Lists the slots of these groups where the tables may differ.
inline fn list_slots<K: Hashed, V: Owned + Copy>(
  store: Store<K, V>,
  before: Table<K, V>,
  after: Table<K, V>,
  groups: [Positions],
  edit slots: List<Positions>,
) {
  spec was = before.directory
  spec now = after.directory
  proved require before.is_valid(store), after.is_valid(store), before.agrees_with(after)
  proved require every group in groups { are_group(group, store, was, now) }
  claim every slot in slots { are_slot(slot, store, was, now) }
  claim every slot: Size {
    is_unchanged(store, was, now, slot)
      or times_seen(slots, slot) == times_seen(groups, cells.group_at(slot))
  }

  are_related = before.is_related_to(after)
  slots.clear()
  for done, group in groups {
    invariant every slot: Size {
      is_unchanged(store, was, now, slot)
        or times_seen(slots, slot) == times_seen(groups[..done], cells.group_at(slot))
    }

    proof {
      directories.group_is_in_one_page(store, was, group.slot)
      directories.group_is_in_one_page(store, now, group.slot)
    }

    for lane in may_differ(store, before, after, group, are_related) {
      invariant every slot in slots { are_slot(slot, store, was, now) }
      invariant every slot: Size {
        is_unchanged(store, was, now, slot)
          or times_seen(slots, slot)
            == times_seen(groups[..done], cells.group_at(slot))
              + Int(cells.group_at(slot) == group.slot and not _rest.has(slot % 8))
      }

      store.pool.slots.prefetch(group.before + lane)
      store.pool.slots.prefetch(group.after + lane)
      slots.push(Positions {
        before: group.before + lane,
        after: group.after + lane,
        slot: proof_only(group.slot + lane),
      })
    }
  }
}

inline fn may_differ<K: Hashed, V: Owned + Copy>(
  store: Store<K, V>,
  before: Table<K, V>,
  after: Table<K, V>,
  group: Positions,
  are_related: Bool,
) -> Lanes {
  proved require are_related == before.is_related_to(after)
  proved require before.is_valid(store), after.is_valid(store), before.agrees_with(after)
  proved require are_group(group, store, before.directory, after.directory)
  claim every slot: Size {
    if cells.group_at(slot) == group.slot {
      result.has(slot % 8) or is_unchanged(store, before.directory, after.directory, slot)
    }
  } by {
    directories.group_is_in_one_page(store, before.directory, group.slot)
    directories.group_is_in_one_page(store, after.directory, group.slot)
    tables.slot_has_its_entry(before, store, slot)
    tables.slot_has_its_entry(after, store, slot)
    if are_related { tables.unmarked_slots_agree(before, after, store, slot) }
  }

  (was, now) = (store.pool.tags_at(group.before), store.pool.tags_at(group.after))
  if are_related { tags.marked_or_unlike(was, now) } else { tags.occupied_in_either(was, now) }
}

inline fn compare_slots<K: Hashed, V: Owned + Copy>(
  store: Store<K, V>,
  before: Table<K, V>,
  after: Table<K, V>,
  slots: [Positions],
  is_same: fn(V, V) -> Bool,
  edit found: List<Difference<K, V>>,
) {
  proved require before.is_valid(store),
    after.is_valid(store),
    have_right_values(found, before, after)
  proved require every slot in slots { are_slot(slot, store, before.directory, after.directory) }
  claim have_right_values(found, before, after)
  claim every key: SlotKey<K> {
    times_found(found, key) - times_found(old found, key)
      == if are_alike(before.lookup(key), after.lookup(key), is_same) {
        0
      } else {
        times_seen(slots, compared_at(before, after, key))
      }
  }

  for slot in slots {
    compare_slot(store, before, after, slot, is_same, edit found)
  }
}

inline fn compare_slot<K: Hashed, V: Owned + Copy>(
  store: Store<K, V>,
  before: Table<K, V>,
  after: Table<K, V>,
  slot: Positions,
  is_same: fn(V, V) -> Bool,
  edit found: List<Difference<K, V>>,
) {
  proved require before.is_valid(store),
    after.is_valid(store),
    have_right_values(found, before, after)
  proved require are_slot(slot, store, before.directory, after.directory)
  claim have_right_values(found, before, after)
  claim every key: SlotKey<K> {
    times_found(found, key) - times_found(old found, key) == Int(
      compared_at(before, after, key) == slot.slot
        and not are_alike(before.lookup(key), after.lookup(key), is_same)
    )
  }

  proof {
    tables.slot_has_its_entry(before, store, slot.slot)
    tables.slot_has_its_entry(after, store, slot.slot)
  }

  was = store.pool.slots[slot.before]
  now = store.pool.slots[slot.after]

  // Most entries are still in the same slot, and need no search.
  if was is not :vacant and now.has_key(was.key()) {
    if not is_same(was.value(), now.value()) {
      found.push(Difference { key: was.key().to_key(), before: was.value(), after: now.value() })
    }

    return
  }

  if was is not :vacant {
    value = after.get(store, was.key())
    if not (value is some(moved) and is_same(was.value(), moved)) {
      found.push(Difference { key: was.key().to_key(), before: was.value(), after: value })
    }
  }

  // If the key is in both tables, it's compared when its old slot comes up.
  if now is not :vacant and before.get(store, now.key()) is none {
    found.push(Difference { key: now.key().to_key(), before: none, after: now.value() })
  }
}

// Gives each key the value that it has after its difference.
internal fn apply<K: Hashed, V: Owned + Copy>(
  edit store: Store<K, V>,
  edit table: Table<K, V>,
  take changes: List<Difference<K, V>>,
) {
  proved require table.is_valid(store)
  claim table.is_valid(store) and table.follows(store, old table, old store)
  claim every key: SlotKey<K> { is_applied(changes, key, old table, table) }

  spec all = changes
  for done, change in take changes {
    invariant table.is_valid(store) and table.follows(store, old table, old store)
    invariant every key: SlotKey<K> { is_applied(all[..done], key, old table, table) }

    Difference { key, after, .. } = take change
    match take after {
      some(value) => _ = table.put(edit store, Slot.of(key, value))
      none => _ = table.remove(edit store, SlotKey.of(key))
    }
  }
}
