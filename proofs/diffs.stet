// What a diff's claims mean, and the lemmas that they need.

part of diffs

// How many of the differences are for this key.
pub spec fn times_found<K: Hashed, V>(found: [Difference<K, V>], key: SlotKey<K>) -> Int {
  found.count(difference => form_of(difference.key) == key)
}

// Each difference has its key's two values.
pub spec fn have_right_values<K: Hashed, V: Owned + Copy>(
  found: [Difference<K, V>],
  before: Table<K, V>,
  after: Table<K, V>,
) -> Bool {
  every difference in found {
    identical(difference.before, before.lookup(form_of(difference.key)))
      and identical(difference.after, after.lookup(form_of(difference.key)))
  }
}

// The key has the value that a change gives it, or if there's no such change, the one that it had.
pub spec fn is_applied<K: Hashed, V: Owned + Copy>(
  changes: [Difference<K, V>],
  key: SlotKey<K>,
  before: Table<K, V>,
  after: Table<K, V>,
) -> Bool {
  if times_found(changes, key) == 0 {
    identical(after.lookup(key), before.lookup(key))
  } else {
    any change in changes {
      form_of(change.key) == key and identical(after.lookup(key), change.after)
    }
  }
}

// The slot at which a key is compared.
spec fn compared_at<K: Hashed, V: Owned + Copy>(
  before: Table<K, V>,
  after: Table<K, V>,
  key: SlotKey<K>,
) -> Int {
  cells.slot_of(before.cells, key) else (cells.slot_of(after.cells, key) else 0)
}

spec fn times_seen(list: [Positions], slot: Int) -> Int {
  list.count(positions => positions.slot == slot)
}

spec fn are_group<K: Hashed, V: Owned + Copy>(
  group: Positions,
  store: Store<K, V>,
  before: DirectoryId,
  after: DirectoryId,
) -> Bool {
  group.slot % 8 == 0
    and group.slot < 1 << 56
    and group.before == store.position(before, group.slot)
    and group.after == store.position(after, group.slot)
}

spec fn are_slot<K: Hashed, V: Owned + Copy>(
  slot: Positions,
  store: Store<K, V>,
  before: DirectoryId,
  after: DirectoryId,
) -> Bool {
  identical(store.pool.cell_at(slot.before), store.cell(before, slot.slot))
    and identical(store.pool.cell_at(slot.after), store.cell(after, slot.slot))
}

// Both tables have the same entry in this slot, or neither has one.
spec fn is_unchanged<K: Hashed, V: Owned + Copy>(
  store: Store<K, V>,
  before: DirectoryId,
  after: DirectoryId,
  slot: Int,
) -> Bool {
  identical(store.cell(before, slot).slot, store.cell(after, slot).slot)
}

// The turn on which a diff comes to the page at this index, or -1 if it never does.
spec fn turn_of(pairs: [PagePair], turn_count: Int, index: Int) -> Int {
  if pairs.find_where(pair => pair.index == index) is some(at) {
    tables.turn_for(at, turn_count)
  } else {
    -1
  }
}

// A turn comes to the one page that it's the turn of.
proof fn turn_has_one_page(pairs: [PagePair], turn_count: Size, turn: Int) {
  require turn_count.is_power_of_two(), pairs.size <= turn_count, 0 <= turn < turn_count
  require every index: Size { trees.times_listed(pairs, index) <= 1 }

  spec at = tables.visited_on(turn, turn_count)
  claim every index: Size {
    (turn_of(pairs, turn_count, index) == turn) == (at < pairs.size and pairs[at].index == index)
  } by {
    if pairs.find_where(pair => pair.index == index) is some(other) {
      tables.turns_visit_each_once(turn, other, turn_count)
    }
  }
}

// A key that's compared at an unchanged slot has one value in both tables.
proof fn unchanged_slot_has_no_difference<K: Hashed, V: Owned + Copy>(
  store: Store<K, V>,
  before: Table<K, V>,
  after: Table<K, V>,
) {
  require before.is_valid(store), after.is_valid(store)
  claim every key: SlotKey<K> {
    if is_unchanged(store, before.directory, after.directory, compared_at(before, after, key)) {
      identical(before.lookup(key), after.lookup(key))
    }
  } by {
    tables.slot_has_its_entry(before, store, compared_at(before, after, key))
    tables.slot_has_its_entry(after, store, compared_at(before, after, key))
  }
}

// A slot whose page has no turn is in a page that both tables have.
proof fn shared_page_is_unchanged<K: Hashed, V: Owned + Copy>(
  store: Store<K, V>,
  before: DirectoryId,
  after: DirectoryId,
  pairs: [PagePair],
  turn_count: Size,
) {
  require turn_count > 0
  require every index: Size {
    trees.times_listed(pairs, index) == Int(store.page(before, index) != store.page(after, index))
  }

  claim every slot: Size {
    0 <= turn_of(pairs, turn_count, store.pool.index_of(slot)) < turn_count
      or is_unchanged(store, before, after, slot)
  }
}
