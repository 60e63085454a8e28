// An open-addressed array as a plain list of cells, with no pages. A table's claims are about this.

import ./hashing { Hashed }
import ./slots { Cell, Slot, SlotKey }
import ./tags { group_size }

// The number of slots in an array.
pub type SlotCount = Size where it >= group_size and it.is_power_of_two()

pub spec fn hash_of<K: Hashed>(key: SlotKey<K>) -> u64 {
  opaque

  key.hash()
}

// The first slot of the group where a search for this hash starts.
pub spec fn home_of(hash: u64, slot_count: Int) -> Int {
  opaque

  claim if slot_count >= group_size and slot_count % group_size == 0 {
    0 <= result <= slot_count - group_size and result % group_size == 0
  }

  if slot_count <= 0 { 0 } else { group_at(hash % slot_count) }
}

pub spec fn group_at(slot: Int) -> Int { slot / group_size * group_size }

pub spec fn is_group(group: Int, slot_count: Int) -> Bool {
  0 <= group < slot_count and group % group_size == 0 and slot_count % group_size == 0
}

pub spec fn group_after(group: Int, slot_count: Int) -> Int {
  if group + group_size == slot_count { 0 } else { group + group_size }
}

// Whether a search that starts at `home` goes past `slot` on its way to the group at `end`.
pub spec fn passes(home: Int, slot: Int, end: Int) -> Bool {
  if home <= end { home <= slot < end } else { slot >= home or slot < end }
}

pub spec fn key_at<K: Hashed, V>(cells: [Cell<K, V>], slot: Int) -> SlotKey<K>? {
  if cells.get(slot) is some(cell) { cell.slot.held_key() } else { none }
}

pub spec fn home_at<K: Hashed, V>(cells: [Cell<K, V>], slot: Int) -> Int {
  if key_at(cells, slot) is some(key) { home_of(hash_of(key), cells.size) } else { group_at(slot) }
}

// The slot that has this key, found by looking at them all.
pub spec fn slot_of<K: Hashed, V>(cells: [Cell<K, V>], key: SlotKey<K>) -> Int? {
  opaque

  claim if result is some(slot) { key_at(cells, slot) == key }
  claim every slot in 0..cells.size { result is not none or key_at(cells, slot) != key }

  cells.find_where(cell => cell.slot.held_key() == key)
}

pub spec fn lookup<K: Hashed, V>(cells: [Cell<K, V>], key: SlotKey<K>) -> V? {
  if slot_of(cells, key) is some(slot) and cells.get(slot) is some(cell) {
    cell.slot.held_value()
  } else {
    none
  }
}

// The tag is the one for the entry's key, whether or not it's marked.
pub spec fn is_tag_of<K: Hashed, V>(tag: u8, entry: Slot<K, V>) -> Bool {
  if entry.held_key() is some(key) {
    tag & 0x7f == tags.of_hash(hash_of(key)) and key.is_well_formed()
  } else {
    tag == 0
  }
}

// Every tag is right, and no key is there twice.
pub spec fn are_sound<K: Hashed, V>(cells: [Cell<K, V>]) -> Bool {
  every slot, cell in cells {
    is_tag_of(cell.tag, cell.slot)
      and if cell.slot.held_key() is some(key) { slot_of(cells, key) == slot }
  }
}

pub spec fn are_tags_of<K: Hashed, V>(word: u64, cells: [Cell<K, V>], group: Int) -> Bool {
  is_group(group, cells.size)
    and every slot in group..group + 8 { tags.tag_at(word, slot - group) == cells[slot].tag }
}

pub spec fn has_vacancy<K: Hashed, V>(cells: [Cell<K, V>], group: Int) -> Bool {
  any slot in group..group + 8 { key_at(cells, slot) is none }
}

// A search from `home` meets no vacancy before the group at `end`.
pub spec fn is_full_between<K: Hashed, V>(cells: [Cell<K, V>], home: Int, end: Int) -> Bool {
  every slot in 0..cells.size {
    not passes(home, slot, end) or key_at(cells, slot) is not none
  }
}

// Every group that an entry has passed is full, so a search reaches it.
pub spec fn are_findable<K: Hashed, V>(cells: [Cell<K, V>]) -> Bool {
  every slot in 0..cells.size { is_full_between(cells, home_at(cells, slot), group_at(slot)) }
}

// How many slots a search goes forward to get from one to the other.
pub spec fn distance(from: Int, to: Int, slot_count: Int) -> Int {
  if from <= to { to - from } else { to - from + slot_count }
}

// The entries would be findable if `gap` were filled, and any that have passed it lie beyond
// `group`.
pub spec fn have_gap<K: Hashed, V>(cells: [Cell<K, V>], gap: Int, group: Int) -> Bool {
  0 <= gap < cells.size
    and key_at(cells, gap) is none
    and every slot in 0..cells.size, other in 0..cells.size {
      if passes(home_at(cells, slot), other, group_at(slot)) and key_at(cells, other) is none {
        other == gap
          and distance(group_at(gap), group_at(slot), cells.size)
            > distance(group_at(gap), group, cells.size)
      }
    }
}

// One slot now has this entry, and the others are as they were.
pub spec fn have_only_set<K: Hashed, V>(
  cells: [Cell<K, V>],
  earlier: [Cell<K, V>],
  slot: Int,
  entry: Slot<K, V>,
) -> Bool {
  cells.size == earlier.size
    and 0 <= slot < cells.size
    and identical(cells[slot].slot, entry)
    and every other, cell in cells { other == slot or identical(cell, earlier[other]) }
}

// One key now has this value, or none, and the others have what they had.
pub spec fn have_only_changed<K: Hashed, V>(
  cells: [Cell<K, V>],
  earlier: [Cell<K, V>],
  key: SlotKey<K>?,
  value: V?,
) -> Bool {
  every other: SlotKey<K> {
    identical(lookup(cells, other), if other == key { value } else { lookup(earlier, other) })
  }
}

pub spec fn have_same_entries<K: Hashed, V>(cells: [Cell<K, V>], earlier: [Cell<K, V>]) -> Bool {
  every key: SlotKey<K> { identical(lookup(cells, key), lookup(earlier, key)) }
}

// Setting a slot changes only the key that it had or now has.
pub proof fn setting_a_slot<K: Hashed, V>(
  cells: [Cell<K, V>],
  earlier: [Cell<K, V>],
  slot: Int,
  entry: Slot<K, V>,
) {
  require are_sound(earlier),
    have_only_set(cells, earlier, slot, entry),
    is_tag_of(cells[slot].tag, entry)
  require if entry.held_key() is some(key) {
    key_at(earlier, slot) == key or (key_at(earlier, slot) is none and lookup(earlier, key) is none)
  }

  claim are_sound(cells)
  claim have_only_changed(
    cells,
    earlier,
    entry.held_key() else key_at(earlier, slot),
    entry.held_value(),
  )
}

// The slots from `start` to `end` are now blank, and the others are as they were.
pub spec fn have_only_cleared<K: Hashed, V>(
  cells: [Cell<K, V>],
  earlier: [Cell<K, V>],
  start: Int,
  end: Int,
) -> Bool {
  (every slot in cells.size..earlier.size { key_at(earlier, slot) is none })
    and every slot, cell in cells {
      if start <= slot < end or slot >= earlier.size {
        cell.is_blank()
      } else {
        identical(cell, earlier[slot])
      }
    }
}

// The cells with blank ones added up to `size`, and in place of those from `start` to `end`.
pub spec fn cleared<K: Hashed, V>(
  cells: [Cell<K, V>],
  size: Int,
  start: Int,
  end: Int,
) -> [Cell<K, V>] {
  opaque

  claim result.size == max(size, 0)
  claim size < cells.size or have_only_cleared(result, cells, start, end)

  blank = Cell<K, V> { tag: 0, slot: :vacant }
  range_list(0, size)
    .map(slot => if start <= slot < end { blank } else { cells.get(slot) else blank })
}

pub proof fn clearing_slots<K: Hashed, V>(
  cells: [Cell<K, V>],
  earlier: [Cell<K, V>],
  start: Int,
  end: Int,
) {
  require are_sound(earlier), have_only_cleared(cells, earlier, start, end)
  claim are_sound(cells)
  claim every key: SlotKey<K> {
    identical(
      lookup(cells, key),
      if slot_of(earlier, key) is some(slot) and start <= slot < end {
        none
      } else {
        lookup(earlier, key)
      },
    )
  }
}

// A search that has reached a group with a vacancy, and hasn't met its key, never will.
pub proof fn vacancy_ends_a_search<K: Hashed, V>(cells: [Cell<K, V>], key: SlotKey<K>, group: Int) {
  spec home = home_of(hash_of(key), cells.size)

  require are_findable(cells), is_group(group, cells.size), has_vacancy(cells, group)
  require every slot in 0..cells.size {
    if passes(home, slot, group) or group_at(slot) == group { key_at(cells, slot) != key }
  }

  claim lookup(cells, key) is none
}

// Shifting after a removal

// The slot has an entry, whose search goes through the gap's group.
pub spec fn may_move<K: Hashed, V>(cells: [Cell<K, V>], slot: Int, gap: Int) -> Bool {
  key_at(cells, slot) is not none
    and distance(home_at(cells, slot), group_at(slot), cells.size)
      >= distance(group_at(gap), group_at(slot), cells.size)
}

pub spec fn have_only_moved<K: Hashed, V>(
  cells: [Cell<K, V>],
  earlier: [Cell<K, V>],
  from: Int,
  to: Int,
) -> Bool {
  cells.size == earlier.size and every slot in 0..cells.size {
    key_at(cells, slot)
      == if slot == from {
        none
      } else {
        key_at(earlier, if slot == to { from } else { slot })
      }
  }
}

pub proof fn removal_leaves_a_gap<K: Hashed, V>(
  cells: [Cell<K, V>],
  earlier: [Cell<K, V>],
  slot: Int,
) {
  require are_findable(earlier),
    have_only_set(cells, earlier, slot, :vacant),
    cells.size % group_size == 0
  claim have_gap(cells, slot, group_at(slot))
  claim if has_vacancy(earlier, group_at(slot)) { are_findable(cells) }
}

// An entry that has passed the gap, and lies beyond `previous`, is in the next group or has passed
// it.
proof fn passing_the_gap(home: Int, end: Int, gap: Int, previous: Int, other: Int, size: Int) {
  spec (first, group) = (group_at(gap), group_after(previous, size))

  require is_group(home, size), is_group(end, size), is_group(previous, size), 0 <= gap < size
  require passes(home, gap, end), distance(first, end, size) > distance(first, previous, size)

  claim if end == group {
    distance(home, end, size) >= distance(first, end, size)
  } else {
    distance(first, end, size) > distance(first, group, size)
      and group != first
      and (group_at(other) != group or other < 0 or passes(home, other, end))
  }
}

pub proof fn gap_is_passed_further_on<K: Hashed, V>(
  cells: [Cell<K, V>],
  gap: Int,
  previous: Int,
  group: Int,
) {
  require is_group(previous, cells.size),
    have_gap(cells, gap, previous),
    group == group_after(previous, cells.size)
  require every slot in group..group + 8 { not may_move(cells, slot, gap) }
  claim have_gap(cells, gap, group)
  claim if has_vacancy(cells, group) { are_findable(cells) }

  prove every slot in 0..cells.size, other in 0..cells.size {
    if passes(home_at(cells, slot), gap, group_at(slot)) {
      distance(group_at(gap), group_at(slot), cells.size)
          > distance(group_at(gap), group, cells.size)
        and (group_at(other) != group or key_at(cells, other) is not none)
    }
  } by {
    passing_the_gap(home_at(cells, slot), group_at(slot), gap, previous, other, cells.size)
  }
}

pub proof fn shifting_moves_the_gap<K: Hashed, V>(
  cells: [Cell<K, V>],
  earlier: [Cell<K, V>],
  gap: Int,
  previous: Int,
  from: Int,
) {
  spec group = group_after(previous, cells.size)

  require is_group(previous, earlier.size), have_gap(earlier, gap, previous)
  require group_at(from) == group,
    may_move(earlier, from, gap),
    have_only_moved(cells, earlier, from, gap)

  claim have_gap(cells, from, group)
  claim if has_vacancy(earlier, group) { are_findable(cells) }

  // The entry that moved passes only slots that it had passed, and not its old group.
  prove every other in 0..cells.size {
    if passes(home_at(earlier, from), other, group_at(gap)) {
      passes(home_at(earlier, from), other, group) and other != from and other != gap
    }
  }

  prove every slot in 0..cells.size, other in group..group + 8 {
    if passes(home_at(earlier, slot), from, group_at(slot)) { key_at(earlier, other) is not none }
  } by {
    prove passes(home_at(earlier, slot), other, group_at(slot))
    if other == gap {
      passing_the_gap(home_at(earlier, slot), group_at(slot), gap, previous, other, cells.size)
    }
  }
}

// Growing

// How many of these slots have this key.
pub spec fn times_held<K: Hashed, V>(entries: [Slot<K, V>], key: SlotKey<K>) -> Int {
  entries.count(entry => entry.held_key() == key)
}

// The entry, if it is one, is one of those that the cells have.
pub spec fn has_entry<K: Hashed, V>(cells: [Cell<K, V>], entry: Slot<K, V>) -> Bool {
  if entry.held_key() is some(key) {
    key.is_well_formed() and identical(lookup(cells, key), entry.held_value())
  }
}

// Each entry of `all` is in just one of the three, and they have no others.
pub spec fn are_shared_out<K: Hashed, V>(
  all: [Cell<K, V>],
  cells: [Cell<K, V>],
  drained: [Slot<K, V>],
  waiting: [Slot<K, V>],
) -> Bool {
  (every entry in drained { has_entry(all, entry) })
    and (every entry in waiting { entry is not :vacant and has_entry(all, entry) })
    and every key: SlotKey<K> {
      (lookup(cells, key) is none or identical(lookup(cells, key), lookup(all, key)))
        and Int(lookup(cells, key) is not none)
            + times_held(drained, key)
            + times_held(waiting, key)
          == Int(lookup(all, key) is not none)
    }
}

// Every entry is in its home group, apart from those in the slots from `start` to `end`.
pub spec fn are_at_home<K: Hashed, V>(cells: [Cell<K, V>], start: Int, end: Int) -> Bool {
  every slot in 0..cells.size {
    start <= slot < end or home_at(cells, slot) == group_at(slot)
  }
}

// A run of slots has each of its keys once.
pub proof fn run_has_each_key_once<K: Hashed, V>(
  cells: [Cell<K, V>],
  start: Int,
  run: [Slot<K, V>],
  key: SlotKey<K>,
) {
  require are_sound(cells), 0 <= start, start + run.size <= cells.size
  require every offset, entry in run { identical(entry, cells[start + offset].slot) }
  decreases run.size
  claim times_held(run, key)
    == Int(slot_of(cells, key) is some(slot) and start <= slot < start + run.size)

  if run.size > 0 {
    run_has_each_key_once(cells, start, run[..run.size - 1], key)
  }
}

// Counting

pub spec fn entry_count<K: Hashed, V>(cells: [Cell<K, V>]) -> Int {
  opaque

  claim result >= 0

  cells.count(cell => cell.slot is not :vacant)
}

// The slots from `start` to `end` add to the count, if one of them has an entry.
pub proof fn counting_a_run<K: Hashed, V>(cells: [Cell<K, V>], start: Int, end: Int, slot: Int) {
  require 0 <= start <= end <= cells.size
  claim entry_count(cells[..end])
    >= entry_count(cells[..start]) + Int(start <= slot < end and key_at(cells, slot) is not none)
}

spec fn without<K: Hashed, V>(cells: [Cell<K, V>], key: SlotKey<K>) -> [Cell<K, V>] {
  opaque

  if slot_of(cells, key) is some(slot) and 0 <= slot < cells.size {
    cells.with_item_at(slot, Cell<K, V> { tag: 0, slot: :vacant })
  } else {
    cells
  }
}

proof fn taking_out_a_key<K: Hashed, V>(cells: [Cell<K, V>], key: SlotKey<K>) {
  spec rest = without(cells, key)

  require are_sound(cells)

  claim are_sound(rest) and have_only_changed(rest, cells, key, none)
  claim entry_count(rest) == entry_count(cells) - Int(lookup(cells, key) is not none)

  if slot_of(cells, key) is some(slot) { setting_a_slot(rest, cells, slot, :vacant) }
}

// Two arrays with the same entries have as many, wherever those are.
pub proof fn same_entries_count_alike<K: Hashed, V>(a: [Cell<K, V>], b: [Cell<K, V>]) {
  require are_sound(a), are_sound(b), have_same_entries(a, b)
  decreases entry_count(a)
  claim entry_count(a) == entry_count(b)

  if a.find_where(cell => cell.slot is not :vacant) is some(slot) and key_at(a, slot) is some(key) {
    taking_out_a_key(a, key)
    taking_out_a_key(b, key)
    same_entries_count_alike(without(a, key), without(b, key))
  }
}

// A change to one key changes the count by just that key.
pub proof fn counting_a_change<K: Hashed, V>(
  cells: [Cell<K, V>],
  earlier: [Cell<K, V>],
  key: SlotKey<K>,
) {
  require are_sound(cells), are_sound(earlier)
  require have_only_changed(cells, earlier, key, lookup(cells, key))
  claim entry_count(cells) - entry_count(earlier)
    == Int(lookup(cells, key) is not none) - Int(lookup(earlier, key) is not none)

  taking_out_a_key(cells, key)
  taking_out_a_key(earlier, key)
  same_entries_count_alike(without(cells, key), without(earlier, key))
}
