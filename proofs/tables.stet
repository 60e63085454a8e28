// How a table's claims tie its plain list of cells to the store.

part of tables

// The store has these cells in the table's slots, and blank ones past them.
spec fn Table.is_stored(self, store: Store<K, V>) -> Bool {
  store.is_used(@directory)
    and @cells.size == @slot_count
    and @slot_count >= store.pool.size_of_page()
    and every slot: Size {
      if slot < @cells.size {
        identical(store.cell(@directory, slot), @cells[slot])
      } else {
        store.cell(@directory, slot).is_blank()
      }
    }
}

// Any slot that isn't marked is vacant, or has what it had when the table's lineage began.
spec fn Table.is_marked(self) -> Bool {
  @lineage is none
    or (@origin.size == @cells.size and every slot, cell in @cells {
      cell.tag >= tags.mark or cell.tag == 0 or identical(cell.slot, @origin[slot].slot)
    })
}

// All that holds even while entries are being moved.
spec fn Table.is_sound(self, store: Store<K, V>) -> Bool {
  store.is_valid()
    and store.pool.is_tidy()
    and @is_stored(store)
    and @is_marked()
    and cells.are_sound(@cells)
}

pub spec fn Table.is_valid(self, store: Store<K, V>) -> Bool {
  opaque

  @is_sound(store) and cells.are_findable(@cells)
}

pub spec fn Table.lookup(self, key: SlotKey<K>) -> V? { cells.lookup(@cells, key) }

// A change to this table has left every other directory alone, and hasn't joined another lineage.
pub spec fn Table.follows(
  self,
  store: Store<K, V>,
  earlier: Table<K, V>,
  earlier_store: Store<K, V>,
) -> Bool {
  @directory == earlier.directory
    and store.is_valid()
    and store.pool.is_tidy()
    and store.keeps_others(earlier_store, @directory)
    and store.lineage_count == earlier_store.lineage_count
    and (@lineage is none or @lineage == earlier.lineage)
    and identical(@origin, earlier.origin)
}

// This is a new table with the entries of `parent`, which was `earlier` before it was forked.
pub spec fn Table.is_fork_of(
  self,
  parent: Table<K, V>,
  store: Store<K, V>,
  earlier: Table<K, V>,
  earlier_store: Store<K, V>,
) -> Bool {
  store.is_valid()
    and store.pool.is_tidy()
    and store.keeps_others(earlier_store, none)
    and parent.is_valid(store)
    and parent.has_lineage_of(store, earlier, earlier_store)
    and @is_valid(store)
    and not earlier_store.is_used(@directory)
    and identical(self, Table { ..parent, directory: @directory })
}

// The table has kept its lineage, or else started a new one, and is otherwise the same.
pub spec fn Table.has_lineage_of(
  self,
  store: Store<K, V>,
  earlier: Table<K, V>,
  earlier_store: Store<K, V>,
) -> Bool {
  identical(self, Table { ..earlier, lineage: @lineage, origin: @origin })
    and store.lineage_count >= earlier_store.lineage_count
    and if earlier.lineage is none {
      @lineage == store.lineage_count and store.lineage_count > earlier_store.lineage_count
    } else {
      identical(self, earlier)
    }
}

// The spot is in the array, and the pool has its group where it says.
spec fn Table.is_spot(self, store: Store<K, V>, spot: Spot) -> Bool {
  0 <= spot.slot < @cells.size
    and spot.position >= 0
    and spot.position % 8 == spot.slot % 8
    and every slot, cell in @cells {
      cells.group_at(slot) != cells.group_at(spot.slot)
        or identical(cell, store.pool.cell_at(spot.position + slot - spot.slot))
    }
}

// The spot is the first of a group that a search for this hash gets as far as.
spec fn Table.is_reached(self, store: Store<K, V>, group: Spot, hash: u64) -> Bool {
  @is_spot(store, group)
    and group.slot % 8 == 0
    and cells.is_full_between(@cells, cells.home_of(hash, @slot_count), group.slot)
}

// The entry's key has this hash, and isn't in the table.
spec fn Table.lacks(self, entry: Slot<K, V>, hash: u64) -> Bool {
  entry.held_key() is some(key)
    and key.is_well_formed()
    and cells.hash_of(key) == hash
    and @lookup(key) is none
}

// The table has gained this entry, and has the others that it had.
spec fn Table.has_added(
  self,
  store: Store<K, V>,
  earlier: Table<K, V>,
  earlier_store: Store<K, V>,
  entry: Slot<K, V>,
) -> Bool {
  @is_sound(store)
    and @follows(store, earlier, earlier_store)
    and @size == earlier.size
    and @slot_count == earlier.slot_count
    and cells.have_only_changed(@cells, earlier.cells, entry.held_key(), entry.held_value())
}

spec fn Table.is_growing(
  self,
  store: Store<K, V>,
  earlier: Table<K, V>,
  earlier_store: Store<K, V>,
) -> Bool {
  @is_sound(store)
    and @follows(store, earlier, earlier_store)
    and @size == earlier.size
    and @slot_count >= earlier.slot_count
    and @lineage is none
}

proof fn slot_count_is_whole_pages(slot_count: SlotCount, page_bits: Int) {
  require 3 <= page_bits < 63, slot_count >= pages.page_start(page_bits, 1)
  claim pages.page_start(page_bits, pages.page_index(page_bits, slot_count)) == slot_count
}

proof fn low_bits_are_the_remainder(hash: u64, slot_count: SlotCount) {
  claim Int.wrap(hash) & (slot_count - group_size) == cells.group_at(hash % slot_count)
  claim slot_count % group_size == 0

  low = Int(hash & u64(slot_count - 1))
  prove low == hash % slot_count by {
    power_of_two_masks_u64_(hash, u64(slot_count), slot_count.trailing_zeros())
  }
}

// Tables of one lineage began as one.
pub spec fn Table.agrees_with(self, other: Table<K, V>) -> Bool {
  @lineage is none or @lineage != other.lineage or identical(@origin, other.origin)
}

// What a slot of the store has is what the table has for that key, and it's nowhere else.
pub proof fn slot_has_its_entry<K: Hashed, V: Owned + Copy>(
  table: Table<K, V>,
  store: Store<K, V>,
  slot: Size,
) {
  require table.is_valid(store)

  spec cell = store.cell(table.directory, slot)
  claim cells.is_tag_of(cell.tag, cell.slot) and cells.has_entry(table.cells, cell.slot)
  claim every key: SlotKey<K> {
    (cells.slot_of(table.cells, key) == slot) == (cell.slot.held_key() == key)
  }
}

// This is what lets a diff skip the slots where both tables have the same tag, with no mark.
pub proof fn unmarked_slots_agree<K: Hashed, V: Owned + Copy>(
  a: Table<K, V>,
  b: Table<K, V>,
  store: Store<K, V>,
  slot: Size,
) {
  require a.is_valid(store), b.is_valid(store), a.agrees_with(b), a.is_related_to(b)

  spec (first, second) = (store.cell(a.directory, slot), store.cell(b.directory, slot))
  claim first.tag >= tags.mark or first.tag != second.tag or identical(first.slot, second.slot)

  unfold a.is_valid(store)
  slot_has_its_entry(a, store, slot)
  slot_has_its_entry(b, store, slot)
}

// Counting

// The size is the number of entries. That isn't so while one is being added or the table grows.
pub spec fn Table.has_true_size(self) -> Bool { @size == cells.entry_count(@cells) }

// How many of the array's pages aren't the blank one.
pub spec fn Table.pages_taken(self, store: Store<K, V>) -> Int {
  store.pages_below(@directory, store.pool.index_of(@slot_count))
}

// Two tables that differ in one key at most have as many entries, apart from that one.
pub proof fn counting_entries<K: Hashed, V: Owned + Copy>(
  table: Table<K, V>,
  store: Store<K, V>,
  earlier: Table<K, V>,
  earlier_store: Store<K, V>,
  key: SlotKey<K>?,
) {
  require table.is_valid(store), earlier.is_valid(earlier_store)
  require every other: SlotKey<K> {
    other == key or identical(table.lookup(other), earlier.lookup(other))
  }

  claim cells.entry_count(table.cells) - cells.entry_count(earlier.cells)
    == if key is some(changed) {
      Int(table.lookup(changed) is not none) - Int(earlier.lookup(changed) is not none)
    } else {
      0
    }

  if key is some(changed) {
    cells.counting_a_change(table.cells, earlier.cells, changed)
  } else {
    cells.same_entries_count_alike(table.cells, earlier.cells)
  }
}

// Each of the first pages that isn't blank has an entry of its own.
proof fn pages_have_their_entries<K: Hashed, V: Owned + Copy>(
  table: Table<K, V>,
  store: Store<K, V>,
  count: Size,
) {
  spec end = pages.page_start(store.pool.page_bits, count)

  require table.is_stored(store), store.is_valid(), store.pool.is_tidy(), end <= table.cells.size
  decreases count

  claim store.pages_below(table.directory, count) <= cells.entry_count(table.cells[..end])

  if count > 0 {
    start = pages.page_start(store.pool.page_bits, count - 1)
    pages_have_their_entries(table, store, count - 1)
    if store.page(table.directory, count - 1) != pages.blank {
      directories.seen_page_has_an_entry(store, table.directory, count - 1)
    }

    cells.counting_a_run(
      table.cells,
      start,
      end,
      store.first_entry(table.directory, count - 1) else 0,
    )
  }
}

pub proof fn pages_are_no_more_than_entries<K: Hashed, V: Owned + Copy>(
  table: Table<K, V>,
  store: Store<K, V>,
) {
  require table.is_valid(store)
  claim table.pages_taken(store) <= cells.entry_count(table.cells)

  pages_have_their_entries(table, store, store.pool.index_of(table.slot_count))
}

// The order of visits

// Times the stride, this is 1 modulo 2^56.
const inverse_stride = 0x6c_ba58_4ee9_489b

pub spec fn visited_on(turn: Int, count: Int) -> Int {
  opaque

  claim count <= 0 or 0 <= result < count

  if count <= 0 { 0 } else { (turn * stride).floor_mod(count) }
}

pub spec fn turn_for(index: Int, count: Int) -> Int {
  opaque

  claim count <= 0 or 0 <= result < count

  if count <= 0 { 0 } else { (index * inverse_stride).floor_mod(count) }
}

proof fn wrapping_keeps_the_remainder(turn: Size, count: Size) {
  require count.is_power_of_two()
  claim (turn *% stride) & (count - 1) == visited_on(turn, count)

  wrapped = u64.wrap(turn * stride)
  prove (turn *% stride) & (count - 1) == wrapped & u64(count - 1) by {
    same_low_bits(turn *% stride, wrapped, count)
  }

  power_of_two_masks_u64_(wrapped, u64(count), count.trailing_zeros())
  prove wrapped % count == (turn * stride) % count
}

proof fn same_low_bits(signed: Int, unsigned: u64, count: Size) {
  // A lemma's Int can be any size, and an importer can't prove this without the bound.
  require Int.min_value() <= signed <= Int.max_value()
  require count > 0, unsigned == u64.wrap(signed)
  claim signed & (count - 1) == unsigned & u64(count - 1) by bits
}

proof fn inverse_undoes(n: Int, factor: Int, inverse: Int, count: Size) {
  require count.is_power_of_two(), 0 <= n < count
  require (factor == stride and inverse == inverse_stride)
    or (factor == inverse_stride and inverse == stride)
  claim ((n * factor).floor_mod(count) * inverse).floor_mod(count) == n

  prove (stride * inverse_stride - 1) % count == 0
}

pub proof fn turns_visit_each_once(turn: Int, index: Int, count: Size) {
  require count.is_power_of_two(), 0 <= turn < count, 0 <= index < count
  claim (visited_on(turn, count) == index) == (turn_for(index, count) == turn)

  inverse_undoes(turn, stride, inverse_stride, count)
  inverse_undoes(index, inverse_stride, stride, count)
}
