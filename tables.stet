// One branch's open-addressed array, as a directory of pages in a pool.
//
// A key's hash picks its home group. Its entry is in that group or a later one, wrapping at the end
// of the array, and every group that it passed on the way is full. So a search stops at the first
// group that has a vacancy. Within a group, a key takes the first vacant lane from one that its
// hash picks, so a search can fetch the likeliest slot before it has seen the tags.

part proofs/tables

import ./directories { Directories, DirectoryId }
import ./hashing { Hashed }
import ./pages
import ./cells { SlotCount }
import ./slots { Cell, Slot, SlotKey }
import ./tags { Lane, group_size }

// What all the tables of one map share.
pub type Store<K: Hashed, V: Owned + Copy> = Directories<K, V>

pub type Table<K: Hashed, V: Owned + Copy> {
  pub readonly directory: DirectoryId,
  slot_count: SlotCount,
  pub readonly size: Size = 0,
  // None until the table is forked, and again once it has grown. It then has all of its pages to
  // itself, apart from blank ones, and no slot is marked.
  //
  // Otherwise it marks each slot that it fills. So two tables of one lineage have the same entry in
  // any slot where both have one and neither has marked it.
  pub readonly lineage: Size? = none,
  // What the array holds, and what it held when its lineage began.
  pub readonly cells: ProofOnly<List<Cell<K, V>>>,
  pub readonly origin: ProofOnly<List<Cell<K, V>>> = proof_only([]),
}

// A slot's number in the table's array, and its position in the pool.
type Spot { slot: Int, position: Int }

// Where a search ended: at the key's slot, or in the group where it would be given one.
type Search = found(Spot) | vacant(Spot)

internal fn Table.new(edit store: Store<K, V>) -> Table<K, V> {
  proved require store.is_valid(), store.pool.is_tidy()
  claim store.is_valid()
    and store.pool.is_tidy()
    and store.keeps_others(old store, none)
    and store.lineage_count == old store.lineage_count
  claim result.is_valid(store) and not (old store).is_used(result.directory)
  claim result.size == 0
    and result.has_true_size()
    and result.lineage is none
    and every key: SlotKey<K> { result.lookup(key) is none }

  directory = store.add()
  slot_count = store.pool.page_size()
  Table { directory, slot_count, cells: proof_only(cells.cleared<K, V>([], slot_count, 0, 0)) }
}

// Makes a table with the same entries. A plain copy would share its directory.
internal fn Table.fork(edit self, edit store: Store<K, V>) -> Table<K, V> {
  proved require @is_valid(store)
  claim result.is_fork_of(self, store, old self, old store)

  @start_lineage(edit store)
  Table { ..self, directory: store.fork(@directory) }
}

// Like `fork`, for a table that isn't likely to be forked again.
internal fn Table.fork_once(edit self, edit store: Store<K, V>) -> Table<K, V> {
  proved require @is_valid(store)
  claim result.is_fork_of(self, store, old self, old store)

  @start_lineage(edit store)
  Table { ..self, directory: store.fork_as_it_is(@directory) }
}

inline fn Table.start_lineage(edit self, edit store: Store<K, V>) {
  proved require @is_valid(store)
  claim @is_valid(store) and @has_lineage_of(store, old self, old store)
  claim store.keeps_others(old store, none)

  if @lineage is none {
    @lineage = store.new_lineage()
    @origin = proof_only(@cells)
  }
}

// Whether the two have the same entry in any slot where both have one and neither has marked it.
pub inline fn Table.is_related_to(self, other: Table<K, V>) -> Bool {
  @lineage is not none and @lineage == other.lineage
}

internal inline fn Table.get(self, store: Store<K, V>, key: SlotKey<K>) -> read V? {
  from store
  proved require @is_valid(store)
  claim identical(result, @lookup(key))

  hash = hash_key(key)
  @prefetch_for_read(store, hash)

  // Nearly every search ends in its first group, at the first tag that matches, or with none that
  // do.
  home = @home(hash)
  if store.is_surely_at_home(@directory, store.pool.page_index(home)) {
    position = store.pool.home_position(home)
    proof directories.group_is_in_one_page(store, @directory, home)
    prove position == store.position(@directory, home)
    word = @tags_of(store, Spot { slot: home, position })
    if tags.matching(word, tags.of_hash(hash)).first() is some(lane) {
      slot = store.pool.slots[position + lane]
      if slot.has_key(key) { return slot.value() }
    } else if not tags.vacant(word).is_empty() {
      proof cells.vacancy_ends_a_search(@cells, key, home)
      return none
    }
  }

  store.pool.slots[try @find(store, key, hash)].value()
}

// Returns the position of the key's slot.
fn Table.find(self, store: Store<K, V>, key: SlotKey<K>, hash: u64) -> Int? {
  proved require @is_valid(store), hash == cells.hash_of(key)
  claim if result is some(position) {
    identical(store.pool.cell_at(position).slot.held_value(), @lookup(key))
  } else {
    @lookup(key) is none
  }

  :found(spot) = @search(store, key, hash) else return none
  spot.position
}

// Returns the value that the key had before.
internal inline fn Table.put(edit self, edit store: Store<K, V>, take entry: Slot<K, V>) -> V? {
  proved require @is_valid(store), entry.held_key() is some(key) and key.is_well_formed()
  claim @is_valid(store) and @follows(store, old self, old store)
  claim cells.have_only_changed(@cells, old @cells, entry.held_key(), entry.held_value())
  claim entry.held_key() is some(key) and identical(result, (old self).lookup(key))
  claim @size == old @size + Int(result is none)
  claim (old self).has_true_size() == @has_true_size() by {
    counting_entries(self, store, old self, old store, entry.held_key())
  }

  hash = hash_key(entry.key())
  @prefetch_for_write(store, hash)
  match @search(store, entry.key(), hash) {
    :found(spot) => @replace_slot(edit store, spot, tags.of_hash(hash), entry).into_value()
    :vacant(group) => {
      if @size < max_size(@slot_count) + @slack() {
        @add_to_group(edit store, group, hash, entry)
      } else {
        @grow(edit store, @page_count(store) * 2)
        @add_absent(edit store, hash, entry)
      }

      @size += 1
      none
    }
  }
}

// Returns the value that the key had.
internal inline fn Table.remove(edit self, edit store: Store<K, V>, key: SlotKey<K>) -> V? {
  proved require @is_valid(store)
  claim @is_valid(store) and @follows(store, old self, old store)
  claim cells.have_only_changed(@cells, old @cells, key, none)
  claim identical(result, (old self).lookup(key)) and @size == old @size - Int(result is not none)
  claim (old self).has_true_size() == @has_true_size() by {
    counting_entries(self, store, old self, old store, key)
  }

  hash = hash_key(key)
  @prefetch_for_write(store, hash)
  :found(spot) = @search(store, key, hash) else return none
  was_full = tags.vacant(@tags_of(store, spot)).is_empty()
  entry = @replace_slot(edit store, spot, 0, :vacant)
  proof cells.removal_leaves_a_gap(@cells, old @cells, spot.slot)
  @size -= 1
  if was_full { @close_gap(edit store, spot.slot) }
  entry.into_value()
}

// A vacancy in a group that was full would hide the entries that had passed it. So this shifts one
// of those back into the gap, and then does the same for the gap that leaves. There are no
// tombstones, and the only pages that are written are those where an entry moves.
fn Table.close_gap(edit self, edit store: Store<K, V>, first_gap: Int) {
  proved require @is_sound(store), cells.have_gap(@cells, first_gap, cells.group_at(first_gap))
  claim @is_valid(store) and @follows(store, old self, old store)
  claim cells.have_same_entries(@cells, old @cells) and @size == old @size

  var gap = first_gap, group = group_of(first_gap)
  loop {
    invariant cells.have_same_entries(@cells, old @cells) and @size == old @size
    invariant cells.is_group(group, @slot_count) and cells.have_gap(@cells, gap, group)

    spec (earlier, previous, earlier_gap) = (@cells, group, gap)
    group = @next_group(group)
    start = @spot_of(store, group)
    word = @tags_of(store, start)
    if @find_passing(store, start, word, gap) is some(lane) {
      @shift_back(edit store, start.plus(lane), tags.tag_at(word, lane), gap)
      proof cells.shifting_moves_the_gap(@cells, earlier, gap, previous, group + lane)
      gap = group + lane
    } else {
      proof cells.gap_is_passed_further_on(@cells, gap, previous, group)
    }

    // No entry has passed a group that had a vacancy.
    if not tags.vacant(word).is_empty() { return }
  }
}

// The first entry of a group whose search goes through the gap's group.
inline fn Table.find_passing(self, store: Store<K, V>, start: Spot, word: u64, gap: Int) -> Lane? {
  proved require @is_sound(store), @is_spot(store, start), start.slot % 8 == 0
  proved require cells.are_tags_of(word, @cells, start.slot), 0 <= gap < @slot_count
  claim if result is some(lane) { cells.may_move(@cells, start.slot + lane, gap) }
  claim every lane in 0..8 {
    result is not none or not cells.may_move(@cells, start.slot + lane, gap)
  }

  for lane in tags.occupied(word) {
    invariant every other in 0..8 {
      _rest.has(other) or not cells.may_move(@cells, start.slot + other, gap)
    }

    slot = store.pool.slots[start.position + lane]
    prove identical(slot, @cells[start.slot + lane].slot)
    home = @home(hash_key(slot.key()))
    if @distance(home, start.slot) >= @distance(group_of(gap), start.slot) { return lane }
  }

  none
}

// Moves the entry at a spot, which has this tag, into a vacant slot.
inline fn Table.shift_back(edit self, edit store: Store<K, V>, spot: Spot, tag: u8, gap: Int) {
  proved require @is_sound(store),
    cells.key_at(@cells, spot.slot) is not none,
    @cells[spot.slot].tag == tag
  proved require 0 <= gap < @slot_count, cells.key_at(@cells, gap) is none
  claim @is_sound(store) and @follows(store, old self, old store)
  claim cells.have_same_entries(@cells, old @cells) and @size == old @size
  claim cells.have_only_moved(@cells, old @cells, spot.slot, gap)

  entry = @replace_slot(edit store, spot, 0, :vacant)
  _ = @replace_slot(edit store, @spot_of(store, gap), tag, entry)
}

internal fn Table.each<K: Hashed, V: Owned + Copy, E>(
  self,
  store: Store<K, V>,
  visit: fn(K, V) fails E,
) fails E {
  proved require store.is_valid()

  // A large table is read in the longest runs, since jumping for each group is slow.
  run_size = (@slot_count >> 8).clamp(group_size, max_run_size)
  run_count = @slot_count / run_size
  step = min(run_size, store.pool.page_size())
  for turn in 0..run_count {
    first = scattered(turn, run_count) * run_size
    for start in first..first + run_size by step {
      page = store.page_at(@directory, store.pool.page_index(start))
      if page == pages.blank { continue }
      position = store.pool.position_of(page, start)
      for slot in store.pool.slots[position..position + step] { slot.visit(visit) }
    }
  }
}

// The most slots in a row whose entries are handed out together. A run can overfill its part of a
// smaller table, and putting each of its entries there then takes time in proportion to its size.
pub const max_run_size = 256

// The index of the page or run to visit on this turn, when entries are handed out. In the array's
// own order, putting them in a smaller table would overfill one end of it, and take quadratic time.
pub fn scattered(turn: Size, page_count: Size) -> Int {
  require page_count.is_power_of_two()
  claim result == visited_on(turn, page_count)

  proof wrapping_keeps_the_remainder(turn, page_count)
  (turn *% stride) & (page_count - 1)
}

// The stride is odd, so each page comes up once. It also spreads the turns evenly over a table of
// any size: divided by 2^n, for n up to 32, its continued fraction has no term above 14.
const stride = 0x5131_5d93

// Grows now, if that's needed for `more` entries to be added without growing or using any slack.
internal fn Table.reserve(edit self, edit store: Store<K, V>, more: Size) {
  proved require @is_valid(store)
  claim @is_valid(store) and @follows(store, old self, old store)
  claim cells.have_same_entries(@cells, old @cells) and @size == old @size
  claim (old self).has_true_size() == @has_true_size() by {
    counting_entries(self, store, old self, old store, none)
  }

  var page_count = @page_count(store)
  while max_size(page_count << store.pool.page_bits) < @size + more { page_count *= 2 }
  if page_count > @page_count(store) { @grow(edit store, page_count) }
}

// Whether there's at least one entry for every 256 slots.
fn Table.is_dense(self) -> Bool { @slot_count / 256 <= @size }

// The most entries that this many slots may hold, apart from any slack. Some stay vacant even with
// that, so every search ends.
fn max_size(slot_count: Int) -> Int { slot_count / 4 * 3 }

// How many entries past `max_size` a table may hold. A large one that has been forked puts off
// growing, or each fork of a full base would copy it all to add one key.
fn Table.slack(self) -> Int {
  if @lineage is not none and @slot_count >= min_slots_for_slack { @slot_count / 32 } else { 0 }
}

// The array that 10,000 entries need. Smaller ones are cheap to grow.
const min_slots_for_slack = 1 << 14

pub inline fn Table.has_used_its_slack(self) -> Bool {
  @size > max_size(@slot_count) and @size >= max_size(@slot_count) + @slack()
}

// Whether the pages where two relatives differ have fewer slots than the slack. So if one has used
// that up, the other is past `max_size` too.
internal fn Table.is_close_to(self, store: Store<K, V>, other: Table<K, V>) -> Bool {
  proved require store.is_valid()

  // Their sizes rule out most, without a look at the pages.
  limit = store.pool.page_index(@slack())
  @is_related_to(other)
    and (@size - other.size).abs() < limit
    and store.differing_pages(@directory, other.directory).size < limit
}

// Whether this table differs from `base` in fewer pages than `other` does. One that has grown apart
// from it differs in them all. This only takes time for the smaller of the two counts.
internal fn Table.is_nearer_to(
  self,
  store: Store<K, V>,
  base: Table<K, V>,
  other: Table<K, V>,
) -> Bool {
  proved require store.is_valid()

  if not @is_related_to(base) { return false }
  if not other.is_related_to(base) { return true }
  var limit: Size = 32
  loop {
    other_count = store.count_differing(base.directory, other.directory, limit)
    if store.count_differing(base.directory, @directory, other_count) < other_count { return true }
    if other_count < limit { return false }
    limit *= 4
  }
}

pub fn Table.has_room_of(self, other: Table<K, V>) -> Bool { @slot_count >= other.slot_count }

// Ends this table's directory, and carries on with that of a table that has the same entries.
internal fn Table.move_into(edit self, edit store: Store<K, V>, twin: Table<K, V>) {
  proved require @is_valid(store), twin.is_valid(store), twin.directory != @directory
  claim @is_valid(store) and store.pool.is_tidy() and store.keeps_others(old store, old @directory)
  claim identical(self, Table { ..twin, size: old @size })
  claim store.lineage_count == old store.lineage_count

  store.release(@directory)
  self = Table { ..twin, size: @size }
}

// Lengthens the array, and moves the entries to their new homes one page at a time.
//
// A group's entries can only go to groups that no other sends any to, so they all fit. Those that
// had passed their home would spoil that, so they wait until the end.
fn Table.grow(edit self, edit store: Store<K, V>, page_count: Size) {
  proved require @is_valid(store), page_count >= store.pool.index_of(@slot_count)
  claim @is_valid(store) and @follows(store, old self, old store)
  claim cells.have_same_entries(@cells, old @cells) and @size == old @size

  (old_page_count, old_slot_count) = (@page_count(store), @slot_count)
  proof slot_count_is_whole_pages(@slot_count, store.pool.page_bits)
  @lengthen(edit store, page_count)

  var drained = List<Slot<K, V>>(), waiting = List<Slot<K, V>>()
  for index in 0..old_page_count {
    invariant @is_growing(store, old self, old store) and drained.is_empty()
    invariant cells.are_shared_out(old @cells, @cells, drained, waiting)
    invariant cells.are_at_home(
      @cells,
      pages.page_start(store.pool.page_bits, index),
      old_slot_count,
    )

    start = store.pool.start_of_index(index)
    spec end = start + store.pool.size_of_page()
    prove end == pages.page_start(store.pool.page_bits, index + 1)
    if store.page_at(@directory, index) == pages.blank {
      proof directories.blank_page_has_blank_cells(store, @directory)
      prove every slot in start..end {
        store.pool.index_of(slot) == index and cells.key_at(@cells, slot) is none
      }

      continue
    }

    @drain_page(edit store, index, edit drained)
    while take drained.pop() is some(entry) {
      invariant @is_growing(store, old self, old store)
      invariant cells.are_shared_out(old @cells, @cells, drained, waiting)
      invariant cells.are_at_home(@cells, end, old_slot_count)

      if entry is :vacant { continue }
      hash = hash_key(entry.key())
      if group_of(Int.wrap(hash) & (old_slot_count - 1)) == group_of(start + drained.size) {
        @add_at_home(edit store, hash, entry)
      } else {
        waiting.push(entry)
      }
    }
  }

  while take waiting.pop() is some(entry) {
    invariant @is_growing(store, old self, old store) and cells.are_findable(@cells)
    invariant cells.are_shared_out(old @cells, @cells, drained, waiting)

    @add_absent(edit store, hash_key(entry.key()), entry)
  }
}

// Adds blank slots, and leaves the entries where they are.
inline fn Table.lengthen(edit self, edit store: Store<K, V>, page_count: Size) {
  proved require @is_valid(store), pages.page_start(store.pool.page_bits, page_count) >= @slot_count
  claim @is_growing(store, old self, old store) and cells.have_same_entries(@cells, old @cells)
  claim cells.are_at_home(@cells, 0, old @slot_count)

  store.widen(@directory, page_count)
  @slot_count = store.pool.start_of_index(page_count)
  @lineage = none  // Every page is about to be replaced, before anything is written to it.
  @cells = proof_only(cells.cleared(@cells, @slot_count, 0, 0))
  proof cells.clearing_slots(@cells, old @cells, 0, 0)
}

// Takes all the entries out of one page of a table that's growing.
inline fn Table.drain_page(
  edit self,
  edit store: Store<K, V>,
  index: Size,
  edit drained: List<Slot<K, V>>,
) {
  spec start = pages.page_start(old store.pool.page_bits, index)
  spec end = start + (old store).pool.size_of_page()
  proved require @is_sound(store), @lineage is none, end <= @slot_count
  claim @is_growing(store, old self, old store)
    and cells.have_only_cleared(@cells, old @cells, start, end)
  claim @slot_count == old @slot_count
    and every entry in drained { cells.has_entry(old @cells, entry) }
  claim every key: SlotKey<K> {
    (@lookup(key) is none or identical(@lookup(key), (old self).lookup(key)))
      and Int(@lookup(key) is not none) + cells.times_held(drained, key)
        == Int((old self).lookup(key) is not none)
  } by {
    cells.run_has_each_key_once(old @cells, start, drained, key)
  }

  store.drain_page(@directory, index, edit drained)
  @cells = proof_only(cells.cleared(@cells, @slot_count, start, end))
  proof cells.clearing_slots(@cells, old @cells, start, end)
}

// Gives an entry a slot in its home group, which must have room for it.
inline fn Table.add_at_home(edit self, edit store: Store<K, V>, hash: u64, take entry: Slot<K, V>) {
  proved require @is_sound(store), @lacks(entry, hash)
  claim @has_added(store, old self, old store, entry)
  claim every slot in 0..@cells.size {
    cells.home_at(@cells, slot) == cells.group_at(slot)
      or identical(@cells[slot], (old @cells)[slot])
  }

  @add_to_group(edit store, @spot_of(store, @home(hash)), hash, entry)
}

// Gives a slot to an entry whose key isn't in the table, which must have room for it.
inline fn Table.add_absent(edit self, edit store: Store<K, V>, hash: u64, take entry: Slot<K, V>) {
  proved require @is_valid(store), @lacks(entry, hash)
  claim @has_added(store, old self, old store, entry) and cells.are_findable(@cells)

  var group = @spot_of(store, @home(hash))
  while tags.vacant(@tags_of(store, group)).is_empty() {
    // Every group from the entry's home up to this one is full.
    invariant @is_reached(store, group, hash)

    group = @spot_of(store, @next_group(group.slot))
  }

  @add_to_group(edit store, group, hash, entry)
}

inline fn Table.add_to_group(
  edit self,
  edit store: Store<K, V>,
  group: Spot,
  hash: u64,
  take entry: Slot<K, V>,
) {
  proved require @is_sound(store), @lacks(entry, hash), @is_reached(store, group, hash)
  claim @has_added(store, old self, old store, entry)
  claim any lane in 0..8 {
    cells.have_only_set(@cells, old @cells, group.slot + lane, entry)
  }

  claim if cells.are_findable(old @cells) { cells.are_findable(@cells) }

  vacant = tags.vacant(@tags_of(store, group))
  lane = vacant.first_from(first_lane(hash)) else panic("the group is full")
  _ = @replace_slot(edit store, group.plus(lane), tags.of_hash(hash), entry)
}

inline fn Table.search(self, store: Store<K, V>, key: SlotKey<K>, hash: u64) -> Search {
  proved require @is_valid(store), hash == cells.hash_of(key)
  claim match result {
    :found(spot) => @is_spot(store, spot) and cells.key_at(@cells, spot.slot) == key
    :vacant(group) => @is_reached(store, group, hash) and @lookup(key) is none
  }

  spec home = cells.home_of(hash, @slot_count)
  var slot = @home(hash)
  loop {
    invariant cells.is_group(slot, @slot_count) and cells.is_full_between(@cells, home, slot)
    invariant every other in 0..@slot_count {
      not cells.passes(home, other, slot) or cells.key_at(@cells, other) != key
    }

    group = @spot_of(store, slot)
    store.pool.slots.prefetch(group.position + first_lane(hash))  // The page may not be at home.
    word = @tags_of(store, group)
    for lane in tags.matching(word, tags.of_hash(hash)) {
      invariant every other in slot..slot + 8 {
        _rest.has(other - slot) or cells.key_at(@cells, other) != key
      }

      if store.pool.slots[group.position + lane].has_key(key) { return :found(group.plus(lane)) }
    }

    if not tags.vacant(word).is_empty() {
      proof cells.vacancy_ends_a_search(@cells, key, slot)
      return :vacant(group)
    }

    slot = @next_group(slot)
  }
}

// The tags of the group that a spot is in.
inline fn Table.tags_of(self, store: Store<K, V>, spot: Spot) -> u64 {
  spec group = cells.group_at(spot.slot)
  proved require @is_sound(store), @is_spot(store, spot)
  claim cells.are_tags_of(result, @cells, group)
  claim tags.vacant(result).is_empty() == not cells.has_vacancy(@cells, group)

  word = store.pool.tags_at(spot.position)
  prove every lane in 0..8 { tags.tag_at(word, lane) == @cells[group + lane].tag }
  prove every slot in group..group + 8 {
    tags.vacant(word).has(slot - group) == (cells.key_at(@cells, slot) is none)
  }

  word
}

inline fn hash_key<K: Hashed>(key: SlotKey<K>) -> u64 {
  claim result == cells.hash_of(key)

  key.hash()
}

// Most entries are in the lane that their hash picks, and most of the rest are in the next.
inline fn Table.prefetch_for_read(self, store: Store<K, V>, hash: u64) {
  position = store.pool.home_position(Int.wrap(hash) & (@slot_count - 1))
  store.pool.prefetch_tags(position)
  store.pool.slots.prefetch(position)
  store.pool.slots.prefetch(position + 1)
}

// A forked table will probably have to copy the page.
inline fn Table.prefetch_for_write(self, store: Store<K, V>, hash: u64) {
  if @lineage is not none {
    store.pool.prefetch_group(store.pool.home_position(@home(hash)))
  } else {
    @prefetch_for_read(store, hash)
    store.pool.prefetch_references(pages.home_id(@home(hash) >> store.pool.page_bits))
  }
}

// Slots are numbered across the whole array, and a group goes by the number of its first slot.

fn Table.page_count(self, store: Store<K, V>) -> Size { store.pool.page_index(@slot_count) }

inline fn Table.spot_of(self, store: Store<K, V>, slot: Size) -> Spot {
  proved require @is_sound(store), slot < @slot_count
  claim result.slot == slot and @is_spot(store, result)

  page = store.page_at(@directory, store.pool.page_index(slot))
  proof directories.group_is_in_one_page(store, @directory, cells.group_at(slot))
  Spot { slot, position: store.pool.position_of(page, slot) }
}

fn Spot.plus(self, lane: Lane) -> Spot { Spot { slot: @slot + lane, position: @position + lane } }

fn Table.home(self, hash: u64) -> Size {
  claim result == cells.home_of(hash, @slot_count) and cells.is_group(result, @slot_count)

  proof low_bits_are_the_remainder(hash, @slot_count)

  Int.wrap(hash) & (@slot_count - group_size)
}

fn first_lane(hash: u64) -> Lane { Int(hash & (group_size - 1)) }

fn Table.next_group(self, group: Int) -> Size {
  proved require cells.is_group(group, @slot_count)
  claim result == cells.group_after(group, @slot_count)

  (group + group_size) & (@slot_count - 1)
}

fn group_of(slot: Int) -> Int {
  claim slot < 0 or result == cells.group_at(slot)

  slot & ~(group_size - 1)
}

// How many slots a search goes forward to get from one to the other.
fn Table.distance(self, from: Int, to: Int) -> Int {
  proved require 0 <= from < @slot_count, 0 <= to < @slot_count
  claim result == cells.distance(from, to, @slot_count)

  (to - from) & (@slot_count - 1)
}

// Every write goes through here. It copies the slot's page first if that's shared, and gives the
// page up if it's left with no entries. So a table never has more pages than entries.
inline fn Table.replace_slot(
  edit self,
  edit store: Store<K, V>,
  spot: Spot,
  tag: u8,
  take entry: Slot<K, V>,
) -> Slot<K, V> {
  spec had = cells.key_at(old @cells, spot.slot)
  proved require @is_sound(store), 0 <= spot.slot < @slot_count, cells.is_tag_of(tag, entry)
  proved require if entry.held_key() is some(key) {
    had == key or (had is none and @lookup(key) is none)
  }

  claim @is_sound(store) and @follows(store, old self, old store)
  claim cells.have_only_set(@cells, old @cells, spot.slot, entry)
  claim cells.have_only_changed(@cells, old @cells, entry.held_key() else had, entry.held_value())
  claim identical(result, (old @cells)[spot.slot].slot)

  is_forked = @lineage is not none
  if is_forked or spot.position >> store.pool.page_bits == pages.blank {
    store.own_page(@directory, store.pool.page_index(spot.slot), @is_dense())
  }

  stored_tag = if is_forked and tag != 0 { tag | tags.mark } else { tag }
  @cells = proof_only(@cells.with_item_at(spot.slot, Cell { tag: stored_tag, slot: entry }))
  proof cells.setting_a_slot(@cells, old @cells, spot.slot, entry)
  store.replace_slot(@directory, spot.slot, stored_tag, entry)
}
