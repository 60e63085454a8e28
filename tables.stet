// One branch's open-addressed array, as a directory of pages in a pool.
//
// A key's hash picks its home group. Its entry is in that group or a later one, wrapping at the end
// of the array, and every group that it passed on the way is full. So a search stops at the first
// group that has a vacancy. Within a group, a key takes the first vacant lane from one that its
// hash picks, so a search can fetch the likeliest slot before it has seen the tags.

import ./directories { Directories, DirectoryId }
import ./hashing { Hashed }
import ./pages
import ./slots { Slot, SlotKey }
import ./tags { Lane, group_size }

// What all the tables of one map share.
pub type Store<K: Hashed, V: Owned + Copy> = Directories<K, V>

pub type Table<K: Hashed, V: Owned + Copy> {
  pub readonly directory: DirectoryId,
  // This is a power of two.
  slot_count: Size,
  pub readonly size: Size = 0,
  // None until the table is forked, and again once it has grown. It then has all of its pages to
  // itself, apart from blank ones, and no slot is marked.
  //
  // Otherwise it marks each slot that it writes. So two tables of one lineage have the same entry,
  // or none, in any slot that neither has marked.
  pub readonly lineage: Size? = none,
}

// A slot's number in the table's array, and its position in the pool.
type Spot { slot: Int, position: Int }

// Where a search ended: at the key's slot, or in the group where it would be given one.
type Search = found(Spot) | vacant(Spot)

pub fn Table.new(edit store: Store<K, V>) -> Table<K, V> {
  Table { directory: store.add(), slot_count: store.pool.page_size() }
}

// Makes a table with the same entries. A plain copy would share its directory.
pub fn Table.fork(edit self, edit store: Store<K, V>) -> Table<K, V> {
  if @lineage is none { @lineage = store.new_lineage() }
  Table { ..self, directory: store.fork(@directory) }
}

// Like `fork`, for a table that isn't likely to be forked again.
pub fn Table.fork_once(edit self, edit store: Store<K, V>) -> Table<K, V> {
  if @lineage is none { @lineage = store.new_lineage() }
  Table { ..self, directory: store.fork_as_it_is(@directory) }
}

pub inline fn Table.get(self, store: Store<K, V>, key: SlotKey<K>) -> read V? {
  from store

  hash = key.hash()
  @prefetch_for_read(store, hash)

  // Nearly every search ends in its first group, at the first tag that matches, or with none that
  // do.
  home = @home(hash)
  if store.is_surely_at_home(@directory, home >> store.pool.page_bits) {
    position = store.pool.home_position(home)
    word = store.pool.tags_at(position)
    if tags.matching(word, tags.of_hash(hash)).first() is some(lane) {
      slot = store.pool.slots[position + lane]
      if slot.has_key(key) { return slot.value() }
    } else if not tags.vacant(word).is_empty() {
      return none
    }
  }

  store.pool.slots[try @find(store, key, hash)].value()
}

// Returns the position of the key's slot.
fn Table.find(self, store: Store<K, V>, key: SlotKey<K>, hash: u64) -> Int? {
  :found(spot) = @search(store, key, hash) else return none
  spot.position
}

// Returns the value that the key had before.
pub inline fn Table.put(edit self, edit store: Store<K, V>, take entry: Slot<K, V>) -> V? {
  hash = entry.key().hash()
  @prefetch_for_write(store, hash)
  match @search(store, entry.key(), hash) {
    :found(spot) => @replace_slot(edit store, spot, tags.of_hash(hash), entry).into_value()
    :vacant(group) => {
      if @size < max_size(@slot_count) {
        @add_to_group(edit store, group, hash, entry)
      } else {
        @grow(edit store, @page_count(store) * 2)
        @add_absent(edit store, hash, entry)
      }

      @size += 1
      none
    }
  }
}

// Returns the value that the key had.
pub inline fn Table.remove(edit self, edit store: Store<K, V>, key: SlotKey<K>) -> V? {
  hash = key.hash()
  @prefetch_for_write(store, hash)
  :found(spot) = @search(store, key, hash) else return none
  was_full = tags.vacant(store.pool.tags_at(spot.position)).is_empty()
  entry = @replace_slot(edit store, spot, 0, :vacant)
  @size -= 1
  if was_full { @close_gap(edit store, spot.slot) }
  entry.into_value()
}

// A vacancy in a group that was full would hide the entries that had passed it. So this shifts one
// of those back into the gap, and then does the same for the gap that leaves. There are no
// tombstones, and the only pages that are written are those where an entry moves.
fn Table.close_gap(edit self, edit store: Store<K, V>, first_gap: Int) {
  var gap = first_gap, group = group_of(first_gap)
  loop {
    group = @next_group(group)
    start = @spot_of(store, group)
    word = store.pool.tags_at(start.position)
    for lane in tags.occupied(word) {
      home = @home(store.pool.slots[start.position + lane].key().hash())
      if @distance(home, group) >= @distance(group_of(gap), group) {
        entry = @replace_slot(edit store, start.plus(lane), 0, :vacant)
        _ = @replace_slot(edit store, @spot_of(store, gap), tags.tag_at(word, lane), entry)
        gap = group + lane
        break
      }
    }

    // No entry has passed a group that had a vacancy.
    if not tags.vacant(word).is_empty() { return }
  }
}

pub fn Table.each<K: Hashed, V: Owned + Copy, E>(self, store: Store<K, V>, visit: fn(K, V) fails E)
    fails E {
  // A large table is read in runs of up to 256 slots, since jumping for each small page is slow.
  run_size = max(min(256 >> store.pool.page_bits, @page_count(store) >> 8), 1)
  run_count = @page_count(store) / run_size
  for turn in 0..run_count {
    first = scattered(turn, run_count) * run_size
    for index in first..first + run_size {
      page = store.page_at(@directory, index)
      if page == pages.blank { continue }
      for slot in store.pool.slots_of(page) { slot.visit(visit) }
    }
  }
}

// The index of the page or run to visit on this turn, when entries are handed out. In the array's
// own order, putting them in a smaller table would overfill one end of it, and take quadratic time.
pub fn scattered(turn: Int, page_count: Size) -> Int {
  require page_count.is_power_of_two()

  // The stride is odd, so each page comes up once. It also spreads the turns evenly over a table of
  // any size: divided by 2^n, for n up to 32, its continued fraction has no term above 14.
  stride = 0x5131_5d93
  (turn *% stride) & (page_count - 1)
}

// Grows now, if that's needed for `more` entries to be added without growing.
pub fn Table.reserve(edit self, edit store: Store<K, V>, more: Size) {
  var page_count = @page_count(store)
  while max_size(page_count << store.pool.page_bits) < @size + more { page_count *= 2 }
  if page_count > @page_count(store) { @grow(edit store, page_count) }
}

// Whether there's at least one entry for every 256 slots.
fn Table.is_dense(self) -> Bool { @slot_count / 256 <= @size }

// The most entries that this many slots may hold. Some stay vacant, so every search ends.
fn max_size(slot_count: Int) -> Int { slot_count / 4 * 3 }

// Lengthens the array, and moves the entries to their new homes one page at a time.
//
// A group's entries can only go to groups that no other sends any to, so they all fit. Those that
// had passed their home would spoil that, so they wait until the end.
fn Table.grow(edit self, edit store: Store<K, V>, page_count: Size) {
  (old_page_count, old_slot_count) = (@page_count(store), @slot_count)
  store.widen(@directory, page_count)
  @slot_count = page_count << store.pool.page_bits
  @lineage = none  // Every page is about to be replaced, before anything is written to it.

  var drained = List<Slot<K, V>>(), waiting = List<(u64, Slot<K, V>)>()
  for index in 0..old_page_count {
    if store.page_at(@directory, index) == pages.blank { continue }
    start = index << store.pool.page_bits
    store.drain_page(@directory, index, edit drained)
    while take drained.pop() is some(entry) {
      if entry is :vacant { continue }
      hash = entry.key().hash()
      if group_of(Int.wrap(hash) & (old_slot_count - 1)) == group_of(start + drained.size) {
        @add_to_group(edit store, @spot_of(store, @home(hash)), hash, entry)
      } else {
        waiting.push((hash, entry))
      }
    }
  }

  for (hash, entry) in take waiting { @add_absent(edit store, hash, entry) }
}

// Gives a slot to an entry whose key isn't in the table, which must have room for it.
inline fn Table.add_absent(edit self, edit store: Store<K, V>, hash: u64, take entry: Slot<K, V>) {
  var group = @spot_of(store, @home(hash))
  while tags.vacant(store.pool.tags_at(group.position)).is_empty() {
    group = @spot_of(store, @next_group(group.slot))
  }

  @add_to_group(edit store, group, hash, entry)
}

inline fn Table.add_to_group(
  edit self,
  edit store: Store<K, V>,
  group: Spot,
  hash: u64,
  take entry: Slot<K, V>,
) {
  vacant = tags.vacant(store.pool.tags_at(group.position))
  lane = vacant.first_from(first_lane(hash)) else panic("the group is full")
  _ = @replace_slot(edit store, group.plus(lane), tags.of_hash(hash), entry)
}

inline fn Table.search(self, store: Store<K, V>, key: SlotKey<K>, hash: u64) -> Search {
  var slot = @home(hash)
  loop {
    group = @spot_of(store, slot)
    store.pool.slots.prefetch(group.position + first_lane(hash))  // The page may not be at home.
    word = store.pool.tags_at(group.position)
    for lane in tags.matching(word, tags.of_hash(hash)) {
      if store.pool.slots[group.position + lane].has_key(key) { return :found(group.plus(lane)) }
    }

    if not tags.vacant(word).is_empty() { return :vacant(group) }
    slot = @next_group(slot)
  }
}

// Most entries are in the lane that their hash picks, and most of the rest are in the next.
inline fn Table.prefetch_for_read(self, store: Store<K, V>, hash: u64) {
  position = store.pool.home_position(Int.wrap(hash) & (@slot_count - 1))
  store.pool.prefetch_tags(position)
  store.pool.slots.prefetch(position)
  store.pool.slots.prefetch(position + 1)
}

// A forked table will probably have to copy the page.
inline fn Table.prefetch_for_write(self, store: Store<K, V>, hash: u64) {
  if @lineage is not none {
    store.pool.prefetch_group(store.pool.home_position(@home(hash)))
  } else {
    @prefetch_for_read(store, hash)
    store.pool.prefetch_references(pages.home_id(@home(hash) >> store.pool.page_bits))
  }
}

// Slots are numbered across the whole array, and a group goes by the number of its first slot.

fn Table.page_count(self, store: Store<K, V>) -> Size { @slot_count >> store.pool.page_bits }

inline fn Table.spot_of(self, store: Store<K, V>, slot: Int) -> Spot {
  page = store.page_at(@directory, slot >> store.pool.page_bits)
  Spot { slot, position: store.pool.position_of(page, slot) }
}

fn Spot.plus(self, lane: Lane) -> Spot { Spot { slot: @slot + lane, position: @position + lane } }

fn Table.home(self, hash: u64) -> Int { Int.wrap(hash) & (@slot_count - group_size) }

fn first_lane(hash: u64) -> Lane { Int(hash & (group_size - 1)) }

fn Table.next_group(self, group: Int) -> Int { (group + group_size) & (@slot_count - 1) }

fn group_of(slot: Int) -> Int { slot & ~(group_size - 1) }

// How many slots a search goes forward to get from one to the other.
fn Table.distance(self, from: Int, to: Int) -> Int { (to - from) & (@slot_count - 1) }

// Every write goes through here, and copies the slot's page first if that's shared.
inline fn Table.replace_slot(
  edit self,
  edit store: Store<K, V>,
  spot: Spot,
  tag: u8,
  take entry: Slot<K, V>,
) -> Slot<K, V> {
  is_forked = @lineage is not none
  if is_forked or spot.position >> store.pool.page_bits == pages.blank {
    store.own_page(@directory, spot.slot >> store.pool.page_bits, @is_dense())
  }

  store.replace_slot(@directory, spot.slot, if is_forked { tag | tags.mark } else { tag }, entry)
}
