// One branch's open-addressed array, as a directory of pages in a pool.
//
// A key's hash picks its home group. Its entry is in that group or a later one, wrapping at the end
// of the array, and every group that it passed on the way is full. So a search stops at the first
// group that has a vacancy.

import ./hashing { Hashed }
import ./pages { Entry, PageId, Pool }
import ./tags { group_size }

pub type Table<K: Hashed, V: Owned + Copy> {
  // Each id here holds one reference. The number of them is a power of two.
  pub readonly directory: List<PageId>,
  pub readonly size: Size = 0,
}

// Where a search ended: at the key's slot, or at the one that it would be given.
type Search<V> = found(Int, read V) | vacant(Int)

pub fn Table.new(edit pool: Pool<K, V>, page_count: Size = 1) -> Table<K, V> {
  require page_count.is_power_of_two()

  directory = List.filled(page_count, pages.blank)
  pool.share(directory)
  Table { directory }
}

// Makes a table with the same entries. A plain copy would hold pages that the pool hadn't counted.
pub fn Table.fork(self, edit pool: Pool<K, V>) -> Table<K, V> {
  pool.share(@directory)
  Table { directory: @directory, size: @size }
}

pub fn Table.get(self, pool: Pool<K, V>, key: K) -> read V? {
  from pool

  :found(_, value) = @search(pool, key, key.hash(0)) else return none
  value
}

// Returns the value that the key had before.
pub fn Table.put(edit self, edit pool: Pool<K, V>, take key: K, take value: V) -> V? {
  hash = key.hash(0)
  match @search(pool, key, hash) {
    :found(slot, _) => {
      before = @replace_slot(edit pool, slot, tags.of_hash(hash), Entry { key, value })
      entry = before else panic("a slot with a tag has no entry")
      entry.value
    }
    :vacant(slot) => {
      if @size < max_size(@slot_count(pool)) {
        _ = @replace_slot(edit pool, slot, tags.of_hash(hash), Entry { key, value })
        @size += 1
      } else {
        @grow(edit pool, @directory.size * 2)
        @add_absent(edit pool, hash, Entry { key, value })
      }

      none
    }
  }
}

// Returns the value that the key had.
pub fn Table.remove(edit self, edit pool: Pool<K, V>, key: K) -> V? {
  :found(slot, _) = @search(pool, key, key.hash(0)) else return none
  was_full = tags.vacant(@tags_at(pool, group_of(slot))).is_empty()
  entry = @replace_slot(edit pool, slot, 0, none) else panic("a slot with a tag has no entry")
  @size -= 1
  if was_full { @close_gap(edit pool, slot) }
  entry.value
}

// A vacancy in a group that was full would hide the entries that had passed it. So this shifts one
// of those back into the gap, and then does the same for the gap that leaves. There are no
// tombstones, and the only pages that are written are those where an entry moves.
fn Table.close_gap(edit self, edit pool: Pool<K, V>, first_gap: Int) {
  var gap = first_gap, group = group_of(first_gap)
  loop {
    group = @next_group(pool, group)
    word = @tags_at(pool, group)
    for lane in tags.occupied(word) {
      home = @home(pool, @entry_at(pool, group + lane).key.hash(0))
      if @distance(pool, home, group) >= @distance(pool, group_of(gap), group) {
        entry = @replace_slot(edit pool, group + lane, 0, none)
        _ = @replace_slot(edit pool, gap, tags.tag_at(word, lane), entry)
        gap = group + lane
        break
      }
    }

    // No entry has passed a group that had a vacancy.
    if not tags.vacant(word).is_empty() { return }
  }
}

pub fn Table.each<K: Hashed, V: Owned + Copy, E>(self, pool: Pool<K, V>, visit: fn(K, V) fails E)
    fails E {
  for turn in 0..@directory.size {
    for slot in pool.slots_of(@directory[scattered(turn, @directory.size)]) {
      if slot is some(entry) { visit(entry.key, entry.value) }
    }
  }
}

// The index of the page to visit on this turn, when entries are handed out. In the array's own
// order, putting them in a smaller table would overfill one end of it, and take quadratic time.
pub fn scattered(turn: Int, page_count: Size) -> Int {
  require page_count.is_power_of_two()

  // The stride is odd, so each page comes up once. It also spreads the turns evenly over a table of
  // any size: divided by 2^n, for n up to 32, its continued fraction has no term above 14.
  stride = 0x5131_5d93
  (turn *% stride) & (page_count - 1)
}

// Grows now, if that's needed for `more` entries to be added without growing.
pub fn Table.reserve(edit self, edit pool: Pool<K, V>, more: Size) {
  var page_count = @directory.size
  while max_size(page_count << pool.page_bits) < @size + more { page_count *= 2 }
  if page_count > @directory.size { @grow(edit pool, page_count) }
}

// The most entries that this many slots may hold. Some stay vacant, so every search ends.
fn max_size(slot_count: Int) -> Int { slot_count / 4 * 3 }

// Moves every entry to a new directory. Each old page is let go as soon as it's been read, so the
// two arrays are never both in memory in full.
fn Table.grow(edit self, edit pool: Pool<K, V>, page_count: Size) {
  before = replace(edit self, Table.new(edit pool, page_count))
  for page in before.directory {
    for slot in take pool.take_slots(page) {
      if take slot is some(entry) { @add_absent(edit pool, entry.key.hash(0), entry) }
    }
  }
}

// Adds an entry whose key isn't in the table, which must have room for it.
inline fn Table.add_absent(edit self, edit pool: Pool<K, V>, hash: u64, take entry: Entry<K, V>) {
  var group = @home(pool, hash)
  loop {
    if tags.vacant(@tags_at(pool, group)).first() is some(lane) {
      _ = @replace_slot(edit pool, group + lane, tags.of_hash(hash), entry)
      @size += 1
      return
    }

    group = @next_group(pool, group)
  }
}

inline fn Table.search(self, pool: Pool<K, V>, key: K, hash: u64) -> Search<V> {
  from pool

  var group = @home(pool, hash)
  loop {
    page = @directory[group >> pool.page_bits]
    offset = pool.offset_of(group)
    slots = pool.slots_of(page)

    // Groups fill from the front, so the entry is likely to be here. This fetches it beside the
    // tags.
    slots.prefetch(offset)
    slots.prefetch(offset + 3)
    word = pool.tags_at(page, offset)
    for lane in tags.matching(word, tags.of_hash(hash)) {
      entry = slots[offset + lane] else panic("a slot with a tag has no entry")
      if entry.key == key { return :found(group + lane, entry.value) }
    }

    if tags.vacant(word).first() is some(lane) { return :vacant(group + lane) }
    group = @next_group(pool, group)
  }
}

// Slots are numbered across the whole array, and a group goes by the number of its first slot.

fn Table.slot_count(self, pool: Pool<K, V>) -> Int { @directory.size << pool.page_bits }

fn Table.home(self, pool: Pool<K, V>, hash: u64) -> Int {
  Int.wrap(hash) & (@slot_count(pool) - group_size)
}

fn Table.next_group(self, pool: Pool<K, V>, group: Int) -> Int {
  (group + group_size) & (@slot_count(pool) - 1)
}

fn group_of(slot: Int) -> Int { slot & ~(group_size - 1) }

// How many slots a search goes forward to get from one to the other.
fn Table.distance(self, pool: Pool<K, V>, from: Int, to: Int) -> Int {
  (to - from) & (@slot_count(pool) - 1)
}

fn Table.tags_at(self, pool: Pool<K, V>, group: Int) -> u64 {
  pool.tags_at(@directory[group >> pool.page_bits], pool.offset_of(group))
}

// The entry in a slot whose tag says that it has one.
fn Table.entry_at(self, pool: Pool<K, V>, slot: Int) -> read Entry<K, V> {
  from pool

  slots = pool.slots_of(@directory[slot >> pool.page_bits])
  slots[pool.offset_of(slot)] else panic("a slot with a tag has no entry")
}

// Every write goes through here, and copies the slot's page first if that's shared.
inline fn Table.replace_slot(
  edit self,
  edit pool: Pool<K, V>,
  slot: Int,
  tag: u8,
  take entry: Entry<K, V>?,
) -> Entry<K, V>? {
  edit page = @directory[slot >> pool.page_bits]
  page = pool.unshare(page)
  pool.replace_slot(page, pool.offset_of(slot), tag, entry)
}
