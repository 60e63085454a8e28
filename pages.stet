// The pool of reference-counted pages that the branches of one map share. A page can only be
// written while it has one reference, from a directory that shares no node above it. That's what
// keeps one branch from changing another.
//
// The pool does its own counting, because a diff has to see at a glance that two branches hold the
// same page. Two ids can be compared like that, where two Frozen values compare by their contents.
//
// A read of a large map mostly waits for memory. So the first page to be written at an index of a
// directory is given that index's *home id* if that's free, and a search can fetch such a page
// without waiting for the directory.

import ./free_pages { FreePages }
import ./hashing { Hashed }
import ./slots { Slot }
import ./tags { group_size }

pub type PageId = u32

// The number of slots in a page. A group never spans two pages.
pub type PageSize = Int where it >= group_size and it.is_power_of_two()

// A page of vacant slots, which stands in for every page that hasn't been written yet. It's never
// counted or freed, and a write always copies it.
pub const blank: PageId = 0

pub fn home_id(index: Int) -> Int { index + 1 }

pub type Pool<K: Hashed, V: Owned + Copy> {
  pub readonly page_bits: Int where 3 <= it < 63,
  // The tags and the slots of all the pages, end to end. A slot's *position* is its index here. The
  // tags are apart from the slots so that they stay in cache.
  tags: List<u64>,
  pub readonly slots: List<Slot<K, V>>,
  references: List<u32>,
  free: FreePages,
}

pub fn Pool.new(page_size: PageSize) -> Pool<K, V> {
  Pool {
    page_bits: page_size.trailing_zeros(),
    tags: List.filled(page_size / group_size, 0),
    slots: List.filled(page_size, :vacant),
    references: [0],
    free: FreePages.new(),
  }
}

pub fn Pool.page_size(self) -> Int { 1 << @page_bits }

// The number of pages that are in use, apart from the blank one.
pub fn Pool.page_count(self) -> Int { @references.size - @free.size - 1 }

// The position of a page's first slot.
pub fn Pool.start_of(self, page: PageId) -> Int { Int(page) << @page_bits }

// The position of a slot of a whole array, given the page that it's in.
pub fn Pool.position_of(self, page: PageId, slot: Int) -> Int {
  @start_of(page) | (slot & (@page_size() - 1))
}

// Where a slot of a whole array is if its page has its home id.
pub fn Pool.home_position(self, slot: Int) -> Int { slot + @page_size() }

// The tags of the group that the slot at this position belongs to.
pub fn Pool.tags_at(self, position: Int) -> u64 { @tags[position >> 3] }

pub fn Pool.slots_of(self, page: PageId) -> [Slot<K, V>] { @slots.chunk(page, @page_size()) }

pub inline fn Pool.prefetch_tags(self, position: Int) { @tags.prefetch(position >> 3) }

// Starts fetching the tags and all the slots of the group that begins at this position.
pub inline fn Pool.prefetch_group(self, position: Int) {
  @prefetch_tags(position)
  for lane in 0..group_size { @slots.prefetch(position + lane) }
}

// Starts fetching a page's count, and those of the 15 pages that share its cache line.
pub inline fn Pool.prefetch_references(self, id: Int) { @references.prefetch(id) }

// Adds a reference to each of these pages.
pub inline fn Pool.share(edit self, pages: [PageId]) {
  for page in pages {
    if page != blank { @references[page] += 1 }
  }
}

// Gives up a reference to each of these pages, and frees those that have no other.
pub inline fn Pool.release(edit self, pages: [PageId]) {
  for page in pages {
    if page == blank { continue }
    @references[page] -= 1
    if @references[page] == 0 { @free_page(page) }
  }
}

fn Pool.free_page(edit self, page: PageId) {
  for edit slot in @slots.chunk(page, @page_size()) { slot = :vacant }
  @free.add(page)
}

// Gives up a reference to a page, and hands out each of its entries with its offset. They're copied
// only if the page is still in use.
pub fn Pool.drain(edit self, page: PageId, receive: fn(Int, take Slot<K, V>)) {
  is_shared = @references[page] != 1
  for offset, edit slot in @slots.chunk(page, @page_size()) {
    if slot is :vacant { continue }
    receive(offset, if is_shared { copy slot } else { replace(edit slot, :vacant) })
  }

  @release([page])
}

// Trades a reference to a page for the only reference to a page with the same contents. A copy of
// the blank page gets the `wanted` id if that's free, even if the lists have to stretch to reach
// it.
pub inline fn Pool.unshare(edit self, page: PageId, wanted: Int? = none) -> PageId {
  if @references[page] == 1 { return page }
  if page != blank { @references[page] -= 1 }
  @copy_page(page, wanted)
}

// Returns the only reference to a new page with the same contents.
pub fn Pool.copy_page(edit self, page: PageId, wanted: Int? = none) -> PageId {
  id = if page == blank and wanted is some(choice) and @is_free(choice) {
    choice
  } else {
    @next_id()
  }

  new_page = u32.of(id) else panic("a map can't have more than 2^32 pages")
  if id < @references.size { @free.remove(id) } else { @extend_to(new_page) }
  @references[new_page] = 1
  (from, to) = (@start_of(page), @start_of(new_page))
  for group in 0..@page_size() by group_size {
    @tags[(to + group) >> 3] = @tags_at(from + group)
    if page == blank { continue }  // A free page's slots are vacant already.
    for at in group..group + group_size { @slots[to + at] = @slots[from + at] }
  }

  new_page
}

fn Pool.next_id(edit self) -> Int { @free.lowest() else @references.size }

fn Pool.is_free(self, id: Int) -> Bool { id >= @references.size or @free.has(id) }

// Adds pages up to this one. The others are left free.
fn Pool.extend_to(edit self, page: PageId) {
  for id in @references.size..page { @free.add(id) }
  end = @start_of(page) + @page_size()
  @tags.grow_to(end >> 3, 0)
  @slots.grow_to(end, :vacant)
  @references.grow_to(Int(page) + 1, 0)
}

// Fills a slot, and returns what it held. A vacant `entry` goes with a vacant tag. Branches may
// share the one leaf that holds a page, so write through `Directories.replace_slot`, which checks.
pub inline fn Pool.replace_slot(
  edit self,
  position: Int,
  tag: u8,
  take entry: Slot<K, V>,
) -> Slot<K, V> {
  require @references[position >> @page_bits] == 1

  @tags[position >> 3] = tags.with_tag(@tags_at(position), position & (group_size - 1), tag)
  replace(edit @slots[position], entry)
}
