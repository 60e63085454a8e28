// The pool of reference-counted pages that the branches of one map share. A page can only be
// written while it has one reference, which is what keeps one branch from changing another.
//
// The pool does its own counting, because a diff has to see at a glance that two branches hold the
// same page. Two ids can be compared like that, where two Frozen values compare by their contents.

import ./tags { group_size }

pub type PageId = u32

// The number of slots in a page. A group never spans two pages.
pub type PageSize = Int where it >= group_size and it.is_power_of_two()

pub data Entry<K, V> { key: K, value: V }

// A page of vacant slots, which stands in for every page that hasn't been written yet. It's never
// counted or freed, and a write always copies it.
pub const blank: PageId = 0

pub type Pool<K: Owned + Copy, V: Owned + Copy> {
  pub readonly page_bits: Int where 3 <= it < 63,
  // The tags of all the pages, end to end. They're apart from the slots so that they stay in cache.
  tags: List<u64>,
  slots: List<List<Entry<K, V>?>>,
  references: List<Size>,
  free: List<PageId>,
}

pub fn Pool.new(page_size: PageSize) -> Pool<K, V> {
  Pool {
    page_bits: page_size.trailing_zeros(),
    tags: List.filled(page_size / group_size, 0),
    slots: [List.filled(page_size, none)],
    references: [0],
    free: [],
  }
}

pub fn Pool.page_size(self) -> Int { 1 << @page_bits }

// Where a slot of a whole array is within its page.
pub fn Pool.offset_of(self, slot: Int) -> Int { slot & (@page_size() - 1) }

// The number of pages that are in use, apart from the blank one.
pub fn Pool.page_count(self) -> Int { @slots.size - @free.size - 1 }

// The tags of the group that the slot at `offset` belongs to.
pub fn Pool.tags_at(self, page: PageId, offset: Int) -> u64 { @tags[@tags_index(page, offset)] }

fn Pool.tags_index(self, page: PageId, offset: Int) -> Int {
  ((Int(page) << @page_bits) + offset) >> 3
}

pub fn Pool.slots_of(self, page: PageId) -> [Entry<K, V>?] { @slots[page] }

// Adds a reference to each of these pages.
pub fn Pool.share(edit self, pages: [PageId]) {
  for page in pages {
    if page != blank { @references[page] += 1 }
  }
}

// Gives up a reference to each of these pages, and frees those that have no other.
pub fn Pool.release(edit self, pages: [PageId]) {
  for page in pages {
    if page == blank { continue }
    @references[page] -= 1
    if @references[page] == 0 {
      @slots[page] = []
      @free.push(page)
    }
  }
}

// Gives up a reference to a page, and hands out each of its entries with its offset. They're copied
// only if the page is still in use.
pub fn Pool.drain(edit self, page: PageId, receive: fn(Int, take Entry<K, V>)) {
  own_page = @unshare(page)
  for offset, edit slot in @slots[own_page] {
    if take slot.take() is some(entry) { receive(offset, entry) }
  }

  @release([own_page])
}

// Trades a reference to a page for the only reference to a page with the same contents.
pub inline fn Pool.unshare(edit self, page: PageId) -> PageId {
  if @references[page] == 1 { return page }
  if page != blank { @references[page] -= 1 }
  @copy_page(page)
}

// Returns the only reference to a new page with the same contents.
pub fn Pool.copy_page(edit self, page: PageId) -> PageId {
  new_page = @free.pop() else { @add_page() }
  @tags.copy_items(@tags_index(page, 0), @tags_index(new_page, 0), @page_size() / group_size)
  @slots[new_page] = copy @slots[page]
  @references[new_page] = 1
  new_page
}

fn Pool.add_page(edit self) -> PageId {
  page = u32.of(@slots.size) else panic("a map can't have more than 2^32 pages")
  @tags.grow_by(@page_size() / group_size, 0)
  @slots.push([])
  @references.push(0)
  page
}

// Fills a slot, and returns what it held. An empty `entry` goes with a tag of 0.
pub inline fn Pool.replace_slot(
  edit self,
  page: PageId,
  offset: Int,
  tag: u8,
  take entry: Entry<K, V>?,
) -> Entry<K, V>? {
  require @references[page] == 1

  at = @tags_index(page, offset)
  @tags[at] = tags.with_tag(@tags[at], offset & (group_size - 1), tag)
  replace(edit @slots[page][offset], entry)
}
