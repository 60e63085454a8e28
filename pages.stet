// The pool of reference-counted pages that the branches of one map share. A page can only be
// written while it has one reference, from a directory that shares no node above it. That's what
// keeps one branch from changing another.
//
// The pool does its own counting, because a diff has to see at a glance that two branches hold the
// same page. Two ids can be compared like that, where two Frozen values compare by their contents.
//
// A read of a large map mostly waits for memory. So the first page to be written at an index of a
// directory is given that index's *home id* if that's free, and a search can fetch such a page
// without waiting for the directory.

part proofs/pages

import ./free_pages { FreePages }
import ./hashing { Hashed }
import ./slots { Cell, Slot }
import ./tags { group_size }

pub type PageId = u32

// The number of slots in a page. A group never spans two pages.
pub type PageSize = Int where it >= group_size and it.is_power_of_two()

// A page of vacant slots, which stands in for every page that has no entries. It's never counted or
// freed, and a write always copies it.
pub const blank: PageId = 0

pub fn home_id(index: Int) -> Int { index + 1 }

pub type Pool<K: Hashed, V: Owned + Copy> {
  pub readonly page_bits: Int where 3 <= it < 63,
  // The tags and the slots of all the pages, end to end. A slot's *position* is its index here. The
  // tags are apart from the slots so that they stay in cache.
  tags: List<u64>,
  pub readonly slots: List<Slot<K, V>>,
  references: List<u32>,
  free: FreePages,
}

internal fn Pool.new(page_size: PageSize) -> Pool<K, V> {
  claim result.is_valid() and result.is_tidy() and every page: PageId { result.count(page) == 0 }

  Pool {
    page_bits: page_size.trailing_zeros(),
    tags: List.filled(page_size / group_size, 0),
    slots: List.filled(page_size, :vacant),
    references: [0],
    free: FreePages.new(),
  }
}

internal fn Pool.page_size(self) -> Int {
  claim result == @size_of_page()

  1 << @page_bits
}

// The number of pages that are in use, apart from the blank one.
internal fn Pool.page_count(self) -> Int { @references.size - @free.size - 1 }

// The index of the page that a slot of a whole array is in.
internal inline fn Pool.page_index(self, slot: Size) -> Size {
  claim result == @index_of(slot)

  slot >> @page_bits
}

// The first slot of the page at this index of a whole array.
internal inline fn Pool.start_of_index(self, index: Size) -> Int {
  claim result == page_start(@page_bits, index)

  index << @page_bits
}

// The position of a page's first slot.
internal fn Pool.start_of(self, page: PageId) -> Int {
  claim result == page_start(@page_bits, page)

  Int(page) << @page_bits
}

// The position of a slot of a whole array, given the page that it's in.
internal fn Pool.position_of(self, page: PageId, slot: Int) -> Int {
  claim if slot >= 0 { result == page_start(@page_bits, page) + @offset_of(slot) }

  @start_of(page) | (slot & (@page_size() - 1))
}

// Where a slot of a whole array is if its page has its home id.
internal fn Pool.home_position(self, slot: Int) -> Int { slot + @page_size() }

// The tags of the group that the slot at this position belongs to.
internal fn Pool.tags_at(self, position: Int) -> u64 { @tags[position >> 3] }

// Whether a page has no entries. This looks first at the group of a slot that has just been
// written, which is in cache and usually settles it.
internal inline fn Pool.is_empty(self, page: PageId, slot: Size) -> Bool {
  proved require @is_valid()
  claim result == every offset in 0..@size_of_page() { @cell(page, offset).tag == 0 }

  if not @is_group_empty(page, slot & (@page_size() - group_size)) { return false }
  for number in 0..@page_size() >> 3 {
    invariant every offset in 0..group_size * number { @cell(page, offset).tag == 0 }

    if not @is_group_empty(page, group_size * number) { return false }
  }

  true
}

inline fn Pool.is_group_empty(self, page: PageId, group: Int) -> Bool {
  proved require 0 <= group <= @size_of_page() - group_size, group % group_size == 0
  claim result == every offset in group..group + group_size { @cell(page, offset).tag == 0 }

  word = @tags_at(@start_of(page) + group)
  prove every lane in 0..8 { tags.tag_at(word, lane) == @cell(page, group + lane).tag }
  word == 0
}

internal inline fn Pool.prefetch_tags(self, position: Int) { @tags.prefetch(position >> 3) }

// Starts fetching the tags and all the slots of the group that begins at this position.
internal inline fn Pool.prefetch_group(self, position: Int) {
  @prefetch_tags(position)
  for lane in 0..group_size { @slots.prefetch(position + lane) }
}

// Starts fetching a page's count, and those of the 15 pages that share its cache line.
internal inline fn Pool.prefetch_references(self, id: Int) { @references.prefetch(id) }

// Adds a reference to each of these pages.
internal inline fn Pool.share(edit self, pages: [PageId]) {
  proved require @is_valid(), every page in pages { @is_live(page) }
  claim @is_valid() and @has_only_freed(old self) and @has_only_added(old self)
  claim every page: PageId {
    page == blank or @count(page) == (old self).count(page) + pages.count_of(page)
  }

  for page in pages {
    if page != blank { @references[page] += 1 }
  }
}

// Gives up a reference to each of these pages, and frees those that have no other.
internal inline fn Pool.release(edit self, pages: [PageId]) {
  proved require @is_valid()
  claim @is_valid() and @has_only_freed(old self)
  claim every page: PageId {
    page == blank or @count(page) == (old self).count(page) - pages.count_of(page)
  }

  for page in pages { @release_page(page) }
}

inline fn Pool.release_page(edit self, page: PageId) {
  proved require @is_valid()
  claim @is_valid() and @has_only_freed(old self)
  claim every id: PageId {
    id == blank or @count(id) == (old self).count(id) - Int(id == page)
  }

  if page == blank { return }
  @references[page] -= 1
  if @references[page] == 0 { @free_page(page) }
}

// Gives up the only reference to a page that has no entries. Unlike `release`, this takes no longer
// for a large page, since there's nothing to clear.
internal inline fn Pool.release_empty(edit self, page: PageId) {
  require @references[page] == 1
  proved require @is_valid(), @is_like_blank(page)
  claim @is_valid() and @has_only_freed(old self) and not @is_live(page)
  claim every id: PageId { @count(id) == (old self).count(id) - Int(id == page) }

  @references[page] = 0
  @free.add(page)
}

fn Pool.free_page(edit self, page: PageId) {
  spec start = page_start(old @page_bits, page)
  claim @slots.size == old @slots.size
  claim every at, slot in @slots {
    if start <= at < start + @size_of_page() {
      slot is :vacant
    } else {
      identical(slot, (old @slots)[at])
    }
  }

  claim every id: Size { @free.has(id) == (id == page or (old @free).has(id)) }

  for edit slot in @slots.chunk(page, @page_size()) { slot = :vacant }
  @free.add(page)
}

// Gives up a reference to a page, and puts its slots in `drained`. They're copied only if the page
// is still in use.
internal fn Pool.drain(edit self, page: PageId, edit drained: List<Slot<K, V>>) {
  proved require @is_valid(), @is_live(page)
  claim @is_valid() and @has_only_freed(old self)
  claim every id: PageId {
    id == blank or @count(id) == (old self).count(id) - Int(id == page)
  }

  claim drained.size == @size_of_page()
  claim every offset, slot in drained { identical(slot, (old self).cell(page, offset).slot) }

  is_shared = @references[page] != 1
  start = @start_of(page)
  drained.clear()
  for offset in 0..@page_size() {
    invariant drained.size == offset and @slots.size == old @slots.size
    invariant every at, slot in drained { identical(slot, (old @slots)[start + at]) }
    invariant every at, slot in @slots {
      (not is_shared and start <= at < start + offset) or identical(slot, (old @slots)[at])
    }

    edit slot = @slots[start + offset]
    drained.push(if is_shared { copy slot } else { replace(edit slot, :vacant) })
  }

  @release_page(page)
}

// Trades a reference to a page for the only reference to a page with the same contents. A copy of
// the blank page gets the `wanted` id if that's free, even if the lists have to stretch to reach
// it.
internal inline fn Pool.unshare(edit self, page: PageId, wanted: Int? = none) -> PageId {
  proved require @is_valid(), @is_live(page)
  claim @is_valid() and @has_only_added(old self) and @has_copy(result, old self, page)
  claim @count(result) == 1
  claim every id: PageId {
    id == blank or @count(id) == (old self).count(id) - Int(id == page) + Int(id == result)
  }

  // Only a page that's shared is copied.
  claim (result == page) == ((old self).count(page) == 1)

  if @references[page] == 1 { return page }
  if page != blank { @references[page] -= 1 }
  @copy_page(page, wanted)
}

// Returns the only reference to a new page with the same contents.
internal fn Pool.copy_page(edit self, page: PageId, wanted: Int? = none) -> PageId {
  proved require @is_valid(), @is_live(page)
  claim @is_valid() and @has_only_added(old self) and @has_copy(result, old self, page)
  claim not (old self).is_live(result)
  claim every id: PageId { @count(id) == (old self).count(id) + Int(id == result) }

  id = if page == blank and wanted is some(choice) and @is_free(choice) {
    choice
  } else {
    @next_id()
  }

  new_page = u32.of(id) else panic("a map can't have more than 2^32 pages")
  @occupy(new_page)
  @fill(new_page, page)
  new_page
}

// Gives a free page its first reference.
inline fn Pool.occupy(edit self, page: PageId) {
  proved require @is_valid(), not @is_live(page)
  claim @is_valid() and @has_only_added(old self)
  claim every id: PageId { @count(id) == (old self).count(id) + Int(id == page) }
  claim every offset in 0..@size_of_page() { @cell(page, offset).slot is :vacant }

  if page < @references.size { @free.remove(page) } else { @extend_to(page) }
  @references[page] = 1
}

// Copies a page's tags and slots into one whose slots are vacant.
inline fn Pool.fill(edit self, page: PageId, original: PageId) {
  proved require @is_laid_out(),
    page != original,
    page < @references.size,
    original < @references.size
  proved require every offset in 0..@size_of_page() { @cell(page, offset).slot is :vacant }
  claim @slots.size == old @slots.size and @tags.size == old @tags.size
  claim @has_copy(page, old self, original)
  claim every id in 0..@references.size { id == page or @has_copy(id, old self, id) }

  (from, to) = (@start_of(original), @start_of(page))
  for number in 0..@page_size() >> 3 {
    invariant is_copied(@tags, old @tags, from / 8, to / 8, number)
    invariant is_copied(
      @slots,
      old @slots,
      from,
      to,
      if original == blank { 0 } else { 8 * number },
    )

    group = number * group_size
    @tags[(to + group) >> 3] = @tags_at(from + group)
    if original == blank { continue }
    for at in group..group + group_size { @slots[to + at] = @slots[from + at] }
  }
}

fn Pool.next_id(edit self) -> Int { @free.lowest() else @references.size }

fn Pool.is_free(self, id: Int) -> Bool { id >= @references.size or @free.has(id) }

// Adds pages up to this one. The others are left free.
fn Pool.extend_to(edit self, page: PageId) {
  proved require @is_laid_out(), page >= @references.size
  claim @is_laid_out() and @references.size == page + 1
  claim every id: PageId { @count(id) == (old self).count(id) }
  claim every id: Size {
    @free.has(id) == ((old @free).has(id) or old @references.size <= id < page)
  }

  claim every position: Size { identical(@cell_at(position), (old self).cell_at(position)) }

  for id in @references.size..page { @free.add(id) }

  end = @start_of(page) + @page_size()
  @tags.grow_to(end >> 3, 0)
  @slots.grow_to(end, :vacant)
  @references.grow_to(Int(page) + 1, 0)
}

// Fills a slot, and returns what it held. A vacant `entry` goes with a vacant tag. Branches may
// share the one leaf that holds a page, so write through `Directories.replace_slot`, which checks.
internal inline fn Pool.replace_slot(
  edit self,
  page: PageId,
  slot: Size,
  tag: u8,
  take entry: Slot<K, V>,
) -> Slot<K, V> {
  require @references[page] == 1
  proved require @is_valid()
  spec offset = (old self).offset_of(slot)
  claim @is_valid() and identical(result, (old self).cell(page, offset).slot)
  claim every at in 0..@size_of_page(), id: PageId {
    identical(
      @cell(id, at),
      if id == page and at == offset { Cell { tag, slot: entry } } else { (old self).cell(id, at) },
    )
  }

  claim if (tag == 0) == (entry is :vacant)
      and ((old self).is_tidy() or (old self).is_tidy_but(page)) {
    @is_tidy_but(page)
  } by {
    unfold (old self).is_tidy_but(page)
    unfold @is_tidy_but(page)
  }

  position = @position_of(page, slot)
  @tags[position >> 3] = tags.with_tag(@tags_at(position), position & (group_size - 1), tag)
  replace(edit @slots[position], entry)
}
