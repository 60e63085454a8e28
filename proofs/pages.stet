// What a pool's claims mean, and the lemmas that they need.

part of pages

// How many references a page has. It's 0 for the blank page, and for one that's free.
pub spec fn Pool.count(self, page: Int) -> Int { @references.get(page) else 0 }

pub spec fn Pool.is_live(self, page: Int) -> Bool { page == blank or @count(page) > 0 }

// The position of a page's first slot.
pub spec fn page_start(page_bits: Int, page: Int) -> Int {
  opaque

  require 3 <= page_bits < 63
  claim result % group_size == 0 and (page >= 0) == (result >= 0) and (page == 0) == (result == 0)

  page << page_bits
}

pub spec fn Pool.size_of_page(self) -> Int { page_start(@page_bits, 1) }

proof fn pages_do_not_overlap(page_bits: Int, first: Int, second: Int) {
  require 3 <= page_bits < 63

  about page_start(page_bits, first), page_start(page_bits, second)
  claim if first < second {
    page_start(page_bits, first) + page_start(page_bits, 1) <= page_start(page_bits, second)
  }
}

pub spec fn Pool.cell_at(self, position: Int) -> Cell<K, V> {
  Cell {
    tag: tags.tag_at(@tags.get(position / 8) else 0, position.floor_mod(8)),
    slot: @slots.get(position) else :vacant,
  }
}

// What a page holds at an offset.
pub spec fn Pool.cell(self, page: Int, offset: Int) -> Cell<K, V> {
  @cell_at(page_start(@page_bits, page) + offset)
}

pub spec fn Pool.is_like_blank(self, page: Int) -> Bool {
  every offset in 0..@size_of_page() { @cell(page, offset).is_blank() }
}

// The lists have the same pages, and the blank page is blank.
spec fn Pool.is_laid_out(self) -> Bool {
  1 <= @references.size <= 1 << 32
    and @slots.size == page_start(@page_bits, @references.size)
    and @slots.size == group_size * @tags.size
    and @references[0] == 0
    and every offset in 0..@size_of_page() { @cell(0, offset).is_blank() }
}

// A page is free exactly when it has no references, and then it holds nothing.
pub spec fn Pool.is_valid(self) -> Bool {
  @is_laid_out()
    and (every page: Size {
      @free.has(page) == (page < @references.size and not @is_live(page))
    })
    and every page in 0..@references.size, offset in 0..@size_of_page() {
      @is_live(page) or @cell(page, offset).slot is :vacant
    }
}

// This pool's `page` holds what an earlier one's `original` did.
pub spec fn Pool.has_copy(self, page: Int, earlier: Pool<K, V>, original: Int) -> Bool {
  every offset in 0..@size_of_page() {
    identical(@cell(page, offset), earlier.cell(original, offset))
  }
}

// Every page that's live now was live before, and hasn't been written since.
pub spec fn Pool.has_only_freed(self, earlier: Pool<K, V>) -> Bool {
  @page_bits == earlier.page_bits and every page: PageId {
    if @is_live(page) { earlier.is_live(page) and @has_copy(page, earlier, page) }
  }
}

// Every page that was live before is still live, and hasn't been written since.
pub spec fn Pool.has_only_added(self, earlier: Pool<K, V>) -> Bool {
  @page_bits == earlier.page_bits and every page: PageId {
    if earlier.is_live(page) { @is_live(page) and @has_copy(page, earlier, page) }
  }
}

// Every page that's live now was live before, apart from this one.
pub spec fn Pool.has_added_at_most(self, page: PageId, earlier: Pool<K, V>) -> Bool {
  every other: PageId {
    other == page or not @is_live(other) or earlier.is_live(other)
  }
}

// A page's tags say which of its slots are vacant.
spec fn Pool.is_tagged(self, page: Int) -> Bool {
  every offset in 0..@size_of_page() {
    (@cell(page, offset).tag == 0) == (@cell(page, offset).slot is :vacant)
  }
}

// Every page that's in use has an entry.
pub spec fn Pool.is_tidy(self) -> Bool { @is_tidy_but(blank) }

// The same, apart from one that's in the middle of a write.
pub spec fn Pool.is_tidy_but(self, written: PageId) -> Bool {
  opaque

  every page: PageId {
    @count(page) == 0 or (@is_tagged(page) and (page == written or not @is_like_blank(page)))
  }
}

pub proof fn freeing_keeps_it_tidy<K: Hashed, V: Owned + Copy>(now: Pool<K, V>, was: Pool<K, V>) {
  require now.is_valid(), now.has_only_freed(was)
  claim every page: PageId {
    if was.is_tidy_but(page) and now.count(page) == 0 { now.is_tidy() }
  }

  claim if was.is_tidy() { now.is_tidy() }
}

// A copy of the blank page is the only one that has no entries.
pub proof fn copying_keeps_it_tidy<K: Hashed, V: Owned + Copy>(
  now: Pool<K, V>,
  was: Pool<K, V>,
  page: PageId,
  original: PageId,
) {
  require was.is_valid(), now.is_valid(), now.has_only_added(was)
  require was.is_live(original), now.has_copy(page, was, original)
  require now.has_added_at_most(page, was)
  claim if was.is_tidy() { now.is_tidy_but(page) }

  unfold now.is_tidy_but(page)
}

// The page that was in the middle of a write has an entry, or else is like the blank one.
pub proof fn written_page_is_settled<K: Hashed, V: Owned + Copy>(pool: Pool<K, V>, page: PageId) {
  require pool.is_tidy_but(page), pool.count(page) > 0
  claim if every offset in 0..pool.size_of_page() { pool.cell(page, offset).tag == 0 } {
    pool.is_like_blank(page)
  } else {
    pool.is_tidy()
  }
}

// The index of the page that a slot of a whole array is in.
pub spec fn Pool.index_of(self, slot: Int) -> Int { page_index(@page_bits, slot) }

pub spec fn Pool.offset_of(self, slot: Int) -> Int {
  slot - page_start(@page_bits, @index_of(slot))
}

pub spec fn page_index(page_bits: Int, slot: Int) -> Int {
  opaque

  require 3 <= page_bits < 63
  claim 0 <= slot - page_start(page_bits, result) < page_start(page_bits, 1)
  claim if slot >= 0 { 0 <= result <= slot }

  slot >> page_bits
}

// The first `count` items at `from` have been copied to `to`, and the others are as they were.
spec fn is_copied<T: Exact>(items: [T], earlier: [T], from: Int, to: Int, count: Int) -> Bool {
  every at, item in items {
    identical(some(item), earlier.get(if to <= at < to + count { at - to + from } else { at }))
  }
}
