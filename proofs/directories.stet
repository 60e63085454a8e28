// What the directories' claims mean, and the lemmas that they need.

part of directories

spec fn patch_in(patches: [Patch], index: Int) -> Patch? {
  patches.first_where(patch => patch.index == index)
}

spec fn Directory.patch(self, index: Int) -> Patch? { patch_in(@patches, index) }

// The page that a directory has at an index.
pub spec fn Directories.page(self, id: Int, index: Int) -> PageId {
  directory = @all.get(id) else return pages.blank
  if directory.patch(index) is some(patch) {
    patch.page
  } else {
    @forest.page(directory.tree, index)
  }
}

// Where the pool has a slot of a directory's array.
pub spec fn Directories.position(self, id: Int, slot: Int) -> Int {
  pages.page_start(@pool.page_bits, @page(id, @pool.index_of(slot))) + @pool.offset_of(slot)
}

// What a directory's array has in a slot. This is all that a table can see.
pub spec fn Directories.cell(self, id: Int, slot: Int) -> Cell<K, V> {
  opaque

  @pool.cell(@page(id, @pool.index_of(slot)), @pool.offset_of(slot))
}

pub spec fn Directories.is_used(self, id: DirectoryId) -> Bool {
  id < @all.size and not @vacant.has(id)
}

spec fn patches_of(patches: [Patch], page: PageId) -> Int {
  patches.count(patch => patch.page == page)
}

// How many patches hold a page.
spec fn patch_count(all: [Directory], page: PageId) -> Int {
  all.sum(directory => patches_of(directory.patches, page))
}

// How many directories have a node as their root.
spec fn root_count(all: [Directory], node: u32) -> Int {
  all.count(directory => directory.tree.holds(node))
}

// Every count is exact. A page's is the number of leaves and patches that hold it, and a node's is
// the number of nodes and directories that do.
spec fn Directories.is_counted(self) -> Bool {
  @forest.is_valid_with(@pool)
    and (every node: u32 { node == 0 or @forest.spare(node) == root_count(@all, node) })
    and (every page: PageId {
      page == pages.blank or @forest.spare_in(@pool, page) == patch_count(@all, page)
    })
    and every directory in @all {
      @forest.has(directory.tree) and every patch in directory.patches {
        patch.hidden == @forest.page(directory.tree, patch.index)
      }
    }
}

// Neighbors in a chain point at each other, and have the same tree.
spec fn are_linked(all: [Directory]) -> Bool {
  every id, directory in all {
    (if directory.next is some(next) {
      next < all.size and all[next].previous == id and all[next].tree == directory.tree
    })
      and if directory.previous is some(previous) {
        previous < all.size and all[previous].next == id
      }
  }
}

spec fn Directory.is_alone(self) -> Bool { @previous is none and @next is none }

spec fn are_vacant(all: [Directory], vacant: [DirectoryId]) -> Bool {
  (every id in vacant {
    id < all.size and all[id].is_alone() and all[id].patches.is_empty() and all[id].tree.is_blank()
  }) and every j in 0..vacant.size, i in 0..j { vacant[i] != vacant[j] }
}

// All but the chains' rule, which a change may break on the way.
spec fn Directories.is_sound(self) -> Bool {
  @is_counted() and are_linked(@all) and are_vacant(@all, @vacant)
}

// If this directory starts a chain, the next one patches none of its indexes. If it's alone, it has
// no patches.
spec fn keeps_chain_rule(all: [Directory], id: Int) -> Bool {
  directory = all.get(id) else return true
  directory.previous is not none or every patch in directory.patches {
    directory.next is some(next)
      and all.get(next) is some(second)
      and second.patch(patch.index) is none
  }
}

// Every directory keeps the rule, apart from these two.
spec fn keep_chain_rule(all: [Directory], first: DirectoryId?, second: DirectoryId?) -> Bool {
  every id: DirectoryId { id == first or id == second or keeps_chain_rule(all, id) }
}

pub spec fn Directories.is_valid(self) -> Bool {
  opaque

  @is_sound() and keep_chain_rule(@all, none, none)
}

// Only the links between the directories have changed.
spec fn have_same_parts(all: [Directory], earlier: [Directory]) -> Bool {
  all.size == earlier.size
    and (every id, directory in all {
      directory.tree == earlier[id].tree and directory.patches == earlier[id].patches
    })
    and (every node: u32 { root_count(all, node) == root_count(earlier, node) })
    and every page: PageId { patch_count(all, page) == patch_count(earlier, page) }
}

// Only this directory has changed, and its links haven't.
spec fn have_same_others(all: [Directory], earlier: [Directory], id: DirectoryId) -> Bool {
  all.size == earlier.size
    and id < all.size
    and all[id].previous == earlier[id].previous
    and all[id].next == earlier[id].next
    and every other, directory in all { other == id or directory == earlier[other] }
}

// Every directory but `changed` has the pages that it had.
spec fn Directories.keeps_pages_of(
  self,
  earlier: Directories<K, V>,
  changed: DirectoryId?,
) -> Bool {
  every id: DirectoryId, index: Size {
    id == changed or @page(id, index) == earlier.page(id, index)
  }
}

// The directories have been rearranged, and none can tell.
spec fn Directories.is_same_as(self, earlier: Directories<K, V>) -> Bool {
  @all.size == earlier.all.size
    and @vacant == earlier.vacant
    and @keeps_pages_of(earlier, none)
    and @pool.has_only_freed(earlier.pool)
}

// A directory's array holds what that of `was` did earlier.
pub spec fn Directories.has_cells_of(
  self,
  id: DirectoryId,
  earlier: Directories<K, V>,
  was: DirectoryId,
) -> Bool {
  every slot: Size { identical(@cell(id, slot), earlier.cell(was, slot)) }
}

// Every directory that was in use, apart from `changed`, is still in use and holds what it did.
pub spec fn Directories.keeps_others(
  self,
  earlier: Directories<K, V>,
  changed: DirectoryId?,
) -> Bool {
  @pool.page_bits == earlier.pool.page_bits and every id: DirectoryId {
    if earlier.is_used(id) and id != changed { @is_used(id) and @has_cells_of(id, earlier, id) }
  }
}

// Every page in use has an entry, apart perhaps from that of the slot that's about to be written.
pub spec fn Directories.is_ready_for(self, id: DirectoryId, slot: Size) -> Bool {
  @is_valid()
    and @is_used(id)
    and (@pool.is_tidy() or @pool.is_tidy_but(@page(id, @pool.index_of(slot))))
}

// One slot of one directory now has this cell, and nothing else has changed.
pub spec fn Directories.has_only_set(
  self,
  id: DirectoryId,
  slot: Size,
  cell: Cell<K, V>,
  earlier: Directories<K, V>,
) -> Bool {
  @is_valid() and @is_used(id) and @keeps_others(earlier, id) and every at: Size {
    identical(@cell(id, at), if at == slot { cell } else { earlier.cell(id, at) })
  }
}

// The page has been freed, and no directory's array has changed.
spec fn Directories.has_dropped(self, page: PageId, earlier: Directories<K, V>) -> Bool {
  @is_valid()
    and @keeps_others(earlier, none)
    and @pool.has_only_freed(earlier.pool)
    and @pool.count(page) == 0
}

// No page has been left in use with no entries.
pub spec fn Directories.stays_tidy(self, earlier: Directories<K, V>) -> Bool {
  not earlier.pool.is_tidy() or @pool.is_tidy()
}

// Any directory that was alone with no patches still is.
spec fn stay_settled(all: [Directory], earlier: [Directory]) -> Bool {
  all.size == earlier.size and every id, directory in earlier {
    if directory.is_alone() and directory.patches.is_empty() {
      all[id].is_alone() and all[id].patches.is_empty()
    }
  }
}

// The directory isn't alone, and if it's one of its chain's first two, the other leaves this index.
spec fn rule_allows_patch(all: [Directory], id: DirectoryId, index: Size) -> Bool {
  directory = all.get(id) else return false
  neighbor = (directory.previous else directory.next) else return false
  partner = all.get(neighbor) else return false
  partner.patch(index) is none or (directory.previous is not none and partner.previous is not none)
}

// Each pair has the two directories' pages at its index.
pub spec fn Directories.has_pairs(
  self,
  pairs: [PagePair],
  before: DirectoryId,
  after: DirectoryId,
) -> Bool {
  every pair in pairs {
    pair.before == @page(before, pair.index) and pair.after == @page(after, pair.index)
  }
}

proof fn one_more_patch(directory: Directory, done: Int) {
  require 0 <= done < directory.patches.size

  spec patch = directory.patches[done]
  claim directory.patch(patch.index) == patch
    and patch_in(directory.patches[..done], patch.index) is none
  claim every index: Size {
    (patch_in(directory.patches[..done + 1], index) is none)
      == (index != patch.index and patch_in(directory.patches[..done], index) is none)
  }
}

// Counting

proof fn two_are_counted(all: [Directory], a: Int, b: Int, node: u32, page: PageId) {
  require a != b
  decreases all.size
  claim root_count(all, node)
    >= (if all.get(a) is some(first) { Int(first.tree.holds(node)) } else { 0 })
      + (if all.get(b) is some(second) { Int(second.tree.holds(node)) } else { 0 })
  claim patch_count(all, page)
    >= (if all.get(a) is some(first) { patches_of(first.patches, page) } else { 0 })
      + (if all.get(b) is some(second) { patches_of(second.patches, page) } else { 0 })

  if all.size > 0 { two_are_counted(all[..all.size - 1], a, b, node, page) }
}

// Each other directory has a reference of its own to its tree.
proof fn others_have_their_trees<K: Hashed, V: Owned + Copy>(
  store: Directories<K, V>,
  id: DirectoryId,
) {
  require store.is_counted(), id < store.all.size
  claim every other, directory in store.all {
    other == id or store.forest.has_beside(directory.tree, store.all[id].tree)
  }
}

proof fn patches_are_counted<K: Hashed, V: Owned + Copy>(
  store: Directories<K, V>,
  id: DirectoryId,
) {
  require store.is_counted(), id < store.all.size
  claim every patch in store.all[id].patches {
    patch.page == pages.blank or store.forest.spare_in(store.pool, patch.page) >= 1
  }
}

// No page is freed while a directory can see it.
proof fn seen_page_is_live<K: Hashed, V: Owned + Copy>(
  store: Directories<K, V>,
  id: DirectoryId,
  index: Size,
) {
  require store.is_counted()
  claim store.pool.is_live(store.page(id, index))

  if id < store.all.size {
    trees.page_is_counted(store.forest, store.all[id].tree, index)
  }
}

// The same pages hold the same cells, if none that's live has been written.
proof fn same_pages_have_same_cells<K: Hashed, V: Owned + Copy>(
  now: Directories<K, V>,
  was: Directories<K, V>,
) {
  require now.is_counted(), was.is_counted()
  require now.pool.has_only_freed(was.pool) or now.pool.has_only_added(was.pool)
  claim every id: DirectoryId, other: DirectoryId, slot: Size {
    if now.page(id, now.pool.index_of(slot)) == was.page(other, now.pool.index_of(slot)) {
      identical(now.cell(id, slot), was.cell(other, slot))
    }
  } by {
    seen_page_is_live(now, id, now.pool.index_of(slot))
  }
}

// Replacing one page of one directory with a copy changes no cell.
proof fn copy_has_same_cells<K: Hashed, V: Owned + Copy>(
  now: Directories<K, V>,
  was: Directories<K, V>,
  id: DirectoryId,
  index: Size,
) {
  require now.is_counted(), was.is_counted(), now.pool.has_only_added(was.pool)
  require now.pool.has_copy(now.page(id, index), was.pool, was.page(id, index))
  require every other: DirectoryId, at: Size {
    (other == id and at == index) or now.page(other, at) == was.page(other, at)
  }

  require now.pool.has_added_at_most(now.page(id, index), was.pool)
  claim every other: DirectoryId, slot: Size {
    identical(now.cell(other, slot), was.cell(other, slot))
  } by {
    seen_page_is_live(was, other, now.pool.index_of(slot))
  }

  claim if was.pool.is_tidy() { now.pool.is_tidy_but(now.page(id, index)) } by {
    pages.copying_keeps_it_tidy(now.pool, was.pool, now.page(id, index), was.page(id, index))
  }
}

// Nor does replacing a page that's like the blank one with that.
proof fn blank_has_same_cells<K: Hashed, V: Owned + Copy>(
  now: Directories<K, V>,
  was: Directories<K, V>,
  id: DirectoryId,
  index: Size,
) {
  require now.is_counted(), was.is_counted(), now.pool.has_only_freed(was.pool)
  require now.page(id, index) == pages.blank, was.pool.is_like_blank(was.page(id, index))
  require every other: DirectoryId, at: Size {
    (other == id and at == index) or now.page(other, at) == was.page(other, at)
  }

  claim every other: DirectoryId, slot: Size {
    identical(now.cell(other, slot), was.cell(other, slot))
  } by {
    seen_page_is_live(now, other, now.pool.index_of(slot))
  }
}

// How many pages a directory has at the indexes below `end`, apart from blank ones.
pub spec fn Directories.pages_below(self, id: DirectoryId, end: Int) -> Int {
  decreases end

  if end <= 0 {
    0
  } else {
    @pages_below(id, end - 1) + Int(@page(id, end - 1) != pages.blank)
  }
}

// The slot of an entry in the page that a directory has at an index, unless that's blank.
pub spec fn Directories.first_entry(self, id: DirectoryId, index: Size) -> Int? {
  opaque

  offset = try range_list(0, @pool.size_of_page())
    .first_where(offset => @pool.cell(@page(id, index), offset).slot is not :vacant)
  pages.page_start(@pool.page_bits, index) + offset
}

pub proof fn seen_page_has_an_entry<K: Hashed, V: Owned + Copy>(
  store: Directories<K, V>,
  id: DirectoryId,
  index: Size,
) {
  require store.is_valid(), store.pool.is_tidy(), store.page(id, index) != pages.blank
  claim store.first_entry(id, index) is some(slot)
    and pages.page_start(store.pool.page_bits, index) <= slot
    and slot < pages.page_start(store.pool.page_bits, index + 1)
    and store.cell(id, slot).slot is not :vacant

  seen_page_is_live(store, id, index)
  unfold store.pool.is_tidy_but(pages.blank)

  // The entry's slot of the array lies in this page.
  unfold store.first_entry(id, index)
  if store.first_entry(id, index) is some(slot) { prove store.pool.index_of(slot) == index }
}

// A page that only a patch holds is nowhere else.
proof fn patched_page_has_one_place<K: Hashed, V: Owned + Copy>(
  store: Directories<K, V>,
  id: DirectoryId,
  at: Int,
  other: DirectoryId,
  index: Size,
) {
  require store.is_counted(), id < store.all.size, 0 <= at < store.all[id].patches.size

  spec patches = store.all[id].patches
  spec page = patches[at].page

  require store.pool.count(page) == 1, store.page(other, index) == page

  claim other == id and index == patches[at].index

  two_are_counted(store.all, id, if other == id { -1 } else { other }, 0, page)
  trees.page_is_counted(store.forest, store.all[other].tree, index)
}

// A group's slots lie side by side in the pool.
pub proof fn group_is_in_one_page<K: Hashed, V: Owned + Copy>(
  store: Directories<K, V>,
  id: DirectoryId,
  group: Size,
) {
  require group % 8 == 0
  claim store.position(id, group) % 8 == 0 and store.position(id, group) >= 0
  claim every slot in group..group + 8 {
    identical(store.cell(id, slot), store.pool.cell_at(store.position(id, group) + slot - group))
  }
}

// A blank page has blank cells.
pub proof fn blank_page_has_blank_cells<K: Hashed, V: Owned + Copy>(
  store: Directories<K, V>,
  id: DirectoryId,
) {
  require store.is_valid()
  claim every slot: Size {
    if store.page(id, store.pool.index_of(slot)) == pages.blank { store.cell(id, slot).is_blank() }
  }
}
