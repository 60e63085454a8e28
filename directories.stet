// Each branch's page directory, which is a tree of pages and a few patches that override it.
//
// Most forks are written a few times and then released, and copying tree nodes for them would cost
// more than copying the pages. So a fork keeps its parent's tree, and lists the pages that it has
// copied. Only when it's forked in turn, or its list is full, does it *settle* them into a tree.
//
// A tree holds on to the pages that its patches hide, but a page has to be freed once no branch can
// see it. So the directories that share a tree form a chain, whose first two never patch the same
// index, and a directory that's alone has no patches. Then somebody sees each page of every tree.

part proofs/directories

import ./hashing { Hashed }
import ./pages { PageId, Pool }
import ./slots { Cell, Slot }
import ./trees { Forest, PagePair, Tree }

pub type DirectoryId = Size

// Enough for a merge of two small variations, and few enough to search one by one.
const max_patches = 64

// Holds one reference to `page`, unless that's blank. The tree has `hidden` at the same index.
type Patch { index: Size, page: PageId, hidden: PageId }

type Directory {
  tree: Tree,
  // Has a bit for each patch's index, modulo 256, so most reads skip the list.
  filter: [u64; 4] = [0; 4],
  patches: List<Patch> = [],
  previous: DirectoryId? = none,
  next: DirectoryId? = none,
}
  claim every patch in @patches { has_bit(@filter[(patch.index >> 6) & 3], patch.index & 63) }
  claim every j in 0..@patches.size, i in 0..j { @patches[i].index != @patches[j].index }

inline fn Directory.may_have_patch(self, index: Size) -> Bool {
  claim result or @patch(index) is none

  (@filter[(index >> 6) & 3] >> (index & 63)) & 1 != 0
}

inline fn Directory.find_patch(self, index: Size) -> Int? {
  claim (result is none) == (@patch(index) is none)
  claim if result is some(at) {
    0 <= at < @patches.size and @patch(index) == @patches[at] and @patches[at].index == index
  }

  if not @may_have_patch(index) { return none }
  @patches.find_last_where(patch => patch.index == index)  // A write mostly wants the newest.
}

fn Directory.add_patch(edit self, patch: Patch) {
  proved require @patch(patch.index) is none
  claim @patches == old @patches + [patch]
  claim every index: Size {
    @patch(index) == if index == patch.index { patch } else { (old self).patch(index) }
  }

  @filter[(patch.index >> 6) & 3] |= u64(1) << (patch.index & 63)
  @patches.push(patch)
}

inline fn Directory.set_patch(edit self, at: Int, page: PageId) {
  spec patch = Patch { ..(old @patches)[at], page }
  require 0 <= at < @patches.size
  claim @patches == (old @patches).with_item_at(at, patch)
    and (old self).patch(patch.index) == (old @patches)[at]
  claim every index: Size {
    @patch(index) == if index == patch.index { patch } else { (old self).patch(index) }
  }

  @patches[at].page = page
}

// Whether the two have no patch at the same index.
inline fn Directory.is_apart_from(self, other: Directory) -> Bool {
  claim result == every patch in @patches { other.patch(patch.index) is none }

  @patches.all(patch => other.find_patch(patch.index) is none)
}

// Takes the newest patch. The filter is cleared once there are none.
inline fn Directory.pop_patch(edit self) -> Patch? {
  claim if result is some(patch) {
    old @patches == @patches + [patch]
  } else {
    @patches.is_empty() and (old @patches).is_empty()
  }

  claim if result is some(patch) {
    (old self).patch(patch.index) == patch and every index: Size {
      @patch(index) == if index == patch.index { none } else { (old self).patch(index) }
    }
  }

  if @patches.is_empty() { @filter = [0; 4] }
  @patches.pop()
}

pub type Directories<K: Hashed, V: Owned + Copy> {
  // Other modules can't edit this, so their writes have to pass the check in `replace_slot`.
  pub readonly pool: Pool<K, V>,
  forest: Forest,
  all: List<Directory>,
  vacant: List<DirectoryId>,
  pub readonly lineage_count: Size = 0,
}

internal fn Directories.new(take pool: Pool<K, V>) -> Directories<K, V> {
  proved require pool.is_valid(), every page: PageId { pool.count(page) == 0 }
  claim result.is_valid() and identical(result.pool, pool)

  Directories { pool, forest: Forest.new(), all: [], vacant: [] }
}

// Returns a number that it hasn't returned before.
internal fn Directories.new_lineage(edit self) -> Size {
  proved require @is_valid()
  claim @is_valid() and @keeps_others(old self, none)
  claim every id: DirectoryId { @is_used(id) == (old self).is_used(id) }
  claim result == @lineage_count and result > old @lineage_count

  @lineage_count += 1
  @lineage_count
}

// Starts a directory whose pages are all blank.
internal fn Directories.add(edit self) -> DirectoryId {
  proved require @is_valid()
  claim @is_valid() and @keeps_others(old self, none)
  claim @is_used(result) and not (old self).is_used(result)
  claim every slot: Size { @cell(result, slot).is_blank() }

  id = @take_vacant()
  proof {
    same_pages_have_same_cells(self, old self)
    trees.blank_tree_has_blank_pages(@forest, @all[id].tree)
  }

  id
}

inline fn Directories.take_vacant(edit self) -> DirectoryId {
  proved require @is_valid()
  claim @is_valid() and @keeps_pages_of(old self, result)
  claim every id: DirectoryId { @is_used(id) == ((old self).is_used(id) or id == result) }
  claim not (old self).is_used(result)
  claim @all[result].is_alone() and @all[result].patches.is_empty() and @all[result].tree.is_blank()

  @vacant.pop() else {
    @all.push(Directory { tree: Tree.new() })
    @all.size - 1
  }
}

// Starts a directory with the same pages as another, and with all of its room for patches.
internal fn Directories.fork(edit self, parent: DirectoryId) -> DirectoryId {
  proved require @is_valid(), @is_used(parent)
  claim @is_valid() and @keeps_others(old self, none) and @has_cells_of(result, old self, parent)
  claim @is_used(result) and not (old self).is_used(result)
  claim @stays_tidy(old self) by { pages.freeing_keeps_it_tidy(@pool, old @pool) }

  if not @all[parent].patches.is_empty() { @settle(parent) }
  @fork_as_it_is(parent)
}

// Like `fork`, but copies the parent's patches. That's cheaper if it's only forked once.
internal fn Directories.fork_as_it_is(edit self, parent: DirectoryId) -> DirectoryId {
  proved require @is_valid(), @is_used(parent)
  claim @is_valid() and @keeps_others(old self, none) and @has_cells_of(result, old self, parent)
  claim @is_used(result) and not (old self).is_used(result)

  // A fork copies no entries.
  claim @pool.has_only_freed(old @pool)
  claim @stays_tidy(old self)

  id = @take_vacant()
  @share_tree(id, parent)
  spec shared = self
  for at in 0..@all[parent].patches.size {
    invariant @is_counted() and have_same_others(@all, shared.all, id)
    invariant @all[id].tree == @all[parent].tree and @all[id].patches == @all[parent].patches[..at]

    proof patches_are_counted(self, parent)
    @share_patch(id, @all[parent].patches[at])
  }

  prove @all[id].patches == @all[parent].patches
  @insert_after(id, parent)
  @mend_chain(parent)
  proof same_pages_have_same_cells(self, old self)
  id
}

inline fn Directories.share_tree(edit self, id: DirectoryId, parent: DirectoryId) {
  proved require @is_valid(), @is_used(id), @is_used(parent), id != parent
  proved require @all[id].is_alone(), @all[id].patches.is_empty(), @all[id].tree.is_blank()
  claim @is_valid() and have_same_others(@all, old @all, id) and @keeps_pages_of(old self, id)
  claim @all[id].tree == @all[parent].tree and @all[id].patches.is_empty()

  @all[id].tree = @forest.share(@all[parent].tree)
}

inline fn Directories.share_patch(edit self, id: DirectoryId, patch: Patch) {
  proved require @is_counted(), id < @all.size, @all[id].patch(patch.index) is none
  proved require @pool.is_live(patch.page), patch.hidden == @forest.page(@all[id].tree, patch.index)
  claim @is_counted() and have_same_others(@all, old @all, id) and @pool.has_only_freed(old @pool)
  claim @all[id].tree == (old @all)[id].tree
    and @all[id].patches == (old @all)[id].patches + [patch]

  @pool.share([patch.page])
  @all[id].add_patch(patch)
}

internal fn Directories.release(edit self, id: DirectoryId) {
  proved require @is_valid(), @is_used(id)
  claim @is_valid() and @keeps_others(old self, id)
  claim @stays_tidy(old self) by { pages.freeing_keeps_it_tidy(@pool, old @pool) }

  neighbor = @unlink(id)
  spec unlinked = self
  for patch in @all[id].patches { @pool.prefetch_group(@pool.start_of(patch.page)) }
  while @release_patch(id) {
    invariant @is_counted() and have_same_others(@all, unlinked.all, id)
    invariant @pool.has_only_freed(old @pool)
  }

  @release_tree(id)
  prove @keeps_pages_of(old self, id)
  @vacant.push(id)
  prove @is_sound() and keep_chain_rule(@all, neighbor, none)
  if neighbor is some(other) { @mend_chain(other) }
  proof same_pages_have_same_cells(self, old self)
}

// Returns false if there was none left.
inline fn Directories.release_patch(edit self, id: DirectoryId) -> Bool {
  proved require @is_counted(), id < @all.size
  claim @is_counted() and have_same_others(@all, old @all, id) and @pool.has_only_freed(old @pool)
  claim result or @all[id].patches.is_empty()

  proof patches_are_counted(self, id)
  patch = @all[id].pop_patch() else return false
  @pool.release([patch.page])
  true
}

inline fn Directories.release_tree(edit self, id: DirectoryId) {
  proved require @is_counted(), id < @all.size, @all[id].patches.is_empty()
  claim @is_counted() and have_same_others(@all, old @all, id) and @keeps_pages_of(old self, id)
  claim @pool.has_only_freed(old @pool) and @all[id].patches.is_empty() and @all[id].tree.is_blank()

  @forest.release(edit @pool, replace(edit @all[id].tree, Tree.new()))
}

internal inline fn Directories.page_at(self, id: DirectoryId, index: Size) -> PageId {
  proved require @is_valid()
  claim result == @page(id, index)

  directory = @all[id]
  if directory.find_patch(index) is some(at) { return directory.patches[at].page }
  @forest.page_at(directory.tree, index)
}

// True only if the page at this index has its home id, and nearly always if it does.
internal inline fn Directories.is_surely_at_home(self, id: DirectoryId, index: Size) -> Bool {
  proved require @is_valid()
  claim if result { @page(id, index) == index + 1 }

  directory = @all[id]
  not directory.may_have_patch(index) and @forest.is_at_home(directory.tree, index)
}

// Returns the page at this index, after copying it if anything else holds it. Only a dense
// directory asks for home ids, or a sparse one would take the memory of a full one.
internal fn Directories.own_page(
  edit self,
  id: DirectoryId,
  index: Size,
  is_dense: Bool = true,
) -> ignorable PageId {
  proved require @is_valid(), @is_used(id)
  claim @is_valid() and @keeps_others(old self, none)
  claim if (old @pool).is_tidy() { @pool.is_tidy_but(@page(id, index)) }

  wanted: Int? = if is_dense { pages.home_id(index) } else { none }
  if @all[id].find_patch(index) is some(at) { return @own_patched_page(id, at) }
  if @may_patch(id, index) { return @patch_with_copy(id, index, wanted) }
  @settle(id)
  proof pages.freeing_keeps_it_tidy(@pool, old @pool)
  @own_page_in_tree(id, index, wanted)
}

inline fn Directories.own_patched_page(edit self, id: DirectoryId, at: Int) -> PageId {
  proved require @is_valid(), @is_used(id), 0 <= at < @all[id].patches.size
  claim @is_valid() and @keeps_others(old self, none)
  claim if (old @pool).is_tidy() { @pool.is_tidy_but(@page(id, @all[id].patches[at].index)) }

  proof patches_are_counted(self, id)
  page = @pool.unshare(@all[id].patches[at].page)
  @all[id].set_patch(at, page)
  proof copy_has_same_cells(self, old self, id, @all[id].patches[at].index)
  page
}

inline fn Directories.patch_with_copy(
  edit self,
  id: DirectoryId,
  index: Size,
  wanted: Int?,
) -> PageId {
  proved require @is_valid(),
    @is_used(id),
    @all[id].patch(index) is none,
    rule_allows_patch(@all, id, index)
  claim @is_valid() and @keeps_others(old self, none)
  claim if (old @pool).is_tidy() { @pool.is_tidy_but(@page(id, index)) }

  proof seen_page_is_live(self, id, index)
  hidden = @forest.page_at(@all[id].tree, index)
  page = @pool.copy_page(hidden, wanted)
  @all[id].add_patch(Patch { index, page, hidden })
  prove @is_counted()
  proof copy_has_same_cells(self, old self, id, index)
  page
}

inline fn Directories.own_page_in_tree(
  edit self,
  id: DirectoryId,
  index: Size,
  wanted: Int?,
) -> PageId {
  proved require @is_valid(), @is_used(id), @all[id].is_alone(), @all[id].patches.is_empty()
  claim @is_valid() and @keeps_others(old self, none)
  claim if (old @pool).is_tidy() { @pool.is_tidy_but(@page(id, index)) }

  proof others_have_their_trees(self, id)
  page = @forest.own_page(edit @pool, edit @all[id].tree, index, wanted)
  proof copy_has_same_cells(self, old self, id, index)
  page
}

// Fills a slot of a directory's array, and returns what it held. If that leaves its page with no
// entries, the page is given up. Call `own_page` first, since this panics if another directory
// could see the page.
internal inline fn Directories.replace_slot(
  edit self,
  id: DirectoryId,
  slot: Size,
  tag: u8,
  take entry: Slot<K, V>,
) -> Slot<K, V> {
  proved require @is_ready_for(id, slot), (tag == 0) == (entry is :vacant)
  claim @has_only_set(id, slot, Cell { tag, slot: entry }, old self) and @pool.is_tidy()
  claim identical(result, (old self).cell(id, slot).slot)

  (page, previous) = @write_slot(id, slot, tag, entry)
  proof pages.written_page_is_settled(@pool, page)
  prove @pool.cell(page, @pool.offset_of(slot)).tag == tag
  if tag == 0 and @pool.is_empty(page, slot) { @drop_page(id, @pool.page_index(slot)) }
  previous
}

// Returns the slot's page and what the slot held. This checks that no node above the page is
// shared, and the pool then checks that only one leaf or patch holds it.
inline fn Directories.write_slot(
  edit self,
  id: DirectoryId,
  slot: Size,
  tag: u8,
  take entry: Slot<K, V>,
) -> (PageId, Slot<K, V>) {
  proved require @is_ready_for(id, slot), (tag == 0) == (entry is :vacant)
  claim @has_only_set(id, slot, Cell { tag, slot: entry }, old self)
  claim result.0 == @page(id, @pool.index_of(slot)) and @pool.count(result.0) > 0
  claim @pool.is_tidy_but(result.0) and identical(result.1, (old self).cell(id, slot).slot)

  spec written = Cell { tag, slot: entry }
  index = @pool.page_index(slot)
  page = @private_page_at(id, index) else panic("another branch could see this write")
  previous = @pool.replace_slot(page, slot, tag, entry)
  prove every other: DirectoryId, at: Size {
    identical(
      @cell(other, at),
      if other == id and at == slot { written } else { (old self).cell(other, at) },
    )
  }

  (page, previous)
}

// The page at this index, unless it's reached through a node that's shared. A directory that has
// patches shares its tree, so a patch only counts if it has a page other than the tree's.
inline fn Directories.private_page_at(self, id: DirectoryId, index: Size) -> PageId? {
  proved require @is_counted()
  claim if result is some(page) { page == @page(id, index) }

  // If the page has one reference, no other directory sees it, and this one sees it only here.
  claim if result is some(page) and @pool.count(page) == 1 {
    every other: DirectoryId, at: Size { @page(other, at) != page or (other == id and at == index) }
  }

  directory = @all[id]
  position = directory.find_patch(index) else {
    proof {
      others_have_their_trees(self, id)
      trees.page_is_counted(@forest, directory.tree, index)
    }

    prove every other, each in @all, patch in each.patches {
      patch.page == pages.blank or @forest.spare_in(@pool, patch.page) >= 1
    } by {
      patches_are_counted(self, other)
    }

    return @forest.private_page_at(directory.tree, index)
  }

  patch = directory.patches[position]
  prove every other: DirectoryId, at: Size {
    if @pool.count(patch.page) == 1 and @page(other, at) == patch.page {
      other == id and at == index
    }
  } by {
    patched_page_has_one_place(self, id, position, other, at)
  }

  if patch.page != patch.hidden { patch.page } else { none }
}

// Frees a page that has no entries, which nothing else may hold, and leaves the blank page there.
fn Directories.drop_page(edit self, id: DirectoryId, index: Size) {
  spec page = (old self).page(id, index)
  proved require @is_valid(), @is_used(id), @pool.is_like_blank(page)
  claim @has_dropped(page, old self)
  claim if (old @pool).is_tidy_but(page) { @pool.is_tidy() } by {
    pages.freeing_keeps_it_tidy(@pool, old @pool)
  }

  if @all[id].find_patch(index) is some(at) { return @drop_patched_page(id, at) }
  @settle(id)
  @drop_page_in_tree(id, index)
}

inline fn Directories.drop_patched_page(edit self, id: DirectoryId, at: Int) {
  proved require @is_valid(), @is_used(id), 0 <= at < @all[id].patches.size
  proved require @pool.is_like_blank(@all[id].patches[at].page)
  claim @has_dropped((old @all)[id].patches[at].page, old self)

  proof patches_are_counted(self, id)
  @pool.release_empty(@all[id].patches[at].page)
  @all[id].set_patch(at, pages.blank)
  proof blank_has_same_cells(self, old self, id, @all[id].patches[at].index)
}

inline fn Directories.drop_page_in_tree(edit self, id: DirectoryId, index: Size) {
  proved require @is_valid(), @is_used(id), @all[id].is_alone(), @all[id].patches.is_empty()
  proved require @pool.is_like_blank(@page(id, index))
  claim @has_dropped((old self).page(id, index), old self)

  proof others_have_their_trees(self, id)
  page = @forest.swap_page(edit @pool, edit @all[id].tree, index, pages.blank)
  @pool.release_empty(page)
  prove @is_counted()
  proof blank_has_same_cells(self, old self, id, index)
}

// Leaves a blank page at this index, and puts the slots that were there in `drained`.
internal fn Directories.drain_page(
  edit self,
  id: DirectoryId,
  index: Size,
  edit drained: List<Slot<K, V>>,
) {
  spec start = pages.page_start(old @pool.page_bits, index)
  proved require @is_valid(), @is_used(id)
  claim @is_valid() and @is_used(id) and @keeps_others(old self, id)
  claim @stays_tidy(old self) by { pages.freeing_keeps_it_tidy(@pool, old @pool) }
  claim drained.size == @pool.size_of_page()
  claim every slot: Size {
    if start <= slot < start + drained.size {
      @cell(id, slot).is_blank()
        and identical(drained[slot - start], (old self).cell(id, slot).slot)
    } else {
      identical(@cell(id, slot), (old self).cell(id, slot))
    }
  }

  @settle(id)
  spec settled = self
  proof others_have_their_trees(self, id)
  taken = @forest.swap_page(edit @pool, edit @all[id].tree, index, pages.blank)
  @pool.drain(taken, edit drained)
  prove @is_counted() and @keeps_pages_of(settled, id)
  proof {
    same_pages_have_same_cells(self, settled)
    blank_page_has_blank_cells(self, id)
  }

  prove every slot: Size {
    (@pool.index_of(slot) == index) == (start <= slot < start + drained.size)
  }

  prove every slot: Size {
    if @pool.index_of(slot) == index {
      identical(drained[slot - start], settled.cell(id, slot).slot)
    }
  }
}

// Makes room for this many pages. The new ones are blank.
internal fn Directories.widen(edit self, id: DirectoryId, page_count: Size) {
  proved require @is_valid(), @is_used(id)
  claim @is_valid() and @keeps_others(old self, none)
  claim @stays_tidy(old self) by { pages.freeing_keeps_it_tidy(@pool, old @pool) }

  @settle(id)
  spec settled = self
  proof others_have_their_trees(self, id)
  @forest.widen(edit @all[id].tree, page_count)
  prove @is_counted() and @keeps_pages_of(settled, none)
  proof same_pages_have_same_cells(self, settled)
}

// Lists the pages at each index where two directories differ.
internal fn Directories.differing_pages(
  self,
  before: DirectoryId,
  after: DirectoryId,
) -> List<PagePair> {
  proved require @is_valid()
  claim @has_pairs(result, before, after)
  claim every index: Size {
    trees.times_listed(result, index) == Int(@page(before, index) != @page(after, index))
  }

  was = @all[before]
  now = @all[after]
  var pairs = @forest.differing_pages(was.tree, now.tree, was.patches.size + now.patches.size)
  drop_patched(edit pairs, was, now)
  for done, patch in was.patches {
    invariant @has_pairs(pairs, before, after)
    invariant every index: Size {
      trees.times_listed(pairs, index) == Int(
        @page(before, index) != @page(after, index)
          and if was.patch(index) is none {
            now.patch(index) is none
          } else {
            patch_in(was.patches[..done], index) is not none
          }
      )
    }

    proof one_more_patch(was, done)
    page = @page_at(after, patch.index)
    if page != patch.page {
      pairs.push(PagePair { index: patch.index, before: patch.page, after: page })
    }
  }

  for done, patch in now.patches {
    invariant @has_pairs(pairs, before, after)
    invariant every index: Size {
      trees.times_listed(pairs, index) == Int(
        @page(before, index) != @page(after, index)
          and (was.patch(index) is not none
            or now.patch(index) is none
            or patch_in(now.patches[..done], index) is not none)
      )
    }

    proof one_more_patch(now, done)
    if was.find_patch(patch.index) is none {
      page = if was.tree == now.tree {
        patch.hidden
      } else {
        @forest.page_at(was.tree, patch.index)
      }

      if page != patch.page {
        pairs.push(PagePair { index: patch.index, before: page, after: patch.page })
      }
    }
  }

  pairs
}

// Counts the pages where two directories of one size differ, up to `limit`. This takes time for
// about that many, however far apart they are.
internal fn Directories.count_differing(
  self,
  before: DirectoryId,
  after: DirectoryId,
  limit: Size,
) -> Size {
  proved require @is_valid()

  was = @all[before]
  now = @all[after]

  // Each patch may hide one of the trees' differences.
  tree_limit = limit + was.patches.size + now.patches.size
  if @forest.count_differing(was.tree, now.tree, tree_limit) >= tree_limit { return limit }
  min(@differing_pages(before, after).size, limit)
}

// Drops the pairs whose index either directory patches.
inline fn drop_patched(edit pairs: List<PagePair>, was: Directory, now: Directory) {
  claim every pair in pairs {
    (old pairs).has(pair) and was.patch(pair.index) is none and now.patch(pair.index) is none
  }

  claim every index: Size {
    trees.times_listed(pairs, index)
      == if was.patch(index) is none and now.patch(index) is none {
        trees.times_listed(old pairs, index)
      } else {
        0
      }
  }

  pairs.retain(pair => was.find_patch(pair.index) is none and now.find_patch(pair.index) is none)
}

// Whether there's room for a patch at this index, and the chain's rule allows one.
fn Directories.may_patch(self, id: DirectoryId, index: Size) -> Bool {
  claim if result { rule_allows_patch(@all, id, index) }

  directory = @all[id]
  if directory.patches.size >= max_patches { return false }
  partner = directory.previous else (directory.next else return false)
  @all[partner].find_patch(index) is none
    or (directory.previous is not none and @all[partner].previous is not none)
}

// Takes a directory out of its chain, and moves its patches into its tree.
inline fn Directories.settle(edit self, id: DirectoryId) {
  proved require @is_valid(), @is_used(id)
  claim @is_valid() and @keeps_others(old self, none) and @is_same_as(old self)
  claim @all[id].is_alone() and @all[id].patches.is_empty()

  if @unlink(id) is some(neighbor) {
    @apply_patches(id)
    @mend_chain(neighbor)
  }

  proof same_pages_have_same_cells(self, old self)
}

fn Directories.apply_patches(edit self, id: DirectoryId) {
  proved require @is_sound(), id < @all.size, @all[id].is_alone()
  claim @is_sound() and @is_same_as(old self) and have_same_others(@all, old @all, id)
  claim @all[id].patches.is_empty()

  for patch in @all[id].patches { @forest.prefetch_leaf(@pool, @all[id].tree, patch.index) }
  while @apply_patch(id) {
    invariant @is_counted() and @is_same_as(old self) and have_same_others(@all, old @all, id)
    invariant not (old @all)[id].patches.is_empty()
      or (@all[id].patches.is_empty() and @all[id].tree == (old @all)[id].tree)
  }
}

// Returns false if there was none left.
inline fn Directories.apply_patch(edit self, id: DirectoryId) -> Bool {
  proved require @is_counted(), id < @all.size
  claim @is_counted() and @is_same_as(old self) and have_same_others(@all, old @all, id)
  claim result == not (old @all)[id].patches.is_empty()
  claim result or (@all[id].patches.is_empty() and @all[id].tree == (old @all)[id].tree)

  proof {
    patches_are_counted(self, id)
    others_have_their_trees(self, id)
  }

  patch = @all[id].pop_patch() else return false
  hidden = @forest.swap_page(edit @pool, edit @all[id].tree, patch.index, patch.page)
  prove every page: PageId { patch_count(@all, page) >= 0 }
  @pool.release([hidden])
  true
}

// Restores a chain's rule, after the directory that follows `id` has changed or `id` became first.
fn Directories.mend_chain(edit self, id: DirectoryId) {
  proved require @is_sound(), id < @all.size, keep_chain_rule(@all, id, none)
  claim @is_valid() and @is_same_as(old self) and stay_settled(@all, old @all)

  if @all[id].previous is not none { return }
  while @all[id].next is some(second) {
    invariant @is_sound() and @is_same_as(old self) and stay_settled(@all, old @all)
    invariant keep_chain_rule(@all, id, none) and @all[id].previous is none

    if @all[id].is_apart_from(@all[second]) { return }
    _ = @unlink(second)
    @apply_patches(second)
  }

  @apply_patches(id)
}

// Puts a directory that's alone into the chain of another that has the same tree.
inline fn Directories.insert_after(edit self, id: DirectoryId, parent: DirectoryId) {
  proved require @is_sound(), @is_used(id), @is_used(parent), id != parent
  proved require @all[id].is_alone(),
    @all[id].tree == @all[parent].tree,
    keep_chain_rule(@all, id, none)
  claim @is_sound() and have_same_parts(@all, old @all) and keep_chain_rule(@all, parent, none)

  link(edit @all, id, @all[parent].next)
  link(edit @all, parent, id)
}

// Returns the directory that came before this one in its chain, or else the one after.
inline fn Directories.unlink(edit self, id: DirectoryId) -> DirectoryId? {
  proved require @is_sound(), id < @all.size
  claim @is_sound() and have_same_parts(@all, old @all) and @all[id].is_alone()
  claim result == ((old @all)[id].previous else (old @all)[id].next)
  claim if result is none { @all == old @all }
  claim every other, directory in old @all {
    (directory.previous is not none or @all[other].previous is none)
      and (not directory.is_alone() or @all[other].is_alone())
      and (other == id
        or other == result
        or not keeps_chain_rule(old @all, other)
        or keeps_chain_rule(@all, other))
  }

  (previous, next) = (@all[id].previous, @all[id].next)
  neighbor = previous else try next
  link(edit @all, previous, next)
  link(edit @all, none, id)
  link(edit @all, id, none)
  neighbor
}

fn link(edit all: List<Directory>, first: DirectoryId?, second: DirectoryId?) {
  claim have_same_parts(all, old all)
  claim every id, directory in all {
    directory.next == (if id == first { second } else { (old all)[id].next })
      and directory.previous == if id == second { first } else { (old all)[id].previous }
  }

  if first is some(id) { all[id].next = second }
  if second is some(id) { all[id].previous = first }
}
