// Each branch's page directory, which is a tree of pages and a few patches that override it.
//
// Most forks are written a few times and then released, and copying tree nodes for them would cost
// more than copying the pages. So a fork keeps its parent's tree, and lists the pages that it has
// copied. Only when it's forked in turn, or its list is full, does it *settle* them into a tree.
//
// A tree holds on to the pages that its patches hide, but a page has to be freed once no branch can
// see it. So the directories that share a tree form a chain, whose first two never patch the same
// index, and a directory that's alone has no patches. Then somebody sees each page of every tree.

import ./hashing { Hashed }
import ./pages { PageId, Pool }
import ./slots { Slot }
import ./trees { Forest, PagePair, Tree }

pub type DirectoryId = Size

// Enough for a merge of two small variations, and few enough to search one by one.
const max_patches = 64

// Holds one reference to `page`. The tree has `hidden` at the same index.
type Patch { index: Int, page: PageId, hidden: PageId }

type Directory {
  tree: Tree,
  // Has a bit for each patch's index, modulo 256, so most reads skip the list.
  filter: [u64; 4] = [0; 4],
  patches: List<Patch> = [],
  previous: DirectoryId? = none,
  next: DirectoryId? = none,
}

inline fn Directory.may_have_patch(self, index: Int) -> Bool {
  (@filter[(index >> 6) & 3] >> (index & 63)) & 1 != 0
}

inline fn Directory.find_patch(self, index: Int) -> Int? {
  if not @may_have_patch(index) { return none }
  @patches.find_last_where(patch => patch.index == index)  // A write mostly wants the newest.
}

fn Directory.add_patch(edit self, patch: Patch) {
  @filter[(patch.index >> 6) & 3] |= u64(1) << (patch.index & 63)
  @patches.push(patch)
}

fn Directory.clear_patches(edit self) {
  @filter = [0; 4]
  @patches.clear()
}

pub type Directories<K: Hashed, V: Owned + Copy> {
  // Other modules can't edit this, so their writes have to pass the check in `replace_slot`.
  pub readonly pool: Pool<K, V>,
  forest: Forest,
  all: List<Directory>,
  vacant: List<DirectoryId>,
  lineage_count: Size = 0,
}

pub fn Directories.new(take pool: Pool<K, V>) -> Directories<K, V> {
  Directories { pool, forest: Forest.new(), all: [], vacant: [] }
}

// Returns a number that it hasn't returned before.
pub fn Directories.new_lineage(edit self) -> Size {
  @lineage_count += 1
  @lineage_count
}

// Starts a directory whose pages are all blank.
pub fn Directories.add(edit self) -> DirectoryId {
  @vacant.pop() else {
    @all.push(Directory { tree: Tree.new() })
    @all.size - 1
  }
}

// Starts a directory with the same pages as another, and with all of its room for patches.
pub fn Directories.fork(edit self, parent: DirectoryId) -> DirectoryId {
  if not @all[parent].patches.is_empty() { @settle(parent) }
  @fork_as_it_is(parent)
}

// Like `fork`, but copies the parent's patches. That's cheaper if it's only forked once.
pub fn Directories.fork_as_it_is(edit self, parent: DirectoryId) -> DirectoryId {
  id = @add()
  @all[id].tree = @forest.share(@all[parent].tree)
  for at in 0..@all[parent].patches.size {
    patch = @all[parent].patches[at]
    @pool.share([patch.page])
    @all[id].add_patch(patch)
  }

  @link(id, @all[parent].next)
  @link(parent, id)
  @mend_chain(parent)
  id
}

pub fn Directories.release(edit self, id: DirectoryId) {
  neighbor = @unlink(id)
  edit directory = @all[id]
  for patch in directory.patches { @pool.prefetch_group(@pool.start_of(patch.page)) }
  for patch in directory.patches { @pool.release([patch.page]) }
  directory.clear_patches()
  @forest.release(edit @pool, replace(edit directory.tree, Tree.new()))
  @vacant.push(id)
  if neighbor is some(other) { @mend_chain(other) }
}

pub inline fn Directories.page_at(self, id: DirectoryId, index: Int) -> PageId {
  directory = @all[id]
  if directory.find_patch(index) is some(at) { return directory.patches[at].page }
  @forest.page_at(directory.tree, index)
}

// True only if the page at this index has its home id, and nearly always if it does.
pub inline fn Directories.is_surely_at_home(self, id: DirectoryId, index: Int) -> Bool {
  directory = @all[id]
  not directory.may_have_patch(index) and @forest.is_at_home(directory.tree, index)
}

// Returns the page at this index, after copying it if anything else holds it. Only a dense
// directory asks for home ids, or a sparse one would take the memory of a full one.
pub fn Directories.own_page(
  edit self,
  id: DirectoryId,
  index: Int,
  is_dense: Bool = true,
) -> ignorable PageId {
  wanted: Int? = if is_dense { pages.home_id(index) } else { none }
  if @all[id].find_patch(index) is some(at) {
    edit patch = @all[id].patches[at]
    patch.page = @pool.unshare(patch.page)
    return patch.page
  }

  if @may_patch(id, index) {
    hidden = @forest.page_at(@all[id].tree, index)
    page = @pool.copy_page(hidden, wanted)
    @all[id].add_patch(Patch { index, page, hidden })
    return page
  }

  @settle(id)
  @forest.own_page(edit @pool, edit @all[id].tree, index, wanted)
}

// Fills a slot of a directory's array, and returns what it held. Call `own_page` first, since this
// panics if another directory could see the page. It checks that no node above the page is shared,
// and the pool then checks that only one leaf or patch holds it.
pub inline fn Directories.replace_slot(
  edit self,
  id: DirectoryId,
  slot: Int,
  tag: u8,
  take entry: Slot<K, V>,
) -> Slot<K, V> {
  index = slot >> @pool.page_bits
  page = @private_page_at(id, index) else panic("another branch could see this write")
  @pool.replace_slot(page, slot, tag, entry)
}

// The page at this index, unless it's reached through a node that's shared. A directory that has
// patches shares its tree, so a patch only counts if it has a page other than the tree's.
inline fn Directories.private_page_at(self, id: DirectoryId, index: Int) -> PageId? {
  directory = @all[id]
  at = directory.find_patch(index) else return @forest.private_page_at(directory.tree, index)
  patch = directory.patches[at]
  if patch.page != patch.hidden { patch.page } else { none }
}

// Leaves a blank page at this index, and puts the slots that were there in `drained`.
pub fn Directories.drain_page(
  edit self,
  id: DirectoryId,
  index: Int,
  edit drained: List<Slot<K, V>>,
) {
  @settle(id)
  taken = @forest.swap_page(edit @pool, edit @all[id].tree, index, pages.blank)
  @pool.drain(taken, edit drained)
}

// Makes room for this many pages. The new ones are blank.
pub fn Directories.widen(edit self, id: DirectoryId, page_count: Size) {
  @settle(id)
  @forest.widen(edit @all[id].tree, page_count)
}

// Lists the pages at each index where two directories differ.
pub fn Directories.differing_pages(
  self,
  before: DirectoryId,
  after: DirectoryId,
) -> List<PagePair> {
  was = @all[before]
  now = @all[after]
  var pairs = @forest.differing_pages(was.tree, now.tree, was.patches.size + now.patches.size)
  pairs.retain(pair => was.find_patch(pair.index) is none and now.find_patch(pair.index) is none)

  for patch in was.patches {
    page = @page_at(after, patch.index)
    if page != patch.page {
      pairs.push(PagePair { index: patch.index, before: patch.page, after: page })
    }
  }

  for patch in now.patches {
    if was.find_patch(patch.index) is none {
      page = if was.tree == now.tree {
        patch.hidden
      } else {
        @forest.page_at(was.tree, patch.index)
      }

      if page != patch.page {
        pairs.push(PagePair { index: patch.index, before: page, after: patch.page })
      }
    }
  }

  pairs
}

// Whether there's room for a patch at this index, and the chain's rule allows one.
fn Directories.may_patch(self, id: DirectoryId, index: Int) -> Bool {
  directory = @all[id]
  if directory.patches.size >= max_patches { return false }
  partner = directory.previous else (directory.next else return false)
  @all[partner].find_patch(index) is none
    or (directory.previous is not none and @all[partner].previous is not none)
}

// Takes a directory out of its chain, and moves its patches into its tree.
inline fn Directories.settle(edit self, id: DirectoryId) {
  if @unlink(id) is some(neighbor) {
    @apply_patches(id)
    @mend_chain(neighbor)
  }
}

fn Directories.apply_patches(edit self, id: DirectoryId) {
  edit directory = @all[id]
  for patch in directory.patches { @forest.prefetch_leaf(@pool, directory.tree, patch.index) }
  for patch in directory.patches {
    hidden = @forest.swap_page(edit @pool, edit directory.tree, patch.index, patch.page)
    @pool.release([hidden])
  }

  directory.clear_patches()
}

// Restores a chain's rule, after the directory that follows `id` has changed or `id` became first.
fn Directories.mend_chain(edit self, id: DirectoryId) {
  if @all[id].previous is not none { return }
  while @all[id].next is some(second) {
    if @all[id].patches.all(patch => @all[second].find_patch(patch.index) is none) { return }
    _ = @unlink(second)
    @apply_patches(second)
  }

  @apply_patches(id)
}

fn Directories.link(edit self, first: DirectoryId?, second: DirectoryId?) {
  if first is some(id) { @all[id].next = second }
  if second is some(id) { @all[id].previous = first }
}

// Returns the directory that came before this one in its chain, or else the one after.
inline fn Directories.unlink(edit self, id: DirectoryId) -> DirectoryId? {
  (previous, next) = (@all[id].previous, @all[id].next)
  neighbor = previous else try next
  @link(previous, next)
  @all[id].previous = none
  @all[id].next = none
  neighbor
}
