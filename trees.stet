// Page directories, as trees whose nodes are counted and copied on write, just as pages are.
//
// A node has 64 children. In a leaf they're pages, and higher up they're nodes. So a write copies
// one short path, however many pages there are, and a diff skips a shared node with all below it.

import masks
import ./hashing { Hashed }
import ./pages { PageId, Pool }

type NodeId = u32

const node_bits = 6
const node_size = 1 << node_bits

// A node whose children are all blank. It's never counted, freed or written.
const blank: NodeId = 0

// Holds one reference to its root. A page's index, shifted right by `shift`, picks the root's
// child. Past its end, a tree reads as blank, so it can be asked about any index of a larger one.
pub type Tree { root: NodeId = blank, shift: Int where 0 <= it < 60 = 0 }

Tree is Equal

// The pages that two directories have at one index.
pub data PagePair { before: PageId, after: PageId }

pub type Forest {
  nodes: List<[u32; node_size]>,
  // How many trees and nodes hold each node.
  references: List<u32>,
  // For each leaf, a bit for each page that has its home id. Most do, and these bits stay in cache
  // where the leaves wouldn't.
  at_home: List<u64>,
  free: List<NodeId>,
}

pub fn Forest.new() -> Forest {
  Forest { nodes: [[0; node_size]], references: [0], at_home: [0], free: [] }
}

// A tree with room for 64 pages, which are all blank.
pub fn Tree.new() -> Tree { Tree {} }

fn Tree.has_room_for(self, index: Int) -> Bool { index >> @shift < node_size }

// The number of nodes that are in use, apart from the blank one.
pub fn Forest.node_count(self) -> Int { @nodes.size - @free.size - 1 }

pub inline fn Forest.page_at(self, tree: Tree, index: Int) -> PageId {
  @page_in(@leaf_of(tree, index), index)
}

// Like `page_at`, but none if another tree has any of the nodes that lead to the page.
pub inline fn Forest.private_page_at(self, tree: Tree, index: Int) -> PageId? {
  @page_in(try @private_leaf(tree, index), index)
}

inline fn Forest.page_in(self, leaf: NodeId, index: Int) -> PageId {
  at = child_at(index, 0)
  if (@at_home[leaf] >> at) & 1 != 0 { u32(pages.home_id(index)) } else { @nodes[leaf][at] }
}

// Whether the page at this index has its home id.
pub inline fn Forest.is_at_home(self, tree: Tree, index: Int) -> Bool {
  (@at_home[@leaf_of(tree, index)] >> child_at(index, 0)) & 1 != 0
}

// Every search does this, so the last two steps are written out with constant shifts.
inline fn Forest.leaf_of(self, tree: Tree, index: Int) -> NodeId {
  if not tree.has_room_for(index) { return blank }
  var node = if tree.shift > 2 * node_bits {
    @descend(tree, index, 2 * node_bits)
  } else {
    tree.root
  }

  if tree.shift > node_bits { node = @nodes[node][child_at(index, 2 * node_bits)] }
  if tree.shift > 0 { node = @nodes[node][child_at(index, node_bits)] }
  node
}

// The node above this index whose shift is `lowest`.
fn Forest.descend(self, tree: Tree, index: Int, lowest: Int) -> NodeId {
  var node = tree.root, shift: Int = tree.shift
  while shift > lowest {
    node = @nodes[node][child_at(index, shift)]
    shift -= node_bits
  }

  node
}

// The leaf at this index, unless another tree can reach it. A count of one says nothing if a node
// higher up is shared, so this looks at the whole path. Every write does this, so it's written out
// as `leaf_of` is.
inline fn Forest.private_leaf(self, tree: Tree, index: Int) -> NodeId? {
  var node = try @if_unshared(tree.root), shift: Int = tree.shift
  while shift > 2 * node_bits {
    node = try @if_unshared(@nodes[node][child_at(index, shift)])
    shift -= node_bits
  }

  if shift > node_bits {
    node = try @if_unshared(@nodes[node][child_at(index, 2 * node_bits)])
  }

  if shift > 0 {
    node = try @if_unshared(@nodes[node][child_at(index, node_bits)])
  }

  node
}

inline fn Forest.if_unshared(self, node: NodeId) -> NodeId? {
  if @references[node] == 1 { node } else { none }
}

fn child_at(index: Int, shift: Int) -> Int { (index >> shift) & (node_size - 1) }

// Starts fetching what a change at this index will have to copy and count.
pub fn Forest.prefetch_leaf<K: Hashed, V: Owned + Copy>(
  self,
  pool: Pool<K, V>,
  tree: Tree,
  index: Int,
) {
  @nodes.prefetch(@leaf_of(tree, index))
  first = pages.home_id(index & ~(node_size - 1))
  for id in first..=first + node_size by 16 { pool.prefetch_references(id) }
}

// Returns another tree with the same pages.
pub fn Forest.share(edit self, tree: Tree) -> Tree {
  if tree.root != blank { @references[tree.root] += 1 }
  tree
}

// Ends a tree, and frees the nodes and pages that nothing else holds.
pub fn Forest.release<K: Hashed, V: Owned + Copy>(edit self, edit pool: Pool<K, V>, tree: Tree) {
  if @drop_reference(tree.root) { @free_node(edit pool, tree.root, tree.shift) }
}

// Returns whether that was the last one.
fn Forest.drop_reference(edit self, node: NodeId) -> Bool {
  if node == blank { return false }
  @references[node] -= 1
  @references[node] == 0
}

// allow(may-not-terminate): each call goes down a level, and a tree has at most ten.
fn Forest.free_node<K: Hashed, V: Owned + Copy>(
  edit self,
  edit pool: Pool<K, V>,
  node: NodeId,
  shift: Int,
) {
  if shift == 0 {
    pool.release(@nodes[node])
  } else {
    for child in copy @nodes[node] {
      if @drop_reference(child) { @free_node(edit pool, child, shift - node_bits) }
    }
  }

  @free.push(node)
}

// Adds levels above the root until there's room for this many pages. The new ones are blank.
pub fn Forest.widen(edit self, edit tree: Tree, page_count: Size) {
  while not tree.has_room_for(page_count - 1) {
    if tree.root != blank {
      root = @add_node(blank)
      @nodes[root][0] = tree.root
      tree.root = root
    }

    tree.shift += node_bits
  }
}

// Trades the tree's reference to the page at this index for the one that `change` returns. This
// first copies the shared nodes above it, and checks that none is left.
pub inline fn Forest.change_page<K: Hashed, V: Owned + Copy>(
  edit self,
  edit pool: Pool<K, V>,
  edit tree: Tree,
  index: Int,
  change: fn(edit Pool<K, V>, PageId) -> PageId,
) -> ignorable PageId {
  require tree.has_room_for(index)

  leaf = @private_leaf(tree, index) else {
    @own_path(edit pool, edit tree, index)
    @private_leaf(tree, index) else panic("another branch could see this write")
  }

  at = child_at(index, 0)
  page = change(edit pool, @nodes[leaf][at])
  @nodes[leaf][at] = page
  @at_home[leaf] &= ~(u64(1) << at)
  @at_home[leaf] |= u64(Int(page == pages.home_id(index))) << at
  page
}

fn Forest.own_path<K: Hashed, V: Owned + Copy>(
  edit self,
  edit pool: Pool<K, V>,
  edit tree: Tree,
  index: Int,
) {
  if @references[tree.root] != 1 { tree.root = @copy_node(edit pool, tree.root, tree.shift) }
  var node = tree.root, shift: Int = tree.shift
  while shift > 0 {
    at = child_at(index, shift)
    shift -= node_bits
    var child = @nodes[node][at]
    if @references[child] != 1 {
      child = @copy_node(edit pool, child, shift)
      @nodes[node][at] = child
    }

    node = child
  }
}

// Trades a reference to a shared node for the only reference to a copy of it.
fn Forest.copy_node<K: Hashed, V: Owned + Copy>(
  edit self,
  edit pool: Pool<K, V>,
  node: NodeId,
  shift: Int,
) -> NodeId {
  if node == blank { return @add_node(blank) }
  @references[node] -= 1
  if shift == 0 {
    pool.share(@nodes[node])
  } else {
    for child in @nodes[node] {
      if child != blank { @references[child] += 1 }
    }
  }

  @add_node(node)
}

// Adds a node with the same children as another, and leaves counting those to the caller.
fn Forest.add_node(edit self, original: NodeId) -> NodeId {
  node = @free.pop() else {
    @nodes.push([0; node_size])
    @references.push(0)
    @at_home.push(0)
    u32.of(@nodes.size - 1) else panic("a map can't have more than 2^32 directory nodes")
  }

  @nodes[node] = @nodes[original]
  @at_home[node] = @at_home[original]
  @references[node] = 1
  node
}

// Calls `visit` with each index where two trees differ, in order. Past its end, a tree is blank.
pub fn Forest.each_difference(self, before: Tree, after: Tree, visit: fn(Int, PagePair)) {
  @compare(before, after, 0, visit)
}

// These are the parts of two trees that begin at index `start`.
// allow(may-not-terminate): each call goes down a level in the taller tree, which has at most ten.
fn Forest.compare(self, before: Tree, after: Tree, start: Int, visit: fn(Int, PagePair)) {
  if before.shift != after.shift {
    shift = max(before.shift, after.shift)
    for at in 0..node_size {
      @compare(
        @subtree(before, shift, at),
        @subtree(after, shift, at),
        start + (at << shift),
        visit,
      )
    }

    return
  }

  if before.root == after.root { return }
  differing = differing_children(@nodes[before.root], @nodes[after.root])
  if before.shift > 0 {
    each_bit(differing, at => {
      @nodes.prefetch(@nodes[before.root][at])
      @nodes.prefetch(@nodes[after.root][at])
    })
  }

  each_bit(differing, at => {
    (was, now) = (@nodes[before.root][at], @nodes[after.root][at])
    index = start + (at << before.shift)
    if before.shift == 0 {
      visit(index, PagePair { before: was, after: now })
    } else {
      shift = before.shift - node_bits
      @compare(Tree { root: was, shift }, Tree { root: now, shift }, index, visit)
    }
  })
}

inline fn each_bit(mask: u64, visit: fn(Int)) {
  var rest = mask
  while rest != 0 {
    visit(masks.first_set_bit(rest))
    rest = masks.clear_first_set_bit(rest)
  }
}

// One child of the root that a tree would have if it were widened to `shift`.
fn Forest.subtree(self, tree: Tree, shift: Int, at: Int) -> Tree {
  if tree.shift == shift {
    return Tree { root: @nodes[tree.root][at], shift: shift - node_bits }
  }

  if at == 0 { tree } else { Tree { root: blank, shift: shift - node_bits } }
}

simd fn differing_children(a: [u32; node_size], b: [u32; node_size]) -> u64 {
  masks.bitmask_x64(at => a[at] != b[at])
}
