// Page directories, as trees whose nodes are counted and copied on write, just as pages are.
//
// A node has 64 children. In a leaf they're pages, and higher up they're nodes. So a write copies
// one short path, however many pages there are, and a diff skips a shared node with all below it.

part proofs/trees

import masks
import ./hashing { Hashed }
import ./pages { PageId, Pool }

pub type NodeId = u32

const node_bits = 6
const node_size = 1 << node_bits

// A node whose children are all blank. It's never counted, freed or written.
const blank: NodeId = 0

// Holds one reference to its root. A page's index, shifted right by `shift`, picks the root's
// child. Past its end, a tree reads as blank, so it can be asked about any index of a larger one.
pub type Tree { pub readonly root: NodeId = blank, shift: Int where 0 <= it < 60 = 0 }

Tree is Equal

// The pages that two directories have at one index.
pub data PagePair { index: Size, before: PageId, after: PageId }

pub type Forest {
  nodes: List<[u32; node_size]>,
  // How many trees and nodes hold each node.
  references: List<u32>,
  // For each leaf, a bit for each page that has its home id. Most do, and these bits stay in cache
  // where the leaves wouldn't.
  at_home: List<u64>,
  free: List<NodeId>,
  positions: ProofOnly<List<Position>>,
}

pub fn Forest.new() -> Forest {
  claim result.is_valid()
  claim every id: u32 {
    result.count(id) == 0 and result.holders(false, id) == 0 and result.holders(true, id) == 0
  }

  Forest {
    nodes: [[0; node_size]],
    references: [0],
    at_home: [0],
    free: [],
    positions: proof_only([Position { shift: 0, number: 0 }]),
  }
}

// A tree with room for 64 pages, which are all blank.
pub fn Tree.new() -> Tree { Tree {} }

fn Tree.has_room_for(self, index: Int) -> Bool { index >> @shift < node_size }

// The number of nodes that are in use, apart from the blank one.
pub fn Forest.node_count(self) -> Int { @nodes.size - @free.size - 1 }

internal inline fn Forest.page_at(self, tree: Tree, index: Size) -> PageId {
  proved require @is_valid(), @has(tree)
  claim result == @page(tree, index)

  @page_in(@leaf_of(tree, index), index)
}

// Like `page_at`, but none if another tree has any of the nodes that lead to the page.
internal inline fn Forest.private_page_at(self, tree: Tree, index: Size) -> PageId? {
  proved require @is_valid(), @has(tree)
  claim if result is some(page) { page == @page(tree, index) }

  // If only one leaf holds the page, no other index has it, in this tree or any other.
  claim if result is some(page) and page != pages.blank and @holders(true, page) == 1 {
    every other: Tree, at: Size {
      if @has(other) and @page(other, at) == page { at == index and not @has_beside(other, tree) }
    }
  }

  leaf = try @private_leaf(tree, index)
  spec page = @page(tree, index)
  prove every other: Tree, at: Size {
    if page != pages.blank
        and @holders(true, page) == 1
        and @has(other)
        and @page(other, at) == page {
      at == index and not @has_beside(other, tree)
    }
  } by {
    private_page_has_one_place(self, tree, index, other, at)
  }

  @page_in(leaf, index)
}

inline fn Forest.page_in(self, leaf: NodeId, index: Size) -> PageId {
  proved require @is_valid(), @is_at(leaf, 0, index / node_size)
  claim result == @child(leaf, index % node_size)

  at = child_at(index, 0)
  if (@at_home[leaf] >> at) & 1 != 0 { u32(pages.home_id(index)) } else { @nodes[leaf][at] }
}

// Whether the page at this index has its home id.
internal inline fn Forest.is_at_home(self, tree: Tree, index: Size) -> Bool {
  proved require @is_valid(), @has(tree)
  claim if result { @page(tree, index) == index + 1 }

  (@at_home[@leaf_of(tree, index)] >> child_at(index, 0)) & 1 != 0
}

// Every search does this, so the last two steps are written out with constant shifts.
inline fn Forest.leaf_of(self, tree: Tree, index: Size) -> NodeId {
  proved require @is_valid(), @fits(tree)
  claim result == @node_at(tree, 0, index / node_size) and @is_at(result, 0, index / node_size)

  proof {
    shifting_gives_the_number(tree.shift - node_bits, index)
    node_is_in_position(self, tree, 0, index / node_size)
    if number_at(tree.shift, index) != 0 {
      blank_node_has_blank_page(self, tree, tree.shift, index)
    }
  }

  if not tree.has_room_for(index) { return blank }
  var node = if tree.shift > 2 * node_bits {
    @descend(tree, index, 2 * node_bits)
  } else {
    tree.root
  }

  if tree.shift > node_bits { node = @nodes[node][child_at(index, 2 * node_bits)] }
  if tree.shift > 0 { node = @nodes[node][child_at(index, node_bits)] }
  node
}

// The node above this index whose shift is `lowest`.
fn Forest.descend(self, tree: Tree, index: Size, lowest: Int) -> NodeId {
  proved require 0 <= lowest <= tree.shift, lowest % node_bits == 0, tree.shift % node_bits == 0
  proved require number_at(tree.shift, index) == 0
  claim result == @node_at(tree, lowest, number_at(lowest, index))

  var node = tree.root, shift: Int = tree.shift
  while shift > lowest {
    node = @nodes[node][child_at(index, shift)]
    shift -= node_bits
  }

  node
}

// The leaf at this index, unless another tree can reach it. A count of one says nothing if a node
// higher up is shared, so this looks at the whole path. Every write does this, so it's written out
// as `leaf_of` is.
inline fn Forest.private_leaf(self, tree: Tree, index: Size) -> NodeId? {
  proved require @is_valid(), @fits(tree)
  claim if result is some(leaf) {
    leaf == @node_at(tree, 0, index / node_size)
      and @is_at(leaf, 0, index / node_size)
      and @is_private(tree, 0, index / node_size)
  }

  proof {
    shifting_gives_the_number(tree.shift - node_bits, index)
    node_is_in_position(self, tree, 0, index / node_size)
  }

  if not tree.has_room_for(index) { return none }
  var node = try @if_unshared(tree.root), shift: Int = tree.shift
  while shift > 2 * node_bits {
    invariant 0 <= shift <= tree.shift and shift % node_bits == 0
    invariant node == @node_at(tree, shift, number_at(shift, index))
    invariant @is_private(tree, shift, number_at(shift, index))

    node = try @if_unshared(@nodes[node][child_at(index, shift)])
    shift -= node_bits
  }

  if shift > node_bits {
    node = try @if_unshared(@nodes[node][child_at(index, 2 * node_bits)])
  }

  if shift > 0 {
    node = try @if_unshared(@nodes[node][child_at(index, node_bits)])
  }

  node
}

inline fn Forest.if_unshared(self, node: NodeId) -> NodeId? {
  if @references[node] == 1 { node } else { none }
}

fn child_at(index: Size, shift: Int) -> Int {
  proved require 0 <= shift < 60, shift % node_bits == 0
  claim result == number_at(shift - node_bits, index) % node_size

  (index >> shift) & (node_size - 1)
}

// Starts fetching what a change at this index will have to copy and count.
internal fn Forest.prefetch_leaf<K: Hashed, V: Owned + Copy>(
  self,
  pool: Pool<K, V>,
  tree: Tree,
  index: Size,
) {
  proved require @is_valid(), @has(tree)

  @nodes.prefetch(@leaf_of(tree, index))
  first = pages.home_id(index & ~(node_size - 1))
  for id in first..=first + node_size by 16 { pool.prefetch_references(id) }
}

// Returns another tree with the same pages.
internal fn Forest.share(edit self, tree: Tree) -> Tree {
  proved require @is_valid(), @has(tree)
  claim result == tree and @is_valid() and @has_only_changed(tree, old self, Tree {})
  claim every page: PageId { @holders(true, page) == (old self).holders(true, page) }

  @add_reference(tree.root)
  proof copying_keeps_trees(old self, self, blank, blank)
  tree
}

inline fn Forest.add_reference(edit self, node: NodeId) {
  proved require @is_valid(), node == blank or @count(node) > 0
  claim @is_valid() and @free == old @free
  claim every other: NodeId {
    @count(other) == (old self).count(other) + Int(other == node and node != blank)
  }

  claim every is_page: Bool, id: u32 { @holders(is_page, id) == (old self).holders(is_page, id) }

  if node != blank { @references[node] += 1 }
  proof one_node_changed(old self, self, blank)
}

// Ends a tree, and frees the nodes and pages that nothing else holds.
internal fn Forest.release<K: Hashed, V: Owned + Copy>(
  edit self,
  edit pool: Pool<K, V>,
  tree: Tree,
) {
  proved require @is_valid_with(pool), @has(tree)
  claim @is_valid_with(pool) and @has_only_changed(Tree {}, old self, tree)
  claim pool.has_only_freed(old pool) and @has_same_spare_pages(pool, old self, old pool)

  @release_node(edit pool, tree.root, tree.shift)
}

// Gives up a reference to a node.
// allow(may-not-terminate): it goes down a level, as `free_node` does.
inline fn Forest.release_node<K: Hashed, V: Owned + Copy>(
  edit self,
  edit pool: Pool<K, V>,
  node: NodeId,
  shift: Int,
) {
  proved require @is_valid_with(pool),
    node == blank or (@spare(node) >= 1 and @position(node).shift == shift)
  claim @is_valid_with(pool) and @has_only_released(old self)
  claim pool.has_only_freed(old pool) and @has_same_spare_pages(pool, old self, old pool)
  claim every other: NodeId {
    other == blank or @spare(other) == (old self).spare(other) - Int(other == node)
  }

  if @drop_reference(node) { @free_node(edit pool, node, shift) }
}

// Returns whether that was the last one. The node's children are then the caller's to release.
fn Forest.drop_reference(edit self, node: NodeId) -> ignorable Bool {
  proved require @is_valid(), node == blank or @spare(node) >= 1
  claim @is_valid() and result == ((old self).count(node) == 1)
  claim every other: NodeId {
    @count(other) == (old self).count(other) - Int(other == node and node != blank)
  }

  claim every is_page: Bool, id: u32 {
    @holders(is_page, id)
      == (old self).holders(is_page, id)
        - if result { (old self).held_by(node, is_page, id) } else { 0 }
  }

  if node == blank { return false }
  proof children_are_counted(self)
  @references[node] -= 1
  proof one_node_changed(old self, self, node)
  @references[node] == 0
}

// allow(may-not-terminate): each call goes down a level, and a tree has at most ten.
fn Forest.free_node<K: Hashed, V: Owned + Copy>(
  edit self,
  edit pool: Pool<K, V>,
  node: NodeId,
  shift: Int,
) {
  spec children = (old self).children(node)
  proved require @is_valid_with(pool),
    0 < node < @nodes.size,
    @count(node) == 0,
    not @free.has(node)
  proved require every id: u32 {
    id == 0 or children.count_of(id) <= if shift == 0 { @spare_in(pool, id) } else { @spare(id) }
  }

  proved require shift == 0 or every child in children {
    child == blank or @position(child).shift == shift - node_bits
  }

  claim @is_valid_with(pool) and pool.has_only_freed(old pool)
  claim @nodes == old @nodes and @positions == old @positions
  claim every other: NodeId { @count(other) <= (old self).count(other) }
  claim every other in @free {
    other == node or (old @free).has(other) or (old self).count(other) > 0
  }

  claim every id: u32 {
    id == 0
      or @spare(id) == (old self).spare(id) - if shift == 0 { 0 } else { children.count_of(id) }
  }

  claim every id: u32 {
    id == 0
      or @spare_in(pool, id)
        == (old self).spare_in(old pool, id) - if shift == 0 { children.count_of(id) } else { 0 }
  }

  if shift == 0 {
    pool.release(@nodes[node])
  } else {
    for at, child in copy @nodes[node] {
      invariant @is_valid_with(pool) and @has_only_released(old self)
      invariant pool.has_only_freed(old pool) and @has_same_spare_pages(pool, old self, old pool)
      invariant every id: u32 {
        id == 0 or @spare(id) == (old self).spare(id) - children[..at].count_of(id)
      }

      @release_node(edit pool, child, shift - node_bits)
    }
  }

  spec released = self
  @free.push(node)
  proof one_node_changed(released, self, blank)
}

// Adds levels above the root until there's room for this many pages. The new ones are blank.
internal fn Forest.widen(edit self, edit tree: Tree, page_count: Size) {
  proved require @is_valid(), @has(tree)
  claim @is_valid() and @has_only_changed(tree, old self, old tree)
  claim @has_pages_of(tree, old self, old tree)
  claim every page: PageId {
    page == pages.blank or @holders(true, page) == (old self).holders(true, page)
  }

  while not tree.has_room_for(page_count - 1) { tree = @add_level(tree) }
}

inline fn Forest.add_level(edit self, tree: Tree) -> Tree {
  proved require @is_valid(), @has(tree)
  claim @is_valid() and @has_only_changed(result, old self, tree)
  claim @has_pages_of(result, old self, tree)
  claim every page: PageId {
    page == pages.blank or @holders(true, page) == (old self).holders(true, page)
  }

  var taller = Tree { shift: tree.shift + node_bits }
  if tree.root != blank {
    taller.root = @add_node(blank, proof_only(Position { shift: taller.shift, number: 0 }))
    @set_child(taller.root, 0, tree.root)
  }

  proof {
    copying_keeps_trees(old self, self, blank, blank)
    copying_keeps_pages(old self, tree, self, taller, blank, blank)
  }

  taller
}

// Trades a reference to `page` for the tree's reference to the page that it had at this index.
internal inline fn Forest.swap_page<K: Hashed, V: Owned + Copy>(
  edit self,
  edit pool: Pool<K, V>,
  edit tree: Tree,
  index: Size,
  page: PageId,
) -> PageId {
  proved require @is_valid_with(pool), @has(tree), page == pages.blank or @spare_in(pool, page) >= 1
  claim @is_valid_with(pool) and @has_only_changed(tree, old self, old tree)
  claim pool.has_only_freed(old pool)
  claim result == (old self).page(old tree, index)
  claim every at: Size {
    @page(tree, at) == if at == index { page } else { (old self).page(old tree, at) }
  }

  claim every id: PageId {
    id == pages.blank
      or @spare_in(pool, id)
        == (old self).spare_in(old pool, id) - Int(id == page) + Int(id == result)
  }

  leaf = @own_leaf(edit pool, edit tree, index)
  previous = @nodes[leaf][child_at(index, 0)]
  @set_page(proof_only(tree), leaf, index, page)
  previous
}

// Returns the tree's page at this index, after copying it if anything else holds it.
internal inline fn Forest.own_page<K: Hashed, V: Owned + Copy>(
  edit self,
  edit pool: Pool<K, V>,
  edit tree: Tree,
  index: Size,
  wanted: Int? = none,
) -> PageId {
  proved require @is_valid_with(pool), @has(tree)
  claim @is_valid_with(pool) and @has_only_changed(tree, old self, old tree)
  claim pool.has_only_added(old pool) and @has_same_spare_pages(pool, old self, old pool)
  claim pool.has_copy(result, old pool, (old self).page(old tree, index))
  claim pool.has_added_at_most(result, old pool)
  claim every at: Size {
    @page(tree, at) == if at == index { result } else { (old self).page(old tree, at) }
  }

  leaf = @own_leaf(edit pool, edit tree, index)
  proof page_is_counted(self, tree, index)
  page = pool.unshare(@nodes[leaf][child_at(index, 0)], wanted)
  @set_page(proof_only(tree), leaf, index, page)
  page
}

// Copies the shared nodes above this index, checks that none is left, and returns the leaf.
inline fn Forest.own_leaf<K: Hashed, V: Owned + Copy>(
  edit self,
  edit pool: Pool<K, V>,
  edit tree: Tree,
  index: Size,
) -> NodeId {
  require tree.has_room_for(index)
  proved require @is_valid_with(pool), @has(tree)
  claim @has_only_copied_nodes(pool, tree, old self, old pool, old tree)
  claim result == @node_at(tree, 0, index / node_size) and @is_private(tree, 0, index / node_size)
  claim @child(result, index % node_size) == @page(tree, index)

  @private_leaf(tree, index) else {
    @own_path(edit pool, edit tree, index)
    @private_leaf(tree, index) else panic("another branch could see this write")
  }
}

inline fn Forest.set_page(
  edit self,
  tree: ProofOnly<Tree>,
  leaf: NodeId,
  index: Size,
  page: PageId,
) {
  proved require @is_valid(), @has(tree)
  proved require leaf == @node_at(tree, 0, index / node_size),
    @is_private(tree, 0, index / node_size)
  claim @is_valid() and @has_only_changed(tree, old self, tree)
  claim every at: Size {
    @page(tree, at) == if at == index { page } else { (old self).page(tree, at) }
  }

  claim every id: PageId {
    @holders(true, id)
      == (old self).holders(true, id) - Int(id == (old self).page(tree, index)) + Int(id == page)
  }

  proof {
    unfold @page(tree, index)
    node_is_in_position(self, tree, 0, index / node_size)
  }

  at = child_at(index, 0)
  @nodes[leaf][at] = page
  @at_home[leaf] = with_bit(@at_home[leaf], at, page == pages.home_id(index))
  proof one_node_changed(old self, self, leaf)
  prove every other: Tree, j: Size {
    if (old self).has(other) {
      @page(other, j)
        == if other.root == tree.root and j == index { page } else { (old self).page(other, j) }
    }
  } by {
    writing_changes_one_page(old self, self, tree, index, other, j)
  }

  proof writing_changes_one_page(old self, self, tree, index, tree, index)
}

inline fn with_bit(word: u64, at: masks.Lane64, is_set: Bool) -> u64 {
  claim every k in 0..64 {
    has_bit(result, k) == if k == at { is_set } else { has_bit(word, k) }
  }

  (word & ~(u64(1) << at)) | (u64(Int(is_set)) << at)
}

// Its claims leave out that the path is then private, so no proof passes without the check of that.
fn Forest.own_path<K: Hashed, V: Owned + Copy>(
  edit self,
  edit pool: Pool<K, V>,
  edit tree: Tree,
  index: Size,
) {
  proved require @is_valid_with(pool), @has(tree)
  claim @has_only_copied_nodes(pool, tree, old self, old pool, old tree)

  if @references[tree.root] != 1 { tree = @copy_root(edit pool, tree) }
  var node = tree.root, shift: Int = tree.shift
  while shift > 0 {
    invariant @has_only_copied_nodes(pool, tree, old self, old pool, old tree)
    invariant @count(node) > 0 and @position(node).shift == shift and shift < 60

    at = child_at(index, shift)
    shift -= node_bits
    child = @nodes[node][at]
    node = if @references[child] == 1 { child } else { @copy_child(edit pool, node, at, shift) }
  }
}

// Trades a reference to a shared root for the only reference to a copy of it.
inline fn Forest.copy_root<K: Hashed, V: Owned + Copy>(
  edit self,
  edit pool: Pool<K, V>,
  tree: Tree,
) -> Tree {
  proved require @is_valid_with(pool), @has(tree), @count(tree.root) != 1
  claim @has_only_copied_nodes(pool, result, old self, old pool, tree) and result.root != blank

  root = @copy_node(
    edit pool,
    tree.root,
    tree.shift,
    proof_only(Position { shift: tree.shift, number: 0 }),
  )
  @drop_reference(tree.root)
  proof {
    copying_keeps_trees(old self, self, root, tree.root)
    copying_keeps_pages(old self, tree, self, Tree { ..tree, root }, root, tree.root)
  }

  Tree { ..tree, root }
}

// Replaces a shared child, whose shift is `shift`, with a copy, and returns that.
inline fn Forest.copy_child<K: Hashed, V: Owned + Copy>(
  edit self,
  edit pool: Pool<K, V>,
  parent: NodeId,
  at: masks.Lane64,
  shift: Int,
) -> NodeId {
  proved require @is_valid_with(pool), @count(parent) > 0, @count(@child(parent, at)) != 1
  proved require shift >= 0, @position(parent).shift == shift + node_bits
  claim @is_valid_with(pool) and @keeps_trees_of(old self)
  claim pool.has_only_freed(old pool) and pool.has_only_added(old pool)
  claim @has_same_spare_pages(pool, old self, old pool)
  claim every node: NodeId { node == blank or @spare(node) == (old self).spare(node) }
  claim @count(result) > 0 and @position(result).shift == shift

  child = @nodes[parent][at]
  spec number = @position(parent).number * node_size + at
  twin = @copy_node(edit pool, child, shift, proof_only(Position { shift, number }))
  @set_child(parent, at, twin)
  @drop_reference(child)
  proof copying_keeps_trees(old self, self, twin, child)
  twin
}

// Trades a reference to `child` for the parent's reference to the child that it had.
inline fn Forest.set_child(edit self, parent: NodeId, at: masks.Lane64, child: NodeId) {
  spec above = (old self).position(parent)
  proved require @is_valid(), @count(parent) > 0, above.shift > 0, @spare(child) >= 1
  proved require @is_at(child, above.shift - node_bits, above.number * node_size + at)
  claim @is_valid() and @child(parent, at) == child and @has_same_links(old self, parent, at)
  claim every page: PageId { @holders(true, page) == (old self).holders(true, page) }
  claim every id: NodeId {
    @holders(false, id)
      == (old self).holders(false, id) - Int(id == (old self).child(parent, at)) + Int(id == child)
  }

  @nodes[parent][at] = child
  proof one_node_changed(old self, self, parent)
}

// Returns the only reference to a copy of a node.
fn Forest.copy_node<K: Hashed, V: Owned + Copy>(
  edit self,
  edit pool: Pool<K, V>,
  node: NodeId,
  shift: Int,
  position: ProofOnly<Position>,
) -> NodeId {
  proved require @is_valid_with(pool), shift >= 0, shift % node_bits == 0
  proved require position.shift == shift, @is_at(node, shift, position.number)
  claim @is_valid_with(pool) and @has_only_added(old self, result, node, position)
  claim pool.has_only_freed(old pool) and pool.has_only_added(old pool)
  claim @has_same_spare_pages(pool, old self, old pool)
  claim every id: NodeId {
    id == blank or @spare(id) == (old self).spare(id) + Int(id == result)
  }

  if node == blank { return @add_node(blank, position) }
  proof children_are_counted(self)
  if shift == 0 { pool.share(@nodes[node]) } else { @share_children(node) }
  @add_node(node, position)
}

inline fn Forest.share_children(edit self, node: NodeId) {
  proved require @is_valid(), @count(node) > 0, @position(node).shift > 0
  claim @is_valid() and every other: NodeId { @has_same_node(old self, other) }
  claim every id: NodeId {
    id == blank or @count(id) == (old self).count(id) + @children(node).count_of(id)
  }

  claim every is_page: Bool, id: u32 { @holders(is_page, id) == (old self).holders(is_page, id) }

  for at, child in @nodes[node] {
    invariant @references.size == old @references.size and @references[0] == 0
    invariant every id: NodeId {
      id == blank or @count(id) == (old self).count(id) + @children(node)[..at].count_of(id)
    }

    if child != blank { @references[child] += 1 }
  }

  prove every other: NodeId { @has_same_node(old self, other) }
  proof one_node_changed(old self, self, blank)
}

// Adds a node with the same children as another, and leaves counting those to the caller.
fn Forest.add_node(edit self, original: NodeId, position: ProofOnly<Position>) -> NodeId {
  spec children = (old self).children(original)
  proved require @is_valid(), @is_at(original, position.shift, position.number)
  proved require position.shift >= 0, position.shift % node_bits == 0
  proved require position.shift == 0
    or every id: NodeId { id == blank or @spare(id) >= children.count_of(id) }
  claim @is_valid() and @has_only_added(old self, result, original, position)
  claim every id: NodeId { @count(id) == (old self).count(id) + Int(id == result) }
  claim every is_page: Bool, id: u32 {
    id == 0
      or @holders(is_page, id)
        == (old self).holders(is_page, id)
          + if is_page == (position.shift == 0) { children.count_of(id) } else { 0 }
  }

  node = @free.pop() else {
    @nodes.push([0; node_size])
    @references.push(0)
    @at_home.push(0)
    @positions = proof_only(@positions + [position])
    u32.of(@nodes.size - 1) else panic("a map can't have more than 2^32 directory nodes")
  }

  @nodes[node] = @nodes[original]
  @at_home[node] = @at_home[original]
  @references[node] = 1
  @positions = proof_only(@positions.with_item_at(node, position))
  proof one_node_changed(old self, self, node)
  node
}

// Lists the pages at each index where two trees differ, in order, with room for `more`. Past its
// end, a tree is blank.
internal fn Forest.differing_pages(
  self,
  before: Tree,
  after: Tree,
  more: Size = 0,
) -> List<PagePair> {
  proved require @is_valid(), @has(before), @has(after)
  claim every pair in result {
    pair.before == @page(before, pair.index) and pair.after == @page(after, pair.index)
  }

  claim every index: Size {
    times_listed(result, index) == Int(@page(before, index) != @page(after, index))
  }

  var pairs = List<PagePair>()
  pairs.reserve(more)
  shift = max(before.shift, after.shift)
  @compare(before, after, Nodes { was: before.root, now: after.root, shift, number: 0 }, edit pairs)
  prove every index: Size {
    number_at(shift, index) == 0 or @page(before, index) == @page(after, index)
  } by {
    same_node_has_same_page(self, before, after, shift, index)
  }

  pairs
}

// The nodes that two trees have at one position. Above its own root, a lower tree has that root.
type Nodes { was: NodeId, now: NodeId, shift: Int, number: Int }

// allow(may-not-terminate): each call goes down a level in the taller tree, which has at most ten.
fn Forest.compare(self, before: Tree, after: Tree, nodes: Nodes, edit pairs: List<PagePair>) {
  proved require @is_valid(), @fits(before), @fits(after), @has_nodes(before, after, nodes)
  proved require @lists_up_to(pairs, before, after, nodes.shift, nodes.number)
  claim @lists_up_to(pairs, before, after, nodes.shift, nodes.number + 1)

  Nodes { was, now, shift, number } = nodes
  if was == now {
    prove every index: Size {
      number_at(shift, index) != number or @page(before, index) == @page(after, index)
    } by {
      same_node_has_same_page(self, before, after, shift, index)
    }

    return
  }

  if shift <= min(before.shift, after.shift) {
    return @compare_children(before, after, nodes, edit pairs)
  }

  for at in 0..node_size {
    // The differences under the children before this one have been listed.
    invariant @lists_up_to(pairs, before, after, shift - node_bits, number * node_size + at)

    children = Nodes {
      was: @widened_child(before, was, shift, at),
      now: @widened_child(after, now, shift, at),
      shift: shift - node_bits,
      number: number * node_size + at,
    }

    @compare(before, after, children, edit pairs)
  }
}

// allow(may-not-terminate): it goes down a level, as `compare` does.
fn Forest.compare_children(
  self,
  before: Tree,
  after: Tree,
  nodes: Nodes,
  edit pairs: List<PagePair>,
) {
  proved require @is_valid(), @fits(before), @fits(after), @has_nodes(before, after, nodes)
  proved require nodes.shift <= min(before.shift, after.shift)
  proved require @lists_up_to(pairs, before, after, nodes.shift, nodes.number)
  claim @lists_up_to(pairs, before, after, nodes.shift, nodes.number + 1)

  (first, shift) = (nodes.number * node_size, nodes.shift - node_bits)
  differing = differing_children(@nodes[nodes.was], @nodes[nodes.now])
  if shift >= 0 {
    each_bit(differing, at => {
      @nodes.prefetch(@nodes[nodes.was][at])
      @nodes.prefetch(@nodes[nodes.now][at])
    })
  }

  prove every index: Size {
    if number_at(nodes.shift, index) == nodes.number
        and not has_bit(differing, number_at(shift, index) - first) {
      @page(before, index) == @page(after, index)
    }
  } by {
    if shift >= 0 { same_node_has_same_page(self, before, after, shift, index) }
  }

  var rest = differing
  while rest != 0 {
    invariant @lists_up_to(pairs, before, after, shift, first + masks.first_set_bit(rest))
    invariant every at in masks.first_set_bit(rest)..64 {
      has_bit(rest, at) == has_bit(differing, at)
    }

    at = masks.first_set_bit(rest)
    (was, now) = (@nodes[nodes.was][at], @nodes[nodes.now][at])
    if shift < 0 {
      prove @page(before, first + at) == was
      prove @page(after, first + at) == now
      pairs.push(PagePair { index: first + at, before: was, after: now })
    } else {
      @compare(before, after, Nodes { was, now, shift, number: first + at }, edit pairs)
    }

    prove @lists_up_to(pairs, before, after, shift, first + at + 1)
    rest = masks.clear_first_set_bit(rest)
  }
}

// Counts the indexes where two trees of one height differ, but stops once it has reached `limit`.
internal fn Forest.count_differing(self, before: Tree, after: Tree, limit: Int) -> Int {
  require before.shift == after.shift

  @count_below(before.root, after.root, before.shift, limit)
}

// allow(may-not-terminate): each call goes down a level, and a tree has at most ten.
fn Forest.count_below(self, was: NodeId, now: NodeId, shift: Int, limit: Int) -> Int {
  var rest = differing_children(@nodes[was], @nodes[now]), count = 0
  if shift == 0 { return rest.count_ones() }
  while rest != 0 and count < limit {
    at = masks.first_set_bit(rest)
    count += @count_below(@nodes[was][at], @nodes[now][at], shift - node_bits, limit - count)
    rest = masks.clear_first_set_bit(rest)
  }

  count
}

inline fn each_bit(mask: u64, visit: fn(Int)) {
  var rest = mask
  while rest != 0 {
    visit(masks.first_set_bit(rest))
    rest = masks.clear_first_set_bit(rest)
  }
}

// One child of the node that a tree would have if it were widened to `shift`.
inline fn Forest.widened_child(self, tree: Tree, node: NodeId, shift: Int, at: Int) -> NodeId {
  if shift <= tree.shift { @nodes[node][at] } else if at == 0 { node } else { blank }
}

simd fn differing_children(a: [u32; node_size], b: [u32; node_size]) -> u64 {
  claim every at in 0..node_size { has_bit(result, at) == (a[at] != b[at]) }

  masks.bitmask_x64(at => a[at] != b[at])
}
