// What a forest's claims mean, and the lemmas that they need.

part of trees

// A node has the same position in every tree that it's part of: the `number`th of those whose shift
// is `shift`. So no node is its own ancestor, and a leaf knows the indexes of its pages.
spec data Position { shift: Int, number: Int }

// How many references a node has. It's 0 for the blank node, and for one that's free.
pub spec fn Forest.count(self, node: Int) -> Int { @references.get(node) else 0 }

spec fn Forest.position(self, node: Int) -> Position {
  @positions.get(node) else Position { shift: 0, number: 0 }
}

spec fn Forest.children(self, node: Int) -> [u32; node_size] {
  @nodes.get(node) else [0; node_size]
}

spec fn Forest.child(self, node: Int, at: Int) -> u32 { @children(node).get(at) else 0 }

spec fn Forest.is_at(self, node: Int, shift: Int, number: Int) -> Bool {
  node == blank or (@count(node) > 0 and @position(node) == Position { shift, number })
}

// The node that a tree has at a position. Above its root, the root stands in at number 0.
spec fn Forest.node_at(self, tree: Tree, shift: Int, number: Int) -> NodeId {
  decreases tree.shift - shift

  if shift >= tree.shift {
    return if number == 0 { tree.root } else { blank }
  }

  @child(@node_at(tree, shift + node_bits, number / node_size), number % node_size)
}

// The page that a tree has at an index, by the plain walk from its root.
pub spec fn Forest.page(self, tree: Tree, index: Int) -> PageId {
  opaque

  @child(@node_at(tree, 0, index / node_size), index % node_size)
}

// The number of the node above this index that has this shift.
spec fn number_at(shift: Int, index: Int) -> Int {
  decreases shift + node_bits
  claim if index >= 0 { result >= 0 }

  if shift < 0 { index } else { number_at(shift - node_bits, index) / node_size }
}

// How many of a node's children are the page `id`, or else the node `id`.
spec fn Forest.held_by(self, node: Int, is_page: Bool, id: u32) -> Int {
  is_holder = @count(node) > 0 and (@position(node).shift == 0) == is_page
  if is_holder { @children(node).count_of(id) } else { 0 }
}

spec fn Forest.held_below(self, end: Int, is_page: Bool, id: u32) -> Int {
  decreases end
  claim result >= 0

  if end <= 0 {
    0
  } else {
    @held_below(end - 1, is_page, id) + @held_by(end - 1, is_page, id)
  }
}

// How many references all the nodes hold to the page `id`, or else the node `id`.
pub spec fn Forest.holders(self, is_page: Bool, id: u32) -> Int {
  opaque

  claim result >= 0

  @held_below(@references.size, is_page, id)
}

// The references to a node that no other node holds. Each belongs to a Tree.
pub spec fn Forest.spare(self, node: NodeId) -> Int { @count(node) - @holders(false, node) }

// The references to a page that no leaf holds.
pub spec fn Forest.spare_in<K: Hashed, V: Owned + Copy>(
  self,
  pool: Pool<K, V>,
  page: PageId,
) -> Int {
  pool.count(page) - @holders(true, page)
}

// A node's children are where they belong at this position, and its home bits tell the truth.
spec fn Forest.belongs_at(self, node: Int, shift: Int, number: Int) -> Bool {
  shift >= 0 and shift % node_bits == 0 and every at in 0..node_size {
    if shift > 0 {
      @is_at(@child(node, at), shift - node_bits, number * node_size + at)
    } else {
      not has_bit(@at_home.get(node) else 0, at) or @child(node, at) == number * node_size + at + 1
    }
  }
}

spec fn Forest.is_laid_out(self) -> Bool {
  1 <= @nodes.size <= 1 << 32
    and @references.size == @nodes.size
    and @at_home.size == @nodes.size
    and @positions.size == @nodes.size
    and @references[0] == 0
    and @at_home[0] == 0
    and (every at in 0..node_size { @child(blank, at) == 0 })
    and (every node in @free { 0 < node < @nodes.size and @count(node) == 0 })
    and every j in 0..@free.size, i in 0..j { @free[i] != @free[j] }
}

pub spec fn Forest.is_valid(self) -> Bool {
  @is_laid_out()
    and (every node: NodeId { node == blank or @spare(node) >= 0 })
    and every node: NodeId {
      if @count(node) > 0 {
        @belongs_at(node, @position(node).shift, @position(node).number)
      }
    }
}

// Both are valid, and the pool counts every page that a leaf holds.
pub spec fn Forest.is_valid_with<K: Hashed, V: Owned + Copy>(self, pool: Pool<K, V>) -> Bool {
  @is_valid()
    and pool.is_valid()
    and every page: PageId { page == pages.blank or @spare_in(pool, page) >= 0 }
}

spec fn Forest.fits(self, tree: Tree) -> Bool {
  tree.shift % node_bits == 0 and @is_at(tree.root, tree.shift, 0)
}

pub spec fn Tree.holds(self, node: NodeId) -> Bool { node != blank and @root == node }

pub spec fn Tree.is_blank(self) -> Bool { @root == blank }

// The root has a reference for this tree.
pub spec fn Forest.has(self, tree: Tree) -> Bool {
  @fits(tree) and (tree.root == blank or @spare(tree.root) >= 1)
}

// There's a reference for `other`, apart from the one for `tree`.
pub spec fn Forest.has_beside(self, other: Tree, tree: Tree) -> Bool {
  @has(other) and (not tree.holds(other.root) or @spare(other.root) >= 2)
}

// A tree has the pages that `was` had in an earlier forest.
pub spec fn Forest.has_pages_of(self, tree: Tree, earlier: Forest, was: Tree) -> Bool {
  every index: Size { @page(tree, index) == earlier.page(was, index) }
}

// Every tree of an earlier forest is still here, with the same pages.
spec fn Forest.keeps_trees_of(self, earlier: Forest) -> Bool {
  every other: Tree {
    if earlier.fits(other) { @fits(other) and @has_pages_of(other, earlier, other) }
  }
}

// `tree` has taken the place of `was`, and every other tree has the pages that it had.
pub spec fn Forest.has_only_changed(self, tree: Tree, earlier: Forest, was: Tree) -> Bool {
  @has(tree)
    and (every node: NodeId {
      node == blank
        or @spare(node) == earlier.spare(node) - Int(was.holds(node)) + Int(tree.holds(node))
    })
    and every other: Tree {
      if earlier.has_beside(other, was) { @fits(other) and @has_pages_of(other, earlier, other) }
    }
}

// The two have changed together, so each page has as many references from outside the trees.
pub spec fn Forest.has_same_spare_pages<K: Hashed, V: Owned + Copy>(
  self,
  pool: Pool<K, V>,
  earlier: Forest,
  earlier_pool: Pool<K, V>,
) -> Bool {
  every page: PageId {
    page == pages.blank or @spare_in(pool, page) == earlier.spare_in(earlier_pool, page)
  }
}

// `tree` has taken the place of `was`, and no page has changed in any tree.
spec fn Forest.has_only_copied_nodes<K: Hashed, V: Owned + Copy>(
  self,
  pool: Pool<K, V>,
  tree: Tree,
  earlier: Forest,
  earlier_pool: Pool<K, V>,
  was: Tree,
) -> Bool {
  @is_valid_with(pool)
    and @has_only_changed(tree, earlier, was)
    and @has_pages_of(tree, earlier, was)
    and @has_same_spare_pages(pool, earlier, earlier_pool)
    and pool.has_only_freed(earlier_pool)
    and pool.has_only_added(earlier_pool)
}

// Some counts have fallen, and only nodes that were in use have been freed.
spec fn Forest.has_only_released(self, earlier: Forest) -> Bool {
  @nodes == earlier.nodes
    and @positions == earlier.positions
    and (every node: NodeId { @count(node) <= earlier.count(node) })
    and every node in @free { earlier.free.has(node) or earlier.count(node) > 0 }
}

// `node` is a new copy of `original`, and the other nodes are as they were.
spec fn Forest.has_only_added(
  self,
  earlier: Forest,
  node: NodeId,
  original: NodeId,
  position: Position,
) -> Bool {
  earlier.count(node) == 0
    and @count(node) == 1
    and @position(node) == position
    and @children(node) == earlier.children(original)
    and (every other: NodeId { other == node or @has_same_node(earlier, other) })
    and every other: NodeId { @count(other) >= earlier.count(other) }
}

spec fn Forest.has_nodes(self, before: Tree, after: Tree, nodes: Nodes) -> Bool {
  nodes.shift >= 0
    and nodes.shift % node_bits == 0
    and nodes.number >= 0
    and nodes.was == @node_at(before, nodes.shift, nodes.number)
    and nodes.now == @node_at(after, nodes.shift, nodes.number)
}

// This node and all those above it have one reference each.
spec fn Forest.is_private(self, tree: Tree, shift: Int, number: Int) -> Bool {
  decreases tree.shift - shift

  @count(@node_at(tree, shift, number)) == 1
    and (shift >= tree.shift or @is_private(tree, shift + node_bits, number / node_size))
}

// A node is in use in both forests or in neither, and is the same if it is.
spec fn Forest.has_same_node(self, earlier: Forest, node: Int) -> Bool {
  (@count(node) > 0) == (earlier.count(node) > 0)
    and if @count(node) > 0 {
      @position(node) == earlier.position(node)
        and @children(node) == earlier.children(node)
        and @at_home.get(node) == earlier.at_home.get(node)
    }
}

// The list has each index where two trees differ, once, as far as the node at this position.
spec fn Forest.lists_up_to(
  self,
  pairs: [PagePair],
  before: Tree,
  after: Tree,
  shift: Int,
  number: Int,
) -> Bool {
  (every pair in pairs {
    pair.before == @page(before, pair.index) and pair.after == @page(after, pair.index)
  })
    and every index: Size {
      times_listed(pairs, index)
        == Int(number_at(shift, index) < number and @page(before, index) != @page(after, index))
    }
}

pub spec fn times_listed(pairs: [PagePair], index: Int) -> Int {
  pairs.count(pair => pair.index == index)
}

// Counting

proof fn held_below_differs_at(a: Forest, b: Forest, node: Int, end: Int, is_page: Bool, id: u32) {
  require node >= 0, every other: NodeId { other == node or b.has_same_node(a, other) }
  require end <= 1 << 32
  decreases end
  claim b.held_below(end, is_page, id) - a.held_below(end, is_page, id)
    == if node < end { b.held_by(node, is_page, id) - a.held_by(node, is_page, id) } else { 0 }

  if end > 0 { held_below_differs_at(a, b, node, end - 1, is_page, id) }
}

proof fn nothing_is_held_past_the_end(forest: Forest, end: Int, is_page: Bool, id: u32) {
  require end >= forest.references.size
  decreases end
  claim forest.held_below(end, is_page, id) == forest.holders(is_page, id)

  if end > forest.references.size { nothing_is_held_past_the_end(forest, end - 1, is_page, id) }
}

// If only one node has changed, the totals change by what it holds.
proof fn one_node_changed(a: Forest, b: Forest, node: NodeId) {
  require a.references.size <= 1 << 32, b.references.size <= 1 << 32
  require every other: NodeId { other == node or b.has_same_node(a, other) }
  claim every is_page: Bool, id: u32 {
    b.holders(is_page, id)
      == a.holders(is_page, id) - a.held_by(node, is_page, id) + b.held_by(node, is_page, id)
  } by {
    end = max(a.references.size, b.references.size)
    nothing_is_held_past_the_end(a, end, is_page, id)
    held_below_differs_at(a, b, node, end, is_page, id)
  }
}

// Each child of a node that's in use is counted.
proof fn child_is_counted(forest: Forest, node: NodeId, at: Int) {
  require forest.count(node) > 0, 0 <= at < node_size

  spec id = forest.child(node, at)
  spec is_page = forest.position(node).shift == 0
  claim forest.holders(is_page, id) >= 1

  unfold forest.holders(is_page, id)
}

proof fn children_are_counted(forest: Forest) {
  claim every node: NodeId {
    every at in 0..node_size {
      if forest.count(node) > 0 {
        forest.holders(forest.position(node).shift == 0, forest.child(node, at)) >= 1
      }
    }
  }
}

// What's in two places is counted twice.
proof fn twice_held(forest: Forest, a: NodeId, a_at: Int, b: NodeId, b_at: Int) {
  require forest.count(a) > 0, forest.count(b) > 0, 0 <= a_at < node_size, 0 <= b_at < node_size
  require forest.position(a).shift == forest.position(b).shift
  require forest.child(a, a_at) == forest.child(b, b_at), a != b or a_at != b_at

  spec id = forest.child(a, a_at)
  spec is_page = forest.position(a).shift == 0
  claim forest.holders(is_page, id) >= 2

  unfold forest.holders(is_page, id)
}

// Walking down a tree

proof fn shifting_gives_the_number(shift: Int, index: Size) {
  require -node_bits <= shift < 60, shift % node_bits == 0
  decreases shift + node_bits
  claim number_at(shift, index) == index >> (shift + node_bits)

  if shift >= 0 { shifting_gives_the_number(shift - node_bits, index) }
}

proof fn node_is_in_position(forest: Forest, tree: Tree, shift: Int, number: Int) {
  require forest.is_valid(), forest.fits(tree), number >= 0
  require 0 <= shift <= tree.shift, shift % node_bits == 0
  decreases tree.shift - shift
  claim forest.is_at(forest.node_at(tree, shift, number), shift, number)

  if shift < tree.shift {
    node_is_in_position(forest, tree, shift + node_bits, number / node_size)
  }
}

// Two trees with the same node have the same pages below it.
proof fn same_node_has_same_page(forest: Forest, a: Tree, b: Tree, shift: Int, index: Size) {
  require forest.is_valid(), forest.fits(a), forest.fits(b), shift >= 0, shift % node_bits == 0

  spec number = number_at(shift, index)

  require forest.node_at(a, shift, number) == forest.node_at(b, shift, number)
  decreases shift

  claim forest.page(a, index) == forest.page(b, index)

  if shift > 0 {
    if shift <= a.shift { node_is_in_position(forest, a, shift, number) }
    same_node_has_same_page(forest, a, b, shift - node_bits, index)
  }
}

// Below a blank node, every page is blank.
proof fn blank_node_has_blank_page(forest: Forest, tree: Tree, shift: Int, index: Size) {
  require forest.is_laid_out(), 0 <= shift <= tree.shift, shift % node_bits == 0
  require forest.node_at(tree, shift, number_at(shift, index)) == blank
  decreases shift
  claim forest.node_at(tree, 0, index / node_size) == blank
  claim forest.page(tree, index) == pages.blank

  if shift > 0 {
    blank_node_has_blank_page(forest, tree, shift - node_bits, index)
  }
}

pub proof fn blank_tree_has_blank_pages(forest: Forest, tree: Tree) {
  require forest.is_valid(), forest.has(tree), tree.is_blank()
  claim every index: Size { forest.page(tree, index) == pages.blank } by {
    blank_node_has_blank_page(forest, tree, tree.shift, index)
  }
}

// A page of a tree is held by a leaf.
pub proof fn page_is_counted(forest: Forest, tree: Tree, index: Size) {
  require forest.is_valid(), forest.has(tree)
  claim forest.page(tree, index) == pages.blank
    or forest.holders(true, forest.page(tree, index)) >= 1

  leaf = forest.node_at(tree, 0, index / node_size)
  node_is_in_position(forest, tree, 0, index / node_size)
  if leaf != blank { child_is_counted(forest, leaf, index % node_size) }
}

// No tree with another root leads to a private node.
proof fn private_node_has_one_root(
  forest: Forest,
  tree: Tree,
  other: Tree,
  shift: Int,
  number: Int,
) {
  require forest.is_valid(), forest.has(tree), forest.has(other), number >= 0
  require 0 <= shift <= min(tree.shift, other.shift), shift % node_bits == 0
  require forest.is_private(tree, shift, number)
  require forest.node_at(other, shift, number) == forest.node_at(tree, shift, number)
  decreases tree.shift - shift
  claim other.root == tree.root and forest.count(tree.root) == 1

  (above, at) = (number / node_size, number % node_size)
  parent = forest.node_at(tree, shift + node_bits, above)
  other_parent = forest.node_at(other, shift + node_bits, above)
  if shift < tree.shift {
    node_is_in_position(forest, tree, shift + node_bits, above)
    child_is_counted(forest, parent, at)
  }

  if shift < other.shift {
    node_is_in_position(forest, other, shift + node_bits, above)
    child_is_counted(forest, other_parent, at)
  }

  if shift < tree.shift and shift < other.shift {
    if parent != other_parent {
      twice_held(forest, parent, at, other_parent, at)
    } else {
      private_node_has_one_root(forest, tree, other, shift + node_bits, above)
    }
  }
}

// A page that only a private leaf holds is nowhere else, in that tree or any other.
proof fn private_page_has_one_place(
  forest: Forest,
  tree: Tree,
  index: Size,
  other: Tree,
  at: Size,
) {
  require forest.is_valid(), forest.has(tree), forest.has(other)
  require forest.is_private(tree, 0, index / node_size)

  spec page = forest.page(tree, index)
  claim if page != pages.blank
      and forest.holders(true, page) == 1
      and forest.page(other, at) == page {
    other.root == tree.root and at == index and forest.count(tree.root) == 1
  } by {
    leaf = forest.node_at(tree, 0, index / node_size)
    other_leaf = forest.node_at(other, 0, at / node_size)
    node_is_in_position(forest, tree, 0, index / node_size)
    node_is_in_position(forest, other, 0, at / node_size)
    if leaf != other_leaf or index % node_size != at % node_size {
      twice_held(forest, leaf, index % node_size, other_leaf, at % node_size)
    } else {
      private_node_has_one_root(forest, tree, other, 0, index / node_size)
    }
  }
}

// Changing a tree

// Each node that's in use in both forests has the same children, apart from one child of one node.
spec fn Forest.has_same_links(self, earlier: Forest, node: NodeId, at: Int) -> Bool {
  every parent: NodeId {
    every k in 0..node_size {
      if parent == blank or (earlier.count(parent) > 0 and @count(parent) > 0) {
        (parent == node and k == at) or @child(parent, k) == earlier.child(parent, k)
      }
    }
  }
}

// `now` is `was`, or else it's the copy and `was` is the original.
spec fn stands_for(now: NodeId, was: NodeId, twin: NodeId, original: NodeId) -> Bool {
  now == was or (now == twin and was == original)
}

// `twin` is a copy of `original`, and may have taken its place in some nodes above the leaves.
spec fn Forest.has_only_copied(self, earlier: Forest, twin: NodeId, original: NodeId) -> Bool {
  (every k in 0..node_size { @child(twin, k) == earlier.child(original, k) })
    and every parent: NodeId {
      every k in 0..node_size {
        if parent == blank or (earlier.count(parent) > 0 and @count(parent) > 0) {
          @child(parent, k) == earlier.child(parent, k)
            or (parent != blank
              and earlier.position(parent).shift > 0
              and @child(parent, k) == twin
              and earlier.child(parent, k) == original)
        }
      }
    }
}

// `now` starts as `was` did, though it may be taller.
spec fn Forest.has_top_of(self, now: Tree, was: Tree, twin: NodeId, original: NodeId) -> Bool {
  now.shift >= was.shift
    and stands_for(@node_at(now, was.shift, 0), was.root, twin, original)
    and every number: Size { number == 0 or @node_at(now, was.shift, number) == blank }
}

proof fn copying_keeps_node(
  a: Forest,
  was: Tree,
  b: Forest,
  now: Tree,
  twin: NodeId,
  original: NodeId,
  shift: Int,
  number: Size,
) {
  require a.is_valid(), a.fits(was), b.is_valid(), b.fits(now)
  require b.has_only_copied(a, twin, original), b.has_top_of(now, was, twin, original)
  require 0 <= shift <= was.shift, shift % node_bits == 0
  decreases was.shift - shift
  claim stands_for(b.node_at(now, shift, number), a.node_at(was, shift, number), twin, original)

  if shift < was.shift {
    copying_keeps_node(a, was, b, now, twin, original, shift + node_bits, number / node_size)
    node_is_in_position(a, was, shift + node_bits, number / node_size)
    node_is_in_position(b, now, shift + node_bits, number / node_size)
  }
}

proof fn copying_keeps_pages(
  a: Forest,
  was: Tree,
  b: Forest,
  now: Tree,
  twin: NodeId,
  original: NodeId,
) {
  require a.is_valid(), a.fits(was), b.is_valid(), b.fits(now)
  require b.has_only_copied(a, twin, original), b.has_top_of(now, was, twin, original)
  claim b.has_pages_of(now, a, was)

  prove every index: Size { b.page(now, index) == a.page(was, index) } by {
    copying_keeps_node(a, was, b, now, twin, original, 0, index / node_size)
    node_is_in_position(a, was, 0, index / node_size)
    node_is_in_position(b, now, 0, index / node_size)
  }
}

proof fn copying_keeps_trees(a: Forest, b: Forest, twin: NodeId, original: NodeId) {
  require a.is_valid(), b.is_valid(), b.has_only_copied(a, twin, original)
  claim every tree: Tree {
    if a.fits(tree) and b.fits(tree) { b.has_pages_of(tree, a, tree) }
  } by {
    copying_keeps_pages(a, tree, b, tree, twin, original)
  }
}

// Changing a leaf doesn't move any node.
proof fn writing_keeps_node(
  a: Forest,
  b: Forest,
  leaf: NodeId,
  at: Int,
  tree: Tree,
  shift: Int,
  number: Size,
) {
  require a.is_valid(), a.fits(tree), a.count(leaf) > 0, a.position(leaf).shift == 0
  require b.references == a.references, b.has_same_links(a, leaf, at)
  require 0 <= shift <= tree.shift, shift % node_bits == 0
  decreases tree.shift - shift
  claim b.node_at(tree, shift, number) == a.node_at(tree, shift, number)

  if shift < tree.shift {
    writing_keeps_node(a, b, leaf, at, tree, shift + node_bits, number / node_size)
    node_is_in_position(a, tree, shift + node_bits, number / node_size)
  }
}

// Changing a page of a private leaf changes that one index, in trees with that one root.
proof fn writing_changes_one_page(
  a: Forest,
  b: Forest,
  tree: Tree,
  index: Size,
  other: Tree,
  at: Size,
) {
  spec leaf = a.node_at(tree, 0, index / node_size)

  require a.is_valid(), a.has(tree), a.has(other), a.is_private(tree, 0, index / node_size)
  require b.references == a.references, b.has_same_links(a, leaf, index % node_size)

  claim b.page(other, at)
    == if other.root == tree.root and at == index {
      b.child(leaf, index % node_size)
    } else {
      a.page(other, at)
    }

  claim a.count(tree.root) == 1

  unfold b.page(other, at)
  node_is_in_position(a, tree, 0, index / node_size)
  node_is_in_position(a, other, 0, at / node_size)
  private_node_has_one_root(a, tree, tree, 0, index / node_size)
  writing_keeps_node(a, b, leaf, index % node_size, other, 0, at / node_size)
}
