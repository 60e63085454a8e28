import sim
import tasks

// Gives the tree a page of its own at this index, and returns it.
fn Forest.write(edit self, edit pool: Pool<Int, Int>, edit tree: Tree, index: Int) -> PageId {
  @own_page(edit pool, edit tree, index)
}

test "a write copies one path, and a release frees what no other tree holds" {
  var forest = Forest.new(), pool = Pool<Int, Int>.new(8), tree = Tree.new()
  forest.widen(edit tree, 1 << 18)
  for index in [0, 64, 200_000] { _ = forest.write(edit pool, edit tree, index) }
  expect forest.node_count() == 6 and pool.page_count() == 3

  var other = forest.share(tree)
  page = forest.write(edit pool, edit other, 64)
  expect forest.node_count() == 9 and pool.page_count() == 4
  expect forest.differing_pages(tree, other)
    == [PagePair { index: 64, before: forest.page_at(tree, 64), after: page }]

  forest.release(edit pool, tree)
  expect forest.node_count() == 6 and pool.page_count() == 3
  forest.release(edit pool, other)
  expect forest.node_count() == 0 and pool.page_count() == 0
}

test "a widened tree keeps its pages, and can be compared with a lower one" {
  page_count = each(65, 4096, 4097, 1 << 30)
  var forest = Forest.new(), pool = Pool<Int, Int>.new(8), low = Tree.new()
  first = forest.write(edit pool, edit low, 63)
  var high = forest.share(low)
  forest.widen(edit high, page_count)
  last = forest.write(edit pool, edit high, page_count - 1)
  expect forest.page_at(high, 63) == first and forest.page_at(high, page_count - 1) == last
  expect forest.page_at(high, 0) == pages.blank
  expect forest.differing_pages(low, high)
    == [PagePair { index: page_count - 1, before: pages.blank, after: last }]
  expect forest.differing_pages(high, low)
    == [PagePair { index: page_count - 1, before: last, after: pages.blank }]
}

test "a count of differing pages stops once it has reached its limit" {
  var forest = Forest.new(), pool = Pool<Int, Int>.new(8), tree = Tree.new()
  forest.widen(edit tree, 1 << 18)
  var other = forest.share(tree)
  for n in 0..200 { _ = forest.write(edit pool, edit other, 1000 * n) }
  limit = each(0, 1, 7, 199, 200, 201)
  expect forest.count_differing(tree, other, limit) == min(limit, 200)
  expect forest.count_differing(other, other, limit) == 0
}

test "a page is private only while no node above it is shared, at any level" {
  level = each(0..5)
  (page_count, far) = (1 << 30, 1 << (node_bits * level))
  var forest = Forest.new(), pool = Pool<Int, Int>.new(8), tree = Tree.new()
  forest.widen(edit tree, page_count)
  page = forest.write(edit pool, edit tree, 0)
  expect forest.private_page_at(tree, 0) == page

  var other = forest.share(tree)
  expect forest.private_page_at(tree, 0) is none

  // The two paths part at this level, so the nodes below it are still shared.
  written = forest.write(edit pool, edit other, far)
  expect forest.private_page_at(other, far) == written
  expect forest.private_page_at(tree, 0) == if level == 0 { page } else { none }

  forest.release(edit pool, other)
  expect forest.private_page_at(tree, 0) == page
}

// Whether a change to a copy of the forest is stopped.
fn is_change_stopped(forest: Forest, pool: Pool<Int, Int>, tree: Tree, index: Int) -> Bool {
  tasks.isolated(() => {
    var scratch = copy forest, scratch_pool = copy pool, changed = tree
    _ = scratch.write(edit scratch_pool, edit changed, index)
    false
  }) catch _ {
    true
  }
}

// Copying a path only leaves it shared if the forest is damaged. Here a leaf that's still in use is
// handed out as the root's copy, and then gains a reference as its own parent is copied.
test "a change to a directory is stopped if its path is still shared after it was copied" {
  var forest = Forest.new(), pool = Pool<Int, Int>.new(8), tree = Tree.new()
  forest.widen(edit tree, 1 << 18)
  for index in [0, 64] { _ = forest.write(edit pool, edit tree, index) }
  other = forest.share(tree)
  expect not is_change_stopped(forest, pool, other, 0)

  forest.free.push(forest.leaf_of(tree, 64))
  sim.allow_panics(1)
  expect is_change_stopped(forest, pool, other, 0)
}
