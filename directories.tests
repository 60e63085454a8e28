// Compares directories with the plain version, which is a list of page ids for each.

import random

const page_count = 128

type Twin { id: DirectoryId, pages: List<PageId> }

fn expect_exact_pages(directories: Directories<Int, Int>, twins: [Twin]) {
  var seen = Set.of([pages.blank])
  for twin in twins {
    expect List.filled_by(page_count, index => directories.page_at(twin.id, index)) == twin.pages
    seen.extend(twin.pages)
  }

  expect directories.pool.page_count() == seen.size - 1
}

test "the pages in use are exactly those that some directory can see" (seed: u64) {
  var rng = random.new(seed), directories = Directories.new(Pool<Int, Int>.new(8))
  root = directories.add()
  directories.widen(root, page_count)
  var twins: List<Twin> = [Twin { id: root, pages: List.filled(page_count, pages.blank) }]
  for _ in 0..150 {
    at = rng.below(twins.size)
    id = twins[at].id
    match rng.below(12) {
      0..=1 => twins.push(Twin { id: directories.fork(id), pages: twins[at].pages })
      2 => twins.push(Twin { id: directories.fork_as_it_is(id), pages: twins[at].pages })
      3..=5 if twins.size > 1 => directories.release(twins.swap_remove(at).id)
      6..=7 => {
        // No page here has an entry, so this write leaves one empty.
        index = 21 * rng.below(3)
        directories.own_page(id, index)
        _ = directories.replace_slot(id, 8 * index, 0, :vacant)
        twins[at].pages[index] = pages.blank
      }
      else => {
        // Most writes go to the same few pages, and now and then a run overfills the patches.
        start = 21 * rng.below(3)
        for index in start..start + if rng.below(30) == 0 { max_patches + 2 } else { 1 } {
          (was, now) = (twins[at].pages[index], directories.own_page(id, index))
          is_shared = twins.count(twin => twin.pages[index] == was) > 1
          expect (now != was) == (is_shared or was == pages.blank)
          twins[at].pages[index] = now
        }
      }
    }

    expect_exact_pages(directories, twins)
    (before, after) = (rng.below(twins.size), rng.below(twins.size))
    pairs = List.filled_by(page_count, index => {
      PagePair { index, before: twins[before].pages[index], after: twins[after].pages[index] }
    })

    expected = pairs.filter(pair => pair.before != pair.after)
    found = directories.differing_pages(twins[before].id, twins[after].id)
    expect found.size == expected.size and Set.of(found) == Set.of(expected)
    for limit in [0, 1, 2, 5, 65, page_count] {
      expect directories.count_differing(twins[before].id, twins[after].id, limit)
        == min(expected.size, limit)
    }
  }

  for twin in twins { directories.release(twin.id) }
  expect directories.pool.page_count() == 0 and directories.forest.node_count() == 0
}

// A directory's size, and the pages that it has written.
type SparseTwin { id: DirectoryId, page_count: Size, pages: Map<Int, PageId> }

fn SparseTwin.page_at(self, index: Int) -> PageId { @pages.get(index) else pages.blank }

// These are the first and last pages of trees with one to five levels, so many of them differ only
// in bits that a lower tree has no use for.
const far_indexes = [0, 63, 64, 4095, 4096, (1 << 18) - 1, 1 << 18, (1 << 24) - 1, 1 << 24]

test "directories of any sizes differ exactly where their pages do" (seed: u64) {
  var rng = random.new(seed), directories = Directories.new(Pool<Int, Int>.new(8))
  var twins: List<SparseTwin> = [SparseTwin { id: directories.add(), page_count: 1, pages: Map() }]
  for _ in 0..60 {
    at = rng.below(twins.size)
    id = twins[at].id
    index = far_indexes[rng.below(far_indexes.size)]
    match rng.below(10) {
      0..=1 => twins.push(SparseTwin { ..twins[at], id: directories.fork(id) })
      2 => twins.push(SparseTwin { ..twins[at], id: directories.fork_as_it_is(id) })
      3..=4 if twins.size > 1 => directories.release(twins.swap_remove(at).id)
      _ if index < twins[at].page_count => {
        twins[at].pages[index] = directories.own_page(id, index, is_dense: index <= 4096)
      }
      else => {
        twins[at].page_count = twins[at].page_count << (1 + rng.below(12))
        directories.widen(id, twins[at].page_count)
      }
    }

    before = twins[rng.below(twins.size)]
    for after in twins {
      pairs = far_indexes.map(far => PagePair {
        index: far,
        before: before.page_at(far),
        after: after.page_at(far),
      })

      expected = pairs.filter(pair => pair.before != pair.after)
      found = directories.differing_pages(before.id, after.id)
      expect found.size == expected.size and Set.of(found) == Set.of(expected)
      expect far_indexes.all(far => directories.page_at(after.id, far) == after.page_at(far))
    }
  }
}

test "a fork that's written and released copies no node" {
  var directories = Directories.new(Pool<Int, Int>.new(8))
  parent = directories.add()
  _ = directories.own_page(parent, 5)
  trials = List.filled_by(3, _ => directories.fork(parent))
  for trial in trials { _ = directories.own_page(trial, 5) }
  expect directories.forest.node_count() == 1 and directories.pool.page_count() == 4
}

test "a page is kept while any of its groups has an entry" {
  var directories = Directories.new(Pool<Int, Int>.new(32))
  (id, slot) = (directories.add(), each(32, 47, 63))
  page = directories.own_page(id, 1)
  _ = directories.replace_slot(id, slot, 1, Slot.of(1, 1))
  _ = directories.replace_slot(id, 50, 0, :vacant)
  expect directories.page_at(id, 1) == page

  _ = directories.replace_slot(id, slot, 0, :vacant)
  expect directories.page_at(id, 1) == pages.blank and directories.pool.page_count() == 0
}

test "a fork that gives up a page that it had copied copies no node" {
  var directories = Directories.new(Pool<Int, Int>.new(8))
  parent = directories.add()
  _ = directories.own_page(parent, 5)
  trial = directories.fork(parent)
  _ = directories.own_page(trial, 5)
  _ = directories.replace_slot(trial, 8 * 5, 0, :vacant)
  expect directories.forest.node_count() == 1 and directories.pool.page_count() == 1
}

test "a patch that wasn't given a copy of its page doesn't count as private" {
  var directories = Directories.new(Pool<Int, Int>.new(8))
  parent = directories.add()
  page = directories.own_page(parent, 5)
  trial = directories.fork(parent)
  directories.all[trial].add_patch(Patch { index: 5, page, hidden: page })
  expect directories.private_page_at(trial, 5) is none
}
