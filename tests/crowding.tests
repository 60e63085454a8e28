// Callers put what `each` or a diff hands out into another branch, and so does a merge. The order
// mustn't pile those entries up in one part of that branch's array, at any size that it passes.

import forkmap { ForkMap }
import /hashing { Hashed }

// How many full groups the keys pass, in all, as they're put in an array of this many groups.
fn groups_passed(keys: [Int], group_count: Int) -> Int {
  var arrivals = List.filled(group_count, 0), passing = 0, total = 0
  for key in keys { arrivals[Int(key.hash(0) / 8 % u64(group_count))] += 1 }
  for count in arrivals {
    passing = max(passing + count - 8, 0)
    total += passing
  }

  total
}

// An array is most crowded just before it grows, when it has six keys for each group.
fn expect_no_pile(keys: [Int]) {
  var group_count = 1
  while 6 * group_count <= keys.size {
    expect groups_passed(keys[..6 * group_count], group_count) <= 4 * 6 * group_count
    group_count *= 2
  }
}

test "entries are handed out in an order that's cheap to put in, whatever the size of a page" {
  var map = ForkMap<Int, Int>.new(each(8, 64, 256, 512, 4096, 1 << 15))
  (empty, full) = (map.new_branch(), map.new_branch())
  map.reserve(full, each(0, 100_000))
  for n in 0..each(26_000, 40_000) { map.put(full, n, n) }

  var visited = List<Int>()
  map.each(full, (key, _) => visited.push(key))
  expect_no_pile(visited)
  expect_no_pile(map.diff(empty, full).map(difference => difference.key))
}
