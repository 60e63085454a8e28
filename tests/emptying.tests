// A branch gives up its pages as its entries go. test/stages.stet has the cases that are large.

import forkmap { Branch, Conflict, Difference, ForkMap }
import ./placed_keys { Placed, crowd }

// Starts a branch where each of the numbers below `count` is its own value.
fn numbers(edit map: ForkMap<Int, Int>, count: Int) -> Branch {
  branch = map.new_branch()
  for n in 0..count { map.put(branch, n, n) }
  branch
}

test "a branch that loses its only entry takes no pages" {
  var map = ForkMap<Text, Text>.new(each(8, 64, 4096), each(false, true))
  rooms = map.new_branch()
  map.put(rooms, "robot", "hall")
  expect map.page_count() == 1
  expect map.remove(rooms, "robot") == "hall" and map.page_count() == 0
}

test "a branch has no more pages than entries after each removal, and can be filled again" {
  var map = ForkMap<Int, Int>.new(each(8, 64, 1024), each(false, true))
  branch = numbers(edit map, 1000)
  map.reserve(branch, each(0, 20_000))
  if each(false, true) { map.release(map.fork(branch)) }
  pages_before = map.page_count()
  for n in 0..1000 {
    map.remove(branch, n)
    expect map.page_count() <= map.size(branch)
  }

  for n in 0..1000 { map.put(branch, n, 7) }
  expect map.page_count() == pages_before
  for n in 1000..3000 { map.put(branch, n, 7) }
  for n in 0..=3000 {
    expect map.get(branch, n) == if n < 3000 { 7 } else { none }
  }
}

// Nine keys fill their home page, and the last spills into the next. From group 1, it wraps around.
test "a page is given up when its last entry is shifted out of it" {
  group = each(u8(0), 1)
  var map = ForkMap<Placed, Int>.new(8)
  branch = crowd(edit map, group, 9)
  expect map.page_count() == 2
  map.remove(branch, Placed { group, id: 0 })
  expect map.page_count() == 1 and map.get(branch, Placed { group, id: 8 }) == 8
}

test "a page that's given up is counted until nothing else holds it" {
  remembers = each(false, true)
  var map = ForkMap<Int, Int>.new(8, remembers)
  base = numbers(edit map, each(3, 1000))
  pages_before = map.page_count()
  (first, second) = (map.fork(base), map.fork(base))
  for n in 0..map.size(base) {
    for trial in [first, second] { map.remove(trial, n) }
  }

  expect map.page_count() == pages_before and map.get(base, 2) == 2

  // A map that remembers still needs the base's entries, as the starting point of the two.
  map.release(base)
  expect map.page_count() == if remembers { pages_before } else { 0 }
  map.release(first)
  expect map.page_count() == 0
}

test "a merge that takes entries out gives up their pages" {
  remembers = each(false, true)
  var map = ForkMap<Int, Int>.new(8, remembers)
  base = numbers(edit map, 1000)
  (ours, theirs) = (map.fork(base), map.fork(base))
  for n in 3..1000 {
    map.remove(if n % 2 == 0 { ours } else { theirs }, n)
  }

  merge = if remembers { map.auto_merge(ours, theirs) } else { map.merge(base, ours, theirs) }
  :clean(merged) = merge else panic("expected no conflicts")
  for branch in [base, ours, theirs] { map.release(branch) }
  expect map.size(merged) == 3 and map.page_count() <= 3
}

test "a draft gives up the pages of conflicting keys that the base doesn't have" {
  var map = ForkMap<Int, Int>.new()
  base = map.new_branch()
  (ours, theirs) = (map.fork(base), map.fork(base))
  map.put(ours, 1, 1)
  map.put(theirs, 1, 2)
  :conflicted(draft, conflicts) = map.merge(base, ours, theirs) else panic("expected a conflict")
  expect conflicts.get(1) == Conflict { base: none, ours: 1, theirs: 2 }
  for branch in [ours, theirs] { map.release(branch) }
  expect map.size(draft) == 0 and map.page_count() == 0
}

test "a diff lists what a page held, after it has been given up and after it's written again" {
  var map = ForkMap<Placed, Int>.new(8)
  base = crowd(edit map, 0, 2)
  trial = map.fork(base)
  keys = List.filled_by(3, id => Placed { group: 0, id: u8(id) })
  removals = List.filled_by(2, id => Difference { key: keys[id], before: id, after: none })
  for key in keys { map.remove(trial, key) }
  expect map.diff(base, trial).sorted_by(change => change.key.id) == removals

  map.put(trial, keys[2], 2)
  expect map.diff(base, trial).sorted_by(change => change.key.id)
    == removals + [Difference { key: keys[2], before: none, after: 2 }]
}

test "a branch that's emptied keeps the room that it reserved" {
  var map = ForkMap<Int, Int>.new()
  base = numbers(edit map, 100)
  map.reserve(base, 5000)
  for n in 0..100 { map.remove(base, n) }
  for n in 0..6 { map.put(base, n, n) }
  trial = map.fork(base)
  for n in 6..5000 { map.put(trial, n, n) }

  // If the trial had grown, the six values that it inherited would all be compared.
  expect map.diff_by(base, trial, (_, _) => false).size == 5000 - 6
}
