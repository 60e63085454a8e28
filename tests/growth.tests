// Diffs and merges between a branch and one that has outgrown it.

import forkmap { Branch, Conflict, Difference, ForkMap }

// Starts a branch where each of the numbers below `count` is its own value.
fn numbers(edit map: ForkMap<Int, Int>, count: Int) -> Branch {
  branch = map.new_branch()
  for n in 0..count { map.put(branch, n, n) }
  branch
}

fn roomy_fork(edit map: ForkMap<Int, Int>, base: Branch, room: Size = 1000) -> Branch {
  roomy = map.fork(base)
  map.reserve(roomy, room)
  roomy
}

// Forks a branch, and sets one key to -1.
fn trial_of(edit map: ForkMap<Int, Int>, parent: Branch, key: Int) -> Branch {
  trial = map.fork(parent)
  map.put(trial, key, -1)
  trial
}

test "a diff lists a key that was added to a fork of a roomier branch" {
  var map = ForkMap<Int, Int>.new()
  base = numbers(edit map, each(10, 3))
  roomy = roomy_fork(edit map, base)
  trial = trial_of(edit map, roomy, 16)
  expect map.diff(base, trial) == [Difference { key: 16, before: none, after: -1 }]
  expect map.diff(trial, base) == [Difference { key: 16, before: -1, after: none }]
}

test "a merge keeps a key that was added to a fork of a roomier branch" {
  count = each(10, 3)
  var map = ForkMap<Int, Int>.new()
  base = numbers(edit map, count)
  roomy = roomy_fork(edit map, base)
  theirs = trial_of(edit map, roomy, 16)
  ours = map.fork(base)
  :clean(merged) = map.merge(base, ours, theirs) else panic("expected no conflicts")
  expect map.size(merged) == count + 1 and map.get(merged, 16) == -1
  for n in 0..count { expect map.get(merged, n) == n }
}

test "a merge reports a conflict with a fork of a roomier branch" {
  count = each(10, 3)
  var map = ForkMap<Int, Int>.new()
  base = numbers(edit map, count)
  roomy = roomy_fork(edit map, base)
  theirs = trial_of(edit map, roomy, 16)
  ours = map.fork(base)
  map.put(ours, 16, -2)
  :conflicted(draft, conflicts) = map.merge(base, ours, theirs) else panic("expected a conflict")
  expect conflicts.size == 1 and conflicts.get(16) == Conflict { base: none, ours: -2, theirs: -1 }
  expect map.size(draft) == count
  for n in 0..count { expect map.get(draft, n) == n }
}

test "a diff lists each key once after a branch has grown by having a key added" {
  var map = ForkMap<Int, Int>.new()
  base = numbers(edit map, 384)
  grown = map.fork(base)
  map.put(grown, 384, 384)
  trial = trial_of(edit map, grown, 16)
  expect map.diff(base, trial).sorted_by(difference => difference.key) == [
    Difference { key: 16, before: 16, after: -1 },
    Difference { key: 384, before: none, after: 384 },
  ]
}

test "whichever key a fork of a roomier branch changes, a diff lists it alone and once" {
  (count, room, trial_count) = each((100, 1000, 100), (20_000, 20_000, 1000))
  var map = ForkMap<Int, Int>.new()
  base = numbers(edit map, count)
  roomy = roomy_fork(edit map, base, room)
  for key in 0..trial_count {
    trial = trial_of(edit map, roomy, key)
    expect map.diff(base, trial) == [Difference { key, before: key, after: -1 }]
    map.release(trial)
  }
}
