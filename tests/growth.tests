// Diffs and merges between a branch and one that has outgrown it, and branches that grow together.

import forkmap { Branch, Conflict, Difference, ForkMap }

// Starts a branch where each of the numbers below `count` is its own value.
fn numbers(edit map: ForkMap<Int, Int>, count: Int) -> Branch {
  branch = map.new_branch()
  for n in 0..count { map.put(branch, n, n) }
  branch
}

fn roomy_fork(edit map: ForkMap<Int, Int>, base: Branch, room: Size = 1000) -> Branch {
  roomy = map.fork(base)
  map.reserve(roomy, room)
  roomy
}

// Forks a branch, and sets one key to -1.
fn trial_of(edit map: ForkMap<Int, Int>, parent: Branch, key: Int) -> Branch {
  trial = map.fork(parent)
  map.put(trial, key, -1)
  trial
}

test "a diff lists a key that was added to a fork of a roomier branch" {
  var map = ForkMap<Int, Int>.new()
  base = numbers(edit map, each(10, 3))
  roomy = roomy_fork(edit map, base)
  trial = trial_of(edit map, roomy, 16)
  expect map.diff(base, trial) == [Difference { key: 16, before: none, after: -1 }]
  expect map.diff(trial, base) == [Difference { key: 16, before: -1, after: none }]
}

test "a merge keeps a key that was added to a fork of a roomier branch" {
  count = each(10, 3)
  var map = ForkMap<Int, Int>.new()
  base = numbers(edit map, count)
  roomy = roomy_fork(edit map, base)
  theirs = trial_of(edit map, roomy, 16)
  ours = map.fork(base)
  :clean(merged) = map.merge(base, ours, theirs) else panic("expected no conflicts")
  expect map.size(merged) == count + 1 and map.get(merged, 16) == -1
  for n in 0..count { expect map.get(merged, n) == n }
}

test "a merge reports a conflict with a fork of a roomier branch" {
  count = each(10, 3)
  var map = ForkMap<Int, Int>.new()
  base = numbers(edit map, count)
  roomy = roomy_fork(edit map, base)
  theirs = trial_of(edit map, roomy, 16)
  ours = map.fork(base)
  map.put(ours, 16, -2)
  :conflicted(draft, conflicts) = map.merge(base, ours, theirs) else panic("expected a conflict")
  expect conflicts.size == 1 and conflicts.get(16) == Conflict { base: none, ours: -2, theirs: -1 }
  expect map.size(draft) == count
  for n in 0..count { expect map.get(draft, n) == n }
}

test "a diff lists each key once after a branch has grown by having a key added" {
  var map = ForkMap<Int, Int>.new()
  base = numbers(edit map, 384)
  grown = map.fork(base)
  map.put(grown, 384, 384)
  trial = trial_of(edit map, grown, 16)
  expect map.diff(base, trial).sorted_by(difference => difference.key) == [
    Difference { key: 16, before: 16, after: -1 },
    Difference { key: 384, before: none, after: 384 },
  ]
}

test "whichever key a fork of a roomier branch changes, a diff lists it alone and once" {
  (count, room, trial_count) = each((100, 1000, 100), (20_000, 20_000, 1000))
  var map = ForkMap<Int, Int>.new()
  base = numbers(edit map, count)
  roomy = roomy_fork(edit map, base, room)
  for key in 0..trial_count {
    trial = trial_of(edit map, roomy, key)
    expect map.diff(base, trial) == [Difference { key, before: key, after: -1 }]
    map.release(trial)
  }
}

// Returns a base that's three quarters full, and a fork of it that will grow after `room` more
// keys.
fn nearly_out_of_slack(edit map: ForkMap<Int, Int>, room: Int) -> (Branch, Branch) {
  base = numbers(edit map, 12_288)
  crowded = map.fork(base)
  for n in 12_288..12_800 - room { map.put(crowded, n, n) }
  (base, crowded)
}

test "a trial that grows takes its parent and its siblings along, and they go on sharing" {
  var map = ForkMap<Int, Int>.new()
  (base, parent) = nearly_out_of_slack(edit map, 1)
  map.release(base)
  siblings = List.filled_by(20, key => trial_of(edit map, parent, key))
  trial = trial_of(edit map, parent, -1)

  // The array has 4,096 pages now, of which about 4% are blank. The other branches differ from the
  // trial in two keys at most.
  expect 3900 < map.page_count() <= 4096 + 21 * 4
  expect map.diff(parent, trial) == [Difference { key: -1, before: none, after: -1 }]
  for key, sibling in siblings {
    expect map.diff(parent, sibling) == [Difference { key, before: key, after: -1 }]
    expect map.size(sibling) == 12_799
  }

  expect map.branch_count() == 22
}

test "a trial that grows leaves alone the branches that aren't close to it" {
  var map = ForkMap<Int, Int>.new()
  (base, parent) = nearly_out_of_slack(edit map, 1)
  small = trial_of(edit map, base, -1)
  rewritten = map.fork(parent)
  for n in 0..200 { map.put(rewritten, n, -1) }
  orders = [base, small, rewritten].map(branch => keys_in_order(map, branch))
  _ = trial_of(edit map, parent, -1)
  expect [base, small, rewritten].map(branch => keys_in_order(map, branch)) == orders
}

fn keys_in_order(map: ForkMap<Int, Int>, branch: Branch) -> List<Int> {
  var keys = List<Int>()
  map.each(branch, (key, _) => keys.push(key))
  keys
}

test "a merge that has to grow halfway through keeps every change and conflict" {
  var map = ForkMap<Int, Int>.new()
  (_, base) = nearly_out_of_slack(edit map, 8)
  (ours, theirs) = (trial_of(edit map, base, 0), map.fork(base))
  map.remove(theirs, 0)
  for n in 1..=6 {
    map.put(ours, -n, n)
    map.put(theirs, -6 - n, 6 + n)
  }

  :conflicted(draft, conflicts) = map.merge(base, ours, theirs) else panic("expected a conflict")
  expect conflicts.size == 1 and conflicts.get(0) == Conflict { base: 0, ours: -1, theirs: none }
  expect map.diff(base, draft).sorted_by(difference => -difference.key)
    == List.filled_by(12, n => Difference { key: -1 - n, before: none, after: 1 + n })
  expect map.diff(base, ours).size == 7 and map.diff(base, theirs).size == 7
}

test "values with no equality of their own survive growing together" {
  var map = ForkMap<Int, F64>.new()
  parent = map.new_branch()
  for n in 0..12_288 { map.put(parent, n, 0.0) }
  trial = map.fork(parent)
  for n in 12_288..12_799 { map.put(trial, n, 0.0) }
  sibling = map.fork(trial)
  map.put(sibling, 1, -0.0)
  map.put(trial, -1, 0.0)
  expect map.get(sibling, 1)?.bits() == (-0.0).bits() and map.get(trial, 1)?.bits() == 0
}

test "the order of entries and the count of pages don't depend on a map's id" {
  runs = [1, 2].map(id => {
    var map = ForkMap<Int, Int>.with_id(id)
    (_, parent) = nearly_out_of_slack(edit map, 1)
    trials = List.filled_by(5, n => trial_of(edit map, parent, -1 - n))
    (map.page_count(), trials.map(trial => keys_in_order(map, trial)))
  })

  expect runs[0] == runs[1]
}
