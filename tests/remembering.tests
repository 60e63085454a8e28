// A map that remembers where its branches came from.

import forkmap { Branch, Conflict, ForkMap }

type Facts = ForkMap<Text, Int>

// Starts a branch with these entries.
fn root_with(edit map: Facts, entries: [(Text, Int)]) -> Branch {
  branch = map.new_branch()
  for (key, value) in entries { map.put(branch, key, value) }
  branch
}

// Forks a branch, and sets one key.
fn trial_of(edit map: Facts, parent: Branch, key: Text, value: Int) -> Branch {
  trial = map.fork(parent)
  map.put(trial, key, value)
  trial
}

fn listed(map: Facts, branch: Branch) -> Text {
  var entries = List<Text>()
  map.each(branch, (key, value) => entries.push("{key}={value}"))
  entries.sorted().join(" ")
}

fn clean_merge(edit map: Facts, ours: Branch, theirs: Branch) -> Branch {
  :clean(merged) = map.auto_merge(ours, theirs) else panic("expected no conflicts")
  merged
}

// The entries of a merge that has to be clean.
fn merged_entries(edit map: Facts, ours: Branch, theirs: Branch) -> Text {
  merged = clean_merge(edit map, ours, theirs)
  listed(map, merged)
}

// The draft of a merge whose only conflict has to be this one, on "a".
fn draft_of(edit map: Facts, ours: Branch, theirs: Branch, conflict: Conflict<Int>) -> Branch {
  :conflicted(draft, conflicts) = map.auto_merge(ours, theirs) else panic("expected a conflict")
  expect conflicts.size == 1 and conflicts.get("a") == conflict
  draft
}

test "a starting point has the entries that it had then, and is a branch like any other" {
  var map = Facts.new(remembers: true)
  base = root_with(edit map, [("a", 1)])
  trial = trial_of(edit map, base, "b", 1)
  map.put(base, "a", 2)
  start = map.starting_point(base, trial)
  expect listed(map, start) == "a=1" and map.size(start) == 1 and map.branch_count() == 3
  expect map.diff(start, trial).size == 1

  map.put(start, "a", 3)
  again = map.starting_point(trial, base)
  expect listed(map, again) == "a=1"
  expect listed(map, base) == "a=2" and listed(map, trial) == "a=1 b=1"
}

test "a remembered state keeps its pages until no call could need it, and isn't a branch" {
  var map = Facts.new(remembers: true)
  root = root_with(edit map, [("a", 1)])
  (x, y) = (trial_of(edit map, root, "a", 2), trial_of(edit map, root, "a", 3))
  map.release(root)
  expect map.branch_count() == 2 and not map.has_branch(root) and map.page_count() == 3
  map.release(x)
  expect map.branch_count() == 1 and map.page_count() == 1
  map.release(y)
  expect map.branch_count() == 0 and map.page_count() == 0
}

test "new branches are unrelated, even if they have the same entries" {
  var map = Facts.new(remembers: true)
  (x, y) = (root_with(edit map, [("a", 1)]), root_with(edit map, [("a", 1)]))
  expect map.starting_point(x, y) fails :unrelated
  expect map.auto_merge(x, y) fails :unrelated
  expect map.branch_count() == 2 and map.page_count() == 2
}

test "merging a trial back doesn't undo what the base has done since" {
  var map = ForkMap<Text, Text>.new(remembers: true)
  base = map.new_branch()
  map.put(base, "robot", "hall")
  trial = map.fork(base)
  map.put(trial, "door", "open")
  map.put(base, "robot", "dock")
  for _ in 0..2 {
    for (ours, theirs) in [(base, trial), (trial, base)] {
      :clean(merged) = map.auto_merge(ours, theirs) else panic("expected no conflicts")
      expect map.get(merged, "robot") == "dock" and map.get(merged, "door") == "open"
      expect map.size(merged) == 2
    }

    start = map.starting_point(base, trial)
    expect map.size(start) == 1 and map.get(start, "robot") == "hall"
    map.put(start, "robot", "roof")
  }
}

test "siblings and cousins merge after their parents have been released" {
  var map = Facts.new(remembers: true)
  root = root_with(edit map, [("a", 1), ("b", 1)])
  p = trial_of(edit map, root, "a", 2)
  (x, y) = (trial_of(edit map, p, "a", 1), trial_of(edit map, p, "b", 2))
  z = trial_of(edit map, root, "a", 3)
  map.release(root)
  map.release(p)
  expect map.branch_count() == 3
  expect merged_entries(edit map, x, y) == "a=1 b=2"
  expect merged_entries(edit map, x, z) == "a=3 b=1"
  draft = draft_of(edit map, y, z, Conflict { base: 1, ours: 2, theirs: 3 })
  expect listed(map, draft) == "a=1 b=2"
}

test "a merge follows both sides, unless its base was named" {
  var map = Facts.new(remembers: true)
  root = root_with(edit map, [("a", 1)])
  (x, y) = (trial_of(edit map, root, "b", 1), trial_of(edit map, root, "a", 2))
  m = clean_merge(edit map, x, y)
  :clean(named) = map.merge(root, x, y) else panic("expected no conflicts")
  map.put(y, "a", 1)
  expect merged_entries(edit map, m, y) == "a=1 b=1"
  expect merged_entries(edit map, named, y) == "a=2 b=1"
}

test "a conflict that has been settled isn't raised again" {
  var map = Facts.new(remembers: true)
  root = root_with(edit map, [("a", 1)])
  (x, y) = (trial_of(edit map, root, "a", 2), trial_of(edit map, root, "a", 3))
  draft = draft_of(edit map, x, y, Conflict { base: 1, ours: 2, theirs: 3 })
  map.put(draft, "a", 4)
  map.put(y, "b", 1)
  m = clean_merge(edit map, draft, y)
  expect listed(map, m) == "a=4 b=1"
  map.remove(y, "a")
  second = draft_of(edit map, m, y, Conflict { base: 3, ours: 4, theirs: none })
  expect listed(map, second) == "a=3 b=1"
}

test "two merges of the same sides are ambiguous, and a refusal changes nothing" {
  var map = Facts.new(remembers: true)
  root = map.new_branch()
  [x, y, z] = ["a", "b", "c"].map(key => trial_of(edit map, root, key, 1)) else panic("three")
  (m, n) = (clean_merge(edit map, x, y), clean_merge(edit map, y, x))
  k = clean_merge(edit map, x, z)
  counts = (map.branch_count(), map.page_count())
  expect map.auto_merge(m, n) fails :ambiguous
  expect (map.branch_count(), map.page_count()) == counts
  expect map.starting_point(m, n) fails :ambiguous
  expect (map.branch_count(), map.page_count()) == counts

  start = map.starting_point(m, k)
  expect listed(map, start) == "a=1"
  expect merged_entries(edit map, m, k) == "a=1 b=1 c=1"
  expect merged_entries(edit map, m, m) == "a=1 b=1"
}

test "a merge can have its own test for equal values" {
  var map = ForkMap<Int, F64>.new(remembers: true)
  ours = map.new_branch()
  for key in 0..2 { map.put(ours, key, 0.0 / 0.0) }
  theirs = map.fork(ours)
  map.put(ours, 0, -0.0)
  map.put(theirs, 0, 0.0)
  merge = map.auto_merge_by(ours, theirs, (a, b) => a.bits() == b.bits())
  :conflicted(_, conflicts) = merge else panic("expected a conflict")
  expect conflicts.keys() == [0]
}
