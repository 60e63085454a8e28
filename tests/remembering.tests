// A map that remembers where its branches came from.

import forkmap { Branch, ForkMap }

type Facts = ForkMap<Text, Int>

// Starts a branch with these entries.
fn root_with(edit map: Facts, entries: [(Text, Int)]) -> Branch {
  branch = map.new_branch()
  for (key, value) in entries { map.put(branch, key, value) }
  branch
}

// Forks a branch, and sets one key.
fn trial_of(edit map: Facts, parent: Branch, key: Text, value: Int) -> Branch {
  trial = map.fork(parent)
  map.put(trial, key, value)
  trial
}

fn listed(map: Facts, branch: Branch) -> Text {
  var entries = List<Text>()
  map.each(branch, (key, value) => entries.push("{key}={value}"))
  entries.sorted().join(" ")
}

test "a starting point has the entries that it had then, and is a branch like any other" {
  var map = Facts.new(remembers: true)
  base = root_with(edit map, [("a", 1)])
  trial = trial_of(edit map, base, "b", 1)
  map.put(base, "a", 2)
  start = map.starting_point(base, trial)
  expect listed(map, start) == "a=1" and map.size(start) == 1 and map.branch_count() == 3
  expect map.diff(start, trial).size == 1

  map.put(start, "a", 3)
  again = map.starting_point(trial, base)
  expect listed(map, again) == "a=1"
  expect listed(map, base) == "a=2" and listed(map, trial) == "a=1 b=1"
}

test "a remembered state keeps its pages until no call could need it, and isn't a branch" {
  var map = Facts.new(remembers: true)
  root = root_with(edit map, [("a", 1)])
  (x, y) = (trial_of(edit map, root, "a", 2), trial_of(edit map, root, "a", 3))
  map.release(root)
  expect map.branch_count() == 2 and not map.has_branch(root) and map.page_count() == 3
  map.release(x)
  expect map.branch_count() == 1 and map.page_count() == 1
  map.release(y)
  expect map.branch_count() == 0 and map.page_count() == 0
}

test "new branches are unrelated, even if they have the same entries" {
  var map = Facts.new(remembers: true)
  (x, y) = (root_with(edit map, [("a", 1)]), root_with(edit map, [("a", 1)]))
  expect map.starting_point(x, y) fails :unrelated
  expect map.branch_count() == 2 and map.page_count() == 2
}
