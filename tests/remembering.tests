// A map that remembers where its branches came from.

import forkmap { Branch, Conflict, ForkMap }

type Facts = ForkMap<Text, Int>

// Starts a branch with these entries.
fn root_with(edit map: Facts, entries: [(Text, Int)]) -> Branch {
  branch = map.new_branch()
  for (key, value) in entries { map.put(branch, key, value) }
  branch
}

// Forks a branch, and sets one key.
fn trial_of(edit map: Facts, parent: Branch, key: Text, value: Int) -> Branch {
  trial = map.fork(parent)
  map.put(trial, key, value)
  trial
}

fn listed(map: Facts, branch: Branch) -> Text {
  var entries = List<Text>()
  map.each(branch, (key, value) => entries.push("{key}={value}"))
  entries.sorted().join(" ")
}

fn clean_merge(edit map: Facts, ours: Branch, theirs: Branch) -> Branch {
  :clean(merged) = map.auto_merge(ours, theirs) else panic("expected no conflicts")
  merged
}

// The entries of a merge that has to be clean.
fn merged_entries(edit map: Facts, ours: Branch, theirs: Branch) -> Text {
  merged = clean_merge(edit map, ours, theirs)
  listed(map, merged)
}

// The draft of a merge whose only conflict has to be this one, on "a".
fn draft_of(edit map: Facts, ours: Branch, theirs: Branch, conflict: Conflict<Int>) -> Branch {
  :conflicted(draft, conflicts) = map.auto_merge(ours, theirs) else panic("expected a conflict")
  expect conflicts.size == 1 and conflicts.get("a") == conflict
  draft
}

test "a starting point has the entries that it had then, and is a branch like any other" {
  var map = Facts.new(remembers: true)
  base = root_with(edit map, [("a", 1)])
  trial = trial_of(edit map, base, "b", 1)
  map.put(base, "a", 2)
  start = map.starting_point(base, trial)
  expect listed(map, start) == "a=1" and map.size(start) == 1 and map.branch_count() == 3
  expect map.diff(start, trial).size == 1

  map.put(start, "a", 3)
  again = map.starting_point(trial, base)
  expect listed(map, again) == "a=1"
  expect listed(map, base) == "a=2" and listed(map, trial) == "a=1 b=1"
}

test "a remembered state keeps its pages until no call could need it, and isn't a branch" {
  var map = Facts.new(remembers: true)
  root = root_with(edit map, [("a", 1)])
  (x, y) = (trial_of(edit map, root, "a", 2), trial_of(edit map, root, "a", 3))
  map.release(root)
  expect map.branch_count() == 2 and not map.has_branch(root) and map.page_count() == 3
  map.release(x)
  expect map.branch_count() == 1 and map.page_count() == 1
  map.release(y)
  expect map.branch_count() == 0 and map.page_count() == 0
}

test "new branches are unrelated, even if they have the same entries" {
  var map = Facts.new(remembers: true)
  (x, y) = (root_with(edit map, [("a", 1)]), root_with(edit map, [("a", 1)]))
  expect map.starting_point(x, y) fails :unrelated
  expect map.auto_merge(x, y) fails :unrelated
  expect map.branch_count() == 2 and map.page_count() == 2
}

test "merging a trial back doesn't undo what the base has done since" {
  var map = ForkMap<Text, Text>.new(remembers: true)
  base = map.new_branch()
  map.put(base, "robot", "hall")
  trial = map.fork(base)
  map.put(trial, "door", "open")
  map.put(base, "robot", "dock")
  for _ in 0..2 {
    for (ours, theirs) in [(base, trial), (trial, base)] {
      :clean(merged) = map.auto_merge(ours, theirs) else panic("expected no conflicts")
      expect map.get(merged, "robot") == "dock" and map.get(merged, "door") == "open"
      expect map.size(merged) == 2
    }

    start = map.starting_point(base, trial)
    expect map.size(start) == 1 and map.get(start, "robot") == "hall"
    map.put(start, "robot", "roof")
  }
}

test "siblings and cousins merge after their parents have been released" {
  var map = Facts.new(remembers: true)
  root = root_with(edit map, [("a", 1), ("b", 1)])
  p = trial_of(edit map, root, "a", 2)
  (x, y) = (trial_of(edit map, p, "a", 1), trial_of(edit map, p, "b", 2))
  z = trial_of(edit map, root, "a", 3)
  map.release(root)
  map.release(p)
  expect map.branch_count() == 3
  expect merged_entries(edit map, x, y) == "a=1 b=2"
  expect merged_entries(edit map, x, z) == "a=3 b=1"
  draft = draft_of(edit map, y, z, Conflict { base: 1, ours: 2, theirs: 3 })
  expect listed(map, draft) == "a=1 b=2"
}

test "a merge follows both sides, unless its base was named" {
  var map = Facts.new(remembers: true)
  root = root_with(edit map, [("a", 1)])
  (x, y) = (trial_of(edit map, root, "b", 1), trial_of(edit map, root, "a", 2))
  m = clean_merge(edit map, x, y)
  :clean(named) = map.merge(root, x, y) else panic("expected no conflicts")
  map.put(y, "a", 1)
  expect merged_entries(edit map, m, y) == "a=1 b=1"
  expect merged_entries(edit map, named, y) == "a=2 b=1"
}

test "a conflict that has been settled isn't raised again" {
  var map = Facts.new(remembers: true)
  root = root_with(edit map, [("a", 1)])
  (x, y) = (trial_of(edit map, root, "a", 2), trial_of(edit map, root, "a", 3))
  draft = draft_of(edit map, x, y, Conflict { base: 1, ours: 2, theirs: 3 })
  map.put(draft, "a", 4)
  map.put(y, "b", 1)
  m = clean_merge(edit map, draft, y)
  expect listed(map, m) == "a=4 b=1"
  map.remove(y, "a")
  second = draft_of(edit map, m, y, Conflict { base: 3, ours: 4, theirs: none })
  expect listed(map, second) == "a=3 b=1"
}

test "two merges of the same sides are ambiguous, and a refusal changes nothing" {
  var map = Facts.new(remembers: true)
  root = map.new_branch()
  [x, y, z] = ["a", "b", "c"].map(key => trial_of(edit map, root, key, 1)) else panic("three")
  (m, n) = (clean_merge(edit map, x, y), clean_merge(edit map, y, x))
  k = clean_merge(edit map, x, z)
  counts = (map.branch_count(), map.page_count())
  expect map.auto_merge(m, n) fails :ambiguous
  expect (map.branch_count(), map.page_count()) == counts
  expect map.starting_point(m, n) fails :ambiguous
  expect (map.branch_count(), map.page_count()) == counts

  start = map.starting_point(m, k)
  expect listed(map, start) == "a=1"
  expect merged_entries(edit map, m, k) == "a=1 b=1 c=1"
  expect merged_entries(edit map, m, m) == "a=1 b=1"
}

test "a merge can have its own test for equal values" {
  var map = ForkMap<Int, F64>.new(remembers: true)
  ours = map.new_branch()
  for key in 0..2 { map.put(ours, key, 0.0 / 0.0) }
  theirs = map.fork(ours)
  map.put(ours, 0, -0.0)
  map.put(theirs, 0, 0.0)
  merge = map.auto_merge_by(ours, theirs, (a, b) => a.bits() == b.bits())
  :conflicted(_, conflicts) = merge else panic("expected a conflict")
  expect conflicts.keys() == [0]
}

test "a conflict's sides are as they were named, whichever of them has changed more" {
  var map = Facts.new(remembers: true)
  root = root_with(edit map, [("a", 1)])
  map.reserve(root, each(0, 2000))
  (x, y) = (trial_of(edit map, root, "a", 2), trial_of(edit map, root, "a", 3))
  for n in 0..1000 { map.put(y, "{n}", n) }
  drafts = [
    draft_of(edit map, x, y, Conflict { base: 1, ours: 2, theirs: 3 }),
    draft_of(edit map, y, x, Conflict { base: 1, ours: 3, theirs: 2 }),
  ]

  for draft in drafts { expect map.get(draft, "a") == 1 and map.size(draft) == 1001 }
}

test "a merge keeps our value where its own test says that theirs is the same" {
  var map = ForkMap<Text, Text>.new(remembers: true)
  root = map.new_branch()
  for (key, value) in [("a", "x"), ("b", "y")] { map.put(root, key, value) }
  trial = map.fork(root)
  for (key, value) in [("a", "X"), ("b", "z")] { map.put(trial, key, value) }
  for (ours, theirs, kept) in [(root, trial, "x"), (trial, root, "X")] {
    merge = map.auto_merge_by(ours, theirs, (a, b) => a.lower_ascii() == b.lower_ascii())
    :clean(merged) = merge else panic("expected no conflicts")
    expect map.get(merged, "a") == kept and map.get(merged, "b") == "z"
  }
}

// Starts a branch with this many keys.
fn large_root(edit map: Facts, count: Int) -> Branch {
  root_with(edit map, List.filled_by(count, n => ("{n}", n)))
}

// How many pairs of values a merge compares.
fn comparisons(edit map: Facts, ours: Branch, theirs: Branch) -> Int {
  var count = 0
  _ = map.auto_merge_by(ours, theirs, (a, b) => {
    count += 1
    a == b
  })

  count
}

test "remembering copies no entries" {
  var map = Facts.new(remembers: true)
  root = large_root(edit map, 1000)
  pages_before = map.page_count()
  (ours, theirs) = (trial_of(edit map, root, "1", -1), trial_of(edit map, root, "2", -1))
  map.release(root)
  _ = map.starting_point(ours, theirs)
  expect map.page_count() == pages_before + 2
  expect comparisons(edit map, ours, theirs) <= 4 and map.page_count() == pages_before + 3
}

test "a merge of trials is cheap after room was reserved in one of the branches in their state" {
  var map = Facts.new(remembers: true)
  root = large_root(edit map, 1000)
  roomy = map.fork(root)
  map.reserve(roomy, 10_000)
  pairs = [root, roomy].map(parent => {
    (trial_of(edit map, parent, "1", -1), trial_of(edit map, parent, "2", -1))
  })

  for parent in [root, roomy] { map.release(parent) }
  for (ours, theirs) in pairs { expect comparisons(edit map, ours, theirs) <= 4 }
}

test "a merge has the room that was reserved in ours, though theirs has changed more" {
  var map = Facts.new(remembers: true)
  ours = large_root(edit map, 1000)
  theirs = map.fork(ours)
  for n in 0..100 { map.put(theirs, "{n}", -1) }
  map.reserve(ours, 5000)

  // This has none of that room, though the starting point that it remembers does.
  further = clean_merge(edit map, theirs, trial_of(edit map, ours, "a", 1))
  merged = clean_merge(edit map, ours, further)
  trial = map.fork(merged)
  page_count = map.page_count()
  map.reserve(trial, 4000)
  expect map.page_count() == page_count
}

fn merge_onto_ours(edit map: Facts, ours: Branch, theirs: Branch) -> Branch {
  merge = map.auto_merge_by(ours, theirs, (a, b) => a == b)
  :clean(merged) = merge else panic("expected no conflicts")
  merged
}

test "the pages that one-way merges took are freed by merging back, or by building on the giver" {
  var map = Facts.new(remembers: true)
  var giver = large_root(edit map, 1000)
  pages_before = map.page_count()
  var taker = trial_of(edit map, giver, "0", -1)
  for n in 1..100 {
    map.put(giver, "{n}", -1)
    merged = clean_merge(edit map, taker, giver)
    map.release(replace(edit taker, merged))
  }

  if each(false, true) {
    merged = clean_merge(edit map, giver, taker)
    map.release(replace(edit giver, merged))
  } else {
    merged = merge_onto_ours(edit map, giver, taker)
    map.release(replace(edit taker, merged))
  }

  expect map.page_count() <= pages_before + 1 and map.get(taker, "0") == -1
}

test "merges with their own test stay cheap in both directions if one branch is always first" {
  var map = Facts.new(remembers: true)
  var trunk = large_root(edit map, 1000)
  pages_before = map.page_count()
  var worker = map.fork(trunk)
  for round in 0..100 {
    map.put(trunk, "{3 * round}", -1)
    map.put(worker, "{3 * round + 1}", -1)
    new_trunk = merge_onto_ours(edit map, trunk, worker)
    map.put(worker, "{3 * round + 2}", -1)
    new_worker = merge_onto_ours(edit map, new_trunk, worker)
    map.release(replace(edit trunk, new_trunk))
    map.release(replace(edit worker, new_worker))
    expect map.page_count() <= pages_before + 1
  }
}

test "a remembered state grows along with its trials, and goes on sharing their pages" {
  var map = Facts.new(remembers: true)
  root = large_root(edit map, 12_288)
  parent = map.fork(root)
  map.release(root)
  for n in 12_288..12_799 { map.put(parent, "{n}", n) }
  (ours, theirs) = (trial_of(edit map, parent, "1", -1), trial_of(edit map, parent, "2", -1))
  map.release(parent)
  map.put(ours, "one more", 1)
  expect 3900 < map.page_count() <= 4096 + 10

  // The others were remade from ours by undoing its change, so that key is compared too.
  expect comparisons(edit map, ours, theirs) <= 5
}

test "the order of entries and the count of pages don't depend on a map's id" {
  runs = [1, 2].map(id => {
    var map = Facts.with_id(id, remembers: true), keys = List<Text>()
    var merged = large_root(edit map, 100)
    trials = List.filled_by(20, n => trial_of(edit map, merged, "new {n}", n))
    for trial in trials { merged = clean_merge(edit map, merged, trial) }
    for trial in trials { map.release(trial) }
    map.each(merged, (key, _) => keys.push(key))
    (map.page_count(), keys)
  })

  expect runs[0] == runs[1]
}
