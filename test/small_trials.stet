// Counts the pages that small trials take, on bases that are three quarters full or nearly so.

import forkmap { Branch, Difference, ForkMap }

type Facts = ForkMap<Int, Int>

fn check(holds: Bool, what: Str) {
  if not holds { panic("expected that {what}") }
}

// Adds `count` keys from `first` on, each with itself as its value.
fn add(edit map: Facts, branch: Branch, first: Int, count: Int) {
  for key in first..first + count { map.put(branch, key, key) }
}

fn start(count: Int) -> (Facts, Branch) {
  var map = Facts.new()
  base = map.new_branch()
  add(edit map, base, 0, count)
  (map, base)
}

fn try_adding(edit map: Facts, parent: Branch, first: Int, count: Int) -> Branch {
  trial = map.fork(parent)
  add(edit map, trial, first, count)
  trial
}

fn forks_of_a_full_base(count: Int, fork_count: Int) {
  var (map, base) = start(count)
  pages_before = map.page_count()
  for number in 0..fork_count {
    first = count + 3 * number
    trial = try_adding(edit map, base, first, 3)
    check(map.page_count() <= pages_before + 6 * fork_count, "a fork takes six pages at most")
    added = List.filled_by(3, n => Difference { key: first + n, before: none, after: first + n })
    check(map.diff(base, trial).sorted_by(change => change.key) == added, "a diff has three keys")
  }
}

fn forks_of_forks() {
  var (map, base) = start(98_300)
  pages_before = map.page_count()
  for number in 0..10 {
    first = 98_300 + 33 * number
    parent = try_adding(edit map, base, first, 3)
    for child in 1..=10 {
      trial = try_adding(edit map, parent, first + 3 * child, 3)
      check(map.page_count() <= pages_before + 660, "110 forks take 660 pages at most")
      check(map.size(trial) == 98_306, "a fork of a fork has six more entries")
    }
  }
}

fn merge_of_small_trials() {
  var (map, base) = start(98_304)
  pages_before = map.page_count()
  (ours, theirs) = (try_adding(edit map, base, 98_304, 50), try_adding(edit map, base, 98_354, 50))
  :clean(merged) = map.merge(base, ours, theirs) else panic("expected no conflicts")
  check(map.size(merged) == 98_404, "the merge has both sides' keys")
  check(map.page_count() <= pages_before + 400, "the three take 400 pages at most")
}

fn merge_with_a_large_trial() {
  var (map, base) = start(98_304)
  small = map.fork(base)
  map.put(small, 0, -1)
  large = try_adding(edit map, base, 98_304, 200_000)
  check(map.size(base) == 98_304, "the base has its size")
  for key in 0..298_304 {
    check(map.get(base, key) == if key < 98_304 { key } else { none }, "the base is as it was")
  }

  for (ours, theirs) in [(small, large), (large, small)] {
    :clean(merged) = map.merge(base, ours, theirs) else panic("expected no conflicts")
    check(map.size(merged) == 298_304, "the merge has the large trial's keys")
    check(map.diff(base, merged).size == 200_001, "the merge has both sides' changes")
  }
}

fn search_that_learns(are_keys_same: Bool) {
  var (map, base) = start(90_000)
  for round in 0..5000 {
    trials = List.filled_by(100, number => {
      first = 90_000 + 1000 * round + if are_keys_same { 0 } else { 10 * number }
      trial = try_adding(edit map, base, first, 10)
      check(map.page_count() <= 650_000, "a search takes 650,000 pages at most")
      trial
    })

    map.release(base)
    base = trials[round % 100]
    for trial in trials {
      if trial != base { map.release(trial) }
    }
  }

  check(map.size(base) == 140_000, "the search has learned ten facts a round")
}

fn main() {
  forks_of_a_full_base(98_304, 100)
  forks_of_a_full_base(786_432, 20)
  forks_of_forks()
  merge_of_small_trials()
  merge_with_a_large_trial()
  for are_keys_same in [false, true] { search_that_learns(are_keys_same) }
}
