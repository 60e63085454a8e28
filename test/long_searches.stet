// A long search in a map that remembers doesn't pile up its past, and its merges stay cheap.

import forkmap { Branch, ForkMap }

type Facts = ForkMap<Int, Int>

fn check(holds: Bool, what: Str) {
  if not holds { panic("expected that {what}") }
}

fn start(count: Int) -> (Facts, Branch) {
  var map = Facts.new(remembers: true)
  base = map.new_branch()
  for key in 0..count { map.put(base, key, 0) }
  (map, base)
}

fn clean_merge(edit map: Facts, ours: Branch, theirs: Branch) -> Branch {
  :clean(merged) = map.auto_merge(ours, theirs) else panic("expected no conflicts")
  merged
}

fn main_and_worker(round_count: Int) {
  var (map, trunk) = start(100_000)
  pages_before = map.page_count()
  worker = map.fork(trunk)
  for round in 1..=round_count {
    map.put(worker, round % 1000, round)
    map.put(trunk, 1000 + round % 1000, round)
    merged = clean_merge(edit map, trunk, worker)
    check(map.page_count() <= 40_000, "a main and a worker take 40,000 pages at most")
    map.release(replace(edit trunk, merged))
  }

  check(map.get(trunk, 0) == round_count, "main has the worker's last change")
  check(map.get(trunk, 1999) == round_count - 1, "main has its own changes")
  check(map.diff(trunk, worker).size == 1000, "main differs from the worker in its own keys")
  map.release(worker)
  check(map.page_count() == pages_before, "main has only its own pages")
}

// The follower strays further in each round. No merge may read all of that, on either side.
fn follower_that_never_gives(is_named_first: Bool) {
  var (map, leader) = start(1_000_000)
  var follower = map.fork(leader)
  for key in -5..0 { map.put(follower, key, key) }
  for round in 0..500_000 {
    map.put(leader, round, 1)
    (ours, theirs) = if is_named_first { (follower, leader) } else { (leader, follower) }
    merged = clean_merge(edit map, ours, theirs)
    map.release(replace(edit follower, merged))
  }

  check(map.diff(leader, follower).size == 5, "the follower differs in just its own keys")
}

fn search_with_a_fork_set_aside() {
  var (map, base) = start(90_000)
  aside = map.fork(base)
  map.remove(aside, 0)
  for round in 0..2500 {
    trials = List.filled_by(100, number => {
      trial = map.fork(base)
      first = 90_000 + 1000 * round + 10 * number
      for key in first..first + 10 { map.put(trial, key, key) }
      check(map.page_count() <= 120_000, "a search takes 120,000 pages at most")
      trial
    })

    map.release(base)
    base = clean_merge(edit map, trials[0], trials[99])
    check(map.page_count() <= 120_000, "a search takes 120,000 pages at most")
    for trial in trials { map.release(trial) }
  }

  check(map.size(base) == 140_000, "the search has learned twenty facts a round")
  merged = clean_merge(edit map, base, aside)
  check(map.size(merged) == 139_999, "the merge has the removal that was set aside")
}

// Nothing may recurse through a past, or read all of it for each fork, merge or release.
fn deep_stack_of_branches(is_oldest_first: Bool) {
  var (map, base) = start(10)
  var stack: List<Branch> = [base]
  for depth in 0..100_000 {
    (ours, theirs) = (map.fork(stack[depth]), map.fork(stack[depth]))
    map.put(ours, 0, depth)
    map.put(theirs, 1, depth)
    stack.push(clean_merge(edit map, ours, theirs))
    for trial in [ours, theirs] { map.release(trial) }
  }

  point = map.starting_point(stack[100_000], stack[1])
  check(map.get(point, 0) == 0, "the starting point is the older of the two")
  if not is_oldest_first { stack.reverse() }
  for branch in stack + [point] { map.release(branch) }
  check(map.page_count() == 0, "no page is left")
}

fn main() {
  for round_count in [100_000, 1_000_000] { main_and_worker(round_count) }
  for is_named_first in [false, true] { follower_that_never_gives(is_named_first) }
  search_with_a_fork_set_aside()
  for is_oldest_first in [false, true] { deep_stack_of_branches(is_oldest_first) }
}
