// A main branch and its workers keep merging each other in.

import forkmap { Branch, ForkMap }

// In each round, main merges a worker in, and then that worker merges main in.
type Routine {
  round_count: Int,
  worker_count: Int = 1,
  // How many keys the worker sets between the two merges.
  keys_between: Int = 0,
  // For each of the two, whether the branch that it replaces is named second.
  is_swapped: (Bool, Bool) = (false, false),
}

type Team { map: ForkMap<Int, Int>, trunk: Branch, workers: List<Branch> }

fn check(holds: Bool, what: Str) {
  if not holds { panic("expected that {what}") }
}

fn clean_merge(edit map: ForkMap<Int, Int>, a: Branch, b: Branch, is_swapped: Bool) -> Branch {
  (ours, theirs) = if is_swapped { (b, a) } else { (a, b) }
  :clean(merged) = map.auto_merge(ours, theirs) else panic("expected no conflicts")
  merged
}

// Starts with a million facts. Logs how long the first and the last 1,000 rounds took.
fn run(routine: Routine) -> Team {
  var map = ForkMap<Int, Int>.new(remembers: true)
  var trunk = map.new_branch()
  for key in 0..1_000_000 { map.put(trunk, key, 0) }
  allowed = map.page_count() + 1000
  var workers = List.filled_by(routine.worker_count, _ => map.fork(trunk))
  var marks: List<MonotonicTime> = [Clock.monotonic()]
  for round in 1..=routine.round_count {
    edit worker = workers[round % routine.worker_count]
    map.put(worker, 2 * round, round)
    map.put(trunk, 2 * round + 1, round)
    new_trunk = clean_merge(edit map, trunk, worker, routine.is_swapped.0)
    for n in 0..routine.keys_between { map.put(worker, 100_000 + 10 * round + n, round) }
    new_worker = clean_merge(edit map, worker, new_trunk, routine.is_swapped.1)
    check(map.page_count() <= allowed, "round {round} takes 1,000 more pages at most")
    map.release(replace(edit trunk, new_trunk))
    map.release(replace(edit worker, new_worker))
    if round % 1000 == 0 { marks.push(Clock.monotonic()) }
  }

  Log.line(
    "{marks[1] - marks[0]} at first, {marks[marks.size - 1] - marks[marks.size - 2]} at last"
  )
  Team { map, trunk, workers }
}

fn one_worker(is_swapped: (Bool, Bool)) {
  team = run(Routine { round_count: 20_000, is_swapped })
  for key in 0..1_000_000 {
    value = if key <= 40_001 { key / 2 } else { 0 }
    check(team.map.get(team.trunk, key) == value, "main has every change, and no other")
  }

  check(team.map.size(team.trunk) == 1_000_000, "main has no other key")
  check(team.map.diff(team.trunk, team.workers[0]).is_empty(), "main is the same as the worker")
}

fn worker_that_changes_between_the_merges() {
  team = run(Routine { round_count: 5000, keys_between: 10 })
  keys = team.map.diff(team.trunk, team.workers[0]).map(change => change.key)
  check(keys.sorted() == List.filled_by(10, n => 150_000 + n), "main lacks just the last ten")
}

fn eight_workers() {
  team = run(Routine { round_count: 10_000, worker_count: 8 })
  check(team.map.get(team.trunk, 20_000) == 10_000, "main has the last change")
  check(team.map.diff(team.trunk, team.workers[0]).is_empty(), "main is the same as worker 0")
}

// They start empty, so the array doubles many times.
fn both_keep_adding_keys() {
  var map = ForkMap<Int, Int>.new(remembers: true)
  var trunk = map.new_branch()
  var worker = map.fork(trunk)
  for round in 1..=300_000 {
    map.put(worker, 2 * round, round)
    map.put(trunk, 2 * round + 1, round)
    new_trunk = clean_merge(edit map, trunk, worker, false)
    new_worker = clean_merge(edit map, worker, new_trunk, false)
    map.release(replace(edit trunk, new_trunk))
    map.release(replace(edit worker, new_worker))
  }

  page_count = map.page_count()
  map.release(worker)
  check(map.size(trunk) == 600_000, "main has every key")
  check(map.page_count() == page_count, "the two share all their pages")
}

fn main() {
  for first in [false, true] {
    for second in [false, true] { one_worker((first, second)) }
  }

  worker_that_changes_between_the_merges()
  eight_workers()
  both_keep_adding_keys()
}
