// A planner's stages: large branches lose most of their facts, and give up the pages that had them.

import forkmap { Branch, ForkMap }

type Facts = ForkMap<Int, Int>

const million = 1_000_000

fn check(holds: Bool, what: Str) {
  if not holds { panic("expected that {what}") }
}

// Starts a branch with `count` keys from `first` on, each with itself as its value.
fn filled(edit map: Facts, first: Int, count: Int) -> Branch {
  branch = map.new_branch()
  for key in first..first + count { map.put(branch, key, key) }
  branch
}

fn branch_that_keeps_a_few(remembers: Bool) {
  var map = Facts.new(remembers: remembers)
  branch = filled(edit map, 0, million)
  for key in 10_000..million { map.remove(branch, key) }
  check(map.size(branch) == 10_000, "10,000 entries are left")
  check(map.get(branch, 9999) == 9999 and not map.has(branch, 10_000), "they end at 9,999")

  var keys = List<Int>()
  map.each(branch, (key, _) => keys.push(key))
  check(keys.sorted() == List.filled_by(10_000, n => n), "each is visited once")
  check(map.page_count() <= 10_000, "they take 10,000 pages at most")
}

fn branch_that_is_emptied_and_refilled() {
  var map = Facts.new()
  branch = filled(edit map, 0, million)
  for key in 0..million { map.set(branch, key, none) }
  check(map.page_count() == 0 and map.branch_count() == 1, "an empty branch takes no pages")

  for key in 0..1000 { map.put(branch, key, 7) }
  check(map.size(branch) == 1000, "it has 1,000 new entries")
  check(map.get(branch, 999) == 7 and not map.has(branch, 1000), "they end at 999")
  check(map.page_count() <= 1000, "they take 1,000 pages at most")
}

fn fork_that_outlives_its_base() {
  var map = Facts.new()
  base = filled(edit map, 0, million)
  trial = map.fork(base)
  for key in 10_000..million { map.remove(trial, key) }
  check(map.diff(base, trial).size == 990_000, "a diff lists every removal")
  map.release(base)
  check(map.size(trial) == 10_000, "the fork has 10,000 entries")
  check(map.page_count() <= 10_000, "the fork takes 10,000 pages at most")
}

fn window_in_reserved_room() {
  var map = ForkMap<Text, Int>.new(64)
  branch = map.new_branch()
  map.reserve(branch, million)
  for n in 0..100_000 {
    map.put(branch, "fact {n}", n)
    if n >= 10 { map.remove(branch, "fact {n - 10}") }
    check(map.page_count() <= 10, "ten facts take ten pages at most")
  }

  var keys = List<Text>()
  map.each(branch, (key, _) => keys.push(key))
  check(keys.sorted() == List.filled_by(10, n => "fact {99_990 + n}"), "the last ten are left")
}

fn twenty_stages(candidate_count: Int, kept_count: Int) {
  var map = Facts.new()
  stages = List.filled_by(20, stage => {
    first = stage * candidate_count
    branch = filled(edit map, first, candidate_count)
    for key in first + kept_count..first + candidate_count { map.remove(branch, key) }
    branch
  })

  check(stages.all(branch => map.size(branch) == kept_count), "each stage has what it kept")
  check(map.page_count() <= 20 * kept_count, "the stages take no more pages than they have facts")
}

fn main() {
  for remembers in [false, true] { branch_that_keeps_a_few(remembers) }
  branch_that_is_emptied_and_refilled()
  fork_that_outlives_its_base()
  window_in_reserved_room()
  twenty_stages(100_000, 1000)
  twenty_stages(million, 10_000)
}
