// A small trial on a large base is cheap, whatever the base's size and however a search goes on.
// This knows nothing of when a branch grows, so it tries a whole range of sizes.

import forkmap { Branch, ForkMap }
import random

// `next_key` is one that no branch has had.
type Search { map: ForkMap<Int, Int>, rng: random.Rng, next_key: Int = 0 }

fn Search.add(edit self, branch: Branch, count: Int) {
  for key in @next_key..@next_key + count { @map.put(branch, key, key) }
  @next_key += count
}

fn start(count: Int, remembers: Bool) -> (Search, Branch) {
  var search = Search { map: ForkMap.new(remembers: remembers), rng: random.new(u64(count)) }
  base = search.map.new_branch()
  search.add(base, count)
  (search, base)
}

// Forks and merges at random, up to 100 entries past the base. Each new key takes a page at most.
fn try_family(count: Int, remembers: Bool) {
  var (search, base) = start(count, remembers)
  var family: List<Branch> = [base], allowed = search.map.page_count()
  for _ in 0..60 {
    (ours, theirs) = (family[search.rng.below(family.size)], family[search.rng.below(family.size)])
    room = count + 100 - search.map.size(ours)
    theirs_added = search.map.size(theirs) - count
    if theirs_added <= room and search.rng.below(2) == 0 {
      :clean(merged) = search.map.merge(base, ours, theirs) else panic("expected no conflicts")
      family.push(merged)
      allowed += theirs_added
    } else {
      trial = search.map.fork(ours)
      added = min(room, 1 + search.rng.below(50))
      search.add(trial, added)
      family.push(trial)
      allowed += added
    }

    if search.map.page_count() > allowed { panic("a trial on {count} facts copied too much") }
  }
}

// How a search comes by its next base.
type Way =
  | first_trial
  | last_trial
  | random_trial
  | cheapest_trial  // The one that took the fewest pages.
  | fork_of_trial   // Each trial makes half of its changes in a fork of its own.
  | merge_of_trials
  | same_base  // It's given ten keys of its own.

type Habits { way: Way, are_keys_same: Bool, forks_first: Bool }

// Makes 100 trials that add ten keys each, and returns them with the pages that each took.
fn Search.run_trials(edit self, base: Branch, habits: Habits) -> List<(Branch, Int)> {
  var forks = List.filled_by(if habits.forks_first { 100 } else { 0 }, _ => @map.fork(base))
  first_key = @next_key
  List.filled_by(100, _ => {
    if habits.are_keys_same { @next_key = first_key }
    pages_before = @map.page_count()
    var trial = forks.pop() else @map.fork(base)
    @add(trial, 5)
    if habits.way == :fork_of_trial { @map.release(replace(edit trial, @map.fork(trial))) }
    @add(trial, 5)

    // The base alone would take at least a page for every eight entries.
    if @map.page_count() > 20 * @map.size(base) / 8 {
      panic("a search by {habits.way} on {@map.size(base)} facts took too many pages")
    }

    (trial, @map.page_count() - pages_before)
  })
}

// Doubles the base, which takes it through every degree of fullness.
fn try_search(habits: Habits, remembers: Bool) {
  var (search, base) = start(55_000, remembers)
  while search.map.size(base) < 110_000 {
    trials = search.run_trials(base, habits)
    next = match habits.way {
      :first_trial | :fork_of_trial => trials[0].0
      :last_trial => trials[99].0
      :random_trial => trials[search.rng.below(100)].0
      :cheapest_trial => (trials.min_by(trial => trial.1) else panic("no trials")).0
      :merge_of_trials => {
        (ours, theirs) = (trials[0].0, trials[1].0)
        merge = if remembers {
          search.map.auto_merge(ours, theirs)
        } else {
          search.map.merge(base, ours, theirs)
        }

        :clean(merged) = merge else panic("expected no conflicts")
        merged
      }
      :same_base => {
        search.add(base, 10)
        base
      }
    }

    for branch in trials.map(trial => trial.0) + [base] {
      if branch != next { search.map.release(branch) }
    }

    base = next
  }
}

pub fn try_all(remembers: Bool) {
  try_family(10_000, remembers)
  for bits in 14..=18 {
    for sixteenths in 8..16 {
      for fewer in [0, 1, 50, 99, 100] {
        count = (sixteenths << (bits - 4)) - fewer
        if count >= 10_000 { try_family(count, remembers) }
      }
    }
  }

  for number, way in Way.all {
    for are_keys_same in [false, true] {
      try_search(
        Habits { way, are_keys_same, forks_first: are_keys_same == (number % 2 == 0) },
        remembers,
      )
    }
  }
}

fn main() { try_all(remembers: false) }
