// Merges a thousand variations of a million entries, one after another, and checks every key.
// Then it merges one more, whose parent has outgrown the base.

import forkmap { ForkMap }

const entries = 1_000_000
const variations = 1000

fn check(holds: Bool, what: Str) {
  if not holds { panic("expected that {what}") }
}

fn main() {
  var map = ForkMap<Int, Int>.new()
  base = map.new_branch()
  for n in 0..entries { map.put(base, n, n) }
  base_pages = map.page_count()

  // Variation n removes one key, changes another and adds a third.
  trials = List.filled_by(variations, n => {
    trial = map.fork(base)
    map.remove(trial, n)
    map.put(trial, variations + n, -1)
    map.put(trial, entries + n, -2)
    trial
  })

  check(map.page_count() < base_pages + 4 * variations, "a variation copies about three pages")

  var combined = map.fork(base)
  for trial in trials {
    check(map.diff(base, trial).size == 3, "a variation has three differences")
    :clean(merged) = map.merge(base, combined, trial) else panic("variations conflicted")
    map.release(combined)
    map.release(trial)
    combined = merged
  }

  for n in 0..entries + variations {
    check(map.get(base, n) == if n < entries { n } else { none }, "the base is unchanged")
    check(map.get(combined, n) == combined_value(n), "every change was merged")
  }

  roomy = map.fork(base)
  map.reserve(roomy, 2 * entries)
  trial = map.fork(roomy)
  for n in 0..50 { map.put(trial, entries - 25 + n, -3) }
  check(map.diff(base, trial).size == 50, "a roomier variation has just its own differences")
  check(map.diff(trial, base).size == 50, "it has the same ones the other way round")
  :conflicted(draft, conflicts) = map.merge(base, combined, trial) else panic("no key conflicted")
  check(conflicts.size == 25, "the keys that both sides added conflict")
  check(map.diff(combined, draft).size == 50, "the draft has the other changes")

  for branch in [combined, roomy, trial, draft] { map.release(branch) }
  check(map.page_count() == base_pages, "only the base's pages are left")
}

fn combined_value(key: Int) -> Int? {
  if key < variations { return none }
  if key < 2 * variations { -1 } else if key < entries { key } else { -2 }
}
