// Merges a thousand variations of a million entries, one after another, and checks every key.

import forkmap { ForkMap }

const entries = 1_000_000
const variations = 1000

fn check(holds: Bool, what: Str) {
  if not holds { panic("expected that {what}") }
}

fn main() {
  var map = ForkMap<Int, Int>.new()
  base = map.new_branch()
  for n in 0..entries { map.put(base, n, n) }
  base_pages = map.page_count()

  // Variation n removes one key, changes another and adds a third.
  trials = List.filled_by(variations, n => {
    trial = map.fork(base)
    map.remove(trial, n)
    map.put(trial, variations + n, -1)
    map.put(trial, entries + n, -2)
    trial
  })

  check(map.page_count() < base_pages + 4 * variations, "a variation copies about three pages")

  var combined = map.fork(base)
  for trial in trials {
    check(map.diff(base, trial).size == 3, "a variation has three differences")
    :clean(merged) = map.merge(base, combined, trial) else panic("variations conflicted")
    map.release(combined)
    map.release(trial)
    combined = merged
  }

  for n in 0..entries + variations {
    check(map.get(base, n) == if n < entries { n } else { none }, "the base is unchanged")
    check(map.get(combined, n) == combined_value(n), "every change was merged")
  }

  map.release(combined)
  check(map.page_count() == base_pages, "only the base's pages are left")
}

fn combined_value(key: Int) -> Int? {
  if key < variations { return none }
  if key < 2 * variations { -1 } else if key < entries { key } else { -2 }
}
