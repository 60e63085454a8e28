// Runs 20 rounds of the planner's search on a million facts. The checksums cover every lookup and
// diff, and come from this package's first version, which had a flat directory and no marks.

import /bench/planner

fn main() {
  if planner.run<Int>(20, 1_000_000) != "checksum 89471000717, 207 conflicts" {
    panic("the search on integers has another checksum")
  }

  if planner.run<Text>(20, 1_000_000) != "checksum 230441313, 207 conflicts" {
    panic("the search on text has another checksum")
  }

  // This base is exactly three quarters full.
  if planner.run<Int>(10, 98_304) != "checksum 38023635522, 104 conflicts" {
    panic("the search on a full base has another checksum")
  }

  if planner.run<Int>(300, 1_000_000, remembers: true) != "checksum 1754092601686, 3050 conflicts" {
    panic("the whole search has another checksum when its merges name no base")
  }
}
