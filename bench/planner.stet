// Times a planner's search: a large base, and then rounds of forks, lookups, writes, diffs, merges
// and releases. The checksum doesn't depend on the order of a diff, so builds can be compared by
// it. With `--remember`, the map remembers, and no merge names its base.

import forkmap { Branch, ForkMap, Merge }
import random
import forkmap/hashing { Hashed }

const kept_count = 50
const trials_per_parent = 20
const merges_per_parent = 2
const lookups_per_trial = 100

const subjects: [Str] = [
  "depot/crates/at/",
  "fleet/trucks/fuel/",
  "warehouse/robots/holds/",
  "orders/open/deadline/hours/",
  "suppliers/contracts/delivery/day/",
]

data Usage {}

Usage is Shown {
  fn text(self) -> LogLine { "usage: planner int|text [ROUNDS [FACTS]] [--remember]" }
}

table Phase | label: Str {
  build     | "build"
  trials    | "trials"
  diffs     | "diffs"
  merges    | "merges"
  releases  | "releases"
  base_diff | "diffs against the base"
}

// A kind of key or value, which is made from a number.
trait Sample: Hashed {
  key(n: Int) -> Self
  value(n: Int) -> Self
  weight(self) -> Int
}

Int is Sample {
  fn key(n: Int) -> Int { n * 7919 }
  fn value(n: Int) -> Int { n }
  fn weight(self) -> Int { self & 0xffff }
}

Text is Sample {
  fn key(n: Int) -> Text { "{subjects[n % subjects.size]}{1000 + n}" }  // 20 to 40 bytes
  fn value(n: Int) -> Text { "v{n}" }
  fn weight(self) -> Int { @size + self[@size - 1] }
}

type Search<T: Sample> {
  map: ForkMap<T, T>,
  rng: random.Rng,
  fact_count: Int,
  remembers: Bool,
  checksum: Int = 0,
  conflict_count: Int = 0,
  times: List<Duration> = List.filled(Phase.all.size, 0s),
  phase_start: MonotonicTime,
}

fn Search.end_phase(edit self, phase: Phase) {
  now = Clock.monotonic()
  @times[Int(phase)] += now - @phase_start
  @phase_start = now
}

// The base has the facts below `fact_count`, and trials add those from there to twice that.
fn Search.try_variation(edit self, trial: Branch) {
  for _ in 0..lookups_per_trial {
    n = @rng.below(@fact_count + @fact_count / 4)
    if @map.get(trial, T.key(n)) is some(value) { @checksum += value.weight() }
  }

  for _ in 0..5 + @rng.below(16) {
    n = @rng.below(@fact_count)
    match @rng.below(10) {
      0 => @map.remove(trial, T.key(n))
      1 => @map.put(trial, T.key(@fact_count + n), T.value(n))
      else => @map.put(trial, T.key(n), T.value(@rng.below(1000)))
    }
  }
}

fn Search.add_diff(edit self, before: Branch, after: Branch) {
  for change in @map.diff(before, after) {
    @checksum += change.key.weight()
    if change.before is some(value) { @checksum += 3 * value.weight() }
    if change.after is some(value) { @checksum += 5 * value.weight() }
  }
}

fn Search.merge(edit self, base: Branch, ours: Branch, theirs: Branch) -> Merge<T, T> {
  if not @remembers { return @map.merge(base, ours, theirs) }
  @map.auto_merge(ours, theirs) catch _ { panic("two trials have no starting point") }
}

// Returns the branches to keep, and releases the others.
fn Search.run_round(edit self, parents: [Branch]) -> List<Branch> {
  var trials = List<Branch>()
  for parent in parents {
    for _ in 0..trials_per_parent {
      trial = @map.fork(parent)
      @try_variation(trial)
      trials.push(trial)
    }

    // Each of the first few pairs will be merged, and one in ten of those disagrees about a fact.
    for pair in 0..merges_per_parent {
      if @rng.below(10) > 0 { continue }
      n = @rng.below(@fact_count)
      first = trials.size - trials_per_parent + 2 * pair
      for side in 0..2 { @map.put(trials[first + side], T.key(n), T.value(-1 - side)) }
    }
  }

  @end_phase(:trials)
  for at, trial in trials { @add_diff(parents[at / trials_per_parent], trial) }
  @end_phase(:diffs)

  for at, parent in parents {
    for pair in 0..merges_per_parent {
      first = at * trials_per_parent + 2 * pair
      match @merge(parent, trials[first], trials[first + 1]) {
        :clean(merged) => trials.push(merged)
        :conflicted(draft, conflicts) => {
          @conflict_count += conflicts.size
          @map.release(draft)
        }
      }
    }
  }

  @end_phase(:merges)
  @rng.shuffle(edit trials)
  for parent in parents { @map.release(parent) }
  for loser in trials.split_off(kept_count) { @map.release(loser) }
  @end_phase(:releases)
  trials
}

// Logs the times, and returns the checksum.
pub fn run<T: Sample>(round_count: Int, fact_count: Int, remembers: Bool = false) -> Text {
  start = Clock.monotonic()
  var search = Search<T> {
    map: ForkMap.new(remembers: remembers),
    rng: random.new(1),
    fact_count,
    remembers,
    phase_start: start,
  }

  base = search.map.new_branch()
  for n in 0..fact_count { search.map.put(base, T.key(n), T.value(n)) }
  var kept = List.filled_by(kept_count, _ => search.map.fork(base))
  search.end_phase(:build)

  for round in 1..=round_count {
    kept = search.run_round(kept)
    if round % 10 == 0 {
      for branch in kept { search.add_diff(base, branch) }
      search.end_phase(:base_diff)
    }
  }

  times = Phase.all.map(phase => "{phase.label} {search.times[Int(phase)].ms()}").join(", ")
  Log.line("{(Clock.monotonic() - start).ms()} ms: {times}")
  "checksum {search.checksum}, {search.conflict_count} conflicts"
}

fn argument(index: Int, default: Int) -> Int {
  args = Env.args().filter(arg => arg != "--remember")
  text = args.get(index) else return default
  text.to_int() else fail Usage {}
}

fn main() {
  (round_count, fact_count) = (argument(1, 300), argument(2, 1_000_000))
  if fact_count < 1 { fail Usage {} }
  args = Env.args()
  kind = args.first() else fail Usage {}
  remembers = args.any(arg => arg == "--remember")
  if kind == "int" {
    Console.print(run<Int>(round_count, fact_count, remembers))
  } else if kind == "text" {
    Console.print(run<Text>(round_count, fact_count, remembers))
  } else {
    fail Usage {}
  }
}
