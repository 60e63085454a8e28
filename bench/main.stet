// Times a ForkMap beside the built-in Map. It takes the number of entries and the page size, which
// are a million and 8 if they're left out.

import forkmap { Branch, ForkMap, PageSize }
import splitmix

const writes_per_variation = 10

data Usage {}

Usage is Shown {
  fn text(self) -> LogLine { "usage: bench [ENTRIES [PAGE_SIZE]]" }
}

// The keys are scattered, and `key(n)` differs for every n.
fn key(n: Int) -> Int { Int.wrap(splitmix.mix(u64(n))) }

// Visits the numbers below `count` in another order than they were added in.
fn shuffled(turn: Int, count: Int) -> Int { Int(splitmix.mix(u64(turn)).mul_high(u64(count))) }

// Each call returns a number, which is printed so that its work can't be optimized away.
fn time(label: Str, calls: Int, work: fn(Int) -> Int) {
  start = Clock.monotonic()
  var total = 0
  for turn in 0..calls { total += work(turn) }
  nanoseconds = (Clock.monotonic() - start).micros() * 1000 / calls
  Console.print("{label.pad_end(40)}{nanoseconds.with_commas().pad_start(14)} ns  (total {total})")
}

// Forks a branch and changes a few of its values.
fn vary(edit map: ForkMap<Int, Int>, base: Branch, number: Int) -> Branch {
  trial = map.fork(base)
  for write in 0..writes_per_variation {
    map.put(trial, key(shuffled(number * writes_per_variation + write, map.size(base))), -number)
  }

  trial
}

fn time_fork_map(count: Int, page_size: PageSize) {
  var map = ForkMap<Int, Int>.new(page_size)
  base = map.new_branch()
  time("ForkMap: put", count, n => Int(map.put(base, key(n), n) is none))
  time("ForkMap: get", count, n => map.get(base, key(shuffled(n, count))) else -1)
  time("ForkMap: get a missing key", count, n => Int(map.has(base, key(count + n))))
  time("ForkMap: fork, release", 1000, _ => {
    map.release(map.fork(base))
    1
  })

  time("ForkMap: fork, 10 puts, release", 1000, n => {
    map.release(vary(edit map, base, n))
    1
  })

  ours = vary(edit map, base, 1)
  theirs = vary(edit map, base, 2)
  time("ForkMap: diff of 10 changes", 1000, _ => map.diff(base, ours).size)
  time("ForkMap: merge of 10 and 10, release", 1000, _ => {
    match map.merge(base, ours, theirs) {
      :clean(merged) | :conflicted(merged, _) => map.release(merged)
    }

    1
  })

  time("ForkMap: copy to a new map, by each", 1, _ => {
    var other = ForkMap<Int, Int>.new(page_size)
    branch = other.new_branch()
    map.each(base, (k, v) => { other.put(branch, k, v) })
    other.size(branch)
  })

  empty = map.new_branch()
  time("ForkMap: merge of every entry", 1, _ => Int(map.merge(empty, empty, base) is :clean(_)))
  time("ForkMap: remove", count, n => Int(map.remove(base, key(n)) is not none))
}

fn time_built_in_map(count: Int) {
  var map = Map<Int, Int>()
  time("Map: put", count, n => {
    map[key(n)] = n
    1
  })

  time("Map: get", count, n => map.get(key(shuffled(n, count))) else -1)
  time("Map: get a missing key", count, n => Int(map.has(key(count + n))))
  time("Map: copy, 10 puts", 10, n => {
    var trial = copy map
    for write in 0..writes_per_variation { trial[key(shuffled(n + write, count))] = -n }
    trial.size
  })

  time("Map: remove", count, n => Int(map.swap_remove(key(n)) is not none))
}

fn argument(index: Int, default: Int) -> Int {
  args = Env.args()
  text = args.get(index) else return default
  text.to_int() else fail Usage {}
}

fn main() {
  count = argument(0, 1_000_000)
  page_size = PageSize.of(argument(1, 8)) else fail Usage {}
  if count < 1 { fail Usage {} }
  time_fork_map(count, page_size)
  time_built_in_map(count)
}
