#!/bin/sh
# Releases a project whose own claim rests on those of each call, with each way of making a key. So
# this fails if any proof only holds inside the package. It takes a few minutes.
set -eu

package=$PWD
project=$(mktemp -d)
trap 'rm -rf "$project"' EXIT
cd "$project"
stet new . tool empty
stet add "$package" local/forkmap
rm -f src/main.tests

cat > src/main.stet <<'END'
import local/forkmap { ForkMap }
import local/forkmap/hashing { Hashed }

data Cell { x: i16, y: i16 }
type Account { id: Int }
data Room { name: Text }

Account is Hashed { may read }

Room is Hashed {
  fn hash(self, state: u64) -> u64 { @name.hash(state ^ 0x5eed) }
}

fn try_calls<K: Hashed>(key: K) -> Bool {
  claim result

  var map = ForkMap<K, Int>.with_id(1)
  base = map.new_branch()
  map.put(base, key, 1)
  map.reserve(base, 10)
  (ours, theirs) = (map.fork(base), map.fork(base))
  map.remove(ours, key)
  map.set(theirs, key, 2)
  map.each(base, (_, _) => {})
  changes = map.diff(base, theirs)
  :conflicted(draft, conflicts) = map.merge(base, ours, theirs) else return false
  map.release(ours)
  changes.count(change => change.key == key) == 1
    and conflicts.has(key)
    and map.get(draft, key) == 1
    and map.size(base) == 1
    and map.has(base, key)
    and not map.has_branch(ours)
}

fn try_remembering<K: Hashed>(key: K) -> Bool {
  claim if succeeds { result }

  var map = ForkMap<K, Int>.with_id(1, remembers: true)
  base = map.new_branch()
  trial = map.fork(base)
  map.put(base, key, 1)
  start = map.starting_point(base, trial)
  merged = match map.auto_merge(trial, base) {
    :clean(branch) | :conflicted(branch, _) => branch
  }

  map.release(start)
  map.has_branch(merged) and map.get(base, key) == 1 and not map.has(trial, key)
}

// A Set has its own test of equality, so the proofs for other types don't carry over to it.
fn try_sets() -> Bool {
  var map = ForkMap<Int, Set<Int>>.with_id(1)
  base = map.new_branch()
  trial = map.fork(base)
  map.put(trial, 1, Set.of([1]))
  :clean(merged) = map.merge_by(base, base, trial, (a, b) => a == b) else return false
  map.diff_by(base, merged, (a, b) => a == b).size == 1
}

fn main() {
  is_right = try_calls<Text>("hall")
    and try_calls(Cell { x: 1, y: 2 })
    and try_calls(Account { id: 1 })
    and try_calls(Room { name: "hall" })
    and try_remembering<Text>("hall")
    and try_remembering(Cell { x: 1, y: 2 })
    and try_remembering(Account { id: 1 })
    and try_sets()
  Console.print("{is_right}")
}
END

stet release
test "$(out/main)" = true
