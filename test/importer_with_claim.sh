#!/bin/sh
# A project that has any claim of its own has to prove the package's invariants again, by stricter
# rules than `stet prove` uses here. This releases the smallest such project.
set -eu

package=$PWD
project=$(mktemp -d)
trap 'rm -rf "$project"' EXIT
cd "$project"
stet new . tool empty
stet add "$package" local/forkmap
rm -f src/main.tests

cat > src/main.stet <<'END'
import local/forkmap { ForkMap }

fn twice(n: u8) -> Int {
  claim result >= n

  Int(n) * 2
}

fn main() {
  var map = ForkMap<Int, Int>.with_id(1)
  base = map.new_branch()
  trial = map.fork(base)
  map.put(trial, 1, twice(1))
  Console.print("{map.diff(base, trial).size} change")
}
END

stet release
test "$(out/main)" = "1 change"
