#!/bin/sh
# Adds the package to a new project, and releases that with key and value types of its own. This
# fails if a module only compiles here, or if an importer is left with any of our proofs to do.
set -eu

package=$PWD
project=$(mktemp -d)
trap 'rm -rf "$project"' EXIT
cd "$project"
stet new . tool empty
stet add "$package" local/forkmap
rm -f src/main.tests

cat > src/main.stet <<'END'
import local/forkmap { ForkMap }

data Cell { x: i16, y: i16 }

fn main() {
  var costs = ForkMap<Cell, F64>.with_id(1), other = ForkMap<Cell, F64>.with_id(2, remembers: true)
  base = costs.new_branch()
  costs.put(base, Cell { x: 1, y: 2 }, 1.5)
  (ours, theirs) = (costs.fork(base), costs.fork(base))
  costs.remove(ours, Cell { x: 1, y: 2 })
  costs.put(theirs, Cell { x: 2, y: 1 }, 2.5)
  merge = costs.merge_by(base, ours, theirs, (a, b) => a.bits() == b.bits())
  :clean(merged) = merge else panic("expected no conflicts")
  changes = costs.diff_by(base, merged, (a, b) => a.bits() == b.bits())
  root = other.new_branch()
  _ = other.auto_merge_by(root, root, (a, b) => a.bits() == b.bits())
  Console.print("{changes.size} changes, {other.has_branch(base)}")
}
END

# A map that's given its id needs no grant.
stet release
test "$(out/main)" = "2 changes, false"

# One that draws its id needs the grant that the README names.
sed 's/with_id(1)/new()/; s/with_id(2, /new(/' src/main.stet > main.new
mv main.new src/main.stet
echo "  may use Random" >> package.stet
test "$(stet run src/main.stet)" = "2 changes, false"
