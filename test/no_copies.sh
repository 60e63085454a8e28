#!/bin/sh
# A program that would copy a map mustn't build. This needs another project, since test code may
# copy what a program can't.
set -eu

package=$PWD
project=$(mktemp -d)
trap 'rm -rf "$project"' EXIT
cd "$project"
stet new . tool empty
stet add "$package" local/forkmap
rm -f src/main.tests

# Builds a program that has a map, `facts`, and goes on with the lines in $1. Any declarations that
# those need are in $2.
build() {
  cat > src/main.stet <<END
import local/forkmap { Branch, ForkMap }

type Facts = ForkMap<Text, Text>

${2-}

fn main() {
  var facts = Facts.with_id(1)
  base = facts.new_branch()
  facts.put(base, "robot", "hall")
$1
  Console.print("{facts.size(base)} fact")
}
END
  stet build src/main.stet --dev -o tmp/program > report 2>&1
}

status=0

# The program has to be refused because it copies, and not for some other mistake.
expect_refusal() {
  if build "$1" "${2-}"; then
    printf 'this copied a map:\n%s\n' "$1"
    status=1
  elif ! grep -Eq "can('t)? be copied" report; then
    cat report
    status=1
  fi
}

# A slip between the two maps changed `mine`.
expect_refusal '  var saved = [facts]
  mine = facts.fork(base)
  other = saved[0].fork(base)
  facts.put(other, "robot", "dock")
  Console.print(facts.get(mine, "robot") else "nowhere")'

# The other ways that Stet makes a copy: on request, by storing a value that's used again or isn't
# owned, by changing one that's being read, and in generic code.
expect_refusal '  var second = copy facts; second.release(base)'
expect_refusal '  var held = Held { facts }; held.facts.release(base)' 'type Held { facts: Facts }'
expect_refusal '  var maybe: Facts? = facts; _ = maybe.take()'
expect_refusal '  consume(facts)' 'fn consume(take map: Facts) { _ = map.new_branch() }'
expect_refusal '  var second = lent(facts); second.release(base)' \
  'fn lent(map: Facts) -> Facts { map }'
expect_refusal '  var second = fresh(); _ = second.new_branch()' \
  'const blank = Facts.with_id(2)
fn fresh() -> Facts { blank }'
expect_refusal '  earlier = facts; _ = facts.fork(base); _ = earlier.size(base)'
expect_refusal '  maps = [Facts.with_id(2)]; var more = copy maps; _ = more[0].new_branch()'
expect_refusal '  var maps = List.filled(2, Facts.with_id(2)); _ = maps[0].new_branch()'
expect_refusal '  var one = Frozen.of(Facts.with_id(2)); two = one
  one.edit_value(map => { _ = map.new_branch() }); _ = two.branch_count()'

# The same program builds if it only lends the map.
build '  show(facts, base)' 'fn show(map: Facts, base: Branch) { _ = map.size(base) }'
test "$(tmp/program)" = "1 fact"

exit $status
