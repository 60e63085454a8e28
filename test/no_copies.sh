#!/bin/sh
# A program that would copy a map mustn't build. This needs another project, since test code may
# copy what a program can't.
set -eu

package=$PWD
project=$(mktemp -d)
trap 'rm -rf "$project"' EXIT
cd "$project"
stet new . tool empty
stet add "$package" local/forkmap
rm -f src/main.tests

# Writes a program that has a map, `facts`, and goes on with the lines on standard input.
write_program() {
  cat > src/main.stet <<PROGRAM
import local/forkmap { ForkMap }

fn main() {
  var facts = ForkMap<Text, Text>.with_id(1)
  base = facts.new_branch()
  facts.put(base, "robot", "hall")
$(cat)
}
PROGRAM
}

status=0

# The program has to be refused because it copies, and not for some other mistake.
expect_refusal() {
  if stet build src/main.stet --dev -o tmp/program > report 2>&1; then
    echo "a map was copied by $1"
    status=1
  elif ! grep -q "can't be copied" report; then
    cat report
    status=1
  fi
}

write_program <<'END'
  var saved = [facts]
  mine = facts.fork(base)
  other = saved[0].fork(base)
  facts.put(other, "robot", "dock")
  Console.print(facts.get(mine, "robot") else "nowhere")
END
expect_refusal "storing it in a list"

write_program <<'END'
  var second = copy facts
  Console.print("{second.fork(base) == facts.fork(base)}")
END
expect_refusal "asking for a copy"

exit $status
