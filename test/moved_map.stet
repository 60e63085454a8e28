// Returns a map, moves it and lends it. This is a program, since test code could copy it instead.

import forkmap { Branch, Difference, ForkMap }

type Facts = ForkMap<Text, Text>
type World { facts: Facts, base: Branch }

fn start() -> (Facts, Branch) {
  var facts = Facts.new()
  base = facts.new_branch()
  facts.put(base, "robot", "hall")
  (facts, base)
}

fn check_plan(facts: Facts, base: Branch, plan: Branch) {
  if facts.get(base, "robot") != "hall" or facts.get(plan, "robot") != "dock" {
    panic("the robot is in the wrong place")
  }

  if facts.diff(base, plan) != [Difference { key: "robot", before: "hall", after: "dock" }] {
    panic("the diff isn't just the robot")
  }
}

fn main() {
  (facts, base) = start()
  var saved: List<Facts> = [facts]
  plan = saved[0].fork(base)
  saved[0].put(plan, "robot", "dock")
  check_plan(saved[0], base, plan)

  var world = World { facts: saved.remove(0), base }
  :clean(merged) = world.facts.merge(base, base, plan) else panic("expected no conflicts")
  check_plan(world.facts, world.base, merged)
  if world.base != base or world.base == plan { panic("a copy of a Branch isn't equal to it") }
}
