// Tries three plans on the facts about a warehouse, and then combines them in pairs.

import forkmap { Branch, ForkMap }

type Facts = ForkMap<Text, Text>

fn show_plan(facts: Facts, name: Str, base: Branch, plan: Branch) {
  Console.print("{name}:")
  for change in facts.diff(base, plan).sorted_by(change => change.key) {
    Console.print("  {change.key}: {change.before else "absent"} -> {change.after else "absent"}")
  }
}

fn combine(edit facts: Facts, name: Str, base: Branch, ours: Branch, theirs: Branch) {
  match facts.merge(base, ours, theirs) {
    :clean(merged) => {
      show_plan(facts, name, base, merged)
      facts.release(merged)
    }
    :conflicted(draft, conflicts) => {
      Console.print("{name} conflict:")
      for key, conflict in conflicts {
        Console.print("  {key}: {conflict.ours else "absent"} or {conflict.theirs else "absent"}")
      }

      facts.release(draft)
    }
  }
}

fn main() {
  var facts = Facts.new()
  base = facts.new_branch()
  for n in 0..10_000 { facts.put(base, "crate {n}", "shelf {n / 10}") }
  facts.put(base, "robot", "hall")
  Console.print("{facts.size(base)} facts take {facts.page_count()} pages")

  ship = facts.fork(base)
  facts.remove(ship, "crate 7")
  facts.put(ship, "robot", "dock")

  restock = facts.fork(base)
  facts.put(restock, "crate 10000", "shelf 3")

  repair = facts.fork(base)
  facts.put(repair, "robot", "workshop")
  Console.print("with three plans, they take {facts.page_count()}")

  show_plan(facts, "ship", base, ship)
  combine(edit facts, "ship and restock", base, ship, restock)
  combine(edit facts, "ship and repair", base, ship, repair)
  for plan in [ship, restock, repair] { facts.release(plan) }
}
