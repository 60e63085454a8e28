// These tests take out the copy that comes before a write, to see that the write is then stopped.

import random
import sim
import tasks
import ./pages { Pool }

// Changes a key's value in place, as a table does that has never been forked. It works on a copy of
// the store, and returns whether the write was stopped.
fn is_stopped_without_copy(store: Store<Int, Int>, table: Table<Int, Int>, key: Int) -> Bool {
  tasks.isolated(() => {
    var scratch = copy store, careless = Table { ..table, lineage: none }
    _ = careless.put(edit scratch, Slot.of(key, -1))
    false
  }) catch _ {
    true
  }
}

test "a write to a page that a fork shares with its base is stopped" {
  var store = Store<Int, Int>.new(Pool.new(8)), base = Table.new(edit store)
  _ = base.put(edit store, Slot.of(1, 1))
  expect not is_stopped_without_copy(store, base, 1)

  trial = base.fork(edit store)
  sim.allow_panics(2)
  expect is_stopped_without_copy(store, trial, 1)
  expect is_stopped_without_copy(store, base, 1)
}

// Two tables may have a page in common through a patch, a leaf, a node higher up or a whole tree.
test "a write to a page that another table sees is stopped, however they share it" (seed: u64) {
  var rng = random.new(seed), store = Store<Int, Int>.new(Pool.new(8))
  var tables: List<Table<Int, Int>> = [Table.new(edit store)]
  key_count = 40
  tables[0].reserve(edit store, [0, 1000, 25_000][rng.below(3)])
  for key in 0..key_count { _ = tables[0].put(edit store, Slot.of(key, key)) }

  sim.allow_panics(1000)
  for _ in 0..40 {
    (at, key) = (rng.below(tables.size), rng.below(key_count))
    match rng.below(12) {
      0..=1 => tables.push(tables[at].fork(edit store))
      2..=3 => tables.push(tables[at].fork_once(edit store))
      4..=5 if tables.size > 1 => store.release(tables.swap_remove(at).directory)
      6 => tables[at].reserve(edit store, 1000)
      else => { _ = tables[at].put(edit store, Slot.of(key, 0)) }
    }

    writer = tables[rng.below(tables.size)]
    position = writer.position_of(store, key)
    if tables.count(table => table.position_of(store, key) == position) > 1 {
      expect is_stopped_without_copy(store, writer, key)
    }
  }
}

fn Table.position_of(self, store: Store<K, V>, key: K) -> Int? {
  @find(store, SlotKey.of(key), SlotKey.of(key).hash())
}
