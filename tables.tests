// These tests take out the copy that comes before a write, to see that the write is then stopped.

import sim
import tasks
import ./pages { Pool }

// Changes a key's value in place, as a table does that has never been forked. It works on a copy of
// the store, and returns whether the write was stopped.
fn is_stopped_without_copy(store: Store<Int, Int>, table: Table<Int, Int>, key: Int) -> Bool {
  tasks.isolated(() => {
    var scratch = copy store, careless = Table { ..table, lineage: none }
    _ = careless.put(edit scratch, Slot.of(key, -1))
    false
  }) catch _ {
    true
  }
}

test "a write to a page that a fork shares with its base is stopped" {
  var store = Store<Int, Int>.new(Pool.new(8)), base = Table.new(edit store)
  _ = base.put(edit store, Slot.of(1, 1))
  expect not is_stopped_without_copy(store, base, 1)

  trial = base.fork(edit store)
  sim.allow_panics(2)
  expect is_stopped_without_copy(store, trial, 1)
  expect is_stopped_without_copy(store, base, 1)
}
