// What every ForkMap keeps true of its branches' tables.

part of forkmap

spec fn table_in<K: Hashed, V: Owned + Copy>(
  places: [Place<K, V>],
  branch: Branch,
) -> Table<K, V>? {
  place = places.get(branch.index) else return none
  if place.generation == branch.generation and place.tenant is :branch(table) {
    table
  } else {
    none
  }
}

// The table of the branch or the snapshot in a place.
spec fn table_on<K: Hashed, V: Owned + Copy>(places: [Place<K, V>], index: Int) -> Table<K, V>? {
  place = places.get(index) else return none
  place.table()
}

spec fn cells_in<K: Hashed, V: Owned + Copy>(places: [Place<K, V>], index: Int) -> [Cell<K, V>] {
  if table_on(places, index) is some(table) { table.cells } else { [] }
}

spec fn have_same_values<K: Hashed, V: Owned + Copy>(a: [Cell<K, V>], b: [Cell<K, V>]) -> Bool {
  every key: K {
    identical(cells.lookup(a, form_of(key)), cells.lookup(b, form_of(key)))
  }
}

spec fn is_branch<K: Hashed, V: Owned + Copy>(places: [Place<K, V>], index: Int) -> Bool {
  places.get(index) is some(place) and place.tenant is :branch(_)
}

// Each branch holds a state, and each place that holds one has its entries.
spec fn are_remembered<K: Hashed, V: Owned + Copy>(
  places: [Place<K, V>],
  history: History,
  states: [List<Cell<K, V>>],
) -> Bool {
  opaque

  history.is_valid() and states.size == history.ancestry.state_count() and every index: PlaceId {
    if history.held(index) is some(state) {
      table_on(places, index) is some(table)
        and states.get(state) is some(entries)
        and have_same_values<K, V>(table.cells, entries)
        and (history.child_of(index) is none or not is_branch(places, index))
    } else {
      not is_branch(places, index)
    }
  }
}

// The state of a branch that has been written has what the branch now has.
spec fn states_after_write<K: Hashed, V: Owned + Copy>(
  places: [Place<K, V>],
  history: History?,
  states: [List<Cell<K, V>>],
  branch: Branch,
) -> [List<Cell<K, V>>] {
  if history is some(known) and known.held(branch.index) is some(state) and state < states.size {
    states.with_item_at(state, cells_in(places, branch.index))
  } else {
    states
  }
}

// The table can stand beside those in these places, apart from the one at `own`.
spec fn fits_among<K: Hashed, V: Owned + Copy>(
  table: Table<K, V>,
  places: [Place<K, V>],
  own: Int,
  store: Store<K, V>,
) -> Bool {
  table.is_valid(store)
    and table.has_true_size()
    and (table.lineage else 0) <= store.lineage_count
    and every index, place in places {
      if index != own and place.table() is some(other) {
        table.directory != other.directory and table.agrees_with(other)
      }
    }
}

// Each branch has a valid table, with a directory of its own.
spec fn are_valid<K: Hashed, V: Owned + Copy>(places: [Place<K, V>], store: Store<K, V>) -> Bool {
  store.is_valid() and store.pool.is_tidy() and every index, place in places {
    if place.table() is some(table) { fits_among(table, places, index, store) }
  }
}

spec fn are_vacant<K: Hashed, V: Owned + Copy>(places: [Place<K, V>], vacant: [Size]) -> Bool {
  (every index in vacant { index < places.size and places[index].table() is none })
    and every j in 0..vacant.size, i in 0..j { vacant[i] != vacant[j] }
}

// The tables that were valid still are, and so have directories that were in use.
proof fn tables_stay_valid<K: Hashed, V: Owned + Copy>(
  places: [Place<K, V>],
  store: Store<K, V>,
  earlier: Store<K, V>,
  changed: DirectoryId?,
) {
  require are_valid(places, earlier), store.is_valid(), store.pool.is_tidy()
  require store.keeps_others(earlier, changed)
  claim every place in places {
    if place.table() is some(table) {
      earlier.is_used(table.directory) and (table.directory == changed or table.is_valid(store))
    }
  }
}

// A change to one table keeps them all valid.
proof fn one_table_changed<K: Hashed, V: Owned + Copy>(
  places: [Place<K, V>],
  store: Store<K, V>,
  earlier_places: [Place<K, V>],
  earlier: Store<K, V>,
  changed: Size,
) {
  require are_valid(earlier_places, earlier),
    places.size == earlier_places.size,
    changed < places.size
  require every index, place in places {
    index == changed or identical(place, earlier_places[index])
  }

  require places[changed].table() is some(now)
    and earlier_places[changed].table() is some(was)
    and now.is_valid(store)
    and now.has_true_size()
    and now.follows(store, was, earlier)
  claim are_valid(places, store)

  tables_stay_valid(earlier_places, store, earlier, places[changed].table()?.directory)
}

// Every branch is as it was, though it may be in other pages.
spec fn ForkMap.has_branches_of(self, earlier: ForkMap<K, V>) -> Bool {
  @id == earlier.id
    and (every other: Branch { not earlier.has_released(other) or @has_released(other) })
    and (every other: Branch { @has_branch(other) == earlier.has_branch(other) })
    and every other: Branch {
      if earlier.has_branch(other) { @has_entries_of(other, earlier, other) }
    }
}

// So is every snapshot, and all that the map remembers.
spec fn ForkMap.has_tables_of(self, earlier: ForkMap<K, V>) -> Bool {
  @has_branches_of(earlier)
    and identical(@history, earlier.history)
    and identical(@states, earlier.states)
    and have_same_tables(@places, earlier.places)
}

spec fn have_same_tables<K: Hashed, V: Owned + Copy>(
  places: [Place<K, V>],
  earlier: [Place<K, V>],
) -> Bool {
  places.size == earlier.size and every index in 0..places.size {
    places[index].generation == earlier[index].generation
      and is_branch(places, index) == is_branch(earlier, index)
      and if table_on(earlier, index) is some(was) {
        table_on(places, index) is some(now)
          and now.size == was.size
          and have_same_values<K, V>(now.cells, was.cells)
      }
  }
}

proof fn same_tables_stay_remembered<K: Hashed, V: Owned + Copy>(
  places: [Place<K, V>],
  earlier: [Place<K, V>],
  history: History?,
  states: [List<Cell<K, V>>],
) {
  require have_same_tables(places, earlier)
  claim if history is some(known) and are_remembered(earlier, known, states) {
    are_remembered(places, known, states)
  }
}

// A table with the values of the one in a place has as many entries.
proof fn same_values_count_alike<K: Hashed, V: Owned + Copy>(
  twin: Table<K, V>,
  store: Store<K, V>,
  places: [Place<K, V>],
  earlier: Store<K, V>,
  index: Int,
) {
  require twin.is_valid(store), are_valid(places, earlier), table_on(places, index) is not none
  require have_same_values<K, V>(twin.cells, cells_in(places, index))
  claim cells.entry_count(twin.cells) == cells.entry_count(cells_in(places, index))

  if table_on(places, index) is some(table) {
    prove every key: SlotKey<K> { identical(twin.lookup(key), table.lookup(key)) } by {
      tables.slot_has_its_entry(twin, store, cells.slot_of(twin.cells, key) else 0)
      tables.slot_has_its_entry(table, earlier, cells.slot_of(table.cells, key) else 0)
      prove key.is_well_formed()
      unfold key.is_well_formed()
    }

    tables.counting_entries(twin, store, table, earlier, none)
  }
}

// Making the relative's changes to this branch's entries would give the relative's.
spec fn ForkMap.leads_to(self, branch: Branch, relative: Relative<K, V>) -> Bool {
  @has_branch(branch)
    and table_on(@places, relative.index) is some(table)
    and (every change in relative.changes {
      identical(change.after, table.lookup(form_of(change.key)))
    })
    and every key: K {
      diffs.times_found(relative.changes, form_of(key)) > 0
        or identical(@value_of(branch, key), table.lookup(form_of(key)))
    }
}

// A branch has its state's entries, and its past has only states that there have been.
pub proof fn branch_is_in_its_state<K: Hashed, V: Owned + Copy>(
  map: ForkMap<K, V>,
  branch: Branch,
) {
  claim if map.remembers() and map.has_branch(branch) {
    map.is_in_past(map.state_of(branch), branch)
      and (every key: K {
        identical(map.value_of(branch, key), map.value_in(map.state_of(branch), key))
      })
      and (every state: StateId {
        not map.is_in_past(state, branch) or state < map.ancestry().state_count()
      })
      and every other: Branch {
        if other != branch and map.has_branch(other) and map.is_alone(other) {
          not map.is_in_past(map.state_of(other), branch)
        }
      }
  }
}

proof fn one_more_side<K: Hashed, V: Owned + Copy>(map: ForkMap<K, V>, sides: [Branch], done: Int) {
  require 0 <= done < sides.size
  claim every state: StateId {
    map.is_in_any_past(state, sides[..done + 1])
      == (map.is_in_any_past(state, sides[..done]) or map.is_in_past(state, sides[done]))
  }
}

// A new branch that's written is still in a new state, and still follows the same older ones.
proof fn moving_on_keeps_the_start<K: Hashed, V: Owned + Copy>(
  map: ForkMap<K, V>,
  before: ForkMap<K, V>,
  first: ForkMap<K, V>,
  branch: Branch,
  sides: [Branch],
) {
  require before.has_started(branch, sides, first)
  require every other: Branch { not first.has_branch(other) or before.has_branch(other) }
  claim if map.has_moved_on(branch, before) { map.has_started(branch, sides, first) }

  unfold before.has_started(branch, sides, first)
  unfold map.has_moved_on(branch, before)
}

// Making a base for a merge, and releasing it afterward, changes nothing about where the result
// starts.
proof fn base_leaves_no_trace<K: Hashed, V: Owned + Copy>(
  map: ForkMap<K, V>,
  merged: ForkMap<K, V>,
  based: ForkMap<K, V>,
  first: ForkMap<K, V>,
  branch: Branch,
  base: Branch,
  sides: [Branch],
  both: [Branch],
) {
  require based.has_only_moved(base, first), based.has_states_of(first)
  require every other: Branch {
    not first.has_branch(other)
      or (other != base and based.has_branch(other) and merged.has_branch(other))
  }

  require merged.has_started(branch, sides, based), merged.has_branch(branch), branch != base
  require map.has_only_moved(base, merged), map.has_states_of(merged)
  require every side in both { first.has_branch(side) }
  require every state: StateId {
    based.is_in_any_past(state, sides) == based.is_in_any_past(state, both)
  }

  claim map.has_started(branch, both, first)

  prove every state: StateId {
    based.is_in_any_past(state, both) == first.is_in_any_past(state, both)
  }
}
