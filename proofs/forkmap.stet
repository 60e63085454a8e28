// What every ForkMap keeps true of its branches' tables.

part of forkmap

spec fn table_in<K: Hashed, V: Owned + Copy>(
  places: [Place<K, V>],
  branch: Branch,
) -> Table<K, V>? {
  place = places.get(branch.index) else return none
  if place.generation == branch.generation and place.tenant is :branch(table) {
    table
  } else {
    none
  }
}

// The table can stand beside those in these places, apart from the one at `own`.
spec fn fits_among<K: Hashed, V: Owned + Copy>(
  table: Table<K, V>,
  places: [Place<K, V>],
  own: Int,
  store: Store<K, V>,
) -> Bool {
  table.is_valid(store)
    and (table.lineage else 0) <= store.lineage_count
    and every index, place in places {
      if index != own and place.table() is some(other) {
        table.directory != other.directory and table.agrees_with(other)
      }
    }
}

// Each branch has a valid table, with a directory of its own.
spec fn are_valid<K: Hashed, V: Owned + Copy>(places: [Place<K, V>], store: Store<K, V>) -> Bool {
  store.is_valid() and every index, place in places {
    if place.table() is some(table) { fits_among(table, places, index, store) }
  }
}

spec fn are_vacant<K: Hashed, V: Owned + Copy>(places: [Place<K, V>], vacant: [Size]) -> Bool {
  (every index in vacant { index < places.size and places[index].table() is none })
    and every j in 0..vacant.size, i in 0..j { vacant[i] != vacant[j] }
}

// The tables that were valid still are, and so have directories that were in use.
proof fn tables_stay_valid<K: Hashed, V: Owned + Copy>(
  places: [Place<K, V>],
  store: Store<K, V>,
  earlier: Store<K, V>,
  changed: DirectoryId?,
) {
  require are_valid(places, earlier), store.is_valid(), store.keeps_others(earlier, changed)
  claim every place in places {
    if place.table() is some(table) {
      earlier.is_used(table.directory) and (table.directory == changed or table.is_valid(store))
    }
  }
}

// A change to one table keeps them all valid.
proof fn one_table_changed<K: Hashed, V: Owned + Copy>(
  places: [Place<K, V>],
  store: Store<K, V>,
  earlier_places: [Place<K, V>],
  earlier: Store<K, V>,
  changed: Size,
) {
  require are_valid(earlier_places, earlier),
    places.size == earlier_places.size,
    changed < places.size
  require every index, place in places {
    index == changed or identical(place, earlier_places[index])
  }

  require places[changed].table() is some(now)
    and earlier_places[changed].table() is some(was)
    and now.is_valid(store)
    and now.follows(store, was, earlier)
  claim are_valid(places, store)

  tables_stay_valid(earlier_places, store, earlier, places[changed].table()?.directory)
}

// Every branch is as it was, though it may be in other pages.
spec fn ForkMap.has_branches_of(self, earlier: ForkMap<K, V>) -> Bool {
  @id == earlier.id
    and (every other: Branch { not earlier.has_released(other) or @has_released(other) })
    and (every other: Branch { @has_branch(other) == earlier.has_branch(other) })
    and every other: Branch {
      if earlier.has_branch(other) { @has_entries_of(other, earlier, other) }
    }
}

// Making the relative's changes to this branch's entries would give the relative's.
spec fn ForkMap.leads_to(self, branch: Branch, relative: Relative<K, V>) -> Bool {
  @has_branch(branch)
    and @places.get(relative.index)?.table() is some(table)
    and (every change in relative.changes {
      identical(change.after, table.lookup(form_of(change.key)))
    })
    and every key: K {
      diffs.times_found(relative.changes, form_of(key)) > 0
        or identical(@value_of(branch, key), table.lookup(form_of(key)))
    }
}
