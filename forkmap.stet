// A flat hash map that forks by sharing pages of slots.
//
// A ForkMap holds any number of branches, each of which is a map from keys to values.

pub module

import ./hashing { Hashed }
import ./pages { Pool }
import ./tables { Table }

// The number of slots in a page, which is a power of two from 8 up.
pub type PageSize = pages.PageSize

// Names one branch of a ForkMap. A copy of it names the same branch. Nothing ties it to one
// ForkMap, so use it only with the one that it came from.
pub type Branch { index: Size }

Branch is Equal

pub type ForkMap<K: Key + Hashed + Owned + Copy, V: Owned + Copy> {
  pool: Pool<K, V>,
  tables: List<Table<K, V>>,
}

// Makes a map with no branches yet.
pub fn ForkMap.new(page_size: PageSize = 256) -> ForkMap<K, V> {
  ForkMap { pool: Pool.new(page_size), tables: [] }
}

// Starts a branch that has no entries.
pub fn ForkMap.new_branch(edit self) -> Branch {
  @tables.push(Table.new(edit @pool))
  Branch { index: @tables.size - 1 }
}

// The number of entries in a branch.
pub fn ForkMap.size(self, branch: Branch) -> Size { @tables[branch.index].size }

pub fn ForkMap.get(self, branch: Branch, key: K) -> read V? {
  from self

  @tables[branch.index].get(@pool, key)
}

pub fn ForkMap.has(self, branch: Branch, key: K) -> Bool { @get(branch, key) is not none }

// Sets a key's value in one branch, and returns the value that it had before.
pub fn ForkMap.put(edit self, branch: Branch, take key: K, take value: V) -> ignorable V? {
  @tables[branch.index].put(edit @pool, key, value)
}

// The number of pages that the branches have between them. A shared page counts once.
pub fn ForkMap.page_count(self) -> Int { @pool.page_count() }
