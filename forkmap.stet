// A flat hash map that forks by sharing pages of slots.
//
// A ForkMap holds any number of branches, each of which is a map from keys to values.

pub module

import ./diffs
import ./hashing { Hashed }
import ./merge_rule
import ./pages { Pool }
import ./slots { Slot, SlotKey }
import ./tables { Store, Table }

// The number of slots in a page, which is a power of two from 8 up.
pub type PageSize = pages.PageSize

// A `key`, with its value `before` and `after`. Either is none if that branch doesn't have the key.
pub type Difference<K, V> = diffs.Difference<K, V>

// A key's value in each branch of a merge, or none in a branch that doesn't have the key.
pub data Conflict<V> { base: V?, ours: V?, theirs: V? }

// Either way, a merge makes a new branch. If there are conflicts, that's a draft with all the other
// changes, where each conflicting key is as it was in the base. Settle those keys, or release it.
pub type Merge<K: Key, V> = clean(Branch) | conflicted(Branch, Map<K, Conflict<V>>)

// Names one branch of a ForkMap. A copy of it names the same branch, so use `fork` to make another.
pub type Branch { map_id: Int, index: Size, generation: Size }

Branch is Equal

// The generation counts the branches that have been released from this place, so that an old Branch
// can't reach the one that came after it.
type Place<K: Hashed, V: Owned + Copy> { generation: Size, table: Table<K, V>? }

// Every call that takes a Branch, apart from `has_branch`, panics if it has been released or is
// another map's.
pub type ForkMap<K: Hashed, V: Owned + Copy> {
  id: Int,
  store: Store<K, V>,
  places: List<Place<K, V>>,
  vacant: List<Size>,
}

// Makes a map with no branches yet. It draws a random id, by which it knows its own branches.
pub fn ForkMap.new(page_size: PageSize = 8) -> ForkMap<K, V> uses Random.below {
  ForkMap.with_id(Random.below(Int.max_value()), page_size)
}

// Like `new`, for code that can't use Random. Give each map an id that no other has.
pub fn ForkMap.with_id(id: Int, page_size: PageSize = 8) -> ForkMap<K, V> {
  ForkMap { id, store: Store<K, V>.new(Pool.new(page_size)), places: [], vacant: [] }
}

// Starts a branch that has no entries.
pub fn ForkMap.new_branch(edit self) -> Branch { @add_branch(Table.new(edit @store)) }

// Starts a branch with the same entries as another. It shares their pages, and copies none.
pub fn ForkMap.fork(edit self, branch: Branch) -> Branch {
  @add_branch(table_of(edit @places, @id, branch).fork(edit @store))
}

// Ends a branch, and frees the pages that no other branch has. Dropping the map ends them all.
pub fn ForkMap.release(edit self, branch: Branch) {
  @store.release(table_of(@places, @id, branch).directory)
  @places[branch.index] = Place { generation: branch.generation + 1, table: none }
  @vacant.push(branch.index)
}

// Whether a branch is this map's, and hasn't been released.
pub fn ForkMap.has_branch(self, branch: Branch) -> Bool {
  branch.map_id == @id and find_table(@places, branch) is not none
}

// The number of branches that haven't been released.
pub fn ForkMap.branch_count(self) -> Int { @places.size - @vacant.size }

// The number of entries in a branch.
pub fn ForkMap.size(self, branch: Branch) -> Size { table_of(@places, @id, branch).size }

pub inline fn ForkMap.get(self, branch: Branch, key: K) -> read V? {
  from self

  table_of(@places, @id, branch).get(@store, SlotKey.of(key))
}

pub fn ForkMap.has(self, branch: Branch, key: K) -> Bool { @get(branch, key) is not none }

// Sets a key's value in one branch, and returns the value that it had before.
pub fn ForkMap.put(edit self, branch: Branch, take key: K, take value: V) -> ignorable V? {
  table_of(edit @places, @id, branch).put(edit @store, Slot.of(key, value))
}

// Removes a key from one branch, and returns the value that it had.
pub fn ForkMap.remove(edit self, branch: Branch, key: K) -> ignorable V? {
  table_of(edit @places, @id, branch).remove(edit @store, SlotKey.of(key))
}

// Puts the value, or removes the key if it's none. That applies a Difference, or settles a
// Conflict.
pub fn ForkMap.set(edit self, branch: Branch, take key: K, take value: V?) {
  match take value {
    some(new_value) => @put(branch, key, new_value)
    none => @remove(branch, key)
  }
}

// Makes room for `more` entries in a branch, and in the forks that are then made of it. A branch
// that has to grow stops sharing its pages, so call this before forking one that will be added to.
pub fn ForkMap.reserve(edit self, branch: Branch, more: Size) {
  table_of(edit @places, @id, branch).reserve(edit @store, more)
}

// Calls `visit` with each entry of a branch, in no particular order, until a call fails.
pub fn ForkMap.each<K: Hashed, V: Owned + Copy, E>(self, branch: Branch, visit: fn(K, V) fails E)
    fails E {
  table_of(@places, @id, branch).each(@store, visit)
}

// Lists the keys whose values differ between two branches, once each and in no particular order.
//
// The values have to be a `Key`, which rules out floats: a NaN isn't equal to itself, so it would
// count as changed whenever its page had been copied. For such values, use `diff_by`.
pub fn ForkMap.diff<K: Hashed, V: Key + Owned + Copy>(
  self,
  before: Branch,
  after: Branch,
) -> List<Difference<K, V>> {
  @diff_by(before, after, (a, b) => a == b)
}

// Like `diff`, with your own test of whether two values are the same. It has to be an equivalence,
// such as `(a, b) => a.bits() == b.bits()`, since it isn't called for the pages that are shared.
pub fn ForkMap.diff_by(
  self,
  before: Branch,
  after: Branch,
  is_same: fn(V, V) -> Bool,
) -> List<Difference<K, V>> {
  diffs.between(@store, table_of(@places, @id, before), table_of(@places, @id, after), is_same)
}

// Makes a branch with the changes that `ours` and `theirs` have each made to `base`, and leaves all
// three as they are. A key conflicts if both changed it to different outcomes, and removing a key
// is one outcome. The work depends on what `theirs` changed, so pass the smaller change as that.
//
// As with `diff`, the values have to be a `Key`. For any others, use `merge_by`.
pub fn ForkMap.merge<K: Hashed, V: Key + Owned + Copy>(
  edit self,
  base: Branch,
  ours: Branch,
  theirs: Branch,
) -> Merge<K, V> {
  @merge_by(base, ours, theirs, (a, b) => a == b)
}

// Like `merge`, with a test of whether two values are the same, as `diff_by` has.
pub fn ForkMap.merge_by(
  edit self,
  base: Branch,
  ours: Branch,
  theirs: Branch,
  is_same: fn(V, V) -> Bool,
) -> Merge<K, V> {
  // Their changes are made key by key. Taking one of their pages whole wouldn't be safe, even where
  // we left it alone, since one of our entries may rely on that page being full.
  changes = @diff_by(base, theirs, is_same)
  merged = @add_branch(table_of(edit @places, @id, ours).fork_once(edit @store))
  var conflicts = Map<K, Conflict<V>>()
  for change in take changes {
    Difference { key, before, after } = take change
    match merge_rule.decide<V>(before, @get(ours, key), after, is_same) {
      :keep_ours => {}
      :take_theirs => @set(merged, key, after)
      :conflict => {
        conflicts[key] = Conflict { base: before, ours: @get(ours, key), theirs: after }
        @set(merged, key, before)
      }
    }
  }

  if conflicts.is_empty() { :clean(merged) } else { :conflicted(merged, conflicts) }
}

// The number of pages that the branches have between them. A shared page counts once.
pub fn ForkMap.page_count(self) -> Int { @store.pool.page_count() }

fn ForkMap.add_branch(edit self, take table: Table<K, V>) -> Branch {
  index = @vacant.pop() else {
    @places.push(Place { generation: 0, table: none })
    @places.size - 1
  }

  @places[index].table = table
  Branch { map_id: @id, index, generation: @places[index].generation }
}

// These take the places and not the map, so that a caller can edit the store beside the result.

fn find_table<K: Hashed, V: Owned + Copy>(
  places: [Place<K, V>],
  branch: Branch,
) -> edit Table<K, V>? {
  edit place = try places.get(branch.index)
  if place.generation == branch.generation { try place.table } else { none }
}

fn table_of<K: Hashed, V: Owned + Copy>(
  places: [Place<K, V>],
  map_id: Int,
  branch: Branch,
) -> edit Table<K, V> {
  if branch.map_id != map_id { panic("this branch is another map's") }
  find_table(edit places, branch) else panic("this branch has been released")
}
