// A flat hash map that forks by sharing pages of slots.
//
// A ForkMap holds any number of branches, each of which is a map from keys to values.

pub module

part proofs/forkmap

import ./ancestry { Ancestry }
import ./cells
import ./diffs
import ./directories { DirectoryId }
import ./hashing { Hashed }
import ./history { History, PlaceId, StateId, past_is_inherited }
import ./merge_rule { are_alike }
import ./pages { Pool }
import ./slots { Cell, Slot, SlotKey, form_of }
import ./tables { Store, Table }

// The number of slots in a page, which is a power of two from 8 up.
pub type PageSize = pages.PageSize

// A `key`, with its value `before` and `after`. Either is none if that branch doesn't have the key.
pub type Difference<K, V> = diffs.Difference<K, V>

// A key's value in each branch of a merge, or none in a branch that doesn't have the key.
pub data Conflict<V> { base: V?, ours: V?, theirs: V? }

// Either way, a merge makes a new branch. If there are conflicts, that's a draft with all the other
// changes, where each conflicting key is as it was in the base. Settle those keys, or release it.
pub type Merge<K: Key, V> = clean(Branch) | conflicted(Branch, Map<K, Conflict<V>>)

// Why two branches have no starting point. They're `unrelated` if their pasts share no state, and
// `ambiguous` if they share some, but none of those follows all the others.
pub type Refusal = history.Refusal

// Names one branch of a ForkMap. A copy of it names the same branch, so use `fork` to make another.
pub type Branch { map_id: Int, index: Size, generation: Size }

Branch is Equal

// The generation counts the branches that have been released from this place, so that an old Branch
// can't reach the one that came after it.
type Place<K: Hashed, V: Owned + Copy> { generation: Size, tenant: Tenant<K, V> }

// A snapshot has the entries of a remembered state. No Branch reaches it, and it's never written.
type Tenant<K: Hashed, V: Owned + Copy> = nobody | branch(Table<K, V>) | snapshot(Table<K, V>)

// Every call that takes a Branch, apart from `has_branch`, panics if it has been released or is
// another map's. A map can't be copied, since the two would give out equal Branches.
pub unique type ForkMap<K: Hashed, V: Owned + Copy> {
  id: Int,
  store: Store<K, V>,
  places: List<Place<K, V>>,
  vacant: List<PlaceId>,
  // None unless the map remembers.
  history: History?,
  snapshot_count: Size = 0,
  // The entries of every state that there has been.
  states: ProofOnly<List<List<Cell<K, V>>>> = proof_only([]),
}
  claim are_valid(@places, @store) and are_vacant(@places, @vacant)
  claim if @history is some(history) { are_remembered(@places, history, @states) }

// Makes a map with no branches yet. It draws a random id, by which it knows its own branches. One
// that `remembers` where its branches came from can find their starting points.
pub fn ForkMap.new(page_size: PageSize = 8, remembers: Bool = false) -> ForkMap<K, V>
    uses Random.below {
  claim every branch: Branch { not result.has_branch(branch) }
  claim result.remembers() == remembers

  ForkMap.with_id(Random.below(Int.max_value()), page_size, remembers)
}

// Like `new`, for code that can't use Random. Give each map an id that no other has.
pub fn ForkMap.with_id(id: Int, page_size: PageSize = 8, remembers: Bool = false) -> ForkMap<K, V> {
  claim every branch: Branch { not result.has_branch(branch) }
  claim result.remembers() == remembers

  ForkMap {
    id,
    store: Store<K, V>.new(Pool.new(page_size)),
    places: [],
    vacant: [],
    history: if remembers { History.new() } else { none },
  }
}

// Starts a branch that has no entries.
pub fn ForkMap.new_branch(edit self) -> Branch {
  claim @has_only_added(result, old self)
  claim @size_of(result) == 0 and every key: K { @value_of(result, key) is none }
  claim @has_started(result, [], old self)

  table = Table.new(edit @store)
  proof tables_stay_valid(@places, @store, old @store, none)
  @add_branch(table, none)
}

// Starts a branch with the same entries as another. It shares their pages, and copies none.
pub fn ForkMap.fork(edit self, branch: Branch) -> Branch {
  claim (old self).has_branch(branch) and @has_only_added(result, old self)
  claim @has_entries_of(result, old self, branch)
  claim @has_only_moved(result, old self) and @has_states_of(old self)
  claim @state_of(result) == (old self).state_of(branch)

  table = table_of(edit @places, @id, branch).fork(edit @store)
  proof tables_stay_valid(old @places, @store, old @store, none)
  @add_branch(table, branch.index)
}

// Like `fork`, for a branch or a snapshot that isn't likely to be forked again.
fn ForkMap.fork_once(edit self, index: PlaceId) -> Branch {
  claim @has_only_added(result, old self)
    and @has_only_moved(result, old self)
    and @has_states_of(old self)
  claim table_on(old @places, index) is some(parent) and every key: K {
    identical(@value_of(result, key), parent.lookup(form_of(key)))
  }

  claim if (old @history) is some(history) { history.held(index) == @state_of(result) }

  table = table_at(edit @places, index).fork_once(edit @store)
  proof tables_stay_valid(old @places, @store, old @store, none)
  @add_branch(table, index)
}

// Ends a branch, and frees the pages that nothing else needs. Dropping the map ends them all.
pub fn ForkMap.release(edit self, branch: Branch) {
  claim (old self).has_branch(branch)
    and @has_released(branch)
    and @has_only_changed(branch, old self)
  claim @has_only_moved(branch, old self) and @has_states_of(old self)

  index = @index_of(branch)
  vacate(edit @places, edit @vacant, edit @store, index)
  if edit @history is some(history) {
    snapshots = history.release(index)
    @drop_snapshots(snapshots)
  }
}

// Whether a branch is this map's, and hasn't been released.
pub fn ForkMap.has_branch(self, branch: Branch) -> Bool {
  claim result == (branch.map_id == @id and table_in(@places, branch) is not none)
  claim if @has_released(branch) { not result }

  branch.map_id == @id and find_table(@places, branch) is not none
}

// The number of branches that haven't been released.
pub fn ForkMap.branch_count(self) -> Int { @places.size - @vacant.size - @snapshot_count }

// The number of entries in a branch.
pub fn ForkMap.size(self, branch: Branch) -> Size {
  claim @has_branch(branch) and result == @size_of(branch)

  table_of(@places, @id, branch).size
}

pub inline fn ForkMap.get(self, branch: Branch, key: K) -> read V? {
  from self
  claim @has_branch(branch) and identical(result, @value_of(branch, key))

  table_of(@places, @id, branch).get(@store, SlotKey.of(key))
}

pub fn ForkMap.has(self, branch: Branch, key: K) -> Bool {
  claim @has_branch(branch) and result == (@value_of(branch, key) is not none)

  @get(branch, key) is not none
}

// Sets a key's value in one branch, and returns the value that it had before.
pub fn ForkMap.put(edit self, branch: Branch, take key: K, take value: V) -> ignorable V? {
  claim @has_only_set(branch, key, some(value), old self)
  claim identical(result, (old self).value_of(branch, key))
  claim @has_moved_on(branch, old self)

  if @history is not none { @move_on(branch) }
  spec moved = self
  edit table = table_of(edit @places, @id, branch)
  previous = table.put(edit @store, Slot.of(key, value))
  has_to_grow = table.has_used_its_slack()
  @states = proof_only(states_after_write(@places, @history, @states, branch))
  proof one_table_changed(@places, @store, moved.places, moved.store, branch.index)
  if has_to_grow { @grow_with_relatives(branch) }
  previous
}

// Removes a key from one branch, and returns the value that it had. The branch gives up any page
// that this leaves with no entries.
pub fn ForkMap.remove(edit self, branch: Branch, key: K) -> ignorable V? {
  claim @has_only_set(branch, key, none, old self)
  claim identical(result, (old self).value_of(branch, key))
  claim @has_moved_on(branch, old self)

  if @history is not none { @move_on(branch) }
  spec moved = self
  previous = table_of(edit @places, @id, branch).remove(edit @store, SlotKey.of(key))
  @states = proof_only(states_after_write(@places, @history, @states, branch))
  proof one_table_changed(@places, @store, moved.places, moved.store, branch.index)
  previous
}

// Puts the value, or removes the key if it's none. That applies a Difference, or settles a
// Conflict.
pub fn ForkMap.set(edit self, branch: Branch, take key: K, take value: V?) {
  claim @has_only_set(branch, key, value, old self) and @has_moved_on(branch, old self)

  match take value {
    some(new_value) => @put(branch, key, new_value)
    none => @remove(branch, key)
  }
}

// Makes room for `more` entries in a branch, and in the forks that are then made of it. A branch
// that has to grow stops sharing its pages, so call this on a base, and not on each of its forks.
pub fn ForkMap.reserve(edit self, branch: Branch, more: Size) {
  claim (old self).has_branch(branch) and @has_only_changed(branch, old self)
  claim @has_entries_of(branch, old self, branch)
  claim @has_tables_of(old self)

  table_of(edit @places, @id, branch).reserve(edit @store, more)
  proof one_table_changed(@places, @store, old @places, old @store, branch.index)
}

// Calls `visit` with each entry of a branch, in no particular order, until a call fails. The order
// changes if the branch grows, which it may do along with another.
pub fn ForkMap.each<K: Hashed, V: Owned + Copy, E>(self, branch: Branch, visit: fn(K, V) fails E)
    fails E {
  claim @has_branch(branch)

  table_of(@places, @id, branch).each(@store, visit)
}

// Lists the keys whose values differ between two branches, once each and in no particular order.
//
// The values have to be a `Key`, which rules out floats: a NaN isn't equal to itself, so it would
// count as changed whenever its page had been copied. For such values, use `diff_by`.
pub fn ForkMap.diff<K: Hashed, V: Key + Owned + Copy>(
  self,
  before: Branch,
  after: Branch,
) -> List<Difference<K, V>> {
  claim @has_branch(before) and @has_branch(after) and @has_values_in(result, before, after)

  // A key is listed once if its values differ, and otherwise not at all, wherever its entries are.
  claim every key: K {
    result.count(difference => difference.key == key)
      == Int(@value_of(before, key) != @value_of(after, key))
  }

  @diff_by(before, after, (a, b) => a == b)
}

// Like `diff`, with your own test of whether two values are the same. It has to be an equivalence,
// such as `(a, b) => a.bits() == b.bits()`, since it isn't called for the pages that are shared.
pub fn ForkMap.diff_by(
  self,
  before: Branch,
  after: Branch,
  is_same: fn(V, V) -> Bool,
) -> List<Difference<K, V>> {
  claim @has_branch(before) and @has_branch(after) and @has_values_in(result, before, after)
  claim if every value: V { is_same(value, value) } {
    every key: K {
      result.count(difference => difference.key == key)
        == Int(not are_alike(@value_of(before, key), @value_of(after, key), is_same))
    }
  }

  diffs.between(@store, table_of(@places, @id, before), table_of(@places, @id, after), is_same)
}

// Makes a branch with the changes that `ours` and `theirs` have each made to `base`, and leaves all
// three as they are. A key conflicts if both changed it to different outcomes, and removing a key
// is one outcome. The work depends on what `theirs` changed, so pass the smaller change as that.
//
// In a map that remembers, the result follows only `ours`, since `base` may leave out some of what
// `theirs` changed.
//
// As with `diff`, the values have to be a `Key`. For any others, use `merge_by`.
pub fn ForkMap.merge<K: Hashed, V: Key + Owned + Copy>(
  edit self,
  base: Branch,
  ours: Branch,
  theirs: Branch,
) -> Merge<K, V> {
  claim @has_only_added(made_by(result), old self)
  claim (old self).has_branch(base)
    and (old self).has_branch(ours)
    and (old self).has_branch(theirs)

  // There's a conflict exactly when both sides changed a key to different outcomes.
  claim every key: K {
    (conflict_in(result, key) is not none)
      == (@value_of(ours, key) != @value_of(base, key)
        and @value_of(theirs, key) != @value_of(base, key)
        and @value_of(ours, key) != @value_of(theirs, key))
  }

  claim if result is :conflicted(_, conflicts) { not conflicts.is_empty() }

  // A conflict has the three values, and leaves the base's. Any other change is kept.
  claim every key: K {
    if conflict_in(result, key) is some(conflict) {
      conflict == @values_of(base, ours, theirs, key)
        and @value_of(made_by(result), key) == conflict.base
    } else {
      @value_of(made_by(result), key)
        == @value_of(if @value_of(ours, key) != @value_of(base, key) { ours } else { theirs }, key)
    }
  }

  claim @has_started(made_by(result), [ours], old self)

  @merge_by(base, ours, theirs, (a, b) => a == b)
}

// Like `merge`, with a test of whether two values are the same, as `diff_by` has.
pub fn ForkMap.merge_by(
  edit self,
  base: Branch,
  ours: Branch,
  theirs: Branch,
  is_same: fn(V, V) -> Bool,
) -> Merge<K, V> {
  spec is_reflexive = every value: V { is_same(value, value) }
  claim @has_only_added(made_by(result), old self)
  claim (old self).has_branch(base)
    and (old self).has_branch(ours)
    and (old self).has_branch(theirs)
  claim if result is :conflicted(_, conflicts) { not conflicts.is_empty() }
  claim if is_reflexive {
    every key: K {
      is_merged(
        (old self).values_of(base, ours, theirs, key),
        @value_of(made_by(result), key),
        conflict_in(result, key),
        is_same,
      )
    }
  }

  claim @has_started(made_by(result), [ours], old self)

  @merge_after([ours], base, ours, theirs, is_same, forks_theirs: false)
}

// Like `merge`, with the starting point of the two branches as the base. The result follows both,
// so a later merge doesn't make their changes or raise their conflicts again. Branches that keep
// merging each other in go on sharing their pages, whichever is `ours`. This panics unless the map
// remembers.
pub fn ForkMap.auto_merge<K: Hashed, V: Key + Owned + Copy>(
  edit self,
  ours: Branch,
  theirs: Branch,
) -> Merge<K, V> fails Refusal {
  claim (old self).has_branch(ours) and (old self).has_branch(theirs)
  claim if fails Refusal(refusal) {
    identical(self, old self) and @is_refused(ours, theirs, refusal)
  }

  claim if succeeds {
    @has_auto_merged(result, ours, theirs, old self, (a, b) => a == b)
  }

  @merge_from_starting_point(ours, theirs, (a, b) => a == b, is_exact: true)
}

// Like `auto_merge`, with a test of whether two values are the same, as `diff_by` has. It always
// builds on our pages, so if two branches keep merging each other in, pass the same one as `ours`.
pub fn ForkMap.auto_merge_by(
  edit self,
  ours: Branch,
  theirs: Branch,
  is_same: fn(V, V) -> Bool,
) -> Merge<K, V> fails Refusal {
  spec is_reflexive = every value: V { is_same(value, value) }
  claim (old self).has_branch(ours) and (old self).has_branch(theirs)
  claim if fails Refusal(refusal) {
    identical(self, old self) and @is_refused(ours, theirs, refusal)
  }

  claim if succeeds and is_reflexive { @has_auto_merged(result, ours, theirs, old self, is_same) }

  @merge_from_starting_point(ours, theirs, is_same, is_exact: false)
}

// If the test `is_exact`, it only passes identical values. Then the entries don't depend on which
// side the result is forked from. With any other, a value of ours has to outlast one of theirs that
// passes for it, and there's no telling which those are.
fn ForkMap.merge_from_starting_point(
  edit self,
  ours: Branch,
  theirs: Branch,
  is_same: fn(V, V) -> Bool,
  is_exact: Bool,
) -> Merge<K, V> fails Refusal {
  spec is_reflexive = every value: V { is_same(value, value) }
  proved require if is_exact {
    every a: V, b: V { is_same(a, b) == identical(a, b) }
  }

  claim (old self).has_branch(ours) and (old self).has_branch(theirs)
  claim if fails Refusal(refusal) {
    identical(self, old self) and @is_refused(ours, theirs, refusal)
  }

  claim if succeeds and is_reflexive { @has_auto_merged(result, ours, theirs, old self, is_same) }

  base = @starting_point(ours, theirs)
  sides = @sides_to_follow(base, ours, theirs)
  forks_theirs = is_exact and @should_fork_theirs(base, ours, theirs)
  spec based = self
  merge = @merge_after(sides, base, ours, theirs, is_same, forks_theirs)
  spec merged = self
  @release(base)
  proof base_leaves_no_trace(self, merged, based, old self, made_by(merge), base, sides, [
    ours,
    theirs,
  ])
  prove (old self).is_starting_point(based.state_of(base), ours, theirs)
  merge
}

// A merge forks one side, and makes the other's changes in copies of its pages. If each of two
// branches always kept its own pages, they'd share fewer with every round, even with equal entries.
// So it forks the side that has strayed further from the base, unless ours would lose room by that.
fn ForkMap.should_fork_theirs(self, base: Branch, ours: Branch, theirs: Branch) -> Bool {
  our_table = table_of(@places, @id, ours)
  their_table = table_of(@places, @id, theirs)
  their_table.has_room_of(our_table)
    and our_table.is_nearer_to(@store, table_of(@places, @id, base), their_table)
}

// A side that's in the other's past mustn't be a parent too, or it would never be forgotten.
fn ForkMap.sides_to_follow(self, base: Branch, ours: Branch, theirs: Branch) -> List<Branch> {
  proved require @is_starting_point(@state_of(base), ours, theirs)
  claim every side in result { side == ours or side == theirs }
  claim every state: StateId {
    @is_in_any_past(state, result) == @is_in_any_past(state, [ours, theirs])
  }

  history = @history else panic("this map doesn't remember")
  proof {
    past_is_inherited(history, @state_of(ours), @state_of(theirs))
    past_is_inherited(history, @state_of(theirs), @state_of(ours))
  }

  point = history.state_of(base.index)
  if point == history.state_of(theirs.index) { return [ours] }
  if point == history.state_of(ours.index) { [theirs] } else { [ours, theirs] }
}

// Forks one side, and gives it the other's changes. If the map remembers, the result is in a new
// state that follows those of `sides`.
fn ForkMap.merge_after(
  edit self,
  sides: [Branch],
  base: Branch,
  ours: Branch,
  theirs: Branch,
  is_same: fn(V, V) -> Bool,
  forks_theirs: Bool,
) -> Merge<K, V> {
  spec is_reflexive = every value: V { is_same(value, value) }
  proved require every side in sides { side == ours or side == theirs }
  proved require if forks_theirs {
    every a: V, b: V { is_same(a, b) == identical(a, b) }
  }

  claim @has_only_added(made_by(result), old self)
  claim (old self).has_branch(base)
    and (old self).has_branch(ours)
    and (old self).has_branch(theirs)
  claim if result is :conflicted(_, conflicts) { not conflicts.is_empty() }
  claim if is_reflexive {
    every key: K {
      is_merged(
        (old self).values_of(base, ours, theirs, key),
        @value_of(made_by(result), key),
        conflict_in(result, key),
        is_same,
      )
    }
  }

  claim @has_started(made_by(result), sides, old self)

  // The changes are made key by key. Taking one of the other's pages whole wouldn't be safe, even
  // where the forked side left it alone, since one of its entries may rely on that page being full.
  (forked, other) = if forks_theirs { (theirs, ours) } else { (ours, theirs) }
  changes = @diff_by(base, other, is_same)
  spec all = changes
  merged = @fork_once(@index_of(forked))
  if @history is not none { @start_after(merged, sides) }
  var conflicts = Map<K, Conflict<V>>()
  for done, change in take changes {
    invariant @has_only_added(merged, old self) and @has_started(merged, sides, old self)
    invariant if is_reflexive {
      every key: K {
        if all[..done].count(difference => difference.key == key) > 0 {
          is_merged(
            (old self).values_of(base, ours, theirs, key),
            @value_of(merged, key),
            conflicts.get(key),
            is_same,
          )
        } else {
          identical(@value_of(merged, key), (old self).value_of(forked, key))
            and not conflicts.has(key)
        }
      }
    }

    prove all[..done].count(difference => difference.key == change.key)
      < all.count(difference => difference.key == change.key)
    spec earlier = self
    Difference { key, before, after } = take change

    // The forked side stands as ours here, since an exact test treats the two alike.
    match merge_rule.decide<V>(before, @get(forked, key), after, is_same) {
      :keep_ours => {}
      :take_theirs => @set(merged, key, after)
      :conflict => {
        conflicts[key] = Conflict { base: before, ours: @get(ours, key), theirs: @get(theirs, key) }
        @set(merged, key, before)
      }
    }

    proof moving_on_keeps_the_start(self, earlier, old self, merged, sides)
  }

  if conflicts.is_empty() { :clean(merged) } else { :conflicted(merged, conflicts) }
}

// Starts a branch in the state that two others started from, with the entries that it had then.
// That's the state in both of their pasts that follows every other state in both. This panics
// unless the map remembers.
pub fn ForkMap.starting_point(edit self, ours: Branch, theirs: Branch) -> Branch fails Refusal {
  claim (old self).has_branch(ours) and (old self).has_branch(theirs)
  claim if fails Refusal(refusal) {
    identical(self, old self) and @is_refused(ours, theirs, refusal)
  }

  claim if succeeds {
    @has_only_added(result, old self)
      and @has_only_moved(result, old self)
      and @has_states_of(old self)
      and (old self).is_starting_point(@state_of(result), ours, theirs)
      and every key: K {
        identical(@value_of(result, key), (old self).value_in(@state_of(result), key))
      }
  }

  history = @history else panic("this map doesn't remember where its branches came from")
  @fork_once(history.starting_point(@index_of(ours), @index_of(theirs)))
}

// The number of pages that the branches and the remembered states have between them. A shared page
// counts once.
pub fn ForkMap.page_count(self) -> Int { @store.pool.page_count() }

// Moves a branch that's about to change to a new state that follows its last. If no other branch
// has that in its past, it would be forgotten at once, so the new state just takes its number.
fn ForkMap.move_on(edit self, branch: Branch) {
  claim (old self).has_branch(branch) and @has_branches_of(old self)
  claim @keeps_pasts(branch, old self) and @has_moved_on(branch, old self)

  index = @index_of(branch)
  if @history is some(history) and not history.is_alone(index) {
    last = @fork_once(index)
    @start_state(branch)
    @follow(last)
  }
}

// Moves a new branch to a new state that follows those of `sides`.
fn ForkMap.start_after(edit self, branch: Branch, sides: [Branch]) {
  proved require @has_branch(branch), every side in sides { side != branch and @has_branch(side) }
  claim @has_branches_of(old self) and @has_started(branch, sides, old self)

  @start_state(branch)
  for done, side in sides {
    invariant @has_branches_of(old self) and @has_started(branch, sides[..done], old self)
    invariant not @remembers() or @state_of(branch) == @ancestry().state_count() - 1

    spec before = self
    proof branch_is_in_its_state(old self, side)
    @follow(@fork_once(@index_of(side)))
    prove @has_branches_of(old self) and @keeps_pasts(branch, old self)
    prove every state: StateId {
      if @remembers() and state < (old self).ancestry().state_count() {
        @is_in_past(state, branch)
          == (before.is_in_past(state, branch) or (old self).is_in_past(state, side))
      }
    }

    proof one_more_side(old self, sides, done)
  }
}

// Moves a branch to a new state that follows no other yet.
fn ForkMap.start_state(edit self, branch: Branch) {
  proved require @has_branch(branch)
  claim @has_branches_of(old self) and @has_started(branch, [], old self) and @is_alone(branch)
  claim not @remembers() or @state_of(branch) == @ancestry().state_count() - 1

  if edit @history is some(history) {
    history.start(branch.index)
    @states = proof_only(@states + [cells_in(@places, branch.index)])
  }
}

// Ends a branch, and keeps its table as a snapshot of a state that the newest one follows.
fn ForkMap.follow(edit self, branch: Branch) {
  spec newest = (old self).ancestry().state_count() - 1
  claim (old self).has_branch(branch)
    and @has_released(branch)
    and @has_only_changed(branch, old self)
  claim @has_only_moved(branch, old self) and identical(@states, old @states)
  claim @ancestry().state_count() == newest + 1
  claim every index: PlaceId { @history?.held(index) == (old @history)?.held(index) }
  claim if @remembers() {
    (old self).state_of(branch) < newest and every a: StateId, b: StateId {
      @ancestry().follows(a, b)
        == ((old self).ancestry().follows(a, b)
          or (a == newest and (old self).is_in_past(b, branch)))
    }
  }

  table = table_of(@places, @id, branch)
  @places[branch.index] = Place { generation: branch.generation + 1, tenant: :snapshot(table) }
  @snapshot_count += 1
  if edit @history is some(history) { history.follow(branch.index) }
}

// Ends the snapshots of states that have been forgotten.
fn ForkMap.drop_snapshots(edit self, snapshots: [PlaceId]) {
  proved require @history is some(history)
    and every index in snapshots { history.held(index) is none }
  claim @has_branches_of(old self)
    and identical(@history, old @history)
    and identical(@states, old @states)

  for index in snapshots {
    // No branch is touched. An importer's proof needs this, though ours doesn't.
    invariant @has_branches_of(old self)

    // Nor does the loop break the type's claims.
    invariant are_valid(@places, @store) and are_vacant(@places, @vacant)
    invariant if @history is some(history) { are_remembered(@places, history, @states) }

    vacate(edit @places, edit @vacant, edit @store, index)
  }

  @snapshot_count -= snapshots.size
}

// A branch or a snapshot that's close to a branch, and the changes that turn that one's entries
// into its own.
type Relative<K, V> { index: PlaceId, changes: List<Difference<K, V>> }

// Grows a branch that has used up its slack. Those that are close to it are about to run out too,
// and each would then copy everything. So they're remade as forks of it, and go on sharing.
fn ForkMap.grow_with_relatives(edit self, branch: Branch) {
  claim @has_tables_of(old self)

  relatives = @close_relatives(branch)
  @reserve(branch, 0)
  for relative in take relatives {
    invariant @has_tables_of(old self)

    @remake_as_fork(branch, relative)
  }
}

fn ForkMap.close_relatives(self, branch: Branch) -> List<Relative<K, V>> {
  claim @has_branch(branch) and every relative in result { @leads_to(branch, relative) }

  table = table_of(@places, @id, branch)
  var relatives = List<Relative<K, V>>()
  for index, place in @places {
    if index != branch.index and place.table() is some(other) and table.is_close_to(@store, other) {
      // Values may have no `==`, and it does no harm to set one that's the same.
      changes = diffs.between(@store, table, other, (_, _) => false)
      relatives.push(Relative { index, changes })
    }
  }

  relatives
}

// Gives a relative the pages of `parent`, apart from those that its changes touch.
fn ForkMap.remake_as_fork(edit self, parent: Branch, take relative: Relative<K, V>) {
  proved require @leads_to(parent, relative)
  claim @has_tables_of(old self)

  Relative { index, changes } = take relative
  var twin = table_of(edit @places, @id, parent).fork(edit @store)
  proof tables_stay_valid(old @places, @store, old @store, none)
  spec (places, forked) = (@places, @store)
  prove are_valid(places, forked) and fits_among(twin, places, -1, forked)

  diffs.apply(edit @store, edit twin, changes)
  proof tables_stay_valid(places, @store, forked, twin.directory)
  spec applied = @store
  prove have_same_values<K, V>(twin.cells, cells_in(old @places, index))
  proof same_values_count_alike(twin, applied, old @places, old @store, index)

  table_at(edit @places, index).move_into(edit @store, twin)
  proof tables_stay_valid(places, @store, applied, places[index].table()?.directory)
  prove have_same_tables(@places, old @places)
  proof same_tables_stay_remembered(@places, old @places, @history, @states)
}

// The branch is in the state of the place that it was forked from, or else in a new one. This is
// inline, and fills the place last, so that reads that follow a fork needn't check the Branch
// again.
inline fn ForkMap.add_branch(edit self, take table: Table<K, V>, parent: PlaceId?) -> Branch {
  proved require fits_among(table, @places, -1, @store)
  proved require if parent is some(other) {
    table_on(@places, other) is some(forked) and identical(forked.cells, table.cells)
  }

  claim @has_only_added(result, old self) and identical(table_in(@places, result), some(table))
  claim if parent is some(other) {
    @has_only_moved(result, old self)
      and @has_states_of(old self)
      and if (old @history) is some(history) { history.held(other) == @state_of(result) }
  } else {
    @has_started(result, [], old self)
  }

  index = @vacant.pop() else {
    @places.push(Place { generation: 0, tenant: :nobody })
    @places.size - 1
  }

  if edit @history is some(history) {
    if parent is some(other) {
      history.join(index, other)
    } else {
      history.start(index)
      @states = proof_only(@states + [table.cells])
    }
  }

  @places[index].tenant = :branch(table)
  Branch { map_id: @id, index, generation: @places[index].generation }
}

// Panics as `table_of` does.
fn ForkMap.index_of(self, branch: Branch) -> PlaceId {
  claim @has_branch(branch) and result == branch.index

  _ = table_of(@places, @id, branch)
  branch.index
}

fn Place.table(self) -> edit Table<K, V>? {
  match edit @tenant {
    :branch(table) | :snapshot(table) => table
    :nobody => none
  }
}

// These take the places and not the map, so that a caller can edit the store beside the result.

// Ends the branch or the snapshot in a place.
inline fn vacate<K: Hashed, V: Owned + Copy>(
  edit places: List<Place<K, V>>,
  edit vacant: List<PlaceId>,
  edit store: Store<K, V>,
  index: PlaceId,
) {
  proved require are_valid(places, store), are_vacant(places, vacant)
  claim are_valid(places, store) and are_vacant(places, vacant)
  claim index < places.size and places.size == (old places).size
  claim places[index].tenant is :nobody
    and places[index].generation > (old places)[index].generation
  claim every other, place in places { other == index or identical(place, (old places)[other]) }

  directory = table_at(places, index).directory
  store.release(directory)
  proof tables_stay_valid(places, store, old store, directory)
  places[index] = Place { generation: places[index].generation + 1, tenant: :nobody }
  vacant.push(index)
}

fn find_table<K: Hashed, V: Owned + Copy>(
  places: [Place<K, V>],
  branch: Branch,
) -> edit Table<K, V>? {
  edit place = try places.get(branch.index)
  if place.generation == branch.generation and edit place.tenant is :branch(table) {
    table
  } else {
    none
  }
}

fn table_at<K: Hashed, V: Owned + Copy>(places: [Place<K, V>], index: PlaceId) -> edit Table<K, V> {
  places[index].table() else panic("the place is vacant")
}

fn table_of<K: Hashed, V: Owned + Copy>(
  places: [Place<K, V>],
  map_id: Int,
  branch: Branch,
) -> edit Table<K, V> {
  if branch.map_id != map_id { panic("this branch is another map's") }
  find_table(edit places, branch) else panic("this branch has been released")
}

// The claims above are written in these terms, which are never compiled.

// A key's value in a branch, which is what `get` returns.
pub spec fn ForkMap.value_of(self, branch: Branch, key: K) -> V? {
  if table_in(@places, branch) is some(table) { table.lookup(form_of(key)) } else { none }
}

pub spec fn ForkMap.size_of(self, branch: Branch) -> Int { table_in(@places, branch)?.size else 0 }

// How many pages a branch takes, including those that it shares.
pub spec fn ForkMap.pages_of(self, branch: Branch) -> Int {
  if table_in(@places, branch) is some(table) { table.pages_taken(@store) } else { 0 }
}

// A branch never takes more pages than it has entries, whatever calls led to the map.
pub proof fn branch_has_an_entry_for_each_page<K: Hashed, V: Owned + Copy>(
  map: ForkMap<K, V>,
  branch: Branch,
) {
  claim map.pages_of(branch) <= map.size_of(branch)

  if table_in(map.places, branch) is some(table) {
    tables.pages_are_no_more_than_entries(table, map.store)
  }
}

// The branch's place has moved on to a later generation, so `has_branch` is false.
pub spec fn ForkMap.has_released(self, branch: Branch) -> Bool {
  @places.get(branch.index) is some(place) and branch.generation < place.generation
}

// The branch has the entries that `was` had in an earlier map.
pub spec fn ForkMap.has_entries_of(
  self,
  branch: Branch,
  earlier: ForkMap<K, V>,
  was: Branch,
) -> Bool {
  @has_branch(branch) and @size_of(branch) == earlier.size_of(was) and every key: K {
    identical(@value_of(branch, key), earlier.value_of(was, key))
  }
}

// Every other branch is as it was, and none that had been released has come back.
pub spec fn ForkMap.has_only_changed(self, branch: Branch, earlier: ForkMap<K, V>) -> Bool {
  @id == earlier.id
    and branch.map_id == @id
    and (every other: Branch { not earlier.has_released(other) or @has_released(other) })
    and (every other: Branch {
      other == branch or @has_branch(other) == earlier.has_branch(other)
    })
    and every other: Branch {
      if other != branch and earlier.has_branch(other) { @has_entries_of(other, earlier, other) }
    }
}

pub spec fn ForkMap.has_only_added(self, branch: Branch, earlier: ForkMap<K, V>) -> Bool {
  @has_branch(branch) and not earlier.has_branch(branch) and @has_only_changed(branch, earlier)
}

// One key of one branch now has this value, or none, and nothing else has changed.
pub spec fn ForkMap.has_only_set(
  self,
  branch: Branch,
  key: K,
  value: V?,
  earlier: ForkMap<K, V>,
) -> Bool {
  earlier.has_branch(branch)
    and @has_branch(branch)
    and @has_only_changed(branch, earlier)
    and @size_of(branch) - earlier.size_of(branch)
      == Int(value is not none) - Int(earlier.value_of(branch, key) is not none)
    and every other: K {
      identical(
        @value_of(branch, other),
        if other == key { value } else { earlier.value_of(branch, other) },
      )
    }
}

// Each difference has its key's values in the two branches.
pub spec fn ForkMap.has_values_in(
  self,
  differences: [Difference<K, V>],
  before: Branch,
  after: Branch,
) -> Bool {
  every difference in differences {
    identical(difference.before, @value_of(before, difference.key))
      and identical(difference.after, @value_of(after, difference.key))
  }
}

pub spec fn ForkMap.values_of(
  self,
  base: Branch,
  ours: Branch,
  theirs: Branch,
  key: K,
) -> Conflict<V> {
  Conflict {
    base: @value_of(base, key),
    ours: @value_of(ours, key),
    theirs: @value_of(theirs, key),
  }
}

pub spec fn made_by<K: Key, V>(merge: Merge<K, V>) -> Branch {
  match merge {
    :clean(branch) | :conflicted(branch, _) => branch
  }
}

pub spec fn conflict_in<K: Key, V>(merge: Merge<K, V>, key: K) -> Conflict<V>? {
  if merge is :conflicted(_, conflicts) { conflicts.get(key) } else { none }
}

// What a merge makes of a key that has these values in its three branches.
pub spec fn is_merged<V: Owned>(
  values: Conflict<V>,
  outcome: V?,
  conflict: Conflict<V>?,
  is_same: fn(V, V) -> Bool,
) -> Bool {
  is_ours_changed = not are_alike(values.base, values.ours, is_same)
  is_theirs_new = not are_alike(values.base, values.theirs, is_same)
    and not are_alike(values.ours, values.theirs, is_same)
  if is_ours_changed and is_theirs_new {
    identical(conflict, some(values)) and identical(outcome, values.base)
  } else {
    conflict is none and identical(outcome, if is_theirs_new { values.theirs } else { values.ours })
  }
}

// These are for a map that remembers. One that doesn't has no states.

pub spec fn ForkMap.remembers(self) -> Bool { @history is not none }

// Every state that the map has had, including those that it has forgotten.
spec fn ForkMap.ancestry(self) -> Ancestry {
  if @history is some(history) { history.ancestry } else { Ancestry.new() }
}

pub spec fn ForkMap.state_of(self, branch: Branch) -> StateId {
  if @history is some(history) { history.held(branch.index) else 0 } else { 0 }
}

// Whether `earlier` is `later`, or a state that it follows, directly or not.
pub spec fn ForkMap.follows(self, later: StateId, earlier: StateId) -> Bool {
  @ancestry().follows(later, earlier)
}

pub spec fn ForkMap.is_in_past(self, state: StateId, branch: Branch) -> Bool {
  @follows(@state_of(branch), state)
}

// A key's value in a state. The type's claim says that it's the same in each branch that's in it.
pub spec fn ForkMap.value_in(self, state: StateId, key: K) -> V? {
  if @states.get(state) is some(entries) { cells.lookup(entries, form_of(key)) } else { none }
}

pub spec fn ForkMap.is_in_any_past(self, state: StateId, branches: [Branch]) -> Bool {
  opaque

  any branch in branches { @is_in_past(state, branch) }
}

pub spec fn ForkMap.is_starting_point(self, state: StateId, ours: Branch, theirs: Branch) -> Bool {
  @remembers() and @ancestry().is_starting_point(state, @state_of(ours), @state_of(theirs))
}

pub spec fn ForkMap.is_refused(self, ours: Branch, theirs: Branch, refusal: Refusal) -> Bool {
  match refusal {
    :unrelated => @ancestry().are_unrelated(@state_of(ours), @state_of(theirs))
    :ambiguous => @ancestry().are_ambiguous(@state_of(ours), @state_of(theirs))
  }
}

// No state has been added or changed.
pub spec fn ForkMap.has_states_of(self, earlier: ForkMap<K, V>) -> Bool {
  identical(@ancestry(), earlier.ancestry()) and identical(@states, earlier.states)
}

// Every other branch is in the state that it was in.
pub spec fn ForkMap.has_only_moved(self, branch: Branch, earlier: ForkMap<K, V>) -> Bool {
  @remembers() == earlier.remembers() and every other: Branch {
    other == branch or not earlier.has_branch(other) or @state_of(other) == earlier.state_of(other)
  }
}

// Nor has any state's past changed, or its entries.
pub spec fn ForkMap.keeps_pasts(self, branch: Branch, earlier: ForkMap<K, V>) -> Bool {
  @keeps_pasts_but(branch, earlier, none)
}

// The same, but a state whose number has been `reused` may have other entries.
pub spec fn ForkMap.keeps_pasts_but(
  self,
  branch: Branch,
  earlier: ForkMap<K, V>,
  reused: StateId?,
) -> Bool {
  @has_only_moved(branch, earlier)
    and if @remembers() {
      @ancestry().extends(earlier.ancestry())
        and every state in 0..earlier.ancestry().state_count() {
          state == reused or identical(@states.get(state), earlier.states.get(state))
        }
    }
}

// Of the states that there were, the branch's past has just those that these branches had in
// theirs.
pub spec fn ForkMap.comes_after(
  self,
  branch: Branch,
  sides: [Branch],
  earlier: ForkMap<K, V>,
) -> Bool {
  every state: StateId {
    state >= earlier.ancestry().state_count()
      or @is_in_past(state, branch) == earlier.is_in_any_past(state, sides)
  }
}

// The branch is in a new state, which follows those of `sides`.
pub spec fn ForkMap.has_started(
  self,
  branch: Branch,
  sides: [Branch],
  earlier: ForkMap<K, V>,
) -> Bool {
  opaque

  @keeps_pasts(branch, earlier)
    and if @remembers() {
      @state_of(branch) >= earlier.ancestry().state_count() and @comes_after(branch, sides, earlier)
    }
}

// The branch's state is in the past of no other branch, and of no snapshot.
pub spec fn ForkMap.is_alone(self, branch: Branch) -> Bool {
  if @history is some(history) {
    every other: PlaceId {
      other == branch.index or not history.leads_to(other, @state_of(branch))
    }
  }
}

// The branch is in a state that follows its last, and is in no other branch's past. That's a new
// one, or takes the number of the last.
pub spec fn ForkMap.has_moved_on(self, branch: Branch, earlier: ForkMap<K, V>) -> Bool {
  opaque

  state = @state_of(branch)
  @keeps_pasts_but(branch, earlier, state)
    and @is_alone(branch)
    and if @remembers() {
      (state == earlier.state_of(branch) or state >= earlier.ancestry().state_count())
        and @comes_after(branch, [branch], earlier)
    }
}

// The merge is what `merge_by` would make of the two, with their starting point's entries as the
// base.
pub spec fn ForkMap.has_auto_merged(
  self,
  merge: Merge<K, V>,
  ours: Branch,
  theirs: Branch,
  earlier: ForkMap<K, V>,
  is_same: fn(V, V) -> Bool,
) -> Bool {
  @has_only_added(made_by(merge), earlier)
    and @has_started(made_by(merge), [ours, theirs], earlier)
    and (if merge is :conflicted(_, conflicts) { not conflicts.is_empty() })
    and any point: StateId {
      earlier.is_starting_point(point, ours, theirs) and every key: K {
        is_merged(
          Conflict {
            base: earlier.value_in(point, key),
            ours: earlier.value_of(ours, key),
            theirs: earlier.value_of(theirs, key),
          },
          @value_of(made_by(merge), key),
          conflict_in(merge, key),
          is_same,
        )
      }
    }
}
