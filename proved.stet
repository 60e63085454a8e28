// Laws about several calls, where `value_of` is what `get` returns. They're worded from the harm
// that must never happen, and not from each call's own claims. The package's users can't import
// this file.

import ./forkmap { Branch, ForkMap }
import ./hashing { Hashed }

// Every call that changes a map.
pub type Call<K, V> =
  | new_branch
  | fork(Branch)
  | release(Branch)
  | put(Branch, K, V)
  | remove(Branch, K)
  | set(Branch, K, V?)
  | reserve(Branch, Size)
  | merge(Branch, Branch, Branch)

spec fn Call.edits(self, branch: Branch) -> Bool {
  match self {
    :release(target) | :put(target, _, _) | :remove(target, _) | :set(target, _, _) =>
      target == branch
    :new_branch | :fork(_) | :reserve(_, _) | :merge(_, _, _) => false
  }
}

inline fn make<K: Hashed, V: Key + Owned + Copy>(edit map: ForkMap<K, V>, call: Call<K, V>) {
  match call {
    :new_branch => _ = map.new_branch()
    :fork(branch) => _ = map.fork(branch)
    :release(branch) => map.release(branch)
    :put(branch, key, value) => map.put(branch, key, value)
    :remove(branch, key) => map.remove(branch, key)
    :set(branch, key, value) => map.set(branch, key, value)
    :reserve(branch, more) => map.reserve(branch, more)
    :merge(base, ours, theirs) => _ = map.merge(base, ours, theirs)
  }
}

// A branch that nobody edits never changes, whatever is done to its parent, its forks or any other.
pub fn leave_alone<K: Hashed, V: Key + Owned + Copy>(
  edit map: ForkMap<K, V>,
  branch: Branch,
  calls: [Call<K, V>],
) {
  proved require map.has_branch(branch), every call in calls { not call.edits(branch) }
  claim map.has_branch(branch) and map.size_of(branch) == (old map).size_of(branch)
  claim every key: K { map.value_of(branch, key) == (old map).value_of(branch, key) }

  for call in calls {
    invariant map.has_entries_of(branch, old map, branch)

    make(edit map, call)
  }
}

// A branch that has been released never comes back, so its handle can't reach a later one.
pub fn release_for_good<K: Hashed, V: Key + Owned + Copy>(
  edit map: ForkMap<K, V>,
  branch: Branch,
  calls: [Call<K, V>],
) {
  claim not map.has_branch(branch)

  map.release(branch)
  for call in calls {
    invariant map.has_released(branch)

    make(edit map, call)
  }
}

// A diff loses nothing and makes nothing up: applying it to one branch gives the other.
pub fn replay_diff<K: Hashed, V: Key + Owned + Copy>(
  edit map: ForkMap<K, V>,
  before: Branch,
  after: Branch,
) -> Branch {
  claim every key: K { map.value_of(result, key) == (old map).value_of(after, key) }

  changes = map.diff(before, after)
  replayed = map.fork(before)
  for done, change in changes {
    invariant every key: K {
      map.value_of(replayed, key) == (old map).value_of(
        if changes[..done].count(each => each.key == key) > 0 { after } else { before },
        key,
      )
    }

    map.set(replayed, change.key, change.after)
  }

  replayed
}

// No work is silently lost in a merge: each side's change is in the result, or else in a conflict.
pub fn merge_without_loss<K: Hashed, V: Key + Owned + Copy>(
  edit map: ForkMap<K, V>,
  base: Branch,
  ours: Branch,
  theirs: Branch,
) -> forkmap.Merge<K, V> {
  claim every key: K {
    every side in [ours, theirs] {
      (old map).value_of(side, key) == (old map).value_of(base, key)
        or map.value_of(forkmap.made_by(result), key) == (old map).value_of(side, key)
        or (result is :conflicted(_, conflicts) and conflicts.has(key))
    }
  }

  map.merge(base, ours, theirs)
}
