// Laws about several calls, where `value_of` is what `get` returns. They're worded from the harm
// that must never happen, and not from each call's own claims. The package's users can't import
// this file.

import ./forkmap { Branch, ForkMap, Refusal }
import ./hashing { Hashed }
import ./history { StateId }

// Every call that changes a map.
pub type Call<K, V> =
  | new_branch
  | fork(Branch)
  | release(Branch)
  | put(Branch, K, V)
  | remove(Branch, K)
  | set(Branch, K, V?)
  | reserve(Branch, Size)
  | merge(Branch, Branch, Branch)
  | auto_merge(Branch, Branch)
  | starting_point(Branch, Branch)

spec fn Call.edits(self, branch: Branch) -> Bool {
  match self {
    :release(target) | :put(target, _, _) | :remove(target, _) | :set(target, _, _) =>
      target == branch
    :new_branch | :fork(_) | :reserve(_, _) | :merge(_, _, _) => false
    :auto_merge(_, _) | :starting_point(_, _) => false
  }
}

inline fn make<K: Hashed, V: Key + Owned + Copy>(edit map: ForkMap<K, V>, call: Call<K, V>) {
  match call {
    :new_branch => _ = map.new_branch()
    :fork(branch) => _ = map.fork(branch)
    :release(branch) => map.release(branch)
    :put(branch, key, value) => map.put(branch, key, value)
    :remove(branch, key) => map.remove(branch, key)
    :set(branch, key, value) => map.set(branch, key, value)
    :reserve(branch, more) => map.reserve(branch, more)
    :merge(base, ours, theirs) => _ = map.merge(base, ours, theirs)
    :auto_merge(ours, theirs) => _ = map.auto_merge(ours, theirs) catch _ {}
    :starting_point(ours, theirs) => _ = map.starting_point(ours, theirs) catch _ {}
  }
}

// A branch that nobody edits never changes, whatever is done to its parent, its forks or any other.
pub fn leave_alone<K: Hashed, V: Key + Owned + Copy>(
  edit map: ForkMap<K, V>,
  branch: Branch,
  calls: [Call<K, V>],
) {
  proved require map.has_branch(branch), every call in calls { not call.edits(branch) }
  claim map.has_branch(branch) and map.size_of(branch) == (old map).size_of(branch)
  claim every key: K { map.value_of(branch, key) == (old map).value_of(branch, key) }

  for call in calls {
    invariant map.has_entries_of(branch, old map, branch)

    make(edit map, call)
  }
}

// A branch that has been released never comes back, so its handle can't reach a later one.
pub fn release_for_good<K: Hashed, V: Key + Owned + Copy>(
  edit map: ForkMap<K, V>,
  branch: Branch,
  calls: [Call<K, V>],
) {
  claim not map.has_branch(branch)

  map.release(branch)
  for call in calls {
    invariant map.has_released(branch)

    make(edit map, call)
  }
}

// A diff loses nothing and makes nothing up: applying it to one branch gives the other.
pub fn replay_diff<K: Hashed, V: Key + Owned + Copy>(
  edit map: ForkMap<K, V>,
  before: Branch,
  after: Branch,
) -> Branch {
  claim every key: K { map.value_of(result, key) == (old map).value_of(after, key) }

  changes = map.diff(before, after)
  replayed = map.fork(before)
  for done, change in changes {
    invariant every key: K {
      map.value_of(replayed, key) == (old map).value_of(
        if changes[..done].count(each => each.key == key) > 0 { after } else { before },
        key,
      )
    }

    map.set(replayed, change.key, change.after)
  }

  replayed
}

// No work is silently lost in a merge: each side's change is in the result, or else in a conflict.
pub fn merge_without_loss<K: Hashed, V: Key + Owned + Copy>(
  edit map: ForkMap<K, V>,
  base: Branch,
  ours: Branch,
  theirs: Branch,
) -> forkmap.Merge<K, V> {
  claim every key: K {
    every side in [ours, theirs] {
      (old map).value_of(side, key) == (old map).value_of(base, key)
        or map.value_of(forkmap.made_by(result), key) == (old map).value_of(side, key)
        or (result is :conflicted(_, conflicts) and conflicts.has(key))
    }
  }

  map.merge(base, ours, theirs)
}

// The two have the states in common that they had, and those have the same pasts and entries.
spec fn share_what_they_did<K: Hashed, V: Key + Owned + Copy>(
  map: ForkMap<K, V>,
  earlier: ForkMap<K, V>,
  ours: Branch,
  theirs: Branch,
) -> Bool {
  map.remembers() and map.has_branch(ours) and map.has_branch(theirs) and every state: StateId {
    if earlier.is_in_past(state, ours) and earlier.is_in_past(state, theirs) {
      map.is_in_past(state, ours)
        and map.is_in_past(state, theirs)
        and (every other: StateId { map.follows(state, other) == earlier.follows(state, other) })
        and every key: K { map.value_in(state, key) == earlier.value_in(state, key) }
    } else {
      not (map.is_in_past(state, ours) and map.is_in_past(state, theirs))
    }
  }
}

fn make_and_share<K: Hashed, V: Key + Owned + Copy>(
  edit map: ForkMap<K, V>,
  ours: Branch,
  theirs: Branch,
  call: Call<K, V>,
) {
  claim every branch: Branch {
    not (old map).has_released(branch) or map.has_released(branch)
  }

  claim if (old map).remembers()
      and (old map).has_branch(ours)
      and (old map).has_branch(theirs)
      and ours != theirs {
    map.has_released(ours)
      or map.has_released(theirs)
      or share_what_they_did(map, old map, ours, theirs)
  }

  make(edit map, call)
  proof {
    forkmap.branch_is_in_its_state(old map, ours)
    forkmap.branch_is_in_its_state(old map, theirs)
    forkmap.branch_is_in_its_state(map, ours)
    forkmap.branch_is_in_its_state(map, theirs)
  }
}

// Two branches keep their starting point and its entries, or their reason for having none, whatever
// is done to them or to any other branch.
pub fn keep_starting_point<K: Hashed, V: Key + Owned + Copy>(
  edit map: ForkMap<K, V>,
  ours: Branch,
  theirs: Branch,
  calls: [Call<K, V>],
) {
  proved require map.remembers(), map.has_branch(ours), map.has_branch(theirs), ours != theirs
  claim if map.has_branch(ours) and map.has_branch(theirs) {
    (every refusal: Refusal {
      map.is_refused(ours, theirs, refusal) == (old map).is_refused(ours, theirs, refusal)
    })
      and every state: StateId {
        map.is_starting_point(state, ours, theirs)
            == (old map).is_starting_point(state, ours, theirs)
          and if map.is_starting_point(state, ours, theirs) {
            every key: K { map.value_in(state, key) == (old map).value_in(state, key) }
          }
      }
  }

  for call in calls {
    invariant map.has_released(ours)
      or map.has_released(theirs)
      or share_what_they_did(map, old map, ours, theirs)

    make_and_share(edit map, ours, theirs, call)
  }
}

// Whatever is done to a branch and its fork, their starting point is never refused, and has what
// the branch had when it was forked. So merging the fork back can't undo a later change.
pub fn return_to_the_fork<K: Hashed, V: Key + Owned + Copy>(
  edit map: ForkMap<K, V>,
  base: Branch,
  calls: [Call<K, V>],
) -> Branch fails Refusal {
  proved require map.remembers()
  claim succeeds and every key: K { map.value_of(result, key) == (old map).value_of(base, key) }

  trial = map.fork(base)
  spec point = map.state_of(base)
  proof forkmap.branch_is_in_its_state(map, base)
  prove map.is_starting_point(point, base, trial)
  prove every state: StateId {
    not map.is_starting_point(state, base, trial) or state == point
  }

  keep_starting_point(edit map, base, trial, calls)

  map.starting_point(base, trial)
}
