// What a merge does with one key.

pub type Decision = keep_ours | take_theirs | conflict

// Each argument is the key's value in one branch, or none if it isn't there.
pub fn decide<V: Owned>(
  base: read V?,
  ours: read V?,
  theirs: read V?,
  is_same: fn(V, V) -> Bool,
) -> Decision {
  spec is_ours_changed = not are_alike<V>(base, ours, is_same)
  spec is_theirs_changed = not are_alike<V>(base, theirs, is_same)
  spec are_outcomes_alike = are_alike<V>(ours, theirs, is_same)

  // There's a conflict exactly when both sides changed the key to different outcomes.
  claim (result == :conflict) == (is_ours_changed and is_theirs_changed and not are_outcomes_alike)

  // The side that's passed over never has a change that would be lost.
  claim (result == :keep_ours) == (not is_theirs_changed or are_outcomes_alike)
  claim if result == :take_theirs { not is_ours_changed }

  if agree(base, theirs, is_same) or agree(ours, theirs, is_same) { return :keep_ours }
  if agree(base, ours, is_same) { :take_theirs } else { :conflict }
}

fn agree<V: Owned>(a: read V?, b: read V?, is_same: fn(V, V) -> Bool) -> Bool {
  if a is some(x) and b is some(y) { is_same(x, y) } else { a is none and b is none }
}

// What claims mean by two branches agreeing about a key. It's kept apart from `agree`, so that a
// slip in that can't change both.
pub spec fn are_alike<V: Owned>(a: V?, b: V?, is_same: fn(V, V) -> Bool) -> Bool {
  match (a, b) {
    (some(x), some(y)) => is_same(x, y)
    (none, none) => true
    else => false
  }
}
