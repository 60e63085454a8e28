// This file is only here for its proofs, and the package's users can't import it. A function that
// takes a closure is proved through a caller, so this one passes `==`, as `ForkMap.merge` does.

import ./merge_rule { Decision }

pub fn decide_for_ints(base: Int?, ours: Int?, theirs: Int?) -> Decision {
  // There's a conflict exactly when both sides changed the key to different outcomes.
  claim (result == :conflict) == (ours != base and theirs != base and ours != theirs)

  // The side that's passed over never has a change that would be lost.
  claim if result == :keep_ours { theirs == base or theirs == ours }
  claim if result == :take_theirs { ours == base }

  merge_rule.decide<Int>(base, ours, theirs, (a, b) => a == b)
}
