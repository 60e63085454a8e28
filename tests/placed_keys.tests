import forkmap { Branch, ForkMap }
import /hashing { Hashed }

// A key that chooses its own home group. All of these have the same tag.
pub data Placed { group: u8, id: u8 }

pub Placed is Hashed {
  fn hash(self, _state: u64) -> u64 { u64(@group) * 8 }
}

// Starts a branch with `count` keys whose home is `group`, and whose values are their ids.
pub fn crowd(edit map: ForkMap<Placed, Int>, group: u8, count: u8) -> Branch {
  branch = map.new_branch()
  for id in 0..count { map.put(branch, Placed { group, id: u8(id) }, id) }
  branch
}
