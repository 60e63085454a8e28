// Slots come in groups of eight, and one word holds a group's tags, a byte for each slot. A vacant
// slot's tag is 0, and any other's low seven bits come from its key's hash. So a search tests eight
// slots at once, and seldom reads a key other than the one that it wants.
//
// The top bit is the *mark*, which says that the slot has been filled since its table was first
// forked. A diff of two forks only has to read the slots that have it, or whose tags differ.

pub const group_size = 8

pub const mark: u8 = 0x80

const low_bits: u64 = 0x0101_0101_0101_0101
const high_bits: u64 = 0x8080_8080_8080_8080

// A slot's position in its group.
pub type Lane = Int where 0 <= it < group_size

// A set of lanes, as the top bit of each lane's byte.
pub type Lanes { bits: u64 }
  claim @bits & ~high_bits == 0

pub Lanes is Iterator {
  fn next(edit self) -> Lane? {
    claim (result is none) == (old self).is_empty()
    claim if result is some(lane) { (old self).has(lane) }
    claim every lane in 0..8 { @has(lane) == ((old self).has(lane) and lane != result) }

    if @bits == 0 { return none }
    lane = @bits.trailing_zeros() >> 3
    @bits &= @bits - 1
    lane
  }
}

pub fn Lanes.is_empty(self) -> Bool {
  claim result == every lane in 0..8 { not @has(lane) }

  @bits == 0
}

// The first of these lanes from `start` on, wrapping around.
pub fn Lanes.first_from(self, start: Lane) -> Lane? {
  claim if result is some(lane) { @has(lane) } else { @is_empty() }

  if @bits == 0 { return none }
  (start + (@bits.rotate_right(8 * start).trailing_zeros() >> 3)) & (group_size - 1)
}

pub fn Lanes.has(self, lane: Lane) -> Bool { ((@bits >> (8 * lane)) & 0x80) != 0 }

// The tag of a slot whose key has this hash.
pub fn of_hash(hash: u64) -> u8 {
  claim 0 < result < mark

  max(u8(hash >> 57), 1)
}

pub fn tag_at(word: u64, lane: Lane) -> u8 { u8.wrap(word >> (8 * lane)) }

pub fn with_tag(word: u64, lane: Lane, tag: u8) -> u64 {
  claim every other in 0..8 {
    tag_at(result, other) == if other == lane { tag } else { tag_at(word, other) }
  } by bits

  (word & ~(u64(0xff) << (8 * lane))) | (u64(tag) << (8 * lane))
}

// The lanes that have this tag, whether or not they're marked.
pub fn matching(word: u64, tag: u8) -> Lanes {
  claim every lane in 0..8 {
    result.has(lane) == ((tag_at(word, lane) & 0x7f) == (tag & 0x7f))
  } by bits

  vacant(word ^ (low_bits * tag))
}

pub fn occupied(word: u64) -> Lanes {
  claim every lane in 0..8 { result.has(lane) == ((tag_at(word, lane) & 0x7f) != 0) } by bits

  // The sum carries into a byte's top bit unless the seven bits below it are all 0.
  Lanes { bits: ((word & ~high_bits) + ~high_bits) & high_bits }
}

pub fn occupied_in_either(a: u64, b: u64) -> Lanes {
  claim every lane in 0..8 {
    result.has(lane) == ((tag_at(a, lane) & 0x7f) != 0 or (tag_at(b, lane) & 0x7f) != 0)
  } by bits

  occupied(a | b)
}

pub fn vacant(word: u64) -> Lanes {
  claim every lane in 0..8 { result.has(lane) == ((tag_at(word, lane) & 0x7f) == 0) } by bits

  Lanes { bits: ~((word & ~high_bits) + ~high_bits) & high_bits }
}

// The lanes that are marked in either word, or have a different tag in each.
pub fn marked_or_unlike(a: u64, b: u64) -> Lanes {
  claim every lane in 0..8 {
    result.has(lane) == (tag_at(a, lane) >= mark or tag_at(a, lane) != tag_at(b, lane))
  } by bits

  Lanes { bits: ((a | b) & high_bits) | occupied(a ^ b).bits }
}
