// The ids of the pages that aren't in use. Taking the lowest first keeps new copies side by side.

import masks

pub type FreePages {
  pub readonly size: Size = 0,
  // A bit for each id.
  words: List<u64> = [],
  // A bit for each word that isn't 0. Those before `start` are all 0.
  summary: List<u64> = [],
  start: Size = 0,
}
  claim every at: Size {
    if has_number(@summary, at) { at < @words.size and @words[at] != 0 }
  }

spec fn has_number(words: [u64], number: Int) -> Bool {
  0 <= number >> 6 < words.size and has_bit(words[number >> 6], number & 63)
}

pub fn FreePages.new() -> FreePages {
  claim result.size == 0 and every id: Size { not result.has(id) }

  FreePages {}
}

fn bit(number: Int) -> u64 { u64(1) << (number & 63) }

pub fn FreePages.has(self, id: Size) -> Bool {
  @words.get(id >> 6) is some(word) and word & bit(id) != 0
}

// The id mustn't be here already.
pub inline fn FreePages.add(edit self, id: Size) {
  claim every other: Size { @has(other) == (other == id or (old self).has(other)) }
  claim @size == old @size + 1

  if id >> 6 >= @words.size {
    @words.grow_to((id >> 6) + 1, 0)
    @summary.grow_to((id >> 12) + 1, 0)
  }

  @words[id >> 6] |= bit(id)
  @summary[id >> 12] |= bit(id >> 6)
  @start = min(@start, id >> 12)
  @size += 1
}

// The id must be here.
pub inline fn FreePages.remove(edit self, id: Size) {
  claim every other: Size { @has(other) == (other != id and (old self).has(other)) }
  claim @size == old @size - 1

  @words[id >> 6] &= ~bit(id)
  if @words[id >> 6] == 0 { @summary[id >> 12] &= ~bit(id >> 6) }
  @size -= 1
}

pub inline fn FreePages.lowest(edit self) -> Size? {
  claim every other: Size { @has(other) == (old self).has(other) }
  claim @size == old @size
  claim if result is some(id) { @has(id) }

  if @size == 0 { return none }
  while @summary[@start] == 0 { @start += 1 }
  at = (@start << 6) + masks.first_set_bit(@summary[@start])
  (at << 6) + masks.first_set_bit(@words[at])
}
