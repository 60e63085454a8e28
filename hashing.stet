// How keys are hashed. Integers, Bools, Chars and text can be keys as they are, and so can the
// lists, arrays, tuples, variants and `data` records that are made of them.

pub module

import splitmix
import type_parts { Array, Nothing }
import xxh
import ./short_text

// A record with private fields opts in with `Account is Hashed { may read }`, or gives its own
// `hash`. Equal values must have equal hashes, and a map relies on all 64 bits being well mixed.
pub trait Hashed: Key + Owned + Copy reads {
  // Folds this value into `state`, which is the hash of the parts of the key that came before it.
  hash(self, state: u64) -> u64 uses nothing

  // A key that owns memory may have a packed form, which a slot holds in its place. Only Text does.
  type PackedKey: Key + Plain = Nothing

  internal pack_key(_key: Self) -> Self.PackedKey? uses nothing { none }

  internal unpack_key(_packed: Self.PackedKey) -> Self uses nothing {
    claim every key: Self { Self.pack_key(key) != _packed or result == key }

    panic("it can't be packed")
  }

  // A trait can't have a lemma, so this stands in for one: no two keys are packed alike.
  internal spec are_packed_apart(a: Self, b: Self) -> Bool {
    claim result and (a == b or Self.pack_key(a) is none or Self.pack_key(a) != Self.pack_key(b))

    true
  }

  internal hash_packed_key(_packed: Self.PackedKey) -> u64 uses nothing {
    panic("it can't be packed")
  }
}

// Folds one word into a hash.
pub fn add_word(state: u64, word: u64) -> u64 { splitmix.mix(state +% splitmix.increment +% word) }

Int is Hashed {
  fn hash(self, state: u64) -> u64 { add_word(state, u64.wrap(self)) }
}

i8 is Hashed {
  fn hash(self, state: u64) -> u64 { add_word(state, u64.wrap(self)) }
}

i16 is Hashed {
  fn hash(self, state: u64) -> u64 { add_word(state, u64.wrap(self)) }
}

i32 is Hashed {
  fn hash(self, state: u64) -> u64 { add_word(state, u64.wrap(self)) }
}

u8 is Hashed {
  fn hash(self, state: u64) -> u64 { add_word(state, self) }
}

u16 is Hashed {
  fn hash(self, state: u64) -> u64 { add_word(state, self) }
}

u32 is Hashed {
  fn hash(self, state: u64) -> u64 { add_word(state, self) }
}

u64 is Hashed {
  fn hash(self, state: u64) -> u64 { add_word(state, self) }
}

Bool is Hashed {
  fn hash(self, state: u64) -> u64 { add_word(state, u64(Int(self))) }
}

Char is Hashed {
  fn hash(self, state: u64) -> u64 { add_word(state, u64(Int(self))) }
}

// The packed form of a Text, which callers have no use for.
pub type ShortText = short_text.ShortText

Text is Hashed {
  fn hash(self, state: u64) -> u64 { xxh.xxh64(self, state) }

  PackedKey = ShortText
  inline fn pack_key(key: Text) -> ShortText? { ShortText.of(key) }
  fn unpack_key(packed: ShortText) -> Text { packed.to_text() }
  inline fn hash_packed_key(packed: ShortText) -> u64 { packed.hash() }
}

i128 is Hashed {
  fn hash(self, state: u64) -> u64 {
    add_word(add_word(state, u64.wrap(self)), u64.wrap(self >> 64))
  }
}

List<T: Hashed> is Hashed {
  fn hash(self, state: u64) -> u64 { add_items(state, self) }
}

Array<T: Hashed, n> is Hashed {
  fn hash(self, state: u64) -> u64 { add_items(state, self) }
}

// The size goes in first, so that ([1], []) and ([], [1]) differ.
fn add_items<T: Hashed>(state: u64, items: [T]) -> u64 {
  var hash = add_word(state, u64(items.size))
  for item in items { hash = item.hash(hash) }
  hash
}

every record of Hashed is Hashed {
  fn hash(self, state: u64) -> u64 {
    var hash = state
    for part in Self { hash = self[part].hash(hash) }
    hash
  }
}

every wrapper of Hashed is Hashed {
  fn hash(self, state: u64) -> u64 {
    var hash = state
    for part in Self { hash = self[part].hash(hash) }
    hash
  }
}

every variant of Hashed is Hashed {
  fn hash(self, state: u64) -> u64 {
    match self {
      for case(values) => {
        var hash = add_word(state, u64(case.index))
        for part in case { hash = values[part].hash(hash) }
        hash
      }
    }
  }
}
