// What a slot holds. A key that can be packed always is, so each key has just one form.

import ./hashing { Hashed }

pub type Slot<K: Hashed, V> = vacant | whole(K, V) | packed(K.PackedKey, V)

// A slot with its tag, which is how claims see it.
pub spec data Cell<K: Hashed, V> { tag: u8, slot: Slot<K, V> }

pub spec fn Cell.is_blank(self) -> Bool { @tag == 0 and @slot is :vacant }

// A key in the form that a slot would hold it in.
pub type SlotKey<K: Hashed> = whole(read K) | packed(K.PackedKey)

pub inline fn SlotKey.of(key: K) -> SlotKey<K> {
  claim result == form_of(key)

  if K.pack_key(key) is some(packed) { :packed(packed) } else { :whole(key) }
}

pub inline fn SlotKey.hash(self) -> u64 {
  match self {
    :whole(key) => key.hash(0)
    :packed(packed) => K.hash_packed_key(packed)
  }
}

pub inline fn SlotKey.to_key(self) -> K {
  claim every key: K {
    if form_of(key) == self { result == key }
  }

  claim if @is_well_formed() { form_of(result) == self }

  match self {
    :whole(key) => key
    :packed(packed) => K.unpack_key(packed)
  }
}

pub inline fn Slot.of(take key: K, take value: V) -> Slot<K, V> {
  claim result.held_key() == form_of(key) and identical(result.held_value(), some(value))

  if K.pack_key(key) is some(packed) { :packed(packed, value) } else { :whole(key, value) }
}

pub inline fn Slot.has_key(self, key: SlotKey<K>) -> Bool {
  claim result == (@held_key() == key)

  match key {
    :whole(wanted) => self is :whole(held, _) and held == wanted
    :packed(wanted) => self is :packed(held, _) and held == wanted
  }
}

// The rest are only for a slot that isn't vacant.

pub inline fn Slot.key(self) -> SlotKey<K> {
  match self {
    :whole(key, _) => :whole(key)
    :packed(packed, _) => :packed(packed)
    :vacant => panic("a vacant slot has no key")
  }
}

pub inline fn Slot.value(self) -> read V {
  match self {
    :whole(_, value) | :packed(_, value) => value
    :vacant => panic("a vacant slot has no value")
  }
}

pub inline fn Slot.into_value(take self) -> V {
  match take self {
    :whole(_, value) | :packed(_, value) => value
    :vacant => panic("a vacant slot has no value")
  }
}

// Calls `visit` with the entry, if there is one.
pub inline fn Slot.visit<K: Hashed, V, E>(self, visit: fn(K, V) fails E) fails E {
  match self {
    :whole(key, value) => visit(key, value)
    :packed(packed, value) => visit(K.unpack_key(packed), value)
    :vacant => {}
  }
}

// What the claims mean.

// The form that a slot holds this key in.
pub spec fn form_of<K: Hashed>(key: K) -> SlotKey<K> {
  opaque

  if K.pack_key(key) is some(packed) { :packed(packed) } else { :whole(key) }
}

pub spec fn SlotKey.is_well_formed(self) -> Bool {
  opaque

  any key: K { form_of(key) == self }
}

pub spec fn Slot.held_key(self) -> SlotKey<K>? {
  match self {
    :whole(key, _) => SlotKey<K>.whole(key)
    :packed(packed, _) => SlotKey<K>.packed(packed)
    :vacant => none
  }
}

pub spec fn Slot.held_value(self) -> V? {
  match self {
    :whole(_, value) | :packed(_, value) => some(value)
    :vacant => none
  }
}

// No two keys have the same form.
pub proof fn forms_differ<K: Hashed>(a: K, b: K) {
  about form_of(a), form_of(b)
  claim a == b or form_of(a) != form_of(b)

  unfold form_of(a)
  unfold form_of(b)
  prove K.are_packed_apart(a, b)
}
