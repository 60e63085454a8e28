data Cell { x: i16, y: i16 }
type Robot = distinct u8
type Fact = at(Robot, Cell) | holds(Robot, Text?) | done | failed
type Account { id: Int }

Account is Hashed { may read }

fn hash_of<T: Hashed>(key: T) -> u64 { key.hash(0) }

test "keys that are made of parts have the same hash only if they're equal" (a: Fact, b: Fact) {
  expect (hash_of(a) == hash_of(b)) == (a == b)
}

test "the order and the grouping of a key's parts count" {
  one: List<Int> = [1]
  empty: List<Int> = []
  expect hash_of((1, 2)) != hash_of((2, 1))
  expect hash_of([1, 2]) != hash_of([2, 1])
  expect hash_of((one, empty)) != hash_of((empty, one))
  expect hash_of<(Text, Text)>(("ab", "c")) != hash_of<(Text, Text)>(("a", "bc"))
}

test "each kind of key has a hash that depends on its value" {
  expect hash_of(i8(-1)) != hash_of(i8(1)) and hash_of(i32(-1)) != hash_of(i32(1))
  expect hash_of(u16(1)) != hash_of(u16(2)) and hash_of(u32(1)) != hash_of(u32(2))
  expect hash_of(u64(1) << 63) != hash_of(u64(0)) and hash_of(i128(1) << 64) != hash_of(i128(0))
  expect hash_of(true) != hash_of(false) and hash_of<Char>('a') != hash_of<Char>('b')
  expect hash_of(Account { id: 1 }) != hash_of(Account { id: 2 })
}

// A map picks a key's place by the low bits of its hash, and its tag by the high ones.
test "keys in a regular pattern are spread evenly at both ends of the hash" {
  step = each(1, 1 << 8, 1 << 32, 1 << 48)
  shift = each(0, 58)
  var counts = [0; 64]
  for n in 0..6400 { counts[(hash_of(n * step) >> shift) & 63] += 1 }
  expect counts.all(count => 60 <= count <= 140)
}
