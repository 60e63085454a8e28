import forkmap { Difference, ForkMap }
import ./placed_keys { Placed, crowd }

test "a diff lists what was added, changed and removed" {
  var map = ForkMap<Text, Int>.new()
  base = map.new_branch()
  for name in ["kept", "changed", "removed", "restored"] { map.put(base, name, 1) }
  trial = map.fork(base)
  map.put(trial, "added", 2)
  map.put(trial, "changed", 2)
  map.remove(trial, "removed")
  map.remove(trial, "restored")
  map.put(trial, "restored", 1)
  expect map.diff(base, trial).sorted_by(difference => difference.key) == [
    Difference { key: "added", before: none, after: 2 },
    Difference { key: "changed", before: 1, after: 2 },
    Difference { key: "removed", before: 1, after: none },
  ]

  expect map.diff(trial, trial).is_empty()
}

test "an entry that a removal shifted to another page isn't a difference" {
  var map = ForkMap<Placed, Int>.new(8)
  base = crowd(edit map, 3, 20)
  key = Placed { group: 3, id: u8(each(0..20)) }
  trial = map.fork(base)
  map.remove(trial, key)
  expect map.diff(base, trial) == [Difference { key, before: Int(key.id), after: none }]
  map.put(trial, key, Int(key.id))
  expect map.diff(base, trial).is_empty() and map.diff(trial, base).is_empty()
}

test "an entry that moved as its branch grew isn't a difference" {
  var map = ForkMap<Int, Int>.new(8)
  base = map.new_branch()
  for n in 0..100 { map.put(base, n, n) }
  trial = map.fork(base)
  for n in 100..1000 { map.put(trial, n, n) }
  for n in 100..1000 { map.remove(trial, n) }
  expect map.diff(base, trial).is_empty() and map.diff(trial, base).is_empty()
}

test "a diff compares no value in a shared page" {
  var map = ForkMap<Int, Int>.new(16)
  base = map.new_branch()
  for n in 0..5000 { map.put(base, n, n) }
  trial = map.fork(base)
  map.put(trial, 7, -7)
  var compared = 0
  found = map.diff_by(base, trial, (a, b) => {
    compared += 1
    a == b
  })

  expect found.size == 1 and compared <= 16
}

test "a diff of two forks compares only the values that were written" {
  var map = ForkMap<Int, Int>.new(each(8, 256))
  base = map.new_branch()
  for n in 0..5000 { map.put(base, n, n) }
  (ours, theirs) = (map.fork(base), map.fork(base))
  map.put(ours, 7, -7)
  map.put(theirs, 8, -8)
  map.put(base, 9, -9)
  var compared = 0
  found = map.diff_by(ours, theirs, (a, b) => {
    compared += 1
    a == b
  })

  expect found.size == 2 and compared == 2 and map.diff(base, ours).size == 2
}

test "two forks that each grew, and were forked again, are still compared in full" {
  var map = ForkMap<Int, Int>.new()
  base = map.new_branch()
  for n in 0..20 { map.put(base, n, n) }
  (ours, theirs) = (map.fork(base), map.fork(base))
  map.put(ours, 7, -7)
  for branch in [ours, theirs] { map.reserve(branch, 100) }
  (our_fork, their_fork) = (map.fork(ours), map.fork(theirs))
  expect map.diff(their_fork, our_fork) == [Difference { key: 7, before: 7, after: -7 }]
}

test "floats can be compared by their bits, and then a NaN in a copied page isn't a difference" {
  var map = ForkMap<Int, F64>.new()
  base = map.new_branch()
  map.put(base, 1, 0.0 / 0.0)
  trial = map.fork(base)
  map.put(trial, 2, 0.5)
  found = map.diff_by(base, trial, (a, b) => a.bits() == b.bits())
  expect found == [Difference { key: 2, before: none, after: 0.5 }]
}

// In the array's own order, putting the entries in another branch would take quadratic time.
test "the first entries that a diff or each hands out come from all over the array" {
  var map = ForkMap<Placed, Int>.new(each(8, 1024))
  empty = map.new_branch()
  full = map.new_branch()
  for group in 0..256 {
    for id in u8(0)..4 { map.put(full, Placed { group: u8(group), id }, 0) }
  }

  var visited = List<u8>()
  map.each(full, (key, _) => visited.push(key.group))
  for groups in [visited, map.diff(empty, full).map(difference => difference.key.group)] {
    expect groups.size == 1024 and Set.of(groups[..128].map(group => group / 32)).size == 8
  }
}
