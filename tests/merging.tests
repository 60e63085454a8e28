import forkmap { Conflict, ForkMap }
import ./placed_keys { Placed, crowd }

test "a merge takes each side's changes, and conflicts only where they differ" {
  var map = ForkMap<Text, Int>.new()
  base = map.new_branch()
  for name in ["ours", "theirs", "alike", "both gone", "unlike", "half gone"] {
    map.put(base, name, 0)
  }

  ours = map.fork(base)
  theirs = map.fork(base)
  for name in ["ours", "alike", "unlike", "half gone", "new"] { map.put(ours, name, 1) }
  for name in ["theirs", "unlike", "new"] { map.put(theirs, name, 2) }
  map.put(theirs, "alike", 1)
  map.remove(ours, "both gone")
  map.remove(theirs, "both gone")
  map.remove(theirs, "half gone")

  :conflicted(draft, conflicts) = map.merge(base, ours, theirs) else panic("expected conflicts")
  expect conflicts.size == 3
  expect conflicts.get("unlike") == Conflict { base: 0, ours: 1, theirs: 2 }
  expect conflicts.get("half gone") == Conflict { base: 0, ours: 1, theirs: none }
  expect conflicts.get("new") == Conflict { base: none, ours: 1, theirs: 2 }
  changes = map.diff(base, draft).map(change => "{change.key}={change.after else -1}").sorted()
  expect changes.join(", ") == "alike=1, both gone=-1, ours=1, theirs=2"
}

test "entries that both sides shifted don't conflict" {
  var map = ForkMap<Placed, Int>.new(8)
  base = crowd(edit map, 3, 20)
  our_key = Placed { group: 3, id: u8(each(0, 7, 8, 19)) }
  their_key = Placed { group: 3, id: u8(each(1, 9, 16)) }
  ours = map.fork(base)
  theirs = map.fork(base)
  map.remove(ours, our_key)
  map.remove(theirs, their_key)

  :clean(merged) = map.merge(base, ours, theirs) else panic("expected no conflicts")
  expect map.size(merged) == 18
  for id in u8(0)..20 {
    expect map.has(merged, Placed { group: 3, id }) == (id != our_key.id and id != their_key.id)
  }
}

test "a merge reads and copies only the pages that changed" {
  var map = ForkMap<Int, Int>.new(16)
  base = map.new_branch()
  for n in 0..5000 { map.put(base, n, n) }
  ours = map.fork(base)
  theirs = map.fork(base)
  map.put(ours, 1, -1)
  map.put(theirs, 2, -2)
  pages_before = map.page_count()
  var compared = 0
  merge = map.merge_by(base, ours, theirs, (a, b) => {
    compared += 1
    a == b
  })

  expect merge is :clean(merged) and map.get(merged, 1) == -1 and map.get(merged, 2) == -2
  expect compared <= 16 + 3 and map.page_count() == pages_before + 1
}

test "a value that's none isn't mistaken for a removal" {
  var map = ForkMap<Int, Int?>.new()
  base = map.new_branch()
  map.put(base, 1, 5)
  ours = map.fork(base)
  theirs = map.fork(base)
  map.put(ours, 1, none)
  map.remove(theirs, 1)
  map.put(theirs, 2, none)
  :conflicted(draft, conflicts) = map.merge(base, ours, theirs) else panic("expected a conflict")
  expect conflicts.keys() == [1] and map.has(draft, 2) and map.size(draft) == 2
}
