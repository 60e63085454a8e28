import sim
import tasks

test "a branch gives back what was put in it" {
  var map = ForkMap<Text, Text>.new()
  rooms = map.new_branch()
  expect map.put(rooms, "robot", "hall") is none
  expect map.put(rooms, "robot", "dock") == "hall"
  expect map.get(rooms, "robot") == "dock" and map.size(rooms) == 1
  expect map.get(rooms, "crate") is none and not map.has(rooms, "crate")
}

test "a branch keeps its entries as it grows, and lets go of its old pages" {
  page_size = each(8, 16, 256)
  var map = ForkMap<Int, Int>.new(page_size)
  squares = map.new_branch()
  for n in 0..3000 { map.put(squares, n, n * n) }
  for n in 0..3000 {
    expect map.get(squares, n) == n * n and not map.has(squares, -1 - n)
  }

  expect map.size(squares) == 3000 and map.page_count() <= 4096 / page_size
}

// Starts a branch where each of the numbers below `count` is its own value.
fn numbers(edit map: ForkMap<Int, Int>, count: Int) -> Branch {
  branch = map.new_branch()
  for n in 0..count { map.put(branch, n, n) }
  branch
}

test "a fork copies no page, and a write copies one the first time" {
  var map = ForkMap<Int, Int>.new(16)
  base = numbers(edit map, 1000)
  pages_before = map.page_count()
  trial = map.fork(base)
  expect map.page_count() == pages_before

  for value in [-1, -2] {
    map.put(trial, 7, value)
    expect map.page_count() == pages_before + 1
    expect map.get(trial, 7) == value and map.get(base, 7) == 7
  }

  map.put(base, 8, -8)
  expect map.get(trial, 8) == 8
}

test "a fork outlives its parent, and the last release frees every page" {
  var map = ForkMap<Int, Int>.new(16)
  base = numbers(edit map, 1000)
  trial = map.fork(base)
  map.put(trial, 1000, 1000)
  map.release(base)
  for n in 0..=1000 { expect map.get(trial, n) == n }
  map.release(trial)
  expect map.page_count() == 0 and map.branch_count() == 0
}

test "a released branch isn't mistaken for the one that takes its place" {
  var map = ForkMap<Int, Int>.new()
  released = numbers(edit map, 3)
  map.release(released)
  later = numbers(edit map, 5)
  expect later.index == released.index and not map.has_branch(released)
  expect map.has_branch(later) and map.size(later) == 5

  sim.allow_panics(1)
  expect tasks.isolated(() => map.size(released)) fails tasks.StopReport { .. }
}

// Whether a call on a copy of the map is stopped. Only test code can make one.
fn is_stopped(map: ForkMap<Int, Int>, call: Int, own: Branch, other: Branch) -> Bool {
  tasks.isolated(() => {
    var scratch = copy map
    match call {
      0 => _ = scratch.get(other, 1)
      1 => _ = scratch.size(other)
      2 => scratch.each(other, (_, _) => {})
      3 => scratch.put(other, 1, 1)
      4 => scratch.remove(other, 1)
      5 => scratch.reserve(other, 1)
      6 => _ = scratch.fork(other)
      7 => scratch.release(other)
      8 => _ = scratch.diff(own, other)
      9 => _ = scratch.diff(other, own)
      10 => _ = scratch.merge(other, own, own)
      11 => _ = scratch.merge(own, other, own)
      12 => _ = scratch.merge(own, own, other)
      13 => _ = scratch.auto_merge(own, other)
      14 => _ = scratch.auto_merge(other, own)
      15 => _ = scratch.starting_point(own, other)
      else => _ = scratch.starting_point(other, own)
    }

    false
  }) catch tasks.StopReport(_) {
    true
  }
}

// The last four calls of `is_stopped` are only for a map that remembers.
fn call_count(remembers: Bool) -> Int {
  if remembers { 17 } else { 13 }
}

test "every call refuses another map's branch" {
  remembers = each(false, true)
  var first = ForkMap<Int, Int>.new(8, remembers), second = ForkMap<Int, Int>.new(8, remembers)
  (foreign, own) = (first.new_branch(), second.new_branch())
  expect second.has_branch(own) and not second.has_branch(foreign) and own != foreign

  call = each(0..call_count(remembers))
  sim.allow_panics(1)
  expect is_stopped(second, call, own, foreign) and not is_stopped(second, call, own, own)
}

test "every call refuses a released branch" {
  remembers = each(false, true)
  var map = ForkMap<Int, Int>.new(8, remembers)
  released = map.new_branch()
  map.release(released)
  later = map.new_branch()
  sim.allow_panics(1)
  expect is_stopped(map, each(0..call_count(remembers)), later, released)
}

test "a released branch stays released while its state is remembered, and its place is reused" {
  var map = ForkMap<Int, Int>.new(remembers: true)
  released = map.new_branch()
  (ours, theirs) = (map.fork(released), map.fork(released))
  map.release(released)
  for branch in [ours, theirs] { map.put(branch, 1, 1) }
  expect map.places[released.index].tenant is :snapshot(_) and not map.has_branch(released)
  sim.allow_panics(1)
  expect is_stopped(map, each(0..call_count(true)), ours, released)
}

test "a map that doesn't remember has no starting points to give" {
  var map = ForkMap<Int, Int>.new()
  branch = map.new_branch()
  sim.allow_panics(1)
  expect is_stopped(map, each(call_count(false)..call_count(true)), branch, branch)
}

test "maps that are given their ids tell their branches apart" {
  var first = ForkMap<Int, Int>.with_id(1), second = ForkMap<Int, Int>.with_id(2)
  (foreign, own) = (first.new_branch(), second.new_branch())
  expect second.has_branch(own) and not second.has_branch(foreign)
}

test "a fork of a full branch keeps sharing its pages if room was reserved" {
  var map = ForkMap<Int, Int>.new(16)
  base = numbers(edit map, 768)  // This is all that 1,024 slots may hold.
  map.reserve(base, 3)
  pages_before = map.page_count()
  trial = map.fork(base)
  map.reserve(trial, 3)
  for n in 768..771 { map.put(trial, n, n) }
  expect map.page_count() <= pages_before + 3 and map.diff(base, trial).size == 3
}

test "a small fork shares its pages until it's past three quarters full" {
  var map = ForkMap<Int, Int>.new(16)
  base = numbers(edit map, 767)  // That leaves room for one more in 1,024 slots, or 64 pages.
  trial = map.fork(base)
  map.put(trial, 767, 767)
  expect map.page_count() == 64 + 1
  map.put(trial, 768, 768)
  expect map.page_count() == 64 + 128
}

test "a large branch grows past three quarters full if it has never been forked" {
  var map = ForkMap<Int, Int>.new(64)
  base = numbers(edit map, 12_288)  // That's three quarters of 16,384 slots, or 256 pages.
  expect map.page_count() == 256
  map.put(base, -1, -1)
  expect map.page_count() == 512
}

test "a large fork shares its pages until it's 25/32 full" {
  var map = ForkMap<Int, Int>.new(64)
  base = numbers(edit map, 12_288)
  trial = map.fork(base)
  for n in 12_288..12_799 { map.put(trial, n, n) }
  expect map.page_count() < 256 + 256
  for n in 12_799..12_801 { map.put(trial, n, n) }
  expect map.page_count() == 256 + 512
}

test "a large fork has all the room that it reserves" {
  var map = ForkMap<Int, Int>.new(64)
  base = numbers(edit map, 12_288)
  roomy = map.fork(base)
  map.put(roomy, -1, -1)
  more = each(0, 511, 512, 12_287, 12_288)
  map.reserve(roomy, more)
  trial = map.fork(roomy)
  for n in 0..more { map.put(trial, -2 - n, n) }
  expect table_of(map.places, map.id, trial).is_related_to(table_of(map.places, map.id, roomy))
}

test "reserved room takes no pages until it's written" {
  var map = ForkMap<Int, Int>.new()
  branch = numbers(edit map, 2)
  map.reserve(branch, 100_000)
  expect map.page_count() <= 2 and map.get(branch, 1) == 1
}

test "each visits every entry of a large branch once" {
  var map = ForkMap<Int, Int>.new(each(8, 64, 512))
  branch = numbers(edit map, 3000)
  map.reserve(branch, each(0, 200_000))
  var keys = List<Int>()
  map.each(branch, (key, _) => keys.push(key))
  expect keys.sorted() == List.filled_by(3000, n => n)
}

test "a sparse branch beside a full one takes memory only for the pages that it writes" {
  var map = ForkMap<Int, Int>.new()
  _ = numbers(edit map, 3000)
  slots_before = map.store.pool.slots.size
  sparse = map.new_branch()
  map.reserve(sparse, 90_000)
  for n in 0..10 { map.put(sparse, n, n) }
  expect map.store.pool.slots.size <= slots_before + 10 * 8
}

test "a later branch reuses the memory of the pages that an earlier one gave up" {
  var map = ForkMap<Int, Int>.new()
  for _ in 0..10 {
    stage = numbers(edit map, 3000)
    for n in 10..3000 { map.remove(stage, n) }
  }

  // That's the blank page, one full array of 512 pages, and those that the stages have kept.
  expect map.store.pool.slots.size <= 8 * (1 + 512 + 10 * 10)
}

// How the branches of a search are merged with each other in a round.
type Habit = take_from_worker | take_turns | hub | ring | fold_trials | name_the_base

// Replaces a branch with its merge with another.
fn pull(edit map: ForkMap<Int, Int>, edit team: List<Branch>, ours: Int, theirs: Branch) {
  :clean(merged) = map.auto_merge(team[ours], theirs) else panic("expected no conflicts")
  map.release(replace(edit team[ours], merged))
}

fn run_round(edit map: ForkMap<Int, Int>, edit team: List<Branch>, habit: Habit, round: Int) {
  for key, branch in team { map.put(branch, key, round) }
  match habit {
    :take_from_worker => pull(edit map, edit team, 0, team[1])
    :take_turns => pull(edit map, edit team, round % 2, team[1 - round % 2])
    :hub => {
      for worker in 1..4 { pull(edit map, edit team, 0, team[worker]) }
      pull(edit map, edit team, 1 + round % 3, team[0])
    }
    :ring => for at in 0..4 { pull(edit map, edit team, (at + 1) % 4, team[at]) }
    :fold_trials => {
      trials = List.filled_by(5, _ => map.fork(team[0]))
      for key, trial in trials { map.put(trial, 10 + key, round) }
      for trial in trials { pull(edit map, edit team, 0, trial) }
      for trial in trials { map.release(trial) }
    }
    :name_the_base => {
      :clean(merged) = map.merge(team[2], team[0], team[2]) else panic("expected no conflicts")
      map.release(replace(edit team[0], merged))
    }
  }
}

// Each state that's kept has a place, so there are no more states than places.
test "a search needs no more places or pages after its first rounds" {
  habit = each(Habit.all)
  var map = ForkMap<Int, Int>.new(remembers: true)
  root = numbers(edit map, 100)
  var team = List.filled_by(4, _ => map.fork(root))
  map.release(root)
  peaks = [(0, 30), (30, 600)].map(((first, end)) => {
    var page_count = 0
    for round in first..end {
      run_round(edit map, edit team, habit, round)
      page_count = max(page_count, map.page_count())
    }

    (map.places.size, page_count)
  })

  expect peaks[1].0 == peaks[0].0 and peaks[1].1 <= peaks[0].1
}
