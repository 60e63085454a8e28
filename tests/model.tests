// Compares a ForkMap with the plain version: a list of Maps, where a fork copies every entry,
// and each branch has its whole past.

import forkmap { Branch, Conflict, Difference, ForkMap, Merge, Refusal }
import random
import /hashing { Hashed }
import ./placed_keys { Placed }

// With pages of 8 slots, a directory gets its second level at 385 entries, and its third at 24,577.
type Count = Int where 0 <= it <= 400
type Room = Int where 0 <= it <= 25_000

// A step's first number picks a branch, as do all of a diff's or a merge's, from those that there
// are by then.
type Step =
  | put(u8, u8, u8)
  | remove(u8, u8)
  | fork(u8)
  | release(u8)
  | reserve(u8, Room)
  | fill(u8, Count)
  | keep_only(u8, u8)
  | new_branch
  | diff(u8, u8)
  | merge(u8, u8, u8)

// The steps that a map has if it remembers.
type LaterStep = plain(Step) | auto_merge(u8, u8) | starting_point(u8, u8)

// A past has a number for each state, and the branch is in the one that has the highest.
type Twin<K: Hashed> { branch: Branch, entries: Map<K, Text>, past: Set<Int> }

type World<K: Hashed> {
  map: ForkMap<K, Text>,
  twins: List<Twin<K>> = [],
  state_count: Int = 0,
  // Each branch as it was whenever it was forked or merged. No other state can be in two pasts.
  saved: List<Twin<K>> = [],
}

// The past of a new state that follows these branches' states.
fn World.past_after(edit self, sides: [Int]) -> Set<Int> {
  @state_count += 1
  var past = Set.of([@state_count])
  for side in sides { past.add_all(@twins[side].past) }
  past
}

fn World.move_on(edit self, number: u8) {
  @state_count += 1
  @twins[@pick(number)].past.add(@state_count)
}

fn World.add_empty(edit self) {
  @twins.push(Twin { branch: @map.new_branch(), entries: Map(), past: @past_after([]) })
}

fn World.pick(self, number: u8) -> Int { Int(number) % @twins.size }

fn World.take_step(edit self, step: Step, key_of: fn(Int) -> K) {
  if @twins.is_empty() { @add_empty() }
  match step {
    :put(number, key, value) => {
      @move_on(number)
      edit twin = @twins[@pick(number)]
      text = "{value % 3}"  // With few values, two branches often agree.
      expect @map.put(twin.branch, key_of(key), text) == twin.entries.get(key_of(key))
      twin.entries[key_of(key)] = text
    }
    :remove(number, key) => {
      @move_on(number)
      edit twin = @twins[@pick(number)]
      expect @map.remove(twin.branch, key_of(key)) == twin.entries.swap_remove(key_of(key))
    }
    :fork(number) => {
      twin = @twins[@pick(number)]
      @saved.push(twin)
      @twins.push(Twin { ..twin, branch: @map.fork(twin.branch) })
    }
    :release(number) => @map.release(@twins.swap_remove(@pick(number)).branch)
    :reserve(number, more) => @map.reserve(@twins[@pick(number)].branch, more)
    :fill(number, count) => {
      if count > 0 { @move_on(number) }
      edit twin = @twins[@pick(number)]
      for key in 0..count {
        expect @map.put(twin.branch, key_of(key), "0") == twin.entries.get(key_of(key))
        twin.entries[key_of(key)] = "0"
      }
    }
    :keep_only(number, count) => {
      edit twin = @twins[@pick(number)]
      keys = twin.entries.keys()
      for key in keys[min(Int(count), keys.size)..] {
        expect @map.remove(twin.branch, key) == twin.entries.swap_remove(key)
      }

      if count < keys.size { @move_on(number) }
    }
    :new_branch => @add_empty()
    :diff(before, after) => @expect_diff(@twins[@pick(before)], @twins[@pick(after)])
    :merge(base, ours, theirs) => @merge(@pick(base), @pick(ours), @pick(theirs))
  }
}

fn World.take_later_step(edit self, step: LaterStep, key_of: fn(Int) -> K) {
  if @twins.is_empty() { @add_empty() }
  match step {
    :plain(plain) => @take_step(plain, key_of)
    :auto_merge(a, b) | :starting_point(a, b) => {
      (ours, theirs) = (@pick(a), @pick(b))
      @saved.extend([@twins[ours], @twins[theirs]])
      shared = @twins[ours].past.intersection(@twins[theirs].past)

      // The starting point follows all that's shared, and all that it follows is shared.
      start: Twin<K> = @saved.first_where(twin => twin.past == shared) else return @expect_refusal(
        ours,
        theirs,
        if shared.is_empty() { :unrelated } else { :ambiguous },
      )

      if step is :auto_merge(_, _) {
        merge = @map.auto_merge(@twins[ours].branch, @twins[theirs].branch)
        @expect_merge(merge, start.entries, ours, theirs, @past_after([ours, theirs]))
      } else {
        branch = @map.starting_point(@twins[ours].branch, @twins[theirs].branch)
        @twins.push(Twin { ..start, branch })
      }
    }
  }
}

fn World.expect_refusal(edit self, ours: Int, theirs: Int, refusal: Refusal) {
  (a, b, page_count) = (@twins[ours].branch, @twins[theirs].branch, @map.page_count())
  expect @map.auto_merge(a, b) fails refusal
  expect @map.starting_point(a, b) fails refusal
  expect @map.page_count() == page_count
}

fn World.expect_diff(self, before: Twin<K>, after: Twin<K>) {
  var expected = Set<Difference<K, Text>>()
  for key in before.entries.keys() + after.entries.keys() {
    if before.entries.get(key) != after.entries.get(key) {
      expected.add(Difference {
        key,
        before: before.entries.get(key),
        after: after.entries.get(key),
      })
    }
  }

  found = @map.diff(before.branch, after.branch)
  expect found.size == expected.size and Set.of(found) == expected
}

// Any three branches will do, whether or not one is the others' ancestor.
fn World.merge(edit self, base: Int, ours: Int, theirs: Int) {
  @saved.push(@twins[ours])
  merge = @map.merge(@twins[base].branch, @twins[ours].branch, @twins[theirs].branch)
  past = @past_after([ours])
  @expect_merge(merge, @twins[base].entries, ours, theirs, past)
}

fn World.expect_merge(
  edit self,
  merge: Merge<K, Text>,
  base: Map<K, Text>,
  ours: Int,
  theirs: Int,
  past: Set<Int>,
) {
  var entries = Map<K, Text>(), conflicts = Map<K, Conflict<Text>>()
  for key in base.keys() + [ours, theirs].flat_map(at => @twins[at].entries.keys()) {
    start: Text? = base.get(key)
    left: Text? = @twins[ours].entries.get(key)
    right: Text? = @twins[theirs].entries.get(key)
    changes = Set.of([left, right].filter(outcome => outcome != start)).keys()
    if changes.size == 2 {
      conflicts[key] = Conflict { base: start, ours: left, theirs: right }
    }

    outcome = if changes.size == 1 { changes[0] } else { start }
    if outcome is some(value) { entries[key] = value }
  }

  branch = match merge {
    :clean(made) | :conflicted(made, _) => made
  }

  expect merge == if conflicts.is_empty() { :clean(branch) } else { :conflicted(branch, conflicts) }
  @twins.push(Twin { branch, entries, past })
}

// This looks at every branch, and not only the one that changed.
fn World.expect_agreement(self) {
  expect @map.branch_count() == @twins.size
  for twin in @twins {
    var visits = 0
    @map.each(twin.branch, (key, value) => {
      expect twin.entries.get(key) == value
      visits += 1
    })

    expect visits == twin.entries.size and @map.size(twin.branch) == twin.entries.size
    expect twin.entries.all((key, value) => @map.get(twin.branch, key) == value)
  }
}

// Counts each branch's pages, by leaving it alone in a copy of the map. Only a test can make one.
fn World.expect_only_needed_pages(self) {
  for twin in @twins {
    var alone = copy @map
    for other in @twins {
      if other.branch != twin.branch { alone.release(other.branch) }
    }

    expect alone.page_count() <= twin.entries.size
  }
}

fn run<K: Hashed>(page_size: forkmap.PageSize, steps: [Step], key_of: fn(Int) -> K) {
  var world = World<K> { map: ForkMap.new(page_size) }
  for step in steps {
    world.take_step(step, key_of)
    world.expect_agreement()
    expect world.map.page_count() <= world.twins.sum(twin => twin.entries.size)
  }

  world.expect_only_needed_pages()
  for twin in world.twins { world.map.release(twin.branch) }
  expect world.map.page_count() == 0
}

fn run_remembering<K: Hashed>(steps: [LaterStep], key_of: fn(Int) -> K) {
  var world = World<K> { map: ForkMap.new(remembers: true) }
  for step in steps {
    world.take_later_step(step, key_of)
    world.expect_agreement()
  }

  world.expect_only_needed_pages()
  world.release_all()
}

// The last branch has only its own pages, so changing it copies none.
fn World.release_all(edit self) {
  while @twins.size > 1 { @map.release(@twins.swap_remove(0).branch) }
  for twin in @twins {
    page_count = @map.page_count()
    for key, value in twin.entries { @map.put(twin.branch, key, value) }
    expect @map.page_count() == page_count
    @map.release(twin.branch)
  }

  expect @map.page_count() == 0 and @map.branch_count() == 0
}

// Most merges lose their base, and some diffs become starting points.
fn without_bases(steps: [Step]) -> List<LaterStep> {
  steps.map(step => match step {
    :merge(base, ours, theirs) if base % 4 < 3 => LaterStep.auto_merge(ours, theirs)
    :diff(before, after) if after % 4 == 0 => :starting_point(before, after)
    else => :plain(step)
  })
}

// A few branches with a few keys are merged so often that their pasts cross.
fn tangled_history(seed: u64) -> List<LaterStep> {
  var rng = random.new(seed), steps = List.filled(3 + rng.below(6), LaterStep.plain(:fork(0)))
  for _ in 0..150 {
    (a, b, c) = (u8(rng.below(256)), u8(rng.below(256)), u8(rng.below(256)))
    match rng.below(20) {
      0..=5 => steps.push(:plain(:put(a, b % 8, c)))
      6..=7 => steps.push(:plain(:remove(a, b % 8)))
      8 => steps.push(:plain(:reserve(a, Int(b))))
      9..=11 => steps.extend([:plain(:fork(a)), :plain(:fork(b)), :plain(:release(c))])
      12 => steps.extend([:plain(:merge(a, b, c)), :plain(:release(b))])
      13..=14 => steps.extend([:starting_point(a, b), :plain(:release(c))])
      else => steps.extend([:auto_merge(a, b), :plain(:release(c))])
    }
  }

  steps
}

// Generated lists are short, so these make a long one that fills a few branches.
fn long_history(seed: u64) -> List<Step> {
  var rng = random.new(seed)
  List.filled_by(600, turn => {
    (a, b, c) = (u8(rng.below(256)), u8(rng.below(64)), u8(rng.below(256)))
    match if turn < 50 { 0 } else { rng.below(50) } {
      0..=19 => Step.put(a, b, c)
      20..=33 => :remove(a, b)
      34..=36 => :fork(a)
      37..=42 => :diff(a, c)
      43..=44 => :merge(a, b, c)
      else => :release(a)
    }
  })
}

// A planner's search in small: siblings are forked, written, compared and merged, and then most of
// the branches are released. The base has 128 pages, so its directory has two levels.
fn search_history(seed: u64) -> List<Step> {
  var rng = random.new(seed), steps = List.filled_by(130, key => Step.put(0, u8(key), 0))
  steps.push(:reserve(0, 255))
  for _ in 0..3 {
    // Each round starts with one branch, so the trials are numbered from 1.
    for trial in u8(1)..=4 {
      steps.push(:fork(0))
      for _ in 0..1 + rng.below(6) {
        key = u8(rng.below(160))
        steps.push(if rng.below(4) == 0 { :remove(trial, key) } else { :put(trial, key, key) })
      }

      steps.push(:diff(0, trial))
    }

    steps.extend([:merge(0, 1, 2), :merge(0, 5, 3), :diff(6, 4)])
    for _ in 0..6 { steps.extend([:release(u8(rng.below(256))), :diff(0, 1)]) }
  }

  steps
}

// Branches grow to unlike sizes, by reserving room or by being filled, before and after they're
// forked. Their forks are written, and then compared and merged with any others, in any role.
fn growth_history(seed: u64) -> List<Step> {
  var rng = random.new(seed), steps: List<Step> = [:fill(0, 384 >> (2 * rng.below(4)))]
  for _ in 0..80 {
    (a, b, c) = (u8(rng.below(256)), u8(rng.below(256)), u8(rng.below(256)))
    match rng.below(20) {
      0..=6 => steps.push(:put(a, b, c))
      7..=8 => steps.push(:remove(a, b))
      9 => steps.extend([:reserve(a, 25_000 >> (2 * rng.below(5))), :fork(a)])
      10 => steps.push(if rng.below(4) == 0 { :new_branch } else { :fill(a, 400 >> rng.below(2)) })
      11..=12 => steps.push(:fork(a))
      13..=15 => steps.extend([:diff(a, b), :diff(b, a)])
      16..=17 => steps.push(:merge(a, b, c))
      else => steps.extend([:release(a), :release(b)])
    }
  }

  steps
}

// Branches and their forks are filled and then lose most of their keys, or all, again and again.
// In between they're written, compared and merged.
fn emptying_history(seed: u64) -> List<Step> {
  var rng = random.new(seed), steps: List<Step> = [:reserve(0, 2000 * rng.below(2))]
  for _ in 0..60 {
    (a, b, c) = (u8(rng.below(256)), u8(rng.below(256)), u8(rng.below(256)))
    match rng.below(20) {
      0..=1 => steps.push(:fill(a, b / 2))
      2..=4 => steps.push(:keep_only(a, b % 8))
      5..=7 => steps.push(:put(a, b % 16, c))
      8..=10 => steps.push(:remove(a, b % 16))
      11..=13 => steps.push(:fork(a))
      14..=15 => steps.extend([:diff(a, b), :diff(b, a)])
      16..=17 => steps.push(:merge(a, b, c))
      else => steps.push(:release(a))
    }
  }

  steps
}

// A branch of 16,384 slots that has been forked grows at 12,800 entries. This starts a little short
// of that, so a family of branches passes it as they're written and merged.
fn run_past_slack<K: Hashed>(seed: u64, key_of: fn(Int) -> K, remembers: Bool = false) {
  var rng = random.new(seed), world = World<K> { map: ForkMap.new(8, remembers) }
  world.take_step(:fill(0, 40), key_of)
  for id in 1000..13_750 {
    if id == 13_000 { world.map.release(world.map.fork(world.twins[0].branch)) }
    world.map.put(world.twins[0].branch, key_of(id), "0")
    world.twins[0].entries[key_of(id)] = "0"
  }

  world.take_step(:fork(0), key_of)
  while world.twins.all(twin => twin.entries.size < 12_805) {
    (a, b, c) = (u8(rng.below(256)), u8(rng.below(256)), u8(rng.below(256)))
    match rng.below(30) {
      0..=2 if world.twins.size < 6 => world.take_step(:fork(a), key_of)
      3 if world.twins.size < 6 => world.take_step(:merge(a, b, c), key_of)
      4 if world.twins.size > 2 => world.take_step(:release(a), key_of)
      5..=9 => world.take_step(:remove(a, b % 64), key_of)
      else => world.take_step(:put(a, b, c), key_of)
    }
  }

  world.expect_agreement()
  for twin in world.twins { world.expect_diff(world.twins[0], twin) }
  if remembers {
    for number in 1..u8(world.twins.size) {
      world.take_later_step(:starting_point(0, number), key_of)
      world.take_later_step(:auto_merge(number - 1, number), key_of)
    }

    world.expect_agreement()
  }

  for twin in world.twins { world.map.release(twin.branch) }
  expect world.map.page_count() == 0
}

// Keys crowd into the groups at both ends of the array, so runs are long and wrap around.
fn crowded_key(id: Int) -> Placed { Placed { group: u8.wrap(id % 3 - 2), id: u8(id) } }

test "any steps agree with the plain version" (steps: List<Step>) { run(8, steps, id => u16(id)) }

test "a long history agrees with the plain version" (seed: u64) {
  run<Text>(16, long_history(seed), id => "key {id}")
}

test "a long history with texts of 0 to 63 bytes agrees with the plain version" (seed: u64) {
  run<Text>(8, long_history(seed), id => "é".repeat(id / 2) + "\u{0}".repeat(id % 2))
}

test "a planner's search agrees with the plain version" (seed: u64) {
  run(8, search_history(seed), id => u8(id))
}

test "a long history with colliding keys agrees with the plain version" (seed: u64) {
  run(8, long_history(seed), crowded_key)
}

test "branches that grow to unlike sizes agree with the plain version" (seed: u64) {
  run(8, growth_history(seed), id => id)
}

test "branches that are emptied and refilled agree with the plain version" (seed: u64) {
  run<Text>(8 << Int(seed % 5), emptying_history(seed), id => "key {id}")
}

test "branches with colliding keys that are emptied agree with the plain version" (seed: u64) {
  run(8, emptying_history(seed), crowded_key)
}

test "branches that grow together agree with the plain version" (seed: u64) {
  set_time_limit(120s)
  run_past_slack(seed, id => id)
}

test "branches with texts of 1 to 54 bytes that grow together agree with the plain version" {
  run_past_slack<Text>(u64(each(0..10)), id => "{id}" + "-".repeat(id % 50))
}

test "any steps in a map that remembers agree with the plain version" (steps: List<LaterStep>) {
  run_remembering(steps, id => u16(id))
}

test "tangled merges agree with the plain version" (seed: u64) {
  run_remembering<Text>(tangled_history(seed), id => "key {id}")
}

test "remembered states with colliding keys agree with the plain version" (seed: u64) {
  run_remembering(without_bases(long_history(seed)), crowded_key)
}

test "remembered states of unlike sizes agree with the plain version" (seed: u64) {
  run_remembering(without_bases(growth_history(seed)), id => id)
}

test "remembered states of emptied branches agree with the plain version" (seed: u64) {
  run_remembering(without_bases(emptying_history(seed)), id => id)
}

test "remembered states that grow with their branches agree with the plain version" {
  run_past_slack(u64(each(0..20)), id => id, remembers: true)
}
