// Compares a History with the plain version, which keeps the whole past of every state.

import random

type Twins {
  history: History = History.new(),
  pasts: List<Set<StateId>> = [],
  branches: Map<PlaceId, StateId> = Map(),
  place_count: Size = 0,
}

fn Twins.new_place(edit self) -> PlaceId {
  @place_count += 1
  @place_count
}

fn Twins.fork(edit self, parent: PlaceId) {
  branch = @new_place()
  @history.join(branch, parent)
  @branches[branch] = @branches[parent]
}

// Moves a branch to a new state that follows those of `sides`.
fn Twins.move(edit self, branch: PlaceId, sides: [PlaceId]) {
  var past = Set<StateId>.of([@pasts.size]), snapshots = List<PlaceId>()
  for side in sides {
    snapshot = @new_place()
    @history.join(snapshot, side)
    snapshots.push(snapshot)
    past.add_all(@pasts[@branches[side]])
  }

  @history.start(branch)
  for snapshot in snapshots { @history.follow(snapshot) }
  @branches[branch] = @pasts.size
  @pasts.push(past)
}

fn Twins.release(edit self, branch: PlaceId) {
  held = @history.holders.keys()
  ended = @history.release(branch)
  @branches.swap_remove(branch)
  expect (ended + [branch]).sorted()
    == held.filter(place => not @history.holders.has(place)).sorted()
}

fn Twins.shared_past(self, a: PlaceId, b: PlaceId) -> Set<StateId> {
  @pasts[@branches[a]].intersection(@pasts[@branches[b]])
}

fn Twins.starting_point(self, a: PlaceId, b: PlaceId) -> StateId? {
  shared = @shared_past(a, b)
  shared.keys().first_where(state => @pasts[state].has_all(shared))
}

fn Twins.take_step(edit self, edit rng: random.Rng) {
  if @branches.is_empty() or rng.below(30) == 0 { return @move(@new_place(), []) }
  (a, b) =
    (@branches.key_at(rng.below(@branches.size)), @branches.key_at(rng.below(@branches.size)))
  match rng.below(10) {
    0..=1 if @branches.size < 8 => @fork(a)
    2 if @branches.size > 2 => @release(a)
    3 if @branches.size < 8 and @starting_point(a, b) is some(point) => {
      branch = @new_place()
      @history.join(branch, @history.starting_point(a, b))
      @branches[branch] = point
    }
    4..=6 => if not @history.is_alone(a) { @move(a, [a]) }
    else => if @starting_point(a, b) is some(point) and point != @branches[a] {
      @move(@new_place(), if point == @branches[b] { [a] } else { [a, b] })
      if @branches.size > 6 { @release(a) }
    }
  }
}

fn Twins.expect_starting_points(self) {
  for a, _ in @branches {
    for b, _ in @branches {
      if @starting_point(a, b) is some(point) {
        expect @history.state_of(@history.starting_point(a, b)) == point
      } else if @shared_past(a, b).is_empty() {
        expect @history.starting_point(a, b) fails :unrelated
      } else {
        expect @history.starting_point(a, b) fails :ambiguous
      }
    }
  }
}

// A call can only need the states that branches are in, their starting points, the starting points
// of those, and so on. This is none if any two of them are ambiguous.
fn Twins.needed_states(self) -> Set<StateId>? {
  var needed = Set.of(@branches.values()), done = 0
  while done < needed.size {
    for other in 0..done {
      shared = @pasts[needed.key_at(done)].intersection(@pasts[needed.key_at(other)])
      if not shared.is_empty() {
        needed.add(try shared.keys().first_where(state => @pasts[state].has_all(shared)))
      }
    }

    done += 1
  }

  needed
}

test "starting points and refusals agree with the plain version" (seed: u64) {
  var rng = random.new(seed), twins = Twins {}
  for _ in 0..100 {
    twins.take_step(edit rng)
    twins.expect_starting_points()
  }
}

test "just the states that a call could need are kept, unless two branches are ambiguous" (
  seed: u64,
) {
  var rng = random.new(seed), twins = Twins {}
  for _ in 0..200 {
    twins.take_step(edit rng)
    branches = twins.branches.keys()
    is_clear = branches.all(a => branches.all(b => {
      twins.starting_point(a, b) is not none or twins.shared_past(a, b).is_empty()
    }))

    if is_clear {
      expect twins.needed_states() == Set.of(twins.history.states.keys())
    }

    for branch, state in twins.branches {
      expect twins.history.is_alone(branch)
        == (twins.branches.count((_, other) => twins.pasts[other].has(state)) == 1)
    }
  }

  for branch in twins.branches.keys() { twins.release(branch) }
  expect twins.history.states.is_empty() and twins.history.holders.is_empty()
}
