// Which states a map's branches are in, and which states those follow. This knows nothing of
// entries, and refers to each table by its place in the map.
//
// A state is *held* by the branches that are in it, and by a *snapshot* for each state that
// directly follows it. That's a table with the state's entries. Each child has its own, which
// shares the pages that the child came from, since branches in one state may have grown apart.
//
// A state that no branch is in can only be a starting point if two states directly follow it. So
// it's forgotten once it has one child, which then follows its parents instead. No state keeps a
// parent that it also follows by way of another, or that would count as a second child.

part proofs/history

import ./ancestry { Ancestry }

pub type PlaceId = Size

// States are numbered as they're made, so each follows only those with lower numbers.
pub type StateId = Size

// Why two branches have no starting point.
pub type Refusal = unrelated | ambiguous

pub Refusal is Shown {
  fn text(self) -> LogLine {
    match self {
      :unrelated => "the branches have no past in common"
      :ambiguous => "the branches have no single starting point"
    }
  }
}

// `parents` are the snapshots of the states that this one directly follows.
type State { holders: Set<PlaceId>, parents: Set<PlaceId> }

// Only a snapshot has a child.
type Holder { state: StateId, child: StateId? = none }

pub type History {
  states: Map<StateId, State>,
  holders: Map<PlaceId, Holder>,
  state_count: Size = 0,
  pub readonly ancestry: ProofOnly<Ancestry> = proof_only(Ancestry.new()),
  // For each state, the kept one that stands for it.
  heirs: ProofOnly<List<StateId>> = proof_only([]),
}

pub fn History.new() -> History {
  claim result.is_valid() and result.ancestry.state_count() == 0
  claim every place: PlaceId { result.held(place) is none }

  History { states: Map(), holders: Map() }
}

// Moves a branch to a new state that follows no other yet. This forgets nothing, so it's for a
// branch that's new, or isn't alone.
internal fn History.start(edit self, branch: PlaceId) {
  proved require @is_valid(), @child_of(branch) is none
  claim @is_valid() and @keeps_others(old self, branch) and @child_of(branch) is none
  claim @held(branch) is some(state)
    and state == (old self).ancestry.state_count()
    and identical(@ancestry, (old self).ancestry.with_state(state))

  if @holders.has(branch) { _ = @remove_holder(branch) }
  @add_holder(branch, @add_state())
}

fn History.add_state(edit self) -> StateId {
  proved require @is_valid()
  claim @is_valid() and @is_kept(result) and identical(@holders, old @holders)
  claim result == (old self).ancestry.state_count()
    and identical(@ancestry, (old self).ancestry.with_state(result))

  state = @state_count
  @states[state] = State { holders: Set(), parents: Set() }
  @state_count += 1
  @ancestry = proof_only(@ancestry.with_state(state))
  @heirs = proof_only(@heirs + [state])
  state
}

// Puts a new branch in the state that another place is in.
internal fn History.join(edit self, branch: PlaceId, other: PlaceId) {
  proved require @is_valid(), @held(branch) is none
  claim @is_valid() and @keeps_others(old self, branch) and identical(@ancestry, old @ancestry)
  claim @held(branch) is not none
    and @held(branch) == (old self).held(other)
    and @child_of(branch) is none

  @add_holder(branch, @state_of(other))
}

// Makes the newest state follow the one that a branch is in. That branch becomes its snapshot.
internal fn History.follow(edit self, snapshot: PlaceId) {
  require @state_of(snapshot) < @state_count - 1
  proved require @is_valid(), @child_of(snapshot) is none
  claim @is_valid()
    and @keeps_others(old self, snapshot)
    and @held(snapshot) == (old self).held(snapshot)
  claim @held(snapshot) is some(parent)
    and @child_of(snapshot) is some(child)
    and parent < child
    and child == (old self).ancestry.state_count() - 1
    and identical(@ancestry, (old self).ancestry.with_parent(child, parent))

  newest = @state_count - 1
  @states[newest].parents.add(snapshot)
  @holders[snapshot].child = newest
  @ancestry = proof_only(@ancestry.with_parent(newest, @holders[snapshot].state))
  prove @is_linked()
  proof following_keeps_it_valid(self, old self, snapshot, newest)
}

internal fn History.state_of(self, place: PlaceId) -> StateId {
  claim @held(place) == result

  @holders[place].state
}

// Whether a branch's state is in no other branch's past.
internal fn History.is_alone(self, branch: PlaceId) -> Bool {
  proved require @is_valid(), @child_of(branch) is none
  claim if result and @held(branch) is some(state) {
    every other: PlaceId { other == branch or not @leads_to(other, state) }
  }

  state = @state_of(branch)
  prove every later: StateId {
    if @is_kept(later) and later != state and @ancestry.follows(later, state) {
      any place: PlaceId { place != branch and @held(place) == state }
    }
  } by {
    child_leads_back(self, later, state)
  }

  @states[state].holders.size == 1
}

// Ends a branch, and forgets the states that only it needed. Returns their snapshots.
internal fn History.release(edit self, branch: PlaceId) -> List<PlaceId> {
  proved require @is_valid(), @child_of(branch) is none
  claim @is_valid() and @has_only_forgotten(old self) and @held(branch) is none
  claim every place in result {
    @held(place) is none and (old self).child_of(place) is not none
  }

  claim every place: PlaceId {
    place == branch
      or (old self).child_of(place) is not none
      or @held(place) == (old self).held(place)
  }

  var ended = List<PlaceId>(), loose: List<PlaceId> = [branch]
  while loose.pop() is some(place) {
    invariant @is_valid() and @has_only_forgotten(old self)
    invariant @held(branch) is none or loose == [branch]
    invariant every other in ended {
      @held(other) is none and (old self).child_of(other) is not none
    }

    invariant every other in loose {
      @child_of(other) is none and (other == branch or (old self).child_of(other) is not none)
    }

    invariant every other: PlaceId {
      other == branch
        or (old self).child_of(other) is not none
        or @held(other) == (old self).held(other)
    }

    state = @remove_holder(place)
    if place != branch { ended.push(place) }
    holders = @states[state].holders
    if holders.is_empty() {
      loose.append(@forget(state))
    } else if holders.size == 1 and @holders[holders.key_at(0)].child is some(child) {
      snapshot = holders.key_at(0)
      loose.append(@splice(snapshot, child))
      ended.push(snapshot)
    }
  }

  ended
}

// Forgets a state that only this snapshot holds, and gives the snapshot's child those of its
// parents that it needs. Returns the others, which no longer have a child.
fn History.splice(edit self, snapshot: PlaceId, child: StateId) -> List<PlaceId> {
  proved require @is_valid(), @is_only_holder(snapshot), @child_of(snapshot) == child
  claim @is_valid() and @has_only_forgotten(old self) and @has_loosened(result, old self)
  claim every place: PlaceId {
    @held(place) == if place == snapshot { none } else { (old self).held(place) }
  }

  redundant = @redundant_parents(snapshot, child)
  @bypass(snapshot, child)
  spec bypassed = self
  for done, parent in redundant {
    invariant @is_valid()
      and @has_only_forgotten(old self)
      and @has_loosened(redundant[..done], old self)
    invariant every place: PlaceId {
      @held(place) == bypassed.held(place)
        and (@child_of(place) == bypassed.child_of(place)
          or (@child_of(place) is none and redundant.has(place)))
    }

    @detach(parent, child)
  }

  redundant
}

// Forgets a state that nothing holds. Returns its parents, which no longer have a child.
fn History.forget(edit self, state: StateId) -> List<PlaceId> {
  proved require @is_valid(), every place: PlaceId { @held(place) != state }
  claim @is_valid() and @has_only_forgotten(old self) and @has_loosened(result, old self)
  claim every place: PlaceId { @held(place) == (old self).held(place) }

  prove every later: StateId {
    if @is_kept(state) and @is_kept(later) and later != state {
      not @ancestry.follows(later, state)
    }
  } by {
    if @ancestry.follows(later, state) { child_leads_back(self, later, state) }
  }

  @remove_state(state, none)
}

// Removes a state, and makes its parents those of `heir`, or of none. Returns them.
fn History.remove_state(edit self, state: StateId, heir: StateId?) -> List<PlaceId> {
  proved require @is_linked(), heir != state
  claim (old self).is_kept(state)
  claim identical(self, History { ..old self, states: @states, holders: @holders })
  claim every other: StateId {
    @is_kept(other) == (other != state and (old self).is_kept(other))
  }

  claim every place in result { (old self).child_of(place) == state }
  claim every place: PlaceId {
    @held(place) == (old self).held(place)
      and @child_of(place)
        == if (old self).child_of(place) == state { heir } else { (old self).child_of(place) }
  }

  claim every other: StateId, place: PlaceId {
    @has_holder(other, place) == (other != state and (old self).has_holder(other, place))
      and @has_parent(other, place) == (@child_of(place) == other)
  }

  removed = @states.swap_remove(state) else panic("the state has been forgotten")
  parents = removed.parents.keys()
  for done, parent in parents {
    invariant every other: StateId {
      @is_kept(other) == (other != state and (old self).is_kept(other))
    }

    invariant every place: PlaceId {
      @held(place) == (old self).held(place)
        and @child_of(place)
          == if parents[..done].has(place) { heir } else { (old self).child_of(place) }
    }

    invariant every other: StateId, place: PlaceId {
      @has_holder(other, place) == (other != state and (old self).has_holder(other, place))
        and @has_parent(other, place) == (other != state and @child_of(place) == other)
    }

    @holders[parent].child = heir
    if heir is some(child) { @states[child].parents.add(parent) }
  }

  parents
}

// Forgets a state that only this snapshot holds, and gives its parents to the snapshot's child.
fn History.bypass(edit self, snapshot: PlaceId, child: StateId) {
  proved require @is_valid(), @is_only_holder(snapshot), @child_of(snapshot) == child
  claim @is_valid() and identical(@ancestry, old @ancestry)
  claim @held(snapshot) is none and every place: PlaceId {
    place == snapshot
      or (@held(place) == (old self).held(place)
        and @child_of(place)
          == if (old self).child_of(place) == (old self).held(snapshot) {
            child
          } else {
            (old self).child_of(place)
          })
  }

  state = @state_of(snapshot)
  prove every later: StateId {
    if @is_kept(later) and later != state and @ancestry.follows(later, state) {
      @ancestry.follows(later, child)
    }
  } by {
    child_leads_back(self, later, state)
  }

  @holders.swap_remove(snapshot)
  @states[state].holders.swap_remove(snapshot)
  @states[child].parents.swap_remove(snapshot)
  _ = @remove_state(state, child)
  @heirs = proof_only(@heirs.map(heir => if heir == state { child } else { heir }))
  prove @is_linked()
  proof {
    bypass_keeps_it_connected(self, old self, state, child)
    bypass_keeps_heirs(self, old self, state, child)
  }
}

// The parents of a snapshot's state that its child also follows by way of another parent.
fn History.redundant_parents(self, snapshot: PlaceId, child: StateId) -> List<PlaceId> {
  proved require @is_valid()
  claim every parent in result {
    @child_of(parent) is not none
      and @child_of(parent) == @held(snapshot)
      and @held(parent) is some(state)
      and any other: PlaceId {
        other != snapshot and @child_of(other) == child and @leads_to(other, state)
      }
  }

  var walk = Walk.new(self, @states[child].parents.keys().filter(other => other != snapshot))
  var redundant = List<PlaceId>()
  parents = @states[@state_of(snapshot)].parents.keys()
  for parent in parents.sorted_by(parent => -@state_of(parent)) {
    invariant walk.is_valid(self)
    invariant every state: StateId {
      if walk.has(self, state) {
        any other: PlaceId {
          other != snapshot and @child_of(other) == child and @leads_to(other, state)
        }
      }
    }

    if walk.reaches(self, @state_of(parent)) { redundant.push(parent) }
  }

  redundant
}

// Takes a redundant parent from its child. It holds its own state until it's removed.
fn History.detach(edit self, parent: PlaceId, child: StateId) {
  proved require @is_valid(), @child_of(parent) is none or @child_of(parent) == child
  proved require @held(parent) is some(state) and any other: PlaceId {
    other != parent and @child_of(other) == child and @leads_to(other, state)
  }

  claim @is_valid() and @keeps_others(old self, parent) and identical(@ancestry, old @ancestry)
  claim @held(parent) == (old self).held(parent) and @child_of(parent) is none

  @states[child].parents.swap_remove(parent)
  @holders[parent].child = none
  prove @is_linked()
  proof detaching_keeps_it_connected(self, old self, parent, child)
}

fn History.add_holder(edit self, branch: PlaceId, state: StateId) {
  proved require @is_valid(), @held(branch) is none
  claim @is_valid() and @keeps_others(old self, branch) and identical(@ancestry, old @ancestry)
  claim @held(branch) == state and @child_of(branch) is none

  @states[state].holders.add(branch)
  @holders[branch] = Holder { state }
}

// Returns the state that it held.
fn History.remove_holder(edit self, branch: PlaceId) -> StateId {
  proved require @is_valid(), @child_of(branch) is none
  claim @is_valid() and @keeps_others(old self, branch) and identical(@ancestry, old @ancestry)
  claim @held(branch) is none

  holder = @holders.swap_remove(branch) else panic("the place holds no state")
  @states[holder.state].holders.swap_remove(branch)
  holder.state
}

// Returns a place that's in the starting point of two branches. It's on their side, since a merge
// compares it with theirs.
internal fn History.starting_point(self, ours: PlaceId, theirs: PlaceId) -> PlaceId fails Refusal {
  spec a = @held(ours) else 0
  spec b = @held(theirs) else 0
  proved require @is_valid()
  claim @held(ours) is not none and @held(theirs) is not none
  claim if succeeds {
    @held(result) is some(point) and @ancestry.is_starting_point(point, a, b)
  }

  claim if fails Refusal.unrelated { @ancestry.are_unrelated(a, b) }
  claim if fails Refusal.ambiguous { @ancestry.are_ambiguous(a, b) }

  proof kept_states_decide(self, a, b)
  var our_walk = Walk.new(self, [ours]), their_walk = Walk.new(self, [theirs])

  // Only the newest state that they share can follow all the others.
  newest = @next_shared(edit our_walk, edit their_walk) else fail Refusal.unrelated
  var below = Walk.new(self, [newest.place])
  while @next_shared(edit our_walk, edit their_walk) is some(other) {
    invariant our_walk.is_valid(self) and their_walk.is_valid(self) and below.is_valid(self)
    invariant every state: StateId {
      if our_walk.has(self, state) and their_walk.has(self, state) {
        @ancestry.is_shared(state, a, b)
          and below.has(self, state) == @ancestry.follows(newest.state, state)
      } else {
        not (@is_kept(state) and @ancestry.is_shared(state, a, b))
          or @ancestry.follows(newest.state, state)
      }
    }

    if not below.reaches(self, other.state) { fail Refusal.ambiguous }
  }

  newest.place
}

// Takes both walks to the newest state that they share, and skips that.
fn History.next_shared(self, edit our_walk: Walk, edit their_walk: Walk) -> Visit? {
  proved require @is_linked(), @is_connected(), our_walk.is_valid(self), their_walk.is_valid(self)
  claim our_walk.is_valid(self) and their_walk.is_valid(self)
  claim if result is some(newest) {
    @held(newest.place) == newest.state and @both_have(old our_walk, old their_walk, newest.state)
  }

  claim every state: StateId {
    if @both_have(old our_walk, old their_walk, state) {
      result is some(newest)
        and state <= newest.state
        and (@ancestry.follows(newest.state, state) or @both_have(our_walk, their_walk, state))
    } else {
      not @both_have(our_walk, their_walk, state)
    }
  }

  loop {
    invariant our_walk.is_valid(self) and their_walk.is_valid(self)
    invariant every state: StateId {
      @both_have(our_walk, their_walk, state) == @both_have(old our_walk, old their_walk, state)
    }

    proof {
      first_is_newest(our_walk)
      first_is_newest(their_walk)
    }

    ours: Visit = try our_walk.next.peek()
    theirs: Visit = try their_walk.next.peek()
    if ours.state > theirs.state {
      our_walk.pass(self, ours.state)
    } else if theirs.state > ours.state {
      their_walk.pass(self, theirs.state)
    } else {
      our_walk.skip(ours.state)
      their_walk.skip(theirs.state)
      return theirs
    }
  }
}

// A state, and the holder by which it was reached.
data Visit { state: StateId, place: PlaceId }

fn is_newer(a: Visit, b: Visit) -> Bool { a.state > b.state }

// Goes through the pasts of some places from the newest state back, so it can stop early.
type Walk { next: Heap<Visit> }

fn Walk.new(history: History, places: [PlaceId]) -> Walk {
  claim result.is_valid(history) and every place in places { history.held(place) is not none }
  claim every state: StateId {
    result.has(history, state)
      == (history.is_kept(state) and any place in places { history.leads_to(place, state) })
  }

  var walk = Walk { next: Heap() }
  for place in places { walk.add(history, place) }
  walk
}

fn Walk.add(edit self, history: History, place: PlaceId) {
  proved require @is_valid(history)
  claim @is_valid(history) and history.held(place) is not none
  claim every state: StateId {
    @has(history, state)
      == ((old self).has(history, state)
        or (history.is_kept(state) and history.leads_to(place, state)))
  }

  @next.push(Visit { state: history.state_of(place), place }, is_newer)
}

// Leaves the newest state, which may have been reached by several ways, and not for its parents.
fn Walk.skip(edit self, newest: StateId) {
  proved require is_heap(@next.items(), is_newer), @is_at(newest)
  claim is_heap(@next.items(), is_newer)
  claim every visit in @next.items() { visit.state < newest and (old self).next.items().has(visit) }
  claim every visit in (old self).next.items() { visit.state == newest or @next.items().has(visit) }

  while @next.peek()?.state == newest {
    invariant is_heap(@next.items(), is_newer)

    @next.pop(is_newer)
  }
}

// Leaves the newest state for its parents.
fn Walk.pass(edit self, history: History, newest: StateId) {
  proved require history.is_linked(), history.is_connected(), @is_valid(history), @is_at(newest)
  claim @is_valid(history)
  claim every state: StateId {
    @has(history, state) == ((old self).has(history, state) and state != newest)
  }

  @skip(newest)
  spec skipped = self
  parents = history.states[newest].parents
  for parent in parents {
    invariant @is_valid(history)
    invariant every state: StateId {
      if @has(history, state) {
        (old self).has(history, state) and state != newest
      } else {
        not skipped.has(history, state)
      }
    }

    invariant every state: StateId, added: PlaceId {
      if history.child_of(added) == newest
          and not _rest.has(added)
          and history.is_kept(state)
          and history.leads_to(added, state) {
        @has(history, state)
      }
    }

    @add(history, parent)
  }
}

// Passes the states that are newer than this one, and returns whether it's the next.
fn Walk.reaches(edit self, history: History, state: StateId) -> Bool {
  proved require history.is_linked(), history.is_connected(), @is_valid(history)
  claim @is_valid(history) and result == (old self).has(history, state)
  claim every other: StateId {
    @has(history, other) == ((old self).has(history, other) and other <= state)
  }

  while @next.peek()?.state is some(newest) and newest > state {
    invariant every other: StateId {
      if @has(history, other) {
        (old self).has(history, other)
      } else {
        other > state or not (old self).has(history, other)
      }
    }

    @pass(history, newest)
  }

  proof first_is_newest(self)
  @next.peek()?.state == state
}
