// Which states a map's branches are in, and which states those follow. This knows nothing of
// entries, and refers to each table by its place in the map.
//
// A state is *held* by the branches that are in it, and by a *snapshot* for each state that
// directly follows it. That's a table with the state's entries. Each child has its own, which
// shares the pages that the child came from, since branches in one state may have grown apart.
//
// A state that no branch is in can only be a starting point if two states directly follow it. So
// it's forgotten once it has one child, which then follows its parents instead. No state keeps a
// parent that it also follows by way of another, or that would count as a second child.

pub type PlaceId = Size

// States are numbered as they're made, so each follows only those with lower numbers.
pub type StateId = Size

// Why two branches have no starting point.
pub type Refusal = unrelated | ambiguous

pub Refusal is Shown {
  fn text(self) -> LogLine {
    match self {
      :unrelated => "the branches have no past in common"
      :ambiguous => "the branches have no single starting point"
    }
  }
}

// `parents` are the snapshots of the states that this one directly follows.
type State { holders: Set<PlaceId>, parents: Set<PlaceId> }

// Only a snapshot has a child.
type Holder { state: StateId, child: StateId? = none }

pub type History {
  states: Map<StateId, State>,
  holders: Map<PlaceId, Holder>,
  state_count: Size = 0,
}

pub fn History.new() -> History { History { states: Map(), holders: Map() } }

// Moves a branch to a new state that follows no other yet. This forgets nothing, so it's for a
// branch that's new, or isn't alone.
internal fn History.start(edit self, branch: PlaceId) {
  if @holders.has(branch) { _ = @remove_holder(branch) }
  @states[@state_count] = State { holders: Set(), parents: Set() }
  @state_count += 1
  @add_holder(branch, @state_count - 1)
}

// Puts a new branch in the state that another place is in.
internal fn History.join(edit self, branch: PlaceId, other: PlaceId) {
  @add_holder(branch, @state_of(other))
}

// Makes the newest state follow the one that a branch is in. That branch becomes its snapshot.
internal fn History.follow(edit self, snapshot: PlaceId) {
  newest = @state_count - 1
  @states[newest].parents.add(snapshot)
  @holders[snapshot].child = newest
}

internal fn History.state_of(self, place: PlaceId) -> StateId { @holders[place].state }

// Whether a branch's state is in no other branch's past.
internal fn History.is_alone(self, branch: PlaceId) -> Bool {
  @states[@state_of(branch)].holders.size == 1
}

// Ends a branch, and forgets the states that only it needed. Returns their snapshots.
internal fn History.release(edit self, branch: PlaceId) -> List<PlaceId> {
  var ended = List<PlaceId>(), loose: List<PlaceId> = [branch]
  while loose.pop() is some(place) {
    state = @remove_holder(place)
    if place != branch { ended.push(place) }
    holders = @states[state].holders
    if holders.is_empty() {
      loose.append(@forget(state))
    } else if holders.size == 1 and @holders[holders.key_at(0)].child is some(child) {
      snapshot = holders.key_at(0)
      redundant = @redundant_parents(snapshot, child)
      @bypass(snapshot, child)
      ended.push(snapshot)
      for parent in redundant { @detach(parent, child) }
      loose.append(redundant)
    }
  }

  ended
}

// Forgets a state that nothing holds. Returns its parents, which no longer have a child.
fn History.forget(edit self, state: StateId) -> List<PlaceId> {
  State { parents, .. } = @states.swap_remove(state) else panic("the state has been forgotten")
  for parent in parents { @holders[parent].child = none }
  parents.into_list()
}

// Forgets a state that only this snapshot holds, and gives its parents to the snapshot's child.
fn History.bypass(edit self, snapshot: PlaceId, child: StateId) {
  state = @remove_holder(snapshot)
  @states[child].parents.swap_remove(snapshot)
  for parent in @forget(state) {
    @states[child].parents.add(parent)
    @holders[parent].child = child
  }
}

// The parents of a snapshot's state that its child also follows by way of another parent.
fn History.redundant_parents(self, snapshot: PlaceId, child: StateId) -> List<PlaceId> {
  var walk = Walk.new(self, @states[child].parents.keys().filter(other => other != snapshot))
  var redundant = List<PlaceId>()
  parents = @states[@state_of(snapshot)].parents.keys()
  for parent in parents.sorted_by(parent => -@state_of(parent)) {
    if walk.reaches(self, @state_of(parent)) { redundant.push(parent) }
  }

  redundant
}

fn History.detach(edit self, parent: PlaceId, child: StateId) {
  @states[child].parents.swap_remove(parent)
  @holders[parent].child = none
}

fn History.add_holder(edit self, branch: PlaceId, state: StateId) {
  @states[state].holders.add(branch)
  @holders[branch] = Holder { state }
}

// Returns the state that it held.
fn History.remove_holder(edit self, branch: PlaceId) -> StateId {
  holder = @holders.swap_remove(branch) else panic("the place holds no state")
  @states[holder.state].holders.swap_remove(branch)
  holder.state
}

// Returns a place that's in the starting point of two branches. It's on their side, since a merge
// compares it with theirs.
internal fn History.starting_point(self, ours: PlaceId, theirs: PlaceId) -> PlaceId fails Refusal {
  var our_walk = Walk.new(self, [ours]), their_walk = Walk.new(self, [theirs])

  // Only the newest state that they share can follow all the others.
  newest = @next_shared(edit our_walk, edit their_walk) else fail Refusal.unrelated
  var below = Walk.new(self, [newest.place])
  while @next_shared(edit our_walk, edit their_walk) is some(other) {
    if not below.reaches(self, other.state) { fail Refusal.ambiguous }
  }

  newest.place
}

// Takes both walks to the newest state that they share, and skips that.
fn History.next_shared(self, edit our_walk: Walk, edit their_walk: Walk) -> Visit? {
  loop {
    ours: Visit = try our_walk.next.peek()
    theirs: Visit = try their_walk.next.peek()
    if ours.state > theirs.state {
      our_walk.pass(self, ours.state)
    } else if theirs.state > ours.state {
      their_walk.pass(self, theirs.state)
    } else {
      our_walk.skip(ours.state)
      their_walk.skip(theirs.state)
      return theirs
    }
  }
}

// A state, and the holder by which it was reached.
data Visit { state: StateId, place: PlaceId }

fn is_newer(a: Visit, b: Visit) -> Bool { a.state > b.state }

// Goes through the pasts of some places from the newest state back, so it can stop early.
type Walk { next: Heap<Visit> }

fn Walk.new(history: History, places: [PlaceId]) -> Walk {
  var walk = Walk { next: Heap() }
  for place in places { walk.add(history, place) }
  walk
}

fn Walk.add(edit self, history: History, place: PlaceId) {
  @next.push(Visit { state: history.state_of(place), place }, is_newer)
}

// Leaves the newest state, which may have been reached by several ways, and not for its parents.
fn Walk.skip(edit self, newest: StateId) {
  while @next.peek()?.state == newest { @next.pop(is_newer) }
}

// Leaves the newest state for its parents.
fn Walk.pass(edit self, history: History, newest: StateId) {
  @skip(newest)
  for parent in history.states[newest].parents { @add(history, parent) }
}

// Passes the states that are newer than this one, and returns whether it's the next.
fn Walk.reaches(edit self, history: History, state: StateId) -> Bool {
  while @next.peek()?.state is some(newest) and newest > state { @pass(history, newest) }
  @next.peek()?.state == state
}
