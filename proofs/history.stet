// How the states that a History keeps stand for the whole ancestry.

part of history

// The state that a place holds.
pub spec fn History.held(self, place: PlaceId) -> StateId? { @holders.get(place)?.state }

pub spec fn History.child_of(self, place: PlaceId) -> StateId? {
  if @holders.get(place) is some(holder) { holder.child } else { none }
}

spec fn History.is_kept(self, state: StateId) -> Bool { @states.has(state) }

spec fn History.has_holder(self, state: StateId, place: PlaceId) -> Bool {
  @states.get(state) is some(kept) and kept.holders.has(place)
}

spec fn History.has_parent(self, state: StateId, place: PlaceId) -> Bool {
  @states.get(state) is some(kept) and kept.parents.has(place)
}

// The place holds a state that has this one in its past.
pub spec fn History.leads_to(self, place: PlaceId, state: StateId) -> Bool {
  @held(place) is some(held) and @ancestry.follows(held, state)
}

// The states and the holders agree about each other, and each child follows its snapshot's state.
spec fn History.is_linked(self) -> Bool {
  @ancestry.is_valid()
    and @ancestry.state_count() == @state_count
    and (every state: StateId { not @is_kept(state) or state < @state_count })
    and (every state: StateId, place: PlaceId {
      @has_holder(state, place) == (@held(place) == state)
    })
    and (every state: StateId, place: PlaceId {
      @has_parent(state, place) == (@child_of(place) == state)
    })
    and every place: PlaceId {
      if @child_of(place) is some(child) {
        @held(place) is some(state) and state < child and @ancestry.follows(child, state)
      }
    }
}

spec fn History.has_parent_toward(self, later: StateId, earlier: StateId) -> Bool {
  any parent: PlaceId { @child_of(parent) == later and @leads_to(parent, earlier) }
}

// Going from parent to parent reaches all of a state's past that's kept.
spec fn History.is_connected(self) -> Bool {
  opaque

  every later: StateId, earlier: StateId {
    if @is_kept(later)
        and @is_kept(earlier)
        and later != earlier
        and @ancestry.follows(later, earlier) {
      @has_parent_toward(later, earlier)
    }
  }
}

// A kept state that follows a forgotten one does so by way of that one's heir, which is kept. So
// wherever a forgotten state is shared, a later one is too.
spec fn History.has_heirs(self) -> Bool {
  opaque

  @heirs.size == @state_count and every later: StateId, state: StateId {
    if @is_kept(later) and @ancestry.follows(later, state) {
      @heirs.get(state) is some(heir)
        and @is_kept(heir)
        and @ancestry.follows(later, heir)
        and @ancestry.follows(heir, state)
    }
  }
}

pub spec fn History.is_valid(self) -> Bool {
  opaque

  claim if result {
    every place: PlaceId {
      if @held(place) is some(state) { @ancestry.follows(state, state) }
    }
  }

  claim if result { @ancestry.is_in_order() }

  @is_linked() and @is_connected() and @has_heirs()
}

// Every other place holds what it did, for the same child.
pub spec fn History.keeps_others(self, earlier: History, changed: PlaceId) -> Bool {
  every place: PlaceId {
    place == changed
      or (@held(place) == earlier.held(place) and @child_of(place) == earlier.child_of(place))
  }
}

// Some snapshots may have been given to another child, or to none, but no place holds a new state.
pub spec fn History.has_only_forgotten(self, earlier: History) -> Bool {
  identical(@ancestry, earlier.ancestry) and every place: PlaceId {
    (@held(place) is none or @held(place) == earlier.held(place))
      and (@child_of(place) is none or earlier.child_of(place) is not none)
  }
}

// These were snapshots, and no longer have a child.
spec fn History.has_loosened(self, places: [PlaceId], earlier: History) -> Bool {
  every place in places {
    @child_of(place) is none and earlier.child_of(place) is not none
  }
}

spec fn History.is_only_holder(self, place: PlaceId) -> Bool {
  every other: PlaceId { other == place or @held(other) != @held(place) }
}

// A state is only followed by way of its children.
proof fn child_leads_back(history: History, later: StateId, earlier: StateId) {
  require history.is_linked(), history.is_connected()
  require history.is_kept(later), history.is_kept(earlier), later != earlier
  require history.ancestry.follows(later, earlier)
  decreases later
  claim any place: PlaceId {
    history.held(place) == earlier
      and history.child_of(place) is some(child)
      and history.ancestry.follows(later, child)
  }

  prove every parent: PlaceId {
    if history.child_of(parent) == later and history.leads_to(parent, earlier) {
      any place: PlaceId {
        history.held(place) == earlier
          and history.child_of(place) is some(child)
          and history.ancestry.follows(later, child)
      }
    }
  } by {
    if history.held(parent) is some(state) and state != earlier {
      child_leads_back(history, state, earlier)
    }
  }
}

// The same states are kept, and the places hold the same ones, but one snapshot has a new child.
spec fn History.has_relinked(self, earlier: History, snapshot: PlaceId) -> Bool {
  @keeps_others(earlier, snapshot)
    and @held(snapshot) == earlier.held(snapshot)
    and @state_count == earlier.state_count
    and identical(@heirs, earlier.heirs)
    and every state: StateId { @is_kept(state) == earlier.is_kept(state) }
}

proof fn following_keeps_it_valid(
  history: History,
  earlier: History,
  snapshot: PlaceId,
  newest: StateId,
) {
  require earlier.is_connected(), earlier.has_heirs(), history.has_relinked(earlier, snapshot)
  require earlier.child_of(snapshot) is none, history.child_of(snapshot) == newest
  require earlier.held(snapshot) is some(parent) and earlier.is_kept(parent)
  require every a: StateId, b: StateId {
    history.ancestry.follows(a, b)
      == (earlier.ancestry.follows(a, b) or (a == newest and earlier.leads_to(snapshot, b)))
  }

  claim history.is_connected() and history.has_heirs()

  prove every later: StateId, other: StateId {
    if history.is_kept(later)
        and history.is_kept(other)
        and later != other
        and history.ancestry.follows(later, other) {
      history.has_parent_toward(later, other)
    }
  }
}

proof fn detaching_keeps_it_connected(
  history: History,
  earlier: History,
  parent: PlaceId,
  child: StateId,
) {
  require earlier.is_connected(), earlier.ancestry.is_valid(), history.has_relinked(earlier, parent)
  require identical(history.ancestry, earlier.ancestry)
  require earlier.child_of(parent) is none or earlier.child_of(parent) == child
  require earlier.held(parent) is some(state) and any other: PlaceId {
    other != parent and earlier.child_of(other) == child and earlier.leads_to(other, state)
  }

  claim history.is_connected()
}

// `state` has been forgotten, and its parents are now those of `child`.
spec fn History.has_bypassed(self, earlier: History, state: StateId, child: StateId) -> Bool {
  identical(@ancestry, earlier.ancestry)
    and @state_count == earlier.state_count
    and earlier.is_kept(state)
    and @is_kept(child)
    and @ancestry.follows(child, state)
    and (every other: StateId {
      @is_kept(other) == (other != state and earlier.is_kept(other))
    })
    and (every later: StateId {
      not (@is_kept(later) and @ancestry.follows(later, state)) or @ancestry.follows(later, child)
    })
}

proof fn bypass_keeps_it_connected(
  history: History,
  earlier: History,
  state: StateId,
  child: StateId,
) {
  require earlier.is_connected(), history.has_bypassed(earlier, state, child)
  require every place: PlaceId {
    if earlier.child_of(place) is some(was) {
      if earlier.held(place) == state {
        was == child
      } else {
        history.held(place) == earlier.held(place)
          and history.child_of(place) == if was == state { child } else { was }
      }
    }
  }

  require earlier.is_linked()
  claim history.is_connected()

  prove every later: StateId, other: StateId {
    if history.is_kept(later)
        and history.is_kept(other)
        and later != other
        and history.ancestry.follows(later, other) {
      history.has_parent_toward(later, other)
    }
  }
}

proof fn bypass_keeps_heirs(history: History, earlier: History, state: StateId, child: StateId) {
  require earlier.has_heirs(),
    earlier.ancestry.is_valid(),
    history.has_bypassed(earlier, state, child)
  require history.heirs == earlier.heirs.map(heir => if heir == state { child } else { heir })
  claim history.has_heirs()
}

// What's true of the shared states that are kept is true of them all.
proof fn kept_states_decide(history: History, ours: StateId, theirs: StateId) {
  spec ancestry = history.ancestry

  require history.is_valid()

  claim if history.is_kept(ours) and history.is_kept(theirs) {
    every state: StateId {
      if ancestry.is_shared(state, ours, theirs) {
        history.heirs.get(state) is some(heir)
          and history.is_kept(heir)
          and ancestry.is_shared(heir, ours, theirs)
          and ancestry.follows(heir, state)
      }
    }
  }
}

pub proof fn past_is_inherited(history: History, later: StateId, earlier: StateId) {
  require history.is_valid()
  claim if history.ancestry.follows(later, earlier) {
    every state: StateId {
      not history.ancestry.follows(earlier, state) or history.ancestry.follows(later, state)
    }
  }
}

spec fn Walk.is_valid(self, history: History) -> Bool {
  is_heap(@next.items(), is_newer)
    and every visit in @next.items() { history.held(visit.place) == visit.state }
}

// Whether a kept state is still to come.
spec fn Walk.has(self, history: History, state: StateId) -> Bool {
  history.is_kept(state)
    and any visit in @next.items() { history.ancestry.follows(visit.state, state) }
}

spec fn Walk.is_at(self, newest: StateId) -> Bool {
  (any visit in @next.items() { visit.state == newest })
    and every visit in @next.items() { visit.state <= newest }
}

spec fn History.both_have(self, our_walk: Walk, their_walk: Walk, state: StateId) -> Bool {
  our_walk.has(self, state) and their_walk.has(self, state)
}

proof fn first_is_newest(walk: Walk) {
  require is_heap(walk.next.items(), is_newer)
  claim every visit in walk.next.items() { visit.state <= walk.next.items()[0].state }
}
