// Every state that a map has ever had, and which follow which. It forgets nothing, and is never
// compiled. A History's claims are about this.

// A state's past has the state itself, and all that it follows, directly or not.
pub spec type Ancestry { pasts: List<SpecSet<Size>> }

pub spec fn Ancestry.new() -> Ancestry {
  opaque

  claim result.is_valid() and result.state_count() == 0

  Ancestry { pasts: [] }
}

pub spec fn Ancestry.state_count(self) -> Int { @pasts.size }

// Whether `earlier` is in the past of `later`.
pub spec fn Ancestry.follows(self, later: Size, earlier: Size) -> Bool {
  opaque

  later < @pasts.size and @pasts[later].has(earlier)
}

pub spec fn Ancestry.is_in_order(self) -> Bool {
  every a: Size, b: Size { not @follows(a, b) or b <= a < @state_count() }
}

pub spec fn Ancestry.is_valid(self) -> Bool {
  (every state: Size { state >= @state_count() or @follows(state, state) })
    and @is_in_order()
    and every a: Size, b: Size, c: Size {
      not (@follows(a, b) and @follows(b, c)) or @follows(a, c)
    }
}

// Adds a state that follows no other.
pub spec fn Ancestry.with_state(self, state: Size) -> Ancestry {
  opaque

  claim result.state_count() == @state_count() + 1
  claim if state == @state_count() {
    every a: Size, b: Size {
      result.follows(a, b) == if a == state { b == state } else { @follows(a, b) }
    }
  }

  Ancestry { pasts: @pasts + [SpecSet.of([state])] }
}

// Adds the past of `parent` to that of `child`.
pub spec fn Ancestry.with_parent(self, child: Size, parent: Size) -> Ancestry {
  opaque

  claim result.state_count() == @state_count()
  claim if parent < child < @state_count() {
    every a: Size, b: Size {
      result.follows(a, b) == (@follows(a, b) or (a == child and @follows(parent, b)))
    }
  }

  if not (parent < child < @pasts.size) { return self }
  Ancestry { pasts: @pasts.with_item_at(child, @pasts[child].union(@pasts[parent])) }
}

// States may have been added, but those that there were have the same pasts.
pub spec fn Ancestry.extends(self, earlier: Ancestry) -> Bool {
  @state_count() >= earlier.state_count() and every a: Size, b: Size {
    a >= earlier.state_count() or @follows(a, b) == earlier.follows(a, b)
  }
}

pub spec fn Ancestry.is_shared(self, state: Size, ours: Size, theirs: Size) -> Bool {
  @follows(ours, state) and @follows(theirs, state)
}

// The state is in both pasts, and follows every other state that is.
pub spec fn Ancestry.is_starting_point(self, point: Size, ours: Size, theirs: Size) -> Bool {
  @is_shared(point, ours, theirs) and every state: Size {
    not @is_shared(state, ours, theirs) or @follows(point, state)
  }
}

pub spec fn Ancestry.are_unrelated(self, ours: Size, theirs: Size) -> Bool {
  every state: Size { not @is_shared(state, ours, theirs) }
}

pub spec fn Ancestry.are_ambiguous(self, ours: Size, theirs: Size) -> Bool {
  not @are_unrelated(ours, theirs)
    and every state: Size { not @is_starting_point(state, ours, theirs) }
}
