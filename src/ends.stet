// Whether a stream of paths all ended in the same state, in constant memory.

pub type Ends<n> = unseen | all_at([F64; n]) | varied

// States are compared as numbers, so a path with no noise that ends at -0 hasn't varied from 0.
pub fn Ends.plus(self, end: [F64; n]) -> Ends<n> {
  claim result.allows(end) and result.follows(self)

  first = match self {
    :unseen => end
    :all_at(state) => state
    :varied => return :varied
  }

  if end == first { :all_at(first) } else { :varied }
}

// Says that one of the paths may have ended in this state.
pub spec fn Ends.allows(self, end: [F64; n]) -> Bool {
  self is :varied or self is :all_at(state) and state == end
}

// Says that more paths could have turned `earlier` into this.
pub spec fn Ends.follows(self, earlier: Ends<n>) -> Bool {
  earlier is :unseen or self is :varied or identical(self, earlier)
}
