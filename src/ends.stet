// Whether a stream of paths all ended in the same state, in constant memory.

pub type Ends<n> = unseen | all_at([F64; n]) | varied

// States are compared as numbers, so a path with no noise that ends at -0 hasn't varied from 0.
pub fn Ends.plus(self, end: [F64; n]) -> Ends<n> {
  first = match self {
    :unseen => end
    :all_at(state) => state
    :varied => return :varied
  }

  if end == first { :all_at(first) } else { :varied }
}
