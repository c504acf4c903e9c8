// Whether a stream of paths are alike, which is that they all reached each date in the same state,
// and ended in the same state. The memory that takes doesn't grow with the paths.

// One path's state on reaching each date, before it acts there.
pub data Trail<n> { states: List<[F64; n]> }

pub fn Trail.new(date_count: Size) -> Trail<n> {
  Trail { states: List.filled_by(date_count, _ => [0.0; n]) }
}

// Each path is compared with the first, whose trail has its room from the start so that adding a
// path needn't allocate.
pub type Likeness<n> {
  pub readonly are_paths_alike: Bool = true,
  has_first: Bool = false,
  first_trail: Trail<n>,
  first_end: [F64; n],
}

pub fn Likeness.new(date_count: Size) -> Likeness<n> {
  Likeness { first_trail: Trail.new(date_count), first_end: [0.0; n] }
}

// States are compared as numbers, so a path with no noise that ends at -0 is like one that ends at
// 0.
pub fn Likeness.add(edit self, trail: Trail<n>, end: [F64; n]) {
  require trail.states.size == @first_trail.states.size

  claim @allows(trail, end) and @follows(old self)

  if not @are_paths_alike { return }
  if not @has_first {
    for date, state in trail.states { @first_trail.states[date] = state }
    @first_end = end
    @has_first = true
  }

  if end != @first_end or trail != @first_trail { @are_paths_alike = false }
}

// Takes in paths that were only compared with each other, and aren't to be with any that are added.
pub fn Likeness.add_earlier(edit self, were_alike: Bool) {
  if not were_alike { @are_paths_alike = false }
}

// Says that one of the paths may have had this trail and this end.
pub spec fn Likeness.allows(self, trail: Trail<n>, end: [F64; n]) -> Bool {
  if @are_paths_alike { @has_first and trail == @first_trail and end == @first_end }
}

// Says that more paths could have turned `earlier` into this.
pub spec fn Likeness.follows(self, earlier: Likeness<n>) -> Bool {
  if @are_paths_alike {
    earlier.are_paths_alike and (not earlier.has_first or identical(self, earlier))
  }
}
