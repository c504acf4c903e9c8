// Whether a stream of paths all ended, or all reached a date, in the same state. The memory that
// takes doesn't grow with the paths.

pub type Ends<n> = unseen | all_at([F64; n]) | varied

// States are compared as numbers, so a path with no noise that ends at -0 hasn't varied from 0.
pub fn Ends.plus(self, end: [F64; n]) -> Ends<n> {
  claim result.allows(end) and result.follows(self)

  first = match self {
    :unseen => end
    :all_at(state) => state
    :varied => return :varied
  }

  if end == first { :all_at(first) } else { :varied }
}

// Says that one of the paths may have ended in this state.
pub spec fn Ends.allows(self, end: [F64; n]) -> Bool {
  self is :varied or self is :all_at(state) and state == end
}

// Says that more paths could have turned `earlier` into this.
pub spec fn Ends.follows(self, earlier: Ends<n>) -> Bool {
  earlier is :unseen or self is :varied or identical(self, earlier)
}

// One path's state on reaching each date, before it acts there.
pub data Trail<n> { states: List<[F64; n]> }

// Where the paths were on reaching each date.
pub type Arrivals<n> { pub readonly dates: List<Ends<n>> }

pub fn Arrivals.new(date_count: Size) -> Arrivals<n> {
  Arrivals { dates: List.filled(date_count, Ends<n>.unseen) }
}

pub fn Arrivals.add(edit self, trail: Trail<n>) {
  require trail.states.size == @dates.size

  claim @allows(trail) and @follows(old self)

  for i, state in trail.states { @dates[i] = @dates[i].plus(state) }
}

pub fn Arrivals.have_varied(self) -> Bool { @dates.any(ends => ends is :varied) }

pub spec fn Arrivals.allows(self, trail: Trail<n>) -> Bool {
  @dates.size == trail.states.size
    and every i in 0..trail.states.size { @dates[i].allows(trail.states[i]) }
}

pub spec fn Arrivals.follows(self, earlier: Arrivals<n>) -> Bool {
  @dates.size == earlier.dates.size
    and every i in 0..@dates.size { @dates[i].follows(earlier.dates[i]) }
}
