// Whether a stream of paths all ended, or all reached a date, in the same state. The memory that
// takes doesn't grow with the paths.

pub type Ends<n> = unseen | all_at([F64; n]) | varied

// States are compared as numbers, so a path with no noise that ends at -0 hasn't varied from 0.
pub fn Ends.plus(self, end: [F64; n]) -> Ends<n> {
  claim result.allows(end) and result.follows(self)

  first = match self {
    :unseen => end
    :all_at(state) => state
    :varied => return :varied
  }

  if end == first { :all_at(first) } else { :varied }
}

// Says that one of the paths may have ended in this state.
pub spec fn Ends.allows(self, end: [F64; n]) -> Bool {
  self is :varied or self is :all_at(state) and state == end
}

// Says that more paths could have turned `earlier` into this.
pub spec fn Ends.follows(self, earlier: Ends<n>) -> Bool {
  earlier is :unseen or self is :varied or identical(self, earlier)
}

// One path's state on reaching each date, before it acts there.
pub data Trail<n> { states: List<[F64; n]> }

// Where the paths were on reaching each date.
pub type Arrivals<n> { pub readonly dates: List<Ends<n>> }

pub fn Arrivals.new(date_count: Size) -> Arrivals<n> {
  Arrivals { dates: List.filled(date_count, Ends<n>.unseen) }
}

pub fn Arrivals.add(edit self, trail: Trail<n>) {
  require trail.states.size == @dates.size

  claim @allows(trail) and @follows(old self)

  for i, state in trail.states { @dates[i] = @dates[i].plus(state) }
}

pub spec fn Arrivals.have_varied(self) -> Bool { @dates.any(ends => ends is :varied) }

pub spec fn Arrivals.allows(self, trail: Trail<n>) -> Bool {
  @dates.size == trail.states.size
    and every i in 0..trail.states.size { @dates[i].allows(trail.states[i]) }
}

pub spec fn Arrivals.follows(self, earlier: Arrivals<n>) -> Bool {
  @dates.size == earlier.dates.size
    and every i in 0..@dates.size { @dates[i].follows(earlier.dates[i]) }
}

// Where a path went. For each variable, it has the value on reaching each date and then at the end.
pub data Route { variables: List<List<F64>> }

// Says that a path with this trail and this end went by this route.
pub spec fn Route.is_taken<n>(self, trail: Trail<n>, end: [F64; n]) -> Bool {
  opaque

  @passes(trail.states.size, end) and every i, state in trail.states { @passes(i, state) }
}

// Says that these records allow no path that leaves this route.
pub spec fn Route.is_shared<n>(self, arrivals: Arrivals<n>, ends: Ends<n>) -> Bool {
  ends is not :varied and not arrivals.have_varied() and every trail: Trail<n> {
    every end: [F64; n] {
      if arrivals.allows(trail) and ends.allows(end) { @is_taken(trail, end) }
    }
  }
}

spec fn Route.passes<n>(self, stop: Int, state: [F64; n]) -> Bool {
  @variables.size == n and every v in 0..n {
    0 <= stop < @variables[v].size and @variables[v][stop] == state[v]
  }
}

// The route that each level's paths all took. It's empty if they varied, or if that isn't known.
pub type Routes { internal levels: List<Route> = [] }

// So reports are compared by just their figures, and one that's rebuilt from those is equal.
Routes is Equal {
  fn equals(self, _other: Self) -> Bool { true }
}

pub spec fn Routes.starts_with(self, earlier: Routes) -> Bool {
  earlier.levels.size <= @levels.size
    and every i, route in earlier.levels { identical(@levels[i], route) }
}

// Returns the route that the paths all took, or none if they varied or there weren't any.
pub fn shared_route<n>(arrivals: Arrivals<n>, ends: Ends<n>) -> Route? {
  claim if result is some(route) { route.is_shared(arrivals, ends) }

  var states = List<[F64; n]>()
  for i, reached in arrivals.dates {
    invariant states.size == i
    invariant every j in 0..i {
      arrivals.dates[j] is :all_at(state) and identical(state, states[j])
    }

    states.push(try reached.state())
  }

  states.push(try ends.state())
  Route { variables: List.filled_by(n, variable => states.map(state => state[variable])) }
}

fn Ends.state(self) -> [F64; n]? {
  if self is :all_at(state) { state } else { none }
}
