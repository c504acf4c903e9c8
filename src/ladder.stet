// The levels of a run, their samples, and the budget that pays for them.

import ./grid { Grid, Steps }
import ./likeness { Likeness, Trail }
import ./moments { Moments }

// An outcome or a correction, and the state that its path ended in. For a pair, that's the fine
// path.
pub data Sample<n> { value: F64, end: [F64; n] }

// One level's samples, and the steps that each of them costs.
pub type Rung<n> {
  pub readonly grid: Grid,
  pub readonly cost: Steps,
  pub readonly moments: Moments,
  pub readonly likeness: Likeness<n>,
}
  claim @grid.is_charged(@cost)

fn Rung.new(grid: Grid, date_count: Size) -> Rung<n> {
  Rung { grid, cost: grid.cost(), moments: Moments.new(), likeness: Likeness.new(date_count) }
}

pub type Ladder<n> {
  pub readonly budget: Int,
  pub readonly steps: Int = 0,
  pub readonly rungs: List<Rung<n>>,
  // Each sample writes its path's trail here, so it needn't allocate.
  trail: Trail<n>,
} where rungs.size >= 1
  claim 0 <= @steps <= @budget
  claim @steps == @rungs.sum(rung => rung.moments.count * rung.cost)

  // Each level corrects the one before it, so their means add up to that of the finest path.
  claim @rungs[0].grid is :single(_)
  claim every i in 1..@rungs.size {
    @rungs[i].grid is :pair(coarse_steps) and coarse_steps == @rungs[i - 1].grid.fine_steps()
  }

  // So no two levels have the same grid.
  claim every i in 0..@rungs.size {
    every j in 0..i { @rungs[j].cost < @rungs[i].cost }
  }

// A sample was infinite or NaN, or so large that its level's variance was, or the sum of the means
// up to that level.
pub data NotFinite { level: Int }

pub NotFinite is Shown {
  fn text(self) -> Text {
    "a sample at level {@level} isn't finite, or is too large to square or to add to the estimate"
  }
}

pub fn Ladder.new(coarsest_steps: Steps, budget: Int, date_count: Size = 0) -> Ladder<n> {
  require budget >= 0

  Ladder {
    budget,
    rungs: [Rung.new(:single(coarsest_steps), date_count)],
    trail: Trail.new(date_count),
  }
}

pub fn Ladder.steps_left(self) -> Int { @budget - @steps }

// Returns false if, at some level, two samples' paths ended or reached a date in different states,
// or the restored samples' paths weren't known to be alike.
pub fn Ladder.are_paths_alike(self) -> Bool { @rungs.all(rung => rung.likeness.are_paths_alike) }

// The path of each sample that a call has drawn so far has gone into its level's likeness.
pub spec fn Ladder.has_noted_every_path(self) -> Bool {
  every draw_sample<n>(grid, reached, _) returned sample { @allows(grid, reached, sample.end) }
}

// Says that a sample of this grid may have had this trail and this end.
pub spec fn Ladder.allows(self, grid: Grid, trail: Trail<n>, end: [F64; n]) -> Bool {
  any rung in @rungs { rung.grid == grid and rung.likeness.allows(trail, end) }
}

// A ladder whose paths are alike allows only one path for each grid.
pub proof fn one_path_for_each_grid<n>(ladder: Ladder<n>) {
  require ladder.are_paths_alike()

  claim every grid: Grid, trail: Trail<n>, end: [F64; n], other_trail: Trail<n>, other_end: [F64; n] {
    if ladder.allows(grid, trail, end) and ladder.allows(grid, other_trail, other_end) {
      end == other_end and trail == other_trail
    }
  }
}

// No level has forgotten where its earlier paths went.
pub spec fn Ladder.remembers(self, earlier: Ladder<n>) -> Bool {
  @rungs.size == earlier.rungs.size and every i, rung in earlier.rungs {
    @rungs[i].grid == rung.grid and @rungs[i].likeness.follows(rung.likeness)
  }
}

pub spec fn Ladder.samples(self) -> Int { @rungs.sum(rung => rung.moments.count) }

pub fn Ladder.add_level(edit self) {
  claim @budget == old @budget and @steps == old @steps and @samples() == (old self).samples()
  claim @rungs.size == old @rungs.size + 1
  claim identical(@rungs[..@rungs.size - 1], old @rungs)
  claim @rungs[@rungs.size - 1].moments.count == 0
  claim @rungs[@rungs.size - 1].cost == 3 * (old @rungs)[@rungs.size - 2].grid.fine_steps()

  finest = @rungs[@rungs.size - 1].grid
  @rungs.push(Rung.new(:pair(finest.fine_steps()), @trail.states.size))
}

// Gives an empty level the samples of an earlier run, and charges the budget for them.
pub fn Ladder.restore(edit self, level: Int, moments: Moments, were_alike: Bool) {
  require 0 <= level < @rungs.size, @rungs[level].moments.count == 0
  require moments.count * @rungs[level].cost <= @steps_left()

  spec rung = old @rungs[level]

  claim identical(@rungs, (old @rungs).with_item_at(level, Rung {
    ..rung,
    moments,
    likeness: @rungs[level].likeness,
  }))

  claim @rungs[level].likeness.are_paths_alike == (rung.likeness.are_paths_alike and were_alike)
  claim @rungs[level].likeness.follows(rung.likeness)
  claim @budget == old @budget and @steps == old @steps + moments.count * rung.cost
  claim @samples() == (old self).samples() + moments.count

  @steps += moments.count * @rungs[level].cost
  @rungs[level].moments = moments
  @rungs[level].likeness.add_earlier(were_alike)
}

// Adds `wanted` samples to a level, or as many as the budget has room for.
pub fn Ladder.sample(
  edit self,
  level: Int,
  wanted: Int,
  simulate: fn(Grid, edit Trail<n>) -> Sample<n>,
) {
  require 0 <= level < @rungs.size, wanted >= 0

  // How many samples are kept doesn't depend on their values.
  spec rung = old @rungs[level]

  claim if succeeds {
    @rungs[level].moments.count == rung.moments.count + min(wanted, old @steps_left() / rung.cost)
      and @rungs[level].moments.count == rung.moments.count + draw_sample.calls.size
  }

  // The samples are of this level's grid, and all go into its average and no other.
  claim before draw_sample(grid, _, _) { grid == rung.grid }
  claim if succeeds {
    identical(@rungs[level].moments, rung.moments.plus_all(drawn<n>()))
  }

  claim identical(@rungs, (old @rungs).with_item_at(level, Rung {
    ..rung,
    moments: @rungs[level].moments,
    likeness: @rungs[level].likeness,
  }))

  claim if succeeds { @has_noted_every_path() and @remembers(old self) }

  // It fails for any sample that isn't finite, and only if the average can't be kept.
  claim if succeeds {
    every draw_sample<n> returned sample { sample.value.is_finite() }
  }

  claim if fails { not rung.moments.plus_all(drawn<n>()).is_finite() }

  claim if succeeds { @samples() == (old self).samples() + draw_sample.calls.size }
  claim @budget == old @budget and @steps >= old @steps
  claim if succeeds and wanted >= 1 and rung.cost <= old @steps_left() { @steps > old @steps }

  cost = @rungs[level].cost
  count = min(wanted, @steps_left() / cost)
  if not @rungs[level].add_samples(count, edit @trail, simulate) { fail NotFinite { level } }
  @steps += count * cost
}

// Returns false at the first sample that can't be averaged. Going on without it would bias the
// mean. The paths are inlined here, and are slower without the instructions that `simd` allows.
simd fn Rung.add_samples(
  edit self,
  count: Int,
  edit trail: Trail<n>,
  simulate: fn(Grid, edit Trail<n>) -> Sample<n>,
) -> Bool {
  require count >= 0

  spec rung = old self

  claim if result {
    @moments.count == rung.moments.count + count
      and draw_sample.calls.size == count
      and identical(@moments, rung.moments.plus_all(drawn<n>()))
      and every draw_sample<n> returned sample { sample.value.is_finite() }
  } else {
    not rung.moments.plus_all(drawn<n>()).is_finite()
  }

  claim if result {
    @likeness.follows(rung.likeness) and every draw_sample<n>(grid, reached, _) returned sample {
      grid == rung.grid and @likeness.allows(reached, sample.end)
    }
  }

  claim before Moments.add(_, value) {
    last draw_sample<n> returned sample and identical(sample.value, value)
  }

  var moments = @moments
  for _ in 0..count {
    invariant identical(moments, rung.moments.plus_all(drawn<n>()))

    // The level forgets no earlier path.
    invariant @likeness.follows(rung.likeness)

    // It has noted each new one.
    invariant every draw_sample<n>(grid, reached, _) returned sample {
      grid == rung.grid and @likeness.allows(reached, sample.end)
    }

    spec earlier = drawn<n>()
    sample = draw_sample(@grid, edit trail, simulate)
    moments.add(sample.value)
    @likeness.add(trail, sample.end)
    prove identical(drawn<n>()[..earlier.size], earlier)
    if not moments.is_finite() { return false }
  }

  @moments = moments
  true
}

// Every sample is drawn here, so that claims can count them.
internal fn draw_sample<n>(
  grid: Grid,
  edit trail: Trail<n>,
  simulate: fn(Grid, edit Trail<n>) -> Sample<n>,
) -> Sample<n> {
  simulate(grid, edit trail)
}

// The claims about a run go by what `draw_sample` returns, and those about a sample by what
// `simulate` does. This shows that they're the same sample and the same trail. It's only here to be
// proved, and would be a lemma if a lemma could make a call that edits its argument.
pub fn draw_sample_changes_nothing<n>(
  grid: Grid,
  edit trail: Trail<n>,
  written: Trail<n>,
  simulate: fn(Grid) -> Sample<n>,
) -> Sample<n> {
  claim identical(result, simulate(grid)) and identical(trail, written)

  draw_sample(grid, edit trail, (given, edit blank) => {
    blank = written
    simulate(given)
  })
}

// The values of the samples that a call has drawn so far, in order.
spec fn drawn<n>() -> [F64] {
  draw_sample<n>.calls.map(call => call.result?.value else F64.nan())
}
