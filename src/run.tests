import random
import ./helpers { worth }

// Makes a run whose paths all end alike, from just its samples' values.
fn run_with(goal: Goal, value_of: fn(Grid) -> F64, earlier: Report? = none) -> Report {
  to_goal<1>(goal, 0, (grid, edit _) => worth(value_of(grid)), earlier)
}

// Samples a made-up process, whose paths of n steps have a mean outcome of `bias / n`.
fn sample_of(grid: Grid, bias: F64, spread: F64, edit rng: random.Rng) -> F64 {
  match grid {
    :single(steps) => bias / F64(steps) + spread * rng.normal()
    :pair(steps) => (-bias / 2.0 + spread * rng.normal()) / F64(steps)
  }
}

test "levels are added until the bias is within its share, and no further" {
  (tolerance, finest) = each((1.0, 16), (0.089, 16), (0.088, 32), (0.01, 256))
  var rng = random.new(1)
  report =
    run_with(Goal { tolerance, budget: 1_000_000 }, grid => sample_of(grid, 1.0, 0.0, edit rng))
  expect report.levels.last()?.steps_per_path == finest
  expect report.estimate == 1.0 / F64(finest)
}

// Here paths of n steps have a mean outcome of 1 / n^order, and the bias's share is 0.141.
test "a lower weak order takes more levels to bring the bias within its share" {
  (order, finest) = each((0.75, 16), (0.5, 64), (0.25, 4096))
  goal = Goal { tolerance: 0.2, budget: 1_000_000, pilot_samples: 2, weak_order: order }
  report = run_with(goal, grid => match grid {
    :single(steps) => F64(steps).pow(-order)
    :pair(steps) => F64(2 * steps).pow(-order) - F64(steps).pow(-order)
  })

  expect report.levels.last()?.steps_per_path == finest
  expect report.bias.is_near(report.estimate, 1e-12)
}

test "at any weak order, the noise in the bias is about a third of the sampling error" {
  order = each(1.0, 0.75, 0.5)
  var rng = random.new(1)
  goal = Goal { tolerance: 0.2, budget: 10_000_000, pilot_samples: 100, weak_order: order }
  report = run_with(goal, grid => rng.normal() * if grid is :single(_) { 30.0 } else { 1.5 })
  finest = report.levels[report.levels.size - 1]
  bias_noise = finest.standard_error() / (2.0.pow(order) - 1.0)
  expect (bias_noise / report.sampling_error).is_near(1.0 / 3.0, 0.02)
}

test "every level gets the whole of a large pilot, even one that's added later" {
  var rng = random.new(1)
  goal = Goal { tolerance: 0.05, budget: 1_000_000, pilot_samples: 3000 }
  report = run_with(goal, grid => sample_of(grid, 1.0, 0.0, edit rng))
  expect report.levels.map(level => level.samples) == [3000, 3000, 3000, 3000]
}

// No sample varies here, and only the paths of the fourth level do.
test "paths that vary at an added level count, but only in a run that would have succeeded" {
  (budget, tolerance) = each((1_000_000, 0.05), (88_000, 0.01))
  var rng = random.new(1)
  _ = to_goal<1>(Goal { tolerance, budget }, 0, (grid, edit _) => Sample {
    value: sample_of(grid, 1.0, 0.0, edit rng),
    end: [if grid.fine_steps() == 32 { rng.normal() } else { 0.0 }],
  }) catch failure {
    expect match failure {
      NoVariance { report } => tolerance == 0.05 and report.levels.size == 4
      OutOfBudget { report } => tolerance == 0.01 and report.levels.size == 4
      else => false
    }

    return
  }

  panic("the run succeeded")
}

test "paths that reach a date apart count at an added level too" {
  var rng = random.new(1)
  expect to_goal<1>(Goal { tolerance: 0.05, budget: 1_000_000 }, 1, (grid, edit trail) => {
    trail.states[0] = [if grid.fine_steps() == 32 { rng.normal() } else { 0.0 }]
    worth(sample_of(grid, 1.0, 0.0, edit rng))
  }) fails NoVariance { report } and report.levels.size == 4
}

// Divided by its samples, this variance underflows, and so the sampling error is 0.
test "the least variance is enough for a run to succeed" {
  var end = 0.0
  report = to_goal<1>(Goal { tolerance: 1.0, budget: 40_000 }, 0, (_, edit _) => {
    end += 1.0
    Sample { value: if end == 1.0 { 1e-160 } else { 0.0 }, end: [end] }
  })

  expect report.levels[0].variance > 0.0 and report.sampling_error == 0.0
}

test "the budget has to cover the pilot" {
  expect run_with(Goal { tolerance: 1.0, budget: 40_000 }, _ => 0.0).steps == 40_000

  most = Int.max_value()
  goal = each(
    Goal { tolerance: 1.0, budget: 39_999 },
    Goal { tolerance: 1.0, budget: most, coarsest_steps: most, pilot_samples: most },
  )

  expect run_with(goal, _ => panic("nothing should be simulated")) fails BudgetTooSmall {}
}

test "a budget that runs out was spent on both errors" {
  var rng = random.new(each(0..3))
  goal = Goal { tolerance: 1e-150, budget: 1_000_000, pilot_samples: 20 }
  expect run_with(goal, grid => sample_of(grid, 1.0, 1.0, edit rng)) fails OutOfBudget { report }
    and 950_000 < report.steps <= 1_000_000
    and report.sampling_error < 0.005
    and report.levels.any(level => 1.0 / F64(level.steps_per_path) < 0.005)
}

// A mean, in quarters of 2^1024. A sum is out of range once it has four of them.
type Quarters = Int where -3 <= it <= 3

// Levels are added until two corrections in a row are 0. A budget of 80 only pays for three.
test "a run fails at the first level that takes the sum out of range, and only then" (
  first_four: [Quarters; 4],
) {
  means = first_four.map(quarters => Int(quarters)) + [0, 0]
  goal = Goal { tolerance: 1e300, budget: each(80, 10_000), pilot_samples: 2 }
  var failed_level: Int? = none
  _ = run_with(goal, grid => {
    level = [4, 8, 16, 32, 64, 128].find(grid.fine_steps()) else panic("too many levels")
    F64(means[level]) * 2.0.powi(1022)
  }) catch failure {
    if failure is NotFinite { level } { failed_level = level }
  }

  reached = if goal.budget == 80 or means[1..3] == [0, 0] { 3 } else { 6 }
  sums = List.filled_by(reached, level => means[..level + 1].sum())
  expect failed_level == sums.find_where(sum => sum.abs() >= 4)
}

type Small = Int where 1 <= it <= 8

test "a run keeps the rules, however it ends" (
  seed: u32,
  spare: u16,
  coarsest_steps: Small,
  pilot_size: Small,
  precision: u8,
  bias: i8,
  spread: u8,
  eighths: Small,
) {
  pilot_samples = pilot_size + 1
  budget = 10 * coarsest_steps * pilot_samples + spare
  goal = Goal {
    tolerance: 50.0 / (1.0 + F64(precision)),
    budget,
    coarsest_steps,
    pilot_samples,
    weak_order: F64(eighths) / 8.0,
  }

  var rng = random.new(seed), seen = Map<Int, List<F64>>(), is_met = true
  report = run_with(goal, grid => {
    value = sample_of(grid, F64(bias), F64(spread), edit rng)
    seen.get_or_insert(grid.fine_steps(), []).push(value)
    value
  }) catch OutOfBudget(failure) {
    is_met = false
    failure.report
  }

  // It only gives up when what's left wouldn't pay for another level's pilot.
  next_cost = 3 * report.levels[report.levels.size - 1].steps_per_path
  expect is_met or budget - report.steps < pilot_samples * next_cost

  expect report.steps <= budget and report.has_possible_table()
  expect report.levels.all(level => level.samples >= pilot_samples)
  expect is_met == (max(report.sampling_error, report.bias) <= goal.tolerance / 2.0.sqrt())
  expect report.levels.map(level => Int(level.steps_per_path)) == seen.keys()
  for i, values in seen.values() {
    expect report.levels[i].samples == values.size
    expect report.levels[i].mean.is_near(values.sum() / F64(values.size), 1e-9)
  }
}

test "a report says whether its paths were alike, even when it's out of budget" {
  (tolerance, spread) = (each(10.0, 0.001), each(0.0, 1.0))
  var rng = random.new(1)
  report = to_goal<2>(Goal { tolerance, budget: 80, pilot_samples: 2 }, 1, (grid, edit trail) => {
    trail.states[0] = [1.0, 2.0]
    Sample { value: rng.normal(), end: [spread * rng.normal(), F64(grid.fine_steps())] }
  }) catch OutOfBudget(failure) {
    failure.report
  }

  expect report.are_paths_alike == (spread == 0.0)
}

// One run of a chain whose samples never vary. It adds two to each level. If it `is_rebuilt`, it
// starts from just the figures so far. If it `is_short`, it runs out of budget.
data FlatLeg { place: Bool, variation: Variation, is_rebuilt: Bool, is_short: Bool }
type Variation = alike | at_date(FirstLevel) | at_end(FirstLevel)
type FirstLevel = Int where 0 <= it < 3
type FlatLegs = List<FlatLeg> where it.size <= 5

test "a chain is refused just when one of its runs varied, or it began from bare figures" (
  legs: FlatLegs,
) {
  var earlier: Report? = none, has_varied = false, count = 0.0
  for index, leg in legs {
    if leg.is_rebuilt and earlier is some(report) {
      Report { estimate, sampling_error, bias, steps, levels, .. } = report
      earlier = Report { estimate, sampling_error, bias, steps, levels }
      has_varied = true
    }

    if leg.variation is not :alike { has_varied = true }

    pilot_samples = 2 * (index + 1)
    goal = Goal {
      tolerance: if leg.is_short { 0.1 } else { 10.0 },
      budget: 40 * pilot_samples,
      pilot_samples,
    }

    var is_refused = false
    earlier = to_goal<1>(goal, 1, (grid, edit trail) => {
      level = [4, 8, 16].find(grid.fine_steps()) else panic("too many levels")
      place = F64(Int(leg.place))
      count += 1.0
      trail.states[0] = [if leg.variation == :at_date(level) { count } else { place }]
      Sample { value: 1.0, end: [if leg.variation == :at_end(level) { count } else { place }] }
    }, earlier) catch failure {
      is_refused = failure is NoVariance(_)
      match failure {
        NoVariance { report } => report
        OutOfBudget { report } => report
        else => panic("{failure}")
      }
    }

    expect is_refused == (has_varied and not leg.is_short)
  }
}

// A made-up process, whose corrections' variance halves with their step.
data Steady { bias: Small, spread: Small, eighths: Small }

// There's no luck in this, as a level's samples lie on each side of their mean in turn.
fn Steady.run(self, goal: Goal, earlier: Report? = none) -> Report {
  var sides = Map<Int, F64>()
  run_with(goal, grid => {
    edit side = sides.get_or_insert(grid.fine_steps(), F64(@spread - 1))
    side = -side
    match grid {
      :single(steps) => F64(@bias) / F64(steps) + side
      :pair(steps) => -F64(@bias) / F64(2 * steps) + side * F64(@eighths) / 8.0 / F64(steps).sqrt()
    }
  }, earlier)
}

// The earlier report has the first levels of a run from nothing. Each has either just its pilot, or
// `factor` times the samples that that run needed.
test "however many samples earlier levels have to spare, a run doesn't take more for them" (
  process: Steady,
  is_padded: [Bool; 5],
) {
  (weak_order, level_count) = (each(1.0, 0.5), each(3, 5))
  goal = Goal {
    tolerance: 0.5,
    budget: Int.max_value(),
    coarsest_steps: 1,
    pilot_samples: 20,
    weak_order,
  }

  alone = process.run(goal)

  var new_steps = List<Int>()
  for factor in [1, 2, 10, 1_000_000] {
    var earlier = Report { ..alone, levels: alone.levels.first_items(level_count) }
    for i, edit level in earlier.levels {
      level.samples = if is_padded[i] { factor * level.samples } else { goal.pilot_samples }
    }

    earlier.steps = earlier.levels.sum(level => level.samples * level.steps_per_sample)
    new_steps.push(process.run(goal, earlier).steps - earlier.steps)
  }

  // Any change in the counts can tip a bias that's on the edge of its share, and so add a level.
  expect new_steps.all(steps => steps <= new_steps[0] + alone.steps)
}

// One run of a chain. Its budget is `spare` more than the least that it can start with, less 2.
data Leg { spare: u16, pilot_size: Small, precision: u8, eighths: Small }
type Legs = List<Leg> where it.size <= 5

// The model keeps every sample of the chain, by the steps in its fine path.
test "a chain of runs keeps the rules, and counts each sample once" (
  seed: u32,
  bias: i8,
  spread: u8,
  legs: Legs,
) {
  var rng = random.new(seed), earlier: Report? = none, steps = 0
  var seen = Map.of([2, 4, 8], fine => (fine, List<F64>()))
  for leg in legs {
    pilot_samples = leg.pilot_size + 1
    var least = 0, is_met = true
    for fine, values in seen {
      least += max(values.size, pilot_samples) * if fine == 2 { 2 } else { fine + fine / 2 }
    }

    goal = Goal {
      tolerance: 50.0 / (1.0 + F64(leg.precision)),
      budget: least + leg.spare - 2,
      coarsest_steps: 2,
      pilot_samples,
      weak_order: F64(leg.eighths) / 8.0,
    }

    steps_before = steps
    report = run_with(goal, grid => {
      value = sample_of(grid, F64(bias), F64(spread), edit rng)
      seen.get_or_insert(grid.fine_steps(), []).push(value)
      steps += grid.cost()
      value
    }, earlier) catch failure {
      OutOfBudget(short) = failure else {
        expect failure is BudgetTooSmall(_) and goal.budget < least and steps == steps_before
        continue
      }

      is_met = false
      short.report
    }

    expect least <= report.steps <= goal.budget and report.steps == steps
    expect is_met == (max(report.sampling_error, report.bias) <= goal.tolerance / 2.0.sqrt())
    expect report.levels.map(level => Int(level.steps_per_path)) == seen.keys()
    for i, values in seen.values() {
      mean = values.sum() / F64(values.size)
      variance = values.sum(value => (value - mean).powi(2)) / F64(values.size - 1)
      level = report.levels[i]
      expect level.samples == values.size and level.samples >= pilot_samples
      expect level.mean.is_near(mean, 1e-9) and level.variance.is_near(variance, 1e-7)
    }

    if is_met {
      expect run_with(goal, _ => panic("the goal is met"), report) == report
    }

    earlier = report
  }
}
