import random
import ./tests/problems { area_under, call_price, noiseless, unchanged, until, usual }

test "it prices an option with many coarse paths and few fine ones" {
  var steps = 0
  price = call_price(Goal { tolerance: 0.1, budget: 10_000_000 }, 1, edit steps)
  expect price.estimate.is_near(10.4506, 0.2) and price.total_error() <= 0.1
  expect price.levels[0].samples > 10 * price.levels[1].samples
  expect price.steps == steps
}

test "the same random numbers give the same report" {
  var steps = 0
  goal = Goal { tolerance: 0.3, budget: 10_000_000 }
  first = call_price(goal, 7, edit steps)
  expect call_price(goal, 7, edit steps) == first
  expect call_price(goal, 8, edit steps) != first
}

test "the steps that are really taken fit the budget" (seed: u32, spare: u16) {
  var steps = 0
  goal = Goal { tolerance: 1e-6, budget: 2000 + Int(spare), pilot_samples: 50 }
  expect call_price(goal, seed, edit steps) fails OutOfBudget(failure)
    and failure.report.steps == steps

  expect steps <= goal.budget
}

// This is the pilot that it takes to see a chance of 0.00046 about 100 times.
test "every level gets the whole of a huge pilot" {
  goal = Goal { tolerance: 0.01, budget: 2_200_000, coarsest_steps: 1, pilot_samples: 220_000 }
  found = estimate(0.0, 1.0, (_, _) => 2.0, (_, _) => 0.0, x => x, goal, () => 1.0)
  expect found.levels.map(level => level.samples) == [220_000, 220_000, 220_000]
  expect found.steps == 2_200_000
}

test "a goal and a duration are held to their ranges" {
  for bad in [-1e-300, F64.infinity(), F64.nan()] {
    expect Tolerance.of(bad) is none and TimeSpan.of(bad) is none and WeakOrder.of(bad) is none
  }

  expect Tolerance.of(1e-150) is not none and Tolerance.of(9e-151) is none
  expect WeakOrder.of(0.0) is none and WeakOrder.of(1.0.nextafter(2.0)) is none
  expect PilotSamples.of(2) is not none and PilotSamples.of(1) is none
  expect Steps.of(1) is not none and Steps.of(0) is none
}

test "in no time, nothing moves" {
  goal = Goal { tolerance: 1e-150, budget: Int.max_value() }
  still = estimate(3.0, 0.0, (_, x) => x, (_, x) => x, x => x * x, goal, () => 1.0)
  expect still.estimate == 9.0 and still.total_error() == 0.0
}

test "variables that share a source of noise are correlated" {
  var rng = random.new(1)
  covariance = estimate_system(
    start: [0.0, 0.0],
    duration: 2.0,
    drift: (_, _) => [0.0, 0.0],
    noise: (_, _) => [[1.0, 0.0], [0.6, 0.8]],
    outcome: [x, y] => x * y,
    goal: Goal { tolerance: 0.03, budget: 10_000_000 },
    normal: () => rng.normal(),
  )

  expect covariance.estimate.is_near(1.2, 0.06)

  // Euler's method is exact here, so paths that share their noise end in the same place.
  expect covariance.levels[1..].all(level => level.variance < 1e-25)
}

// The next tests show the signs, or the lack of them, of a goal that doesn't suit its problem.
// test/remedies.stet tries the remedies.
test "steps that are unstable show as huge variances" {
  var rng = random.new(1)
  goal = Goal { tolerance: 0.02, budget: 100_000 }
  expect estimate(
    2.0,
    20.0,
    (_, x) => -x,
    (_, _) => 1.0,
    x => x * x,
    goal,
    () => rng.normal(),
  ) fails OutOfBudget(failure) and failure.report.levels[0].variance > 1e9
}

// The chance is 0.1587. These paths swing ever wider, so half of them end above any rate.
test "steps that are unstable can show nothing if the outcome is bounded" {
  var rng = random.new(2027)
  chance = estimate(
    start: 0.03,
    duration: 30.0,
    drift: (_, rate) => 2.0 * (0.03 - rate),
    noise: (_, _) => 0.02,
    outcome: rate => if rate > 0.04 { 1.0 } else { 0.0 },
    goal: Goal { tolerance: 0.01, budget: 100_000_000 },
    normal: () => rng.normal(),
  )

  expect chance.estimate.is_near(0.506, 0.001) and chance.steps == 1_418_164
  expect chance.levels.all(level => level.variance < 0.4)
  expect chance.levels[1..].all(level => level.mean.abs() < 0.004)
}

test "a weak order that's too high shows as means that fall by less than half" {
  goal = Goal { tolerance: 0.06, budget: 100_000, pilot_samples: 2 }
  area = area_under(t => 0.5 / (1.0 - t).sqrt(), goal)
  for i in 2..area.levels.size { expect area.levels[i].mean > 0.6 * area.levels[i - 1].mean }
}

// The default goal can mislead on the last three problems too, so each uses README.md's remedy.

// By default, any stop from 0.44 to 0.5 is taken for 0.5, with errors of 0.
test "a jump is measured rightly if a step of level 0 starts there" {
  stop = F64(each(0..=100)) / 100.0
  goal = Goal { tolerance: 0.001, budget: 1_000_000, coarsest_steps: 100, pilot_samples: 2 }
  distance = area_under(time => until(stop, 1.0, time), goal)
  expect distance.estimate.is_near(stop, distance.bias + 1e-12)
}

// By default, the error is 1.6 tolerances, and over twice what's reported.
test "a lower weak order covers the bias where the corrections change sign" {
  goal = Goal { tolerance: 0.0014, budget: 1_000_000, pilot_samples: 2, weak_order: 0.5 }
  area = area_under(t => t * (t - 0.906), goal)
  expect area.levels[1].mean * area.levels[2].mean < 0.0
  expect area.estimate.is_near(1.0 / 3.0 - 0.906 / 2.0, area.bias)
}

// This is README.md's remedy for a jump at a set time.
test "a jump is measured rightly if there's a date on it" {
  stop = F64(each(0..=100)) / 100.0
  goal = Goal { ..usual, pilot_samples: 2 }
  distance = noiseless(0.0, time => until(stop, 1.0, time), [stop], unchanged, goal)
  expect distance.estimate.is_near(stop, 1e-12)
}
