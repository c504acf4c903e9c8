// A plain run: its answer, its budget and its goal. Each other subject has a file in tests/.

import random
import ./tests/problems { call_price, growth }

test "it prices an option with many coarse paths and few fine ones" {
  var steps = 0
  price = call_price(Goal { tolerance: 0.1, budget: 10_000_000 }, 1, edit steps)
  expect price.estimate.is_near(10.4506, 0.2) and price.total_error() <= 0.1
  expect price.levels[0].samples > 10 * price.levels[1].samples
  expect price.steps == steps
}

test "the same random numbers give the same report" {
  var steps = 0
  goal = Goal { tolerance: 0.3, budget: 10_000_000 }
  first = call_price(goal, 7, edit steps)
  expect call_price(goal, 7, edit steps) == first
  expect call_price(goal, 8, edit steps) != first
}

test "the steps that are really taken fit the budget" (seed: u32, spare: u16) {
  var steps = 0
  goal = Goal { tolerance: 1e-6, budget: 2000 + Int(spare), pilot_samples: 50 }
  expect call_price(goal, seed, edit steps) fails OutOfBudget(failure)
    and failure.report.steps == steps

  expect steps <= goal.budget
}

test "a run that's out of budget says how far it got" {
  var calls = 0
  expect growth(Goal { tolerance: 0.01, budget: 100_000 }, none, edit calls) fails OutOfBudget(
    short
  ) and "{short}" == "the budget ran out after 88000 steps, with an error of 0.03906163201158307"
}

// This is the pilot that it takes to see a chance of 0.00046 about 100 times.
test "every level gets the whole of a huge pilot" {
  goal = Goal { tolerance: 0.01, budget: 2_200_000, coarsest_steps: 1, pilot_samples: 220_000 }
  found = estimate(0.0, 1.0, (_, _) => 2.0, (_, _) => 0.0, x => x, goal, () => 1.0)
  expect found.levels.map(level => level.samples) == [220_000, 220_000, 220_000]
  expect found.steps == 2_200_000
}

test "a goal and a duration are held to their ranges" {
  for bad in [-1e-300, F64.infinity(), F64.nan()] {
    expect Tolerance.of(bad) is none and TimeSpan.of(bad) is none and WeakOrder.of(bad) is none
  }

  expect Tolerance.of(1e-150) is not none and Tolerance.of(9e-151) is none
  expect WeakOrder.of(0.0) is none and WeakOrder.of(1.0.nextafter(2.0)) is none
  expect PilotSamples.of(2) is not none and PilotSamples.of(1) is none
  expect Steps.of(1) is not none and Steps.of(0) is none
}

test "in no time, nothing moves" {
  goal = Goal { tolerance: 1e-150, budget: Int.max_value() }
  still = estimate(3.0, 0.0, (_, x) => x, (_, x) => x, x => x * x, goal, () => 1.0)
  expect still.estimate == 9.0 and still.total_error() == 0.0
}

test "variables that share a source of noise are correlated" {
  var rng = random.new(1)
  covariance = estimate_system(
    start: [0.0, 0.0],
    duration: 2.0,
    drift: (_, _) => [0.0, 0.0],
    noise: (_, _) => [[1.0, 0.0], [0.6, 0.8]],
    outcome: [x, y] => x * y,
    goal: Goal { tolerance: 0.03, budget: 10_000_000 },
    normal: () => rng.normal(),
  )

  expect covariance.estimate.is_near(1.2, 0.06)

  // Euler's method is exact here, so paths that share their noise end in the same place.
  expect covariance.levels[1..].all(level => level.variance < 1e-25)
}
