// The signs, or the lack of them, of a goal that doesn't suit its problem, and those of README.md's
// remedies that one run can show. The scripts in test/ try the remedies that take many runs.

import mlmc { Goal, OutOfBudget, Report, Steps, estimate }
import random
import ./problems { area_under, noiseless, unchanged, until, usual }

test "steps that are unstable show as huge variances" {
  var rng = random.new(1)
  goal = Goal { tolerance: 0.02, budget: 100_000 }
  expect estimate(
    2.0,
    20.0,
    (_, x) => -x,
    (_, _) => 1.0,
    x => x * x,
    goal,
    () => rng.normal(),
  ) fails OutOfBudget(failure) and failure.report.levels[0].variance > 1e9
}

// The chance is 0.1587. These paths swing ever wider, so half of them end above any rate.
test "steps that are unstable can show nothing if the outcome is bounded" {
  var rng = random.new(2027)
  chance = estimate(
    start: 0.03,
    duration: 30.0,
    drift: (_, rate) => 2.0 * (0.03 - rate),
    noise: (_, _) => 0.02,
    outcome: rate => if rate > 0.04 { 1.0 } else { 0.0 },
    goal: Goal { tolerance: 0.01, budget: 100_000_000 },
    normal: () => rng.normal(),
  )

  expect chance.estimate.is_near(0.506, 0.001) and chance.steps == 1_418_164
  expect chance.levels.all(level => level.variance < 0.4)
  expect chance.levels[1..].all(level => level.mean.abs() < 0.004)
}

// By default, any stop from 0.44 to 0.5 is taken for 0.5, with errors of 0.
test "a jump is measured rightly if a step of level 0 starts there" {
  stop = F64(each(0..=100)) / 100.0
  goal = Goal { tolerance: 0.001, budget: 1_000_000, coarsest_steps: 100, pilot_samples: 2 }
  distance = area_under(time => until(stop, 1.0, time), goal)
  expect distance.estimate.is_near(stop, distance.bias + 1e-12)
}

// This is README.md's remedy for a jump at a set time.
test "a jump is measured rightly if there's a date on it" {
  stop = F64(each(0..=100)) / 100.0
  goal = Goal { ..usual, pilot_samples: 2 }
  distance = noiseless(0.0, time => until(stop, 1.0, time), [stop], unchanged, goal)
  expect distance.estimate.is_near(stop, 1e-12)
}

// A tank fills at a rate of 1 until it holds 0.24.
fn tank_level(coarsest_steps: Steps) -> Report {
  goal = Goal { ..usual, tolerance: 0.001, coarsest_steps }
  estimate(0.0, 1.0, (_, x) => F64(Int(x < 0.24)), (_, _) => 0.0, x => x, goal, () => 0.0)
}

test "a jump at a set state can show nothing, and more steps find it" {
  missed = tank_level(each(4, 16))
  expect missed.estimate == 0.25 and missed.total_error() == 0.0

  found = tank_level(64)
  expect found.estimate == 0.240234375 and found.levels.size == 6 and found.steps == 6_016_000
}

test "a weak order that's too high shows as means that fall by less than half" {
  goal = Goal { tolerance: 0.06, budget: 100_000, pilot_samples: 2 }
  area = area_under(t => 0.5 / (1.0 - t).sqrt(), goal)
  for i in 2..area.levels.size { expect area.levels[i].mean > 0.6 * area.levels[i - 1].mean }
}

// By default, the error is 1.6 tolerances, and over twice what's reported.
test "a lower weak order covers the bias where the corrections change sign" {
  goal = Goal { tolerance: 0.0014, budget: 1_000_000, pilot_samples: 2, weak_order: 0.5 }
  area = area_under(t => t * (t - 0.906), goal)
  expect area.levels[1].mean * area.levels[2].mean < 0.0
  expect area.estimate.is_near(1.0 / 3.0 - 0.906 / 2.0, area.bias)
}
