// Numbers of any size pass through a run as they are, and small ones aren't lost beside large ones.

import mlmc {
  Goal, Level, OutOfBudget, Report, estimate, estimate_system, estimate_system_with_dates,
}
import random
import ./problems { area_under, even_dates, noiseless, random_walk, until, usual }

// Level 0 has one step of length 1, so its path ends at the start plus one draw.
test "a start and a draw of any size or sign reach the path as they are" (a: i32, b: i32) {
  (start, draw) = (F64(a) / 3.0, F64(b) / 3.0)
  goal = Goal { tolerance: 1e100, budget: 20, coarsest_steps: 1, pilot_samples: 2 }
  found = estimate(start, 1.0, (_, _) => 0.0, (_, _) => 1.0, x => x, goal, () => draw)
  expect found.levels[0].mean == start + draw
}

test "an outcome of any size is averaged as it is, in a path or a correction" {
  size = each(1e100, -1e100, 1e-100)

  // With n steps, dX = t dt ends at 1/2 - 1/2n.
  goal = Goal { tolerance: 1e100, budget: 1_000_000 }
  found = estimate(0.0, 1.0, (time, _) => time, (_, _) => 0.0, x => size * x, goal, () => 0.0)
  for level, mean in [3.0 / 8.0, 1.0 / 16.0, 1.0 / 32.0] {
    expect (found.levels[level].mean / size).is_near(mean, 1e-15)
  }
}

fn mean_square_in(unit: F64) -> Report {
  var rng = random.new(1)
  goal = Goal { tolerance: 0.01 * unit.abs(), budget: 10_000_000, coarsest_steps: 1 }
  estimate(2.0, 1.0, (_, x) => -x, (_, _) => 1.0, x => unit * x * x, goal, () => rng.normal())
}

// A power of two scales without rounding, so any limit on a sample's size would show.
test "a change of units changes nothing else, in later rounds and added levels too" {
  unit = each(1.0, -1.0) * 2.0.powi(each(300, -300))
  plain = mean_square_in(1.0)
  expect plain.levels.size > 3 and plain.levels[0].samples > 1000
  expect mean_square_in(unit).levels == plain.levels.map(level => {
    Level { ..level, mean: unit * level.mean, variance: unit * unit * level.variance }
  })
}

// A bonus of 1 on top of `base`, if a random walk ends above 2. That has a chance of 0.02275.
test "a large constant in the outcome doesn't drown the part that varies" {
  base = each(0.0, 1e11)
  var rng = random.new(1)
  goal = Goal { tolerance: 0.001, budget: 1_000_000, coarsest_steps: 1, pilot_samples: 5000 }
  pay = random_walk(x => if x > 2.0 { base + 1.0 } else { base }, goal, () => rng.normal())
  expect (pay.estimate - base).is_near(0.02275, 0.002)
}

// The answer is 1, and paths of 128 steps or more find it. Coarser ones end as far off as 1e23.
test "a run fails if its answer is lost in adding up huge corrections" {
  var rng = random.new(1)
  expect estimate_system(
    start: [1.0, 1.0],
    duration: 100.0,
    drift: (_, [fast, _]) => [-2.0 * fast, 0.0],
    noise: (_, _) => [[0.0], [0.001]],
    outcome: [fast, slow] => fast + slow,
    goal: Goal { tolerance: 0.01, budget: 1_000_000, coarsest_steps: 16, pilot_samples: 100 },
    normal: () => rng.normal(),
  ) fails OutOfBudget(failure)
    and (failure.report.estimate - 1.0).abs() <= failure.report.total_error()
}

// Each step gains 0.00005, and the floats near 1e12 are 0.00012 apart.
test "a large variable keeps its small steps" {
  goal = Goal { tolerance: 0.005, budget: 100_000_000, coarsest_steps: 1000 }
  gain = estimate(1e12, 1.0, (_, _) => 0.05, (_, _) => 0.0, x => x - 1e12, goal, () => 0.0)
  expect gain.estimate.is_near(0.05, 0.001)
  expect gain.levels[1..].all(level => level.mean.is_near(0.0, 0.001))
}

test "a large variable keeps its small steps beside a noisy one" {
  var rng = random.new(1)
  gain = estimate_system(
    start: [0.0, 1.8e9],
    duration: 1.0,
    drift: (_, _) => [0.0, 0.00002],
    noise: (_, _) => [[0.00001], [0.0]],
    outcome: [x, y] => x + (y - 1.8e9),
    goal: Goal { tolerance: 0.000002, budget: 100_000_000, coarsest_steps: 256 },
    normal: () => rng.normal(),
  )

  expect gain.estimate.is_near(0.00002, 0.000002)
}

test "a large variable keeps its small steps while an action changes another" {
  found = estimate_system_with_dates(
    start: [1e12, 0.0],
    duration: 1.0,
    drift: (_, _) => [0.05, 0.0],
    noise: (_, _) => [[0.0]; 2],
    dates: even_dates(1000),
    action: (_, _, [x, y]) => [x, y + 1.0],
    outcome: [x, y] => (x - 1e12) + y,
    goal: usual,
    normal: () => 1.0,
  )

  expect found.estimate.is_near(1000.05, 0.001) and found.steps == 10_000_000
}

test "a variable that an action changes goes on from exactly that value" {
  expect noiseless(1e12, t => until(0.5, 0.0001, t), [0.5], (_, _, _) => 0.0).estimate == 0.0
}

// This is README.md's remedy for a large variable. Here `drift` and `noise` would see the gain to
// 16 digits, and not just to the nearest 0.0001.
test "small steps count if a large variable is measured from its start" {
  goal = Goal { tolerance: 0.005, budget: 1_000_000, coarsest_steps: 1000, pilot_samples: 2 }
  total = estimate(0.0, 1.0, (_, _) => 0.05, (_, _) => 0.0, gain => 1e12 + gain, goal, () => 0.0)
  expect total.estimate == 1e12 + 0.05
}

// If two levels rounded the time 0.75 differently, only one would take the step that starts there,
// and no finer level would make up for it.
test "a drift that stops at the start of a step stops there at every level" {
  goal = Goal { tolerance: 0.001, budget: 1_000_000, coarsest_steps: 10, pilot_samples: 2 }
  distance = area_under(time => if time <= 0.75 { 1.0 } else { 0.0 }, goal)
  expect distance.estimate.is_near(0.75, 0.001)
}
