import random
import runtime
import sim
import tasks
import ./tests/problems {
  area_under, call_price, even_dates, growth, noiseless, rough_growth, unchanged, until, usual,
  without_calls,
}

test "it prices an option with many coarse paths and few fine ones" {
  var steps = 0
  price = call_price(Goal { tolerance: 0.1, budget: 10_000_000 }, 1, edit steps)
  expect price.estimate.is_near(10.4506, 0.2) and price.total_error() <= 0.1
  expect price.levels[0].samples > 10 * price.levels[1].samples
  expect price.steps == steps
}

test "the same random numbers give the same report" {
  var steps = 0
  goal = Goal { tolerance: 0.3, budget: 10_000_000 }
  first = call_price(goal, 7, edit steps)
  expect call_price(goal, 7, edit steps) == first
  expect call_price(goal, 8, edit steps) != first
}

test "the steps that are really taken fit the budget" (seed: u32, spare: u16) {
  var steps = 0
  goal = Goal { tolerance: 1e-6, budget: 2000 + Int(spare), pilot_samples: 50 }
  expect call_price(goal, seed, edit steps) fails OutOfBudget(failure)
    and failure.report.steps == steps

  expect steps <= goal.budget
}

// This is the pilot that it takes to see a chance of 0.00046 about 100 times.
test "every level gets the whole of a huge pilot" {
  goal = Goal { tolerance: 0.01, budget: 2_200_000, coarsest_steps: 1, pilot_samples: 220_000 }
  found = estimate(0.0, 1.0, (_, _) => 2.0, (_, _) => 0.0, x => x, goal, () => 1.0)
  expect found.levels.map(level => level.samples) == [220_000, 220_000, 220_000]
  expect found.steps == 2_200_000
}

test "a goal and a duration are held to their ranges" {
  for bad in [-1e-300, F64.infinity(), F64.nan()] {
    expect Tolerance.of(bad) is none and TimeSpan.of(bad) is none and WeakOrder.of(bad) is none
  }

  expect Tolerance.of(1e-150) is not none and Tolerance.of(9e-151) is none
  expect WeakOrder.of(0.0) is none and WeakOrder.of(1.0.nextafter(2.0)) is none
  expect PilotSamples.of(2) is not none and PilotSamples.of(1) is none
  expect Steps.of(1) is not none and Steps.of(0) is none
}

test "in no time, nothing moves" {
  goal = Goal { tolerance: 1e-150, budget: Int.max_value() }
  still = estimate(3.0, 0.0, (_, x) => x, (_, x) => x, x => x * x, goal, () => 1.0)
  expect still.estimate == 9.0 and still.total_error() == 0.0
}

test "variables that share a source of noise are correlated" {
  var rng = random.new(1)
  covariance = estimate_system(
    start: [0.0, 0.0],
    duration: 2.0,
    drift: (_, _) => [0.0, 0.0],
    noise: (_, _) => [[1.0, 0.0], [0.6, 0.8]],
    outcome: [x, y] => x * y,
    goal: Goal { tolerance: 0.03, budget: 10_000_000 },
    normal: () => rng.normal(),
  )

  expect covariance.estimate.is_near(1.2, 0.06)

  // Euler's method is exact here, so paths that share their noise end in the same place.
  expect covariance.levels[1..].all(level => level.variance < 1e-25)
}

// The next tests show the signs, or the lack of them, of a goal that doesn't suit its problem.
// test/remedies.stet tries the remedies.
test "steps that are unstable show as huge variances" {
  var rng = random.new(1)
  goal = Goal { tolerance: 0.02, budget: 100_000 }
  expect estimate(
    2.0,
    20.0,
    (_, x) => -x,
    (_, _) => 1.0,
    x => x * x,
    goal,
    () => rng.normal(),
  ) fails OutOfBudget(failure) and failure.report.levels[0].variance > 1e9
}

// The chance is 0.1587. These paths swing ever wider, so half of them end above any rate.
test "steps that are unstable can show nothing if the outcome is bounded" {
  var rng = random.new(2027)
  chance = estimate(
    start: 0.03,
    duration: 30.0,
    drift: (_, rate) => 2.0 * (0.03 - rate),
    noise: (_, _) => 0.02,
    outcome: rate => if rate > 0.04 { 1.0 } else { 0.0 },
    goal: Goal { tolerance: 0.01, budget: 100_000_000 },
    normal: () => rng.normal(),
  )

  expect chance.estimate.is_near(0.506, 0.001) and chance.steps == 1_418_164
  expect chance.levels.all(level => level.variance < 0.4)
  expect chance.levels[1..].all(level => level.mean.abs() < 0.004)
}

test "a weak order that's too high shows as means that fall by less than half" {
  goal = Goal { tolerance: 0.06, budget: 100_000, pilot_samples: 2 }
  area = area_under(t => 0.5 / (1.0 - t).sqrt(), goal)
  for i in 2..area.levels.size { expect area.levels[i].mean > 0.6 * area.levels[i - 1].mean }
}

// The default goal can mislead on the last three problems too, so each uses README.md's remedy.

// By default, any stop from 0.44 to 0.5 is taken for 0.5, with errors of 0.
test "a jump is measured rightly if a step of level 0 starts there" {
  stop = F64(each(0..=100)) / 100.0
  goal = Goal { tolerance: 0.001, budget: 1_000_000, coarsest_steps: 100, pilot_samples: 2 }
  distance = area_under(time => until(stop, 1.0, time), goal)
  expect distance.estimate.is_near(stop, distance.bias + 1e-12)
}

// By default, the error is 1.6 tolerances, and over twice what's reported.
test "a lower weak order covers the bias where the corrections change sign" {
  goal = Goal { tolerance: 0.0014, budget: 1_000_000, pilot_samples: 2, weak_order: 0.5 }
  area = area_under(t => t * (t - 0.906), goal)
  expect area.levels[1].mean * area.levels[2].mean < 0.0
  expect area.estimate.is_near(1.0 / 3.0 - 0.906 / 2.0, area.bias)
}

// This is README.md's remedy for a jump at a set time.
test "a jump is measured rightly if there's a date on it" {
  stop = F64(each(0..=100)) / 100.0
  goal = Goal { ..usual, pilot_samples: 2 }
  distance = noiseless(0.0, time => until(stop, 1.0, time), [stop], unchanged, goal)
  expect distance.estimate.is_near(stop, 1e-12)
}

test "a run that carries on takes only the steps that the earlier one didn't" {
  first = rough_growth()
  expect first.levels.size == 4 and first.steps == 88_000 and first.estimate.is_near(2.676990, 1e-6)

  var calls = 0
  goal = Goal { ..usual, tolerance: 0.01 }
  second = growth(goal, first, edit calls)
  expect second.levels.map(level => level.samples) == [1000; 7]
  expect second.steps == 760_000 and second.estimate.is_near(2.712992, 1e-6) and calls == 672_000
  expect second == growth(goal, none, edit calls)
}

test "the budget includes the earlier steps, and a run that's out of it can be carried on in turn" {
  first = rough_growth()
  goal = Goal { ..usual, tolerance: 0.01 }
  expect without_calls(Goal { ..goal, budget: 87_999 }, first) fails BudgetTooSmall(failure)
    and "{failure}".contains("the earlier report's steps")

  expect without_calls(Goal { ..goal, budget: 88_000 }, first) fails OutOfBudget { report }
    and report == first

  var calls = 0
  second = growth(goal, first, edit calls)
  expect growth(Goal { ..goal, budget: 759_999 }, first, edit calls) fails OutOfBudget { report }
    and report.levels.size == 6
    and report.steps == 376_000
    and growth(Goal { ..goal, budget: 760_000 }, report, edit calls) == second

  expect calls == 384_000
}

test "a larger pilot tops up every earlier level, and the budget has to pay for that" {
  first = rough_growth()
  goal = Goal { tolerance: 0.1, budget: 132_000, pilot_samples: 1500 }
  var calls = 0
  expect growth(goal, first, edit calls).levels.map(level => level.samples) == [1500; 4]
  expect calls == 44_000
  expect without_calls(Goal { ..goal, budget: 131_999 }, first) fails BudgetTooSmall {}
  expect without_calls(Goal { ..goal, pilot_samples: 2 }, first) == first

  most = Goal { ..goal, budget: Int.max_value(), pilot_samples: Int.max_value() }
  expect without_calls(most, first) fails BudgetTooSmall {}
}

test "a large earlier pilot doesn't add to the steps that a new goal takes" {
  var calls = 0
  first = growth(Goal { ..usual, tolerance: 0.1, pilot_samples: 100_000 }, none, edit calls)
  expect first.levels.size == 4 and first.steps == 8_800_000

  goal = Goal { tolerance: 0.01, budget: 9_472_000 }
  second = growth(goal, first, edit calls)
  expect second.levels[4..].map(level => level.samples) == [1000; 3] and calls == 672_000
  expect second.steps == 9_472_000 and second.estimate.is_near(2.712992, 1e-6)
  for budget in [13_800_000, 100_000_000] {
    expect growth(Goal { ..goal, budget }, first, edit calls) == second and calls == 672_000
  }

  expect growth(Goal { ..goal, budget: 9_471_999 }, first, edit calls) fails OutOfBudget { report }
    and report.levels.size == 6
    and report.steps == 9_088_000
    and growth(goal, report, edit calls) == second
}

test "a report that no run like this one could have made panics, whatever the budget" {
  first = rough_growth()
  (earlier, coarsest_steps, words) = each(
    (first, 8, "a different number of steps"),
    (Report { ..first, levels: [] }, 4, "no run could have made"),
    (Report { ..first, steps: 0 }, 4, "no run could have made"),
  )

  goal = Goal { ..usual, budget: each(1, 100_000_000), coarsest_steps }
  sim.allow_panics(1)
  expect tasks.isolated(() => without_calls(goal, earlier)) fails tasks.StopReport(_)
  expect runtime.last_stop() is some(stop) and stop.message.contains(words)
}

fn rebuilt(report: Report) -> Report {
  Report {
    estimate: 0.0,
    sampling_error: 0.0,
    bias: 0.0,
    steps: report.steps,
    levels: report.levels,
  }
}

test "a table and its steps are enough to carry on from, but not to believe a variance of 0" {
  var steps = 0
  goal = Goal { ..usual, tolerance: 1.0 }
  noisy = call_price(goal, 1, edit steps)
  expect without_calls(goal, rebuilt(noisy)) == noisy
  expect without_calls(goal, rebuilt(rough_growth())) fails NoVariance { report }
    and report == Report { ..rough_growth(), are_paths_alike: false }
}

// Euler's method is exact here, so two outcomes in a row that agree are a pair's, and not level
// 0's.
test "a level's figures are those of its outcomes in both runs together" {
  var rng = random.new(1), outcomes = List<F64>(), earlier: Report? = none
  for tolerance in [0.05, 0.005] {
    before = outcomes.size
    found = estimate(
      start: 0.0,
      duration: 1.0,
      drift: (_, _) => 0.0,
      noise: (_, _) => 1.0,
      outcome: x => {
        is_pair = outcomes.last() is some(previous) and previous.is_near(x, 1e-13)
        if is_pair { _ = outcomes.pop() } else { outcomes.push(x) }
        x
      },
      goal: Goal { ..usual, tolerance },
      normal: () => rng.normal(),
      earlier: earlier,
    )

    mean = outcomes.sum() / F64(outcomes.size)
    variance = outcomes.sum(x => (x - mean) * (x - mean)) / F64(outcomes.size - 1)
    level = found.levels[0]
    expect level.samples == outcomes.size and outcomes.size > before
    expect level.mean.is_near(mean, 1e-9) and level.variance.is_near(variance, 1e-9)
    earlier = found
  }
}

fn monthly_barrier(dates: [F64], goal: Goal, earlier: Report?, seed: Int) -> Report {
  var rng = random.new(seed)
  estimate_system_with_dates(
    start: [100.0, 1.0],
    duration: 1.0,
    drift: (_, [price, _]) => [0.05 * price, 0.0],
    noise: (_, [price, _]) => [[0.2 * price], [0.0]],
    dates: dates,
    action: (_, _, [price, alive]) => [price, if price < 95.0 { 0.0 } else { alive }],
    outcome: [price, alive] => (-0.05).exp() * alive * max(price - 100.0, 0.0),
    goal: goal,
    normal: () => rng.normal(),
    earlier: earlier,
  )
}

test "with dates, it's level 0's steps that have to match, and a bad date comes first" {
  months = even_dates(12)
  first = monthly_barrier(months, Goal { ..usual, tolerance: 0.2 }, none, 1)
  twelve = Goal { ..usual, tolerance: 0.05, coarsest_steps: 12 }
  second = monthly_barrier(months, twelve, first, 2)
  expect second.levels[0].steps_per_path == 12 and second.estimate.is_near(7.8309, 0.15)

  thirteen = Goal { ..twelve, coarsest_steps: 13 }
  expect monthly_barrier([0.5, 0.5], thirteen, first, 2) fails BadDate { index: 1 }
  sim.allow_panics(1)
  expect tasks.isolated(() => monthly_barrier(months, thirteen, first, 2)) fails tasks.StopReport(_)
  expect runtime.last_stop() is some(stop) and stop.message.contains("a different number of steps")
}
