// Runs that start from an earlier report. no_variance.tests has the chains whose paths varied.

import mlmc {
  BadDate, BudgetTooSmall, Goal, NoVariance, OutOfBudget, Report, Tolerance, estimate,
  estimate_system, estimate_system_with_dates,
}
import random
import runtime
import sim
import tasks
import ./problems { call_price, even_dates, growth, rough_growth, usual, without_calls }

test "a run that carries on takes only the steps that the earlier one didn't" {
  first = rough_growth()
  expect first.levels.size == 4 and first.steps == 88_000 and first.estimate.is_near(2.676990, 1e-6)

  var calls = 0
  goal = Goal { ..usual, tolerance: 0.01 }
  second = growth(goal, first, edit calls)
  expect second.levels.map(level => level.samples) == [1000; 7]
  expect second.steps == 760_000 and second.estimate.is_near(2.712992, 1e-6) and calls == 672_000
  expect second == growth(goal, none, edit calls)
}

fn growth_beside_a_clock(tolerance: Tolerance, earlier: Report?) -> Report {
  estimate_system<2, 0>(
    start: [1.0, 0.0],
    duration: 1.0,
    drift: (_, [x, _]) => [x, 2.0],
    noise: (_, _) => [[], []],
    outcome: [x, y] => x + y,
    goal: Goal { ..usual, tolerance },
    normal: () => panic("normal was called"),
    earlier: earlier,
  )
}

test "a system with no source of noise runs and carries on without drawing a number" {
  first = growth_beside_a_clock(0.1, none)
  expect first.estimate.is_near(4.676990, 1e-6) and first.levels.size == 4 and first.steps == 88_000

  second = growth_beside_a_clock(0.01, first)
  expect second.estimate.is_near(4.712992, 1e-6)
  expect second.levels.size == 7 and second.steps == 760_000
}

test "the budget includes the earlier steps, and a run that's out of it can be carried on in turn" {
  first = rough_growth()
  goal = Goal { ..usual, tolerance: 0.01 }
  expect without_calls(Goal { ..goal, budget: 87_999 }, first) fails BudgetTooSmall(failure)
    and "{failure}".contains("the earlier report's steps")

  expect without_calls(Goal { ..goal, budget: 88_000 }, first) fails OutOfBudget { report }
    and report == first

  var calls = 0
  second = growth(goal, first, edit calls)
  expect growth(Goal { ..goal, budget: 759_999 }, first, edit calls) fails OutOfBudget { report }
    and report.levels.size == 6
    and report.steps == 376_000
    and growth(Goal { ..goal, budget: 760_000 }, report, edit calls) == second

  expect calls == 384_000
}

test "a larger pilot tops up every earlier level, and the budget has to pay for that" {
  first = rough_growth()
  goal = Goal { tolerance: 0.1, budget: 132_000, pilot_samples: 1500 }
  var calls = 0
  expect growth(goal, first, edit calls).levels.map(level => level.samples) == [1500; 4]
  expect calls == 44_000
  expect without_calls(Goal { ..goal, budget: 131_999 }, first) fails BudgetTooSmall {}
  expect without_calls(Goal { ..goal, pilot_samples: 2 }, first) == first

  most = Goal { ..goal, budget: Int.max_value(), pilot_samples: Int.max_value() }
  expect without_calls(most, first) fails BudgetTooSmall {}
}

test "a large earlier pilot doesn't add to the steps that a new goal takes" {
  var calls = 0
  first = growth(Goal { ..usual, tolerance: 0.1, pilot_samples: 100_000 }, none, edit calls)
  expect first.levels.size == 4 and first.steps == 8_800_000

  goal = Goal { tolerance: 0.01, budget: 9_472_000 }
  second = growth(goal, first, edit calls)
  expect second.levels[4..].map(level => level.samples) == [1000; 3] and calls == 672_000
  expect second.steps == 9_472_000 and second.estimate.is_near(2.712992, 1e-6)
  for budget in [13_800_000, 100_000_000] {
    expect growth(Goal { ..goal, budget }, first, edit calls) == second and calls == 672_000
  }

  expect growth(Goal { ..goal, budget: 9_471_999 }, first, edit calls) fails OutOfBudget { report }
    and report.levels.size == 6
    and report.steps == 9_088_000
    and growth(goal, report, edit calls) == second
}

fn noisy_growth(goal: Goal, earlier: Report?, normal: fn() -> F64) -> Report {
  estimate(1.0, 1.0, (_, x) => x, (_, x) => 0.3 * x, x => x, goal, normal, earlier)
}

test "one earlier level can need more samples while the others have some to spare" {
  var rng = random.new(1)
  rough = Goal { ..usual, tolerance: 0.1, pilot_samples: 20_000 }
  first = noisy_growth(rough, none, () => rng.normal())
  expect first.levels.size == 4 and first.steps == 1_760_000

  fine = Goal { ..usual, tolerance: 0.005, pilot_samples: 10, weak_order: 0.5 }
  second = noisy_growth(fine, first, () => rng.normal())
  expect second.estimate == 2.721396901398496 and second.steps == 3_166_976
  expect second.levels.map(level => level.samples)
    == [92_192, 20_000, 20_000, 20_000, 940, 416, 185, 190, 166, 91, 32]
}

// Euler's method is exact here, so two outcomes in a row that agree are a pair's, and not level
// 0's.
test "a level's figures are those of its outcomes in both runs together" {
  var rng = random.new(1), outcomes = List<F64>(), earlier: Report? = none
  for tolerance in [0.05, 0.005] {
    before = outcomes.size
    found = estimate(
      start: 0.0,
      duration: 1.0,
      drift: (_, _) => 0.0,
      noise: (_, _) => 1.0,
      outcome: x => {
        is_pair = outcomes.last() is some(previous) and previous.is_near(x, 1e-13)
        if is_pair { _ = outcomes.pop() } else { outcomes.push(x) }
        x
      },
      goal: Goal { ..usual, tolerance },
      normal: () => rng.normal(),
      earlier: earlier,
    )

    mean = outcomes.sum() / F64(outcomes.size)
    variance = outcomes.sum(x => (x - mean) * (x - mean)) / F64(outcomes.size - 1)
    level = found.levels[0]
    expect level.samples == outcomes.size and outcomes.size > before
    expect level.mean.is_near(mean, 1e-9) and level.variance.is_near(variance, 1e-9)
    earlier = found
  }
}

fn rebuilt(report: Report) -> Report {
  Report {
    estimate: 0.0,
    sampling_error: 0.0,
    bias: 0.0,
    steps: report.steps,
    levels: report.levels,
  }
}

test "a table and its steps are enough to carry on from, but not to believe a variance of 0" {
  var steps = 0
  goal = Goal { ..usual, tolerance: 1.0 }
  noisy = call_price(goal, 1, edit steps)
  expect without_calls(goal, rebuilt(noisy)) == noisy
  expect without_calls(goal, rebuilt(rough_growth())) fails NoVariance { report }
    and report == Report { ..rough_growth(), are_paths_alike: false }
}

test "a report that's saved with are_paths_alike carries on as the whole one would" {
  first = rough_growth()
  saved = Report { ..rebuilt(first), are_paths_alike: first.are_paths_alike }
  goal = Goal { ..usual, tolerance: 0.1 }
  expect without_calls(goal, saved) == first

  var calls = 0
  second = growth(Goal { ..goal, weak_order: 0.5 }, saved, edit calls)
  expect second.estimate.is_near(2.697345, 1e-6) and second.bias.is_near(0.066682, 1e-6)
  expect second.levels.size == 5 and second.steps == 184_000 and calls == 96_000
}

test "a report that no run like this one could have made panics, whatever the budget" {
  first = rough_growth()
  (earlier, coarsest_steps, words) = each(
    (first, 8, "a different number of steps"),
    (Report { ..first, levels: [] }, 4, "no run could have made"),
    (Report { ..first, steps: 0 }, 4, "no run could have made"),
  )

  goal = Goal { ..usual, budget: each(1, 100_000_000), coarsest_steps }
  sim.allow_panics(1)
  expect tasks.isolated(() => without_calls(goal, earlier)) fails tasks.StopReport(_)
  expect runtime.last_stop() is some(stop) and stop.message.contains(words)
}

fn monthly_barrier(dates: [F64], goal: Goal, earlier: Report?, seed: Int) -> Report {
  var rng = random.new(seed)
  estimate_system_with_dates(
    start: [100.0, 1.0],
    duration: 1.0,
    drift: (_, [price, _]) => [0.05 * price, 0.0],
    noise: (_, [price, _]) => [[0.2 * price], [0.0]],
    dates: dates,
    action: (_, _, [price, alive]) => [price, if price < 95.0 { 0.0 } else { alive }],
    outcome: [price, alive] => (-0.05).exp() * alive * max(price - 100.0, 0.0),
    goal: goal,
    normal: () => rng.normal(),
    earlier: earlier,
  )
}

test "with dates, it's level 0's steps that have to match, and a bad date comes first" {
  months = even_dates(12)
  first = monthly_barrier(months, Goal { ..usual, tolerance: 0.2 }, none, 1)
  twelve = Goal { ..usual, tolerance: 0.05, coarsest_steps: 12 }
  second = monthly_barrier(months, twelve, first, 2)
  expect second.levels[0].steps_per_path == 12 and second.estimate.is_near(7.8309, 0.15)

  thirteen = Goal { ..twelve, coarsest_steps: 13 }
  expect monthly_barrier([0.5, 0.5], thirteen, first, 2) fails BadDate { index: 1 }
  sim.allow_panics(1)
  expect tasks.isolated(() => monthly_barrier(months, thirteen, first, 2)) fails tasks.StopReport(_)
  expect runtime.last_stop() is some(stop) and stop.message.contains("a different number of steps")
}
