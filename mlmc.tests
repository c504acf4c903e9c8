import random
import runtime
import sim
import tasks
import ./tests/problems {
  area_under, call_price, even_dates, growth, noiseless, rough_growth, unchanged, until, usual,
  without_calls,
}

test "it prices an option with many coarse paths and few fine ones" {
  var steps = 0
  price = call_price(Goal { tolerance: 0.1, budget: 10_000_000 }, 1, edit steps)
  expect price.estimate.is_near(10.4506, 0.2) and price.total_error() <= 0.1
  expect price.levels[0].samples > 10 * price.levels[1].samples
  expect price.steps == steps
}

test "the same random numbers give the same report" {
  var steps = 0
  goal = Goal { tolerance: 0.3, budget: 10_000_000 }
  first = call_price(goal, 7, edit steps)
  expect call_price(goal, 7, edit steps) == first
  expect call_price(goal, 8, edit steps) != first
}

test "the steps that are really taken fit the budget" (seed: u32, spare: u16) {
  var steps = 0
  goal = Goal { tolerance: 1e-6, budget: 2000 + Int(spare), pilot_samples: 50 }
  expect call_price(goal, seed, edit steps) fails OutOfBudget(failure)
    and failure.report.steps == steps

  expect steps <= goal.budget
}

// This is the pilot that it takes to see a chance of 0.00046 about 100 times.
test "every level gets the whole of a huge pilot" {
  goal = Goal { tolerance: 0.01, budget: 2_200_000, coarsest_steps: 1, pilot_samples: 220_000 }
  found = estimate(0.0, 1.0, (_, _) => 2.0, (_, _) => 0.0, x => x, goal, () => 1.0)
  expect found.levels.map(level => level.samples) == [220_000, 220_000, 220_000]
  expect found.steps == 2_200_000
}

test "a goal and a duration are held to their ranges" {
  for bad in [-1e-300, F64.infinity(), F64.nan()] {
    expect Tolerance.of(bad) is none and TimeSpan.of(bad) is none and WeakOrder.of(bad) is none
  }

  expect Tolerance.of(1e-150) is not none and Tolerance.of(9e-151) is none
  expect WeakOrder.of(0.0) is none and WeakOrder.of(1.0.nextafter(2.0)) is none
  expect PilotSamples.of(2) is not none and PilotSamples.of(1) is none
  expect Steps.of(1) is not none and Steps.of(0) is none
}

test "in no time, nothing moves" {
  goal = Goal { tolerance: 1e-150, budget: Int.max_value() }
  still = estimate(3.0, 0.0, (_, x) => x, (_, x) => x, x => x * x, goal, () => 1.0)
  expect still.estimate == 9.0 and still.total_error() == 0.0
}

test "variables that share a source of noise are correlated" {
  var rng = random.new(1)
  covariance = estimate_system(
    start: [0.0, 0.0],
    duration: 2.0,
    drift: (_, _) => [0.0, 0.0],
    noise: (_, _) => [[1.0, 0.0], [0.6, 0.8]],
    outcome: [x, y] => x * y,
    goal: Goal { tolerance: 0.03, budget: 10_000_000 },
    normal: () => rng.normal(),
  )

  expect covariance.estimate.is_near(1.2, 0.06)

  // Euler's method is exact here, so paths that share their noise end in the same place.
  expect covariance.levels[1..].all(level => level.variance < 1e-25)
}

// The next tests show the signs, or the lack of them, of a goal that doesn't suit its problem.
// test/remedies.stet tries the remedies.
test "steps that are unstable show as huge variances" {
  var rng = random.new(1)
  goal = Goal { tolerance: 0.02, budget: 100_000 }
  expect estimate(
    2.0,
    20.0,
    (_, x) => -x,
    (_, _) => 1.0,
    x => x * x,
    goal,
    () => rng.normal(),
  ) fails OutOfBudget(failure) and failure.report.levels[0].variance > 1e9
}

// The chance is 0.1587. These paths swing ever wider, so half of them end above any rate.
test "steps that are unstable can show nothing if the outcome is bounded" {
  var rng = random.new(2027)
  chance = estimate(
    start: 0.03,
    duration: 30.0,
    drift: (_, rate) => 2.0 * (0.03 - rate),
    noise: (_, _) => 0.02,
    outcome: rate => if rate > 0.04 { 1.0 } else { 0.0 },
    goal: Goal { tolerance: 0.01, budget: 100_000_000 },
    normal: () => rng.normal(),
  )

  expect chance.estimate.is_near(0.506, 0.001) and chance.steps == 1_418_164
  expect chance.levels.all(level => level.variance < 0.4)
  expect chance.levels[1..].all(level => level.mean.abs() < 0.004)
}

test "a weak order that's too high shows as means that fall by less than half" {
  goal = Goal { tolerance: 0.06, budget: 100_000, pilot_samples: 2 }
  area = area_under(t => 0.5 / (1.0 - t).sqrt(), goal)
  for i in 2..area.levels.size { expect area.levels[i].mean > 0.6 * area.levels[i - 1].mean }
}

// The default goal can mislead on the last three problems too, so each uses README.md's remedy.

// By default, any stop from 0.44 to 0.5 is taken for 0.5, with errors of 0.
test "a jump is measured rightly if a step of level 0 starts there" {
  stop = F64(each(0..=100)) / 100.0
  goal = Goal { tolerance: 0.001, budget: 1_000_000, coarsest_steps: 100, pilot_samples: 2 }
  distance = area_under(time => until(stop, 1.0, time), goal)
  expect distance.estimate.is_near(stop, distance.bias + 1e-12)
}

// By default, the error is 1.6 tolerances, and over twice what's reported.
test "a lower weak order covers the bias where the corrections change sign" {
  goal = Goal { tolerance: 0.0014, budget: 1_000_000, pilot_samples: 2, weak_order: 0.5 }
  area = area_under(t => t * (t - 0.906), goal)
  expect area.levels[1].mean * area.levels[2].mean < 0.0
  expect area.estimate.is_near(1.0 / 3.0 - 0.906 / 2.0, area.bias)
}

test "a step starts on a date, and the report and the budget count the steps that it adds" {
  var times = List<F64>()
  goal = Goal { ..usual, budget: each(100_000_000, 50_000) }
  found = noiseless(0.0, time => {
    times.push(time)
    until(0.44, 1.0, time)
  }, [0.44], unchanged, goal)

  expect times[..3] == [0.0, 0.22, 0.44]
  expect times[3].is_near(0.6267, 0.0001) and times[4].is_near(0.8133, 0.0001)
  expect found.estimate.is_near(0.44, 1e-12)
  expect found.levels.map(level => level.steps_per_path) == [5, 10, 20]
  expect found.steps == 50_000 and times.size == 50_000
}

test "a budget is too small if it won't pay for the steps that dates add" {
  goal = Goal { ..usual, budget: 49_999 }
  expect noiseless(0.0, _ => panic("no step is due"), [0.44], unchanged, goal) fails BudgetTooSmall(
    failure
  ) and "{failure}".contains("10 * pilot_samples * the steps in a path of level 0")

  most = Goal { ..usual, budget: Int.max_value(), coarsest_steps: Int.max_value() }
  expect noiseless(0.0, _ => 0.0, [each(0.0, 0.44, 1.0)], unchanged, most) fails BudgetTooSmall {}
}

test "a date's rounding adds no step" {
  (coarsest_steps, steps) = each((4, 12), (12, 12), (13, 24), (24, 24))
  monthly = noiseless(0.0, _ => 1.0, even_dates(12), unchanged, Goal { ..usual, coarsest_steps })
  expect monthly.levels[0].steps_per_path == steps
}

test "a short period gets a step of its own" {
  expect noiseless(0.0, _ => 1.0, [0.001], unchanged).levels[0].steps_per_path == 5
}

test "a path acts before its first step, between steps, and before its outcome" {
  var seen = List<(Int, F64, F64)>()
  found = noiseless(1.0, _ => 1.0, [0.0, 0.5, 1.0], (index, date, x) => {
    seen.push((index, date, x))
    2.0 * x + F64(index)
  })

  expect found.estimate == 15.0 and found.steps == 40_000 and seen.size == 15_000
  for call in [(0, 0.0, 1.0), (1, 0.5, 2.5), (2, 1.0, 6.5)] {
    expect seen.count(other => other == call) == 5000
  }
}

test "in no time, a path still acts once" {
  var actions = 0
  found = noiseless(
    1.0,
    _ => 1.0,
    [0.0],
    (index, _, x) => {
      actions += 1
      2.0 * x + F64(index)
    },
    duration: 0.0,
  )

  expect found.estimate == 2.0 and found.steps == 40_000 and actions == 5000
}

test "a bad date fails the run before the budget is checked or anything is called" {
  cases: List<(List<F64>, Int)> = [
    ([-0.1], 0),
    ([0.5, 0.5], 1),
    ([0.5, 1.5], 1),
    ([0.5, F64.nan(), 0.2], 1),
    ([0.2, 0.7, 0.6], 2),
  ]

  for (dates, index) in cases {
    expect estimate_with_dates(
      start: 0.0,
      duration: 1.0,
      drift: (_, _) => panic("drift was called"),
      noise: (_, _) => panic("noise was called"),
      dates: dates,
      action: (_, _, _) => panic("action was called"),
      outcome: _ => panic("outcome was called"),
      goal: Goal { ..usual, budget: 1 },
      normal: () => panic("normal was called"),
    ) fails BadDate(failure)
      and failure.index == index
      and "{failure}".contains("index {index}")
  }
}

test "an empty list, or idle dates at the two ends, give the report of a run without dates" (
  seed: u32,
) {
  dates = [0.0, 0.7][each(0, 1)..each(1, 2)]
  goal = Goal { ..usual, tolerance: 0.03, coarsest_steps: 3, pilot_samples: 20 }
  var rng = random.new(seed), same = random.new(seed)
  expect estimate_with_dates(
    2.0,
    0.7,
    (t, x) => t - x,
    (t, _) => t,
    dates,
    unchanged,
    x => x * x,
    goal,
    () => rng.normal(),
  ) == estimate(2.0, 0.7, (t, x) => t - x, (t, _) => t, x => x * x, goal, () => same.normal())
}

// A date in tenths of the duration, and then up to three floats later.
data Mark { tenths: Tenths, nudges: Nudges }
type Tenths = Int where 0 <= it <= 10
type Nudges = Int where 0 <= it <= 3

fn dates_at(marks: [Mark], duration: F64) -> List<F64> {
  var dates = marks.map(mark => {
    var date = F64(mark.tenths) / 10.0 * duration
    for _ in 0..mark.nudges { date = date.nextafter(duration) }
    date
  })

  dates.sort_by(date => date)
  dates.dedup()
  dates
}

// Each path has a clock and counts its actions, so every call can check where that path has got to.
test "no step crosses a date, and every path acts on each one once, in order" (
  marks: List<Mark>,
  extra_steps: Tenths,
  seed: u32,
) {
  duration = each(0.7, 3e9)
  dates = dates_at(marks, duration)
  var rng = random.new(seed), steps = 0, actions = 0, outcomes = 0, numbers = 0
  goal = Goal { tolerance: 1e-9, budget: 5000, coarsest_steps: extra_steps + 1, pilot_samples: 2 }
  found = estimate_system_with_dates(
    start: [0.0; 3],
    duration: duration,
    drift: (time, [clock, count, _]) => {
      steps += 1
      expect F64(dates.count(date => date <= time)) == count
      expect clock.is_near(time, 1e-15 * duration)
      [1.0, 0.0, time / duration / duration]
    },
    noise: (_, _) => [[0.0], [0.0], [0.1 / duration.sqrt()]],
    dates: dates,
    action: (index, date, [clock, count, x]) => {
      actions += 1
      expect F64(index) == count and date == dates[index]
      expect clock.is_near(date, 1e-15 * duration)
      [clock, count + 1.0, x]
    },
    outcome: [clock, count, x] => {
      outcomes += 1
      expect count == F64(dates.size) and clock.is_near(duration, 1e-15 * duration)
      x
    },
    goal: goal,
    normal: () => {
      numbers += 1
      rng.normal()
    },
  ) catch OutOfBudget(failure) {
    failure.report
  }

  expect steps == found.steps and steps <= goal.budget and actions == outcomes * dates.size
  expect outcomes == 2 * found.levels.sum(level => level.samples) - found.levels[0].samples
  expect numbers == found.levels.sum(level => level.samples * level.steps_per_path)
}

// This is README.md's remedy for a jump at a set time.
test "a jump is measured rightly if there's a date on it" {
  stop = F64(each(0..=100)) / 100.0
  goal = Goal { ..usual, pilot_samples: 2 }
  distance = noiseless(0.0, time => until(stop, 1.0, time), [stop], unchanged, goal)
  expect distance.estimate.is_near(stop, 1e-12)
}

test "a run that carries on takes only the steps that the earlier one didn't" {
  first = rough_growth()
  expect first.levels.size == 4 and first.steps == 88_000 and first.estimate.is_near(2.676990, 1e-6)

  var calls = 0
  goal = Goal { ..usual, tolerance: 0.01 }
  second = growth(goal, first, edit calls)
  expect second.levels.map(level => level.samples) == [1000; 7]
  expect second.steps == 760_000 and second.estimate.is_near(2.712992, 1e-6) and calls == 672_000
  expect second == growth(goal, none, edit calls)
}

test "the budget includes the earlier steps, and a run that's out of it can be carried on in turn" {
  first = rough_growth()
  goal = Goal { ..usual, tolerance: 0.01 }
  expect without_calls(Goal { ..goal, budget: 87_999 }, first) fails BudgetTooSmall(failure)
    and "{failure}".contains("the earlier report's steps")

  expect without_calls(Goal { ..goal, budget: 88_000 }, first) fails OutOfBudget { report }
    and report == first

  var calls = 0
  second = growth(goal, first, edit calls)
  expect growth(Goal { ..goal, budget: 759_999 }, first, edit calls) fails OutOfBudget { report }
    and report.levels.size == 6
    and report.steps == 376_000
    and growth(Goal { ..goal, budget: 760_000 }, report, edit calls) == second

  expect calls == 384_000
}

test "a larger pilot tops up every earlier level, and the budget has to pay for that" {
  first = rough_growth()
  goal = Goal { tolerance: 0.1, budget: 132_000, pilot_samples: 1500 }
  var calls = 0
  expect growth(goal, first, edit calls).levels.map(level => level.samples) == [1500; 4]
  expect calls == 44_000
  expect without_calls(Goal { ..goal, budget: 131_999 }, first) fails BudgetTooSmall {}
  expect without_calls(Goal { ..goal, pilot_samples: 2 }, first) == first

  most = Goal { ..goal, budget: Int.max_value(), pilot_samples: Int.max_value() }
  expect without_calls(most, first) fails BudgetTooSmall {}
}

test "a large earlier pilot doesn't add to the steps that a new goal takes" {
  var calls = 0
  first = growth(Goal { ..usual, tolerance: 0.1, pilot_samples: 100_000 }, none, edit calls)
  expect first.levels.size == 4 and first.steps == 8_800_000

  goal = Goal { tolerance: 0.01, budget: 9_472_000 }
  second = growth(goal, first, edit calls)
  expect second.levels[4..].map(level => level.samples) == [1000; 3] and calls == 672_000
  expect second.steps == 9_472_000 and second.estimate.is_near(2.712992, 1e-6)
  for budget in [13_800_000, 100_000_000] {
    expect growth(Goal { ..goal, budget }, first, edit calls) == second and calls == 672_000
  }

  expect growth(Goal { ..goal, budget: 9_471_999 }, first, edit calls) fails OutOfBudget { report }
    and report.levels.size == 6
    and report.steps == 9_088_000
    and growth(goal, report, edit calls) == second
}

test "a report that no run like this one could have made panics, whatever the budget" {
  first = rough_growth()
  (earlier, coarsest_steps, words) = each(
    (first, 8, "a different number of steps"),
    (Report { ..first, levels: [] }, 4, "no run could have made"),
    (Report { ..first, steps: 0 }, 4, "no run could have made"),
  )

  goal = Goal { ..usual, budget: each(1, 100_000_000), coarsest_steps }
  sim.allow_panics(1)
  expect tasks.isolated(() => without_calls(goal, earlier)) fails tasks.StopReport(_)
  expect runtime.last_stop() is some(stop) and stop.message.contains(words)
}

fn rebuilt(report: Report) -> Report {
  Report {
    estimate: 0.0,
    sampling_error: 0.0,
    bias: 0.0,
    steps: report.steps,
    levels: report.levels,
  }
}

test "a table and its steps are enough to carry on from, but not to believe a variance of 0" {
  var steps = 0
  goal = Goal { ..usual, tolerance: 1.0 }
  noisy = call_price(goal, 1, edit steps)
  expect without_calls(goal, rebuilt(noisy)) == noisy
  expect without_calls(goal, rebuilt(rough_growth())) fails NoVariance { report }
    and report == Report { ..rough_growth(), are_paths_alike: false }
}

// Euler's method is exact here, so two outcomes in a row that agree are a pair's, and not level
// 0's.
test "a level's figures are those of its outcomes in both runs together" {
  var rng = random.new(1), outcomes = List<F64>(), earlier: Report? = none
  for tolerance in [0.05, 0.005] {
    before = outcomes.size
    found = estimate(
      start: 0.0,
      duration: 1.0,
      drift: (_, _) => 0.0,
      noise: (_, _) => 1.0,
      outcome: x => {
        is_pair = outcomes.last() is some(previous) and previous.is_near(x, 1e-13)
        if is_pair { _ = outcomes.pop() } else { outcomes.push(x) }
        x
      },
      goal: Goal { ..usual, tolerance },
      normal: () => rng.normal(),
      earlier: earlier,
    )

    mean = outcomes.sum() / F64(outcomes.size)
    variance = outcomes.sum(x => (x - mean) * (x - mean)) / F64(outcomes.size - 1)
    level = found.levels[0]
    expect level.samples == outcomes.size and outcomes.size > before
    expect level.mean.is_near(mean, 1e-9) and level.variance.is_near(variance, 1e-9)
    earlier = found
  }
}

fn monthly_barrier(dates: [F64], goal: Goal, earlier: Report?, seed: Int) -> Report {
  var rng = random.new(seed)
  estimate_system_with_dates(
    start: [100.0, 1.0],
    duration: 1.0,
    drift: (_, [price, _]) => [0.05 * price, 0.0],
    noise: (_, [price, _]) => [[0.2 * price], [0.0]],
    dates: dates,
    action: (_, _, [price, alive]) => [price, if price < 95.0 { 0.0 } else { alive }],
    outcome: [price, alive] => (-0.05).exp() * alive * max(price - 100.0, 0.0),
    goal: goal,
    normal: () => rng.normal(),
    earlier: earlier,
  )
}

test "with dates, it's level 0's steps that have to match, and a bad date comes first" {
  months = even_dates(12)
  first = monthly_barrier(months, Goal { ..usual, tolerance: 0.2 }, none, 1)
  twelve = Goal { ..usual, tolerance: 0.05, coarsest_steps: 12 }
  second = monthly_barrier(months, twelve, first, 2)
  expect second.levels[0].steps_per_path == 12 and second.estimate.is_near(7.8309, 0.15)

  thirteen = Goal { ..twelve, coarsest_steps: 13 }
  expect monthly_barrier([0.5, 0.5], thirteen, first, 2) fails BadDate { index: 1 }
  sim.allow_panics(1)
  expect tasks.isolated(() => monthly_barrier(months, thirteen, first, 2)) fails tasks.StopReport(_)
  expect runtime.last_stop() is some(stop) and stop.message.contains("a different number of steps")
}
