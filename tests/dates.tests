// Where dates put the steps, when paths act on them, and which dates are refused.

import mlmc {
  BadDate, BudgetTooSmall, Goal, OutOfBudget, estimate, estimate_system_with_dates,
  estimate_with_dates,
}
import random
import ./problems { even_dates, noiseless, unchanged, until, usual }

test "a step starts on a date, and the report and the budget count the steps that it adds" {
  var times = List<F64>()
  goal = Goal { ..usual, budget: each(100_000_000, 50_000) }
  found = noiseless(0.0, time => {
    times.push(time)
    until(0.44, 1.0, time)
  }, [0.44], unchanged, goal)

  expect times[..3] == [0.0, 0.22, 0.44]
  expect times[3].is_near(0.6267, 0.0001) and times[4].is_near(0.8133, 0.0001)
  expect found.estimate.is_near(0.44, 1e-12)
  expect found.levels.map(level => level.steps_per_path) == [5, 10, 20]
  expect found.steps == 50_000 and times.size == 50_000
}

test "a budget is too small if it won't pay for the steps that dates add" {
  goal = Goal { ..usual, budget: 49_999 }
  expect noiseless(0.0, _ => panic("no step is due"), [0.44], unchanged, goal) fails BudgetTooSmall(
    failure
  ) and "{failure}".contains("10 * pilot_samples * the steps in a path of level 0")

  most = Goal { ..usual, budget: Int.max_value(), coarsest_steps: Int.max_value() }
  expect noiseless(0.0, _ => 0.0, [each(0.0, 0.44, 1.0)], unchanged, most) fails BudgetTooSmall {}
}

test "a date's rounding adds no step" {
  (coarsest_steps, steps) = each((4, 12), (12, 12), (13, 24), (24, 24))
  monthly = noiseless(0.0, _ => 1.0, even_dates(12), unchanged, Goal { ..usual, coarsest_steps })
  expect monthly.levels[0].steps_per_path == steps
}

test "a short period gets a step of its own" {
  expect noiseless(0.0, _ => 1.0, [0.001], unchanged).levels[0].steps_per_path == 5
}

test "an empty list, or idle dates at the two ends, give the report of a run without dates" (
  seed: u32,
) {
  dates = [0.0, 0.7][each(0, 1)..each(1, 2)]
  goal = Goal { ..usual, tolerance: 0.03, coarsest_steps: 3, pilot_samples: 20 }
  var rng = random.new(seed), same = random.new(seed)
  expect estimate_with_dates(
    2.0,
    0.7,
    (t, x) => t - x,
    (t, _) => t,
    dates,
    unchanged,
    x => x * x,
    goal,
    () => rng.normal(),
  ) == estimate(2.0, 0.7, (t, x) => t - x, (t, _) => t, x => x * x, goal, () => same.normal())
}

test "a bad date fails the run before the budget is checked or anything is called" {
  cases: List<(List<F64>, Int)> = [
    ([-0.1], 0),
    ([0.5, 0.5], 1),
    ([0.5, 1.5], 1),
    ([0.5, F64.nan(), 0.2], 1),
    ([0.2, 0.7, 0.6], 2),
  ]

  for (dates, index) in cases {
    expect estimate_with_dates(
      start: 0.0,
      duration: 1.0,
      drift: (_, _) => panic("drift was called"),
      noise: (_, _) => panic("noise was called"),
      dates: dates,
      action: (_, _, _) => panic("action was called"),
      outcome: _ => panic("outcome was called"),
      goal: Goal { ..usual, budget: 1 },
      normal: () => panic("normal was called"),
    ) fails BadDate(failure)
      and failure.index == index
      and "{failure}".contains("index {index}")
  }
}

test "a path acts before its first step, between steps, and before its outcome" {
  var seen = List<(Int, F64, F64)>()
  found = noiseless(1.0, _ => 1.0, [0.0, 0.5, 1.0], (index, date, x) => {
    seen.push((index, date, x))
    2.0 * x + F64(index)
  })

  expect found.estimate == 15.0 and found.steps == 40_000 and seen.size == 15_000
  for call in [(0, 0.0, 1.0), (1, 0.5, 2.5), (2, 1.0, 6.5)] {
    expect seen.count(other => other == call) == 5000
  }
}

test "in no time, a path still acts once" {
  var actions = 0
  found = noiseless(
    1.0,
    _ => 1.0,
    [0.0],
    (index, _, x) => {
      actions += 1
      2.0 * x + F64(index)
    },
    duration: 0.0,
  )

  expect found.estimate == 2.0 and found.steps == 40_000 and actions == 5000
}

// A date in tenths of the duration, and then up to three floats later.
data Mark { tenths: Tenths, nudges: Nudges }
type Tenths = Int where 0 <= it <= 10
type Nudges = Int where 0 <= it <= 3

fn dates_at(marks: [Mark], duration: F64) -> List<F64> {
  var dates = marks.map(mark => {
    var date = F64(mark.tenths) / 10.0 * duration
    for _ in 0..mark.nudges { date = date.nextafter(duration) }
    date
  })

  dates.sort_by(date => date)
  dates.dedup()
  dates
}

// Each path has a clock and counts its actions, so every call can check where that path has got to.
test "no step crosses a date, and every path acts on each one once, in order" (
  marks: List<Mark>,
  extra_steps: Tenths,
  seed: u32,
) {
  duration = each(0.7, 3e9)
  dates = dates_at(marks, duration)
  var rng = random.new(seed), steps = 0, actions = 0, outcomes = 0, numbers = 0
  goal = Goal { tolerance: 1e-9, budget: 5000, coarsest_steps: extra_steps + 1, pilot_samples: 2 }
  found = estimate_system_with_dates(
    start: [0.0; 3],
    duration: duration,
    drift: (time, [clock, count, _]) => {
      steps += 1
      expect F64(dates.count(date => date <= time)) == count
      expect clock.is_near(time, 1e-15 * duration)
      [1.0, 0.0, time / duration / duration]
    },
    noise: (_, _) => [[0.0], [0.0], [0.1 / duration.sqrt()]],
    dates: dates,
    action: (index, date, [clock, count, x]) => {
      actions += 1
      expect F64(index) == count and date == dates[index]
      expect clock.is_near(date, 1e-15 * duration)
      [clock, count + 1.0, x]
    },
    outcome: [clock, count, x] => {
      outcomes += 1
      expect count == F64(dates.size) and clock.is_near(duration, 1e-15 * duration)
      x
    },
    goal: goal,
    normal: () => {
      numbers += 1
      rng.normal()
    },
  ) catch OutOfBudget(failure) {
    failure.report
  }

  expect steps == found.steps and steps <= goal.budget and actions == outcomes * dates.size
  expect outcomes == 2 * found.levels.sum(level => level.samples) - found.levels[0].samples
  expect numbers == found.levels.sum(level => level.samples * level.steps_per_path)
}
