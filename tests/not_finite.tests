// A number that's infinite or NaN fails the run with NotFinite, and nothing can hide it.

import mlmc { Goal, NotFinite, Report, estimate, estimate_system, estimate_system_with_dates }
import ./problems { even_dates, noiseless, until, usual }

test "a number that isn't finite fails the run, wherever it comes from" {
  var inputs = [1.0; 5]
  inputs[each(0..5)] = each(F64.nan(), F64.infinity())
  [start, drift, noise, outcome, normal] = inputs
  goal = Goal { tolerance: 0.1, budget: 1_000_000 }
  expect estimate(
    start,
    1.0,
    (_, _) => drift,
    (_, _) => noise,
    _ => outcome,
    goal,
    () => normal,
  ) fails NotFinite { level: 0 }
}

test "a path that blows up fails the run, even if the outcome would hide it" {
  goal = Goal { tolerance: 0.1, budget: 1_000_000 }
  expect estimate(
    10.0,
    1.0,
    (_, x) => -x * x * x,
    (_, _) => 0.0,
    _ => 1.0,
    goal,
    () => 0.0,
  ) fails NotFinite { level: 1 }
}

test "a system fails if just one variable blows up, even one that the outcome ignores" {
  var rates = [0.0; 3]
  rates[each(0..3)] = each(F64.max_value(), -F64.max_value(), F64.nan())
  expect estimate_system(
    start: [0.0; 3],
    duration: 2.0,
    drift: (_, _) => rates,
    noise: (_, _) => [[0.0]; 3],
    outcome: _ => 1.0,
    goal: Goal { tolerance: 0.1, budget: 1_000_000 },
    normal: () => 0.0,
  ) fails NotFinite { level: 0 }
}

test "a path that reaches a date blown up fails the run, and doesn't act" {
  rate = each(F64.infinity(), -F64.infinity(), F64.nan())
  var actions = 0
  expect noiseless(0.0, t => until(0.5, rate, t), [0.5], (_, _, _) => {
    actions += 1
    0.0
  }) fails NotFinite { level: 0 }

  expect actions == 0
}

test "a path that leaves a date blown up fails the run, and doesn't act again" {
  bad = each(F64.nan(), F64.infinity())
  var seen = List<Int>()
  expect noiseless(0.0, _ => 0.0, [0.25, 0.5], (index, _, _) => {
    seen.push(index)
    if index == 0 { bad } else { 0.0 }
  }) fails NotFinite { level: 0 }

  expect seen == [0]
}

// There are three dates, and two samples at each level. So level 0 makes 6 calls and the others 12.
test "one variable that any one action blows up fails the run at that level" {
  (bad_call, variable) = (each(0..30), each(0, 1))
  var calls = 0
  expect estimate_system_with_dates(
    start: [0.0; 2],
    duration: 1.0,
    drift: (_, _) => [0.0; 2],
    noise: (_, _) => [[0.0]; 2],
    dates: [0.0, 0.5, 1.0],
    action: (_, _, state) => {
      if state != [0.0; 2] { panic("the action was given {state}") }
      var next = [0.0; 2]
      if calls == bad_call { next[variable] = F64.infinity() }
      calls += 1
      next
    },
    outcome: _ => 1.0,
    goal: Goal { ..usual, pilot_samples: 2 },
    normal: () => 1.0,
  ) fails NotFinite { level } and level == (bad_call + 6) / 12
}

// x falls from 10 to 8 and rises again. Each date lowers the second variable to x, if that's less.
fn running_minimum(from: F64) -> Report {
  estimate_system_with_dates(
    start: [10.0, from],
    duration: 1.0,
    drift: (time, _) => [if time < 0.5 { -4.0 } else { 4.0 }, 0.0],
    noise: (_, _) => [[0.0]; 2],
    dates: even_dates(4),
    action: (_, _, [x, least]) => [x, min(x, least)],
    outcome: [_, least] => least,
    goal: Goal { ..usual, tolerance: 0.1 },
    normal: () => 1.0,
  )
}

test "a running minimum can start at the largest float, but not at infinity" {
  found = running_minimum(F64.max_value())
  expect found.estimate == 8.0 and found.total_error() == 0.0 and found.steps == 40_000

  message = "a sample at level 0 isn't finite, or is too large to square or to add to the estimate"
  expect running_minimum(F64.infinity()) fails NotFinite(failure) and "{failure}" == message
}

// Level 0's paths end at 0.375, and level 1's fine paths at 0.4375. Both levels' means are finite,
// but their sum rounds up to infinity. The smaller tolerance is also out of budget.
test "a run fails if its means add up to infinity" {
  goal =
    each(Goal { tolerance: 1e308, budget: 100_000_000 }, Goal { tolerance: 1.0, budget: 40_000 })

  expect estimate(
    start: 0.0,
    duration: 1.0,
    drift: (time, _) => time,
    noise: (_, _) => 0.0,
    outcome: x => if x < 0.4 { 3e307 } else { F64.max_value() },
    goal: goal,
    normal: () => 0.0,
  ) fails NotFinite { level: 1 }
}
