// The goal and the problems that several subjects' tests share.

import mlmc { Goal, Report, TimeSpan, estimate, estimate_with_dates }
import random

pub const usual = Goal { tolerance: 0.005, budget: 100_000_000 }

// A stock that follows Black and Scholes's model for a year. `steps` counts the drift's calls.
pub fn stock(outcome: fn(F64) -> F64, goal: Goal, seed: Int, edit steps: Int) -> Report {
  var rng = random.new(seed)
  estimate(
    start: 100.0,
    duration: 1.0,
    drift: (_, price) => {
      steps += 1
      0.05 * price
    },
    noise: (_, price) => 0.2 * price,
    outcome: outcome,
    goal: goal,
    normal: () => rng.normal(),
  )
}

// A call option on that stock. Black and Scholes's formula gives 10.4506.
pub fn call_price(goal: Goal, seed: Int, edit steps: Int) -> Report {
  stock(price => (-0.05).exp() * max(price - 100.0, 0.0), goal, seed, edit steps)
}

// A walk from 0 with no drift, whose end is standard normal.
pub fn random_walk(
  outcome: fn(F64) -> F64,
  goal: Goal,
  normal: fn() -> F64,
  earlier: Report? = none,
) -> Report {
  estimate(0.0, 1.0, (_, _) => 0.0, (_, _) => 1.0, outcome, goal, normal, earlier)
}

// Adds up a drift that depends only on the time, from 0 to 1, with no noise.
pub fn area_under(drift: fn(F64) -> F64, goal: Goal) -> Report {
  estimate(0.0, 1.0, (time, _) => drift(time), (_, _) => 0.0, x => x, goal, () => 0.0)
}

// With n steps, this ends at (1 + 1/n)^n. `calls` counts the drift's.
pub fn growth(goal: Goal, earlier: Report?, edit calls: Int) -> Report {
  calls = 0
  estimate(
    1.0,
    1.0,
    (_, x) => {
      calls += 1
      x
    },
    (_, _) => 0.0,
    x => x,
    goal,
    () => 1.0,
    earlier,
  )
}

pub fn rough_growth() -> Report {
  var calls = 0
  growth(Goal { ..usual, tolerance: 0.1 }, none, edit calls)
}

// Carries on in a run that mustn't call any of the user's functions.
pub fn without_calls(goal: Goal, earlier: Report) -> Report {
  estimate(
    start: 0.0,
    duration: 1.0,
    drift: (_, _) => panic("drift was called"),
    noise: (_, _) => panic("noise was called"),
    outcome: _ => panic("outcome was called"),
    goal: goal,
    normal: () => panic("normal was called"),
    earlier: earlier,
  )
}

// Estimates x, in an equation that has dates and no noise.
pub fn noiseless(
  start: F64,
  drift: fn(F64) -> F64,
  dates: [F64],
  action: fn(Int, F64, F64) -> F64,
  goal: Goal = usual,
  duration: TimeSpan = 1.0,
) -> Report {
  estimate_with_dates(
    start,
    duration,
    (t, _) => drift(t),
    (_, _) => 0.0,
    dates,
    action,
    x => x,
    goal,
    () => 1.0,
  )
}

// These are k / count, for k from 1 to count.
pub fn even_dates(count: Int) -> List<F64> { List.filled_by(count, k => F64(k + 1) / F64(count)) }

pub fn unchanged(_index: Int, _date: F64, x: F64) -> F64 { x }

pub fn until(stop: F64, rate: F64, time: F64) -> F64 {
  if time < stop { rate } else { 0.0 }
}
