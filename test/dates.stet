// Prices three options that depend on dates, with 100 seeds each. Every run has to succeed.

import mlmc { Goal, Report }
import random { Rng }
import ./support/trials { Trial }

fn call(price: F64) -> F64 { (-0.05).exp() * max(price - 100.0, 0.0) }

fn changing_volatility(goal: Goal, edit rng: Rng) -> Report {
  mlmc.estimate_with_dates(
    start: 100.0,
    duration: 1.0,
    drift: (_, x) => 0.05 * x,
    noise: (time, x) => if time < 0.44 { 0.3 * x } else { 0.15 * x },
    dates: [0.44],
    action: (_, _, x) => x,
    outcome: call,
    goal: goal,
    normal: () => rng.normal(),
  )
}

// A stock, beside a second variable that starts at `first` and is updated at each month's end.
fn monthly(
  first: F64,
  update: fn(F64, F64) -> F64,
  outcome: fn(F64, F64) -> F64,
  goal: Goal,
  edit rng: Rng,
  earlier: Report? = none,
) -> Report {
  mlmc.estimate_system_with_dates(
    start: [100.0, first],
    duration: 1.0,
    drift: (_, [x, _]) => [0.05 * x, 0.0],
    noise: (_, [x, _]) => [[0.2 * x], [0.0]],
    dates: List.filled_by(12, month => F64(month + 1) / 12.0),
    action: (_, _, [x, a]) => [x, update(x, a)],
    outcome: [x, a] => outcome(x, a),
    goal: goal,
    normal: () => rng.normal(),
    earlier: earlier,
  )
}

fn geometric_average(goal: Goal, edit rng: Rng) -> Report {
  monthly(0.0, (x, a) => a + x.ln() / 12.0, (_, a) => call(a.exp()), goal, edit rng)
}

fn barrier(goal: Goal, edit rng: Rng, earlier: Report? = none) -> Report {
  monthly(
    1.0,
    (x, a) => if x < 95.0 { 0.0 } else { a },
    (x, a) => a * call(x),
    goal,
    edit rng,
    earlier,
  )
}

fn barrier_carried_on(goal: Goal, edit rng: Rng) -> Report {
  rough = barrier(Goal { ..goal, tolerance: 0.2 }, edit rng)
  barrier(goal, edit rng, rough)
}

fn main() -> u8 {
  trial = Trial.little_bias
  goal = Goal { tolerance: 0.05, budget: 100_000_000 }
  verdicts = [
    trial.passes("a volatility that changes", 11.5224, goal, changing_volatility),
    trial.passes("a monthly average", 5.9402, goal, geometric_average),
    trial.passes("a monthly barrier", 7.8309, goal, (given, edit rng) => barrier(given, edit rng)),
    trial.passes("that barrier, carried on", 7.8309, goal, barrier_carried_on),
  ]

  if verdicts.has(false) { 1 } else { 0 }
}
