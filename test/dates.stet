// Prices three options that depend on dates, with 100 seeds each. Every run has to succeed.

import mlmc { Goal, Report }
import parallel
import random { Rng }
import ./support/trials { root_mean_square, slack }

fn call(price: F64) -> F64 { (-0.05).exp() * max(price - 100.0, 0.0) }

fn changing_volatility(goal: Goal, edit rng: Rng) -> Report {
  mlmc.estimate_with_dates(
    start: 100.0,
    duration: 1.0,
    drift: (_, x) => 0.05 * x,
    noise: (time, x) => if time < 0.44 { 0.3 * x } else { 0.15 * x },
    dates: [0.44],
    action: (_, _, x) => x,
    outcome: call,
    goal: goal,
    normal: () => rng.normal(),
  )
}

// A share, beside a second variable that starts at `first` and is updated at each month's end.
fn monthly(
  first: F64,
  update: fn(F64, F64) -> F64,
  outcome: fn(F64, F64) -> F64,
  goal: Goal,
  edit rng: Rng,
  earlier: Report? = none,
) -> Report {
  mlmc.estimate_system_with_dates(
    start: [100.0, first],
    duration: 1.0,
    drift: (_, [x, _]) => [0.05 * x, 0.0],
    noise: (_, [x, _]) => [[0.2 * x], [0.0]],
    dates: List.filled_by(12, month => F64(month + 1) / 12.0),
    action: (_, _, [x, a]) => [x, update(x, a)],
    outcome: [x, a] => outcome(x, a),
    goal: goal,
    normal: () => rng.normal(),
    earlier: earlier,
  )
}

fn geometric_average(goal: Goal, edit rng: Rng) -> Report {
  monthly(0.0, (x, a) => a + x.ln() / 12.0, (_, a) => call(a.exp()), goal, edit rng)
}

fn barrier(goal: Goal, edit rng: Rng, earlier: Report? = none) -> Report {
  monthly(
    1.0,
    (x, a) => if x < 95.0 { 0.0 } else { a },
    (x, a) => a * call(x),
    goal,
    edit rng,
    earlier,
  )
}

fn barrier_carried_on(goal: Goal, edit rng: Rng) -> Report {
  rough = barrier(Goal { ..goal, tolerance: 0.2 }, edit rng)
  barrier(goal, edit rng, rough)
}

// These options have little bias, and the bias figure is mostly the standard error that's added to
// it. So the error made should lie between the sampling error and the total that are reported.
fn is_accurate<E>(name: Str, exact: F64, solve: pure fn(Goal, edit Rng) -> Report fails E) -> Bool
    fails E {
  reports = parallel.filled_by(100, seed => {
    var rng = random.new(seed)
    solve(Goal { tolerance: 0.05, budget: 100_000_000 }, edit rng)
  })

  actual = root_mean_square(reports, report => report.estimate - exact)
  sampling = root_mean_square(reports, report => report.sampling_error)
  total = root_mean_square(reports, report => report.total_error())
  Console.print("{name}: off by {actual.to_fixed(4)}, reported {total.to_fixed(4)}")
  actual < 0.06 and sampling / slack <= actual <= total * slack
}

fn main() -> u8 {
  verdicts = [
    is_accurate("a volatility that changes", 11.5224, changing_volatility),
    is_accurate("a monthly average", 5.9402, geometric_average),
    is_accurate("a monthly barrier", 7.8309, (goal, edit rng) => barrier(goal, edit rng)),
    is_accurate("that barrier, carried on", 7.8309, barrier_carried_on),
  ]

  if verdicts.has(false) { 1 } else { 0 }
}
