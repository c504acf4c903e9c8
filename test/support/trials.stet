// Compares the errors that many runs report with the errors that they make.

import mlmc { Goal, Report, Tolerance }
import parallel
import random { Rng }
import unix { Process }

const runs = 200

// A root mean square over 200 runs is itself uncertain by 5%, so this is three standard deviations.
pub const slack = 1.15

// The default goal, with a budget that's never reached.
pub fn aiming_at(tolerance: Tolerance) -> Goal { Goal { tolerance, budget: 1_000_000_000 } }

pub fn peak_memory() -> Int {
  :ok(_, _, bytes) = Process.resource_usage() else panic("can't read the peak memory")
  bytes
}

pub fn normal_cdf(x: F64) -> F64 { (-x / 2.0.sqrt()).erfc() / 2.0 }

// Geometric Brownian motion from 100, with a drift of 5% and a volatility of 20%, after a year.
pub fn share(
  outcome: fn(F64) -> F64,
  goal: Goal,
  edit rng: Rng,
  earlier: Report? = none,
) -> Report {
  mlmc.estimate(
    100.0,
    1.0,
    (_, x) => 0.05 * x,
    (_, x) => 0.2 * x,
    outcome,
    goal,
    () => rng.normal(),
    earlier,
  )
}

// Black and Scholes's d2, for that share.
pub fn d2(strike: F64) -> F64 { ((100.0 / strike).ln() + 0.03) / 0.2 }

pub fn root_mean_square(reports: [Report], figure: fn(Report) -> F64) -> F64 {
  (reports.sum(report => figure(report).powi(2)) / F64(reports.size)).sqrt()
}

pub fn is_honest<E>(
  name: Str,
  exact: F64,
  goal: Goal,
  solve: pure fn(Goal, edit Rng) -> Report fails E,
) -> Bool fails E {
  // Each run has its own stream, so the figures are the same on any number of cores.
  reports = parallel.filled_by(runs, run => {
    var rng = random.stream(1, run)
    solve(goal, edit rng)
  })

  actual = root_mean_square(reports, report => report.estimate - exact) / goal.tolerance
  reported = root_mean_square(reports, report => report.total_error()) / goal.tolerance
  steps = reports.sum(report => report.steps) / runs
  Console.print(
    "{name}: off by {actual.to_fixed(2)} tolerances, reported {reported.to_fixed(2)}, in {steps} steps"
  )
  actual <= slack and reported / slack <= actual <= reported * slack
}
