// Compares the errors that many runs report with the errors that they make.

import mlmc { Goal, Report, Tolerance }
import parallel
import random { Rng }
import unix { Process }

// Each row is a way to solve one problem many times, and to judge the error that the runs make.
// That has to be under so many `tolerances`, and between two of the figures that the runs report,
// to within `slack`. All three are root mean squares over the runs.
//
// With little bias, the bias figure is mostly the standard error that's added to it, so the error
// made may be as low as the sampling error.
pub table Trial   | runs: Int | seeding: Seeding | tolerances: F64 | least: Figure?  | most: Figure? {
  honest          | 200       | :streams         | 1.15            | :total_error    | :total_error
  little_bias     | 100       | :seeds           | 1.2             | :sampling_error | :total_error
  carried_on      | 100       | :seeds           | 1.2             | none            | :total_error
  brief           | 20        | :seeds           | 1.2             | none            | none
  brief_and_loose | 20        | :seeds           | 1.25            | none            | none
}

// Run i draws from stream i of seed 1, or from seed i.
pub type Seeding = streams | seeds
pub type Figure = sampling_error | total_error

// A root mean square over 200 runs is itself uncertain by 5%, so this is three standard deviations.
const slack = 1.15

pub fn Trial.passes<E>(
  self,
  name: Str,
  exact: F64,
  goal: Goal,
  solve: pure fn(Goal, edit Rng) -> Report fails E,
) -> Bool fails E {
  @accepts(name, exact, goal, @reports(goal, solve))
}

// Each run has its own generator, so the figures are the same on any number of cores.
pub fn Trial.reports<E>(
  self,
  goal: Goal,
  solve: pure fn(Goal, edit Rng) -> Report fails E,
) -> List<Report> fails E {
  parallel.filled_by(@runs, run => {
    var rng = match @seeding {
      :streams => random.stream(1, run)
      :seeds => random.new(run)
    }

    solve(goal, edit rng)
  })
}

pub fn Trial.accepts(self, name: Str, exact: F64, goal: Goal, reports: [Report]) -> Bool {
  made = root_mean_square(reports, report => report.estimate - exact)
  tolerances = made / goal.tolerance
  reported = Figure.total_error.over(reports) / goal.tolerance
  steps = reports.sum(report => report.steps) / reports.size
  Console.print(
    "{name}: off by {tolerances.to_fixed(2)} tolerances, reported {reported.to_fixed(2)}, in {steps} steps"
  )

  least = @least.map(figure => figure.over(reports)) else 0.0
  most = @most.map(figure => figure.over(reports)) else F64.infinity()
  tolerances < @tolerances and least / slack <= made <= most * slack
}

fn Figure.over(self, reports: [Report]) -> F64 {
  root_mean_square(reports, report => match self {
    :sampling_error => report.sampling_error
    :total_error => report.total_error()
  })
}

fn root_mean_square(reports: [Report], figure: fn(Report) -> F64) -> F64 {
  (reports.sum(report => figure(report).powi(2)) / F64(reports.size)).sqrt()
}

// The default goal, with a budget that's never reached.
pub fn aiming_at(tolerance: Tolerance) -> Goal { Goal { tolerance, budget: 1_000_000_000 } }

pub fn peak_memory() -> Int {
  :ok(_, _, bytes) = Process.resource_usage() else panic("can't read the peak memory")
  bytes
}

pub fn normal_cdf(x: F64) -> F64 { (-x / 2.0.sqrt()).erfc() / 2.0 }

// Geometric Brownian motion from 100, with a drift of 5% and a volatility of 20%, after a year.
pub fn stock(
  outcome: fn(F64) -> F64,
  goal: Goal,
  edit rng: Rng,
  earlier: Report? = none,
) -> Report {
  mlmc.estimate(
    100.0,
    1.0,
    (_, x) => 0.05 * x,
    (_, x) => 0.2 * x,
    outcome,
    goal,
    () => rng.normal(),
    earlier,
  )
}

// Black and Scholes's d2, for that stock.
pub fn d2(strike: F64) -> F64 { ((100.0 / strike).ln() + 0.03) / 0.2 }
