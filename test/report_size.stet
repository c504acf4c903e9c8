// Keeps many reports of runs whose paths are all alike, to see that they stay small.

import mlmc { Goal, OutOfBudget, Report }
import ./support/trials { peak_memory }

const goal = Goal { tolerance: 0.1, budget: 100_000_000, pilot_samples: 2 }

// An account earns 3% for thirty years, and gets 0.01 on each of `days`.
fn savings(start: F64, days: [F64], given: Goal, earlier: Report? = none) -> Report {
  mlmc.estimate_with_dates(
    start: start,
    duration: 30.0,
    drift: (_, x) => 0.03 * x,
    noise: (_, _) => 0.0,
    dates: days,
    action: (_, _, x) => x + 0.01,
    outcome: x => x,
    goal: given,
    normal: () => 1.0,
    earlier: earlier,
  )
}

fn daily_savings_are_small() -> Bool {
  days = List.filled_by(10_950, day => F64(day + 1) / 365.0)
  var reports = List<Report>()
  for run in 0..2000 { reports.push(savings(100.0 + 0.001 * F64(run), days, goal)) }

  first = reports[0]
  more = savings(100.0, days, Goal { ..goal, pilot_samples: 3 }, first)
  Console.print("{reports.size} reports of {days.size} dates took {peak_memory()} bytes")
  peak_memory() < 30_000_000
    and first.estimate.is_near(423.534842, 1e-6)
    and first.levels.size == 3
    and first.steps == 219_000
    and more.estimate == first.estimate
    and more.steps == 328_500
}

// Returns the report so far if the budget runs out.
fn growth<n>(dates: [F64], given: Goal, earlier: Report? = none) -> Report {
  mlmc.estimate_system_with_dates(
    start: [1.0; n],
    duration: 1.0,
    drift: (_, state) => state,
    noise: (_, _) => [[0.0]; n],
    dates: dates,
    action: (_, _, state) => state,
    outcome: state => state[0],
    goal: given,
    normal: () => 1.0,
    earlier: earlier,
  ) catch OutOfBudget(failure) {
    failure.report
  }
}

// The reports are of runs that succeed, that carry on and that run out of budget. Each may take 500
// bytes a level, which is under one for each date of each variable.
fn size_goes_by_levels<n>(date_count: Int) -> Bool {
  dates = List.filled_by(date_count, i => F64(i + 1) / F64(date_count))
  first = growth<n>(dates, goal)
  before = peak_memory()

  var reports = List<Report>()
  for _ in 0..300 {
    reports.push(growth<n>(dates, goal))
    reports.push(growth<n>(dates, Goal { ..goal, pilot_samples: 3 }, first))
    reports.push(growth<n>(dates, Goal { ..goal, tolerance: 1e-9, budget: first.steps }))
  }

  each_level = (peak_memory() - before) / reports.sum(report => report.levels.size)
  Console.print("with {n} variables and {date_count} dates, a level took {each_level} bytes")
  each_level < 500
}

fn main() -> u8 {
  verdicts = [size_goes_by_levels<1>(1000), size_goes_by_levels<1000>(0), daily_savings_are_small()]

  if verdicts.has(false) { 1 } else { 0 }
}
