// Keeps many reports of runs whose paths are all alike, to see that they stay small.

import mlmc { Goal, Report }
import ./support/trials { peak_memory }

const goal = Goal { tolerance: 0.1, budget: 100_000_000, pilot_samples: 2 }

// An account earns 3% for thirty years, and gets 0.01 on each of `days`.
fn savings(start: F64, days: [F64], given: Goal, earlier: Report? = none) -> Report {
  mlmc.estimate_with_dates(
    start: start,
    duration: 30.0,
    drift: (_, x) => 0.03 * x,
    noise: (_, _) => 0.0,
    dates: days,
    action: (_, _, x) => x + 0.01,
    outcome: x => x,
    goal: given,
    normal: () => 1.0,
    earlier: earlier,
  )
}

fn daily_savings_are_small() -> Bool {
  days = List.filled_by(10_950, day => F64(day + 1) / 365.0)
  var reports = List<Report>()
  for run in 0..2000 { reports.push(savings(100.0 + 0.001 * F64(run), days, goal)) }

  first = reports[0]
  more = savings(100.0, days, Goal { ..goal, pilot_samples: 3 }, first)
  Console.print("{reports.size} reports of {days.size} dates took {peak_memory()} bytes")
  peak_memory() < 30_000_000
    and first.estimate.is_near(423.534842, 1e-6)
    and first.levels.size == 3
    and first.steps == 219_000
    and more.estimate == first.estimate
    and more.steps == 328_500
}

fn main() -> u8 {
  if daily_savings_are_small() { 0 } else { 1 }
}
