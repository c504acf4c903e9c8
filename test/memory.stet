// Checks that a run's memory doesn't grow with its samples, or with the steps between dates.

import mlmc { Goal, Report }
import random
import ./support/trials { peak_memory, stock }

// Each run has over ten million samples, or steps in a path, so keeping a byte for each would show.
const allowed_growth = 2_000_000

// A stock's average price on some dates.
fn average_on(dates: [F64], years: F64, goal: Goal, edit rng: random.Rng) -> Report {
  mlmc.estimate_system_with_dates(
    start: [100.0, 0.0],
    duration: years,
    drift: (_, _) => [0.0, 0.0],
    noise: (_, [price, _]) => [[0.05 * price], [0.0]],
    dates: dates,
    action: (_, _, [price, total]) => [price, total + price],
    outcome: [_, total] => total / F64(dates.size),
    goal: goal,
    normal: () => rng.normal(),
  )
}

// These runs have ten million steps between two dates, and fifty million actions.
fn is_lean_with_dates(goal: Goal, edit rng: random.Rng) -> Bool {
  days = List.filled_by(30 * 365, day => F64(day + 1) / 365.0)
  before = peak_memory()
  _ = average_on(
    [0.05, 0.95],
    1.0,
    Goal { ..goal, coarsest_steps: 3_000_000, pilot_samples: 2 },
    edit rng,
  )
  long_growth = peak_memory() - before

  daily = average_on(days, 30.0, goal, edit rng)
  growth = peak_memory() - before
  Console.print("long periods took {long_growth} more bytes, and {days.size} dates {growth}")
  long_growth <= allowed_growth
    and growth <= allowed_growth + 200 * days.size
    and daily.steps == 10 * 1000 * days.size
    and daily.estimate.is_near(100.0, 3.0 * daily.total_error())
}

fn main() -> u8 {
  var rng = random.new(1)
  small = Goal { tolerance: 100.0, budget: 1_000_000_000 }
  _ = stock(x => x, small, edit rng)
  before = peak_memory()

  many = stock(x => x, Goal { ..small, tolerance: 0.007 }, edit rng)
  long = stock(x => x, Goal { ..small, coarsest_steps: 3_000_000, pilot_samples: 2 }, edit rng)
  samples = many.levels[0].samples
  steps = long.levels[2].steps_per_path
  growth = peak_memory() - before
  Console.print(
    "{samples} samples and paths of {steps} steps took {growth} more bytes than {before}"
  )
  is_lean = growth <= allowed_growth and min(samples, steps) > 10_000_000
  if is_lean and is_lean_with_dates(small, edit rng) { 0 } else { 1 }
}
