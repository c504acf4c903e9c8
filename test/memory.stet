// Checks that a run's memory doesn't grow with its samples, or with the steps in a path.

import mlmc { Goal }
import random
import unix { Process }
import ./support/trials { share }

// Each run has over ten million samples, or steps in a path, so keeping a byte for each would show.
const allowed_growth = 2_000_000

fn peak_memory() -> Int {
  :ok(_, _, bytes) = Process.resource_usage() else panic("can't read the peak memory")
  bytes
}

fn main() -> u8 {
  var rng = random.new(1)
  small = Goal { tolerance: 100.0, budget: 1_000_000_000 }
  _ = share(x => x, small, edit rng)
  before = peak_memory()

  many = share(x => x, Goal { ..small, tolerance: 0.007 }, edit rng)
  long = share(x => x, Goal { ..small, coarsest_steps: 3_000_000, pilot_samples: 2 }, edit rng)
  samples = many.levels[0].samples
  steps = long.levels[2].steps_per_path
  growth = peak_memory() - before
  Console.print(
    "{samples} samples and paths of {steps} steps took {growth} more bytes than {before}"
  )
  if growth <= allowed_growth and min(samples, steps) > 10_000_000 { 0 } else { 1 }
}
