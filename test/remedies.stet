// The default goal doesn't suit these problems. Each is solved with the remedy that README.md gives
// for its kind, and then its error figures have to be honest.

import math { tau }
import mlmc { Goal }
import ./support/trials { Trial, aiming_at }

// Euler's method is only stable here with steps shorter than 2.
fn unstable_steps() -> Bool {
  remedy = Goal { ..aiming_at(0.02), coarsest_steps: 64 }
  Trial.honest.passes("a long pull toward zero", 0.5, remedy, (goal, edit rng) => {
    mlmc.estimate(2.0, 20.0, (_, x) => -x, (_, _) => 1.0, x => x * x, goal, () => rng.normal())
  })
}

// By default, every step of the first three levels starts on a crest, and a run is off by 16.
fn fast_change() -> Bool {
  remedy = Goal { ..aiming_at(0.01), coarsest_steps: 128 }
  Trial.honest.passes("sixteen waves of drift", 0.0, remedy, (goal, edit rng) => {
    mlmc.estimate(
      0.0,
      16.0,
      (t, _) => (tau * t).cos(),
      (_, _) => 0.1,
      x => x,
      goal,
      () => rng.normal(),
    )
  })
}

// Most of this variance comes from a few huge outcomes. By default, the error is over a third more
// than is reported.
fn heavy_tail() -> Bool {
  remedy = Goal { ..aiming_at(0.13), pilot_samples: 30_000 }
  Trial.honest.passes("a heavy tail", 1.0.exp(), remedy, (goal, edit rng) => {
    mlmc.estimate(1.0, 1.0, (_, _) => 0.0, (_, x) => x, x => x * x, goal, () => rng.normal())
  })
}

// The drift has no bound near the end, so the bias only shrinks as the root of the step size. By
// default, the error is over twice what's reported.
fn slow_convergence() -> Bool {
  remedy = Goal { ..aiming_at(0.06), weak_order: 0.5 }
  Trial.honest.passes("a drift with a spike", 1.0, remedy, (goal, edit rng) => {
    mlmc.estimate(
      0.0,
      1.0,
      (t, _) => 0.5 / (1.0 - t).sqrt(),
      (_, x) => 0.5 * x,
      x => x,
      goal,
      () => rng.normal(),
    )
  })
}

fn main() -> u8 {
  verdicts = [unstable_steps(), fast_change(), heavy_tail(), slow_convergence()]
  if verdicts.has(false) { 1 } else { 0 }
}
