// Tries README.md's remedy of lowering `weak_order`, on a problem that the default gets wrong.

import mlmc { Goal }
import ./support/trials { Trial, aiming_at }

// The drift has no bound near the end, so the bias only shrinks as the root of the step size. By
// default, the error is over twice what's reported.
fn slow_convergence() -> Bool {
  remedy = Goal { ..aiming_at(0.06), weak_order: 0.5 }
  Trial.honest.passes("a drift with a spike", 1.0, remedy, (goal, edit rng) => {
    mlmc.estimate(
      0.0,
      1.0,
      (t, _) => 0.5 / (1.0 - t).sqrt(),
      (_, x) => 0.5 * x,
      x => x,
      goal,
      () => rng.normal(),
    )
  })
}

fn main() -> u8 {
  if slow_convergence() { 0 } else { 1 }
}
