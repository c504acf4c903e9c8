// Tries README.md's remedy of raising `pilot_samples`, on problems that the default gets wrong.

import mlmc { Goal }
import ./support/trials { Trial, aiming_at, d2, normal_cdf, stock }

// The default pilot usually misses this event. This one sees it about 100 times.
fn rare_outcome() -> Bool {
  remedy = Goal { ..aiming_at(0.0001), pilot_samples: 220_000 }
  Trial.honest.passes("a chance of 0.00046", normal_cdf(d2(200.0)), remedy, (goal, edit rng) => {
    stock(x => if x > 200.0 { 1.0 } else { 0.0 }, goal, edit rng)
  })
}

// Most of this variance comes from a few huge outcomes. By default, the error is over a third more
// than is reported.
fn heavy_tail() -> Bool {
  remedy = Goal { ..aiming_at(0.13), pilot_samples: 30_000 }
  Trial.honest.passes("a heavy tail", 1.0.exp(), remedy, (goal, edit rng) => {
    mlmc.estimate(1.0, 1.0, (_, _) => 0.0, (_, x) => x, x => x * x, goal, () => rng.normal())
  })
}

fn main() -> u8 {
  verdicts = [rare_outcome(), heavy_tail()]
  if verdicts.has(false) { 1 } else { 0 }
}
