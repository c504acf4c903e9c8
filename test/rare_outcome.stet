// Tries README.md's remedy for a rare outcome. It takes more steps than all of remedies.stet, so it
// has a script of its own.

import mlmc { Goal }
import ./support/trials { Trial, aiming_at, d2, normal_cdf, stock }

// The default pilot usually misses this event. This one sees it about 100 times.
fn rare_outcome() -> Bool {
  remedy = Goal { ..aiming_at(0.0001), pilot_samples: 220_000 }
  Trial.honest.passes("a chance of 0.00046", normal_cdf(d2(200.0)), remedy, (goal, edit rng) => {
    stock(x => if x > 200.0 { 1.0 } else { 0.0 }, goal, edit rng)
  })
}

fn main() -> u8 {
  if rare_outcome() { 0 } else { 1 }
}
