// The hardest case for the error figures: nearly all of a rare event's corrections are exactly
// zero.

import mlmc { Goal }
import ../test/support/trials { Trial, aiming_at, d2, normal_cdf, stock }

fn unlikely_outcome() -> Bool {
  Trial.honest.passes("a 1% chance", normal_cdf(d2(164.0)), aiming_at(0.0003), (goal, edit rng) => {
    stock(x => if x > 164.0 { 1.0 } else { 0.0 }, goal, edit rng)
  })
}

fn main() -> u8 {
  if unlikely_outcome() { 0 } else { 1 }
}
