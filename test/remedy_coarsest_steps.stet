// Tries README.md's remedy of raising `coarsest_steps`, on problems that the default gets wrong.

import math { tau }
import mlmc { Goal, Steps, TimeSpan }
import ./support/trials { Trial, aiming_at, normal_cdf }

const budget = 100_000_000

// Euler's method is only stable here with steps shorter than 2.
fn unstable_steps() -> Bool {
  remedy = Goal { ..aiming_at(0.02), coarsest_steps: 64 }
  Trial.honest.passes("a long pull toward zero", 0.5, remedy, (goal, edit rng) => {
    mlmc.estimate(2.0, 20.0, (_, x) => -x, (_, _) => 1.0, x => x * x, goal, () => rng.normal())
  })
}

// By default, every step of the first three levels starts on a crest, and a run is off by 16.
fn fast_change() -> Bool {
  remedy = Goal { ..aiming_at(0.01), coarsest_steps: 128 }
  Trial.honest.passes("sixteen waves of drift", 0.0, remedy, (goal, edit rng) => {
    mlmc.estimate(
      0.0,
      16.0,
      (t, _) => (tau * t).cos(),
      (_, _) => 0.1,
      x => x,
      goal,
      () => rng.normal(),
    )
  })
}

// This is README.md's rule.
fn steps_for(duration: F64, slope: F64) -> Steps {
  max((4.0 * duration * slope).ceil().to_int() else panic("too many steps"), 4)
}

// An interest rate is pulled toward 3%, and its deviation tends to 1%. This finds the chance that
// it ends over 4%.
fn rate_is_found(duration: TimeSpan, pull: F64) -> Bool {
  remedy = Goal { tolerance: 0.01, budget, coarsest_steps: steps_for(duration, pull) }
  exact = normal_cdf(-1.0 / (1.0 - (-2.0 * pull * duration).exp()).sqrt())
  Trial.brief.passes("a pull of {pull} for {duration} years", exact, remedy, (goal, edit rng) => {
    mlmc.estimate(
      start: 0.03,
      duration: duration,
      drift: (_, rate) => pull * (0.03 - rate),
      noise: (_, _) => 0.01 * (2.0 * pull).sqrt(),
      outcome: rate => if rate > 0.04 { 1.0 } else { 0.0 },
      goal: goal,
      normal: () => rng.normal(),
    )
  })
}

// Paths of 16 steps or fewer seldom grow this far.
fn growth_is_found() -> Bool {
  remedy = Goal { tolerance: 0.02, budget, coarsest_steps: 16 }
  Trial.brief_and_loose.passes("growth past 2.7", 0.7994, remedy, (goal, edit rng) => {
    mlmc.estimate(
      start: 1.0,
      duration: 1.0,
      drift: (_, x) => x,
      noise: (_, x) => 0.008 * x,
      outcome: x => if x > 2.7 { 1.0 } else { 0.0 },
      goal: goal,
      normal: () => rng.normal(),
    )
  })
}

fn main() -> u8 {
  // The first is README.md's example, which has a noise of 0.02 and takes 240 steps.
  rates = [(30.0, 2.0), (30.0, 0.1), (1.0, 0.5), (5.0, 3.0), (0.25, 150.0), (100.0, 1.5)]
  var verdicts: List<Bool> = [unstable_steps(), fast_change(), growth_is_found()]
  for (duration, pull) in rates { verdicts.push(rate_is_found(duration, pull)) }

  if verdicts.has(false) { 1 } else { 0 }
}
