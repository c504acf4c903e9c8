// Finds chances that the default steps get wrong with no sign, by README.md's remedies. Each is
// found with 20 seeds, and every run has to succeed.

import mlmc { Goal, Steps, TimeSpan }
import ./support/trials { Trial, normal_cdf }

const budget = 100_000_000

// This is README.md's rule.
fn steps_for(duration: F64, slope: F64) -> Steps {
  max((4.0 * duration * slope).ceil().to_int() else panic("too many steps"), 4)
}

// An interest rate is pulled toward 3%, and its deviation tends to 1%. This finds the chance that
// it ends over 4%.
fn rate_is_found(duration: TimeSpan, pull: F64) -> Bool {
  remedy = Goal { tolerance: 0.01, budget, coarsest_steps: steps_for(duration, pull) }
  exact = normal_cdf(-1.0 / (1.0 - (-2.0 * pull * duration).exp()).sqrt())
  Trial.brief.passes("a pull of {pull} for {duration} years", exact, remedy, (goal, edit rng) => {
    mlmc.estimate(
      start: 0.03,
      duration: duration,
      drift: (_, rate) => pull * (0.03 - rate),
      noise: (_, _) => 0.01 * (2.0 * pull).sqrt(),
      outcome: rate => if rate > 0.04 { 1.0 } else { 0.0 },
      goal: goal,
      normal: () => rng.normal(),
    )
  })
}

// Paths of 16 steps or fewer seldom grow this far.
fn growth_is_found() -> Bool {
  remedy = Goal { tolerance: 0.02, budget, coarsest_steps: 16 }
  Trial.brief_and_loose.passes("growth past 2.7", 0.7994, remedy, (goal, edit rng) => {
    mlmc.estimate(
      start: 1.0,
      duration: 1.0,
      drift: (_, x) => x,
      noise: (_, x) => 0.008 * x,
      outcome: x => if x > 2.7 { 1.0 } else { 0.0 },
      goal: goal,
      normal: () => rng.normal(),
    )
  })
}

fn main() -> u8 {
  // The first is README.md's example, which has a noise of 0.02 and takes 240 steps.
  rates = [(30.0, 2.0), (30.0, 0.1), (1.0, 0.5), (5.0, 3.0), (0.25, 150.0), (100.0, 1.5)]
  var verdicts = List<Bool>()
  for (duration, pull) in rates { verdicts.push(rate_is_found(duration, pull)) }

  verdicts.push(growth_is_found())
  if verdicts.has(false) { 1 } else { 0 }
}
