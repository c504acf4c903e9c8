// Solves problems whose answers are known, many times each, to see that the errors that the package
// reports are the errors that it makes.

import mlmc { Goal }
import ./support/trials { Trial, aiming_at, d2, normal_cdf, stock }

fn main() -> u8 {
  call_value = 100.0 * (0.05.exp() * normal_cdf(d2(100.0) + 0.2) - normal_cdf(d2(100.0)))
  lean = Goal { ..aiming_at(0.004), coarsest_steps: 1, pilot_samples: 100 }
  verdicts = [
    Trial.honest.passes("an outcome with a kink", call_value, aiming_at(0.05), (goal, edit rng) => {
      stock(x => max(x - 100.0, 0.0), goal, edit rng)
    }),
    Trial.honest.passes(
      "a pull toward zero",
      0.5 + 3.5 * (-2.0).exp(),
      aiming_at(0.004),
      (goal, edit rng) => {
        mlmc.estimate(2.0, 1.0, (_, x) => -x, (_, _) => 1.0, x => x * x, goal, () => rng.normal())
      },
    ),
    Trial.honest.passes(
      "a brief pull, from a small pilot",
      0.5 + 3.5 * (-0.2).exp(),
      lean,
      (goal, edit rng) => {
        mlmc.estimate(2.0, 0.1, (_, x) => -x, (_, _) => 1.0, x => x * x, goal, () => rng.normal())
      },
    ),
    Trial.honest.passes(
      "noise that grows with time",
      1.0 / 3.0,
      aiming_at(0.003),
      (goal, edit rng) => {
        mlmc.estimate(0.0, 1.0, (_, _) => 0.0, (t, _) => t, x => x * x, goal, () => rng.normal())
      },
    ),
    Trial.honest.passes(
      "the energy of a spring",
      1.0 + 0.09 + 0.16,
      aiming_at(0.004),
      (goal, edit rng) => {
        mlmc.estimate_system(
          start: [1.0, 0.0],
          duration: 1.0,
          drift: (_, [x, v]) => [v, -x],
          noise: (_, _) => [[0.3, 0.0], [0.0, 0.4]],
          outcome: [x, v] => x * x + v * v,
          goal: goal,
          normal: () => rng.normal(),
        )
      },
    ),
  ]

  if verdicts.has(false) { 1 } else { 0 }
}
