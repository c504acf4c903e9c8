// Solves problems whose answers are known, many times each, to see that the errors that the package
// reports are the errors that it makes.

import mlmc { Goal }
import ./support/trials { aiming_at, d2, is_honest, normal_cdf, share }

fn main() -> u8 {
  call_value = 100.0 * (0.05.exp() * normal_cdf(d2(100.0) + 0.2) - normal_cdf(d2(100.0)))
  lean = Goal { ..aiming_at(0.004), coarsest_steps: 1, pilot_samples: 100 }
  verdicts = [
    is_honest("an outcome with a kink", call_value, aiming_at(0.05), (goal, edit rng) => {
      share(x => max(x - 100.0, 0.0), goal, edit rng)
    }),
    is_honest(
      "a pull toward zero",
      0.5 + 3.5 * (-2.0).exp(),
      aiming_at(0.004),
      (goal, edit rng) => {
        mlmc.estimate(2.0, 1.0, (_, x) => -x, (_, _) => 1.0, x => x * x, goal, () => rng.normal())
      },
    ),
    is_honest(
      "a brief pull, from a small pilot",
      0.5 + 3.5 * (-0.2).exp(),
      lean,
      (goal, edit rng) => {
        mlmc.estimate(2.0, 0.1, (_, x) => -x, (_, _) => 1.0, x => x * x, goal, () => rng.normal())
      },
    ),
    is_honest("noise that grows with time", 1.0 / 3.0, aiming_at(0.003), (goal, edit rng) => {
      mlmc.estimate(0.0, 1.0, (_, _) => 0.0, (t, _) => t, x => x * x, goal, () => rng.normal())
    }),
    is_honest("the energy of a spring", 1.0 + 0.09 + 0.16, aiming_at(0.004), (goal, edit rng) => {
      mlmc.estimate_system(
        start: [1.0, 0.0],
        duration: 1.0,
        drift: (_, [x, v]) => [v, -x],
        noise: (_, _) => [[0.3, 0.0], [0.0, 0.4]],
        outcome: [x, v] => x * x + v * v,
        goal: goal,
        normal: () => rng.normal(),
      )
    }),
  ]

  if verdicts.has(false) { 1 } else { 0 }
}
