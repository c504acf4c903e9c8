// Prices an option, whose exact price is known, and then asks about a pendulum, where nothing is.

import mlmc { Goal, OutOfBudget, Report }
import random

// The right to buy a stock for 100 in a year. It's worth 100 now, grows by 5% and wobbles by 20%.
fn option_price(edit rng: random.Rng) -> Report {
  discount = (-0.05).exp()
  mlmc.estimate(
    start: 100.0,
    duration: 1.0,
    drift: (_, price) => 0.05 * price,
    noise: (_, price) => 0.2 * price,
    outcome: price => discount * max(price - 100.0, 0.0),
    goal: Goal { tolerance: 0.01, budget: 100_000_000 },
    normal: () => rng.normal(),
  )
}

// How high a pendulum hangs, on average, after two seconds in a gusty wind.
fn pendulum_height(edit rng: random.Rng) -> Report {
  mlmc.estimate_system(
    start: [1.0, 0.0],
    duration: 2.0,
    drift: (_, [angle, speed]) => [speed, -angle.sin() - 0.2 * speed],
    noise: (_, _) => [[0.0], [0.5]],
    outcome: [angle, _] => 1.0 - angle.cos(),
    goal: Goal { tolerance: 0.0001, budget: 5_000_000 },
    normal: () => rng.normal(),
  )
}

fn main() {
  var rng = random.new(2027)
  Console.print("An option whose exact price is 10.4506\n\n{option_price(edit rng)}\n")

  Console.print("A pendulum, on too small a budget")
  height = pendulum_height(edit rng) catch OutOfBudget(failure) {
    Console.print("({failure})")
    failure.report
  }

  Console.print("\n{height}")
}
