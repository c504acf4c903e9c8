// Runs out of budget on an option and carries on, with 100 seeds. Every second run has to succeed.
// Then carries on from a pilot that was far larger than the new goal needs.

import mlmc { Goal, OutOfBudget, Report }
import random
import ./support/trials { Trial, stock }

const goal = Goal { tolerance: 0.05, budget: 100_000_000 }

fn price(given: Goal, edit rng: random.Rng, earlier: Report? = none) -> Report {
  stock(x => (-0.05).exp() * max(x - 100.0, 0.0), given, edit rng, earlier)
}

fn in_two_runs(given: Goal, edit rng: random.Rng) -> Report {
  _ = price(Goal { ..given, budget: 300_000 }, edit rng) catch OutOfBudget(failure) {
    return price(given, edit rng, failure.report)
  }

  panic("the small budget didn't run out")
}

// A goal that's already met draws no number, and changes only the bias, if its weak order is lower.
fn needs_no_more(report: Report) -> Bool {
  var rng = random.new(0), untouched = random.new(0)
  loose = Goal { ..goal, tolerance: 1.0 }
  cautious = price(Goal { ..loose, weak_order: 0.5 }, edit rng, report)
  price(goal, edit rng, report) == report
    and price(loose, edit rng, report) == report
    and cautious == Report { ..report, bias: cautious.bias }
    and cautious.bias > report.bias
    and rng.normal() == untouched.normal()
}

fn noisy_growth(given: Goal, edit rng: random.Rng, earlier: Report? = none) -> Report {
  mlmc.estimate(
    1.0,
    1.0,
    (_, x) => x,
    (_, x) => 0.3 * x,
    x => x,
    given,
    () => rng.normal(),
    earlier,
  )
}

// A run from nothing takes about 824,000 steps.
fn is_thrifty_after_a_large_pilot() -> Bool {
  var rng = random.new(1)
  first = noisy_growth(Goal { ..goal, tolerance: 0.1, pilot_samples: 1_000_000 }, edit rng)
  second = noisy_growth(Goal { ..goal, tolerance: 0.01 }, edit rng, first)
  new_steps = second.steps - first.steps
  Console.print("after a large pilot, found {second.estimate.to_fixed(4)} in {new_steps} new steps")
  first.steps == 88_000_000 and second.estimate.is_near(2.71828, 0.015) and new_steps < 2_000_000
}

fn main() -> u8 {
  reports = Trial.carried_on.reports(goal, in_two_runs)
  is_accurate = Trial.carried_on.accepts("an option in two runs", 10.4506, goal, reports)
  steps = reports.sum(report => report.steps) / reports.size
  is_thrifty = steps < 1_250_000 and reports.all(needs_no_more)
  if is_accurate and is_thrifty and is_thrifty_after_a_large_pilot() { 0 } else { 1 }
}
