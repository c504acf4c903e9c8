// Runs out of budget on an option and carries on, with 100 seeds. Every second run has to succeed.

import mlmc { Goal, OutOfBudget, Report }
import parallel
import random
import ./support/trials { root_mean_square, share, slack }

const goal = Goal { tolerance: 0.05, budget: 100_000_000 }

fn price(given: Goal, edit rng: random.Rng, earlier: Report? = none) -> Report {
  share(x => (-0.05).exp() * max(x - 100.0, 0.0), given, edit rng, earlier)
}

fn in_two_runs(seed: Int) -> Report {
  var rng = random.new(seed)
  _ = price(Goal { ..goal, budget: 300_000 }, edit rng) catch OutOfBudget(failure) {
    return price(goal, edit rng, failure.report)
  }

  panic("the small budget didn't run out")
}

// A goal that's already met draws no number, and changes only the bias, if its weak order is lower.
fn needs_no_more(report: Report) -> Bool {
  var rng = random.new(0), untouched = random.new(0)
  loose = Goal { ..goal, tolerance: 1.0 }
  cautious = price(Goal { ..loose, weak_order: 0.5 }, edit rng, report)
  price(goal, edit rng, report) == report
    and price(loose, edit rng, report) == report
    and cautious == Report { ..report, bias: cautious.bias }
    and cautious.bias > report.bias
    and rng.normal() == untouched.normal()
}

fn main() -> u8 {
  reports = parallel.filled_by(100, in_two_runs)
  actual = root_mean_square(reports, report => report.estimate - 10.4506)
  reported = root_mean_square(reports, report => report.total_error())
  steps = reports.sum(report => report.steps) / reports.size
  Console.print("off by {actual.to_fixed(4)}, reported {reported.to_fixed(4)}, in {steps} steps")
  is_accurate = actual < 0.06 and actual <= reported * slack
  if is_accurate and steps < 1_250_000 and reports.all(needs_no_more) { 0 } else { 1 }
}
