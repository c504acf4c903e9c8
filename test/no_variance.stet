// The default pilot misses a chance of 0.00046 about seven times in ten. Those runs have to fail,
// and none may take the outcome for impossible.

import mlmc { Goal, NoVariance }
import parallel
import random
import ./support/trials { stock }

type Ending = saw_it | refused | wrong

fn ending_of(run: Int) -> Ending {
  var rng = random.stream(1, run)
  goal = Goal { tolerance: 0.0001, budget: 100_000_000 }
  report = stock(x => if x > 200.0 { 1.0 } else { 0.0 }, goal, edit rng) catch failure {
    return match failure {
      NoVariance { report } if report.estimate == 0.0 and report.steps == 40_000 => :refused
      else => :wrong
    }
  }

  if report.sampling_error > 0.0 { :saw_it } else { :wrong }
}

fn main() -> u8 {
  endings = parallel.filled_by(100, ending_of)
  refused = endings.count(ending => ending is :refused)
  wrong = endings.count(ending => ending is :wrong)
  Console.print("of {endings.size} runs, {refused} were refused and {wrong} ended wrongly")

  // That's two standard deviations either way.
  if wrong == 0 and 61 <= refused <= 79 { 0 } else { 1 }
}
