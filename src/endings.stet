// What's claimed of each way that a run can end. Nothing here runs.

import ./ladder { draw_sample }
import ./plan { Goal }
import ./report { Level, Report }
import ./run { NoVariance, OutOfBudget, to_goal }

// A run that succeeds. If its samples all agreed, its paths did too, in every run of its chain.
pub spec fn meets_goal<n>(report: Report, goal: Goal, earlier: Report?) -> Bool {
  is_within(report, goal.tolerance)
    and is_sound(report, goal, earlier)
    and remembers_variation<n>(report, earlier)
    and if has_no_variance(report) { report.are_paths_alike }
}

// A run that fails with OutOfBudget.
pub spec fn misses_goal<n>(report: Report, goal: Goal, earlier: Report?) -> Bool {
  not is_within(report, goal.tolerance)
    and is_sound(report, goal, earlier)
    and remembers_variation<n>(report, earlier)
}

// A run that fails with NoVariance.
pub spec fn only_lacks_variance(report: Report, goal: Goal, earlier: Report?) -> Bool {
  is_within(report, goal.tolerance)
    and is_sound(report, goal, earlier)
    and has_no_variance(report)
    and not report.are_paths_alike
}

// The next three are for a function that makes a run. Each says that the run ended in one of those
// ways, and that the function hands on its report as it is.
pub spec fn hands_on_success<n>(report: Report, goal: Goal, earlier: Report?) -> Bool {
  meets_goal<n>(report, goal, earlier) and last to_goal returned found and identical(report, found)
}

pub spec fn hands_on_out_of_budget<n>(failure: OutOfBudget, goal: Goal, earlier: Report?) -> Bool {
  misses_goal<n>(failure.report, goal, earlier)
    and every to_goal failed problem { problem is OutOfBudget(found) and identical(failure, found) }
}

pub spec fn hands_on_no_variance(failure: NoVariance, goal: Goal, earlier: Report?) -> Bool {
  only_lacks_variance(failure.report, goal, earlier)
    and every to_goal failed problem { problem is NoVariance(found) and identical(failure, found) }
}

// The budget won't pay for the first three pilots, or for the earlier steps and what it takes to
// bring the earlier levels up to this goal's pilot.
pub spec fn is_underfunded(goal: Goal, coarsest_steps: Int, earlier: Report?) -> Bool {
  match earlier {
    some(report) => goal.budget < report.steps + top_up_cost(report.levels, goal.pilot_samples)
    none => goal.budget < 10 * coarsest_steps * goal.pilot_samples
  }
}

pub spec fn top_up_cost(levels: [Level], pilot_samples: Int) -> Int {
  levels.sum(level => max(pilot_samples - level.samples, 0) * level.steps_per_sample)
}

spec fn is_within(report: Report, tolerance: F64) -> Bool {
  report.sampling_error <= tolerance / 2.0.sqrt() and report.bias <= tolerance / 2.0.sqrt()
}

spec fn has_no_variance(report: Report) -> Bool {
  every level in report.levels { level.variance == 0.0 }
}

// A report only says that its paths were alike if this run's were, and any earlier report says so.
spec fn remembers_variation<n>(report: Report, earlier: Report?) -> Bool {
  if report.are_paths_alike {
    paths_were_alike<n>() and if earlier is some(given) { given.are_paths_alike }
  }
}

// Any two samples that were drawn for the same level reached each date in the same state, and ended
// in the same state.
pub spec fn paths_were_alike<n>() -> Bool {
  every draw_sample<n>(grid, trail, _) returned sample {
    every draw_sample<n>(other_grid, other_trail, _) returned other {
      grid != other_grid or sample.end == other.end and trail == other_trail
    }
  }
}

// What holds of every report, however its run ended.
pub spec fn is_sound(report: Report, goal: Goal, earlier: Report?) -> Bool {
  accounts_for(report, goal.budget, earlier)
    and (if earlier is some(given) { builds_on(report, given) })
    and report.estimate.is_finite()
    and every level in report.levels { level.samples >= goal.pilot_samples }
}

// The table counts every sample, earlier or newly drawn, and their steps fit the budget.
spec fn accounts_for(report: Report, budget: Int, earlier: Report?) -> Bool {
  samples_in(earlier) + draw_sample.calls.size == report.levels.sum(level => level.samples)
    and report.steps == report.levels.sum(level => level.samples * level.steps_per_sample)
    and report.steps <= budget
}

pub spec fn samples_in(earlier: Report?) -> Int {
  if earlier is some(report) { report.levels.sum(level => level.samples) } else { 0 }
}

// Each earlier level is still in the table, with the same steps and at least as many samples.
spec fn builds_on(report: Report, earlier: Report) -> Bool {
  earlier.levels.size <= report.levels.size and every i, level in earlier.levels {
    report.levels[i].steps_per_sample == level.steps_per_sample
      and report.levels[i].samples >= level.samples
  }
}
