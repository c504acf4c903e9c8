// Takes a run from its pilot samples, or from an earlier report, to its own report.

import ./endings {
  is_sound, is_underfunded, meets_goal, misses_goal, only_lacks_variance, paths_were_alike,
  samples_in, top_up_cost,
}
import ./grid { Grid }
import ./ladder { Ladder, NotFinite, Rung, Sample, draw_sample, one_path_for_each_grid }
import ./likeness { Trail }
import ./plan { Count, Goal, next_move }
import ./report {
  Level, Report, first_levels, is_possible, ladder_from, overflowing_level, summarize,
}

// One sample of each of the first levels costs this many times the coarsest path's steps.
const first_levels_cost = 1 + 3 + 6

// The budget can't pay for the pilot samples and any earlier steps, so nothing was simulated.
pub data BudgetTooSmall {}

pub BudgetTooSmall is Shown {
  fn text(self) -> Text {
    "the budget must be at least {first_levels_cost} * pilot_samples * the steps in a path of "
      + "level 0, which is coarsest_steps if there are no dates. To carry on, it must cover the "
      + "earlier report's steps, and bringing each of its levels up to pilot_samples"
  }
}

// The budget ran out before the tolerance was met. The report has every sample that was taken.
pub data OutOfBudget { report: Report }

pub OutOfBudget is Shown {
  fn text(self) -> Text {
    "the budget ran out after {@report.steps} steps, with an error of {@report.total_error()}"
  }
}

// Within each level the samples all agreed, though the paths didn't, and the samples can't tell a
// rare outcome, or one that only finer paths reach, from an impossible one. The report has the
// figures that the run would have returned.
pub data NoVariance { report: Report }

pub NoVariance is Shown {
  fn text(self) -> Text {
    "the paths varied but the samples didn't, so raise pilot_samples if the outcome may be rare, "
      + "and raise coarsest_steps if only finer paths may reach it"
  }
}

// Each call of `simulate` returns a new sample of the level that has that grid. It also writes
// down the state in which that sample's path reached each date.
pub fn to_goal<n>(
  goal: Goal,
  date_count: Size,
  simulate: fn(Grid, edit Trail<n>) -> Sample<n>,
  earlier: Report? = none,
) -> Report {
  claim terminates
  claim if succeeds { meets_goal<n>(result, goal, earlier) }
  claim if fails OutOfBudget { report } { misses_goal<n>(report, goal, earlier) }
  claim if fails NoVariance { report } { only_lacks_variance(report, goal, earlier) }

  // Any other earlier report panics, even if the budget is too small.
  claim if earlier is some(report) {
    is_possible(report) and report.levels[0].steps_per_path == goal.coarsest_steps
  }

  claim (fails BudgetTooSmall) == is_underfunded(goal, goal.coarsest_steps, earlier)
  claim if fails BudgetTooSmall(_) { draw_sample never called }
  claim before Ladder<n>.add_level(ladder) {
    ladder.rungs.size < (earlier?.levels.size else 3)
      or summarize(ladder, goal.weak_order).bias > goal.tolerance / 2.0.sqrt()
  }

  // However it ends, its report is the latest summary, at the goal's weak order.
  claim before summarize<n>(_, order) { identical(order, goal.weak_order) }
  claim if succeeds { is_latest_summary<n>(result) }
  claim if fails OutOfBudget { report } { is_latest_summary<n>(report) }
  claim if fails NoVariance { report } { is_latest_summary<n>(report) }

  var ladder = match earlier {
    some(report) => carry_on(report, goal, date_count, simulate)
    none => pilot(goal, date_count, simulate)
  }

  loop {
    invariant samples_in(earlier) + draw_sample.calls.size == ladder.samples()
    invariant if earlier is some(given) { holds_levels_of(ladder, given) }
    invariant every rung in ladder.rungs { rung.moments.count >= goal.pilot_samples }
    invariant ladder.has_noted_every_path()
    invariant if earlier is some(given) and ladder.are_paths_alike() { given.are_paths_alike }
    decreases ladder.steps_left()

    report = summarize(ladder, goal.weak_order)
    if overflowing_level(report.levels) is some(level) { fail NotFinite { level } }
    prove is_sound(report, goal, earlier)
    prove if report.are_paths_alike { paths_were_alike<n>() } by { one_path_for_each_grid(ladder) }
    match next_move(report, goal, earlier) {
      :sample(counts) => sample_levels(edit ladder, counts, simulate)
      :add_level(count) => {
        ladder.add_level()
        prove ladder.has_noted_every_path()
        prove count <= ladder.steps_left() / ladder.rungs[ladder.rungs.size - 1].cost
        ladder.sample(ladder.rungs.size - 1, count, simulate)
        prove ladder.rungs[ladder.rungs.size - 1].moments.count == count
      }
      :finish => {
        is_flat = report.levels.all(level => level.variance == 0.0)
        if is_flat and not report.are_paths_alike { fail NoVariance { report } }
        return report
      }
      :give_up => fail OutOfBudget { report }
    }

    // Every round spends some of the budget, which is why a run ends.
    prove ladder.steps > report.steps
  }
}

// This is inlined so that a run with no dates skips their setup, which would add 8% to a short one.
inline fn pilot<n>(
  goal: Goal,
  date_count: Size,
  simulate: fn(Grid, edit Trail<n>) -> Sample<n>,
) -> Ladder<n> {
  claim (fails BudgetTooSmall) == (goal.budget < 10 * goal.coarsest_steps * goal.pilot_samples)
  claim if fails BudgetTooSmall(_) { draw_sample never called }
  claim if succeeds {
    result.budget == goal.budget
      and draw_sample.calls.size == result.samples()
      and result.has_noted_every_path()
  }

  claim if succeeds {
    every rung in result.rungs { rung.moments.count == goal.pilot_samples }
  }

  room = goal.budget / first_levels_cost / goal.coarsest_steps
  if room < goal.pilot_samples { fail BudgetTooSmall {} }

  var ladder = Ladder<n>.new(goal.coarsest_steps, goal.budget, date_count)
  for _ in 1..first_levels { ladder.add_level() }
  sample_levels(edit ladder, [goal.pilot_samples; first_levels], simulate)

  // These are the costs that `room` allowed for, so no level's pilot was cut short.
  spec cost = goal.coarsest_steps
  spec first = ladder.rungs[0].moments.count
  spec second = ladder.rungs[1].moments.count
  spec third = ladder.rungs[2].moments.count
  prove ladder.rungs.size == 3 and ladder.rungs[0].cost == cost
  prove ladder.rungs[1].cost == 3 * cost and ladder.rungs[2].cost == 6 * cost
  prove ladder.steps == cost * first + 3 * cost * second + 6 * cost * third
  prove first <= goal.pilot_samples and second <= goal.pilot_samples and third <= goal.pilot_samples
  prove first == goal.pilot_samples and second == goal.pilot_samples and third == goal.pilot_samples
  ladder
}

// Starts from an earlier run's samples, and tops up any level that has fewer than this goal's
// pilot.
fn carry_on<n>(
  earlier: Report,
  goal: Goal,
  date_count: Size,
  simulate: fn(Grid, edit Trail<n>) -> Sample<n>,
) -> Ladder<n> {
  claim is_possible(earlier) and earlier.levels[0].steps_per_path == goal.coarsest_steps
  claim (fails BudgetTooSmall) == is_underfunded(goal, goal.coarsest_steps, earlier)
  claim if fails BudgetTooSmall(_) { draw_sample never called }
  claim if succeeds {
    result.budget == goal.budget
      and samples_in(earlier) + draw_sample.calls.size == result.samples()
      and holds_levels_of(result, earlier)
      and result.has_noted_every_path()
  }

  claim if succeeds {
    every rung in result.rungs { rung.moments.count >= goal.pilot_samples }
  }

  claim if succeeds and result.are_paths_alike() { earlier.are_paths_alike }

  if not earlier.has_possible_table() { panic("no run could have made the earlier report's table") }
  if earlier.levels[0].steps_per_path != goal.coarsest_steps {
    panic("the earlier report's level 0 has a different number of steps than this run's")
  }

  top_up = earlier.levels.sum(level => i128(shortfall(level, goal)) * level.steps_per_sample)
  if goal.budget < earlier.steps + top_up { fail BudgetTooSmall {} }

  var ladder = ladder_from<n>(earlier, goal.budget, date_count)
  sample_levels(edit ladder, earlier.levels.map(level => shortfall(level, goal)), simulate)
  proof a_short_level_leaves_room(ladder.rungs, earlier.levels, goal.pilot_samples)
  ladder
}

fn shortfall(level: Level, goal: Goal) -> Count { max(goal.pilot_samples - level.samples, 0) }

// While any level is short of its pilot, the cost of the top-up has room for one more of its
// samples.
proof fn a_short_level_leaves_room<n>(rungs: [Rung<n>], levels: [Level], pilot_samples: Int) {
  require rungs.size == levels.size
  require every i, rung in rungs {
    rung.cost == levels[i].steps_per_sample
      and rung.moments.count <= max(levels[i].samples, pilot_samples)
  }

  spec room = levels.sum(level => level.samples * level.steps_per_sample)
    + top_up_cost(levels, pilot_samples)
    - rungs.sum(rung => rung.moments.count * rung.cost)

  claim room >= 0
  claim every rung in rungs { rung.moments.count >= pilot_samples or rung.cost <= room }

  last = rungs.size - 1
  if last >= 0 {
    a_short_level_leaves_room(rungs[..last], levels[..last], pilot_samples)
  }
}

// Adds so many samples to each level, or as many as the budget has room for.
fn sample_levels<n>(
  edit ladder: Ladder<n>,
  counts: [Count],
  simulate: fn(Grid, edit Trail<n>) -> Sample<n>,
) {
  require counts.size == ladder.rungs.size

  spec was = old ladder

  claim ladder.budget == was.budget
  claim if succeeds { ladder.samples() == was.samples() + draw_sample.calls.size }
  claim if succeeds { ladder.steps > was.steps or buys_nothing(was, counts) }
  claim if succeeds { ladder.has_noted_every_path() and ladder.remembers(was) }

  // A level only gets fewer samples than were asked for if the budget won't pay for another.
  claim ladder.rungs.size == was.rungs.size
  claim if succeeds {
    every i, rung in ladder.rungs {
      added = rung.moments.count - was.rungs[i].moments.count
      rung.cost == was.rungs[i].cost
        and 0 <= added <= counts[i]
        and (added == counts[i] or rung.cost > ladder.steps_left())
    }
  }

  for level, count in counts { ladder.sample(level, count, simulate) }
}

// None of these counts asks for a sample that the budget has room for.
spec fn buys_nothing<n>(ladder: Ladder<n>, counts: [Count]) -> Bool {
  require counts.size <= ladder.rungs.size

  every i, count in counts {
    count == 0 or ladder.rungs[i].cost > ladder.budget - ladder.steps
  }
}

spec fn is_latest_summary<n>(report: Report) -> Bool {
  last summarize<n> returned found and identical(report, found)
}

// Each earlier level is still on the ladder, with the same steps and at least as many samples.
spec fn holds_levels_of<n>(ladder: Ladder<n>, earlier: Report) -> Bool {
  earlier.levels.size <= ladder.rungs.size and every i, level in earlier.levels {
    ladder.rungs[i].cost == level.steps_per_sample
      and ladder.rungs[i].moments.count >= level.samples
  }
}
