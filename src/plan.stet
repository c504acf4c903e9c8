// Decides what a run does next, from its report so far.
//
// It works on the larger of the two errors, a little at a time. So a budget that runs out hasn't
// all gone on a precise mean of paths that are too coarse.

import ./grid { Steps }
import ./report { Level, Report, WeakOrder, correction_per_bias }

// Below this, a variance that mattered could underflow to zero, and pass for certainty.
pub type Tolerance = F64 where 1e-150 <= it <= F64.max_value()

// It takes two samples to measure a variance.
pub type PilotSamples = Int where it >= 2

pub data Goal {
  // The root mean square error to aim for, in the outcome's units.
  tolerance: Tolerance,
  // The most steps to take, counting both paths of each pair.
  budget: Steps,
  // The steps in a path of level 0. Unstable ones can give a wrong answer with no sign, so take at
  // least 4 * duration * the most that the drift changes for each unit of the state.
  coarsest_steps: Steps = 4,
  // The fewest samples that a level is judged by. A rare outcome needs more.
  pilot_samples: PilotSamples = 1000,
  weak_order: WeakOrder = 1.0,
}

// The most that sampling error and bias may each be. Their squares add up to the total error's.
pub fn Goal.share(self) -> F64 { @tolerance / 2.0.sqrt() }

pub type Count = Int where it >= 0

pub type Move =
  | sample(List<Count>)  // It holds the samples to add to each level.
  | add_level(Count)     // It holds the new level's first samples.
  | finish
  | give_up

// Sampling aims a little under its share, or a run would end with many tiny rounds.
const aim = 0.98

// A level whose samples have all agreed so far looks as if it needed no more, though it may just
// have missed a rare event. So each level gets at least this much of an even split of the work.
const least_effort = 0.25

// From one correction to the next, the cost doubles and the variance falls to a quarter at best, so
// the best count of samples falls by √8 at most. A steeper fall is put down to a missed event too.
const steepest_fall = 8.0.sqrt()

// The bias is read from the finest level, so noise there stops a run early or refines it for
// nothing. That noise is held to this fraction of the sampling error.
const bias_noise = 1.0 / 3.0

// The counts that a rule goes by if it scales with the work so far. They leave out the spare
// samples, which are those that an earlier report has beyond the goal's needs.
data Work { steps: Int, finest_samples: Int }

// `earlier` is the report that the run carried on from.
pub fn next_move(report: Report, goal: Goal, earlier: Report?) -> Move {
  require report.levels.size >= 1, 0 <= report.steps <= goal.budget

  claim (result is :finish)
    == (report.sampling_error <= goal.share() and report.bias <= goal.share())
  claim if result is :add_level(_) { report.bias > goal.share() }

  // A new level gets its whole pilot, and the budget has room for that.
  claim if result is :add_level(count) {
    finest = report.levels[report.levels.size - 1]
    goal.pilot_samples <= count <= (goal.budget - report.steps) / (3 * finest.steps_per_path)
  }

  // Any other round takes a sample that the budget has room for too, so a run comes to an end.
  claim if result is :sample(counts) {
    counts.size == report.levels.size
      and counts.any(count => count > 0)
      and every i, level in report.levels {
        counts[i] <= (goal.budget - report.steps) / level.steps_per_sample
      }
  }

  share = goal.share()
  if report.sampling_error <= share and report.bias <= share { return :finish }

  work = work_so_far(report, goal, earlier)
  counts = next_round(report, goal, work)
  can_sample = counts.any(count => count > 0)

  // A level can't be taken away again, so a bias that may be just noise is measured better first.
  is_bias_larger = least_bias(report, goal.weak_order) >= max(report.sampling_error, share)
  if report.bias > share and (is_bias_larger or not can_sample) {
    count = first_samples(report, goal, work) else return :give_up
    return :add_level(count)
  }

  if can_sample { :sample(counts) } else { :give_up }
}

// The goal needs each level's pilot, and the samples that bring the sampling error within its
// share.
fn work_so_far(report: Report, goal: Goal, earlier: Report?) -> Work {
  require report.levels.size >= 1

  finest = report.levels.size - 1
  var work = Work { steps: report.steps, finest_samples: report.levels[finest].samples }
  given = earlier else return work

  (for_error, _) = samples_for_error(report.levels, aim * goal.share())
  for i, level in given.levels {
    needed = for_error[i].ceil().to_int_clamped(goal.pilot_samples, Int.max_value())
    spare = max(level.samples - needed, 0)
    work.steps -= spare * level.steps_per_sample
    if i == finest { work.finest_samples -= spare }
  }

  work
}

// Returns the samples that another round would add to each level.
fn next_round(report: Report, goal: Goal, work: Work) -> List<Count> {
  require report.levels.size >= 1, 0 <= report.steps <= goal.budget

  // The variances are only estimates, so a round does about as much as all those before it.
  target = max(aim * goal.share(), report.sampling_error / 2.0.sqrt())

  // Once only the bias is in doubt, the goal needs all of the finest level's samples to judge it.
  finest_samples = if report.sampling_error > goal.share() {
    work.finest_samples
  } else {
    report.levels[report.levels.size - 1].samples
  }

  wanted = wanted_samples(report.levels, target, goal.weak_order, finest_samples)
  extra_samples(report.levels, wanted, goal.budget - report.steps)
}

// The estimated bias, less two of the standard errors that the finest level gives it.
fn least_bias(report: Report, weak_order: WeakOrder) -> F64 {
  require report.levels.size >= 1

  finest = report.levels[report.levels.size - 1]
  report.bias - 2.0 * finest.standard_error() / correction_per_bias(weak_order)
}

// Returns the samples to start a finer level with, or none if there's no room for its pilot.
fn first_samples(report: Report, goal: Goal, work: Work) -> Count? {
  require report.levels.size >= 1, 0 <= report.steps <= goal.budget

  cost = 3 * report.levels[report.levels.size - 1].steps_per_path
  room = (goal.budget - report.steps) / cost
  if room < goal.pilot_samples { return none }

  least = least_samples(F64(work.steps), report.levels.size + 1, cost)
  max(least, F64(work.finest_samples) / steepest_fall).to_int_clamped(goal.pilot_samples, room)
}

// Returns the samples to add to each level to bring it up to `wanted`. If they don't all fit in
// `steps_left`, they're cut in proportion.
fn extra_samples(levels: [Level], wanted: [F64], steps_left: Int) -> List<Count> {
  require wanted.size == levels.size, steps_left >= 0

  missing = List.filled_by(levels.size, i => max(wanted[i].ceil() - F64(levels[i].samples), 0.0))
  var steps = 0.0
  for i, level in levels { steps += missing[i] * F64(level.steps_per_sample) }

  portion = if steps > F64(steps_left) { F64(steps_left) / steps } else { 1.0 }
  List.filled_by(levels.size, i => {
    (missing[i] * portion).to_int_clamped(0, steps_left / levels[i].steps_per_sample)
  })
}

// Returns the samples for a sampling error of `target`, with enough at the finest level to judge
// the bias by. `finest_samples` of those that it has count as its work so far.
fn wanted_samples(
  levels: [Level],
  target: F64,
  weak_order: WeakOrder,
  finest_samples: Int,
) -> List<F64> {
  var (wanted, total_steps) = samples_for_error(levels, target)
  finest = levels.last() else return wanted

  // At a low weak order this is costly, so a round may double the work but no more.
  spread = finest.variance.sqrt() / target
  for_bias = (spread / bias_noise / correction_per_bias(weak_order)).powi(2)
  most = max(total_steps / F64(finest.steps_per_sample), 2.0 * F64(finest_samples))
  edit count = wanted[levels.size - 1]
  count = max(count, min(for_bias, most))
  wanted
}

// Returns each level's samples for a sampling error of `target`, and the fewest steps that could
// reach it. That takes samples in proportion to √(variance / cost). See Giles, "Multilevel Monte
// Carlo path simulation", 2008.
fn samples_for_error(levels: [Level], target: F64) -> (List<F64>, F64) {
  scale = levels.sum(level => level.variance.sqrt() / target * F64(level.steps_per_sample).sqrt())
  total_steps = scale * scale

  var wanted = List<F64>()
  for i, level in levels {
    spread = level.variance.sqrt() / target
    cheapest = scale * spread / F64(level.steps_per_sample).sqrt()
    var count = max(cheapest, least_samples(total_steps, levels.size, level.steps_per_sample))
    if i >= 2 { count = max(count, wanted[i - 1] / steepest_fall) }
    wanted.push(count)
  }

  (wanted, total_steps)
}

fn least_samples(total_steps: F64, level_count: Int, cost: Steps) -> F64 {
  least_effort * total_steps / F64(level_count) / F64(cost)
}
