// Decides what a run does next, from its report so far.
//
// It always works on the larger of the two errors, a little at a time. So if the budget runs out,
// it has bought the best estimate that it could, and not a precise mean of paths that are too
// coarse.

import ./ladder { Steps }
import ./report { Level, Report, WeakOrder }

// Below this, a variance that mattered could underflow to zero, and pass for certainty.
pub type Tolerance = F64 where 1e-150 <= it <= F64.max_value()

// It takes two samples to measure a variance.
pub type PilotSamples = Int where it >= 2

pub data Goal {
  // The root mean square error to aim for, in the outcome's units.
  tolerance: Tolerance,
  // The most steps to take, counting both paths of each pair.
  budget: Steps,
  // The steps in a path of level 0. They have to be enough to keep Euler's method stable.
  coarsest_steps: Steps = 4,
  // The fewest samples that a level is judged by. A rare outcome needs more.
  pilot_samples: PilotSamples = 1000,
  weak_order: WeakOrder = 1.0,
}

// The most that sampling error and bias may each be. Their squares add up to the total error's.
pub fn Goal.share(self) -> F64 { @tolerance / 2.0.sqrt() }

pub type Count = Int where it >= 0

pub type Move =
  | sample(List<Count>)  // It holds the samples to add to each level.
  | add_level(Count)     // It holds the new level's first samples.
  | finish
  | give_up

// Sampling aims a little under its share, or a run would end with many tiny rounds.
const aim = 0.98

// A level whose samples have all agreed so far looks as if it needed no more, though it may just
// have missed a rare event. So each level gets at least this much of an even split of the work.
const least_effort = 0.25

pub fn next_move(report: Report, goal: Goal) -> Move {
  require report.levels.size >= 1, 0 <= report.steps <= goal.budget

  claim (result is :finish)
    == (report.sampling_error <= goal.share() and report.bias <= goal.share())
  claim if result is :add_level(_) { report.bias > goal.share() }

  share = goal.share()
  steps_left = goal.budget - report.steps
  if report.sampling_error <= share and report.bias <= share { return :finish }

  if report.bias > share and report.bias >= report.sampling_error {
    count = first_samples(report, goal.pilot_samples, steps_left) else return :give_up
    return :add_level(count)
  }

  // The variances are only estimates, so they're measured again each time the work has doubled.
  target = max(aim * share, report.sampling_error / 2.0.sqrt())
  counts = extra_samples(report.levels, target, steps_left)
  if counts.any(count => count > 0) { :sample(counts) } else { :give_up }
}

// Returns the samples to start a finer level with, or none if there's no room for its pilot.
fn first_samples(report: Report, pilot_samples: PilotSamples, steps_left: Int) -> Count? {
  finest = report.levels[report.levels.size - 1]
  cost = 3 * finest.steps_per_path
  room = steps_left / cost
  if room < pilot_samples { return none }

  least = least_samples(F64(report.steps), report.levels.size + 1, cost)
  least.to_int_clamped(pilot_samples, room)
}

// Returns the samples to add to each level to bring the sampling error down to `target`. If they
// don't all fit in `steps_left`, they're cut in proportion.
fn extra_samples(levels: [Level], target: F64, steps_left: Int) -> List<Count> {
  require steps_left >= 0

  missing = missing_samples(levels, target)
  var steps = 0.0
  for i, level in levels { steps += missing[i] * F64(level.steps_per_sample) }

  portion = if steps > F64(steps_left) { F64(steps_left) / steps } else { 1.0 }
  List.filled_by(levels.size, i => {
    (missing[i] * portion).to_int_clamped(0, steps_left / levels[i].steps_per_sample)
  })
}

// A sampling error is cheapest when each level's samples are in proportion to √(variance / cost).
// See Giles, "Multilevel Monte Carlo path simulation", 2008.
fn missing_samples(levels: [Level], target: F64) -> List<F64> {
  // The square of this is the steps that the cheapest way takes.
  scale = levels.sum(level => level.variance.sqrt() / target * F64(level.steps_per_sample).sqrt())
  levels.map(level => {
    best = scale * level.variance.sqrt() / target / F64(level.steps_per_sample).sqrt()
    wanted = max(best, least_samples(scale * scale, levels.size, level.steps_per_sample))
    max(wanted.ceil() - F64(level.samples), 0.0)
  })
}

fn least_samples(total_steps: F64, level_count: Int, cost: Steps) -> F64 {
  least_effort * total_steps / F64(level_count) / F64(cost)
}
