// A run whose samples all agree fails with NoVariance, unless its paths were alike too.

import mlmc {
  Goal, NoVariance, PilotSamples, Report, estimate, estimate_system, estimate_system_with_dates,
  estimate_with_dates,
}
import random
import ./problems { random_walk, stock, usual, without_calls }

// The chance is 0.00046, so the default pilot usually misses it, as this one does.
test "a rare outcome that was missed isn't reported as impossible" {
  var steps = 0
  goal = Goal { ..usual, tolerance: 0.0001 }
  expect stock(price => F64(Int(price > 200.0)), goal, 1, edit steps) fails NoVariance(failure)
    and failure.report.estimate == 0.0
    and failure.report.steps == 40_000
}

test "a pilot that misses a rare outcome shows as a variance of 0, and fails the run" {
  var rng = random.new(1)
  goal = Goal { tolerance: 1e-8, budget: 100_000 }
  expect random_walk(x => F64(Int(x > 5.0)), goal, () => rng.normal()) fails NoVariance(failure)
    and failure.report.levels[0].variance == 0.0
}

// The chance is 0.7994, but paths of 16 steps or fewer end near 2.64 at most, and seldom reach 2.7.
test "an outcome that only finer paths reach can fail the run, and the message gives the remedy" {
  var rng = random.new(1)
  expect estimate(
    start: 1.0,
    duration: 1.0,
    drift: (_, x) => x,
    noise: (_, x) => 0.008 * x,
    outcome: x => if x > 2.7 { 1.0 } else { 0.0 },
    goal: Goal { tolerance: 0.02, budget: 100_000_000 },
    normal: () => rng.normal(),
  ) fails NoVariance(failure)
    and "{failure}".contains("pilot_samples")
    and "{failure}".contains("raise coarsest_steps if only finer paths may reach it")
}

// What growth to e^rate gains over `strike`, with a little noise.
fn gain_over(strike: F64, rate: F64, goal: Goal, edit rng: random.Rng) -> Report {
  estimate(
    start: 1.0,
    duration: 1.0,
    drift: (_, x) => rate * x,
    noise: (_, x) => 0.0001 * x,
    outcome: x => max(x - strike, 0.0),
    goal: goal,
    normal: () => rng.normal(),
  )
}

// The strike is between the exact end and that of the finest paths that a run starts with.
test "raising what NoVariance names finds an outcome that the first levels don't reach" (
  seed: u32,
) {
  (rate, portion) = (each(0.7, 1.0, 2.0), each(0.2, 0.8))
  reached = (1.0 + rate / 16.0).powi(16)
  strike = reached + portion * (rate.exp() - reached)
  exact = rate.exp() - strike
  var rng = random.new(seed)
  var goal = Goal { tolerance: exact / 10.0, budget: 100_000_000, pilot_samples: 5 }
  _ = gain_over(strike, rate, goal, edit rng) catch NoVariance(failure) {
    if "{failure}".contains("pilot_samples") { goal.pilot_samples *= 8 }
    if "{failure}".contains("coarsest_steps") { goal.coarsest_steps *= 8 }
    expect gain_over(strike, rate, goal, edit rng) returns found
      and found.estimate.is_near(exact, 2.0 * goal.tolerance)

    return
  }

  panic("the first run succeeded")
}

// A walk whose outcome ignores it. `steps` counts the drift's calls.
fn always_seven(
  pilot_samples: PilotSamples,
  earlier: Report?,
  normal: fn() -> F64,
  edit steps: Int,
) -> Report {
  estimate(
    start: 0.0,
    duration: 1.0,
    drift: (_, _) => {
      steps += 1
      0.0
    },
    noise: (_, _) => 1.0,
    outcome: _ => 7.0,
    goal: Goal { ..usual, tolerance: 0.01, pilot_samples },
    normal: normal,
    earlier: earlier,
  )
}

test "an outcome that ignores noisy paths is refused, with the report and a remedy" {
  var rng = random.new(1), steps = 0
  expect always_seven(1000, none, () => rng.normal(), edit steps) fails NoVariance(failure)
    and failure.report.estimate == 7.0
    and failure.report.total_error() == 0.0
    and failure.report.levels.map(level => level.samples) == [1000, 1000, 1000]
    and failure.report.steps == 40_000
    and "{failure}".contains("the paths varied but the samples didn't")
    and "{failure}".contains("raise pilot_samples if the outcome may be rare")

  expect steps == 40_000
}

test "paths that all end alike need no variance" {
  (strength, spread) = each((0.0, 1.0), (1.0, 0.0))
  var rng = random.new(1)
  goal = Goal { tolerance: 0.01, budget: 100_000_000 }
  found =
    estimate(0.0, 1.0, (_, _) => 2.0, (_, _) => strength, x => x, goal, () => spread * rng.normal())
  expect found.estimate == 2.0 and found.total_error() == 0.0 and found.steps == 40_000
}

// In level 0's one step, the noise has no time to reach the area.
test "a variance of 0 at just some levels is no reason to fail" {
  var rng = random.new(1)
  found = estimate_system(
    start: [0.0, 0.0],
    duration: 1.0,
    drift: (_, [walk, _]) => [0.0, walk],
    noise: (_, _) => [[1.0], [0.0]],
    outcome: [_, area] => area * area,
    goal: Goal { tolerance: 0.01, budget: 100_000_000, coarsest_steps: 1 },
    normal: () => rng.normal(),
  )

  expect found.levels[0].variance == 0.0 and found.levels[1..].all(level => level.variance > 0.0)
  expect found.estimate.is_near(1.0 / 3.0, 0.03)
}

// Three samples each of 1, 2 and 4 steps draw 21 numbers. A kick adds 1 to one of them, or takes 1.
data Kick { draw: DrawIndex, is_up: Bool }
type DrawIndex = Int where 0 <= it < 21
type Kicks = List<Kick> where it.size <= 3

// The noise moves one variable, and only in some quarters of the time. So paths can part and meet
// again, and the fine ones can differ when the coarse ones don't, or the other way round.
test "samples that all agree are refused just when a level's paths ended apart" (
  kicks: Kicks,
  is_noisy: [Bool; 4],
) {
  var draws = List.filled(21, each(0, 1))
  for kick in kicks {
    draws[kick.draw] += if kick.is_up { 1 } else { -1 }
  }

  var rest = copy draws, have_varied = false
  for steps in [1, 2, 4] {
    ends = List.filled_by(3, _ => {
      var end = 0
      for step in 0..steps {
        draw = rest.remove(0)
        if is_noisy[4 * step / steps] { end += draw }
      }

      end
    })

    if ends.min() != ends.max() { have_varied = true }
  }

  var strengths = [[0.0]; 2], is_refused = false
  strengths[each(0, 1)] = [1.0]
  _ = estimate_system(
    start: [0.0, 0.0],
    duration: 4.0,
    drift: (_, _) => [0.0, 0.0],
    noise: (time, _) => if is_noisy[time.to_int_clamped(0, 3)] { strengths } else { [[0.0]; 2] },
    outcome: _ => 7.0,
    goal: Goal { tolerance: 0.01, budget: 30, coarsest_steps: 1, pilot_samples: 3 },
    normal: () => F64(draws.remove(0)),
  ) catch NoVariance(_) {
    is_refused = true
  }

  expect is_refused == have_varied
}

// No walk gets that far, so the date wipes the state, and only there can paths be told apart.
fn chance_of_fifty(
  pilot_samples: PilotSamples,
  earlier: Report?,
  normal: fn() -> F64,
  strength: F64 = 1.0,
) -> Report {
  estimate_with_dates(
    start: 0.0,
    duration: 1.0,
    drift: (_, _) => 0.0,
    noise: (_, _) => strength,
    dates: [1.0],
    action: (_, _, x) => if x > 50.0 { 1.0 } else { 0.0 },
    outcome: x => x,
    goal: Goal { ..usual, pilot_samples },
    normal: normal,
    earlier: earlier,
  )
}

test "an action that makes different paths end alike doesn't pass for certainty" {
  var rng = random.new(1), same = random.new(1)
  certain = chance_of_fifty(1000, none, () => rng.normal(), strength: 0.0)
  expect certain.estimate == 0.0 and certain.steps == 40_000
  expect chance_of_fifty(1000, none, () => same.normal()) fails NoVariance { report }
    and report == Report { ..certain, are_paths_alike: false }
}

// Two samples each of 2, 4 and 8 steps draw 28 numbers. Each date wipes the state, so a path
// reaches it at the sum of one period's draws. One draw is raised and one lowered, if it's in
// range.
test "samples that all agree are refused just when a level's paths reached a date apart" {
  (up, down) = (each(0..=28), each(0..=28))
  var draws = List.filled_by(28, i => 1 + Int(i == up) - Int(i == down))
  var used = 0, have_varied = false
  for steps in [1, 2, 4] {
    sums = List.filled_by(4, period => draws[used + period * steps..][..steps].sum())
    if sums[..2] != sums[2..] { have_varied = true }
    used += 4 * steps
  }

  var is_refused = false
  _ = estimate_system_with_dates(
    start: [0.0; 2],
    duration: 8.0,
    drift: (_, _) => [0.0; 2],
    noise: (_, _) => [[0.0], [1.0]],
    dates: [4.0, 8.0],
    action: (_, _, _) => [0.0; 2],
    outcome: [x, _] => x,
    goal: Goal { ..usual, coarsest_steps: 2, pilot_samples: 2 },
    normal: () => F64(draws.remove(0)),
  ) catch NoVariance(_) {
    is_refused = true
  }

  expect is_refused == have_varied
}

// The chance that a random walk ends above 3.3, which is 0.00048.
fn rare_end(goal: Goal, earlier: Report?, normal: fn() -> F64) -> Report {
  random_walk(x => F64(Int(x > 3.3)), goal, normal, earlier)
}

test "carrying on doesn't pass a missed outcome for certainty, and a larger pilot finds it" {
  var rng = random.new(1)
  goal = Goal { ..usual, coarsest_steps: 1, pilot_samples: 10 }
  expect rare_end(goal, none, () => rng.normal()) fails NoVariance { report: missed }
    and without_calls(goal, missed) fails NoVariance { report: again }
    and again == missed
    and rare_end(Goal { ..goal, pilot_samples: 11 }, again, () => 0.0) fails NoVariance(_)
    and rare_end(Goal { ..goal, pilot_samples: 200_000 }, again, () => rng.normal()) returns found
    and found.estimate.is_near(0.00048, 0.00015)
}

test "paths are compared within each run, and a chain remembers any run in which they varied" {
  var rng = random.new(1), steps = 0
  expect always_seven(1000, none, () => rng.normal(), edit steps) fails NoVariance { report }
    and always_seven(1001, report, () => 0.0, edit steps) fails NoVariance(_)

  still = without_calls(usual, always_seven(1000, none, () => 0.0, edit steps))
  expect always_seven(1002, still, () => rng.normal(), edit steps) fails NoVariance(_)
  draw = each(0.0, 0.1)
  expect always_seven(1002, still, () => draw, edit steps).steps == 40_080
}

test "the states on a date are compared within each run too" {
  var rng = random.new(1)
  first = chance_of_fifty(2, none, () => 1.0)
  draw = each(1.0, 2.0)
  expect chance_of_fifty(3, first, () => draw).steps == 120
  expect chance_of_fifty(4, first, () => rng.normal()) fails NoVariance { report }
    and chance_of_fifty(5, report, () => draw) fails NoVariance(_)
}
