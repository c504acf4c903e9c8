// A claim is only proved for the functions that some code passes. Where `normal` is just a
// parameter, the prover takes it to give the same number every time, and then noise that's used
// twice would pass for fresh. These calls have the claims proved for any run of numbers.

import ./mlmc {
  Goal, Report, TimeSpan, estimate, estimate_system, estimate_system_with_dates,
  estimate_with_dates,
}
import ./src/calendar { Calendar }
import ./src/ladder { Ladder }
import ./src/samples

pub fn with_any_draws(
  start: F64,
  duration: TimeSpan,
  drift: fn(F64, F64) -> F64,
  noise: fn(F64, F64) -> F64,
  outcome: fn(F64) -> F64,
  goal: Goal,
  earlier: Report?,
  edit numbers: List<F64>,
) -> Report {
  estimate(start, duration, drift, noise, outcome, goal, () => next_of(edit numbers), earlier)
}

pub fn system_with_any_draws<n, m>(
  start: [F64; n],
  duration: TimeSpan,
  drift: fn(F64, [F64; n]) -> [F64; n],
  noise: fn(F64, [F64; n]) -> [[F64; m]; n],
  outcome: fn([F64; n]) -> F64,
  goal: Goal,
  earlier: Report?,
  edit numbers: List<F64>,
) -> Report {
  estimate_system(
    start,
    duration,
    drift,
    noise,
    outcome,
    goal,
    () => next_of(edit numbers),
    earlier,
  )
}

// The budget and the counts have to hold even if no function gives the same answer twice.
pub fn with_any_answers(
  start: F64,
  duration: TimeSpan,
  goal: Goal,
  earlier: Report?,
  edit answers: Answers,
) -> Report {
  estimate(
    start,
    duration,
    (_, _) => next_of(edit answers.drift),
    (_, _) => next_of(edit answers.noise),
    _ => next_of(edit answers.outcome),
    goal,
    () => next_of(edit answers.normal),
    earlier,
  )
}

// The same three, with dates.
pub fn dated_with_any_draws(
  start: F64,
  duration: TimeSpan,
  drift: fn(F64, F64) -> F64,
  noise: fn(F64, F64) -> F64,
  dates: [F64],
  action: fn(Int, F64, F64) -> F64,
  outcome: fn(F64) -> F64,
  goal: Goal,
  earlier: Report?,
  edit numbers: List<F64>,
) -> Report {
  estimate_with_dates(
    start,
    duration,
    drift,
    noise,
    dates,
    action,
    outcome,
    goal,
    () => next_of(edit numbers),
    earlier,
  )
}

pub fn dated_system_with_any_draws<n, m>(
  start: [F64; n],
  duration: TimeSpan,
  drift: fn(F64, [F64; n]) -> [F64; n],
  noise: fn(F64, [F64; n]) -> [[F64; m]; n],
  dates: [F64],
  action: fn(Int, F64, [F64; n]) -> [F64; n],
  outcome: fn([F64; n]) -> F64,
  goal: Goal,
  earlier: Report?,
  edit numbers: List<F64>,
) -> Report {
  estimate_system_with_dates(
    start,
    duration,
    drift,
    noise,
    dates,
    action,
    outcome,
    goal,
    () => next_of(edit numbers),
    earlier,
  )
}

pub fn dated_with_any_answers(
  start: F64,
  duration: TimeSpan,
  dates: [F64],
  goal: Goal,
  earlier: Report?,
  edit answers: Answers,
) -> Report {
  estimate_with_dates(
    start,
    duration,
    (_, _) => next_of(edit answers.drift),
    (_, _) => next_of(edit answers.noise),
    dates,
    (_, _, _) => next_of(edit answers.action),
    _ => next_of(edit answers.outcome),
    goal,
    () => next_of(edit answers.normal),
    earlier,
  )
}

pub data Answers {
  drift: List<F64>,
  noise: List<F64>,
  action: List<F64>,
  outcome: List<F64>,
  normal: List<F64>,
}

fn next_of(edit numbers: List<F64>) -> F64 { numbers.pop() else 0.0 }

// Memory can't grow with a level's samples or their steps, since taking them allocates nothing. The
// claim is here so that callers' own functions stay free to allocate.
pub fn sample_without_allocating(edit ladder: Ladder<2>, level: Int, count: Int, start: [F64; 2]) {
  claim never allocates

  ladder.sample(level, count, (grid, edit _) => {
    samples.simulate(grid, start, 1.0, (_, x) => x, (_, x) => [x, x], x => x[0], () => 1.0)
  })
}

pub fn sample_dates_without_allocating(
  edit ladder: Ladder<2>,
  level: Int,
  count: Int,
  start: [F64; 2],
  calendar: Calendar,
) {
  claim never allocates

  ladder.sample(level, count, (grid, edit trail) => {
    samples.simulate_with_dates(
      grid,
      start,
      calendar,
      (_, x) => x,
      (_, x) => [x, x],
      (_, _, x) => x,
      x => x[0],
      () => 1.0,
      edit trail.states,
    )
  })
}
