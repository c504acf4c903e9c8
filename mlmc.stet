// Estimates the expected outcome of a noise-driven differential equation by multilevel Monte Carlo.
//
// The equation is Itô's dX = drift(t, X) dt + noise(t, X) dW, and X is `start` at t = 0. What's
// estimated is the mean of outcome(X) at t = `duration`.
//
// The four functions open with the same claims about how a run ends, which src/endings.stet spells
// out.

pub module

import ./src/calendar { Calendar, are_in_order, is_first_bad_date }
import ./src/endings {
  hands_on_no_variance, hands_on_out_of_budget, hands_on_success, is_underfunded,
}
import ./src/grid
import ./src/ladder
import ./src/paths { draws }
import ./src/plan
import ./src/report
import ./src/run
import ./src/samples { is_dated_sample, is_sample }

pub type Goal = plan.Goal
pub type Tolerance = plan.Tolerance
pub type PilotSamples = plan.PilotSamples
pub type Steps = grid.Steps
pub type WeakOrder = report.WeakOrder

pub type Report = report.Report
pub type Level = report.Level

pub type BadDate = calendar.BadDate
pub type BudgetTooSmall = run.BudgetTooSmall
pub type OutOfBudget = run.OutOfBudget
pub type NoVariance = run.NoVariance
pub type NotFinite = ladder.NotFinite

// A length of time, in the equation's own units.
pub type TimeSpan = F64 where 0.0 <= it <= F64.max_value()

// Estimates the expected outcome of an equation in one variable. `drift` and `noise` are given the
// time and the state. Each call of `normal` has to return a new standard normal number.
//
// Given an `earlier` report, the run carries on from its samples, and the budget includes its
// steps. It has to be of the same equation, and `normal` mustn't repeat the numbers that it was
// made from.
pub fn estimate(
  start: F64,
  duration: TimeSpan,
  drift: fn(F64, F64) -> F64,
  noise: fn(F64, F64) -> F64,
  outcome: fn(F64) -> F64,
  goal: Goal,
  normal: fn() -> F64,
  earlier: Report? = none,
) -> Report fails BudgetTooSmall | OutOfBudget | NoVariance | NotFinite {
  claim if succeeds { hands_on_success<1>(result, goal, earlier) }
  claim if fails OutOfBudget(failure) { hands_on_out_of_budget<1>(failure, goal, earlier) }
  claim if fails NoVariance(failure) { hands_on_no_variance(failure, goal, earlier) }
  claim terminates

  claim (fails BudgetTooSmall) == is_underfunded(goal, goal.coarsest_steps, earlier)

  // It makes one run of a system of one variable.
  claim before estimate_system(duration: span, goal: given, earlier: past) {
    identical(span, duration) and identical(given, goal) and identical(past, earlier)
  }

  claim estimate_system.calls.size == 1

  estimate_system<1, 1>(
    [start],
    duration,
    (time, state) => {
      claim identical(result[0], drift(time, state[0]))

      [drift(time, state[0])]
    },
    (time, state) => {
      claim identical(result[0][0], noise(time, state[0]))

      [[noise(time, state[0])]]
    },
    state => {
      claim identical(result, outcome(state[0]))

      outcome(state[0])
    },
    goal,
    normal,
    earlier,
  )
}

// The same for n variables that are driven by m independent sources of noise. `noise` returns a row
// for each variable, which says how strongly each source moves it.
pub fn estimate_system<n, m>(
  start: [F64; n],
  duration: TimeSpan,
  drift: fn(F64, [F64; n]) -> [F64; n],
  noise: fn(F64, [F64; n]) -> [[F64; m]; n],
  outcome: fn([F64; n]) -> F64,
  goal: Goal,
  normal: fn() -> F64,
  earlier: Report? = none,
) -> Report fails BudgetTooSmall | OutOfBudget | NoVariance | NotFinite {
  claim if succeeds { hands_on_success<n>(result, goal, earlier) }
  claim if fails OutOfBudget(failure) { hands_on_out_of_budget<n>(failure, goal, earlier) }
  claim if fails NoVariance(failure) { hands_on_no_variance(failure, goal, earlier) }
  claim terminates

  claim (fails BudgetTooSmall) == is_underfunded(goal, goal.coarsest_steps, earlier)

  // It makes one run toward the caller's goal.
  claim run.to_goal.calls.size == 1
  claim before run.to_goal(given, _, _, past) {
    identical(given, goal) and identical(past, earlier)
  }

  run.to_goal<n>(
    goal,
    date_count: 0,  // With no dates, a sample has no trail of states to fill in.
    simulate: (grid, edit _) => {
      // Each sample is of the caller's equation, on the grid that the run asked and paid for.
      claim grid.is_charged(paths.step.calls.size)
      claim is_sample(result, grid, draws(), start, duration, drift, noise, outcome)

      samples.simulate(grid, start, duration, drift, noise, outcome, normal)
    },
    earlier: earlier,
  )
}

// Like `estimate`, but each path stops on `dates`, which have to rise from 0 to `duration` at most.
// There `action` is given the date's index, the date and the state, and returns the state to go on
// from. Paths take turns to call it, so whatever one must remember belongs in its variables.
pub fn estimate_with_dates(
  start: F64,
  duration: TimeSpan,
  drift: fn(F64, F64) -> F64,
  noise: fn(F64, F64) -> F64,
  dates: [F64],
  action: fn(Int, F64, F64) -> F64,
  outcome: fn(F64) -> F64,
  goal: Goal,
  normal: fn() -> F64,
  earlier: Report? = none,
) -> Report fails BadDate | BudgetTooSmall | OutOfBudget | NoVariance | NotFinite {
  claim if succeeds { hands_on_success<1>(result, goal, earlier) }
  claim if fails OutOfBudget(failure) { hands_on_out_of_budget<1>(failure, goal, earlier) }
  claim if fails NoVariance(failure) { hands_on_no_variance(failure, goal, earlier) }
  claim terminates

  claim (fails BadDate) == not are_in_order(dates, duration)
  claim if fails BadDate { index } {
    is_first_bad_date(index, dates, duration) and run.to_goal never called
  }

  claim if Calendar(duration, dates, goal.coarsest_steps) returns made {
    (fails BudgetTooSmall) == is_underfunded(goal, made.steps, earlier)
  }

  // It makes one run of a system of one variable.
  claim before estimate_system_with_dates(duration: span, dates: days, goal: given, earlier: past) {
    identical(span, duration)
      and identical(days, dates)
      and identical(given, goal)
      and identical(past, earlier)
  }

  claim estimate_system_with_dates.calls.size == 1

  estimate_system_with_dates<1, 1>(
    [start],
    duration,
    (time, state) => {
      claim identical(result[0], drift(time, state[0]))

      [drift(time, state[0])]
    },
    (time, state) => {
      claim identical(result[0][0], noise(time, state[0]))

      [[noise(time, state[0])]]
    },
    dates,
    (index, date, state) => {
      claim identical(result[0], action(index, date, state[0]))

      [action(index, date, state[0])]
    },
    state => {
      claim identical(result, outcome(state[0]))

      outcome(state[0])
    },
    goal,
    normal,
    earlier,
  )
}

// The same for a system, as in `estimate_system`.
pub fn estimate_system_with_dates<n, m>(
  start: [F64; n],
  duration: TimeSpan,
  drift: fn(F64, [F64; n]) -> [F64; n],
  noise: fn(F64, [F64; n]) -> [[F64; m]; n],
  dates: [F64],
  action: fn(Int, F64, [F64; n]) -> [F64; n],
  outcome: fn([F64; n]) -> F64,
  goal: Goal,
  normal: fn() -> F64,
  earlier: Report? = none,
) -> Report fails BadDate | BudgetTooSmall | OutOfBudget | NoVariance | NotFinite {
  claim if succeeds { hands_on_success<n>(result, goal, earlier) }
  claim if fails OutOfBudget(failure) { hands_on_out_of_budget<n>(failure, goal, earlier) }
  claim if fails NoVariance(failure) { hands_on_no_variance(failure, goal, earlier) }
  claim terminates

  claim (fails BadDate) == not are_in_order(dates, duration)
  claim if fails BadDate { index } {
    is_first_bad_date(index, dates, duration) and run.to_goal never called
  }

  claim if Calendar(duration, dates, goal.coarsest_steps) returns made {
    (fails BudgetTooSmall) == is_underfunded(goal, made.steps, earlier)
  }

  claim before Calendar.new(span, days, steps) {
    identical(span, duration) and identical(days, dates) and steps == goal.coarsest_steps
  }

  // It makes one run toward the caller's goal, from the calendar's steps.
  claim if are_in_order(dates, duration) { run.to_goal.calls.size == 1 }
  claim before run.to_goal(given, _, _, past) {
    last Calendar.new returned made
      and identical(given, Goal { ..goal, coarsest_steps: made.steps })
      and identical(past, earlier)
  }

  calendar = Calendar(duration, dates, goal.coarsest_steps)
  run.to_goal<n>(
    Goal { ..goal, coarsest_steps: calendar.steps },
    dates.size,
    (grid, edit trail) => {
      // Each sample is of the caller's equation, on the grid that the run asked and paid for.
      claim grid.is_charged(paths.step.calls.size)
      claim is_dated_sample(
        result,
        trail.states,
        grid,
        draws(),
        start,
        calendar,
        drift,
        noise,
        action,
        outcome,
      )

      samples.simulate_with_dates(
        grid,
        start,
        calendar,
        drift,
        noise,
        action,
        outcome,
        normal,
        edit trail.states,
      )
    },
    earlier,
  )
}
