// Estimates the expected outcome of a noise-driven differential equation by multilevel Monte Carlo.
//
// The equation is Itô's dX = drift(t, X) dt + noise(t, X) dW, and X is `start` at t = 0. What's
// estimated is the mean of outcome(X) at t = `duration`.

pub module

import ./src/ladder
import ./src/paths { draws }
import ./src/plan
import ./src/report
import ./src/run { has_no_variance, is_sound, is_within, paths_ended_alike }
import ./src/samples { is_sample }

pub type Goal = plan.Goal
pub type Tolerance = plan.Tolerance
pub type PilotSamples = plan.PilotSamples
pub type Steps = ladder.Steps
pub type WeakOrder = report.WeakOrder

pub type Report = report.Report
pub type Level = report.Level

pub type BudgetTooSmall = run.BudgetTooSmall
pub type OutOfBudget = run.OutOfBudget
pub type NoVariance = run.NoVariance
pub type NotFinite = ladder.NotFinite

// A length of time, in the equation's own units.
pub type TimeSpan = F64 where 0.0 <= it <= F64.max_value()

// Estimates the expected outcome of an equation in one variable. `drift` and `noise` are given the
// time and the state. Each call of `normal` has to return a new standard normal number.
pub fn estimate(
  start: F64,
  duration: TimeSpan,
  drift: fn(F64, F64) -> F64,
  noise: fn(F64, F64) -> F64,
  outcome: fn(F64) -> F64,
  goal: Goal,
  normal: fn() -> F64,
) -> Report fails BudgetTooSmall | OutOfBudget | NoVariance | NotFinite {
  claim if succeeds { is_within(result, goal.tolerance) and is_sound(result, goal) }

  claim if fails OutOfBudget(failure) {
    not is_within(failure.report, goal.tolerance) and is_sound(failure.report, goal)
  }

  claim if succeeds and has_no_variance(result) { paths_ended_alike<1>() }
  claim if fails NoVariance { report } {
    has_no_variance(report) and is_within(report, goal.tolerance) and is_sound(report, goal)
  }

  claim (fails BudgetTooSmall) == (goal.budget < 10 * goal.coarsest_steps * goal.pilot_samples)
  claim terminates

  // It makes one run of a system of one variable, and returns that run's report as it is.
  claim before estimate_system(duration: span, goal: given) {
    identical(span, duration) and identical(given, goal)
  }

  claim estimate_system.calls.size == 1
  claim if succeeds {
    last estimate_system returned found and identical(result, found)
  }

  claim if fails OutOfBudget(failure) {
    every estimate_system failed problem {
      problem is OutOfBudget(found) and identical(failure, found)
    }
  }

  claim if fails NoVariance(failure) {
    every estimate_system failed problem {
      problem is NoVariance(found) and identical(failure, found)
    }
  }

  estimate_system<1, 1>(
    [start],
    duration,
    (time, state) => {
      claim identical(result[0], drift(time, state[0]))

      [drift(time, state[0])]
    },
    (time, state) => {
      claim identical(result[0][0], noise(time, state[0]))

      [[noise(time, state[0])]]
    },
    state => {
      claim identical(result, outcome(state[0]))

      outcome(state[0])
    },
    goal,
    normal,
  )
}

// The same for n variables that are driven by m independent sources of noise. `noise` returns a row
// for each variable, which says how strongly each source moves it.
pub fn estimate_system<n, m>(
  start: [F64; n],
  duration: TimeSpan,
  drift: fn(F64, [F64; n]) -> [F64; n],
  noise: fn(F64, [F64; n]) -> [[F64; m]; n],
  outcome: fn([F64; n]) -> F64,
  goal: Goal,
  normal: fn() -> F64,
) -> Report fails BudgetTooSmall | OutOfBudget | NoVariance | NotFinite {
  claim if succeeds { is_within(result, goal.tolerance) and is_sound(result, goal) }

  claim if fails OutOfBudget(failure) {
    not is_within(failure.report, goal.tolerance) and is_sound(failure.report, goal)
  }

  claim if succeeds and has_no_variance(result) { paths_ended_alike<n>() }
  claim if fails NoVariance { report } {
    has_no_variance(report) and is_within(report, goal.tolerance) and is_sound(report, goal)
  }

  claim (fails BudgetTooSmall) == (goal.budget < 10 * goal.coarsest_steps * goal.pilot_samples)
  claim terminates

  // It makes one run toward the caller's goal, and returns that run's report as it is.
  claim run.to_goal.calls.size == 1
  claim before run.to_goal(given, _) { identical(given, goal) }
  claim if succeeds { last run.to_goal returned found and identical(result, found) }
  claim if fails OutOfBudget(failure) {
    every run.to_goal failed problem { problem is OutOfBudget(found) and identical(failure, found) }
  }

  claim if fails NoVariance(failure) {
    every run.to_goal failed problem { problem is NoVariance(found) and identical(failure, found) }
  }

  run.to_goal(goal, grid => {
    // Each sample is of the caller's equation, on the grid that the run asked and paid for.
    claim grid.is_charged(paths.step.calls.size)
    claim is_sample(result, grid, draws(), start, duration, drift, noise, outcome)

    samples.simulate(grid, start, duration, drift, noise, outcome, normal)
  })
}
