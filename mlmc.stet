// Estimates the expected outcome of a noise-driven differential equation by multilevel Monte Carlo.
//
// The equation is Itô's dX = drift(t, X) dt + noise(t, X) dW, and X is `start` at t = 0. What's
// estimated is the mean of outcome(X) at t = `duration`.

pub module

import ./src/ladder
import ./src/paths { draws }
import ./src/plan
import ./src/report
import ./src/run
import ./src/samples { is_sample }

pub type Goal = plan.Goal
pub type Tolerance = plan.Tolerance
pub type PilotSamples = plan.PilotSamples
pub type Steps = ladder.Steps
pub type WeakOrder = report.WeakOrder

pub type Report = report.Report
pub type Level = report.Level

pub type BudgetTooSmall = run.BudgetTooSmall
pub type OutOfBudget = run.OutOfBudget
pub type NotFinite = ladder.NotFinite

// A length of time, in the equation's own units.
pub type TimeSpan = F64 where 0.0 <= it <= F64.max_value()

// Estimates the expected outcome of an equation in one variable. `drift` and `noise` are given the
// time and the state. Each call of `normal` has to return a new standard normal number.
pub fn estimate(
  start: F64,
  duration: TimeSpan,
  drift: fn(F64, F64) -> F64,
  noise: fn(F64, F64) -> F64,
  outcome: fn(F64) -> F64,
  goal: Goal,
  normal: fn() -> F64,
) -> Report fails BudgetTooSmall | OutOfBudget | NotFinite {
  estimate_system<1, 1>(
    [start],
    duration,
    (time, state) => [drift(time, state[0])],
    (time, state) => [[noise(time, state[0])]],
    state => outcome(state[0]),
    goal,
    normal,
  )
}

// The same for n variables that are driven by m independent sources of noise. `noise` returns a row
// for each variable, which says how strongly each source moves it.
pub fn estimate_system<n, m>(
  start: [F64; n],
  duration: TimeSpan,
  drift: fn(F64, [F64; n]) -> [F64; n],
  noise: fn(F64, [F64; n]) -> [[F64; m]; n],
  outcome: fn([F64; n]) -> F64,
  goal: Goal,
  normal: fn() -> F64,
) -> Report fails BudgetTooSmall | OutOfBudget | NotFinite {
  run.to_goal(goal, grid => {
    // Each sample is of the caller's equation, on the grid that the run asked and paid for.
    claim paths.step.calls.size == grid.cost()
    claim is_sample(result, grid, draws(), start, duration, drift, noise, outcome)

    samples.simulate(grid, start, duration, drift, noise, outcome, normal)
  })
}
