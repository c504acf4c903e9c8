// Passes each of the package's types to another language, and takes it back.

import mlmc {
  BadDate, BudgetTooSmall, Goal, Level, NoVariance, NotFinite, OutOfBudget, PilotSamples, Report,
  Steps, TimeSpan, Tolerance, WeakOrder,
}

pub data EveryType {
  goal: Goal,
  tolerance: Tolerance,
  pilot_samples: PilotSamples,
  steps: Steps,
  weak_order: WeakOrder,
  time_span: TimeSpan,
  report: Report,
  level: Level,
  bad_date: BadDate,
  budget_too_small: BudgetTooSmall,
  out_of_budget: OutOfBudget,
  no_variance: NoVariance,
  not_finite: NotFinite,
}

export fn echo(values: EveryType) -> EveryType { values }
