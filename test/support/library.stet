// A library for other languages, as it could have been written before runs could carry on.

import mlmc { BudgetTooSmall, Goal, NoVariance, NotFinite, OutOfBudget, Report, Steps }

export fn growth(budget: Steps) -> F64 fails BudgetTooSmall | OutOfBudget | NoVariance | NotFinite {
  growth_report(budget).estimate
}

export fn growth_report(budget: Steps) -> Report
    fails BudgetTooSmall | OutOfBudget | NoVariance | NotFinite {
  mlmc.estimate(
    1.0,
    1.0,
    (_, x) => x,
    (_, _) => 0.0,
    x => x,
    Goal { tolerance: 0.1, budget },
    () => 0.0,
  )
}

export fn total_error(report: Report) -> F64 { report.total_error() }
