# Reviews

## 2027-01-08: carrying on from an earlier report (0f35890)

Tried, from a project that adds the package:
- Six problems with known answers, one with dates, with 200 seeds each. Each was carried on in budget steps of 100 to 300,000, through falling tolerances, and from a pilot of 2 or a weak order of 0.5. All were within the tolerance on average, and the reported errors were honest.
- Reports rebuilt from their tables, 2,000 runs in a chain whose outcomes differ in the last digit, and goals at the ends of their ranges.
- README.md's three examples, which print as shown.
- Old programs, built against the package before the ticket (9a51f59) and now.

No wrong estimate or lost sample was found where the goal suits the problem. Below, "growth" is the ticket's case 1: start 1, duration 1, drift x, noise 0 and outcome x.

### Bugs

**1. An old library that hands a report or `OutOfBudget` to C, JavaScript or Wasm no longer compiles.** Build this with `stet build FILE --lib c`, or `js` or `wasm`:

```stet
import numerics/mlmc { Goal, BudgetTooSmall, OutOfBudget, NoVariance, NotFinite }

export fn growth(budget: mlmc.Steps) -> F64 fails BudgetTooSmall | OutOfBudget | NoVariance | NotFinite {
  mlmc.estimate(1.0, 1.0, (_, x) => x, (_, _) => 0.0, x => x, Goal { tolerance: 0.1, budget }, () => 0.0).estimate
}
```

- Right: it builds, as all three do at 9a51f59. The ticket and rule 14 say that old programs compile unchanged.
- Seen: `not-exportable`, since `OutOfBudget` contains something "(in `Report.routes`), which can't be passed to or from a host". An `export fn` that takes or returns a `Report` is refused too, and it built before. NOTES.md says that the new field breaks just one thing, a pattern with five fields.

**2. Carrying on with a smaller pilot takes steps that the new goal doesn't need, and can run out of a budget that's ample.** Run growth to a tolerance of 0.1 with `pilot_samples: 100_000`, which takes 8,800,000 steps. Carry it on to 0.01, with the default pilot and a budget of 13,800,000.

- Right: it succeeds after 672,000 new steps, which are 1,000 samples at each of three new levels, as in case 1. The ticket says "It takes no step that the new goal doesn't need". A run from nothing meets this goal in 760,000.
- Seen: `OutOfBudget`, after 4,999,968 new steps. It gave two new levels 35,355 and 8,364 samples, though every variance is 0, and had nothing left for the third. With budget to spare it takes 7,490,784 new steps.
- It happens with noise too. With noise 0.3x and an earlier pilot of 1,000,000, the sampling error is already under a tenth of its share. Carrying on takes 74,911,008 new steps, where a run from nothing takes about 824,000.

**3. Old programs with no noise and a small pilot are slower, and their reports are far larger.** Make 2,000 runs of `estimate_with_dates`, and keep their reports in a list. Each has a start near 100, duration 30, drift 0.03x, noise 0, 10,950 daily dates that each add 0.01, a tolerance of 0.1 and a pilot of 2.

- Right: no slower than at 9a51f59, by the ticket and rule 14.
- Seen: the same figures, but 20% to 33% slower in each of three timings (at best 2.5 s against 2.0), and 508 MB where it took under 15. Without dates, growth at a tolerance of 0.1 and a pilot of 2 runs 11% more instructions. Runs with a pilot of 100 or more run the same number as before, to 0.1%.

### For the owner to decide

README.md or NOTES.md names each of these. They're what happened when they were tried.

- **A saved report of a problem with no noise can't be carried on from.** Rebuild growth's report from its figures, as README.md says to save one. It equals the original, but carrying it on to the same goal fails with `NoVariance`. The message says that "the paths varied", which they didn't, and to raise `pilot_samples`, which doesn't help.
- **An old pattern that names a report's five fields no longer compiles,** against rule 14.
- **A budget that covers the earlier steps can still be too small,** if `pilot_samples` is larger than before. The ticket doesn't give that reason.
- **The wrong report is believed.** A call struck at 110 is worth 6.04. Given the report of one struck at 100, it returns 10.44 ± 0.04 and takes no step.
- **The same seed twice is believed.** Case 3's option, run to 0.05 and carried on to 0.035 from the same seed, reports a sampling error that falls from 0.034 to 0.024, though it drew the same numbers again.
- **These succeed, far off, with a tiny error or none.** Each is outside rule 6, and has a default goal but for its tolerance and budget.

| Problem | Tolerance | Right | Reported |
|-|-|-|-|
| Drift 1 until 0.24 and then 0, with no date there | 0.001 | 0.24 | 0.25 ± 0 |
| Drift cos(32πt) | 0.001 | 0 | 1 ± 0 |
| Noise 1, and an outcome of 0.01x, plus 10,000 if x > 4 | 0.01 | 0.317 | Under 0.01, with all of 100 seeds |
| The gain from 1e12 at a drift of 0.05, with 1,000 dates that add and take 1 in turn | 0.001 | 0.05 | 0 ± 0 |

### What's called proved

Two slips, each made in a copy, left every claim proved, though the tests caught both. README.md now calls those parts only tested.
- Setting an earlier level's mean to 0 before the run restores it.
- Giving every step between two dates the time of the first of them.

## 2027-01-08: a second look, away from carrying on (881c4f2)

The code is as the review above found it, so its three bugs are still open. Tried, from a project that adds the package:
- Twelve other problems with known answers, with 200 seeds each. They include digital, exchange and Heston options, dividends and doses on dates, and weak orders down to 0.1. The reported errors were honest, and so were those of an option's `OutOfBudget` reports at five budgets.
- The signs and remedies that README.md gives for a goal that doesn't suit its problem, with outcomes that are chances.
- Systems from no variables to 10,000, and from no sources of noise to 2,000. A million dates, durations from 5e-324 to the largest float, and the largest `coarsest_steps` and budget.
- A run inside another's outcome, runs in parallel, and an action that draws its own random numbers.
- With 300 seeds, a budget of just the steps that a run needs, or a little more, which always gave the same report.
- A release of README.md's barrier example, a table saved as JSON, and 100,000 printed figures against Python's.

No panic, lost sample or wrong estimate was found where the goal suits the problem.

### Bugs

**1. Unstable steps give a wrong chance, with none of the signs that README.md promises.** This asks for the chance that an interest rate is over 4% after 30 years, with `rng = random.new(2027)`:

```stet
mlmc.estimate(
  start: 0.03,
  duration: 30.0,
  drift: (_, rate) => 2.0 * (0.03 - rate),
  noise: (_, _) => 0.02,
  outcome: rate => if rate > 0.04 { 1.0 } else { 0.0 },
  goal: Goal { tolerance: 0.01, budget: 100_000_000 },
  normal: () => rng.normal(),
)
```

- Right: 0.1587, since the rate ends up normal with a mean of 0.03 and a deviation of 0.01. Failing that, the user should see something wrong. README.md says that unstable steps show as "Huge variances or means, which use up the budget, or the run fails with `NotFinite`", and it marks other problems, but not this one, as showing nothing.
- Seen: it succeeds with 0.506, a sampling error of 0.006 and a bias of 0.006, in 1,418,164 steps. Both corrections are under 0.004, and no variance is over 0.37. Of seeds 0 to 99, 97 succeed with over 0.45. At a tolerance of 0.003, 184 of 200 runs succeed near 0.5, and the rest fail.
- Rule 6 allows a wrong answer here, as the steps are too long, and a `coarsest_steps` of 240 gives the right one. The bug is the promise, since a user who checks the table as README.md says will believe 0.506.

### For the owner to decide

- **An outcome that only finer paths reach is missed, and the message's advice makes it worse.** Take start 1, duration 1, drift x and noise 0.008x, and ask for the chance that x > 2.7, to a tolerance of 0.02. It's 0.80. Of 100 seeds, 62 succeed with under 0.01, and 38 fail with `NoVariance`, which says to raise `pilot_samples`. With a pilot of 200,000, all 100 succeed with under 0.002. This is outside rule 6, but README.md's table has no row that fits: no mean changes sign, and a weak order of 0.5 hardly helps. A `coarsest_steps` of 16 does. With no noise and a tolerance of 0.001, max(x - 2.65, 0) is worth 0.068 and succeeds with 0 ± 0.
- **A drift that jumps at a set state, and not a set time, is missed too.** A tank that fills from 0 with a drift of 1 while x < 0.24, and no noise, succeeds with 0.25 ± 0 at a tolerance of 0.001. README.md's remedy for a jump is a date, which needs its time to be known.
- **A barrier that's watched at every step has about twice the reported error.** Take start 0, duration 1, no drift, and noise 1 while x < 1 and then 0. Over 200 seeds at a tolerance of 0.01, the chance that x < 1 is off by 0.015, and reported as off by 0.008. README.md's remedy, a weak order of 0.5, works.
- **A running minimum can't start at infinity.** A lookback option whose second variable starts there, and which each month lowers to the price, fails with `NotFinite`, by the rule for dates. Starting at the largest float works, but neither README.md nor the message says so.
