# Reviews

## 2027-01-08: carrying on from an earlier report (0f35890)

Tried, from a project that adds the package:
- Six problems with known answers, one with dates, with 200 seeds each. Each was carried on in budget steps of 100 to 300,000, through falling tolerances, and from a pilot of 2 or a weak order of 0.5. All were within the tolerance on average, and the reported errors were honest.
- Reports rebuilt from their tables, 2,000 runs in a chain whose outcomes differ in the last digit, and goals at the ends of their ranges.
- README.md's three examples, which print as shown.
- Old programs, built against the package before the ticket (9a51f59) and now.

No wrong estimate or lost sample was found where the goal suits the problem. Below, "growth" is the ticket's case 1: start 1, duration 1, drift x, noise 0 and outcome x.

### Bugs

**1. An old library that hands a report or `OutOfBudget` to C, JavaScript or Wasm no longer compiles.** Build this with `stet build FILE --lib c`, or `js` or `wasm`:

```stet
import numerics/mlmc { Goal, BudgetTooSmall, OutOfBudget, NoVariance, NotFinite }

export fn growth(budget: mlmc.Steps) -> F64 fails BudgetTooSmall | OutOfBudget | NoVariance | NotFinite {
  mlmc.estimate(1.0, 1.0, (_, x) => x, (_, _) => 0.0, x => x, Goal { tolerance: 0.1, budget }, () => 0.0).estimate
}
```

- Right: it builds, as all three do at 9a51f59. The ticket and rule 14 say that old programs compile unchanged.
- Seen: `not-exportable`, since `OutOfBudget` contains something "(in `Report.routes`), which can't be passed to or from a host". An `export fn` that takes or returns a `Report` is refused too, and it built before. NOTES.md says that the new field breaks just one thing, a pattern with five fields.

**2. Carrying on with a smaller pilot takes steps that the new goal doesn't need, and can run out of a budget that's ample.** Run growth to a tolerance of 0.1 with `pilot_samples: 100_000`, which takes 8,800,000 steps. Carry it on to 0.01, with the default pilot and a budget of 13,800,000.

- Right: it succeeds after 672,000 new steps, which are 1,000 samples at each of three new levels, as in case 1. The ticket says "It takes no step that the new goal doesn't need". A run from nothing meets this goal in 760,000.
- Seen: `OutOfBudget`, after 4,999,968 new steps. It gave two new levels 35,355 and 8,364 samples, though every variance is 0, and had nothing left for the third. With budget to spare it takes 7,490,784 new steps.
- It happens with noise too. With noise 0.3x and an earlier pilot of 1,000,000, the sampling error is already under a tenth of its share. Carrying on takes 74,911,008 new steps, where a run from nothing takes about 824,000.

**3. Old programs with no noise and a small pilot are slower, and their reports are far larger.** Make 2,000 runs of `estimate_with_dates`, and keep their reports in a list. Each has a start near 100, duration 30, drift 0.03x, noise 0, 10,950 daily dates that each add 0.01, a tolerance of 0.1 and a pilot of 2.

- Right: no slower than at 9a51f59, by the ticket and rule 14.
- Seen: the same figures, but 20% to 33% slower in each of three timings (at best 2.5 s against 2.0), and 508 MB where it took under 15. Without dates, growth at a tolerance of 0.1 and a pilot of 2 runs 11% more instructions. Runs with a pilot of 100 or more run the same number as before, to 0.1%.

### For the owner to decide

README.md or NOTES.md names each of these. They're what happened when they were tried.

- **A saved report of a problem with no noise can't be carried on from.** Rebuild growth's report from its figures, as README.md says to save one. It equals the original, but carrying it on to the same goal fails with `NoVariance`. The message says that "the paths varied", which they didn't, and to raise `pilot_samples`, which doesn't help.
- **An old pattern that names a report's five fields no longer compiles,** against rule 14.
- **A budget that covers the earlier steps can still be too small,** if `pilot_samples` is larger than before. The ticket doesn't give that reason.
- **The wrong report is believed.** A call struck at 110 is worth 6.04. Given the report of one struck at 100, it returns 10.44 ± 0.04 and takes no step.
- **The same seed twice is believed.** Case 3's option, run to 0.05 and carried on to 0.035 from the same seed, reports a sampling error that falls from 0.034 to 0.024, though it drew the same numbers again.
- **These succeed, far off, with a tiny error or none.** Each is outside rule 6, and has a default goal but for its tolerance and budget.

| Problem | Tolerance | Right | Reported |
|-|-|-|-|
| Drift 1 until 0.24 and then 0, with no date there | 0.001 | 0.24 | 0.25 ± 0 |
| Drift cos(32πt) | 0.001 | 0 | 1 ± 0 |
| Noise 1, and an outcome of 0.01x, plus 10,000 if x > 4 | 0.01 | 0.317 | Under 0.01, with all of 100 seeds |
| The gain from 1e12 at a drift of 0.05, with 1,000 dates that add and take 1 in turn | 0.001 | 0.05 | 0 ± 0 |

### What's called proved

Two slips, each made in a copy, left every claim proved, though the tests caught both. README.md now calls those parts only tested.
- Setting an earlier level's mean to 0 before the run restores it.
- Giving every step between two dates the time of the first of them.
