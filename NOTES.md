# Notes

## Rules that must always hold
1. A coarse path feels the same noise as its fine partner, summed in pairs.
2. No more steps are taken than the budget allows, and every step is counted, coarse or fine.
3. No sample is discarded for its value.
4. A finer level is added only when the estimated bias exceeds its share of the tolerance.
5. A run succeeds only if its sampling error and its bias are both within their shares.
6. The error figures are honest: over many runs, the estimates are about that close to the truth. They come from the samples alone, so this stops where the goal doesn't suit the problem, and a run can then succeed and be far off. It has to hold whenever:
   - a step of level 0 is short beside the equation's fastest change, and one starts wherever it jumps at a set time, as it does on a date,
   - the tolerance is well above the last digit of the variables and of the estimate,
   - the pilot has about 100 of the outcomes that matter, however rare or large those are, and
   - the bias shrinks at least as fast as `weak_order` says, from the last two corrections on.
7. The levels cancel: each coarse path takes its steps at exactly the times of the fine path of the level before it.
8. A run never succeeds with an estimate that isn't finite, or with every variance 0 if paths varied within it, or within any run that it carries on from.
9. Every level gets its whole pilot, even one from an earlier report whose pilot was smaller.
10. What a path loses to rounding doesn't pile up with its number of steps. Changes too small to move a variable one at a time still add up, in every variable of single, fine and coarse paths, and across any date whose action leaves that variable equal to what it was.
11. No step of any path crosses a date.
12. Every path that stays finite, single, fine or coarse, acts on every date exactly once, in order: after the step that ends there, and before the next.
13. A run that carries on loses no earlier sample and counts none twice, and its report's steps are the earlier ones plus those newly taken. The budget covers both.
14. Programs written before carrying on compile unchanged, and get the same figures and printed reports, no slower. That includes libraries for other languages. There are two exceptions, which README.md has to give:
    - code that takes a report apart field by field must allow for the sixth, and
    - a report whose paths were alike needn't equal one rebuilt from its figures.
15. A report's size depends on its number of levels, and not on the dates or the variables.
16. Samples that an earlier report's levels have beyond the new goal's needs never make a run take more steps.

## Other rules
- The tolerance is a root mean square error, and is split evenly: sampling error and bias may each be tolerance / √2.
- A run that's out of budget fails, and the failure carries the report so far. It needn't spend the rest first, so one that needs a finer level and can't pay for the pilot stops at once.
- A sample that is infinite or NaN fails the run, since it can be neither averaged nor discarded. So does a variable that's infinite or NaN on reaching or leaving a date, even if an action would have overwritten it.
- The same random numbers give the same report. A pair draws one number for each source of noise at each fine step, and none for its coarse path.
- The bias figure is a size, with no sign, and the estimate isn't corrected by it. It comes from the larger of the last two corrections, scaled to the finest level, with one standard error added to the last. It also has what rounding can lose in adding up the corrections, so a run with huge ones spends its budget and fails. It can miss a jump at a set time, a fast wave or corrections that change sign, and README.md has to give those limits and their remedies.
- Unstable steps can show nothing when the outcome is bounded. README.md has to say so, and give one simple rule for choosing `coarsest_steps` from the equation, with an example.
- `NoVariance` can't tell a rare outcome from one that only finer paths reach. Its message and README.md have to give both remedies: raise `pilot_samples`, or raise `coarsest_steps`.
- A level may be added before the sampling is done, if the bias is clearly the larger error. It's never added unless its whole pilot fits in the budget, so a run can give up with that much left.
- A path that blows up is still taken to its end, so `drift` and `noise` may be given a state that's infinite or NaN. `outcome` and `action` never are.
- Paths have varied if, within a level, any variable ends differently or reaches any one date differently, even one that the outcome ignores. For a pair, the fine path counts. 0 and -0 are the same, and a rounding remainder isn't part of the state.
- A level that has shown no variance still gets more samples as the run grows.
- A tolerance is finite and at least 1e-150, below which variances would underflow. A duration is finite and not negative, a pilot is at least 2 samples, and a weak order is over 0 and at most 1. Any other value is the caller's bug, and panics. `Tolerance.of(x)` and the like test one first.
- For rule 6, a variable that its drift swings to and fro is as large as the whole distance that it travels, since each step's drift is itself rounded to 16 digits. So one that swings between 0 and 1e12 a thousand times can still lose a gain of 0.05.
- A variable that an action changes goes on from exactly the value returned, so it can lose half its last digit on every such date. For rule 6, the tolerance has to be well above the total of those losses, which more steps don't add to. So a variable near 1e12 that each of a thousand dates changes can lose a gain of 0.05.
- Memory may grow with the dates, but not with the number of samples or the steps between dates. Daily dates for thirty years have to work.
- A run without dates can't fail with `BadDate`, so its callers needn't handle that, and it mustn't be slowed by the code for dates.
- A step that comes before a date is given a time before that date, even where two dates are so close that the time would round up to the later one.
- With a duration of 0, a date at 0 acts once, before the steps.
- On each date, a pair's fine path acts before its coarse one.
- The earlier report is an argument beside the goal, and not one of its fields. A budget that can't bring its levels up to the pilot is too small.
- For rule 16, a goal needs each level's pilot, and the samples that bring the sampling error within its share. Once only the bias is in doubt, it also needs all of the finest level's. A run from nothing has none to spare.
- A report may have one field beyond its first five, to remember whether its paths varied. It has a default and isn't printed, but it may be compared.
- Paths are compared only within each run. A chain's paths have varied if they did in any one of its runs, or if it began from a report rebuilt from just its figures. README.md has to give that limit.
- An earlier report panics unless its table is one that a run could make. That has three levels or more, whose steps double and are charged as a run charges them. Each has at least two samples, and a variance that isn't negative and didn't overflow. Its means have a finite sum, and its steps add up to the report's.
- It's up to the user that an earlier report is of the same equation and dates, and that the random numbers are new. README.md has to say so, and that starting again from the same seed counts samples twice.
