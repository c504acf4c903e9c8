# Notes

## Rules that must always hold
1. A coarse path feels the same noise as its fine partner, summed in pairs.
2. The levels cancel: each coarse path takes its steps at exactly the times of the fine path of the level before it.
3. Every step is counted, coarse or fine, and the count never exceeds the budget. In a run that carries on, the count is the earlier steps plus those newly taken.
4. No sample is discarded for its value. A run that carries on loses no earlier sample, and counts none twice.
5. Every level gets its whole pilot, even one from an earlier report whose pilot was smaller.
6. A finer level is added only when the estimated bias exceeds its share of the tolerance.
7. A run succeeds only if its estimate is finite, and its sampling error and its bias are both within their shares.
8. A run never succeeds with every variance 0 unless its paths were alike.
   - They're alike if, within each level, they all reach each date in the same state and end in the same state. For a pair, the fine path counts.
   - Every variable counts, even one that the outcome ignores. 0 and -0 are the same, and a rounding remainder isn't part of the state.
   - Paths are compared only within each run, but have to be alike in every run of a chain. Those of a report that was rebuilt without `are_paths_alike` are taken to have varied.
9. The error figures are honest: over many runs, the estimates are about that close to the truth. They come from the samples alone, so this stops where the goal doesn't suit the problem, and README.md has to give each such limit and its remedy. It has to hold whenever:
   - a step of level 0 is short beside the equation's fastest change, and one starts wherever it jumps at a set time, as it does on a date,
   - the tolerance is well above the last digit of the estimate, of each variable and of the whole distance that a drift swings one to and fro, and well above the total that actions lose to rounding,
   - the pilot has about 100 of the outcomes that matter, however rare or large those are, and
   - the bias shrinks at least as fast as `weak_order` says, from the last two corrections on.
10. What a path loses to rounding doesn't pile up with its number of steps. Changes too small to move a variable one at a time still add up, in every variable of single, fine and coarse paths, and across any date whose action leaves that variable equal to what it was.
11. No step of any path, single, fine or coarse, crosses a date. Every path that stays finite acts on every date exactly once, in order: after the step that ends there, and before the next.
12. Samples that an earlier report's levels have beyond the new goal's needs never make a run take more steps. A goal needs each level's pilot, and the samples that bring the sampling error within its share. Once only the bias is in doubt, it also needs all of the finest level's. A run from nothing has none to spare.
13. A run's memory may grow with the dates, but not with the samples or the steps between dates, and daily dates for thirty years have to work. A report's size depends only on its number of levels.
14. Every public type can be passed to C, JavaScript and Wasm.

## Other rules
- The same random numbers give the same report. A single or fine path draws one number for each source of noise at each step.
- The bias figure is a size, with no sign, and the estimate isn't corrected by it. It comes from the larger of the last two corrections, scaled to the finest level, with one standard error added to the last. It also has what rounding can lose in adding up the corrections, so a run with huge ones spends its budget and fails.
- A level may be added before the sampling is done, if the bias is clearly the larger error.
- A level that has shown no variance still gets more samples as the run grows.
- A path that blows up is still taken to its end, so `drift` and `noise` may be given a state that's infinite or NaN. `outcome` never is.
- A tolerance is finite and at least 1e-150, below which variances would underflow. A duration is finite and not negative, a pilot is at least 2 samples, and a weak order is over 0 and at most 1. Any other value is the caller's bug, and panics. `Tolerance.of(x)` and the like test one first.
- A run without dates isn't slowed by the code for dates.
- With a duration of 0, a date at 0 acts once, before the steps.
- On each date, a pair's fine path acts before its coarse one.
- An earlier report also panics if a level's steps aren't charged as a run charges them, if a variance is negative or would have overflowed, or if the means have no finite sum.
