# Notes

## Open questions
- The spec doesn't say what bias's share of the tolerance is. The tolerance is taken as a root mean square error, and split evenly: sampling error and bias may each be tolerance / √2.
- It doesn't say what happens when the budget runs out first. The call fails, and the failure carries the report so far, so that a missed tolerance can't be overlooked.
- It doesn't say what becomes of a sample that is infinite or NaN, which can be neither averaged nor discarded. The call fails.

## Rules that must always hold
1. A coarse path feels the same noise as its fine partner, summed in pairs.
2. No more steps are taken than the budget allows, and every step is counted, coarse or fine.
3. No sample is discarded for its value.
4. A finer level is added only when the estimated bias exceeds its share of the tolerance.
5. A run succeeds only if its sampling error and its bias are both within their shares.
6. The error figures are honest: over many runs, the estimates are about that close to the truth.
